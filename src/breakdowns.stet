// What becomes of a machine that fails. Until it has made a plate again:
//
// - It rests for the remainder of a failed plate's time, so that it can't spoil plates as fast as
//   it's given them. A failure just leaves its `free_at` as it was.
// - It's in doubt while the other's last plate hasn't failed. It gets plates, but isn't counted on.
// - It's out after two failures in a row, while the other is doing better. It gets no plates.
// - It comes back if the other fails twice too (`count_failure`), or if a bad plate may have put it
//   out and the edition needs it (`recall`).
part of plate_room

const failures_to_put_out = 2

// Once a version of a plate has failed this often, the fault may well be its own.
pub const failures_to_suspect = 2

pub fn PlateRoom.is_in_doubt(self, id: MachineId) -> Bool {
  @machines[id].failures_in_a_row > 0 and @machines[other_machine(id)].failures_in_a_row == 0
}

pub fn PlateRoom.is_out(self, id: MachineId) -> Bool { @machines[id].is_out }

fn count_failure(edit machines: [Machine; machine_count], id: MachineId) {
  other = other_machine(id)
  machines[id].failures_in_a_row += 1
  failures = machines[id].failures_in_a_row
  other_failures = machines[other].failures_in_a_row
  if failures < failures_to_put_out { return }
  machines[id].is_out = other_failures < failures_to_put_out
  if machines[id].is_out { return }

  // Both are failing, so the other comes back if it's out. Neither may fall more than one behind,
  // or its old failures would keep it waiting after it has recovered.
  machines[other].is_out = false
  machines[other].failures_in_a_row = min(other_failures, failures)
  machines[id].failures_in_a_row = min(failures, other_failures + 1)
}

// Returns the machine that's out, if the fault may have been its last plate's and not its own.
pub fn PlateRoom.out_for_bad_plate(self) -> MachineId? {
  id = try @machines.find_where(machine => machine.is_out)
  last = @attempts.last_where(each => each.machine == id) else panic("it has failed a plate")
  is_suspect = @failures(last.plate, last.pages) >= failures_to_suspect
  if is_suspect and not @has(last.plate, last.pages) { id } else { none }
}

// Brings that machine back if the other can't make the plates that are owed, and returns true if it
// does. Its failures still count, so another may put it out again.
pub fn PlateRoom.recall(edit self, id: MachineId, owed: Int, now: Moment, press: Moment) -> Bool {
  // If just one plate is owed, it's keeping no other from being made.
  if now >= press or owed <= 1 or owed <= @full_capacity(now, press) { return false }
  @machines[id].is_out = false
  true
}

import ./samples { at }

fn version(number: Int) -> List<Page> { [Page { number, pointers: [], legs: [] }] }

fn PlateRoom.give(edit self, machine: MachineId, time: Duration) {
  @start(@prepare(machine, 0, version(1)), at(time))
}

fn PlateRoom.spoil(edit self, machine: MachineId, time: Duration) {
  @give(machine, time)
  _ = @finish(machine, :spoiled("jammed"))
}

test "a machine is busy until it finishes, however long that takes" {
  var room = PlateRoom.new(10s)
  room.give(0, 0s)
  expect room.free_machine(at(0s)) == 1
  room.give(1, 0s)
  expect room.free_machine(at(1m)) is none
  expect room.finish(1, :made).name() == "plate-1-try-2"
  expect room.free_machine(at(2s)) == 1
}

test "only whole plates count toward what there's time for" {
  var room = PlateRoom.new(10s)
  expect room.full_capacity(at(0s), at(30s)) == 6 and room.full_capacity(at(1ms), at(30s)) == 4
  expect room.full_capacity(at(1m), at(30s)) == 0 and room.full_capacity(at(0s), at(24h)) == 17_280
  room.give(0, 0s)
  expect room.full_capacity(at(0s), at(30s)) == 5 and room.full_capacity(at(10s), at(30s)) == 4
}

test "a plate is in hand from when it's started, unless it's spoiled" {
  var room = PlateRoom.new(10s)
  room.spoil(0, 0s)
  expect not room.has(0, version(1))
  room.give(1, 0s)
  expect room.has(0, version(1)) and not room.has(0, version(2)) and not room.has(1, version(1))
}

test "a machine that fails sits out its turn, and is then the second choice" {
  var room = PlateRoom.new(10s)
  room.spoil(0, 0s)
  expect room.free_machine(at(10s)) == 1
  room.give(1, 0s)
  expect room.free_machine(at(9s)) is none and room.free_machine(at(10s)) == 0
}

test "two failures in a row put a machine out, until the other has failed twice too" {
  var room = PlateRoom.new(10s)
  room.spoil(0, 0s)
  room.give(0, 10s)
  _ = room.finish(0, :made)
  room.spoil(0, 20s)
  expect not room.is_out(0)
  room.spoil(0, 30s)
  expect room.is_out(0) and room.full_capacity(at(40s), at(70s)) == 3

  room.spoil(1, 10s)
  expect room.is_out(0)
  room.spoil(1, 20s)
  expect not room.is_out(0) and room.full_capacity(at(40s), at(70s)) == 6

  // It still sits out its last plate's time, and then goes first, as an equal.
  expect room.free_machine(at(39s)) == 1 and room.free_machine(at(40s)) == 0
}

test "when both are failing, neither is put out until one has made a plate" {
  var room = PlateRoom.new(10s)
  for turn in 0..10 {
    room.spoil(turn % 2, 10s * turn)
    expect room.is_out(0) == (turn == 2) and not room.is_out(1)
  }

  room.give(0, 100s)
  _ = room.finish(0, :made)
  expect not room.is_out(1)
  room.spoil(1, 100s)
  expect room.is_out(1)
}

// Hands out one plate until it's made, and returns how many tries failed. A failure takes this
// long.
fn PlateRoom.tries_until(edit self, working: MachineId, from: Duration, failure: Duration) -> Int {
  var time = from, failed = 0
  while failed < 100 {
    match @free_machine(at(time)) {
      none => time += 1s
      some(machine) if machine == working => break
      some(machine) => {
        @spoil(machine, time)
        time += failure
        failed += 1
      }
    }
  }

  failed
}

data Run { machine: MachineId, is_made: Bool, plates: Few }
type Few = Int where 1 <= it <= 6

test "whatever went before, a machine that works soon gets the plate" (history: List<Run>) {
  var room = PlateRoom.new(10s), time = 0s
  for run in history {
    for _ in 0..run.plates {
      if room.is_out(run.machine) { break }
      room.give(run.machine, time)
      _ = room.finish(run.machine, if run.is_made { :made } else { :spoiled("jammed") })
      time += 10s
    }
  }

  // The other needs two failures to be doubted, and may then go first once, as an equal.
  expect room.tries_until(each(0, 1), time, each(0s, 20s)) <= 3
}

test "a machine that has failed many more times than the other isn't kept waiting for that" {
  var room = PlateRoom.new(10s)
  for turn, machine in [1, 1, 0, 0, 0, 0, 0, 0] { room.spoil(machine, 10s * turn) }
  expect room.tries_until(0, 80s, 20s) == 1
}

test "a machine is only excused by a plate that has failed twice, and hasn't been made" {
  var room = PlateRoom.new(10s)
  room.start(room.prepare(0, 1, version(2)), at(0s))
  _ = room.finish(0, :spoiled("jammed"))
  room.spoil(0, 10s)
  expect room.is_out(0) and room.out_for_bad_plate() is none
  room.spoil(1, 10s)
  expect room.out_for_bad_plate() == 0
  room.give(1, 20s)
  _ = room.finish(1, :made)
  expect room.is_out(0) and room.out_for_bad_plate() is none
}

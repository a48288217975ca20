// The two machines, and every plate that they've been given.
import ./pages { Page }

const machine_count = 2
const failures_to_retire = 2

// Once a version of a plate has failed this often, the fault may well be its own.
pub const failures_to_suspect = 2

pub type MachineId = Int where 0 <= it < machine_count
pub type PlateTime = Duration where it >= 1s

// Each failure holds what went wrong. A machine that didn't start hasn't used up a plate.
pub type Outcome = making | made | spoiled(Text) | not_started(Text)

// One try at making a plate. `plate` is its position in the plan, and `number` counts its tries.
pub data Attempt {
  plate: Size,
  number: Int,
  machine: MachineId,
  pages: List<Page>,
  outcome: Outcome = :making,
}

pub fn Attempt.name(self) -> Text { "plate-{@plate + 1}-try-{@number}" }

pub fn Attempt.is_in_hand(self, plate: Size) -> Bool {
  @plate == plate and @outcome is :making | :made
}

type Machine {
  attempt: Size? = none,
  free_at: Moment = Moment.epoch(),
  failures_in_a_row: Int = 0,
  is_retired: Bool = false,
}

pub type PlateRoom {
  plate_time: PlateTime,
  machines: [Machine; machine_count],
  pub readonly attempts: List<Attempt> = [],
}
  // A busy machine knows its own plate, and no other plate is being made.
  claim every id, machine in @machines {
    if machine.attempt is some(at) { at < @attempts.size and is_on_machine(@attempts[at], id) }
  }
  claim every at, attempt in @attempts {
    if attempt.outcome is :making { @machines[attempt.machine].attempt == at }
  }
  // However they fail, one machine is left to try.
  claim any machine in @machines { not machine.is_retired }
  // A machine is only out while it has failed twice in a row and the other hasn't.
  claim every id, machine in @machines {
    if machine.is_retired {
      machine.failures_in_a_row >= 2 and @machines[1 - id].failures_in_a_row < 2
    }
  }

spec fn is_on_machine(attempt: Attempt, id: Int) -> Bool {
  attempt.outcome is :making and attempt.machine == id
}

// The plate that this machine was making has this outcome, and nothing else has changed.
pub spec fn records(before: [Attempt], after: [Attempt], id: Int, outcome: Outcome) -> Bool {
  after.size == before.size and every at, was in before {
    after[at] == if is_on_machine(was, id) { Attempt { ..was, outcome } } else { was }
  }
}

pub fn PlateRoom.new(plate_time: PlateTime) -> PlateRoom {
  PlateRoom { plate_time, machines: [Machine {}; machine_count] }
}

pub fn PlateRoom.is_retired(self, id: MachineId) -> Bool { @machines[id].is_retired }

// Returns the machine that's out, if the fault may have been its last plate's and not its own.
pub fn PlateRoom.out_for_bad_plate(self) -> MachineId? {
  id = try @machines.find_where(machine => machine.is_retired)
  last = @attempts.last_where(each => each.machine == id) else panic("it has failed a plate")
  is_suspect = @failures(last.plate, last.pages) >= failures_to_suspect
  if is_suspect and not @has(last.plate, last.pages) { id } else { none }
}

// Its failures still count, so another may put it out again.
pub fn PlateRoom.bring_back(edit self, id: MachineId) { @machines[id].is_retired = false }

// Returns a machine that can take a plate now, and prefers one that hasn't just failed.
pub fn PlateRoom.free_machine(self, now: Moment) -> MachineId? {
  var best: MachineId? = none
  for id, machine in @machines {
    if machine.is_retired or machine.attempt is not none or now < machine.free_at { continue }
    if best is some(other) and @machines[other].failures_in_a_row <= machine.failures_in_a_row {
      continue
    }

    best = id
  }

  best
}

// Returns true if this machine's last plate has failed and the other's hasn't. It still gets
// plates, but nobody can know whether it will make one.
pub fn PlateRoom.is_in_doubt(self, id: MachineId) -> Bool {
  @machines[id].failures_in_a_row > 0 and @machines[1 - id].failures_in_a_row == 0
}

// Returns how many more plates can be made by the deadline, if none is started before `from`.
pub fn PlateRoom.capacity(self, from: Moment, deadline: Moment) -> Int {
  @turns(0, from, deadline) + @turns(1, from, deadline)
}

// Returns how many of those can be counted on.
pub fn PlateRoom.safe_capacity(self, from: Moment, deadline: Moment) -> Int {
  if @is_in_doubt(0) { return @turns(1, from, deadline) }
  if @is_in_doubt(1) { return @turns(0, from, deadline) }
  @capacity(from, deadline)
}

fn PlateRoom.turns(self, id: MachineId, from: Moment, deadline: Moment) -> Int {
  start = max(from, @machines[id].free_at)
  if @machines[id].is_retired or start > deadline { return 0 }
  (deadline - start).micros() / @plate_time.micros()
}

// Returns true if this version of a plate has been made, or is being made. Old versions are kept,
// so a correction that's taken back doesn't cost a third plate.
pub fn PlateRoom.has(self, plate: Size, pages: [Page]) -> Bool {
  @attempts.any(attempt => attempt.is_in_hand(plate) and attempt.pages == pages)
}

// Returns how often this version of a plate has been spoiled. A machine that didn't start says
// nothing about its plate.
pub fn PlateRoom.failures(self, plate: Size, pages: [Page]) -> Int {
  @attempts.count(attempt => {
    attempt.plate == plate and attempt.outcome is :spoiled(_) and attempt.pages == pages
  })
}

pub fn PlateRoom.prepare(self, machine: MachineId, plate: Size, take pages: List<Page>) -> Attempt {
  Attempt { plate, number: @attempts.count(each => each.plate == plate) + 1, machine, pages }
}

pub fn PlateRoom.start(edit self, attempt: Attempt, now: Moment) {
  require attempt.outcome is :making
  claim @attempts == old @attempts + [attempt]

  edit machine = @machines[attempt.machine]
  if machine.attempt is not none { panic("a machine makes one plate at a time") }
  machine.attempt = @attempts.size
  machine.free_at = now + @plate_time
  @attempts.push(attempt)
}

// Records how a machine's plate came out, and returns that attempt. A machine that fails sits out
// the rest of that plate's time, so that it can't spoil plates as fast as it's given them. One that
// keeps failing is retired, but only while the other is doing better.
pub fn PlateRoom.finish(edit self, id: MachineId, outcome: Outcome) -> Attempt {
  require outcome is not :making
  claim records(old @attempts, @attempts, id, outcome)

  at = @machines[id].attempt.take() else panic("only a busy machine finishes")
  if outcome is :made { @machines[id] = Machine {} } else { count_failure(edit @machines, id) }
  @attempts[at].outcome = outcome
  @attempts[at]
}

fn count_failure(edit machines: [Machine; machine_count], id: MachineId) {
  other = 1 - id
  machines[id].failures_in_a_row += 1
  failures = machines[id].failures_in_a_row
  other_failures = machines[other].failures_in_a_row
  if failures < failures_to_retire { return }
  machines[id].is_retired = other_failures < failures_to_retire
  if machines[id].is_retired { return }

  // Both are failing. Neither may fall more than one behind, or its old failures would keep it
  // waiting after it has recovered.
  machines[other].is_retired = false
  machines[other].failures_in_a_row = min(other_failures, failures)
  machines[id].failures_in_a_row = min(failures, other_failures + 1)
}

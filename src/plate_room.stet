// The two machines, and every plate that they've been given.
part breakdowns

import ./pages { Page }

const machine_count = 2

pub type MachineId = Int where 0 <= it < machine_count
pub type PlateTime = Duration where it >= 1s

pub fn other_machine(id: MachineId) -> MachineId { 1 - id }

// The editor and the machines' program know them as 1 and 2.
pub fn machine_number(id: MachineId) -> Int { id + 1 }

// Each failure holds what went wrong. A machine that didn't start hasn't used up a plate.
pub type Outcome = making | made | spoiled(Text) | not_started(Text)

// One try at making a plate. `plate` is its position in the plan, and `number` counts its tries.
pub data Attempt {
  plate: Size,
  number: Int,
  machine: MachineId,
  pages: List<Page>,
  outcome: Outcome = :making,
}

pub fn Attempt.name(self) -> Text { "plate-{@plate + 1}-try-{@number}" }

pub fn Attempt.is_in_hand(self, plate: Size) -> Bool {
  @plate == plate and @outcome is :making | :made
}

type Machine {
  attempt: Size? = none,
  free_at: Moment = Moment.epoch(),
  failures_in_a_row: Int = 0,
  is_out: Bool = false,
}

pub type PlateRoom {
  plate_time: PlateTime,
  machines: [Machine; machine_count],
  pub readonly attempts: List<Attempt> = [],
}
  // A busy machine knows its own plate, and no other plate is being made.
  claim every id, machine in @machines {
    if machine.attempt is some(at) { at < @attempts.size and is_on_machine(@attempts[at], id) }
  }
  claim every at, attempt in @attempts {
    if attempt.outcome is :making { @machines[attempt.machine].attempt == at }
  }
  // However they fail, one machine is left to try.
  claim any machine in @machines { not machine.is_out }
  // A machine is only out while it has failed twice in a row and the other hasn't.
  claim every id, machine in @machines {
    if machine.is_out {
      machine.failures_in_a_row >= 2 and @machines[1 - id].failures_in_a_row < 2
    }
  }

spec fn is_on_machine(attempt: Attempt, id: Int) -> Bool {
  attempt.outcome is :making and attempt.machine == id
}

// The plate that this machine was making has this outcome, and nothing else has changed.
pub spec fn records(before: [Attempt], after: [Attempt], id: Int, outcome: Outcome) -> Bool {
  after.size == before.size and every at, was in before {
    after[at] == if is_on_machine(was, id) { Attempt { ..was, outcome } } else { was }
  }
}

pub fn PlateRoom.new(plate_time: PlateTime) -> PlateRoom {
  PlateRoom { plate_time, machines: [Machine {}; machine_count] }
}

// Returns a machine that can take a plate now, and prefers one that hasn't just failed.
pub fn PlateRoom.free_machine(self, now: Moment) -> MachineId? {
  var best: MachineId? = none
  for id, machine in @machines {
    if machine.is_out or machine.attempt is not none or now < machine.free_at { continue }
    if best is some(other) and @machines[other].failures_in_a_row <= machine.failures_in_a_row {
      continue
    }

    best = id
  }

  best
}

// Returns how many more plates can be made by the deadline, if none is started before `from`. That
// includes those of a machine that's in doubt.
pub fn PlateRoom.full_capacity(self, from: Moment, deadline: Moment) -> Int {
  @turns(0, from, deadline) + @turns(1, from, deadline)
}

// Returns how many of those can be counted on, which leaves out a machine that's in doubt.
pub fn PlateRoom.safe_capacity(self, from: Moment, deadline: Moment) -> Int {
  if @is_in_doubt(0) { return @turns(1, from, deadline) }
  if @is_in_doubt(1) { return @turns(0, from, deadline) }
  @full_capacity(from, deadline)
}

fn PlateRoom.turns(self, id: MachineId, from: Moment, deadline: Moment) -> Int {
  start = max(from, @machines[id].free_at)
  if @machines[id].is_out or start > deadline { return 0 }
  (deadline - start).micros() / @plate_time.micros()
}

// Returns true if this version of a plate has been made, or is being made. Old versions are kept,
// so a correction that's taken back doesn't cost a third plate.
pub fn PlateRoom.has(self, plate: Size, pages: [Page]) -> Bool {
  @attempts.any(attempt => attempt.is_in_hand(plate) and attempt.pages == pages)
}

// Returns how often this version of a plate has been spoiled. A machine that didn't start says
// nothing about its plate.
pub fn PlateRoom.failures(self, plate: Size, pages: [Page]) -> Int {
  @attempts.count(attempt => {
    attempt.plate == plate and attempt.outcome is :spoiled(_) and attempt.pages == pages
  })
}

pub fn PlateRoom.prepare(self, machine: MachineId, plate: Size, take pages: List<Page>) -> Attempt {
  Attempt { plate, number: @attempts.count(each => each.plate == plate) + 1, machine, pages }
}

pub fn PlateRoom.start(edit self, attempt: Attempt, now: Moment) {
  require attempt.outcome is :making
  claim @attempts == old @attempts + [attempt]

  edit machine = @machines[attempt.machine]
  if machine.attempt is not none { panic("a machine makes one plate at a time") }
  machine.attempt = @attempts.size
  machine.free_at = now + @plate_time
  @attempts.push(attempt)
}

// Records how a machine's plate came out, and returns that attempt.
pub fn PlateRoom.finish(edit self, id: MachineId, outcome: Outcome) -> Attempt {
  require outcome is not :making
  claim records(old @attempts, @attempts, id, outcome)

  at = @machines[id].attempt.take() else panic("only a busy machine finishes")
  if outcome is :made { @machines[id] = Machine {} } else { count_failure(edit @machines, id) }
  @attempts[at].outcome = outcome
  @attempts[at]
}

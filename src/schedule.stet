// Decides which plate to make next, and when a late story can be waited for no longer.
//
// A plate is owed until its last version is made or being made. While the machines have time for
// all that are owed, late stories are waited for. Once a free machine can't be left idle, just
// enough of them are replaced to give it one plate, and the others get a little longer. A
// plate that has failed goes behind the others, so that one bad plate can't hold them up.
import ./corrections { Group, PlateVersions }
import ./desk { Desk, only_fills_gaps }
import ./legs { Leg }
import ./pages { Page, carry }
import ./plan { Plate, front_page }
import ./plate_room { Attempt, MachineId, PlateRoom, failures_to_suspect }

// The schedule has to be asked again within this time, or its last safe moment may slip by.
pub const look_ahead = 500ms

// `deadline` is when the plates should be finished.
pub data Schedule { plates: List<Plate>, deadline: Moment }

// Returns this plate's pages, if they're complete and that version of them isn't in hand.
fn Schedule.unmade(self, plate: Size, desk: Desk, room: PlateRoom) -> List<Page>? {
  pages = try desk.pages(@plates[plate])
  if room.has(plate, pages) { none } else { pages }
}

// A plate is settled once no awaited story can change it.
fn Schedule.is_settled(self, plate: Size, desk: Desk) -> Bool {
  desk.awaited_by(@plates[plate]).is_empty()
}

// Returns how many plates are owed. That takes a while, since it makes up every page.
pub fn Schedule.owed(self, desk: Desk, room: PlateRoom) -> Int {
  var owed = 0
  for plate in 0..@plates.size {
    if not @is_settled(plate, desk) or @unmade(plate, desk, room) is not none { owed += 1 }
  }

  owed
}

// Returns what the search in corrections.stet has to know of each plate. `waiting` has the legs of
// each waiting correction, by its story's position in the plan.
pub fn Schedule.plate_versions(
  self,
  waiting: Map<Size, List<Leg>>,
  desk: Desk,
  room: PlateRoom,
) -> List<PlateVersions> {
  List.filled_by(@plates.size, plate => {
    if not @is_settled(plate, desk) { return PlateVersions {} }
    pages = desk.pages(@plates[plate]) else panic("a settled plate has all of its stories")
    changed_by = Set.of(waiting.keys()).filter(at => not carry(pages, waiting[at]))
    in_hand = room.attempts.filter_map(attempt => {
      if not attempt.is_in_hand(plate) { return none }
      group_that_gives(attempt.pages, pages, changed_by, waiting)
    })

    PlateVersions { changed_by, in_hand }
  })
}

// Returns those of the candidates that would turn the current pages into this version of them, or
// none if no group would.
fn group_that_gives(
  version: [Page],
  current: [Page],
  candidates: Group,
  waiting: Map<Size, List<Leg>>,
) -> Group? {
  group = candidates.filter(at => carry(version, waiting[at]))
  legs = group.keys().flat_map(at => waiting[at])
  if current.map(page => page.with_legs(legs)) == version { group } else { none }
}

// Returns how many more would be owed, if a replaced story were taken back. No plate has had that
// story, but the front page may have been made early, with its pointer.
pub fn Schedule.extra_owed_if_taken_back(self, at: Size, desk: Desk, room: PlateRoom) -> Int {
  var extra = 0
  for plate, numbers in @plates {
    has_story = desk.places[at].is_on(numbers)
    if not (has_story or numbers.has(front_page)) or not @is_settled(plate, desk) { continue }
    pages = desk.pages(numbers) else panic("a settled plate has all of its stories")
    if room.has(plate, pages) { extra += 1 }
    if not has_story and desk.pointers_if_taken_back(at) is some(pointers) {
      if room.has(plate, pages.map(page => page.with_pointers(pointers))) { extra -= 1 }
    }
  }

  extra
}

// Returns how many plates could be counted on, if the free machines were left idle for now.
pub fn Schedule.safe_capacity_if_idle(self, room: PlateRoom, now: Moment) -> Int {
  room.safe_capacity(now + look_ahead, @deadline)
}

// Returns how many of those aren't owed. It's negative once the free machines can't be left idle.
pub fn Schedule.slack(self, desk: Desk, room: PlateRoom, now: Moment) -> Int {
  @safe_capacity_if_idle(room, now) - @owed(desk, room)
}

// Returns a plate for a free machine to start now, and replaces late stories if that's what it
// takes. Call it until it returns none.
pub fn Schedule.next(self, edit desk: Desk, room: PlateRoom, now: Moment) -> Attempt? {
  claim if @slack(old desk, room, now) >= 0 { identical(desk, old desk) }
  claim only_fills_gaps(old desk, desk)

  machine = try room.free_machine(now)
  Ready { plate, pages, .. } = try @choose_plate(edit desk, room, machine, now)
  room.prepare(machine, plate, pages)
}

// The choices are in order of preference.
fn Schedule.choose_plate(
  self,
  edit desk: Desk,
  room: PlateRoom,
  machine: MachineId,
  now: Moment,
) -> Ready? {
  // 1. A settled plate that has never failed.
  settled = @least_failed(desk, room, settled: true)
  if settled?.failures == 0 { return settled }

  // 2. With time in hand, the front page before the stories that it points to are in, if it has
  // failed less often. It's wasted if one is replaced, and otherwise buys the others more time.
  slack = @slack(desk, room, now)
  if slack > 0 and @least_failed(desk, room, settled: false) is some(early) {
    if early.has_failed_less_than(settled) { return early }
  }

  // 3. A settled plate whose failure may well have been its machine's fault.
  if settled is some(ready) and ready.failures < failures_to_suspect { return settled }

  // 4. At the last safe moment, a plate that standbys can settle.
  if slack < 0 and not @can_do_without(machine, desk, room, now) and @settle_one(edit desk) {
    return @least_failed(desk, room, settled: true)
  }

  // 5. A plate that keeps failing, if there is one.
  settled
}

// No story is given up just to try a machine that's in doubt, while the other can still make every
// plate.
fn Schedule.can_do_without(
  self,
  machine: MachineId,
  desk: Desk,
  room: PlateRoom,
  now: Moment,
) -> Bool {
  room.is_in_doubt(machine) and room.safe_capacity(now, @deadline) >= @owed(desk, room)
}

// A plate that could be started, and how often this version of it has failed.
data Ready { plate: Size, pages: List<Page>, failures: Int }

fn Ready.has_failed_less_than(self, rival: Ready?) -> Bool {
  if rival is some(other) { @failures < other.failures } else { true }
}

// Returns the unmade plate that has failed least often, and of those the first in the plan.
fn Schedule.least_failed(self, desk: Desk, room: PlateRoom, settled: Bool) -> Ready? {
  var failed = List<Ready>()
  for plate in 0..@plates.size {
    if @is_settled(plate, desk) == settled and @unmade(plate, desk, room) is some(pages) {
      ready = Ready { plate, failures: room.failures(plate, pages), pages }
      if ready.failures == 0 { return ready }
      failed.push(ready)
    }
  }

  copy failed.min_by(ready => ready.failures)
}

// Replaces the late stories of the plate that has fewest, and of those the last in the plan.
// Returns false, and replaces nothing, if the standbys can't complete any plate.
fn Schedule.settle_one(self, edit desk: Desk) -> Bool {
  waiting = @plates.reversed().filter(plate => not desk.awaited_by(plate).is_empty())
  for plate in waiting.sorted_by(plate => desk.awaited_by(plate).size) {
    late = desk.to_replace_for(plate) else continue
    if with_standbys(copy desk, late) is some(settled) {
      desk = settled
      return true
    }
  }

  false
}

fn with_standbys(take desk: Desk, late: [Size]) -> Desk? {
  claim if result is some(settled) { only_fills_gaps(old desk, settled) }

  if desk.replace_all(late) { desk } else { none }
}

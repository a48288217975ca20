// A plain model of what a night should do next. It works from the script and from its own record of
// the machines' jobs, and shares no code with the schedule or the search for corrections.
import ../desk { Desk }
import ../legs
import ../night { Night }
import ../plan { Plan, Plate }
import ../plate_room { Attempt, MachineId, Outcome }
import ../report { Ending }
import ../samples { most_served, story_of }
import ../stories { Paragraph, Story }
import ./scripts { Delivery, Script, plate_time, step }

// A plate that a machine was given, and how it comes out.
pub data Job { attempt: Attempt, began: Duration, ends: Duration, outcome: Outcome }

// A night that's being played, as it stands at this time.
pub data Play { script: Script, night: Night, jobs: List<Job> = [], time: Duration = 0s }

pub fn Play.now(self) -> Moment { Moment.epoch() + @time }

// A night is played until it's released or press time comes.
pub fn Play.ending(self) -> Ending {
  if @night.release() is some(released) { :released(released) } else { :out_of_time }
}

fn Play.not_out(self) -> List<MachineId> {
  [MachineId(0), MachineId(1)].filter(machine => not @night.room.is_out(machine))
}

fn Play.has_just_failed(self, machine: MachineId) -> Bool {
  last =
    @jobs.last_where(job => job.attempt.machine == machine and job.ends <= @time) else return false
  last.outcome is not :made
}

fn Play.counted_on(self) -> List<MachineId> {
  @not_out().filter(machine => not @has_just_failed(machine) or @has_just_failed(1 - machine))
}

fn Play.due_back(self, machine: MachineId) -> Duration {
  job = @jobs.last_where(each => each.attempt.machine == machine) else return 0s
  if job.ends <= @time and job.outcome is :made { job.ends } else { job.began + plate_time }
}

pub fn Play.is_free(self, machine: MachineId) -> Bool {
  not @night.room.is_out(machine)
    and @due_back(machine) <= @time
    and @jobs.all(job => job.attempt.machine != machine or job.ends <= @time)
}

pub fn may_change(plate: Plate, desk: Desk) -> Bool {
  desk.places.filter(place => place.story is none).any(place => {
    spaces = place.slot.spaces
    has_standby = desk.standbys.any(standby => legs.flow(standby, spaces) is not none)
    spaces.any(space => plate.has(space.page))
      or (plate.has(1) and place.slot.pointer is not none and has_standby)
  })
}

pub fn Play.is_in_hand(self, plate: Plate, desk: Desk) -> Bool {
  current = desk.pages(plate)
  @jobs.any(job => current == job.attempt.pages and (job.ends > @time or job.outcome is :made))
}

// Returns how the tries at this plate's current version have come out.
fn Play.outcomes(self, plate: Plate) -> List<Outcome> {
  current = @night.desk.pages(plate)
  @jobs.filter(job => current == job.attempt.pages and job.ends <= @time).map(job => job.outcome)
}

pub fn Play.is_made(self, plate: Plate) -> Bool { @outcomes(plate).has(:made) }

pub fn Play.failures(self, plate: Plate) -> Int {
  @outcomes(plate).count(outcome => outcome is :spoiled(_))
}

fn Play.plates_owed(self, desk: Desk) -> Int {
  @script.plan.plates.count(plate => may_change(plate, desk) or not @is_in_hand(plate, desk))
}

// Queues up this many plates for these machines, to see whether they'd all be made in time.
fn Play.can_make(self, owed: Int, machines: [MachineId], start: Duration, end: Duration) -> Bool {
  var queues = machines.map(machine => max(start, @due_back(machine)))
  for _ in 0..owed {
    queues.sort()
    queues[0] += plate_time
    if queues[0] > end { return false }
  }

  true
}

// There's time for this many plates, even if the free machines are left idle for one more step.
fn Play.can_wait(self, owed: Int) -> Bool {
  @can_make(owed, @counted_on(), @time + step, @script.deadline)
}

// It's time to give a story up. That's not done for a machine that isn't counted on, unless the
// other couldn't make the plates even if it lost no time at all.
pub fn Play.is_last_moment(self) -> Bool {
  counted = @counted_on()
  start = if counted.any(machine => @is_free(machine)) { @time + step } else { @time }
  not @can_make(@plates_owed(@night.desk), counted, start, @script.deadline)
}

// Returns the plates that could be started, in the order that they should be. One that may still
// change is only ready if there's time to make it again.
pub fn Play.ready_plates(self) -> List<Plate> {
  desk = @night.desk
  unmade = @script.plan.plates.filter(
    plate => desk.pages(plate) is not none and not @is_in_hand(plate, desk)
  )
  has_time = @can_wait(@plates_owed(desk) + 1)
  ready = unmade.filter(plate => not may_change(plate, desk))
    + unmade.filter(plate => may_change(plate, desk) and has_time)
  ready.sorted_by(plate => @failures(plate))
}

// Returns a delivery as it should be set. Each of its paragraphs is one unmarked line, so it just
// loses its last lines, if its limit allows.
pub fn version_of(page_plan: Plan, delivery: Delivery) -> Story {
  slot = page_plan.stories[delivery.story]
  room = legs.room(slot.spaces)
  limit = if slot.max_cut is some(some(own)) { own } else { page_plan.max_cut }
  if not (0 < delivery.lines - room <= limit) { return story_of(slot.story, delivery.lines) }
  cuts = List.filled_by(delivery.lines - room, at => {
    text = "{slot.story} {room + at + 1}"
    Paragraph { number: room + at, mark: :unmarked, lines: ["  {text}"], text, is_cut: true }
  })

  Story { ..story_of(slot.story, room), cuts }
}

// Returns the version that a story should have if there's time: the last that was saved and fits.
pub fn version_wanted(script: Script, at: Size, saved: [Delivery]) -> Story? {
  versions = saved.filter(each => each.story == at).map(each => version_of(script.plan, each))
  copy versions.last_where(story => legs.flow(story, script.plan.stories[at].spaces) is not none)
}

// Returns the desks that result from putting in one or more of these versions.
pub fn with_any_of(desk: Desk, versions: [(Size, Story)]) -> List<Desk> {
  var desks = List<Desk>()
  for (at, story) in versions {
    for changed in desks + [desk] {
      var next = copy changed
      next.file(at, story)
      desks.push(next)
    }
  }

  desks
}

// There's time for a change if it needs no more plates, or the machines can make them all.
pub fn Play.has_time_for(self, from: Desk, to: Desk) -> Bool {
  owed = @plates_owed(to)
  owed <= @plates_owed(from) or @can_wait(owed)
}

// Returns a replaced story's latest copy, if that fits, and freeing its standby would let more of
// the awaited stories have a fitting standby each.
fn Play.copy_to_take_back(self, at: Size) -> Story? {
  desk = @night.desk
  slot = @script.plan.stories[at]
  standby = try desk.places[at].story
  latest = try @script.deliveries.last_where(each => each.story == at and each.time <= @time)
  story = version_of(@script.plan, latest)
  if standby.name == slot.story or legs.flow(story, slot.spaces) is none { return none }
  awaited = desk.places.filter(place => place.story is none).map(place => place.slot)
  is_needed = most_served(awaited, desk.standbys + [standby]) > most_served(awaited, desk.standbys)
  if is_needed { story } else { none }
}

// Returns the desk with the first story taken back that has time for its plates by press time.
pub fn Play.with_one_taken_back(self) -> Desk? {
  press = @script.deadline + @script.plan.spare_time()
  for at in 0..@script.plan.stories.size {
    story = @copy_to_take_back(at) else continue
    var desk = copy @night.desk
    _ = desk.take_back(at, story)
    if @can_make(@plates_owed(desk), @not_out(), @time, press) { return desk }
  }

  none
}

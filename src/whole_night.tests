// Plays whole nights on generated plans, with generated copy and machines.
import random
import ./desk { Desk }
import ./night { Night }
import ./pages
import ./plan { Plan, Plate, Slot }
import ./plate_room { Attempt, MachineId, Outcome }
import ./reader { read_edition, read_pointers }
import ./report { Ending }
import ./samples { copy_of, found, lines_of, most_served, story_of }
import ./legs
import ./stories { Paragraph, Story }
import ./whole_night/scripts {
  Delivery, Script, plate_time, random_script, script_short_of_standbys, script_with_dead_machine,
  script_with_refused_plate, script_with_withdrawals, standbys_of, step, with_names,
}

// A plate that a machine was given, and how it comes out.
data Job { attempt: Attempt, began: Duration, ends: Duration, outcome: Outcome }

// A night that's being played, as it stands at this time.
data Play { script: Script, night: Night, jobs: List<Job> = [], time: Duration = 0s }

fn Play.now(self) -> Moment { Moment.epoch() + @time }

// A night is played until it's released or press time comes.
fn Play.ending(self) -> Ending {
  if @night.release() is some(released) { :released(released) } else { :out_of_time }
}

// Returns a delivery as it should be set. Each of its paragraphs is one unmarked line, so it just
// loses its last lines, if its limit allows.
fn version_of(page_plan: Plan, delivery: Delivery) -> Story {
  slot = page_plan.stories[delivery.story]
  room = legs.room(slot.spaces)
  limit = if slot.max_cut is some(some(own)) { own } else { page_plan.max_cut }
  if not (0 < delivery.lines - room <= limit) { return story_of(slot.story, delivery.lines) }
  cuts = List.filled_by(delivery.lines - room, at => {
    text = "{slot.story} {room + at + 1}"
    Paragraph { number: room + at, mark: :unmarked, lines: ["  {text}"], text, is_cut: true }
  })

  Story { ..story_of(slot.story, room), cuts }
}

// Reliable machines keep to their time. Faulty ones may take twice as long, and fail some plates.
type Machines = reliable | faulty

fn sometimes_faulty(edit rng: random.Rng) -> Machines {
  if rng.below(4) == 0 { :faulty } else { :reliable }
}

fn random_job(edit rng: random.Rng, attempt: Attempt, now: Duration, machines: Machines) -> Job {
  time = if rng.below(2) == 0 {
    plate_time
  } else {
    step * (1 + rng.below(if machines is :faulty { 16 } else { 8 }))
  }

  outcome: Outcome = match if machines is :faulty { rng.below(8) } else { 7 } {
    0 | 1 => :spoiled("jam")
    2 => :not_started("busy")
    else => :made
  }

  Job { attempt, began: now, ends: now + time, outcome }
}

fn Play.not_out(self) -> List<MachineId> {
  [MachineId(0), MachineId(1)].filter(machine => not @night.room.is_out(machine))
}

fn Play.has_just_failed(self, machine: MachineId) -> Bool {
  last =
    @jobs.last_where(job => job.attempt.machine == machine and job.ends <= @time) else return false
  last.outcome is not :made
}

fn Play.counted_on(self) -> List<MachineId> {
  @not_out().filter(machine => not @has_just_failed(machine) or @has_just_failed(1 - machine))
}

fn Play.due_back(self, machine: MachineId) -> Duration {
  job = @jobs.last_where(each => each.attempt.machine == machine) else return 0s
  if job.ends <= @time and job.outcome is :made { job.ends } else { job.began + plate_time }
}

fn Play.is_free(self, machine: MachineId) -> Bool {
  not @night.room.is_out(machine)
    and @due_back(machine) <= @time
    and @jobs.all(job => job.attempt.machine != machine or job.ends <= @time)
}

fn may_change(plate: Plate, desk: Desk) -> Bool {
  desk.places.filter(place => place.story is none).any(place => {
    spaces = place.slot.spaces
    has_standby = desk.standbys.any(standby => legs.flow(standby, spaces) is not none)
    spaces.any(space => plate.has(space.page))
      or (plate.has(1) and place.slot.pointer is not none and has_standby)
  })
}

fn Play.is_in_hand(self, plate: Plate, desk: Desk) -> Bool {
  current = desk.pages(plate)
  @jobs.any(job => current == job.attempt.pages and (job.ends > @time or job.outcome is :made))
}

// Returns how the tries at this plate's current version have come out.
fn Play.outcomes(self, plate: Plate) -> List<Outcome> {
  current = @night.desk.pages(plate)
  @jobs.filter(job => current == job.attempt.pages and job.ends <= @time).map(job => job.outcome)
}

fn Play.is_made(self, plate: Plate) -> Bool { @outcomes(plate).has(:made) }

fn Play.failures(self, plate: Plate) -> Int {
  @outcomes(plate).count(outcome => outcome is :spoiled(_))
}

fn Play.plates_owed(self, desk: Desk) -> Int {
  @script.plan.plates.count(plate => may_change(plate, desk) or not @is_in_hand(plate, desk))
}

// Queues up this many plates for these machines, to see whether they'd all be made in time.
fn Play.can_make(self, owed: Int, machines: [MachineId], start: Duration, end: Duration) -> Bool {
  var queues = machines.map(machine => max(start, @due_back(machine)))
  for _ in 0..owed {
    queues.sort()
    queues[0] += plate_time
    if queues[0] > end { return false }
  }

  true
}

// There's time for this many plates, even if the free machines are left idle for one more step.
fn Play.can_wait(self, owed: Int) -> Bool {
  @can_make(owed, @counted_on(), @time + step, @script.deadline)
}

// It's time to give a story up. That's not done for a machine that isn't counted on, unless the
// other couldn't make the plates even if it lost no time at all.
fn Play.is_last_moment(self) -> Bool {
  counted = @counted_on()
  start = if counted.any(machine => @is_free(machine)) { @time + step } else { @time }
  not @can_make(@plates_owed(@night.desk), counted, start, @script.deadline)
}

// Returns the plates that could be started, in the order that they should be. One that may still
// change is only ready if there's time to make it again.
fn Play.ready_plates(self) -> List<Plate> {
  desk = @night.desk
  unmade = @script.plan.plates.filter(
    plate => desk.pages(plate) is not none and not @is_in_hand(plate, desk)
  )
  has_time = @can_wait(@plates_owed(desk) + 1)
  ready = unmade.filter(plate => not may_change(plate, desk))
    + unmade.filter(plate => may_change(plate, desk) and has_time)
  ready.sorted_by(plate => @failures(plate))
}

// Asks for the next plate, and checks the answer against the model.
fn Play.next_plate(edit self) -> Attempt? {
  had_time = not @is_last_moment()
  unused = @night.desk.standbys.size
  ready = @ready_plates()
  all_keep_failing = ready.all(plate => @failures(plate) >= 2)
  is_waiting = @script.plan.plates.any(plate => may_change(plate, @night.desk))
  attempt = @night.next_plate(@now())

  // A story is only given up when it can't be waited for, and a plate can be started at once. Only
  // a plate that keeps failing waits for that one.
  has_given_up = @night.desk.standbys.size < unused
  if has_given_up {
    expect not had_time and attempt is not none and all_keep_failing
  }

  if attempt is some(started) {
    plate = @script.plan.plates[started.plate]
    expect @is_free(started.machine)
    expect not @is_in_hand(plate, @night.desk)
    if has_given_up {
      expect @failures(plate) == 0
    } else {
      expect ready.first() == plate
      expect not (@script.stock is :enough_standbys
        and is_waiting
        and all_keep_failing
        and not had_time)
    }
  } else if not ready.is_empty() or (@script.stock is :enough_standbys and not had_time) {
    expect not @is_free(0) and not @is_free(1)
  }

  attempt
}

// Returns the version that a story should have if there's time: the last that was saved and fits.
fn version_wanted(script: Script, at: Size, saved: [Delivery]) -> Story? {
  versions = saved.filter(each => each.story == at).map(each => version_of(script.plan, each))
  copy versions.last_where(story => legs.flow(story, script.plan.stories[at].spaces) is not none)
}

// Returns the desks that result from putting in one or more of these versions.
fn with_any_of(desk: Desk, versions: [(Size, Story)]) -> List<Desk> {
  var desks = List<Desk>()
  for (at, story) in versions {
    for changed in desks + [desk] {
      var next = copy changed
      next.file(at, story)
      desks.push(next)
    }
  }

  desks
}

// There's time for a change if it needs no more plates, or the machines can make them all.
fn Play.has_time_for(self, from: Desk, to: Desk) -> Bool {
  owed = @plates_owed(to)
  owed <= @plates_owed(from) or @can_wait(owed)
}

// The corrections that went in at this look had time. Those that didn't have none, alone or with
// any of the others.
fn Play.check_corrections(self, before: Desk, saved: [Delivery]) {
  var uncorrected = copy @night.desk, left_out = List<(Size, Story)>()
  for at, place in @night.desk.places {
    if place.story?.name != place.slot.story { continue }
    wanted = version_wanted(@script, at, saved)
    if wanted is some(story) and place.story != story { left_out.push((at, story)) }
    if before.places[at].story is some(earlier) and place.story != earlier {
      expect place.story == wanted
      uncorrected.file(at, earlier)
    }
  }

  if uncorrected != @night.desk { expect @has_time_for(uncorrected, @night.desk) }

  for desk in with_any_of(@night.desk, left_out) { expect not @has_time_for(@night.desk, desk) }
}

// Reads each file, whether or not it has changed. These deliveries have been saved so far.
fn Play.look(edit self, saved: [Delivery]) {
  before = copy @night.desk
  for at, slot in @script.plan.stories {
    latest = saved.last_where(each => each.story == at) else continue
    @night.receive(at, found(copy_of(slot.story, latest.lines)))
  }

  @night.take_corrections(@now())
  @check_corrections(before, saved)
}

// There's a look at every step, and another before a file is saved over within one.
fn Play.take_in_copy(edit self) {
  saved = @script.deliveries.filter(each => each.time <= @time)
  for at, next in saved {
    if saved[..at].any(each => each.time == @time and each.story == next.story) {
      @look(saved[..at])
    }
  }

  @look(saved)
}

// Returns a replaced story's latest copy, if that fits, and freeing its standby would let more of
// the awaited stories have a fitting standby each.
fn Play.copy_to_take_back(self, at: Size) -> Story? {
  desk = @night.desk
  slot = @script.plan.stories[at]
  standby = try desk.places[at].story
  latest = try @script.deliveries.last_where(each => each.story == at and each.time <= @time)
  story = version_of(@script.plan, latest)
  if standby.name == slot.story or legs.flow(story, slot.spaces) is none { return none }
  awaited = desk.places.filter(place => place.story is none).map(place => place.slot)
  is_needed = most_served(awaited, desk.standbys + [standby]) > most_served(awaited, desk.standbys)
  if is_needed { story } else { none }
}

// Returns the desk with the first story taken back that has time for its plates by press time.
fn Play.with_one_taken_back(self) -> Desk? {
  press = @script.deadline + @script.plan.spare_time()
  for at in 0..@script.plan.stories.size {
    story = @copy_to_take_back(at) else continue
    var desk = copy @night.desk
    _ = desk.take_back(at, story)
    if @can_make(@plates_owed(desk), @not_out(), @time, press) { return desk }
  }

  none
}

// Just the stories that the model takes back are taken back, in the same order.
fn Play.take_back(edit self) {
  while @with_one_taken_back() is some(expected) {
    expect @night.take_back(@now()) and @night.desk == expected
  }

  expect not @night.take_back(@now())
}

fn Play.start_plates(edit self, edit rng: random.Rng, machines: Machines) {
  while @next_plate() is some(attempt) {
    @night.start(attempt, @now())
    job = random_job(edit rng, attempt, @time, machines)
    is_refused = @script.refused == attempt.plate or @script.dead == attempt.machine
    @jobs.push(if is_refused { Job { ..job, outcome: :spoiled("refused") } } else { job })
  }
}

fn play(script: Script, edit rng: random.Rng, machines: Machines) -> Play {
  press_time = Moment.epoch() + script.deadline + script.plan.spare_time()
  var played = Play { script, night: Night.new(script.plan, standbys_of(script), press_time) }
  loop {
    for job in played.jobs.filter(job => job.ends == played.time) {
      played.night.finish(job.attempt.machine, job.outcome)
    }

    played.take_in_copy()
    now = played.now()
    if played.night.release() is not none or now >= press_time { return played }
    played.take_back()
    played.night.take_corrections(now)
    played.night.recall_machine(now)
    played.start_plates(edit rng, machines)
    played.time += step
  }
}

// Returns how the report's line should begin, if this standby has this slot.
fn standby_line(standby: Str, slot: Slot) -> Text {
  in_place = match slot.standby {
    some(some(named)) if named != standby => ", in place of {named}"
    else => ""
  }

  "  {standby} (standby for {slot.story}{in_place}): page"
}

// Each of the plan's pointers is printed, for its story or for the standby that the report names.
fn check_pointers(page_plan: Plan, plates: Str, report_text: Str) {
  var expected = List<(Text, Int)>()
  for slot in page_plan.stories {
    wording = slot.pointer else continue
    standby = page_plan.standbys.first_where(name => report_text.contains(standby_line(name, slot)))
    expected.push((standby.map(name => "{name} news") else "{wording}", Int(slot.spaces[0].page)))
  }

  expect read_pointers(plates) == expected
}

fn section(report_text: Str, title: Str) -> Str {
  rest = report_text.cut_text("\n{title}:").1 else panic("the report has no such section")
  rest.cut_text("\n\n").0
}

// Each plate that was started is reported once, and it's wasted unless it's good and current.
fn check_plates(played: Play, report_text: Str) {
  is_released = played.ending() is :released(_)
  good = section(report_text, if is_released { "Plates for the press" } else { "Plates made" })
  wasted = section(report_text, "Plates wasted")
  for job in played.jobs {
    line = "  {job.attempt.name()}:"
    has_ended = job.ends <= played.time
    is_current =
      played.night.desk.pages(played.night.plan.plates[job.attempt.plate]) == job.attempt.pages
    expected = match job.outcome {
      :not_started(_) if has_ended => (0, 0)
      :made if has_ended and is_current => (1, 0)
      else => (0, 1)
    }

    expect (good.count(line), wasted.count(line)) == expected
  }
}

// If there's no edition, the editor is told just which stories and plates it lacks.
fn check_what_is_left(played: Play, report_text: Str) {
  for place in played.night.desk.places {
    line = "  {place.slot.story}:"
    expect section(report_text, "Stories still awaited").contains(line) == (place.story is none)
    expect section(report_text, "Stories held over").contains(line) == place.is_replaced()
  }

  for at, plate in played.night.plan.plates {
    expect section(report_text, "Plates still to make").contains("  plate {at + 1}:")
      != played.is_made(plate)
  }
}

// Returns the text of each paragraph that the report lists as cut from this story. They have to
// follow on from the paragraphs that are printed.
fn listed_as_cut(report_text: Str, name: Str, printed_lines: Int) -> List<Text> {
  var texts = List<Text>()
  for line in report_text.lines() {
    rest = line.strip_prefix("  {name}, paragraph ") else continue
    (number, some(text)) = rest.cut_text(": ") else panic("a cut has its text")
    expect number.to_int() == printed_lines + texts.size
    texts.push(text)
  }

  texts
}

// Reads the plates that go to the press, and sets them beside the copy and the report.
fn check_edition(played: Play) {
  script = played.script
  ending = played.ending()
  text = report.report(played.night, ending)
  check_plates(played, text)
  cut_count = played.night.desk.places.sum(place => place.cuts().size)
  expect text.count(", paragraph ") == cut_count
  expect text.contains("Paragraphs cut") == (cut_count > 0)

  :released(released) = ending else return check_what_is_left(played, text)
  plates = released.mounted.map(each => pages.render(each.pages, script.plan)).join("\u{c}")
  printed = read_edition(plates)
  expect plates.count("\u{c}") + 1 == script.plan.plates.sum(plate => plate.size)
  check_pointers(script.plan, plates, text)
  expect printed.size == script.plan.stories.size
  for at, name in script.plan.standbys {
    if printed.get(name) is some(lines) { expect lines == lines_of(name, script.standby_lines[at]) }
  }

  for at, slot in script.plan.stories {
    running = played.night.desk.places[at].story?.name else panic("the edition has no holes")
    expect printed.has(running)
    expect text.contains(standby_line(running, slot)) == not printed.has(slot.story)
    expect text.contains("(standby for {slot.story}") == not printed.has(slot.story)
    expect section(text, "Stories held over").contains("  {slot.story}:")
      == not printed.has(slot.story)

    // What's printed and what's listed as cut make up one whole version.
    on_pages = printed.get(slot.story) else continue
    lines = on_pages + listed_as_cut(text, slot.story, on_pages.size)
    versions = script.deliveries.filter(each => each.story == at and each.time <= played.time)
    expect versions.any(version => lines == lines_of(slot.story, version.lines))

    // The last version runs, or else the report says why not.
    is_latest = versions.last()?.lines == lines.size
    expect is_latest != text.contains("  {slot.story}: the copy")
    expect text.contains("  {slot.story}: the copy came too late")
      == (played.night.desk.places[at].story != version_wanted(script, at, versions))
  }
}

test "with good machines and enough standbys, the edition is right and on time" (seed: u64) {
  var rng = random.new(seed)
  script = random_script(edit rng, :enough_standbys)
  played = play(script, edit rng, :reliable)
  expect played.ending() is :released(_) and played.time <= script.deadline
  check_edition(played)

  // A story runs if it comes when both machines could finish what they're on, and then every plate.
  plenty_of_time = plate_time * (script.plan.plates.size.ceil_div(2) + 1)
  for delivery in script.deliveries {
    place = played.night.desk.places[delivery.story]
    if delivery.time + plenty_of_time <= script.deadline
        and version_of(script.plan, delivery).lines.size <= legs.room(place.slot.spaces) {
      expect not place.is_replaced()
    }
  }
}

test "with bad machines and few standbys, an edition that's released is right" (seed: u64) {
  var rng = random.new(seed)
  script = random_script(edit rng, if rng.below(2) == 0 { :enough_standbys } else { :few_standbys })
  check_edition(play(script, edit rng, :faulty))
}

test "a plate that keeps failing never keeps the others from being made" (seed: u64) {
  var rng = random.new(seed)
  script = script_with_refused_plate(edit rng)
  played = play(script, edit rng, :reliable)
  check_edition(played)

  for at, plate in script.plan.plates { expect played.is_made(plate) == (script.refused != at) }
}

test "a machine that's seen to be dead doesn't lose an edition that the other has time for" (
  seed: u64,
) {
  var rng = random.new(seed)
  script = script_with_dead_machine(edit rng)
  played = play(script, edit rng, :reliable)
  expect played.ending() is :released(_)
  check_edition(played)
}

test "a correction is only left out if there's no time for it, even along with others" (seed: u64) {
  var rng = random.new(seed)
  script = script_with_withdrawals(edit rng)
  check_edition(play(script, edit rng, sometimes_faulty(edit rng)))
}

test "when standbys run short, they go where they're needed, and the edition is right" (seed: u64) {
  var rng = random.new(seed)
  script = script_short_of_standbys(edit rng)
  check_edition(play(script, edit rng, sometimes_faulty(edit rng)))
}

test "whatever standbys are named, a stocked night is right, and keeps the same times" (seed: u64) {
  var rng = random.new(seed)
  plain = random_script(edit rng, :enough_standbys)
  script = with_names(edit rng, plain)
  var same_rng = copy rng
  played = play(script, edit rng, :reliable)
  expect played.ending() is :released(_) and played.time <= script.deadline
  check_edition(played)

  unnamed = play(plain, edit same_rng, :reliable)
  expect played.time == unnamed.time
  expect played.jobs.map(job => (job.attempt.name(), job.began))
    == unnamed.jobs.map(job => (job.attempt.name(), job.began))
  expect played.night.desk.places.map(place => place.is_replaced())
    == unnamed.night.desk.places.map(place => place.is_replaced())
}

test "when named standbys run short, an edition that's released is right" (seed: u64) {
  var rng = random.new(seed)
  plain = if rng.below(2) == 0 {
    script_short_of_standbys(edit rng)
  } else {
    random_script(edit rng, :few_standbys)
  }

  script = with_names(edit rng, plain)
  check_edition(play(script, edit rng, sometimes_faulty(edit rng)))
}

// Plays whole nights on generated plans, with generated copy and machines.
import random
import ./desk { Desk }
import ./night { Night }
import ./pages
import ./plan { Plan, Slot }
import ./plate_room { Attempt, MachineId, Outcome }
import ./reader { read_edition, read_pointers }
import ./report { Ending }
import ./samples { copy_of, lines_of, most_served, story_of }
import ./legs
import ./stories { Paragraph, Story }
import ./whole_night/scripts {
  Delivery, Script, plate_time, random_script, script_short_of_standbys, script_with_dead_machine,
  script_with_refused_plate, script_with_withdrawals, standbys_of, step, with_names,
}

// A plate that a machine was given, and how it comes out.
data Job { attempt: Attempt, began: Duration, ends: Duration, outcome: Outcome }

data Played { night: Night, ending: Ending, time: Duration, jobs: List<Job> }

// Returns a delivery as it should be set. Each of its paragraphs is one unmarked line, so it just
// loses its last lines, if its limit allows.
fn version_of(page_plan: Plan, delivery: Delivery) -> Story {
  slot = page_plan.stories[delivery.story]
  room = legs.room(slot.spaces)
  limit = if slot.max_cut is some(some(own)) { own } else { page_plan.max_cut }
  if not (0 < delivery.lines - room <= limit) { return story_of(slot.story, delivery.lines) }
  cuts = List.filled_by(delivery.lines - room, at => {
    text = "{slot.story} {room + at + 1}"
    Paragraph { number: room + at, mark: :unmarked, lines: ["  {text}"], text, is_cut: true }
  })

  Story { ..story_of(slot.story, room), cuts }
}

// Reliable machines keep to their time. Faulty ones may take twice as long, and fail some plates.
type Machines = reliable | faulty

fn sometimes_faulty(edit rng: random.Rng) -> Machines {
  if rng.below(4) == 0 { :faulty } else { :reliable }
}

fn random_job(edit rng: random.Rng, attempt: Attempt, now: Duration, machines: Machines) -> Job {
  time = if rng.below(2) == 0 {
    plate_time
  } else {
    step * (1 + rng.below(if machines is :faulty { 16 } else { 8 }))
  }

  outcome: Outcome = match if machines is :faulty { rng.below(8) } else { 7 } {
    0 | 1 => :spoiled("jam")
    2 => :not_started("busy")
    else => :made
  }

  Job { attempt, began: now, ends: now + time, outcome }
}

// A plain model of the last safe moment, which shares no code with the schedule. It leaves the free
// machines idle for one more step, and then queues up every plate that may still have to be made.
fn can_wait(script: Script, night: Night, owed: Int, jobs: [Job], time: Duration) -> Bool {
  is_done_by(script.deadline, time + step, counted_on(night, jobs, time), owed, jobs, time)
}

fn not_out(night: Night) -> List<MachineId> {
  [MachineId(0), MachineId(1)].filter(machine => not night.room.is_out(machine))
}

fn has_just_failed(machine: MachineId, jobs: [Job], time: Duration) -> Bool {
  last =
    jobs.last_where(job => job.attempt.machine == machine and job.ends <= time) else return false
  last.outcome is not :made
}

fn counted_on(night: Night, jobs: [Job], time: Duration) -> List<MachineId> {
  not_out(night).filter(
    machine => not has_just_failed(machine, jobs, time) or has_just_failed(1 - machine, jobs, time)
  )
}

// It's time to give a story up. That's not done for a machine that isn't counted on, unless the
// other couldn't make the plates even if it lost no time at all.
fn is_last_moment(script: Script, night: Night, jobs: [Job], time: Duration) -> Bool {
  owed = plates_owed(script, night.desk, jobs, time)
  counted = counted_on(night, jobs, time)
  is_one_free = counted.any(machine => is_free(machine, night, jobs, time))
  not is_done_by(
    script.deadline,
    if is_one_free { time + step } else { time },
    counted,
    owed,
    jobs,
    time,
  )
}

fn is_done_by(
  end: Duration,
  start: Duration,
  machines: [MachineId],
  owed: Int,
  jobs: [Job],
  time: Duration,
) -> Bool {
  var queues = machines.map(machine => max(start, due_back(machine, jobs, time)))
  for _ in 0..owed {
    queues.sort()
    queues[0] += plate_time
    if queues[0] > end { return false }
  }

  true
}

fn plates_owed(script: Script, desk: Desk, jobs: [Job], time: Duration) -> Int {
  script.plan.plates.count(
    plate => may_change(plate, desk) or not is_in_hand(plate, desk, jobs, time)
  )
}

fn due_back(machine: MachineId, jobs: [Job], time: Duration) -> Duration {
  job = jobs.last_where(each => each.attempt.machine == machine) else return 0s
  if job.ends <= time and job.outcome is :made { job.ends } else { job.began + plate_time }
}

fn is_free(machine: MachineId, night: Night, jobs: [Job], time: Duration) -> Bool {
  not night.room.is_out(machine)
    and due_back(machine, jobs, time) <= time
    and jobs.all(job => job.attempt.machine != machine or job.ends <= time)
}

fn may_change(plate: plan.Plate, desk: Desk) -> Bool {
  desk.places.filter(place => place.story is none).any(place => {
    spaces = place.slot.spaces
    has_standby = desk.standbys.any(standby => legs.flow(standby, spaces) is not none)
    spaces.any(space => plate.has(space.page))
      or (plate.has(1) and place.slot.pointer is not none and has_standby)
  })
}

fn is_in_hand(plate: plan.Plate, desk: Desk, jobs: [Job], time: Duration) -> Bool {
  current = desk.pages(plate)
  jobs.any(job => current == job.attempt.pages and (job.ends > time or job.outcome is :made))
}

fn failures(plate: plan.Plate, desk: Desk, jobs: [Job], time: Duration) -> Int {
  current = desk.pages(plate)
  jobs.count(
    job => current == job.attempt.pages and job.ends <= time and job.outcome is :spoiled(_)
  )
}

// Returns the plates that could be started, in the order that they should be. One that may still
// change is only ready if there's time to make it again.
fn ready_plates(script: Script, night: Night, jobs: [Job], time: Duration) -> List<plan.Plate> {
  desk = night.desk
  unmade = script.plan.plates.filter(
    plate => desk.pages(plate) is not none and not is_in_hand(plate, desk, jobs, time)
  )

  has_time = can_wait(script, night, plates_owed(script, desk, jobs, time) + 1, jobs, time)
  ready = unmade.filter(plate => not may_change(plate, desk))
    + unmade.filter(plate => may_change(plate, desk) and has_time)
  ready.sorted_by(plate => failures(plate, desk, jobs, time))
}

// Asks for the next plate, and checks the answer against the model.
fn next_plate(script: Script, edit night: Night, jobs: [Job], time: Duration) -> Attempt? {
  had_time = not is_last_moment(script, night, jobs, time)
  unused = night.desk.standbys.size
  ready = ready_plates(script, night, jobs, time)
  all_keep_failing = ready.all(plate => failures(plate, night.desk, jobs, time) >= 2)
  is_waiting = script.plan.plates.any(plate => may_change(plate, night.desk))
  attempt = night.next_plate(Moment.epoch() + time)

  // A story is only given up when it can't be waited for, and a plate can be started at once. Only
  // a plate that keeps failing waits for that one.
  has_given_up = night.desk.standbys.size < unused
  if has_given_up {
    expect not had_time and attempt is not none and all_keep_failing
  }

  if attempt is some(started) {
    plate = script.plan.plates[started.plate]
    expect is_free(started.machine, night, jobs, time)
    expect not is_in_hand(plate, night.desk, jobs, time)
    if has_given_up {
      expect failures(plate, night.desk, jobs, time) == 0
    } else {
      expect ready.first() == plate
      expect not (script.stock is :enough_standbys
        and is_waiting
        and all_keep_failing
        and not had_time)
    }
  } else if not ready.is_empty() or (script.stock is :enough_standbys and not had_time) {
    expect not is_free(0, night, jobs, time) and not is_free(1, night, jobs, time)
  }

  attempt
}

// Returns the version that a story should have if there's time: the last that was saved and fits.
fn version_wanted(script: Script, at: Size, saved: [Delivery]) -> Story? {
  versions = saved.filter(each => each.story == at).map(each => version_of(script.plan, each))
  copy versions.last_where(story => legs.flow(story, script.plan.stories[at].spaces) is not none)
}

// Returns the desks that result from putting in one or more of these versions.
fn with_any_of(desk: Desk, versions: [(Size, Story)]) -> List<Desk> {
  var desks = List<Desk>()
  for (at, story) in versions {
    for changed in desks + [desk] {
      var next = copy changed
      next.file(at, story)
      desks.push(next)
    }
  }

  desks
}

// There's time for a change if it needs no more plates, or the machines can make them all.
fn has_time_for(
  script: Script,
  night: Night,
  from: Desk,
  to: Desk,
  jobs: [Job],
  time: Duration,
) -> Bool {
  owed = plates_owed(script, to, jobs, time)
  owed <= plates_owed(script, from, jobs, time) or can_wait(script, night, owed, jobs, time)
}

// The corrections that went in at this look had time. Those that didn't have none, alone or with
// any of the others.
fn check_corrections(
  script: Script,
  before: Desk,
  night: Night,
  saved: [Delivery],
  jobs: [Job],
  time: Duration,
) {
  var uncorrected = copy night.desk, left_out = List<(Size, Story)>()
  for at, place in night.desk.places {
    if place.story?.name != place.slot.story { continue }
    wanted = version_wanted(script, at, saved)
    if wanted is some(story) and place.story != story { left_out.push((at, story)) }
    if before.places[at].story is some(earlier) and place.story != earlier {
      expect place.story == wanted
      uncorrected.file(at, earlier)
    }
  }

  if uncorrected != night.desk {
    expect has_time_for(script, night, uncorrected, night.desk, jobs, time)
  }

  for desk in with_any_of(night.desk, left_out) {
    expect not has_time_for(script, night, night.desk, desk, jobs, time)
  }
}

// Reads each file, whether or not it has changed. These deliveries have been saved so far.
fn look(script: Script, edit night: Night, saved: [Delivery], jobs: [Job], time: Duration) {
  before = copy night.desk
  now = Moment.epoch() + time
  for at, slot in script.plan.stories {
    latest = saved.last_where(each => each.story == at) else continue
    night.receive(at, :found(copy copy_of(slot.story, latest.lines).bytes))
  }

  night.take_corrections(now)
  check_corrections(script, before, night, saved, jobs, time)
}

// There's a look at every step, and another before a file is saved over within one.
fn take_in_copy(script: Script, edit night: Night, jobs: [Job], time: Duration) {
  saved = script.deliveries.filter(each => each.time <= time)
  for at, next in saved {
    if saved[..at].any(each => each.time == time and each.story == next.story) {
      look(script, edit night, saved[..at], jobs, time)
    }
  }

  look(script, edit night, saved, jobs, time)
}

// Returns a replaced story's latest copy, if that fits, and freeing its standby would let more of
// the awaited stories have a fitting standby each.
fn copy_to_take_back(script: Script, desk: Desk, at: Size, time: Duration) -> Story? {
  slot = script.plan.stories[at]
  standby = try desk.places[at].story
  latest = try script.deliveries.last_where(each => each.story == at and each.time <= time)
  story = version_of(script.plan, latest)
  if standby.name == slot.story or legs.flow(story, slot.spaces) is none { return none }
  awaited = desk.places.filter(place => place.story is none).map(place => place.slot)
  is_needed = most_served(awaited, desk.standbys + [standby]) > most_served(awaited, desk.standbys)
  if is_needed { story } else { none }
}

// Returns the desk with the first story taken back that has time for its plates by press time.
fn with_one_taken_back(script: Script, night: Night, jobs: [Job], time: Duration) -> Desk? {
  press = script.deadline + script.plan.spare_time()
  for at in 0..script.plan.stories.size {
    story = copy_to_take_back(script, night.desk, at, time) else continue
    var desk = copy night.desk
    _ = desk.take_back(at, story)
    if is_done_by(press, time, not_out(night), plates_owed(script, desk, jobs, time), jobs, time) {
      return desk
    }
  }

  none
}

// Just the stories that the model takes back are taken back, in the same order.
fn take_back(script: Script, edit night: Night, jobs: [Job], time: Duration) {
  while with_one_taken_back(script, night, jobs, time) is some(expected) {
    expect night.take_back(Moment.epoch() + time) and night.desk == expected
  }

  expect not night.take_back(Moment.epoch() + time)
}

fn play(script: Script, edit rng: random.Rng, machines: Machines) -> Played {
  standbys = standbys_of(script)
  var night =
    Night.new(script.plan, standbys, Moment.epoch() + script.deadline + script.plan.spare_time())
  var jobs = List<Job>(), time = 0s
  loop {
    now = Moment.epoch() + time
    for job in jobs.filter(job => job.ends == time) {
      night.finish(job.attempt.machine, job.outcome)
    }

    take_in_copy(script, edit night, jobs, time)
    if night.release() is some(released) {
      return Played { night, ending: :released(released), time, jobs }
    }

    if now >= night.press_time { return Played { night, ending: :out_of_time, time, jobs } }
    take_back(script, edit night, jobs, time)
    night.take_corrections(now)
    night.recall_machine(now)
    while next_plate(script, edit night, jobs, time) is some(attempt) {
      night.start(attempt, now)
      job = random_job(edit rng, attempt, time, machines)
      is_refused = script.refused == attempt.plate or script.dead == attempt.machine
      jobs.push(if is_refused { Job { ..job, outcome: :spoiled("refused") } } else { job })
    }

    time += step
  }
}

// Returns how the report's line should begin, if this standby has this slot.
fn standby_line(standby: Str, slot: Slot) -> Text {
  in_place = match slot.standby {
    some(some(named)) if named != standby => ", in place of {named}"
    else => ""
  }

  "  {standby} (standby for {slot.story}{in_place}): page"
}

// Each of the plan's pointers is printed, for its story or for the standby that the report names.
fn check_pointers(page_plan: Plan, plates: Str, report_text: Str) {
  var expected = List<(Text, Int)>()
  for slot in page_plan.stories {
    wording = slot.pointer else continue
    standby = page_plan.standbys.first_where(name => report_text.contains(standby_line(name, slot)))
    expected.push((standby.map(name => "{name} news") else "{wording}", Int(slot.spaces[0].page)))
  }

  expect read_pointers(plates) == expected
}

fn section(report_text: Str, title: Str) -> Str {
  rest = report_text.cut_text("\n{title}:").1 else panic("the report has no such section")
  rest.cut_text("\n\n").0
}

// Each plate that was started is reported once, and it's wasted unless it's good and current.
fn check_plates(played: Played, report_text: Str) {
  is_released = played.ending is :released(_)
  good = section(report_text, if is_released { "Plates for the press" } else { "Plates made" })
  wasted = section(report_text, "Plates wasted")
  for job in played.jobs {
    line = "  {job.attempt.name()}:"
    has_ended = job.ends <= played.time
    is_current =
      played.night.desk.pages(played.night.plan.plates[job.attempt.plate]) == job.attempt.pages
    expected = match job.outcome {
      :not_started(_) if has_ended => (0, 0)
      :made if has_ended and is_current => (1, 0)
      else => (0, 1)
    }

    expect (good.count(line), wasted.count(line)) == expected
  }
}

// If there's no edition, the editor is told just which stories and plates it lacks.
fn check_what_is_left(played: Played, report_text: Str) {
  for place in played.night.desk.places {
    line = "  {place.slot.story}:"
    expect section(report_text, "Stories still awaited").contains(line) == (place.story is none)
    expect section(report_text, "Stories held over").contains(line) == place.is_replaced()
  }

  finished = played.jobs.filter(job => job.ends <= played.time)
  for at, plate in played.night.plan.plates {
    expect section(report_text, "Plates still to make").contains("  plate {at + 1}:")
      != is_in_hand(plate, played.night.desk, finished, played.time)
  }
}

// Returns the text of each paragraph that the report lists as cut from this story. They have to
// follow on from the paragraphs that are printed.
fn listed_as_cut(report_text: Str, name: Str, printed_lines: Int) -> List<Text> {
  var texts = List<Text>()
  for line in report_text.lines() {
    rest = line.strip_prefix("  {name}, paragraph ") else continue
    (number, some(text)) = rest.cut_text(": ") else panic("a cut has its text")
    expect number.to_int() == printed_lines + texts.size
    texts.push(text)
  }

  texts
}

// Reads the plates that go to the press, and sets them beside the copy and the report.
fn check_edition(script: Script, played: Played) {
  text = report.report(played.night, played.ending)
  check_plates(played, text)
  cut_count = played.night.desk.places.sum(place => place.cuts().size)
  expect text.count(", paragraph ") == cut_count
  expect text.contains("Paragraphs cut") == (cut_count > 0)

  :released(released) = played.ending else return check_what_is_left(played, text)
  plates = released.mounted.map(each => pages.render(each.pages, script.plan)).join("\u{c}")
  printed = read_edition(plates)
  expect plates.count("\u{c}") + 1 == script.plan.plates.sum(plate => plate.size)
  check_pointers(script.plan, plates, text)
  expect printed.size == script.plan.stories.size
  for at, name in script.plan.standbys {
    if printed.get(name) is some(lines) { expect lines == lines_of(name, script.standby_lines[at]) }
  }

  for at, slot in script.plan.stories {
    running = played.night.desk.places[at].story?.name else panic("the edition has no holes")
    expect printed.has(running)
    expect text.contains(standby_line(running, slot)) == not printed.has(slot.story)
    expect text.contains("(standby for {slot.story}") == not printed.has(slot.story)
    expect section(text, "Stories held over").contains("  {slot.story}:")
      == not printed.has(slot.story)

    // What's printed and what's listed as cut make up one whole version.
    on_pages = printed.get(slot.story) else continue
    lines = on_pages + listed_as_cut(text, slot.story, on_pages.size)
    versions = script.deliveries.filter(each => each.story == at and each.time <= played.time)
    expect versions.any(version => lines == lines_of(slot.story, version.lines))

    // The last version runs, or else the report says why not.
    is_latest = versions.last()?.lines == lines.size
    expect is_latest != text.contains("  {slot.story}: the copy")
    expect text.contains("  {slot.story}: the copy came too late")
      == (played.night.desk.places[at].story != version_wanted(script, at, versions))
  }
}

test "with good machines and enough standbys, the edition is right and on time" (seed: u64) {
  var rng = random.new(seed)
  script = random_script(edit rng, :enough_standbys)
  played = play(script, edit rng, :reliable)
  expect played.ending is :released(_) and played.time <= script.deadline
  check_edition(script, played)

  // A story runs if it comes when both machines could finish what they're on, and then every plate.
  plenty_of_time = plate_time * (script.plan.plates.size.ceil_div(2) + 1)
  for delivery in script.deliveries {
    place = played.night.desk.places[delivery.story]
    if delivery.time + plenty_of_time <= script.deadline
        and version_of(script.plan, delivery).lines.size <= legs.room(place.slot.spaces) {
      expect not place.is_replaced()
    }
  }
}

test "with bad machines and few standbys, an edition that's released is right" (seed: u64) {
  var rng = random.new(seed)
  script = random_script(edit rng, if rng.below(2) == 0 { :enough_standbys } else { :few_standbys })
  check_edition(script, play(script, edit rng, :faulty))
}

test "a plate that keeps failing never keeps the others from being made" (seed: u64) {
  var rng = random.new(seed)
  script = script_with_refused_plate(edit rng)
  played = play(script, edit rng, :reliable)
  check_edition(script, played)

  finished = played.jobs.filter(job => job.ends <= played.time)
  for at, plate in script.plan.plates {
    expect is_in_hand(plate, played.night.desk, finished, played.time) == (script.refused != at)
  }
}

test "a machine that's seen to be dead doesn't lose an edition that the other has time for" (
  seed: u64,
) {
  var rng = random.new(seed)
  script = script_with_dead_machine(edit rng)
  played = play(script, edit rng, :reliable)
  expect played.ending is :released(_)
  check_edition(script, played)
}

test "a correction is only left out if there's no time for it, even along with others" (seed: u64) {
  var rng = random.new(seed)
  script = script_with_withdrawals(edit rng)
  check_edition(script, play(script, edit rng, sometimes_faulty(edit rng)))
}

test "when standbys run short, they go where they're needed, and the edition is right" (seed: u64) {
  var rng = random.new(seed)
  script = script_short_of_standbys(edit rng)
  check_edition(script, play(script, edit rng, sometimes_faulty(edit rng)))
}

test "whatever standbys are named, a stocked night is right, and keeps the same times" (seed: u64) {
  var rng = random.new(seed)
  plain = random_script(edit rng, :enough_standbys)
  script = with_names(edit rng, plain)
  var same_rng = copy rng
  played = play(script, edit rng, :reliable)
  expect played.ending is :released(_) and played.time <= script.deadline
  check_edition(script, played)

  unnamed = play(plain, edit same_rng, :reliable)
  expect played.time == unnamed.time
  expect played.jobs.map(job => (job.attempt.name(), job.began))
    == unnamed.jobs.map(job => (job.attempt.name(), job.began))
  expect played.night.desk.places.map(place => place.is_replaced())
    == unnamed.night.desk.places.map(place => place.is_replaced())
}

test "when named standbys run short, an edition that's released is right" (seed: u64) {
  var rng = random.new(seed)
  plain = if rng.below(2) == 0 {
    script_short_of_standbys(edit rng)
  } else {
    random_script(edit rng, :few_standbys)
  }

  script = with_names(edit rng, plain)
  check_edition(script, play(script, edit rng, sometimes_faulty(edit rng)))
}

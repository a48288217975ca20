// Plays whole nights on generated plans, with generated copy and machines.
import random
import ./night { Night }
import ./pages
import ./plan { Plan, Slot, Space }
import ./plate_room { MachineId, Outcome }
import ./reader { read_edition, read_pointers }
import ./report { Ending }
import ./samples { copy_of, story_of }
import ./legs

const step = 500ms
const plate_time = 4s
const spare_time = 2s

// A plate that's being made, and how it will come out.
data Job { machine: MachineId, ends: Duration, outcome: Outcome }
data Delivery { time: Duration, story: Size, lines: Int }
data Script { plan: Plan, standby_lines: List<Int>, deliveries: List<Delivery>, deadline: Duration }
data Played { night: Night, ending: Ending, time: Duration }

fn shuffled_pages(edit rng: random.Rng, count: Int) -> List<plan.PageNumber> {
  var numbers = List.filled_by(count, at => plan.PageNumber(at + 1))
  rng.shuffle(edit numbers)
  numbers
}

fn random_slot(edit rng: random.Rng, story: Text, page_count: Int) -> Slot {
  numbers = shuffled_pages(edit rng, page_count)
  spaces =
    numbers.first_items(1 + rng.below(3)).map(page => Space { page, lines: 3 + rng.below(3) })
  has_pointer = spaces[0].page != 1 and rng.below(2) == 0
  Slot { story, spaces, pointer: if has_pointer { "{story} inside" } else { none } }
}

// There's always time to make every plate once. With `is_stocked`, each story can have a standby.
fn random_script(edit rng: random.Rng, is_stocked: Bool) -> Script {
  page_count = 2 + rng.below(11)
  story_count = 1 + rng.below(7)
  plates = shuffled_pages(edit rng, page_count)
    .chunks(2 + rng.below(2))
    .map(plate => plan.Plate(copy plate))
  stories = List.filled_by(story_count, at => random_slot(edit rng, "story{at}", page_count))
  standby_lines = if is_stocked {
    stories.map(slot => 2 + rng.below(legs.room(slot.spaces) - 1))
  } else {
    List.filled_by(rng.below(5), _ => 2 + rng.below(6))
  }

  deadline = plate_time * plates.size.ceil_div(2) + step * rng.below(40)
  deliveries = List.filled_by(rng.below(3 * story_count), _ => Delivery {
    time: step * rng.below(deadline.ms() / step.ms() + 4),
    story: rng.below(story_count),
    lines: 2 + rng.below(6),
  })

  page_plan = Plan {
    title: "The Courier",
    width: 40,
    plate_seconds: plate_time.seconds(),
    spare_seconds: spare_time.seconds(),
    plates,
    stories,
    standbys: List.filled_by(standby_lines.size, at => plan.Name("standby{at}")),
  }

  Script {
    plan: page_plan,
    standby_lines,
    deliveries: deliveries.sorted_by(each => each.time),
    deadline,
  }
}

fn random_job(edit rng: random.Rng, machine: MachineId, now: Duration, may_fail: Bool) -> Job {
  time = if rng.below(2) == 0 {
    plate_time
  } else {
    step * (1 + rng.below(if may_fail { 16 } else { 8 }))
  }

  Job {
    machine,
    ends: now + time,
    outcome: if may_fail and rng.below(4) == 0 { :spoiled("jam") } else { :made },
  }
}

fn play(script: Script, edit rng: random.Rng, may_fail: Bool) -> Played {
  standbys = List.filled_by(
    script.standby_lines.size,
    at => story_of(script.plan.standbys[at], script.standby_lines[at]),
  )
  var night = Night.new(script.plan, standbys, Moment.epoch() + script.deadline + spare_time)
  var jobs = List<Job>(), time = 0s
  loop {
    now = Moment.epoch() + time
    for job in jobs.filter(job => job.ends == time) { night.finish(job.machine, job.outcome) }
    for delivery in script.deliveries.filter(each => each.time == time) {
      text = copy_of(script.plan.stories[delivery.story].story, delivery.lines)
      night.receive(delivery.story, :found(copy text.bytes), now)
    }

    if night.release() is some(released) {
      return Played { night, ending: :released(released), time }
    }

    if now >= night.press_time { return Played { night, ending: :out_of_time, time } }
    while night.next_plate(now) is some(attempt) {
      night.start(attempt, now)
      jobs.push(random_job(edit rng, attempt.machine, time, may_fail))
    }

    time += step
  }
}

fn lines_of(name: Str, count: Int) -> List<Text> {
  List.filled_by(count, at => if at == 0 { "{name.upper_ascii()} NEWS" } else { "{name} {at + 1}" })
}

// Each of the plan's pointers is printed, for its story or for the standby that the report names.
fn check_pointers(page_plan: Plan, plates: Str, report_text: Str) {
  var expected = List<(Text, Int)>()
  for slot in page_plan.stories {
    wording = slot.pointer else continue
    standby = page_plan.standbys.first_where(
      name => report_text.contains("  {name} (standby for {slot.story})")
    )
    expected.push((standby.map(name => "{name} news") else "{wording}", Int(slot.spaces[0].page)))
  }

  expect read_pointers(plates) == expected
}

// Reads the plates that go to the press, and sets them beside the copy and the report.
fn check_edition(script: Script, played: Played) {
  text = report.report(played.night, played.ending)
  for attempt in played.night.room.attempts { expect text.count("  {attempt.name()}:") == 1 }

  :released(released) = played.ending else return
  plates = released.mounted.map(each => pages.render(each.pages, script.plan)).join("\u{c}")
  printed = read_edition(plates)
  expect plates.count("\u{c}") + 1 == script.plan.plates.sum(plate => plate.size)
  check_pointers(script.plan, plates, text)
  expect printed.size == script.plan.stories.size
  for at, name in script.plan.standbys {
    if printed.get(name) is some(lines) { expect lines == lines_of(name, script.standby_lines[at]) }
  }

  for at, slot in script.plan.stories {
    expect text.contains("(standby for {slot.story})") == not printed.has(slot.story)
    lines = printed.get(slot.story) else continue
    versions = script.deliveries.filter(each => each.story == at and each.time <= played.time)
    expect versions.any(version => lines == lines_of(slot.story, version.lines))

    // The last version runs, or else the report says why not.
    is_latest = versions.last()?.lines == lines.size
    expect is_latest != text.contains("  {slot.story}: the copy")
  }
}

test "with good machines and enough standbys, the edition is right and on time" (seed: u64) {
  var rng = random.new(seed)
  script = random_script(edit rng, true)
  played = play(script, edit rng, false)
  expect played.ending is :released(_) and played.time <= script.deadline
  check_edition(script, played)

  // A story runs if it comes when both machines could finish what they're on, and then every plate.
  plenty_of_time = plate_time * (script.plan.plates.size.ceil_div(2) + 1)
  for delivery in script.deliveries {
    place = played.night.desk.places[delivery.story]
    if delivery.time + plenty_of_time <= script.deadline
        and delivery.lines <= legs.room(place.slot.spaces) {
      expect not place.is_replaced()
    }
  }
}

test "with bad machines and few standbys, an edition that's released is right" (seed: u64) {
  var rng = random.new(seed)
  script = random_script(edit rng, rng.below(2) == 0)
  check_edition(script, play(script, edit rng, true))
}

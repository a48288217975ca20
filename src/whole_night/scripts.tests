// Makes up the scripts of whole nights: a plan, its standbys, and when each story's copy comes.
import random
import ../legs
import ../plan { Plan, Slot, Space }
import ../plate_room { MachineId }
import ../samples { story_of }
import ../stories { Story }

pub const step = 500ms
pub const plate_time = 4s
const spare_time = 2s

// Whether each story can have a standby.
pub type Stock = enough_standbys | few_standbys

// Copy of this many lines is saved for the story at this position in the plan.
pub data Delivery { time: Duration, story: Size, lines: Int }

pub data Script {
  plan: Plan,
  standby_lines: List<Int>,
  stock: Stock,
  deliveries: List<Delivery>,
  deadline: Duration,       // when the plates are due
  refused: Size? = none,    // a plate that neither machine can make
  dead: MachineId? = none,  // a machine that can't make any plate
}

pub fn standbys_of(script: Script) -> List<Story> {
  List.filled_by(
    script.standby_lines.size,
    at => story_of(script.plan.standbys[at], script.standby_lines[at]),
  )
}

fn shuffled_pages(edit rng: random.Rng, count: Int) -> List<plan.PageNumber> {
  var numbers = List.filled_by(count, at => plan.PageNumber(at + 1))
  rng.shuffle(edit numbers)
  numbers
}

fn random_slot(edit rng: random.Rng, story: Text, page_count: Int) -> Slot {
  numbers = shuffled_pages(edit rng, page_count)
  spaces =
    numbers.first_items(1 + rng.below(3)).map(page => Space { page, lines: 3 + rng.below(3) })
  has_pointer = spaces[0].page != 1 and rng.below(2) == 0
  var slot = Slot { story, spaces, pointer: if has_pointer { "{story} inside" } else { none } }
  if rng.below(4) == 0 { slot.max_cut = some(some(rng.below(4))) }
  slot
}

// There's always time to make every plate once.
pub fn random_script(edit rng: random.Rng, stock: Stock) -> Script {
  page_count = 2 + rng.below(11)
  story_count = 1 + rng.below(7)
  plates = shuffled_pages(edit rng, page_count)
    .chunks(2 + rng.below(2))
    .map(plate => plan.Plate(copy plate))
  stories = List.filled_by(story_count, at => random_slot(edit rng, "story{at}", page_count))
  standby_lines = if stock is :enough_standbys {
    stories.map(slot => 2 + rng.below(legs.room(slot.spaces) - 1))
  } else {
    List.filled_by(rng.below(5), _ => 2 + rng.below(6))
  }

  deadline = plate_time * plates.size.ceil_div(2) + step * rng.below(40)
  deliveries = List.filled_by(rng.below(3 * story_count), _ => Delivery {
    time: step * rng.below(deadline.ms() / step.ms() + 4),
    story: rng.below(story_count),
    lines: 2 + rng.below(6),
  })

  page_plan = Plan {
    title: "The Courier",
    width: 40,
    plate_seconds: plate_time.seconds(),
    spare_seconds: spare_time.seconds(),
    max_cut: if rng.below(2) == 0 { 0 } else { rng.below(4) },
    plates,
    stories,
    standbys: List.filled_by(standby_lines.size, at => plan.Name("standby{at}")),
  }

  Script {
    plan: page_plan,
    standby_lines,
    stock,
    deliveries: deliveries.sorted_by(each => each.time),
    deadline,
  }
}

// Has about half of the stories name a standby, which may not fit.
pub fn with_names(edit rng: random.Rng, take script: Script) -> Script {
  for edit slot in script.plan.stories {
    if rng.below(2) == 0 and rng.choice(script.plan.standbys) is some(name) {
      slot.standby = some(some("{name}"))
    }
  }

  script
}

// There are many plates, each with one story, and most of those never come.
fn script_of_many_plates(edit rng: random.Rng) -> Script {
  var script = random_script(edit rng, :enough_standbys)
  count = 8 + rng.below(9)
  script.plan.plates = List.filled_by(count, at => plan.Plate([plan.PageNumber(at + 1)]))
  script.plan.stories = List.filled_by(count, at => Slot {
    story: "story{at.zero_pad(2)}",
    spaces: [Space { page: at + 1, lines: 4 }],
  })

  script.plan.standbys = List.filled_by(count, at => plan.Name("standby{at}"))
  script.standby_lines = List.filled(count, 3)
  script.deadline = plate_time * count.ceil_div(2) + step * rng.below(40)
  script.deliveries = List
    .filled_by(count / 2, _ => Delivery {
      time: step * rng.below(40),
      story: rng.below(count),
      lines: 2 + rng.below(3),
    })
    .sorted_by(each => each.time)

  script
}

// The machines refuse one plate all night. Its stories aren't corrected, since a new version is a
// new plate. There's the spare time that the README advises.
pub fn script_with_refused_plate(edit rng: random.Rng) -> Script {
  var script = if rng.below(2) == 0 {
    random_script(edit rng, :enough_standbys)
  } else {
    script_of_many_plates(edit rng)
  }

  refused = rng.below(script.plan.plates.size)
  script.refused = refused
  script.plan.spare_seconds = 2 * plate_time.seconds() + 1
  numbers = script.plan.plates[refused]
  var seen = Set<Size>()
  script.deliveries.retain(each => {
    is_on_it = script.plan.stories[each.story].spaces.any(space => numbers.has(space.page))
    seen.add(each.story) or not is_on_it
  })

  script
}

// The first two stories are in at the start, so that both machines are tried.
pub fn script_with_dead_machine(edit rng: random.Rng) -> Script {
  var script = script_of_many_plates(edit rng)
  script.dead = rng.below(2)
  script.deliveries.truncate(rng.below(3))
  script.deadline = plate_time * (script.plan.plates.size + 1) + step * rng.below(40)
  script.plan.spare_seconds = 2 * plate_time.seconds() + 1
  script.deliveries =
    List.filled_by(2, story => Delivery { time: 0s, story, lines: 3 }) + script.deliveries

  script
}

// One story never comes, which keeps the night open. The others are corrected early on, perhaps
// twice, and most are put back as they first were when time is short. Some are then spoiled.
pub fn script_with_withdrawals(edit rng: random.Rng) -> Script {
  var script = random_script(edit rng, :enough_standbys), deliveries = List<Delivery>()
  script.deadline += plate_time * 2 * script.plan.plates.size
  script.plan.max_cut = 0
  for story in 1..script.plan.stories.size {
    room = legs.room(script.plan.stories[story].spaces)
    first = Delivery { time: 0s, story, lines: 2 + rng.below(room - 1) }
    deliveries.push(first)
    for _ in 0..=rng.below(2) {
      time = step * (1 + rng.below(script.deadline.ms() / step.ms() / 2))
      deliveries.push(Delivery { time, story, lines: 2 + rng.below(room - 1) })
    }

    time = script.deadline - plate_time + step * rng.below(3)
    lines = if rng.below(4) == 0 { 2 + rng.below(room) } else { first.lines }
    deliveries.push(Delivery { time, story, lines })
    if rng.below(3) == 0 {
      deliveries.push(Delivery { time: time + step, story, lines: room + 9 })
    }
  }

  script.deliveries = deliveries.sorted_by(each => each.time)
  script
}

// There are too few standbys, and most stories only come in the spare time, which is longer.
pub fn script_short_of_standbys(edit rng: random.Rng) -> Script {
  var script = random_script(edit rng, :enough_standbys)
  count = script.plan.stories.size
  script.stock = :few_standbys
  script.plan.standbys.truncate((count + 1) / 2)
  script.standby_lines.truncate((count + 1) / 2)
  script.plan.spare_seconds = rng.below(20)
  script.deliveries = List
    .filled_by(2 * count, _ => Delivery {
      time: max(script.deadline - 8s, 0s) + step * rng.below(30),
      story: rng.below(count),
      lines: 2 + rng.below(4),
    })
    .sorted_by(each => each.time)

  script
}

import random
import ./plan { Space }
import ./samples { most_served, plan_json, story_of }
import ./whole_night/scripts { random_script, standbys_of }

test "the longest standby that fits is used, and only once" {
  var desk = desk_with([story_of("short", 2), story_of("huge", 8), story_of("exact", 7)])
  expect desk.replace(1) and desk.replace(0) and not desk.replace(2)
  expect desk.places.map(place => place.story?.name else "") == ["short", "exact", ""]
}

test "of equal standbys, the first listed is used" {
  var desk = desk_with([story_of("otters", 3), story_of("clock", 3)])
  expect desk.replace(2) and desk.places[2].story?.name == "otters"
}

test "a standby that's freed has its old place in the list" {
  var desk = desk_with([story_of("otters", 3), story_of("clock", 3), story_of("fair", 3)])
  expect desk.replace(0) and desk.replace(1)
  for at in each([0, 1], [1, 0]) {
    _ = desk.take_back(at, story_of(desk.places[at].slot.story, 3))
  }

  expect desk.standbys.map(standby => standby.name) == ["otters", "clock", "fair"]
}

type Length = Int where 3 <= it <= 7
type Lengths = List<Length> where it.size <= 5

test "a standby is needed just if freeing it lets more awaited stories have one each" (
  rooms: Lengths,
  unused: Lengths,
) {
  awaited = List.filled_by(rooms.size, at => Slot {
    story: "late{at}",
    spaces: [Space { page: 2, lines: rooms[at] }],
  })

  spares = List.filled_by(unused.size, at => story_of("spare{at}", unused[at]))
  for lines in 2..=8 {
    standby = story_of("otters", lines)
    replaced = Slot { story: "flood", spaces: [Space { page: 1, lines: 8 }] }
    var desk = Desk.new(Plan { ..plan.parse(plan_json), stories: [replaced] + awaited }, [standby])
    expect desk.replace(0)
    desk.standbys = spares
    is_needed = most_served(awaited, spares + [standby]) > most_served(awaited, spares)
    expect desk.holding_up_others().size == if is_needed { 1 } else { 0 }
  }
}

// An awaited story, with this much room, that names this standby unless it's empty.
fn awaiting(story: Name, lines: Int, standby: Str = "") -> Slot {
  var slot = Slot { story, spaces: [Space { page: 2, lines }] }
  if not standby.is_empty() { slot.standby = some(some("{standby}")) }
  slot
}

// The otters have 6 lines, the legends 5 and the clock 3.
fn desk_awaiting(slots: [Slot]) -> Desk {
  standbys: List<Story> = [story_of("clock", 3), story_of("legends", 5), story_of("otters", 6)]
  Desk.new(Plan { ..plan.parse(plan_json), stories: copy slots }, standbys)
}

fn Desk.running(self) -> List<Text> { @places.map(place => place.story?.name else "") }

test "a story gets the standby that it names, unless another has had it first" {
  var desk = desk_awaiting([awaiting("derby", 6, "clock"), awaiting("final", 6, "clock")])
  expect desk.replace(1) and desk.replace(0) and desk.running() == ["otters", "clock"]
}

test "a story doesn't get the standby that it names if that's too long" {
  var desk = desk_awaiting([awaiting("final", 5, "otters")])
  expect desk.replace(0) and desk.running() == ["legends"]
}

test "a story doesn't get the standby that it names while another may have no other" {
  var desk = desk_awaiting([awaiting("final", 6, "clock"), awaiting("council", 3)])
  is_in = each(true, false)
  if is_in { desk.file(1, story_of("council", 3)) }
  expect desk.replace(0) and desk.running()[0] == if is_in { "clock" } else { "otters" }
}

test "a standby is kept for the story that needs it, even if there aren't enough for all" {
  others = List.filled_by(3, at => awaiting("late{at}", 6))
  var desk = desk_awaiting([awaiting("final", 6, "clock"), awaiting("council", 3)] + others)
  expect desk.replace(0) and desk.running()[0] == "otters"
}

test "a story gets the standby that it names if there's no longer one for it, whoever needs it" {
  var desk = desk_awaiting([awaiting("final", 4, "clock"), awaiting("council", 3)])
  expect desk.replace(0) and desk.running()[0] == "clock"
}

test "a freed standby goes to the story that names it" {
  var desk = desk_awaiting([awaiting("derby", 6, "clock"), awaiting("final", 6, "clock")])
  expect desk.replace(0)
  _ = desk.take_back(0, story_of("derby", 3))
  expect desk.replace(1) and desk.running() == ["derby", "clock"]
}

test "a standby that's named is passed over until its story is in" {
  var desk = desk_awaiting([awaiting("council", 6), awaiting("final", 6, "otters")])
  is_in = each(true, false)
  if is_in { desk.file(1, story_of("final", 3)) }
  expect desk.replace(0) and desk.running()[0] == if is_in { "otters" } else { "legends" }
}

test "a story that can't have its own standby passes over those that others name" {
  var desk = desk_awaiting([awaiting("derby", 5, "otters"), awaiting("final", 6, "legends")])
  expect desk.replace(0) and desk.replace(1) and desk.running() == ["clock", "legends"]
}

test "a standby that's named isn't passed over if no other fits" {
  var desk = desk_awaiting([awaiting("council", 3), awaiting("final", 6, "clock")])
  expect desk.replace(0) and desk.replace(1) and desk.running() == ["clock", "otters"]
}

// There are too few for all three, but the final may come, and then the other two can have one
// each.
test "a standby that's named isn't passed over for one that another story may need" {
  var desk =
    desk_awaiting([awaiting("derby", 5), awaiting("final", 5, "legends"), awaiting("council", 3)])
  expect desk.replace(0) and desk.replace(2) and desk.running() == ["legends", "", "clock"]
}

test "of stories that are replaced together, those that name a standby go first" {
  var desk = desk_awaiting([
    awaiting("council", 5),
    awaiting("final", 5, "legends"),
    awaiting("derby", 5, "clock"),
  ])

  expect desk.replace_all([0, 1]) and desk.running() == ["clock", "legends", ""]
}

test "a standby isn't kept for another story if it has to be used now anyway" {
  var desk =
    desk_awaiting([awaiting("final", 5, "clock"), awaiting("derby", 5), awaiting("council", 3)])
  expect desk.replace_all([0, 1]) and desk.running() == ["clock", "legends", ""]
}

test "the front page's stories are replaced in order, as far as the standbys go" {
  desk = desk_with([story_of("clock", 3), story_of("otters", 3)])
  expect desk.to_replace_for([1, 4]) == [0, 1] and desk.to_replace_for([5, 6]) == [1, 2]
  expect desk.to_replace_for([1, 6]) is none
}

// A plain model of the choice. Whichever of the `maybe` stories are late, if they and the `late`
// ones could have a standby each, they still can once this story has this one.
fn can_have(slot: Slot, standby: Story, late: [Slot], maybe: [Slot], unused: [Story]) -> Bool {
  if maybe.first() is some(next) {
    return can_have(slot, standby, late, maybe[1..], unused)
      and can_have(slot, standby, late + [next], maybe[1..], unused)
  }

  flow(standby, slot.spaces) is not none
    and (most_served(late, unused.filter(each => each != standby)) == late.size
      or most_served(late + [slot], unused) <= late.size)
}

// Returns the standby that each of the late stories should get.
fn dealt(late: [Slot], maybe: [Slot], standbys: [Story]) -> Map<Name, Name> {
  var given = Map<Name, Name>()
  for is_first_turn in [true, false] {
    for slot in late {
      if given.has(slot.story) { continue }
      others = late.filter(each => each != slot and not given.has(each.story))
      unused = standbys.filter(each => not given.values().has(each.name))
      choices = unused
        .filter(each => can_have(slot, each, others, maybe, unused))
        .sorted_by(each => -each.lines.size)
      own = choices.filter(each => slot.named_standby() == each.name)
      unnamed =
        choices.filter(each => (others + maybe).all(other => other.named_standby() != each.name))
      best = if is_first_turn { own } else { own + unnamed + choices }
      if best.first() is some(standby) { given[slot.story] = standby.name }
    }
  }

  given
}

test "standbys are dealt as a plain model deals them" (seed: u64) {
  var rng = random.new(seed)
  standbys = List.filled_by(1 + rng.below(5), at => story_of("spare{at}", 2 + rng.below(5)))
  slots = List.filled_by(1 + rng.below(5), at => {
    name = if rng.below(3) == 0 { "" } else { "spare{rng.below(standbys.size)}" }
    awaiting("late{at}", 3 + rng.below(4), name)
  })

  for count in 1..=slots.size {
    late = slots[..count]
    var desk = Desk.new(Plan { ..plan.parse(plan_json), stories: slots }, standbys)
    is_covered = most_served(late, standbys) == count
    expect desk.replace_all(List.filled_by(count, at => Size(at))) == is_covered
    if not is_covered { break }
    given = dealt(late, slots[count..], standbys)
    expect desk.running() == slots.map(slot => "{given.get(slot.story) else ""}")
  }
}

// Replaces a plate's late stories one at a time, each with the first of the longest that fit.
fn settled_in_turn(take desk: Desk, plate: plan.Plate) -> Desk? {
  while desk.awaited_by(plate).first() is some(at) {
    spaces = desk.places[at].slot.spaces
    fitting = desk.standbys.filter(each => flow(each, spaces) is not none)
    longest = try fitting.sorted_by(each => -each.lines.size).first()
    expect desk.replace(at) and desk.places[at].story == longest
  }

  desk
}

test "if none is named, a plate's stories get the longest standbys in turn" (seed: u64) {
  var rng = random.new(seed)
  script = random_script(edit rng, :few_standbys)
  for plate in script.plan.plates {
    var desk = Desk.new(script.plan, standbys_of(script))
    expected = settled_in_turn(desk, plate)
    if desk.to_replace_for(plate) is some(late) {
      expect desk.replace_all(late) and expected == desk
    } else {
      expect expected is none
    }
  }
}

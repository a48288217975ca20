import ./plan { PageNumber, Space }
import ./reader { read_edition, read_pointers }
import ./samples { lines_of, plan_json, story_of }

fn empty_desk() -> Desk { desk_with([]) }

fn printed(desk: Desk, numbers: [Int]) -> Text? {
  pages.render(try desk.pages(numbers), plan.parse(plan_json))
}

test "a page waits for the stories on it, but not for those that it points to" {
  var desk = empty_desk()
  expect desk.pages([1, 4]) is none and desk.pages([3]) is not none
  desk.file(0, story_of("budget", 5))
  expect desk.pages([2, 3]) is none and desk.edition() is none
  expect printed(desk, [1, 4]) == """
    The Courier                       Page 1
    ========================================
    River rises ..................... page 2
    Cup final ....................... page 6
    ----------------------------------------
    BUDGET NEWS
      budget 2
      budget 3
                          See BUDGET, page 4
    ----------------------------------------
    \u{c}The Courier                       Page 4
    ========================================
    BUDGET, from page 1
      budget 4
      budget 5

    ----------------------------------------

    """
}

test "the edition is every page, once every story is in" {
  var desk = empty_desk()
  for at, place in copy desk.places { desk.file(at, story_of(place.slot.story, 4)) }
  expect desk.edition() is not none and desk.edition() == desk.pages([1, 2, 3, 4, 5, 6])
}

test "a shorter version takes its continuation away" {
  var desk = empty_desk()
  desk.file(0, story_of("budget", 6))
  desk.file(0, story_of("budget", 4))
  expect printed(desk, [1, 4]) is some(text) and text.contains("budget 4")
  expect printed(desk, [1, 4]) is some(text) and not text.contains("page 4")
  expect printed(desk, [4]) is some(text) and not text.lower_ascii().contains("budget")
}

test "a standby takes over its story's pointer and continuation" {
  var desk = desk_with([story_of("otters", 5)])
  desk.file(0, story_of("budget", 4))
  expect desk.replace(1)
  expect printed(desk, [1, 2, 5]) is some(text)
    and text.contains("otters news ..................... page 2")
    and text.contains("See OTTERS, page 5")
    and text.contains("OTTERS, from page 2")
    and not text.contains("River")
    and not text.contains("FLOOD")
}

test "a standby's headline is shortened to fit its pointer" {
  var desk = desk_with([Story { ..story_of("otters", 2), headline: "o".repeat(50) }])
  desk.file(0, story_of("budget", 4))
  expect desk.replace(2)
  expect printed(desk, [1]) is some(text) and text.contains("\n{"o".repeat(26)}… ..... page 6\n")
}

// Generated nights are small. Here the names are as long as they may be, and only differ at the
// end.
test "a large edition is printed in full, and every pointer and continuation can be followed" {
  slots = List.filled_by(60, at => Slot {
    story: "a-very-long-name-{at.zero_pad(3)}",
    spaces: [Space { page: 2 + 17 * at, lines: 50 }, Space { page: 1010, lines: 50 }],
    pointer: "a-very-long-name-{at.zero_pad(3)}",
  })

  large = Plan {
    ..plan.parse(plan_json),
    plates: List.filled_by(1010, at => [PageNumber(at + 1)]),
    stories: slots,
    standbys: [],
  }

  var desk = Desk.new(large, [])
  for at, slot in slots { desk.file(at, story_of(slot.story, 98)) }
  text = pages.render(desk.edition() else panic("every story is in"), large)
  expect read_pointers(text) == slots.map(slot => ("{slot.story}", Int(slot.spaces[0].page)))
  expect read_edition(text) == Map.of(slots, slot => ("{slot.story}", lines_of(slot.story, 98)))
  expect text.lines().all(line => line.trim_prefix("\u{c}").size <= 40)
}

import ./samples { plan_json, story_of }

fn empty_desk() -> Desk { Desk.new(plan.parse(plan_json)) }

fn printed(desk: Desk, numbers: [Int]) -> Text? {
  pages.render(try desk.pages(numbers), plan.parse(plan_json))
}

test "a page waits for the stories on it, but not for those that it points to" {
  var desk = empty_desk()
  expect desk.pages([1, 4]) is none and desk.pages([3]) is not none
  desk.file(0, story_of("budget", 5))
  expect desk.pages([2, 3]) is none and desk.edition() is none
  expect printed(desk, [1, 4]) == """
    The Courier                       Page 1
    ========================================
    River rises ..................... page 2
    Cup final ....................... page 6
    ----------------------------------------
    BUDGET NEWS
      budget 2
      budget 3
                          See BUDGET, page 4
    ----------------------------------------
    \u{c}The Courier                       Page 4
    ========================================
    BUDGET, from page 1
      budget 4
      budget 5

    ----------------------------------------

    """
}

test "the edition is every page, once every story is in" {
  var desk = empty_desk()
  for at, place in copy desk.places { desk.file(at, story_of(place.slot.story, 4)) }
  expect desk.edition() is not none and desk.edition() == desk.pages([1, 2, 3, 4, 5, 6])
}

test "a shorter version takes its continuation away" {
  var desk = empty_desk()
  desk.file(0, story_of("budget", 6))
  desk.file(0, story_of("budget", 4))
  expect printed(desk, [1, 4]) is some(text) and text.contains("budget 4")
  expect printed(desk, [1, 4]) is some(text) and not text.contains("page 4")
  expect printed(desk, [4]) is some(text) and not text.lower_ascii().contains("budget")
}

test "a version that's too long changes nothing" {
  var desk = empty_desk()
  desk.file(0, story_of("budget", 6))
  expect desk.file(0, story_of("budget", 8)) fails TooLong { extra_lines: 2 }
  expect desk.places[0].story == story_of("budget", 6)
}

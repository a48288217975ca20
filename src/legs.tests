const spaces: Spaces = [
  Space { page: 8, lines: 4 },
  Space { page: 2, lines: 3 },
  Space { page: 5, lines: 4 },
]

fn story_of(size: Int) -> Story {
  Story { name: "flood", headline: "0", lines: List.filled_by(size, at => "{at}") }
}

// Shows each leg as its lines, between the pages that it's continued from and on.
fn outline(size: Int) -> List<Text>? {
  (try flow(story_of(size), spaces)).map(leg => {
    from = leg.continued_from.map(page => "{page}<") else ""
    on = leg.continues_on.map(page => ">{page}") else ""
    "{from}{leg.lines.join("")}{on}"
  })
}

test "a story that ends in its first space isn't continued" {
  expect outline(1) == ["0", "", ""]
  expect outline(4) == ["0123", "", ""]
}

test "a longer story is continued as far as it needs, even to an earlier page" {
  expect outline(5) == ["012>2", "8<34", ""]
  expect outline(6) == ["012>2", "8<3>5", "2<45"]
  expect outline(7) == ["012>2", "8<3>5", "2<456"]
}

test "a story that's a line too long isn't cut" {
  expect room(spaces) == 7
  expect outline(8) is none
}

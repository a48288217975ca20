type Height = Int where 1 <= it <= 4
data Shape { mark: Mark, height: Height }

// Under a headline of one line, each paragraph has this mark and sets to this many lines.
fn draft_of(shapes: [Shape]) -> Draft {
  var source = "Flood\n"
  for at, shape in shapes {
    source.add(if shape.mark is :unmarked { "\n" } else { "{shape.mark.name.upper_ascii()}\n" })
    for line in 0..shape.height { source.add("{at + 1}.{line}".pad_end(30, '-') + "\n") }
  }

  stories.draft("flood", source + "ENDS\n", 40)
}

// Returns the numbers of the paragraphs that are cut. In the sketch, t2 is a TRIM paragraph of two
// lines, m2 is a MUST one and u2 is an unmarked one.
fn cuts(sketch: Str, room: Int, max_cut: MaxCut) -> List<Int> {
  shapes = sketch.words().map(word => Shape {
    mark: Mark.all.first_where(mark => mark.name[0] == word[0]) else panic("no such mark"),
    height: word[1] - '0',
  })

  cut_to_fit(draft_of(shapes), room, max_cut).story().cuts.map(paragraph => paragraph.number)
}

test "copy that fits loses nothing" { expect cuts("u1 t1 u1", each(4, 5), 10) == [] }

test "TRIM paragraphs go first, last first, and don't count towards the limit" {
  expect cuts("u1 t1 t1 u1", 4, each(0, 10)) == [3]
  expect cuts("u1 t4 t4 u1", 3, 0) == [2, 3]
}

test "unmarked paragraphs go next, last first, up to the limit" {
  expect cuts("u1 u1 t1 u2 m1", 4, 2) == [3, 4]
  expect cuts("u1 u1 t1 u2 m1", 4, 1) == []
}

test "a paragraph that would pass the limit isn't passed over for a shorter one" {
  expect cuts("u1 u1 u3", 5, 2) == []
}

test "TRIM paragraphs are put back first to last, and unmarked ones never are" {
  expect cuts("u1 t3 t1 t1", 3, 0) == [2, 4]
  expect cuts("u1 t1 u4 u1", 4, 5) == [3, 4]
}

test "the first paragraph stays even if it's TRIM, and so does a MUST one" {
  expect cuts("t2 u1 m1", 4, 10) == [2]
  expect cuts("{each("t2", "u2")} u1 m1", 3, 10) == []
}

// A plain model, from the editor's words, which measures the story afresh at every step.
fn model(shapes: [Shape], room: Int, max_cut: Int) -> List<Int> {
  numbers = List.filled_by(shapes.size, at => at + 1)
  trims = numbers[1..].filter(number => shapes[number - 1].mark is :trim)
  unmarked = numbers[1..].filter(number => shapes[number - 1].mark is :unmarked)
  var kept = copy numbers
  for number in trims.reversed() + unmarked.reversed() {
    if 1 + lines_in(kept, shapes) > room { kept.retain(each => each != number) }
  }

  for number in trims {
    if not kept.has(number) and 1 + lines_in(kept + [number], shapes) <= room { kept.push(number) }
  }

  lost = lines_in(unmarked.filter(number => not kept.has(number)), shapes)
  if 1 + lines_in(kept, shapes) > room or lost > max_cut { return [] }
  numbers.filter(number => not kept.has(number))
}

fn lines_in(numbers: [Int], shapes: [Shape]) -> Int {
  numbers.sum(number => Int(shapes[number - 1].height))
}

type Shapes = List<Shape> where 1 <= it.size <= 10

test "in any room and with any limit, the cuts are the model's, and the rest is printed" (
  shapes: Shapes,
) {
  whole = draft_of(shapes)
  for room in 1..=shapes.size * 4 + 2 {
    for max_cut in [0, 1, 2, 3, 5, 8, 10_000] {
      story = cut_to_fit(whole, room, max_cut).story()
      expected = model(shapes, room, max_cut)
      expect story.cuts.map(paragraph => paragraph.number) == expected
      expect story.lines
        == ["FLOOD"] + whole.paragraphs
          .filter(each => not expected.has(each.number))
          .flat_map(each => each.lines)
    }
  }
}

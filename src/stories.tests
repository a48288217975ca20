fn set(source: [u8]) -> List<Text> { typeset("flood", source, 40).lines }

test "copy is set as a headline and indented paragraphs" {
  source = "River rises\nThe river rose by two metres\novernight, and  is still rising.\n\n\nStay in.\nENDS\n"
  expect typeset("flood", source, 40).headline == "River rises"
  expect set(source) == [
    "RIVER RISES",
    "  The river rose by two metres",
    "overnight, and is still rising.",
    "  Stay in.",
  ]
}

test "a byte-order mark, CR LF, tabs and blank lines at the ends make no difference" {
  expect set("\u{feff}\r\nRain\r\n\r\nIt\tpoured.\r\n ENDS \r\n\r\n") == ["RAIN", "  It poured."]
}

test "no part of a file that's being written passes for the story" {
  source = "Café\nIt ENDS\nsoon.\nENDS".bytes
  expect set(source[..each(0..source.size)]) fails Flaw.unfinished
}

test "copy that can't be printed is refused" {
  expect set(each("ENDS", "Rain\nENDS", "Rain\n\nENDS")) fails Flaw.no_body
  expect set("Rain\nIt \u{1b}[2J poured.\nENDS") fails Flaw.unprintable
  expect set(concat(["Rain\n", [u8(0xff)], "\nENDS"])) fails Flaw.not_utf8
}

test "a line is measured in columns, and may be exactly full" {
  expect set("A\n{"é".repeat(36)} b c\nENDS") == ["A", "  {"é".repeat(36)} b", "c"]
  expect set("A\n{"字".repeat(20)}\nENDS") == ["A", "  {"字".repeat(19)}", "字"]
}

type WordSize = Int where 1 <= it <= 100

test "no line is too wide, and no letter is lost" (first: WordSize, rest: List<WordSize>) {
  body = ([first] + rest).map(size => "{"x".repeat(size - 1)}字").join(" ")
  lines = set("A\n{body}\nENDS")
  expect lines.all(line => not line.is_blank() and unicode.display_width(line) <= 40)
  expect lines[1..].join("").replace(" ", "") == body.replace(" ", "")
}

test "a long headline is wrapped too" {
  expect set("{"word ".repeat(9)}\nText.\nENDS")
    == ["WORD ".repeat(8).trim_end(), "WORD", "  Text."]
}

test "a story that's been added to after its ENDS is unfinished again" {
  expect set("Rain\nIt poured.\nENDS\nAnd then") fails Flaw.unfinished
}

table CopyLine | typed: Str        | meant: Str {
  words        | "It poured."      | "It poured."
  blank        | ""                | ""
  mark         | "ENDS"            | ""
  spaced_mark  | "\t ENDS\u{a0}\r" | ""
  in_a_line    | "ENDS in sight"   | "ENDS in sight"
  trim         | "TRIM"            | ""
  must         | " MUST\r"         | ""
}

fn set_or_flaw(lines: [Str]) -> List<Text> {
  set(lines.join("\n") + "\nENDS\n") catch flaw { ["{flaw.description}"] }
}

test "wherever a mark or an earlier ENDS stands, it's a blank line" (lines: List<CopyLine>) {
  printed = set_or_flaw(lines.map(line => line.typed))
  expect printed == set_or_flaw(lines.map(line => line.meant))
  if lines.count(line => line is :words | :in_a_line) >= 2 {
    expect printed.join(" ").count("ENDS") == lines.count(line => line is :in_a_line)
  }
}

fn marks(source: Str) -> List<Mark> { draft("flood", source, 40).paragraphs.map(each => each.mark) }

test "a mark is for the next paragraph alone, whatever blank lines come between" {
  gap = each("", "\n", "ENDS\n\n")
  expect marks("Rain\nOne.\nTRIM\n{gap}Two.\n\nThree.\nMUST\n{gap}Four.\nTRIM\nENDS")
    == [:unmarked, :trim, :unmarked, :must]
}

test "a paragraph with both marks is MUST" {
  expect marks("Rain\nOne.\n{each("TRIM\nMUST", "MUST\n\nTRIM")}\nTwo.\nENDS") == [:unmarked, :must]
}

test "only a whole line in capitals is a mark" {
  expect set("Rain\nTrim\nMUST go\nTRIM MUST\nENDS") == ["RAIN", "  Trim MUST go TRIM MUST"]
}

test "a mark neither finishes a story nor reopens it" {
  expect set("Rain\nIt poured.\nENDS\n{each("TRIM", "\nMUST\n")}") == ["RAIN", "  It poured."]
  expect set("Rain\nIt poured.\nMUST") fails Flaw.unfinished
  expect set("Rain\nTRIM\nENDS") fails Flaw.no_body
}

test "a paragraph keeps its number, and its text as it was before it was wrapped" {
  word = "x".repeat(50)
  last = draft("flood", "Rain\nOne.\n\n\nA  {word}\n\tfell.\nENDS", 40).paragraphs[1]
  expect last.number == 2 and last.text == "A {word} fell." and last.lines.size == 3
}

table Unseen       | text: Str {
  nothing          | ""
  soft_hyphen      | "\u{ad}"
  zero_width_space | "\u{200b}"
  non_joiner       | "\u{200c}"
  joiner           | "\u{200d}"
  word_joiner      | "\u{2060}"
  byte_order_mark  | "\u{feff}"
}

table LineEnd         | text: Str {
  lf                  | "\n"
  cr_lf               | "\r\n"
  cr_cr_lf            | "\r\r\n"
  cr                  | "\r"
  vertical_tab        | "\u{b}"
  form_feed           | "\u{c}"
  next_line           | "\u{85}"
  line_separator      | "\u{2028}"
  paragraph_separator | "\u{2029}"
}

table Said | text: Str {
  words    | "It poured."
  blank    | ""
  ends     | "ENDS"
  trim     | "TRIM"
  must     | "MUST"
}

data Typed { said: Said, unseen: Unseen, is_spaced: Bool, end: LineEnd }

// Unless it has words, there's an invisible character on each side of each letter.
fn Typed.line(self) -> Text {
  if @said is :words { return "{@said.text}" }
  padding = if @is_spaced { "{@unseen.text} {@unseen.text}" } else { "{@unseen.text}" }
  padding + @said.text.char_list().map(char => "{char}").join(@unseen.text) + padding
}

fn draft_or_none(source: Str) -> Draft? {
  draft("flood", source, 40) catch _ { none }
}

test "however its marks and line breaks are typed, copy is read as it was meant" (
  body: List<Typed>,
  last: Typed,
) {
  var typed = "", meant = ""
  for each in body + [Typed { ..last, said: :ends }] {
    // A CR just before an LF is part of that line break, so a blank line there needs a space.
    if typed.ends_with("\r") and each.line().is_empty() and each.end.text.ends_with("\n") {
      typed.add(" ")
    }

    typed.add(each.line() + each.end.text)
    meant.add("{each.said.text}\n")
  }

  found = draft_or_none(typed)
  expect found == draft_or_none(meant)
  expect (found is not none) == (body.count(each => each.said is :words) >= 2)
  if found is none { return }

  // A standby is set in this way. Only the words are printed.
  printed = set(typed).join("").replace(" ", "").lower_ascii()
  expect printed == "itpoured.".repeat(body.count(each => each.said is :words))
}

test "other lines keep their invisible characters" {
  unseen = each(Unseen.all[1..]).text
  expect set("Ra{unseen}in\n{unseen}It {unseen} poured.{unseen}\nMUST{unseen} go\nENDS")
    == ["RA{unseen}IN", "  {unseen}It {unseen} poured.{unseen} MUST{unseen} go"]
}

test "CRs only join a line break if that's an LF" {
  expect set("Rain\nOne\r\r\r\ntwo.\nENDS") == ["RAIN", "  One two."]
  expect set("Rain\nOne{each("\r\r", "\n\r", "\r\u{2028}", "\u{85}\n", "\r \n")}two.\nENDS")
    == ["RAIN", "  One", "  two."]
}

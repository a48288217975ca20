// Turns a reporter's copy into lines of type. Copy is a headline, then paragraphs with blank lines
// between them, and then a line that says ENDS. A line that says TRIM or MUST marks a paragraph.
import unicode
import ./plan { Name, Width }

const end_mark = "ENDS"
const trim_mark = "TRIM"
const must_mark = "MUST"
const indent = "  "

pub type Lines = List<Text> where it.size > 0

// A TRIM paragraph may be cut, and a MUST paragraph may not.
pub type Mark = unmarked | trim | must

// `number` counts from 1 after the headline. `text` is all of it on one line.
pub data Paragraph { number: Int, mark: Mark, text: Text, lines: List<Text>, is_cut: Bool = false }

// Finished copy, set a paragraph at a time. `heading` is the headline as it's printed.
pub data Draft { name: Name, headline: Text, heading: Lines, paragraphs: List<Paragraph> }

// `lines` is all that's printed, beginning with the headline. `cuts` is the rest of the copy.
pub data Story { name: Name, headline: Text, lines: Lines, cuts: List<Paragraph> = [] }

pub spec fn have_names(stories: [Story], names: [Name]) -> Bool {
  stories.size == names.size and every at, story in stories { story.name == names[at] }
}

pub table Flaw | description: Str {
  unfinished   | "the copy doesn't end with ENDS"
  no_body      | "the copy needs a headline and some text"
  not_utf8     | "the copy isn't UTF-8"
  unprintable  | "the copy has a control character"
}

pub spec fn is_uncut(paragraphs: [Paragraph]) -> Bool {
  every at, paragraph in paragraphs { paragraph.number == at + 1 and not paragraph.is_cut }
}

// Sets all of the copy, as a standby is set.
pub fn typeset(name: Name, source: [u8], width: Width) -> Story {
  claim if succeeds { result.name == name and result.cuts.is_empty() }

  draft(name, source, width).story()
}

// The story is the headline and then each paragraph that isn't cut, whole and in order. It lists
// the others.
pub spec fn is_set_as(draft: Draft, story: Story) -> Bool {
  story.name == draft.name
    and story.lines
      == draft.heading
        + draft.paragraphs.filter(each => not each.is_cut).flat_map(each => each.lines)
    and story.cuts == draft.paragraphs.filter(each => each.is_cut)
}

pub fn Draft.story(take self) -> Story {
  claim is_set_as(old self, result)

  var lines: List<Text> = take @heading, cuts = List<Paragraph>()
  for paragraph in take @paragraphs {
    if paragraph.is_cut { cuts.push(paragraph) } else { lines.append(take paragraph.lines) }
  }

  Story { name: @name, headline: @headline, lines, cuts }
}

pub fn draft(name: Name, source: [u8], width: Width) -> Draft {
  claim if succeeds { result.name == name and is_uncut(result.paragraphs) }

  // A file that's still being written may stop in the middle of a character.
  text = source.trim_partial_char().utf8() else fail Flaw.not_utf8
  all_lines = split_lines(text.trim_prefix("\u{feff}"))
  if all_lines.last_where(line => not is_blank(line)) != end_mark { fail Flaw.unfinished }
  if all_lines.any(line => line.chars.any(char => char.is_unsafe_to_print())) {
    fail Flaw.unprintable
  }

  first = all_lines.find_where(line => not is_break(line)) else fail Flaw.no_body
  headline = all_lines[first]
  paragraphs = set_paragraphs(all_lines[first + 1..], width)
  if paragraphs.is_empty() { fail Flaw.no_body }
  Draft { name, headline, heading: wrap(unicode.upper(headline), "", width), paragraphs }
}

// A line ends at an LF, with any CRs just before it, or at any other kind of line break.
fn split_lines(text: Str) -> List<Text> {
  var lines = List<Text>()
  for part in text.split('\n') {
    var line = ""
    for char in part.trim_end_chars("\r").chars {
      if is_line_break(char) {
        lines.push(tidied(replace(edit line, "")))
      } else {
        line.push_char(char)
      }
    }

    lines.push(tidied(line))
  }

  lines
}

fn is_line_break(char: Char) -> Bool {
  char is '\r' | '\u{b}' | '\u{c}' | '\u{85}' | '\u{2028}' | '\u{2029}'
}

fn is_invisible(char: Char) -> Bool {
  char is '\u{ad}' | '\u{200b}'..='\u{200d}' | '\u{2060}' | '\u{feff}'
}

// A line that looks blank, or looks like a mark, becomes just that. Others keep their invisible
// characters, which can shape a word or an emoji.
fn tidied(line: Str) -> Text {
  if line.chars.any(char => is_invisible(char)) {
    var visible = ""
    for char in line.chars {
      if not is_invisible(char) { visible.push_char(char) }
    }

    seen = single_spaced(visible)
    if is_break(seen) { return seen }
  }

  single_spaced(line)
}

fn single_spaced(line: Str) -> Text { unicode.words(line).join(" ") }

fn is_blank(line: Str) -> Bool { line.is_empty() or line == trim_mark or line == must_mark }

// A reporter may add to a story after its ENDS and end it again, so every ENDS is a blank line.
fn is_break(line: Str) -> Bool { is_blank(line) or line == end_mark }

fn set_paragraphs(lines: [Text], width: Width) -> List<Paragraph> {
  claim is_uncut(result)

  var found = List<Paragraph>(), mark = Mark.unmarked
  for run in lines.chunks_by(line => is_break(line)) {
    if is_break(run[0]) {
      mark = mark_in(run)
    } else {
      text = run.join(" ")
      found.push(Paragraph { number: found.size + 1, mark, lines: wrap(text, indent, width), text })
    }
  }

  found
}

fn mark_in(gap: [Text]) -> Mark {
  if gap.has(must_mark) { :must } else if gap.has(trim_mark) { :trim } else { :unmarked }
}

// Fills each line with as many words as fit. Only a word that's wider than a line is broken.
fn wrap(paragraph: Str, first_indent: Str, width: Width) -> List<Text> {
  var lines = List<Text>(), line = copy first_indent, used = first_indent.size
  for index, word in paragraph.split(' ').list() {
    word_width = unicode.display_width(word)
    if index > 0 and used + 1 + word_width > width {
      lines.push(replace(edit line, ""))
      used = 0
    } else if index > 0 {
      line.add(" ")
      used += 1
    }

    if used + word_width <= width {
      line.add(word)
      used += word_width
      continue
    }

    for letter in unicode.graphemes(word) {
      letter_width = unicode.display_width(letter)
      if used + letter_width > width {
        lines.push(replace(edit line, ""))
        used = 0
      }

      line.add(letter)
      used += letter_width
    }
  }

  lines + [line]
}

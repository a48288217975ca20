// Turns a reporter's copy into lines of type. Copy is a headline, then paragraphs with blank lines
// between them, and then a line that says ENDS.
import unicode
import ./plan { Name, Width }

const end_mark = "ENDS"
const indent = "  "

pub type Lines = List<Text> where it.size > 0

// `lines` is all that's printed, beginning with the headline.
pub data Story { name: Name, headline: Text, lines: Lines }

pub spec fn have_names(stories: [Story], names: [Name]) -> Bool {
  stories.size == names.size and every at, story in stories { story.name == names[at] }
}

pub table Flaw | description: Str {
  unfinished   | "the copy doesn't end with ENDS"
  no_body      | "the copy needs a headline and some text"
  not_utf8     | "the copy isn't UTF-8"
  unprintable  | "the copy has a control character"
}

pub fn typeset(name: Name, source: [u8], width: Width) -> Story {
  claim if succeeds { result.name == name }

  // A file that's still being written may stop in the middle of a character.
  text = source.trim_partial_char().utf8() else fail Flaw.not_utf8
  all_lines = unicode.trim(text.trim_prefix("\u{feff}")).lines().map(line => single_spaced(line))
  if all_lines.last() != end_mark { fail Flaw.unfinished }
  if all_lines.any(line => line.chars.any(char => char.is_unsafe_to_print())) {
    fail Flaw.unprintable
  }

  first = all_lines.find_where(line => not is_break(line)) else fail Flaw.no_body
  headline = all_lines[first]
  body = paragraphs(all_lines[first + 1..])
  if body.is_empty() { fail Flaw.no_body }

  var lines = wrap(unicode.upper(headline), "", width)
  for paragraph in body { lines.append(wrap(paragraph, indent, width)) }
  Story { name, headline, lines }
}

fn single_spaced(line: Str) -> Text { unicode.words(line).join(" ") }

// A reporter may add to a story after its ENDS and end it again, so every ENDS is a blank line.
fn is_break(line: Str) -> Bool { line.is_empty() or line == end_mark }

fn paragraphs(lines: [Text]) -> List<Text> {
  var found = List<Text>()
  for run in lines.split_where(line => is_break(line)) {
    if not run.is_empty() { found.push(run.join(" ")) }
  }

  found
}

// Fills each line with as many words as fit. Only a word that's wider than a line is broken.
fn wrap(paragraph: Str, first_indent: Str, width: Width) -> List<Text> {
  var lines = List<Text>(), line = copy first_indent, used = first_indent.size
  for index, word in paragraph.split(' ').list() {
    word_width = unicode.display_width(word)
    if index > 0 and used + 1 + word_width > width {
      lines.push(replace(edit line, ""))
      used = 0
    } else if index > 0 {
      line.add(" ")
      used += 1
    }

    if used + word_width <= width {
      line.add(word)
      used += word_width
      continue
    }

    for letter in unicode.graphemes(word) {
      letter_width = unicode.display_width(letter)
      if used + letter_width > width {
        lines.push(replace(edit line, ""))
        used = 0
      }

      line.add(letter)
      used += letter_width
    }
  }

  lines + [line]
}

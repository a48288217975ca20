// What the tests of several modules share.
import ./plan { Name, Slot }
import ./legs
import ./stories { Story }

// The front page shares a plate with page 4, and points to a story on each of the other plates.
pub const plan_json = """
  \{
    "title": "The Courier", "width": 40, "plate_seconds": 10, "spare_seconds": 5,
    "plates": [[1, 4], [2, 3], [5, 6]],
    "stories": [
      \{"story": "budget", "spaces": [\{"page": 1, "lines": 4}, \{"page": 4, "lines": 4}]},
      \{"story": "flood", "pointer": "River rises",
        "spaces": [\{"page": 2, "lines": 4}, \{"page": 5, "lines": 5}]},
      \{"story": "match", "pointer": "Cup final", "spaces": [\{"page": 6, "lines": 4}]}
    ],
    "standbys": ["otters", "clock"]
  }
  """

// Returns finished copy that sets to this many lines, such as FLOOD NEWS, flood 2 and flood 3.
pub fn copy_of(name: Str, lines: Int) -> Text {
  var text = "{name} news\n"
  for line in 2..=lines { text.add("\n{name} {line}\n") }
  text + "ENDS\n"
}

pub fn story_of(name: Name, lines: Int) -> Story { stories.typeset(name, copy_of(name, lines), 40) }

// Returns that copy as a reader should find it, without the indents.
pub fn lines_of(name: Str, count: Int) -> List<Text> {
  List.filled_by(count, at => if at == 0 { "{name.upper_ascii()} NEWS" } else { "{name} {at + 1}" })
}

// Returns how many of these slots can have a fitting standby each, by trying every way to deal
// them.
pub fn most_served(slots: [Slot], standbys: [Story]) -> Int {
  slot = slots.first() else return 0
  var most = most_served(slots[1..], standbys)
  for standby in standbys {
    if most == min(slots.size, standbys.size) { break }
    if legs.flow(standby, slot.spaces) is none { continue }
    most = max(most, 1 + most_served(slots[1..], standbys.filter(each => each != standby)))
  }

  most
}

// What the tests of several modules share.
import ./filings { Filing }
import ./legs
import ./night { Night }
import ./plan { Name, Slot }
import ./plate_room { Outcome }
import ./stories { Story }

// The front page shares a plate with page 4, and points to a story on each of the other plates.
pub const plan_json = """
  \{
    "title": "The Courier", "width": 40, "plate_seconds": 10, "spare_seconds": 5,
    "plates": [[1, 4], [2, 3], [5, 6]],
    "stories": [
      \{"story": "budget", "spaces": [\{"page": 1, "lines": 4}, \{"page": 4, "lines": 4}]},
      \{"story": "flood", "pointer": "River rises",
        "spaces": [\{"page": 2, "lines": 4}, \{"page": 5, "lines": 5}]},
      \{"story": "match", "pointer": "Cup final", "spaces": [\{"page": 6, "lines": 4}]}
    ],
    "standbys": ["otters", "clock"]
  }
  """

// Returns finished copy that sets to this many lines, such as FLOOD NEWS, flood 2 and flood 3.
pub fn copy_of(name: Str, lines: Int) -> Text {
  var text = "{name} news\n"
  for line in 2..=lines { text.add("\n{name} {line}\n") }
  text + "ENDS\n"
}

pub fn story_of(name: Name, lines: Int) -> Story { stories.typeset(name, copy_of(name, lines), 40) }

pub fn found(text: Str) -> Filing { :found(copy text.bytes) }

// Returns that copy as a reader should find it, without the indents.
pub fn lines_of(name: Str, count: Int) -> List<Text> {
  List.filled_by(count, i => if i == 0 { "{name.upper_ascii()} NEWS" } else { "{name} {i + 1}" })
}

// Returns the moment that's this far into the night.
pub fn at(time: Duration) -> Moment { Moment.epoch() + time }

// Both fit the budget and the flood, and only the clock fits the match report.
pub fn two_standbys() -> List<Story> { [story_of("otters", 6), story_of("clock", 3)] }

// Press time is at 65 s, so the sample plan's plates are due at 60 s.
pub fn new_night(standbys: [Story], plan_text: Str = plan_json) -> Night {
  Night.new(plan.parse(plan_text), copy standbys, at(65s))
}

// Starts the next plate, which has this outcome at once. Returns false if none is due.
pub fn make_next(edit night: Night, time: Duration, outcome: Outcome = :made) -> Bool {
  attempt = night.next_plate(at(time)) else return false
  night.start(attempt, at(time))
  if outcome is not :making { night.finish(attempt.machine, outcome) }
  true
}

// Returns how many of these slots can have a fitting standby each, by trying every way to deal
// them.
pub fn most_served(slots: [Slot], standbys: [Story]) -> Int {
  slot = slots.first() else return 0
  var most = most_served(slots[1..], standbys)
  for standby in standbys {
    if most == min(slots.size, standbys.size) { break }
    if legs.flow(standby, slot.spaces) is none { continue }
    most = max(most, 1 + most_served(slots[1..], standbys.filter(each => each != standby)))
  }

  most
}

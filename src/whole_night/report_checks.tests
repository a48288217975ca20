// Checks the report and the printed plates of a night that has been played.
import ../pages
import ../plan { Plan, Slot }
import ../reader { read_edition, read_pointers }
import ../report
import ../samples { lines_of }
import ./model { Play, version_wanted }

// Returns how the report's line should begin, if this standby has this slot.
fn standby_line(standby: Str, slot: Slot) -> Text {
  in_place = match slot.standby {
    some(some(named)) if named != standby => ", in place of {named}"
    else => ""
  }

  "  {standby} (standby for {slot.story}{in_place}): page"
}

// Each of the plan's pointers is printed, for its story or for the standby that the report names.
fn check_pointers(page_plan: Plan, plates: Str, report_text: Str) {
  var expected = List<(Text, Int)>()
  for slot in page_plan.stories {
    wording = slot.pointer else continue
    standby = page_plan.standbys.first_where(name => report_text.contains(standby_line(name, slot)))
    expected.push((standby.map(name => "{name} news") else "{wording}", Int(slot.spaces[0].page)))
  }

  expect read_pointers(plates) == expected
}

fn section(report_text: Str, title: Str) -> Str {
  rest = report_text.cut_text("\n{title}:").1 else panic("the report has no such section")
  rest.cut_text("\n\n").0
}

// Each plate that was started is reported once, and it's wasted unless it's good and current.
fn check_plates(played: Play, report_text: Str) {
  is_released = played.ending() is :released(_)
  good = section(report_text, if is_released { "Plates for the press" } else { "Plates made" })
  wasted = section(report_text, "Plates wasted")
  for job in played.jobs {
    line = "  {job.attempt.name()}:"
    has_ended = job.ends <= played.time
    is_current =
      played.night.desk.pages(played.night.plan.plates[job.attempt.plate]) == job.attempt.pages
    expected = match job.outcome {
      :not_started(_) if has_ended => (0, 0)
      :made if has_ended and is_current => (1, 0)
      else => (0, 1)
    }

    expect (good.count(line), wasted.count(line)) == expected
  }
}

// If there's no edition, the editor is told just which stories and plates it lacks.
fn check_what_is_left(played: Play, report_text: Str) {
  for place in played.night.desk.places {
    line = "  {place.slot.story}:"
    expect section(report_text, "Stories still awaited").contains(line) == (place.story is none)
    expect section(report_text, "Stories held over").contains(line) == place.is_replaced()
  }

  for at, plate in played.night.plan.plates {
    expect section(report_text, "Plates still to make").contains("  plate {at + 1}:")
      != played.is_made(plate)
  }
}

// Returns the text of each paragraph that the report lists as cut from this story. They have to
// follow on from the paragraphs that are printed.
fn listed_as_cut(report_text: Str, name: Str, printed_lines: Int) -> List<Text> {
  var texts = List<Text>()
  for line in report_text.lines() {
    rest = line.strip_prefix("  {name}, paragraph ") else continue
    (number, some(text)) = rest.cut_text(": ") else panic("a cut has its text")
    expect number.to_int() == printed_lines + texts.size
    texts.push(text)
  }

  texts
}

// Reads the plates that go to the press, and sets them beside the copy and the report.
pub fn check_edition(played: Play) {
  script = played.script
  ending = played.ending()
  text = report.report(played.night, ending)
  check_plates(played, text)
  cut_count = played.night.desk.places.sum(place => place.cuts().size)
  expect text.count(", paragraph ") == cut_count
  expect text.contains("Paragraphs cut") == (cut_count > 0)

  :released(released) = ending else return check_what_is_left(played, text)
  plates = released.mounted.map(each => pages.render(each.pages, script.plan)).join("\u{c}")
  printed = read_edition(plates)
  expect plates.count("\u{c}") + 1 == script.plan.plates.sum(plate => plate.size)
  check_pointers(script.plan, plates, text)
  expect printed.size == script.plan.stories.size
  for at, name in script.plan.standbys {
    if printed.get(name) is some(lines) { expect lines == lines_of(name, script.standby_lines[at]) }
  }

  for at, slot in script.plan.stories {
    running = played.night.desk.places[at].story?.name else panic("the edition has no holes")
    expect printed.has(running)
    expect text.contains(standby_line(running, slot)) == not printed.has(slot.story)
    expect text.contains("(standby for {slot.story}") == not printed.has(slot.story)
    expect section(text, "Stories held over").contains("  {slot.story}:")
      == not printed.has(slot.story)

    // What's printed and what's listed as cut make up one whole version.
    on_pages = printed.get(slot.story) else continue
    lines = on_pages + listed_as_cut(text, slot.story, on_pages.size)
    versions = script.deliveries.filter(each => each.story == at and each.time <= played.time)
    expect versions.any(version => lines == lines_of(slot.story, version.lines))

    // The last version runs, or else the report says why not.
    is_latest = versions.last()?.lines == lines.size
    expect is_latest != text.contains("  {slot.story}: the copy")
    expect text.contains("  {slot.story}: the copy came too late")
      == (played.night.desk.places[at].story != version_wanted(script, at, versions))
  }
}

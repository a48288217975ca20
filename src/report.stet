// The editor's report, at the end of the night.
import ./desk { Place }
import ./night { Night }
import ./plate_room { Attempt, machine_number }
import ./release { Release }

pub type Ending = released(Release) | out_of_time | interrupted

pub fn report(night: Night, ending: Ending) -> Text {
  // A released edition's report has the line for each of its stories.
  claim if ending is :released(_) {
    every place in night.desk.places {
      if printed(place) returns some(line) { result.contains(line) }
    }
  }

  good = match ending {
    :released(released) => released.mounted
    :out_of_time | :interrupted => night.room.attempts.filter(attempt => is_current(attempt, night))
  }

  plates = good.sorted_by(attempt => attempt.plate).map(attempt => {
    "{attempt.name()}: {page_list(night.plan.plates[attempt.plate])}"
  })

  opening = match ending {
    :released(_) => "{night.plan.title} is released.\n"
      + section("Plates for the press", plates)
      + section("The edition as printed", night.desk.places.filter_map(place => printed(place)))
    :out_of_time => not_released(night, "press time has come", good, plates)
    :interrupted => not_released(night, "the run was interrupted", good, plates)
  }

  cuts = night.desk.places.flat_map(place => paragraphs_cut(place))
  opening
    + (if cuts.is_empty() { "" } else { section("Paragraphs cut", cuts) })
    + section("Stories held over", setbacks(night, place => place.is_replaced()))
    + section("Changes left out", setbacks(night, place => place.is_in()))
    + section("Plates wasted", night.room.attempts.filter_map(each => waste(each, good, night)))
}

fn not_released(night: Night, why: Str, good: [Attempt], plates: [Text]) -> Text {
  var unmade = List<Text>()
  for at, plate in night.plan.plates {
    if not good.any(attempt => attempt.plate == at) {
      unmade.push("plate {at + 1}: {page_list(plate)}")
    }
  }

  "{night.plan.title} is NOT released: {why}.\n"
    + section("Stories still awaited", setbacks(night, place => place.is_awaited()))
    + section("Plates still to make", unmade)
    + section("Plates made", plates)
}

fn section(title: Str, items: [Text]) -> Text {
  claim every item in items { result.contains(item) }

  if items.is_empty() { return "\n{title}: none\n" }
  "\n{title}:\n" + items.map(item => "  {item}\n").join("")
}

fn page_list(numbers: [Int]) -> Text {
  "{if numbers.size == 1 { "page" } else { "pages" }} {numbers.map(page => "{page}").join(", ")}"
}

fn printed(place: Place) -> Text? {
  // A replaced story has the standby that it names, or else its line says that it hasn't.
  claim if place.story is some(story)
      and story.name != place.slot.story
      and place.slot.standby is some(some(named))
      and story.name != named {
    result is some(line)
      and line.starts_with("{story.name} (standby for {place.slot.story}, in place of {named})")
  }

  story = try place.story
  pages = place.legs.filter(leg => not leg.lines.is_empty()).map(leg => Int(leg.page))
  pointer = if place.slot.pointer is none { "" } else { ", with a front-page pointer" }
  "{story.name}{standby_note(place)}: {page_list(pages)}{pointer}"
}

fn standby_note(place: Place) -> Text {
  if not place.is_replaced() { return "" }
  if place.slot.named_standby() is some(named) and place.story?.name != named {
    return " (standby for {place.slot.story}, in place of {named})"
  }

  " (standby for {place.slot.story})"
}

fn paragraphs_cut(place: Place) -> List<Text> {
  place.cuts().map(cut => "{place.slot.story}, paragraph {cut.number}: {cut.text}")
}

// Says what's wrong with the latest copy for each of these places, if anything is.
fn setbacks(night: Night, is_wanted: fn(Place) -> Bool) -> List<Text> {
  var lines = List<Text>()
  for at, place in night.desk.places {
    if is_wanted(place) and night.latest[at].setback() is some(setback) {
      lines.push("{place.slot.story}: {setback.description()}")
    }
  }

  lines
}

fn is_current(attempt: Attempt, night: Night) -> Bool {
  attempt.outcome is :made and night.desk.pages(night.plan.plates[attempt.plate]) == attempt.pages
}

fn waste(attempt: Attempt, good: [Attempt], night: Night) -> Text? {
  claim (result is none) == (good.has(attempt) or attempt.outcome is :not_started(_))

  if good.has(attempt) { return none }
  reason = match attempt.outcome {
    :not_started(_) => return none
    :making => "it was stopped at the end of the night"
    :spoiled(why) => "machine {machine_number(attempt.machine)} spoiled it: {why}"
    :made => {
      changed = attempt.pages.filter(page => night.desk.pages([page.number]) != [page])
      "{page_list(changed.map(page => page.number))} changed"
    }
  }

  "{attempt.name()}: {reason}"
}

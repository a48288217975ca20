// Words what the editor is told as the night goes on. Nothing here affects the edition.
import ./desk { Place }
import ./filings { Setback }
import ./plan { Name, Plan }
import ./plate_room { Attempt, MachineId, machine_number, other_machine }
import ./stories { Story }

pub type News {
  lines: List<Text> = [],
  known: Map<Name, Setback?>,  // the setback that the editor knows of, for each story
}

// It's no news that a story has no copy yet.
pub fn News.new(plan: Plan) -> News {
  News { known: Map.of(plan.stories, slot => (slot.story, some(Setback.refused(:missing)))) }
}

// Returns the lines that have been added since the last call.
pub fn News.take_lines(edit self) -> List<Text> { replace(edit @lines, []) }

pub fn News.story_in(edit self, place: Place) { @story_on_page(place, "is in") }

// The story still has a setback if its file was spoiled while the correction waited.
pub fn News.story_corrected(edit self, place: Place, setback: Setback?) {
  @story_on_page(place, "is corrected", setback)
}

pub fn News.story_taken_back(edit self, place: Place, standby: Story) {
  @story_on_page(place, "is taken back, so {standby.name} is free for another late story")
}

fn News.story_on_page(edit self, place: Place, what: Str, setback: Setback? = none) {
  @known[place.slot.story] = setback
  @lines.push("{place.slot.story} {what}")
  cut = place.cuts().sum(paragraph => paragraph.lines.size)
  if cut > 0 {
    @lines.push("{place.slot.story} is cut by {cut.with_noun("line", "lines")}")
  }
}

// Says nothing if the editor already knows.
pub fn News.story_set_back(edit self, place: Place, why: Setback) {
  if @known[place.slot.story] == why { return }
  @known[place.slot.story] = why
  stands = if place.is_in() { ", so the earlier version stands" } else { "" }
  @lines.push("{place.slot.story}: {why.description()}{stands}")
}

pub fn News.story_replaced(edit self, place: Place, standby: Story) {
  @lines.push("{place.slot.story} is late, so {standby.name} takes its place")
}

pub fn News.plate_started(edit self, attempt: Attempt) {
  @lines.push("{name_of(attempt.machine)} starts {attempt.name()}")
}

pub fn News.plate_finished(edit self, attempt: Attempt) {
  if attempt.outcome is :spoiled(reason) | :not_started(reason) {
    @lines.push("{name_of(attempt.machine)} didn't make {attempt.name()}: {reason}")
  } else {
    @lines.push("{name_of(attempt.machine)} has made {attempt.name()}")
  }
}

pub fn News.machine_out(edit self, machine: MachineId) {
  @lines.push("{name_of(machine)} is out for the night")
}

pub fn News.machine_back_as_equal(edit self, machine: MachineId) {
  @machine_back(machine, "is failing too")
}

pub fn News.machine_recalled(edit self, machine: MachineId) {
  @machine_back(machine, "can't make every plate")
}

fn News.machine_back(edit self, machine: MachineId, trouble: Str) {
  @lines.push("{name_of(machine)} is back, since {name_of(other_machine(machine))} {trouble}")
}

fn name_of(machine: MachineId) -> Text { "machine {machine_number(machine)}" }

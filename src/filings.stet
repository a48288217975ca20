// What a story's file was last found to hold, and what has become of that copy.
import ./cutting { set_to_fit }
import ./desk { Place }
import ./legs
import ./plan { Plan }
import ./stories { Flaw, Story }

// What was found where a story's copy should be.
pub type Filing = missing | unreadable(Text) | found(List<u8>)

// Why a filing was turned away.
pub type Refusal =
  | missing
  | unreadable(Text)
  | flawed(Flaw)
  | too_long(Int)  // by this many lines
  | replaced       // it's finished, but a standby already has its place

// Why a story's latest copy isn't on its page.
pub type Setback = refused(Refusal) | no_time_for_correction

pub fn Setback.description(self) -> Text {
  match self {
    :refused(:missing) => "there is no copy"
    :refused(:unreadable(reason)) => "the copy can't be read: {reason}"
    :refused(:flawed(flaw)) => flaw.description
    :refused(:too_long(extra)) => "the copy is {extra.with_noun("line", "lines")} too long"
    :refused(:replaced) | :no_time_for_correction => "the copy came too late"
  }
}

// A story has both a refusal and a waiting correction if its file was spoiled during the wait. If
// it has neither, its filing is on the page.
pub data Latest {
  filing: Filing = :missing,
  refusal: Refusal? = Refusal.missing,
  waiting: Story? = none,  // a correction that fits, and hasn't yet had time
}

// A correction that never had time matters more than what has happened to its file since.
pub fn Latest.setback(self) -> Setback? {
  claim (result is none) == (@refusal is none and @waiting is none)

  if @waiting is not none { return Setback.no_time_for_correction }
  Setback.refused(try @refusal)
}

// Sets the copy for its place, and cuts it if need be. Fails unless it's finished and fits.
pub fn usable_story(filing: Filing, place: Place, plan: Plan) -> Story {
  story = match filing {
    :missing => fail Refusal.missing
    :unreadable(reason) => fail Refusal.unreadable(reason)
    :found(source) => set_to_fit(source, place.slot, plan) catch flaw { fail Refusal.flawed(flaw) }
  }

  if place.has_room_for(story) { return story }
  fail Refusal.too_long(story.lines.size - legs.room(place.slot.spaces))
}

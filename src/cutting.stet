// Cuts whole paragraphs from copy that's too long, as a sub-editor would.
import ./legs
import ./plan { MaxCut, Plan, Slot }
import ./stories { Draft, Mark, Paragraph, Story }

// Sets a story's copy for its slot. Copy that can't be cut to fit is set whole, and is too long.
pub fn set_to_fit(source: [u8], slot: Slot, plan: Plan) -> Story {
  draft = stories.draft(slot.story, source, plan.width)
  cut_to_fit(draft, legs.room(slot.spaces), plan.max_cut_for(slot)).story()
}

// Marks the paragraphs that have to go. If the copy can't be made to fit, or would pass its limit,
// none is marked.
fn cut_to_fit(take draft: Draft, room: Int, max_cut: MaxCut) -> Draft {
  var excess = draft.heading.size + draft.paragraphs.sum(each => each.lines.size) - room
  if excess <= 0 { return draft }

  var paragraphs = copy draft.paragraphs
  excess -= take_out(edit paragraphs, :trim, excess)
  unmarked_lines = take_out(edit paragraphs, :unmarked, excess)
  if unmarked_lines < excess or unmarked_lines > max_cut { return draft }
  put_back(edit paragraphs, unmarked_lines - excess)
  Draft { ..draft, paragraphs }
}

// Cuts paragraphs with this mark, last first, until enough lines have gone. Returns how many did.
fn take_out(edit paragraphs: [Paragraph], mark: Mark, enough: Int) -> Int {
  var gone = 0
  for at in reverse 1..paragraphs.size {
    if gone < enough and paragraphs[at].mark == mark {
      paragraphs[at].is_cut = true
      gone += paragraphs[at].lines.size
    }
  }

  gone
}

// Puts back, first to last, each TRIM paragraph that there's room for.
fn put_back(edit paragraphs: [Paragraph], free_lines: Int) {
  var left = free_lines
  for edit paragraph in paragraphs {
    if paragraph.is_cut and paragraph.mark is :trim and paragraph.lines.size <= left {
      paragraph.is_cut = false
      left -= paragraph.lines.size
    }
  }
}

// Cuts whole paragraphs from copy that's too long, as a sub-editor would.
import ./legs
import ./plan { MaxCut, Plan, Slot }
import ./stories { Draft, Mark, Paragraph, Story, is_set_as, is_uncut }

spec fn lines_kept(paragraphs: [Paragraph]) -> Int {
  paragraphs.sum(each => if each.is_cut { 0 } else { each.lines.size })
}

spec fn unmarked_cut(paragraphs: [Paragraph]) -> Int {
  paragraphs.sum(each => if each.is_cut and each.mark is :unmarked { each.lines.size } else { 0 })
}

spec fn printed_length(draft: Draft) -> Int { draft.heading.size + lines_kept(draft.paragraphs) }

// Only whole paragraphs have gone, and never the headline, the first paragraph or a MUST one.
spec fn keeps_essentials(whole: Draft, cut: Draft) -> Bool {
  cut == Draft { ..whole, paragraphs: cut.paragraphs }
    and cut.paragraphs.size == whole.paragraphs.size
    and every at, paragraph in cut.paragraphs {
      paragraph == Paragraph { ..whole.paragraphs[at], is_cut: paragraph.is_cut }
        and if paragraph.is_cut { at > 0 and paragraph.mark is not :must }
    }
}

// Nothing is lost unless the copy was too long, now fits and is within its limit.
spec fn is_fair_cut(whole: Draft, cut: Draft, room: Int, max_cut: Int) -> Bool {
  keeps_essentials(whole, cut)
    and unmarked_cut(cut.paragraphs) <= max_cut
    and (cut == whole or printed_length(cut) <= room < printed_length(whole))
}

// Sets a story's copy for its slot. Copy that can't be cut to fit is set whole, and is too long.
pub fn set_to_fit(source: [u8], slot: Slot, plan: Plan) -> Story {
  spec limit = if slot.max_cut is some(some(own)) { own } else { plan.max_cut }
  claim if succeeds {
    result.name == slot.story
      and stories.draft(slot.story, source, plan.width) returns whole
      and any cut: Draft {
        is_fair_cut(whole, cut, legs.room(slot.spaces), limit) and is_set_as(cut, result)
      }
  }

  draft = stories.draft(slot.story, source, plan.width)
  cut_to_fit(draft, legs.room(slot.spaces), plan.max_cut_for(slot)).story()
}

// Marks the paragraphs that have to go. If the copy can't be made to fit, or would pass its limit,
// none is marked.
fn cut_to_fit(take draft: Draft, room: Int, max_cut: MaxCut) -> Draft {
  proved require is_uncut(draft.paragraphs)
  claim is_fair_cut(old draft, result, room, max_cut)

  // No TRIM paragraph stays out that there's room for.
  claim every paragraph in result.paragraphs {
    if paragraph.is_cut and paragraph.mark is :trim {
      printed_length(result) + paragraph.lines.size > room
    }
  }

  var excess = draft.heading.size + draft.paragraphs.sum(each => each.lines.size) - room
  if excess <= 0 { return draft }

  var paragraphs = copy draft.paragraphs
  excess -= take_out(edit paragraphs, :trim, excess)
  unmarked_lines = take_out(edit paragraphs, :unmarked, excess)
  if unmarked_lines < excess or unmarked_lines > max_cut { return draft }
  put_back(edit paragraphs, unmarked_lines - excess)
  Draft { ..draft, paragraphs }
}

// All that's changed is that some paragraphs with this mark, after the first, may have been cut.
spec fn only_cuts(before: [Paragraph], after: [Paragraph], mark: Mark) -> Bool {
  after.size == before.size and every at, was in before {
    after[at] == was
      or (at > 0 and was.mark == mark and after[at] == Paragraph { ..was, is_cut: true })
  }
}

// Cuts paragraphs with this mark, last first, until enough lines have gone. Returns how many did.
fn take_out(edit paragraphs: [Paragraph], mark: Mark, enough: Int) -> Int {
  proved require every paragraph in paragraphs {
    if paragraph.mark == mark { not paragraph.is_cut }
  }

  claim only_cuts(old paragraphs, paragraphs, mark)
  claim lines_kept(paragraphs) == lines_kept(old paragraphs) - result
  claim unmarked_cut(paragraphs)
    == unmarked_cut(old paragraphs) + if mark is :unmarked { result } else { 0 }

  var gone = 0
  for at in reverse 1..paragraphs.size {
    if gone < enough and paragraphs[at].mark == mark {
      paragraphs[at].is_cut = true
      gone += paragraphs[at].lines.size
    }
  }

  gone
}

spec fn only_restores(before: [Paragraph], after: [Paragraph]) -> Bool {
  after.size == before.size and every at, was in before {
    after[at] == was or after[at] == Paragraph { ..was, is_cut: false }
  }
}

// Puts back, first to last, each TRIM paragraph that there's room for.
fn put_back(edit paragraphs: [Paragraph], free_lines: Int) {
  proved require free_lines >= 0
  claim only_restores(old paragraphs, paragraphs)
  claim lines_kept(paragraphs) <= lines_kept(old paragraphs) + free_lines
  claim unmarked_cut(paragraphs) == unmarked_cut(old paragraphs)
  claim every paragraph in paragraphs {
    if paragraph.is_cut and paragraph.mark is :trim {
      lines_kept(paragraphs) + paragraph.lines.size > lines_kept(old paragraphs) + free_lines
    }
  }

  var left = free_lines
  for edit paragraph in paragraphs {
    if paragraph.is_cut and paragraph.mark is :trim and paragraph.lines.size <= left {
      paragraph.is_cut = false
      left -= paragraph.lines.size
    }
  }
}

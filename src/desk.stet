// What stands in each of the plan's slots: its own story, a standby, or nothing yet. The desk's
// parts make up pages from that, give out the standbys, and count how short of them it is.
part make_up, make_up_proofs, shortage, shortage_proofs, standbys

import ./legs { Leg, flow, holds_story, is_chain, room }
import ./pages {
  Page, Pointer, has_next, has_previous, has_start, nothing_dangles, nothing_runs_twice,
}
import ./plan { Name, Plan, Slot, front_page, is_on_pages, is_sound, page_total }
import ./stories { Paragraph, Story, have_names }

// A place's own story is awaited, in, or replaced by a standby. While it's awaited, the place has
// no story and no legs.
pub type Place {
  pub readonly slot: Slot,
  pub readonly story: Story? = none,
  pub readonly legs: List<Leg> = [],
}
  claim match @story {
    some(story) => holds_story(@legs, story, @slot.spaces) and is_chain(@legs)
    none => @legs.is_empty()
  }

pub fn Place.is_awaited(self) -> Bool { @story is none }
pub fn Place.is_in(self) -> Bool { @story?.name == @slot.story }
pub fn Place.is_replaced(self) -> Bool { @story is some(story) and story.name != @slot.story }
pub fn Place.is_on(self, pages: [Int]) -> Bool { @slot.spaces.any(space => pages.has(space.page)) }

pub fn Place.has_room_for(self, story: Story) -> Bool { story.lines.size <= room(@slot.spaces) }

// Claims use these two in place of `is_in` and `has_room_for`, so that one slip can't change both.
pub spec fn has_own_story(place: Place) -> Bool { place.story?.name == place.slot.story }
pub spec fn fits(story: Story, slot: Slot) -> Bool { story.lines.size <= room(slot.spaces) }

pub fn Place.cuts(self) -> [Paragraph] {
  if @story is some(story) { story.cuts } else { [] }
}

fn Place.fill(edit self, story: Story) {
  proved require fits(story, @slot)

  @legs = flow(story, @slot.spaces) else panic("a story that fits can be flowed")
  @story = story
}

pub type Desk {
  pub readonly page_count: Size,
  pub readonly places: List<Place>,    // one for each of the plan's stories, in the same order
  pub readonly standbys: List<Story>,  // those that haven't been used
  ranks: Map<Name, Int>,               // where each standby comes in the plan's list
}
  claim every place in @places { is_on_pages(place.slot, @page_count) }
  // No story is in two places, or in another's place.
  claim every at, place in @places {
    every other_at, other in @places {
      at == other_at
        or (place.slot.story != other.slot.story
          and name_in(place) != name_in(other)
          and name_in(place) != other.slot.story)
    }
  }
  // A standby that's still on the list is in no place, and can't be taken for another story.
  claim @standbys.all_distinct(standby => standby.name)
  claim every standby in @standbys {
    every place in @places {
      standby.name != name_in(place) and standby.name != place.slot.story
    }
  }

spec fn name_in(place: Place) -> Name {
  if place.story is some(story) { story.name } else { place.slot.story }
}

pub spec fn has_slots(desk: Desk, slots: [Slot]) -> Bool {
  desk.places.size == slots.size and every at, place in desk.places { place.slot == slots[at] }
}

// Standbys may have taken awaited places, and no other place has changed.
pub spec fn only_fills_gaps(before: Desk, after: Desk) -> Bool {
  after.page_count == before.page_count
    and after.places.size == before.places.size
    and every at, was in before.places {
      after.places[at] == was
        or (was.story is none
          and after.places[at].slot == was.slot
          and name_in(after.places[at]) != was.slot.story)
    }
}

pub fn Desk.new(plan: Plan, take standbys: List<Story>) -> Desk {
  proved require is_sound(plan) and have_names(standbys, plan.standbys)
  claim result.page_count == page_total(plan.plates) and has_slots(result, plan.stories)

  var ranks = Map<Name, Int>()
  for at, standby in standbys { ranks[standby.name] = at }
  places = plan.stories.map(slot => Place { slot })
  Desk { page_count: plan.page_count(), places, standbys, ranks }
}

// Puts a story in its place, over any earlier version.
pub fn Desk.file(edit self, at: Size, story: Story) {
  require at < @places.size and story.name == @places[at].slot.story
  require not @places[at].is_replaced()
  proved require fits(story, @places[at].slot)
  claim @places[at].story == story

  @places[at].fill(story)
}

// Returns the awaited stories that may yet change these pages: those that are on them, and those
// that they point to and that a standby could replace.
pub fn Desk.awaited_by(self, numbers: [Int]) -> List<Size> {
  var awaited = List<Size>()
  for at, place in @places {
    if not place.is_awaited() { continue }
    is_pointed_to = place.slot.pointer is not none and numbers.has(front_page)
    if place.is_on(numbers) or (is_pointed_to and @has_standby_for(place)) { awaited.push(at) }
  }

  awaited
}

fn Desk.has_standby_for(self, place: Place) -> Bool {
  @standbys.any(standby => place.has_room_for(standby))
}

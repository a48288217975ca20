// What stands in each of the plan's slots: its own story, a standby, or nothing yet. The desk's
// parts make up pages from that, and give out the standbys.
part make_up, make_up_proofs, standbys

import ./legs { Leg, flow, holds_story, is_chain, room }
import ./pages {
  Page, Pointer, has_next, has_previous, has_start, nothing_dangles, nothing_runs_twice,
}
import ./plan { Name, Plan, Slot, front_page, is_on_pages, is_sound, page_total }
import ./stories { Paragraph, Story, have_names }

// A place's own story is awaited, in, or replaced by a standby. While it's awaited, the place has
// no story and no legs.
pub type Place {
  pub readonly slot: Slot,
  pub readonly story: Story? = none,
  pub readonly legs: List<Leg> = [],
}
  claim match @story {
    some(story) => holds_story(@legs, story, @slot.spaces) and is_chain(@legs)
    none => @legs.is_empty()
  }

pub fn Place.is_awaited(self) -> Bool { @story is none }
pub fn Place.is_in(self) -> Bool { @story?.name == @slot.story }
pub fn Place.is_replaced(self) -> Bool { @story is some(story) and story.name != @slot.story }
pub fn Place.is_on(self, pages: [Int]) -> Bool { @slot.spaces.any(space => pages.has(space.page)) }

pub fn Place.has_room_for(self, story: Story) -> Bool { story.lines.size <= room(@slot.spaces) }

// Claims use these two in place of `is_in` and `has_room_for`, so that one slip can't change both.
pub spec fn has_own_story(place: Place) -> Bool { place.story?.name == place.slot.story }
pub spec fn fits(story: Story, slot: Slot) -> Bool { story.lines.size <= room(slot.spaces) }

pub fn Place.cuts(self) -> [Paragraph] {
  if @story is some(story) { story.cuts } else { [] }
}

fn Place.fill(edit self, story: Story) {
  proved require fits(story, @slot)

  @legs = flow(story, @slot.spaces) else panic("a story that fits can be flowed")
  @story = story
}

pub type Desk {
  pub readonly page_count: Size,
  pub readonly places: List<Place>,    // one for each of the plan's stories, in the same order
  pub readonly standbys: List<Story>,  // those that haven't been used
  ranks: Map<Name, Int>,               // where each standby comes in the plan's list
}
  claim every place in @places { is_on_pages(place.slot, @page_count) }
  // No story is in two places, or in another's place.
  claim every at, place in @places {
    every other_at, other in @places {
      at == other_at
        or (place.slot.story != other.slot.story
          and name_in(place) != name_in(other)
          and name_in(place) != other.slot.story)
    }
  }
  // A standby that's still on the list is in no place, and can't be taken for another story.
  claim @standbys.all_distinct(standby => standby.name)
  claim every standby in @standbys {
    every place in @places {
      standby.name != name_in(place) and standby.name != place.slot.story
    }
  }

spec fn name_in(place: Place) -> Name {
  if place.story is some(story) { story.name } else { place.slot.story }
}

pub spec fn has_slots(desk: Desk, slots: [Slot]) -> Bool {
  desk.places.size == slots.size and every at, place in desk.places { place.slot == slots[at] }
}

// Standbys may have taken awaited places, and no other place has changed.
pub spec fn only_fills_gaps(before: Desk, after: Desk) -> Bool {
  after.page_count == before.page_count
    and after.places.size == before.places.size
    and every at, was in before.places {
      after.places[at] == was
        or (was.story is none
          and after.places[at].slot == was.slot
          and name_in(after.places[at]) != was.slot.story)
    }
}

pub fn Desk.new(plan: Plan, take standbys: List<Story>) -> Desk {
  proved require is_sound(plan) and have_names(standbys, plan.standbys)
  claim result.page_count == page_total(plan.plates) and has_slots(result, plan.stories)

  var ranks = Map<Name, Int>()
  for at, standby in standbys { ranks[standby.name] = at }
  places = plan.stories.map(slot => Place { slot })
  Desk { page_count: plan.page_count(), places, standbys, ranks }
}

// Puts a story in its place, over any earlier version.
pub fn Desk.file(edit self, at: Size, story: Story) {
  require at < @places.size and story.name == @places[at].slot.story
  require not @places[at].is_replaced()
  proved require fits(story, @places[at].slot)
  claim @places[at].story == story

  @places[at].fill(story)
}

// Gives an awaited story's place to a standby. Returns false if none of them fits. `along_with`
// has any other stories that are being replaced now.
pub fn Desk.replace(edit self, at: Size, along_with: Set<Name> = Set()) -> Bool {
  require at < @places.size and @places[at].is_awaited()
  claim result == old @standbys.any(standby => fits(standby, @places[at].slot))
  claim if result {
    @places[at].slot == (old @places)[at].slot
      and @places[at].story is some(standby)
      and standby.name != @places[at].slot.story
      and (any used, each in old @standbys {
        each == standby and @standbys == (old @standbys).without(used)
      })
      and holds_story(@places[at].legs, standby, @places[at].slot.spaces)
  } else {
    identical(self, old self)
  }

  claim @places.size == old @places.size
  claim every other, place in @places { other == at or place == (old @places)[other] }

  // It gets the standby that it names, if that fits it and no awaited story with less room.
  spec slot = (old @places)[at].slot
  claim every own in old @standbys {
    if names(slot, own) and fits(own, slot) and is_uncontested(own, slot, old self) {
      @places[at].story == own
    }
  }

  // Failing that, it gets the longest that no awaited story names, on the same terms.
  claim if @places[at].story is some(given) and not names(slot, given) {
    every other in old @standbys {
      if is_longest_unnamed(other, slot, old self) and is_uncontested(other, slot, old self) {
        is_longest_unnamed(given, slot, old self)
      }
    }
  }

  // If no awaited story names a standby, it gets the longest that fits.
  claim if @places[at].story is some(given)
      and every each in old @standbys { not is_named(each, old self) } {
    every other in old @standbys {
      not (given.lines.size < other.lines.size <= room(slot.spaces))
    }
  }

  // Whichever other stories turn out to be late, if there were standbys enough, there still are.
  claim every late: Set<Name> {
    if late.has(slot.story) and late.has_all(along_with) and has_enough(old self, late) {
      result and has_enough(self, late)
    }
  }

  prove every late: Set<Name> {
    if late.has(slot.story) and has_enough(self, late) {
      0 < demand(self, late, room(slot.spaces)) <= supply(self, room(slot.spaces))
    }
  }

  chosen = @choose_standby(@places[at], along_with) else return false
  standby = @standbys.remove(chosen)
  @places[at].fill(standby)
  prove every late: Set<Name> {
    if late.has(slot.story) and late.has_all(along_with) and has_enough(old self, late) {
      has_enough(self, late)
    }
  } by {
    enough_are_left(old self, self, at, chosen, along_with, late)
  }

  true
}

// Replaces these awaited stories, first those that can have the standbys that they name. Returns
// false, perhaps partway, if they can't have one each.
pub fn Desk.replace_all(edit self, late: [Size]) -> Bool {
  claim only_fills_gaps(old self, self)
  claim if result { late.all(at => @places[at].story is not none) }

  // Whichever other stories turn out to be late, if there were standbys enough, there still are.
  claim every all_late: Set<Name> {
    if late.all(at => all_late.has((old @places)[at].slot.story))
        and has_enough(old self, all_late) {
      result and has_enough(self, all_late)
    }
  }

  together = Set.of(late.map(at => @places[at].slot.story))
  for at in late {
    if @own_standby(@places[at], together) is not none and not @replace(at, together) {
      return false
    }
  }

  for at in late {
    if @places[at].is_awaited() and not @replace(at, together) { return false }
  }

  true
}

// How many more awaited stories there are with this much room or less than unused standbys that
// short. At least that many of them can't have a standby.
spec fn shortage(desk: Desk, lines: Int) -> Int {
  desk.places.count(place => place.story is none and room(place.slot.spaces) <= lines)
    - desk.standbys.count(unused => unused.lines.size <= lines)
}

// An awaited story has this much room, standbys are short for it, and less so for any with less.
spec fn is_bottleneck(lines: Int, desk: Desk) -> Bool {
  (any place in desk.places { place.story is none and room(place.slot.spaces) == lines })
    and shortage(desk, lines) > 0
    and every other in desk.places {
      if other.story is none and room(other.slot.spaces) < lines {
        shortage(desk, room(other.slot.spaces)) < shortage(desk, lines)
      }
    }
}

// A standby that fits one room fits any larger one, so as many stories must go without as the worst
// shortage says. One more standby therefore serves one more story just if it fits the smallest
// room with the worst shortage, which is the largest bottleneck.
pub spec fn is_needed(standby: Story, desk: Desk) -> Bool {
  any lines: Int { standby.lines.size <= lines and is_bottleneck(lines, desk) }
}

// Returns the length of the longest standby that would let one more awaited story have one, which
// is the smallest room with the worst shortage. Returns 0 if they can all have one already.
fn Desk.longest_needed(self) -> Int {
  claim result == 0 or is_bottleneck(result, self)

  rooms = @places.filter(place => place.is_awaited()).map(place => room(place.slot.spaces))
  lengths = @standbys.map(standby => standby.lines.size)
  var longest = 0, worst = 0
  for at, lines in rooms {
    invariant if worst == 0 {
      longest == 0
    } else {
      worst > 0 and rooms.has(longest) and worst == shortage(self, longest)
    }

    invariant every i in 0..at {
      shortage(self, rooms[i]) < worst
        or (shortage(self, rooms[i]) == worst and longest <= rooms[i])
    }

    short = rooms.count(each => each <= lines) - lengths.count(each => each <= lines)
    prove short == shortage(self, lines)
    if short > worst or (short == worst and lines < longest) { (longest, worst) = (lines, short) }
  }

  longest
}

// Returns the replaced stories whose standbys another story needs, in the plan's order.
pub fn Desk.holding_up_others(self) -> List<Size> {
  claim every at in result {
    at < @places.size
      and @places[at].is_replaced()
      and @places[at].story is some(standby)
      and is_needed(standby, self)
  }

  if not @places.any(place => place.is_replaced()) { return [] }
  limit = @longest_needed()
  var found = List<Size>()
  for at, place in @places {
    if place.is_replaced() and place.story is some(standby) and standby.lines.size <= limit {
      found.push(at)
    }
  }

  found
}

pub spec fn gains_just(standby: Story, before: [Story], after: [Story]) -> Bool {
  any at, each in after { each == standby and after.without(at) == before }
}

// Gives a replaced story its place again, and returns the standby, which is now unused. That goes
// back where the plan lists it, since the first listed of equal ones is given out first.
pub fn Desk.take_back(edit self, at: Size, story: Story) -> Story {
  require at < @places.size and story.name == @places[at].slot.story
  proved require @places[at].is_replaced() and fits(story, @places[at].slot)
  claim @places[at].story == story and (old @places)[at].story == result
  claim gains_just(result, old @standbys, @standbys)

  standby = copy @places[at].story else panic("a replaced story has a standby")
  @places[at].fill(story)
  @standbys.insert(@standbys.count(each => @ranks[each.name] < @ranks[standby.name]), standby)
  standby
}

// Returns the awaited stories that may yet change these pages: those that are on them, and those
// that they point to and that a standby could replace.
pub fn Desk.awaited_by(self, numbers: [Int]) -> List<Size> {
  var awaited = List<Size>()
  for at, place in @places {
    if not place.is_awaited() { continue }
    is_pointed_to = place.slot.pointer is not none and numbers.has(front_page)
    if place.is_on(numbers) or (is_pointed_to and @longest_standby(place.slot) is not none) {
      awaited.push(at)
    }
  }

  awaited
}

// Returns the stories to replace so that these pages are settled, or none if the standbys can't do
// that. A story that they only point to is left out if those before it leave no standby that fits.
pub fn Desk.to_replace_for(self, numbers: [Int]) -> List<Size>? {
  var lengths = @standbys.map(standby => standby.lines.size).sorted(), late = List<Size>()
  for at in @awaited_by(numbers) {
    limit = room(@places[at].slot.spaces)
    if lengths.find_last_where(length => length <= limit) is some(longest) {
      _ = lengths.remove(longest)
      late.push(at)
    } else if @places[at].is_on(numbers) {
      return none
    }
  }

  late
}

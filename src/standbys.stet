// Gives standbys to late stories, and frees those that other stories need.
part of desk

// Returns the stories to replace so that these pages are settled, or none if the standbys can't do
// that. A story that they only point to is left out if those before it leave no standby that fits.
pub fn Desk.to_replace_for(self, numbers: [Int]) -> List<Size>? {
  var lengths = @lengths_on_offer(), late = List<Size>()
  for at in @awaited_by(numbers) {
    if longest_fitting(lengths, @places[at].slot) is some(longest) {
      lengths[longest] = none
      late.push(at)
    } else if @places[at].is_on(numbers) {
      return none
    }
  }

  late
}

// Gives an awaited story's place to a standby. Returns false if none of them fits. `along_with`
// has any other stories that are being replaced now.
pub fn Desk.replace(edit self, at: Size, along_with: Set<Name> = Set()) -> Bool {
  require at < @places.size and @places[at].is_awaited()
  claim result == old @standbys.any(standby => fits(standby, @places[at].slot))
  claim if result {
    @places[at].slot == (old @places)[at].slot
      and @places[at].story is some(standby)
      and standby.name != @places[at].slot.story
      and (any used, each in old @standbys {
        each == standby and @standbys == (old @standbys).without(used)
      })
      and holds_story(@places[at].legs, standby, @places[at].slot.spaces)
  } else {
    identical(self, old self)
  }

  claim @places.size == old @places.size
  claim every other, place in @places { other == at or place == (old @places)[other] }

  // It gets the standby that it names, if that fits it and no awaited story with less room.
  spec slot = (old @places)[at].slot
  claim every own in old @standbys {
    if names(slot, own) and fits(own, slot) and is_uncontested(own, slot, old self) {
      @places[at].story == own
    }
  }

  // Failing that, it gets the longest that no awaited story names, on the same terms.
  claim if @places[at].story is some(given) and not names(slot, given) {
    every other in old @standbys {
      if is_longest_unnamed(other, slot, old self) and is_uncontested(other, slot, old self) {
        is_longest_unnamed(given, slot, old self)
      }
    }
  }

  // If no awaited story names a standby, it gets the longest that fits.
  claim if @places[at].story is some(given)
      and every each in old @standbys { not is_named(each, old self) } {
    every other in old @standbys {
      not (given.lines.size < other.lines.size <= room(slot.spaces))
    }
  }

  // Whichever other stories turn out to be late, if there were standbys enough, there still are.
  claim every late: Set<Name> {
    if late.has(slot.story) and late.has_all(along_with) and has_enough(old self, late) {
      result and has_enough(self, late)
    }
  }

  prove every late: Set<Name> {
    if late.has(slot.story) and has_enough(self, late) {
      0 < demand(self, late, room(slot.spaces)) <= supply(self, room(slot.spaces))
    }
  }

  chosen = @choose_standby(@places[at], along_with) else return false
  standby = @standbys.remove(chosen)
  @places[at].fill(standby)
  prove every late: Set<Name> {
    if late.has(slot.story) and late.has_all(along_with) and has_enough(old self, late) {
      has_enough(self, late)
    }
  } by {
    enough_are_left(old self, self, at, chosen, along_with, late)
  }

  true
}

// Replaces these awaited stories, first those that can have the standbys that they name. Returns
// false, perhaps partway, if they can't have one each.
pub fn Desk.replace_all(edit self, late: [Size]) -> Bool {
  claim only_fills_gaps(old self, self)
  claim if result { late.all(at => @places[at].story is not none) }

  // Whichever other stories turn out to be late, if there were standbys enough, there still are.
  claim every all_late: Set<Name> {
    if late.all(at => all_late.has((old @places)[at].slot.story))
        and has_enough(old self, all_late) {
      result and has_enough(self, all_late)
    }
  }

  together = Set.of(late.map(at => @places[at].slot.story))
  for at in late {
    if @own_standby(@places[at], together) is not none and not @replace(at, together) {
      return false
    }
  }

  for at in late {
    if @places[at].is_awaited() and not @replace(at, together) { return false }
  }

  true
}

// The last choice is the longest that fits, which leaves the least blank paper. It also leaves the
// shorter ones, which fit wherever it would have, so no choice could serve the other stories
// better.
fn Desk.choose_standby(self, place: Place, along_with: Set<Name>) -> Size? {
  claim (result is not none) == @standbys.any(standby => fits(standby, place.slot))
  claim if result is some(chosen) {
    chosen < @standbys.size
      and fits(@standbys[chosen], place.slot)
      and is_spare(@standbys[chosen], place.slot, self, along_with)
  }

  @own_standby(place, along_with)
    else @unnamed_standby(place.slot, along_with)
    else longest_fitting(@lengths_on_offer(), place.slot)
}

// Returns the standby that a story names, if that's unused, fits and can be spared.
fn Desk.own_standby(self, place: Place, along_with: Set<Name>) -> Size? {
  name = try place.slot.named_standby()
  own = try @standbys.find_where(standby => standby.name == name)
  if not place.has_room_for(@standbys[own]) { return none }
  if @can_spare(@standbys[own], place.slot, along_with) { own } else { none }
}

spec fn is_longest_unnamed(standby: Story, slot: Slot, desk: Desk) -> Bool {
  fits(standby, slot) and not is_named(standby, desk) and every other in desk.standbys {
    is_named(other, desk) or not (standby.lines.size < other.lines.size <= room(slot.spaces))
  }
}

// Returns the longest standby that fits and that no awaited story names, if that can be spared. If
// it can't, nor can a shorter one.
fn Desk.unnamed_standby(self, slot: Slot, along_with: Set<Name>) -> Size? {
  claim if result is some(found) {
    found < @standbys.size
      and is_longest_unnamed(@standbys[found], slot, self)
      and @can_spare(@standbys[found], slot, along_with)
  }

  claim if result is none {
    every standby in @standbys {
      not (is_longest_unnamed(standby, slot, self) and is_uncontested(standby, slot, self))
    }
  }

  var named = Set<Text>()
  for at, place in @places {
    invariant every standby in @standbys {
      named.has(standby.name)
        == any i in 0..at { @places[i].story is none and names(@places[i].slot, standby) }
    }

    if place.is_awaited() and place.slot.named_standby() is some(name) { named.add(name) }
  }

  found = try longest_fitting(@lengths_on_offer(named), slot)
  if @can_spare(@standbys[found], slot, along_with) { found } else { none }
}

spec fn names(slot: Slot, standby: Story) -> Bool {
  slot.standby is some(some(name)) and name == standby.name
}

spec fn is_named(standby: Story, desk: Desk) -> Bool {
  any place in desk.places { place.story is none and names(place.slot, standby) }
}

type LineCount = Int where it > 0

// Returns the length of each unused standby, or none for one that's passed over.
fn Desk.lengths_on_offer(self, passed_over: Set<Text> = Set()) -> List<LineCount?> {
  @standbys.map(each => if passed_over.has(each.name) { none } else { each.lines.size })
}

// Returns the position of the longest that fits this slot, or the first of equal ones.
fn longest_fitting(lengths: [LineCount?], slot: Slot) -> Size? {
  spec space = room(slot.spaces)
  claim (result is not none) == any each in lengths { each is some(length) and length <= space }
  claim if result is some(best) {
    best < lengths.size
      and lengths[best] is some(found)
      and found <= space
      and every each in lengths { not (each is some(length) and found < length <= space) }
  }

  limit = room(slot.spaces)
  var best: Size? = none, longest = 0
  for at, each in lengths {
    invariant if best is some(found) {
      found < at and lengths[found] == longest and longest <= limit
    } else {
      longest == 0
    }

    invariant every i in 0..at {
      not (lengths[i] is some(length) and longest < length <= limit)
    }

    if each is some(length) and longest < length <= limit { (best, longest) = (at, length) }
  }

  best
}

// Returns the replaced stories whose standbys another story needs, in the plan's order.
pub fn Desk.holding_up_others(self) -> List<Size> {
  claim every at in result {
    at < @places.size
      and @places[at].is_replaced()
      and @places[at].story is some(standby)
      and is_needed(standby, self)
  }

  if not @places.any(place => place.is_replaced()) { return [] }
  limit = @longest_needed()
  var found = List<Size>()
  for at, place in @places {
    if place.is_replaced() and place.story is some(standby) and standby.lines.size <= limit {
      found.push(at)
    }
  }

  found
}

pub spec fn gains_just(standby: Story, before: [Story], after: [Story]) -> Bool {
  any at, each in after { each == standby and after.without(at) == before }
}

// Gives a replaced story its place again, and returns the standby, which is now unused. That goes
// back where the plan lists it, since the first listed of equal ones is given out first.
pub fn Desk.take_back(edit self, at: Size, story: Story) -> Story {
  require at < @places.size and story.name == @places[at].slot.story
  proved require @places[at].is_replaced() and fits(story, @places[at].slot)
  claim @places[at].story == story and (old @places)[at].story == result
  claim gains_just(result, old @standbys, @standbys)

  standby = copy @places[at].story else panic("a replaced story has a standby")
  @places[at].fill(story)
  @standbys.insert(@standbys.count(each => @ranks[each.name] < @ranks[standby.name]), standby)
  standby
}

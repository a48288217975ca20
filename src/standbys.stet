// Chooses the standby for a late story.
part of desk

// Taking the longest standby that fits leaves the least blank paper. It also leaves the shorter
// ones, which fit wherever it would have, so no choice could serve the other late stories better.
fn Desk.longest_standby(self, slot: Slot) -> Size? {
  claim (result is not none) == @standbys.any(standby => fits(standby, slot))
  claim if result is some(best) { best < @standbys.size and fits(@standbys[best], slot) }

  claim if result is some(best) {
    every other in @standbys {
      other.lines.size <= @standbys[best].lines.size or other.lines.size > room(slot.spaces)
    }
  }

  limit = room(slot.spaces)
  longest = try @standbys.map(standby => standby.lines.size).filter(size => size <= limit).max()
  @standbys.find_where(standby => standby.lines.size == longest)
}

// The unused standbys that fit some amount of room, beside the stories with no more room than that.
data Level {
  lines: Int,
  shortage: Int,   // how many more awaited stories there are than standbys
  left_over: Int,  // how many more standbys there are than stories that are being replaced now
}

// The standby fits no awaited story that has less room than this slot.
spec fn is_uncontested(standby: Story, slot: Slot, desk: Desk) -> Bool {
  every place in desk.places {
    place.story is not none
      or not (standby.lines.size <= room(place.slot.spaces) < room(slot.spaces))
  }
}

// Returns true if a story can take this standby, which fits it, and leave the others no worse off
// than if it took the longest. Those in `along_with` are late too, and any of the rest may be.
fn Desk.can_spare(self, standby: Story, slot: Slot, along_with: Set<Name>) -> Bool {
  claim if is_uncontested(standby, slot, self) { result }
  claim if result { is_spare(standby, slot, self, along_with) }

  lengths = @standbys.map(each => each.lines.size)
  limit = room(slot.spaces)
  if not lengths.any(length => standby.lines.size < length <= limit) { return true }

  levels = @levels(slot, along_with)
  not levels.any(level => standby.lines.size <= level.lines < limit and may_need_all(level, levels))
}

// Returns a level for each amount of room that an awaited story has.
fn Desk.levels(self, slot: Slot, along_with: Set<Name>) -> List<Level> {
  claim every level in result {
    level.shortage == shortage(self, level.lines)
      and level.left_over == left_over(self, slot, along_with, level.lines)
      and any place in @places {
        place.story is none and room(place.slot.spaces) == level.lines
      }
  }

  claim every place in @places {
    if place.story is none {
      any level in result { level.lines == room(place.slot.spaces) }
    }
  }

  lengths = @standbys.map(each => each.lines.size)
  rooms = @rooms_awaited(_ => true)
  late_rooms = @rooms_awaited(story => story == slot.story or along_with.has(story))
  var levels = List<Level>()
  for lines in Set.of(rooms).keys() {
    fitting = lengths.count(each => each <= lines)
    level = Level {
      lines,
      shortage: rooms.count(each => each <= lines) - fitting,
      left_over: fitting - late_rooms.count(each => each <= lines),
    }

    prove level.shortage == shortage(self, lines)
    prove level.left_over == left_over(self, slot, along_with, lines)
    levels.push(level)
  }

  levels
}

fn Desk.rooms_awaited(self, is_wanted: fn(Name) -> Bool) -> List<Int> {
  @places
    .filter(place => place.is_awaited() and is_wanted(place.slot.story))
    .map(place => room(place.slot.spaces))
}

// The awaited stories with this much room or less could use up every standby that fits it, and the
// stories with more room that are being replaced now can do without those.
fn may_need_all(level: Level, levels: [Level]) -> Bool {
  level.shortage >= 0 and levels.all(other => {
    if other.lines <= level.lines {
      other.shortage <= level.shortage
    } else {
      other.left_over >= level.left_over
    }
  })
}

// Returns the standby that a story names, if that's unused, fits and can be spared.
fn Desk.own_standby(self, place: Place, along_with: Set<Name>) -> Size? {
  name = try place.slot.named_standby()
  own = try @standbys.find_where(standby => standby.name == name)
  if not place.has_room_for(@standbys[own]) { return none }
  if @can_spare(@standbys[own], place.slot, along_with) { own } else { none }
}

spec fn is_longest_unnamed(standby: Story, slot: Slot, desk: Desk) -> Bool {
  fits(standby, slot) and not is_named(standby, desk) and every other in desk.standbys {
    is_named(other, desk) or not (standby.lines.size < other.lines.size <= room(slot.spaces))
  }
}

// Returns the longest standby that fits and that no awaited story names, if that can be spared. If
// it can't, nor can a shorter one.
fn Desk.unnamed_standby(self, slot: Slot, along_with: Set<Name>) -> Size? {
  claim if result is some(found) {
    found < @standbys.size
      and is_longest_unnamed(@standbys[found], slot, self)
      and @can_spare(@standbys[found], slot, along_with)
  }

  claim if result is none {
    every standby in @standbys {
      not (is_longest_unnamed(standby, slot, self) and is_uncontested(standby, slot, self))
    }
  }

  var named = Set<Text>()
  for at, place in @places {
    invariant every standby in @standbys {
      named.has(standby.name)
        == any i in 0..at { @places[i].story is none and names(@places[i].slot, standby) }
    }

    if place.is_awaited() and place.slot.named_standby() is some(name) { named.add(name) }
  }

  prove every standby in @standbys { named.has(standby.name) == is_named(standby, self) }
  limit = room(slot.spaces)
  lengths = @standbys.map(each => if named.has(each.name) { 0 } else { each.lines.size })
  longest = try lengths.filter(length => 0 < length <= limit).max()
  found = try lengths.find(longest)
  prove is_longest_unnamed(@standbys[found], slot, self)
  if @can_spare(@standbys[found], slot, along_with) { found } else { none }
}

spec fn names(slot: Slot, standby: Story) -> Bool {
  slot.standby is some(some(name)) and name == standby.name
}

spec fn is_named(standby: Story, desk: Desk) -> Bool {
  any place in desk.places { place.story is none and names(place.slot, standby) }
}

fn Desk.choose_standby(self, place: Place, along_with: Set<Name>) -> Size? {
  claim (result is not none) == @standbys.any(standby => fits(standby, place.slot))
  claim if result is some(chosen) {
    chosen < @standbys.size
      and fits(@standbys[chosen], place.slot)
      and is_spare(@standbys[chosen], place.slot, self, along_with)
  }

  @own_standby(place, along_with)
    else @unnamed_standby(place.slot, along_with)
    else @longest_standby(place.slot)
}

// The rest of this file shows that no choice leaves late stories short of standbys.
spec fn supply(desk: Desk, lines: Int) -> Int {
  desk.standbys.count(unused => unused.lines.size <= lines)
}

spec fn demand(desk: Desk, late: Set<Name>, lines: Int) -> Int {
  desk.places.count(
    place => place.story is none and late.has(place.slot.story) and room(place.slot.spaces) <= lines
  )
}

// However little room they have, there are as many unused standbys that short as there are of these
// awaited stories, so they can have a fitting standby each.
spec fn has_enough(desk: Desk, late: Set<Name>) -> Bool {
  every lines: Int { demand(desk, late, lines) <= supply(desk, lines) }
}

spec fn left_over(desk: Desk, slot: Slot, along_with: Set<Name>, lines: Int) -> Int {
  supply(desk, lines) - desk.places.count(place => {
    place.story is none
      and (place.slot.story == slot.story or along_with.has(place.slot.story))
      and room(place.slot.spaces) <= lines
  })
}

// This is `may_need_all`, for the proofs.
spec fn is_tight(lines: Int, desk: Desk, slot: Slot, along_with: Set<Name>) -> Bool {
  shortage(desk, lines) >= 0 and every other: Int {
    if other <= lines {
      shortage(desk, other) <= shortage(desk, lines)
    } else {
      left_over(desk, slot, along_with, other) >= left_over(desk, slot, along_with, lines)
    }
  }
}

spec fn is_spare(standby: Story, slot: Slot, desk: Desk, along_with: Set<Name>) -> Bool {
  (every other in desk.standbys {
    not (standby.lines.size < other.lines.size <= room(slot.spaces))
  })
    or every place in desk.places {
      if place.story is none and standby.lines.size <= room(place.slot.spaces) < room(slot.spaces) {
        not is_tight(room(place.slot.spaces), desk, slot, along_with)
      }
    }
}

// If the late stories have enough standbys and none over for this much room, then it's tight.
proof fn none_over_is_tight(
  desk: Desk,
  slot: Slot,
  along_with: Set<Name>,
  late: Set<Name>,
  lines: Int,
) {
  require late.has(slot.story) and late.has_all(along_with) and has_enough(desk, late)
  require demand(desk, late, lines) == supply(desk, lines)
  claim is_tight(lines, desk, slot, along_with)
}

// For each smaller room that a spare standby fits, the late stories have a standby over.
proof fn one_is_over(
  desk: Desk,
  at: Size,
  standby: Story,
  along_with: Set<Name>,
  late: Set<Name>,
  lines: Int,
) {
  require at < desk.places.size and desk.places[at].story is none and desk.standbys.has(standby)
  require late.has(desk.places[at].slot.story) and late.has_all(along_with)
  require has_enough(desk, late) and is_spare(standby, desk.places[at].slot, desk, along_with)
  require standby.lines.size <= lines < room(desk.places[at].slot.spaces)
  claim demand(desk, late, lines) < supply(desk, lines)
  decreases lines

  slot = desk.places[at].slot
  limit = room(slot.spaces)
  if every other in desk.standbys { not (standby.lines.size < other.lines.size <= limit) } {
    prove demand(desk, late, lines) < demand(desk, late, limit)
  } else if any place in desk.places { place.story is none and room(place.slot.spaces) == lines } {
    if demand(desk, late, lines) == supply(desk, lines) {
      none_over_is_tight(desk, slot, along_with, late, lines)
    }
  } else {
    prove demand(desk, late, lines) == demand(desk, late, lines - 1)
    if lines > standby.lines.size { one_is_over(desk, at, standby, along_with, late, lines - 1) }
  }
}

proof fn enough_are_left(
  before: Desk,
  after: Desk,
  at: Size,
  used: Size,
  along_with: Set<Name>,
  late: Set<Name>,
) {
  require at < before.places.size and after.places.size == before.places.size
  require used < before.standbys.size and after.standbys == before.standbys.without(used)
  require before.places[at].story is none and after.places[at].story is not none
  require every other, place in after.places { other == at or place == before.places[other] }
  require is_spare(before.standbys[used], before.places[at].slot, before, along_with)
  require late.has(before.places[at].slot.story) and late.has_all(along_with)
  require has_enough(before, late)
  claim has_enough(after, late)

  standby = before.standbys[used]
  limit = room(before.places[at].slot.spaces)
  prove after.places == before.places.with_item_at(at, after.places[at])

  // Rooms that the standby doesn't fit lose nothing, and rooms as large as the story's lose both.
  prove every lines: Int { demand(after, late, lines) <= supply(after, lines) } by {
    if standby.lines.size <= lines < limit {
      one_is_over(before, at, standby, along_with, late, lines)
    }
  }
}

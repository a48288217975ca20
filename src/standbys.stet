// Chooses the standby for a late story.
part of desk

// Taking the longest standby that fits leaves the least blank paper. It also leaves the shorter
// ones, which fit wherever it would have, so no choice could serve the other late stories better.
fn Desk.longest_standby(self, slot: Slot) -> Size? {
  claim (result is not none) == @standbys.any(standby => standby.lines.size <= room(slot.spaces))
  claim if result is some(best) {
    best < @standbys.size and @standbys[best].lines.size <= room(slot.spaces)
  }

  claim if result is some(best) {
    every other in @standbys {
      other.lines.size <= @standbys[best].lines.size or other.lines.size > room(slot.spaces)
    }
  }

  limit = room(slot.spaces)
  longest = try @standbys.map(standby => standby.lines.size).filter(size => size <= limit).max()
  @standbys.find_where(standby => standby.lines.size == longest)
}

// The unused standbys that fit some amount of room, beside the stories with no more room than that.
data Level {
  lines: Int,
  shortage: Int,   // how many more awaited stories there are than standbys
  left_over: Int,  // how many more standbys there are than stories that are being replaced now
}

// The standby fits no awaited story that has less room than this slot.
spec fn is_uncontested(standby: Story, slot: Slot, desk: Desk) -> Bool {
  every place in desk.places {
    place.story is not none
      or not (standby.lines.size <= room(place.slot.spaces) < room(slot.spaces))
  }
}

// Returns true if a story can take this standby, which fits it, and leave the others no worse off
// than if it took the longest. Those in `along_with` are late too, and any of the rest may be.
fn Desk.can_spare(self, standby: Story, slot: Slot, along_with: Set<Name>) -> Bool {
  claim if is_uncontested(standby, slot, self) { result }

  lengths = @standbys.map(each => each.lines.size)
  limit = room(slot.spaces)
  if not lengths.any(length => standby.lines.size < length <= limit) { return true }

  rooms = @rooms_awaited(_ => true)
  late_rooms = @rooms_awaited(story => story == slot.story or along_with.has(story))
  levels = Set.of(rooms).map(lines => {
    fitting = lengths.count(each => each <= lines)
    Level {
      lines,
      shortage: rooms.count(each => each <= lines) - fitting,
      left_over: fitting - late_rooms.count(each => each <= lines),
    }
  })

  not levels.any(level => standby.lines.size <= level.lines < limit and may_need_all(level, levels))
}

fn Desk.rooms_awaited(self, is_wanted: fn(Name) -> Bool) -> List<Int> {
  @places.filter_map(place => {
    if place.is_awaited() and is_wanted(place.slot.story) { room(place.slot.spaces) } else { none }
  })
}

// The awaited stories with this much room or less could use up every standby that fits it, and the
// stories with more room that are being replaced now can do without those.
fn may_need_all(level: Level, levels: [Level]) -> Bool {
  level.shortage >= 0 and levels.all(other => {
    if other.lines <= level.lines {
      other.shortage <= level.shortage
    } else {
      other.left_over >= level.left_over
    }
  })
}

// Returns the standby that a story names, if that's unused, fits and can be spared.
fn Desk.own_standby(self, slot: Slot, along_with: Set<Name>) -> Size? {
  name = try slot.named_standby()
  own = try @standbys.find_where(standby => standby.name == name)
  fits = @standbys[own].lines.size <= room(slot.spaces)
  if fits and @can_spare(@standbys[own], slot, along_with) { own } else { none }
}

spec fn is_longest_unnamed(standby: Story, slot: Slot, desk: Desk) -> Bool {
  standby.lines.size <= room(slot.spaces)
    and not is_named(standby, desk)
    and every other in desk.standbys {
      is_named(other, desk) or not (standby.lines.size < other.lines.size <= room(slot.spaces))
    }
}

// Returns the longest standby that fits and that no awaited story names, if that can be spared. If
// it can't, nor can a shorter one.
fn Desk.unnamed_standby(self, slot: Slot, along_with: Set<Name>) -> Size? {
  claim if result is some(found) {
    found < @standbys.size
      and is_longest_unnamed(@standbys[found], slot, self)
      and @can_spare(@standbys[found], slot, along_with)
  }

  claim if result is none {
    every standby in @standbys {
      not (is_longest_unnamed(standby, slot, self) and is_uncontested(standby, slot, self))
    }
  }

  var named = Set<Text>()
  for at, place in @places {
    invariant every standby in @standbys {
      named.has(standby.name)
        == any i in 0..at { @places[i].story is none and names(@places[i].slot, standby) }
    }

    if place.is_awaited() and place.slot.named_standby() is some(name) { named.add(name) }
  }

  prove every standby in @standbys { named.has(standby.name) == is_named(standby, self) }
  limit = room(slot.spaces)
  lengths = @standbys.map(each => if named.has(each.name) { 0 } else { each.lines.size })
  longest = try lengths.filter(length => 0 < length <= limit).max()
  found = try lengths.find(longest)
  prove is_longest_unnamed(@standbys[found], slot, self)
  if @can_spare(@standbys[found], slot, along_with) { found } else { none }
}

spec fn names(slot: Slot, standby: Story) -> Bool {
  slot.standby is some(some(name)) and name == standby.name
}

spec fn is_named(standby: Story, desk: Desk) -> Bool {
  any place in desk.places { place.story is none and names(place.slot, standby) }
}

fn Desk.choose_standby(self, slot: Slot, along_with: Set<Name>) -> Size? {
  claim (result is not none) == @standbys.any(standby => standby.lines.size <= room(slot.spaces))
  claim if result is some(chosen) {
    chosen < @standbys.size and @standbys[chosen].lines.size <= room(slot.spaces)
  }

  @own_standby(slot, along_with) else @unnamed_standby(slot, along_with) else @longest_standby(slot)
}

// Weighs the unused standbys against the awaited stories, to tell which standbys can be spared and
// whether one more is needed. A standby that fits some room fits any larger one, so it's enough to
// count both for each amount of room.
part of desk

// The unused standbys that fit some amount of room, beside the stories with no more room than that.
data Level {
  lines: Int,
  shortage: Int,   // how many more awaited stories there are than standbys
  left_over: Int,  // how many more standbys there are than stories that are being replaced now
}

// Returns a level for each amount of room that an awaited story has. `late_rooms` has the room of
// each story that's being replaced now.
fn Desk.levels(self, late_rooms: [Int] = []) -> List<Level> {
  claim every level in result {
    level.shortage == shortage(self, level.lines)
      and level.left_over
        == supply(self, level.lines) - late_rooms.count(each => each <= level.lines)
      and any place in @places {
        place.story is none and room(place.slot.spaces) == level.lines
      }
  }

  claim every place in @places {
    if place.story is none {
      any level in result { level.lines == room(place.slot.spaces) }
    }
  }

  lengths = @standbys.map(each => each.lines.size)
  rooms = @rooms_awaited(_ => true)
  var levels = List<Level>()
  for lines in Set.of(rooms).keys() {
    fitting = lengths.count(each => each <= lines)
    level = Level {
      lines,
      shortage: rooms.count(each => each <= lines) - fitting,
      left_over: fitting - late_rooms.count(each => each <= lines),
    }

    prove level.shortage == shortage(self, lines)
    levels.push(level)
  }

  levels
}

fn Desk.rooms_awaited(self, is_wanted: fn(Name) -> Bool) -> List<Int> {
  @places
    .filter(place => place.is_awaited() and is_wanted(place.slot.story))
    .map(place => room(place.slot.spaces))
}

// Returns the length of the longest standby that would let one more awaited story have one, which
// is the smallest room with the worst shortage. Returns 0 if they can all have one already.
fn Desk.longest_needed(self) -> Int {
  claim result == 0 or is_bottleneck(result, self)

  levels = @levels()
  worst = levels.map(level => level.shortage).max() else return 0
  if worst <= 0 { return 0 }
  levels.filter(level => level.shortage == worst).map(level => level.lines).min()
    else panic("some level has the worst shortage")
}

// Returns true if a story can take this standby, which fits it, and leave the others no worse off
// than if it took the longest. Those in `along_with` are late too, and any of the rest may be.
fn Desk.can_spare(self, standby: Story, slot: Slot, along_with: Set<Name>) -> Bool {
  claim if is_uncontested(standby, slot, self) { result }
  claim if result { is_spare(standby, slot, self, along_with) }

  lengths = @standbys.map(each => each.lines.size)
  limit = room(slot.spaces)
  if not lengths.any(length => standby.lines.size < length <= limit) { return true }

  levels = @levels(@rooms_awaited(story => story == slot.story or along_with.has(story)))
  prove every level in levels {
    level.left_over == left_over(self, slot, along_with, level.lines)
  }

  not levels.any(level => standby.lines.size <= level.lines < limit and may_need_all(level, levels))
}

// The awaited stories with this much room or less could use up every standby that fits it, and the
// stories with more room that are being replaced now can do without those.
fn may_need_all(level: Level, levels: [Level]) -> Bool {
  level.shortage >= 0 and levels.all(other => {
    if other.lines <= level.lines {
      other.shortage <= level.shortage
    } else {
      other.left_over >= level.left_over
    }
  })
}

// The rest of this file is the terms that the claims use. None of the code above calls them.

// How many more awaited stories there are with this much room or less than unused standbys that
// short. At least that many of them can't have a standby.
spec fn shortage(desk: Desk, lines: Int) -> Int {
  desk.places.count(place => place.story is none and room(place.slot.spaces) <= lines)
    - desk.standbys.count(unused => unused.lines.size <= lines)
}

// An awaited story has this much room, standbys are short for it, and less so for any with less.
spec fn is_bottleneck(lines: Int, desk: Desk) -> Bool {
  (any place in desk.places { place.story is none and room(place.slot.spaces) == lines })
    and shortage(desk, lines) > 0
    and every other in desk.places {
      if other.story is none and room(other.slot.spaces) < lines {
        shortage(desk, room(other.slot.spaces)) < shortage(desk, lines)
      }
    }
}

// A standby that fits one room fits any larger one, so as many stories must go without as the worst
// shortage says. One more standby therefore serves one more story just if it fits the smallest
// room with the worst shortage, which is the largest bottleneck.
pub spec fn is_needed(standby: Story, desk: Desk) -> Bool {
  any lines: Int { standby.lines.size <= lines and is_bottleneck(lines, desk) }
}

// The standby fits no awaited story that has less room than this slot.
spec fn is_uncontested(standby: Story, slot: Slot, desk: Desk) -> Bool {
  every place in desk.places {
    place.story is not none
      or not (standby.lines.size <= room(place.slot.spaces) < room(slot.spaces))
  }
}

spec fn supply(desk: Desk, lines: Int) -> Int {
  desk.standbys.count(unused => unused.lines.size <= lines)
}

spec fn demand(desk: Desk, late: Set<Name>, lines: Int) -> Int {
  desk.places.count(
    place => place.story is none and late.has(place.slot.story) and room(place.slot.spaces) <= lines
  )
}

// However little room they have, there are as many unused standbys that short as there are of these
// awaited stories, so they can have a fitting standby each.
spec fn has_enough(desk: Desk, late: Set<Name>) -> Bool {
  every lines: Int { demand(desk, late, lines) <= supply(desk, lines) }
}

spec fn left_over(desk: Desk, slot: Slot, along_with: Set<Name>, lines: Int) -> Int {
  supply(desk, lines) - desk.places.count(place => {
    place.story is none
      and (place.slot.story == slot.story or along_with.has(place.slot.story))
      and room(place.slot.spaces) <= lines
  })
}

// This is `may_need_all`, for the proofs.
spec fn is_tight(lines: Int, desk: Desk, slot: Slot, along_with: Set<Name>) -> Bool {
  shortage(desk, lines) >= 0 and every other: Int {
    if other <= lines {
      shortage(desk, other) <= shortage(desk, lines)
    } else {
      left_over(desk, slot, along_with, other) >= left_over(desk, slot, along_with, lines)
    }
  }
}

spec fn is_spare(standby: Story, slot: Slot, desk: Desk, along_with: Set<Name>) -> Bool {
  (every other in desk.standbys {
    not (standby.lines.size < other.lines.size <= room(slot.spaces))
  })
    or every place in desk.places {
      if place.story is none and standby.lines.size <= room(place.slot.spaces) < room(slot.spaces) {
        not is_tight(room(place.slot.spaces), desk, slot, along_with)
      }
    }
}

// Shows that no choice of standby leaves late stories short of them.
part of desk

// If the late stories have enough standbys and none over for this much room, then it's tight.
proof fn none_over_is_tight(
  desk: Desk,
  slot: Slot,
  along_with: Set<Name>,
  late: Set<Name>,
  lines: Int,
) {
  require late.has(slot.story) and late.has_all(along_with) and has_enough(desk, late)
  require demand(desk, late, lines) == supply(desk, lines)
  claim is_tight(lines, desk, slot, along_with)
}

// For each smaller room that a spare standby fits, the late stories have a standby over.
proof fn one_is_over(
  desk: Desk,
  at: Size,
  standby: Story,
  along_with: Set<Name>,
  late: Set<Name>,
  lines: Int,
) {
  require at < desk.places.size and desk.places[at].story is none and desk.standbys.has(standby)
  require late.has(desk.places[at].slot.story) and late.has_all(along_with)
  require has_enough(desk, late) and is_spare(standby, desk.places[at].slot, desk, along_with)
  require standby.lines.size <= lines < room(desk.places[at].slot.spaces)
  claim demand(desk, late, lines) < supply(desk, lines)
  decreases lines

  slot = desk.places[at].slot
  limit = room(slot.spaces)
  if every other in desk.standbys { not (standby.lines.size < other.lines.size <= limit) } {
    prove demand(desk, late, lines) < demand(desk, late, limit)
  } else if any place in desk.places { place.story is none and room(place.slot.spaces) == lines } {
    if demand(desk, late, lines) == supply(desk, lines) {
      none_over_is_tight(desk, slot, along_with, late, lines)
    }
  } else {
    prove demand(desk, late, lines) == demand(desk, late, lines - 1)
    if lines > standby.lines.size { one_is_over(desk, at, standby, along_with, late, lines - 1) }
  }
}

proof fn enough_are_left(
  before: Desk,
  after: Desk,
  at: Size,
  used: Size,
  along_with: Set<Name>,
  late: Set<Name>,
) {
  require at < before.places.size and after.places.size == before.places.size
  require used < before.standbys.size and after.standbys == before.standbys.without(used)
  require before.places[at].story is none and after.places[at].story is not none
  require every other, place in after.places { other == at or place == before.places[other] }
  require is_spare(before.standbys[used], before.places[at].slot, before, along_with)
  require late.has(before.places[at].slot.story) and late.has_all(along_with)
  require has_enough(before, late)
  claim has_enough(after, late)

  standby = before.standbys[used]
  limit = room(before.places[at].slot.spaces)
  prove after.places == before.places.with_item_at(at, after.places[at])

  // Rooms that the standby doesn't fit lose nothing, and rooms as large as the story's lose both.
  prove every lines: Int { demand(after, late, lines) <= supply(after, lines) } by {
    if standby.lines.size <= lines < limit {
      one_is_over(before, at, standby, along_with, late, lines)
    }
  }
}

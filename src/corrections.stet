// Chooses which of the waiting corrections go in, when there's only time for so many plates.
//
// They can't be judged one at a time. Say that two stories on a plate were corrected, the plate was
// made again, and both are now put back as they were. Either change alone needs a third plate, but
// together they need none, since they restore the first. A continued story is on other plates too,
// which may then need more corrections to restore them, and so on.
//
// So for a correction that has no time alone, `extend_to_fit` searches for others that restore
// enough plates. It takes one plate at a time, and tries restoring it to each version that's in
// hand, and then leaving it to be made again.
//
// If nothing has been withdrawn, no plate can be restored, and the search ends at once. At worst
// its time is exponential in the number of plates that could be, and the night waits for it. With
// 220 continued stories on 48 plates, withdrawn at once among a few new corrections, it has taken
// 33 s. With 110 stories it took under a second.

// Some of the waiting corrections, by their stories' positions in the plan.
pub type Group = Set<Size>

// The versions of one plate that the waiting corrections could give. A version is written as the
// group that gives it, so the empty group is the plate as it stands. A plate that waits for a story
// has none in hand, and is owed whatever goes in.
pub data PlateVersions {
  changed_by: Group = Set(),  // all of the corrections that would change the plate
  in_hand: List<Group> = [],  // the versions that are made or being made
}

fn PlateVersions.is_owed(self, group: Group) -> Bool {
  not @in_hand.has(@changed_by.intersection(group))
}

// Returns the versions in hand that the plate could still have, once this group has gone in.
fn PlateVersions.within_reach(self, group: Group) -> List<Group> {
  changes = @changed_by.intersection(group)
  @in_hand.filter(version => version.has_all(changes))
}

// Returns how many plates would be owed if this group went in.
pub fn owed(plates: [PlateVersions], group: Group) -> Int {
  plates.count(plate => plate.is_owed(group))
}

pub fn adding(at: Size, group: Group) -> Group { Set.of([at]).union(group) }

// Returns the corrections that go in, if there's time for this many plates. Those that need no more
// plates always do. Where there isn't time for all, the first that are listed go first.
pub fn choose(waiting: [Size], plates: [PlateVersions], capacity: Int) -> Group {
  // They cost no plate that there isn't time for, and each that's left out would.
  claim owed(plates, result) <= max(capacity, owed(plates, Group()))
  claim every at in waiting {
    result.has(at) or owed(plates, adding(at, result)) > max(capacity, owed(plates, result))
  }

  var chosen = Group()
  loop {
    count = chosen.size
    for done, at in waiting {
      invariant chosen.size >= count
      invariant if chosen.size == count {
        every i in 0..done {
          chosen.has(waiting[i])
            or owed(plates, adding(waiting[i], chosen)) > max(capacity, owed(plates, chosen))
        }
      }

      if chosen.has(at) { continue }
      limit = max(capacity, owed(plates, chosen))
      if extend_to_fit(adding(at, chosen), plates, limit) is some(more) { chosen = more }
    }

    // One that went in may have freed a plate's time for an earlier one.
    if chosen.size == count { return chosen }
  }
}

// Adds to a group until it leaves no more than `limit` plates owed. Returns none if nothing would.
// The plates in `to_remake` are those that this branch of the search doesn't try to restore.
fn extend_to_fit(
  take group: Group,
  plates: [PlateVersions],
  limit: Int,
  to_remake: [Size] = [],
) -> Group? {
  claim if result is some(found) { found.has_all(old group) and owed(plates, found) <= limit }
  claim if result is none { owed(plates, old group) > limit }

  if owed(plates, group) <= limit { return group }

  // Any plate that can't end up at a version in hand will be owed, whatever else goes in.
  restorable = List
    .filled_by(plates.size, at => Size(at))
    .filter(at => not to_remake.has(at) and not plates[at].within_reach(group).is_empty())
  if plates.size - restorable.size > limit { return none }

  // Either the first of the others that's owed is restored to one of its versions,
  at = try restorable.first_where(each => plates[each].is_owed(group))
  versions = plates[at].within_reach(group)
  for version in versions {
    // A version that includes a smaller one is reached from that, if it's needed.
    if versions.any(other => other.size < version.size and version.has_all(other)) { continue }
    restoring = (copy group).union(version)
    if extend_to_fit(restoring, plates, limit, to_remake) is some(found) { return found }
  }

  // or else it's made again.
  extend_to_fit(group, plates, limit, to_remake + [at])
}

// Chooses which of the waiting corrections go in. They're judged together, since several may bring
// a plate back to a version that's in hand, when any one of them would need a new plate.

// Some of the waiting corrections, by their stories' positions in the plan.
pub type Group = Set<Size>

// What the waiting corrections could make of one plate.
pub data Prospect {
  changed_by: Group = Set(),
  in_hand: List<Group> = [],  // each part of those that gives a version that's made or being made
}

fn Prospect.is_owed(self, group: Group) -> Bool {
  not @in_hand.has(@changed_by.intersection(group))
}

// Returns how many plates would be owed if this group went in.
pub fn owed(plates: [Prospect], group: Group) -> Int { plates.count(plate => plate.is_owed(group)) }

pub fn adding(at: Size, group: Group) -> Group { Set.of([at]).union(group) }

// Returns the corrections that go in, if there's time for this many plates. Those that need no more
// plates always do. Where there isn't time for all, the first that are listed go first.
pub fn choose(waiting: [Size], plates: [Prospect], capacity: Int) -> Group {
  // They cost no plate that there isn't time for, and each that's left out would.
  claim owed(plates, result) <= max(capacity, owed(plates, Group()))
  claim every at in waiting {
    result.has(at) or owed(plates, adding(at, result)) > max(capacity, owed(plates, result))
  }

  var chosen = Group()
  loop {
    count = chosen.size
    for done, at in waiting {
      invariant chosen.size >= count
      invariant if chosen.size == count {
        every i in 0..done {
          chosen.has(waiting[i])
            or owed(plates, adding(waiting[i], chosen)) > max(capacity, owed(plates, chosen))
        }
      }

      if chosen.has(at) { continue }
      limit = max(capacity, owed(plates, chosen))
      if completed(adding(at, chosen), plates, limit) is some(more) { chosen = more }
    }

    // One that went in may have freed a plate's time for an earlier one.
    if chosen.size == count { return chosen }
  }
}

// Adds to a group until it leaves no more than `limit` plates owed. Returns none if nothing would.
// The plates in `given_up` are left to be made again.
fn completed(take group: Group, plates: [Prospect], limit: Int, given_up: [Size] = []) -> Group? {
  claim if result is some(found) { found.has_all(old group) and owed(plates, found) <= limit }
  claim if result is none { owed(plates, old group) > limit }

  if owed(plates, group) <= limit { return group }

  hopeful = List
    .filled_by(plates.size, at => Size(at))
    .filter(at => not given_up.has(at) and not plates[at].ways_back(group).is_empty())
  if plates.size - hopeful.size > limit { return none }

  // A plate that could be brought back either is, or else it's given up.
  at = try hopeful.first_where(each => plates[each].is_owed(group))
  ways = plates[at].ways_back(group)
  for way in ways {
    // A way that includes a smaller one is reached from that, if it's needed.
    if ways.any(other => other.size < way.size and way.has_all(other)) { continue }
    if completed((copy group).union(way), plates, limit, given_up) is some(found) { return found }
  }

  completed(group, plates, limit, given_up + [at])
}

// Returns the versions in hand that the plate could still have, once this group has gone in.
fn Prospect.ways_back(self, group: Group) -> List<Group> {
  changes = @changed_by.intersection(group)
  @in_hand.filter(version => version.has_all(changes))
}

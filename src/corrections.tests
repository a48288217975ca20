import random

fn group(stories: [Size]) -> Group { Set.of(stories) }

// The plate is in hand as it is now, and as it was before each of these corrections.
fn withdrawn(stories: [Size]) -> PlateVersions {
  PlateVersions { changed_by: group(stories), in_hand: [group([]), group(stories)] }
}

fn new_on(stories: [Size]) -> PlateVersions {
  PlateVersions { changed_by: group(stories), in_hand: [group([])] }
}

test "with time for one plate, the first correction in the plan gets it" {
  expect choose([0, 1, 2], [new_on([1]), new_on([0, 2])], 1) == group([0, 2])
}

test "withdrawals go in together, without a new correction on the same plate" {
  plate = PlateVersions { ..withdrawn([1, 2]), changed_by: group([0, 1, 2]) }
  expect choose([0, 1, 2], [plate], 0) == group([1, 2])
}

test "withdrawals are followed from plate to plate, however many there are" {
  waiting = List.filled_by(60, at => Size(at))
  chain = List.filled_by(59, at => withdrawn([at, at + 1]))
  expect choose(waiting, chain, 0) == group(waiting)
  expect choose(waiting, chain + [new_on([59])], 0) == group([])
}

test "a withdrawal that frees a plate's time lets an earlier correction have it" {
  not_yet_remade = PlateVersions { changed_by: group([1]), in_hand: [group([1])] }
  expect choose([0, 1], [new_on([0]), not_yet_remade], 1) == group([0, 1])
}

const story_count = 6

fn group_of_bits(bits: Int) -> Group {
  group(List.filled_by(story_count, at => Size(at)).filter(at => (bits >> at) % 2 == 1))
}

fn random_plate(edit rng: random.Rng) -> PlateVersions {
  changed_by = group_of_bits(rng.below(64))
  var in_hand =
    List.filled_by(rng.below(4), _ => changed_by.intersection(group_of_bits(rng.below(64))))
  if rng.below(4) > 0 { in_hand.push(group([])) }
  PlateVersions { changed_by, in_hand }
}

test "what's chosen has time, and no more would" (seed: u64) {
  var rng = random.new(seed)
  plates = List.filled_by(1 + rng.below(5), _ => random_plate(edit rng))
  capacity = rng.below(3)
  chosen = choose(group_of_bits(63).keys(), plates, capacity)
  expect owed(plates, chosen) <= max(capacity, owed(plates, group([])))
  for bits in 0..64 {
    more = chosen.union(group_of_bits(bits))
    expect more == chosen or owed(plates, more) > max(capacity, owed(plates, chosen))
  }
}

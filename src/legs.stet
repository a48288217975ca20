// Flows a story through its spaces. The part of a story that's in one space is a leg.
import ./plan { Depth, Name, PageNumber, Space, Spaces }
import ./stories { Story }

// A space that the story doesn't reach has a leg with no lines, which prints as a blank.
pub data Leg {
  story: Name,
  page: PageNumber,
  depth: Depth,
  lines: List<Text>,
  continued_from: PageNumber?,
  continues_on: PageNumber?,
}

// Each end of a continuation takes a line.
pub spec fn height(leg: Leg) -> Int {
  leg.lines.size
    + (if leg.continued_from is none { 0 } else { 1 })
    + (if leg.continues_on is none { 0 } else { 1 })
}

pub spec fn is_start(leg: Leg) -> Bool { leg.lines.size > 0 and leg.continued_from is none }

// A reader who turns from the first leg finds the second, and can turn back.
pub spec fn are_joined(first: Leg, second: Leg) -> Bool {
  first.story == second.story
    and first.continues_on == second.page
    and second.continued_from == first.page
    and first.lines.size > 0
    and second.lines.size > 0
}

spec fn fills(leg: Leg, story: Story, space: Space) -> Bool {
  leg.story == story.name
    and leg.page == space.page
    and leg.depth == space.lines
    and height(leg) <= space.lines
}

// The legs hold the whole story and nothing else, in order, inside these spaces.
pub spec fn holds_story(legs: [Leg], story: Story, spaces: [Space]) -> Bool {
  legs.size == spaces.size
    and legs.flat_map(leg => leg.lines) == story.lines
    and every at, leg in legs { fills(leg, story, spaces[at]) }
}

spec fn follows(first: Leg, second: Leg) -> Bool {
  if second.lines.size > 0 {
    are_joined(first, second)
  } else {
    first.continues_on is none and second.continued_from is none
  }
}

// The story starts in the first leg, and is joined up wherever it runs on, and nowhere else.
pub spec fn is_chain(legs: [Leg]) -> Bool {
  legs.size > 0
    and legs[0].lines.size > 0
    and legs[0].continued_from is none
    and legs[legs.size - 1].continues_on is none
    and every at in 1..legs.size { follows(legs[at - 1], legs[at]) }
}

// Returns how many lines of a story the spaces can take.
pub fn room(spaces: Spaces) -> Int { spaces.sum(space => space.lines - 2) + 2 }

// Returns a leg for each space, or none if the story is too long for them.
pub fn flow(story: Story, spaces: Spaces) -> List<Leg>? {
  claim (result is not none) == (story.lines.size <= room(spaces))
  claim if result is some(legs) { holds_story(legs, story, spaces) and is_chain(legs) }

  var legs = List<Leg>(), done = 0
  for at, space in spaces {
    // The legs so far hold the start of the story.
    invariant legs.size == at and legs.flat_map(leg => leg.lines) == story.lines[..done]

    // Each is in its own space, which is how the next one knows the page to point back to.
    invariant every i, leg in legs { fills(leg, story, spaces[i]) }

    // They're joined up. The prover can find this by itself, but it takes far longer.
    invariant every i in 1..at { follows(legs[i - 1], legs[i]) }
    invariant if at > 0 { legs[0].lines.size > 0 and legs[0].continued_from is none }

    // Either the story has ended, or it has filled every space so far and runs on to this one.
    invariant if at == 0 {
      done == 0
    } else if done == story.lines.size {
      legs[at - 1].continues_on is none and done <= spaces[..at].sum(each => each.lines - 2) + 2
    } else {
      at < spaces.size
        and legs[at - 1].continues_on == spaces[at].page
        and legs[at - 1].lines.size > 0
        and done == spaces[..at].sum(each => each.lines - 2) + 1
    }

    left = story.lines.size - done
    is_continued = at > 0 and left > 0
    free = if is_continued { space.lines - 1 } else { space.lines }
    runs_on = left > free
    if runs_on and at == spaces.size - 1 { return none }
    count = if runs_on { free - 1 } else { left }
    legs.push(Leg {
      story: story.name,
      page: space.page,
      depth: space.lines,
      lines: copy story.lines[done..done + count],
      continued_from: if is_continued { spaces[at - 1].page } else { none },
      continues_on: if runs_on { spaces[at + 1].page } else { none },
    })

    done += count
  }

  legs
}

// Makes up pages. They're always made up afresh from the places, so no pointer or continuation can
// be left over from before.
part of desk

// The words that were meant for a story never advertise its standby.
spec fn points_to(pointer: Pointer, place: Place) -> Bool {
  pointer.page == place.slot.spaces[0].page
    and if place.story is some(standby) and standby.name != place.slot.story {
      pointer.story == standby.name and pointer.wording == standby.headline
    } else {
      pointer.story == place.slot.story and pointer.wording == place.slot.pointer
    }
}

// The plan has the pointer's wording, so the front page needn't wait for the story.
fn Place.pointer(self) -> Pointer? {
  claim (result is none) == (@slot.pointer is none)
  claim if result is some(pointer) { points_to(pointer, self) }

  wording = try @slot.pointer
  page = @slot.spaces[0].page
  if @is_replaced() and @story is some(standby) {
    return Pointer { story: standby.name, wording: standby.headline, page }
  }

  Pointer { story: @slot.story, wording, page }
}

// Returns the front page's pointers as they would be if a replaced story were taken back, or none
// if its standby could then replace a story that they point to.
pub fn Desk.pointers_if_taken_back(self, at: Size) -> List<Pointer>? {
  standby = @places[at].story else panic("a replaced story has a standby")
  var pointers = List<Pointer>()
  for other, place in @places {
    pointer = (if other == at { Place { slot: place.slot }.pointer() } else { place.pointer() })
      else continue

    if place.is_awaited() and place.has_room_for(standby) { return none }
    pointers.push(pointer)
  }

  pointers
}

// The front page has each of the plan's pointers once, in order, and no other page has any.
spec fn has_its_pointers(page: Page, places: [Place]) -> Bool {
  if page.number != 1 { return page.pointers.is_empty() }
  pointed_to = places.filter(place => place.slot.pointer is not none)
  page.pointers.size == pointed_to.size
    and every at, pointer in page.pointers { points_to(pointer, pointed_to[at]) }
}

// The page has all of the legs that belong on it, and none that doesn't come from a place.
spec fn has_its_legs(page: Page, places: [Place]) -> Bool {
  (every leg in page.legs {
    leg.page == page.number and any place in places { place.legs.has(leg) }
  })
    and every place in places {
      every leg in place.legs {
        if leg.page == page.number { page.legs.has(leg) }
      }
    }
}

pub spec fn is_made_up(page: Page, places: [Place]) -> Bool {
  has_its_pointers(page, places) and has_its_legs(page, places)
}

fn Desk.page(self, number: Int) -> Page {
  claim result.number == number and is_made_up(result, @places)
  claim result.legs.all_distinct(leg => leg.story)

  proof one_leg_each(@places, number)
  Page {
    number,
    pointers: if number == front_page { @places.filter_map(place => place.pointer()) } else { [] },
    legs: @places.flat_map(place => place.legs.filter(leg => leg.page == number)),
  }
}

// Returns the current version of these pages, or none while a story on them is awaited.
pub fn Desk.pages(self, numbers: [Int]) -> List<Page>? {
  claim if result is some(found) {
    found.size == numbers.size
      and every at, page in found { page.number == numbers[at] and is_made_up(page, @places) }
  }

  if @places.any(place => place.is_awaited() and place.is_on(numbers)) { return none }
  numbers.map(number => @page(number))
}

// Returns the current version of every page, or none while any story is awaited.
pub fn Desk.edition(self) -> List<Page>? {
  claim (result is none) == @places.any(place => place.is_awaited())
  claim if result is some(edition) { edition.size == @page_count and nothing_dangles(edition) }
  claim if result is some(edition) { nothing_runs_twice(edition) }
  claim if result is some(edition) {
    every page in edition { is_made_up(page, @places) }
  }

  if @places.any(place => place.is_awaited()) { return none }
  edition = List.filled_by(@page_count, at => @page(at + 1))
  proof all_links_hold(self, edition)
  proof one_start_each(self, edition)
  edition
}

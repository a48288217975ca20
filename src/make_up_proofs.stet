// Shows that nothing dangles or runs twice in an edition that's made up from the places.
part of desk

proof fn all_links_hold(desk: Desk, edition: [Page]) {
  require edition.size == desk.page_count, every place in desk.places { not place.is_awaited() }
  require every at, page in edition { page.number == at + 1 and is_made_up(page, desk.places) }
  claim nothing_dangles(edition)

  prove every place in desk.places { links_hold(place, edition) } by {
    own_links_hold(place, edition)
  }
}

spec fn links_hold(place: Place, edition: [Page]) -> Bool {
  (every pointer: Pointer {
    if points_to(pointer, place) { has_start(edition, pointer) }
  }) and every leg in place.legs { has_next(edition, leg) and has_previous(edition, leg) }
}

proof fn own_links_hold(place: Place, edition: [Page]) {
  require not place.is_awaited()
  require every leg in place.legs {
    leg.page <= edition.size and edition[leg.page - 1].legs.has(leg)
  }

  claim links_hold(place, edition)
}

proof fn one_leg_each(places: [Place], number: Int) {
  require places.all_distinct(place => name_in(place))
  require every place in places { place.slot.spaces.all_distinct(space => space.page) }
  claim places
    .flat_map(place => place.legs.filter(leg => leg.page == number))
    .all_distinct(leg => leg.story)

  // The last place adds at most one leg, and no earlier place has its story.
  last = places.last() else return
  rest = places[..places.size - 1]
  one_leg_each(rest, number)
  prove every leg in last.legs { leg.story == name_in(last) }
  prove every leg in rest.flat_map(place => place.legs.filter(leg => leg.page == number)) {
    leg.story != name_in(last)
  }

  prove places.flat_map(place => place.legs.filter(leg => leg.page == number))
    == rest.flat_map(place => place.legs.filter(leg => leg.page == number))
      + last.legs.filter(leg => leg.page == number)
}

proof fn one_start_each(desk: Desk, edition: [Page]) {
  require every page in edition {
    has_its_legs(page, desk.places) and page.legs.all_distinct(leg => leg.story)
  }

  claim nothing_runs_twice(edition)
}

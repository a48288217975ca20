// Decides whether the edition may go to press. Only this module can make a Release.
import ./desk { Desk }
import ./pages { Page, nothing_dangles, nothing_runs_twice }
import ./plan { Plate, covers }
import ./plate_room { Attempt }

pub type Release {
  pub readonly edition: List<Page>,
  pub readonly mounted: List<Attempt>,  // the one for the press, for each of the plan's plates
}
  claim nothing_dangles(@edition) and nothing_runs_twice(@edition)
  // No page goes to press without a plate.
  claim every page in @edition {
    any attempt in @mounted { attempt.outcome is :made and attempt.pages.has(page) }
  }
  // No plate goes to press with a page that's out of date.
  claim every attempt in @mounted {
    every page in attempt.pages { @edition.has(page) }
  }

// The attempt came out well, and has this edition's version of each of the plate's pages.
spec fn carries(attempt: Attempt, plate: [Int], edition: [Page]) -> Bool {
  attempt.outcome is :made and attempt.pages.size == plate.size and every at, number in plate {
    1 <= number <= edition.size and attempt.pages[at] == edition[number - 1]
  }
}

fn find_made(attempts: [Attempt], plate: Plate, edition: [Page]) -> Attempt? {
  claim (result is not none) == any attempt in attempts { carries(attempt, plate, edition) }
  claim if result is some(found) { attempts.has(found) and carries(found, plate, edition) }

  current = plate.map(number => edition[number - 1])
  copy attempts.first_where(attempt => attempt.outcome is :made and attempt.pages == current)
}

pub fn release(desk: Desk, plates: [Plate], attempts: [Attempt]) -> Release? {
  proved require covers(plates, desk.page_count)
  claim if result is some(released) {
    desk.edition() == released.edition
      and released.mounted.size == plates.size
      and every at, attempt in released.mounted {
        attempts.has(attempt) and carries(attempt, plates[at], released.edition)
      }
  }

  // An edition that's ready is never held back.
  claim if result is none and desk.edition() is some(edition) {
    any plate in plates {
      every attempt in attempts { not carries(attempt, plate, edition) }
    }
  }

  edition = try desk.edition()
  var mounted = List<Attempt>()
  for plate in plates { mounted.push(try find_made(attempts, plate, edition)) }
  proof every_page_is_carried(edition, plates, mounted)
  Release { edition, mounted }
}

proof fn every_page_is_carried(edition: [Page], plates: [Plate], mounted: [Attempt]) {
  require covers(plates, edition.size) and mounted.size == plates.size
  require every at, attempt in mounted { carries(attempt, plates[at], edition) }
  claim every page in edition {
    any attempt in mounted { attempt.outcome is :made and attempt.pages.has(page) }
  }
}

import ./plate_room { Outcome }
import ./samples { plan_json, story_of }

const plates: List<Plate> = [[1, 4], [2, 3], [5, 6]]

// Only the match report is awaited.
fn almost_full_desk() -> Desk {
  var desk = Desk.new(plan.parse(plan_json), [story_of("otters", 3)])
  desk.file(0, story_of("budget", 5))
  desk.file(1, story_of("flood", 5))
  desk
}

fn made(desk: Desk, plate: Size, number: Int = 1) -> Attempt {
  pages = desk.pages(plates[plate]) else panic("the test fills these pages")
  Attempt { plate, number, machine: 0, pages, outcome: :made }
}

fn mounted(desk: Desk, attempts: [Attempt]) -> List<Text>? {
  (try release(desk, plates, attempts)).mounted.map(attempt => attempt.name())
}

test "a front page that points to a replaced story holds the edition until it's remade" {
  var desk = almost_full_desk(), attempts: List<Attempt> = [made(desk, 0), made(desk, 1)]
  expect mounted(desk, attempts) is none
  expect desk.replace(2)
  attempts.push(made(desk, 2))
  expect mounted(desk, attempts) is none
  attempts.push(made(desk, 0, 2))
  expect mounted(desk, attempts) == ["plate-1-try-2", "plate-2-try-1", "plate-3-try-1"]
}

test "a plate that hasn't come out well holds the edition" {
  var desk = almost_full_desk()
  expect desk.replace(2)
  outcome: Outcome = each(:making, :spoiled("jammed"), :not_started("missing"))
  expect mounted(desk, [made(desk, 0), made(desk, 1), Attempt { ..made(desk, 2), outcome }]) is none
}

import ./samples { plan_json, story_of, two_standbys }
import ./stories { Story }

// The sample plan, with machines that take 10 s over each plate.
type Shift { schedule: Schedule, desk: Desk, room: PlateRoom }

fn shift(deadline: Duration, standbys: [Story]) -> Shift {
  sample = plan.parse(plan_json)
  Shift {
    schedule: Schedule { plates: sample.plates, deadline: Moment.epoch() + deadline },
    desk: Desk.new(sample, copy standbys),
    room: PlateRoom.new(10s),
  }
}

fn Shift.file(edit self, at: Size) { @desk.file(at, story_of(@desk.places[at].slot.story, 4)) }
fn Shift.running(self) -> List<Text> { @desk.places.map(place => place.story?.name else "") }

// Finishes the plates that are being made, and returns those that are then started.
fn Shift.turn(edit self, time: Duration) -> List<Text> {
  for attempt in copy @room.attempts {
    if attempt.outcome is :making { _ = @room.finish(attempt.machine, :made) }
  }

  var started = List<Text>()
  while @schedule.next(edit @desk, @room, Moment.epoch() + time) is some(attempt) {
    @room.start(attempt, Moment.epoch() + time)
    started.push(attempt.name())
  }

  started
}

test "complete plates go to both machines at once, and each is made once" {
  var night = shift(60s, two_standbys())
  expect night.turn(0s) == []
  for at in 0..3 { night.file(at) }
  expect night.turn(1s) == ["plate-1-try-1", "plate-2-try-1"]
  expect night.turn(11s) == ["plate-3-try-1"]
  expect night.turn(21s) == []
}

test "the front page is made early, and again if a story that it points to is replaced" {
  var night = shift(60s, two_standbys())
  for at in 0..2 { night.file(at) }
  expect night.turn(0s) == ["plate-2-try-1", "plate-1-try-1"]
  expect night.turn(49.5s) == [] and night.running() == ["budget", "flood", ""]
  expect night.turn(49.6s) == ["plate-1-try-2", "plate-3-try-1"]
  expect night.running() == ["budget", "flood", "clock"]
}

test "the front page isn't made early if that would cost a late story its time" {
  var night = shift(60s, two_standbys())
  for at in 0..2 { night.file(at) }
  expect night.turn(35s) == ["plate-2-try-1", "plate-1-try-1"]

  var later = shift(60s, two_standbys())
  for at in 0..2 { later.file(at) }
  expect later.turn(40s) == ["plate-2-try-1"]
}

test "only as many stories are given up as one plate needs" {
  var night = shift(60s, two_standbys())
  expect night.turn(39.5s) == []
  expect night.turn(39.6s) == ["plate-2-try-1"] and night.running() == ["", "otters", ""]
  night.file(0)
  expect night.turn(49.6s) == ["plate-1-try-1", "plate-3-try-1"]
  expect night.running() == ["budget", "otters", "clock"]
}

test "of plates with equally few late stories, the last in the plan gives way first" {
  var night = shift(60s, two_standbys())
  night.schedule.plates = [[2, 5], [1, 4], [3, 6]]
  expect night.turn(39.6s) == ["plate-3-try-1"] and night.running() == ["", "", "clock"]
}

test "a story that no standby fits is waited for past the deadline" {
  var night = shift(60s, [story_of("otters", 5)])
  for at in 0..2 { night.file(at) }
  expect night.turn(0s) == ["plate-1-try-1", "plate-2-try-1"]
  expect night.turn(61s) == []
  night.file(2)
  expect night.turn(62s) == ["plate-3-try-1"]
}

test "no story is given up for a plate that still couldn't be made" {
  var night = shift(60s, [story_of("clock", 3)])
  night.schedule.plates = [[1, 2, 3, 4, 5, 6]]
  night.desk =
    Desk.new(plan.parse(plan_json.replace(`"pointer": "Cup final",`, "")), night.desk.standbys)
  night.file(0)
  expect night.turn(55s) == [] and night.running() == ["budget", "", ""]
  night.file(1)
  expect night.turn(56s) == ["plate-1-try-1"] and night.running() == ["budget", "flood", "clock"]
}

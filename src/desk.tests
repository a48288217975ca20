import ./samples { plan_json, story_of }

fn desk_with(standbys: [Story]) -> Desk { Desk.new(plan.parse(plan_json), copy standbys) }

test "the front page may change while a story that it points to could be replaced" {
  var desk = desk_with([story_of("otters", 5)])
  expect desk.awaited_by([1, 4]) == [0, 1]  // The standby is too long for the match report.
  expect desk.awaited_by([5, 6]) == [1, 2]
  desk.file(1, story_of("flood", 3))
  expect desk.awaited_by([1, 4]) == [0] and desk.awaited_by([2, 3]) == []
}

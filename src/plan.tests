import ./samples { plan_json }

// Returns why the sample plan is refused after this edit.
fn refusal(before: Str, after: Str) -> Text {
  expect plan_json.contains(before)
  _ = parse(plan_json.replace(before, after)) catch e { return e.reason }
  "accepted"
}

test "a plan is read" {
  plan = parse(plan_json)
  expect plan.page_count() == 6 and plan.plate_time() == 10s and plan.spare_time() == 5s
  expect plan.stories.map(slot => slot.pointer else "") == ["", "River rises", "Cup final"]
}

test "each page is on exactly one plate" {
  expect refusal("[5, 6]", "[5, 6, 2]") == "page 2 is on the plates twice"
  expect refusal("[2, 3]", "[2]") == "page 3 is on no plate"
  expect refusal("[5, 6]", "[5]") == "match is on page 6, which is on no plate"
  expect refusal("[5, 6]", "[5, 6], []").contains("must have at least one page")
}

test "a name stands for one story, and can't lead out of its folder" {
  expect refusal(`"match"`, `"flood"`) == "the name flood is used twice"
  expect refusal(`"otters"`, `"flood"`) == "the name flood is used twice"
  expect refusal(`"otters"`, each(`"../x"`, `""`, `"Otters"`)).contains("must be 1 to 20")
}

test "a continuation or a pointer leads to another page" {
  expect refusal(`"page": 5`, `"page": 2`) == "flood has two spaces on page 2"
  expect refusal(`"page": 6`, `"page": 1`)
    == "match starts on the front page, so it can't have a pointer"
}

test "a pointer is one line" {
  expect refusal("Cup final", "x".repeat(27)) == "accepted"
  expect refusal("Cup final", "x".repeat(28)) == "the pointer to match is wider than 27 columns"
  expect refusal("Cup final", each(`a\nb`, " ")).contains("must be one line of text")
}

test "a misspelled field or a number that's out of range is refused" {
  expect refusal(`"pointer"`, `"poniter"`).contains("poniter")
  expect refusal(`"lines": 5`, `"lines": 2`).contains("must be 3 to 10000")
  expect refusal(`"plate_seconds": 10`, `"plate_seconds": 0`).contains("must be 1 to 86400")
}

fn limits(plan_text: Str) -> List<Int> {
  plan = parse(plan_text)
  plan.stories.map(slot => Int(plan.max_cut_for(slot)))
}

test "a story's limit is its own max_cut, or else the plan's, or else 0" {
  expect limits(plan_json) == [0, 0, 0]
  expect limits(
    plan_json
      .replace(`"width"`, `"max_cut": 3, "width"`)
      .replace(`"flood",`, `"flood", "max_cut": 0,`)
      .replace(`"match",`, `"match", "max_cut": 10000,`)
  ) == [3, 0, 10_000]
}

test "a bad max_cut is refused by name, in the plan or in a story" {
  field = each(`"width"`, `"story": "flood"`)
  value = each("-1", "10001", "1.5", `"2"`, "true", "null", "[1]", "99999999999999999999")
  expect refusal(field, "\"max_cut\": {value}, {field}").contains("max_cut")
}

test "several stories may name one standby" {
  plan = parse(plan_json.replace(`"pointer"`, `"standby": "clock", "pointer"`))
  expect plan.stories.map(slot => "{slot.named_standby() else ""}") == ["", "clock", "clock"]
}

test "a standby that isn't on the list is refused by name" {
  name = each("legends", "Otters", "otters ", "budget", "flood", "../otters")
  expect refusal(`"flood",`, "\"flood\", \"standby\": \"{name}\",")
    == "the standby of flood is {name}, which isn't in standbys"
}

test "a standby that isn't a name is refused" {
  value = each("null", `""`, `"a\nb"`, "0", "true", `["otters"]`)
  expect refusal(`"flood",`, "\"flood\", \"standby\": {value},").contains("standby")
}

// How a night begins, or doesn't: its options, its plan and its output folder.
import exec
import tasks
import time
import server/scenarios { CommandResult, write_file }
import ../main {
  Paper, file, in_newsroom, one_story, one_story_report, plan_with, run_night, sample, start_night,
  three_standbys, write_copy,
}
import ../samples { plan_json }

with scenarios

test "press time can be given in any zone" {
  in_newsroom(sample, () => {
    press = time.format(Clock.now() + 2h + 65s).replace("Z", "+02:00")
    process = start_night(press)
    expect process.wait_for_exit(64s) is none and process.wait_for_exit(2s) == 1
  })
}

fn refusal(reason: Str) -> CommandResult {
  CommandResult { exit_code: 2, stderr: "close-edition: {reason}\n" }
}

test "a night doesn't begin with a bad time, plan, standby or folder" {
  in_newsroom(sample, () => {
    expect run_night("soon") == refusal("--press must be like 2027-01-08T23:30:00+01:00 or 90m")
    expect run_night("2001-01-01T00:00:00Z") == refusal("press time has passed")
    write_file("out/report.txt", "last night's")
    expect run_night() == refusal("--out must be a new or empty folder")
    write_file("news/standby/clock.txt", "Town clock")
    expect run_night() == refusal("standby/clock.txt: the copy doesn't end with ENDS")
    write_file("news/plan.json", plan_json.replace("[2, 3]", "[2]"))
    expect run_night() == refusal("plan.json: page 3 is on no plate")
    expect Exec.calls.all(call => call[0] != "platesetter")
  })
}

test "a night doesn't begin with a bad max_cut" {
  in_newsroom(one_story.with_plan_changed(`"flood",`, `"flood", "max_cut": -1,`), () => {
    result = run_night()
    expect result.exit_code == 2 and result.stdout == "" and result.stderr.contains("max_cut")
  })
}

test "a night doesn't begin with a standby that isn't listed, even if it has a file" {
  (value, reason) = each(
    (`"legends"`, "is legends, which isn't in standbys"),
    ("null", "must be a name, or be left out"),
  )

  fields = """
    "spare_seconds": 1, "plates": [[1, 2]], "standbys": ["otters"],
    "stories": [\{"story": "final", "standby": {value}, "spaces": [\{"page": 2, "lines": 4}]}]
    """

  in_newsroom(Paper { plan: plan_with(fields), standbys: three_standbys }, () => {
    write_copy("final", ["Rovers win", "It went to penalties."])
    expect run_night() == refusal("plan.json: the standby of final {reason}")
  })
}

test "a misspelled machine is refused at the start, and leaves --out free for the next try" {
  in_newsroom(one_story, () => {
    Exec.only_scripts = true
    result = run_night("4s", machine: "./platesettr")
    expect result.exit_code == 2 and result.stdout == "" and result.stderr.contains("--machine")
    expect run_night("4s").stdout == one_story_report
  })
}

test "of two runs with one output folder, one makes the plates" {
  in_newsroom(sample, () => {
    file(["budget", "flood", "match"])
    results = simulate(only: [], () => tasks.map_index(2, _ => run_night()))
    expect results.map(result => result.exit_code).sorted() == [0, 2]
  })
}

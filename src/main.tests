// These tests run the real main on a simulated machine, where a plate takes 9 s.
import exec { Script }
import server/scenarios {
  CommandResult, HostProcess, read_file, run_command, start_command, wait, write_file,
}
import ./samples { copy_of, plan_json }

// The plates are due at 60 s.
const tonight = "news --press 65s --machine platesetter --out out"

with scenarios

fn in_newsroom(scene: fn()) {
  otters = copy_of("otters", 6)
  clock = copy_of("clock", 3)
  files: [(Str, [u8])] = [
    ("news/plan.json", plan_json),
    ("news/standby/otters.txt", otters),
    ("news/standby/clock.txt", clock),
  ]

  Exec.register("platesetter", Script { steps: [:sleep(9s)] })
  scenarios.run(main, autostart: false, files: files, scene)
}

fn file(names: [Str]) {
  for name in names { write_file("news/copy/{name}.txt", copy_of(name, 4)) }
}

fn contents(path: Str) -> Text { read_file(path) else panic("the file is missing") }

fn refusal(reason: Str) -> CommandResult {
  CommandResult { exit_code: 2, stderr: "close-edition: {reason}\n" }
}

test "with all the copy in, both machines work at once and nothing is wasted" {
  in_newsroom(() => {
    file(["budget", "flood", "match"])
    process = start_command(tonight)
    expect process.wait_for_exit(20s) == 0
    expect process.stdout() == contents("out/report.txt")
    expect process.stdout()
      .ends_with("held over: none\n\nChanges left out: none\n\nPlates wasted: none\n")
    expect Exec.calls.filter(call => call[0] == "platesetter").map(call => call[1]).sorted()
      == ["1", "1", "2"]

    pages = contents("out/edition.txt").split('\u{c}').list().map(page => "{page}")
    expect pages.size == 6
    expect contents("out/plates/plate-1-try-1.txt") == "{pages[0]}\u{c}{pages[3]}"
  })
}

test "a story runs if it comes just before the last safe moment, and not after" {
  in_newsroom(() => {
    file(["budget", "flood"])
    is_in_time = each(true, false)
    process = start_command(tonight)
    wait(if is_in_time { 49s } else { 51s })
    file(["match"])
    expect process.wait_for_exit(11s) == 0
    expect process.stdout().contains("match: the copy came too late") != is_in_time
    expect process.stdout().contains("plate-1-try-1: page 1 changed") != is_in_time
    expect contents("out/edition.txt").contains("Cup final") == is_in_time
    expect contents("out/edition.txt").contains("clock news .") != is_in_time
  })
}

test "without a standby for a late story, nothing is released" {
  in_newsroom(() => {
    process = start_command(tonight)
    expect process.wait_for_exit(64s) is none and process.wait_for_exit(2s) == 1
    expect process.stdout().starts_with("The Courier is NOT released: press time has come.")
    expect read_file("out/edition.txt") is none
  })
}

test "a night doesn't begin with a bad time, plan, standby or folder" {
  in_newsroom(() => {
    expect run_command(tonight.replace("65s", "soon"))
      == refusal("--press must be like 2027-01-08T23:30:00+01:00 or 90m")
    expect run_command(tonight.replace("65s", "2001-01-01T00:00:00Z"))
      == refusal("press time has passed")
    write_file("out/report.txt", "last night's")
    expect run_command(tonight) == refusal("--out must be a new or empty folder")
    write_file("news/standby/clock.txt", "Town clock")
    expect run_command(tonight) == refusal("standby/clock.txt: the copy doesn't end with ENDS")
    write_file("news/plan.json", plan_json.replace("[2, 3]", "[2]"))
    expect run_command(tonight) == refusal("plan.json: page 3 is on no plate")
    expect Exec.calls.all(call => call[0] != "platesetter")
  })
}

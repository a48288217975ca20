// Late stories: when they give way to standbys, and when they're taken back.
import server/scenarios { HostProcess, read_file, set_disk_fault, wait, write_file }
import ../main {
  Paper, clock, contents, file, flood, in_newsroom, machines_take, otters, plan_with, run_night,
  sample, start_night, wait_until_told, write_copy,
}
import ../samples { copy_of, plan_json }

with scenarios

test "a story runs if it comes just before the last safe moment, and not after" {
  in_newsroom(sample, () => {
    file(["budget", "flood"])
    is_in_time = each(true, false)
    process = start_night()
    wait(if is_in_time { 49s } else { 51s })
    file(["match"])
    expect process.wait_for_exit(11s) == 0
    expect process.stdout().contains("match: the copy came too late") != is_in_time
    expect process.stdout().contains("plate-1-try-1: page 1 changed") != is_in_time
    expect contents("out/edition.txt").contains("Cup final") == is_in_time
    expect contents("out/edition.txt").contains("clock news .") != is_in_time
  })
}

test "a front page that was made early is made again, to point to the standby" {
  fields = """
    "spare_seconds": 1, "plates": [[1], [2]], "standbys": ["clock"], "stories": [
      \{"story": "budget", "spaces": [\{"page": 1, "lines": 4}]},
      \{"story": "final", "pointer": "Cup final", "spaces": [\{"page": 2, "lines": 4}]}
    ]
    """

  in_newsroom(Paper { plan: plan_with(fields), standbys: [clock] }, () => {
    write_copy("budget", ["Budget passed", "The vote was close."])
    result = run_night("5s")
    expect contents("out/plates/plate-1-try-1.txt")
      .contains("Cup final ....................... page 2")
    expect contents("out/plates/plate-1-try-2.txt")
      .contains("Clock mended .................... page 2")
    expect result.exit_code == 0 and result.stdout == """
      The Courier is released.

      Plates for the press:
        plate-1-try-2: page 1
        plate-2-try-1: page 2

      The edition as printed:
        budget: page 1
        clock (standby for final): page 2, with a front-page pointer

      Stories held over:
        final: there is no copy

      Changes left out: none

      Plates wasted:
        plate-1-try-1: page 1 changed

      """
  })
}

test "a story that comes while another plate's file is being saved isn't replaced" {
  in_newsroom(sample, () => {
    process = start_night()
    wait(39s)
    file(["budget", "flood"])
    set_disk_fault(:slow(1s))
    wait(0.5s)
    file(["match"])
    wait(4s)
    set_disk_fault(:ok)
    expect process.wait_for_exit(22s) == 0
    expect process.stdout().contains("Stories held over: none")
  })
}

test "with no spare time and machines that take all of theirs, the edition makes press time" {
  in_newsroom(sample, () => {
    write_file("news/plan.json", plan_json.replace(`"spare_seconds": 5`, `"spare_seconds": 0`))
    machines_take(10s)
    file(["budget", "flood"])

    // The last safe moment may fall anywhere between two looks at the clock.
    press = 30s + 25ms * each(0..21)
    result = run_night("{press.ms()}ms")
    expect result.exit_code == 0 and result.stdout.contains("clock (standby for match)")
  })
}

test "without a standby for a late story, nothing is released" {
  in_newsroom(sample, () => {
    process = start_night()
    expect process.wait_for_exit(64s) is none and process.wait_for_exit(2s) == 1
    expect process.stdout().starts_with("The Courier is NOT released: press time has come.")
    expect read_file("out/edition.txt") is none
  })
}

const late_stories_plan = """
  \{
    "title": "The Courier", "width": 40, "plate_seconds": 1, "spare_seconds": 4,
    "plates": [[1, 2], [3, 4]],
    "stories": [
      \{"story": "flood", "spaces": [\{"page": 1, "lines": 4}]},
      \{"story": "council", "spaces": [\{"page": 2, "lines": 4}], "pointer": "Budget vote"},
      \{"story": "final", "spaces": [\{"page": 3, "lines": 5}], "pointer": "Cup final"}
    ],
    "standbys": ["otters"]
  }
  """

const late_stories = Paper { plan: late_stories_plan, standbys: [otters], filed: [flood] }

// The council story never comes, and the final comes just after the otters have taken its place.
fn run_with_late_final() -> HostProcess {
  process = start_night("7s")
  wait_until_told(process, "final is late, so otters takes", limit: 3s)
  write_file("news/copy/final.txt", "Rovers win\n\nIt went to penalties.\n\nENDS\n")
  expect process.wait_for_exit(7s) is not none
  process
}

test "a replaced story is taken back when another needs its standby" {
  in_newsroom(late_stories, () => {
    process = run_with_late_final()
    expect process.exit_code() == 0
    expect process.stderr().count("final is taken back, so otters is free") == 1
    expect contents("out/plates/plate-1-try-1.txt").contains("""
      Otters return ................... page 2
      Cup final ....................... page 3
      """)
    expect process.stdout() == """
      The Courier is released.

      Plates for the press:
        plate-1-try-1: pages 1, 2
        plate-2-try-2: pages 3, 4

      The edition as printed:
        flood: page 1
        otters (standby for council): page 2, with a front-page pointer
        final: page 3, with a front-page pointer

      Stories held over:
        council: there is no copy

      Changes left out: none

      Plates wasted:
        plate-2-try-1: page 3 changed

      """
  })
}

test "a replacement stands if the other story has a standby of its own" {
  in_newsroom(late_stories.with_plan_changed(`["otters"]`, `["otters", "clock"]`), () => {
    write_file("news/standby/clock.txt", clock.text)
    process = run_with_late_final()
    expect process.exit_code() == 0 and process.stdout().ends_with("""
        clock (standby for council): page 2, with a front-page pointer
        otters (standby for final): page 3, with a front-page pointer

      Stories held over:
        council: there is no copy
        final: the copy came too late

      Changes left out: none

      Plates wasted: none

      """)
  })
}

test "a replacement stands if its standby is too long for the other story" {
  in_newsroom(late_stories.with_plan_changed(`2, "lines": 4`, `2, "lines": 3`), () => {
    write_file("news/standby/otters.txt", copy_of("otters", 4))
    process = run_with_late_final()
    expect process.exit_code() == 1 and process.stdout() == """
      The Courier is NOT released: press time has come.

      Stories still awaited:
        council: there is no copy

      Plates still to make:
        plate 1: pages 1, 2

      Plates made:
        plate-2-try-1: pages 3, 4

      Stories held over:
        final: the copy came too late

      Changes left out: none

      Plates wasted: none

      """
  })
}

test "two stories are taken back when two on one plate need their standbys" {
  fields = """
    "spare_seconds": 4, "plates": [[1, 2], [3, 4]], "standbys": ["otters", "clock"], "stories": [
      \{"story": "council", "spaces": [\{"page": 1, "lines": 3}]},
      \{"story": "school", "spaces": [\{"page": 2, "lines": 3}]},
      \{"story": "final", "spaces": [\{"page": 3, "lines": 3}]},
      \{"story": "derby", "spaces": [\{"page": 4, "lines": 3}]}
    ]
    """

  in_newsroom(Paper { plan: plan_with(fields), standbys: [otters, clock] }, () => {
    process = start_night("7s")
    wait_until_told(process, "starts plate-2-try-1", limit: 3s)
    wait(0.1s)
    write_copy("derby", ["Derby drawn", "Neither side scored."])

    // If they don't come between the same two looks, their plate is remade for each.
    is_together = each(true, false)
    if not is_together { wait(0.5s) }
    write_copy("final", [
      "Rovers win",
      "It went to penalties.",
      "TRIM\nThe crowd was a record.",
      "The score was 4-3.",
    ])

    expect process.wait_for_exit(7s) == 0 and process.stdout() == """
      The Courier is released.

      Plates for the press:
        plate-1-try-1: pages 1, 2
        plate-2-try-{if is_together { 2 } else { 3 }}: pages 3, 4

      The edition as printed:
        otters (standby for council): page 1
        clock (standby for school): page 2
        final: page 3
        derby: page 4

      Paragraphs cut:
        final, paragraph 2: The crowd was a record.

      Stories held over:
        council: there is no copy
        school: there is no copy

      Changes left out: none

      Plates wasted:
        plate-2-try-1: pages 3, 4 changed
      {if is_together { "" } else { "  plate-2-try-2: page 3 changed\n" }}
      """
  })
}

test "a plate that's made again for a story that's taken back carries a waiting correction too" {
  play = `{"story": "play", "spaces": [{"page": 4, "lines": 4}]},`
  in_newsroom(late_stories.with_plan_changed(`"stories": [`, "\"stories\": [{play}"), () => {
    file(["play"])
    process = start_night("7s")
    wait_until_told(process, "starts plate-2-try-1")
    wait(1s)
    write_copy("play", ["Hamlet opens", "It ran for four hours."])
    wait_until_told(process, "play: the copy came too late")
    file(["final"])
    expect process.wait_for_exit(7s) == 0 and process.stdout().contains("Changes left out: none")
    expect contents("out/plates/plate-2-try-2.txt").contains("four hours")
  })
}

// Copy that's too long: what's cut from it, and what the report says of that.
import server/scenarios { HostProcess, write_file }
import ../main {
  Paper, contents, in_newsroom, machines_take, otters, plan_with, run_night, start_night,
  wait_until_told, write_copy,
}
import ../samples { copy_of }

with scenarios

fn write_flood(rest: [Str]) {
  write_copy("flood", ["Flood warning", "The river peaks tonight.", rest.join("\n\n")])
}

test "copy is cut up to its limit, and a story's own limit overrides the plan's" {
  fields = """
    "spare_seconds": 1, "max_cut": 2, "plates": [[1, 2]], "standbys": ["otters"], "stories": [
      \{"story": "flood", "spaces": [\{"page": 1, "lines": 3}]},
      \{"story": "final", "max_cut": 1, "spaces": [\{"page": 2, "lines": 3}]}
    ]
    """

  in_newsroom(Paper { plan: plan_with(fields), standbys: [otters] }, () => {
    write_flood([
      "The bridge is shut.",
      "The hall is open all night.",
      "Sandbags are at the depot.",
    ])
    write_copy("final", [
      "Rovers win",
      "It went to penalties.",
      "The team will show the cup from an open bus on Sunday.",
    ])

    result = run_night("4s")
    expect result.exit_code == 0 and result.stderr.count(" is cut ") == 1
    expect result.stderr.contains("] flood is cut by 2 lines\n")
    expect contents("out/plates/plate-1-try-1.txt")
      .contains("\nFLOOD WARNING\n  The river peaks tonight.\n  The bridge is shut.\n---")
    expect result.stdout == """
      The Courier is released.

      Plates for the press:
        plate-1-try-1: pages 1, 2

      The edition as printed:
        flood: page 1
        otters (standby for final): page 2

      Paragraphs cut:
        flood, paragraph 3: The hall is open all night.
        flood, paragraph 4: Sandbags are at the depot.

      Stories held over:
        final: the copy is 1 line too long

      Changes left out: none

      Plates wasted: none

      """
  })
}

test "TRIM paragraphs go with no limit, and are put back or left in where there's room" {
  fields = """
    "spare_seconds": 1, "plates": [[1, 2]], "standbys": [], "stories": [
      \{"story": "flood", "spaces": [\{"page": 1, "lines": 4}]},
      \{"story": "final", "spaces": [\{"page": 2, "lines": 3}]}
    ]
    """

  in_newsroom(Paper { plan: plan_with(fields) }, () => {
    write_copy("flood", [
      "Flood warning",
      "The river peaks tonight.\nTRIM\nThe last flood as high as  this one\nwas in the spring of 1947.",
      "The bridge is shut.",
      "TRIM",
      "Sandbags are at the depot.",
    ])

    write_copy("final", ["Rovers win", "It went to penalties.", "TRIM\nThe crowd was a record."])
    result = run_night("4s")
    plate = contents("out/plates/plate-1-try-1.txt")
    expect plate.contains("tonight.\n  The bridge is shut.\n  Sandbags are at the depot.\n---")
    expect plate.contains("penalties.\n  The crowd was a record.\n---")
    expect result.exit_code == 0 and result.stdout.contains("""
        final: page 2

      Paragraphs cut:
        flood, paragraph 2: The last flood as high as this one was in the spring of 1947.

      Stories held over: none
      """)
  })
}

test "a cut can take a continuation away, and passes over a MUST paragraph" {
  fields = """
    "spare_seconds": 1, "max_cut": 5, "plates": [[1, 2, 3, 4]], "standbys": [], "stories": [
      \{"story": "flood", "pointer": "River rising",
        "spaces": [\{"page": 2, "lines": 3}, \{"page": 3, "lines": 3}]},
      \{"story": "court", "spaces": [\{"page": 1, "lines": 3}, \{"page": 4, "lines": 3}]}
    ]
    """

  in_newsroom(Paper { plan: plan_with(fields) }, () => {
    write_flood([
      "The bridge is shut.",
      "The last flood as high as this one was in the spring of 1947.",
    ])

    write_copy("court", [
      "Mayor on trial",
      "He is accused of fraud.",
      "The jury was sworn in.",
      "The gallery was full.",
      "MUST\nTRIM\nHe denies the charges.",
    ])

    result = run_night("4s")
    plate = contents("out/plates/plate-1-try-1.txt")
    expect plate.contains("River rising .................... page 2\n")
    expect plate.contains("See COURT, page 4\n")
    expect plate.contains(
      "COURT, from page 1\n  The jury was sworn in.\n  He denies the charges.\n"
    )
    expect not plate.contains("FLOOD,")
    expect result.exit_code == 0 and result.stdout.contains("""
        flood: page 2, with a front-page pointer
        court: pages 1, 4

      Paragraphs cut:
        flood, paragraph 3: The last flood as high as this one was in the spring of 1947.
        court, paragraph 3: The gallery was full.

      Stories held over: none
      """)
  })
}

test "a standby isn't cut, nor is a story that still wouldn't fit, and cuts are always reported" {
  fields = """
    "spare_seconds": 1, "max_cut": 10, "plates": [[1, 2], [3, 4]], "standbys": ["otters"],
    "stories": [
      \{"story": "flood", "spaces": [\{"page": 1, "lines": 3}]},
      \{"story": "court", "spaces": [\{"page": 3, "lines": 3}]}
    ]
    """

  in_newsroom(Paper { plan: plan_with(fields), standbys: [otters] }, () => {
    write_flood(["The bridge is shut.", "The hall is open all night."])
    write_copy("court", [
      "Mayor on trial",
      "TRIM\nThe mayor went on trial today, accused of fraud.",
      "The gallery was full.",
      "MUST\nHe denies the charges.",
    ])

    write_file("news/standby/otters.txt", copy_of("otters", 3).replace("ENDS", "TRIM\nMore.\nENDS"))
    result = run_night("4s")
    expect result.exit_code == 1 and result.stdout == """
      The Courier is NOT released: press time has come.

      Stories still awaited:
        court: the copy is 2 lines too long

      Plates still to make:
        plate 2: pages 3, 4

      Plates made:
        plate-1-try-1: pages 1, 2

      Paragraphs cut:
        flood, paragraph 3: The hall is open all night.

      Stories held over: none

      Changes left out: none

      Plates wasted: none

      """
  })
}

// Returns while the first plate is being made.
fn start_first_plate(press: Str) -> HostProcess {
  machines_take(0.5s)
  process = start_night(press)
  wait_until_told(process, "starts plate-1-try-1", limit: 1s)
  process
}

test "a correction that adds a MUST paragraph pushes another out, and its plate is remade" {
  fields = """
    "spare_seconds": 1, "plates": [[1, 2]], "standbys": [],
    "stories": [\{"story": "court", "max_cut": 1, "spaces": [\{"page": 1, "lines": 4}]}]
    """

  in_newsroom(Paper { plan: plan_with(fields) }, () => {
    first = "Mayor on trial\n\nHe is accused of fraud.\n\nThe jury was sworn in."
    write_copy("court", [first, "The gallery was full."])
    process = start_first_plate("8s")
    write_copy("court", [first, "The gallery was full.", "MUST\nHe denies the charges."])
    expect process.wait_for_exit(8s) == 0
    expect contents("out/plates/plate-1-try-2.txt")
      .contains("sworn in.\n  He denies the charges.\n")
    expect process.stdout().ends_with("""
      Paragraphs cut:
        court, paragraph 3: The gallery was full.

      Stories held over: none

      Changes left out: none

      Plates wasted:
        plate-1-try-1: page 1 changed

      """)
  })
}

test "with no time for a plate, the report has the cuts of the versions that are on the pages" {
  fields = """
    "spare_seconds": 5, "max_cut": 1, "plates": [[1, 2]], "standbys": [], "stories": [
      \{"story": "flood", "spaces": [\{"page": 1, "lines": 3}]},
      \{"story": "final", "spaces": [\{"page": 2, "lines": 3}]}
    ]
    """

  in_newsroom(Paper { plan: plan_with(fields) }, () => {
    opening = "Rovers win\n\nIt went to penalties."
    write_flood(["The bridge is shut.", "The hall is open all night."])
    write_copy("final", [opening, "The score was 4-3.", "The crowd was a record."])
    process = start_first_plate("5s")
    write_flood(["The bridge is shut.", "The hall shuts at midnight."])
    write_copy("final", [opening, "The score was 5-4.", "The crowd was 9,000."])
    expect process.wait_for_exit(5s) == 0 and process.stdout().ends_with("""
      Paragraphs cut:
        flood, paragraph 3: The hall shuts at midnight.
        final, paragraph 3: The crowd was a record.

      Stories held over: none

      Changes left out:
        final: the copy came too late

      Plates wasted: none

      """)
  })
}

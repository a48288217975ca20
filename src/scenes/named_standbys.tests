// Which standby a late story gets, when the plan names some.
import server/scenarios { HostProcess, write_file }
import ../main {
  Paper, contents, in_newsroom, legends, plan_with, start_night, three_standbys, wait_until_told,
  write_copy,
}
import ../samples { copy_of }

with scenarios

// Runs a night that ends in a release, and returns the report's lines on the edition as printed.
fn as_printed(process: HostProcess) -> List<Text> {
  expect process.wait_for_exit(6s) == 0
  text = process.stdout()
  expect text.ends_with("\n\nChanges left out: none\n\nPlates wasted: none\n")
  rest = text.cut_text("The edition as printed:\n").1 else panic("the edition is released")
  rest.cut_text("\n\n").0.lines().map(line => "{line.trim()}")
}

test "a story gets the standby that it names, though there's a longer one" {
  fields = """
    "spare_seconds": 1, "plates": [[1, 2]], "standbys": ["otters", "legends"], "stories": [
      \{"story": "budget", "spaces": [\{"page": 1, "lines": 4}]},
      \{"story": "final", "pointer": "Cup final: full report", "standby": "legends",
        "spaces": [\{"page": 2, "lines": 4}]}
    ]
    """

  in_newsroom(Paper { plan: plan_with(fields), standbys: three_standbys }, () => {
    write_copy("budget", ["Budget passed", "The vote was close."])
    write_file("news/copy/final.txt", "Rovers lead\n\nIt is 1-0 at half time.\n")
    expect as_printed(start_night("4s"))
      == ["budget: page 1", "legends (standby for final): page 2, with a front-page pointer"]

    plate = contents("out/plates/plate-1-try-1.txt")
    expect plate.contains("\nCup heroes of 1974 .............. page 2\n")
    expect plate.contains("\nCUP HEROES OF 1974\n")
    expect not plate.contains("OTTERS") and not plate.contains("full report")
  })
}

test "a story that's replaced first leaves the standby that another names" {
  fields = """
    "spare_seconds": 1, "plates": [[1, 2], [3, 4]], "standbys": ["legends", "clock"], "stories": [
      \{"story": "final", "standby": "legends", "spaces": [\{"page": 2, "lines": 4}]},
      \{"story": "council", "spaces": [\{"page": 3, "lines": 4}]}
    ]
    """

  in_newsroom(Paper { plan: plan_with(fields), standbys: three_standbys }, () => {
    expect as_printed(start_night("4s"))
      == ["legends (standby for final): page 2", "clock (standby for council): page 3"]
  })
}

test "once a story is in, its standby is no longer kept for it" {
  fields = """
    "spare_seconds": 1, "plates": [[1, 2], [3, 4], [5, 6]], "standbys": ["clock", "legends"],
    "stories": [
      \{"story": "budget", "spaces": [\{"page": 1, "lines": 4}]},
      \{"story": "final", "standby": "legends", "spaces": [\{"page": 3, "lines": 4}]},
      \{"story": "council", "spaces": [\{"page": 5, "lines": 4}]}
    ]
    """

  in_newsroom(Paper { plan: plan_with(fields), standbys: three_standbys }, () => {
    write_copy("budget", ["Budget passed", "The vote was close."])
    process = start_night("6s")
    wait_until_told(process, "starts plate-1-try-1", limit: 1s)
    write_copy("final", ["Rovers win", "It went to penalties."])
    expect as_printed(process)
      == ["budget: page 1", "final: page 3", "legends (standby for council): page 5"]
  })
}

test "of two stories that name one standby, the report says which hasn't got it" {
  fields = """
    "spare_seconds": 1, "plates": [[1, 2], [3, 4]], "standbys": ["clock", "otters", "legends"],
    "stories": [
      \{"story": "derby", "standby": "legends", "spaces": [\{"page": 2, "lines": 4}]},
      \{"story": "final", "standby": "legends", "spaces": [\{"page": 3, "lines": 4}]}
    ]
    """

  in_newsroom(Paper { plan: plan_with(fields), standbys: three_standbys }, () => {
    process = start_night("4s")
    expect process.wait_for_exit(4s) == 0 and process.stdout() == """
      The Courier is released.

      Plates for the press:
        plate-1-try-1: pages 1, 2
        plate-2-try-1: pages 3, 4

      The edition as printed:
        otters (standby for derby, in place of legends): page 2
        legends (standby for final): page 3

      Stories held over:
        derby: there is no copy
        final: there is no copy

      Changes left out: none

      Plates wasted: none

      """
  })
}

test "a named standby is continued under its own name" {
  fields = """
    "spare_seconds": 1, "plates": [[1, 2, 3, 4]], "standbys": ["otters", "legends"], "stories": [
      \{"story": "final", "standby": "legends",
        "spaces": [\{"page": 2, "lines": 3}, \{"page": 4, "lines": 3}]}
    ]
    """

  in_newsroom(Paper { plan: plan_with(fields), standbys: three_standbys }, () => {
    write_file("news/standby/legends.txt", "{legends}\n\nThe cup is in the museum.\n\nENDS\n")
    write_file("news/copy/final.txt", copy_of("final", 5))
    expect as_printed(start_night("4s")) == ["legends (standby for final): pages 2, 4"]
    expect contents("out/report.txt").contains("  final: the copy is 1 line too long\n")

    plate = contents("out/plates/plate-1-try-1.txt")
    expect plate.contains("See LEGENDS, page 4\n") and plate.contains("\nLEGENDS, from page 2\n")
    expect plate.contains("museum") and not plate.contains("OTTERS") and not plate.contains("FINAL")
  })
}

test "a named standby doesn't cost the edition, whether the plates are one or two" {
  fields = """
    "spare_seconds": 1, "plates": {each("[[1, 2, 3]]", "[[1, 2], [3]]")},
    "standbys": ["otters", "legends"], "stories": [
      \{"story": "final", "standby": "legends", "spaces": [\{"page": 3, "lines": 4}]},
      \{"story": "council", "spaces": [\{"page": 2, "lines": 3}]}
    ]
    """

  in_newsroom(Paper { plan: plan_with(fields), standbys: three_standbys }, () => {
    expect as_printed(start_night("4s")) == [
      "otters (standby for final, in place of legends): page 3",
      "legends (standby for council): page 2",
    ]
  })
}

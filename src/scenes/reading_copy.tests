// Reading the stories' files: finding their marks, and carrying on when they hang.
import file_details
import json
import server/scenarios { HostProcess, becomes_true, set_disk_fault, wait, write_file }
import ../main {
  Paper, contents, file, in_newsroom, one_story, one_story_report, otters, plan_with, run_night,
  sample, start_night, wait_until_told, write_copy,
}
import ../samples { copy_of, plan_json }

with scenarios

test "an earlier ENDS isn't printed, and takes up no room" {
  in_newsroom(one_story, () => {
    rest = each("ENDS\nThe bridge is shut.\n\nENDS\n", "\nThe bridge is shut.\n\nENDS\n\nENDS\n")
    write_file("news/copy/flood.txt", "Flood warning\n\nThe river peaks tonight.\n{rest}")
    result = run_night("4s")
    expect result.exit_code == 0 and result.stdout == one_story_report
    expect contents("out/edition.txt")
      .contains("\nFLOOD WARNING\n  The river peaks tonight.\n  The bridge is shut.\n---")
  })
}

test "marks are found beside invisible characters, and between any line breaks" {
  fields = """
    "spare_seconds": 1, "max_cut": 1, "plates": [[1]], "standbys": ["otters"],
    "stories": [\{"story": "court", "spaces": [\{"page": 1, "lines": 4}]}]
    """

  source = each(
    "Mayor on trial\n\nHe is accused of fraud.\n\nTRIM\u{200b}\nIt rained.\n\n"
      + "The jury was sworn in.\n\u{200b}\nThe gallery was full.\n\n"
      + "\u{feff}MUST\nHe denies the charges.\n\nENDS \u{2060}\n",
    "Mayor on trial\r\n\r\nHe is accused\r\r\nof fraud.\rTRIM\rIt rained.\r\r"
      + "The jury was\u{2028}sworn in.\n\nThe gallery was full.\u{2029}"
      + "MUST\u{b}He denies the charges.\rENDS\r",
  )

  in_newsroom(Paper { plan: plan_with(fields), standbys: [otters] }, () => {
    write_file("news/copy/court.txt", source)
    process = start_night("4s")
    expect process.wait_for_exit(4s) == 0 and process.stdout() == """
      The Courier is released.

      Plates for the press:
        plate-1-try-1: page 1

      The edition as printed:
        court: page 1

      Paragraphs cut:
        court, paragraph 2: It rained.
        court, paragraph 4: The gallery was full.

      Stories held over: none

      Changes left out: none

      Plates wasted: none

      """

    expect contents("out/plates/plate-1-try-1.txt").contains("""
      MAYOR ON TRIAL
        He is accused of fraud.
        The jury was sworn in.
        He denies the charges.
      ---
      """)
  })
}

test "copy with a control character is late, and its standby's marks are found as a story's are" {
  in_newsroom(one_story, () => {
    write_copy("flood", ["Flood warning", "The river \u{1b}[1mpeaks tonight."])
    write_file(
      "news/standby/otters.txt",
      "Otters return\r\rA pair was seen.\u{2029}TRIM\u{200b}\rThey have cubs.\rENDS\u{feff}",
    )

    result = run_night("4s")
    expect result.exit_code == 0
      and result.stdout
        == one_story_report
          .replace("flood: page", "otters (standby for flood): page")
          .replace("held over: none", "held over:\n  flood: the copy has a control character")
    expect contents("out/plates/plate-1-try-1.txt")
      .contains("\nOTTERS RETURN\n  A pair was seen.\n  They have cubs.\n---")
  })
}

test "a story whose file hangs is late, and doesn't hold up the night" {
  in_newsroom(sample, () => {
    file(["budget", "flood", "match"])
    set_disk_fault(:stalled("news/copy/match.txt"))
    process = start_night()
    expect process.wait_for_exit(65s) == 0
    expect process.stdout().contains("clock (standby for match)")
    expect process.stdout().contains("held over:\n  match: the copy can't be read")
  })
}

// The match report is never finished. The other stories are read before anything hangs.
fn start_and_hang(after: Duration) -> HostProcess {
  write_file("news/plan.json", plan_json.replace(`"spare_seconds": 5`, `"spare_seconds": 15`))
  file(["budget", "flood"])
  write_file("news/copy/match.txt", "Cup final")
  process = start_night("75s")
  wait(after)
  set_disk_fault(:stalled(each("news/copy/budget.txt", "news/copy/match.txt", "news/copy")))
  process
}

test "whatever copy hangs, and whenever, the edition makes press time" {
  in_newsroom(sample, () => {
    after = each(1s, 20s, 49s, 55s)
    process = start_and_hang(after)
    expect process.wait_for_exit(75s - after) == 0
    expect process.stdout().contains("clock (standby for match)")
    expect contents("out/edition.txt").contains("budget 4")
  })
}

test "whatever copy hangs, a signal ends the night with a report" {
  in_newsroom(sample, () => {
    process = start_and_hang(1s)
    wait(each(0.5s, 30s))
    process.signal(:term)
    expect process.wait_for_exit(0.5s) == 143
    expect process.stdout().starts_with("The Courier is NOT released: the run was interrupted.")
  })
}

// Each story has a standby, and all are on one plate, which has to be started 3 s before press
// time. The files of those that are held are links to one that hangs.
fn hold_copy(is_held: [Bool]) {
  names = List.filled_by(is_held.size, at => "s{at}")
  slots = names.map(name => "\{\"story\": \"{name}\", \"spaces\": [\{\"page\": 1, \"lines\": 3}]}")
  write_file(
    "news/plan.json",
    """
      \{
        "title": "The Courier", "width": 40, "plate_seconds": 1, "spare_seconds": 2, "plates": [[1]],
        "stories": [{slots.join(", ")}], "standbys": {json.encode(names.map(name => "for-{name}"))}
      }
      """,
  )

  write_file("news/copy/held", copy_of("held", 2))
  for at, name in names {
    write_file("news/standby/for-{name}.txt", copy_of("standby", 2))
    if is_held[at] {
      file_details.make_symlink("held", "news/copy/{name}.txt")
    } else {
      write_file("news/copy/{name}.txt", copy_of(name, 2))
    }
  }

  set_disk_fault(:stalled("news/copy/held"))
}

test "however many files hang, the night loses about a second, and the others are read" {
  in_newsroom(sample, () => {
    count = each(2, 100)
    one_in = each(1, 2, 99)
    is_held = List.filled_by(count, at => at % one_in == 0)
    hold_copy(is_held)
    process = start_night("3s")
    wait_until_told(process, "starts plate-1-try-1", limit: 1.3s)
    for at in 0..count {
      expect process.stderr().contains(" s{at} is in") != is_held[at]
    }
  })
}

test "however long files hang, they're read once they answer" {
  in_newsroom(sample, () => {
    hold_copy([true, true, true])
    process = start_night("1h")
    wait(each(1.5s, 5s, 5m))
    set_disk_fault(:ok)
    expect becomes_true(0.5s, () => process.stderr().count(" is in") == 3)
  })
}

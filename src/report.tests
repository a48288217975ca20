import ./filings { Filing }
import ./samples { at, copy_of, found, make_next, new_night, plan_json, story_of }

// The budget and the flood are in, and the match report is unfinished.
fn night_awaiting_match(plan_text: Str = plan_json) -> Night {
  var night = new_night([story_of("clock", 3)], plan_text)
  for story, text in [copy_of("budget", 6), copy_of("flood", 4), "Cup final"] {
    night.receive(story, found(text))
  }

  night
}

test "a released edition" {
  var night = night_awaiting_match()
  expect make_next(edit night, 0s, :spoiled("it exited with 3"))
  for time in [0s, 0s, 50s, 50s] { expect make_next(edit night, time) }
  night.receive(1, found(copy_of("flood", 9)))
  expect report(night, :released(night.release() else panic("it's ready"))) == """
    The Courier is released.

    Plates for the press:
      plate-1-try-2: pages 1, 4
      plate-2-try-2: pages 2, 3
      plate-3-try-1: pages 5, 6

    The edition as printed:
      budget: pages 1, 4
      flood: page 2, with a front-page pointer
      clock (standby for match): page 6, with a front-page pointer

    Stories held over:
      match: the copy doesn't end with ENDS

    Changes left out:
      flood: the copy is 2 lines too long

    Plates wasted:
      plate-2-try-1: machine 1 spoiled it: it exited with 3
      plate-1-try-1: page 1 changed

    """
}

test "an edition that isn't released" {
  var night = night_awaiting_match()
  expect make_next(edit night, 0s, :not_started("it's missing"))
  expect make_next(edit night, 0s)
  expect make_next(edit night, 0s, :making)
  expect report(night, :interrupted) == """
    The Courier is NOT released: the run was interrupted.

    Stories still awaited:
      match: the copy doesn't end with ENDS

    Plates still to make:
      plate 1: pages 1, 4
      plate 3: pages 5, 6

    Plates made:
      plate-2-try-2: pages 2, 3

    Stories held over: none

    Changes left out: none

    Plates wasted:
      plate-1-try-1: it was stopped at the end of the night

    """
}

// The flood and the match report both name this standby. The clock is the only one to be had.
fn report_naming(standby: Str) -> Text {
  var night =
    night_awaiting_match(plan_json.replace(`"pointer"`, "\"standby\": \"{standby}\", \"pointer\""))
  for _ in 0..3 { expect make_next(edit night, 50s) }
  report(night, :released(night.release() else panic("it's ready")))
}

test "the report only changes for a replaced story that hasn't the standby that it names" {
  expect report_naming("clock").contains("""
      flood: page 2, with a front-page pointer
      clock (standby for match): page 6, with a front-page pointer
    """)

  expect report_naming("otters")
    == report_naming("clock").replace("for match)", "for match, in place of otters)")
}

test "a correction that never has time came too late, whatever has happened to its file since" {
  var night = night_awaiting_match()
  for _ in 0..3 { expect make_next(edit night, 50s) }
  later: Filing = each(:missing, :unreadable("busy"), found("Flood"), found(copy_of("flood", 9)))

  for filing in [found(copy_of("flood", 3)), later] {
    night.receive(1, filing)
    night.take_corrections(at(55s))
  }

  expect report(night, :released(night.release() else panic("it's ready")))
    .contains("Changes left out:\n  flood: the copy came too late\n\n")
}

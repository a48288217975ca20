import ./filings { Setback }
import ./samples { at, copy_of, found, make_next, new_night, story_of, two_standbys }

fn Night.write(edit self, story: Size, text: Str, time: Duration = 0s) {
  @receive(story, found(text))
  @take_corrections(at(time))
}

// Makes all the plates that can be started, in no time, and returns the news.
fn Night.work(edit self, time: Duration) -> List<Text> {
  while make_next(edit self, time) {}
  @take_news().filter(line => not line.contains(" starts "))
}

// Every story is in, and every plate is made.
fn finished_night() -> Night {
  var night = new_night(two_standbys())
  for story, slot in copy night.plan.stories { night.write(story, copy_of(slot.story, 4)) }
  _ = night.work(0s)
  night
}

test "copy is waited for until it's finished and fits, and each setback is told once" {
  var night = new_night(two_standbys())
  for text in ["Cup", "Cup", "Cup final", copy_of("match", 5)] { night.write(2, text) }
  night.receive(2, :unreadable("denied"))
  expect night.desk.places[2].is_awaited()
  night.write(2, copy_of("match", 4))
  expect night.take_news() == [
    "match: the copy doesn't end with ENDS",
    "match: the copy is 1 line too long",
    "match: the copy can't be read: denied",
    "match is in",
  ]
}

test "a correction remakes just the plates that it changes" {
  var night = finished_night()
  night.write(1, copy_of("flood", 4).replace("flood 2", "flood two"), 10s)
  expect night.release() is none
  expect night.work(10s) == ["flood is corrected", "machine 1 has made plate-2-try-2"]

  // Now it runs on to page 5.
  night.write(1, copy_of("flood", 5), 20s)
  expect night.work(20s).size == 3 and night.release() is not none
}

test "a correction that's taken back costs no more plates" {
  var night = finished_night()
  night.write(2, copy_of("match", 3), 10s)
  _ = night.work(10s)
  night.write(2, copy_of("match", 4), 20s)
  expect night.work(20s) == ["match is corrected"]
  expect night.release() is some(released) and released.mounted[2].name() == "plate-3-try-1"
}

test "a correction is refused once there's no time to remake its plate" {
  var night = finished_night()
  night.write(2, copy_of("match", 3), 49.5s)
  expect night.work(49.5s) == ["match is corrected", "machine 1 has made plate-3-try-2"]
  night.write(2, copy_of("match", 2), 49.6s)
  expect night.work(49.6s) == ["match: the copy came too late, so the earlier version stands"]
  expect night.desk.places[2].story == story_of("match", 3)
}

test "a correction to a plate that hasn't been started is always in time" {
  var night = new_night(two_standbys())
  for lines in [4, 3] { night.write(2, copy_of("match", lines), 59s) }
  expect night.take_news() == ["match is in", "match is corrected"]
}

test "a version that's too long changes nothing" {
  var night = new_night(two_standbys())
  for lines in [6, 8] { night.write(0, copy_of("budget", lines)) }
  expect night.latest[0].refusal == :too_long(2)
  expect night.desk.places[0].story == story_of("budget", 6)
}

test "a finished story stands when its file is removed or reopened" {
  var night = finished_night()
  night.receive(2, each(:missing, :found([])))
  expect night.release() is not none and night.latest[2].setback() is not none
}

test "a story that comes after its standby is held over" {
  var night = new_night(two_standbys())
  for story in 0..2 {
    night.write(story, copy_of(night.plan.stories[story].story, 4))
  }

  expect night.work(50s).has("match is late, so clock takes its place")
  night.write(2, copy_of("match", 4), 51s)
  expect night.work(51s) == ["match: the copy came too late"]
  expect night.desk.places[2].story?.name == "clock"
}

// The flood has the only standby, which the match report needs too.
fn night_short_of_a_standby() -> Night {
  var night = new_night([story_of("clock", 3)])
  night.write(0, copy_of("budget", 4))
  expect night.work(40s).has("flood is late, so clock takes its place")
  night
}

test "a story is taken back just while its plates can be made by press time" {
  var night = night_short_of_a_standby()
  night.write(1, copy_of("flood", 4), 41s)

  // All three plates are needed, which takes two turns.
  expect not night.take_back(at(45.001s)) and night.take_back(at(45s))
  expect not night.take_back(at(45s))

  // The standby is given out as usual, so the match report still gets until its last safe moment.
  expect night.work(45s).last() == "machine 1 has made plate-2-try-2"
  expect night.work(50s).has("match is late, so clock takes its place")
  expect night.release() is not none and night.desk.places[1].story == story_of("flood", 4)
}

test "a story isn't taken back unless its latest copy is finished and fits" {
  var night = night_short_of_a_standby()
  night.write(1, copy_of("flood", 4), 41s)
  filing: Filing = each(:missing, :unreadable("busy"), found("Flood"), found(copy_of("flood", 8)))

  night.receive(1, filing)
  expect not night.take_back(at(42s))
}

test "a replacement is final once the story that needed its standby has come" {
  var night = night_short_of_a_standby()
  night.write(1, copy_of("flood", 4), 41s)
  night.write(2, copy_of("match", 4), 41s)
  expect not night.take_back(at(41s))
}

// The match report fits its four lines once this TRIM paragraph has gone.
fn match_with(extra: Str) -> Text { copy_of("match", 4).replace("ENDS", "TRIM\n{extra}\nENDS") }

test "each filing is cut afresh, and the editor is told by how many lines" {
  var night = new_night(two_standbys())
  for text in [match_with("word ".repeat(9)), match_with("word"), match_with("word")] {
    night.write(2, text)
  }

  night.write(2, match_with("word").replace("match 4", ""))
  expect night.desk.places[2].story?.lines.last() == "  word"
  expect night.take_news() == [
    "match is in",
    "match is cut by 2 lines",
    "match is corrected",
    "match is cut by 1 line",
    "match is corrected",
  ]
}

test "copy that can't be cut to fit is too long by its uncut length" {
  var night = new_night(two_standbys())
  night.write(2, match_with("One.\n\nTwo."))
  expect night.take_news() == ["match: the copy is 2 lines too long"]
}

test "a correction that changes only what's cut is never too late, and needs no plate" {
  var night = finished_night()
  time = each(59s, 66s)
  night.write(2, match_with("One."), time)
  night.write(2, match_with("Two."), time)
  expect night.latest[2].setback() is none and night.release() is not none
  expect night.desk.places[2].cuts().map(cut => cut.text) == ["Two."]
}

test "a story is taken back if it can be cut to fit" {
  var night = night_short_of_a_standby()
  night.write(1, copy_of("flood", 7).replace("ENDS", "TRIM\nMore.\nENDS"), 41s)
  expect night.take_back(at(41s))
    and night.take_news() == [
      "flood: the copy came too late",
      "flood is taken back, so clock is free for another late story",
      "flood is cut by 1 line",
    ]
}

test "a correction can't count on a machine whose last plate has failed" {
  var night = finished_night()
  night.write(2, copy_of("match", 3), 10s)
  has_failed = each(true, false)
  if has_failed { expect make_next(edit night, 10s, :spoiled("jammed")) }
  _ = night.work(10s)

  // This needs two plates, and each machine has time for one.
  night.write(1, copy_of("flood", 5), 45s)
  expect night.latest[1].setback() == if has_failed { Setback.no_time_for_correction } else { none }
}

test "corrections on different pages of a plate can be withdrawn together" {
  var night = finished_night()
  night.write(1, copy_of("flood", 5), 10s)
  night.write(2, copy_of("match", 3), 10s)
  _ = night.work(10s)
  night.write(1, copy_of("flood", 4), 55s)
  expect night.work(55s) == ["flood: the copy came too late, so the earlier version stands"]
  night.write(2, copy_of("match", 4), 56s)
  expect night.work(56s) == ["flood is corrected", "match is corrected"]
  expect night.release() is some(released) and released.mounted.all(each => each.number == 1)
}

// These tests, and those in scenes/, run the real main on a simulated computer.
import exec { Script }
import json
import server/scenarios {
  CommandResult, HostProcess, becomes_true, read_file, run_command, set_disk_fault, start_command,
  wait, write_file,
}
import ./samples { copy_of, plan_json }

with scenarios

// A story's or a standby's file.
pub data Article { name: Text, text: Text }

// What's in the newsroom when a test begins.
pub data Paper {
  plan: Text,
  standbys: List<Article> = [],
  filed: List<Article> = [],
  machine_time: Duration = 0s,  // how long the machines really take over a plate
}

pub fn in_newsroom(paper: Paper, scene: fn()) {
  articles = paper.standbys.map(each => ("news/standby/{each.name}.txt", each.text))
    + paper.filed.map(each => ("news/copy/{each.name}.txt", each.text))
  var files: List<(Str, [u8])> = [("news/plan.json", paper.plan)]
  for (path, text) in articles { files.push((path, text)) }
  machines_take(paper.machine_time)
  scenarios.run(main, autostart: false, files: files, scene)
}

fn article_of(name: Str, lines: Int) -> Article { Article { name, text: copy_of(name, lines) } }

// Each of these sets to two lines.
pub const otters = Article {
  name: "otters",
  text: "Otters return\n\nA pair was seen at the mill.\n\nENDS\n",
}

pub const clock = Article {
  name: "clock",
  text: "Clock mended\n\nIt strikes the hours again.\n\nENDS\n",
}

pub const flood = Article {
  name: "flood",
  text: "Flood warning\n\nThe river peaks tonight.\n\nENDS\n",
}

// The plan allows 10 s for each of its three plates. With the usual press time of 65 s, they're due
// at 60 s.
pub const sample = Paper {
  plan: plan_json,
  standbys: [article_of("otters", 6), article_of("clock", 3)],
  machine_time: 9s,
}

// Returns a plan that allows a second for each plate. `fields` are the rest of it.
pub fn plan_with(fields: Str) -> Text {
  "\{\"title\": \"The Courier\", \"width\": 40, \"plate_seconds\": 1, {fields}}"
}

pub data Pace { plate_seconds: Int, spare_seconds: Int }

// Each page is a plate, and is given as its stories' names, as in "fire vote". Each story has four
// lines, and every standby fits.
pub fn paper_of_pages(pace: Pace, pages: [Text], standbys: [Text]) -> Paper {
  var slots = List<Text>()
  for at, names in pages {
    for name in names.words() {
      slots.push("\{\"story\": \"{name}\", \"spaces\": [\{\"page\": {at + 1}, \"lines\": 4}]}")
    }
  }

  plan = """
    \{
      "title": "The Courier", "width": 40, "plate_seconds": {pace.plate_seconds},
      "spare_seconds": {pace.spare_seconds}, "standbys": {json.encode(copy standbys)},
      "plates": {List.filled_by(pages.size, at => [at + 1])}, "stories": [{slots.join(", ")}]
    }
    """

  Paper { plan, standbys: standbys.map(name => article_of(name, 2)) }
}

pub fn Paper.with_plan_changed(self, from: Str, to: Str) -> Paper {
  Paper { ..self, plan: @plan.replace(from, to) }
}

fn command_line(press: Str, machine: Str) -> Text {
  "news --press {press} --machine {machine} --out out"
}

pub fn start_night(press: Str = "65s") -> HostProcess {
  start_command(command_line(press, "platesetter"))
}

pub fn run_night(press: Str = "65s", machine: Str = "platesetter") -> CommandResult {
  run_command(command_line(press, machine))
}

pub fn wait_until_told(process: HostProcess, news: Str, limit: Duration = 10s) {
  expect becomes_true(limit, () => process.stderr().contains(news))
}

pub fn machines_take(time: Duration) {
  Exec.register("platesetter", Script { steps: [:sleep(time)] })
}

pub fn file(names: [Str]) {
  for name in names { write_file("news/copy/{name}.txt", copy_of(name, 4)) }
}

pub fn contents(path: Str) -> Text { read_file(path) else panic("the file is missing") }
fn pages_in(path: Str) -> List<Text> { contents(path).split('\u{c}').map(page => "{page}") }

test "with all the copy in, both machines work at once and nothing is wasted" {
  in_newsroom(sample, () => {
    file(["budget", "flood", "match"])
    process = start_night()
    expect process.wait_for_exit(20s) == 0
    expect process.stdout() == contents("out/report.txt")
    expect process.stdout()
      .ends_with("held over: none\n\nChanges left out: none\n\nPlates wasted: none\n")
    expect Exec.calls.filter(call => call[0] == "platesetter").map(call => call[1]).sorted()
      == ["1", "1", "2"]

    pages = pages_in("out/edition.txt")
    expect pages.size == 6
    expect contents("out/plates/plate-1-try-1.txt") == "{pages[0]}\u{c}{pages[3]}"
  })
}

// The last plate is then made at 18.2 s, between two regular looks at the copy.
pub fn start_with_slower_machines() -> HostProcess {
  machines_take(9.1s)
  file(["budget", "flood", "match"])
  start_night()
}

test "a signal that cuts short the last look at the copy stops the release" {
  in_newsroom(sample, () => {
    process = start_with_slower_machines()
    wait(18.19s)
    write_file("news/copy/match.txt", copy_of("match", 3))
    set_disk_fault(:stalled("news/copy/budget.txt"))
    wait(1s)
    process.signal(:term)
    wait(1s)
    set_disk_fault(:ok)
    expect process.wait_for_exit(3s) == 143
    expect process.stdout().starts_with("The Courier is NOT released: the run was interrupted.")
    expect read_file("out/edition.txt") is none
  })
}

test "a last plate that's made in time counts, though the copy was being read at press time" {
  in_newsroom(sample, () => {
    file(["budget", "flood", "match"])
    process = start_night("18.3s")
    wait(17.6s)
    set_disk_fault(:stalled("news/copy/budget.txt"))
    wait(0.9s)
    set_disk_fault(:ok)
    expect process.wait_for_exit(1s) == 0
    expect process.stdout().ends_with("Plates wasted: none\n")
  })
}

// The last plate is made at 18 s. The first look at the copy after `from` takes a second.
fn start_with_slow_look(from: Duration, press: Duration) -> HostProcess {
  file(["budget", "flood", "match"])
  process = start_night("{press.ms()}ms")
  wait(from)
  set_disk_fault(:stalled("news/copy/budget.txt"))
  process
}

test "wherever the looks at the copy fall, plates that are made by press time are released" {
  in_newsroom(sample, () => {
    process = start_with_slow_look(15.1s + 250ms * each(0..12), each(18.1s, 18.5s, 19s))
    expect process.wait_for_exit(6s) == 0
  })
}

test "wherever the looks at the copy fall, a plate that's made before a signal isn't wasted" {
  in_newsroom(sample, () => {
    from = 17.1s + 150ms * each(0..5)
    process = start_with_slow_look(from, 65s)
    wait(18.1s - from)
    process.signal(:term)
    expect process.wait_for_exit(1s) == 143
    expect process.stdout().contains("Plates still to make: none")
    expect process.stdout().ends_with("Plates wasted: none\n")
  })
}

test "press time waits for one more look at the copy at most, and no plate is started after it" {
  in_newsroom(sample, () => {
    process = start_with_slow_look(6.1s + 250ms * each(0..10), each(8.5s, 9s))
    expect process.wait_for_exit(5s) == 1
    expect process.stderr().count(" starts ") == 2
  })
}

test "a plate that's made just after press time is too late" {
  in_newsroom(sample, () => {
    file(["budget", "flood", "match"])
    expect run_night("17.9s").exit_code == 1
  })
}

test "a signal stops the machines, and the report says what was left" {
  in_newsroom(sample, () => {
    file(["budget", "flood", "match"])
    process = start_night()
    wait(12s)
    process.signal(:term)
    expect process.wait_for_exit(3s) == 143
    expect Exec.signals.first() == :term  // The machine has a chance to clean up.
    expect process.stdout().starts_with("The Courier is NOT released: the run was interrupted.")
    expect process.stdout().ends_with("plate-3-try-1: it was stopped at the end of the night\n")
    expect process.stdout() == contents("out/report.txt") and read_file("out/edition.txt") is none
  })
}

test "whatever fails, a released edition is the one on the plates that the report names" {
  set_time_limit(120s)
  in_newsroom(sample, () => {
    file(["budget", "flood"])
    result = simulate(() => run_night("30s"))
    if result.exit_code == 0 { expect result.stdout.starts_with("The Courier is released.") }
    if not result.stdout.starts_with("The Courier is released.") { return }

    var printed = List<Text>()
    for line in result.stdout.lines()[3..6] {
      printed.extend(pages_in("out/plates/{line.trim().cut(':').0}.txt"))
    }

    expect printed.size == 6
    if read_file("out/edition.txt") is none {
      expect result.exit_code != 0
    } else {
      expect printed.sorted() == pages_in("out/edition.txt")
    }
  })
}

const one_story_plan = """
  \{
    "title": "The Courier", "width": 40, "plate_seconds": 1, "spare_seconds": 1, "plates": [[1, 2]],
    "stories": [\{"story": "flood", "spaces": [\{"page": 1, "lines": 3}]}], "standbys": ["otters"]
  }
  """

pub const one_story = Paper { plan: one_story_plan, standbys: [otters], filed: [flood] }

pub const one_story_report = """
  The Courier is released.

  Plates for the press:
    plate-1-try-1: pages 1, 2

  The edition as printed:
    flood: page 1

  Stories held over: none

  Changes left out: none

  Plates wasted: none

  """

pub fn write_copy(name: Str, paragraphs: [Str]) {
  write_file("news/copy/{name}.txt", paragraphs.join("\n\n") + "\n\nENDS\n")
}

pub const legends = "Cup heroes of 1974\n\nNine of the team still meet.\n\nThey drink at the Crown."

// The otters have 4 lines, the legends 3 and the clock 2.
pub const three_standbys: List<Article> = [
  article_of("otters", 4),
  Article { name: "legends", text: "{legends}\n\nENDS\n" },
  clock,
]

// Has either machine take this long over a try at a plate, and then exit with this code.
pub fn on_try(plate: Int, number: Int, time: Duration, code: Int = 0) {
  Exec.register("platesetter", Script { steps: [:sleep(time)], code }, [
    "./out/plates/plate-{plate}-try-{number}.txt",
  ])
}

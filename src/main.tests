// What the tests in scenes/ share. They run the real main on a simulated computer, and each begins
// with `in_newsroom`.
import exec { Script }
import json
import server/scenarios {
  CommandResult, HostProcess, becomes_true, read_file, run_command, start_command, write_file,
}
import ./samples { copy_of, plan_json }

with scenarios

// A story's or a standby's file.
pub data Article { name: Text, text: Text }

// What's in the newsroom when a test begins.
pub data Paper {
  plan: Text,
  standbys: List<Article> = [],
  filed: List<Article> = [],
  machine_time: Duration = 0s,  // how long the machines really take over a plate
}

pub fn in_newsroom(paper: Paper, scene: fn()) {
  articles = paper.standbys.map(each => ("news/standby/{each.name}.txt", each.text))
    + paper.filed.map(each => ("news/copy/{each.name}.txt", each.text))
  var files: List<(Str, [u8])> = [("news/plan.json", paper.plan)]
  for (path, text) in articles { files.push((path, text)) }
  machines_take(paper.machine_time)
  scenarios.run(main, autostart: false, files: files, scene)
}

fn article_of(name: Str, lines: Int) -> Article { Article { name, text: copy_of(name, lines) } }

// Each of these sets to two lines.
pub const otters = Article {
  name: "otters",
  text: "Otters return\n\nA pair was seen at the mill.\n\nENDS\n",
}

pub const clock = Article {
  name: "clock",
  text: "Clock mended\n\nIt strikes the hours again.\n\nENDS\n",
}

pub const flood = Article {
  name: "flood",
  text: "Flood warning\n\nThe river peaks tonight.\n\nENDS\n",
}

pub const legends = "Cup heroes of 1974\n\nNine of the team still meet.\n\nThey drink at the Crown."

// The otters have 4 lines, the legends 3 and the clock 2.
pub const three_standbys: List<Article> = [
  article_of("otters", 4),
  Article { name: "legends", text: "{legends}\n\nENDS\n" },
  clock,
]

// The plan allows 10 s for each of its three plates. With the usual press time of 65 s, they're due
// at 60 s.
pub const sample = Paper {
  plan: plan_json,
  standbys: [article_of("otters", 6), article_of("clock", 3)],
  machine_time: 9s,
}

const one_story_plan = """
  \{
    "title": "The Courier", "width": 40, "plate_seconds": 1, "spare_seconds": 1, "plates": [[1, 2]],
    "stories": [\{"story": "flood", "spaces": [\{"page": 1, "lines": 3}]}], "standbys": ["otters"]
  }
  """

pub const one_story = Paper { plan: one_story_plan, standbys: [otters], filed: [flood] }

pub const one_story_report = """
  The Courier is released.

  Plates for the press:
    plate-1-try-1: pages 1, 2

  The edition as printed:
    flood: page 1

  Stories held over: none

  Changes left out: none

  Plates wasted: none

  """

// Returns a plan that allows a second for each plate. `fields` are the rest of it.
pub fn plan_with(fields: Str) -> Text {
  "\{\"title\": \"The Courier\", \"width\": 40, \"plate_seconds\": 1, {fields}}"
}

pub data Pace { plate_seconds: Int, spare_seconds: Int }

// Each page is a plate, and is given as its stories' names, as in "fire vote". Each story has four
// lines, and every standby fits.
pub fn paper_of_pages(pace: Pace, pages: [Text], standbys: [Text]) -> Paper {
  var slots = List<Text>()
  for at, names in pages {
    for name in names.words() {
      slots.push("\{\"story\": \"{name}\", \"spaces\": [\{\"page\": {at + 1}, \"lines\": 4}]}")
    }
  }

  plan = """
    \{
      "title": "The Courier", "width": 40, "plate_seconds": {pace.plate_seconds},
      "spare_seconds": {pace.spare_seconds}, "standbys": {json.encode(copy standbys)},
      "plates": {List.filled_by(pages.size, at => [at + 1])}, "stories": [{slots.join(", ")}]
    }
    """

  Paper { plan, standbys: standbys.map(name => article_of(name, 2)) }
}

pub fn Paper.with_plan_changed(self, from: Str, to: Str) -> Paper {
  Paper { ..self, plan: @plan.replace(from, to) }
}

fn command_line(press: Str, machine: Str) -> Text {
  "news --press {press} --machine {machine} --out out"
}

pub fn start_night(press: Str = "65s") -> HostProcess {
  start_command(command_line(press, "platesetter"))
}

pub fn run_night(press: Str = "65s", machine: Str = "platesetter") -> CommandResult {
  run_command(command_line(press, machine))
}

pub fn wait_until_told(process: HostProcess, news: Str, limit: Duration = 10s) {
  expect becomes_true(limit, () => process.stderr().contains(news))
}

pub fn machines_take(time: Duration) {
  Exec.register("platesetter", Script { steps: [:sleep(time)] })
}

// Has either machine take this long over a try at a plate, and then exit with this code.
pub fn on_try(plate: Int, number: Int, time: Duration, code: Int = 0) {
  Exec.register("platesetter", Script { steps: [:sleep(time)], code }, [
    "./out/plates/plate-{plate}-try-{number}.txt",
  ])
}

// The last plate is then made at 18.2 s, between two regular looks at the copy.
pub fn start_with_slower_machines() -> HostProcess {
  machines_take(9.1s)
  file(["budget", "flood", "match"])
  start_night()
}

// Files four lines of copy for each of these stories.
pub fn file(names: [Str]) {
  for name in names { write_file("news/copy/{name}.txt", copy_of(name, 4)) }
}

pub fn write_copy(name: Str, paragraphs: [Str]) {
  write_file("news/copy/{name}.txt", paragraphs.join("\n\n") + "\n\nENDS\n")
}

pub fn contents(path: Str) -> Text { read_file(path) else panic("the file is missing") }

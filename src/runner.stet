// The event loop. It watches the copy, the clock and both machines at once, until the night ends.
import children { Children }
import cli
import exec
import io
import tasks
import time
import ./copy_tray { CopyTray, Request, Tray }
import ./newsroom { Newsroom, NotReady }
import ./night { Night }
import ./pages
import ./plate_room { Attempt, MachineId, Outcome, machine_number }
import ./progress { Progress }
import ./report { Ending }
import ./schedule

const poll_interval = schedule.look_ahead / 2

// When the night is over, the machines get this long to say what they've already made.
const last_call = 10ms

// How long a machine's program has to clean up, between SIGTERM and SIGKILL.
pub const grace = 2s

pub data Setup { newsroom: Newsroom, machine: cli.Setting, plates_folder: Path }

// Looks for the machines' program as `send` will, and doesn't run it.
pub fn Setup.check_machine(self) {
  exec.check_exists("{@machine.setting()}") catch cause {
    fail NotReady { reason: "--machine must be a program that can be run: {cause}" }
  }
}

type Runner { setup: Setup, machines: Children<MachineId>, last_warning: Text = "" }

pub fn run(edit night: Night, setup: Setup, edit progress: Progress) -> Ending {
  // An ordinary print blocks the whole program while nobody reads it.
  claim never uses Log except [Progress.add]
  claim never uses Stdout

  // There's no other way for copy to get into the tray, out of it, or onto the desk.
  claim never uses Tray.answer except [fetch]
  claim never uses Tray.ask except [copy_tray.look]
  claim never uses Tray.take_answers except [copy_tray.look]
  claim never uses Night.receive except [read_copy]

  var runner = Runner { setup, machines: Children<MachineId>.new(0) }
  ending = with Tray = CopyTray.new() {
    tasks.cancel_when(
      () => runner.work(edit night, edit progress),
      () => copy_tray.serve(request => fetch(request, setup.newsroom)),
    )
  }

  runner.machines.stop_all()
  ending
}

fn fetch(request: Request, newsroom: Newsroom) {
  // A request is only answered with what's just been read from its own story's file.
  claim before Tray.answer(answered, filing) {
    answered == request
      and last Newsroom.read_copy(_, name) returned some(found)
      and name == request.story
      and found == filing
  }

  copy_tray.fulfill(request, () => newsroom.read_copy(request.story))
}

fn Runner.work(edit self, edit night: Night, edit progress: Progress) -> Ending {
  // A plate is only recorded as made when its own machine has just exited with 0.
  claim before Night.finish(_, machine, outcome) {
    last Children<MachineId>.next(_) returned some(:exited(exited, run))
      and exited == machine
      and (outcome is :made) == (run.status is :exited(0))
  }

  claim if result is :released(released) {
    last Night.release(_) returned some(found) and found == released
  }

  // Nothing is released, taken back or replaced without a look at all of the copy since the last
  // wait, and since the last plate was chosen and sent.
  claim before Night.release(_) { has_just_read_copy() }
  claim before Night.take_back(_, _) { has_just_read_copy() }
  claim before Night.next_plate(_, _) { has_just_read_copy() }

  var is_past_press = false
  while read_copy(edit night) {
    tell_news(edit night, edit progress)
    if night.release() is some(released) { return :released(released) }
    if is_past_press { return :out_of_time }
    var is_any_back = false
    while night.take_back(Clock.now()) { is_any_back = true }

    // A plate that now has to be made again can carry its waiting corrections too.
    if is_any_back { night.take_corrections(Clock.now()) }
    night.recall_machine(Clock.now())

    // Sending a plate takes time, so the copy is read again before the other machine gets one.
    has_more_to_do =
      @start_plate(edit night, edit progress) and night.room.free_machine(Clock.now()) is not none
    tell_news(edit night, edit progress)
    pause = min(poll_interval, max(night.press_time - Clock.now(), last_call))
    @hear_from_machines(edit night, if has_more_to_do { 0s } else { pause })

    // The clock is read here, since a plate may be made while the copy is being read.
    is_past_press = Clock.now() >= night.press_time
  }

  tasks.uncanceled(forever, () => @hear_from_machines(edit night, last_call))
  :interrupted
}

// Records the plates that have come out, and waits this long for one if none has.
fn Runner.hear_from_machines(edit self, edit night: Night, pause: Duration) {
  tasks.limit_waits(pause, () => @machines.wait())
  while @machines.next() is some(event) {
    if event is :exited(machine, result) { night.finish(machine, outcome_of(result.status)) }
  }
}

spec fn has_just_read_copy() -> Bool {
  last read_copy returned true
    and read_copy.calls.size == Children<MachineId>.wait.calls.size + 1
    and read_copy.calls.size == Night.next_plate.calls.size + 1
}

// Returns false if the night has been canceled, and then some of the copy may not have been read.
fn read_copy(edit night: Night) -> Bool {
  // Each story is taken in, in turn, just as this look found its own file.
  claim if result { Night.receive.calls.size == (old night).plan.stories.size }
  claim before Night.receive(_, at, filing) {
    at == Night.receive.calls.size
      and last copy_tray.look(_) returned answers
      and if answers.get((old night).plan.stories[at].story) is some(found) {
        filing == found
      } else {
        filing is :unreadable(_)
      }
  }

  // The corrections are then judged, even if the look was cut short.
  claim after Night.receive(_, _, _) returned _ { Night.take_corrections called }

  claim before copy_tray.look(asked) { asked == (old night).plan.stories.map(slot => slot.story) }

  names = night.plan.stories.map(slot => slot.story)
  answers = copy_tray.look(names)
  var is_whole = true
  for at, name in names {
    if answers.get(name) is some(filing) {
      night.receive(at, filing)
    } else if tasks.is_canceled() {
      is_whole = false  // A canceled read says nothing about the copy.
      break
    } else {
      night.receive(at, :unreadable("its file isn't answering"))
    }
  }

  night.take_corrections(Clock.now())
  is_whole and not tasks.is_canceled()
}

// Returns true if a plate was started.
fn Runner.start_plate(edit self, edit night: Night, edit progress: Progress) -> Bool {
  // Just the plates that are sent are recorded, each with the pages that were sent.
  claim before Night.start(_, attempt, _) {
    last Runner.send(_, sent, _) returned _ and sent == attempt
  }

  claim after Runner.send(_, sent, _) returned _ { Night.start(attempt: sent) called }

  attempt = night.next_plate(Clock.now()) else return false
  @send(attempt, night) catch e {
    // The next round tries again, since the editor may be able to mend this in time.
    warning = "can't write {attempt.name()}: {e.reason}"
    if warning != @last_warning { tell(warning, night, edit progress) }
    @last_warning = warning
    return false
  }

  night.start(attempt, Clock.now())
  true
}

// Each try has a file of its own, so no file changes while a machine is reading it.
fn Runner.send(edit self, attempt: Attempt, night: Night) {
  // A machine is only started once its plate's pages are saved, and only if this then succeeds.
  claim before exec.start(_, _) {
    last io.save(_, text, _) returned _ and text == pages.render(attempt.pages, night.plan).bytes
  }

  claim exec.start.calls.size == if succeeds { 1 } else { 0 }
  claim before Children<MachineId>.add(_, machine, _, _, _) { machine == attempt.machine }

  file: Path = "{@setup.plates_folder}/{attempt.name()}.txt"
  io.save(file, pages.render(attempt.pages, night.plan))

  options = exec.Start {
    output: :file("{@setup.plates_folder}/{attempt.name()}.log", :append),
    error: :same_as_output,
    group: :tree(0s),  // Stopping the program also stops whatever it started.
    overrides: exec.any_environment(),
  }

  program = @setup.machine.setting()
  number = machine_number(attempt.machine)
  started = exec.start("{program} {number} {exec.any_argument(file)}", options)

  // A plate that's a little slow is still worth having.
  time_limit = night.plan.plate_time() * 2
  if not @machines.add(attempt.machine, started, time_limit, exec.StopOptions { grace }) {
    panic("a plate is only given to a free machine")
  }
}

fn outcome_of(status: exec.ExitStatus) -> Outcome {
  claim (result is :made) == (status is :exited(0))

  // A plate is only left off the list of wasted ones if its machine never ran.
  claim if result is :not_started(_) { status is :not_runnable | :failed(_) }

  match status {
    :exited(0) => :made
    :exited(code) => :spoiled("it exited with {code}")
    :killed(signal) => :spoiled("it was killed by signal {signal}")
    :timed_out => :spoiled("it took too long")
    :needs_terminal => :spoiled("it needed the terminal")
    :too_large | :canceled => :spoiled("it was stopped")
    :not_runnable => :not_started("its program can't be run")
    // After these, the program may have run anyway.
    :failed(cause) if cause is :busy | :canceled | :other => :spoiled("{cause}")
    :failed(cause) => :not_started("its program can't be started: {cause}")
  }
}

fn tell_news(edit night: Night, edit progress: Progress) {
  progress.write_ready()  // Earlier lines may be waiting, even if there's no news.
  for line in night.take_news() { tell(line, night, edit progress) }
}

fn tell(line: Str, night: Night, edit progress: Progress) {
  left = Duration.from_seconds(max(night.press_time - Clock.now(), 0s).seconds())
  progress.add("[{time.format_duration(left)} to press] {line}")
}

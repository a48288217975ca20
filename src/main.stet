// close-edition NEWSROOM --press TIME --machine PROGRAM --out FOLDER
import cli
import io
import sockets
import tasks
import time
import ./newsroom { Newsroom, NotReady }
import ./night { Night }
import ./pages
import ./progress { Progress }
import ./report { Ending }
import ./runner

const program_name = "close-edition"

// Gets a newspaper's pages onto printing plates by press time.
data Options {
  newsroom: cli.File,    // the folder with plan.json, copy/ and standby/
  press: Text,           // press time, as 2027-01-08T23:30:00+01:00, or from now, as 90m
  machine: cli.Setting,  // makes a plate, given a machine's number and a plate file
  out: cli.File,         // a new or empty folder for the plate files, the edition and the report
}

Options is cli.Cli {
  newsroom as "NEWSROOM"
  press as "--press TIME"
  machine as "--machine PROGRAM"
  out as "--out FOLDER"
}

table Exit     | code: u8 {
  released     | 0
  not_released | 1
  not_ready    | 2
  output_lost  | 3
}

fn press_time(text: Str, now: Moment) -> Moment {
  moment = time.parse(text)
    else time.parse_duration(text).map(left => now + left)
    else fail NotReady { reason: "--press must be like 2027-01-08T23:30:00+01:00 or 90m" }

  if moment <= now { fail NotReady { reason: "press time has passed" } }
  moment
}

// Making plates/ claims the folder, so two nights' plates can't be mixed up.
fn claim_folder(out: Path) {
  taken = NotReady { reason: "--out must be a new or empty folder" }
  io.make_folders(out)
  _lock = io.lock("{out}/", 0s) catch io.Error { reason: :busy, .. } { fail taken }
  if not io.list_names(out).is_empty() { fail taken }
  io.make_folders("{out}/plates")
}

fn begin(setup: runner.Setup, press: Str, out: Path) -> Night {
  moment = press_time(press, Clock.now())
  plan = setup.newsroom.read_plan()
  standbys = setup.newsroom.read_standbys(plan)
  setup.check_machine()
  claim_folder(out) catch io.Error(e) { fail NotReady { reason: e.unquoted() } }
  Night.new(plan, standbys, moment)
}

// The plates are made whatever happens here, so each output is tried even if another is lost.
fn publish(night: Night, ending: Ending, out: Path, edit progress: Progress) -> Exit {
  claim if result is :released { ending is :released(_) and io.save never failed }
  claim if result is :not_released { ending is not :released(_) and io.save never failed }

  // No message that's left unread can keep the report from being saved.
  claim never uses Log except [Progress.add]
  claim before io.write_stdout(_) { io.save(data: report.report(night, ending).bytes) called }

  // Apart from the report, all that's saved is a released edition.
  claim before io.save(_, text, _) {
    (ending is :released(released) and text == pages.render(released.edition, night.plan).bytes)
      or text == report.report(night, ending).bytes
  }

  var exit: Exit = if ending is :released(_) { :released } else { :not_released }
  if ending is :released(released) {
    io.save("{out}/edition.txt", pages.render(released.edition, night.plan)) catch e {
      exit = lost(e, edit progress)
    }
  }

  text = report.report(night, ending)
  io.save("{out}/report.txt", text) catch e { exit = lost(e, edit progress) }

  // The progress comes first, since both may go to one terminal. After a signal, time is short.
  time_limit = if ending is :interrupted { 1s } else { forever }
  tasks.limit_waits(time_limit, () => progress.finish())
  io.write_stdout(text) catch e {
    exit = lost(e, edit progress)
    tasks.limit_waits(time_limit, () => progress.finish())
  }

  exit
}

fn lost(cause: io.Error, edit progress: Progress) -> Exit {
  progress.add("{program_name}: output was lost: {cause.unquoted()}")
  :output_lost
}

fn main() -> u8 {
  options = cli.read<Options>(program_name) catch e { return cli.report(e) }
  newsroom = Newsroom.new(options.newsroom.path())
  out = options.out.path()
  setup = runner.Setup { newsroom, machine: options.machine, plates_folder: "{out}/plates" }
  var night = begin(setup, options.press, out) catch e {
    io.print_error("{program_name}: {e.reason}")
    return Exit.not_ready.code
  }

  // A signal cancels the night, which then has to stop the machines and write its report.
  (exit, received) = sockets.until_signal([:int, :term, :hup], runner.grace + 5s, () => {
    var progress = Progress.open()
    ending = runner.run(edit night, setup, edit progress)
    tasks.uncanceled(forever, () => publish(night, ending, out, edit progress))
  })

  if received is some(signal) { Signals.exit_with_signal(signal) }
  exit.code
}

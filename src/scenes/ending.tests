// How a night ends: in a release, at press time, or by a signal.
import exec
import server/scenarios { HostProcess, read_file, set_disk_fault, wait, write_file }
import ../main {
  contents, file, in_newsroom, run_night, sample, start_night, start_with_slower_machines,
}
import ../samples { copy_of }

with scenarios

fn pages_in(path: Str) -> List<Text> { contents(path).split('\u{c}').map(page => "{page}") }

test "with all the copy in, both machines work at once and nothing is wasted" {
  in_newsroom(sample, () => {
    file(["budget", "flood", "match"])
    process = start_night()
    expect process.wait_for_exit(20s) == 0
    expect process.stdout() == contents("out/report.txt")
    expect process.stdout()
      .ends_with("held over: none\n\nChanges left out: none\n\nPlates wasted: none\n")
    expect Exec.calls.filter(call => call[0] == "platesetter").map(call => call[1]).sorted()
      == ["1", "1", "2"]

    pages = pages_in("out/edition.txt")
    expect pages.size == 6
    expect contents("out/plates/plate-1-try-1.txt") == "{pages[0]}\u{c}{pages[3]}"
  })
}

test "whatever fails, a released edition is the one on the plates that the report names" {
  set_time_limit(120s)
  in_newsroom(sample, () => {
    file(["budget", "flood"])
    result = simulate(() => run_night("30s"))
    if result.exit_code == 0 { expect result.stdout.starts_with("The Courier is released.") }
    if not result.stdout.starts_with("The Courier is released.") { return }

    var printed = List<Text>()
    for line in result.stdout.lines()[3..6] {
      printed.extend(pages_in("out/plates/{line.trim().cut(':').0}.txt"))
    }

    expect printed.size == 6
    if read_file("out/edition.txt") is none {
      expect result.exit_code != 0
    } else {
      expect printed.sorted() == pages_in("out/edition.txt")
    }
  })
}

test "a last plate that's made in time counts, though the copy was being read at press time" {
  in_newsroom(sample, () => {
    file(["budget", "flood", "match"])
    process = start_night("18.3s")
    wait(17.6s)
    set_disk_fault(:stalled("news/copy/budget.txt"))
    wait(0.9s)
    set_disk_fault(:ok)
    expect process.wait_for_exit(1s) == 0
    expect process.stdout().ends_with("Plates wasted: none\n")
  })
}

// The last plate is made at 18 s. The first look at the copy after `from` takes a second.
fn start_with_slow_look(from: Duration, press: Duration) -> HostProcess {
  file(["budget", "flood", "match"])
  process = start_night("{press.ms()}ms")
  wait(from)
  set_disk_fault(:stalled("news/copy/budget.txt"))
  process
}

test "wherever the looks at the copy fall, plates that are made by press time are released" {
  in_newsroom(sample, () => {
    process = start_with_slow_look(15.1s + 250ms * each(0..12), each(18.1s, 18.5s, 19s))
    expect process.wait_for_exit(6s) == 0
  })
}

test "press time waits for one more look at the copy at most, and no plate is started after it" {
  in_newsroom(sample, () => {
    process = start_with_slow_look(6.1s + 250ms * each(0..10), each(8.5s, 9s))
    expect process.wait_for_exit(5s) == 1
    expect process.stderr().count(" starts ") == 2
  })
}

test "a plate that's made just after press time is too late" {
  in_newsroom(sample, () => {
    file(["budget", "flood", "match"])
    expect run_night("17.9s").exit_code == 1
  })
}

test "a signal stops the machines, and the report says what was left" {
  in_newsroom(sample, () => {
    file(["budget", "flood", "match"])
    process = start_night()
    wait(12s)
    process.signal(:term)
    expect process.wait_for_exit(3s) == 143
    expect Exec.signals.first() == :term  // The machine has a chance to clean up.
    expect process.stdout().starts_with("The Courier is NOT released: the run was interrupted.")
    expect process.stdout().ends_with("plate-3-try-1: it was stopped at the end of the night\n")
    expect process.stdout() == contents("out/report.txt") and read_file("out/edition.txt") is none
  })
}

test "a signal that cuts short the last look at the copy stops the release" {
  in_newsroom(sample, () => {
    process = start_with_slower_machines()
    wait(18.19s)
    write_file("news/copy/match.txt", copy_of("match", 3))
    set_disk_fault(:stalled("news/copy/budget.txt"))
    wait(1s)
    process.signal(:term)
    wait(1s)
    set_disk_fault(:ok)
    expect process.wait_for_exit(3s) == 143
    expect process.stdout().starts_with("The Courier is NOT released: the run was interrupted.")
    expect read_file("out/edition.txt") is none
  })
}

test "wherever the looks at the copy fall, a plate that's made before a signal isn't wasted" {
  in_newsroom(sample, () => {
    from = 17.1s + 150ms * each(0..5)
    process = start_with_slow_look(from, 65s)
    wait(18.1s - from)
    process.signal(:term)
    expect process.wait_for_exit(1s) == 143
    expect process.stdout().contains("Plates still to make: none")
    expect process.stdout().ends_with("Plates wasted: none\n")
  })
}

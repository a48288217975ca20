// Machines that fail, hang or can't be started, and plates that they refuse.
import exec { Script }
import server/scenarios { read_file, set_disk_fault, wait, write_file }
import ../main {
  Pace, file, in_newsroom, machines_take, on_try, one_story, one_story_report, paper_of_pages,
  run_night, sample, start_night, wait_until_told, write_copy,
}
import ../samples { copy_of }

with scenarios

test "a plate that's spoiled or stuck is made again" {
  in_newsroom(sample, () => {
    file(["budget", "flood", "match"])
    (script, reason) = each(
      (Script { code: 3 }, "it exited with 3"),
      (Script { steps: [:sleep(1h)], ignores_signals: true }, "it took too long"),
    )

    Exec.register("platesetter", script, ["./out/plates/plate-2-try-1.txt"])
    result = run_night()
    expect result.exit_code == 0 and result.stdout.contains("plate-2-try-2: pages 2, 3")
    expect result.stdout.ends_with("wasted:\n  plate-2-try-1: machine 2 spoiled it: {reason}\n")
  })
}

test "a slow plate is kept if it takes less than twice its time, and is then told to stop" {
  in_newsroom(sample, () => {
    file(["budget", "flood", "match"])
    time_taken = each(19.5s, 20.5s)
    on_try(2, 1, time_taken)
    result = run_night()
    expect result.exit_code == 0
    expect result.stdout.contains("plate-2-try-1: pages 2, 3") == (time_taken < 20s)
  })
}

test "a machine that fails at once gets no other plate until that one's time is up" {
  in_newsroom(sample, () => {
    file(["budget", "flood", "match"])
    Exec.register("platesetter", Script { code: 1 })
    process = start_night()
    wait(0.2s)
    expect process.stderr().count(" starts ") == 2  // Neither machine waits for the next look.
    wait(9.5s)
    expect process.stderr().count(" starts ") == 2
    wait(1s)
    expect process.stderr().count(" starts ") == 4
  })
}

test "machines that can't be started waste no plates, and nothing is released" {
  in_newsroom(sample, () => {
    Exec.only_scripts = true
    process = start_night()
    wait(1s)
    Exec.scripts = []  // The program is removed or broken after the night has begun.
    if each(true, false) { Exec.register("platesetter", Script { runnable: false }) }
    file(["budget", "flood", "match"])
    expect process.wait_for_exit(65s) == 1 and read_file("out/edition.txt") is none
    expect process.stdout().contains("Plates made: none")
    expect process.stdout().ends_with("Plates wasted: none\n")
  })
}

test "a plate file that can't be written is tried again" {
  in_newsroom(sample, () => {
    process = start_night()
    wait(1s)
    file(["budget", "flood", "match"])
    set_disk_fault(:full)
    wait(5s)
    set_disk_fault(:ok)
    expect process.wait_for_exit(20s) == 0 and process.stdout().ends_with("Plates wasted: none\n")
    expect process.stderr().count("can't write plate-1-try-1") == 1
  })
}

const four_standbys: List<Text> = ["clock", "otters", "legends", "recipe"]

// Machine 1 may finish a late plate before the next one's last safe moment, or only just after it.
test "once a machine has failed, late stories are replaced in time for the other alone" {
  pages: List<Text> = ["fire", "budget", "vote", "play", "derby", "final"]
  pace = Pace { plate_seconds: 1, spare_seconds: 0 }
  in_newsroom(paper_of_pages(pace, pages, four_standbys), () => {
    file(["fire", "budget"])
    machines_take(each(0.75s, 0.99s))
    Exec.register("platesetter", Script { code: 1 }, ["2"])
    on_try(1, 1, 0.3s)
    on_try(2, 2, 0.3s)
    process = start_night("7s")
    expect process.wait_for_exit(8s) == 0 and process.stdout() == """
      The Courier is released.

      Plates for the press:
        plate-1-try-1: page 1
        plate-2-try-2: page 2
        plate-3-try-1: page 3
        plate-4-try-1: page 4
        plate-5-try-1: page 5
        plate-6-try-1: page 6

      The edition as printed:
        fire: page 1
        budget: page 2
        recipe (standby for vote): page 3
        legends (standby for play): page 4
        otters (standby for derby): page 5
        clock (standby for final): page 6

      Stories held over:
        vote: there is no copy
        play: there is no copy
        derby: there is no copy
        final: there is no copy

      Changes left out: none

      Plates wasted:
        plate-2-try-1: machine 2 spoiled it: it exited with 1

      """
  })
}

test "a machine that has failed counts again once it has made a plate" {
  pages: List<Text> = ["fire", "budget", "vote", "play", "derby"]
  pace = Pace { plate_seconds: 2, spare_seconds: 0 }
  in_newsroom(paper_of_pages(pace, pages, four_standbys), () => {
    file(["fire", "budget"])
    on_try(1, 1, 3.3s)
    on_try(2, 1, 0s, code: 1)
    process = start_night("9s")
    wait(3.29s)
    file(["vote", "play", "derby"])
    expect process.wait_for_exit(6s) == 0 and process.stdout() == """
      The Courier is released.

      Plates for the press:
        plate-1-try-1: page 1
        plate-2-try-2: page 2
        plate-3-try-1: page 3
        plate-4-try-1: page 4
        plate-5-try-1: page 5

      The edition as printed:
        fire: page 1
        budget: page 2
        vote: page 3
        play: page 4
        derby: page 5

      Stories held over: none

      Changes left out: none

      Plates wasted:
        plate-2-try-1: machine 2 spoiled it: it exited with 1

      """
  })
}

test "with a machine out, late stories are replaced sooner, and the edition is still on time" {
  in_newsroom(sample, () => {
    file(["budget", "flood"])
    Exec.register("platesetter", Script { code: 1 }, ["2"])
    process = start_night("105s")
    wait(30s)
    write_file("news/copy/flood.txt", copy_of("flood", 3))
    write_file("news/copy/budget.txt", copy_of("budget", 3))
    expect process.wait_for_exit(70s) == 0
    expect process.stderr().contains("machine 2 is out for the night")
    expect process.stderr().contains("[25s to press] match is late, so clock takes its place")
  })
}

test "a machine that was put out comes back when the other fails too, and can save the edition" {
  in_newsroom(one_story, () => {
    Exec.register("platesetter", Script { code: 1 }, ["2"])
    for _ in 0..2 { Exec.register_once("platesetter", Script { code: 1 }, ["1"]) }
    result = run_night("7s")
    expect result.exit_code == 0 and result.stderr.count("machine 1 is back") == 1
    expect result.stdout == one_story_report
      .replace("try-1", "try-5")
      .replace(
        " wasted: none",
        """
           wasted:
            plate-1-try-1: machine 1 spoiled it: it exited with 1
            plate-1-try-2: machine 2 spoiled it: it exited with 1
            plate-1-try-3: machine 1 spoiled it: it exited with 1
            plate-1-try-4: machine 2 spoiled it: it exited with 1
          """,
      )
  })
}

// The machines refuse plate 1 until its story is corrected.
fn write_fire(is_corrected: Bool) {
  write_copy("fire", ["Mill fire", if is_corrected { "Two are hurt." } else { "Two are ###." }])
  for number in 1..=9 {
    on_try(1, number, 0s, code: if is_corrected { 0 } else { 1 })
  }
}

test "a plate that's been refused waits for those that haven't been tried" {
  pace = Pace { plate_seconds: 2, spare_seconds: 1 }
  in_newsroom(paper_of_pages(pace, ["fire", "budget", "vote"], []), () => {
    write_fire(is_corrected: false)
    file(["budget", "vote"])
    on_try(2, 1, 0.4s)
    on_try(3, 1, 0.7s)
    process = start_night("9s")
    wait_until_told(process, "starts plate-3-try-1")
    write_fire(is_corrected: true)
    expect process.wait_for_exit(9s) == 0 and process.stdout() == """
      The Courier is released.

      Plates for the press:
        plate-1-try-2: page 1
        plate-2-try-1: page 2
        plate-3-try-1: page 3

      The edition as printed:
        fire: page 1
        budget: page 2
        vote: page 3

      Stories held over: none

      Changes left out: none

      Plates wasted:
        plate-1-try-1: machine 1 spoiled it: it exited with 1

      """
  })
}

test "at the last safe moment, a plate that's been refused twice waits for a standby's" {
  pace = Pace { plate_seconds: 2, spare_seconds: 2 }
  in_newsroom(paper_of_pages(pace, ["fire", "final"], ["clock"]), () => {
    write_fire(is_corrected: false)
    on_try(1, 1, 0.4s, code: 1)
    on_try(2, 1, 1.7s)
    process = start_night("6s")
    wait_until_told(process, "starts plate-2-try-1")
    wait(1.1s)
    write_fire(is_corrected: true)
    expect process.wait_for_exit(6s) == 0 and process.stdout() == """
      The Courier is released.

      Plates for the press:
        plate-1-try-4: page 1
        plate-2-try-1: page 2

      The edition as printed:
        fire: page 1
        clock (standby for final): page 2

      Stories held over:
        final: there is no copy

      Changes left out: none

      Plates wasted:
        plate-1-try-1: machine 1 spoiled it: it exited with 1
        plate-1-try-2: machine 2 spoiled it: it exited with 1
        plate-1-try-3: machine 2 spoiled it: it exited with 1

      """
  })
}

test "a machine that a refused plate has put out comes back, if the other plates need it" {
  pages = List.filled_by(11, at => if at == 0 { "fire" } else { "late{at}" })
  standbys = List.filled_by(10, at => "standby{at}")
  pace = Pace { plate_seconds: 2, spare_seconds: 5 }
  in_newsroom(paper_of_pages(pace, pages, standbys), () => {
    machines_take(2s)
    write_fire(is_corrected: false)
    process = start_night("20s")
    wait_until_told(process, "machine 1 is out for the night")
    wait(13s)
    write_fire(is_corrected: true)
    expect process.wait_for_exit(6s) == 0
    expect process.stderr().contains("machine 1 is back, since machine 2 can't make every plate")
  })
}

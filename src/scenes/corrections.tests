// Corrections to stories that are in: when they have time, wait for it, or are withdrawn.
import io
import server/scenarios { wait, write_file }
import ../main {
  Pace, contents, file, in_newsroom, machines_take, on_try, one_story_report, paper_of_pages,
  sample, start_night, start_with_slower_machines, wait_until_told, write_copy,
}
import ../samples { copy_of }

with scenarios

test "a correction runs if there's time to remake its plate, and is reported if there isn't" {
  in_newsroom(sample, () => {
    file(["budget", "flood"])
    is_in_time = each(true, false)
    process = start_night()
    wait(if is_in_time { 39s } else { 51s })
    write_file("news/copy/flood.txt", copy_of("flood", 4).replace("flood 2", "flood two"))
    expect process.wait_for_exit(21s) == 0
    expect contents("out/edition.txt").contains("flood two") == is_in_time
    expect process.stdout().contains("left out:\n  flood: the copy came too late") != is_in_time
  })
}

test "a correction is too late even for an idle machine, if it couldn't finish in time" {
  in_newsroom(sample, () => {
    file(["budget", "flood"])
    process = start_night()
    wait(45s)
    file(["match"])
    wait(6s)
    write_file("news/copy/flood.txt", copy_of("flood", 3))
    expect process.wait_for_exit(4s) == 0
    expect process.stdout().contains("left out:\n  flood: the copy came too late")
  })
}

test "a correction that's saved while the last plate is finishing is printed" {
  in_newsroom(sample, () => {
    process = start_with_slower_machines()
    wait(18.19s)
    write_file("news/copy/match.txt", copy_of("match", 4).replace("match 4", "extra time"))
    expect process.wait_for_exit(10s) == 0
    expect contents("out/edition.txt").contains("extra time")
    expect process.stdout().ends_with("Plates wasted:\n  plate-3-try-1: page 6 changed\n")
  })
}

test "a correction that had no time at first runs once quick machines have made some" {
  in_newsroom(sample, () => {
    machines_take(2s)
    file(["budget", "flood", "match"])
    process = start_night("30s")
    wait(1s)
    write_file("news/copy/budget.txt", copy_of("budget", 3))
    write_file("news/copy/flood.txt", copy_of("flood", 4).replace("flood 2", "flood two"))
    expect process.wait_for_exit(10s) == 0
    expect process.stderr().count("flood: the copy came too late") == 1
    expect contents("out/edition.txt").contains("flood two")
    expect process.stdout().contains("Changes left out: none")
  })
}

test "a waiting correction goes in when time comes free, though its file is reopened or removed" {
  pages: List<Text> = ["fire", "budget", "vote", "clock"]
  pace = Pace { plate_seconds: 3, spare_seconds: 1 }
  in_newsroom(paper_of_pages(pace, pages, []), () => {
    file(["fire", "budget", "vote", "clock"])
    for plate in 1..=2 { on_try(plate, 1, 1.5s) }
    process = start_night("8s")
    wait_until_told(process, "starts plate-1-try-1")
    write_copy("fire", ["Mill fire", "Two are dead."])
    wait(0.9s)
    is_removed = each(false, true)
    if is_removed {
      io.remove("news/copy/fire.txt")
    } else {
      write_file("news/copy/fire.txt", "Mill fire\n\nTwo are dead.\n\nThe cause is")
    }

    expect process.wait_for_exit(8s) == 0 and process.stdout() == """
      The Courier is released.

      Plates for the press:
        plate-1-try-2: page 1
        plate-2-try-1: page 2
        plate-3-try-1: page 3
        plate-4-try-1: page 4

      The edition as printed:
        fire: page 1
        budget: page 2
        vote: page 3
        clock: page 4

      Stories held over: none

      Changes left out:
        fire: {if is_removed { "there is no copy" } else { "the copy doesn't end with ENDS" }}

      Plates wasted:
        plate-1-try-1: page 1 changed

      """

    expect contents("out/plates/plate-1-try-2.txt").contains("\n  Two are dead.\n\n")
  })
}

// Returns the report of a night whose only story ran as it was first filed.
fn left_out(why: Str) -> Text {
  one_story_report
    .replace("pages 1, 2", "page 1")
    .replace("flood", "fire")
    .replace("left out: none", "left out:\n  fire: {why}")
}

test "a waiting correction that never has time came too late, though its file is removed" {
  in_newsroom(paper_of_pages(Pace { plate_seconds: 2, spare_seconds: 5 }, ["fire"], []), () => {
    write_copy("fire", ["Mill fire", "Two are hurt."])
    machines_take(1.5s)
    process = start_night("5s")
    wait_until_told(process, "starts plate-1-try-1")
    write_copy("fire", ["Mill fire", "Two are dead."])
    wait(0.8s)
    io.remove("news/copy/fire.txt")
    expect process.wait_for_exit(5s) == 0 and process.stdout() == left_out("the copy came too late")
  })
}

test "a correction that's too long is left out, though there's time for it" {
  in_newsroom(paper_of_pages(Pace { plate_seconds: 1, spare_seconds: 1 }, ["fire"], []), () => {
    write_copy("fire", ["Mill fire", "Two are hurt."])
    machines_take(0.7s)
    process = start_night("8s")
    wait_until_told(process, "starts plate-1-try-1")
    write_file("news/copy/fire.txt", copy_of("fire", 5))
    expect process.wait_for_exit(8s) == 0
    expect process.stdout() == left_out("the copy is 1 line too long")
  })
}

fn write_fire_and_vote(fire: Str, vote: Str, gap: Duration = 0s) {
  write_copy("fire", ["Mill fire", "Two are {fire}."])
  wait(gap)
  write_copy("vote", ["Lane elected", "She won by {vote}."])
}

test "two corrections on one plate can both be withdrawn when there's no time for a plate" {
  pages: List<Text> = ["fire vote", "budget", "final"]
  pace = Pace { plate_seconds: 2, spare_seconds: 1 }
  in_newsroom(paper_of_pages(pace, pages, ["clock"]), () => {
    write_fire_and_vote("hurt", "9")
    file(["budget"])
    for plate in 1..=2 { on_try(plate, 1, 0.8s) }
    on_try(3, 1, 1.1s)
    process = start_night("8s")
    wait_until_told(process, "starts plate-1-try-1")
    write_fire_and_vote("dead", "90")
    wait_until_told(process, "starts plate-3-try-1")
    wait(0.3s)
    write_fire_and_vote("hurt", "9", gap: each(0s, 0.6s))
    expect process.wait_for_exit(4s) == 0 and process.stdout() == """
      The Courier is released.

      Plates for the press:
        plate-1-try-1: page 1
        plate-2-try-1: page 2
        plate-3-try-1: page 3

      The edition as printed:
        fire: page 1
        vote: page 1
        budget: page 2
        clock (standby for final): page 3

      Stories held over:
        final: there is no copy

      Changes left out: none

      Plates wasted:
        plate-1-try-2: page 1 changed

      """
  })
}

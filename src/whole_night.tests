// Plays whole nights on generated plans, with generated copy and machines. `play` checks each step
// against a plain model, and `check_edition` checks the plates and the report at the end.
import random
import ./legs
import ./whole_night/model { version_of }
import ./whole_night/player { play, sometimes_faulty }
import ./whole_night/report_checks { check_edition }
import ./whole_night/scripts {
  plate_time, random_script, script_short_of_standbys, script_with_dead_machine,
  script_with_refused_plate, script_with_withdrawals, with_names,
}

test "with good machines and enough standbys, the edition is right and on time" (seed: u64) {
  var rng = random.new(seed)
  script = random_script(edit rng, :enough_standbys)
  played = play(script, edit rng, :reliable)
  expect played.ending() is :released(_) and played.time <= script.deadline
  check_edition(played)

  // A story runs if it comes when both machines could finish what they're on, and then every plate.
  plenty_of_time = plate_time * (script.plan.plates.size.ceil_div(2) + 1)
  for delivery in script.deliveries {
    place = played.night.desk.places[delivery.story]
    if delivery.time + plenty_of_time <= script.deadline
        and version_of(script.plan, delivery).lines.size <= legs.room(place.slot.spaces) {
      expect not place.is_replaced()
    }
  }
}

test "with bad machines and few standbys, an edition that's released is right" (seed: u64) {
  var rng = random.new(seed)
  script = random_script(edit rng, if rng.below(2) == 0 { :enough_standbys } else { :few_standbys })
  check_edition(play(script, edit rng, :faulty))
}

test "a plate that keeps failing never keeps the others from being made" (seed: u64) {
  var rng = random.new(seed)
  script = script_with_refused_plate(edit rng)
  played = play(script, edit rng, :reliable)
  check_edition(played)

  for at, plate in script.plan.plates { expect played.is_made(plate) == (script.refused != at) }
}

test "a machine that's seen to be dead doesn't lose an edition that the other has time for" (
  seed: u64,
) {
  var rng = random.new(seed)
  script = script_with_dead_machine(edit rng)
  played = play(script, edit rng, :reliable)
  expect played.ending() is :released(_)
  check_edition(played)
}

test "a correction is only left out if there's no time for it, even along with others" (seed: u64) {
  var rng = random.new(seed)
  script = script_with_withdrawals(edit rng)
  check_edition(play(script, edit rng, sometimes_faulty(edit rng)))
}

test "when standbys run short, they go where they're needed, and the edition is right" (seed: u64) {
  var rng = random.new(seed)
  script = script_short_of_standbys(edit rng)
  check_edition(play(script, edit rng, sometimes_faulty(edit rng)))
}

test "whatever standbys are named, a stocked night is right, and keeps the same times" (seed: u64) {
  var rng = random.new(seed)
  plain = random_script(edit rng, :enough_standbys)
  script = with_names(edit rng, plain)
  var same_rng = copy rng
  played = play(script, edit rng, :reliable)
  expect played.ending() is :released(_) and played.time <= script.deadline
  check_edition(played)

  unnamed = play(plain, edit same_rng, :reliable)
  expect played.time == unnamed.time
  expect played.jobs.map(job => (job.attempt.name(), job.began))
    == unnamed.jobs.map(job => (job.attempt.name(), job.began))
  expect played.night.desk.places.map(place => place.is_replaced())
    == unnamed.night.desk.places.map(place => place.is_replaced())
}

test "when named standbys run short, an edition that's released is right" (seed: u64) {
  var rng = random.new(seed)
  plain = if rng.below(2) == 0 {
    script_short_of_standbys(edit rng)
  } else {
    random_script(edit rng, :few_standbys)
  }

  script = with_names(edit rng, plain)
  check_edition(play(script, edit rng, sometimes_faulty(edit rng)))
}

// Plays a script through a real Night, as the runner would, and checks each step against the model.
import random
import ../desk { Desk }
import ../night { Night }
import ../plate_room { Attempt, Outcome }
import ../samples { copy_of, found }
import ../stories { Story }
import ./model { Job, Play, may_change, version_wanted, with_any_of }
import ./scripts { Delivery, Script, plate_time, standbys_of, step }

// Reliable machines keep to their time. Faulty ones may take twice as long, and fail some plates.
pub type Machines = reliable | faulty

pub fn sometimes_faulty(edit rng: random.Rng) -> Machines {
  if rng.below(4) == 0 { :faulty } else { :reliable }
}

fn random_job(edit rng: random.Rng, attempt: Attempt, now: Duration, machines: Machines) -> Job {
  time = if rng.below(2) == 0 {
    plate_time
  } else {
    step * (1 + rng.below(if machines is :faulty { 16 } else { 8 }))
  }

  outcome: Outcome = match if machines is :faulty { rng.below(8) } else { 7 } {
    0 | 1 => :spoiled("jam")
    2 => :not_started("busy")
    else => :made
  }

  Job { attempt, began: now, ends: now + time, outcome }
}

// Asks for the next plate, and checks the answer against the model.
fn Play.next_plate(edit self) -> Attempt? {
  had_time = not @is_last_moment()
  unused = @night.desk.standbys.size
  ready = @ready_plates()
  all_keep_failing = ready.all(plate => @failures(plate) >= 2)
  is_waiting = @script.plan.plates.any(plate => may_change(plate, @night.desk))
  attempt = @night.next_plate(@now())

  // A story is only given up when it can't be waited for, and a plate can be started at once. Only
  // a plate that keeps failing waits for that one.
  has_given_up = @night.desk.standbys.size < unused
  if has_given_up {
    expect not had_time and attempt is not none and all_keep_failing
  }

  if attempt is some(started) {
    plate = @script.plan.plates[started.plate]
    expect @is_free(started.machine)
    expect not @is_in_hand(plate, @night.desk)
    if has_given_up {
      expect @failures(plate) == 0
    } else {
      expect ready.first() == plate
      expect not (@script.stock is :enough_standbys
        and is_waiting
        and all_keep_failing
        and not had_time)
    }
  } else if not ready.is_empty() or (@script.stock is :enough_standbys and not had_time) {
    expect not @is_free(0) and not @is_free(1)
  }

  attempt
}

// The corrections that went in at this look had time. Those that didn't have none, alone or with
// any of the others.
fn Play.check_corrections(self, before: Desk, saved: [Delivery]) {
  var uncorrected = copy @night.desk, left_out = List<(Size, Story)>()
  for at, place in @night.desk.places {
    if place.story?.name != place.slot.story { continue }
    wanted = version_wanted(@script, at, saved)
    if wanted is some(story) and place.story != story { left_out.push((at, story)) }
    if before.places[at].story is some(earlier) and place.story != earlier {
      expect place.story == wanted
      uncorrected.file(at, earlier)
    }
  }

  if uncorrected != @night.desk { expect @has_time_for(uncorrected, @night.desk) }

  for desk in with_any_of(@night.desk, left_out) { expect not @has_time_for(@night.desk, desk) }
}

// Reads each file, whether or not it has changed. These deliveries have been saved so far.
fn Play.look(edit self, saved: [Delivery]) {
  before = copy @night.desk
  for at, slot in @script.plan.stories {
    latest = saved.last_where(each => each.story == at) else continue
    @night.receive(at, found(copy_of(slot.story, latest.lines)))
  }

  @night.take_corrections(@now())
  @check_corrections(before, saved)
}

// There's a look at every step, and another before a file is saved over within one.
fn Play.take_in_copy(edit self) {
  saved = @script.deliveries.filter(each => each.time <= @time)
  for at, next in saved {
    if saved[..at].any(each => each.time == @time and each.story == next.story) {
      @look(saved[..at])
    }
  }

  @look(saved)
}

// Just the stories that the model takes back are taken back, in the same order.
fn Play.take_back(edit self) {
  while @with_one_taken_back() is some(expected) {
    expect @night.take_back(@now()) and @night.desk == expected
  }

  expect not @night.take_back(@now())
}

fn Play.start_plates(edit self, edit rng: random.Rng, machines: Machines) {
  while @next_plate() is some(attempt) {
    @night.start(attempt, @now())
    job = random_job(edit rng, attempt, @time, machines)
    is_refused = @script.refused == attempt.plate or @script.dead == attempt.machine
    @jobs.push(if is_refused { Job { ..job, outcome: :spoiled("refused") } } else { job })
  }
}

pub fn play(script: Script, edit rng: random.Rng, machines: Machines) -> Play {
  press_time = Moment.epoch() + script.deadline + script.plan.spare_time()
  var played = Play { script, night: Night.new(script.plan, standbys_of(script), press_time) }
  loop {
    for job in played.jobs.filter(job => job.ends == played.time) {
      played.night.finish(job.attempt.machine, job.outcome)
    }

    played.take_in_copy()
    now = played.now()
    if played.night.release() is not none or now >= press_time { return played }
    played.take_back()
    played.night.take_corrections(now)
    played.night.recall_machine(now)
    played.start_plates(edit rng, machines)
    played.time += step
  }
}

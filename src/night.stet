// The state of the night, and what each event does to it. Nothing here reads a file or a clock.
import ./corrections { Group, adding, owed }
import ./cutting { set_to_fit }
import ./desk {
  Desk, Place, fits, gains_just, has_own_story, has_slots, is_made_up, is_needed, only_fills_gaps,
}
import ./filings { Filing, Latest, Refusal, usable_story }
import ./legs { Leg }
import ./news { News }
import ./plan { Plan, Slot, covers, is_sound, page_total }
import ./plate_room { Attempt, MachineId, Outcome, PlateRoom, other_machine, records }
import ./release { Release }
import ./schedule { Schedule }
import ./stories { Story, have_names }

pub type Night {
  pub readonly plan: Plan,
  pub readonly press_time: Moment,
  pub readonly desk: Desk,
  pub readonly room: PlateRoom,
  pub readonly latest: List<Latest>,  // one for each of the plan's stories
  schedule: Schedule,
  news: News,
}
  // The plates that are scheduled and released have every page of the paper.
  claim @desk.page_count == page_total(@plan.plates) and covers(@plan.plates, @desk.page_count)
  claim @schedule.plates == @plan.plates
  // The desk has a place for each of the plan's stories, with its spaces and its pointer.
  claim has_slots(@desk, @plan.stories) and @latest.size == @plan.stories.size
  // A place has the latest copy of its own story, or else there's a setback to report.
  claim every at, latest in @latest {
    if latest.setback() is none { is_set_from(@desk.places[at], latest.filing, @plan) }
  }
  // A correction that waits is for a story that's in, and fits. It's that story's latest copy,
  // unless that has been refused.
  claim every at, latest in @latest {
    if latest.waiting is some(story) {
      has_own_story(@desk.places[at])
        and story.name == @plan.stories[at].story
        and fits(story, @plan.stories[at])
        and if latest.refusal is none { sets_as(latest.filing, @plan.stories[at], @plan, story) }
    }
  }
  // Nothing else adds to the record of plates or alters it, and nothing else changes a page.
  claim every method except [start, finish] { @room.attempts == (old @room).attempts }
  claim every method except [receive, take_corrections, put_in, take_back, next_plate] {
    @desk == old @desk
  }
  // Nothing else makes a correction wait, or ends its wait.
  claim every method except [receive, take_corrections, put_in] {
    every at, latest in @latest { latest.waiting == (old @latest)[at].waiting }
  }

spec fn is_set_from(place: Place, filing: Filing, plan: Plan) -> Bool {
  place.story is some(story) and sets_as(filing, place.slot, plan, story)
}

spec fn sets_as(filing: Filing, slot: Slot, plan: Plan, story: Story) -> Bool {
  filing is :found(source) and set_to_fit(source, slot, plan) returns set and set == story
}

pub fn Night.new(plan: Plan, take standbys: List<Story>, press_time: Moment) -> Night {
  proved require is_sound(plan) and have_names(standbys, plan.standbys)

  Night {
    plan,
    press_time,
    desk: Desk.new(plan, standbys),
    room: PlateRoom.new(plan.plate_time()),
    latest: plan.stories.map(_ => Latest {}),
    schedule: Schedule { plates: plan.plates, deadline: press_time - plan.spare_time() },
    news: News.new(plan),
  }
}

// Returns what the editor should be told since the last call.
pub fn Night.take_news(edit self) -> List<Text> { @news.take_lines() }

// Takes in what a story's file holds now. If it can't be used, any earlier version stands. A
// correction waits for `take_corrections`.
pub fn Night.receive(edit self, at: Size, take filing: Filing) {
  require at < @latest.size
  claim @latest[at].filing == filing

  // No other story changes, and nor does this one if there's a setback.
  claim every other, place in @desk.places {
    place == (old @desk).places[other] or (other == at and @latest[at].setback() is none)
  }

  // New copy alone never undoes a replacement.
  claim if (old @desk).places[at].is_replaced() { @desk == old @desk }

  // An awaited story is never turned away if it's finished and fits, however late it is.
  claim if filing != (old @latest)[at].filing
      and (old @desk).places[at].is_awaited()
      and filing is :found(source)
      and set_to_fit(source, @plan.stories[at], @plan) returns story
      and fits(story, @plan.stories[at]) {
    @desk.places[at].story == story
  }

  // Nor is a correction. It waits, whatever was waiting before.
  claim if filing != (old @latest)[at].filing
      and has_own_story((old @desk).places[at])
      and filing is :found(source)
      and set_to_fit(source, @plan.stories[at], @plan) returns story
      and fits(story, @plan.stories[at]) {
    @latest[at].waiting == story
  }

  // A waiting correction only gives way to newer copy of its own story that's finished and fits.
  claim every other, latest in @latest {
    latest.waiting == (old @latest)[other].waiting
      or (other == at
        and filing is :found(source)
        and set_to_fit(source, @plan.stories[at], @plan) returns story
        and fits(story, @plan.stories[at])
        and latest.waiting == story)
  }

  if filing == @latest[at].filing { return }

  story = usable_story(filing, @desk.places[at], @plan) catch why {
    // Once a story has been replaced, its length is beside the point.
    is_replaced = why is :too_long(_) and @desk.places[at].is_replaced()
    return @refuse(at, filing, if is_replaced { :replaced } else { why })
  }

  if @desk.places[at].is_replaced() { return @refuse(at, filing, :replaced) }

  @latest[at].filing = filing
  @latest[at].refusal = none
  if @desk.places[at].is_in() {
    @latest[at].waiting = story
  } else {
    @desk.file(at, story)
    @news.story_in(@desk.places[at])
  }
}

fn Night.refuse(edit self, at: Size, take filing: Filing, why: Refusal) {
  @latest[at].filing = filing
  @latest[at].refusal = why
  @news.story_set_back(@desk.places[at], :refused(why))
}

// Puts in the waiting corrections that there's time for, since none may cost the edition its press
// time. Call it after each look at the copy: time can come free, as when a machine is quick.
pub fn Night.take_corrections(edit self, now: Moment) {
  // Just those that have time go on their pages. The rest go on waiting, and nothing else changes.
  claim every at, was in old @latest {
    if (old self).corrections_in_time(now).has(at) and was.waiting is some(story) {
      @latest[at].waiting is none and @desk.places[at].story == story
    } else {
      @latest[at].waiting == was.waiting and @desk.places[at] == (old @desk).places[at]
    }
  }

  in_time = @corrections_in_time(now)
  for at in 0..@latest.size {
    invariant @latest.size == (old @latest).size and every other, was in old @latest {
      if other < at and in_time.has(other) and was.waiting is some(story) {
        @latest[other].waiting is none and @desk.places[other].story == story
      } else {
        @latest[other].waiting == was.waiting and @desk.places[other] == (old @desk).places[other]
      }
    }

    if @latest[at].waiting is none { continue }
    if in_time.has(at) {
      @put_in(at)
    } else if @latest[at].refusal is none {
      @news.story_set_back(@desk.places[at], :no_time_for_correction)
    }
  }
}

fn Night.corrections_in_time(self, now: Moment) -> Group {
  // A correction is only left out if there's no time for it now, whatever there was before.
  spec versions = @schedule.plate_versions(@waiting_legs(), @desk, @room)
  claim every at, latest in @latest {
    if latest.waiting is not none and not result.has(at) {
      owed(versions, adding(at, result))
        > max(@schedule.safe_capacity_if_idle(@room, now), owed(versions, result))
    }
  }

  waiting = @waiting_legs()
  if waiting.is_empty() { return Group() }
  plates = @schedule.plate_versions(waiting, @desk, @room)
  corrections.choose(waiting.keys(), plates, @schedule.safe_capacity_if_idle(@room, now))
}

fn Night.waiting_legs(self) -> Map<Size, List<Leg>> {
  claim every at, latest in @latest { result.has(at) == (latest.waiting is not none) }

  var waiting = Map<Size, List<Leg>>()
  for at, latest in @latest {
    story = latest.waiting else continue
    waiting[at] = legs.flow(story, @plan.stories[at].spaces) else panic("a correction fits")
  }

  waiting
}

fn Night.put_in(edit self, at: Size) {
  claim @latest[at].waiting is none and @desk.places[at].story == (old @latest)[at].waiting
  claim every other, latest in @latest {
    other == at
      or (latest == (old @latest)[other] and @desk.places[other] == (old @desk).places[other])
  }

  story = @latest[at].waiting.take() else panic("a correction is waiting")
  @desk.file(at, story)
  @news.story_corrected(@desk.places[at], @latest[at].setback())
}

// Takes back the first replaced story that has come, and whose standby another story needs. Call it
// after a whole look at the copy, until it returns false.
pub fn Night.take_back(edit self, now: Moment) -> Bool {
  claim if not result { @desk == old @desk }
  claim if now >= @press_time { not result }

  // Just one place changes, from a standby that's needed to its story's latest copy, and only if
  // there's time for the plates. That standby is then unused.
  claim if result {
    any at, was in (old @desk).places {
      was.is_replaced()
        and was.story is some(standby)
        and is_needed(standby, old @desk)
        and is_set_from(@desk.places[at], (old @latest)[at].filing, @plan)
        and @schedule.owed(old @desk, @room)
            + @schedule.extra_owed_if_taken_back(at, old @desk, @room)
          <= @room.full_capacity(now, @press_time)
        and gains_just(standby, (old @desk).standbys, @desk.standbys)
        and every other, place in @desk.places { other == at or place == (old @desk).places[other] }
    }
  }

  candidates = @desk.holding_up_others()
  if candidates.is_empty() or now >= @press_time { return false }

  // This may save the edition, so the spare time is used too.
  plates_to_spare = @room.full_capacity(now, @press_time) - @schedule.owed(@desk, @room)
  for at in candidates {
    if @latest[at].refusal is not some(:replaced) { continue }
    if @schedule.extra_owed_if_taken_back(at, @desk, @room) > plates_to_spare { continue }
    story = usable_story(@latest[at].filing, @desk.places[at], @plan) catch _ { continue }

    standby = @desk.take_back(at, story)
    @latest[at].refusal = none
    @news.story_taken_back(@desk.places[at], standby)
    return true
  }

  false
}

// A plate that keeps failing mustn't cost the others a machine that they need.
pub fn Night.recall_machine(edit self, now: Moment) {
  machine = @room.out_for_bad_plate() else return
  plates = @schedule.owed(@desk, @room)
  if @room.recall(machine, plates, now, @press_time) { @news.machine_recalled(machine) }
}

// Returns a plate that a free machine should start now. Pass it to `start` once it's been sent.
pub fn Night.next_plate(edit self, now: Moment) -> Attempt? {
  // A story that's in is never given up, and nor is any while the machines have time to spare.
  claim only_fills_gaps(old @desk, @desk)
  claim if @schedule.slack(old @desk, @room, now) >= 0 { @desk == old @desk }

  // Nothing is begun after press time.
  claim if now >= @press_time { result is none and @desk == old @desk }

  if now >= @press_time { return none }
  awaited = @desk.places.map(place => place.is_awaited())
  attempt = @schedule.next(edit @desk, @room, now)
  for at, place in @desk.places {
    if awaited[at] and place.story is some(standby) { @news.story_replaced(place, standby) }
  }

  attempt
}

pub fn Night.start(edit self, attempt: Attempt, now: Moment) {
  claim attempt.outcome is :making and @room.attempts == (old @room).attempts + [attempt]

  @room.start(attempt, now)
  @news.plate_started(attempt)
}

pub fn Night.finish(edit self, machine: MachineId, outcome: Outcome) {
  claim records((old @room).attempts, @room.attempts, machine, outcome)

  other = other_machine(machine)
  was_other_out = @room.is_out(other)
  @news.plate_finished(@room.finish(machine, outcome))
  if @room.is_out(machine) { @news.machine_out(machine) }
  if was_other_out and not @room.is_out(other) { @news.machine_back_as_equal(other) }
}

pub fn Night.release(self) -> Release? {
  // Nothing else is asked of the edition, so one that's ready is never held back.
  claim result == release.release(@desk, @plan.plates, @room.attempts)
  claim if result is some(released) {
    released.edition.size == page_total(@plan.plates)
      and (every place in @desk.places { place.story is not none })
      and (every page in released.edition { is_made_up(page, @desk.places) })
      and every attempt in released.mounted { @room.attempts.has(attempt) }
  }

  release.release(@desk, @plan.plates, @room.attempts)
}

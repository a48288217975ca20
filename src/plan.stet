// The page plan: where each story goes, and which pages share a plate. It's fixed for the night.
import json { Json }
import unicode

pub const front_page = 1

// A name is also a file's name, and is printed in the lines that join the parts of a story.
pub type Name = Text where is_name(it), "must be 1 to 20 lower-case letters, digits or hyphens"

// The narrowest column has room for those lines, whatever the name.
pub type Width = Int where 40 <= it <= 1000

// The shallowest space has room for a line of the story between two of them.
pub type Depth = Int where 3 <= it <= 10_000

// How many lines of unmarked paragraphs a story may lose.
pub type MaxCut = Int where 0 <= it <= 10_000

pub type PageNumber = Int where 1 <= it <= 9999
pub type Seconds = Int where 0 <= it <= 86_400
pub type PlateSeconds = Int where 1 <= it <= 86_400
pub type Spaces = List<Space> where it.size > 0, "must have at least one space"
pub type Plate = List<PageNumber> where it.size > 0, "must have at least one page"
pub type Plates = List<Plate> where it.size > 0, "must have at least one plate"

pub type Label = Text where is_label(it), "must be one line of text"

pub data Space { page: PageNumber, lines: Depth }

// The room that's kept for one story.
pub data Slot {
  story: Name,
  spaces: Spaces,            // in reading order
  pointer: Label? = none,    // the wording of its pointer on the front page, if it has one
  max_cut: MaxCut?? = none,  // overrides the plan's; the inner none is a null, which is refused
  standby: Label?? = none,   // the standby that it would like; a null is refused here too
}

pub data Plan {
  title: Label,
  width: Width,
  plate_seconds: PlateSeconds,  // the longest that a machine should take over a plate
  spare_seconds: Seconds,       // kept free before press time, in case a machine fails
  max_cut: MaxCut = 0,
  plates: Plates,
  stories: List<Slot>,
  standbys: List<Name>,
}

pub Plan is Json

pub data BadPlan { reason: Text }

fn is_name(text: Str) -> Bool {
  1 <= text.size <= 20 and text.bytes.all(byte => byte is 'a'..='z' | '0'..='9' | '-')
}

fn is_label(text: Str) -> Bool {
  not text.is_blank() and not text.chars.any(char => char.is_unsafe_to_print())
}

// Returns how many columns of a pointer's line are left for its wording.
pub fn pointer_width(width: Width) -> Int { width - " .. page 9999".size }

pub fn Plan.page_count(self) -> Int { @plates.sum(plate => plate.size) }
pub fn Plan.plate_time(self) -> Duration { Duration.from_seconds(@plate_seconds) }
pub fn Plan.spare_time(self) -> Duration { Duration.from_seconds(@spare_seconds) }

pub fn Plan.max_cut_for(self, slot: Slot) -> MaxCut {
  if slot.max_cut is some(some(own)) { own } else { @max_cut }
}

pub fn Slot.named_standby(self) -> Str? {
  if @standby is some(some(name)) { name } else { none }
}

pub spec fn page_total(plates: [Plate]) -> Int { plates.sum(plate => plate.size) }

pub spec fn covers(plates: [Plate], page_count: Int) -> Bool {
  every page in 1..=page_count { is_on_a_plate(page, plates) }
}

pub spec fn is_on_a_plate(page: Int, plates: [Plate]) -> Bool {
  any plate in plates {
    any number in plate { number == page }
  }
}

// What the rest of the program relies on in a plan.
pub spec fn is_sound(plan: Plan) -> Bool {
  covers(plan.plates, page_total(plan.plates))
    and has_distinct_names(plan)
    and every slot in plan.stories { is_on_pages(slot, page_total(plan.plates)) }
}

spec fn has_distinct_names(plan: Plan) -> Bool {
  plan.stories.all_distinct(slot => slot.story)
    and plan.standbys.all_distinct(name => name)
    and every slot in plan.stories {
      every name in plan.standbys { name != slot.story }
    }
}

// Each of the slot's spaces is on a different page of the paper.
pub spec fn is_on_pages(slot: Slot, page_count: Int) -> Bool {
  slot.spaces.all_distinct(space => space.page)
    and every space in slot.spaces { space.page <= page_count }
}

spec fn has_listed_standby(slot: Slot, plan: Plan) -> Bool {
  slot.standby is none
    or any name in plan.standbys { slot.standby is some(some(own)) and own == name }
}

pub fn parse(source: [u8]) -> Plan {
  claim if succeeds { is_sound(result) }
  claim if succeeds {
    every slot in result.stories { has_listed_standby(slot, result) }
  }

  plan = json.decode_strict<Plan>(source) catch e { fail BadPlan { reason: "{e}" } }
  plan.check_plates()
  plan.check_names()
  for slot in plan.stories {
    plan.check_slot(slot)
    plan.check_standby(slot)
  }

  plan
}

fn Plan.check_plates(self) {
  claim if succeeds { covers(@plates, page_total(@plates)) }

  var seen = Set<Int>()
  for at, plate in @plates {
    invariant seen.size == page_total(@plates[..at])
    invariant every page in seen { is_on_a_plate(page, @plates) }

    for done, page in plate {
      invariant seen.size == page_total(@plates[..at]) + done

      if not seen.add(page) {
        fail BadPlan { reason: "page {page} is on the plates twice" }
      }
    }
  }

  for page in 1..=seen.size {
    if not seen.has(page) { fail BadPlan { reason: "page {page} is on no plate" } }
  }
}

// A reader follows a continuation by its story's name, so no two may share one.
fn Plan.check_names(self) {
  claim if succeeds { has_distinct_names(self) }

  names = @stories.map(slot => slot.story) + @standbys
  var seen = Set<Text>()
  for at, name in names {
    invariant every i in 0..at { seen.has(names[i]) }
    invariant every j in 0..at {
      every i in 0..j { names[i] != names[j] }
    }

    if not seen.add(name) { fail BadPlan { reason: "the name {name} is used twice" } }
  }
}

fn Plan.check_slot(self, slot: Slot) {
  claim if succeeds { is_on_pages(slot, page_total(@plates)) }

  var seen = Set<Int>()
  for space in slot.spaces {
    if space.page > @page_count() {
      fail BadPlan { reason: "{slot.story} is on page {space.page}, which is on no plate" }
    }

    if not seen.add(space.page) {
      fail BadPlan { reason: "{slot.story} has two spaces on page {space.page}" }
    }
  }

  // A null could mean no cuts, no limit or the plan's limit.
  if slot.max_cut is some(none) {
    fail BadPlan { reason: "the max_cut of {slot.story} must be a number, or be left out" }
  }

  wording = slot.pointer else return
  if slot.spaces[0].page == front_page {
    fail BadPlan { reason: "{slot.story} starts on the front page, so it can't have a pointer" }
  }

  room = pointer_width(@width)
  if unicode.display_width(wording) > room {
    fail BadPlan { reason: "the pointer to {slot.story} is wider than {room} columns" }
  }
}

fn Plan.check_standby(self, slot: Slot) {
  claim succeeds == has_listed_standby(slot, self)

  if slot.standby is some(none) {
    fail BadPlan { reason: "the standby of {slot.story} must be a name, or be left out" }
  }

  name = slot.named_standby() else return
  if not @standbys.any(listed => listed == name) {
    fail BadPlan { reason: "the standby of {slot.story} is {name}, which isn't in standbys" }
  }
}

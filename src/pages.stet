// A page, and how it's printed. Two equal Pages are the same version of that page.
import unicode
import ./legs { Leg, are_joined, height, is_start }
import ./plan { Name, PageNumber, Plan, Width, front_page, pointer_width }

pub data Pointer { story: Name, wording: Text, page: PageNumber }
pub data Page { number: Int, pointers: List<Pointer>, legs: List<Leg> }

// In these rules, `edition` has every page, in order.
pub spec fn has_start(edition: [Page], pointer: Pointer) -> Bool {
  pointer.page <= edition.size
    and any leg in edition[pointer.page - 1].legs { leg.story == pointer.story and is_start(leg) }
}

pub spec fn has_next(edition: [Page], leg: Leg) -> Bool {
  page = leg.continues_on else return true
  page <= edition.size and any next in edition[page - 1].legs { are_joined(leg, next) }
}

pub spec fn has_previous(edition: [Page], leg: Leg) -> Bool {
  page = leg.continued_from else return true
  page <= edition.size and any previous in edition[page - 1].legs { are_joined(previous, leg) }
}

// Every pointer and every continuation leads to its story, on the page that it names.
pub spec fn nothing_dangles(edition: [Page]) -> Bool {
  every at, page in edition {
    page.number == at + 1
      and every pointer in page.pointers { has_start(edition, pointer) }
      and every leg in page.legs {
        leg.page == page.number and has_next(edition, leg) and has_previous(edition, leg)
      }
  }
}

// No page has two legs of one story, and no story starts on two pages.
pub spec fn nothing_runs_twice(edition: [Page]) -> Bool {
  every page in edition {
    page.legs.all_distinct(leg => leg.story) and every other in edition {
      every leg in page.legs {
        every twin in other.legs {
          if is_start(leg) and is_start(twin) and leg.story == twin.story {
            page.number == other.number
          }
        }
      }
    }
  }
}

// Returns the page as it would be with other versions of some stories, which have these legs.
pub fn Page.with_legs(self, versions: [Leg]) -> Page {
  legs = @legs.map(leg => {
    copy (versions.first_where(each => each.page == leg.page and each.story == leg.story) else leg)
  })

  Page { number: @number, pointers: @pointers, legs }
}

// Returns true if these pages have each of the legs that belong on them.
pub fn carry(pages: [Page], legs: [Leg]) -> Bool {
  legs.all(leg => pages.all(page => page.number != leg.page or page.legs.has(leg)))
}

// Returns the page as it would be if the front page had these pointers.
pub fn Page.with_pointers(self, pointers: [Pointer]) -> Page {
  if @number == front_page { Page { ..self, pointers: copy pointers } } else { self }
}

// Prints pages as text, with a form feed between them.
pub fn render(pages: [Page], plan: Plan) -> Text {
  pages.map(page => page.lines(plan).join("\n") + "\n").join("\u{c}")
}

fn Page.lines(self, plan: Plan) -> List<Text> {
  folio = "Page {@number}"
  title = unicode.fit(plan.title, plan.width - folio.size - 1)
  rule = "-".repeat(plan.width)

  var lines: List<Text> = ["{title} {folio}", "=".repeat(plan.width)]
  for pointer in @pointers { lines.push(pointer.line(plan.width)) }
  if not @pointers.is_empty() { lines.push(rule) }
  for leg in @legs { lines.append(leg_lines(leg, plan.width) + [rule]) }
  lines
}

// Only a standby's headline can be too wide, since the plan's own wording has been checked.
fn Pointer.line(self, width: Width) -> Text {
  wording = unicode.truncate(@wording, pointer_width(width))
  target = " page {@page}"
  unicode.pad_end("{wording} ", width - target.size, '.') + target
}

fn leg_lines(leg: Leg, width: Width) -> List<Text> {
  // A leg that fits is printed whole, and takes up just its space.
  claim if height(leg) <= leg.depth { result.size == leg.depth }
  claim leg.lines.is_prefix_of(result[if leg.continued_from is none { 0 } else { 1 }..])

  catchline = leg.story.upper_ascii()
  var lines = List<Text>()
  if leg.continued_from is some(page) { lines.push("{catchline}, from page {page}") }
  lines.extend(leg.lines)
  if leg.continues_on is some(page) { lines.push("See {catchline}, page {page}".pad_start(width)) }
  lines.grow_to(leg.depth, "")
  lines
}

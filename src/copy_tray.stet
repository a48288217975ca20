// Looks at all of the copy without waiting long for any of it. Each file is read by a task of its
// own, since one can hang, as when a file server holds it for a reporter.
import tasks
import ./night { Filing }

// How long a look waits for the files that it has asked for.
const read_limit = 1s

// Files are read in turn, so that few are open at once, until one takes this long.
const turn_limit = 50ms

const asked = tasks.Notify.new()
const answered = tasks.Notify.new()

// Passes requests from `look` to `serve`, and answers back. A story is its position in the plan.
pub shared port Tray = CopyTray { ask, next_request, answer, has_all_answers, take_answers }

pub type CopyTray {
  requests: Deque<Size> = Deque(),
  under_way: Set<Size> = Set(),  // the reads that haven't ended, whichever look asked for them
  expected: Set<Size> = Set(),   // those of them that this look asked for
  answers: Map<Size, Filing> = Map(),
}

pub fn CopyTray.new() -> CopyTray { CopyTray {} }

// A file that's still hanging from an earlier look isn't asked for again, or waited for.
fn CopyTray.ask(edit self, story: Size) {
  claim if (old @under_way).has(story) { @requests == old @requests and @expected == old @expected }

  if not @under_way.add(story) { return }
  @expected.add(story)
  @requests.push_back(story)
  asked.wake_all()
}

fn CopyTray.next_request(edit self) -> Size? { @requests.pop_front() }

// An answer to an earlier look may be out of date, so it's dropped.
fn CopyTray.answer(edit self, story: Size, take filing: Filing) {
  claim every other: Size {
    if other == story and (old @expected).has(story) {
      @answers.get(other) == filing
    } else {
      @answers.get(other) == (old @answers).get(other)
    }
  }

  @under_way.swap_remove(story)
  if @expected.swap_remove(story) { @answers[story] = filing }
  answered.wake_all()
}

fn CopyTray.has_all_answers(self) -> Bool { @expected.is_empty() }

// Ends the look.
fn CopyTray.take_answers(edit self) -> Map<Size, Filing> {
  claim result == old @answers and @answers.is_empty() and @expected.is_empty()

  @expected = Set()
  replace(edit @answers, Map())
}

// Returns what's in each story's file now, and leaves out those that don't answer.
pub fn look(story_count: Size) -> Map<Size, Filing> {
  claim before Tray.take_answers() { Tray.ask.calls.size == story_count }
  claim before Tray.ask(story) { story == Tray.ask.calls.size }

  var is_prompt = true
  for story in 0..story_count {
    Tray.ask(story)
    is_prompt = is_prompt and answered.wait_until(turn_limit, () => Tray.has_all_answers())
  }

  _ = answered.wait_until(read_limit, () => Tray.has_all_answers())
  Tray.take_answers()
}

// Reads the files that are asked for, until it's canceled. `read` returns none if it's interrupted.
pub fn serve(read: concurrent fn(Size) -> Filing?) {
  tasks.workers(
    () => asked.wait_for_item(() => Tray.next_request()),
    story => {
      // A fresh try may get through where one is stuck, as when the file has been replaced. But
      // each that's given up may keep a thread for good, so they're made less and less often.
      var patience = read_limit * 2
      while not tasks.is_canceled() {
        if tasks.limit_waits(patience, () => read(story)) is some(filing) {
          return Tray.answer(story, filing)
        }

        patience = patience * 2
      }
    },
  )
}

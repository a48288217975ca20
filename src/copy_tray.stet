// Looks at all of the copy without waiting long for any of it. Each file is read by a task of its
// own, since one can hang, as when a file server holds it for a reporter.
import tasks
import ./filings { Filing }
import ./plan { Name }

// How long a look waits for the files that it has asked for.
const read_limit = 1s

// Files are read in turn, so that few are open at once, until one takes this long.
const turn_limit = 50ms

const asked = tasks.Notify.new()
const answered = tasks.Notify.new()

// Passes requests from `look` to `serve`, and answers back.
pub shared port Tray = CopyTray { ask, next_request, answer, has_all_answers, take_answers }

// A read of one story's file, and the look that it's for.
pub type Request { pub readonly story: Name, look: Int }

pub type CopyTray {
  look: Int = 0,  // how many looks have ended
  requests: Deque<Request> = Deque(),
  under_way: Set<Name> = Set(),  // the reads that haven't ended, whichever look asked for them
  expected: Set<Name> = Set(),   // those of them that this look asked for
  answers: Map<Name, Filing> = Map(),
}
  // No request is for a look that's still to come, so one for this look was made during it.
  claim every request in @requests { request.look <= @look }
  claim every method except [take_answers] { @look == old @look }
  claim every method except [answer, take_answers] { identical(@answers, old @answers) }

pub fn CopyTray.new() -> CopyTray {
  claim result.answers.is_empty()

  CopyTray {}
}

// A file that's still hanging from an earlier look isn't asked for again, or waited for.
fn CopyTray.ask(edit self, story: Name) {
  claim if (old @under_way).has(story) {
    @requests == old @requests and @expected == old @expected
  } else {
    @requests.items() == (old @requests).items() + [Request { story, look: @look }]
  }

  if not @under_way.add(story) { return }
  @expected.add(story)
  @requests.push_back(Request { story, look: @look })
  asked.wake_all()
}

fn CopyTray.next_request(edit self) -> Request? {
  claim result == (old @requests).items().first()

  @requests.pop_front()
}

// An answer to an earlier look may be out of date, so it's dropped.
fn CopyTray.answer(edit self, request: Request, take filing: Filing) {
  claim every other: Name {
    if other == request.story and request.look == @look {
      @answers.get(other) == filing
    } else {
      @answers.get(other) == (old @answers).get(other)
    }
  }

  @under_way.swap_remove(request.story)
  @expected.swap_remove(request.story)
  if request.look == @look { @answers[request.story] = filing }
  answered.wake_all()
}

fn CopyTray.has_all_answers(self) -> Bool { @expected.is_empty() }

// Ends the look.
fn CopyTray.take_answers(edit self) -> Map<Name, Filing> {
  claim result == old @answers and @answers.is_empty() and @expected.is_empty()
  claim @look > old @look

  @look += 1
  @expected = Set()
  replace(edit @answers, Map())
}

// Returns what's in each story's file now, and leaves out those that don't answer.
pub fn look(names: [Name]) -> Map<Name, Filing> {
  claim before Tray.take_answers() { Tray.ask.calls.size == names.size }
  claim before Tray.ask(story) { names.get(Tray.ask.calls.size) == story }
  claim last Tray.take_answers() returned answers and identical(answers, result)

  var is_prompt = true
  for story in names {
    Tray.ask(story)
    is_prompt = is_prompt and answered.wait_until(turn_limit, () => Tray.has_all_answers())
  }

  _ = answered.wait_until(read_limit, () => Tray.has_all_answers())
  Tray.take_answers()
}

// Gives each request a task, until it's canceled. `fetch` should call `fulfill`.
pub fn serve(fetch: concurrent fn(Request)) {
  tasks.workers(() => asked.wait_for_item(() => Tray.next_request()), request => fetch(request))
}

// Answers a request with what `read` finds. That returns none if it's interrupted.
pub fn fulfill(request: Request, read: fn() -> Filing?) {
  // A fresh try may get through where one is stuck, as when the file has been replaced. But each
  // that's given up may keep a thread for good, so they're made less and less often.
  var patience = read_limit * 2
  while not tasks.is_canceled() {
    if tasks.limit_waits(patience, () => read()) is some(filing) {
      return Tray.answer(request, filing)
    }

    patience = patience * 2
  }
}

import sim

// The stories' files. A read finds how many reads had begun before it, and then takes its time.
type FakeFiles { delays: List<Duration>, begun: Int = 0, open: Int = 0, most_open: Int = 0 }

shared port Files = FakeFiles { begin, end, set_delay, counts }

fn FakeFiles.begin(edit self, story: Size) -> (Int, Duration) {
  @begun += 1
  @open += 1
  @most_open = max(@most_open, @open)
  (@begun - 1, @delays[story])
}

fn FakeFiles.end(edit self) { @open -= 1 }
fn FakeFiles.set_delay(edit self, story: Size, delay: Duration) { @delays[story] = delay }
fn FakeFiles.counts(self) -> FakeFiles { self }

fn filing_of(story: Size, read_number: Int) -> Filing { :unreadable("{story}, read {read_number}") }

fn read(story: Size) -> Filing? {
  (read_number, delay) = Files.begin(story)
  has_answered = tasks.sleep(delay) is :woke
  Files.end()
  if has_answered { filing_of(story, read_number) } else { none }
}

// Each story is named by its number.
fn names(count: Size) -> List<Name> { List.filled_by(count, story => Name("{story}")) }

fn fetch(request: Request) {
  story = request.story.to_int() else panic("the name is a number")
  fulfill(request, () => read(story))
}

with Tray = CopyTray.new()

table Speed | delay: Duration {
  prompt    | 1ms
  slow      | 900ms
  too_slow  | 1.5s
  hung      | 24h
}

test "a look is quick, and has a fresh answer from just the files that give one" (
  speeds: List<Speed>,
) with Files = FakeFiles { delays: speeds.map(speed => speed.delay) } {
  sim.set_max_delay(0ms)
  tasks.cancel_when(
    () => {
      for _ in 0..4 {
        start = Clock.now()
        earlier_reads = Files.counts().begun
        answers = look(names(speeds.size))
        expect Clock.now() - start <= 1.05s + 1ms * speeds.size
        for story, speed in speeds {
          is_fresh = List
            .filled_by(Files.counts().begun - earlier_reads, n => earlier_reads + n)
            .any(read_number => answers.get("{story}") == filing_of(story, read_number))
          expect answers.has("{story}") == is_fresh and is_fresh == (speed.delay < 1s)
        }

        _ = tasks.sleep(250ms)
      }
    },
    () => serve(request => fetch(request)),
  )
}

test "files that answer promptly are opened one at a time"
    with Files = FakeFiles { delays: List.filled(100, 10ms) } {
  sim.set_max_delay(0ms)
  expect tasks.cancel_when(() => look(names(100)), () => serve(request => fetch(request))).size
    == 100
  expect Files.counts().most_open == 1
}

test "files that hang for hours are waited for once, and leave few calls hanging"
    with Files = FakeFiles { delays: List.filled(3, 24h) } {
  sim.set_max_delay(0ms)
  tasks.cancel_when(
    () => {
      start = Clock.now()
      for _ in 0..180 {
        expect look(names(3)).is_empty()
        _ = tasks.sleep(1m)
      }

      expect Clock.now() - start <= 3h + 1.1s and Files.counts().begun <= 3 * 13
    },
    () => serve(request => fetch(request)),
  )
}

test "a file that answers again is read, even if its first read stays stuck"
    with Files = FakeFiles { delays: [24h] } {
  tasks.cancel_when(
    () => {
      expect look(names(1)).is_empty()
      Files.set_delay(0, 1ms)
      _ = tasks.sleep(1.1s)
      expect look(names(1)).has("0")
    },
    () => serve(request => fetch(request)),
  )
}

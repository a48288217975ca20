// Tells the editor how the night is going, on standard error, without ever waiting to be read.
import exec
import io
import net

// At the end, a reader that takes nothing for this long is taken to have gone.
const patience = 5s

// Lines wait their turn in `unwritten`, whose first may be partly written.
pub type Progress { stream: net.ConnId?, unwritten: Deque<List<u8>> = Deque() }

pub fn Progress.open() -> Progress {
  Progress { stream: if Exec.standard_stream(:error) is :ok(stream) { stream } else { none } }
}

pub fn Progress.add(edit self, line: Str) {
  claim never uses Log except [print_blocking]
  claim if print_blocking called { (old @stream) is none }

  if @stream is none { return print_blocking(line) }
  @unwritten.push_back(concat([line, "\n"]))
  @write_ready()
}

// This is only for a system that gives no stream that can be written without waiting.
fn print_blocking(line: Str) { io.print_error(line) }

// Writes as much as there's room for now. A line goes in one write, so that a pipe can't tear it.
pub fn Progress.write_ready(edit self) {
  while @stream is some(stream) and @unwritten.first() is some(line) {
    :sent(count) = Net.write_some(stream, line) else return @unwritten.clear()
    if count == 0 { return }
    @mark_written(count)
  }
}

// Waits for the rest to be written, for as long as it's being read.
pub fn Progress.finish(edit self) {
  while @stream is some(stream) and @unwritten.first() is some(line) {
    (:sent, count) = net.write_counted(stream, line, patience) else return @unwritten.clear()
    @mark_written(count)
  }
}

fn Progress.mark_written(edit self, count: Int) {
  @unwritten[0].remove_range(0, count)
  if @unwritten[0].is_empty() { _ = @unwritten.pop_front() }
}

// Reads the lines that are typed, and decides when each counts from.
//
// A line counts from when it's read, however much later it's answered. But a call on a file can
// stop every task until the disk answers, so a line that's read after a write may have come at any
// time since that began. Every write therefore goes through `writing_book` or `writing_output`, and
// the lines that were waiting count from its start. So does the end of the input, or a signal.
part of hall

data Line { text: List<u8>, arrived: Arrival }

// When the input ended, broke or was canceled.
data Stop { at: Reading, failure: io.Error? }

// Lines can't be timed while the inbox is full, so it has room for a key that's held down for most
// of an hour.
const max_unanswered_lines = 100_000

// This is ample for reading the lines that are already waiting.
const last_lines_wait = 100ms

shared port Inbox = queue.Queue<Line> { handle }

fn inbox(take request: queue.Request<Line>) -> queue.Response<Line> { Inbox.handle(request) }

type Timekeeper {
  stopwatch: Stopwatch,
  last_reading: Reading,
  // This is set from a write until the reader has caught up with it.
  behind_since: Reading? = none,
  lines_timed: Int = 0,
  is_stop_timed: Bool = false,
}

shared port Watch = Timekeeper {
  read,
  time_line,
  time_stop,
  fall_behind,
  mark_caught_up,
  line_count,
  has_stopped,
}

const stop_timed = tasks.Notify.new()

fn Timekeeper.start(closes_by_clock: Moment) -> Timekeeper {
  var stopwatch = Stopwatch.start(closes_by_clock)
  last_reading = stopwatch.read()
  Timekeeper { stopwatch, last_reading }
}

fn Timekeeper.read(edit self) -> Reading {
  @last_reading = @stopwatch.read()
  @last_reading
}

fn Timekeeper.time_line(edit self) -> Arrival {
  latest = @read()
  earliest = @behind_since else latest
  @lines_timed += 1
  Arrival { earliest, doubt: latest.now - earliest.now }
}

// Times the end of the input, or a signal, as a line. Also returns whether it came during a write.
fn Timekeeper.time_stop(edit self) -> (Arrival, Bool) {
  @is_stop_timed = true
  stop_timed.wake_all()
  (@time_line(), @behind_since is not none)
}

fn Timekeeper.fall_behind(edit self) { @behind_since = @last_reading }
fn Timekeeper.mark_caught_up(edit self) { @behind_since = none }
fn Timekeeper.line_count(self) -> Int { @lines_timed }
fn Timekeeper.has_stopped(self) -> Bool { @is_stop_timed }

// The desk may be waiting for its output, which mustn't look as if the program had stopped.
fn keep_time() {
  while tasks.sleep(stopwatch.tick) is :woke { _ = Watch.read() }
}

// Puts each line in the inbox until the input stops, and returns once the task is canceled.
fn read_input() -> Stop {
  var failure: io.Error? = none
  read_lines(() => Watch.time_line()) catch e {
    if not tasks.is_canceled() { failure = e }
  }

  (stopped, is_during_write) = Watch.time_stop()
  if tasks.is_canceled() and is_during_write { read_overtaken_lines(stopped) }
  queue.close(inbox)

  // Returning would cancel the desk, which may have lines left to answer.
  _ = tasks.sleep(forever)
  Stop { at: stopped.earliest, failure }
}

// A signal that came during a write is noticed ahead of the lines that came before it.
fn read_overtaken_lines(signaled: Arrival) {
  tasks.uncanceled(last_lines_wait, () => read_lines(() => signaled)) catch _ {}
}

fn read_lines(arrival: fn() -> Arrival) {
  io.each_stdin_line(text => {
    if not queue.put(inbox, Line { text, arrived: arrival() }) {
      fail io.Error { path: "-", reason: :canceled }
    }
  })
}

// A line that has already arrived comes before the alarm, and before a signal.
fn next_line(alarm: Moment) -> tasks.Next<Line> {
  // After a signal, the reader closes the inbox once it has put the last lines there.
  if tasks.is_canceled() { return tasks.uncanceled(forever, () => queue.pop(inbox)) }

  waiting = tasks.uncanceled(forever, () => queue.try_pop(inbox))
  if waiting is not :not_yet { return waiting }

  // A pause or a change of the clock moves the alarm, so it's only trusted for one tick.
  wait = min(alarm - Watch.read().now, stopwatch.tick)
  (_, next) = tasks.race(() => tasks.sleep(wait), () => queue.pop(inbox))
  next
}

// A write to the book takes many calls, and any line that comes during it counts from its start.
fn writing_book(write: fn() -> Bool) -> Bool {
  Watch.fall_behind()
  is_written = write()
  catch_up()
  is_written
}

// While a terminal or a pipe is held up, lines are still read, and count from then. It's only
// output to a file that stops every task, and after that the last reading is still from before it.
fn writing_output<E>(write: fn() fails E) {
  write()
  Watch.fall_behind()
  catch_up()
}

// Waits until the reader has timed all that came during a write, so that no deadline is passed
// ahead of it.
fn catch_up() {
  // A canceled sleep would give the reader no turn.
  tasks.uncanceled(forever, () => {
    // The reader may need several turns, and its first may not come until after this task's next.
    var quiet_turns = 0, count = Watch.line_count()
    while quiet_turns < 2 and tasks.sleep(0s) is :woke {
      quiet_turns = if Watch.line_count() == count { quiet_turns + 1 } else { 0 }
      count = Watch.line_count()
    }
  })

  // It may take any number of turns to notice a signal.
  if tasks.is_canceled() {
    _ = tasks.uncanceled(forever, () => stop_timed.wait_until(() => Watch.has_stopped()))
  }

  Watch.mark_caught_up()
}

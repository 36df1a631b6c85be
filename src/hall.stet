// Runs the night. One task reads what's typed, while another owns the desk, and waits for the next
// line or the next deadline. A third keeps the stopwatch going.
import io
import queue
import tasks
import ./arrivals { Timekeeper, Watch }
import ./book { Book }
import ./desk { Desk, Notice }
import ./night { Night }
import ./screen { Screen }
import ./stopwatch { Arrival, Reading, Stopwatch }

// A line carries the time that it arrived, so that it isn't late just because output was held up.
data Line { text: List<u8>, arrived: Arrival }

// When the input ended, broke or was canceled.
data Stop { at: Reading, failure: io.Error? }

// Lines can't be timed while the inbox is full, so it has room for a key that's held down for most
// of an hour.
const max_unanswered_lines = 100_000

// This is ample for reading the lines that are already waiting.
const last_lines_wait = 100ms

shared port Inbox = queue.Queue<Line> { handle }

fn inbox(take request: queue.Request<Line>) -> queue.Response<Line> { Inbox.handle(request) }

// Runs until every fixture has ended, the input ends, the book can't be written or the task is
// canceled, and then prints the summary. Returns the failure that ended the input, if that ended
// the night.
pub fn run(edit desk: Desk, edit book: Book?, screen: Screen) -> io.Error? {
  // Every fixture has an outcome, even if the output is lost.
  claim desk.night.is_over()

  // Whatever a line, a deadline or closing has brought about goes to the book before the screen.
  claim before Screen.show(_, _) {
    (after Desk.hear returned _ { record called })
      and (after Desk.pass_time returned _ { record called })
      and (after Desk.close returned _ { record called })
  }

  claim never uses Desk.mark_shown except [announce]
  claim never uses Night.mark_shown except [Desk.mark_shown]
  claim never uses Clock.now except [Stopwatch.start, Stopwatch.read, Screen.show, Book.record]

  watch = Timekeeper.start(desk.night.rules.closes)
  with Inbox = queue.Queue<Line>.new(max_unanswered_lines), Watch = take watch {
    (lost_output, stop, _) = tasks.race(() => {
      serve(edit desk, edit book, screen) catch e { return some(e) }
      none
    }, read_input, keep_time)

    if lost_output is some(e) {
      // These lines came in time, though nobody can be answered.
      while queue.try_pop(inbox) is :ok(line) {
        _ = desk.hear(line.text, line.arrived)
        _ = record(edit book, desk)
      }

      _ = desk.close(stop.at)
      _ = record(edit book, desk)
      fail e
    }

    failure = if desk.night.is_over() { none } else { stop.failure }

    // The desk may only get here much later, but nobody could check in once the input had stopped.
    notices = desk.close(stop.at)
    screen.show(if record(edit book, desk) { notices } else { desk.farewell() })
    failure
  }
}

// Returns false if there's a book and it's behind the night, whose news then mustn't be announced.
fn record(edit book: Book?, desk: Desk) -> Bool {
  claim if old book is not none {
    last Book.record(_, games) returned is_written
      and games == desk.night.games
      and result == is_written
  }

  edit kept = book else return true
  Watch.fall_behind()
  is_written = kept.record(desk.night.games)
  arrivals.catch_up()
  is_written
}

// The desk may be waiting for its output, which mustn't look as if the program had stopped.
fn keep_time() {
  while tasks.sleep(stopwatch.tick) is :woke { _ = Watch.read() }
}

fn read_input() -> Stop {
  var failure: io.Error? = none
  read_lines(() => Watch.time_line()) catch e {
    if not tasks.is_canceled() { failure = e }
  }

  stopped = Watch.time_line()

  // A signal that came during a write is noticed ahead of the lines that came before it.
  if tasks.is_canceled() and Watch.is_behind() {
    tasks.uncanceled(last_lines_wait, () => read_lines(() => stopped)) catch _ {}
  }

  queue.close(inbox)

  // Returning would cancel the desk, which may have lines left to answer.
  _ = tasks.sleep(forever)
  Stop { at: stopped.earliest, failure }
}

fn read_lines(arrival: fn() -> Arrival) {
  io.each_stdin_line(text => {
    if not queue.put(inbox, Line { text, arrived: arrival() }) {
      fail io.Error { path: "-", reason: :canceled }
    }
  })
}

fn serve(edit desk: Desk, edit book: Book?, screen: Screen) {
  claim before Screen.show(_, _) { record never returned false }

  screen.show(desk.welcome(Watch.read()))
  loop {
    now = Watch.read().now
    call_matches(edit desk, screen)

    // This comes after the calls, since one that's shown too late may end the last fixture.
    if desk.night.is_over() { break }

    (at, notices) = match next_line(desk.night.next_alarm(now)) {
      :ok(line) => (line.arrived.earliest, desk.hear(line.text, line.arrived))
      :not_yet if not tasks.is_canceled() => {
        woke = Watch.read()
        (woke, desk.pass_time(woke))
      }
      :not_yet | :done => break
    }

    if not record(edit book, desk) {
      // A later time could forfeit a player whose check-in came while the write was failing.
      _ = desk.close(at)
      break
    }

    screen.show(notices)
  }
}

fn call_matches(edit desk: Desk, screen: Screen) {
  while not tasks.is_canceled() and desk.call_next(Watch.read()) is some((index, announcement)) {
    screen.show(announce(edit desk, screen, index, announcement))
  }
}

// Output can be held up for any length of time, so a call only counts from when it's been written.
fn announce(edit desk: Desk, screen: Screen, index: Size, announcement: Notice) -> List<Notice> {
  claim before Desk.mark_shown(_, marked, shown) {
    marked == index
      and (last Screen.show(_, notices) returned _ and notices == [announcement])
      and (after Screen.show returned _ { Watch.read called })
      and (last Watch.read returned latest and shown == latest)
  }

  screen.show([announcement])
  desk.mark_shown(index, Watch.read())
}

// A line that has already arrived comes before the alarm, and before a signal.
fn next_line(alarm: Moment) -> tasks.Next<Line> {
  // After a signal, the reader closes the inbox once it has put the last lines there.
  if tasks.is_canceled() { return tasks.uncanceled(forever, () => queue.pop(inbox)) }

  waiting = tasks.uncanceled(forever, () => queue.try_pop(inbox))
  if waiting is not :not_yet { return waiting }

  // A pause or a change of the clock moves the alarm, so it's only trusted for one tick.
  wait = min(alarm - Watch.read().now, stopwatch.tick)
  (_, next) = tasks.race(() => tasks.sleep(wait), () => queue.pop(inbox))
  next
}

// Runs the night. One task reads what's typed, while another owns the desk, and waits for the next
// line or the next deadline. A third keeps the stopwatch going. The first and the third are in
// arrivals.stet, with all that decides when a line counts from.
part arrivals

import io
import queue
import tasks
import ./book { Book }
import ./desk { Desk, Notice }
import ./night { Night }
import ./screen { Screen }
import ./stopwatch { Arrival, Reading, Stopwatch }

// Why the desk stopped answering. A write fails as of the line or the deadline that called for it.
type Ending = all_ended | input_stopped | write_failed(Reading) | output_lost(io.Error)

// Runs until every fixture has ended, the input ends, the book can't be written or the task is
// canceled, and then prints the summary. Returns the failure that ended the input, if that ended
// the night.
pub fn run(edit desk: Desk, edit book: Book?, screen: Screen) -> io.Error? {
  // Every fixture has an outcome, even if the output is lost.
  claim desk.night.is_over()

  // Whatever a line, a deadline or closing has brought about goes to the book before the screen.
  claim before show(_, _) {
    (after Desk.hear returned _ { record called })
      and (after Desk.pass_time returned _ { record called })
      and (after Desk.close returned _ { record called })
  }

  claim never uses Screen.write except [show]
  claim never uses Desk.mark_shown except [announce]
  claim never uses Night.mark_shown except [Desk.mark_shown]
  claim never uses Clock.now except [Stopwatch.start, Stopwatch.read, Screen.write, Book.record]

  watch = Timekeeper.start(desk.night.rules.closes)
  with Inbox = queue.Queue<Line>.new(max_unanswered_lines), Watch = take watch {
    (ending, stop, _) = tasks.race(
      () => serve(edit desk, edit book, screen) catch e { Ending.output_lost(e) },
      read_input,
      keep_time,
    )

    failure = if ending is :input_stopped { stop.failure } else { none }
    notices = close_night(edit desk, edit book, ending, stop)
    if ending is :output_lost(e) { fail e }
    show(screen, notices)
    failure
  }
}

fn serve(edit desk: Desk, edit book: Book?, screen: Screen) -> Ending {
  claim before show(_, _) { record never returned false }

  show(screen, desk.welcome(Watch.read()))
  if book is not none { show(screen, desk.recap()) }
  loop {
    now = Watch.read().now
    call_matches(edit desk, screen)

    // This comes after the calls, since one that's shown too late may end the last fixture.
    if desk.night.is_over() { return :all_ended }

    (at, notices) = match next_line(desk.night.next_alarm(now)) {
      :ok(line) => (line.arrived.earliest, desk.hear(line.text, line.arrived))
      :not_yet if not tasks.is_canceled() => {
        woke = Watch.read()
        (woke, desk.pass_time(woke))
      }
      :not_yet | :done => return :input_stopped
    }

    if not record(edit book, desk) { return :write_failed(at) }
    show(screen, notices)
  }
}

fn call_matches(edit desk: Desk, screen: Screen) {
  while not tasks.is_canceled() and desk.call_next(Watch.read()) is some((index, announcement)) {
    show(screen, announce(edit desk, screen, index, announcement))
  }
}

// Output can be held up for any length of time, so a call only counts from when it's been written.
fn announce(edit desk: Desk, screen: Screen, index: Size, announcement: Notice) -> List<Notice> {
  claim before Desk.mark_shown(_, marked, shown) {
    marked == index
      and (last show(_, notices) returned _ and notices == [announcement])
      and (after show returned _ { Watch.read called })
      and (last Watch.read returned latest and shown == latest)
  }

  show(screen, [announcement])
  desk.mark_shown(index, Watch.read())
}

// Ends every fixture that's left, and returns the notices that end the night.
fn close_night(edit desk: Desk, edit book: Book?, ending: Ending, stop: Stop) -> List<Notice> {
  if ending is :output_lost(_) {
    // These lines came in time, though nobody can be answered.
    while queue.try_pop(inbox) is :ok(line) {
      _ = desk.hear(line.text, line.arrived)
      _ = record(edit book, desk)
    }
  }

  at = match ending {
    // A later time could forfeit a player whose check-in came while the write was failing.
    :write_failed(due) => due
    // The desk may only get here much later, but nobody could check in once the input had stopped.
    :all_ended | :input_stopped | :output_lost(_) => stop.at
  }

  notices = desk.close(at)
  if record(edit book, desk) { notices } else { desk.farewell() }
}

// Returns false if there's a book and it's behind the night, whose news then mustn't be announced.
fn record(edit book: Book?, desk: Desk) -> Bool {
  claim if old book is not none {
    last Book.record(_, games) returned is_written
      and games == desk.night.games
      and result == is_written
  }

  edit kept = book else return true
  writing_book(() => kept.record(desk.night.games))
}

fn show(screen: Screen, notices: [Notice]) {
  for notice in notices { writing_output(() => screen.write(notice)) }
}

// Runs the night. One task reads what's typed, while another owns the desk, and waits for the next
// line or the next deadline.
import clock
import io
import queue
import tasks
import zone { Zone }
import ./desk { Desk, Notice }

// A line carries the time that it arrived, so that it isn't late just because output was held up.
type Input = line(List<u8>, arrived: Moment) | failed(io.Error)

shared port Inbox = queue.Queue<Input> { handle }

fn inbox(take request: queue.Request<Input>) -> queue.Response<Input> { Inbox.handle(request) }

// Runs until every fixture has ended, the input ends or the task is canceled, and then prints the
// summary. Returns the failure that ended the input, if there was one.
pub fn run(edit front: Desk, local: Zone) -> io.Error? {
  publish(front.welcome(Clock.now()), local)
  with Inbox = queue.Queue<Input>.new(1024) {
    failure = tasks.cancel_when(() => serve(edit front, local), read_input)
    publish(front.close(Clock.now()), local)
    failure
  }
}

fn read_input() {
  io.each_stdin_line(line => {
    if not queue.put(inbox, :line(line, Clock.now())) { fail io.error("-", :canceled) }
  }) catch e {
    if not tasks.is_canceled() { _ = queue.put(inbox, :failed(e)) }
  }

  queue.close(inbox)

  // Returning would cancel the desk, which may have lines left to answer.
  _ = tasks.sleep(forever)
}

fn serve(edit front: Desk, local: Zone) -> io.Error? {
  while not front.night.is_over() {
    now = Clock.now()
    call_matches(edit front, local)

    // Withdrawing a call may have ended the last fixture.
    if front.night.is_over() { break }

    match next_input(front.night.next_alarm(now)) {
      :ok(:line(line, arrived)) => publish(front.hear(line, arrived), local)
      :ok(:failed(e)) => return e
      :not_yet if not tasks.is_canceled() => publish(front.pass_time(Clock.now()), local)
      :not_yet | :done => break
    }
  }

  none
}

// Output can be held up for any length of time, so a call only counts from when it's been written.
fn call_matches(edit front: Desk, local: Zone) {
  while not tasks.is_canceled() and front.call_next(Clock.now()) is some((index, announcement)) {
    publish([announcement], local)
    publish(front.mark_shown(index, Clock.now()), local)
  }
}

// A line that has already arrived comes before the alarm, and before a signal.
fn next_input(alarm: Moment) -> tasks.Next<Input> {
  waiting = tasks.uncanceled(forever, () => queue.try_pop(inbox))
  if waiting is not :not_yet { return waiting }
  (_, next) = tasks.race(() => clock.sleep_until(alarm), () => queue.pop(inbox))
  next
}

fn publish(notices: [Notice], local: Zone) {
  for notice in notices {
    match notice {
      :news(line) => print("{local.format("%H:%M:%S", Clock.now())} {line}\n")
      :page(text) => print(text)
      :refusal(message) => io.print_error("? {message}")
    }
  }
}

// A signal mustn't cut an announcement or the summary short.
fn print(text: Str) { tasks.uncanceled(forever, () => io.write_stdout(text)) }

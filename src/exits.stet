// The ways that a run can end, and which of them decides its exit code.
import io
import system
import unix

pub table Exit     | code: u8 {
  fine             | 0
  input_broke      | 1
  cannot_start     | 2
  output_lost      | 3
  book_lacks_lines | 4
}

// Says on standard error what went wrong, and returns that way to exit.
pub fn complain(exit: Exit, message: Str) -> Exit {
  _ = io.report(exit.code, "carrom: {system.unquoted_line(message)}")
  exit
}

// The highest code wins. A program that was signaled ends by that signal instead, as shells expect,
// unless there are lines to add to the book.
pub fn finish(exits: [Exit], received: unix.SignalKind?) -> u8 {
  if received is some(signal) and not exits.has(:book_lacks_lines) {
    Signals.exit_with_signal(signal)
  }

  exits.map(exit => exit.code).max() else Exit.fine.code
}

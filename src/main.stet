// carrom FIXTURES --boards N --closes HH:MM [--book FILE]
// carrom FIXTURES --book FILE --report
//
// Reads check-ins and scores from standard input, and announces matches on standard output.
import cli
import io
import sockets
import system
import tasks
import time { TimeOfDay }
import zone { Zone }
import ./book { Book }
import ./closing
import ./desk { Desk }
import ./exits { Exit, complain }
import ./hall
import ./inputs { CannotStart }
import ./matches { Allowance, Board, Rest, Rules }
import ./screen { Screen }
import ./summary

// Calls a carrom club's matches to free boards, until the hall closes.
data Options {
  fixtures: cli.File,        // a line for each fixture, such as Asha vs Ben
  boards: Board?,            // how many boards there are, needed for a night
  closes: TimeOfDay?,        // when the hall closes, by a 24-hour clock, needed for a night
  book: cli.File?,           // the results book, which a night reads and adds to
  report: Bool,              // just print the summary of the book
  rest: Rest = 5m,           // a player's rest after a match
  check_in: Allowance = 5m,  // the time to check in after a call
  confirm: Allowance = 5m,   // the time for the second side to report a score
  singles: Allowance = 30m,  // the time to allow for a singles match
  doubles: Allowance = 40m,  // the time to allow for a doubles match
}

Options is cli.Cli {
  fixtures as "FIXTURES", closes as "--closes HH:MM", book as "--book FILE"
}

fn main() -> u8 {
  options = cli.read<Options>("carrom") catch e { return cli.report(e) }
  if options.report { return print_book_summary(options).code }
  boards = options.boards else return complain_of_missing("--boards").code
  closes = options.closes else return complain_of_missing("--closes").code

  // A signal closes the night, which still has to print its summary.
  (ways_ended, received) =
    sockets.until_signal([:int, :term, :hup], 10s, () => run(options, boards, closes))
  exits.finish(ways_ended, received)
}

fn complain_of_missing(option: Str) -> Exit {
  complain(:cannot_start, "{option} is needed (see --help)")
}

fn print_book_summary(options: Options) -> Exit {
  file = options.book else return complain_of_missing("--book")
  games = inputs.read_book(file, inputs.read_list(options.fixtures)) catch e {
    return complain(:cannot_start, e.message)
  }

  io.write_stdout(summary.of_book(games)) catch e {
    return complain(:output_lost, "output was lost: {e}")
  }

  :fine
}

fn run(options: Options, boards: Board, closes: TimeOfDay) -> List<Exit> {
  local = zone.local(system.time_zone()) catch e { return [complain(:cannot_start, "{e}")] }
  var (desk, book) = open_desk(options, boards, closes, local) catch e {
    return [complain(:cannot_start, e.message)]
  }

  night_exit = hold_night(edit desk, edit book, local)

  // This comes after the summary, since the book can be changed while that's held up.
  [night_exit, check_book(book)]
}

fn open_desk(
  options: Options,
  boards: Board,
  closing_time: TimeOfDay,
  local: Zone,
) -> (Desk, Book?) {
  // No night begins whose closing is both on a later date and over 12 hours away.
  claim if succeeds {
    last Clock.now returned began
      and (local.to_local(result.0.night.rules.closes).date <= local.to_local(began).date
        or result.0.night.rules.closes - began <= 12h)
  }

  Options { rest, check_in, confirm, singles, doubles, .. } = options
  list = inputs.read_list(options.fixtures)
  book = options.book.map(file => inputs.open_book(file, list, boards))
  now = Clock.now()
  closes = closing.next_time(closing_time, local, now)
  if closing.is_too_far(closes, local, now) {
    advice = "--closes takes a 24-hour time, such as 22:00"
    fail CannotStart {
      message: "the hall would close tomorrow, in {desk.time_left_text(closes - now)}: {advice}",
    }
  }

  rules = Rules { boards, closes, rest, check_in, confirm, singles, doubles }
  desk = if book is some(kept) {
    Desk.resume(rules, list.roster, kept.games_at_start)
  } else {
    Desk.new(rules, list)
  }

  (desk, book)
}

fn hold_night(edit desk: Desk, edit book: Book?, local: Zone) -> Exit {
  input_failure = hall.run(edit desk, edit book, Screen.open(local)) catch e {
    exit = complain(:output_lost, "output was lost: {e}")
    rescue_summary(desk)
    return exit
  }

  // Ctrl-C also ends the rest of a pipeline, which may take the summary and never pass it on.
  if tasks.is_canceled() and not Terminal.is_terminal(:output) and Terminal.is_terminal(:error) {
    rescue_summary(desk)
  }

  failure = input_failure else return :fine
  complain(:input_broke, "the night closed early: {failure}")
}

// Without a book, this may be the only record of the night.
fn rescue_summary(desk: Desk) {
  io.print_error(summary.of_night(desk.night.games).trim_end())
}

fn check_book(book: Book?) -> Exit {
  shortfall = book?.shortfall() else return :fine
  io.print_error("carrom: {shortfall.message()}")
  :book_lacks_lines
}

// Helpers for the tests in scenes/, which run the real main on a simulated machine. Each file there
// has one subject.
import server/scenarios { CommandResult, HostProcess, run_command }
import ./samples { without_time }

pub const usual = "night --boards 2 --closes 22:00"
pub const with_book = "{usual} --book book"
pub const two_matches = "Asha vs Ben\nChitra vs Dev\n"
pub const four_players = "round robin: Asha, Ben, Chitra, Dev\n"
pub const all_four_here = "here Asha\nhere Ben\nhere Chitra\nhere Dev\n"

// Runs the scene at 19:00, with this fixture list in the file "night".
pub fn with_fixtures(text: Str, scene: fn()) {
  scenarios.run(main, autostart: false, files: [("night", text.bytes)], () => {
    // Each step takes a few simulated milliseconds, which mustn't tip a printed time over a second.
    scenarios.move_clock(24h + time_until(19h + 500ms))
    scene()
  })
}

// Returns how long it is until that time today, in UTC. It's negative if that has passed.
pub fn time_until(time_of_day: Duration) -> Duration {
  time.date(Clock.now()).start_of_day() + time_of_day - Clock.now()
}

// What a command gives if it can't start.
pub fn refusal(message: Str) -> CommandResult {
  CommandResult { exit_code: 2, stderr: "carrom: {message}\n" }
}

// Runs --report, and checks that it leaves the book as it was.
pub fn report_on(list: Str, book: Str) -> CommandResult {
  var result = CommandResult {}
  with_fixtures(list, () => {
    scenarios.write_file("book", book)
    result = run_command("night --book book --report")
    expect scenarios.read_file("book") == book
  })

  result
}

pub type Ending = typed | end_of_input | signal | lost_output | closing_time

pub fn end_night(caller: HostProcess, ending: Ending) {
  match ending {
    :typed => caller.type_text("close\n")
    :end_of_input => caller.close_input()
    :signal => caller.signal(:int)
    :lost_output => {
      caller.close_output()
      caller.type_text("status\n")
    }
    :closing_time => {}
  }
}

pub fn lines_of(text: Str) -> List<Text> { text.lines().map(line => "{line}") }

pub fn without_times(lines: [Text]) -> List<Text> { lines.map(line => without_time(line)) }

// Returns the lines that come between the welcome and any summary.
pub fn news_in(output: Str) -> List<Text> { copy lines_of(output.cut_text("\n\n").0)[2..] }

pub fn summary_in(output: Str) -> Text { output.cut_text("\nSingles standings\n").1 else "" }

// Puts today's date before lines that begin with a time of day, as the book has them.
pub fn dated(lines: [Str]) -> List<Text> { lines.map(line => "{time.date(Clock.now())}T{line}") }

// Writes a book whose lines begin with a time of day, and are dated today.
pub fn write_book(lines: [Str]) { scenarios.write_file("book", "{dated(lines).join("\n")}\n") }

pub fn book_lines() -> List<Text> {
  lines_of(scenarios.read_file("book") else panic("there's no book"))
}

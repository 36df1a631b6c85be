// carrom FIXTURES
import cli
import io
import system
import ./fixtures { FixtureList }

// Calls a carrom club's matches to free boards.
data Options {
  fixtures: cli.File,  // the night's fixture list
}

Options is cli.Cli { fixtures as "FIXTURES" }

// Why the night can't begin.
type CannotStart { message: Text }

fn read_fixtures(file: cli.File) -> FixtureList {
  text = io.read_text(file.path()) catch e { fail CannotStart { message: "{e}" } }
  list = fixtures.parse(text) catch e {
    fail CannotStart { message: "{file}, line {e.number}: {e.problem.message}" }
  }

  if list.fixtures.is_empty() { fail CannotStart { message: "{file} has no fixtures" } }
  list
}

fn report(exit_code: u8, message: Str) -> u8 {
  io.report(exit_code, "carrom: {system.unquoted_line(message)}")
}

fn main() -> u8 {
  options = cli.read<Options>("carrom") catch e { return cli.report(e) }
  list = read_fixtures(options.fixtures) catch e { return report(2, e.message) }
  for fixture in list.fixtures { Console.print(fixture.title()) }
  0
}

// Opens the list and the book that the command line names, or says why they can't be used.
import cli
import io
import ./book { Book }
import ./book_file { BookFile }
import ./fixture_list { FixtureList }
import ./history
import ./matches { Board, Match }

// Why a night can't begin, or why --report has no summary to print.
pub data CannotStart { message: Text }

pub fn read_list(file: cli.File) -> FixtureList {
  text = io.read_text(file.path()) catch e { fail CannotStart { message: "{e}" } }
  list = fixture_list.parse(text) catch e { fail bad_line(file, e.number, e.problem.message) }
  if list.fixtures.is_empty() { fail CannotStart { message: "{file} has no fixtures" } }
  list
}

// Takes the book for a night, and keeps any other night off it.
pub fn open_book(file: cli.File, list: FixtureList, boards: Board) -> Book {
  var opened = BookFile.open(file.path()) catch e {
    message = if e.reason is :busy { "another night is running on {file}" } else { "{e}" }
    fail CannotStart { message }
  }

  games = read_history(file, opened.contents, list, boards)

  // This shows that it can be written, and makes sure of any line that a killed night didn't sync.
  opened.add([]) catch e { fail CannotStart { message: "{e}" } }
  Book.new(opened, games)
}

// Only reads the book, so a night may be running on it.
pub fn read_book(file: cli.File, list: FixtureList) -> List<Match> {
  contents = io.read(file.path()) catch e { fail CannotStart { message: "{e}" } }
  read_history(file, contents, list, boards: none)
}

fn read_history(file: cli.File, contents: [u8], list: FixtureList, boards: Board?) -> List<Match> {
  history.read(contents, list, boards, Clock.now()) catch e {
    fail bad_line(file, e.number, e.problem.message)
  }
}

fn bad_line(file: cli.File, number: Int, problem: Str) -> CannotStart {
  CannotStart { message: "{file}, line {number}: {problem}" }
}

// Keeps the results book up to date with the night.
import io
import tasks
import ./book_file { BookFile }
import ./desk
import ./entries
import ./matches { Match }

// The last line that the book has of a fixture.
type Mark = nothing | under_way | result

// `lines` are those that may not be in the book, from the write that failed onward.
pub data Failure { error: io.Error, lines: List<Text> }

pub type Book { file: BookFile, marks: List<Mark>, pub readonly failure: Failure? = none }

// `games` are as the file has them.
pub fn Book.new(take file: BookFile, games: [Match]) -> Book {
  Book { file, marks: games.map(mark_for) }
}

// Returns the line that says how a match stands, if the book has a line for that.
fn mark_for(game: Match) -> Mark {
  match game.stage {
    :on_board(_, :playing) => :under_way
    :ended(:played(_) | :forfeited(_, _) | :disputed(_, _), _) => :result
    :waiting | :on_board(_, _) | :ended(:carried_over(_), _) => :nothing
  }
}

// Adds a line for each match that has got under way, or has a result, since the last call. Returns
// false if any write has failed, and then tries no more.
pub fn Book.record(edit self, games: [Match]) -> Bool {
  // The next run only has the computer's clock to time a rest by.
  now = Clock.now()
  lines =
    take_due(edit @marks, games).map(index => entries.format(now, desk.progress(games[index])))
  if edit @failure is some(failure) {
    failure.lines.extend(lines)
  } else if not lines.is_empty() {
    // A signal closes the night, which may give results.
    tasks.uncanceled(forever, () => @file.add(lines)) catch error {
      @failure = Failure { error, lines }
    }
  }

  @failure is none
}

// Returns the positions of the matches that need a line, and marks them as having it.
fn take_due(edit marks: List<Mark>, games: [Match]) -> List<Size> {
  require marks.size == games.size

  var due = List<Size>()
  for index, game in games {
    mark = mark_for(game)
    if mark is not :nothing and mark != marks[index] {
      marks[index] = mark
      due.push(index)
    }
  }

  due
}

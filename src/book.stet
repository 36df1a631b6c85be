// Keeps the results book up to date with the night.
import io
import tasks
import ./book_file { BookFile }
import ./desk
import ./entries
import ./matches { Match }
import ./text_lines

// The last line that the book has of a fixture.
type Mark = nothing | under_way | result

// `lines` are those that may not be in the book, from the write that failed onward.
data Failure { error: io.Error, lines: List<Text> }

pub type Book {
  file: BookFile,
  // How far each fixture had got when the book was opened.
  pub readonly games_at_start: List<Match>,
  marks: List<Mark>,
  failure: Failure? = none,
}

// The lines to add to the book by hand, and why.
pub data Shortfall { cause: Cause, lines: List<Text> }
pub type Cause = changed | unreadable(io.Error) | unwritable(io.Error)

// `games` are as the file has them.
pub fn Book.new(take file: BookFile, take games: List<Match>) -> Book {
  Book { file, marks: games.map(mark_for), games_at_start: games }
}

// Returns the kind of line that says how a match stands, if there is one.
fn mark_for(game: Match) -> Mark {
  match game.stage {
    :on_board(_, :playing) => :under_way
    :ended(:played(_) | :forfeited(_, _) | :disputed(_, _), _) => :result
    :waiting | :on_board(_, _) | :ended(:carried_over(_), _) => :nothing
  }
}

// Adds a line for each match that has got under way, or has a result, since the last call. Returns
// false if any write has failed, and then tries no more.
pub fn Book.record(edit self, games: [Match]) -> Bool {
  claim result == (old @failure is none and BookFile.add never failed)
  claim if result {
    last take_due returned due
      and (due.is_empty() or (last BookFile.add(_, added) returned _ and added.size == due.size))
  }

  // The next run only has the computer's clock to time a rest by.
  now = Clock.now()
  lines =
    take_due(edit @marks, games).map(index => entries.format(now, desk.progress(games[index])))
  if edit @failure is some(failure) {
    failure.lines.extend(lines)
  } else if not lines.is_empty() {
    // A signal closes the night, which may give results.
    tasks.uncanceled(forever, () => @file.add(lines)) catch error {
      @failure = Failure { error, lines }
    }
  }

  @failure is none
}

// Returns the positions of the matches that need a line, and marks them as having it.
fn take_due(edit marks: List<Mark>, games: [Match]) -> List<Size> {
  require marks.size == games.size

  // Each result is due once: at the first call that sees it.
  claim marks.size == games.size and every i, game in games {
    if game.stage is :ended(outcome, _) and outcome is not :carried_over(_) {
      marks[i] is :result
        and result.count(index => index == i) == if (old marks)[i] is :result { 0 } else { 1 }
    }
  }

  var due = List<Size>()
  for index, game in games {
    invariant every i in 0..games.size {
      is_due =
        i < index and mark_for(games[i]) is not :nothing and mark_for(games[i]) != (old marks)[i]
      marks[i] == (if is_due { mark_for(games[i]) } else { (old marks)[i] })
        and due.count(other => other == i) == if is_due { 1 } else { 0 }
    }

    mark = mark_for(game)
    if mark is not :nothing and mark != marks[index] {
      marks[index] = mark
      due.push(index)
    }
  }

  due
}

// Finds the lines that were read or written and are no longer in the book, and then those that
// couldn't be written. It leaves the file as it is.
pub fn Book.shortfall(self) -> Shortfall? {
  var cause = Cause.changed

  // A signal closes the night, which still has to be checked.
  found = tasks.uncanceled(forever, () => @file.read_afresh()) catch error {
    cause = :unreadable(error)
    []
  }

  lost = lost_lines(@file.contents.utf8_lossy(), found.utf8_lossy())
  if @failure is some(failure) {
    return Shortfall { cause: :unwritable(failure.error), lines: lost + failure.lines }
  }

  if lost.is_empty() { none } else { Shortfall { cause, lines: lost } }
}

pub fn Shortfall.message(self) -> Text {
  heading: Text = match @cause {
    :changed => "the book was changed during the night"
    :unreadable(error) => "the book couldn't be read: {error}"
    :unwritable(error) => "the book couldn't be written: {error}"
  }

  (["{heading}. It may lack these lines:"] + @lines).join("\n")
}

// A fixture that's listed twice can have the same line twice, so each that's found stands for one.
fn lost_lines(had: Str, found: Str) -> List<Text> {
  var unmatched = Map<Text, Int>(), lost = List<Text>()
  for line in text_lines.split(found) {
    if text_lines.book_key(line) is some(key) { unmatched.increment(key) }
  }

  for line in text_lines.split(had) {
    key = text_lines.book_key(line) else continue
    edit copies = unmatched.get_or_insert(key, 0)
    if copies > 0 { copies -= 1 } else { lost.push(text_lines.plain(line)) }
  }

  lost
}

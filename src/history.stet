// Works out from the results book how far each fixture has got.
import ./entries { Entry, Problem }
import ./fairness
import ./fixture_list { FixtureList }
import ./fixtures { Fixture, Player }
import ./matches { Board, Call, Match }
import ./text_lines

pub data BadLine { number: Int, problem: Problem }

// The positions of each fixture's listings that have no result yet, with the first at the end.
type Unplayed = Map<Fixture, List<Size>>

// An `under way` line whose match goes back on its board, unless a later line shows that it's over.
data Start { line_number: Int, index: Size, fixture: Fixture, board: Board, at: Moment }

// Returns a match for each fixture in the list. A report has no boards, so none goes back on one.
pub fn read(book: [u8], list: FixtureList, boards: Board?, now: Moment) -> List<Match> {
  claim if succeeds { result.map(game => game.fixture) == list.fixtures }
  claim if succeeds and boards is some(last) { fairness.can_begin(result, last) }

  var games = list.fixtures.map(fixture => Match { fixture }), unplayed = Unplayed()
  for index, fixture in reverse list.fixtures { unplayed.get_or_insert(fixture, []).push(index) }

  lines = text_lines.split(book.utf8_lossy()).map(line => text_lines.plain(line))
  garbled = first_garbled_line(book)
  var starts = List<Start>()
  for position, line in lines {
    invariant are_off_boards(games) and are_apart(starts)

    line_number = position + 1
    (index, entry) = {
      if line_number == garbled { fail Problem.not_utf8 }
      if line.is_empty() { continue }
      assign(edit unplayed, entries.parse(line, list.roster))
    } catch problem {
      // Whether an earlier line is bad depends on what all the rest name.
      for later in lines[position..] {
        (board, players) = entries.names_in(later, list.roster)
        forget_named(edit starts, board, players)
      }

      check_boards(starts, boards)
      fail BadLine { number: line_number, problem }
    }

    forget_named(edit starts, entry.board(), entry.fixture.players())
    at = min(entry.at, now)
    match entry.event {
      :ended(outcome) => games[index].restore(entry.fixture, :ended(outcome, at))
      :under_way(board) => if boards is not none and now - at < 2h {
        starts.push(Start { line_number, index, fixture: entry.fixture, board, at })
      }
    }
  }

  check_boards(starts, boards)
  put_back(edit games, starts)
  games
}

fn put_back(edit games: List<Match>, starts: [Start]) {
  proved require are_off_boards(games) and are_apart(starts)
  claim games.map(game => game.fixture) == (old games).map(game => game.fixture)
  claim every boards: Int {
    if every start in starts { start.board <= boards } { fairness.can_begin(games, boards) }
  }

  for Start { index, fixture, board, at, .. } in starts {
    invariant every i, game in games {
      game == (old games)[i]
        or (game.stage is :on_board(call, :playing) and call.is_from_book and any start in starts {
          start.index == i and start.fixture == game.fixture and start.board == call.board
        })
    }

    games[index].restore(fixture, :on_board(Call { board, at, is_from_book: true }, :playing))
  }
}

fn forget_named(edit starts: List<Start>, board: Board?, players: [Player]) {
  claim every start in starts {
    (old starts).has(start)
      and start.board != board
      and every player in players { not start.fixture.has(player) }
  }

  starts.retain(
    start => start.board != board and not players.any(player => start.fixture.has(player))
  )
}

fn check_boards(starts: [Start], boards: Board?) {
  last = boards else return
  if starts.first_where(start => start.board > last) is some(beyond) {
    fail BadLine { number: beyond.line_number, problem: :no_such_board }
  }
}

fn first_garbled_line(book: [u8]) -> Int? {
  at = try book.find_invalid_utf8()
  text_lines.split(book[..=at].utf8_lossy()).size
}

// Returns the position of the fixture that a line is about, and the line with its sides in the
// list's order. A result uses that fixture up.
fn assign(edit unplayed: Unplayed, written: Entry) -> (Size, Entry) {
  for entry in [written, written.turned_round()] {
    edit positions = unplayed.get(entry.fixture) else continue
    index = copy positions.last() else continue
    if entry.event is :ended(_) { _ = positions.pop() }
    return (index, entry)
  }

  is_listed = unplayed.has(written.fixture) or unplayed.has(written.fixture.turned_round())
  fail if is_listed { Problem.no_fixture_left } else { Problem.no_such_fixture }
}

// The rest is only for the claims.

spec fn are_off_boards(games: [Match]) -> Bool {
  every game in games {
    game.stage is not :on_board(_, _) and fairness.names_real_absentees(game)
  }
}

spec fn are_apart(starts: [Start]) -> Bool {
  every a in starts {
    every b in starts {
      a == b or (a.board != b.board and not fairness.share_a_player(a.fixture, b.fixture))
    }
  }
}

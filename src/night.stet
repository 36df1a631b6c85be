// The state of the night. Each change is given the time, and returns the positions of the matches
// that there's news of.
import ./fixtures { Fixture, Player }
import ./matches { Board, Call, Match, Points, Report, Rules, Score }
import ./priority

pub type Night {
  pub readonly rules: Rules,
  pub readonly games: List<Match>,
  // The players who missed a call, and haven't checked in since.
  pub readonly absent: Set<Player>,
}

pub fn Night.new(rules: Rules, fixtures: [Fixture]) -> Night {
  Night { rules, games: fixtures.map(fixture => Match { fixture }), absent: Set() }
}

// Calls one match, if there's a free board and a match for it.
pub fn Night.call_next(edit self, now: Moment) -> Size? {
  board = try @free_board()
  index = try priority.next_match(@games, @rules, @absent, now)
  @games[index].call(Call { board, at: now })
  index
}

fn Night.free_board(self) -> Board? {
  taken = Set.of(@games.filter_map(game => game.board()))
  for board in 1..=@rules.boards {
    if not taken.has(board) { return board }
  }

  none
}

fn Night.find_on_board(self, player: Player) -> Size? {
  @games.find_where(game => game.stage is :on_board(_, _) and game.fixture.has(player))
}

// Notes that a player is in the hall, and checks them in if they've been called.
pub fn Night.check_in(edit self, player: Player) -> Size? {
  @absent.swap_remove(player)
  index = try @find_on_board(player)
  @games[index].check_in(player)
  index
}

// Takes a score from a player's point of view. Returns none if they aren't playing.
pub fn Night.report(edit self, player: Player, own: Points, other: Points, now: Moment) -> Size? {
  index = try @find_on_board(player)
  report = if @games[index].fixture.home.has(player) {
    Report { by: :home, score: Score { home: own, away: other } }
  } else {
    Report { by: :away, score: Score { home: other, away: own } }
  }

  if @games[index].report(report, now) { index } else { none }
}

// Ends the matches whose deadlines have come.
pub fn Night.expire(edit self, now: Moment) -> List<Size> {
  var ended = List<Size>()
  for index in 0..@games.size {
    missing = @games[index].missing()
    if @games[index].expire(@rules, now) {
      @absent.extend(missing)
      ended.push(index)
    }
  }

  ended
}

pub fn Night.close(edit self, now: Moment) {
  for index in 0..@games.size { @games[index].close(now) }
}

pub fn Night.is_over(self) -> Bool { @games.all(game => game.stage is :ended(_, _)) }

// Returns the next time that a deadline comes or a rest ends, if the calls that were due at `now`
// have been made.
pub fn Night.next_alarm(self, now: Moment) -> Moment {
  var alarm = @rules.closes
  for game in @games {
    if game.deadline(@rules) is some(deadline) { alarm = min(alarm, deadline) }
    if game.rest_ends(@rules) is some(rested) and rested > now { alarm = min(alarm, rested) }
  }

  alarm
}

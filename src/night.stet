// The state of the night. Each change is given the time, and returns the positions of the matches
// that there's news of.
import ./fairness
import ./fixtures { Fixture, Player }
import ./matches { Board, Call, Match, Points, Report, Rules, Score }
import ./priority

pub type Night {
  pub readonly rules: Rules,
  pub readonly games: List<Match>,
  // The players who missed a call, and haven't checked in since.
  pub readonly absent: Set<Player>,
  // The players who have said that they're away, and haven't checked in since.
  pub readonly stepped_away: Set<Player> = Set(),
}
  claim every game in @games { fairness.has_real_board(game, @rules) }
  claim every game in @games { fairness.names_real_absentees(game) }
  claim every i in 0..@games.size {
    every j in 0..@games.size {
      i == j or fairness.leaves_room_for(@games[i], @games[j], @rules)
    }
  }
  // Nobody who's away has a call or a board, or counts as absent.
  claim every game in @games {
    if game.stage is :on_board(_, _) { not fairness.has_any_of(@stepped_away, game) }
  }
  claim every player in @stepped_away { not @absent.has(player) }
  // So there's never a walkover in a match of theirs.
  claim every method {
    every i, before in old @games {
      if fairness.has_any_of(old @stepped_away, before)
          or fairness.has_any_of(@stepped_away, before) {
        @games[i].stage is not :ended(:forfeited(_, _), _) or @games[i] == before
      }
    }
  }
  claim every method except [move_closing] { @rules == old @rules }
  // No fixture is lost or swapped, and each only moves on in the ways that are fair.
  claim every method {
    @games.size == (old @games).size and every i in 0..@games.size {
      @games[i].fixture == (old @games)[i].fixture
        and fairness.may_become((old @games)[i], @games[i].stage, @rules)
    }
  }
  // Only closing the night can end a match before its time is up, unless both sides have reported.
  claim every method except [close] {
    every i, before in old @games { not fairness.is_cut_short(before, @games[i], @rules) }
  }
  // Only a missed call makes a player absent, and only they can undo that.
  claim every method except [expire, close, check_in, step_away] { @absent == old @absent }
  // Only a player's own word makes them away, or brings them back.
  claim every method except [step_away, check_in] { @stepped_away == old @stepped_away }
  // Nothing but going away lets a match jump the queue, and nothing takes that from it.
  claim every method except [step_away] {
    every i, before in old @games { @games[i].was_withdrawn == before.was_withdrawn }
  }
  // Each step toward play has just one way to be taken.
  claim every method except [call_next] {
    every i, before in old @games {
      if before.stage is :waiting { fairness.is_same_or_ended(before, @games[i]) }
    }
  }
  claim every method except [mark_shown, step_away] {
    every i, before in old @games {
      if before.stage is :on_board(_, :announcing) { fairness.is_same_or_ended(before, @games[i]) }
    }
  }
  claim every method except [check_in, step_away] {
    every i, before in old @games {
      if before.stage is :on_board(_, :checking_in(_)) {
        fairness.is_same_or_ended(before, @games[i])
      }
    }
  }
  // Scores only come from reports, so a deadline can't turn one side's word into a result.
  claim every method except [report] {
    every i in 0..@games.size {
      if @games[i].stage is :on_board(_, :reported(_, _))
          | :ended(:played(_) | :disputed(_, some(_)), _) {
        @games[i] == (old @games)[i]
      }
    }
  }

pub fn Night.new(rules: Rules, fixtures: [Fixture]) -> Night {
  claim result.rules == rules and result.games.size == fixtures.size
  claim every i, game in result.games { game.fixture == fixtures[i] and game.stage is :waiting }
  claim result.stepped_away.is_empty() and every game in result.games { not game.was_withdrawn }

  Night { rules, games: fixtures.map(fixture => Match { fixture }), absent: Set() }
}

// Begins a night whose fixtures have got as far as the book says.
pub fn Night.resume(rules: Rules, games: [Match]) -> Night {
  proved require fairness.can_begin(games, rules.boards)
  claim result.rules == rules and result.games == games and result.stepped_away.is_empty()

  Night { rules, games, absent: Set() }
}

// The computer's clock may be set, or run on while the night's own time stands still.
pub fn Night.move_closing(edit self, closes: Moment) {
  claim @rules == Rules { ..old @rules, closes } and @games == old @games

  @rules.closes = closes
}

// Calls one match, if there's a free board and a match for it. Its time to check in doesn't run
// until `mark_shown`.
pub fn Night.call_next(edit self, now: Moment) -> Size? {
  claim if result is some(called) {
    called < @games.size
      and (old @games)[called].stage is :waiting
      and @games[called].stage is :on_board(call, :announcing)
      and call.at == now
  }

  claim if result is some(called) {
    fairness.goes_first(called, old @games, @rules, @absent, @stepped_away, now)
  }

  // Nobody is passed over for players who all have fewer games left, unless their own match has
  // someone absent, or the other was withdrawn and theirs wasn't.
  claim if result is some(called) {
    every other in old @games {
      if fairness.can_call(other, old @games, @rules, @stepped_away, now)
          and (other.was_withdrawn or not @games[called].was_withdrawn)
          and every player in other.fixture.home + other.fixture.away { not @absent.has(player) } {
        every passed_over in other.fixture.home + other.fixture.away {
          any player in @games[called].fixture.home + @games[called].fixture.away {
            fairness.games_left(player, old @games) >= fairness.games_left(passed_over, old @games)
          }
        }
      }
    }
  }

  // A withdrawn match that's ready, with nobody absent, only waits for another that was withdrawn.
  claim if result is some(called) {
    every other in old @games {
      if other.was_withdrawn
          and fairness.can_call(other, old @games, @rules, @stepped_away, now)
          and not fairness.has_any_of(@absent, other) {
        @games[called].was_withdrawn
      }
    }
  }

  // It's called to the lowest free board.
  claim if result is some(called) {
    @games[called].stage is :on_board(call, _)
      and every lower in 1..call.board { fairness.is_taken(lower, old @games) }
  }

  claim (result is none) == fairness.has_nothing_to_call(old @games, @rules, @stepped_away, now)
  claim every i, before in old @games { result == i or @games[i] == before }

  board = try @free_board()
  index = try priority.next_match(@games, @rules, @absent, @stepped_away, now)
  @games[index].call(Call { board, at: now })
  index
}

// Notes that the hall could see this match's call by `now`.
pub fn Night.mark_shown(edit self, index: Size, now: Moment) {
  claim fairness.ended_at(now, old @games, @games)

  // A call that stands still fits, and awaits all of its players, who have their whole time from
  // now.
  claim every i, before in old @games {
    if i == index and before.stage is :on_board(made, :announcing) {
      @games[i].stage is :ended(:carried_over(:held_up), _)
        or (@games[i].stage is :on_board(call, :checking_in(missing))
          and fairness.fits(before.fixture, @rules, now)
          and call.at == max(made.at, now)
          and missing == before.fixture.home + before.fixture.away)
    } else {
      @games[i] == before
    }
  }

  @games[index].mark_shown(@rules, now)
}

fn Night.free_board(self) -> Board? {
  claim if result is some(free) {
    free <= @rules.boards
      and not fairness.is_taken(free, @games)
      and every lower in 1..free { fairness.is_taken(lower, @games) }
  } else {
    every board in 1..=@rules.boards { fairness.is_taken(board, @games) }
  }

  taken = Set.of(@games.filter_map(game => game.board()))
  for board in 1..=@rules.boards {
    if not taken.has(board) { return board }
  }

  none
}

fn Night.find_on_board(self, player: Player) -> Size? {
  @games.find_where(game => game.stage is :on_board(_, _) and game.fixture.has(player))
}

// Notes that a player is in the hall, and checks them in if they've been called.
pub fn Night.check_in(edit self, player: Player) -> Size? {
  // Nobody who has checked in is still awaited, so they can't be named as absent.
  claim every game in @games {
    not (game.fixture.has(player) and game.missing().has(player))
  }

  // The others are still awaited, so play only begins with the last of them.
  claim every i, before in old @games {
    if before.stage is :on_board(_, :checking_in(awaited)) and awaited.has(player) {
      match @games[i].stage {
        :on_board(_, :checking_in(missing)) => missing == awaited.filter(other => other != player)
        :on_board(_, :playing) => every other in awaited { other == player }
        else => false
      }
    } else {
      @games[i] == before
    }
  }

  claim every i, game in @games { game.outcome() == (old @games)[i].outcome() }
  claim every other: Player {
    @absent.has(other) == ((old @absent).has(other) and other != player)
      and @stepped_away.has(other) == ((old @stepped_away).has(other) and other != player)
  }

  @absent.swap_remove(player)
  @stepped_away.swap_remove(player)
  index = try @find_on_board(player)
  @games[index].check_in(player)
  index
}

pub data MatchUnderWay {}

// Keeps a player from being called until they check in, and withdraws any call that they have.
pub fn Night.step_away(edit self, player: Player) -> Size? {
  // It's refused just if their match is under way, and then nothing changes.
  claim fails == any game in old @games {
    fairness.is_under_way(game) and fairness.plays_in(player, game)
  }

  claim if fails { self == old self }

  // It never gives or changes a result, or disturbs a match that's under way.
  claim every i, before in old @games {
    @games[i].outcome() == before.outcome()
      and if fairness.is_under_way(before) { @games[i] == before }
  }

  // Their own call is withdrawn, and no other match changes.
  claim if succeeds {
    every i, before in old @games {
      if before.stage is :on_board(_, _) and fairness.plays_in(player, before) {
        result == i and @games[i].stage is :waiting and @games[i].was_withdrawn
      } else {
        result != i and @games[i] == before
      }
    }
  }

  claim if succeeds {
    every other: Player {
      @stepped_away.has(other) == ((old @stepped_away).has(other) or other == player)
        and @absent.has(other) == ((old @absent).has(other) and other != player)
    }
  }

  called = @find_on_board(player)
  if called is some(index) and not @games[index].withdraw() { fail MatchUnderWay {} }
  @absent.swap_remove(player)
  @stepped_away.add(player)
  called
}

// Takes a score from a player's point of view. Returns none if they aren't playing.
pub fn Night.report(edit self, player: Player, own: Points, other: Points, now: Moment) -> Size? {
  // A score is taken if all the players of this player's match have checked in, and otherwise
  // refused. It changes no other match.
  claim every i, before in old @games {
    if before.stage is :on_board(_, :playing | :reported(_, _))
        and fairness.plays_in(player, before) {
      result == i and @games[i].stage is not :on_board(_, :playing)
    } else {
      result != i and @games[i] == before
    }
  }

  // The time to confirm runs from the first report, and a correction doesn't move it.
  claim every i, game in @games {
    if game.stage is :on_board(_, :reported(_, since)) {
      since == if (old @games)[i].stage is :on_board(_, :reported(_, first)) { first } else { now }
    }
  }

  claim if result is some(taken) { taken < @games.size }

  // When one side has reported, a report from the other ends the match. It's played if the two
  // agree, and otherwise disputed, with both reports kept. Nothing else that's reported ends one.
  claim every i, before in old @games {
    if before.stage is :on_board(_, :reported(first, _))
        and before.fixture.has(player)
        and before.fixture.home.has(player) == (first.by is :away) {
      agrees = if first.by is :home {
        first.score.home == other and first.score.away == own
      } else {
        first.score.home == own and first.score.away == other
      }

      @games[i].stage is :ended(outcome, at)
        and at == now
        and if agrees {
          outcome == :played(first.score)
        } else {
          outcome is :disputed(_, some(second)) and fairness.records(second, own, other)
        }
    } else {
      @games[i].outcome() == before.outcome()
    }
  }

  // A report or a correction that's waiting for the other side is kept as it was made, under its
  // own side's name.
  claim every i, game in @games {
    if game.stage is :on_board(_, :reported(kept, _)) and result == i {
      (if kept.by is :home { game.fixture.home } else { game.fixture.away }).has(player)
        and fairness.records(kept, own, other)
    }
  }

  index = try @find_on_board(player)
  report = if @games[index].fixture.home.has(player) {
    Report { by: :home, score: Score { home: own, away: other } }
  } else {
    Report { by: :away, score: Score { home: other, away: own } }
  }

  if @games[index].report(report, now) { index } else { none }
}

// Ends the matches whose deadlines have come.
pub fn Night.expire(edit self, now: Moment) -> List<Size> {
  claim fairness.ended_at(now, old @games, @games)
  claim every i, before in old @games {
    if fairness.is_overdue(before, @rules, now) {
      @games[i].stage is :ended(_, _) and result.has(i)
    } else {
      @games[i] == before and not result.has(i)
    }
  }

  claim every player: Player {
    @absent.has(player)
      == ((old @absent).has(player) or fairness.misses_a_call(player, old @games, @rules, now))
  }

  claim if now >= @rules.closes {
    every game in @games { game.stage is :ended(_, _) }
  }

  var ended = List<Size>()
  for index in 0..@games.size {
    invariant every i, before in old @games {
      if i < index and fairness.is_overdue(before, @rules, now) {
        @games[i].stage is :ended(_, _) and ended.has(i)
      } else {
        @games[i] == before and not ended.has(i)
      }
    }

    missing = @games[index].missing()
    if @games[index].expire(@rules, now) {
      @absent.extend(missing)
      ended.push(index)
    }
  }

  ended
}

// Deadlines come first, so that closing can't cost anyone a walkover that's due.
pub fn Night.close(edit self, now: Moment) {
  claim fairness.ended_at(now, old @games, @games)
  claim every game in @games { game.stage is :ended(_, _) }

  _ = @expire(now)
  for index in 0..@games.size { @games[index].close(now) }
}

pub fn Night.is_over(self) -> Bool {
  claim result == every game in @games { game.stage is :ended(_, _) }

  @games.all(game => game.stage is :ended(_, _))
}

// Returns the next time that a deadline comes or a rest ends, if the calls that were due at `now`
// have been made.
pub fn Night.next_alarm(self, now: Moment) -> Moment {
  // Until then no time runs out, and no rest ends, so sleeping leaves no board idle.
  claim every later: Moment {
    if now <= later < result {
      every game in @games {
        not fairness.is_overdue(game, @rules, later)
          and fairness.is_occupying(game, @rules, later) == fairness.is_occupying(game, @rules, now)
      }
    }
  }

  // It's only in the past if something is overdue, so the caller doesn't spin.
  claim result > now
    or now >= @rules.closes
    or any game in @games { fairness.is_overdue(game, @rules, now) }

  var alarm = @rules.closes
  for game in @games {
    if game.deadline(@rules) is some(deadline) { alarm = min(alarm, deadline) }
    if game.rest_ends(@rules) is some(rested) and rested > now { alarm = min(alarm, rested) }
  }

  alarm
}

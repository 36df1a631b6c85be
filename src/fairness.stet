// The terms that the night's claims are stated in. They call none of the code that they judge, so
// that a slip there can't change them too.
import ./fixtures { Fixture, Player }
import ./matches { Call, Match, Outcome, Phase, Report, Rules, Stage }

// The match could still finish if it were called at this time, and its players checked in last
// thing.
pub spec fn fits(fixture: Fixture, rules: Rules, at: Moment) -> Bool {
  length = if fixture.home.size == 1 { rules.singles } else { rules.doubles }
  rules.closes - at >= rules.check_in + length
}

// Whatever the match is waiting for, its time has run out.
pub spec fn is_overdue(game: Match, rules: Rules, now: Moment) -> Bool {
  match game.stage {
    :waiting | :on_board(_, :announcing) => not fits(game.fixture, rules, now)
    :on_board(call, :checking_in(_)) => now >= call.at + rules.check_in or now >= rules.closes
    :on_board(_, :playing) => now >= rules.closes
    :on_board(_, :reported(_, since)) => now >= since + rules.confirm or now >= rules.closes
    :ended(_, _) => false
  }
}

pub spec fn may_become(game: Match, next: Stage, rules: Rules) -> Bool {
  // An outcome is final.
  if game.stage is :ended(_, _) { return next == game.stage }
  match next {
    :waiting => game.stage is :waiting | :on_board(_, :announcing | :checking_in(_))
    :on_board(call, phase) => keeps_call(game.stage, call, phase)
      and if game.stage is :waiting { fits(game.fixture, rules, call.at) and not call.is_from_book }
    :ended(outcome, at) => is_earned(outcome, game, rules, at)
  }
}

spec fn is_earned(outcome: Outcome, game: Match, rules: Rules, at: Moment) -> Bool {
  (home, away) = (game.fixture.home, game.fixture.away)
  is_time_up = is_overdue(game, rules, at)
  match outcome {
    :played(score) => game.stage is :on_board(_, :reported(first, _)) and first.score == score
    :disputed(report, answer) => game.stage is :on_board(_, :reported(first, _))
      and first == report
      and if answer is some(second) { second.by != first.by and second.score != first.score }
    :forfeited(winner, absent) => has_had_time_to_check_in(game, rules, at)
      and game.stage is :on_board(_, :checking_in(missing))
      and absent == missing
      and every player in missing {
        not (if winner is :home { home } else { away }).has(player)
      }
    :carried_over(:both_absent) => has_had_time_to_check_in(game, rules, at)
      and game.stage is :on_board(_, :checking_in(missing))
      and (any player in missing { home.has(player) })
      and (any player in missing { away.has(player) })
    :carried_over(:no_time) => is_time_up and game.stage is :waiting
    :carried_over(:held_up) => is_time_up and game.stage is :on_board(_, :announcing)
    :carried_over(:unfinished) => game.stage is :on_board(_, :playing)
      or (game.stage is :on_board(_, :checking_in(_))
        and is_time_up
        and not has_had_time_to_check_in(game, rules, at))
    :carried_over(:closed_early) =>
      not is_time_up and game.stage is :waiting | :on_board(_, :announcing | :checking_in(_))
    :carried_over(:not_played) => false  // Only `--report` gives this reason.
  }
}

// All of that time has passed since the call was shown, and the hall was open for it.
spec fn has_had_time_to_check_in(game: Match, rules: Rules, now: Moment) -> Bool {
  game.stage is :on_board(call, :checking_in(_))
    and call.at + rules.check_in <= min(now, rules.closes)
}

// The match has been ended before its time was up, and without a word from both sides.
pub spec fn is_cut_short(before: Match, after: Match, rules: Rules) -> Bool {
  :ended(outcome, at) = after.stage else return false
  before.stage is not :ended(_, _)
    and outcome is not :played(_) | :disputed(_, some(_))
    and not is_overdue(before, rules, at)
}

// A call stands as it was shown, and nobody who has answered it is awaited again.
spec fn keeps_call(stage: Stage, call: Call, phase: Phase) -> Bool {
  :on_board(first_call, earlier) = stage else return true
  if earlier is :announcing {
    return call == Call { ..first_call, at: call.at } and call.at >= first_call.at
  }

  if call != first_call or phase is :announcing { return false }
  :checking_in(missing) = phase else return true
  earlier is :checking_in(awaited) and every player in missing { awaited.has(player) }
}

// The report has the points that its side gave, each for the right side.
pub spec fn records(report: Report, own: Int, other: Int) -> Bool {
  (home, away) = (report.score.home, report.score.away)
  if report.by is :home { home == own and away == other } else { away == own and home == other }
}

pub spec fn plays_in(player: Player, game: Match) -> Bool {
  game.fixture.home.has(player) or game.fixture.away.has(player)
}

pub spec fn has_any_of(players: Set<Player>, game: Match) -> Bool {
  any player in game.fixture.home + game.fixture.away { players.has(player) }
}

pub spec fn is_under_way(game: Match) -> Bool {
  game.stage is :on_board(_, :playing | :reported(_, _))
}

pub spec fn is_same_or_ended(before: Match, after: Match) -> Bool {
  after == before or after.stage is :ended(_, _)
}

// A match only waits for its own players, and a walkover is only given against a side that has one
// missing, to a side that hasn't.
pub spec fn names_real_absentees(game: Match) -> Bool {
  (home, away) = (game.fixture.home, game.fixture.away)
  match game.stage {
    :on_board(_, :checking_in(missing)) => missing.size > 0
      and every player in missing { home.has(player) or away.has(player) }
    :ended(outcome, _) => blames_the_losers(outcome, game.fixture)
    else => true
  }
}

pub spec fn blames_the_losers(outcome: Outcome, fixture: Fixture) -> Bool {
  :forfeited(winner, absent) = outcome else return true
  absent.size > 0 and every player in absent {
    fixture.home.has(player) == (winner is :away) and fixture.away.has(player) == (winner is :home)
  }
}

// Every match that has just ended has the time right, which its players' rest runs from.
pub spec fn ended_at(now: Moment, before: [Match], after: [Match]) -> Bool {
  before.size == after.size and every i, game in after {
    if game.stage is :ended(_, at) { at == now or game == before[i] }
  }
}

pub spec fn has_real_board(game: Match, rules: Rules) -> Bool {
  :on_board(call, _) = game.stage else return true
  call.board <= rules.boards
}

// A match on a board shares neither it nor a player with another. If this run called it, that
// wasn't until its players had rested from the other.
pub spec fn leaves_room_for(other: Match, game: Match, rules: Rules) -> Bool {
  :on_board(call, _) = game.stage else return true
  match other.stage {
    :on_board(other_call, _) =>
      other_call.board != call.board and not share_a_player(game.fixture, other.fixture)
    :ended(:played(_) | :disputed(_, _), finished) => call.is_from_book
      or call.at >= finished + rules.rest
      or not share_a_player(game.fixture, other.fixture)
    :waiting | :ended(:forfeited(_, _) | :carried_over(_), _) => true
  }
}

// What a book may hand on to a night: results, matches that wait, and matches that are back on
// boards of their own, with nobody in two of them.
pub spec fn can_begin(games: [Match], boards: Int) -> Bool {
  every i, game in games {
    names_real_absentees(game)
      and if game.stage is :on_board(call, phase) {
        call.is_from_book
          and phase is :playing
          and call.board <= boards
          and every j, other in games {
            if j != i and other.stage is :on_board(other_call, _) {
              other_call.board != call.board and not share_a_player(game.fixture, other.fixture)
            }
          }
      }
  }
}

pub spec fn share_a_player(a: Fixture, b: Fixture) -> Bool {
  any player in a.home + a.away { (b.home + b.away).has(player) }
}

// The players of this match are at its board, or resting after it.
pub spec fn is_occupying(game: Match, rules: Rules, now: Moment) -> Bool {
  game.stage is :on_board(_, _)
    or (game.stage is :ended(:played(_) | :disputed(_, _), finished)
      and now < finished + rules.rest)
}

// Only a free board is needed for this match to be called.
pub spec fn can_call(
  game: Match,
  games: [Match],
  rules: Rules,
  stepped_away: Set<Player>,
  now: Moment,
) -> Bool {
  game.stage is :waiting
    and fits(game.fixture, rules, now)
    and not has_any_of(stepped_away, game)
    and every other in games {
      not (is_occupying(other, rules, now) and share_a_player(game.fixture, other.fixture))
    }
}

pub spec fn is_taken(board: Int, games: [Match]) -> Bool {
  any game in games { game.stage is :on_board(call, _) and call.board == board }
}

// No board stands idle while a match could be called.
pub spec fn has_nothing_to_call(
  games: [Match],
  rules: Rules,
  stepped_away: Set<Player>,
  now: Moment,
) -> Bool {
  (every board in 1..=rules.boards { is_taken(board, games) })
    or every game in games { not can_call(game, games, rules, stepped_away, now) }
}

pub spec fn games_left(player: Player, games: [Match]) -> Int {
  games.count(game => game.stage is :waiting and plays_in(player, game))
}

// What gives a match its turn: whether any of its players is absent, whether it was withdrawn, and
// the games that they have left. A side's first and last players are all of it, so `sum_of_four`
// counts a singles player twice, and is four times the average for either kind of match.
pub spec data Urgency { has_absentee: Bool, was_withdrawn: Bool, most_left: Int, sum_of_four: Int }

pub spec fn urgency(game: Match, games: [Match], absent: Set<Player>) -> Urgency {
  (home, away) = (game.fixture.home, game.fixture.away)
  (a, b) = (games_left(home[0], games), games_left(home[home.size - 1], games))
  (c, d) = (games_left(away[0], games), games_left(away[away.size - 1], games))
  Urgency {
    has_absentee: any player in home + away { absent.has(player) },
    was_withdrawn: game.was_withdrawn,
    most_left: max(max(a, b), max(c, d)),
    sum_of_four: a + b + c + d,
  }
}

spec fn is_more_urgent(a: Urgency, b: Urgency) -> Bool {
  if a.has_absentee != b.has_absentee { return b.has_absentee }
  if a.was_withdrawn != b.was_withdrawn { return a.was_withdrawn }
  if a.most_left != b.most_left { return a.most_left > b.most_left }
  a.sum_of_four > b.sum_of_four
}

// No other match that can be called is more urgent, or as urgent and listed earlier.
pub spec fn goes_first(
  chosen: Int,
  games: [Match],
  rules: Rules,
  absent: Set<Player>,
  stepped_away: Set<Player>,
  now: Moment,
) -> Bool {
  0 <= chosen < games.size and every i, other in games {
    if can_call(other, games, rules, stepped_away, now) {
      ours = urgency(games[chosen], games, absent)
      theirs = urgency(other, games, absent)
      is_more_urgent(ours, theirs) or (ours == theirs and chosen <= i)
    }
  }
}

pub spec fn misses_a_call(player: Player, games: [Match], rules: Rules, now: Moment) -> Bool {
  any game in games {
    game.stage is :on_board(_, :checking_in(missing))
      and missing.has(player)
      and is_overdue(game, rules, now)
  }
}

// The terms that the night's claims are stated in. They call none of the code that they judge, so
// that a slip there can't change them too.
import ./fixtures { Fixture, Player }
import ./matches { Call, Match, Phase, Rules, Stage }

pub spec fn may_become(game: Match, next: Stage, rules: Rules) -> Bool {
  // An outcome is final.
  if game.stage is :ended(_, _) { return next == game.stage }
  match next {
    :ended(:forfeited(winner, absent), at) => game.stage is :on_board(call, :checking_in(missing))
      and at >= call.at + rules.check_in
      and absent == missing
      and every player in missing {
        not (if winner is :home { game.fixture.home } else { game.fixture.away }).has(player)
      }
    :ended(:played(score), _) =>
      game.stage is :on_board(_, :reported(first, _)) and first.score == score
    :ended(:disputed(_, _), _) => game.stage is :on_board(_, :reported(_, _))
    :waiting => game.stage is :waiting
    :on_board(call, phase) => keeps_call(game.stage, call, phase)
    :ended(:carried_over(_), _) => true
  }
}

// A call stands as it was shown, and nobody who has answered it is awaited again.
spec fn keeps_call(stage: Stage, call: Call, phase: Phase) -> Bool {
  :on_board(first_call, earlier) = stage else return true
  if earlier is :announcing {
    return call.board == first_call.board and call.at >= first_call.at
  }

  if call != first_call or phase is :announcing { return false }
  :checking_in(missing) = phase else return true
  earlier is :checking_in(awaited) and every player in missing { awaited.has(player) }
}

pub spec fn plays_in(player: Player, game: Match) -> Bool {
  game.fixture.home.has(player) or game.fixture.away.has(player)
}

pub spec fn is_same_or_ended(before: Match, after: Match) -> Bool {
  after == before or after.stage is :ended(_, _)
}

// A match only waits for its own players, and a walkover is only given against a side that has one
// missing, to a side that hasn't.
pub spec fn names_real_absentees(game: Match) -> Bool {
  (home, away) = (game.fixture.home, game.fixture.away)
  match game.stage {
    :on_board(_, :checking_in(missing)) => missing.size > 0
      and every player in missing { home.has(player) or away.has(player) }
    :ended(:forfeited(winner, absent), _) => absent.size > 0 and every player in absent {
      home.has(player) == (winner is :away) and away.has(player) == (winner is :home)
    }
    else => true
  }
}

// Every match that has just ended has the time right, which its players' rest runs from.
pub spec fn ended_at(now: Moment, before: [Match], after: [Match]) -> Bool {
  before.size == after.size and every i, game in after {
    if game.stage is :ended(_, at) { at == now or game == before[i] }
  }
}

// A match that has been called has a real board, and time to finish after the latest check-in.
pub spec fn is_within_limits(game: Match, rules: Rules) -> Bool {
  :on_board(call, _) = game.stage else return true
  length = if game.fixture.home.size == 1 { rules.singles } else { rules.doubles }
  call.board <= rules.boards and rules.closes - call.at >= rules.check_in + length
}

// A match on a board shares neither it nor a player with another, and wasn't called until its
// players had rested from the other.
pub spec fn leaves_room_for(other: Match, game: Match, rules: Rules) -> Bool {
  :on_board(call, _) = game.stage else return true
  match other.stage {
    :on_board(other_call, _) =>
      other_call.board != call.board and not share_a_player(game.fixture, other.fixture)
    :ended(:played(_) | :disputed(_, _), finished) =>
      call.at >= finished + rules.rest or not share_a_player(game.fixture, other.fixture)
    :waiting | :ended(:forfeited(_, _) | :carried_over(_), _) => true
  }
}

pub spec fn share_a_player(a: Fixture, b: Fixture) -> Bool {
  any player in a.home + a.away { (b.home + b.away).has(player) }
}

import ./samples { minute, says, usual_rules }

fn called() -> Match {
  var game = Match { fixture: Fixture { home: ["A", "B"], away: ["C", "D"] } }
  game.call(Call { board: 1, at: minute(0) })
  game.mark_shown(usual_rules(), minute(0))
  game
}

fn checked_in(players: [Player]) -> Match {
  var game = called()
  for player in players { game.check_in(player) }
  game
}

fn in_play() -> Match { checked_in(["A", "B", "C", "D"]) }

test "play begins only when all four have checked in" {
  var game = checked_in(["A", "A", "B", "C", "X"])
  expect game.stage is :on_board(_, :checking_in(["D"]))
  expect not game.report(says(:home, 25, 0), minute(1))
  game.check_in("D")
  expect game.stage is :on_board(_, :playing)
}

test "matching reports end a match, and its players rest" {
  var game = in_play()
  expect game.report(says(:away, 25, 12), minute(20)) and game.board() == 1
  expect game.report(says(:home, 25, 12), minute(21)) and game.board() is none
  expect game.outcome() == :played(Score { home: 25, away: 12 })
  expect game.holds_players(usual_rules(), minute(31) - 1us)
  expect not game.holds_players(usual_rules(), minute(31))
}

test "reports that differ free the board, and can't be changed afterward" {
  var game = in_play()
  _ = game.report(says(:home, 25, 12), minute(20))
  _ = game.report(says(:away, 25, 13), minute(21))
  expect not game.report(says(:away, 25, 12), minute(22))
  expect game.outcome() == :disputed(says(:home, 25, 12), says(:away, 25, 13))
  expect game.board() is none and game.rest_ends(usual_rules()) == minute(31)
}

test "a side can correct its report, but can't confirm it or win more time" {
  var game = in_play()
  _ = game.report(says(:home, 25, 21), minute(20))
  for _ in 0..2 { _ = game.report(says(:home, 25, 12), minute(22)) }
  expect not game.expire(usual_rules(), minute(23) - 1us)
  expect game.expire(usual_rules(), minute(23))
  expect game.outcome() == :disputed(says(:home, 25, 12), none)
}

test "a walkover goes to a side that's all there, once the check-in time is up" {
  (present, outcome) = each<(List<Player>, Outcome)>(
    (["A", "B", "C"], :forfeited(:home, ["D"])),
    (["C", "D"], :forfeited(:away, ["A", "B"])),
    (["A", "C"], :carried_over(:both_absent)),
    ([], :carried_over(:both_absent)),
  )
  var game = checked_in(present)
  expect not game.expire(usual_rules(), minute(5) - 1us)
  expect game.expire(usual_rules(), minute(5)) and game.outcome() == outcome
  expect not game.holds_players(usual_rules(), minute(5))
}

test "a match may run over its length, until the hall closes" {
  var game = in_play()
  expect not game.expire(usual_rules(), minute(179))
  expect game.expire(usual_rules(), minute(180))
  expect game.outcome() == :carried_over(:unfinished)
}

test "closing early gives no walkover" {
  var game = checked_in(["A", "B"])
  game.close(minute(4))
  expect game.outcome() == :carried_over(:closed_early)
}

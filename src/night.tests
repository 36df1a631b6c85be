import ./samples { call_and_show, minute, night_of, play, usual_rules }

fn calls_at(edit night: Night, now: Moment) -> List<Text> {
  var calls = List<Text>()
  while call_and_show(edit night, now) is some(index) {
    game = night.games[index]
    calls.push("{game.board() else panic("it was called")}: {game.fixture.title()}")
  }

  calls
}

test "boards are filled, but nobody is called to two" {
  var night = night_of("round robin: A, B, C, D, E", boards: 3)
  expect calls_at(edit night, minute(0)) == ["1: A vs B", "2: C vs D"]
}

test "players with the most games left go first" {
  var night = night_of("A vs B\nC vs D\nE vs F\nE vs G\nE vs H\nH vs C")
  expect calls_at(edit night, minute(0)) == ["1: E vs H"]
}

test "doubles don't go ahead of singles just for having more players" {
  var night = night_of("A vs B\nC & D vs E & F")
  expect calls_at(edit night, minute(0)) == ["1: A vs B"]
}

test "a singles match holds up its players' doubles, until they've rested" {
  var night = night_of("A vs B\nA & C vs D & E", boards: 2)
  expect calls_at(edit night, minute(0)) == ["1: A vs B"]
  play(edit night, 0, (25, 3), (3, 25), minute(20))
  expect night.next_alarm(minute(20)) == minute(30)
  expect calls_at(edit night, minute(30) - 1us).is_empty()
  expect calls_at(edit night, minute(30)) == ["1: A & C vs D & E"]
}

test "a disputed score frees the board at once" {
  var night = night_of("A vs B\nC vs D")
  _ = call_and_show(edit night, minute(0))
  play(edit night, 0, (25, 3), (25, 3), minute(20))
  expect night.games[0].outcome() is some(:disputed(_, _))
  expect calls_at(edit night, minute(20)) == ["1: C vs D"]
}

test "late in the night, only the shorter matches are called" {
  var night = night_of("A & B vs C & D\nE vs F\nG vs H", boards: 3)
  expect night.expire(minute(145)) == [0]
  expect call_and_show(edit night, minute(145)) == 1
  expect call_and_show(edit night, minute(145) + 1us) is none
  expect night.expire(minute(145) + 1us) == [2]
  expect night.games[2].outcome() == :carried_over(:no_time)
}

test "a player who missed a call goes last, until they turn up" {
  has_turned_up = each(false, true)
  var night = night_of("A vs B\nA vs C\nA vs D\nE vs F")
  _ = call_and_show(edit night, minute(0))
  expect night.check_in("B") == 0 and night.expire(minute(5)) == [0]
  if has_turned_up { expect night.check_in("A") is none }
  expect calls_at(edit night, minute(5)) == [if has_turned_up { "1: A vs C" } else { "1: E vs F" }]
}

test "the fixtures of a player who's away still count as games left" {
  var night = night_of("A vs B\nC vs D\nD vs E")
  expect night.step_away("E") is none
  expect calls_at(edit night, minute(0)) == ["1: C vs D"]
}

test "withdrawn matches go first, in the usual order, to the lowest free boards" {
  var night = night_of("A vs B\nC vs D\nC vs X\nE vs F\nE vs G\nE vs H", boards: 3)
  _ = night.step_away("E")
  expect calls_at(edit night, minute(0)) == ["1: C vs D", "2: A vs B"]
  expect night.step_away("B") == 0 and night.step_away("D") == 1
  for player in ["B", "D", "E"] { expect night.check_in(player) is none }
  expect calls_at(edit night, minute(1)) == ["1: C vs D", "2: A vs B", "3: E vs F"]
}

test "a withdrawn match waits for a player who's on another board, and for their rest" {
  var night = night_of("A vs B\nA vs C", boards: 2)
  expect calls_at(edit night, minute(0)) == ["1: A vs B"] and night.step_away("B") == 0
  expect calls_at(edit night, minute(0)) == ["1: A vs C"] and night.check_in("B") is none
  expect calls_at(edit night, minute(1)).is_empty()
  play(edit night, 1, (25, 3), (3, 25), minute(20))
  expect calls_at(edit night, minute(30) - 1us).is_empty()
  expect calls_at(edit night, minute(30)) == ["1: A vs B"]
}

test "a withdrawn match that no longer fits is carried over" {
  var night = night_of("A vs B")
  expect call_and_show(edit night, minute(145)) == 0
  expect night.step_away("B") == 0 and night.check_in("B") is none
  expect calls_at(edit night, minute(146)).is_empty() and night.expire(minute(146)) == [0]
  expect night.games[0].outcome() == :carried_over(:no_time)
}

test "a withdrawn match with an absent player only gets a spare board, but is first for that" {
  var night = night_of("A vs B\nA vs C\nA vs D\nE vs F", boards: 2)
  for player in ["C", "E"] { _ = night.step_away(player) }
  expect calls_at(edit night, minute(0)) == ["1: A vs B"]
  expect night.check_in("B") == 0 and night.expire(minute(5)) == [0]
  expect calls_at(edit night, minute(5)) == ["1: A vs D"] and night.step_away("D") == 2
  for player in ["C", "D", "E"] { _ = night.check_in(player) }
  expect calls_at(edit night, minute(6)) == ["1: E vs F", "2: A vs D"]
}

test "a call that hasn't been shown can be withdrawn" {
  var night = night_of("A vs B")
  expect night.call_next(minute(0)) == 0 and night.step_away("B") == 0
  night.mark_shown(0, minute(0))
  expect night.games[0].stage is :waiting
}

test "a check-in before the call doesn't count" {
  var night = night_of("A vs B")
  expect night.check_in("A") is none and night.report("A", 25, 0, minute(0)) is none
  _ = call_and_show(edit night, minute(0))
  expect night.games[0].missing() == ["A", "B"]
}

test "a call that hasn't been shown can't be missed" {
  var night = night_of("A vs B")
  expect night.call_next(minute(0)) == 0 and night.expire(minute(60)).is_empty()
  night.mark_shown(0, minute(60))
  expect night.check_in("A") == 0 and night.expire(minute(65) - 1us).is_empty()
  expect night.expire(minute(65)) == [0] and night.games[0].outcome() == :forfeited(:home, ["B"])
}

test "a call that's shown too late for its match to fit is carried over" {
  (shown, is_too_late) = each((minute(145), false), (minute(145) + 1us, true))
  var night = night_of("A vs B")
  _ = night.call_next(minute(140))
  night.mark_shown(0, shown)
  expect night.games[0].outcome() == if is_too_late { :carried_over(:held_up) } else { none }
}

test "closing ends every fixture" {
  var night = night_of("round robin: A, B, C, D")
  _ = call_and_show(edit night, minute(0))
  expect not night.is_over()
  night.close(minute(1))
  expect night.is_over() and call_and_show(edit night, minute(1)) is none
}

test "closing gives a walkover that's due" {
  var night = night_of("A vs B")
  expect call_and_show(edit night, minute(0)) == 0 and night.check_in("A") == 0
  night.close(minute(5))
  expect night.games[0].outcome() == :forfeited(:home, ["B"])
}

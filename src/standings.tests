import ./fixture_list
import ./fixtures
import ./matches { Outcome, Report, Score }
import ./samples { minute }

fn ended(line: Str, outcome: Outcome) -> Match {
  Match { fixture: fixture_list.parse(line).fixtures[0], stage: :ended(outcome, minute(0)) }
}

fn played(line: Str, home: Points, away: Points) -> Match {
  ended(line, :played(Score { home, away }))
}

fn places(games: [Match], kind: Kind = :singles) -> List<Text> {
  rank(games, kind)
    .map(each => "{each.place} {fixtures.side_name(each.row.side)} {each.row.points()}")
}

test "a win or a walkover earns two points, and a draw one" {
  games = [
    played("A vs B", 10, 25),
    played("A vs C", 9, 9),
    ended("B vs C", :forfeited(:home, ["C"])),
  ]
  expect places(games) == ["1 B 4", "2 C 1", "3 A 1"]
  expect rank(games, :singles)[0].row == Row { side: ["B"], won: 2, scored: 25, conceded: 10 }
  expect rank(games, :singles)[1].row
    == Row { side: ["C"], drawn: 1, lost: 1, scored: 9, conceded: 9 }
}

test "ties go by difference, then by points scored, and otherwise share a place" {
  games = [
    played("D vs H", 20, 10),
    played("C vs G", 20, 10),
    played("B vs F", 25, 15),
    played("E vs A", 0, 11),
  ]
  expect places(games) == ["1 A 2", "2 B 2", "3 C 2", "3 D 2", "5 F 0", "6 G 0", "6 H 0", "8 E 0"]
}

test "a disputed or carried over match counts for nothing" {
  report = Report { by: :home, score: Score { home: 25, away: 0 } }
  games = [ended("A vs B", :disputed(report, none)), ended("B vs A", :carried_over(:unfinished))]
  expect rank(games, :singles).map(each => each.row) == [Row { side: ["A"] }, Row { side: ["B"] }]
}

test "a pair has one row, apart from its players' singles" {
  games = [
    played("A & B vs C & D", 25, 1),
    played("E & F vs B & A", 0, 25),
    played("A vs C", 0, 25),
  ]
  expect places(games, :doubles) == ["1 A & B 4", "2 C & D 0", "3 E & F 0"]
  expect places(games, :singles) == ["1 C 2", "2 A 0"]
}

test "the largest scores add up" {
  game = played("A vs B", Int.max_value(), 0)
  expect rank([game, game], :singles)[0].row.scored == i128(Int.max_value()) * 2
}

// Works out the tables: one of singles players, and one of doubles pairs.
import ./fixtures { Kind, Side }
import ./matches { End, Match, Points }

// What one match adds to one side's row.
data Credit { side: Side, verdict: Verdict, scored: Points = 0, conceded: Points = 0 }
type Verdict = won | drawn | lost | undecided

pub data Row {
  side: Side,
  won: Int = 0,
  drawn: Int = 0,
  lost: Int = 0,
  scored: i128 = 0,
  conceded: i128 = 0,
}

pub fn Row.points(self) -> Int { 2 * @won + @drawn }

// Rows with equal keys share a place, and a lower key is a better place.
fn Row.key(self) -> (Int, i128, i128) { (-@points(), @conceded - @scored, -@scored) }

pub data Standing { place: Int, row: Row }

// Returns a row for each side that has a fixture of this kind, best first.
pub fn rank(games: [Match], kind: Kind) -> List<Standing> {
  // Each played or forfeited match counts once, for the right side, and nothing else counts.
  claim every standing in result {
    every column: Column {
      cell(standing.row, column) == games.sum(game => earned(standing.row.side, column, game))
    }
  }

  claim every side: Side {
    result.count(standing => standing.row.side == side)
      == if games.any(game => is_entered(side, game, kind)) { 1 } else { 0 }
  }

  // A side's place is one more than the number of sides that did better.
  claim every i, standing in result {
    standing.place == 1 + result.count(other => did_better(other.row, standing.row))
      and every above in result[..i] { not did_better(standing.row, above.row) }
  }

  by_match = games.map(game => credits(game, kind))
  rows = add_up(by_match)
  prove every side, _ in rows { (side.size == 1) == (kind is :singles) }
  prove every side, row in rows {
    every column: Column {
      cell(row, column) == games.sum(game => earned(side, column, game))
    }
  }

  prove every side: Side {
    rows.has(side) == games.any(game => is_entered(side, game, kind))
  }

  prove every side: Side {
    rows.values().count(row => row.side == side) == if rows.has(side) { 1 } else { 0 }
  }

  rank_rows(rows.values())
}

// Disputed matches leave the tables just as they would be if those hadn't been called.
pub proof fn disputes_stay_out(games: [Match], others: [Match], kind: Kind) {
  require games.size == others.size
  require every i, game in games {
    others[i] == game
      or (game.stage is :ended(:disputed(_, _), _) and others[i] == Match { fixture: game.fixture })
  }

  claim rank(games, kind) == rank(others, kind)
}

fn credits(game: Match, kind: Kind) -> List<Credit> {
  claim every side: Side {
    result.any(credit => credit.side == side) == is_entered(side, game, kind)
  }

  claim every side: Side {
    every column: Column {
      if (side.size == 1) == (kind is :singles) {
        credited(side, column, result) == earned(side, column, game)
      }
    }
  }

  if game.fixture.kind() != kind { return [] }
  (home, away) = (game.fixture.home, game.fixture.away)
  match game.outcome() {
    some(:played(score)) => [
      for_score(home, score.home, score.away),
      for_score(away, score.away, score.home),
    ]
    some(:forfeited(winner, _)) => [
      for_walkover(home, :home, winner),
      for_walkover(away, :away, winner),
    ]
    some(:disputed(_, _) | :carried_over(_)) | none => [
      Credit { side: home, verdict: :undecided },
      Credit { side: away, verdict: :undecided },
    ]
  }
}

fn for_score(side: Side, scored: Points, conceded: Points) -> Credit {
  verdict: Verdict = if scored > conceded {
    :won
  } else if scored < conceded {
    :lost
  } else {
    :drawn
  }

  Credit { side, verdict, scored, conceded }
}

fn for_walkover(side: Side, end: End, winner: End) -> Credit {
  Credit { side, verdict: if end == winner { :won } else { :lost } }
}

fn add_up(by_match: [List<Credit>]) -> Map<Side, Row> {
  claim every side, row in result { row.side == side }
  claim every side: Side {
    result.has(side) == by_match.any(given => given.any(credit => credit.side == side))
  }

  claim every side: Side {
    every column: Column {
      cell_of(result, side, column) == by_match.sum(given => credited(side, column, given))
    }
  }

  var rows = Map<Side, Row>()
  for given in by_match { add_match(edit rows, given) }

  rows
}

fn add_match(edit rows: Map<Side, Row>, given: [Credit]) {
  proved require every side, row in rows { row.side == side }
  claim every side, row in rows { row.side == side }
  claim every side: Side {
    rows.has(side) == ((old rows).has(side) or given.any(credit => credit.side == side))
  }

  claim every side: Side {
    every column: Column {
      cell_of(rows, side, column) == cell_of(old rows, side, column) + credited(side, column, given)
    }
  }

  for index, credit in given {
    invariant every side, row in rows { row.side == side }
    invariant every side: Side {
      rows.has(side) == ((old rows).has(side) or given[..index].any(done => done.side == side))
    }

    invariant every side: Side {
      every column: Column {
        cell_of(rows, side, column)
          == cell_of(old rows, side, column) + credited(side, column, given[..index])
      }
    }

    rows.get_or_insert(credit.side, Row { side: credit.side }).add(credit)
  }
}

fn rank_rows(rows: [Row]) -> List<Standing> {
  claim is_permutation(result.map(standing => standing.row), rows)
  claim every side: Side {
    result.count(standing => standing.row.side == side) == rows.count(row => row.side == side)
  }

  claim every i, standing in result {
    standing.place == 1 + result.count(other => did_better(other.row, standing.row))
      and every above in result[..i] { not did_better(standing.row, above.row) }
  }

  sorted = rows.sorted_by(row => (row.key(), row.side))
  prove every i, row in sorted {
    every j in 0..i { not did_better(row, sorted[j]) }
  }

  var ranked = List<Standing>()
  for index, row in sorted {
    invariant ranked.map(standing => standing.row) == sorted[..index]
    invariant every side: Side {
      ranked.count(standing => standing.row.side == side)
        == sorted[..index].count(done => done.side == side)
    }

    place = if ranked.last() is some(above) and above.row.key() == row.key() {
      above.place
    } else {
      index + 1
    }

    ranked.push(Standing { place, row })
  }

  ranked
}

fn Row.add(edit self, credit: Credit) {
  match credit.verdict {
    :won => @won += 1
    :drawn => @drawn += 1
    :lost => @lost += 1
    :undecided => {}
  }

  @scored += credit.scored
  @conceded += credit.conceded
}

// The rest is only for the claims.

type Column = won | drawn | lost | scored | conceded

spec fn cell(row: Row, column: Column) -> Int {
  match column {
    :won => row.won
    :drawn => row.drawn
    :lost => row.lost
    :scored => row.scored
    :conceded => row.conceded
  }
}

// What the rules say that this match adds to a side's column.
spec fn earned(side: Side, column: Column, game: Match) -> Int {
  is_home = side == game.fixture.home
  if not is_home and side != game.fixture.away { return 0 }
  match game.stage {
    :ended(:played(score), _) => {
      own = if is_home { score.home } else { score.away }
      other = if is_home { score.away } else { score.home }
      match column {
        :won => one_if(own > other)
        :drawn => one_if(own == other)
        :lost => one_if(own < other)
        :scored => own
        :conceded => other
      }
    }
    :ended(:forfeited(winner, _), _) => if is_home == (winner is :home) {
      one_if(column is :won)
    } else {
      one_if(column is :lost)
    }
    else => 0
  }
}

spec fn one_if(condition: Bool) -> Int {
  if condition { 1 } else { 0 }
}

spec fn is_entered(side: Side, game: Match, kind: Kind) -> Bool {
  (side == game.fixture.home or side == game.fixture.away)
    and (side.size == 1) == (kind is :singles)
}

spec fn did_better(a: Row, b: Row) -> Bool {
  more_points = 2 * (a.won - b.won) + (a.drawn - b.drawn)
  more_difference = (a.scored - a.conceded) - (b.scored - b.conceded)
  if more_points != 0 { return more_points > 0 }
  if more_difference != 0 { more_difference > 0 } else { a.scored > b.scored }
}

// What these credits add to a side's column.
spec fn credited(side: Side, column: Column, given: [Credit]) -> Int {
  given.sum(credit => if credit.side == side { share(credit, column) } else { 0 })
}

spec fn share(credit: Credit, column: Column) -> Int {
  match column {
    :won => one_if(credit.verdict is :won)
    :drawn => one_if(credit.verdict is :drawn)
    :lost => one_if(credit.verdict is :lost)
    :scored => credit.scored
    :conceded => credit.conceded
  }
}

spec fn cell_of(rows: Map<Side, Row>, side: Side, column: Column) -> Int {
  if rows.get(side) is some(row) { cell(row, column) } else { 0 }
}

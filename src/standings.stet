// Works out the tables: one of singles players, and one of doubles pairs.
import ./fixtures { Kind, Side }
import ./matches { End, Match, Points }

// What one match adds to one side's row.
data Credit { side: Side, verdict: Verdict, scored: Points = 0, conceded: Points = 0 }
type Verdict = won | drawn | lost | undecided

pub data Row {
  side: Side,
  won: Int = 0,
  drawn: Int = 0,
  lost: Int = 0,
  scored: i128 = 0,
  conceded: i128 = 0,
}

pub fn Row.points(self) -> Int { 2 * @won + @drawn }

// Rows with equal keys share a place, and a lower key is a better place.
fn Row.key(self) -> (Int, i128, i128) { (-@points(), @conceded - @scored, -@scored) }

pub data Standing { place: Int, row: Row }

// Returns a row for each side that has a fixture of this kind, best first.
pub fn rank(games: [Match], kind: Kind) -> List<Standing> {
  rank_credits(games.map(game => credits(game, kind)))
}

// Disputed matches leave the tables just as they would be if those hadn't been called.
pub proof fn disputes_stay_out(games: [Match], others: [Match], kind: Kind) {
  require games.size == others.size
  require every i, game in games {
    others[i] == game
      or (game.stage is :ended(:disputed(_, _), _) and others[i] == Match { fixture: game.fixture })
  }

  claim rank(games, kind) == rank(others, kind)
}

fn credits(game: Match, kind: Kind) -> List<Credit> {
  if game.fixture.kind() != kind { return [] }
  (home, away) = (game.fixture.home, game.fixture.away)
  match game.outcome() {
    some(:played(score)) => [
      for_score(home, score.home, score.away),
      for_score(away, score.away, score.home),
    ]
    some(:forfeited(winner, _)) => [
      for_walkover(home, :home, winner),
      for_walkover(away, :away, winner),
    ]
    some(:disputed(_, _) | :carried_over(_)) | none => [
      Credit { side: home, verdict: :undecided },
      Credit { side: away, verdict: :undecided },
    ]
  }
}

fn for_score(side: Side, scored: Points, conceded: Points) -> Credit {
  verdict: Verdict = if scored > conceded {
    :won
  } else if scored < conceded {
    :lost
  } else {
    :drawn
  }

  Credit { side, verdict, scored, conceded }
}

fn for_walkover(side: Side, end: End, winner: End) -> Credit {
  Credit { side, verdict: if end == winner { :won } else { :lost } }
}

fn rank_credits(by_match: [List<Credit>]) -> List<Standing> {
  var rows = Map<Side, Row>()
  for credit in by_match.flat_map(earned => earned) {
    rows.get_or_insert(credit.side, Row { side: credit.side }).add(credit)
  }

  var ranked = List<Standing>()
  for index, row in rows.values().sorted_by(row => (row.key(), row.side)) {
    place = if ranked.last() is some(above) and above.row.key() == row.key() {
      above.place
    } else {
      index + 1
    }

    ranked.push(Standing { place, row })
  }

  ranked
}

fn Row.add(edit self, credit: Credit) {
  match credit.verdict {
    :won => @won += 1
    :drawn => @drawn += 1
    :lost => @lost += 1
    :undecided => {}
  }

  @scored += credit.scored
  @conceded += credit.conceded
}

// Chooses the match to call next.
import ./fixtures { Fixture, Player }
import ./matches { Match, Rules }

// Returns the position of the most urgent match that can be called now. Of equals, that's the one
// that's listed first.
pub fn next_match(games: [Match], rules: Rules, absent: Set<Player>, now: Moment) -> Size? {
  held = held_players(games, rules, now)
  left = games_left(games)
  var ready = List<Size>()
  for index, game in games {
    if game.stage is :waiting
        and now <= rules.last_call(game.fixture.kind())
        and not game.fixture.any_player(player => held.has(player)) {
      ready.push(index)
    }
  }

  ready.min_by(index => rank(games[index].fixture, left, absent))
}

fn held_players(games: [Match], rules: Rules, now: Moment) -> Set<Player> {
  var held = Set<Player>()
  for game in games {
    if game.holds_players(rules, now) { held.extend(game.fixture.players()) }
  }

  held
}

// Counts each player's fixtures that are still to be called.
fn games_left(games: [Match]) -> Map<Player, Int> {
  var left = Map<Player, Int>()
  for game in games {
    if game.stage is not :waiting { continue }
    for player in game.fixture.home { left.increment(player) }
    for player in game.fixture.away { left.increment(player) }
  }

  left
}

// The lowest rank goes first. Someone who's absent soon has the most games left, and would keep a
// board empty all night if that counted.
fn rank(fixture: Fixture, left: Map<Player, Int>, absent: Set<Player>) -> (Bool, Int, Int) {
  var most = 0, total = 0
  for player in fixture.players() {
    most = max(most, left[player])
    total += left[player]
  }

  // Singles and doubles are compared by the average, which this is four times.
  scaled_average = if fixture.kind() is :singles { total * 2 } else { total }
  (fixture.any_player(player => absent.has(player)), -most, -scaled_average)
}

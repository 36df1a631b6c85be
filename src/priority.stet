// Chooses the match to call next.
import ./fairness { can_call, is_occupying, plays_in }
import ./fixtures { Player, Side }
import ./matches { Match, Rules }

// Returns the position of the most urgent match that can be called now. Of equals, that's the one
// that's listed first.
pub fn next_match(
  games: [Match],
  rules: Rules,
  absent: Set<Player>,
  stepped_away: Set<Player>,
  now: Moment,
) -> Size? {
  claim if result is some(chosen) {
    chosen < games.size and can_call(games[chosen], games, rules, stepped_away, now)
  }

  claim if result is some(chosen) {
    fairness.goes_first(chosen, games, rules, absent, stepped_away, now)
  }

  claim if result is none {
    every game in games { not can_call(game, games, rules, stepped_away, now) }
  }

  left = games_left(games)
  ready_matches(games, rules, stepped_away, now).min_by(index => rank(games[index], left, absent))
}

fn ready_matches(
  games: [Match],
  rules: Rules,
  stepped_away: Set<Player>,
  now: Moment,
) -> List<Size> {
  claim every index in result {
    index < games.size and can_call(games[index], games, rules, stepped_away, now)
  }

  claim result.is_sorted()
  claim every index, game in games {
    result.has(index) or not can_call(game, games, rules, stepped_away, now)
  }

  held = held_players(games, rules, stepped_away, now)
  var ready = List<Size>()
  for index, game in games {
    invariant ready.is_sorted() and every earlier in ready { earlier < index }

    if game.stage is :waiting
        and rules.has_time_for(game.fixture.kind(), now)
        and not game.fixture.any_player(player => held.has(player)) {
      ready.push(index)
    }
  }

  ready
}

// Returns the players who can't be called, because they're away, on a board or resting.
fn held_players(
  games: [Match],
  rules: Rules,
  stepped_away: Set<Player>,
  now: Moment,
) -> Set<Player> {
  claim every player: Player {
    result.has(player)
      == (stepped_away.has(player)
        or any game in games { is_occupying(game, rules, now) and plays_in(player, game) })
  }

  var held = copy stepped_away
  for game in games {
    if game.holds_players(rules, now) { held.extend(game.fixture.players()) }
  }

  held
}

// Counts each player's fixtures that are still to be called.
fn games_left(games: [Match]) -> Map<Player, Int> {
  claim every player: Player {
    (result.get(player) else 0) == fairness.games_left(player, games)
  }

  var left = Map<Player, Int>()
  for index, game in games {
    invariant every player: Player {
      (left.get(player) else 0) == fairness.games_left(player, games[..index])
    }

    if game.stage is not :waiting { continue }
    add_a_game(edit left, game.fixture.home)
    add_a_game(edit left, game.fixture.away)
  }

  left
}

fn add_a_game(edit left: Map<Player, Int>, side: Side) {
  claim every player: Player {
    (left.get(player) else 0)
      == ((old left).get(player) else 0) + side.count(other => other == player)
  }

  for index, member in side {
    invariant every player: Player {
      (left.get(player) else 0)
        == ((old left).get(player) else 0) + side[..index].count(other => other == player)
    }

    left.get_or_insert(member, 0) += 1
  }
}

// The lowest rank goes first. Someone who's absent soon has the most games left, and would keep a
// board empty all night if that counted.
fn rank(game: Match, left: Map<Player, Int>, absent: Set<Player>) -> (Bool, Bool, Int, Int) {
  claim every games: List<Match> {
    if every player: Player {
      (left.get(player) else 0) == fairness.games_left(player, games)
    } {
      urgency = fairness.urgency(game, games, absent)
      result.0 == urgency.has_absentee
        and result.1 == not urgency.was_withdrawn
        and result.2 == -urgency.most_left
        and result.3 == -urgency.sum_of_four
    }
  }

  fixture = game.fixture
  var most = 0, total = 0
  players = fixture.players()
  for index, player in players {
    invariant total == players[..index].sum(done => left.get(done) else 0)
    invariant every done in players[..index] { (left.get(done) else 0) <= most }
    invariant most == 0 or any done in players[..index] { left.get(done) == most }

    most = max(most, left[player])
    total += left[player]
  }

  // Singles and doubles are compared by the average, which this is four times.
  scaled_average = if fixture.kind() is :singles { total * 2 } else { total }
  (fixture.any_player(player => absent.has(player)), not game.was_withdrawn, -most, -scaled_average)
}

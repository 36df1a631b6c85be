// A fixture, and the sides that play it.

// A player's name, as the fixture list first spells it.
pub type Player = Text

// One player, or a doubles pair in alphabetical order.
pub type Side = List<Player>

pub table Kind | title: Str {
  singles      | "Singles"
  doubles      | "Doubles"
}

pub data Fixture { home: Side, away: Side }
  where 1 <= home.size <= 2 and away.size == home.size and are_distinct(home + away)

// Why two sides can't play each other.
pub type Mismatch = uneven_sides | repeated_player

pub fn pair_up(home: Side, away: Side) -> Fixture {
  if home.size != away.size or home.size > 2 { fail Mismatch.uneven_sides }
  if not are_distinct(home + away) { fail Mismatch.repeated_player }
  Fixture { home, away }
}

fn are_distinct(players: [Player]) -> Bool {
  players.all(player => players.count(other => other == player) == 1)
}

pub fn Fixture.kind(self) -> Kind {
  if @home.size == 1 { :singles } else { :doubles }
}

pub fn Fixture.has(self, player: Player) -> Bool { @home.has(player) or @away.has(player) }
pub fn Fixture.players(self) -> List<Player> { @home + @away }
pub fn Fixture.turned_round(self) -> Fixture { Fixture { home: @away, away: @home } }

pub fn Fixture.any_player(self, test: fn(Player) -> Bool) -> Bool {
  @home.any(test) or @away.any(test)
}

// Writes the fixture as a line of a fixture list.
pub fn Fixture.title(self) -> Text { "{side_name(@home)} vs {side_name(@away)}" }
pub fn side_name(side: Side) -> Text { side.join(" & ") }

// Reads the night's fixture list.
import unicode
import ./text_lines

// A player's name, as the fixture list first spells it.
pub type Player = Text

// One player, or a doubles pair in alphabetical order.
pub type Side = List<Player>

pub table Kind | title: Str {
  singles      | "Singles"
  doubles      | "Doubles"
}

pub data Fixture { home: Side, away: Side }
  where 1 <= home.size <= 2 and away.size == home.size and are_distinct(home + away)

fn are_distinct(players: [Player]) -> Bool {
  players.all(player => players.count(other => other == player) == 1)
}

pub fn Fixture.kind(self) -> Kind {
  if @home.size == 1 { :singles } else { :doubles }
}

pub fn Fixture.has(self, player: Player) -> Bool { @home.has(player) or @away.has(player) }
pub fn Fixture.players(self) -> List<Player> { @home + @away }
pub fn Fixture.turned_round(self) -> Fixture { Fixture { home: @away, away: @home } }

pub fn Fixture.any_player(self, test: fn(Player) -> Bool) -> Bool {
  @home.any(test) or @away.any(test)
}

// Writes the fixture as a line of a fixture list.
pub fn Fixture.title(self) -> Text { "{side_name(@home)} vs {side_name(@away)}" }
pub fn side_name(side: Side) -> Text { side.join(" & ") }

// Finds players by name, whatever its case, its extra spaces, its invisible characters, its accents
// on A to Z, or its style of quote or dash.
pub type Roster { by_key: Map<Text, Player> }

pub fn Roster.find(self, name: Str) -> Player? { copy try @by_key.get(key(name)) }

// Reads names with & between them. Returns none if any isn't in the list.
pub fn Roster.find_side(self, names: Str) -> Side? {
  var side = List<Player>()
  for name in names.split('&') { side.push(try @find(name)) }
  side.sorted_by(player => key(player))
}

// Reads a fixture's title. Its players are in the list, though the fixture itself may not be.
pub fn Roster.find_fixture(self, title: Str) -> Fixture? {
  (home, away) = title.cut_text(" vs ")
  pair_up(try @find_side(home), try @find_side(try away)) catch _ { return none }
}

fn Roster.enroll(edit self, name: Str) -> Player {
  name_key = key(name)
  if name_key.is_empty() { fail Problem.blank_name }
  if joins_people(name_key) { fail Problem.joined_names }
  if name.contains(",") or name.contains(":") or name.char_list().any(c => c.is_unsafe_to_print()) {
    fail Problem.bad_name
  }

  copy @by_key.get_or_insert(name_key, text_lines.single_spaced(name))
}

// As one player, "Asha and Dev" could be called while Asha is on another board.
fn joins_people(name_key: Str) -> Bool {
  name_key.contains("/")
    or name_key.contains("+")
    or unicode.split_where(name_key, c => not is_in_word(c)).has("and")
}

fn is_in_word(c: Char) -> Bool { unicode.is_letter(c) or unicode.is_digit(c) or is_mark(c) }

fn is_mark(c: Char) -> Bool {
  unicode.category(c) is :nonspacing_mark | :spacing_mark | :enclosing_mark
}

// A pasted name may bring invisible characters, which mustn't make one person into two players.
fn key(name: Str) -> Text {
  var visible = ""
  for c in name.chars {
    if not unicode.is_default_ignorable(c) { visible.push_char(as_typed(c)) }
  }

  // Accents go before case does, which turns one mark (U+0345) into a letter. They go again after
  // it, which turns ß and a few others into A to Z.
  without_accents(unicode.name_key(without_accents(text_lines.single_spaced(visible))))
}

// Marks on anything but A to Z are kept, since in other scripts they make a different name.
fn without_accents(text: Str) -> Text {
  var plain = "", is_on_a_to_z = false
  for c in unicode.nfd(text).chars {
    if is_on_a_to_z and is_mark(c) { continue }
    is_on_a_to_z = c is 'A'..='Z' | 'a'..='z'
    plain.push_char(c)
  }

  unicode.nfc(plain)
}

// Phones and word processors put in these marks, which the desk's keyboard doesn't have.
fn as_typed(c: Char) -> Char {
  match c {
    '‘' | '’' | '‚' | '‛' | '‹' | '›' | '＇' | 'ʻ' | 'ʼ' => '\''
    '“' | '”' | '„' | '\u{201f}' | '«' | '»' | '\u{ff02}' => '"'
    '\u{2010}'..='\u{2015}' | '\u{2212}' | '\u{ff0d}' => '-'
    else => c
  }
}

const how_to_join = "pairs are written with &, and entrants are separated by commas"

pub table Problem | message: Str {
  not_a_fixture   | "expected a fixture, such as Asha vs Ben"
  blank_name      | "a name is missing"
  bad_name        | "a name can't have a comma, a colon or a control character"
  joined_names    | "a name can't have /, + or \"and\": {how_to_join}"
  numbered_name   | "a name can't have #, and a comment can begin with # and a space"
  uneven_sides    | "a fixture has one player on each side, or two on each"
  repeated_player | "a player can only be in a fixture once"
  too_few_sides   | "a round robin needs at least two sides"
}

pub data BadLine { number: Int, problem: Problem }
pub data FixtureList { roster: Roster, fixtures: List<Fixture> }

pub fn parse(text: Str) -> FixtureList {
  var list = FixtureList { roster: Roster { by_key: Map() }, fixtures: [] }
  for index, line in text_lines.split(text) {
    list.add_line(line) catch problem { fail BadLine { number: index + 1, problem } }
  }

  list
}

fn FixtureList.add_line(edit self, written: Str) {
  line = text_lines.plain(written)
  if line.is_empty() { return }

  // As a comment, the # of "Raj #1" would drop the rest of a round robin.
  if written.cut('#').1?.get(0) is some('0'..='9') { fail Problem.numbered_name }

  (label, rest) = line.cut(':')
  if rest is some(entrants) and label.trim().equals_no_case_ascii("round robin") {
    return @add_round_robin(entrants)
  }

  sides = line.split_text(" vs ").list()
  [home, away] = sides else fail Problem.not_a_fixture
  @fixtures.push(pair_up(@read_side(home), @read_side(away)))
}

fn FixtureList.add_round_robin(edit self, entrants: Str) {
  var sides = List<Side>()
  for entrant in entrants.split(',') { sides.push(@read_side(entrant)) }
  if sides.size < 2 { fail Problem.too_few_sides }

  for index, home in sides {
    for away in sides[index + 1..] { @fixtures.push(pair_up(home, away)) }
  }
}

fn FixtureList.read_side(edit self, text: Str) -> Side {
  // A fixture has to read back from its title, which puts spaces around each &.
  if text.split('&').any(name => unicode.words(name).has("vs")) { fail Problem.not_a_fixture }
  var side = List<Player>()
  for name in text.split('&') { side.push(@roster.enroll(name)) }
  side.sorted_by(player => key(player))
}

fn pair_up(home: Side, away: Side) -> Fixture {
  if home.size != away.size or home.size > 2 { fail Problem.uneven_sides }
  if not are_distinct(home + away) { fail Problem.repeated_player }
  Fixture { home, away }
}

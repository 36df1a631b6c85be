// Reads the night's fixture list, and refuses the names that it can't have.
import unicode
import ./fixtures { Fixture, Side }
import ./names { Name, Roster }
import ./text_lines

const how_to_join = "pairs are written with &, and entrants are separated by commas"

pub table Problem | message: Str {
  not_a_fixture   | "expected a fixture, such as Asha vs Ben"
  blank_name      | "a name is missing"
  bad_name        | "a name can't have a comma, a colon or a control character"
  joined_names    | "a name can't have /, + or \"and\": {how_to_join}"
  numbered_name   | "a name can't have #, and a comment can begin with # and a space"
  uneven_sides    | "a fixture has one player on each side, or two on each"
  repeated_player | "a player can only be in a fixture once"
  too_few_sides   | "a round robin needs at least two sides"
}

pub data BadLine { number: Int, problem: Problem }
pub data FixtureList { roster: Roster, fixtures: List<Fixture> }

pub fn parse(text: Str) -> FixtureList {
  var list = FixtureList { roster: Roster.new(), fixtures: [] }
  for index, line in text_lines.split(text) {
    list.add_line(line) catch problem { fail BadLine { number: index + 1, problem } }
  }

  list
}

fn FixtureList.add_line(edit self, written: Str) {
  line = text_lines.plain(written)
  if line.is_empty() { return }
  check_comment(written)

  (label, rest) = line.cut(':')
  if rest is some(entrants) and label.trim().equals_no_case_ascii("round robin") {
    return @add_round_robin(entrants)
  }

  sides = line.split_text(" vs ").list()
  [home, away] = sides else fail Problem.not_a_fixture
  (home_side, away_side) = (@read_side(home), @read_side(away))
  @add_fixture(home_side, away_side)
}

fn FixtureList.add_round_robin(edit self, entrants: Str) {
  var sides = List<Side>()
  for entrant in entrants.split(',') { sides.push(@read_side(entrant)) }
  if sides.size < 2 { fail Problem.too_few_sides }

  for index, home in sides {
    for away in sides[index + 1..] { @add_fixture(home, away) }
  }
}

fn FixtureList.add_fixture(edit self, home: Side, away: Side) {
  fixture = fixtures.pair_up(home, away) catch mismatch {
    fail match mismatch {
      :uneven_sides => Problem.uneven_sides
      :repeated_player => Problem.repeated_player
    }
  }

  @fixtures.push(fixture)
}

fn FixtureList.read_side(edit self, text: Str) -> Side {
  side = text.split('&').map(name => Name.new(name))
  check_names(side)
  @roster.enroll(side)
}

// The rest says what makes a name bad.

// A name can't have #, which begins a comment. So this looks at the whole line, where the # of
// "Raj #1" would drop the rest of a round robin.
fn check_comment(line: Str) {
  if line.cut('#').1?.get(0) is some('0'..='9') { fail Problem.numbered_name }
}

fn check_names(side: [Name]) {
  // A fixture has to read back from its title, which puts spaces around each &.
  if side.any(name => unicode.words(name.written).has("vs")) { fail Problem.not_a_fixture }
  for name in side {
    if name.key.is_empty() { fail Problem.blank_name }
    if joins_people(name.key) { fail Problem.joined_names }
    if name.written.chars.any(c => c is ',' | ':' or c.is_unsafe_to_print()) {
      fail Problem.bad_name
    }
  }
}

// As one player, "Asha and Dev" could be called while Asha is on another board.
fn joins_people(name_key: Str) -> Bool {
  name_key.contains("/")
    or name_key.contains("+")
    or unicode.split_where(name_key, c => not is_in_word(c)).has("and")
}

fn is_in_word(c: Char) -> Bool {
  unicode.is_letter(c) or unicode.is_digit(c) or names.is_mark(c)
}

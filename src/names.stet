// Decides which spellings of a name are one player.
import unicode
import ./fixtures { Fixture, Player, Side }
import ./text_lines { single_spaced }

// Two names are one player just if their keys are equal.
pub type Name { pub readonly written: Str, pub readonly key: Text }

pub fn Name.new(written: Str) -> Name { Name { written, key: key(written) } }

// Finds players by name, whatever its case, its extra spaces, its invisible characters, its accents
// on A to Z, or its style of quote or dash.
pub type Roster { by_key: Map<Text, Player> }

pub fn Roster.new() -> Roster { Roster { by_key: Map() } }

// Adds any of these names that are new, and returns their side.
pub fn Roster.enroll(edit self, names: [Name]) -> Side {
  in_order(names.map(name => copy @by_key.get_or_insert(name.key, single_spaced(name.written))))
}

pub fn Roster.find(self, name: Str) -> Player? { copy try @by_key.get(key(name)) }

// Reads names with & between them. Returns none if any isn't in the list.
pub fn Roster.find_side(self, names: Str) -> Side? {
  var players = List<Player>()
  for name in names.split('&') { players.push(try @find(name)) }
  in_order(players)
}

// Reads a fixture's title. Its players are in the list, though the fixture itself may not be.
pub fn Roster.find_fixture(self, title: Str) -> Fixture? {
  (home, away) = title.cut_text(" vs ")
  fixtures.pair_up(try @find_side(home), try @find_side(try away)) catch _ { return none }
}

fn in_order(players: [Player]) -> Side { players.sorted_by(player => key(player)) }

// A pasted name may bring invisible characters, which mustn't make one person into two players.
fn key(name: Str) -> Text {
  var visible = ""
  for c in name.chars {
    if not unicode.is_default_ignorable(c) { visible.push_char(as_typed(c)) }
  }

  // Accents go before case does, which turns one mark (U+0345) into a letter. They go again after
  // it, which turns ß and a few others into A to Z.
  without_accents(unicode.name_key(without_accents(single_spaced(visible))))
}

// Marks on anything but A to Z are kept, since in other scripts they make a different name.
fn without_accents(text: Str) -> Text {
  var plain = "", is_on_a_to_z = false
  for c in unicode.nfd(text).chars {
    if is_on_a_to_z and is_mark(c) { continue }
    is_on_a_to_z = c is 'A'..='Z' | 'a'..='z'
    plain.push_char(c)
  }

  unicode.nfc(plain)
}

pub fn is_mark(c: Char) -> Bool {
  unicode.category(c) is :nonspacing_mark | :spacing_mark | :enclosing_mark
}

// Phones and word processors put in these marks, which the desk's keyboard doesn't have.
fn as_typed(c: Char) -> Char {
  match c {
    '‘' | '’' | '‚' | '‛' | '‹' | '›' | '＇' | 'ʻ' | 'ʼ' => '\''
    '“' | '”' | '„' | '\u{201f}' | '«' | '»' | '\u{ff02}' => '"'
    '\u{2010}'..='\u{2015}' | '\u{2212}' | '\u{ff0d}' => '-'
    else => c
  }
}

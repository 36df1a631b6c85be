import sim
import ./fixture_list { mistake_in, parse, titles }

test "a name is one player, however it's typed" {
  text = "Zoë Li vs Ben\nBEN vs zoe\u{308}   li"
  expect titles(text) == ["Zoë Li vs Ben", "Ben vs Zoë Li"]
  expect parse(text).roster.find(" ZOË  LI") == "Zoë Li"
  expect parse(text).roster.find("Zoë") is none
}

// A row has the spellings of one letter, which is different from every other row's.
table Letter       | spellings: Str {
  e                | "e E é Ë e\u{301} Ệ e\u{302}\u{323} e\u{200d}\u{301}"
  i                | "i I ï İ"
  l                | "l L ľ"
  o                | "o O ö ő"
  double_s         | "ss ß ŠŚ ß\u{301} ſẛ"
  slashed_l        | "ł Ł"
  slashed_o        | "ø Ø"
  acute_slashed_o  | "ǿ Ǿ ø\u{301}"
  cyrillic_i       | "и И"
  cyrillic_short_i | "й Й и\u{306}"
  alpha            | "α Α"
  alpha_with_tonos | "ά Ά α\u{301}"
  sa               | "स"
  su               | "सु"
  saa              | "सा"
}

fn any_spelling(name: [Letter]) -> Text {
  name.map(letter => "{sim.one_of(letter.spellings.words().list())}").join("")
}

test "two spellings are one player just if they have the same letters" (
  before: List<Letter>,
  letter: Letter,
  after: List<Letter>,
) {
  listed = any_spelling(before + [letter] + after)
  for other in Letter.all {
    spelled = any_spelling(before + [other] + after)
    is_same = other == letter
    expect parse("{listed} vs X").roster.find(spelled) == if is_same { some(listed) } else { none }
    expect titles("{listed} vs X\n{spelled} vs Y")[1]
      == "{if is_same { listed } else { spelled }} vs Y"
  }
}

test "every combining mark is ignored on A to Z, whether it's apart or not" {
  letter = Char(each(u8('A')..='Z'))
  roster = parse("{letter} vs 1").roster
  ranges = unicode.category_ranges("M") else panic("it's a category")
  for range in ranges.chunks(2) {
    for code in range[0]..=range[1] {
      apart = "{letter}{Char(u32(code))}"
      expect roster.find(apart) == "{letter}" and roster.find(unicode.nfc(apart)) == "{letter}"
    }
  }
}

test "invisible characters don't make a name, or change one" {
  expect titles("A vs B\n\u{feff}A vs B\u{200b}") == ["A vs B", "A vs B"]
  expect mistake_in("\u{feff}\u{feff}\u{feff} vs a")?.problem == :not_a_fixture
  expect mistake_in("\u{200b} vs a")?.problem == :blank_name
}

test "a pasted apostrophe is the same as a typed one" {
  text = "D\u{2019}Souza vs A\nD'Souza vs B"
  expect titles(text) == ["D\u{2019}Souza vs A", "D\u{2019}Souza vs B"]
  expect parse("D\u{2019}Souza vs A").roster.find("d'souza") == "D\u{2019}Souza"
}

// A row has a mark of the desk's keyboard, and all the others that match it.
table Mark     | typed: Str | typeset: Str {
  single_quote | "'"        | "‘’‚‛‹›＇ʻʼ"
  double_quote | "\""       | "“”„\u{201f}«»\u{ff02}"
  dash         | "-"        | "‐‑‒–—―−－"
}

test "of all Unicode's punctuation and symbols, just those in its row match a keyboard's mark" {
  style = each(Mark.all)
  roster = parse("1{style.typed}2 vs X").roster
  ranges = unicode.category_ranges(each("P", "S", "Lm")) else panic("it's a category")
  for range in ranges.chunks(2) {
    for code in range[0]..=range[1] {
      mark = "{Char(u32(code))}"
      is_same = mark == style.typed or style.typeset.contains(mark)
      expect roster.find("1{mark}2") == if is_same { some("1{style.typed}2") } else { none }
      if is_same {
        expect mistake_in("1{mark}2 vs 1{style.typed}2")?.problem == :repeated_player
      }
    }
  }
}

test "a name with any typeset quote or dash can be typed" (before: Text, after: Text) {
  style = each(Mark.all)
  for mark in style.typeset.chars {
    pasted = parse("A{before}{mark}{after} vs B") catch _ { return }
    plain = parse("A{before}{style.typed}{after} vs B")
    for player in plain.fixtures.flat_map(fixture => fixture.players()) {
      expect pasted.roster.find(player) is not none
    }
  }
}

import sim

fn titles(text: Str) -> List<Text> { parse(text).fixtures.map(fixture => fixture.title()) }

fn mistake_in(text: Str) -> BadLine? {
  _ = parse(text) catch e { return e }
  none
}

test "a list has singles, doubles, comments and blank lines" {
  text = "\u{feff}# Week 1\r\nAsha vs Ben  # replay\r\n\r\nDev&Asha\tvs  Ben & Ravi V\n"
  expect titles(text) == ["Asha vs Ben", "Asha & Dev vs Ben & Ravi V"]
  expect parse(text).fixtures.map(fixture => fixture.kind()) == [:singles, :doubles]
}

test "a comment ends with its line, in a list whose lines end with CR" {
  expect titles("A vs B  # replay\rC vs D\rE vs F\r") == ["A vs B", "C vs D", "E vs F"]
}

table Ending          | text: Str {
  lf                  | "\n"
  cr_lf               | "\r\n"
  cr                  | "\r"
  vertical_tab        | "\u{b}"
  form_feed           | "\u{c}"
  next_line           | "\u{85}"
  line_separator      | "\u{2028}"
  paragraph_separator | "\u{2029}"
}

test "each line counts once, however it ends" (lines: List<(Bool, Ending)>) {
  var text = ""
  for index, (has_comment, ending) in lines {
    text.add("A vs {index}{if has_comment { " # replay" } else { "" }}{ending.text}")
  }

  expect titles(text) == List<Text>.filled_by(lines.size, index => "A vs {index}")
  expect mistake_in("{text}A vs A")?.number == lines.size + 1
}

test "a round robin pairs each side with every other" {
  expect titles("Round robin: A, B, C") == ["A vs B", "A vs C", "B vs C"]
  expect titles("round robin: A & B, C & D") == ["A & B vs C & D"]
}

test "a name is one player, however it's typed" {
  text = "Zoë Li vs Ben\nBEN vs zoe\u{308}   li"
  expect titles(text) == ["Zoë Li vs Ben", "Ben vs Zoë Li"]
  expect parse(text).roster.find(" ZOË  LI") == "Zoë Li"
  expect parse(text).roster.find("Zoë") is none
}

// A row has the spellings of one letter, which is different from every other row's.
table Letter       | spellings: Str {
  e                | "e E é Ë e\u{301} Ệ e\u{302}\u{323} e\u{200d}\u{301}"
  i                | "i I ï İ"
  l                | "l L ľ"
  o                | "o O ö ő"
  double_s         | "ss ß ŠŚ ß\u{301} ſẛ"
  slashed_l        | "ł Ł"
  slashed_o        | "ø Ø"
  acute_slashed_o  | "ǿ Ǿ ø\u{301}"
  cyrillic_i       | "и И"
  cyrillic_short_i | "й Й и\u{306}"
  alpha            | "α Α"
  alpha_with_tonos | "ά Ά α\u{301}"
  sa               | "स"
  su               | "सु"
  saa              | "सा"
}

fn any_spelling(name: [Letter]) -> Text {
  name.map(letter => "{sim.one_of(letter.spellings.words().list())}").join("")
}

test "two spellings are one player just if they have the same letters" (
  before: List<Letter>,
  letter: Letter,
  after: List<Letter>,
) {
  listed = any_spelling(before + [letter] + after)
  for other in Letter.all {
    spelled = any_spelling(before + [other] + after)
    is_same = other == letter
    expect parse("{listed} vs X").roster.find(spelled) == if is_same { some(listed) } else { none }
    expect titles("{listed} vs X\n{spelled} vs Y")[1]
      == "{if is_same { listed } else { spelled }} vs Y"
  }
}

test "every combining mark is ignored on A to Z, whether it's apart or not" {
  letter = Char(each(u8('A')..='Z'))
  roster = parse("{letter} vs 1").roster
  ranges = unicode.category_ranges("M") else panic("it's a category")
  for range in ranges.chunks(2) {
    for code in range[0]..=range[1] {
      apart = "{letter}{Char(u32(code))}"
      expect roster.find(apart) == "{letter}" and roster.find(unicode.nfc(apart)) == "{letter}"
    }
  }
}

test "invisible characters don't make a name, or change one" {
  expect titles("A vs B\n\u{feff}A vs B\u{200b}") == ["A vs B", "A vs B"]
  expect mistake_in("\u{feff}\u{feff}\u{feff} vs a")?.problem == :not_a_fixture
  expect mistake_in("\u{200b} vs a")?.problem == :blank_name
}

test "a pasted apostrophe is the same as a typed one" {
  text = "D\u{2019}Souza vs A\nD'Souza vs B"
  expect titles(text) == ["D\u{2019}Souza vs A", "D\u{2019}Souza vs B"]
  expect parse("D\u{2019}Souza vs A").roster.find("d'souza") == "D\u{2019}Souza"
}

// A row has a mark of the desk's keyboard, and all the others that match it.
table Mark     | typed: Str | typeset: Str {
  single_quote | "'"        | "‘’‚‛‹›＇ʻʼ"
  double_quote | "\""       | "“”„\u{201f}«»\u{ff02}"
  dash         | "-"        | "‐‑‒–—―−－"
}

test "of all Unicode's punctuation and symbols, just those in its row match a keyboard's mark" {
  style = each(Mark.all)
  roster = parse("1{style.typed}2 vs X").roster
  ranges = unicode.category_ranges(each("P", "S", "Lm")) else panic("it's a category")
  for range in ranges.chunks(2) {
    for code in range[0]..=range[1] {
      mark = "{Char(u32(code))}"
      is_same = mark == style.typed or style.typeset.contains(mark)
      expect roster.find("1{mark}2") == if is_same { some("1{style.typed}2") } else { none }
      if is_same {
        expect mistake_in("1{mark}2 vs 1{style.typed}2")?.problem == :repeated_player
      }
    }
  }
}

test "a name with any typeset quote or dash can be typed" (before: Text, after: Text) {
  style = each(Mark.all)
  for mark in style.typeset.chars {
    pasted = parse("A{before}{mark}{after} vs B") catch _ { return }
    plain = parse("A{before}{style.typed}{after} vs B")
    for player in plain.fixtures.flat_map(fixture => fixture.players()) {
      expect pasted.roster.find(player) is not none
    }
  }
}

table Word | text: Str     | joins: Bool {
  asha     | "Asha"        | false
  anand    | "Anand"       | false
  sandra   | "Sandra"      | false
  andy     | "Andy"        | false
  andre    | "André"       | false
  oand     | "Øand"        | false
  ando     | "Andø"        | false
  numbered | "and2"        | false
  lower    | "and"         | true
  upper    | "AND"         | true
  mixed    | "aNd"         | true
  pasted   | "an\u{200b}d" | true
  accented | "ànd"         | true
}

table Gap      | text: Str | joins: Bool {
  space        | " "       | false
  tab          | "\t"      | false
  no_break     | "\u{a0}"  | false
  hyphen       | "-"       | false
  bracket      | " ("      | false
  slash        | "/"       | true
  spaced_slash | " / "     | true
  plus         | "+"       | true
  spaced_plus  | " + "     | true
}

test "a name is refused just if it joins people, wherever it stands" (
  first: Word,
  rest: List<(Gap, Word)>,
) {
  var name = "{first.text}"
  for (gap, word) in rest { name.add("{gap.text}{word.text}") }
  joins = first.joins or rest.any(((gap, word)) => gap.joins or word.joins)

  line = each("{name} vs X", "X vs {name}", "X & Y vs Z & {name}", "round robin: X, {name}, Y")
  expect mistake_in("X vs Y  # {name}\n{line}")?.number == if joins { some(2) } else { none }
}

test "a mistake is reported with its line" {
  (line, problem) = each(
    ("Asha", Problem.not_a_fixture),
    ("A vs B vs C", Problem.not_a_fixture),
    ("round robin: A vs B, C", Problem.not_a_fixture),
    ("A & vs B & C", Problem.blank_name),
    ("round robin: A, B,", Problem.blank_name),
    ("A, B vs C, D", Problem.bad_name),
    ("A\u{1b}[2J vs B", Problem.bad_name),
    ("Raj #1 vs B", Problem.numbered_name),
    ("A & B vs C", Problem.uneven_sides),
    ("A & B & C vs D & E & F", Problem.uneven_sides),
    ("A vs a", Problem.repeated_player),
    ("A & A vs B & C", Problem.repeated_player),
    ("round robin: A, B, A", Problem.repeated_player),
    ("round robin: A", Problem.too_few_sides),
  )
  expect mistake_in("X vs Y\n{line}") == BadLine { number: 2, problem }
}

test "the fixtures of any list read back from their titles" (first: Text, second: Text) {
  text = each("{first} vs {second}", "round robin: {first} & X, Y & {second}")
  written = titles(text) catch _ { return }
  expect titles(written.join("\n")) == written
}

table Blank | text: Str {
  nothing   | ""
  space     | " "
  tab       | "\t"
  no_break  | "\u{a0}"
  bom       | "\u{feff}"
}

test "a round robin has every entrant, or is refused for one who's numbered with #" (
  numbers: List<(Blank, u8)?>,
  ending: Ending,
) {
  var entrants: List<Text> = ["Asha", "Ben"]
  for index, number in numbers {
    suffix: Text = if number is some((blank, n)) { "{blank.text}#{n}" } else { "" }
    entrants.push("Raj {index}{suffix}")
  }

  comment = each("", " # 2nd leg", "#final, board #3", " ##1", " #", " #١", " #-1")
  text = "X vs Y{ending.text}round robin: {entrants.join(", ")}{comment}{ending.text}"
  list = parse(text) catch bad {
    expect bad.number == 2 and numbers.any(number => number is not none)
    return
  }

  expect entrants.all(name => list.roster.find(name) is not none)
}

test "a line that's all comment may begin with any digit" (indent: List<Blank>, ending: Ending) {
  comment = "{indent.map(blank => blank.text).join("")}#{each(0..10)} seed"
  expect titles("A vs B{ending.text}{comment}{ending.text}C vs D") == ["A vs B", "C vs D"]
}

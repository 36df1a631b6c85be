pub fn titles(text: Str) -> List<Text> { parse(text).fixtures.map(fixture => fixture.title()) }

pub fn mistake_in(text: Str) -> BadLine? {
  _ = parse(text) catch e { return e }
  none
}

test "a list has singles, doubles, comments and blank lines" {
  text = "\u{feff}# Week 1\r\nAsha vs Ben  # replay\r\n\r\nDev&Asha\tvs  Ben & Ravi V\n"
  expect titles(text) == ["Asha vs Ben", "Asha & Dev vs Ben & Ravi V"]
  expect parse(text).fixtures.map(fixture => fixture.kind()) == [:singles, :doubles]
}

test "a comment ends with its line, in a list whose lines end with CR" {
  expect titles("A vs B  # replay\rC vs D\rE vs F\r") == ["A vs B", "C vs D", "E vs F"]
}

table Ending          | text: Str {
  lf                  | "\n"
  cr_lf               | "\r\n"
  cr                  | "\r"
  vertical_tab        | "\u{b}"
  form_feed           | "\u{c}"
  next_line           | "\u{85}"
  line_separator      | "\u{2028}"
  paragraph_separator | "\u{2029}"
}

test "each line counts once, however it ends" (lines: List<(Bool, Ending)>) {
  var text = ""
  for index, (has_comment, ending) in lines {
    text.add("A vs {index}{if has_comment { " # replay" } else { "" }}{ending.text}")
  }

  expect titles(text) == List<Text>.filled_by(lines.size, index => "A vs {index}")
  expect mistake_in("{text}A vs A")?.number == lines.size + 1
}

test "a round robin pairs each side with every other" {
  expect titles("Round robin: A, B, C") == ["A vs B", "A vs C", "B vs C"]
  expect titles("round robin: A & B, C & D") == ["A & B vs C & D"]
}

table Word | text: Str     | joins: Bool {
  asha     | "Asha"        | false
  anand    | "Anand"       | false
  sandra   | "Sandra"      | false
  andy     | "Andy"        | false
  andre    | "André"       | false
  oand     | "Øand"        | false
  ando     | "Andø"        | false
  numbered | "and2"        | false
  lower    | "and"         | true
  upper    | "AND"         | true
  mixed    | "aNd"         | true
  pasted   | "an\u{200b}d" | true
  accented | "ànd"         | true
}

table Gap      | text: Str | joins: Bool {
  space        | " "       | false
  tab          | "\t"      | false
  no_break     | "\u{a0}"  | false
  hyphen       | "-"       | false
  bracket      | " ("      | false
  slash        | "/"       | true
  spaced_slash | " / "     | true
  plus         | "+"       | true
  spaced_plus  | " + "     | true
}

test "a name is refused just if it joins people, wherever it stands" (
  first: Word,
  rest: List<(Gap, Word)>,
) {
  var name = "{first.text}"
  for (gap, word) in rest { name.add("{gap.text}{word.text}") }
  joins = first.joins or rest.any(((gap, word)) => gap.joins or word.joins)

  line = each("{name} vs X", "X vs {name}", "X & Y vs Z & {name}", "round robin: X, {name}, Y")
  expect mistake_in("X vs Y  # {name}\n{line}")?.number == if joins { some(2) } else { none }
}

test "a mistake is reported with its line" {
  (line, problem) = each(
    ("Asha", Problem.not_a_fixture),
    ("A vs B vs C", Problem.not_a_fixture),
    ("round robin: A vs B, C", Problem.not_a_fixture),
    ("A & vs B & C", Problem.blank_name),
    ("round robin: A, B,", Problem.blank_name),
    ("A, B vs C, D", Problem.bad_name),
    ("A\u{1b}[2J vs B", Problem.bad_name),
    ("Raj #1 vs B", Problem.numbered_name),
    ("A & B vs C", Problem.uneven_sides),
    ("A & B & C vs D & E & F", Problem.uneven_sides),
    ("A vs a", Problem.repeated_player),
    ("A & A vs B & C", Problem.repeated_player),
    ("round robin: A, B, A", Problem.repeated_player),
    ("round robin: A", Problem.too_few_sides),
    ("round robin: A/B & vs, C & D", Problem.not_a_fixture),
    ("round robin: A: & B/C, D & E", Problem.bad_name),
    ("A/B vs Raj #1", Problem.numbered_name),
  )
  expect mistake_in("X vs Y\n{line}") == BadLine { number: 2, problem }
}

test "the fixtures of any list read back from their titles" (first: Text, second: Text) {
  text = each("{first} vs {second}", "round robin: {first} & X, Y & {second}")
  written = titles(text) catch _ { return }
  expect titles(written.join("\n")) == written
}

table Blank | text: Str {
  nothing   | ""
  space     | " "
  tab       | "\t"
  no_break  | "\u{a0}"
  bom       | "\u{feff}"
}

test "a round robin has every entrant, or is refused for one who's numbered with #" (
  numbers: List<(Blank, u8)?>,
  ending: Ending,
) {
  var entrants: List<Text> = ["Asha", "Ben"]
  for index, number in numbers {
    suffix: Text = if number is some((blank, n)) { "{blank.text}#{n}" } else { "" }
    entrants.push("Raj {index}{suffix}")
  }

  comment = each("", " # 2nd leg", "#final, board #3", " ##1", " #", " #١", " #-1")
  text = "X vs Y{ending.text}round robin: {entrants.join(", ")}{comment}{ending.text}"
  list = parse(text) catch bad {
    expect bad.number == 2 and numbers.any(number => number is not none)
    return
  }

  expect entrants.all(name => list.roster.find(name) is not none)
}

test "a line that's all comment may begin with any digit" (indent: List<Blank>, ending: Ending) {
  comment = "{indent.map(blank => blank.text).join("")}#{each(0..10)} seed"
  expect titles("A vs B{ending.text}{comment}{ending.text}C vs D") == ["A vs B", "C vs D"]
}

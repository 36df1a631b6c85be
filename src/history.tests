import time
import ./matches { Outcome, Score, Stage }

fn clock(time_of_day: Str) -> Moment {
  time.parse("2026-12-10T{time_of_day}Z") else panic("it's a time of day")
}

// Reads the book at 20:00, in a hall with two boards.
fn stages_of(list: Str, book: [u8]) -> List<Stage> {
  parsed = fixture_list.parse(list) catch _ { panic("the list is good") }
  read(book, parsed, 2, clock("20:00:00")).map(game => game.stage)
}

// Puts the date before each line.
fn book_of(lines: [Str]) -> Text { lines.map(line => "2026-12-10T{line}\n").join("") }

fn played(home: Int, away: Int, at: Str) -> Stage {
  :ended(:played(Score { home, away }), clock(at))
}

test "a line is about the first fixture that's left, and failing that the other way round" {
  book = book_of(["19:10:00Z Played: B vs A, 25-10", "19:20:00Z Played: B vs A, 7-25"])
  expect stages_of("A vs B\nB vs A\nA vs B", book)
    == [played(25, 7, "19:20:00"), played(25, 10, "19:10:00"), :waiting]
}

test "a time in the future counts as now" {
  expect stages_of("A vs B", "9999-12-31T23:59:59Z Played: A vs B, 1-2")
    == [played(1, 2, "20:00:00")]
}

test "a line is bad if no fixture is left for it" {
  (words, problem) = each<(Text, Problem)>(
    ("Played: A vs B, 1-2", :no_fixture_left),
    ("Played: B vs A, 1-2", :no_fixture_left),
    ("Board 1: A vs B, under way", :no_fixture_left),
    ("Played: B vs C, 1-2", :no_such_fixture),
  )

  book = book_of(["19:10:00Z Played: A vs B, 25-10", "19:20:00Z {words}", "nonsense"])
  expect stages_of("A vs B\nA vs C", book) fails BadLine(bad)
    and bad == BadLine { number: 2, problem }
}

test "comments, spaces and line endings are as in the list" {
  ending = each("\n", "\r\n", "\r", "\u{2028}")
  book =
    "\u{feff}# night 1{ending}{ending}\t2026-12-10T19:10:00Z  Played:  a vs B,\u{a0}1-2 # mended"
  expect stages_of("A vs B", book) == [played(1, 2, "19:10:00")]
  expect stages_of("A vs B", "{book}{ending}oops") fails BadLine { number: 4, .. }
}

test "a line that isn't UTF-8 is bad, even in its comment" {
  before = each("\n", "\r# Zo")
  expect stages_of("A vs B", concat([before, [0xeb], "\noops"])) fails BadLine {
    number: 2,
    problem: :not_utf8,
  }

  expect stages_of("A vs B", concat(["oops", before, [0xeb]])) fails BadLine { number: 1, .. }
}

test "any bytes are read or refused" (book: List<u8>) {
  _ = stages_of("A vs B", concat(["2026-12-10T19:10:00Z ", book])) catch _ { return }
}

fn board_of_first(lines: [Str]) -> Board? {
  stage = stages_of("round robin: A, B, C, D", book_of(lines))[0]
  if stage is :on_board(call, :playing) { call.board } else { none }
}

test "a match goes back on its board if its line is under two hours old" {
  (at, board) = each<(Text, Board?)>(("18:00:00", none), ("18:00:01", 2), ("23:00:00", 2))
  expect board_of_first(["{at}Z Board 2: B vs A, under way"]) == board
}

test "a match doesn't go back if a later line names its board or a player, whatever its time" {
  (later, board) = each<(Text, Board?)>(
    ("Board 2: C vs D, under way", none),
    ("Board 1: C vs B, under way", none),
    ("Forfeited: A vs C, walkover to C, A absent", none),
    ("Board 1: C vs D, under way", 2),
    ("Played: C vs D, 1-2", 2),
  )

  expect board_of_first(["19:30:00Z Board 2: A vs B, under way", "10:00:00Z {later}"]) == board
}

test "a board beyond the last is only bad if its match would go back there" {
  first = "19:30:00Z Board 3: A vs B, under way"
  expect board_of_first([first]) fails BadLine { number: 1, problem: :no_such_board }
  expect board_of_first([first, "oops"]) fails BadLine { number: 1, problem: :no_such_board }
  expect board_of_first([first, "19:40:00Z Played: A vs B, 1-"]) fails BadLine { number: 2, .. }
  expect board_of_first([first, "oops", "19:40:00Z Played: A vs B, 1-2"]) fails BadLine {
    number: 2,
    ..,
  }

  expect board_of_first([first, "19:40:00Z Board 1: A vs B, under way"]) == 1
  expect board_of_first(["17:00:00Z Board 3: A vs B, under way"]) is none
}

type Name = a | b | c | d
type AnyBoard = Int where 1 <= it <= 3
type MinutesAgo = Int where -10 <= it <= 150

// A line with no board is a result.
data Drawn { home: Name, away: Name, board: AnyBoard?, age: MinutesAgo }

const listed: List<(Name, Name)> = [
  (:a, :b),
  (:b, :a),
  (:c, :d),
  (:a, :b),
  (:a, :c),
  (:d, :b),
  (:c, :d),
  (:a, :d),
  (:b, :c),
]

// A plain reading of the rules, for a hall with two boards. Line n's score is n-0. Returns how each
// fixture stands, or just the number of the first bad line.
fn by_the_rules(lines: [Drawn]) -> List<Text> {
  var stands = List<Text>.filled_by(listed.size, _ => "waiting"), done = Set<Int>()
  for position, line in lines {
    open = List.filled_by(listed.size, i => i).filter(i => not done.has(i))
    as_written = open.filter(i => listed[i] == (line.home, line.away))
    turned = open.filter(i => listed[i] == (line.away, line.home))
    [index, ..] = (as_written + turned) else return ["line {position + 1}"]
    if line.board is some(board) {
      is_named = lines[position + 1..].any(
        later => later.board == board
          or [later.home, later.away].any(name => name == line.home or name == line.away)
      )
      if line.age >= 120 or is_named { continue }
      if board > 2 { return ["line {position + 1}"] }
      stands[index] = "board {board}"
    } else {
      done.add(index)
      score = if as_written.is_empty() { "0-{position + 1}" } else { "{position + 1}-0" }
      stands[index] = "{score}, {max(line.age, 0)} minutes ago"
    }
  }

  stands
}

fn as_read(lines: [Drawn]) -> List<Text> {
  now = clock("20:00:00")
  var book = ""
  for position, line in lines {
    title = "{line.home} vs {line.away}"
    words = if line.board is some(board) {
      "Board {board}: {title}, under way"
    } else {
      "Played: {title}, {position + 1}-0"
    }

    book.add("{entries.format(now - 1m * line.age, words)}\n")
  }

  list = listed.map(((home, away)) => "{home} vs {away}").join("\n")
  stages = stages_of(list, book) catch bad { return ["line {bad.number}"] }
  stages.map(stage => match stage {
    :waiting => "waiting"
    :on_board(call, :playing) => "board {call.board}"
    :ended(:played(score), at) =>
      "{score.home}-{score.away}, {(now - at).seconds() / 60} minutes ago"
    else => panic("the book has no such line")
  })
}

test "any book is read as a plain model reads it" (drawn: List<Drawn>) {
  lines = drawn.filter(line => line.home != line.away)
  for size in 0..=lines.size { expect as_read(lines[..size]) == by_the_rules(lines[..size]) }
}

// These tests run the live loop with a screen that can be held up, as Ctrl-S does to a terminal.
import clock { FakeClock }
import sim
import system { FakeDisk, FakeStdin }
import zone { Zone }
import ./book_file { BookFile }
import ./fixture_list
import ./matches { Rules }
import ./samples { night_of, usual_rules, without_time }

// A write that begins from `held_from` to `held_until` isn't shown until then. Each line is kept
// with the minute in which it was shown, in place of its printed time. These times are real ones,
// whatever the computer's clock says.
shared type Terminal {
  opened: MonotonicTime? = none,
  held_from: Duration = 0s,
  held_until: Duration = 0s,
  lines: List<Text> = [],
}

Terminal is Stdout {
  fn write(edit self, _data: [u8]) { panic("this would block every task") }
  fn flush(edit self) -> Stdout.flush { :done }

  fn write_unbuffered(edit self, data: [u8], _more_ms: Int) -> Stdout.write_unbuffered {
    began = Clock.monotonic() - (@opened else panic("the night has begun"))
    shown = if @held_from <= began < @held_until { @held_until } else { began }
    @lines.push("{shown.seconds() / 60} {without_time(data.utf8_lossy().trim())}")
    Sim.delay((shown - began).ms())
    :done
  }
}

with Clock = FakeClock.new(), Stdout = Terminal {}, Stdin = FakeStdin.new("")
with Fs, Disk, FileInfo, FileControl = FakeDisk.new()

// Runs a night of three hours on one board, and returns its news, after the welcome. Times are in
// minutes. The input ends after its last line, unless `stays_open`.
fn news_of_night(
  list: Str,
  held: (Int, Int),
  typed: [(Int, Text)],
  stays_open: Bool = true,
) -> List<Text> {
  var book: Book? = none
  news_with_book(edit book, list, held, typed, stays_open)
}

fn news_with_book(
  edit book: Book?,
  list: Str,
  held: (Int, Int),
  typed: [(Int, Text)],
  stays_open: Bool,
) -> List<Text> {
  Exec.standard_stream.answer_next(:failed(:other))  // There is no standard error here.
  Stdout.opened = Clock.monotonic()
  Stdout.held_from = 1m * held.0
  Stdout.held_until = 1m * held.1
  Stdin.stays_open = stays_open
  for (at, lines) in typed { Stdin.after(1m * at, "{lines}\n") }

  rules = Rules { ..usual_rules(), closes: Clock.now() + 3h }
  var desk = Desk.new(rules, fixture_list.parse(list))
  expect run(edit desk, edit book, Screen.open(Zone.new_utc())) is none
  copy Stdout.lines[2..Stdout.lines.size - 1]
}

// A and B finish at minute 20, so A's next match is called when A has rested, at minute 30.
const first_match: List<(Int, Text)> = [(1, "here A\nhere B"), (20, "score A 9-0\nscore B 0-9")]

test "the time to check in runs from when a call is shown" {
  news = news_of_night("A vs B\nA vs C", held: (25, 40), typed: first_match + [(31, "here A")])
  expect news.last_items(4) == [
    "40 Board 1: A vs C. Check in within 5m.",
    "40 Board 1: A vs C, waiting for C",
    "45 Forfeited: A vs C, walkover to A, C absent",
    "45 The night is over",
  ]
}

test "a player can answer a call that was held up" {
  typed = first_match + [(31, "here A"), (44, "here C")]
  expect news_of_night("A vs B\nA vs C", held: (25, 40), typed).has("44 Board 1: A vs C, under way")
}

test "a call that's held up until its match no longer fits is carried over" {
  news = news_of_night("A vs B\nA vs C", held: (25, 150), typed: first_match + [(31, "here A")])
  expect news.last_items(3) == [
    "150 Board 1: A vs C. Check in within 5m.",
    "150 Carried over: A vs C, its call was held up until there was no time left",
    "150 The night is over",
  ]
}

test "a check-in is on time however many lines are waiting to be answered" {
  typed: List<(Int, Text)> = [(2, "here A"), (3, "\n".repeat(each(0, 3000))), (4, "here B")]
  expect news_of_night("A vs B", held: (1, 10), typed).has("10 Board 1: A vs B, under way")
}

test "going away in time stops a walkover, however late it's answered" {
  news = news_of_night("A vs B", held: (1, 10), typed: [(2, "here A"), (4, "away B")])
  expect news[2..] == [
    "10 Withdrawn: A vs B, B is away",
    "10 B is away, and won't be called until they type here",
    "145 Carried over: 1 fixture, too long for the time left",
    "145 The night is over",
  ]
}

test "a call that's made while an away is waiting to be answered is withdrawn" {
  news = news_of_night("A vs B\nA vs C", held: (15, 40), typed: first_match + [(25, "away C")])
  expect news[5..7]
    == ["40 Board 1: A vs C. Check in within 5m.", "40 Withdrawn: A vs C, C is away"]
}

test "the night closes when the input ended, and not when that's noticed" {
  (ends, outcome) = each<(Int, Text)>((4, "1 carried over"), (6, "1 forfeited"))
  _ = news_of_night("A vs B", held: (1, 10), typed: [(2, "here A"), (ends, "")], stays_open: false)
  expect Stdout.lines.last()?.contains(outcome) == true
}

test "a walkover that closing gives isn't announced, if the book can't take it" {
  var book = some(Book.new(BookFile.open("book"), night_of("Asha vs Ben").games))

  // The book is replaced by a copy of itself, so the next write fails.
  io.save("book", "")
  typed: List<(Int, Text)> = [(1, "here Asha"), (3, "status")]

  // The input ends with no last line, since answering one would give the walkover first.
  Stdin.after(6m, "")
  news = news_with_book(edit book, "Asha vs Ben", held: (2, 10), typed, stays_open: false)
  expect news.last() == "10 The night is over" and not news.any(line => line.contains("Forfeited:"))
  expect Stdout.lines.last()?.ends_with("0 played, 1 forfeited, 0 disputed, 0 carried over") == true
  expect io.read_text("book") == ""
  expect book?.shortfall()?.lines.map(line => without_time(line))
    == ["Forfeited: Asha vs Ben, walkover to Asha, Ben absent"]
}

test "nobody forfeits for a deadline that came after a signal" {
  var news = List<Text>()
  tasks.cancel_when(
    () => {
      news = news_of_night("A vs B", held: (1, 10), typed: [(2, "here A"), (4, "here B")])
    },
    () => { _ = tasks.sleep(3m) },
  )

  expect news.last_items(2) == ["10 Board 1: A vs B, waiting for B", "10 The night is over"]
}

// To the program, a computer that sleeps looks the same as a clock that's set forward.
test "a jump of the clock costs nobody their time to check in" {
  Clock.jump_after(2m, 10m)
  news = news_of_night("A vs B", held: (0, 0), typed: [(1, "here A"), (4, "here B")])
  expect news.has("4 Board 1: A vs B, under way")
}

test "a jump of the clock doesn't change a rest" {
  Clock.jump_after(21m, each(10m, 0s - 10m))
  news = news_of_night("A vs B\nA vs C", held: (0, 0), typed: first_match)
  expect news.has("30 Board 1: A vs C. Check in within 5m.")
}

test "the hall still closes by the computer's clock" {
  (jump, closes) = each((1h, 120), (0s - 1h, 240))
  Clock.jump_after(10m, jump)
  news = news_of_night("A vs B", held: (0, 0), typed: [(1, "here A\nhere B")])
  expect news.last() == "{closes} The night is over"
}

test "no match is called that's too long for what the computer's clock has left" {
  (jump, next) = each<(Duration, Text)>(
    (115m - 1s, "30 Board 1: A vs C. Check in within 5m."),
    (116m, "29 Carried over: 1 fixture, too long for the time left"),
  )

  Clock.jump_after(21m, jump)
  expect news_of_night("A vs B\nA vs C", held: (0, 0), typed: first_match)[5] == next
}

test "nobody forfeits because the clock jumped past closing" {
  Clock.jump_after(2m, 3h)
  news = news_of_night("A vs B", held: (0, 0), typed: [(1, "here A")])
  expect news.last_items(2)
    == ["2 Carried over: A vs B, no score by closing", "2 The night is over"]
}

type Name = a | b | c | d
type Action = here | away | score
type Minute = Int where 0 <= it <= 40

fn in_order(lines: [(Minute, Action, Name)]) -> List<(Int, Text)> {
  lines.sorted_by(line => line.0).map(((at, action, name)) => {
    (Int(at), if action is :score { "score {name} 0-0" } else { "{action} {name}" })
  })
}

test "whenever the output is held, a walkover follows a call that was seen and not answered" (
  held_from: Minute,
  held_for: Minute,
  lines: List<(Minute, Action, Name)>,
) {
  typed = in_order(lines)
  news = news_of_night("round robin: a, b, c, d", held: (held_from, held_from + held_for), typed)
  for line in news {
    [_, "Forfeited:", home, "vs", away, "walkover", "to", _, loser, "absent"] =
      line.words().list() else continue

    // Any earlier call was withdrawn.
    call = news.last_where(other => other.contains("{home} vs {away.trim_suffix(",")}. Check in"))
    called = minute_of(call else panic("a walkover without a call"))
    expect minute_of(line) >= called + 5
    answers: List<Text> = ["here {loser}", "away {loser}"]
    expect not typed.any(((at, text)) => called < at < called + 5 and answers.has(text))
  }
}

test "whenever the output is held, nobody is called or forfeits after it says that they're away" (
  held_from: Minute,
  held_for: Minute,
  lines: List<(Minute, Action, Name)>,
) {
  held = (held_from, held_from + held_for)
  var gone = Set<Text>()
  for line in news_of_night("round robin: a, b, c, d", held, typed: in_order(lines)) {
    match line.words().list() {
      [_, name, "is", "away,", ..] => { gone.add(name) }
      [_, name, "is", "in", "the", "hall,", ..] => { gone.swap_remove(name) }
      [_, "Board", _, home, "vs", away, ..] | [_, "Forfeited:", home, "vs", away, ..] =>
        expect not gone.has(home) and not gone.has(away.trim_chars(ascii_set(".,")))
      else => {}
    }
  }
}

fn minute_of(line: Str) -> Int {
  line.cut(' ').0.to_int() else panic("it begins with its minute")
}

// Two of these can't bring a night of three hours near to closing within its first hour.
type JumpSeconds = Int where -1800 <= it <= 1800

fn first_hour(typed: [(Int, Text)]) -> List<Text> {
  with Stdout = Terminal {}, Stdin = FakeStdin.new("") {
    news_of_night("round robin: a, b, c, d", held: (0, 0), typed + [(60, "")], stays_open: false)
  }
}

test "until closing is near, the night is the same whatever the computer's clock does" (
  jumps: [(Minute, JumpSeconds); 2],
  lines: List<(Minute, Action, Name)>,
) {
  // The first match is begun and reported, so that most nights have a rest in them.
  typed = in_order([(1, :here, :a), (1, :here, :b), (3, :score, :a)] + lines)
  expected = first_hour(typed)
  for (at, seconds) in jumps { Clock.jump_after(1m * at + 30s, 1s * seconds) }
  expect first_hour(typed) == expected
}

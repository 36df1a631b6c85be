// Helpers for the tests in scenes/, which run the real main on a simulated machine. Each file there
// has one subject.
import server/scenarios { CommandResult, HostProcess, run_command, start_command }
import ./samples { without_time }

pub const usual = "night --boards 2 --closes 22:00"
pub const with_book = "{usual} --book book"
pub const two_matches = "Asha vs Ben\nChitra vs Dev\n"
pub const four_players = "round robin: Asha, Ben, Chitra, Dev\n"
pub const all_four_here = "here Asha\nhere Ben\nhere Chitra\nhere Dev\n"

// Runs the scene at 19:00, with this fixture list in the file "night".
pub fn with_fixtures(text: Str, scene: fn()) {
  scenarios.run(main, autostart: false, files: [("night", text.bytes)], () => {
    // Each step takes a few simulated milliseconds, which mustn't tip a printed time over a second.
    scenarios.move_clock(24h + time_until(19h + 500ms))
    scene()
  })
}

// Returns how long it is until that time today, in UTC. It's negative if that has passed.
pub fn time_until(time_of_day: Duration) -> Duration {
  time.date(Clock.now()).start_of_day() + time_of_day - Clock.now()
}

pub fn refusal(message: Str) -> CommandResult {
  CommandResult { exit_code: 2, stderr: "carrom: {message}\n" }
}

pub fn report_on(list: Str, book: Str) -> CommandResult {
  var result = CommandResult {}
  with_fixtures(list, () => {
    scenarios.write_file("book", book)
    result = run_command("night --book book --report")
    expect scenarios.read_file("book") == book
  })

  result
}

pub type Ending = typed | end_of_input | signal | lost_output | closing_time

pub fn end_night(caller: HostProcess, ending: Ending) {
  match ending {
    :typed => caller.type_text("close\n")
    :end_of_input => caller.close_input()
    :signal => caller.signal(:int)
    :lost_output => {
      caller.close_output()
      caller.type_text("status\n")
    }
    :closing_time => {}
  }
}

pub fn lines_of(text: Str) -> List<Text> { text.lines().map(line => "{line}") }

pub fn without_times(lines: [Text]) -> List<Text> { lines.map(line => without_time(line)) }

// Returns the lines that come between the welcome and any summary.
pub fn news_in(output: Str) -> List<Text> { copy lines_of(output.cut_text("\n\n").0)[2..] }

pub fn summary_in(output: Str) -> Text { output.cut_text("\nSingles standings\n").1 else "" }

// Puts today's date before lines that begin with a time of day, as the book has them.
pub fn dated(lines: [Str]) -> List<Text> { lines.map(line => "{time.date(Clock.now())}T{line}") }

// Writes a book whose lines begin with a time of day, and are dated today.
pub fn write_book(lines: [Str]) { scenarios.write_file("book", "{dated(lines).join("\n")}\n") }

pub fn book_lines() -> List<Text> {
  lines_of(scenarios.read_file("book") else panic("there's no book"))
}

// Leaves a book of three lines, a minute after the kill.
fn kill_after_one_result() {
  caller = start_command(with_book)
  caller.type_text(all_four_here)
  _ = tasks.sleep(20m)
  caller.type_text("score Asha 25-12\nscore Ben 12-25\n")
  expect scenarios.becomes_true(1s, () => caller.stdout().contains("Played: Asha vs Ben, 25-12"))
  caller.signal(:kill)
  _ = tasks.sleep(1m)
}

fn results_in(lines: [Text]) -> List<Text> {
  labels = ["Played:", "Forfeited:", "Disputed:"]
  without_times(lines).filter(line => labels.any(label => line.starts_with(label)))
}

type Millis = Int where 0 <= it <= 400_000

fn away_notice(name: Str) -> Text { "{name} is away, and won't be called until they type here" }

fn back_notice(name: Str) -> Text {
  "{name} is in the hall, and should check in again when called"
}

// Returns the lines of the book that standard error lists.
fn listed_lines(caller: HostProcess) -> List<Text> {
  lines_of(caller.stderr().cut_text("these lines:\n").1 else "")
}

const earlier_result = "2026-12-10T19:24:20Z Played: Asha vs Ben, 25-12"

// What an editor does to one line of the book.
table Fate      | is_lost: Bool {
  kept          | false
  doubled       | false
  spaced_out    | false
  annotated     | false
  dropped       | true
  commented_out | true
  cut_short     | true
  capitalized   | true
}

fn Fate.applied_to(self, line: Str) -> Text {
  match self {
    :kept => "{line}\n"
    :doubled => "{line}\r{line}\r"
    :spaced_out => "\n\t{line.replace(" ", "  ").replace(",", " ,")} \r\n"
    :annotated => "{line}#2nd try\n"
    :dropped => ""
    :commented_out => "# {line}\n"
    :cut_short => "{line[..line.size - 1]}\n"
    :capitalized => "{line.replace("Asha", "ASHA")}\n"
  }
}

// Types `cause`, whose write to the book then takes `stall`, and does `act` that far into it. The
// disk holds up the whole program meanwhile, and for up to a second more.
fn stall_write(caller: HostProcess, cause: Str, stall: Duration, into_stall: Duration, act: fn()) {
  scenarios.set_disk_fault(:stalled("book"))
  caller.type_text("{cause}\n")
  _ = tasks.sleep(into_stall)
  act()
  _ = tasks.sleep(stall - into_stall)
  scenarios.set_disk_fault(:ok)
}

// This confirms Asha's score, and so starts a write.
const bens_score = "score Ben 12-25"

type Deadline = check_in | going_away | confirmation | closing

type StallMillis = Int where 100 <= it <= 4000
type Percent = Int where 1 <= it <= 99

// In each of these nights, Dev's line is due at 19:01:00.
fn lead_up_to(deadline: Deadline) -> HostProcess {
  closes = if deadline is :closing { "19:01" } else { "22:00" }
  scenarios.move_clock(500ms)
  caller = start_command(
    "night --book book --boards 2 --closes {closes} --singles 1s --confirm 59s "
      + if deadline is :closing { "--check-in 1s" } else { "--check-in 59s" }
  )
  caller.type_text("here Asha\nhere Ben\nhere Chitra\n")
  if deadline is :confirmation | :closing { caller.type_text("here Dev\n") }
  if deadline is :closing { _ = tasks.sleep(10s) }
  if deadline is :confirmation | :closing { caller.type_text("score Chitra 25-3\n") }
  _ = tasks.sleep(10s)
  caller.type_text("score Asha 25-12\n")
  caller
}

test "a report is the summary of every night in the book" with scenarios {
  book = """
    2026-12-10T19:01:30Z Board 1: Asha vs Ben, under way
    2026-12-10T19:05:00Z Forfeited: Chitra vs Dev, walkover to Chitra, Dev absent
    2026-12-10T19:24:20Z Played: Asha vs Ben, 25-12
    2026-12-10T19:31:00Z Board 1: Asha vs Chitra, under way
    2026-12-17T19:02:00Z Board 1: Asha vs Chitra, under way
    2026-12-17T19:02:10Z Board 2: Ben vs Dev, under way
    2026-12-17T19:25:00Z Disputed: Asha vs Chitra, Chitra reported 20-25, Asha reported 25-20
    2026-12-17T19:27:00Z Played: Ben vs Dev, 18-18
    2026-12-17T19:33:00Z Board 1: Asha vs Dev, under way

    """
  stdout = """

    Singles standings
    #  Name    Points  Won  Drawn  Lost  For  Against
    1  Asha         2    1      0     0   25       12
    2  Chitra       2    1      0     0    0        0
    3  Dev          1    0      1     1   18       18
    4  Ben          1    0      1     1   30       43

    Played
    Asha vs Ben  25-12
    Ben vs Dev   18-18

    Forfeited
    Chitra vs Dev  walkover to Chitra, Dev absent

    Disputed
    Asha vs Chitra  Chitra reported 20-25, Asha reported 25-20

    Carried over
    Asha vs Dev    # not played yet
    Ben vs Chitra  # not played yet

    6 fixtures: 2 played, 1 forfeited, 1 disputed, 2 carried over

    """
  expect report_on(four_players, book) == CommandResult { stdout }
}

test "a book that's been edited is printed as the list has it" with scenarios {
  lines: List<Text> = [
    "# settled by the club",
    "2026-12-10T19:24:20Z Played: BEN  vs zoe, 25-9  # was disputed",
    "",
    "2026-12-10T19:30:00Z Disputed: Dev vs Asha, Dev reported 25-4, unconfirmed",
    "2026-12-10T19:40:00Z Forfeited: Zoe & Dev vs Ben & Asha, walkover to Zoe & Dev, ben absent",
  ]

  stdout = """

    Singles standings
    #  Name  Points  Won  Drawn  Lost  For  Against
    1  Ben        2    1      0     0   25        9
    2  Asha       0    0      0     0    0        0
    2  Dev        0    0      0     0    0        0
    4  Zoë        0    0      0     1    9       25

    Doubles standings
    #  Name        Points  Won  Drawn  Lost  For  Against
    1  Dev & Zoë        2    1      0     0    0        0
    2  Asha & Ben       0    0      0     1    0        0

    Played
    Zoë vs Ben  9-25

    Forfeited
    Asha & Ben vs Dev & Zoë  walkover to Dev & Zoë, Ben absent

    Disputed
    Asha vs Dev  Dev reported 4-25, unconfirmed

    3 fixtures: 1 played, 1 forfeited, 1 disputed, 0 carried over

    """
  list = "Zoë vs Ben\nAsha vs Dev\nAsha & Ben vs Dev & Zoë\n"
  expect report_on(list, lines.join("\r\n")) == CommandResult { stdout }
}

test "a fixture that's listed several times takes a result for each" with scenarios {
  book = """
    2026-12-10T19:24:20Z Played: Ben vs Asha, 25-10
    2026-12-10T19:58:00Z Played: Ben vs Asha, 7-25

    """
  stdout = """

    Singles standings
    #  Name  Points  Won  Drawn  Lost  For  Against
    1  Asha       2    1      0     1   35       32
    2  Ben        2    1      0     1   32       35

    Played
    Asha vs Ben  25-7
    Ben vs Asha  25-10

    Carried over
    Asha vs Ben  # not played yet

    3 fixtures: 2 played, 0 forfeited, 0 disputed, 1 carried over

    """
  expect report_on("Asha vs Ben\nBen vs Asha\nAsha vs Ben\n", book) == CommandResult { stdout }
}

test "a report names the book's first bad line" with scenarios {
  first = "2026-02-28T19:24:20Z Played: Asha vs Ben, 25-12\n"
  pairs = "Asha & Ben vs Chitra & Dev"
  (book, message) = each<(Text, Text)>(
    (
      "{first}2026-12-10T19:35:00Z Forfeited: {pairs}, walkover to Asha & Ben, Ben absent\n",
      "line 2: a walkover goes to one side, and names who was absent from the other",
    ),
    (
      "2026-12-10T19:24:20Z Disputed: Asha vs Ben, Asha reported 25-12, Ben reported 25-12\n",
      "line 1: a dispute has a different score from each side, or one that's unconfirmed",
    ),
    (
      "{first}2026-02-30T19:24:20Z Played: Chitra vs Dev, 25-12\n",
      "line 2: expected a time, such as 2026-12-10T19:24:20Z",
    ),
  )

  expect report_on(four_players + pairs, book) == refusal("book, {message}")
}

test "a report doesn't create a book" with scenarios {
  with_fixtures(four_players, () => {
    expect run_command("night --book book --report") == refusal("\"book\": no such file or folder")
    expect scenarios.read_file("book") is none
  })
}

test "a night goes on from the results in the book" with scenarios {
  with_fixtures("round robin: A, B, C\nD vs E\nD vs F", () => {
    write_book([
      "10:00:00Z Played: B vs A, 25-12",
      "10:30:00Z Disputed: A vs C, A reported 1-0, unconfirmed",
    ])

    // B and C have one game left each, so D's two go first.
    output = run_command(with_book).stdout
    expect news_in(output) == [
      "19:00:00 2 results in the book",
      "19:00:00 Board 1: D vs E. Check in within 5m.",
      "19:00:00 Board 2: B vs C. Check in within 5m.",
      "19:00:00 The night is over",
    ]

    expect output.contains("\nPlayed\nA vs B  12-25\n") and output.contains("\n1  B ")
    expect output.ends_with("5 fixtures: 1 played, 0 forfeited, 1 disputed, 3 carried over\n")
  })
}

test "a night ends at once if every fixture has a result" with scenarios {
  with_fixtures("A vs B", () => {
    write_book(["18:59:00Z Played: A vs B, 25-12"])
    caller = start_command(with_book)
    expect caller.wait_for_exit(1s) == 0
    expect news_in(caller.stdout())
      == ["19:00:00 1 result in the book", "19:00:00 The night is over"]
  })
}

test "rest runs from a played or disputed line's time, or from now if that's sooner"
    with scenarios {
  (line, called) = each<(Text, Text)>(
    ("18:58:00Z Played: A vs B, 25-12", "19:03:00"),
    ("18:58:00Z Disputed: A vs B, A reported 25-12, unconfirmed", "19:03:00"),
    ("18:58:00Z Forfeited: A vs B, walkover to A, B absent", "19:00:00"),
    ("23:00:00Z Played: A vs B, 25-12", "19:05:00"),
  )

  with_fixtures("A vs B\nB vs C", () => {
    write_book([line])
    caller = start_command(with_book)
    expect caller.wait_for_exit(1h) == 0
    expect news_in(caller.stdout())[1] == "{called} Board 1: B vs C. Check in within 5m."
  })
}

test "a bad list is reported first, then a bad book, and a bad closing time last" with scenarios {
  book = """
    2026-12-10T19:24:20Z Played: Asha vs Ben, 25-12
    # second night
    2026-12-17T19:24:20Z Played: Ben vs Asha, 12-25
    2026-12-17T19:25:00Z Played: Asha vs Esi, 25-0
    """
  too_far = "night --book book --boards 2 --closes 10:00"
  with_fixtures("A vs A", () => {
    expect run_command(too_far) == refusal("night, line 1: a player can only be in a fixture once")
    expect scenarios.read_file("book") is none

    scenarios.write_file("night", four_players)
    scenarios.write_file("book", book)
    for command in [too_far, with_book] {
      expect run_command(command) == refusal("book, line 3: that fixture already has a result")
    }

    expect scenarios.read_file("book") == book
    scenarios.remove_file("book")
    expect run_command(too_far).stderr.contains("the hall would close tomorrow")
  })
}

test "a night doesn't begin with a book that can't be read or written" with scenarios {
  with_fixtures("A vs B", () => {
    expect run_command("{usual} --book gone/book")
      == refusal("\"gone/book\": no such file or folder")
    write_book(["10:00:00Z Played: A vs B, 25-12"])
    scenarios.set_disk_fault(each(:full, :error))
    result = run_command(with_book)
    expect result.exit_code == 2
      and result.stdout == ""
      and result.stderr.contains("carrom: \"book\"")
  })
}

test "a night keeps a second one off its book, until it's killed" with scenarios {
  with_fixtures("A vs B", () => {
    caller = start_command(with_book)
    _ = tasks.sleep(1s)
    expect run_command(with_book) == refusal("another night is running on book")
    expect run_command("{usual} --book other").exit_code == 0
    caller.signal(:kill)
    expect news_in(run_command(with_book).stdout)[0] == "19:00:01 0 results in the book"
  })
}

test "a match goes back on its board, though its players are resting and it doesn't fit"
    with scenarios {
  with_fixtures("A vs B\nA vs C\nD vs E", () => {
    write_book([
      "18:50:00Z Played: A vs B, 25-12",
      "18:56:00Z Board 2: A vs C, under way",
      "18:57:00Z Board 1: D vs E, under way",
    ])

    input = "score A 5-9\nscore C 9-5\n"
    result = run_command("night --book book --boards 2 --closes 19:10 --rest 1h", input)
    expect news_in(result.stdout) == [
      "19:00:00 1 result in the book",
      "19:00:00 Board 1: D vs E, under way",
      "19:00:00 Board 2: A vs C, under way",
      "19:00:00 Board 2: A vs C, A reported 5-9, waiting for the other side",
      "19:00:00 Played: A vs C, 5-9",
      "19:00:00 The night is over",
    ]
  })
}

test "a killed night is taken up where it stopped, and rests run on" with scenarios {
  with_fixtures(four_players, () => {
    kill_after_one_result()
    three_lines = dated([
      "19:00:01Z Board 1: Asha vs Ben, under way",
      "19:00:01Z Board 2: Chitra vs Dev, under way",
      "19:20:01Z Played: Asha vs Ben, 25-12",
    ])

    expect book_lines() == three_lines
    output = run_command(with_book, input: "score Chitra 25-3\nscore Dev 3-25\nclose\n").stdout
    expect news_in(output) == [
      "19:21:00 1 result in the book",
      "19:21:00 Board 2: Chitra vs Dev, under way",
      "19:21:00 Board 2: Chitra vs Dev, Chitra reported 25-3, waiting for the other side",
      "19:21:00 Played: Chitra vs Dev, 25-3",
      "19:21:00 The desk is closing",
      "19:21:00 The night is over",
    ]

    expect output.ends_with("6 fixtures: 2 played, 0 forfeited, 0 disputed, 4 carried over\n")
    expect book_lines() == three_lines + dated(["19:21:01Z Played: Chitra vs Dev, 25-3"])

    _ = tasks.sleep(2m)
    caller = start_command(with_book)
    _ = tasks.sleep(4m)
    expect news_in(caller.stdout()) == [
      "19:23:00 2 results in the book",
      "19:26:01 Board 1: Asha vs Chitra. Check in within 5m.",
      "19:26:01 Board 2: Ben vs Dev. Check in within 5m.",
    ]
  })
}

test "a match that was under way needs its board a minute later, but not in a week" with scenarios {
  with_fixtures(four_players, () => {
    kill_after_one_result()
    one_board = "night --book book --boards 1 --closes 22:00"
    expect run_command(one_board)
      == refusal("book, line 2: that match is under way on a board beyond --boards")
    scenarios.move_clock(24h * 7)
    expect news_in(run_command(one_board).stdout)[1]
      == "19:21:00 Board 1: Chitra vs Dev. Check in within 5m."
  })
}

test "however the night closes, one side's score is a dispute in the book" with scenarios {
  with_fixtures("Asha vs Ben\nChitra vs Dev", () => {
    caller = start_command("{with_book} --confirm 4h")
    caller.type_text("{all_four_here}here Asha\nscore Asha 25-12\n")
    _ = tasks.sleep(1m)
    end_night(caller, each(Ending.all))
    expect caller.wait_for_exit(3h) is not none
    expect without_times(book_lines()) == [
      "Board 1: Asha vs Ben, under way",
      "Board 2: Chitra vs Dev, under way",
      "Disputed: Asha vs Ben, Asha reported 25-12, unconfirmed",
    ]

    scenarios.move_clock(24h * 7 - 2h)
    next_week = run_command("night --book book --boards 2 --closes 23:00").stdout
    expect without_times(news_in(next_week)) == [
      "1 result in the book",
      "Board 1: Chitra vs Dev. Check in within 5m.",
      "The night is over",
    ]
  })
}

test "a report shows what a running night has announced" with scenarios {
  with_fixtures("A vs B\nC vs D\nE vs F", () => {
    caller = start_command(with_book)
    caller.type_text("here A\nhere B\nhere C\nscore A 5-9\nscore B 9-5\nhere E\nhere F\n")
    _ = tasks.sleep(301s)
    expect run_command(with_book) == refusal("another night is running on book")
    expect run_command("night --book book --report").stdout
      .contains("\nPlayed\nA vs B  5-9\n\nForfeited\nC vs D  walkover to C, D absent\n")
    expect caller.wait_for_exit(3h) == 0 and book_lines().size == 4
  })
}

test "a write that fails closes the night, with its summary and no announcement" with scenarios {
  with_fixtures("A vs B\nC vs D\nE vs F", () => {
    caller = start_command(with_book)
    caller.type_text("here A\nhere B\nhere C\nhere D\nscore A 5-9\nscore C 1-2\n")
    _ = tasks.sleep(1m)
    before = book_lines()
    scenarios.set_disk_fault(each(:full, :error))
    is_signal = each(false, true)
    if is_signal { caller.signal(:term) } else { caller.type_text("score B 9-5\n") }
    expect caller.wait_for_exit(1s) == 4 and book_lines() == before

    (output, errors) = (caller.stdout(), lines_of(caller.stderr()))
    expect not output.contains("Played:") and not output.contains("Disputed:")
    counts = if is_signal { "0 played, 0 forfeited, 2" } else { "1 played, 0 forfeited, 1" }
    expect output.ends_with("3 fixtures: {counts} disputed, 1 carried over\n")
    expect errors.last_items(3)[0].starts_with("carrom: the book couldn't be written: \"book\"")
    expect errors.last_items(2)[0].contains("T19:01:01Z")
      and errors.last_items(2)[1].ends_with("Z Disputed: C vs D, C reported 1-2, unconfirmed")
  })
}

test "a slow disk costs nobody their check-in" with scenarios {
  with_fixtures("A vs B\nC vs D", () => {
    caller = start_command("{with_book} --check-in 5s")
    _ = tasks.sleep(1s)
    scenarios.set_disk_fault(:slow(10s))
    caller.type_text("here A\nhere B\nhere C\n")
    _ = tasks.sleep(2s)
    caller.type_text("here D\n")
    _ = tasks.sleep(1m)
    expect caller.stdout().contains("Board 2: C vs D, under way")
  })
}

// `simulate` tries a kill, a power cut and a failing disk at each file operation.
test "whatever fails, the book opens with each announced result once, and whole" with scenarios {
  with_fixtures("A vs B\nC vs D\nE vs F\nG vs H", () => {
    scenarios.write_file("book", "2026-12-10T19:24:20Z Played: G vs H, 25-12")
    input = "here A\nhere B\nhere C\nhere D\nscore A 25-13\nscore B 13-25\nscore C 25-14\n"
    first = simulate(() => run_command(with_book, input))
    scenarios.power_loss()
    scenarios.main_host().start()

    // A signal, lost output or broken input can close the night before B's score has been read.
    kept = results_in(book_lines())
    unconfirmed = "Disputed: A vs B, A reported 25-13, unconfirmed"
    whole: List<Text> = if first.exit_code != 0 and kept.has(unconfirmed) {
      ["Played: G vs H, 25-12", unconfirmed]
    } else {
      [
        "Played: G vs H, 25-12",
        "Played: A vs B, 25-13",
        "Disputed: C vs D, C reported 25-14, unconfirmed",
      ]
    }

    expect kept.size >= 1 and kept == whole.first_items(kept.size)
    expect results_in(lines_of(first.stdout)).all(line => kept.has(line))

    next = run_command("night --book book --boards 4 --closes 22:00")
    expect next.exit_code == 0 and next.stdout.contains("{kept.size} result")
    for title in ["G vs H", "A vs B", "C vs D"].first_items(kept.size) {
      expect not next.stdout.lines().any(line => line.contains("Board") and line.contains(title))
    }
  })
}

test "however nights and a report overlap, each announced result is in the book" with scenarios {
  with_fixtures("A vs B\nC vs D\nE vs F", () => {
    commands: List<(Text, Text)> = [
      ("--boards 3 --closes 22:00", "here A\nhere B\nscore A 1-2\nscore B 2-1\n"),
      ("--boards 3 --closes 22:00", "here C\nhere D\nscore C 3-4\nscore D 4-3\n"),
      ("--report", ""),
    ]

    scenarios.write_file("book", "")
    runs = simulate(
      only: [],
      () => tasks.map(
        commands,
        ((options, input)) => run_command("night --book book {options}", input),
      ),
    )

    expect runs[2].exit_code == 0 and runs[..2].any(night => night.exit_code == 0)
    var announced = List<Text>()
    for night in runs[..2] {
      expect night.exit_code == 0 or night == refusal("another night is running on book")
      announced += results_in(lines_of(night.stdout))
    }

    expect results_in(book_lines()).sorted() == announced
  })
}

test "whenever a night is killed and begun again, nobody's rest is shorter" (
  finished: Millis,
  killed: Millis,
  restarted: Millis,
) with scenarios {
  with_fixtures("A vs B\nA vs C", () => {
    first = start_command(with_book)
    first.type_text("here A\nhere B\nscore A 5-9\n")
    _ = tasks.sleep(1ms * (finished / 2))
    rested = Clock.now() + 5m
    first.type_text("score B 9-5\n")
    _ = tasks.sleep(1s + 1ms * (killed / 4))
    first.signal(:kill)
    _ = tasks.sleep(1ms * (restarted / 4))

    second = start_command(with_book)
    _ = tasks.sleep(rested - Clock.now() - 50ms)
    expect not second.stdout().contains("Check in")
    _ = tasks.sleep(1200ms)
    expect second.stdout().contains("A vs C. Check in")
  })
}

test "a withdrawn match is called afresh when its player is back" with scenarios {
  with_fixtures(four_players, () => {
    caller = start_command(usual)
    caller.type_text("here Asha\nhere Ben\nhere Chitra\naway dev\nstatus\n")
    _ = tasks.sleep(1m)
    expect caller.stdout().ends_with("""
      19:00:00 Board 2: Chitra vs Dev, waiting for Dev
      19:00:00 Withdrawn: Chitra vs Dev, Dev is away
      19:00:00 Dev is away, and won't be called until they type here

      Board 1: Asha vs Ben, under way
      Away: Dev
      Still to call: 5


      """)

    caller.type_text("here Dev\n")
    _ = tasks.sleep(301s)
    expect caller.stdout().lines().last_items(3).join("\n") == """
      19:01:00 Dev is in the hall, and should check in again when called
      19:01:00 Board 2: Chitra vs Dev. Check in within 5m.
      19:06:00 Carried over: Chitra vs Dev, both sides were absent
      """
  })
}

test "a withdrawn match gets the next board, whoever has more games left" with scenarios {
  with_fixtures("Esi vs Farid\nEsi vs Gus\nEsi vs Hana\nAsha vs Ben\nChitra vs Dev", () => {
    caller = start_command("night --boards 1 --closes 22:00")
    caller.type_text("here Esi\nhere Farid\nscore Esi 25-1\nscore Farid 1-25\n")
    caller.type_text("away Ben\nhere Chitra\nhere Dev\nhere Ben\n")
    _ = tasks.sleep(20m)
    caller.type_text("score Chitra 25-2\nscore Dev 2-25\n")
    _ = tasks.sleep(1s)
    expect news_in(caller.stdout())[5..] == [
      "19:00:00 Board 1: Asha vs Ben. Check in within 5m.",
      "19:00:00 Withdrawn: Asha vs Ben, Ben is away",
      "19:00:00 {away_notice("Ben")}",
      "19:00:00 Board 1: Chitra vs Dev. Check in within 5m.",
      "19:00:00 Board 1: Chitra vs Dev, waiting for Dev",
      "19:00:00 Board 1: Chitra vs Dev, under way",
      "19:00:00 {back_notice("Ben")}",
      "19:20:00 Board 1: Chitra vs Dev, Chitra reported 25-2, waiting for the other side",
      "19:20:00 Played: Chitra vs Dev, 25-2",
      "19:20:00 Board 1: Asha vs Ben. Check in within 5m.",
    ]
  })
}

test "a doubles match waits for every player who's away, until it's carried over" with scenarios {
  with_fixtures("Asha & Ben vs Chitra & Dev\nAsha vs Chitra", () => {
    caller = start_command(usual)
    caller.type_text("away Dev\naway Ben\nhere Dev\n")
    caller.type_text("here Asha\nhere Chitra\nscore Asha 25-1\nscore Chitra 1-25\n")
    expect caller.wait_for_exit(3h) == 0
    output = caller.stdout()
    expect output.lines().filter(line => line.contains("Check in"))
      == ["19:00:00 Board 1: Asha vs Chitra. Check in within 5m."]
    expect output.contains("21:15:00 Carried over: 1 fixture, too long for the time left")
    expect output.contains("\nCarried over\nAsha & Ben vs Chitra & Dev  # no time left\n")
  })
}

test "being away ends an absence, stays out of the book and is forgotten" with scenarios {
  with_fixtures("Asha vs Ben\nAsha vs Chitra", () => {
    one_board = "night --book book --boards 1 --closes 22:00"
    caller = start_command(one_board)
    caller.type_text("here Ben\n")
    _ = tasks.sleep(6m)
    caller.type_text("away Asha\nstatus\nclose\n")
    expect caller.wait_for_exit(1s) == 0
    expect caller.stdout().contains("""
      19:05:00 Board 1: Asha vs Chitra. Check in within 5m.
      19:06:00 Withdrawn: Asha vs Chitra, Asha is away
      19:06:00 Asha is away, and won't be called until they type here

      Away: Asha
      Still to call: 1

      """)

    expect book_lines() == dated(["19:05:01Z Forfeited: Asha vs Ben, walkover to Ben, Asha absent"])
    expect news_in(run_command(one_board).stdout)[1]
      == "19:06:00 Board 1: Asha vs Chitra. Check in within 5m."
  })
}

test "away is refused for a match under way, even one from the book, and for a stranger"
    with scenarios {
  with_fixtures("Asha vs Ben", () => {
    is_from_book = each(false, true)
    if is_from_book { write_book(["18:56:00Z Board 1: Asha vs Ben, under way"]) }
    check_ins = if is_from_book { "" } else { "here Asha\nhere Ben\n" }
    input = "{check_ins}score Asha 25-12\naway Ben\naway Esi\nscore Ben 12-25\n"
    result = run_command("night --book book --boards 1 --closes 22:00", input)
    expect result.stderr == "? Ben has a match under way\n? Esi has no fixtures tonight\n"
    expect result.stdout.contains("19:00:00 Played: Asha vs Ben, 25-12\n")
  })
}

test "a book can't say that anyone is away" with scenarios {
  played = "2026-12-10T19:24:20Z Played: Asha vs Ben, 25-12\n"
  walkover = "2026-12-10T19:05:00Z Forfeited: Chitra vs Dev, walkover to Chitra"
  (options, book, line) = each<(Text, Text, Int)>(
    ("--report", "{played}2026-12-10T19:25:00Z Withdrawn: Chitra vs Dev, Dev is away\n", 2),
    ("--boards 2 --closes 23:59", "2026-12-10T19:00:10Z {away_notice("Dev")}\n", 1),
    ("--report", "# first night\n\n{walkover}, Dev away\n", 3),
  )

  with_fixtures(four_players, () => {
    scenarios.write_file("book", book)
    result = run_command("night --book book {options}", input: "away Dev\n")
    expect result.exit_code == 2 and result.stdout == ""
    expect result.stderr.starts_with("carrom: book, line {line}: ")
  })
}

test "Away is still a name, and a report reads no requests" with scenarios {
  stdout = """

    Singles standings
    #  Name  Points  Won  Drawn  Lost  For  Against
    1  Ben        2    1      0     0    0        0
    2  Away       0    0      0     1    0        0
    2  Dev        0    0      0     0    0        0

    Forfeited
    Away vs Ben  walkover to Ben, Away absent

    Carried over
    Ben vs Dev  # not played yet

    2 fixtures: 0 played, 1 forfeited, 0 disputed, 1 carried over

    """
  with_fixtures("Away vs Ben\nBen vs Dev\n", () => {
    book = "2026-12-10T19:05:00Z Forfeited: Away vs Ben, walkover to Ben, away absent\n"
    scenarios.write_file("book", book)
    expect run_command("night --book book --report", input: "away Dev\n")
      == CommandResult { stdout }
    expect run_command(usual, input: "away away\n").stdout.contains(away_notice("Away"))
  })
}

test "a player who goes away as the others check in either plays or is withdrawn" with scenarios {
  with_fixtures("A & B vs C & D", () => {
    caller = start_command("{usual} --check-in 5s")
    lines: List<Text> = ["here A", "here B", "here C", "here D", "away D"]
    _ = simulate(only: [], () => tasks.map(lines, line => caller.type_text("{line}\n")))
    _ = tasks.sleep(11s)
    caller.close_input()
    expect caller.wait_for_exit(1s) == 0

    output = caller.stdout()
    is_refused = caller.stderr() == "? D has a match under way\n"
    expect output.contains("A & B vs C & D, under way") == is_refused
    expect output.contains("Withdrawn: A & B vs C & D, D is away") == not is_refused
    expect not output.contains("Forfeited")
  })
}

test "the lines of a book that's emptied or removed are listed, and it's left so" with scenarios {
  left = each<Text?>("", none)
  with_fixtures(two_matches, () => {
    caller = start_command("{with_book} --check-in 30m")
    caller.type_text("here Asha\nhere Ben\n")
    _ = tasks.sleep(20m)
    caller.type_text("score Asha 25-12\nscore Ben 12-25\n")
    _ = tasks.sleep(1m)
    if left is some(text) {
      scenarios.write_file("book", text)
    } else {
      scenarios.remove_file("book")
    }

    caller.type_text("close\n")
    expect caller.wait_for_exit(1s) == 4 and scenarios.read_file("book") == left
    expect caller.stdout()
      .ends_with("2 fixtures: 1 played, 0 forfeited, 0 disputed, 1 carried over\n")
    expect listed_lines(caller) == dated([
      "19:00:01Z Board 1: Asha vs Ben, under way",
      "19:20:01Z Played: Asha vs Ben, 25-12",
    ])
  })
}

test "lost lines are listed before those that couldn't be written" with scenarios {
  with_fixtures(two_matches, () => {
    caller = start_command("{with_book} --check-in 30m")
    caller.type_text("here Asha\nhere Ben\n")
    _ = tasks.sleep(20m)
    stale = scenarios.read_file("book") else panic("there's no book")
    caller.type_text("score Asha 25-12\nscore Ben 12-25\n")
    _ = tasks.sleep(1m)
    scenarios.write_file("book", stale)
    caller.type_text("here Chitra\nhere Dev\n")
    expect caller.wait_for_exit(1s) == 4
    expect listed_lines(caller) == dated([
      "19:20:01Z Played: Asha vs Ben, 25-12",
      "19:21:01Z Board 2: Chitra vs Dev, under way",
    ])

    scenarios.write_file("book", stale + caller.stderr().lines()[1..].join("\n"))
    expect run_command("night --book book --report").stdout
      .ends_with("2 fixtures: 1 played, 0 forfeited, 0 disputed, 1 carried over\n")
  })
}

test "an earlier night's line that's lost is listed, even after Ctrl-C" with scenarios {
  with_fixtures(two_matches, () => {
    scenarios.write_file("book", "{earlier_result}\n")
    caller = start_command(with_book)
    _ = tasks.sleep(1m)
    scenarios.write_file("book", "")
    caller.signal(:int)
    expect caller.wait_for_exit(1s) == 4 and listed_lines(caller) == [earlier_result]
  })
}

test "a copy of the book that loses nothing is kept, with no warning" with scenarios {
  with_fixtures(two_matches, () => {
    scenarios.write_file("book", "{earlier_result}\n")
    caller = start_command(with_book)
    _ = tasks.sleep(1m)
    edited = "# checked by Esi\r\n{earlier_result}\r\n"
    scenarios.write_file("book", edited)
    caller.type_text("close\n")
    expect caller.wait_for_exit(1s) == 0 and caller.stderr() == ""
    expect scenarios.read_file("book") == edited
  })
}

test "whatever is saved over the book, and however the night ends, just what it lacks is listed" (
  fates: [Fate; 4],
  is_reversed: Bool,
  is_result_due: Bool,
  ending: Ending,
) with scenarios {
  with_fixtures("Asha vs Ben\nAsha vs Dev\nAsha vs Esi", () => {
    scenarios.write_file("book", "# week 1\n\n{earlier_result}  # mended\r\n")
    caller = start_command(
      "night --book book --boards 1 --closes 19:04 --singles 1m --check-in 1m --rest 0s"
    )
    caller.type_text(
      "here Asha\nhere Dev\nscore Asha 25-13\nscore Dev 13-25\nhere Asha\nhere Esi\n"
    )
    if is_result_due { caller.type_text("score Asha 25-14\n") }
    _ = tasks.sleep(1m)

    tonight = copy book_lines()[3..]
    lines: List<Text> = ["{earlier_result}"] + tonight
    var pieces = List<Text>(), lacking = List<Text>()
    for index, line in lines {
      pieces.push(fates[index].applied_to(line))
      if fates[index].is_lost { lacking.push(without_time(line)) }
    }

    if is_reversed { pieces.reverse() }
    saved = "# saved by Esi\n{pieces.join("")}"
    scenarios.write_file("book", saved)
    if is_result_due {
      lacking.push("Disputed: Asha vs Esi, Asha reported 25-14, unconfirmed")
    }

    end_night(caller, ending)
    usual_code = if ending is :signal { 130 } else if ending is :lost_output { 3 } else { 0 }
    expect caller.wait_for_exit(5m) == if lacking.is_empty() { usual_code } else { 4 }
    expect without_times(listed_lines(caller)) == lacking
    expect scenarios.read_file("book") == saved
  })
}

test "a line that comes in time during a stalled write counts" with scenarios {
  stall = each(700ms, 1500ms, 3s)
  walkover = "Forfeited: Chitra vs Dev, walkover to Chitra, Dev absent"
  (line, news) = each<(Text, Text)>(
    ("here Dev", "Board 2: Chitra vs Dev, under way"),
    ("away Dev", "Withdrawn: Chitra vs Dev, Dev is away"),
    ("", walkover),
  )

  with_fixtures(two_matches, () => {
    caller = start_command("{with_book} --check-in 3s")
    caller.type_text("here Asha\nhere Chitra\n")
    _ = tasks.sleep(2500ms)
    stall_write(caller, "here Ben", stall, 100ms, () => caller.type_text("{line}\n"))
    _ = tasks.sleep(5s)
    output = caller.stdout()
    expect output.contains(news) and output.contains("Forfeited") == (line == "")
    expect without_times(book_lines()[1..]) == if line == "away Dev" { [] } else { [news] }
  })
}

test "however long a write stalls, a line that comes before any kind of deadline counts" (
  deadline: Deadline,
  stall: StallMillis,
  part: Percent,
  spare: StallMillis,
) with scenarios {
  (line, news): (Text, Text) = match deadline {
    :check_in => ("here Dev", "Chitra vs Dev, under way")
    :going_away => ("away Dev", "Withdrawn: Chitra vs Dev")
    :confirmation | :closing => ("score Dev 3-25", "Played: Chitra vs Dev, 25-3")
  }

  with_fixtures(two_matches, () => {
    caller = lead_up_to(deadline)
    into_stall = 1ms * stall * part / 100
    _ = tasks.sleep(time_until(19h + 1m) - 1ms * spare - into_stall)
    stall_write(caller, bens_score, 1ms * stall, into_stall, () => caller.type_text("{line}\n"))
    _ = tasks.sleep(10s)
    expect caller.stdout().contains(news)
  })
}

test "a line that comes after both a stalled write and its deadline is still late" with scenarios {
  with_fixtures(two_matches, () => {
    caller = lead_up_to(:check_in)
    _ = tasks.sleep(time_until(19h + each(58500ms, 59300ms)))
    stall_write(caller, bens_score, 900ms, 450ms, () => caller.type_text("status\n"))
    expect scenarios.becomes_true(2s, () => caller.stdout().contains("Still to call"))
    _ = tasks.sleep(max(time_until(19h + 60100ms), 10ms))
    caller.type_text("here Dev\n")
    _ = tasks.sleep(1s)
    expect caller.stdout().contains("Forfeited: Chitra vs Dev, walkover to Chitra, Dev absent")
  })
}

test "a score that comes during a stalled write shortens no time to confirm, and no rest" (
  stall: StallMillis,
  part: Percent,
  is_confirmation: Bool,
) with scenarios {
  with_fixtures("{two_matches}Chitra vs Dev", () => {
    caller = start_command("{with_book} --confirm 10s --rest 10s")
    caller.type_text("{all_four_here}score Asha 25-12\n")
    if is_confirmation { caller.type_text("score Dev 3-25\n") }
    _ = tasks.sleep(1s)
    into_stall = 1ms * stall * part / 100
    ends = Clock.now() + into_stall + 10s
    stall_write(
      caller,
      bens_score,
      1ms * stall,
      into_stall,
      () => caller.type_text("score Chitra 25-3\n"),
    )
    _ = tasks.sleep(ends - Clock.now() - 50ms)
    expect caller.stdout().count("Chitra vs Dev. Check in") == 1
    expect not caller.stdout().contains("Disputed")
  })
}

test "nobody forfeits if the night is closed in time, during a stalled write" with scenarios {
  with_fixtures(two_matches, () => {
    caller = lead_up_to(:check_in)
    _ = tasks.sleep(time_until(19h + 59500ms))
    ending = each(Ending.typed, :end_of_input, :signal)
    stall_write(caller, bens_score, 900ms, 100ms, () => end_night(caller, ending))
    expect caller.wait_for_exit(2s) is not none
    expect caller.stdout().ends_with("1 played, 0 forfeited, 0 disputed, 1 carried over\n")
  })
}

test "sides that tie on points, difference and points scored share a place" with scenarios {
  book = """
    2026-12-10T19:24:20Z Played: Asha vs Ben, 20-10
    2026-12-10T19:25:00Z Played: Chitra vs Dev, 25-15
    2026-12-10T19:26:00Z Played: Esi vs Farid, 20-10

    """
  stdout = """

    Singles standings
    #  Name    Points  Won  Drawn  Lost  For  Against
    1  Chitra       2    1      0     0   25       15
    2  Asha         2    1      0     0   20       10
    2  Esi          2    1      0     0   20       10
    4  Dev          0    0      0     1   15       25
    5  Ben          0    0      0     1   10       20
    5  Farid        0    0      0     1   10       20

    Played
    Asha vs Ben    20-10
    Chitra vs Dev  25-15
    Esi vs Farid   20-10

    3 fixtures: 3 played, 0 forfeited, 0 disputed, 0 carried over

    """
  expect report_on("Asha vs Ben\nChitra vs Dev\nEsi vs Farid\n", book) == CommandResult { stdout }
}

test "a board beyond --boards stops a night, but not a report" with scenarios {
  stdout = """

    Singles standings
    #  Name  Points  Won  Drawn  Lost  For  Against
    1  Asha       0    0      0     0    0        0
    1  Ben        0    0      0     0    0        0

    Carried over
    Asha vs Ben  # not played yet

    1 fixture: 0 played, 0 forfeited, 0 disputed, 1 carried over

    """
  under_way = "9999-12-31T19:00:00Z Board 3: Asha vs Ben, under way\n"
  with_fixtures("Asha vs Ben\n", () => {
    scenarios.write_file("book", under_way)
    expect run_command(with_book)
      == refusal("book, line 1: that match is under way on a board beyond --boards")
    expect run_command("night --book book --report --boards 2") == CommandResult { stdout }

    // A mistyped result is the line that's reported, and not the one that it ends.
    scenarios.write_file("book", "{under_way}9999-12-31T19:24:20Z Played: Asha vs Ben, 25–12\n")
    expect run_command(with_book) == refusal("book, line 2: a score is two numbers, such as 25-12")
  })
}

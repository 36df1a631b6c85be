// Helpers for the tests in scenes/, which run the real main on a simulated machine. Each file there
// has one subject.
import server/scenarios { CommandResult, HostProcess, run_command, start_command }
import ./samples { without_time }

pub const usual = "night --boards 2 --closes 22:00"
pub const with_book = "{usual} --book book"
pub const two_matches = "Asha vs Ben\nChitra vs Dev\n"
pub const four_players = "round robin: Asha, Ben, Chitra, Dev\n"
pub const all_four_here = "here Asha\nhere Ben\nhere Chitra\nhere Dev\n"

// Runs the scene at 19:00, with this fixture list in the file "night".
pub fn with_fixtures(text: Str, scene: fn()) {
  scenarios.run(main, autostart: false, files: [("night", text.bytes)], () => {
    // Each step takes a few simulated milliseconds, which mustn't tip a printed time over a second.
    scenarios.move_clock(24h + time_until(19h + 500ms))
    scene()
  })
}

// Returns how long it is until that time today, in UTC. It's negative if that has passed.
pub fn time_until(time_of_day: Duration) -> Duration {
  time.date(Clock.now()).start_of_day() + time_of_day - Clock.now()
}

pub fn refusal(message: Str) -> CommandResult {
  CommandResult { exit_code: 2, stderr: "carrom: {message}\n" }
}

pub fn report_on(list: Str, book: Str) -> CommandResult {
  var result = CommandResult {}
  with_fixtures(list, () => {
    scenarios.write_file("book", book)
    result = run_command("night --book book --report")
    expect scenarios.read_file("book") == book
  })

  result
}

pub type Ending = typed | end_of_input | signal | lost_output | closing_time

pub fn end_night(caller: HostProcess, ending: Ending) {
  match ending {
    :typed => caller.type_text("close\n")
    :end_of_input => caller.close_input()
    :signal => caller.signal(:int)
    :lost_output => {
      caller.close_output()
      caller.type_text("status\n")
    }
    :closing_time => {}
  }
}

pub fn lines_of(text: Str) -> List<Text> { text.lines().map(line => "{line}") }

pub fn without_times(lines: [Text]) -> List<Text> { lines.map(line => without_time(line)) }

// Returns the lines that come between the welcome and any summary.
pub fn news_in(output: Str) -> List<Text> { copy lines_of(output.cut_text("\n\n").0)[2..] }

pub fn summary_in(output: Str) -> Text { output.cut_text("\nSingles standings\n").1 else "" }

// Puts today's date before lines that begin with a time of day, as the book has them.
pub fn dated(lines: [Str]) -> List<Text> { lines.map(line => "{time.date(Clock.now())}T{line}") }

// Writes a book whose lines begin with a time of day, and are dated today.
pub fn write_book(lines: [Str]) { scenarios.write_file("book", "{dated(lines).join("\n")}\n") }

pub fn book_lines() -> List<Text> {
  lines_of(scenarios.read_file("book") else panic("there's no book"))
}

fn results_in(lines: [Text]) -> List<Text> {
  labels = ["Played:", "Forfeited:", "Disputed:"]
  without_times(lines).filter(line => labels.any(label => line.starts_with(label)))
}

// Returns the lines of the book that standard error lists.
fn listed_lines(caller: HostProcess) -> List<Text> {
  lines_of(caller.stderr().cut_text("these lines:\n").1 else "")
}

const earlier_result = "2026-12-10T19:24:20Z Played: Asha vs Ben, 25-12"

// What an editor does to one line of the book.
table Fate      | is_lost: Bool {
  kept          | false
  doubled       | false
  spaced_out    | false
  annotated     | false
  dropped       | true
  commented_out | true
  cut_short     | true
  capitalized   | true
}

fn Fate.applied_to(self, line: Str) -> Text {
  match self {
    :kept => "{line}\n"
    :doubled => "{line}\r{line}\r"
    :spaced_out => "\n\t{line.replace(" ", "  ").replace(",", " ,")} \r\n"
    :annotated => "{line}#2nd try\n"
    :dropped => ""
    :commented_out => "# {line}\n"
    :cut_short => "{line[..line.size - 1]}\n"
    :capitalized => "{line.replace("Asha", "ASHA")}\n"
  }
}

// Types `cause`, whose write to the book then takes `stall`, and does `act` that far into it. The
// disk holds up the whole program meanwhile, and for up to a second more.
fn stall_write(caller: HostProcess, cause: Str, stall: Duration, into_stall: Duration, act: fn()) {
  scenarios.set_disk_fault(:stalled("book"))
  caller.type_text("{cause}\n")
  _ = tasks.sleep(into_stall)
  act()
  _ = tasks.sleep(stall - into_stall)
  scenarios.set_disk_fault(:ok)
}

// This confirms Asha's score, and so starts a write.
const bens_score = "score Ben 12-25"

type Deadline = check_in | going_away | confirmation | closing

type StallMillis = Int where 100 <= it <= 4000
type Percent = Int where 1 <= it <= 99

// In each of these nights, Dev's line is due at 19:01:00.
fn lead_up_to(deadline: Deadline) -> HostProcess {
  closes = if deadline is :closing { "19:01" } else { "22:00" }
  scenarios.move_clock(500ms)
  caller = start_command(
    "night --book book --boards 2 --closes {closes} --singles 1s --confirm 59s "
      + if deadline is :closing { "--check-in 1s" } else { "--check-in 59s" }
  )
  caller.type_text("here Asha\nhere Ben\nhere Chitra\n")
  if deadline is :confirmation | :closing { caller.type_text("here Dev\n") }
  if deadline is :closing { _ = tasks.sleep(10s) }
  if deadline is :confirmation | :closing { caller.type_text("score Chitra 25-3\n") }
  _ = tasks.sleep(10s)
  caller.type_text("score Asha 25-12\n")
  caller
}

test "a night doesn't begin with a book that can't be read or written" with scenarios {
  with_fixtures("A vs B", () => {
    expect run_command("{usual} --book gone/book")
      == refusal("\"gone/book\": no such file or folder")
    write_book(["10:00:00Z Played: A vs B, 25-12"])
    scenarios.set_disk_fault(each(:full, :error))
    result = run_command(with_book)
    expect result.exit_code == 2
      and result.stdout == ""
      and result.stderr.contains("carrom: \"book\"")
  })
}

test "a night keeps a second one off its book, until it's killed" with scenarios {
  with_fixtures("A vs B", () => {
    caller = start_command(with_book)
    _ = tasks.sleep(1s)
    expect run_command(with_book) == refusal("another night is running on book")
    expect run_command("{usual} --book other").exit_code == 0
    caller.signal(:kill)
    expect news_in(run_command(with_book).stdout)[0] == "19:00:01 0 results in the book"
  })
}

test "a write that fails closes the night, with its summary and no announcement" with scenarios {
  with_fixtures("A vs B\nC vs D\nE vs F", () => {
    caller = start_command(with_book)
    caller.type_text("here A\nhere B\nhere C\nhere D\nscore A 5-9\nscore C 1-2\n")
    _ = tasks.sleep(1m)
    before = book_lines()
    scenarios.set_disk_fault(each(:full, :error))
    is_signal = each(false, true)
    if is_signal { caller.signal(:term) } else { caller.type_text("score B 9-5\n") }
    expect caller.wait_for_exit(1s) == 4 and book_lines() == before

    (output, errors) = (caller.stdout(), lines_of(caller.stderr()))
    expect not output.contains("Played:") and not output.contains("Disputed:")
    counts = if is_signal { "0 played, 0 forfeited, 2" } else { "1 played, 0 forfeited, 1" }
    expect output.ends_with("3 fixtures: {counts} disputed, 1 carried over\n")
    expect errors.last_items(3)[0].starts_with("carrom: the book couldn't be written: \"book\"")
    expect errors.last_items(2)[0].contains("T19:01:01Z")
      and errors.last_items(2)[1].ends_with("Z Disputed: C vs D, C reported 1-2, unconfirmed")
  })
}

test "a slow disk costs nobody their check-in" with scenarios {
  with_fixtures("A vs B\nC vs D", () => {
    caller = start_command("{with_book} --check-in 5s")
    _ = tasks.sleep(1s)
    scenarios.set_disk_fault(:slow(10s))
    caller.type_text("here A\nhere B\nhere C\n")
    _ = tasks.sleep(2s)
    caller.type_text("here D\n")
    _ = tasks.sleep(1m)
    expect caller.stdout().contains("Board 2: C vs D, under way")
  })
}

// `simulate` tries a kill, a power cut and a failing disk at each file operation.
test "whatever fails, the book opens with each announced result once, and whole" with scenarios {
  with_fixtures("A vs B\nC vs D\nE vs F\nG vs H", () => {
    scenarios.write_file("book", "2026-12-10T19:24:20Z Played: G vs H, 25-12")
    input = "here A\nhere B\nhere C\nhere D\nscore A 25-13\nscore B 13-25\nscore C 25-14\n"
    first = simulate(() => run_command(with_book, input))
    scenarios.power_loss()
    scenarios.main_host().start()

    // A signal, lost output or broken input can close the night before B's score has been read.
    kept = results_in(book_lines())
    unconfirmed = "Disputed: A vs B, A reported 25-13, unconfirmed"
    whole: List<Text> = if first.exit_code != 0 and kept.has(unconfirmed) {
      ["Played: G vs H, 25-12", unconfirmed]
    } else {
      [
        "Played: G vs H, 25-12",
        "Played: A vs B, 25-13",
        "Disputed: C vs D, C reported 25-14, unconfirmed",
      ]
    }

    expect kept.size >= 1 and kept == whole.first_items(kept.size)
    expect results_in(lines_of(first.stdout)).all(line => kept.has(line))

    next = run_command("night --book book --boards 4 --closes 22:00")
    expect next.exit_code == 0 and next.stdout.contains("{kept.size} result")
    for title in ["G vs H", "A vs B", "C vs D"].first_items(kept.size) {
      expect not next.stdout.lines().any(line => line.contains("Board") and line.contains(title))
    }
  })
}

test "however nights and a report overlap, each announced result is in the book" with scenarios {
  with_fixtures("A vs B\nC vs D\nE vs F", () => {
    commands: List<(Text, Text)> = [
      ("--boards 3 --closes 22:00", "here A\nhere B\nscore A 1-2\nscore B 2-1\n"),
      ("--boards 3 --closes 22:00", "here C\nhere D\nscore C 3-4\nscore D 4-3\n"),
      ("--report", ""),
    ]

    scenarios.write_file("book", "")
    runs = simulate(
      only: [],
      () => tasks.map(
        commands,
        ((options, input)) => run_command("night --book book {options}", input),
      ),
    )

    expect runs[2].exit_code == 0 and runs[..2].any(night => night.exit_code == 0)
    var announced = List<Text>()
    for night in runs[..2] {
      expect night.exit_code == 0 or night == refusal("another night is running on book")
      announced += results_in(lines_of(night.stdout))
    }

    expect results_in(book_lines()).sorted() == announced
  })
}

test "the lines of a book that's emptied or removed are listed, and it's left so" with scenarios {
  left = each<Text?>("", none)
  with_fixtures(two_matches, () => {
    caller = start_command("{with_book} --check-in 30m")
    caller.type_text("here Asha\nhere Ben\n")
    _ = tasks.sleep(20m)
    caller.type_text("score Asha 25-12\nscore Ben 12-25\n")
    _ = tasks.sleep(1m)
    if left is some(text) {
      scenarios.write_file("book", text)
    } else {
      scenarios.remove_file("book")
    }

    caller.type_text("close\n")
    expect caller.wait_for_exit(1s) == 4 and scenarios.read_file("book") == left
    expect caller.stdout()
      .ends_with("2 fixtures: 1 played, 0 forfeited, 0 disputed, 1 carried over\n")
    expect listed_lines(caller) == dated([
      "19:00:01Z Board 1: Asha vs Ben, under way",
      "19:20:01Z Played: Asha vs Ben, 25-12",
    ])
  })
}

test "lost lines are listed before those that couldn't be written" with scenarios {
  with_fixtures(two_matches, () => {
    caller = start_command("{with_book} --check-in 30m")
    caller.type_text("here Asha\nhere Ben\n")
    _ = tasks.sleep(20m)
    stale = scenarios.read_file("book") else panic("there's no book")
    caller.type_text("score Asha 25-12\nscore Ben 12-25\n")
    _ = tasks.sleep(1m)
    scenarios.write_file("book", stale)
    caller.type_text("here Chitra\nhere Dev\n")
    expect caller.wait_for_exit(1s) == 4
    expect listed_lines(caller) == dated([
      "19:20:01Z Played: Asha vs Ben, 25-12",
      "19:21:01Z Board 2: Chitra vs Dev, under way",
    ])

    scenarios.write_file("book", stale + caller.stderr().lines()[1..].join("\n"))
    expect run_command("night --book book --report").stdout
      .ends_with("2 fixtures: 1 played, 0 forfeited, 0 disputed, 1 carried over\n")
  })
}

test "an earlier night's line that's lost is listed, even after Ctrl-C" with scenarios {
  with_fixtures(two_matches, () => {
    scenarios.write_file("book", "{earlier_result}\n")
    caller = start_command(with_book)
    _ = tasks.sleep(1m)
    scenarios.write_file("book", "")
    caller.signal(:int)
    expect caller.wait_for_exit(1s) == 4 and listed_lines(caller) == [earlier_result]
  })
}

test "a copy of the book that loses nothing is kept, with no warning" with scenarios {
  with_fixtures(two_matches, () => {
    scenarios.write_file("book", "{earlier_result}\n")
    caller = start_command(with_book)
    _ = tasks.sleep(1m)
    edited = "# checked by Esi\r\n{earlier_result}\r\n"
    scenarios.write_file("book", edited)
    caller.type_text("close\n")
    expect caller.wait_for_exit(1s) == 0 and caller.stderr() == ""
    expect scenarios.read_file("book") == edited
  })
}

test "whatever is saved over the book, and however the night ends, just what it lacks is listed" (
  fates: [Fate; 4],
  is_reversed: Bool,
  is_result_due: Bool,
  ending: Ending,
) with scenarios {
  with_fixtures("Asha vs Ben\nAsha vs Dev\nAsha vs Esi", () => {
    scenarios.write_file("book", "# week 1\n\n{earlier_result}  # mended\r\n")
    caller = start_command(
      "night --book book --boards 1 --closes 19:04 --singles 1m --check-in 1m --rest 0s"
    )
    caller.type_text(
      "here Asha\nhere Dev\nscore Asha 25-13\nscore Dev 13-25\nhere Asha\nhere Esi\n"
    )
    if is_result_due { caller.type_text("score Asha 25-14\n") }
    _ = tasks.sleep(1m)

    tonight = copy book_lines()[3..]
    lines: List<Text> = ["{earlier_result}"] + tonight
    var pieces = List<Text>(), lacking = List<Text>()
    for index, line in lines {
      pieces.push(fates[index].applied_to(line))
      if fates[index].is_lost { lacking.push(without_time(line)) }
    }

    if is_reversed { pieces.reverse() }
    saved = "# saved by Esi\n{pieces.join("")}"
    scenarios.write_file("book", saved)
    if is_result_due {
      lacking.push("Disputed: Asha vs Esi, Asha reported 25-14, unconfirmed")
    }

    end_night(caller, ending)
    usual_code = if ending is :signal { 130 } else if ending is :lost_output { 3 } else { 0 }
    expect caller.wait_for_exit(5m) == if lacking.is_empty() { usual_code } else { 4 }
    expect without_times(listed_lines(caller)) == lacking
    expect scenarios.read_file("book") == saved
  })
}

test "a line that comes in time during a stalled write counts" with scenarios {
  stall = each(700ms, 1500ms, 3s)
  walkover = "Forfeited: Chitra vs Dev, walkover to Chitra, Dev absent"
  (line, news) = each<(Text, Text)>(
    ("here Dev", "Board 2: Chitra vs Dev, under way"),
    ("away Dev", "Withdrawn: Chitra vs Dev, Dev is away"),
    ("", walkover),
  )

  with_fixtures(two_matches, () => {
    caller = start_command("{with_book} --check-in 3s")
    caller.type_text("here Asha\nhere Chitra\n")
    _ = tasks.sleep(2500ms)
    stall_write(caller, "here Ben", stall, 100ms, () => caller.type_text("{line}\n"))
    _ = tasks.sleep(5s)
    output = caller.stdout()
    expect output.contains(news) and output.contains("Forfeited") == (line == "")
    expect without_times(book_lines()[1..]) == if line == "away Dev" { [] } else { [news] }
  })
}

test "however long a write stalls, a line that comes before any kind of deadline counts" (
  deadline: Deadline,
  stall: StallMillis,
  part: Percent,
  spare: StallMillis,
) with scenarios {
  (line, news): (Text, Text) = match deadline {
    :check_in => ("here Dev", "Chitra vs Dev, under way")
    :going_away => ("away Dev", "Withdrawn: Chitra vs Dev")
    :confirmation | :closing => ("score Dev 3-25", "Played: Chitra vs Dev, 25-3")
  }

  with_fixtures(two_matches, () => {
    caller = lead_up_to(deadline)
    into_stall = 1ms * stall * part / 100
    _ = tasks.sleep(time_until(19h + 1m) - 1ms * spare - into_stall)
    stall_write(caller, bens_score, 1ms * stall, into_stall, () => caller.type_text("{line}\n"))
    _ = tasks.sleep(10s)
    expect caller.stdout().contains(news)
  })
}

test "a line that comes after both a stalled write and its deadline is still late" with scenarios {
  with_fixtures(two_matches, () => {
    caller = lead_up_to(:check_in)
    _ = tasks.sleep(time_until(19h + each(58500ms, 59300ms)))
    stall_write(caller, bens_score, 900ms, 450ms, () => caller.type_text("status\n"))
    expect scenarios.becomes_true(2s, () => caller.stdout().contains("Still to call"))
    _ = tasks.sleep(max(time_until(19h + 60100ms), 10ms))
    caller.type_text("here Dev\n")
    _ = tasks.sleep(1s)
    expect caller.stdout().contains("Forfeited: Chitra vs Dev, walkover to Chitra, Dev absent")
  })
}

test "a score that comes during a stalled write shortens no time to confirm, and no rest" (
  stall: StallMillis,
  part: Percent,
  is_confirmation: Bool,
) with scenarios {
  with_fixtures("{two_matches}Chitra vs Dev", () => {
    caller = start_command("{with_book} --confirm 10s --rest 10s")
    caller.type_text("{all_four_here}score Asha 25-12\n")
    if is_confirmation { caller.type_text("score Dev 3-25\n") }
    _ = tasks.sleep(1s)
    into_stall = 1ms * stall * part / 100
    ends = Clock.now() + into_stall + 10s
    stall_write(
      caller,
      bens_score,
      1ms * stall,
      into_stall,
      () => caller.type_text("score Chitra 25-3\n"),
    )
    _ = tasks.sleep(ends - Clock.now() - 50ms)
    expect caller.stdout().count("Chitra vs Dev. Check in") == 1
    expect not caller.stdout().contains("Disputed")
  })
}

test "nobody forfeits if the night is closed in time, during a stalled write" with scenarios {
  with_fixtures(two_matches, () => {
    caller = lead_up_to(:check_in)
    _ = tasks.sleep(time_until(19h + 59500ms))
    ending = each(Ending.typed, :end_of_input, :signal)
    stall_write(caller, bens_score, 900ms, 100ms, () => end_night(caller, ending))
    expect caller.wait_for_exit(2s) is not none
    expect caller.stdout().ends_with("1 played, 0 forfeited, 0 disputed, 1 carried over\n")
  })
}

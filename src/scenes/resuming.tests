// A night that goes on from its book.
import tasks
import server/scenarios { run_command, start_command }
import ../main {
  Ending, all_four_here, book_lines, dated, end_night, four_players, news_in, refusal, with_book,
  with_fixtures, without_times, write_book,
}

type Millis = Int where 0 <= it <= 400_000

// Leaves a book of three lines, a minute after the kill.
fn kill_after_one_result() {
  caller = start_command(with_book)
  caller.type_text(all_four_here)
  _ = tasks.sleep(20m)
  caller.type_text("score Asha 25-12\nscore Ben 12-25\n")
  expect scenarios.becomes_true(1s, () => caller.stdout().contains("Played: Asha vs Ben, 25-12"))
  caller.signal(:kill)
  _ = tasks.sleep(1m)
}

test "a night goes on from the results in the book" with scenarios {
  with_fixtures("round robin: A, B, C\nD vs E\nD vs F", () => {
    write_book([
      "10:00:00Z Played: B vs A, 25-12",
      "10:30:00Z Disputed: A vs C, A reported 1-0, unconfirmed",
    ])

    // B and C have one game left each, so D's two go first.
    output = run_command(with_book).stdout
    expect news_in(output) == [
      "19:00:00 2 results in the book",
      "19:00:00 Board 1: D vs E. Check in within 5m.",
      "19:00:00 Board 2: B vs C. Check in within 5m.",
      "19:00:00 The night is over",
    ]

    expect output.contains("\nPlayed\nA vs B  12-25\n") and output.contains("\n1  B ")
    expect output.ends_with("5 fixtures: 1 played, 0 forfeited, 1 disputed, 3 carried over\n")
  })
}

test "a night ends at once if every fixture has a result" with scenarios {
  with_fixtures("A vs B", () => {
    write_book(["18:59:00Z Played: A vs B, 25-12"])
    caller = start_command(with_book)
    expect caller.wait_for_exit(1s) == 0
    expect news_in(caller.stdout())
      == ["19:00:00 1 result in the book", "19:00:00 The night is over"]
  })
}

test "rest runs from a played or disputed line's time, or from now if that's sooner"
    with scenarios {
  (line, called) = each<(Text, Text)>(
    ("18:58:00Z Played: A vs B, 25-12", "19:03:00"),
    ("18:58:00Z Disputed: A vs B, A reported 25-12, unconfirmed", "19:03:00"),
    ("18:58:00Z Forfeited: A vs B, walkover to A, B absent", "19:00:00"),
    ("23:00:00Z Played: A vs B, 25-12", "19:05:00"),
  )

  with_fixtures("A vs B\nB vs C", () => {
    write_book([line])
    caller = start_command(with_book)
    expect caller.wait_for_exit(1h) == 0
    expect news_in(caller.stdout())[1] == "{called} Board 1: B vs C. Check in within 5m."
  })
}

test "whenever a night is killed and begun again, nobody's rest is shorter" (
  finished: Millis,
  killed: Millis,
  restarted: Millis,
) with scenarios {
  with_fixtures("A vs B\nA vs C", () => {
    first = start_command(with_book)
    first.type_text("here A\nhere B\nscore A 5-9\n")
    _ = tasks.sleep(1ms * (finished / 2))
    rested = Clock.now() + 5m
    first.type_text("score B 9-5\n")
    _ = tasks.sleep(1s + 1ms * (killed / 4))
    first.signal(:kill)
    _ = tasks.sleep(1ms * (restarted / 4))

    second = start_command(with_book)
    _ = tasks.sleep(rested - Clock.now() - 50ms)
    expect not second.stdout().contains("Check in")
    _ = tasks.sleep(1200ms)
    expect second.stdout().contains("A vs C. Check in")
  })
}

test "a match goes back on its board, though its players are resting and it doesn't fit"
    with scenarios {
  with_fixtures("A vs B\nA vs C\nD vs E", () => {
    write_book([
      "18:50:00Z Played: A vs B, 25-12",
      "18:56:00Z Board 2: A vs C, under way",
      "18:57:00Z Board 1: D vs E, under way",
    ])

    input = "score A 5-9\nscore C 9-5\n"
    result = run_command("night --book book --boards 2 --closes 19:10 --rest 1h", input)
    expect news_in(result.stdout) == [
      "19:00:00 1 result in the book",
      "19:00:00 Board 1: D vs E, under way",
      "19:00:00 Board 2: A vs C, under way",
      "19:00:00 Board 2: A vs C, A reported 5-9, waiting for the other side",
      "19:00:00 Played: A vs C, 5-9",
      "19:00:00 The night is over",
    ]
  })
}

test "a killed night is taken up where it stopped, and rests run on" with scenarios {
  with_fixtures(four_players, () => {
    kill_after_one_result()
    three_lines = dated([
      "19:00:01Z Board 1: Asha vs Ben, under way",
      "19:00:01Z Board 2: Chitra vs Dev, under way",
      "19:20:01Z Played: Asha vs Ben, 25-12",
    ])

    expect book_lines() == three_lines
    output = run_command(with_book, input: "score Chitra 25-3\nscore Dev 3-25\nclose\n").stdout
    expect news_in(output) == [
      "19:21:00 1 result in the book",
      "19:21:00 Board 2: Chitra vs Dev, under way",
      "19:21:00 Board 2: Chitra vs Dev, Chitra reported 25-3, waiting for the other side",
      "19:21:00 Played: Chitra vs Dev, 25-3",
      "19:21:00 The desk is closing",
      "19:21:00 The night is over",
    ]

    expect output.ends_with("6 fixtures: 2 played, 0 forfeited, 0 disputed, 4 carried over\n")
    expect book_lines() == three_lines + dated(["19:21:01Z Played: Chitra vs Dev, 25-3"])

    _ = tasks.sleep(2m)
    caller = start_command(with_book)
    _ = tasks.sleep(4m)
    expect news_in(caller.stdout()) == [
      "19:23:00 2 results in the book",
      "19:26:01 Board 1: Asha vs Chitra. Check in within 5m.",
      "19:26:01 Board 2: Ben vs Dev. Check in within 5m.",
    ]
  })
}

test "a match that was under way needs its board a minute later, but not in a week" with scenarios {
  with_fixtures(four_players, () => {
    kill_after_one_result()
    one_board = "night --book book --boards 1 --closes 22:00"
    expect run_command(one_board)
      == refusal("book, line 2: that match is under way on a board beyond --boards")
    scenarios.move_clock(24h * 7)
    expect news_in(run_command(one_board).stdout)[1]
      == "19:21:00 Board 1: Chitra vs Dev. Check in within 5m."
  })
}

test "however the night closes, one side's score is a dispute in the book" with scenarios {
  with_fixtures("Asha vs Ben\nChitra vs Dev", () => {
    caller = start_command("{with_book} --confirm 4h")
    caller.type_text("{all_four_here}here Asha\nscore Asha 25-12\n")
    _ = tasks.sleep(1m)
    end_night(caller, each(Ending.all))
    expect caller.wait_for_exit(3h) is not none
    expect without_times(book_lines()) == [
      "Board 1: Asha vs Ben, under way",
      "Board 2: Chitra vs Dev, under way",
      "Disputed: Asha vs Ben, Asha reported 25-12, unconfirmed",
    ]

    scenarios.move_clock(24h * 7 - 2h)
    next_week = run_command("night --book book --boards 2 --closes 23:00").stdout
    expect without_times(news_in(next_week)) == [
      "1 result in the book",
      "Board 1: Chitra vs Dev. Check in within 5m.",
      "The night is over",
    ]
  })
}

test "a bad list is reported first, then a bad book, and a bad closing time last" with scenarios {
  book = """
    2026-12-10T19:24:20Z Played: Asha vs Ben, 25-12
    # second night
    2026-12-17T19:24:20Z Played: Ben vs Asha, 12-25
    2026-12-17T19:25:00Z Played: Asha vs Esi, 25-0
    """
  too_far = "night --book book --boards 2 --closes 10:00"
  with_fixtures("A vs A", () => {
    expect run_command(too_far) == refusal("night, line 1: a player can only be in a fixture once")
    expect scenarios.read_file("book") is none

    scenarios.write_file("night", four_players)
    scenarios.write_file("book", book)
    for command in [too_far, with_book] {
      expect run_command(command) == refusal("book, line 3: that fixture already has a result")
    }

    expect scenarios.read_file("book") == book
    scenarios.remove_file("book")
    expect run_command(too_far).stderr.contains("the hall would close tomorrow")
  })
}

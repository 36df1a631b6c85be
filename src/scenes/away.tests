// Stepping away, and coming back.
import tasks
import server/scenarios { CommandResult, run_command, start_command }
import ../main { book_lines, dated, four_players, news_in, usual, with_fixtures, write_book }

fn away_notice(name: Str) -> Text { "{name} is away, and won't be called until they type here" }

fn back_notice(name: Str) -> Text {
  "{name} is in the hall, and should check in again when called"
}

test "a withdrawn match is called afresh when its player is back" with scenarios {
  with_fixtures(four_players, () => {
    caller = start_command(usual)
    caller.type_text("here Asha\nhere Ben\nhere Chitra\naway dev\nstatus\n")
    _ = tasks.sleep(1m)
    expect caller.stdout().ends_with("""
      19:00:00 Board 2: Chitra vs Dev, waiting for Dev
      19:00:00 Withdrawn: Chitra vs Dev, Dev is away
      19:00:00 Dev is away, and won't be called until they type here

      Board 1: Asha vs Ben, under way
      Away: Dev
      Still to call: 5


      """)

    caller.type_text("here Dev\n")
    _ = tasks.sleep(301s)
    expect caller.stdout().lines().last_items(3).join("\n") == """
      19:01:00 Dev is in the hall, and should check in again when called
      19:01:00 Board 2: Chitra vs Dev. Check in within 5m.
      19:06:00 Carried over: Chitra vs Dev, both sides were absent
      """
  })
}

test "a withdrawn match gets the next board, whoever has more games left" with scenarios {
  with_fixtures("Esi vs Farid\nEsi vs Gus\nEsi vs Hana\nAsha vs Ben\nChitra vs Dev", () => {
    caller = start_command("night --boards 1 --closes 22:00")
    caller.type_text("here Esi\nhere Farid\nscore Esi 25-1\nscore Farid 1-25\n")
    caller.type_text("away Ben\nhere Chitra\nhere Dev\nhere Ben\n")
    _ = tasks.sleep(20m)
    caller.type_text("score Chitra 25-2\nscore Dev 2-25\n")
    _ = tasks.sleep(1s)
    expect news_in(caller.stdout())[5..] == [
      "19:00:00 Board 1: Asha vs Ben. Check in within 5m.",
      "19:00:00 Withdrawn: Asha vs Ben, Ben is away",
      "19:00:00 {away_notice("Ben")}",
      "19:00:00 Board 1: Chitra vs Dev. Check in within 5m.",
      "19:00:00 Board 1: Chitra vs Dev, waiting for Dev",
      "19:00:00 Board 1: Chitra vs Dev, under way",
      "19:00:00 {back_notice("Ben")}",
      "19:20:00 Board 1: Chitra vs Dev, Chitra reported 25-2, waiting for the other side",
      "19:20:00 Played: Chitra vs Dev, 25-2",
      "19:20:00 Board 1: Asha vs Ben. Check in within 5m.",
    ]
  })
}

test "a doubles match waits for every player who's away, until it's carried over" with scenarios {
  with_fixtures("Asha & Ben vs Chitra & Dev\nAsha vs Chitra", () => {
    caller = start_command(usual)
    caller.type_text("away Dev\naway Ben\nhere Dev\n")
    caller.type_text("here Asha\nhere Chitra\nscore Asha 25-1\nscore Chitra 1-25\n")
    expect caller.wait_for_exit(3h) == 0
    output = caller.stdout()
    expect output.lines().filter(line => line.contains("Check in"))
      == ["19:00:00 Board 1: Asha vs Chitra. Check in within 5m."]
    expect output.contains("21:15:00 Carried over: 1 fixture, too long for the time left")
    expect output.contains("\nCarried over\nAsha & Ben vs Chitra & Dev  # no time left\n")
  })
}

test "being away ends an absence, stays out of the book and is forgotten" with scenarios {
  with_fixtures("Asha vs Ben\nAsha vs Chitra", () => {
    one_board = "night --book book --boards 1 --closes 22:00"
    caller = start_command(one_board)
    caller.type_text("here Ben\n")
    _ = tasks.sleep(6m)
    caller.type_text("away Asha\nstatus\nclose\n")
    expect caller.wait_for_exit(1s) == 0
    expect caller.stdout().contains("""
      19:05:00 Board 1: Asha vs Chitra. Check in within 5m.
      19:06:00 Withdrawn: Asha vs Chitra, Asha is away
      19:06:00 Asha is away, and won't be called until they type here

      Away: Asha
      Still to call: 1

      """)

    expect book_lines() == dated(["19:05:01Z Forfeited: Asha vs Ben, walkover to Ben, Asha absent"])
    expect news_in(run_command(one_board).stdout)[1]
      == "19:06:00 Board 1: Asha vs Chitra. Check in within 5m."
  })
}

test "away is refused for a match under way, even one from the book, and for a stranger"
    with scenarios {
  with_fixtures("Asha vs Ben", () => {
    is_from_book = each(false, true)
    if is_from_book { write_book(["18:56:00Z Board 1: Asha vs Ben, under way"]) }
    check_ins = if is_from_book { "" } else { "here Asha\nhere Ben\n" }
    input = "{check_ins}score Asha 25-12\naway Ben\naway Esi\nscore Ben 12-25\n"
    result = run_command("night --book book --boards 1 --closes 22:00", input)
    expect result.stderr == "? Ben has a match under way\n? Esi has no fixtures tonight\n"
    expect result.stdout.contains("19:00:00 Played: Asha vs Ben, 25-12\n")
  })
}

test "a book can't say that anyone is away" with scenarios {
  played = "2026-12-10T19:24:20Z Played: Asha vs Ben, 25-12\n"
  walkover = "2026-12-10T19:05:00Z Forfeited: Chitra vs Dev, walkover to Chitra"
  (options, book, line) = each<(Text, Text, Int)>(
    ("--report", "{played}2026-12-10T19:25:00Z Withdrawn: Chitra vs Dev, Dev is away\n", 2),
    ("--boards 2 --closes 23:59", "2026-12-10T19:00:10Z {away_notice("Dev")}\n", 1),
    ("--report", "# first night\n\n{walkover}, Dev away\n", 3),
  )

  with_fixtures(four_players, () => {
    scenarios.write_file("book", book)
    result = run_command("night --book book {options}", input: "away Dev\n")
    expect result.exit_code == 2 and result.stdout == ""
    expect result.stderr.starts_with("carrom: book, line {line}: ")
  })
}

test "Away is still a name, and a report reads no requests" with scenarios {
  stdout = """

    Singles standings
    #  Name  Points  Won  Drawn  Lost  For  Against
    1  Ben        2    1      0     0    0        0
    2  Away       0    0      0     1    0        0
    2  Dev        0    0      0     0    0        0

    Forfeited
    Away vs Ben  walkover to Ben, Away absent

    Carried over
    Ben vs Dev  # not played yet

    2 fixtures: 0 played, 1 forfeited, 0 disputed, 1 carried over

    """
  with_fixtures("Away vs Ben\nBen vs Dev\n", () => {
    book = "2026-12-10T19:05:00Z Forfeited: Away vs Ben, walkover to Ben, away absent\n"
    scenarios.write_file("book", book)
    expect run_command("night --book book --report", input: "away Dev\n")
      == CommandResult { stdout }
    expect run_command(usual, input: "away away\n").stdout.contains(away_notice("Away"))
  })
}

test "a player who goes away as the others check in either plays or is withdrawn" with scenarios {
  with_fixtures("A & B vs C & D", () => {
    caller = start_command("{usual} --check-in 5s")
    lines: List<Text> = ["here A", "here B", "here C", "here D", "away D"]
    _ = simulate(only: [], () => tasks.map(lines, line => caller.type_text("{line}\n")))
    _ = tasks.sleep(11s)
    caller.close_input()
    expect caller.wait_for_exit(1s) == 0

    output = caller.stdout()
    is_refused = caller.stderr() == "? D has a match under way\n"
    expect output.contains("A & B vs C & D, under way") == is_refused
    expect output.contains("Withdrawn: A & B vs C & D, D is away") == not is_refused
    expect not output.contains("Forfeited")
  })
}

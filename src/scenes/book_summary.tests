// The summary that --report prints of a book.
import tasks
import server/scenarios { CommandResult, run_command, start_command }
import ../main { book_lines, four_players, refusal, report_on, with_book, with_fixtures }

test "a report is the summary of every night in the book" with scenarios {
  book = """
    2026-12-10T19:01:30Z Board 1: Asha vs Ben, under way
    2026-12-10T19:05:00Z Forfeited: Chitra vs Dev, walkover to Chitra, Dev absent
    2026-12-10T19:24:20Z Played: Asha vs Ben, 25-12
    2026-12-10T19:31:00Z Board 1: Asha vs Chitra, under way
    2026-12-17T19:02:00Z Board 1: Asha vs Chitra, under way
    2026-12-17T19:02:10Z Board 2: Ben vs Dev, under way
    2026-12-17T19:25:00Z Disputed: Asha vs Chitra, Chitra reported 20-25, Asha reported 25-20
    2026-12-17T19:27:00Z Played: Ben vs Dev, 18-18
    2026-12-17T19:33:00Z Board 1: Asha vs Dev, under way

    """
  stdout = """

    Singles standings
    #  Name    Points  Won  Drawn  Lost  For  Against
    1  Asha         2    1      0     0   25       12
    2  Chitra       2    1      0     0    0        0
    3  Dev          1    0      1     1   18       18
    4  Ben          1    0      1     1   30       43

    Played
    Asha vs Ben  25-12
    Ben vs Dev   18-18

    Forfeited
    Chitra vs Dev  walkover to Chitra, Dev absent

    Disputed
    Asha vs Chitra  Chitra reported 20-25, Asha reported 25-20

    Carried over
    Asha vs Dev    # not played yet
    Ben vs Chitra  # not played yet

    6 fixtures: 2 played, 1 forfeited, 1 disputed, 2 carried over

    """
  expect report_on(four_players, book) == CommandResult { stdout }
}

test "sides that tie on points, difference and points scored share a place" with scenarios {
  book = """
    2026-12-10T19:24:20Z Played: Asha vs Ben, 20-10
    2026-12-10T19:25:00Z Played: Chitra vs Dev, 25-15
    2026-12-10T19:26:00Z Played: Esi vs Farid, 20-10

    """
  stdout = """

    Singles standings
    #  Name    Points  Won  Drawn  Lost  For  Against
    1  Chitra       2    1      0     0   25       15
    2  Asha         2    1      0     0   20       10
    2  Esi          2    1      0     0   20       10
    4  Dev          0    0      0     1   15       25
    5  Ben          0    0      0     1   10       20
    5  Farid        0    0      0     1   10       20

    Played
    Asha vs Ben    20-10
    Chitra vs Dev  25-15
    Esi vs Farid   20-10

    3 fixtures: 3 played, 0 forfeited, 0 disputed, 0 carried over

    """
  expect report_on("Asha vs Ben\nChitra vs Dev\nEsi vs Farid\n", book) == CommandResult { stdout }
}

test "a book that's been edited is printed as the list has it" with scenarios {
  lines: List<Text> = [
    "# settled by the club",
    "2026-12-10T19:24:20Z Played: BEN  vs zoe, 25-9  # was disputed",
    "",
    "2026-12-10T19:30:00Z Disputed: Dev vs Asha, Dev reported 25-4, unconfirmed",
    "2026-12-10T19:40:00Z Forfeited: Zoe & Dev vs Ben & Asha, walkover to Zoe & Dev, ben absent",
  ]

  stdout = """

    Singles standings
    #  Name  Points  Won  Drawn  Lost  For  Against
    1  Ben        2    1      0     0   25        9
    2  Asha       0    0      0     0    0        0
    2  Dev        0    0      0     0    0        0
    4  Zoë        0    0      0     1    9       25

    Doubles standings
    #  Name        Points  Won  Drawn  Lost  For  Against
    1  Dev & Zoë        2    1      0     0    0        0
    2  Asha & Ben       0    0      0     1    0        0

    Played
    Zoë vs Ben  9-25

    Forfeited
    Asha & Ben vs Dev & Zoë  walkover to Dev & Zoë, Ben absent

    Disputed
    Asha vs Dev  Dev reported 4-25, unconfirmed

    3 fixtures: 1 played, 1 forfeited, 1 disputed, 0 carried over

    """
  list = "Zoë vs Ben\nAsha vs Dev\nAsha & Ben vs Dev & Zoë\n"
  expect report_on(list, lines.join("\r\n")) == CommandResult { stdout }
}

test "a fixture that's listed several times takes a result for each" with scenarios {
  book = """
    2026-12-10T19:24:20Z Played: Ben vs Asha, 25-10
    2026-12-10T19:58:00Z Played: Ben vs Asha, 7-25

    """
  stdout = """

    Singles standings
    #  Name  Points  Won  Drawn  Lost  For  Against
    1  Asha       2    1      0     1   35       32
    2  Ben        2    1      0     1   32       35

    Played
    Asha vs Ben  25-7
    Ben vs Asha  25-10

    Carried over
    Asha vs Ben  # not played yet

    3 fixtures: 2 played, 0 forfeited, 0 disputed, 1 carried over

    """
  expect report_on("Asha vs Ben\nBen vs Asha\nAsha vs Ben\n", book) == CommandResult { stdout }
}

test "a report names the book's first bad line" with scenarios {
  first = "2026-02-28T19:24:20Z Played: Asha vs Ben, 25-12\n"
  pairs = "Asha & Ben vs Chitra & Dev"
  (book, message) = each<(Text, Text)>(
    (
      "{first}2026-12-10T19:35:00Z Forfeited: {pairs}, walkover to Asha & Ben, Ben absent\n",
      "line 2: a walkover goes to one side, and names who was absent from the other",
    ),
    (
      "2026-12-10T19:24:20Z Disputed: Asha vs Ben, Asha reported 25-12, Ben reported 25-12\n",
      "line 1: a dispute has a different score from each side, or one that's unconfirmed",
    ),
    (
      "{first}2026-02-30T19:24:20Z Played: Chitra vs Dev, 25-12\n",
      "line 2: expected a time, such as 2026-12-10T19:24:20Z",
    ),
  )

  expect report_on(four_players + pairs, book) == refusal("book, {message}")
}

test "a board beyond --boards stops a night, but not a report" with scenarios {
  stdout = """

    Singles standings
    #  Name  Points  Won  Drawn  Lost  For  Against
    1  Asha       0    0      0     0    0        0
    1  Ben        0    0      0     0    0        0

    Carried over
    Asha vs Ben  # not played yet

    1 fixture: 0 played, 0 forfeited, 0 disputed, 1 carried over

    """
  under_way = "9999-12-31T19:00:00Z Board 3: Asha vs Ben, under way\n"
  with_fixtures("Asha vs Ben\n", () => {
    scenarios.write_file("book", under_way)
    expect run_command(with_book)
      == refusal("book, line 1: that match is under way on a board beyond --boards")
    expect run_command("night --book book --report --boards 2") == CommandResult { stdout }

    // A mistyped result is the line that's reported, and not the one that it ends.
    scenarios.write_file("book", "{under_way}9999-12-31T19:24:20Z Played: Asha vs Ben, 25–12\n")
    expect run_command(with_book) == refusal("book, line 2: a score is two numbers, such as 25-12")
  })
}

test "a report doesn't create a book" with scenarios {
  with_fixtures(four_players, () => {
    expect run_command("night --book book --report") == refusal("\"book\": no such file or folder")
    expect scenarios.read_file("book") is none
  })
}

test "a report shows what a running night has announced" with scenarios {
  with_fixtures("A vs B\nC vs D\nE vs F", () => {
    caller = start_command(with_book)
    caller.type_text("here A\nhere B\nhere C\nscore A 5-9\nscore B 9-5\nhere E\nhere F\n")
    _ = tasks.sleep(301s)
    expect run_command(with_book) == refusal("another night is running on book")
    expect run_command("night --book book --report").stdout
      .contains("\nPlayed\nA vs B  5-9\n\nForfeited\nC vs D  walkover to C, D absent\n")
    expect caller.wait_for_exit(3h) == 0 and book_lines().size == 4
  })
}

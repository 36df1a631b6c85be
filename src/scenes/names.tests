// The fixture list, and the names in it.
import server/scenarios { CommandResult, run_command }
import ../main { refusal, report_on, summary_in, usual, with_book, with_fixtures }

const two_rajs = "Raj „Striker“ Rao vs Ben\nRaj \"Striker\" Rao vs Dev\n"

test "a night doesn't begin without a good fixture list" with scenarios {
  with_fixtures("# None yet\n", () => {
    expect run_command(usual) == refusal("night has no fixtures")
    scenarios.write_file("night", "A vs B\nA vs A\n")
    expect run_command(usual) == refusal("night, line 2: a player can only be in a fixture once")
    scenarios.remove_file("night")
    expect run_command(usual) == refusal("\"night\": no such file or folder")
  })
}

test "a report needs a list with fixtures" with scenarios {
  expect report_on("# nobody yet\n\n", "") == refusal("night has no fixtures")
}

test "a list's bad line is counted by any line ending, and is reported before the book's"
    with scenarios {
  list = "\u{feff}# week 1\rAsha vs Ben  # replay\r\nChitra vs Dev\u{2028}Asha & Ben vs Esi\n"
  with_fixtures(list, () => {
    scenarios.write_file("book", "nonsense\n")
    expect run_command(with_book)
      == refusal("night, line 4: a fixture has one player on each side, or two on each")
  })
}

test "a night doesn't begin with a pair that's written without &" with scenarios {
  (list, line) = each<(Text, Int)>(
    ("Asha vs Ben\nAsha and Dev vs Chitra and Esi\n", 2),
    ("round robin: Asha, Ben, Chitra AND Dev\n", 1),
    ("round robin: Asha, Ben, and Chitra\n", 1),
    ("Anand vs Sandra\nAndy K vs Roland\nAsha/Dev vs Chitra/Esi\n", 3),
    ("A vs B  # singles and doubles, 7/1 + tea\n\nA + D vs B + E\nC and D vs A and B\n", 3),
  )

  advice = "pairs are written with &, and entrants are separated by commas"
  with_fixtures(list, () => {
    expect run_command(usual)
      == refusal("night, line {line}: a name can't have /, + or \"and\": {advice}")
  })
}

test "a list is refused if a name has the word vs, even with no space beside the &" with scenarios {
  advice = "expected a fixture, such as Asha vs Ben"
  expect report_on("Asha vs Ben\nround robin: ak&pj, rm&vs kumar\n", "")
    == refusal("night, line 2: {advice}")
  with_fixtures("ak&vs vs pj&rm\n", () => {
    expect run_command(usual) == refusal("night, line 1: {advice}")
  })
}

test "VS is still a name" with scenarios {
  stdout = """

    Doubles standings
    #  Name     Points  Won  Drawn  Lost  For  Against
    1  ak & VS       2    1      0     0   25       12
    2  pj & rm       0    0      0     1   12       25

    Played
    ak & VS vs pj & rm  25-12

    1 fixture: 1 played, 0 forfeited, 0 disputed, 0 carried over

    """
  expect report_on("ak&VS vs pj&rm\n", "2026-12-10T19:24:20Z Played: ak & VS vs pj & rm, 25-12\n")
    == CommandResult { stdout }
}

test "a list is refused if a name has # before a digit" with scenarios {
  advice = "a name can't have #, and a comment can begin with # and a space"
  list = "  #1 seed is Asha\nAsha vs Ben # 2nd leg, board #3\nBen vs Raj#2\nAsha and Dev vs Ben\n"
  expect report_on(list, "") == refusal("night, line 3: {advice}")
  with_fixtures("round robin: Asha, Ben, Raj #1, Raj #2, Dev\n", () => {
    expect run_command(usual) == refusal("night, line 1: {advice}")
  })
}

test "other comments in a list, and all of a book's, may have # before a digit" with scenarios {
  book = "2026-12-10T19:24:20Z Played: Asha vs Ben, 25-12 #2nd try\n"
  stdout = """

    Singles standings
    #  Name  Points  Won  Drawn  Lost  For  Against
    1  Asha       2    1      0     0   25       12
    2  Ben        0    0      0     1   12       25

    Played
    Asha vs Ben  25-12

    1 fixture: 1 played, 0 forfeited, 0 disputed, 0 carried over

    """
  expect report_on("#1 seed is Asha\nAsha vs Ben #final, board #3\n", book)
    == CommandResult { stdout }
}

test "a player needn't type the accents in her name" with scenarios {
  with_fixtures("Zoë vs José", () => {
    result = run_command(usual, input: "here Zoe\nhere JOSE\nscore zoe 25-9\nscore Jose 9-25\n")
    expect result.stderr == "" and result.stdout.contains("Played: Zoë vs José, 25-9\n")
  })
}

test "a player who's listed with and without an accent is called to one board" with scenarios {
  with_fixtures("Zoë vs Ben\nZoe vs Dev", () => {
    output = run_command(usual).stdout
    expect output.lines().filter(line => line.contains("Check in"))
      == ["19:00:00 Board 1: Zoë vs Ben. Check in within 5m."]

    (standings, _) = summary_in(output).cut_text("\n\n")
    expect standings.lines()[1..].map(row => row.words().list()[1]) == ["Ben", "Dev", "Zoë"]
  })
}

test "an accent doesn't let a player be in a fixture twice" with scenarios {
  (list, line) = each<(Text, Int)>(
    ("Asha vs Ben\nZoë vs ZOE\n", 2),
    ("सुमन vs समन\nSøren vs Soren\nJosé & Ben vs Jose & Dev\n", 3),
  )

  with_fixtures(list, () => {
    expect run_command(usual)
      == refusal("night, line {line}: a player can only be in a fixture once")
  })
}

test "a pair is in alphabetical order, whatever its case and accents" with scenarios {
  book = """
    2026-12-10T19:24:20Z Played: Ben & Asha vs Zed & Emile, 25-7
    2026-12-10T19:35:00Z Forfeited: Emile & Zed vs Chitra & Dev, walkover to Zed & Emile, Dev & Chitra absent

    """
  stdout = """

    Doubles standings
    #  Name          Points  Won  Drawn  Lost  For  Against
    1  asha & Ben         2    1      0     0   25        7
    2  Émile & zed        2    1      0     1    7       25
    3  Chitra & Dev       0    0      0     1    0        0

    Played
    Émile & zed vs asha & Ben  7-25

    Forfeited
    Émile & zed vs Chitra & Dev  walkover to Émile & zed, Chitra & Dev absent

    Carried over
    asha & Ben vs Chitra & Dev  # not played yet

    3 fixtures: 1 played, 1 forfeited, 0 disputed, 1 carried over

    """
  expect report_on("Round Robin: zed & Émile, Ben&asha, Dev & Chitra\n", book)
    == CommandResult { stdout }
}

test "a player who's listed with two styles of quote is called to one board" with scenarios {
  with_fixtures(two_rajs, () => {
    result = run_command(usual, input: "here Raj «Striker» Rao\n")
    expect result.stderr == "" and result.stdout.count("Check in") == 1
    expect result.stdout.contains("Board 1: Raj „Striker“ Rao vs Ben, waiting for Ben\n")
  })
}

test "a book may have other styles of quote than the list" with scenarios {
  book = """
    2026-12-10T19:24:20Z Played: Raj «Striker» Rao vs Ben, 25-12
    2026-12-10T19:58:00Z Played: Raj \u{201f}Striker\u{ff02} Rao vs Dev, 25-20

    """
  stdout = """

    Singles standings
    #  Name               Points  Won  Drawn  Lost  For  Against
    1  Raj „Striker“ Rao       4    2      0     0   50       32
    2  Dev                     0    0      0     1   20       25
    3  Ben                     0    0      0     1   12       25

    Played
    Raj „Striker“ Rao vs Ben  25-12
    Raj „Striker“ Rao vs Dev  25-20

    2 fixtures: 2 played, 0 forfeited, 0 disputed, 0 carried over

    """
  expect report_on(two_rajs, book) == CommandResult { stdout }
}

test "a style of quote or dash doesn't let a player be in a fixture twice" with scenarios {
  with_fixtures("Ann ‚Ace‛ D＇Souza―Rao−Lee vs Ann ‹Ace› D'Souza－Rao-Lee\n", () => {
    expect run_command(usual) == refusal("night, line 1: a player can only be in a fixture once")
  })
}

import ./fixture_list
import ./samples { says }

fn entry_of(line: Str) -> Entry {
  parse(line, fixture_list.parse("round robin: Asha, Ben, Chitra, Zoë").roster)
}

fn entry_saying(words: Str) -> Entry { entry_of("2026-12-10T19:24:20Z {words}") }

fn problem_with(words: Str) -> Problem? {
  _ = entry_saying(words) catch Problem(problem) { return problem }
  none
}

test "each kind of line is read" {
  (words, event) = each<(Text, Event)>(
    ("Board 12: Asha vs Ben, under way", :under_way(12)),
    ("Played: Asha vs Ben, 25-12", :ended(:played(Score { home: 25, away: 12 }))),
    ("Played : ASHA vs ben , 0-0", :ended(:played(Score { home: 0, away: 0 }))),
    ("Forfeited: Asha vs Ben, walkover to Ben, Asha absent", :ended(:forfeited(:away, ["Asha"]))),
    (
      "Disputed: Asha vs Ben, Ben reported 4-25, unconfirmed",
      :ended(:disputed(says(:away, 4, 25), none)),
    ),
    (
      "Disputed: Asha vs Ben, Asha reported 25-4, Ben reported 4-25",
      :ended(:disputed(says(:home, 25, 4), says(:away, 4, 25))),
    ),
  )

  fixture = Fixture { home: ["Asha"], away: ["Ben"] }
  expect entry_saying(words) == Entry { at: Moment.from_seconds(1_796_930_660), fixture, event }
}

test "a pair's names may come in any order and spelling" {
  entry =
    entry_saying("Forfeited: zoe&Asha vs Chitra & Ben, walkover to Ben & Chitra, ZOE & asha absent")
  expect entry.fixture.title() == "Asha & Zoë vs Ben & Chitra"
  expect entry.event == :ended(:forfeited(:away, ["Asha", "Zoë"]))
}

test "a time has to be real, and written as the caller writes it" {
  word = each(
    "2026-02-30T19:24:20Z",
    "2026-12-10T24:00:00Z",
    "2026-12-31T23:59:60Z",
    "2026-12-10T19:24:20",
    "2026-12-10T19:24:20.5Z",
    "2026-12-10T19:24:20+01:00",
    "19:24:20",
    "",
  )

  expect entry_of("{word} Played: Asha vs Ben, 25-12".trim()) fails :bad_time
}

test "a line that couldn't have been announced is refused" {
  pairs = "Forfeited: Asha & Ben vs Chitra & Zoë"
  (words, problem) = each<(Text, Problem)>(
    ("", :not_an_entry),
    ("The night is over", :not_an_entry),
    ("Carried over: Asha vs Ben, both sides were absent", :not_an_entry),
    ("Board 1: Asha vs Ben, waiting for Ben", :not_an_entry),
    ("Board 1: Asha vs Ben, under way, 25-12", :not_an_entry),
    ("Board 0: Asha vs Ben, under way", :not_an_entry),
    ("Board 99999999999999999999: Asha vs Ben, under way", :not_an_entry),
    ("Played: Asha vs Esi, 25-12", :no_such_fixture),
    ("Played: Asha vs Asha, 25-12", :no_such_fixture),
    ("Played: Asha vs Ben & Zoë, 25-12", :no_such_fixture),
    ("Played: Asha vs Ben", :bad_score),
    ("Played: Asha vs Ben, 25-", :bad_score),
    ("Played: Asha vs Ben, 25--1", :bad_score),
    ("Played: Asha vs Ben, 25-12, unconfirmed", :bad_score),
    ("Forfeited: Asha vs Ben, walkover to Asha, Asha absent", :bad_walkover),
    ("Forfeited: Asha vs Ben, walkover to Asha, Zoë absent", :bad_walkover),
    ("Forfeited: Asha vs Ben, walkover to Zoë, Ben absent", :bad_walkover),
    ("Forfeited: Asha vs Ben, walkover to Asha", :bad_walkover),
    ("{pairs}, walkover to Asha, Zoë absent", :bad_walkover),
    ("{pairs}, walkover to Asha & Ben, Zoë & Zoë absent", :bad_walkover),
    ("{pairs}, walkover to Asha & Ben, Ben & Zoë absent", :bad_walkover),
    ("Disputed: Asha vs Ben, Asha reported 25-12, Ben reported 25-12", :bad_dispute),
    ("Disputed: Asha vs Ben, Asha reported 25-12, Asha reported 25-13", :bad_dispute),
    ("Disputed: Asha vs Ben, Zoë reported 25-12, unconfirmed", :bad_dispute),
    ("Disputed: Asha vs Ben, Asha reported 25-12", :bad_dispute),
  )

  expect problem_with(words) == problem
}

test "a line that's turned round says the same of each side" {
  (words, turned) = each(
    ("Board 2: Asha vs Ben, under way", "Board 2: Ben vs Asha, under way"),
    ("Played: Asha vs Ben, 25-12", "Played: Ben vs Asha, 12-25"),
    (
      "Forfeited: Asha vs Ben, walkover to Asha, Ben absent",
      "Forfeited: Ben vs Asha, walkover to Asha, Ben absent",
    ),
    (
      "Disputed: Asha vs Ben, Ben reported 1-2, Asha reported 3-4",
      "Disputed: Ben vs Asha, Ben reported 2-1, Asha reported 4-3",
    ),
  )

  expect entry_saying(words).turned_round() == entry_saying(turned)
}

// Values and helpers that several modules' tests use.
import ./desk { Desk, Notice }
import ./fixture_list
import ./matches { End, Points, Report, Rules, Score }
import ./night { Night }
import ./stopwatch { Arrival, Reading }

// The time that many minutes into the night.
pub fn minute(count: Int) -> Moment { Moment.epoch() + 1m * count }

// A night of three hours.
pub fn usual_rules(boards: Int = 1) -> Rules {
  Rules {
    boards,
    closes: minute(180),
    rest: 10m,
    check_in: 5m,
    confirm: 3m,
    singles: 30m,
    doubles: 40m,
  }
}

// The stopwatch, that many minutes into a night with the usual rules.
pub fn reading(count: Int) -> Reading {
  Reading { now: minute(count), closes: usual_rules().closes }
}

// A line that was read as soon as it was typed.
pub fn exactly(at: Reading) -> Arrival { Arrival { earliest: at, doubt: 0s } }

// A line that's typed that many minutes into a night with the usual rules.
pub fn typed_at(count: Int) -> Arrival { exactly(reading(count)) }

pub fn says(by: End, home: Points, away: Points) -> Report {
  Report { by, score: Score { home, away } }
}

// Takes a line of the output or of the book.
pub fn without_time(line: Str) -> Text { line.cut(' ').1 else "" }

pub fn night_of(list: Str, boards: Int = 1) -> Night {
  Night.new(usual_rules(boards), fixture_list.parse(list).fixtures)
}

// Calls the next match, in a hall that sees the call at once.
pub fn call_and_show(edit night: Night, now: Moment) -> Size? {
  index = try night.call_next(now)
  night.mark_shown(index, now)
  index
}

// Makes all the calls that are due, in a hall that sees each at once.
pub fn call_matches(edit desk: Desk, at: Reading) -> List<Notice> {
  var notices = List<Notice>()
  while desk.call_next(at) is some((index, announcement)) {
    notices += [announcement] + desk.mark_shown(index, at)
  }

  notices
}

// Checks in the players of a called match, and has each side report with its own points first.
pub fn play(
  edit night: Night,
  index: Size,
  home_says: (Points, Points),
  away_says: (Points, Points),
  now: Moment,
) {
  fixture = night.games[index].fixture
  for player in fixture.players() { expect night.check_in(player) == index }
  expect night.report(fixture.home[0], home_says.0, home_says.1, now) == index
  expect night.report(fixture.away[0], away_says.0, away_says.1, now) == index
}

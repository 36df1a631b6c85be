// Works out from the results book how far each fixture has got.
import ./entries { Entry, Problem }
import ./fixtures { Fixture, FixtureList }
import ./matches { Match }

pub data BadLine { number: Int, problem: Problem }

// The positions of each fixture's listings that have no result yet, with the first at the end.
type Unplayed = Map<Fixture, List<Size>>

// Returns a match for each fixture in the list.
pub fn read(book: [u8], list: FixtureList, now: Moment) -> List<Match> {
  var games = list.fixtures.map(fixture => Match { fixture }), unplayed = Unplayed()
  for index, fixture in reverse list.fixtures { unplayed.get_or_insert(fixture, []).push(index) }

  garbled = first_garbled_line(book)
  for position, line in fixtures.plain_lines(book.utf8_lossy()) {
    number = position + 1
    if number == garbled { fail BadLine { number, problem: :not_utf8 } }
    if line.is_empty() { continue }
    (index, entry) = assign(edit unplayed, entries.parse(line, list.roster)) catch problem {
      fail BadLine { number, problem }
    }

    if entry.event is :ended(outcome) { games[index].stage = :ended(outcome, min(entry.at, now)) }
  }

  games
}

fn first_garbled_line(book: [u8]) -> Int? {
  at = try book.find_invalid_utf8()
  fixtures.plain_lines(book[..=at].utf8_lossy()).size
}

// Returns the position of the fixture that a line is about, and the line with its sides in the
// list's order. A result uses that fixture up.
fn assign(edit unplayed: Unplayed, written: Entry) -> (Size, Entry) {
  for entry in [written, written.turned_round()] {
    edit positions = unplayed.get(entry.fixture) else continue
    index = copy positions.last() else continue
    if entry.event is :ended(_) { _ = positions.pop() }
    return (index, entry)
  }

  is_listed = unplayed.has(written.fixture) or unplayed.has(written.fixture.turned_round())
  fail if is_listed { Problem.no_fixture_left } else { Problem.no_such_fixture }
}

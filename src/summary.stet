// Writes the standings, and the account of every fixture that ends the night.
import unicode
import ./fixtures { Kind, side_name }
import ./matches { Match, Outcome, Report, Score }
import ./standings { Standing }

pub table Section | title: Str {
  played          | "Played"
  forfeited       | "Forfeited"
  disputed        | "Disputed"
  carried_over    | "Carried over"
}

pub table section_of(outcome: Outcome) -> Section {
  :played(_)       => :played
  :forfeited(_, _) => :forfeited
  :disputed(_, _)  => :disputed
  :carried_over(_) => :carried_over
}

pub fn of_night(games: [Match]) -> Text {
  account_for(games, game => game.outcome() else panic("the night is over"))
}

// A book has no line for a fixture that was carried over, so it doesn't say why.
pub fn of_book(games: [Match]) -> Text {
  account_for(games, game => game.outcome() else :carried_over(:not_played))
}

fn account_for(games: [Match], outcome_of: fn(Match) -> Outcome) -> Text {
  var text = standings_tables(games), counts = List<Text>()
  for section in Section.all {
    rows = games.filter_map(game => row_in(section, game, outcome_of(game)))
    counts.push("{rows.size.with_commas()} {section.title.lower_ascii()}")
    if not rows.is_empty() { text.add(titled_table(section.title, rows, [])) }
  }

  text + "\n{games.size.with_noun("fixture", "fixtures")}: {counts.join(", ")}\n"
}

fn row_in(section: Section, game: Match, outcome: Outcome) -> List<Text>? {
  if section_of(outcome) != section { return none }

  // The reason is a comment, so that these lines can be the next night's fixture list.
  mark = if section is :carried_over { "# " } else { "" }
  [game.fixture.title(), "{mark}{describe(game, outcome)}"]
}

// Scores are in the order of the fixture's title.
pub fn describe(game: Match, outcome: Outcome) -> Text {
  match outcome {
    :played(score) => score_text(score)
    :forfeited(winner, absent) =>
      "walkover to {side_name(game.side(winner))}, {side_name(absent)} absent"
    :disputed(first, some(second)) => "{report_text(game, first)}, {report_text(game, second)}"
    :disputed(only, none) => "{report_text(game, only)}, unconfirmed"
    :carried_over(reason) => reason.text
  }
}

pub fn report_text(game: Match, report: Report) -> Text {
  "{side_name(game.side(report.by))} reported {score_text(report.score)}"
}

fn score_text(score: Score) -> Text { "{score.home}-{score.away}" }

pub fn standings_tables(games: [Match]) -> Text {
  var text = ""
  for kind in Kind.all {
    ranked = standings.rank(games, kind)
    if ranked.is_empty() { continue }
    heading: List<Text> = ["#", "Name", "Points", "Won", "Drawn", "Lost", "For", "Against"]
    rows = [heading] + ranked.map(standing => cells(standing))
    alignments =
      List<unicode.Align>.filled_by(heading.size, i => if i == 1 { :left } else { :right })
    text.add(titled_table("{kind.title} standings", rows, alignments))
  }

  text
}

fn cells(standing: Standing) -> List<Text> {
  row = standing.row
  numbers: List<i128> = [row.points(), row.won, row.drawn, row.lost, row.scored, row.conceded]
  ["{standing.place}", side_name(row.side)] + numbers.map(number => "{number}")
}

fn titled_table(title: Str, rows: [List<Text>], alignments: [unicode.Align]) -> Text {
  "\n{title}\n{unicode.format_table(rows, alignments)}"
}

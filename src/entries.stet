// Reads and writes one line of the results book, which is a time and the words of an announcement.
import time { Timestamp }
import ./fairness
import ./fixtures { Fixture, Player }
import ./matches { Board, End, Outcome, Report, Score }
import ./names { Roster }
import ./requests

pub type Event = under_way(Board) | ended(Outcome)

// The fixture's sides, and so its scores, are in the order that the line has them.
pub type Entry { pub readonly at: Moment, pub readonly fixture: Fixture, pub readonly event: Event }
  claim if @event is :ended(outcome) { fairness.blames_the_losers(outcome, @fixture) }

pub table Problem | message: Str {
  not_utf8        | "the line isn't UTF-8"
  bad_time        | "expected a time, such as 2026-12-10T19:24:20Z"
  not_an_entry    | "expected a result or a match under way, such as Played: Asha vs Ben, 25-12"
  no_such_fixture | "the list has no such fixture"
  no_such_board   | "that match is under way on a board beyond --boards"
  no_fixture_left | "that fixture already has a result"
  bad_score       | "a score is two numbers, such as 25-12"
  bad_walkover    | "a walkover goes to one side, and names who was absent from the other"
  bad_dispute     | "a dispute has a different score from each side, or one that's unconfirmed"
}

// Every line has the form `TIME LABEL: TITLE, DETAILS`. No name can hold a colon or a comma.
data Parts { time: Str, label: Str, title: Str, details: List<Str> }

fn split(line: Str) -> Parts {
  (time_word, words) = line.cut(' ')
  (label, rest) = (words else "").cut(':')
  (title, details) = (rest else "").cut(',')
  Parts {
    time: time_word,
    label: label.trim(),
    title: title.trim(),
    details: (details else "").split(',').map(detail => detail.trim()),
  }
}

fn Parts.board(self) -> Board? {
  digits = try @label.strip_prefix("Board ")
  Board.of(try Int.of(try digits.to_u64()))
}

// Takes a line from `text_lines.plain`.
pub fn parse(line: Str, roster: Roster) -> Entry {
  parts = split(line)
  at = parse_time(parts.time) else fail Problem.bad_time
  if parts.title.is_empty() { fail Problem.not_an_entry }
  fixture = roster.find_fixture(parts.title) else fail Problem.no_such_fixture
  event: Event = match parts.label {
    "Played" => :ended(parse_played(parts.details) else fail Problem.bad_score)
    "Forfeited" =>
      :ended(parse_walkover(parts.details, fixture, roster) else fail Problem.bad_walkover)
    "Disputed" =>
      :ended(parse_dispute(parts.details, fixture, roster) else fail Problem.bad_dispute)
    else => {
      if parts.details is not ["under way"] { fail Problem.not_an_entry }
      :under_way(parts.board() else fail Problem.not_an_entry)
    }
  }

  Entry { at, fixture, event }
}

// Returns the board and the players that a line names, as far as those can be made out of a bad
// one.
pub fn names_in(line: Str, roster: Roster) -> (Board?, List<Player>) {
  parts = split(line)
  (parts.board(), parts.title.replace(" vs ", "&").split('&').filter_map(name => roster.find(name)))
}

pub fn Entry.board(self) -> Board? {
  if @event is :under_way(board) { board } else { none }
}

pub fn format(at: Moment, announcement: Str) -> Text { "{time_text(stamp(at))} {announcement}" }

// A rest runs from its line's time, so rounding down would shorten it.
fn stamp(at: Moment) -> Moment {
  claim result >= at and result - at < 1s

  at.round_up(1s)
}

fn time_text(at: Moment) -> Text { Timestamp.of(at).format_fixed(0) }

fn parse_time(word: Str) -> Moment? {
  at = try time.parse(word)
  if time_text(at) == word { at } else { none }
}

fn parse_score(word: Str) -> Score? {
  (home, away) = try requests.parse_score(word)
  Score { home, away }
}

fn parse_played(details: [Str]) -> Outcome? {
  [score] = details else return none
  :played(try parse_score(score))
}

fn parse_walkover(details: [Str], fixture: Fixture, roster: Roster) -> Outcome? {
  claim if result is some(outcome) { fairness.blames_the_losers(outcome, fixture) }

  [walkover, absence] = details else return none
  winner = try find_end(try walkover.strip_prefix("walkover to "), fixture, roster)
  absent = try roster.find_side(try absence.strip_suffix(" absent"))
  losers = if winner is :home { fixture.away } else { fixture.home }
  if absent.is_empty() or absent != losers.filter(player => absent.has(player)) { return none }
  :forfeited(winner, absent)
}

fn parse_dispute(details: [Str], fixture: Fixture, roster: Roster) -> Outcome? {
  [report, answer] = details else return none
  first = try parse_report(report, fixture, roster)
  if answer == "unconfirmed" { return :disputed(first, none) }
  second = try parse_report(answer, fixture, roster)
  if second.by == first.by or second.score == first.score { return none }
  :disputed(first, second)
}

// This works from the end, since a name may have the word "reported" in it.
fn parse_report(detail: Str, fixture: Fixture, roster: Roster) -> Report? {
  (words, score) = detail.cut_last(' ')
  by = try find_end(try words.strip_suffix(" reported"), fixture, roster)
  Report { by, score: try parse_score(try score) }
}

fn find_end(names: Str, fixture: Fixture, roster: Roster) -> End? {
  side = try roster.find_side(names)
  if side == fixture.home { :home } else if side == fixture.away { :away } else { none }
}

// Returns what the line would have said with its sides the other way round.
pub fn Entry.turned_round(self) -> Entry {
  event: Event = match @event {
    :ended(:played(score)) => :ended(:played(turned_score(score)))
    :ended(:forfeited(winner, absent)) => :ended(:forfeited(winner.other(), absent))
    :ended(:disputed(first, second)) =>
      :ended(:disputed(turned_report(first), second.map(report => turned_report(report))))
    :ended(:carried_over(_)) | :under_way(_) => @event
  }

  Entry { at: @at, fixture: @fixture.turned_round(), event }
}

fn turned_score(score: Score) -> Score { Score { home: score.away, away: score.home } }

fn turned_report(report: Report) -> Report {
  Report { by: report.by.other(), score: turned_score(report.score) }
}

// One match, from its call to its outcome.
import ./fixtures { Fixture, Kind, Player, Side }

pub type Board = Int where it >= 1

// A night lasts at most a day, since its end is given as a time of day.
pub type Rest = Duration where 0s <= it <= 24h, "has to be from 0s to 24h"
pub type Allowance = Duration where 0s < it <= 24h, "has to be more than 0s, and at most 24h"

pub data Rules {
  boards: Board,
  closes: Moment,
  rest: Rest,
  check_in: Allowance,
  confirm: Allowance,
  singles: Allowance,
  doubles: Allowance,
}

fn Rules.length(self, kind: Kind) -> Duration {
  match kind {
    :singles => @singles
    :doubles => @doubles
  }
}

// A match has to be able to finish even if its players check in at the last moment.
fn Rules.time_needed(self, kind: Kind) -> Duration { @check_in + @length(kind) }

pub fn Rules.has_time_for(self, kind: Kind, now: Moment) -> Bool {
  @closes - now >= @time_needed(kind)
}

// A side of a fixture, by the order in which they're listed.
pub type End = home | away

pub fn End.other(self) -> End {
  match self {
    :home => :away
    :away => :home
  }
}

pub type Points = Int where it >= 0
pub data Score { home: Points, away: Points }
pub data Report { by: End, score: Score }

pub table CarryReason | text: Str {
  no_time             | "no time left"
  held_up             | "its call was held up until there was no time left"
  both_absent         | "both sides were absent"
  closed_early        | "the night closed early"
  unfinished          | "no score by closing"
  not_played          | "not played yet"
}

pub type Outcome =
  | played(Score)
  | forfeited(winner: End, absent: List<Player>)
  | disputed(first: Report, second: Report?)
  | carried_over(CarryReason)

// Once the call has been shown, `at` is when that was. A match that the book puts back on its board
// was called in an earlier run, and `at` is when it got under way.
pub data Call { board: Board, at: Moment, is_from_book: Bool = false }

pub type Phase =
  | announcing  // The call hasn't been shown yet, so the time to check in isn't running.
  | checking_in(missing: List<Player>)
  | playing
  | reported(Report, since: Moment)

pub type Stage = waiting | on_board(Call, Phase) | ended(Outcome, at: Moment)

// A match that was withdrawn for a player who went away has already waited its turn.
pub data Match { fixture: Fixture, stage: Stage = :waiting, was_withdrawn: Bool = false }

pub fn Match.side(self, end: End) -> Side {
  match end {
    :home => @fixture.home
    :away => @fixture.away
  }
}

pub fn Match.board(self) -> Board? {
  if @stage is :on_board(call, _) { call.board } else { none }
}

pub fn Match.outcome(self) -> Outcome? {
  if @stage is :ended(outcome, _) { outcome } else { none }
}

// Returns the players who have been called, and haven't checked in.
pub fn Match.missing(self) -> List<Player> {
  if @stage is :on_board(_, :checking_in(missing)) { missing } else { [] }
}

// Says whether this match keeps its players from being called to another, because they're at its
// board or resting after it. A walkover needs no rest.
pub fn Match.holds_players(self, rules: Rules, now: Moment) -> Bool {
  match @stage {
    :on_board(_, _) => true
    :ended(_, _) => @rest_ends(rules) is some(rested) and now < rested
    :waiting => false
  }
}

pub fn Match.rest_ends(self, rules: Rules) -> Moment? {
  if @stage is :ended(:played(_) | :disputed(_, _), at) { at + rules.rest } else { none }
}

// Takes the stage from a line of the book, which is about `fixture`.
pub fn Match.restore(edit self, fixture: Fixture, stage: Stage) {
  require @stage is :waiting and @fixture == fixture

  @stage = stage
}

pub fn Match.call(edit self, call: Call) {
  require @stage is :waiting

  @stage = :on_board(call, :announcing)
}

// Starts the time to check in, or carries the match over if it was shown too late to fit.
pub fn Match.mark_shown(edit self, rules: Rules, now: Moment) {
  :on_board(call, :announcing) = @stage else return

  // An earlier time mustn't move the call into anyone's rest.
  at = max(call.at, now)
  @stage = if rules.has_time_for(@fixture.kind(), now) {
    :on_board(Call { ..call, at }, :checking_in(@fixture.players()))
  } else {
    :ended(:carried_over(:held_up), now)
  }
}

// Play begins when the last player has checked in. Checking in again changes nothing.
pub fn Match.check_in(edit self, player: Player) {
  :on_board(call, :checking_in(missing)) = @stage else return
  others = missing.filter(other => other != player)
  @stage = :on_board(call, if others.is_empty() { :playing } else { :checking_in(others) })
}

// Puts a match that's been called back to wait. Returns false if it's too late for that.
pub fn Match.withdraw(edit self) -> Bool {
  if @stage is not :on_board(_, :announcing | :checking_in(_)) { return false }
  @stage = :waiting
  @was_withdrawn = true
  true
}

// Returns false if the match isn't being played. A side may correct its report until the other side
// has made one, but that gives the other side no more time.
pub fn Match.report(edit self, report: Report, now: Moment) -> Bool {
  @stage = match @stage {
    :on_board(call, :playing) => :on_board(call, :reported(report, now))
    :on_board(call, :reported(first, since)) if first.by == report.by =>
      :on_board(call, :reported(report, since))
    :on_board(_, :reported(first, _)) if first.score == report.score =>
      :ended(:played(report.score), now)
    :on_board(_, :reported(first, _)) => :ended(:disputed(first, report), now)
    :waiting | :on_board(_, :announcing | :checking_in(_)) | :ended(_, _) => return false
  }

  true
}

// Returns the time at which the match ends if nothing more is heard of it.
pub fn Match.deadline(self, rules: Rules) -> Moment? {
  match @stage {
    // A match that fits exactly can still be called.
    :waiting | :on_board(_, :announcing) =>
      rules.closes - (rules.time_needed(@fixture.kind()) - 1us)
    :on_board(call, :checking_in(_)) => min(call.at + rules.check_in, rules.closes)
    :on_board(_, :playing) => rules.closes
    :on_board(_, :reported(_, since)) => min(since + rules.confirm, rules.closes)
    :ended(_, _) => none
  }
}

// Ends the match if its deadline has come, and returns true if so.
pub fn Match.expire(edit self, rules: Rules, now: Moment) -> Bool {
  deadline = @deadline(rules) else return false
  if now < deadline { return false }

  match @stage {
    :waiting => @stage = :ended(:carried_over(:no_time), now)
    :on_board(_, :announcing) => @stage = :ended(:carried_over(:held_up), now)
    // Closing has moved since the call, and came before its players' time was up.
    :on_board(call, :checking_in(_)) if rules.closes < call.at + rules.check_in =>
      @stage = :ended(:carried_over(:unfinished), now)
    :on_board(_, :checking_in(missing)) => @stage = :ended(missed_call(@fixture, missing), now)
    :on_board(_, :playing | :reported(_, _)) | :ended(_, _) => @close(now)
  }

  true
}

fn missed_call(fixture: Fixture, missing: [Player]) -> Outcome {
  if not missing.any(player => fixture.home.has(player)) { return :forfeited(:home, missing) }
  if not missing.any(player => fixture.away.has(player)) { return :forfeited(:away, missing) }
  :carried_over(:both_absent)
}

// Ends the match as it stands. Nobody forfeits, since they may still have had time to check in.
pub fn Match.close(edit self, now: Moment) {
  outcome: Outcome = match @stage {
    :waiting | :on_board(_, :announcing | :checking_in(_)) => :carried_over(:closed_early)
    :on_board(_, :playing) => :carried_over(:unfinished)
    :on_board(_, :reported(report, _)) => :disputed(report, none)
    :ended(_, _) => return
  }

  @stage = :ended(outcome, now)
}

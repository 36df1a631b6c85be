// The desk applies requests and the passing of time to the night, and words what comes of them.
import time
import ./fairness
import ./fixture_list { FixtureList }
import ./fixtures { Player, side_name }
import ./matches { Match, Rules }
import ./names { Roster }
import ./night { Night }
import ./requests { Refusal, Request }
import ./stopwatch { Arrival, Reading }
import ./summary

pub type Notice =
  | news(Text)     // one line for the hall
  | page(Text)     // whole lines, in answer to a question
  | refusal(Text)  // one line for whoever is typing

pub type Desk { pub readonly night: Night, roster: Roster }

pub fn Desk.new(rules: Rules, list: FixtureList) -> Desk {
  Desk { night: Night.new(rules, list.fixtures), roster: list.roster }
}

pub fn Desk.resume(rules: Rules, roster: Roster, games: [Match]) -> Desk {
  proved require fairness.can_begin(games, rules.boards)

  Desk { night: Night.resume(rules, games), roster }
}

pub fn Desk.welcome(self, at: Reading) -> List<Notice> {
  count = @night.games.size.with_noun("fixture", "fixtures")
  boards = @night.rules.boards.with_noun("board", "boards")
  left = time_left_text(at.closes - at.now)
  [:news("{count} on {boards}. The hall closes in {left}."), :news("Type {requests.usage}")]
}

// Says what a night has taken over from its book.
pub fn Desk.recap(self) -> List<Notice> {
  results = @night.games.count(game => game.outcome() is not none)
  lines = ["{results.with_noun("result", "results")} in the book"] + @board_lines()
  lines.map(line => Notice.news(line))
}

// Calls one match, and returns its position and its announcement.
pub fn Desk.call_next(edit self, at: Reading) -> (Size, Notice)? {
  claim before Night.call_next(state, now) { now == at.now and state.rules.closes == at.closes }

  @night.move_closing(at.closes)
  index = try @night.call_next(at.now)
  limit = duration_text(@night.rules.check_in)
  (index, :news("{headline(@night.games[index])}. Check in within {limit}."))
}

// There's only news if the match no longer fits, and is carried over.
pub fn Desk.mark_shown(edit self, index: Size, at: Reading) -> List<Notice> {
  claim before Night.mark_shown(state, marked, now) {
    marked == index and now == at.now and state.rules.closes == at.closes
  }

  @night.move_closing(at.closes)
  @night.mark_shown(index, at.now)
  if @night.games[index].stage is :ended(_, _) { [@news_of(index)] } else { [] }
}

pub fn Desk.pass_time(edit self, at: Reading) -> List<Notice> {
  @night.move_closing(at.closes)
  var notices = List<Notice>(), too_long = 0
  for index in @night.expire(at.now) {
    if @night.games[index].outcome() is some(:carried_over(:no_time)) {
      too_long += 1
    } else {
      notices.push(@news_of(index))
    }
  }

  // The summary names these, and here they would push the calls off the screen.
  if too_long > 0 {
    count = too_long.with_noun("fixture", "fixtures")
    notices.push(:news("Carried over: {count}, too long for the time left"))
  }

  notices
}

// Deadlines come first, so that a line that arrived after one is late.
pub fn Desk.hear(edit self, line: [u8], arrived: Arrival) -> List<Notice> {
  claim @night.rules == Rules { ..(old @night).rules, closes: arrived.earliest.closes }

  // No line saves a match whose time was up when it arrived, or forfeits one whose time wasn't.
  claim every i, before in (old @night).games {
    if fairness.is_overdue(before, @night.rules, arrived.earliest.now) {
      @night.games[i].stage is :ended(outcome, _)
        and outcome is not :played(_) | :disputed(_, some(_))
    } else {
      @night.games[i].stage is not :ended(:forfeited(_, _), _) or @night.games[i] == before
    }
  }

  var notices = @pass_time(arrived.earliest)
  {
    if requests.parse(line, @roster) is some(request) { notices += @answer(request, arrived) }
  } catch refusal {
    notices.push(:refusal(refusal.message))
  }

  notices
}

pub fn Desk.close(edit self, at: Reading) -> List<Notice> {
  claim @night.is_over()

  notices = @pass_time(at)
  @night.close(at.now)
  notices + @farewell()
}

pub fn Desk.farewell(self) -> List<Notice> {
  [:news("The night is over"), :page(summary.of_night(@night.games))]
}

fn Desk.answer(edit self, request: Request, arrived: Arrival) -> List<Notice> {
  match request {
    :here(player) => [@check_in(player)]
    // A match that's withdrawn may no longer fit.
    :away(player) => @step_away(player) + @pass_time(arrived.earliest)
    :score(player, own, other) => {
      // An earlier time would shorten a rest, or the other side's time to confirm.
      index = @night.report(player, own, other, arrived.earliest.now + arrived.doubt)
        else fail Refusal { message: "{player} has no match under way" }

      [@news_of(index)]
    }
    :status => [:page(@status())]
    :standings => [:page(summary.standings_tables(@night.games) + "\n")]
    :close => {
      @night.close(arrived.earliest.now)
      [:news("The desk is closing")]
    }
  }
}

fn Desk.check_in(edit self, player: Player) -> Notice {
  if @night.check_in(player) is some(index) { return @news_of(index) }
  :news("{player} is in the hall, and should check in again when called")
}

fn Desk.step_away(edit self, player: Player) -> List<Notice> {
  withdrawn = @night.step_away(player) catch _ {
    fail Refusal { message: "{player} has a match under way" }
  }

  notice = Notice.news("{player} is away, and won't be called until they type here")
  index = withdrawn else return [notice]
  [:news("Withdrawn: {@night.games[index].fixture.title()}, {player} is away"), notice]
}

fn Desk.news_of(self, index: Size) -> Notice { :news(progress(@night.games[index])) }

fn Desk.board_lines(self) -> List<Text> {
  on_boards = @night.games.filter(game => game.stage is :on_board(_, _))
  on_boards.sorted_by(game => game.board() else panic("it's on a board")).map(progress)
}

fn Desk.status(self) -> Text {
  var lines = @board_lines()
  if not @night.absent.is_empty() { lines.push("Absent: {in_order(@night.absent)}") }
  if not @night.stepped_away.is_empty() { lines.push("Away: {in_order(@night.stepped_away)}") }
  lines.push("Still to call: {@night.games.count(game => game.stage is :waiting)}")
  "\n{lines.join("\n")}\n\n"
}

fn in_order(players: Set<Player>) -> Text { players.keys().sorted().join(", ") }

fn headline(game: Match) -> Text {
  label: Text = match game.stage {
    :waiting => "Waiting"
    :on_board(call, _) => "Board {call.board}"
    :ended(outcome, _) => summary.section_of(outcome).title
  }

  "{label}: {game.fixture.title()}"
}

pub fn progress(game: Match) -> Text {
  detail: Text = match game.stage {
    :waiting => "not called yet"
    :on_board(_, :announcing) => "being called"
    :on_board(_, :checking_in(missing)) => "waiting for {side_name(missing)}"
    :on_board(_, :playing) => "under way"
    :on_board(_, :reported(report, _)) =>
      "{summary.report_text(game, report)}, waiting for the other side"
    :ended(outcome, _) => summary.describe(game, outcome)
  }

  "{headline(game)}, {detail}"
}

// Any whole seconds that are left over count as a minute.
pub fn time_left_text(left: Duration) -> Text { duration_text(1m * left.seconds().ceil_div(60)) }

// Writes 5m, and not 5m0s.
pub fn duration_text(duration: Duration) -> Text {
  time.format_duration(duration).replace("m0s", "m").replace("h0m", "h")
}

expect [3h, 90m, 10m, 90s, 30s].map(duration_text) == ["3h", "1h30m", "10m", "1m30s", "30s"]

import ./model { Club, Entry, Status }
import ./standings
import ./samples { call_matches, exactly, minute, reading, typed_at, usual_rules }

fn open_desk(list: Str, boards: Int = 1) -> Desk {
  var desk = Desk.new(usual_rules(boards), fixture_list.parse(list))
  _ = call_matches(edit desk, reading(0))
  desk
}

test "a match is announced at each step" {
  var desk = Desk.new(usual_rules(), fixture_list.parse("A vs B"))
  expect call_matches(edit desk, reading(0)) == [:news("Board 1: A vs B. Check in within 5m.")]
  expect desk.hear("here b", typed_at(1)) == [:news("Board 1: A vs B, waiting for A")]
  expect desk.hear("score b 25-4", typed_at(1)) == [:refusal("B has no match under way")]
  expect desk.hear("here a", typed_at(2)) == [:news("Board 1: A vs B, under way")]
  expect desk.hear("score b 25-4", typed_at(20))
    == [:news("Board 1: A vs B, B reported 4-25, waiting for the other side")]
  expect desk.hear("score a 4-25", typed_at(21)) == [:news("Played: A vs B, 4-25")]
  expect desk.hear("score a 25-4", typed_at(21)) == [:refusal("A has no match under way")]
}

test "a check-in at the deadline is too late" {
  var desk = open_desk("A vs B")
  _ = desk.hear("here A", typed_at(1))
  expect desk.hear("here B", typed_at(5)) == [
    :news("Forfeited: A vs B, walkover to A, B absent"),
    :news("B is in the hall, and should check in again when called"),
  ]
}

test "partners can't confirm each other's score" {
  var desk = open_desk("A & B vs C & D")
  for line in ["here A", "here B", "here C", "here D", "score A 25-9", "score B 25-9"] {
    _ = desk.hear(line, typed_at(1))
  }

  expect desk.pass_time(reading(4))
    == [:news("Disputed: A & B vs C & D, A & B reported 25-9, unconfirmed")]
}

test "fixtures that no longer fit are announced together" {
  var desk = Desk.new(usual_rules(), fixture_list.parse("round robin: A, B, C\nA & B vs C & D"))
  expect desk.pass_time(reading(140))
    == [:news("Carried over: 1 fixture, too long for the time left")]
  expect desk.pass_time(reading(150))
    == [:news("Carried over: 3 fixtures, too long for the time left")]
}

test "status lists the boards, the absent and what's left" {
  var desk = open_desk("A vs B\nC vs D\nE vs F\nG vs H", boards: 2)
  for line in ["here A", "here C", "here D"] { _ = desk.hear(line, typed_at(1)) }
  _ = desk.pass_time(reading(5))
  _ = call_matches(edit desk, reading(5))
  expected = """

    Board 1: E vs F, waiting for E & F
    Board 2: C vs D, under way
    Absent: B
    Still to call: 1


    """
  expect desk.hear("status", typed_at(6)) == [:page(expected)]
}

fn away_notice(name: Str) -> Notice {
  :news("{name} is away, and won't be called until they type here")
}

test "a player who's away isn't called, even to a spare board, until they're back" {
  var desk = Desk.new(usual_rules(boards: 2), fixture_list.parse("A vs B\nC & D vs A & E"))
  for _ in 0..2 {
    expect desk.hear("away a", typed_at(0)) == [away_notice("A")]
  }

  expect call_matches(edit desk, reading(0)).is_empty()
  expect desk.hear("here a", typed_at(1))
    == [:news("A is in the hall, and should check in again when called")]
  expect call_matches(edit desk, reading(1)) == [:news("Board 1: A vs B. Check in within 5m.")]
}

test "going away withdraws a call, and frees its board and its other players" {
  var desk = open_desk("A & B vs C & D\nA & B vs C & E")
  _ = desk.hear("here {each("A", "D")}", typed_at(1))
  expect desk.hear("away D", typed_at(2))
    == [:news("Withdrawn: A & B vs C & D, D is away"), away_notice("D")]
  expect call_matches(edit desk, reading(2))
    == [:news("Board 1: A & B vs C & E. Check in within 5m.")]
}

test "a match that's withdrawn when it no longer fits is carried over at once" {
  var desk = Desk.new(usual_rules(), fixture_list.parse("A vs B"))
  _ = call_matches(edit desk, reading(145))
  expect desk.hear("away B", typed_at(146)) == [
    :news("Withdrawn: A vs B, B is away"),
    away_notice("B"),
    :news("Carried over: 1 fixture, too long for the time left"),
  ]
}

test "going away at the deadline is too late to stop a walkover" {
  var desk = open_desk("A vs B")
  _ = desk.hear("here A", typed_at(1))
  expect desk.hear("away B", typed_at(5))
    == [:news("Forfeited: A vs B, walkover to A, B absent"), away_notice("B")]
}

test "a player can't go away from a match that's under way" {
  var desk = open_desk("A vs B")
  for line in ["here A", "here B", each("", "score A 25-12", "score B 12-25")] {
    _ = desk.hear(line, typed_at(1))
  }

  before = copy desk.night
  expect desk.hear("away B", typed_at(2)) == [:refusal("B has a match under way")]
  expect desk.night == before
}

test "status lists those who are away after the absent, and nobody as both" {
  var desk = open_desk("A & B vs C & D\nA vs E\nB vs C\nD vs E")
  _ = desk.hear("here A", typed_at(1))
  _ = desk.pass_time(reading(5))
  for line in ["away E", "away B"] { _ = desk.hear(line, typed_at(5)) }
  expect desk.hear("status", typed_at(5))
    == [:page("\nAbsent: C, D\nAway: B, E\nStill to call: 3\n\n")]
}

// The desk and the model, side by side.
type Trial { desk: Desk, club: Club }

type Name = a | b | c | d | e | f
type SmallScore = Int where 0 <= it <= 2
type Minutes = Int where 1 <= it <= 12

type Step =
  | here(Name)
  | away(Name)
  | all_here(but: Name?)
  | score(Name, SmallScore, SmallScore)
  | agree(Name, SmallScore, SmallScore)
  | wait(Minutes)

const mixed_list = """
  round robin: a, b, c, d, e
  round robin: a & b, c & d, e & f
  f vs a
  """

fn Trial.new(boards: Int, rest: Int, closes: Int) -> Trial {
  list = fixture_list.parse(mixed_list)
  entries = list.fixtures.map(fixture => Entry { sides: [fixture.home, fixture.away] })
  rules = Rules { ..usual_rules(boards), rest: 1m * rest, closes: minute(closes) }
  var trial = Trial { desk: Desk.new(rules, list), club: Club { entries, boards, rest, closes } }
  trial.call_and_compare()
  trial
}

fn Trial.reading_at(self, now: Moment) -> Reading { Reading { now, closes: minute(@club.closes) } }

fn Trial.type_now(edit self, line: Str) {
  _ = @desk.hear(line, exactly(@reading_at(minute(@club.now))))
}

fn Trial.here(edit self, name: Text) {
  @type_now("here {name}")
  @club.here(name)
  @call_and_compare()
}

fn Trial.away(edit self, name: Text) {
  @type_now("away {name}")
  @club.away(name)
  @call_and_compare()
}

fn Trial.score(edit self, name: Text, own: Int, other: Int) {
  @type_now("score {name} {own}-{other}")
  @club.score(name, own, other)
  @call_and_compare()
}

// The desk only wakes for its own alarms, so one that's missing or late shows as a difference.
fn Trial.wait_a_minute(edit self) {
  var now = minute(@club.now)
  @club.next_minute()
  while not @desk.night.is_over() and @desk.night.next_alarm(now) <= minute(@club.now) {
    expect @desk.night.next_alarm(now) > now
    now = @desk.night.next_alarm(now)
    _ = @desk.pass_time(@reading_at(now))
    _ = call_matches(edit @desk, @reading_at(now))
  }

  @club.fill_boards()
  @compare()
}

fn Trial.call_and_compare(edit self) {
  _ = call_matches(edit @desk, @reading_at(minute(@club.now)))
  @club.fill_boards()
  @compare()
}

fn status_of(game: Match) -> Status {
  match game.stage {
    :waiting => :waiting
    :on_board(_, :announcing) => panic("every call has been shown")
    :on_board(_, :checking_in(_)) => :called
    :on_board(_, :playing | :reported(_, _)) => :playing
    :ended(:played(_), _) => :played
    :ended(:forfeited(_, _), _) => :forfeited
    :ended(:disputed(_, _), _) => :disputed
    :ended(:carried_over(_), _) => :carried_over
  }
}

fn Trial.compare(self) {
  expect @desk.night.games.map(status_of) == @club.entries.map(entry => entry.status)
  for index, entry in @club.entries {
    if entry.is_on_board() { expect @desk.night.games[index].board() == entry.board }
  }

  for name, person in @club.people {
    expect @desk.night.absent.has(name) == person.absent
    expect @desk.night.stepped_away.has(name) == person.away
  }
}

fn Trial.take_step(edit self, step: Step) {
  match step {
    :here(name) => @here(name.name)
    :away(name) => @away(name.name)
    :all_here(but) => for name in Name.all {
      if name != but { @here(name.name) }
    }
    :score(name, own, other) => @score(name.name, own, other)
    :agree(name, home, away) => {
      entry = @club.entries.first_where(
        each => each.is_on_board() and each.sides.any(side => side.has(name.name))
      ) else return
      sides = copy entry.sides
      @score(sides[0][0], home, away)
      @score(sides[1][0], away, home)
    }
    :wait(minutes) => for _ in 0..minutes { @wait_a_minute() }
  }
}

type Boards = Int where 1 <= it <= 3
type RestMinutes = Int where 0 <= it <= 7
type NightMinutes = Int where 45 <= it <= 150

// The steps repeat until the hall closes, so that even a few of them make a whole night.
test "a whole night matches the model" (
  steps: List<Step>,
  boards: Boards,
  rest: RestMinutes,
  closes: NightMinutes,
) {
  var trial = Trial.new(boards, rest, closes)
  while trial.club.now < closes {
    for step in steps { trial.take_step(step) }
    trial.take_step(:wait(4))
  }

  expect trial.desk.night.is_over()
  for standing in standings.rank(trial.desk.night.games, :singles) {
    expect standing.row.points() == (trial.club.people.get(standing.row.side[0])?.points else 0)
  }
}

test "a player who keeps stepping away until closing is treated as the model has it" {
  var trial = Trial.new(boards: 1, rest: 0, closes: 64)
  while trial.club.now < 64 {
    for step in [Step.away(:d), :here(:d), :wait(4)] { trial.take_step(step) }
  }

  expect trial.desk.night.is_over()
}

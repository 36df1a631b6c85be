import ./samples { minute, usual_rules }

fn open_desk(list: Str, boards: Int = 1) -> Desk {
  var desk = Desk.new(usual_rules(boards), fixtures.parse(list))
  _ = desk.call_matches(minute(0))
  desk
}

test "a match is announced at each step" {
  var desk = Desk.new(usual_rules(), fixtures.parse("A vs B"))
  expect desk.call_matches(minute(0)) == [:news("Board 1: A vs B. Check in within 5m.")]
  expect desk.hear("here b", minute(1)) == [:news("Board 1: A vs B, waiting for A")]
  expect desk.hear("score b 25-4", minute(1)) == [:refusal("B has no match under way")]
  expect desk.hear("here a", minute(2)) == [:news("Board 1: A vs B, under way")]
  expect desk.hear("score b 25-4", minute(20))
    == [:news("Board 1: A vs B, B reported 4-25, waiting for the other side")]
  expect desk.hear("score a 4-25", minute(21)) == [:news("Played: A vs B, 4-25")]
  expect desk.hear("score a 25-4", minute(21)) == [:refusal("A has no match under way")]
}

test "a check-in at the deadline is too late" {
  var desk = open_desk("A vs B")
  _ = desk.hear("here A", minute(1))
  expect desk.hear("here B", minute(5)) == [
    :news("Forfeited: A vs B, walkover to A, B absent"),
    :news("B is in the hall, and should check in again when called"),
  ]
}

test "partners can't confirm each other's score" {
  var desk = open_desk("A & B vs C & D")
  for line in ["here A", "here B", "here C", "here D", "score A 25-9", "score B 25-9"] {
    _ = desk.hear(line, minute(1))
  }

  expect desk.pass_time(minute(4))
    == [:news("Disputed: A & B vs C & D, A & B reported 25-9, unconfirmed")]
}

test "fixtures that no longer fit are announced together" {
  var desk = Desk.new(usual_rules(), fixtures.parse("round robin: A, B, C\nA & B vs C & D"))
  expect desk.pass_time(minute(140))
    == [:news("Carried over: 1 fixture, too long for the time left")]
  expect desk.pass_time(minute(150))
    == [:news("Carried over: 3 fixtures, too long for the time left")]
}

test "status lists the boards, the absent and what's left" {
  var desk = open_desk("A vs B\nC vs D\nE vs F\nG vs H", boards: 2)
  for line in ["here A", "here C", "here D"] { _ = desk.hear(line, minute(1)) }
  _ = desk.pass_time(minute(5))
  _ = desk.call_matches(minute(5))
  expected = """

    Board 1: E vs F, waiting for E & F
    Board 2: C vs D, under way
    Absent: B
    Still to call: 1


    """
  expect desk.hear("status", minute(6)) == [:page(expected)]
}

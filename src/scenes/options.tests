// The options, and the closing times that a night may have.
import tasks
import server/scenarios { CommandResult, run_command, start_command }
import ../main { refusal, time_until, usual, with_fixtures }

type Hour = Int where 0 <= it <= 23
type HoursEast = Int where -12 <= it <= 14

// Plays a night that waits out every kind of time, and returns the lines that end those waits. A's
// second match is never finished, so A's others wait until they no longer fit.
fn timeline_with(options: Str) -> Text {
  var output = ""
  with_fixtures("A vs B\nC vs D\nA vs E\nA vs F\nA vs G\nA & H vs I & J", () => {
    caller = start_command("{usual} {options}")
    caller.type_text("here A\nhere B\nhere C\n")
    _ = tasks.sleep(10m)
    caller.type_text("score A 25-9\n")
    _ = tasks.sleep(690s)
    caller.type_text("here A\nhere E\n")
    expect caller.wait_for_exit(3h) == 0
    output = caller.stdout()
  })

  marks = ["Forfeited:", "Disputed:", "A vs E. Check in", "too long"]
  output.lines().filter(line => marks.any(mark => line.contains(mark))).join("\n")
}

// Starts and ends a night, with the clock in UTC moved to that time of day.
fn start_at(time_of_day: Duration, arguments: Str) -> CommandResult {
  scenarios.move_clock(time_until(time_of_day))
  run_command(arguments)
}

test "a night needs its boards and its closing time, and a report needs its book" with scenarios {
  (options, missing) = each<(Text, Text)>(
    ("--closes 22:00", "--boards"),
    ("--book book --boards 2", "--closes"),
    ("--report", "--book"),
  )

  with_fixtures("A vs B", () => {
    expect run_command("night {options}") == refusal("{missing} is needed (see --help)")
  })
}

test "a night doesn't begin with an option that's out of range" with scenarios {
  with_fixtures("A vs B", () => {
    for options in [
      "--boards 0 --closes 22:00",
      "--boards 1 --closes 10pm",
      "--boards 1 --closes 22:00 --check-in 0s",
      "--boards 1 --closes 22:00 --rest 25h",
    ] {
      result = run_command("night {options}")
      expect result.exit_code == 2 and result.stdout == ""
    }
  })
}

// Each option has a time of its own, which shows in a different line.
test "each option sets its own time" with scenarios {
  times = "--rest 7m --check-in 2m --confirm 3m --singles 11m --doubles 23m"
  expect timeline_with(times) == """
    19:02:00 Forfeited: C vs D, walkover to C, D absent
    19:13:00 Disputed: A vs B, A reported 25-9, unconfirmed
    19:20:00 Board 1: A vs E. Check in within 2m.
    21:35:00 Carried over: 1 fixture, too long for the time left
    21:47:00 Carried over: 2 fixtures, too long for the time left
    """
}

test "an option that's left out has its default, whatever the others are" with scenarios {
  (option, changes) = each<(Text, List<(Text, Text)>)>(
    ("", []),
    ("--rest 6m", [("19:20", "19:21")]),
    ("--confirm 6m", [("19:20", "19:21"), ("19:15", "19:16")]),
    ("--singles 31m", [("21:25", "21:24")]),
    ("--doubles 41m", [("21:15", "21:14")]),
  )

  var expected = """
    19:05:00 Forfeited: C vs D, walkover to C, D absent
    19:15:00 Disputed: A vs B, A reported 25-9, unconfirmed
    19:20:00 Board 1: A vs E. Check in within 5m.
    21:15:00 Carried over: 1 fixture, too long for the time left
    21:25:00 Carried over: 2 fixtures, too long for the time left
    """
  for (usual_time, changed_time) in changes {
    expected = expected.replace(usual_time, changed_time)
  }

  expect timeline_with(option) == expected
}

test "a night doesn't begin if it would close tomorrow, over 12 hours away" with scenarios {
  (start, closes, left) = each<(Duration, Text, Text)>(
    (19h, "10:00", "15h"),
    (21h + 59m, "10:00", "12h1m"),
    (22h + 5m, "22:00", "23h55m"),
  )

  with_fixtures("A vs B", () => {
    expect start_at(start, "night --boards 1 --closes {closes}") == refusal(
      "the hall would close tomorrow, in {left}: --closes takes a 24-hour time, such as 22:00"
    )
  })
}

test "a night may close later today, or within 12 hours" with scenarios {
  (start, closes, left) = each<(Duration, Text, Text)>(
    (22h, "10:00", "12h"),
    (9h, "10:00", "1h"),
    (8h, "22:00", "14h"),
    (19h, "01:00", "6h"),
  )

  with_fixtures("A vs B", () => {
    result = start_at(start, "night --boards 1 --closes {closes}")
    expect result.exit_code == 0 and result.stdout.contains("The hall closes in {left}.")
  })
}

test "in any zone, a night is refused just if it closes tomorrow and over 12 hours away" (
  start: Hour,
  east: HoursEast,
) with scenarios {
  with_fixtures("A vs B", () => {
    for closes in 0..24 {
      in_utc = (start - east).floor_mod(24)
      result =
        start_at(1h * in_utc, "TZ=HALL{-east} night --boards 1 --closes {closes.zero_pad(2)}:00")
      is_refused = closes <= start and 24 - start + closes > 12
      expect result.exit_code == if is_refused { 2 } else { 0 }
      expect result.stdout.is_empty() == is_refused
    }
  })
}

test "a bad list is reported ahead of a closing time that's too far away" with scenarios {
  with_fixtures("A vs A", () => {
    expect run_command("night --boards 1 --closes 10:00")
      == refusal("night, line 1: a player can only be in a fixture once")
  })
}

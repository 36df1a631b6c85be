// A night's running, and the ways that it ends.
import tasks
import unix
import server/scenarios { run_command, start_command }
import ../main { summary_in, usual, with_fixtures }

test "a night runs by itself between the lines that are typed" with scenarios {
  with_fixtures("round robin: A, B, C", () => {
    caller = start_command(usual)
    _ = tasks.sleep(1m)
    caller.type_text("here A\nhere B\n")
    _ = tasks.sleep(20m)
    caller.type_text("score A 25-9\nscore B 9-25\n")
    _ = tasks.sleep(6m)
    caller.type_text("here A\nhere Z\n")
    expect caller.wait_for_exit(1h) == 0
    expect caller.stderr() == "? Z has no fixtures tonight\n"
    expect caller.stdout().lines().first_items(14).join("\n") == """
      19:00:00 3 fixtures on 2 boards. The hall closes in 3h.
      19:00:00 Type here NAME, away NAME, score NAME 25-12 (your own points first), status, standings or close
      19:00:00 Board 1: A vs B. Check in within 5m.
      19:01:00 Board 1: A vs B, waiting for B
      19:01:00 Board 1: A vs B, under way
      19:21:00 Board 1: A vs B, A reported 25-9, waiting for the other side
      19:21:00 Played: A vs B, 25-9
      19:26:00 Board 1: A vs C. Check in within 5m.
      19:27:00 Board 1: A vs C, waiting for C
      19:31:00 Forfeited: A vs C, walkover to A, C absent
      19:31:00 Board 1: B vs C. Check in within 5m.
      19:36:00 Carried over: B vs C, both sides were absent
      19:36:00 The night is over

      """
  })
}

test "the hall closes on matches that are still being played" with scenarios {
  with_fixtures("A vs B\nC vs D\nE vs F", () => {
    caller = start_command(usual)
    caller.type_text("here A\nhere B\nhere C\nhere D\n")
    _ = tasks.sleep(179m)
    caller.type_text("score C 25-0\n")
    expect caller.wait_for_exit(2m) == 0
    expect caller.stdout().contains("21:25:00 Carried over: 1 fixture, too long for the time left")
    expect caller.stdout().contains("22:00:00 Carried over: A vs B, no score by closing")
    expect caller.stdout().contains("22:00:00 Disputed: C vs D, C reported 25-0, unconfirmed")
  })
}

test "players at several boards can type at the same time" with scenarios {
  with_fixtures("A vs B\nC vs D\nA & C vs B & D", () => {
    caller = start_command("{usual} --check-in 5s --rest 1s")
    players: List<(Text, Text)> = [("A", "25-1"), ("B", "1-25"), ("C", "2-25"), ("D", "25-2")]
    _ = simulate(only: [], () => tasks.map(players, ((name, score)) => {
      caller.type_text("here {name}\n")
      _ = tasks.sleep(2s)
      caller.type_text("score {name} {score}\n")
    }))

    expect caller.wait_for_exit(1h) == 0
    expect caller.stdout().contains("\nPlayed\nA vs B  25-1\nC vs D  2-25\n")
    expect caller.stdout().count("Board 1: A & C vs B & D. Check in") == 1
  })
}

test "a refusal doesn't repeat control characters to the terminal" with scenarios {
  with_fixtures("A vs B", () => {
    result = run_command(usual, input: "here \u{1b}[2J\n")
    expect result.stderr == "? \u{fffd}[2J has no fixtures tonight\n"
  })
}

test "close, or the end of the input, ends the night" with scenarios {
  with_fixtures("round robin: A, B, C", () => {
    ending = each("", "close\nhere A\n")
    result = run_command(usual, input: "here A\nhere B\nscore A 5-9\nscore B 9-5\n{ending}")
    expect result.exit_code == 0 and result.stderr == ""
    expect result.stdout.ends_with("1 played, 0 forfeited, 0 disputed, 2 carried over\n")
  })
}

test "a signal closes the night, with its summary" with scenarios {
  (signal, exit_code) = each<(unix.SignalKind, Int)>((:int, 130), (:term, 143), (:hup, 129))
  with_fixtures("round robin: A, B, C", () => {
    caller = start_command(usual)
    caller.type_text("here A\nhere B\nscore A 5-9\nscore B 9-5\n")
    _ = tasks.sleep(6m)
    caller.type_text("here A\n")
    caller.signal(signal)
    expect caller.wait_for_exit(1s) == exit_code
    expect caller.stdout().ends_with("1 played, 0 forfeited, 0 disputed, 2 carried over\n")
  })
}

test "the caller stops if nobody can see its calls" with scenarios {
  with_fixtures("A vs B", () => {
    caller = start_command(usual)
    caller.close_output()
    caller.type_text("here A\n")
    expect caller.wait_for_exit(1s) == 3
    expect caller.stderr().starts_with("carrom: output was lost")
  })
}

// Ctrl-C does this to `carrom … | tee log`.
test "the summary survives a signal that also ends the output's reader" with scenarios {
  with_fixtures("A vs B\nA vs C", () => {
    caller = start_command(usual)
    caller.type_text("here A\nhere B\nscore A 5-9\nscore B 9-5\n")
    _ = tasks.sleep(1m)
    caller.close_output()
    caller.signal(:int)
    expect caller.wait_for_exit(1s) == 130
    expect caller.stderr().contains("\nPlayed\nA vs B  5-9\n")
  })
}

test "wherever the output is lost, the summary counts every line that was typed" with scenarios {
  lines: List<Text> = ["here A\n", "here B\n", "score A 5-9\n", "score B 9-5\n"]
  answered = each(0..5)
  ending = each("", "close\n")
  with_fixtures("A vs B\nA vs C", () => {
    expected = summary_in(run_command(usual, input: lines.join("")).stdout)
    caller = start_command(usual)
    caller.type_text(lines[..answered].join(""))
    _ = tasks.sleep(1s)
    caller.close_output()
    caller.type_text(lines[answered..].join("") + ending)
    caller.close_input()
    expect caller.wait_for_exit(1s) == 3
    expect expected.contains("A vs B  5-9") and summary_in(caller.stderr()) == expected
  })
}

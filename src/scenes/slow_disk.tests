// Lines that are typed while a write to the book is stalled.
import tasks
import server/scenarios { HostProcess, start_command }
import ../main {
  Ending, all_four_here, book_lines, end_night, time_until, two_matches, with_book, with_fixtures,
  without_times,
}

// This confirms Asha's score, and so starts a write.
const bens_score = "score Ben 12-25"

type StallMillis = Int where 100 <= it <= 4000
type Percent = Int where 1 <= it <= 99

// Types `cause`, whose write to the book then takes `stall`, and does `act` that far into it. The
// disk holds up the whole program meanwhile, and for up to a second more.
fn stall_write(caller: HostProcess, cause: Str, stall: Duration, into_stall: Duration, act: fn()) {
  scenarios.set_disk_fault(:stalled("book"))
  caller.type_text("{cause}\n")
  _ = tasks.sleep(into_stall)
  act()
  _ = tasks.sleep(stall - into_stall)
  scenarios.set_disk_fault(:ok)
}

type Deadline = check_in | going_away | confirmation | closing

// In each of these nights, Dev's line is due at 19:01:00.
fn lead_up_to(deadline: Deadline) -> HostProcess {
  closes = if deadline is :closing { "19:01" } else { "22:00" }
  scenarios.move_clock(500ms)
  caller = start_command(
    "night --book book --boards 2 --closes {closes} --singles 1s --confirm 59s "
      + if deadline is :closing { "--check-in 1s" } else { "--check-in 59s" }
  )
  caller.type_text("here Asha\nhere Ben\nhere Chitra\n")
  if deadline is :confirmation | :closing { caller.type_text("here Dev\n") }
  if deadline is :closing { _ = tasks.sleep(10s) }
  if deadline is :confirmation | :closing { caller.type_text("score Chitra 25-3\n") }
  _ = tasks.sleep(10s)
  caller.type_text("score Asha 25-12\n")
  caller
}

test "a slow disk costs nobody their check-in" with scenarios {
  with_fixtures("A vs B\nC vs D", () => {
    caller = start_command("{with_book} --check-in 5s")
    _ = tasks.sleep(1s)
    scenarios.set_disk_fault(:slow(10s))
    caller.type_text("here A\nhere B\nhere C\n")
    _ = tasks.sleep(2s)
    caller.type_text("here D\n")
    _ = tasks.sleep(1m)
    expect caller.stdout().contains("Board 2: C vs D, under way")
  })
}

test "a line that comes in time during a stalled write counts" with scenarios {
  stall = each(700ms, 1500ms, 3s)
  walkover = "Forfeited: Chitra vs Dev, walkover to Chitra, Dev absent"
  (line, news) = each<(Text, Text)>(
    ("here Dev", "Board 2: Chitra vs Dev, under way"),
    ("away Dev", "Withdrawn: Chitra vs Dev, Dev is away"),
    ("", walkover),
  )

  with_fixtures(two_matches, () => {
    caller = start_command("{with_book} --check-in 3s")
    caller.type_text("here Asha\nhere Chitra\n")
    _ = tasks.sleep(2500ms)
    stall_write(caller, "here Ben", stall, 100ms, () => caller.type_text("{line}\n"))
    _ = tasks.sleep(5s)
    output = caller.stdout()
    expect output.contains(news) and output.contains("Forfeited") == (line == "")
    expect without_times(book_lines()[1..]) == if line == "away Dev" { [] } else { [news] }
  })
}

test "however long a write stalls, a line that comes before any kind of deadline counts" (
  deadline: Deadline,
  stall: StallMillis,
  part: Percent,
  spare: StallMillis,
) with scenarios {
  (line, news): (Text, Text) = match deadline {
    :check_in => ("here Dev", "Chitra vs Dev, under way")
    :going_away => ("away Dev", "Withdrawn: Chitra vs Dev")
    :confirmation | :closing => ("score Dev 3-25", "Played: Chitra vs Dev, 25-3")
  }

  with_fixtures(two_matches, () => {
    caller = lead_up_to(deadline)
    into_stall = 1ms * stall * part / 100
    _ = tasks.sleep(time_until(19h + 1m) - 1ms * spare - into_stall)
    stall_write(caller, bens_score, 1ms * stall, into_stall, () => caller.type_text("{line}\n"))
    _ = tasks.sleep(10s)
    expect caller.stdout().contains(news)
  })
}

test "a line that comes after both a stalled write and its deadline is still late" with scenarios {
  with_fixtures(two_matches, () => {
    caller = lead_up_to(:check_in)
    _ = tasks.sleep(time_until(19h + each(58500ms, 59300ms)))
    stall_write(caller, bens_score, 900ms, 450ms, () => caller.type_text("status\n"))
    expect scenarios.becomes_true(2s, () => caller.stdout().contains("Still to call"))
    _ = tasks.sleep(max(time_until(19h + 60100ms), 10ms))
    caller.type_text("here Dev\n")
    _ = tasks.sleep(1s)
    expect caller.stdout().contains("Forfeited: Chitra vs Dev, walkover to Chitra, Dev absent")
  })
}

test "a score that comes during a stalled write shortens no time to confirm, and no rest" (
  stall: StallMillis,
  part: Percent,
  is_confirmation: Bool,
) with scenarios {
  with_fixtures("{two_matches}Chitra vs Dev", () => {
    caller = start_command("{with_book} --confirm 10s --rest 10s")
    caller.type_text("{all_four_here}score Asha 25-12\n")
    if is_confirmation { caller.type_text("score Dev 3-25\n") }
    _ = tasks.sleep(1s)
    into_stall = 1ms * stall * part / 100
    ends = Clock.now() + into_stall + 10s
    stall_write(
      caller,
      bens_score,
      1ms * stall,
      into_stall,
      () => caller.type_text("score Chitra 25-3\n"),
    )
    _ = tasks.sleep(ends - Clock.now() - 50ms)
    expect caller.stdout().count("Chitra vs Dev. Check in") == 1
    expect not caller.stdout().contains("Disputed")
  })
}

test "nobody forfeits if the night is closed in time, during a stalled write" with scenarios {
  with_fixtures(two_matches, () => {
    caller = lead_up_to(:check_in)
    _ = tasks.sleep(time_until(19h + 59500ms))
    ending = each(Ending.typed, :end_of_input, :signal)
    stall_write(caller, bens_score, 900ms, 100ms, () => end_night(caller, ending))
    expect caller.wait_for_exit(2s) is not none
    expect caller.stdout().ends_with("1 played, 0 forfeited, 0 disputed, 1 carried over\n")
  })
}

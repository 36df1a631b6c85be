// A book that's changed during a night, and the lines that it loses.
import tasks
import server/scenarios { HostProcess, run_command, start_command }
import ../main {
  Ending, book_lines, dated, end_night, lines_of, two_matches, with_book, with_fixtures,
  without_times,
}
import ../samples { without_time }

const earlier_result = "2026-12-10T19:24:20Z Played: Asha vs Ben, 25-12"

// Returns the lines of the book that standard error lists.
fn listed_lines(caller: HostProcess) -> List<Text> {
  lines_of(caller.stderr().cut_text("these lines:\n").1 else "")
}

// What an editor does to one line of the book.
table Fate      | is_lost: Bool {
  kept          | false
  doubled       | false
  spaced_out    | false
  annotated     | false
  dropped       | true
  commented_out | true
  cut_short     | true
  capitalized   | true
}

fn Fate.applied_to(self, line: Str) -> Text {
  match self {
    :kept => "{line}\n"
    :doubled => "{line}\r{line}\r"
    :spaced_out => "\n\t{line.replace(" ", "  ").replace(",", " ,")} \r\n"
    :annotated => "{line}#2nd try\n"
    :dropped => ""
    :commented_out => "# {line}\n"
    :cut_short => "{line[..line.size - 1]}\n"
    :capitalized => "{line.replace("Asha", "ASHA")}\n"
  }
}

test "the lines of a book that's emptied or removed are listed, and it's left so" with scenarios {
  left = each<Text?>("", none)
  with_fixtures(two_matches, () => {
    caller = start_command("{with_book} --check-in 30m")
    caller.type_text("here Asha\nhere Ben\n")
    _ = tasks.sleep(20m)
    caller.type_text("score Asha 25-12\nscore Ben 12-25\n")
    _ = tasks.sleep(1m)
    if left is some(text) {
      scenarios.write_file("book", text)
    } else {
      scenarios.remove_file("book")
    }

    caller.type_text("close\n")
    expect caller.wait_for_exit(1s) == 4 and scenarios.read_file("book") == left
    expect caller.stdout()
      .ends_with("2 fixtures: 1 played, 0 forfeited, 0 disputed, 1 carried over\n")
    expect listed_lines(caller) == dated([
      "19:00:01Z Board 1: Asha vs Ben, under way",
      "19:20:01Z Played: Asha vs Ben, 25-12",
    ])
  })
}

test "lost lines are listed before those that couldn't be written" with scenarios {
  with_fixtures(two_matches, () => {
    caller = start_command("{with_book} --check-in 30m")
    caller.type_text("here Asha\nhere Ben\n")
    _ = tasks.sleep(20m)
    stale = scenarios.read_file("book") else panic("there's no book")
    caller.type_text("score Asha 25-12\nscore Ben 12-25\n")
    _ = tasks.sleep(1m)
    scenarios.write_file("book", stale)
    caller.type_text("here Chitra\nhere Dev\n")
    expect caller.wait_for_exit(1s) == 4
    expect listed_lines(caller) == dated([
      "19:20:01Z Played: Asha vs Ben, 25-12",
      "19:21:01Z Board 2: Chitra vs Dev, under way",
    ])

    scenarios.write_file("book", stale + caller.stderr().lines()[1..].join("\n"))
    expect run_command("night --book book --report").stdout
      .ends_with("2 fixtures: 1 played, 0 forfeited, 0 disputed, 1 carried over\n")
  })
}

test "an earlier night's line that's lost is listed, even after Ctrl-C" with scenarios {
  with_fixtures(two_matches, () => {
    scenarios.write_file("book", "{earlier_result}\n")
    caller = start_command(with_book)
    _ = tasks.sleep(1m)
    scenarios.write_file("book", "")
    caller.signal(:int)
    expect caller.wait_for_exit(1s) == 4 and listed_lines(caller) == [earlier_result]
  })
}

test "a copy of the book that loses nothing is kept, with no warning" with scenarios {
  with_fixtures(two_matches, () => {
    scenarios.write_file("book", "{earlier_result}\n")
    caller = start_command(with_book)
    _ = tasks.sleep(1m)
    edited = "# checked by Esi\r\n{earlier_result}\r\n"
    scenarios.write_file("book", edited)
    caller.type_text("close\n")
    expect caller.wait_for_exit(1s) == 0 and caller.stderr() == ""
    expect scenarios.read_file("book") == edited
  })
}

test "whatever is saved over the book, and however the night ends, just what it lacks is listed" (
  fates: [Fate; 4],
  is_reversed: Bool,
  is_result_due: Bool,
  ending: Ending,
) with scenarios {
  with_fixtures("Asha vs Ben\nAsha vs Dev\nAsha vs Esi", () => {
    scenarios.write_file("book", "# week 1\n\n{earlier_result}  # mended\r\n")
    caller = start_command(
      "night --book book --boards 1 --closes 19:04 --singles 1m --check-in 1m --rest 0s"
    )
    caller.type_text(
      "here Asha\nhere Dev\nscore Asha 25-13\nscore Dev 13-25\nhere Asha\nhere Esi\n"
    )
    if is_result_due { caller.type_text("score Asha 25-14\n") }
    _ = tasks.sleep(1m)

    tonight = copy book_lines()[3..]
    lines: List<Text> = ["{earlier_result}"] + tonight
    var pieces = List<Text>(), lacking = List<Text>()
    for index, line in lines {
      pieces.push(fates[index].applied_to(line))
      if fates[index].is_lost { lacking.push(without_time(line)) }
    }

    if is_reversed { pieces.reverse() }
    saved = "# saved by Esi\n{pieces.join("")}"
    scenarios.write_file("book", saved)
    if is_result_due {
      lacking.push("Disputed: Asha vs Esi, Asha reported 25-14, unconfirmed")
    }

    end_night(caller, ending)
    usual_code = if ending is :signal { 130 } else if ending is :lost_output { 3 } else { 0 }
    expect caller.wait_for_exit(5m) == if lacking.is_empty() { usual_code } else { 4 }
    expect without_times(listed_lines(caller)) == lacking
    expect scenarios.read_file("book") == saved
  })
}

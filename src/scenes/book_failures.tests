// A book that can't be opened or written, a kill, a power cut and a second night.
import tasks
import server/scenarios { run_command, start_command }
import ../main {
  book_lines, lines_of, news_in, refusal, usual, with_book, with_fixtures, without_times,
  write_book,
}

fn results_in(lines: [Text]) -> List<Text> {
  labels = ["Played:", "Forfeited:", "Disputed:"]
  without_times(lines).filter(line => labels.any(label => line.starts_with(label)))
}

test "a night doesn't begin with a book that can't be read or written" with scenarios {
  with_fixtures("A vs B", () => {
    expect run_command("{usual} --book gone/book")
      == refusal("\"gone/book\": no such file or folder")
    write_book(["10:00:00Z Played: A vs B, 25-12"])
    scenarios.set_disk_fault(each(:full, :error))
    result = run_command(with_book)
    expect result.exit_code == 2
      and result.stdout == ""
      and result.stderr.contains("carrom: \"book\"")
  })
}

test "a write that fails closes the night, with its summary and no announcement" with scenarios {
  with_fixtures("A vs B\nC vs D\nE vs F", () => {
    caller = start_command(with_book)
    caller.type_text("here A\nhere B\nhere C\nhere D\nscore A 5-9\nscore C 1-2\n")
    _ = tasks.sleep(1m)
    before = book_lines()
    scenarios.set_disk_fault(each(:full, :error))
    is_signal = each(false, true)
    if is_signal { caller.signal(:term) } else { caller.type_text("score B 9-5\n") }
    expect caller.wait_for_exit(1s) == 4 and book_lines() == before

    (output, errors) = (caller.stdout(), lines_of(caller.stderr()))
    expect not output.contains("Played:") and not output.contains("Disputed:")
    counts = if is_signal { "0 played, 0 forfeited, 2" } else { "1 played, 0 forfeited, 1" }
    expect output.ends_with("3 fixtures: {counts} disputed, 1 carried over\n")
    expect errors.last_items(3)[0].starts_with("carrom: the book couldn't be written: \"book\"")
    expect errors.last_items(2)[0].contains("T19:01:01Z")
      and errors.last_items(2)[1].ends_with("Z Disputed: C vs D, C reported 1-2, unconfirmed")
  })
}

// `simulate` tries a kill, a power cut and a failing disk at each file operation.
test "whatever fails, the book opens with each announced result once, and whole" with scenarios {
  with_fixtures("A vs B\nC vs D\nE vs F\nG vs H", () => {
    scenarios.write_file("book", "2026-12-10T19:24:20Z Played: G vs H, 25-12")
    input = "here A\nhere B\nhere C\nhere D\nscore A 25-13\nscore B 13-25\nscore C 25-14\n"
    first = simulate(() => run_command(with_book, input))
    scenarios.power_loss()
    scenarios.main_host().start()

    // A signal, lost output or broken input can close the night before B's score has been read.
    kept = results_in(book_lines())
    unconfirmed = "Disputed: A vs B, A reported 25-13, unconfirmed"
    whole: List<Text> = if first.exit_code != 0 and kept.has(unconfirmed) {
      ["Played: G vs H, 25-12", unconfirmed]
    } else {
      [
        "Played: G vs H, 25-12",
        "Played: A vs B, 25-13",
        "Disputed: C vs D, C reported 25-14, unconfirmed",
      ]
    }

    expect kept.size >= 1 and kept == whole.first_items(kept.size)
    expect results_in(lines_of(first.stdout)).all(line => kept.has(line))

    next = run_command("night --book book --boards 4 --closes 22:00")
    expect next.exit_code == 0 and next.stdout.contains("{kept.size} result")
    for title in ["G vs H", "A vs B", "C vs D"].first_items(kept.size) {
      expect not next.stdout.lines().any(line => line.contains("Board") and line.contains(title))
    }
  })
}

test "a night keeps a second one off its book, until it's killed" with scenarios {
  with_fixtures("A vs B", () => {
    caller = start_command(with_book)
    _ = tasks.sleep(1s)
    expect run_command(with_book) == refusal("another night is running on book")
    expect run_command("{usual} --book other").exit_code == 0
    caller.signal(:kill)
    expect news_in(run_command(with_book).stdout)[0] == "19:00:01 0 results in the book"
  })
}

test "however nights and a report overlap, each announced result is in the book" with scenarios {
  with_fixtures("A vs B\nC vs D\nE vs F", () => {
    commands: List<(Text, Text)> = [
      ("--boards 3 --closes 22:00", "here A\nhere B\nscore A 1-2\nscore B 2-1\n"),
      ("--boards 3 --closes 22:00", "here C\nhere D\nscore C 3-4\nscore D 4-3\n"),
      ("--report", ""),
    ]

    scenarios.write_file("book", "")
    runs = simulate(
      only: [],
      () => tasks.map(
        commands,
        ((options, input)) => run_command("night --book book {options}", input),
      ),
    )

    expect runs[2].exit_code == 0 and runs[..2].any(night => night.exit_code == 0)
    var announced = List<Text>()
    for night in runs[..2] {
      expect night.exit_code == 0 or night == refusal("another night is running on book")
      announced += results_in(lines_of(night.stdout))
    }

    expect results_in(book_lines()).sorted() == announced
  })
}

import file_details
import sim
import system { FakeDisk }
import ./desk { Desk }
import ./fixture_list
import ./history
import ./matches { Outcome }
import ./samples { call_matches, reading, typed_at, usual_rules, without_time }

with Fs, Disk, FileInfo, FileControl = FakeDisk.new()

// These could be taken for the other words of a line.
const names: List<Text> = ["reported", "walkover to Zoë absent", "25-12", "unconfirmed"]

type Position = Int where 0 <= it <= 3
type SmallScore = Int where 0 <= it <= 2

type Step =
  | here(Position)
  | away(Position)
  | all_here(but: Position?)
  | score(Position, SmallScore)
  | wait

fn typed_for(step: Step) -> List<Text> {
  match step {
    :here(who) => ["here {names[who]}"]
    :away(who) => ["away {names[who]}"]
    :all_here(but) =>
      names.filter(name => but is not some(who) or name != names[who]).map(name => "here {name}")
    :score(who, own) => ["score {names[who]} {own}-1"]
    :wait => [""]
  }
}

fn results_of(games: [Match]) -> List<Outcome?> {
  games.map(game => if game.outcome() is some(:carried_over(_)) { none } else { game.outcome() })
}

test "a book reads back as the night that wrote it" (steps: List<Step>) {
  list = fixture_list.parse(
    "{names[0]} & {names[1]} vs {names[2]} & {names[3]}\nround robin: {names.join(", ")}"
  )
  var desk = Desk.new(usual_rules(boards: 2), list), elapsed = 0
  var book = Book.new(BookFile.open("book"), desk.night.games)
  for step in steps + [:all_here(none), :score(0, 2)] + steps + steps {
    if step is :wait { elapsed += 5 }
    for line in typed_for(step) {
      _ = call_matches(edit desk, reading(elapsed))
      _ = desk.hear(line, typed_at(elapsed))
      expect book.record(desk.night.games)
    }

    read_back = history.read(io.read("book"), list, 2, Clock.now())
    expect results_of(read_back) == results_of(desk.night.games)
    for index, game in desk.night.games {
      if game.stage is :on_board(call, :playing | :reported(_, _)) {
        expect read_back[index].board() == call.board
      }
    }
  }

  lines = io.read_text("book").lines().map(line => without_time(line))
  expect Set.of(lines).size == lines.size
}

const played = "2026-12-10T19:24:20Z Played: A & B vs C & D, 25-12"

test "a line that the book had twice has to be there twice" {
  io.save("book", "{played}\n{played}\n")
  book = Book.new(BookFile.open("book"), [])
  expect book.shortfall() is none
  io.save("book", played.replace(" & ", "&"))
  expect book.shortfall()?.message()
    == "the book was changed during the night. It may lack these lines:\n{played}"
}

test "a book that can't be read has lost all of its lines, which may be none" {
  lines = each<List<Text>>([], [played])
  io.save("book", (["# week 1"] + lines).join("\n"))
  book = Book.new(BookFile.open("book"), [])
  match each(0..3) {
    0 => Fs.denied = ["book"]
    1 => io.remove("book")
    else => {
      io.remove("book")
      file_details.make_symlink("/dev/null", "book")
    }
  }

  expect (book.shortfall()?.lines else []) == lines
  expect book.shortfall()?.message().starts_with("the book couldn't be read: ") else true
}

test "a copy that's saved in place of a link is what's checked" {
  io.save("book", played)
  file_details.make_symlink("book", "link")
  book = Book.new(BookFile.open("link"), [])
  io.remove("link")
  io.save("link", "")
  expect book.shortfall()?.lines == [played]
}

// The words that a list or a book gives a meaning to, and some that look like those.
table Word    | text: Str {
  plain       | "Kumar"
  vs          | "vs"
  capitals    | "VS"
  hyphenated  | "a-vs-b"
  broken      | "v\u{200b}s"
  marked      | "v\u{feff}s"
  round_robin | "round robin"
  under_way   | "under way"
  walkover    | "walkover to"
  absent      | "absent"
  reported    | "reported"
  unconfirmed | "unconfirmed"
  score       | "25-12"
}

test "whatever names a list is accepted with, the book that its night writes opens" {
  word = each(Word.all).text
  other = sim.one_of(Word.all).text
  name = each("{word}", "{word} {other}", "{other}\u{a0}{word}")
  amp = each("&", " & ")
  text = each(
    "{name} vs P",
    "ak{amp}{name} vs P{amp}Q",
    "P{amp}Q vs {name}{amp}zed",
    "round robin:{name}{amp}ak,P{amp}Q",
  )

  list = fixture_list.parse(text) catch _ { return }
  fixture = list.fixtures[0]
  all_here = fixture.players().map(player => "here {player}")
  typed = each(
    fixture.home.map(player => "here {player}"),
    fixture.away.map(player => "here {player}"),
    all_here + ["score {name} 25-12"],
    all_here + ["score {fixture.home[0]} 25-12", "score {fixture.away[0]} 12-25"],
    all_here + ["score {fixture.home[0]} 25-12", "score {fixture.away[0]} 25-12"],
  )

  var desk = Desk.new(usual_rules(), list)
  var book = Book.new(BookFile.open("book"), desk.night.games)
  expect call_matches(edit desk, reading(0)).size == 1
  for line in typed {
    _ = desk.hear(line, typed_at(0))
    expect book.record(desk.night.games)
  }

  _ = desk.close(reading(60))
  expect book.record(desk.night.games) and results_of(desk.night.games) != [none]
  expect results_of(history.read(io.read("book"), list, 1, Clock.now()))
    == results_of(desk.night.games)
}

// Reads the lines that people type at the desk.
import unicode
import ./fixtures { Player }
import ./matches { Points }
import ./names { Roster }

pub type Request =
  | here(Player)
  | away(Player)
  | score(Player, own: Points, other: Points)
  | status
  | standings
  | close

// Why a line was turned down, in words for whoever typed it.
pub data Refusal { message: Text }

pub const usage =
  "here NAME, away NAME, score NAME 25-12 (your own points first), status, standings or close"

// Returns none for a blank line.
pub fn parse(line: [u8], roster: Roster) -> Request? {
  text = line.utf8() else fail Refusal { message: "that line isn't UTF-8" }
  words = unicode.words(text)
  command = (try words.first()).lower_ascii()
  rest = words[1..]
  match command {
    "here" if rest.size >= 1 => :here(find_player(rest, roster))
    "away" if rest.size >= 1 => :away(find_player(rest, roster))
    "score" if rest.size >= 2 => {
      (own, other) = parse_score(rest[rest.size - 1]) else fail Refusal {
        message: "a score is two numbers, with your own first, as in score Asha 25-12",
      }

      :score(find_player(rest[..rest.size - 1], roster), own, other)
    }
    "status" if rest.is_empty() => :status
    "standings" if rest.is_empty() => :standings
    "close" if rest.is_empty() => :close
    else => fail Refusal { message: "type {usage}" }
  }
}

fn find_player(words: [Str], roster: Roster) -> Player {
  name = words.join(" ")
  roster.find(name) else fail Refusal { message: "{name} has no fixtures tonight" }
}

pub fn parse_score(word: Str) -> (Points, Points)? {
  (own, other) = word.cut('-')
  (try parse_points(own), try parse_points(try other))
}

fn parse_points(digits: Str) -> Points? { Points.of(try Int.of(try digits.to_u64())) }

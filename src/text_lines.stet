// Splits the list and the book into lines, and drops the parts of a line that don't count.
import unicode

pub fn split(text: Str) -> List<Text> {
  // Files that were joined together may each have a byte-order mark.
  with_lf_endings(text.replace("\u{feff}", "")).lines().map(line => "{line}")
}

// Any other ending would pass for a space, and a comment would run on over the next fixtures.
fn with_lf_endings(text: Str) -> Text {
  var converted = ""
  for c in text.replace("\r\n", "\n").chars {
    is_ending = c is '\r' | '\u{b}' | '\u{c}' | '\u{85}' | '\u{2028}' | '\u{2029}'
    converted.push_char(if is_ending { '\n' } else { c })
  }

  converted
}

// Returns a line without its comment, and with just one space between its words.
pub fn plain(line: Str) -> Text { single_spaced(line.cut('#').0) }

pub fn single_spaced(text: Str) -> Text { unicode.words(text).join(" ") }

// Two lines of a book are the same if their keys are. A key is the plain line, less any spaces
// beside a colon, a comma or & after its time. A line that's blank or all comment has none.
pub fn book_key(line: Str) -> Text? {
  plain_line = plain(line)
  if plain_line.is_empty() { return none }
  (time_word, rest) = plain_line.cut(' ')
  var words = "{rest else ""}"
  for mark in [":", ",", "&"] {
    words = words.replace(" {mark}", mark).replace("{mark} ", mark)
  }

  "{time_word} {words}"
}

import ./fixture_list

fn request(line: [u8]) -> Request? { parse(line, fixture_list.parse("Asha vs Ben Li").roster) }

fn refusal(line: [u8]) -> Text? {
  _ = request(line) catch Refusal(e) { return e.message }
  none
}

test "requests are read whatever their case and spacing" {
  expect request("here asha") == :here("Asha")
  expect request("AWAY  ben li") == :away("Ben Li")
  expect request("  SCORE ben  li\t0-25 ") == :score("Ben Li", 0, 25)
  expect request("status") == :status and request("standings") == :standings
  expect request("Close") == :close and request(" ") is none
}

test "a line that's nearly a request is refused" {
  line = each("here", "away", "score Asha", "close the door", "status 1", "help")
  expect refusal(line) == "type {usage}"
}

test "a score has to be two whole numbers" {
  score = each("25", "25-", "-1-25", "25--1", "+25-1", "2.5-1", "1-2-3", "9223372036854775808-0")
  expect refusal("score Asha {score}") is some(message) and message.starts_with("a score is")
}

test "a stranger or a damaged line is refused" {
  expect refusal("here Ben") == "Ben has no fixtures tonight"
  expect refusal("away Ben") == "Ben has no fixtures tonight"
  expect refusal([0xff]) == "that line isn't UTF-8"
}

test "any score reads back" (own: Points, other: Points) {
  expect request("score Asha {own}-{other}") == :score("Asha", own, other)
}

test "no line causes a panic" (rest: List<u8>) {
  _ = refusal(concat([each("", "here ", "away ", "score Asha "), rest]))
}

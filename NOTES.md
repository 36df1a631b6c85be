# Notes

## Rules that must always hold
1. Nobody is called to two boards at once, and no board has two matches.
2. Nobody is called before their rest is over. Restarting on a book never shortens a rest, going by
   tonight's `--rest` and trusting the clock between runs.
3. No match is called that's too long for the time left.
4. A score only counts if both sides reported it, which a `Played` line in the book stands for. A
   disputed one frees the board, and stays out of the standings.
5. Nobody loses by walkover unless their call was shown, and they didn't check in on time. A slow
   disk never makes a line late.
6. Every fixture ends as exactly one of played, forfeited, disputed or carried over. One with a
   result in the book is never called again.
7. No board stands idle while a match could be called. A match that `away` withdrew goes first, and
   then players with the most games left.
8. Names that differ only in case, extra spaces, or accents on A to Z are one player. No night begins
   with a name that holds `/`, `+` or the whole word `and`.
9. No night begins whose closing is both on a later date and over 12 hours away.
10. Nobody is called, or loses by walkover, while they're away. Going away never changes a result or
    a match that's under way.
11. A book that the caller wrote opens with the same list and options. That holds after a kill or a
    power cut at any moment, with every announced result there exactly once, and none half written.
12. When a night prints its summary, every result that it read or announced is in the book, or is
    listed on standard error with exit 4.

## Other rules
These are the ones that neither SPEC.md nor README.md gives.

### Calls
- "Games left" are a player's singles and doubles fixtures that are still to be called. The match
  with the player who has the most goes first, then the one with the highest average, and then the
  one that's listed first. That's the usual order.
- A player who misses a call is absent until they type `here` or `away`. Meanwhile their matches are
  only called to a board that no other match can use. Each walkover needs a missed call of its own,
  even a latecomer's. So their fixtures that were never called are carried over, but with a spare
  board they're called again at once, and can lose a match each time that a check-in runs out.
- The night stays open for the fixtures of a player who's away. Withdrawn matches go in the usual
  order among themselves, and one with an absent player is first for a spare board. No board or
  player is kept free for one, so the player who came back may be called to another match first.
  `away` and then `here` may restart a check-in any number of times.
- A fixture is carried over as soon as it's too long for the time left, even as it's withdrawn. A
  call that's held up until then is still printed, and the next line carries the fixture over.
- A match may run over its length. One with no score when the night ends is carried over, and so is
  one whose check-in time hasn't run out. The night ends by itself when every fixture has ended.

### Typed lines and time
- Anyone may check in or report for any player, or close the night. A line that's refused changes
  nothing, and the reason goes to standard error, with any control characters replaced.
- A line, the end of the input or a signal counts from when it came, even if it's answered later, or
  from the start of a write that it came during. At a deadline itself it's too late, and the walkover
  stands. Up to 100,000 lines can wait to be answered. Any more count from when there's room for
  them, which can make a check-in late.
- A line acts on the calls that have been made by the time it's answered. So a `here` that waited
  behind held output may answer a later call, and a player who has since left can even win a
  walkover. Likewise a match may be called just before a `close` that was waiting.
- Only closing follows the computer's clock, and one that's set too far forward carries fixtures
  over, or ends the night, for good. Check-ins, confirmations and rests stand still while the program
  is stopped or asleep for over 2 seconds.
- If the clocks skip the time in `--closes`, the hall closes early rather than late. The limit of 12
  hours counts real ones, even if the clocks change. No option's time can be over 24h.
- SIGTERM and a closed terminal end the night as Ctrl-C does, and the program then ends by that
  signal. Exit 4 comes ahead of that, and of lost output. A kill, a power cut, or a signal while the
  output stays held for 10 seconds, leaves no summary, and without `--book` no record.

### Scores and standings
- Either partner reports for a pair. Any two whole numbers with a plain `-` between them are a score.
  A side can correct its report until the other side makes one, but the time to confirm runs from its
  first. If that time runs out or the night closes, the score is disputed.
- A dispute isn't settled on the night. Its reports are printed, for the club to settle.
- A win or a walkover earns 2 points, and a draw earns 1. A walkover earns no rest, and adds nothing
  to the points for or against.
- Singles players and doubles pairs have separate tables. Ties go by points difference, then by
  points scored, and otherwise share a place.

### The list
- A name can't have `&`, a comma, a colon, a control character, or a mark that changes the direction
  of text. `and` is a whole word unless a letter or a digit touches it, and is matched as names are,
  so `Asha-and-Dev` and `ànd` are refused. But `vs` is only a word between spaces, or at an end of a
  name, so `a-vs-b` is a name.
- A pair's names are printed in alphabetical order, ignoring case and accents on A to Z.
- A fixture that's listed twice is played twice.
- A line may end with LF, CR LF, CR or any other of Unicode's line breaks.

### The book
- A line's time has exactly the form `2026-12-10T19:01:30Z`, and its words have the case that they're
  announced in. A `Carried over` line is bad, and so is one that isn't UTF-8. The last line needs no
  ending, so a copy that's cut short can turn 12-25 into 12-2 with no warning.
- A bad line still names its board and its players, if those can be made out. So a mistyped result
  is the line that's reported, and not the `under way` line before it.
- Going back on a board adds no line, so the two hours still run from the first. Such matches are
  announced in order of board.
- `--report` ignores `--boards` and `--closes`, so no board is beyond the limit there.
- A night that's refused for its closing time still creates a missing book.
- A failed write closes the night as of the line or the deadline that called for it. Lines that were
  still waiting aren't answered, and nothing more is written or announced but the summary.
- A line that has only moved in the book isn't lost, nor is one whose spaces beside a comma, a colon
  or `&` have changed. One that was there twice has to be there twice. A lost line is listed without
  its comment.

# Notes

## Rules that must always hold
1. Nobody is called to two boards at once, and no board has two matches.
2. Nobody is called before their rest is over. Restarting on a book never shortens a rest, going by
   tonight's `--rest` and trusting the clock between runs.
3. No match is called that's too long for the time left.
4. A score only counts if both sides reported it, which a `Played` line in the book stands for. A
   disputed one frees the board, and stays out of the standings.
5. Nobody loses by walkover unless their call was shown, and they didn't check in on time.
6. Every fixture ends as exactly one of played, forfeited, disputed or carried over.
7. No board stands idle while a match could be called. A match that `away` withdrew goes first, and
   then players with the most games left.
8. No night begins with a name that holds `/`, `+` or the whole word `and`.
9. Names that differ only in case, extra spaces, or accents on A to Z are one player.
10. No night begins whose closing is both on a later date and over 12 hours away.
11. After a kill or a power cut at any moment, the book opens, with every announced result exactly
    once, and none half written.
12. A fixture with a result in the book is never called again.
13. Nobody is called, or loses by walkover, while they're away.
14. Going away never changes a result or a match that's under way.
15. When a night prints its summary, every result that it read or announced is in the book, or is
    listed on standard error with exit 4.
16. A slow disk never makes a line late.
17. A book that the caller wrote opens with the same list and options.

## Other rules
- "Games left" are a player's singles and doubles fixtures that are still to be called. The match
  with the player who has the most goes first, then the one with the highest average, and then the
  one that's listed first. That's the usual order. A match takes the lowest free board.
- A player who misses a call is absent until they type `here`. Meanwhile their matches are only
  called to a board that no other match can use.
- A player is away from `away` until `here`, and is no longer absent. Their fixtures still count as
  games left, and are carried over as others are, so the night stays open for them.
- `away` withdraws a call that isn't under way, and is refused if the match is. Like `here`, it's
  too late at the call's deadline, and the walkover stands.
- A withdrawn match is only called when its players are free and rested, and it still fits. Several
  go in the usual order. One with an absent player only gets a spare board, but is first for that.
  One that no longer fits when it's withdrawn is carried over at once.
- No board or player is kept free for a withdrawn match. So the player who came back may be called
  to another match first.
- `away` and then `here` may restart a check-in any number of times, and each new call drops the
  other players' check-ins.
- Who's away and what was withdrawn aren't in the book, and a restart forgets them.
- Each walkover needs a missed call of its own, even a latecomer's. So an absent player's fixtures
  that were never called are carried over, but with a spare board they're called again at once, and
  can lose a match each time that a check-in runs out.
- If both sides miss a call, nobody has earned a walkover, and the fixture is carried over.
- Anyone may check in or report for any player, or close the night.
- The time to check in runs from when the call has been written out, however long the output was
  held up. If its match no longer fits by then, the call is still printed, and the next line carries
  the fixture over.
- `here` only checks a player in for a call that has been made by the time it's answered. It's late
  at the deadline itself, but a line counts from when it arrived, even if it's answered later.
- A `here` that waited behind held output may answer a later call, so a player who has since left
  can be checked in, and even win a walkover. Likewise a match may be called just before a `close`
  that was waiting, or an `away`, which then withdraws it.
- `close`, the end of the input and a signal also count from when they came, or from the start of a
  write that they came during.
- Up to 100,000 lines can wait to be answered. Any more count from when there's room for them, which
  can make a check-in late.
- A walkover earns no rest, and adds nothing to the points for or against.
- Either partner reports for a pair. A side can correct its report until the other side makes one,
  but the time to confirm runs from its first. Any two whole numbers are a score.
- A score that only one side reports is disputed once the time to confirm is up, or the hall closes.
- A dispute isn't settled on the night. Its reports are printed, for the club to settle.
- A match may run over its length. One with no score when the night ends is carried over, and so is
  one whose check-in time hasn't run out.
- A fixture is carried over as soon as it's too long for the time left. The night ends by itself
  when every fixture has ended.
- A win or a walkover earns 2 points in the standings, and a draw earns 1.
- Singles players and doubles pairs have separate tables. Ties go by points difference, then by
  points scored, and otherwise share a place.
- Names can't have `&`, a comma, a colon, a control character, or a mark that changes the direction
  of text. A fixture that's listed twice is played twice.
- A dash that matches `-` in a name doesn't stand for it in a score.
- `and` is a whole word unless a letter or a digit touches it, so `Asha-and-Dev` is refused too.
  It's matched as names are, so `ànd` counts. But `vs` is only a word between spaces, or at an end
  of a name, so `a-vs-b` is a name.
- A pair's names are printed in alphabetical order, ignoring case and accents on A to Z.
- A line of the fixture list may end with LF, CR LF, CR or any other of Unicode's line breaks.
- If the clocks skip the time in `--closes`, the hall closes early rather than late. The limit of 12
  hours counts real ones, even if the clocks change. No option's time can be over 24h.
- Only closing follows the computer's clock. Setting that doesn't change a check-in, a confirmation
  or a rest, and those stand still while the program is stopped or asleep for over 2 seconds. A
  clock that's set too far forward carries fixtures over, or ends the night, for good.
- A kill, a power cut, or a signal while the output stays held for 10 seconds, leaves no summary,
  and without `--book` no record. Through a pipe such as `| tee`, the caller can't tell that the
  terminal is held, so a player can forfeit a call that nobody saw.
- A line that's refused changes nothing, and the reason goes to standard error, with any control
  characters replaced.
- A book's time has exactly the form `2026-12-10T19:01:30Z`, and its words have the case that
  they're announced in. A `Carried over` line is bad, and so is one that isn't UTF-8.
- A bad line still names its board and its players, if those can be made out. So a mistyped result
  is the line that's reported, and not the `under way` line before it.
- Going back on a board adds no line, so the two hours still run from the first. Such matches are
  announced in order of board.
- `--report` ignores `--boards` and `--closes`, so no board is beyond the limit there.
- A night that's refused for its closing time still creates a missing book.
- A failed write closes the night as of the line or the deadline that called for it. Lines that were
  still waiting aren't answered, and nothing more is written or announced but the summary.
- A failed write or a lost line exits 4 even if the output was lost too, or a signal closed the
  night.
- A line that has only moved in the book isn't lost, nor is one whose spaces beside a comma, a colon
  or `&` have changed. One that was there twice has to be there twice. A lost line is listed without
  its comment.

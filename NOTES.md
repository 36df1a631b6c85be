# Notes

## Open questions
SPEC.md is silent on these. Each has the answer that the program gives today.

- **Does one missed call forfeit the rest of a player's night?** No. Each walkover needs a call of
  its own, so an absent player's fixtures that were never called are carried over.
- **What if both sides miss a call?** Nobody has earned a walkover, so the fixture is carried over.
- **What if only one side reports a score?** It's disputed once the other side's time to report is
  up, or the hall closes.
- **Can a dispute be settled on the night?** No. Both reports are printed, for the club to settle.
- **How are standings scored?** A win or a walkover earns 2 points, and a draw earns 1.

## Rules that must always hold
1. Nobody is called to two boards at once, and no board has two matches.
2. Nobody is called before their rest is over.
3. No match is called that's too long for the time left.
4. A score only counts if both sides reported it. A disputed one frees the board, and stays out of
   the standings.
5. Nobody loses by walkover unless they were called, and didn't check in on time.
6. Every fixture ends as exactly one of played, forfeited, disputed or carried over.
7. No board stands idle while a match could be called, and players with the most games left go
   first.

# Reviews

## 2027-01-07, at 91339cf

### Bug: a pair with a player named `vs` is accepted, and then its book won't open
It's rare: it takes the initials `vs` in lower case, with no space beside the `&`.
- **Input.** The list `ak&vs vs pj&rm`, or `round robin: ak&vs, pj&rm`, and a new book. Type `here`
  for all four, `score ak 25-12` and `score pj 12-25`. Then run another night, or `--report`, on the
  same list and book.
- **Right answer.** The list is refused for line 1, with exit 2, as it is with `ak & vs`. NOTES.md
  says that a name can't have the word `vs` in lower case, and that the book opens with every
  announced result (rule 11).
- **What it did.** The night ran, and announced and wrote `Played: ak & vs vs pj & rm, 25-12`. The
  next night and the report both exit 2, with `line 1: the list has no such fixture` for the book.
  If the fixture is carried over, its line is refused as a list, with `a name is missing`.

### For the owner to decide
The tickets or the notes allow each of these, and I saw each on the built program.
1. **A latecomer can win a walkover from the player who waited.** Chitra checks in. Just before the
   deadline, Dev types `away Dev`, `here Dev`, `here Dev`. The new call drops her check-in, so unless
   she sees it, the book gets `walkover to Dev, Chitra absent`. He can also restart the time as often
   as he likes. Should a recent check-in stand?
2. **A restart forfeits a player who was told that he wouldn't be called.** After `away Dev`, a kill
   and a restart, Dev is called at once, and loses by walkover in the book. Nothing reminds the desk
   to type `away` again.
3. **A withdrawn match can go last** (the open question in NOTES.md). List `Chitra vs Dev`, and two
   more opponents for each, on three boards. After `away Dev` and `here Dev`, one of them is always
   busy when the other comes free. All four other matches were played first, with board 3 empty.
4. **A book that's cut short can reverse a result, with no warning.** Without its last two bytes,
   `Played: Asha vs Ben, 12-25` reads as 12-2, and Asha wins. It would take a bad copy or edit, since
   the caller replaces the whole file. Should a last line with no ending get a warning?
5. **Replacing the book with an identical copy ends the night,** as an editor's save or a sync tool
   might. The next write exits 4, and a score that's awaiting the other side becomes a dispute.
   Closing the terminal (SIGHUP) also makes that score a dispute, and writes it in the book.
6. **Through `| tee`, a held terminal forfeits a call that nobody saw.** README.md warns of it.

### What else I tried, and found right
- 600 random nights of singles and doubles, with about 3,900 withdrawals, against a model of my own.
  The calls, results and `Away:` lines matched, and each book's report matched its night's summary.
- 1,343 accepted lists of odd names (accents, invisible and full-width characters, the book's own
  words), each played and read back from its book. Only the bug above showed.
- `away` by the real clock: with an absence, a rest, a match under way, a match that no longer fits,
  a stopped program and a held terminal.
- Books behind links, with a long name, or that are the list, a folder or a device; a second night, a
  report during a night, and a kill. Closed and full streams, the program piped into itself, time
  zones, and the largest scores and count of boards.
- A round robin of 100 with a book: 48,000 typed lines and 4,817 results took 12 s.

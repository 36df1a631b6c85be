# Reviews

The bugs below have been fixed, and the owner has settled the questions. README.md and NOTES.md give
today's rules.

## 2027-01-07, at 91339cf

### Bug: a pair with a player named `vs` is accepted, and then its book won't open
It's rare: it takes the initials `vs` in lower case, with no space beside the `&`.
- **Input.** The list `ak&vs vs pj&rm`, or `round robin: ak&vs, pj&rm`, and a new book. Type `here`
  for all four, `score ak 25-12` and `score pj 12-25`. Then run another night, or `--report`, on the
  same list and book.
- **Right answer.** The list is refused for line 1, with exit 2, as it is with `ak & vs`. NOTES.md
  says that a name can't have the word `vs` in lower case, and that the book opens with every
  announced result (rule 11).
- **What it did.** The night ran, and announced and wrote `Played: ak & vs vs pj & rm, 25-12`. The
  next night and the report both exit 2, with `line 1: the list has no such fixture` for the book.
  If the fixture is carried over, its line is refused as a list, with `a name is missing`.

### For the owner to decide
The tickets or the notes allow each of these, and I saw each on the built program.
1. **A latecomer can win a walkover from the player who waited.** Chitra checks in. Just before the
   deadline, Dev types `away Dev`, `here Dev`, `here Dev`. The new call drops her check-in, so unless
   she sees it, the book gets `walkover to Dev, Chitra absent`. He can also restart the time as often
   as he likes. Should a recent check-in stand?
2. **A restart forfeits a player who was told that he wouldn't be called.** After `away Dev`, a kill
   and a restart, Dev is called at once, and loses by walkover in the book. Nothing reminds the desk
   to type `away` again.
3. **A withdrawn match can go last** (the open question in NOTES.md). List `Chitra vs Dev`, and two
   more opponents for each, on three boards. After `away Dev` and `here Dev`, one of them is always
   busy when the other comes free. All four other matches were played first, with board 3 empty.
4. **A book that's cut short can reverse a result, with no warning.** Without its last two bytes,
   `Played: Asha vs Ben, 12-25` reads as 12-2, and Asha wins. It would take a bad copy or edit, since
   the caller replaces the whole file. Should a last line with no ending get a warning?
5. **Replacing the book with an identical copy ends the night,** as an editor's save or a sync tool
   might. The next write exits 4, and a score that's awaiting the other side becomes a dispute.
   Closing the terminal (SIGHUP) also makes that score a dispute, and writes it in the book.
6. **Through `| tee`, a held terminal forfeits a call that nobody saw.** README.md warns of it.

### What else I tried, and found right
- 600 random nights of singles and doubles, with about 3,900 withdrawals, against a model of my own.
  The calls, results and `Away:` lines matched, and each book's report matched its night's summary.
- 1,343 accepted lists of odd names (accents, invisible and full-width characters, the book's own
  words), each played and read back from its book. Only the bug above showed.
- `away` by the real clock: with an absence, a rest, a match under way, a match that no longer fits,
  a stopped program and a held terminal.
- Books behind links, with a long name, or that are the list, a folder or a device; a second night, a
  report during a night, and a kill. Closed and full streams, the program piped into itself, time
  zones, and the largest scores and count of boards.
- A round robin of 100 with a book: 48,000 typed lines and 4,817 results took 12 s.

## 2027-01-07, a second review, at a3270ad

### Bug 1: a slow write to the book forfeits a player who checked in on time
It's rare: the disk has to stall across a check-in's deadline. I slowed one system call to see it.
- **Input.** The list `Asha vs Ben` and `Chitra vs Dev`, and a new book. Ben's check-in starts a
  write that takes 0.7 s, and Dev checks in during it, with 0.4 s to spare.

      (printf 'here Asha\nhere Chitra\n'; sleep 2.5; echo here Ben; sleep .1; echo here Dev; sleep 4) |
        strace -f -o /dev/null -e inject=renameat:delay_enter=700ms:when=2 \
        tmp/main list.txt --boards 2 --closes 23:00 --check-in 3s --book book.txt

  Use any closing time that leaves room for a match.
- **Right answer.** `Board 2: Chitra vs Dev, under way`. By NOTES.md, a player who checks in on time
  doesn't lose by walkover (rule 5), and a line counts from when it arrived.
- **What it did.** It announced and wrote `Forfeited: Chitra vs Dev, walkover to Chitra, Dev absent`.
  A stall of 1.5 s does the same, and so does one in the first `pwrite64`. The answer is right with
  a stall of 1 ms or 3 s, or with a slow `fsync`.

### Bug 2: some styles of quote or dash make one person into two players
This is rare too.
- **Input.** The list `Raj „Striker“ Rao vs Ben` and `Raj "Striker" Rao vs Dev`, on two boards. The
  first line has German quotes.
- **Right answer.** Only the first match is called, as it is with `“Striker”`. NOTES.md and README.md
  say that names ignore the style of a quote or a dash.
- **What it did.** It called Raj to both boards at once. With just the first line,
  `here Raj "Striker" Rao` is refused, and he loses by walkover. These don't match the keyboard's
  marks either: `« » ‟ ＂`, `‚ ‛ ‹ › ＇`, and the dashes U+2015 and U+FF0D.

### For the owner to decide
I saw each of these on the built program.
1. **A stale copy saved over the book loses results, with no warning.** README.md says not to edit
   during a night, but an open editor or a sync tool might. Play Asha vs Ben, put back the book as
   the night began, and type `close`. It exits 0, and the next night calls that match again. If
   another write comes first, it exits 4, but the lines "it may lack" leave that result out.
2. **In the background, the caller gives walkovers while nobody can check in.** After Ctrl-Z and
   `bg`, `here Ben` goes to the shell, the time runs on, and the book gets Ben's walkover.
3. **Does "spacing" in rule 9 cover a missing space?** `R. K. Sharma` and `R.K. Sharma` are called to
   two boards at once, and neither spelling checks in the other. README.md only promises to ignore
   extra spaces. Likewise `Yıldız` and `YILDIZ` differ only in case, but ı stays distinct.
4. **Søren loses by walkover at a keyboard with no ø.** `here Soren` and `away Soren` are both
   refused, and there's no other way to name him.
5. **Ordinary marks in a list change who's playing, with no warning.** `1. Asha vs Ben` and
   `2. Asha vs Dev` call Asha to two boards. `round robin: Asha, Ben, Raj #1, Raj #2, Dev` has just
   three players, since the rest is a comment.
6. **An abandoned match keeps its board until closing,** unless someone makes up a score. `away` is
   refused, and after `close`, a restart within two hours puts it back on that board.
7. **A score is shown the other way round from how it's typed.** In Asha vs Ben, `score Ben 25-12`
   gives `Ben reported 12-25`, which Ben might "correct". README.md doesn't mention this.

### What else I tried, and found right
- 426 nights with an error or a kill injected into one of seven kinds of file call, and one with a
  limit on file size. Earlier lines stayed, each announced line was in the book once, and the next
  night opened. After exit 4, adding the listed lines that were missing gave the summary's counts.
- 1,500 results with only 40 open files allowed, while 1,414 second nights were refused, and 751
  reports each counted every result announced so far.
- The book's mode and owner, a dangling link, a name that isn't UTF-8, a piped list or book, lists in
  other encodings, and odd options, times and scores.
- The upper, lower and decomposed forms of several thousand characters in names. Only ı, ŉ and
  U+0345 don't match their capitals.
- On a real terminal: Ctrl-Z and `fg`, Ctrl-C in mid-line, Ctrl-D, and Ctrl-S under `script`.
- By the real clock: closing with matches at several stages, a correction near the time to confirm,
  a rest from the book, each side of its two hours, and lines dated in the years 1 and 9999.
- A round robin of 300 on 150 boards began and closed in 0.3 s.

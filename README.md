# Carrom Club Night Caller
This program runs a carrom club's night, when there are more matches to play than boards. You give
it the fixtures, and it calls each match to a free board. Players check in and report their scores
at its keyboard. It looks after rests, absences and disputed scores, and ends the night with the
standings and an account of every fixture.

Its rules of fairness are proved, such as that nobody is called to two boards at once or before
their rest is over. Reading what people write, printing, and keeping results on disk are only
tested. The last sections, from [What's proved](#whats-proved) on, say exactly which is which.

## A short night
Build the program, list three players who each play the others, and start a night on one board. This
one has no rests, and closes in three hours. A club would give its own time, as in `--closes 22:00`.

    stet build
    echo 'round robin: Asha, Ben, Chitra' > thursday.txt
    tmp/main thursday.txt --boards 1 --rest 0s --closes "$(date -d '+3 hours' +%H:%M)"

Then type the lines that are marked with `>`, without the mark. Each side reports **its own points
first**. In the second match both claim to have won, so it's disputed and stays out of the
standings.

    19:00:00 3 fixtures on 1 board. The hall closes in 3h.
    19:00:00 Type here NAME, away NAME, score NAME 25-12 (your own points first), status, standings or close
    19:00:00 Board 1: Asha vs Ben. Check in within 5m.
    > here Asha
    19:01:10 Board 1: Asha vs Ben, waiting for Ben
    > here Ben
    19:01:30 Board 1: Asha vs Ben, under way
    > score Asha 25-12
    19:24:00 Board 1: Asha vs Ben, Asha reported 25-12, waiting for the other side
    > score Ben 12-25
    19:24:20 Played: Asha vs Ben, 25-12
    19:24:20 Board 1: Asha vs Chitra. Check in within 5m.
    > here Asha
    19:25:00 Board 1: Asha vs Chitra, waiting for Chitra
    > here Chitra
    19:25:10 Board 1: Asha vs Chitra, under way
    > score Asha 25-20
    19:50:00 Board 1: Asha vs Chitra, Asha reported 25-20, waiting for the other side
    > score Chitra 25-20
    19:50:30 Disputed: Asha vs Chitra, Asha reported 25-20, Chitra reported 20-25
    19:50:30 Board 1: Ben vs Chitra. Check in within 5m.
    > close
    19:52:00 The desk is closing
    19:52:00 The night is over

    Singles standings
    #  Name    Points  Won  Drawn  Lost  For  Against
    1  Asha         2    1      0     0   25       12
    2  Chitra       0    0      0     0    0        0
    3  Ben          0    0      0     1   12       25

    Played
    Asha vs Ben  25-12

    Disputed
    Asha vs Chitra  Asha reported 25-20, Chitra reported 20-25

    Carried over
    Ben vs Chitra  # the night closed early

    3 fixtures: 1 played, 0 forfeited, 1 disputed, 1 carried over

That night saved nothing, but the lines under "Carried over" can be pasted into the next night's
list. To keep the results, use [a book](#several-nights-on-one-book).

## At the desk
The program, which this page calls the caller, understands six kinds of line.

| Type | To |
|-|-|
| `here Asha` | check in after a call. Play begins when all the match's players have |
| `away Asha` | step away without forfeiting, until `here Asha` |
| `score Asha 25-12` | report a score, **with your own points first**. Ben then types `score Ben 12-25` |
| `status` | see the boards, who's absent or away, and how much is left |
| `standings` | see the tables so far |
| `close` | end the night early, as Ctrl-C and the end of the input also do |

If one side has checked in when the time runs out, and the other hasn't, it wins by walkover.

None of a player's matches is called while they're away, though those still count as games left, and
are carried over as others are. If one has been called, it's withdrawn. If it's under way, `away` is
refused. A withdrawn match has waited its turn, so once none of its players is away it goes ahead of
the others, and everyone checks in afresh. It still has to fit, its players have to be free and
rested, and with an absent player it only gets a spare board.

### Warnings
- Scores are shown in the fixture's order, whoever typed them. In Asha vs Ben, `score Ben 12-25` is
  shown as `Ben reported 25-12`, and needs no correcting.
- An abandoned match keeps its board until the night closes, unless someone reports a score. With
  `--book`, a restart within two hours of its start puts it back on that board.
- Ctrl-Z pauses check-ins and rests until `fg`. Don't use `bg`: the time then runs on, while what's
  typed goes to the shell, so players can lose by walkover.
- To keep the output, run the caller under `script night.log`, and not through `| tee`. That hides a
  held terminal from the caller, so a player can forfeit a call that nobody saw.

## The fixture list
Each line of the list is a round robin or one fixture, of singles or doubles.

    round robin: Asha, Ben, Chitra, Dev   # each plays all the others, and pairs work too
    Asha & Ben vs Chitra & Dev            # one fixture

Write pairs with `&`, and separate entrants with commas. A list is refused, with the number of its
first bad line, if a name has `/`, `+`, the whole word `and` in any case, or the word `vs` in lower
case. Anand, Sandra and VS are still names. Any other way to join two people, such as
`Asha with Dev`, makes one new player.

A comment runs from `#` to the end of its line, so a name can't have `#`. A line is refused if its
first `#` comes after other text and directly before a digit, 0 to 9, as in `Raj #1`. A comment that
begins with `#` and a space may hold anything.

Names ignore case, extra spaces and accents on the letters A to Z, in the list and at the desk. So
`here zoe` checks in Zoë, who's printed as the list first spells her. An accent is any combining
mark, written as one character with its letter or apart. Letters that Unicode doesn't split that
way, such as ø, ł and ı, stay distinct, and so do marks in other scripts: सुमन and समन are two
people.

In a name, these marks match the keyboard's, whether in the list, at the desk or in the book. Any
others stay distinct.

| Type | For |
|-|-|
| `'` | `‘ ’ ‚ ‛ ‹ › ＇ ʻ ʼ` |
| `"` | `“ ” „ ‟ « » ＂` |
| `-` | `‐ ‑ ‒ – — ― − －`, which are U+2010 to U+2015, U+2212 and U+FF0D |

Apart from invisible characters, any other misspelling in the list makes a new player. So
`R. K. Sharma` and `R.K. Sharma` are two people, and so are `1. Asha` and `2. Asha`.

## Options and exit codes
A night needs `--boards`, which is how many boards there are, and `--closes`.

`--closes` takes a 24-hour time, and means the next time that the local clock shows it. It's refused
if that's after today and also over 12 hours away, as `--closes 10:00` is at 19:00. Exactly 12 hours
is allowed, and so is any time later today, so `--closes 10:00` typed at 09:00 means this morning.

| Option | Default | The time |
|-|-|-|
| `--rest` | 5m | that a player rests after a match |
| `--check-in` | 5m | to check in after a call |
| `--confirm` | 5m | for the second side to report a score |
| `--singles`, `--doubles` | 30m, 40m | to allow for a match, after its check-in |

The exit code is 1 if the input broke, 2 if the night couldn't begin, 3 if output was lost, and 4 if
the book has lost lines or a write to it failed. Lost output ends the night, and the summary goes to
standard error. After Ctrl-C, the terminal also gets the summary if the output goes elsewhere.

## Several nights on one book
`--book FILE` keeps the results in a text file, which is created if it's missing. Start each night
with the whole list, adding any newcomers, and the same book. On the first night:

    echo 'round robin: Asha, Ben, Chitra, Dev' > league.txt
    tmp/main league.txt --book book.txt --boards 2 --closes 22:00

A line is added before the caller announces that a match is under way, played, forfeited or
disputed. It has the time in UTC, rounded up to the second. Carrying over isn't written.

    2026-12-10T19:01:30Z Board 1: Asha vs Ben, under way
    2026-12-10T19:05:00Z Forfeited: Chitra vs Dev, walkover to Chitra, Dev absent
    2026-12-10T19:24:20Z Played: Asha vs Ben, 25-12

A week later, or after a crash, the same command goes on from there:

    tmp/main league.txt --book book.txt --boards 2 --closes 22:00

    19:00:00 6 fixtures on 2 boards. The hall closes in 3h.
    19:00:00 Type here NAME, away NAME, score NAME 25-12 (your own points first), status, standings or close
    19:00:00 2 results in the book
    19:00:00 Board 1: Asha vs Chitra. Check in within 5m.
    19:00:00 Board 2: Ben vs Dev. Check in within 5m.

- A fixture with a result isn't called again, and is in the standings and the summary as tonight's
  are. If all have results, the night ends at once.
- Each line is about the first listed fixture with those sides that has no result yet. Failing that,
  it's the first such that's listed the other way round. Names match as they do in the list.
- Rest runs from a played or disputed line's time, or from now if that's in the future.
- A match that's `under way` goes back on its board if its line is under two hours old, and no later
  line names that board or any of its players. Nobody checks in, and both sides report afresh.
- Absences, who's away, and calls that were withdrawn or never got under way, are forgotten.

`tmp/main league.txt --book book.txt --report` prints just the summary, with the fixtures that have
no result carried over as `not played yet`. It reads no input, changes no file and works while a
night runs. It exits 2 if there's no book.

### Editing the book
Between runs, settle a dispute or mend a score by rewriting its line as `Played`. Blank lines, extra
spaces and line endings are as in the list, and any `#` begins a comment. A line is bad if its time
is invalid, no fixture is left for it, it couldn't have been announced, or its match would go back
on a board beyond `--boards`. The caller then exits 2, names the first bad line, and leaves the book
as it is. A bad list is reported first, then a bad book, and then a bad closing time.

### Failures and limits
- A night doesn't begin, and exits 2, if the book can't be read or written, or another night is
  running on it. A night that was killed doesn't block the next.
- If a write fails later, the night closes, prints its whole summary and exits 4. That summary can
  have results that the book lacks, so standard error lists their lines, to add by hand.
- A slow disk never makes a line late. The caller can't tell when during a write a line came, so it
  takes it as in time for any deadline that passed meanwhile. A rest, or the time to confirm a
  score, still runs from when the line was read.
- Don't edit the book during a night. The edit is kept, but the night's next write fails, even if an
  identical copy was saved.
- After its summary, a night checks that the book still has every line that it read or wrote. If
  not, it leaves the file as it is and exits 4. Standard error lists the lost lines in their order,
  and then any that couldn't be written. Put each back in its place, by its time. A rewritten line
  is lost, and a missing or unreadable book has lost them all. Comments, blank lines, extra spaces
  and line endings don't count.
- An old copy that's saved over the book after the night has ended goes unnoticed. So close any
  editor that has it open.
- Each write replaces the whole file, so its folder has to be writable too. A symbolic link to the
  book works, but a hard link is left with an old copy. A crash can leave a hidden file beside the
  book, which the next night removes.
- A power cut is only survived on a disk that syncs and renames safely, which FAT and exFAT don't.
- Between runs, rests and the two hours go by the computer's clock, and rests by tonight's `--rest`.
  So setting the clock forward, or giving a shorter `--rest`, does shorten a rest.

## What's proved
These hold for the night's state (src/night.stet), for any reports and any times that it's given.
Terms such as "fits", "resting" and "games left" are defined in src/fairness.stet, apart from the
code.
- Nobody is on two boards at once, and no board has two matches.
- Nobody is called until their rest after a played or disputed match is over, whether that was
  tonight or came from the book. A match that the book puts back on its board isn't called, so it
  waits for no rest and needn't fit.
- A match is only called if its check-in and its length both fit before closing time. If they no
  longer do when the call has been shown, it's carried over.
- Asking for a call gives one exactly when a board is free and a match can be called. It's the match
  that goes first by the rule in NOTES.md, on the lowest free board.
- The alarm that wakes the caller is never set later than the next deadline, or the end of a rest.
- A player is away from when they step away until their next `here`. Meanwhile they have no call or
  board, aren't absent, and no match of theirs ends in a walkover.
- Going away is refused exactly when the player's match is under way, and then changes nothing.
  Otherwise it withdraws any call of theirs, and changes no other match. It never changes a result.
- A withdrawn match goes ahead of all that weren't withdrawn, as long as it fits and none of its
  players is away, absent, resting or on another board.
- The time to check in runs from when the call is shown. All of its players are then awaited, each
  until they check in, unless it's withdrawn. Scores are refused until all have, and then accepted.
- A walkover is only given once that time has run out, to a side that has all checked in, against
  one with a player who hasn't. It's given even if the night closes at that moment.
- A match counts as played only if both sides reported the same score. Different scores make it
  disputed, which frees its board and keeps both reports. One side's score is only disputed once the
  time to confirm is up, or the night closes.
- Until the night closes, a fixture is only carried over if it no longer fits, or both sides missed
  its call. One with a reported score never is.
- No fixture is lost, an outcome never changes, and closing leaves every fixture with one. So a
  fixture that begins with a result from the book is never called.

The rules on check-ins, walkovers and scores are about what happens tonight. Results in the book are
taken on trust.

These are proved of the rest of the program.
- A night only begins if its closing time is no later than today's date, or at most 12 hours away,
  by the clock as it's read then. That every other closing time is allowed is only tested.
- Each side has one row in its table. Each played or forfeited match counts there once, for the
  right side, and nothing else counts. The rows' order and places follow the rule in NOTES.md.
- The time to check in doesn't start until the call has been shown.
- The caller's stopwatch counts the time that really passes, whatever the computer's clock says. It
  leaves out any gap of over 2 seconds between readings, as when the program is stopped.
- A typed line can't save a match whose time was up when it arrived, or forfeit one whose time
  wasn't. Working out when it arrived is only tested.
- The night ends with an outcome for every fixture, even if its output is lost.
- A book that's accepted keeps the list's fixtures. It puts nobody on two boards, no two matches on
  one, and none beyond `--boards`. A walkover in it names only losers as absent.
- After each typed line, each deadline and closing, the caller tries to add one line to the book for
  each new result, before it shows anything more. If that fails, it answers no more lines.
- Each new version of the book is locked, written and synced before it takes the book's name, and
  then that name is synced. The order of those steps is proved, but not that each is done to the
  right file.
- A line's time is rounded up, by less than a second.

It isn't proved that the book keeps your results. That the right lines are written, that the earlier
ones stay, and that they survive a kill or a power cut, are only tested.

A player is only away once the desk has answered their line. If that's waiting behind held output, a
match of theirs can be called first, and is then withdrawn.

The proofs are about calls that return, so they don't rule out a crash. "Shown" means that the
system has accepted the write. A stopped terminal or a full pipe is allowed for, but the caller
can't tell if a line is waiting in a pipe that has room, or in a later program, such as `tee`.

## What's checked as it runs
- Each fixture has one player on each side or two on each, all different, and each option is in its
  range. The proofs rely on these.
- A line of the book is only applied to a fixture with the same sides, that has no result.

## What's only tested
`stet prove` checks the proofs, and `stet test --scripts` runs the tests. Those in src/scenes/ run
the whole program on a simulated machine, and the scripts in test/ run the built one. All that
follows is tested and not proved.
- A running night asks for calls until there are none, wakes for each alarm, reads the stopwatch
  every second, and times lines, signals and the end of the input by when they came. The tests hold
  the output up and make the clock jump at generated times. One script stops a real terminal and the
  program itself, and two play a round robin of 100 players, one with every match withdrawn once.
- A slow disk makes no line late. The tests stall a write before each kind of deadline, and a script
  has strace stall each call of one write in the built program.
- The options, the fixture list and the typed lines are read correctly, and the right closing time
  is found. That includes which names are refused, and which spellings are one player. The proofs
  take the players as the list was read.
- The desk passes each request on to the night, with the right player, score and time. Whole nights
  are compared with a plain model.
- Going away adds nothing to the book, and a restart forgets what was withdrawn.
- The book opens after a kill or a power cut, with every announced result once and whole. The tests
  try a kill, a power cut and a failing disk at each file operation of a simulated night, and a
  script kills the built program. Keeping a second night out is tested in both ways.
- A night lists just the lines that its book has lost, and exits 4. The tests try generated edits of
  the book, and each way to end a night.
- A match gets its line in the book when it gets under way.
- A book that the caller wrote opens with the same list, even if the names are made of the book's
  own words.
- The book's lines have the right words, the bad ones are refused, each gives the right fixture and
  time, and the right matches go back on their boards. Generated books are compared with a plain
  model, and generated nights with the books that they wrote. So it's only tested that a result is
  found again after a restart, and that a restart shortens no rest.
- What's printed is right, including the Points column and the account of every fixture.

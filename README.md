# Carrom Club Night Caller
Calls a round robin's matches to free boards as results arrive. It looks after check-ins, rest,
absences and disputed scores, and ends the night with the standings and an account of every fixture.

## Running a night
`stet build` writes the program to tmp/main. List the fixtures, and start it:

    cat > thursday.txt <<'END'
    round robin: Asha, Ben, Chitra, Dev   # each plays all the others, and pairs work too
    Asha & Ben vs Chitra & Dev            # one fixture
    END
    tmp/main thursday.txt --boards 2 --closes 22:00

Write pairs with `&`, and separate entrants with commas. A list is refused, with the number of its
first bad line, if a name has `/`, `+` or the whole word `and` in any case. Anand and Sandra are
still names, and a comment may hold anything. Any other way to join two people, such as
`Asha with Dev`, makes one new player.

Names ignore case, extra spaces and accents on the letters A to Z, in the list and at the desk. So
`here zoe` checks in Zoë, who's printed as the list first spells her. An accent is any combining
mark, written as one character with its letter or apart. Letters that Unicode doesn't split that
way, such as ø, ł and ı, stay distinct, and so do marks in other scripts: सुमन and समन are two
people. Apart from invisible characters and the style of a quote or a dash, any other misspelling in
the list makes a new player.

`--closes` takes a 24-hour time, and means the next time that the local clock shows it. It's refused
if that's after today and also over 12 hours away, as `--closes 10:00` is at 19:00. A bad list is
reported first. Exactly 12 hours is allowed, and so is any time later today, so `--closes 10:00`
typed at 09:00 means this morning.

The caller announces matches, and players type at its keyboard:

| Type | To |
|-|-|
| `here Asha` | check in after a call. Play begins when all the match's players have |
| `score Asha 25-12` | report a score, **with your own points first**. Ben then types `score Ben 12-25` |
| `status` | see the boards, who's absent and how much is left |
| `standings` | see the tables so far |
| `close` | end the night early, as Ctrl-C and the end of the input also do |

    19:00:00 Board 1: Asha vs Ben. Check in within 5m.
    19:00:00 Board 2: Chitra vs Dev. Check in within 5m.
    19:01:10 Board 1: Asha vs Ben, waiting for Ben
    19:01:30 Board 1: Asha vs Ben, under way
    19:02:00 Board 2: Chitra vs Dev, waiting for Dev
    19:05:00 Forfeited: Chitra vs Dev, walkover to Chitra, Dev absent
    19:24:00 Board 1: Asha vs Ben, Asha reported 25-12, waiting for the other side
    19:24:20 Played: Asha vs Ben, 25-12

| Option | Default | The time |
|-|-|-|
| `--rest` | 5m | that a player rests after a match |
| `--check-in` | 5m | to check in after a call |
| `--confirm` | 5m | for the second side to report a score |
| `--singles`, `--doubles` | 30m, 40m | to allow for a match, after its check-in |

Nothing is saved, so keep the output if you need it. Run it under `script night.log`, and not
through `| tee`, which hides a held terminal from the caller. The lines under "Carried over" can be
pasted into the next night's list.

The exit code is 1 if the input broke, 2 if the night couldn't begin, and 3 if output was lost. Lost
output ends the night, and the summary goes to standard error. After Ctrl-C, the terminal also gets
the summary if the output goes elsewhere.

## What's proved
These hold for the night's state (src/night.stet), for any reports and any times that it's given.
Terms such as "fits", "resting" and "games left" are defined in src/fairness.stet, apart from the
code.
- Nobody is on two boards at once, and no board has two matches.
- Nobody is called until their rest after a played or disputed match is over.
- A match is only called if its check-in and its length both fit before closing time. If they no
  longer do when the call has been shown, it's withdrawn.
- Asking for a call gives one exactly when a board is free and a match can be called. It's the match
  that goes first by the rule in NOTES.md, on the lowest free board. No deadline comes and no rest
  ends before the next alarm.
- The time to check in runs from when the call is shown. All of its players are then awaited, each
  until they check in. Scores are refused until all have, and then accepted.
- A walkover is only given once that time has run out, to a side that has all checked in, against
  one with a player who hasn't. It's given even if the night closes at that moment.
- A match counts as played only if both sides reported the same score. Different scores make it
  disputed, which frees its board and keeps both reports. One side's score is only disputed once the
  time to confirm is up, or the night closes.
- Until the night closes, a fixture is only carried over if it no longer fits, or both sides missed
  its call. One with a reported score never is.
- No fixture is lost, an outcome never changes, and closing leaves every fixture with one.

Outside that state:
- The desk only opens if its closing time is no later than today's date, or at most 12 hours away,
  by the clock as it's read then. That every other closing time is allowed is only tested.
- Each side has one row in its table. Each played or forfeited match counts there once, for the
  right side, and nothing else counts. The rows' order and places follow the rule in NOTES.md.
- The live loop starts a call's time from a reading of its stopwatch that follows the announcement.
- That stopwatch counts the time that really passed between two readings, unless they're over 2
  seconds apart, whatever the computer's clock says.
- A typed line can't save a match whose time was up when it arrived, or forfeit one whose time
  wasn't.
- The live loop ends with an outcome for every fixture, even if its output is lost.

The proofs are about calls that return, so they don't rule out a crash. "Shown" means that the
system has accepted the write. A stopped terminal or a full pipe is allowed for, but the caller
can't tell if a line is waiting in a pipe that has room, or in a later program, such as `tee`.

## What's checked as it runs
- Each fixture has one player on each side or two on each, all different, and each option is in its
  range. The proofs rely on these.

## What's only tested
- The rest of the live loop: that it asks for calls until there are none, wakes for each alarm,
  reads the stopwatch every second, and times lines, signals and the end of the input by when they
  came. It's tested on a simulated machine, with the output held up and the clock jumping at
  generated times, and by the scripts in test/. One of those stops a real terminal and the program
  itself, and one plays a round robin of 100 players.
- Reading the options, the fixture list and the typed lines, and finding the closing time. That
  includes which names are refused, and which spellings are one player. The proofs take the players
  as the list was read.
- That the desk passes each request on to the night, with the right score and time: whole nights are
  compared with a plain model.
- All that's printed, including the Points column and the account of every fixture.

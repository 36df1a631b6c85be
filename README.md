# Carrom Club Night Caller
Calls a round robin's matches to free boards as results arrive. It looks after check-ins, rest,
absences and disputed scores, and ends the night with the standings and an account of every fixture.

## Running a night
`stet build` writes the program to tmp/main. List the fixtures, and start it:

    cat > thursday.txt <<'END'
    round robin: Asha, Ben, Chitra, Dev   # each plays all the others, and pairs work too
    Asha & Ben vs Chitra & Dev            # one fixture
    END
    tmp/main thursday.txt --boards 2 --closes 22:00

It announces matches, and players type at its keyboard:

| Type | To |
|-|-|
| `here Asha` | check in after a call. Play begins when all the match's players have |
| `score Asha 25-12` | report a score, **with your own points first**. Ben then types `score Ben 12-25` |
| `status` | see the boards, who's absent and how much is left |
| `standings` | see the tables so far |
| `close` | end the night early, as Ctrl-C and the end of the input also do |

    19:00:00 Board 1: Asha vs Ben. Check in within 5m.
    19:00:00 Board 2: Chitra vs Dev. Check in within 5m.
    19:01:10 Board 1: Asha vs Ben, waiting for Ben
    19:01:30 Board 1: Asha vs Ben, under way
    19:02:00 Board 2: Chitra vs Dev, waiting for Dev
    19:05:00 Forfeited: Chitra vs Dev, walkover to Chitra, Dev absent
    19:24:00 Board 1: Asha vs Ben, Asha reported 25-12, waiting for the other side
    19:24:20 Played: Asha vs Ben, 25-12

| Option | Default | The time |
|-|-|-|
| `--rest` | 5m | that a player rests after a match |
| `--check-in` | 5m | to check in after a call |
| `--confirm` | 5m | for the second side to report a score |
| `--singles`, `--doubles` | 30m, 40m | to allow for a match, after its check-in |

Nothing is saved, so keep the output if you need it. The lines under "Carried over" can be pasted
into the next night's list. The exit code is 1 if the input broke, 2 if the night couldn't begin,
and 3 if output was lost.

## What's proved
These hold for the night's state (src/night.stet), for any reports and any times that it's given:
- Nobody is on two boards at once, and no board has two matches.
- Nobody is called until their rest after a played or disputed match is over.
- A match is only called if its check-in and its length both fit before closing time.
- The search for a match to call only comes up empty if every board is taken, or no match can be
  called. This one trusts the code's own tests for "busy or resting" and "there's time".
- A match counts as played only if both sides reported the same score. Different scores make it
  disputed, which frees its board. Disputed matches make no difference to the standings.
- A walkover is only given after a call whose check-in time has run out, and only to a side that
  isn't still awaited. A player who checks in is no longer awaited.
- No fixture is lost, an outcome never changes, and closing leaves every fixture with one.

## What's only tested
- Who goes first, the singles points, and waking for each deadline: whole nights are compared with a
  plain model. The order of the tables and the doubles points have example tests.
- Reading the fixture list and the typed lines, finding the closing time, and all that's printed.
- The live loop that gives the state its lines and times, and signals: on a simulated machine, and
  by the scripts in test/, one of which plays a round robin of 100 players.

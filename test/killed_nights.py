#!/usr/bin/env python3
"""Plays a round robin on one book through the built program, $PROGRAM, which is often killed."""
import contextlib
import itertools
import os
import random
import re
import resource
import subprocess
import time

from helpers import start_night

PLAYERS = int(os.environ.get("PLAYERS", 24))
FIXTURES = PLAYERS * (PLAYERS - 1) // 2
LINE = re.compile(r"[-\d]{10}T[:\d]{8}Z (Board \d: \d+ vs \d+, under way|Played: .*, 25-12)")


def start(book="book", **options):
    return start_night(
        f"--book {book} --boards 4 --rest 0s",
        stdin=subprocess.PIPE, stdout=subprocess.PIPE, stderr=subprocess.PIPE, text=True, **options,
    )


def booked_results():
    with open("book") as file:
        lines = file.read().splitlines()
    assert all(LINE.fullmatch(line) for line in lines), lines
    results = [line[21:] for line in lines if "Played" in line]
    assert len(set(results)) == len(results), results
    return set(results)


def play(caller, settled, limit):
    """Answers calls until `limit` results have been announced, and returns those."""
    announced = set()
    for line in caller.stdout:
        words = line[9:].strip()
        if words.startswith("Played: "):
            announced.add(words)
        elif found := re.fullmatch(r"Board \d+: (\d+) vs (\d+)(\. Check in.*|, under way)", words):
            home, away, news = found.groups()
            assert f"Played: {home} vs {away}, 25-12" not in settled, line
            if news.startswith("."):
                typed = f"here {home}\nhere {away}\n"
            else:
                typed = f"score {home} 25-12\nscore {away} 12-25\n"
            with contextlib.suppress(BrokenPipeError):  # A failed write may have ended the night.
                os.write(caller.stdin.fileno(), typed.encode())
        if len(announced) == limit or words == "The night is over":
            break
    return announced


with open("night", "w") as file:
    file.write("round robin: " + ", ".join(str(number) for number in range(PLAYERS)))
os.symlink("book", "link")

# A file that may not grow past 1,000 bytes closes the night, part of the way through a line.
with start(preexec_fn=lambda: resource.setrlimit(resource.RLIMIT_FSIZE, (1000, 1000))) as caller:
    announced = play(caller, set(), None)
    assert f"{FIXTURES:,} fixtures: " in caller.stdout.read()
    assert caller.wait() == 4 and "couldn't be written" in caller.stderr.read()
assert announced and announced == booked_results()

draw = random.Random(1)
for night in itertools.count():
    settled = booked_results()
    if len(settled) == FIXTURES:
        break
    with start() as caller:
        announced = play(caller, settled, draw.randint(1, FIXTURES // 10))

        # The caller is still writing the results of other boards.
        if night % 2 and len(settled | announced) < FIXTURES - 10:
            with start("link") as second:
                assert second.wait(20) == 2 and "another night" in second.stderr.read()
        time.sleep(draw.random() / 200)
        caller.kill()
        announced |= {line[9:].strip() for line in caller.stdout if " Played: " in line}
    assert settled | announced <= booked_results()

with start("link") as caller:
    assert f"fixtures: {FIXTURES:,} played, 0 forfeited" in caller.stdout.read()
assert caller.returncode == 0 and os.path.islink("link")
assert not [name for name in os.listdir() if name.startswith(".")], os.listdir()

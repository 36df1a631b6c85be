#!/usr/bin/env python3
"""Runs the built program, $PROGRAM, on a real terminal that's held up by Ctrl-S or a stop."""
import contextlib
import os
import pty
import re
import select
import shutil
import signal
import subprocess
import time

from helpers import start_night

HOLD, RELEASE, END_OF_INPUT = "\x13", "\x11", "\x04"
CHECK_IN = 3  # seconds


class Terminal:
    def __init__(self, descriptor, caller):
        self.descriptor = descriptor
        self.caller = caller
        self.shown = ""

    def type(self, keys):
        os.write(self.descriptor, keys.encode())

    def wait_for(self, text):
        while text not in self.shown:
            is_ready = select.select([self.descriptor], [], [], 20)[0]
            assert is_ready, f"expected {text!r}, but got:\n{self.shown}"
            self.shown += os.read(self.descriptor, 4096).decode()


@contextlib.contextmanager
def night(fixtures, options="", stdout=None):
    with open("night", "w") as file:
        file.write(fixtures)
    ours, theirs = pty.openpty()
    caller = start_night(
        f"--boards 1 --check-in {CHECK_IN}s --rest 2s {options}",
        stdin=theirs, stdout=stdout or theirs, stderr=theirs,
    )
    try:
        terminal = Terminal(ours, caller)
        if not stdout:
            terminal.wait_for("Board 1: A vs B. Check in")
        yield terminal
    finally:
        caller.kill()
        caller.wait()


# The second call is made while the output is held, when A has rested. C answers once it's shown.
with night("A vs B\nA vs C\n") as terminal:
    terminal.type("here A\nhere B\nscore A 9-0\nscore B 0-9\n")
    terminal.wait_for("Played: A vs B")
    terminal.type(HOLD)
    time.sleep(3)
    terminal.type("here A\n")
    time.sleep(CHECK_IN)
    terminal.type(RELEASE)
    terminal.wait_for("Board 1: A vs C, waiting for C")
    terminal.type("here C\n")
    terminal.wait_for("Board 1: A vs C, under way")

# B checks in on time, while the desk is stuck on its answer to a line before that.
for line in ["status", "a typing mistake"]:
    with night("A vs B\n") as terminal:
        terminal.type(f"{HOLD}{line}\n")
        time.sleep(0.5)
        terminal.type("here A\nhere B\n")
        time.sleep(CHECK_IN)
        terminal.type(RELEASE)
        terminal.wait_for("Board 1: A vs B, under way")

# B checks in on time, while the program is stopped, as it is by Ctrl-Z.
with night("A vs B\n") as terminal:
    terminal.type("here A\n")
    terminal.wait_for("Board 1: A vs B, waiting for B")
    terminal.caller.send_signal(signal.SIGSTOP)
    time.sleep(0.5)
    terminal.type("here B\n")
    time.sleep(CHECK_IN + 1)
    terminal.caller.send_signal(signal.SIGCONT)
    terminal.wait_for("Board 1: A vs B, under way")

# The pipe takes the summary, but nobody passes it on, as when Ctrl-C ends `tee` a moment later.
with night("A vs B\n", stdout=subprocess.PIPE) as terminal:
    Terminal(terminal.caller.stdout.fileno(), terminal.caller).wait_for("Board 1: A vs B")
    terminal.caller.send_signal(signal.SIGINT)
    terminal.wait_for("1 fixture: 0 played, 0 forfeited, 0 disputed, 1 carried over")

# The input ends after the deadline, while the desk is stuck, so closing gives the walkover. It
# isn't announced, since the book has been replaced and the write fails.
with night("A vs B\n", "--book book") as terminal:
    terminal.type("here A\n")
    terminal.wait_for("Board 1: A vs B, waiting for B")
    terminal.type(f"{HOLD}status\n")
    os.replace(shutil.copy("book", "copy"), "book")
    time.sleep(CHECK_IN + 1)
    terminal.type(END_OF_INPUT)
    time.sleep(0.5)
    terminal.type(RELEASE)
    terminal.wait_for("Z Forfeited: A vs B, walkover to A, B absent")
    output, errors = terminal.shown.split("carrom: the book couldn't be written")
    assert "Forfeited:" not in output and re.search(r"night is over\s+Singles standings", output)
    assert "1 fixture: 0 played, 1 forfeited" in output and "Forfeited:" in errors
    assert terminal.caller.wait(20) == 4 and os.path.getsize("book") == 0

#!/usr/bin/env python3
"""Stalls each call on a file in turn, by strace, as the built program, $PROGRAM, records a match.

Dev checks in on time during each stall, which lasts until after his deadline. That has to
count even if a signal follows it.
"""
import collections
import concurrent.futures
import os
import pathlib
import re
import subprocess
import sys
import time

from helpers import start_night

CHECK_IN, BEN_COMES, STALL = 4, 2.5, 1.8  # seconds
FILE_CALLS = "%file,%fstat,%fstatfs,pwrite64,preadv2,flock,fchmod,close"

# The caller's reader gives way to its other tasks after some number of lines. With these ahead of
# Dev's, it needs several turns to reach that, and the desk has to wait for them all.
BLANK_LINES = b"\n" * 3000


def night(name, tracing, is_signaled=False):
    """Runs a night in a folder of its own, with its output in a file there, and returns that."""
    folder = pathlib.Path(name)
    folder.mkdir()
    (folder / "night").write_text("Asha vs Ben\nChitra vs Dev\n")
    with open(folder / "out", "w") as out, start_night(
        f"--book book --boards 2 --check-in {CHECK_IN}s",
        under=["strace", "-D", "-o", "calls", *tracing],
        stdin=subprocess.PIPE, stdout=out, cwd=folder, bufsize=0,
    ) as caller:
        while caller.poll() is None and "Dev. Check in" not in (folder / "out").read_text():
            time.sleep(0.02)
        caller.stdin.write(b"here Asha\nhere Chitra\n")
        time.sleep(BEN_COMES)
        caller.stdin.write(b"here Ben\n")
        time.sleep(0.2)
        caller.stdin.write(BLANK_LINES + b"here Dev\n")
        if is_signaled:
            time.sleep(0.5)
            caller.terminate()
        time.sleep(STALL)
    return (folder / "out").read_text()


def calls_of_first_write():
    """Returns the name of each call that follows Ben's check-in, and its number among those."""
    night("plain", ["-e", f"trace={FILE_CALLS},read,write"])
    counts, calls = collections.Counter(), None
    for line in pathlib.Path("plain/calls").read_text().splitlines():
        name = re.match(r"\w*", line).group()
        counts[name] += 1
        if "here Ben" in line:
            calls = []
        elif calls and line.startswith("write(1,"):
            return calls
        elif calls is not None and name not in ("read", "write"):
            calls.append((name, counts[name]))


def is_on_time(case):
    name, number, is_signaled = case
    folder = f"{name}-{number}-{is_signaled}"
    # Only writes to the output are counted, and not those that wake the program's threads.
    only = ["-P", os.path.abspath(f"{folder}/out")] if name == "write" else []
    delay = f"inject={name}:delay_enter={STALL}s:when={number}"
    output = night(folder, [*only, "-e", f"trace={name}", "-e", delay], is_signaled)
    assert "DELAYED" in pathlib.Path(f"{folder}/calls").read_text(), case
    return "Board 2: Chitra vs Dev, under way" in output


if subprocess.run("strace true", shell=True, capture_output=True).returncode != 0:
    pathlib.Path(os.environ["SKIP_FILE"]).write_text("strace can't run here")
    sys.exit()

# The output's eighth line says that Ben's match is under way.
calls = calls_of_first_write() + [("write", 8)]
assert len(calls) > 10, calls
cases = [(*call, is_signaled) for call in calls for is_signaled in (False, True)]
with concurrent.futures.ThreadPoolExecutor(24) as pool:
    late = [case for case, is_right in zip(cases, pool.map(is_on_time, cases)) if not is_right]
assert not late, f"Dev was late after {len(late)} of {len(cases)} stalls: {late}"

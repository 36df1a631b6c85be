"""What the Python scripts share. They run the built program, $PROGRAM, on the real clock."""
import os
import subprocess
import time


def start_night(options, under=(), **popen_options):
    """Starts a night of two hours on the list "night", perhaps under another command."""
    closes = time.strftime("%H:%M", time.gmtime(time.time() + 7200))
    command = [*under, os.environ["PROGRAM"], "night", "--closes", closes, *options.split()]
    return subprocess.Popen(command, env={**os.environ, "TZ": "UTC"}, **popen_options)

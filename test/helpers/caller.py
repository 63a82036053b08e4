"""Runs the example caller and the other programs that hosts.sh builds in dist/. An outcome is a
status, the paper and what was reported."""
import os
import subprocess
import tempfile

from helpers.devices import CTRL_D, open_terminal

RECEIPT = "dist/receipt"
SHORT_PROGRAMS = "dist/readme", "dist/holding"
PIPE = subprocess.PIPE

# No hold, a short one and the longest.
HOLDS = [], ["--hold", "2"], ["--hold", "100"]

# Some of its reports.
NOT_CELLS = "expected cells, like |  |  |"
NOT_FLOORS = "expected floors, like +--+  +"
WRONG_WIDTH = "this row isn't as wide as the top edge"
STOPS = "the drawing stops before its bottom edge"
UNREADABLE = "can't read the drawing"


def run(command, **options):
    """Runs any program to its end, and returns the outcome. The options are subprocess.run's."""
    options = {"stdout": PIPE, "stderr": PIPE, **options}
    done = subprocess.run(command, text=True, timeout=60, **options)
    return done.returncode, done.stdout, done.stderr


def start(*arguments, **options):
    """Starts the caller, with an unbuffered pipe for each stream that isn't given."""
    options = {"stdin": PIPE, "stdout": PIPE, "stderr": PIPE, "bufsize": 0, **options}
    return subprocess.Popen([RECEIPT, *arguments], **options)


def outcome_of(receipt):
    """Waits for a caller that was started. A stream that isn't a pipe gives None."""
    streams = receipt.communicate(timeout=60)
    return receipt.returncode, *(None if it is None else it.decode() for it in streams)


def preloading(library, **settings):
    """An environment in which a program loads one of this folder's C files."""
    return os.environ | {"LD_PRELOAD": f"dist/{library}.so", **settings}


def reading(source, *arguments):
    return run([RECEIPT, *arguments], stdin=source)


def piped(drawing, *arguments, **options):
    return run([RECEIPT, *arguments], input=drawing, **options)


def from_file(drawing, *arguments):
    with tempfile.TemporaryFile("w+") as file:
        file.write(drawing)
        file.seek(0)
        return reading(file, *arguments)


def typed(drawing, *arguments):
    with open_terminal() as (keyboard, terminal):
        keyboard.write((drawing + CTRL_D).encode())
        return reading(terminal, *arguments)

"""Pipes and pseudo-terminals that stand in for the example caller's input and printer."""
import contextlib
import os
import pathlib
import select
import termios
import time
import tty

CTRL_D = "\x04"


@contextlib.contextmanager
def open_pipe():
    reader, writer = os.pipe()
    with open(writer, "wb", buffering=0) as drawer, open(reader) as pipe:
        yield drawer, pipe


@contextlib.contextmanager
def open_terminal():
    """Gives a keyboard, and the terminal that it types at."""
    outside, inside = os.openpty()
    with open(outside, "wb", buffering=0) as keyboard, open(inside) as terminal:
        settings = termios.tcgetattr(terminal)
        settings[3] &= ~termios.ECHO
        termios.tcsetattr(terminal, termios.TCSANOW, settings)
        yield keyboard, terminal


def wait_until_idle(process, source):
    """Waits until the process has exited, or else is waiting with no line left in `source`."""
    deadline = time.monotonic() + 60
    while process.poll() is None:
        has_read_all = not select.select([source], [], [], 0)[0]
        state = pathlib.Path(f"/proc/{process.pid}/stat").read_text().rpartition(") ")[2][0]
        if has_read_all and state == "S":
            return
        assert time.monotonic() < deadline, "the caller never came to rest"
        time.sleep(0.001)


class SerialPrinter(contextlib.ExitStack):
    """A printer on a terminal device. The caller writes to `port`."""

    def __init__(self, is_blocking=True):
        super().__init__()
        outside, inside = os.openpty()
        self.cable = self.enter_context(open(outside, "rb", buffering=0))
        self.port = self.enter_context(open(inside, "wb", buffering=0))
        tty.setraw(self.port)
        os.set_blocking(inside, is_blocking)
        self.paper = ""

    def collect(self):
        """Returns all that has printed so far."""
        while not self.cable.closed and select.select([self.cable], [], [], 0)[0]:
            self.paper += self.cable.read(65536).decode()
        return self.paper

    def unplug(self):
        self.collect()
        self.cable.close()

    def pause(self):
        termios.tcflow(self.port, termios.TCOOFF)

    def resume(self):
        termios.tcflow(self.port, termios.TCOON)

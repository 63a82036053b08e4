"""Closes the example caller's terminal. hosts.sh builds it, and passes its path."""
import contextlib
import fcntl
import pathlib
import signal
import subprocess
import sys
import termios
import unittest

from bad_lines_test import RECEIPT, from_file, open_terminal
from devices import wait_until_idle

HEART = pathlib.Path("examples/heart.txt").read_text().splitlines(keepends=True)


@contextlib.contextmanager
def start_at(terminal, arguments, **streams):
    """Starts the caller at its own terminal, with the printer elsewhere."""
    def log_in():
        fcntl.ioctl(terminal, termios.TIOCSCTTY, 0)
        signal.signal(signal.SIGHUP, signal.SIG_DFL)  # Even if the tests run under nohup.

    streams = {"stdin": terminal, "stdout": subprocess.PIPE, "stderr": terminal, **streams}
    with subprocess.Popen(
        [*RECEIPT, *arguments], **streams, text=True, start_new_session=True, preexec_fn=log_in,
    ) as receipt:
        try:
            yield receipt
        finally:
            receipt.kill()


def type_and_close(lines, *arguments, **streams):
    with open_terminal() as (keyboard, terminal), start_at(terminal, arguments, **streams) as receipt:
        keyboard.write("".join(lines).encode())
        wait_until_idle(receipt, terminal)
        keyboard.close()
        paper, said = receipt.communicate(timeout=60)
    return receipt.returncode, paper, said


class Examples(unittest.TestCase):
    def test_closing_the_terminal_finishes_the_maze(self):
        for arguments in [], ["--hold", "5"], ["--hold", "100"]:
            with self.subTest(arguments=arguments):
                _, paper, _ = from_file("".join(HEART), *arguments)
                self.assertEqual(type_and_close(HEART, *arguments), (1, paper, None))

    def test_half_a_row_is_left_out(self):
        _, paper, _ = from_file("".join(HEART[:7]), "--hold", "5")
        self.assertEqual(type_and_close(HEART[:8], "--hold", "5"), (1, paper, None))


unittest.main(argv=sys.argv[:1])

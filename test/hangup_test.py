"""Closes the example caller's terminal."""
import contextlib
import fcntl
import itertools
import os
import signal
import termios
import unittest

from helpers.caller import HOLDS, PIPE, from_file, outcome_of, start, typed
from helpers.devices import CTRL_D, SerialPrinter, open_pipe, open_terminal, wait_until_idle
from helpers.drawings import HEART, HEART_LINES, SHORT_MAZE, scribbles


@contextlib.contextmanager
def start_at(terminal, arguments, **streams):
    """Starts the caller at its own terminal, with the printer elsewhere."""
    def log_in():
        fcntl.ioctl(terminal, termios.TIOCSCTTY, 0)
        signal.signal(signal.SIGHUP, signal.SIG_DFL)  # Even if the tests run under nohup.

    streams = {"stdin": terminal, "stderr": terminal, **streams}
    with start(*arguments, **streams, start_new_session=True, preexec_fn=log_in) as receipt:
        try:
            yield receipt
        finally:
            receipt.kill()


def type_and_close(lines, *arguments, is_reading=True, **streams):
    """A read that's under way as the terminal closes fails, but a later one finds the end."""
    with (
        open_terminal() as (keyboard, terminal),
        SerialPrinter() as printer,
        start_at(terminal, arguments, stdout=printer.port, **streams) as receipt,
    ):
        keyboard.write("".join(lines).encode())
        wait_until_idle(receipt, terminal)
        if not is_reading:
            receipt.send_signal(signal.SIGSTOP)
            os.waitpid(receipt.pid, os.WUNTRACED)

        # A closing terminal ends the read a moment before it starts to refuse reports. The printer
        # waits until that's over, so the caller can't list its last changes in between.
        printer.pause()
        keyboard.close()  # This also wakes a caller that's stopped.
        printer.resume()
        code, _, said = outcome_of(receipt)
        return code, printer.collect(), said


class Examples(unittest.TestCase):
    def test_closing_the_terminal_finishes_the_maze(self):
        for arguments in [], ["--hold", "5"], ["--hold", "100"]:
            with self.subTest(arguments=arguments):
                _, paper, _ = from_file(HEART, *arguments)
                self.assertEqual(type_and_close(HEART, *arguments), (1, paper, None))

    def test_closing_the_terminal_is_no_failure_if_no_report_is_lost(self):
        for arguments in [], ["--hold", "2"]:
            self.assertEqual(type_and_close(SHORT_MAZE, *arguments), (0, SHORT_MAZE, None))

    def test_a_hangup_signal_alone_does_nothing(self):
        lines = SHORT_MAZE.splitlines(keepends=True)
        for arguments in [], ["--hold", "2"]:
            with (
                open_terminal() as (keyboard, terminal),
                start_at(terminal, arguments, stderr=PIPE) as receipt,
            ):
                keyboard.write("".join(lines[:3]).encode())
                wait_until_idle(receipt, terminal)
                receipt.send_signal(signal.SIGHUP)
                wait_until_idle(receipt, terminal)
                keyboard.write(("".join(lines[3:]) + CTRL_D).encode())
                self.assertEqual(outcome_of(receipt), (0, SHORT_MAZE, ""))

    def test_half_a_row_is_left_out(self):
        _, paper, _ = from_file("".join(HEART_LINES[:7]), "--hold", "5")
        self.assertEqual(type_and_close(HEART_LINES[:8], "--hold", "5"), (1, paper, None))

    def test_a_line_that_was_sent_without_its_newline_is_used(self):
        drawing = HEART.rstrip()
        for is_reading in True, False:
            self.assertEqual(
                type_and_close(drawing + CTRL_D, is_reading=is_reading, stderr=PIPE),
                from_file(drawing))


class AnyTime(unittest.TestCase):
    def test_closing_the_terminal_ends_any_drawing_as_ctrl_d_does(self):
        drawings = ["".join(HEART_LINES[:count]) for count in range(len(HEART_LINES) + 1)]
        drawings += scribbles(30)
        for drawing, arguments, is_reading in itertools.product(drawings, HOLDS, [True, False]):
            with self.subTest(drawing=drawing, arguments=arguments, is_reading=is_reading):
                self.assertEqual(
                    type_and_close(drawing, *arguments, is_reading=is_reading, stderr=PIPE),
                    typed(drawing, *arguments))

    def test_a_drawing_from_a_pipe_goes_on_to_its_end(self):
        for arguments, count in itertools.product(HOLDS, range(len(HEART_LINES) + 1)):
            with (
                self.subTest(arguments=arguments, count=count),
                open_terminal() as (keyboard, terminal),
                open_pipe() as (drawer, pipe),
                start_at(terminal, arguments, stdin=pipe) as receipt,
            ):
                drawer.write("".join(HEART_LINES[:count]).encode())
                wait_until_idle(receipt, pipe)
                keyboard.close()
                drawer.write("".join(HEART_LINES[count:]).encode())
                drawer.close()

                # The last row's changes can't be listed.
                self.assertEqual(outcome_of(receipt), (1, from_file(HEART, *arguments)[1], None))

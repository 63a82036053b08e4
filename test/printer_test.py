"""Runs the example caller with a printer that fails. hosts.sh builds it, and passes its path."""
import contextlib
import pathlib
import subprocess
import sys
import unittest

from bad_lines_test import RECEIPT, from_file, open_pipe
from devices import SerialPrinter, wait_until_idle

HEART = pathlib.Path("examples/heart.txt").read_text().splitlines(keepends=True)
CANT_PRINT = "can't print: .+\n"


def print_on(printer, steps, *arguments):
    """Each step is either some lines to give, or something to do to the printer."""
    with open_pipe() as (drawer, pipe), subprocess.Popen(
        [*RECEIPT, *arguments], stdin=pipe, stdout=printer.port, stderr=subprocess.PIPE, text=True,
    ) as receipt, contextlib.closing(drawer):
        for step in steps:
            if callable(step):
                step()
            else:
                drawer.write("".join(step).encode())
                wait_until_idle(receipt, pipe)
        drawer.close()
        _, said = receipt.communicate(timeout=60)
    return receipt.returncode, printer.collect(), said


class Examples(unittest.TestCase):
    def check_stops_after_row_1(self, outcome):
        self.assertEqual(outcome[:2], (1, "".join(HEART[:3])))
        self.assertRegex(outcome[2], rf"\A{CANT_PRINT}\Z")

    def test_an_unplugged_printer_is_reported(self):
        for arguments, given in ([], 5), (["--hold", "2"], 7):
            with self.subTest(arguments=arguments), SerialPrinter() as printer:
                self.check_stops_after_row_1(
                    print_on(printer, [HEART[:given], printer.unplug, HEART[given:]], *arguments))

    def pause_for_lines_6_to_9(self, is_blocking):
        with SerialPrinter(is_blocking) as printer:
            return print_on(
                printer, [HEART[:5], printer.pause, HEART[5:9], printer.resume, HEART[9:]])

    def test_a_paused_port_that_does_not_wait_is_reported(self):
        self.check_stops_after_row_1(self.pause_for_lines_6_to_9(is_blocking=False))

    def test_a_paused_port_that_waits_gets_the_whole_maze(self):
        self.assertEqual(self.pause_for_lines_6_to_9(is_blocking=True), from_file("".join(HEART)))


unittest.main(argv=sys.argv[:1])

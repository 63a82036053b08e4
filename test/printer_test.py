"""Runs the example caller and the README's programs with a printer that fails. hosts.sh builds
them and flaky_printer.c in dist/, and passes the caller's path."""
import contextlib
import itertools
import os
import pathlib
import re
import subprocess
import sys
import unittest

from bad_lines_test import RECEIPT, from_file, open_pipe
from devices import SerialPrinter, wait_until_idle

HEART = pathlib.Path("examples/heart.txt").read_text().splitlines(keepends=True)
CANT_PRINT = "can't print: .+\n"
HOLDS = [], ["--hold", "2"], ["--hold", "100"]


def print_on(printer, steps, *arguments):
    """Each step is either some lines to give, or something to do to the printer."""
    with open_pipe() as (drawer, pipe), subprocess.Popen(
        [*RECEIPT, *arguments], stdin=pipe, stdout=printer.port, stderr=subprocess.PIPE, text=True,
    ) as receipt, contextlib.closing(drawer):
        for step in steps:
            if callable(step):
                step()
            else:
                drawer.write("".join(step).encode())
                wait_until_idle(receipt, pipe)
        drawer.close()
        _, said = receipt.communicate(timeout=60)
    return receipt.returncode, printer.collect(), said


class Examples(unittest.TestCase):
    def check_stops_after_row_1(self, outcome):
        self.assertEqual(outcome[:2], (1, "".join(HEART[:3])))
        self.assertRegex(outcome[2], rf"\A{CANT_PRINT}\Z")

    def test_an_unplugged_printer_is_reported(self):
        for arguments, given in ([], 5), (["--hold", "2"], 7):
            with self.subTest(arguments=arguments), SerialPrinter() as printer:
                self.check_stops_after_row_1(
                    print_on(printer, [HEART[:given], printer.unplug, HEART[given:]], *arguments))

    def pause_for_lines_6_to_9(self, is_blocking):
        with SerialPrinter(is_blocking) as printer:
            return print_on(
                printer, [HEART[:5], printer.pause, HEART[5:9], printer.resume, HEART[9:]])

    def test_a_paused_port_that_does_not_wait_is_reported(self):
        self.check_stops_after_row_1(self.pause_for_lines_6_to_9(is_blocking=False))

    def test_a_paused_port_that_waits_gets_the_whole_maze(self):
        self.assertEqual(self.pause_for_lines_6_to_9(is_blocking=True), from_file("".join(HEART)))


def print_on_flaky_printer(program, room, drawing=""):
    flaky = {"LD_PRELOAD": "dist/flaky_printer.so", "FAIL_AFTER": str(room)}
    done = subprocess.run(
        program, input=drawing, env=os.environ | flaky, capture_output=True, text=True, timeout=60)
    return done.returncode, done.stdout, done.stderr


class AnyFailure(unittest.TestCase):
    def check(self, outcome, right_outcome):
        """The paper has no hole in it, and what's said of it is true."""
        (code, paper, said), (_, right_paper, changes) = outcome, right_outcome
        if paper == right_paper:
            return self.assertEqual(outcome, right_outcome)

        rows_taken = (paper.count("\n") - 1) // 2
        listed = [line for line, row in re.findall(r"(row (\d+): .*\n)", changes)
                  if int(row) <= rows_taken]
        self.assertEqual((code, paper), (1, right_paper[:len(paper)]))
        self.assertRegex(said, rf"\A{''.join(listed)}{CANT_PRINT}\Z")

    def test_a_port_can_fail_between_any_two_lines(self):
        for arguments in HOLDS:
            right = from_file("".join(HEART), *arguments)
            for start, end in itertools.combinations(range(len(HEART) + 1), 2):
                before, during, after = HEART[:start], HEART[start:end], HEART[end:]
                with self.subTest(arguments=arguments, start=start, end=end):
                    with SerialPrinter(is_blocking=False) as printer:
                        steps = [before, printer.pause, during, printer.resume, after]
                        self.check(print_on(printer, steps, *arguments), right)
                    with SerialPrinter() as printer:
                        steps = [before, printer.pause, during, printer.resume, after]
                        self.assertEqual(print_on(printer, steps, *arguments), right)
                    with SerialPrinter() as printer:
                        steps = [before, printer.pause, during, printer.unplug, after]
                        self.check(print_on(printer, steps, *arguments), right)

    def check_failing_once(self, drawing, stride):
        for arguments in HOLDS:
            right = from_file(drawing, *arguments)
            for room in range(0, len(right[1]) + 1, stride):
                with self.subTest(arguments=arguments, room=room):
                    outcome = print_on_flaky_printer([*RECEIPT, *arguments], room, drawing)
                    self.assertTrue(outcome[1] == right[1][:room])
                    self.check(outcome, right)

    def test_a_printer_can_fail_once_at_any_byte(self):
        self.check_failing_once("".join(HEART), stride=1)

    def test_a_printer_can_fail_once_in_a_row_that_takes_several_writes(self):
        cells, floors = "|" + "   " * 4999 + "  |\n", "+" + "--+" * 5000 + "\n"
        self.check_failing_once(floors + (cells + floors) * 2, stride=3001)

    def test_the_readmes_programs_print_nothing_after_a_failure(self):
        for program in "dist/readme1", "dist/readme2":
            paper = subprocess.check_output([program], text=True, timeout=60)
            for room in range(len(paper) + 1):
                with self.subTest(program=program, room=room):
                    self.assertEqual(
                        print_on_flaky_printer([program], room),
                        (0 if room == len(paper) else 1, paper[:room], ""))


unittest.main(argv=sys.argv[:1])

"""Runs the example caller and the two short programs with a printer that fails."""
import contextlib
import itertools
import re
import unittest

from helpers.caller import (
    HOLDS, RECEIPT, SHORT_PROGRAMS, from_file, outcome_of, preloading, run, start)
from helpers.devices import SerialPrinter, open_pipe, wait_until_idle
from helpers.drawings import HEART, HEART_LINES

CANT_PRINT = "can't print: .+\n"


def split_heart(first, end):
    return HEART_LINES[:first], HEART_LINES[first:end], HEART_LINES[end:]


def print_on(printer, steps, *arguments):
    """Each step is either some lines to give, or something to do to the printer."""
    with (
        open_pipe() as (drawer, pipe),
        start(*arguments, stdin=pipe, stdout=printer.port) as receipt,
        contextlib.closing(drawer),
    ):
        for step in steps:
            if callable(step):
                step()
            else:
                drawer.write("".join(step).encode())
                wait_until_idle(receipt, pipe)
        drawer.close()
        code, _, said = outcome_of(receipt)
    return code, printer.collect(), said


class Examples(unittest.TestCase):
    def check_stops_after_row_1(self, outcome):
        self.assertEqual(outcome[:2], (1, "".join(HEART_LINES[:3])))
        self.assertRegex(outcome[2], rf"\A{CANT_PRINT}\Z")

    def test_an_unplugged_printer_is_reported(self):
        for arguments, given in ([], 5), (["--hold", "2"], 7):
            with self.subTest(arguments=arguments), SerialPrinter() as printer:
                steps = [HEART_LINES[:given], printer.unplug, HEART_LINES[given:]]
                self.check_stops_after_row_1(print_on(printer, steps, *arguments))

    def pause_for_lines_6_to_9(self, is_blocking):
        before, during, after = split_heart(5, 9)
        with SerialPrinter(is_blocking) as printer:
            return print_on(printer, [before, printer.pause, during, printer.resume, after])

    def test_a_paused_port_that_does_not_wait_is_reported(self):
        self.check_stops_after_row_1(self.pause_for_lines_6_to_9(is_blocking=False))

    def test_a_paused_port_that_waits_gets_the_whole_maze(self):
        self.assertEqual(self.pause_for_lines_6_to_9(is_blocking=True), from_file(HEART))


def print_on_flaky_printer(program, room, drawing=""):
    return run(program, input=drawing, env=preloading("flaky_printer", FAIL_AFTER=str(room)))


class AnyFailure(unittest.TestCase):
    def check(self, outcome, right_outcome):
        """The paper has no hole in it, and what's said of it is true."""
        (code, paper, said), (_, right_paper, changes) = outcome, right_outcome
        if paper == right_paper:
            return self.assertEqual(outcome, right_outcome)

        rows_taken = (paper.count("\n") - 1) // 2
        listed = [line for line, row in re.findall(r"(row (\d+): .*\n)", changes)
                  if int(row) <= rows_taken]
        self.assertEqual((code, paper), (1, right_paper[:len(paper)]))
        self.assertRegex(said, rf"\A{''.join(listed)}{CANT_PRINT}\Z")

    def test_a_port_can_fail_between_any_two_lines(self):
        for arguments in HOLDS:
            right = from_file(HEART, *arguments)
            for first, end in itertools.combinations(range(len(HEART_LINES) + 1), 2):
                before, during, after = split_heart(first, end)
                with self.subTest(arguments=arguments, first=first, end=end):
                    with SerialPrinter(is_blocking=False) as printer:
                        steps = [before, printer.pause, during, printer.resume, after]
                        self.check(print_on(printer, steps, *arguments), right)
                    with SerialPrinter() as printer:
                        steps = [before, printer.pause, during, printer.resume, after]
                        self.assertEqual(print_on(printer, steps, *arguments), right)
                    with SerialPrinter() as printer:
                        steps = [before, printer.pause, during, printer.unplug, after]
                        self.check(print_on(printer, steps, *arguments), right)

    def check_failing_once(self, drawing, stride):
        for arguments in HOLDS:
            right = from_file(drawing, *arguments)
            for room in range(0, len(right[1]) + 1, stride):
                with self.subTest(arguments=arguments, room=room):
                    outcome = print_on_flaky_printer([RECEIPT, *arguments], room, drawing)
                    self.assertTrue(outcome[1] == right[1][:room])
                    self.check(outcome, right)

    def test_a_printer_can_fail_once_at_any_byte(self):
        self.check_failing_once(HEART, stride=1)

    def test_a_printer_can_fail_once_in_a_row_that_takes_several_writes(self):
        cells, floors = "|" + "   " * 4999 + "  |\n", "+" + "--+" * 5000 + "\n"
        self.check_failing_once(floors + (cells + floors) * 2, stride=3001)

    def test_the_short_programs_print_nothing_after_a_failure(self):
        for program in SHORT_PROGRAMS:
            _, paper, _ = run([program], check=True)
            for room in range(len(paper) + 1):
                with self.subTest(program=program, room=room):
                    self.assertEqual(
                        print_on_flaky_printer([program], room),
                        (0 if room == len(paper) else 1, paper[:room], ""))

"""Runs the example caller with --hold."""
import select
import signal
import unittest

from helpers.caller import NOT_CELLS, from_file, outcome_of, piped, start
from helpers.drawings import CUP, CUP_LINES, HEART, README

PAPER = CUP_LINES[:2] + ["+  +. +  +\n"] + CUP_LINES[3:]
DOOR = "row 1: opened the wall below cell 2\n"


def joined(lines):
    return "".join(lines).encode()


class Hold(unittest.TestCase):
    def test_the_readme_shows_what_a_hold_saves(self):
        papers = CUP, piped(CUP)[1], piped(CUP, "--hold", "2")[1]
        shown = "".join((" " * 6).join(lines) + "\n" for lines in zip(*map(str.splitlines, papers)))
        self.assertIn(f"--hold 2\n{shown}```", README)
        self.assertIn("favorite", piped(CUP, "--hold", "1")[2])

    def test_ties_are_broken_the_same_way_whatever_the_hold(self):
        edge = "+--+--+--+\n"
        solid = edge + ("|  |  |  |\n" + edge) * 3
        paper = edge + "|  .  .  |\n+--+--+. +\n" * 2 + "|  .  .  |\n" + edge
        sides = "right of cell 1", "right of cell 2"
        opened = {1: [*sides, "below cell 3"], 2: [*sides, "below cell 3"], 3: sides}
        changes = "".join(f"row {y}: opened the wall {at}\n" for y in opened for at in opened[y])
        for arguments in [], ["--hold", "1"], ["--hold", "100"]:
            self.assertEqual(from_file(solid, *arguments), (0, paper, changes))

    def test_a_tie_among_favorites_or_doors_is_always_broken_the_same_way(self):
        wide_cup = (
            "+  +--+--+--+\n|           |\n+  +--+--+--+\n"
            "|  *        |\n+  +**+**+**+\n|           |\n+--+--+--+  +\n")
        for arguments, change in [
            ([], "row 2: opened the favorite wall below cell 3\n"),
            (["--hold", "1"], "row 1: opened the wall below cell 3\n"),
            (["--hold", "100"], "row 1: opened the wall below cell 3\n"),
        ]:
            code, _, said = from_file(wide_cup, *arguments)
            self.assertEqual((code, said), (0, change))

    def test_a_caption_is_reported_after_the_held_rows(self):
        self.assertEqual(
            piped(CUP + "by Sam\n", "--hold", "2"),
            (1, "".join(PAPER), f"{DOOR}line 10: {NOT_CELLS}\n"))

    def test_a_row_prints_as_soon_as_enough_more_are_read_and_no_sooner(self):
        with start("--hold", "2") as receipt:
            for given, printed in [
                (CUP_LINES[:5], []), (CUP_LINES[5:6], []), (CUP_LINES[6:7], PAPER[:3]),
                (CUP_LINES[7:], PAPER[3:5]),
            ]:
                receipt.stdin.write(joined(given))
                if printed:
                    self.assertTrue(select.select([receipt.stdout], [], [], 60)[0])
                    self.assertEqual(receipt.stdout.read(1000), joined(printed))
                self.assertFalse(select.select([receipt.stdout], [], [], 0.2)[0])
            self.assertEqual(outcome_of(receipt), (0, "".join(PAPER[5:]), DOOR))

    def test_other_arguments_get_a_usage_line(self):
        holds = ["0", "101", "2x", "", "-1", "+2", " 2", "2 ", "0x2", "2.0", "4294967298", "9" * 30]
        for arguments in [["--hold", hold] for hold in holds] + [
            ["--hold"], ["--hold=2"], ["2"], [""], ["--help"], ["--hole", "2"],
            ["--hold", "2", "3"], ["--hold", "2", "--hold", "2"],
        ]:
            with self.subTest(arguments=arguments):
                self.assertEqual(
                    piped(CUP, *arguments),
                    (2, "", "usage: receipt [--hold N], where N is from 1 to 100\n"))

    def test_a_hold_is_read_in_base_ten(self):
        self.assertEqual(piped(CUP, "--hold", "09"), (0, "".join(PAPER), DOOR))

    def test_a_heart_with_no_door_still_loses_one_favorite(self):
        code, _, said = piped(HEART, "--hold", "100")
        closed = [change for change in said.splitlines() if "closed" in change]
        self.assertEqual(
            (code, said.count("\n"), len(closed), said.count("favorite")), (0, 7, 3, 1))
        self.assertEqual(closed, [it for it in piped(HEART)[2].splitlines() if "closed" in it])

    def test_ctrl_c_and_a_closed_pipe_stop_the_printer(self):
        for stop in signal.SIGINT, signal.SIGPIPE:
            # A shell's background job would inherit an ignored SIGINT.
            signal.signal(signal.SIGINT, signal.default_int_handler)
            with self.subTest(stop=stop), start("--hold", "2") as receipt:
                receipt.stdin.write(joined(CUP_LINES[:7]))
                self.assertEqual(receipt.stderr.readline(), DOOR.encode())
                if stop == signal.SIGINT:
                    receipt.send_signal(stop)
                else:
                    receipt.stdout.close()
                    receipt.stdin.close()
                self.assertEqual(receipt.wait(timeout=60), -stop)

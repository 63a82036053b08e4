"""Runs the example caller with --hold. hosts.sh builds it, and passes its path."""
import pathlib
import select
import signal
import subprocess
import sys
import unittest

from bad_lines_test import from_file

RECEIPT = sys.argv.pop(1)
PIPE = subprocess.PIPE

DEEP_CUP = pathlib.Path("examples/cup.txt").read_text().splitlines(keepends=True)
PAPER = DEEP_CUP[:2] + ["+  +. +  +\n"] + DEEP_CUP[3:]
DOOR = "row 1: opened the wall below cell 2\n"


def run(drawing, *arguments):
    done = subprocess.run(
        [RECEIPT, *arguments], input=drawing, capture_output=True, text=True, timeout=60)
    return done.returncode, done.stdout, done.stderr


def start(*arguments):
    return subprocess.Popen([RECEIPT, *arguments], stdin=PIPE, stdout=PIPE, stderr=PIPE, bufsize=0)


def joined(lines):
    return "".join(lines).encode()


class Hold(unittest.TestCase):
    def test_the_readme_shows_what_a_hold_saves(self):
        cup = "".join(DEEP_CUP)
        papers = [paper.splitlines() for paper in (cup, run(cup)[1], run(cup, "--hold", "2")[1])]
        shown = "".join((" " * 6).join(lines) + "\n" for lines in zip(*papers))
        self.assertIn(f"--hold 2\n{shown}```", pathlib.Path("README.md").read_text())
        self.assertIn("favorite", run(cup, "--hold", "1")[2])

    def test_ties_are_broken_the_same_way_whatever_the_hold(self):
        edge = "+--+--+--+\n"
        solid = edge + ("|  |  |  |\n" + edge) * 3
        paper = edge + "|  .  .  |\n+--+--+. +\n" * 2 + "|  .  .  |\n" + edge
        sides = "right of cell 1", "right of cell 2"
        opened = {1: [*sides, "below cell 3"], 2: [*sides, "below cell 3"], 3: sides}
        changes = "".join(f"row {y}: opened the wall {at}\n" for y in opened for at in opened[y])
        for arguments in [], ["--hold", "1"], ["--hold", "100"]:
            self.assertEqual(from_file(solid, *arguments), (0, paper, changes))

    def test_a_tie_among_favorites_or_doors_is_always_broken_the_same_way(self):
        wide_cup = (
            "+  +--+--+--+\n|           |\n+  +--+--+--+\n"
            "|  *        |\n+  +**+**+**+\n|           |\n+--+--+--+  +\n")
        for arguments, change in [
            ([], "row 2: opened the favorite wall below cell 3\n"),
            (["--hold", "1"], "row 1: opened the wall below cell 3\n"),
            (["--hold", "100"], "row 1: opened the wall below cell 3\n"),
        ]:
            code, _, said = from_file(wide_cup, *arguments)
            self.assertEqual((code, said), (0, change))

    def test_a_caption_is_reported_after_the_held_rows(self):
        self.assertEqual(
            run("".join(DEEP_CUP) + "by Sam\n", "--hold", "2"),
            (1, "".join(PAPER), DOOR + "line 10: expected cells, like |  |  |\n"))

    def test_a_row_prints_as_soon_as_enough_more_are_read_and_no_sooner(self):
        with start("--hold", "2") as receipt:
            for given, printed in [
                (DEEP_CUP[:5], []), (DEEP_CUP[5:6], []), (DEEP_CUP[6:7], PAPER[:3]),
                (DEEP_CUP[7:], PAPER[3:5]),
            ]:
                receipt.stdin.write(joined(given))
                if printed:
                    self.assertTrue(select.select([receipt.stdout], [], [], 60)[0])
                    self.assertEqual(receipt.stdout.read(1000), joined(printed))
                self.assertFalse(select.select([receipt.stdout], [], [], 0.2)[0])
            rest, said = receipt.communicate(timeout=60)
        self.assertEqual((receipt.returncode, rest, said), (0, joined(PAPER[5:]), DOOR.encode()))

    def test_other_arguments_get_a_usage_line(self):
        holds = ["0", "101", "2x", "", "-1", "+2", " 2", "2 ", "0x2", "2.0", "4294967298", "9" * 30]
        for arguments in [["--hold", hold] for hold in holds] + [
            ["--hold"], ["--hold=2"], ["2"], [""], ["--help"], ["--hole", "2"], ["--hold", "2", "3"],
            ["--hold", "2", "--hold", "2"],
        ]:
            with self.subTest(arguments=arguments):
                self.assertEqual(
                    run("".join(DEEP_CUP), *arguments),
                    (2, "", "usage: receipt [--hold N], where N is from 1 to 100\n"))

    def test_a_hold_is_read_in_base_ten(self):
        self.assertEqual(run("".join(DEEP_CUP), "--hold", "09"), (0, "".join(PAPER), DOOR))

    def test_a_heart_with_no_door_still_loses_one_favorite(self):
        heart = pathlib.Path("examples/heart.txt").read_text()
        code, _, said = run(heart, "--hold", "100")
        closed = [change for change in said.splitlines() if "closed" in change]
        self.assertEqual((code, said.count("\n"), len(closed), said.count("favorite")), (0, 7, 3, 1))
        self.assertEqual(closed, [it for it in run(heart)[2].splitlines() if "closed" in it])

    def test_ctrl_c_and_a_closed_pipe_stop_the_printer(self):
        for stop in signal.SIGINT, signal.SIGPIPE:
            # A shell's background job would inherit an ignored SIGINT.
            signal.signal(signal.SIGINT, signal.default_int_handler)
            with self.subTest(stop=stop), start("--hold", "2") as receipt:
                receipt.stdin.write(joined(DEEP_CUP[:7]))
                self.assertEqual(receipt.stderr.readline(), DOOR.encode())
                if stop == signal.SIGINT:
                    receipt.send_signal(stop)
                else:
                    receipt.stdout.close()
                    receipt.stdin.close()
                self.assertEqual(receipt.wait(timeout=60), -stop)


unittest.main()

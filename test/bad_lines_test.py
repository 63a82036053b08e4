"""Gives the example caller lines that it can't use, with a hold and without."""
import os
import re
import select
import unittest

from helpers.caller import (
    NOT_CELLS, NOT_FLOORS, STOPS, UNREADABLE, WRONG_WIDTH, from_file, outcome_of, piped, preloading,
    reading, start, typed)
from helpers.devices import CTRL_D, open_pipe, open_terminal
from helpers.drawings import SHORT_MAZE, scribbles
from helpers.model import has_one_route_between_any_two_cells

MAZE = "+  +--+\n|     |\n+--+  +\n|     |\n+**+**+\n"

# This row needs mending if it's the last, and not otherwise.
SPLIT_ROW = "+  +--+\n|  |  |\n+  +  +\n"
JOINED_ROW, JOINING = "+  +--+\n|  .  |\n+  +  +\n", "row 1: opened the wall right of cell 1\n"
TWO_SLIPS = SPLIT_ROW + "|    |\n|     |\n+--+ +\n+--+  +\n"


class Examples(unittest.TestCase):
    hold = []

    def test_what_is_under_a_finished_maze_does_not_alter_it(self):
        for rest, report in [
            ("by Sam\n", f"line 6: {NOT_CELLS}\n"),
            ("\n" + MAZE, f"line 7: {NOT_CELLS}\n"),
            ("|     |\n+--+--+--+\n", f"line 7: {WRONG_WIDTH}\n"),
        ]:
            self.assertEqual(from_file(MAZE + rest, *self.hold), (1, MAZE, report))

    def test_a_caption_does_not_alter_a_huge_maze(self):
        for width, height in (1_000_000, 3), (2, 1_000_000):
            cells, edge = "|" + "   " * (width - 1) + "  |\n", "+" + "**+" * width + "\n"
            maze = edge + (cells + "+  +" + edge[4:]) * (height - 1) + cells + edge
            code, paper, said = from_file(maze + "by Sam\n", *self.hold)
            self.assertEqual((code, said), (1, f"line {2 * height + 2}: {NOT_CELLS}\n"))
            self.assertTrue(paper == maze)

    def test_the_first_bad_line_of_a_file_ends_the_drawing(self):
        self.assertEqual(
            from_file(TWO_SLIPS, *self.hold), (1, JOINED_ROW, f"{JOINING}line 4: {NOT_CELLS}\n"))

    def test_a_bad_line_finishes_the_maze_though_the_pipe_stays_open(self):
        with open_pipe() as (drawer, pipe):
            drawer.write(f"{MAZE}by Sam\n".encode())
            self.assertEqual(reading(pipe, *self.hold), (1, MAZE, f"line 6: {NOT_CELLS}\n"))

    def test_a_favorite_on_the_left_or_right_edge_is_no_slip(self):
        above, below = "+--+  +--+\n|        |\n+**+  +**+\n", "|        |\n+--+--+  +\n"
        self.assertEqual(
            from_file(above + "*  *  *  *\n+--+  +--+\n" + below, *self.hold),
            (0, above + "|  *  *  |\n+. +  +. +\n" + below,
             "row 2: opened the wall below cell 1\nrow 2: opened the wall below cell 3\n"))

    def test_half_a_row_is_left_out(self):
        for give in from_file, typed:
            self.assertEqual(
                give(SPLIT_ROW + "|     |\n", *self.hold),
                (1, JOINED_ROW, f"{JOINING}line 5: {STOPS}\n"))

    def test_a_folder_cannot_be_read_from_line_1(self):
        folder = os.open(".", os.O_RDONLY)
        self.addCleanup(os.close, folder)
        self.assertEqual(reading(folder, *self.hold), (1, "", f"line 1: {UNREADABLE}\n"))

    def test_a_line_that_is_too_long_for_memory_cannot_be_read(self):
        drawing = SHORT_MAZE + "|" * 200_000_000 + "\n"
        self.assertEqual(
            piped(drawing, *self.hold, env=preloading("scarce_memory")),
            (1, SHORT_MAZE, f"line 6: {UNREADABLE}\n"))

    def test_a_typing_slip_is_reported_and_ignored(self):
        self.assertEqual(
            typed(TWO_SLIPS, *self.hold),
            (0, SPLIT_ROW + "|     |\n+--+  +\n", f"line 4: {NOT_CELLS}\nline 6: {NOT_FLOORS}\n"))
        self.assertEqual(
            typed(f"hello\n{MAZE}by Sam\n", *self.hold),
            (0, MAZE, f"line 1: {NOT_FLOORS}\nline 7: {NOT_CELLS}\n"))

    def test_a_typing_slip_is_reported_at_once_and_prints_nothing(self):
        with open_terminal() as (keyboard, terminal):
            receipt = start(*self.hold, stdin=terminal)
            keyboard.write(f"{SPLIT_ROW}|     |\n+--+\n".encode())
            self.assertEqual(
                select.select([receipt.stdout, receipt.stderr], [], [], 60)[0], [receipt.stderr])
            self.assertEqual(receipt.stderr.readline().decode(), f"line 5: {WRONG_WIDTH}\n")
            keyboard.write(f"+--+  +\n{CTRL_D}".encode())
            self.assertEqual(outcome_of(receipt), (0, SPLIT_ROW + "|     |\n+--+  +\n", ""))


def sort_lines(drawing, is_typed):
    """A plain model. Returns the top edge and the whole rows with a `|` for each `*` at their ends,
    a pattern for what's reported, and the status."""
    cells, floors = r"[|*](  [ .|#*-])*  [|*]", r"\+(([ .]{2}|[|#-]{2}|\*\*)\+)+"
    lines, used, reports, status = drawing.splitlines(), [], "", 0
    for number, line in enumerate(map(str.strip, lines), 1):
        is_as_wide = not used or len(line) == len(used[0])
        if is_as_wide and re.fullmatch(cells if len(used) % 2 else floors, line):
            used.append(re.sub(r"^\*|\*$", "|", line))
        elif line and is_typed:
            reports += f"line {number}: (?!{STOPS}).+\n"
        elif line:
            reports, status = f"line {number}: (?!{STOPS}).+\n", 1
            break

    if status == 0 and (len(used) < 3 or len(used) % 2 == 0):
        reports, status = reports + f"line {len(lines) + 1}: {STOPS}\n", 1
    if len(used) % 2 == 0:
        used = used[:-1]
    return (used if len(used) >= 3 else []), reports, status


class AnyInput(unittest.TestCase):
    hold = []

    def check(self, outcome, whole_rows, reports, status):
        code, paper, said = outcome
        if paper:
            self.assertTrue(has_one_route_between_any_two_cells(paper), paper)
            self.assertNotRegex(paper.splitlines()[-1], "[.#]", "the bottom edge was altered")

        _, their_paper, their_changes = from_file("\n".join(whole_rows), *self.hold)
        self.assertEqual((code, paper, paper.count("\n")), (status, their_paper, len(whole_rows)))
        self.assertEqual(re.findall("(?m)^row .*", said), re.findall("(?m)^row .*", their_changes))
        self.assertRegex(re.sub("(?m)^row .*\n", "", said), rf"\A{reports}\Z")

    def test_a_file_gives_the_finished_maze_of_its_whole_rows(self):
        for drawing in scribbles(1000):
            with self.subTest(drawing=drawing):
                self.check(from_file(drawing, *self.hold), *sort_lines(drawing, is_typed=False))

    def test_typing_gives_the_finished_maze_of_its_whole_rows(self):
        for drawing in scribbles(1000):
            with self.subTest(drawing=drawing):
                self.check(typed(drawing, *self.hold), *sort_lines(drawing, is_typed=True))

    def test_a_read_error_anywhere_names_its_line_and_ends_the_drawing_above_it(self):
        drawing = f"\n{SPLIT_ROW} \n |     |\n+--+  +\n|  *  |\n+  +**+ \n"
        for size in range(len(drawing) + 1):
            lines = drawing[:size].split("\n")
            whole_rows, _, _ = sort_lines("\n".join(lines[:-1]), is_typed=False)
            for open_input in open_pipe, open_terminal:
                with self.subTest(size=size, input=open_input), open_input() as (drawer, source):
                    # Once what's there has been read, the next read fails instead of waiting.
                    os.set_blocking(source.fileno(), False)
                    drawer.write(drawing[:size].encode())
                    outcome = reading(source, *self.hold)
                    self.check(outcome, whole_rows, f"line {len(lines)}: {UNREADABLE}\n", 1)


# A hold makes no difference to what these tests expect.
class ExamplesWithHold(Examples):
    hold = ["--hold", "2"]


class AnyInputWithHold(AnyInput):
    hold = ["--hold", "2"]

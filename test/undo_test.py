"""Gives the example caller the line `undo`."""
import itertools
import pathlib
import random
import subprocess
import unittest

from helpers.caller import NOT_CELLS, NOT_FLOORS, STOPS, from_file, typed
from helpers.drawings import CUP, CUP_LINES, README
from helpers.model import has_one_route_between_any_two_cells

TOP, RIGHT, LEFT = "+  +--+\n", "|     |\n+--+  +\n", "|     |\n+  +--+\n"
MAZE = TOP + RIGHT + LEFT + RIGHT + LEFT
MISTAKE = "|  |  |\n+--+--+\n"
# Favorites under this row could shut its left cell in, and then the row above would need a door.
FORK = "|  *  |\n+  +  +\n"
HOLD = "--hold", "2"
REFUSED = "no row can be taken back"


def inserted(lines, after, drawing=MAZE):
    before = drawing.splitlines(keepends=True)
    return "".join(before[:after]) + lines + "".join(before[after:])


class Examples(unittest.TestCase):
    def test_the_readme_shows_a_row_being_taken_back(self):
        drawing = pathlib.Path("examples/undo.txt").read_text()
        code, paper, said = from_file(drawing, *HOLD)
        self.assertEqual((code, said), (0, ""))
        columns = itertools.zip_longest(drawing.splitlines(), paper.splitlines(), fillvalue="")
        shown = "".join((" " * 6).join(lines).rstrip() + "\n" for lines in columns)
        self.assertIn(f"as printed\n{shown}```", README)

    def test_a_mistake_is_taken_back(self):
        for undo in "undo\n", " \tundo \r\n", "\nundo\n\n":
            self.assertEqual(from_file(inserted(MISTAKE + undo, 5), *HOLD), (0, MAZE, ""))
        self.assertEqual(from_file(MAZE + MISTAKE + "undo", *HOLD), (0, MAZE, ""))

    def test_a_mistake_under_a_favorite_is_taken_back(self):
        self.assertEqual(
            from_file(TOP + RIGHT + FORK + MISTAKE + "undo\n" + RIGHT, *HOLD),
            (0, TOP + RIGHT + FORK + RIGHT, ""))

    def test_a_maze_can_be_one_cell_wide(self):
        drawing = "+  +\n|  |\n+**+\n*  *\n+--+\n|  |\n+**+\nundo\n|  |\n+  +\n"
        for hold in "2", "100":
            self.assertEqual(from_file(drawing, "--hold", hold), (
                0, "+  +\n|  |\n+. +\n|  |\n+. +\n|  |\n+  +\n",
                "row 1: opened the favorite wall below cell 1\n"
                "row 2: opened the wall below cell 1\n"))

    def test_a_second_undo_leaves_the_row_that_the_paper_still_needs(self):
        self.assertEqual(
            typed(TOP + RIGHT + FORK + MISTAKE + "undo\nundo\n" + RIGHT, *HOLD),
            (0, TOP + RIGHT + FORK + RIGHT, f"line 9: {REFUSED}\n"))

    def test_undo_is_a_slip_without_a_hold(self):
        self.assertEqual(
            from_file(inserted(MISTAKE + "undo\n", 5)),
            (1, TOP + RIGHT + LEFT + "|  .  |\n+--+--+\n",
             f"row 3: opened the wall right of cell 1\nline 8: {NOT_CELLS}\n"))

    def test_there_is_no_row_to_take_back_after_the_top_edge(self):
        self.assertEqual(from_file(inserted("undo\n", 1), *HOLD), (1, "", f"line 2: {REFUSED}\n"))
        self.assertEqual(typed(inserted("undo\n", 1), *HOLD), (0, MAZE, f"line 2: {REFUSED}\n"))

    def test_undo_is_a_slip_where_floors_are_expected(self):
        self.assertEqual(typed(inserted("undo\n", 4), *HOLD), (0, MAZE, f"line 5: {NOT_FLOORS}\n"))
        self.assertEqual(typed(inserted("undo\n", 0), *HOLD), (0, MAZE, f"line 1: {NOT_FLOORS}\n"))

    def test_no_other_word_will_do(self):
        for word in "Undo", "und", "undo!", "undo undo", "un do", "undo\0":
            self.assertEqual(
                from_file(f"{MAZE}{word}\n", *HOLD), (1, MAZE, f"line 10: {NOT_CELLS}\n"))

    def test_nothing_prints_if_every_row_is_taken_back(self):
        erased = TOP + MISTAKE + MISTAKE + "undo\nundo\n"
        for give in from_file, typed:
            self.assertEqual(give(erased, *HOLD), (1, "", f"line 8: {STOPS}\n"))
            self.assertEqual(give(erased + MAZE[len(TOP):], *HOLD), (0, MAZE, ""))

    def test_a_row_stays_if_the_paper_needs_it_to_be_finished(self):
        drawing = TOP + "|  |  |\n+  +  +\n" + LEFT
        for give, status in (from_file, 1), (typed, 0):
            self.assertEqual(
                give(drawing + "undo\n", "--hold", "1"), (status, drawing, f"line 6: {REFUSED}\n"))

    def test_the_only_held_row_can_go_if_the_paper_is_finished_without_it(self):
        drawing = TOP + "|     |\n+**+  +\n"
        self.assertEqual(from_file(drawing + MISTAKE + "undo\n", "--hold", "1"), (0, drawing, ""))

    def test_a_row_stays_if_a_door_has_printed_for_it(self):
        _, paper, door = from_file(CUP, *HOLD)
        self.assertEqual(
            typed(inserted("undo\n", 7, CUP), *HOLD),
            (0, paper, f"{door}line 8: {REFUSED}\n"))

    def test_an_undo_can_cost_a_favorite(self):
        code, _, said = from_file(inserted("".join(CUP_LINES[7:]) + "undo\n", 5, CUP), *HOLD)
        self.assertEqual((code, said), (0, "row 3: opened the favorite wall below cell 2\n"))

    def test_a_long_maze_can_have_a_mistake_after_every_row(self):
        rows = [RIGHT, LEFT] * 5000
        drawing = TOP + "".join(row + MISTAKE + "undo\n" for row in rows)
        self.assertTrue(from_file(drawing, "--hold", "100") == (0, TOP + "".join(rows), ""))


def row_of(walls):
    """Draws a row from its sides and then its floors, each of which is one of ` |*`."""
    sides, floors = walls[:len(walls) // 2], walls[len(walls) // 2:]
    return ("|  " + "".join(side + "  " for side in sides) + "|\n"
            + "+" + "".join(floor.replace("|", "-") * 2 + "+" for floor in floors) + "\n")


def starting(word, said):
    return [line for line in said.splitlines() if line.startswith(word)]


def closings(changes):
    return [change for change in changes if "closed" in change]


class Library(subprocess.Popen):
    """A HoldingMender, with the paper that it has given."""

    def __init__(self, hold, width):
        super().__init__(
            ["dist/library_shell", str(hold), str(width)],
            stdin=subprocess.PIPE, stdout=subprocess.PIPE, text=True)
        self.paper = ""

    def accepts(self, call):
        print(call, file=self.stdin, flush=True)
        for line in self.stdout:
            if line in ("yes\n", "no\n"):
                return line == "yes\n"
            self.paper += line
        raise EOFError(call)


def model(width, hold, steps, is_typed):
    """What the library makes of the steps. Returns the status, the paper, the reports, the rows
    that are left, and whether a row that was taken back may have left a trace."""
    rows, reports, status, number, may_have_trace = [], [], 0, 1, False
    with Library(hold, width) as library:
        for step in steps:
            number += 1 if step == "undo" else 2
            if step != "undo":
                assert library.accepts(step)
                rows.append(row_of(step))
                continue

            is_only_held_row = len(rows) - library.paper.count("\n") // 2 == 1
            leaves_trace = not library.accepts("can_take_back_without_trace")
            if not (is_only_held_row and leaves_trace) and library.accepts("take_back"):
                rows.pop()
                may_have_trace |= leaves_trace
                continue

            reports.append(f"line {number}: {REFUSED}")
            if not is_typed:
                status = 1
                break
        library.accepts("stop")

    if not rows and status == 0:
        reports, status = reports + [f"line {number + 1}: {STOPS}"], 1
    return status, library.paper, reports, rows, may_have_trace


def differences(drawing, paper):
    """The list of changes that would turn the drawing into the paper."""
    changes, lines = [], zip(drawing.splitlines(), paper.splitlines(), strict=True)
    for y, (drawn, printed) in enumerate(lines):
        where, start = ("right of", 3) if y % 2 else ("below", 1)
        for cell, x in enumerate(range(start, len(drawn), 3), 1):
            if drawn[x] != printed[x]:
                what = {" ": "closed the passage", "*": "opened the favorite wall"}.get(
                    drawn[x], "opened the wall")
                changes.append(f"row {(y + 1) // 2}: {what} {where} cell {cell}")
    return changes


class AnyInput(unittest.TestCase):
    def check(self, width, hold, steps, is_typed):
        top, arguments = "+--" * width + "+\n", ("--hold", str(hold))
        lines = "".join("undo\n" if step == "undo" else row_of(step) for step in steps)
        code, paper, said = (typed if is_typed else from_file)(top + lines, *arguments)
        *expected, rows, may_have_trace = model(width, hold, steps, is_typed)
        self.assertEqual([code, paper, starting("line ", said)], expected)

        # The rest doesn't take the library's word. The paper is a finished maze of the rows that
        # are left, and differs from what they'd give alone only in which walls are opened.
        left, changes = top + "".join(rows), starting("row ", said)
        _, their_paper, their_said = from_file(left, *arguments)
        their_changes = starting("row ", their_said)
        if rows:
            self.assertTrue(has_one_route_between_any_two_cells(paper), paper)
            self.assertEqual(paper.splitlines()[-1], left.splitlines()[-1])
            self.assertEqual(changes, differences(left, paper))
        self.assertEqual(len(changes), len(their_changes))
        self.assertEqual(closings(changes), closings(their_changes))
        if not may_have_trace:
            self.assertEqual((paper, changes), (their_paper, their_changes))

    def test_undo_does_what_the_library_does_and_the_maze_is_still_finished(self):
        dice = random.Random(1)
        for _ in range(400):
            width, hold, is_typed = dice.randint(1, 4), dice.randint(1, 4), dice.random() < 0.7
            walls = dice.choice([" |", " |*", " |**", "  |**"])
            count = dice.randint(1, 14)
            drawn = ["".join(dice.choices(walls, k=2 * width - 1)) for _ in range(count)]
            steps = drawn[:1] + ["undo" if dice.random() < 0.4 else row for row in drawn[1:]]
            with self.subTest(width=width, hold=hold, steps=steps, is_typed=is_typed):
                self.check(width, hold, steps, is_typed)

    def test_the_same_goes_for_long_drawings_where_traces_are_common(self):
        dice = random.Random(1)
        for _ in range(300):
            width, hold, steps = dice.randint(2, 6), dice.randint(2, 4), []
            for _ in range(dice.randint(3, 30)):
                steps.append("".join(dice.choices(" |**", k=2 * width - 1)))
                steps += ["undo"] * (dice.randint(1, hold + 1) if dice.random() < 0.2 else 0)
            steps += ["undo"] * dice.randint(0, hold)
            with self.subTest(width=width, hold=hold, steps=steps):
                self.check(width, hold, steps, is_typed=True)

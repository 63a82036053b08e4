"""Gives the example caller the line `undo`. hosts.sh builds it, and passes its path."""
import functools
import itertools
import pathlib
import random
import sys
import unittest

from bad_lines_test import (
    NOT_CELLS, NOT_FLOORS, STOPS, from_file, has_one_route_between_any_two_cells, typed)

TOP, RIGHT, LEFT = "+  +--+\n", "|     |\n+--+  +\n", "|     |\n+  +--+\n"
MAZE = TOP + RIGHT + LEFT + RIGHT + LEFT
MISTAKE = "|  |  |\n+--+--+\n"
# If the next row isn't known, row 1 might need a door for the favorite in this one.
FORK = "|  *  |\n+  +  +\n"
CUP = pathlib.Path("examples/cup.txt").read_text().splitlines(keepends=True)
HOLD = "--hold", "2"
REFUSED = "no row can be taken back"


def inserted(lines, after, drawing=MAZE):
    before = drawing.splitlines(keepends=True)
    return "".join(before[:after]) + lines + "".join(before[after:])


class Examples(unittest.TestCase):
    def test_the_readme_shows_a_row_being_taken_back(self):
        drawing = pathlib.Path("examples/undo.txt").read_text()
        code, paper, said = from_file(drawing, *HOLD)
        self.assertEqual((code, said), (0, ""))
        columns = itertools.zip_longest(drawing.splitlines(), paper.splitlines(), fillvalue="")
        shown = "".join((" " * 6).join(lines).rstrip() + "\n" for lines in columns)
        self.assertIn(f"as printed\n{shown}```", pathlib.Path("README.md").read_text())

    def test_a_mistake_is_taken_back(self):
        for undo in "undo\n", " \tundo \r\n", "\nundo\n\n":
            self.assertEqual(from_file(inserted(MISTAKE + undo, 5), *HOLD), (0, MAZE, ""))
        self.assertEqual(from_file(MAZE + MISTAKE + "undo", *HOLD), (0, MAZE, ""))

    def test_a_mistake_under_a_favorite_is_taken_back(self):
        self.assertEqual(
            from_file(TOP + RIGHT + FORK + MISTAKE + "undo\n" + RIGHT, *HOLD),
            (0, TOP + RIGHT + FORK + RIGHT, ""))

    def test_a_second_undo_leaves_the_row_that_the_paper_still_needs(self):
        self.assertEqual(
            typed(TOP + RIGHT + FORK + MISTAKE + "undo\nundo\n" + RIGHT, *HOLD),
            (0, TOP + RIGHT + FORK + RIGHT, f"line 9: {REFUSED}\n"))

    def test_undo_is_a_slip_without_a_hold(self):
        self.assertEqual(
            from_file(inserted(MISTAKE + "undo\n", 5)),
            (1, TOP + RIGHT + LEFT + "|  .  |\n+--+--+\n",
             f"row 3: opened the wall right of cell 1\nline 8: {NOT_CELLS}\n"))

    def test_there_is_no_row_to_take_back_after_the_top_edge(self):
        self.assertEqual(from_file(inserted("undo\n", 1), *HOLD), (1, "", f"line 2: {REFUSED}\n"))
        self.assertEqual(typed(inserted("undo\n", 1), *HOLD), (0, MAZE, f"line 2: {REFUSED}\n"))

    def test_undo_is_a_slip_where_floors_are_expected(self):
        self.assertEqual(typed(inserted("undo\n", 4), *HOLD), (0, MAZE, f"line 5: {NOT_FLOORS}\n"))
        self.assertEqual(typed(inserted("undo\n", 0), *HOLD), (0, MAZE, f"line 1: {NOT_FLOORS}\n"))

    def test_no_other_word_will_do(self):
        for word in "Undo", "und", "undo!", "undo undo", "un do", "undo\0":
            self.assertEqual(
                from_file(f"{MAZE}{word}\n", *HOLD), (1, MAZE, f"line 10: {NOT_CELLS}\n"))

    def test_nothing_prints_if_every_row_is_taken_back(self):
        erased = TOP + MISTAKE + MISTAKE + "undo\nundo\n"
        for give in from_file, typed:
            self.assertEqual(give(erased, *HOLD), (1, "", f"line 8: {STOPS}\n"))
            self.assertEqual(give(erased + MAZE[len(TOP):], *HOLD), (0, MAZE, ""))

    def test_a_row_stays_if_the_paper_needs_it_to_be_finished(self):
        drawing = TOP + "|  |  |\n+  +  +\n" + LEFT
        for give, status in (from_file, 1), (typed, 0):
            self.assertEqual(
                give(drawing + "undo\n", "--hold", "1"), (status, drawing, f"line 6: {REFUSED}\n"))

    def test_the_only_held_row_can_go_if_the_paper_is_finished_without_it(self):
        drawing = TOP + "|     |\n+**+  +\n"
        self.assertEqual(from_file(drawing + MISTAKE + "undo\n", "--hold", "1"), (0, drawing, ""))

    def test_a_row_stays_if_a_door_has_printed_for_it(self):
        _, paper, door = from_file("".join(CUP), *HOLD)
        self.assertEqual(
            typed(inserted("undo\n", 7, "".join(CUP)), *HOLD),
            (0, paper, f"{door}line 8: {REFUSED}\n"))

    def test_a_row_stays_if_another_might_have_had_a_door_printed(self):
        drawing = "".join(CUP[:5]) + "|        |\n+--+--+  +\n"
        _, paper, changes = from_file(drawing, *HOLD)
        self.assertEqual(
            from_file(drawing + "undo\n", *HOLD), (1, paper, f"{changes}line 8: {REFUSED}\n"))

    def test_a_long_maze_can_have_a_mistake_after_every_row(self):
        rows = [RIGHT, LEFT] * 5000
        drawing = TOP + "".join(row + MISTAKE + "undo\n" for row in rows)
        self.assertTrue(from_file(drawing, "--hold", "100") == (0, TOP + "".join(rows), ""))


def row_of(walls):
    """Draws a row from its sides and then its floors, each of which is one of ` |*`."""
    sides, floors = walls[:len(walls) // 2], walls[len(walls) // 2:]
    return ("|  " + "".join(side + "  " for side in sides) + "|\n"
            + "+" + "".join(floor.replace("|", "-") * 2 + "+" for floor in floors) + "\n")


def starting(word, said):
    return [line for line in said.splitlines() if line.startswith(word)]


def model(width, hold, steps, is_typed):
    """What the steps should give, worked out from drawings that have no `undo`. Returns the whole
    rows, the reports and the status."""
    top = "+--" * width + "+\n"

    @functools.cache
    def beginning(drawing, count):
        return from_file(top + drawing, "--hold", str(hold))[1].splitlines()[1:2 * count + 1]

    endings = ["", row_of(" " * (2 * width - 1)), row_of("*" * (2 * width - 1))]
    rows, printed, reports, number = [], 0, [], 1
    for step in steps:
        number += step.count("\n")
        if step != "undo\n":
            rows.append(step)
            printed = max(printed, len(rows) - hold)
            continue

        # The row can go if the paper so far is the same whatever comes instead.
        paper = beginning("".join(rows), printed)
        if printed < len(rows) and all(
                beginning("".join(rows[:-1]) + ending, printed) == paper for ending in endings):
            rows.pop()
        else:
            reports.append(f"line {number}: {REFUSED}")
            if not is_typed:
                return rows, reports, 1
    return (rows, reports, 0) if rows else (rows, reports + [f"line {number + 1}: {STOPS}"], 1)


class AnyInput(unittest.TestCase):
    def test_the_paper_is_the_finished_maze_of_the_rows_that_are_left(self):
        dice = random.Random(1)
        for _ in range(400):
            width, hold, is_typed = dice.randint(1, 4), dice.randint(1, 4), dice.random() < 0.7
            walls = dice.choice([" |", " |*", " |**", "  |**"])
            count = dice.randint(1, 14)
            drawn = [row_of(dice.choices(walls, k=2 * width - 1)) for _ in range(count)]
            steps = drawn[:1] + ["undo\n" if dice.random() < 0.4 else row for row in drawn[1:]]
            top, arguments = "+--" * width + "+\n", ("--hold", str(hold))
            with self.subTest(drawing=top + "".join(steps), hold=hold, is_typed=is_typed):
                give = typed if is_typed else from_file
                code, paper, said = give(top + "".join(steps), *arguments)
                rows, reports, status = model(width, hold, steps, is_typed)
                _, their_paper, their_changes = from_file(top + "".join(rows), *arguments)
                self.assertEqual((code, paper), (status, their_paper))
                self.assertEqual(starting("row ", said), starting("row ", their_changes))
                self.assertEqual(starting("line ", said), reports)
                self.assertTrue(not rows or has_one_route_between_any_two_cells(paper), paper)


unittest.main(argv=sys.argv[:1])

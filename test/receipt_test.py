"""Pipes drawings into the example caller, with no hold."""
import select
import unittest

from helpers.caller import WRONG_WIDTH, outcome_of, piped, start
from helpers.drawings import HEART, README


class Receipt(unittest.TestCase):
    def test_the_readme_shows_what_is_printed(self):
        code, paper, changes = piped(HEART)
        self.assertEqual((code, paper.count("\n"), changes.count("\n")), (0, 13, 7))
        self.assertIn(f"```\n{paper}```", README)
        self.assertIn(f"```\n{changes}```", README)

    def test_a_mended_maze_comes_through_untouched(self):
        _, paper, _ = piped(HEART)
        maze = paper.replace("##", "--").replace("#", "|").replace(".", " ")
        self.assertEqual(piped(maze), (0, maze, ""))
        self.assertEqual(piped(paper), (0, maze, ""))
        self.assertEqual(piped(maze.replace("\n", "\r\n") + "\n\n"), (0, maze, ""))

    def test_a_row_prints_while_the_drawing_goes_on(self):
        first, last = b"+  +--+\n|     |\n+--+  +\n", b"|     |\n+**+**+\n"
        with start() as receipt:
            receipt.stdin.write(first + last)
            self.assertTrue(select.select([receipt.stdout], [], [], 60)[0])
            self.assertEqual(receipt.stdout.read(100), first)
            self.assertEqual(outcome_of(receipt), (0, last.decode(), ""))

    def test_a_bad_drawing_is_explained(self):
        for drawing, message in [
            ("", "line 1: the drawing stops before its bottom edge"),
            ("+--+\n|  |\n", "line 3: the drawing stops before its bottom edge"),
            ("+\n", "line 1: expected floors, like +--+  +"),
            ("+--+\n\n+--+\n", "line 3: expected cells, like |  |  |"),
            ("+??+\n", "line 1: draw walls with | and --, and favorites with * and **"),
            ("+--+\n|     |\n+--+--+\n\n", "line 2: this row isn't as wide as the top edge"),
            ("+--+\n|  |\n+--+--+\n\n", "line 3: this row isn't as wide as the top edge"),
        ]:
            self.assertEqual(piped(drawing), (1, "", message + "\n"))

    def test_a_wall_that_is_out_of_place_is_not_dropped(self):
        self.assertEqual(
            piped("+--+--+\n|  |  |\n+  +  +\n|   | |\n+--+--+\n"),
            (1, "+--+--+\n|  .  |\n+  +  +\n",
             "row 1: opened the wall right of cell 1\n"
             "line 4: leave each cell blank, and draw its walls under a +\n"))
        for top, message in [
            ("+-?X--+", "draw walls with | and --, and favorites with * and **"),
            ("+--X--+", "put a + at each corner, like +--+  +"),
            ("+- +--+", "draw both halves of a floor alike"),
            ("+--+-*+", "draw both halves of a floor alike"),
        ]:
            self.assertEqual(piped(top + "\n|     |\n+--+--+\n"), (1, "", f"line 1: {message}\n"))

    def test_no_character_of_a_drawing_is_ignored(self):
        lines = ["+  +--+**+", "|     *  |", "+  +  +  +", "|  |     |", "+**+--+  +"]
        meaning = {" ": " ", ".": " ", "|": "|", "-": "|", "#": "|", "*": "*"}
        unaltered = piped("\n".join(lines))
        self.assertEqual(unaltered, (0, "\n".join(lines) + "\n", ""))
        for y, line in enumerate(lines):
            for x, drawn in enumerate(line):
                for slip in " .|-#*+?\t\0é".replace(drawn, ""):
                    slipped = line[:x] + slip + line[x + 1:]
                    outcome = piped("\n".join(lines[:y] + [slipped] + lines[y + 1:]))
                    is_side = y % 2 == 1 and x in (3, 6)
                    is_edge = y % 2 == 1 and x in (0, 9)
                    is_floor = y % 2 == 0 and x % 3 != 0
                    with self.subTest(line=y + 1, slipped=slipped):
                        if (is_side or is_floor) and meaning.get(slip) == meaning[drawn]:
                            self.assertEqual(outcome, unaltered)
                        elif is_edge and slip == "*":
                            self.assertEqual(outcome, unaltered)
                        elif is_side and slip in meaning:
                            # It's another wall, which is either printed or marked as altered.
                            mark = outcome[1].splitlines()[y][x]
                            altered = "#" if meaning[slip] == " " else "."
                            self.assertEqual(outcome[0], 0)
                            self.assertIn(mark, (meaning[slip], altered))
                        elif (y, x) == (0, 0) and slip.isspace():
                            # That leaves a good top edge, which is indented and narrower.
                            self.assertEqual(outcome, (1, "", f"line 2: {WRONG_WIDTH}\n"))
                        else:
                            # The drawing ends there, with the whole rows above it.
                            above = "\n".join(lines[:3])
                            _, paper, changes = piped(above) if y >= 3 else (1, "", "")
                            self.assertEqual(outcome[:2], (1, paper))
                            self.assertRegex(outcome[2], f"^{changes}line {y + 1}: ")

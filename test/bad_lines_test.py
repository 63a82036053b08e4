"""Gives the example caller lines that it can't use. hosts.sh builds it, and passes its path."""
import subprocess
import sys
import tempfile
import unittest

RECEIPT = sys.argv.pop(1)

MAZE = "+  +--+\n|     |\n+--+  +\n|     |\n+**+**+\n"
NOT_CELLS = "expected cells, like |  |  |"
WRONG_WIDTH = "this row isn't as wide as the top edge"
STOPS = "the drawing stops before its bottom edge"

# This row needs mending if it's the last, and not otherwise.
SPLIT_ROW = "+  +--+\n|  |  |\n+  +  +\n"
JOINED_ROW, JOINING = "+  +--+\n|  .  |\n+  +  +\n", "row 1: opened the wall right of cell 1\n"
TWO_SLIPS = SPLIT_ROW + "|    |\n|     |\n+--+ +\n+--+  +\n"


def run(source):
    done = subprocess.run([RECEIPT], stdin=source, capture_output=True, text=True, timeout=60)
    return done.returncode, done.stdout, done.stderr


def from_file(drawing):
    with tempfile.TemporaryFile("w+") as file:
        file.write(drawing)
        file.seek(0)
        return run(file)


class Examples(unittest.TestCase):
    def test_what_is_under_a_finished_maze_does_not_alter_it(self):
        for rest, report in [
            ("by Sam\n", f"line 6: {NOT_CELLS}\n"),
            ("\n" + MAZE, f"line 7: {NOT_CELLS}\n"),
            ("|     |\n+--+--+--+\n", f"line 7: {WRONG_WIDTH}\n"),
        ]:
            self.assertEqual(from_file(MAZE + rest), (1, MAZE, report))

    def test_the_first_bad_line_of_a_file_ends_the_drawing(self):
        self.assertEqual(from_file(TWO_SLIPS), (1, JOINED_ROW, f"{JOINING}line 4: {NOT_CELLS}\n"))

    def test_half_a_row_is_left_out(self):
        self.assertEqual(
            from_file(SPLIT_ROW + "|     |\n"), (1, JOINED_ROW, f"{JOINING}line 5: {STOPS}\n"))


unittest.main()

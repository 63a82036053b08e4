"""Runs the example caller, whose path is the first argument. hosts.sh builds it."""
import pathlib
import select
import subprocess
import sys
import unittest

RECEIPT = sys.argv.pop(1)


def run(drawing):
    done = subprocess.run([RECEIPT], input=drawing, capture_output=True, text=True, timeout=60)
    return done.returncode, done.stdout, done.stderr


class Receipt(unittest.TestCase):
    def test_the_readme_shows_what_is_printed(self):
        code, paper, changes = run(pathlib.Path("examples/heart.txt").read_text())
        self.assertEqual((code, paper.count("\n"), changes.count("\n")), (0, 13, 7))
        readme = pathlib.Path("README.md").read_text()
        self.assertIn(f"```\n{paper}```", readme)
        self.assertIn(f"```\n{changes}```", readme)

    def test_a_mended_maze_comes_through_untouched(self):
        _, paper, _ = run(pathlib.Path("examples/heart.txt").read_text())
        maze = paper.replace("##", "--").replace("#", "|").replace(".", " ")
        self.assertEqual(run(maze), (0, maze, ""))
        self.assertEqual(run(paper), (0, maze, ""))
        self.assertEqual(run(maze.replace("\n", "\r\n") + "\n\n"), (0, maze, ""))

    def test_a_row_prints_while_the_drawing_goes_on(self):
        pipe = subprocess.PIPE
        with subprocess.Popen([RECEIPT], stdin=pipe, stdout=pipe, bufsize=0) as receipt:
            receipt.stdin.write(b"+  +\n|  |\n+  +\n|  |\n")
            self.assertTrue(select.select([receipt.stdout], [], [], 60)[0])
            self.assertEqual(receipt.stdout.read(100), b"+  +\n|  |\n+  +\n")
            rest, _ = receipt.communicate(b"+--+\n", timeout=60)
        self.assertEqual((receipt.returncode, rest), (0, b"|  |\n+--+\n"))

    def test_a_bad_drawing_is_explained(self):
        for drawing, message in [
            ("", "line 1: the drawing stops before its bottom edge"),
            ("+--+\n|  |\n", "line 3: the drawing stops before its bottom edge"),
            ("+\n", "line 1: expected floors, like +--+  +"),
            ("+--+\n\n+--+\n", "line 3: expected cells, like |  |  |"),
            ("+??+\n", "line 1: draw walls with | and --, and favorites with * and **"),
            ("+--+\n|     |\n+--+--+\n\n", "line 3: this row isn't as wide as the top edge"),
        ]:
            self.assertEqual(run(drawing), (1, "", message + "\n"))


unittest.main()

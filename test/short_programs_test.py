"""Runs the README's C program and examples/holding.c."""
import pathlib
import unittest

from helpers.caller import run
from helpers.drawings import README


class ShortPrograms(unittest.TestCase):
    def test_the_readmes_program_prints_what_is_shown_below_it(self):
        source = pathlib.Path("dist/readme.c").read_text()
        _, paper, _ = run(["dist/readme"], check=True)
        self.assertIn(f"```c\n{source}```\n```\n{paper}```", README)

    def test_the_holding_example_leaves_out_the_row_that_it_takes_back(self):
        self.assertEqual(
            run(["dist/holding"]), (0, "+  +--+\n|  .  |\n+  +  +\n|  *  |\n+--+  +\n", ""))

"""Runs the README's C programs."""
import pathlib
import unittest

from helpers.caller import README_PROGRAMS, run
from helpers.drawings import README


class Readme(unittest.TestCase):
    def test_each_program_prints_what_is_shown_below_it(self):
        for program in README_PROGRAMS:
            source = pathlib.Path(f"{program}.c").read_text()
            _, paper, _ = run([program], check=True)
            self.assertIn(f"```c\n{source}```\n```\n{paper}```", README)

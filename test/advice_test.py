"""Follows the README's advice on choosing a hold. hosts.sh builds the example caller, and passes
its path."""
import pathlib
import sys
import unittest

from bad_lines_test import from_file

# advised_hold has to do what this says.
ADVICE = "count the rows inside your child's tallest shape, from its door down."

ARCH = """\
+  +--+--+--+--+
|              |
+  +**+**+**+  +
|  *  |     *  |
+  +  +**+  +  +
|  *  *  *  *  |
+  +  +  +  +  +
|  *  *  *  *  |
+  +--+  +**+  +
|              |
+--+--+--+--+  +
"""


def advised_hold(rows_inside, last_row, row_under_door):
    return max(1, sum(row >= row_under_door for row in rows_inside) + (last_row in rows_inside))


class Advice(unittest.TestCase):
    def test_the_readme_gives_this_advice(self):
        self.assertIn(ADVICE, " ".join(pathlib.Path("README.md").read_text().split()))

    def test_it_saves_an_arch_with_a_plain_wall_inside(self):
        hold = advised_hold({2, 3, 4}, last_row=5, row_under_door=5)
        code, _, said = from_file(ARCH, "--hold", str(hold))
        self.assertEqual((code, said.splitlines()), (0, [
            "row 2: opened the wall right of cell 2",
            "row 4: opened the wall below cell 2",
            "row 5: closed the passage right of cell 4",
        ]))
        self.assertEqual(hold, 3)


unittest.main(argv=sys.argv[:1])

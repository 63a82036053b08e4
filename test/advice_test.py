"""Follows the README's advice on choosing a hold."""
import random
import unittest

from helpers.caller import from_file
from helpers.drawings import README

# advised_hold has to do what this says.
ADVICE = (
    "count all the rows inside your child's tallest shape, "
    "and add one if it stands on the maze's bottom edge.")

ARCH = """\
+  +--+--+--+--+
|              |
+  +**+**+**+  +
|  *  |     *  |
+  +  +**+  +  +
|  *  *  *  *  |
+  +  +  +  +  +
|  *  *  *  *  |
+  +--+  +**+  +
|              |
+--+--+--+--+  +
"""


def advised_hold(rows_inside, last_row):
    return len(rows_inside) + (last_row in rows_inside)


def draw_shape(dice):
    """A random shape of favorites with one door, and plain walls here and there, inside it and out.
    Returns the drawing, and the hold that's advised for it."""
    width, height = dice.randint(3, 7), dice.randint(3, 7)
    cells = {(x, y) for x in range(1, width + 1) for y in range(1, height + 1)}
    pairs = [((x, y), beyond) for x, y in sorted(cells) for beyond in [(x + 1, y), (x, y + 1)]
             if beyond in cells]

    # It grows a cell at a time, and leaves row 1 outside.
    inside = {(dice.randint(1, width), dice.randint(2, height))}
    for _ in range(dice.randint(0, 12)):
        inside.update(dice.choice([pair for pair in pairs if inside & {*pair} and pair[0][1] > 1]))

    walls = {pair: "*" if len(inside & {*pair}) == 1 else dice.choice("  |") for pair in pairs}
    door = dice.choice([pair for pair in pairs if walls[pair] == "*"])
    walls[door] = "|"

    drawing = "+--" * width + "+\n"
    for y in range(1, height + 1):
        sides = [walls.get(((x, y), (x + 1, y)), "|") for x in range(width + 1)]
        floors = [walls.get(((x, y), (x, y + 1)), "|") for x in range(1, width + 1)]
        drawing += "  ".join(sides) + "\n"
        drawing += "".join("+" + floor.replace("|", "-") * 2 for floor in floors) + "+\n"
    return drawing, advised_hold({y for _, y in inside}, last_row=height)


def favorites_lost(drawing, hold):
    code, _, said = from_file(drawing, "--hold", str(hold))
    assert code == 0, said
    return said.count("favorite")


class Advice(unittest.TestCase):
    def test_the_readme_gives_this_advice(self):
        self.assertIn(ADVICE, " ".join(README.split()))

    def test_it_saves_an_arch_with_a_plain_wall_inside(self):
        hold = advised_hold({2, 3, 4}, last_row=5)
        code, _, said = from_file(ARCH, "--hold", str(hold))
        self.assertEqual((code, said.splitlines()), (0, [
            "row 2: opened the wall right of cell 2",
            "row 4: opened the wall below cell 2",
            "row 5: closed the passage right of cell 4",
        ]))
        self.assertEqual(hold, 3)

    def test_it_does_as_well_for_one_shape_as_holding_the_whole_maze(self):
        dice = random.Random(1)
        for _ in range(500):
            drawing, hold = draw_shape(dice)
            with self.subTest(drawing=drawing):
                self.assertEqual(favorites_lost(drawing, hold), favorites_lost(drawing, 100))

"""The drawings that several tests use, and the README that shows some of them."""
import pathlib
import random

README = pathlib.Path("README.md").read_text()

HEART = pathlib.Path("examples/heart.txt").read_text()
HEART_LINES = HEART.splitlines(keepends=True)
CUP = pathlib.Path("examples/cup.txt").read_text()
CUP_LINES = CUP.splitlines(keepends=True)

# This needs no mending.
SHORT_MAZE = "+  +--+\n|     |\n+--+  +\n|     |\n+  +--+\n"


def scribbles(count):
    """Random drawings, which are cut off anywhere and have stray lines anywhere."""
    dice = random.Random(1)

    def cells(width):
        left, right = dice.choices("||*", k=2)
        return "  ".join([left, *dice.choices("  |*.#", k=width - 1), right])

    def floors(width):
        marks = ["  ", "--", "**", ". ", "#-"]
        return "+" + "".join(dice.choice(marks) + "+" for _ in range(width))

    def stray(width):
        line = dice.choice([cells, floors])(width)
        at = dice.randrange(len(line))
        return dice.choice([
            "", " \t", "by Sam", line, f"  {line} ", cells(width + 1), floors(dice.randint(1, 6)),
            line[:at] + line[at + 1:], line[:at] + dice.choice(" |-*+?\0") + line[at + 1:]])

    for _ in range(count):
        width = dice.randint(1, 5)
        lines = [cells(width) if y % 2 else floors(width) for y in range(dice.randint(0, 11))]
        for _ in range(dice.randint(0, 4)):
            lines.insert(dice.randint(0, len(lines)), stray(width))
        yield "".join(line + "\n" for line in lines)

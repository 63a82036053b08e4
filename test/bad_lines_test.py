"""Gives the example caller lines that it can't use. hosts.sh builds it, and passes its path and
any arguments. A hold makes no difference to what these tests expect."""
import contextlib
import os
import random
import re
import select
import subprocess
import sys
import tempfile
import termios
import unittest

RECEIPT = sys.argv[1:]

MAZE = "+  +--+\n|     |\n+--+  +\n|     |\n+**+**+\n"
SHORT_MAZE = "+  +--+\n|     |\n+--+  +\n|     |\n+  +--+\n"
NOT_CELLS = "expected cells, like |  |  |"
NOT_FLOORS = "expected floors, like +--+  +"
WRONG_WIDTH = "this row isn't as wide as the top edge"
STOPS = "the drawing stops before its bottom edge"
UNREADABLE = "can't read the drawing"
CTRL_D = "\x04"

# This row needs mending if it's the last, and not otherwise.
SPLIT_ROW = "+  +--+\n|  |  |\n+  +  +\n"
JOINED_ROW, JOINING = "+  +--+\n|  .  |\n+  +  +\n", "row 1: opened the wall right of cell 1\n"
TWO_SLIPS = SPLIT_ROW + "|    |\n|     |\n+--+ +\n+--+  +\n"


def run(source, *arguments):
    done = subprocess.run(
        [*RECEIPT, *arguments], stdin=source, capture_output=True, text=True, timeout=60)
    return done.returncode, done.stdout, done.stderr


def from_file(drawing, *arguments):
    with tempfile.TemporaryFile("w+") as file:
        file.write(drawing)
        file.seek(0)
        return run(file, *arguments)


@contextlib.contextmanager
def open_pipe():
    reader, writer = os.pipe()
    with open(writer, "wb", buffering=0) as drawer, open(reader) as pipe:
        yield drawer, pipe


@contextlib.contextmanager
def open_terminal():
    """Gives a keyboard, and the terminal that it types at."""
    outside, inside = os.openpty()
    with open(outside, "wb", buffering=0) as keyboard, open(inside) as terminal:
        settings = termios.tcgetattr(terminal)
        settings[3] &= ~termios.ECHO
        termios.tcsetattr(terminal, termios.TCSANOW, settings)
        yield keyboard, terminal


def typed(drawing, *arguments):
    with open_terminal() as (keyboard, terminal):
        keyboard.write((drawing + CTRL_D).encode())
        return run(terminal, *arguments)


class Examples(unittest.TestCase):
    def test_what_is_under_a_finished_maze_does_not_alter_it(self):
        for rest, report in [
            ("by Sam\n", f"line 6: {NOT_CELLS}\n"),
            ("\n" + MAZE, f"line 7: {NOT_CELLS}\n"),
            ("|     |\n+--+--+--+\n", f"line 7: {WRONG_WIDTH}\n"),
        ]:
            self.assertEqual(from_file(MAZE + rest), (1, MAZE, report))

    def test_a_caption_does_not_alter_a_huge_maze(self):
        for width, height in (1_000_000, 3), (2, 1_000_000):
            cells, edge = "|" + "   " * (width - 1) + "  |\n", "+" + "**+" * width + "\n"
            maze = edge + (cells + "+  +" + edge[4:]) * (height - 1) + cells + edge
            code, paper, said = from_file(maze + "by Sam\n")
            self.assertEqual((code, said), (1, f"line {2 * height + 2}: {NOT_CELLS}\n"))
            self.assertTrue(paper == maze)

    def test_the_first_bad_line_of_a_file_ends_the_drawing(self):
        self.assertEqual(from_file(TWO_SLIPS), (1, JOINED_ROW, f"{JOINING}line 4: {NOT_CELLS}\n"))

    def test_a_bad_line_finishes_the_maze_though_the_pipe_stays_open(self):
        with open_pipe() as (drawer, pipe):
            drawer.write(f"{MAZE}by Sam\n".encode())
            self.assertEqual(run(pipe), (1, MAZE, f"line 6: {NOT_CELLS}\n"))

    def test_a_favorite_on_the_left_or_right_edge_is_no_slip(self):
        above, below = "+--+  +--+\n|        |\n+**+  +**+\n", "|        |\n+--+--+  +\n"
        self.assertEqual(
            from_file(above + "*  *  *  *\n+--+  +--+\n" + below),
            (0, above + "|  *  *  |\n+. +  +. +\n" + below,
             "row 2: opened the wall below cell 1\nrow 2: opened the wall below cell 3\n"))

    def test_half_a_row_is_left_out(self):
        for give in from_file, typed:
            self.assertEqual(
                give(SPLIT_ROW + "|     |\n"), (1, JOINED_ROW, f"{JOINING}line 5: {STOPS}\n"))

    def test_a_folder_cannot_be_read_from_line_1(self):
        folder = os.open(".", os.O_RDONLY)
        self.addCleanup(os.close, folder)
        self.assertEqual(run(folder), (1, "", f"line 1: {UNREADABLE}\n"))

    def test_a_line_that_is_too_long_for_memory_cannot_be_read(self):
        done = subprocess.run(
            RECEIPT, input=SHORT_MAZE + "|" * 200_000_000 + "\n", capture_output=True, text=True,
            env=os.environ | {"LD_PRELOAD": "dist/scarce_memory.so"}, timeout=60)
        self.assertEqual(
            (done.returncode, done.stdout, done.stderr), (1, SHORT_MAZE, f"line 6: {UNREADABLE}\n"))

    def test_a_typing_slip_is_reported_and_ignored(self):
        self.assertEqual(
            typed(TWO_SLIPS),
            (0, SPLIT_ROW + "|     |\n+--+  +\n", f"line 4: {NOT_CELLS}\nline 6: {NOT_FLOORS}\n"))
        self.assertEqual(
            typed(f"hello\n{MAZE}by Sam\n"),
            (0, MAZE, f"line 1: {NOT_FLOORS}\nline 7: {NOT_CELLS}\n"))

    def test_a_typing_slip_is_reported_at_once_and_prints_nothing(self):
        pipe = subprocess.PIPE
        with open_terminal() as (keyboard, terminal):
            receipt = subprocess.Popen(RECEIPT, stdin=terminal, stdout=pipe, stderr=pipe, bufsize=0)
            keyboard.write(f"{SPLIT_ROW}|     |\n+--+\n".encode())
            self.assertEqual(
                select.select([receipt.stdout, receipt.stderr], [], [], 60)[0], [receipt.stderr])
            self.assertEqual(receipt.stderr.readline().decode(), f"line 5: {WRONG_WIDTH}\n")
            keyboard.write(f"+--+  +\n{CTRL_D}".encode())
            paper, said = receipt.communicate(timeout=60)
        self.assertEqual(
            (receipt.returncode, paper.decode(), said), (0, SPLIT_ROW + "|     |\n+--+  +\n", b""))


def scribbles(count):
    """Random drawings, which are cut off anywhere and have stray lines anywhere."""
    dice = random.Random(1)

    def cells(width):
        left, right = dice.choices("||*", k=2)
        return "  ".join([left, *dice.choices("  |*.#", k=width - 1), right])

    def floors(width):
        marks = ["  ", "--", "**", ". ", "#-"]
        return "+" + "".join(dice.choice(marks) + "+" for _ in range(width))

    def stray(width):
        line = dice.choice([cells, floors])(width)
        at = dice.randrange(len(line))
        return dice.choice([
            "", " \t", "by Sam", line, f"  {line} ", cells(width + 1), floors(dice.randint(1, 6)),
            line[:at] + line[at + 1:], line[:at] + dice.choice(" |-*+?\0") + line[at + 1:]])

    for _ in range(count):
        width = dice.randint(1, 5)
        lines = [cells(width) if y % 2 else floors(width) for y in range(dice.randint(0, 11))]
        for _ in range(dice.randint(0, 4)):
            lines.insert(dice.randint(0, len(lines)), stray(width))
        yield "".join(line + "\n" for line in lines)


def sort_lines(drawing, is_typed):
    """A plain model. Returns the top edge and the whole rows with a `|` for each `*` at their ends,
    a pattern for what's reported, and the status."""
    cells, floors = r"[|*](  [ .|#*-])*  [|*]", r"\+(([ .]{2}|[|#-]{2}|\*\*)\+)+"
    lines, used, reports, status = drawing.splitlines(), [], "", 0
    for number, line in enumerate(map(str.strip, lines), 1):
        is_as_wide = not used or len(line) == len(used[0])
        if is_as_wide and re.fullmatch(cells if len(used) % 2 else floors, line):
            used.append(re.sub(r"^\*|\*$", "|", line))
        elif line and is_typed:
            reports += f"line {number}: (?!{STOPS}).+\n"
        elif line:
            reports, status = f"line {number}: (?!{STOPS}).+\n", 1
            break

    if status == 0 and (len(used) < 3 or len(used) % 2 == 0):
        reports, status = reports + f"line {len(lines) + 1}: {STOPS}\n", 1
    if len(used) % 2 == 0:
        used = used[:-1]
    return (used if len(used) >= 3 else []), reports, status


def has_one_route_between_any_two_cells(paper):
    lines = paper.splitlines()
    cells = {(x, y) for y in range(1, len(lines), 2) for x in range(1, len(lines[0]), 3)}
    passages = [((x, y), (x + 3, y)) for x, y in cells if lines[y][x + 2] in " ."]
    passages += [((x, y), (x, y + 2)) for x, y in cells if lines[y + 1][x] in " ."]
    passages = [set(ends) for ends in passages if cells.issuperset(ends)]
    reached = {(1, 1)}
    for _ in cells:
        reached = reached.union(*(ends for ends in passages if ends & reached))
    return reached == cells and len(passages) == len(cells) - 1


class AnyInput(unittest.TestCase):
    def check(self, outcome, whole_rows, reports, status):
        code, paper, said = outcome
        if paper:
            self.assertTrue(has_one_route_between_any_two_cells(paper), paper)
            self.assertNotRegex(paper.splitlines()[-1], "[.#]", "the bottom edge was altered")

        _, their_paper, their_changes = from_file("\n".join(whole_rows))
        self.assertEqual((code, paper, paper.count("\n")), (status, their_paper, len(whole_rows)))
        self.assertEqual(re.findall("(?m)^row .*", said), re.findall("(?m)^row .*", their_changes))
        self.assertRegex(re.sub("(?m)^row .*\n", "", said), rf"\A{reports}\Z")

    def test_a_file_gives_the_finished_maze_of_its_whole_rows(self):
        for drawing in scribbles(1000):
            with self.subTest(drawing=drawing):
                self.check(from_file(drawing), *sort_lines(drawing, is_typed=False))

    def test_typing_gives_the_finished_maze_of_its_whole_rows(self):
        for drawing in scribbles(1000):
            with self.subTest(drawing=drawing):
                self.check(typed(drawing), *sort_lines(drawing, is_typed=True))

    def test_a_read_error_anywhere_names_its_line_and_ends_the_drawing_above_it(self):
        drawing = f"\n{SPLIT_ROW} \n |     |\n+--+  +\n|  *  |\n+  +**+ \n"
        for size in range(len(drawing) + 1):
            lines = drawing[:size].split("\n")
            whole_rows, _, _ = sort_lines("\n".join(lines[:-1]), is_typed=False)
            for open_input in open_pipe, open_terminal:
                with self.subTest(size=size, input=open_input), open_input() as (drawer, source):
                    # Once what's there has been read, the next read fails instead of waiting.
                    os.set_blocking(source.fileno(), False)
                    drawer.write(drawing[:size].encode())
                    self.check(run(source), whole_rows, f"line {len(lines)}: {UNREADABLE}\n", 1)


if __name__ == "__main__":
    unittest.main(argv=sys.argv[:1])

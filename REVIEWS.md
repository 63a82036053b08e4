# Reviews

## 2027-01-09, at 6912913 (holds and take-backs)
**No bug found.**

### What was tried
All of it ran against a release build, from C, and was judged by a model written for this review.

- 144,000 random runs of `push`, `take_back`, `stop` and `finish`, with widths to 10 and holds to 8.
  Each gave a perfect maze with the fewest changes. Each `opened_for_row`, and each answer of
  `can_take_back_without_trace`, agreed with trying other rows and endings in that row's place.
- 77,000 random drawings with `undo` and stray lines, from a pipe and at a terminal. The paper and
  the changes were always those of the rows that were left. Piping the paper back in altered nothing.
- Cups of favorites from 1 to 100 rows deep, with holds just under, at and over their depth.
- CR LF, a byte order mark, a zero byte, two mazes in one file, a file cut short, a folder as input,
  a full disk, and holds out of range. The examples also ran under the sanitizers.
- Six rows of 200,000 cells took under 1 s, with all walls alike or at random. With a hold of 100,
  300,000 rows of 16 cells took 9 s, and over 90 `undo`s in a row 0.3 s. Memory stayed flat over
  three million pushes and take-backs.

### For the owner to decide
None of these breaks a rule, but each could disappoint a child.

1. **Should a maze that can't be stopped be left unfinished?** With a hold of 1, push the rows
   `|  |  |` over `+  +  +` and `|     |` over `+--+  +`, take one back, and stop. The take-back is
   accepted, the stop is refused as `nothing_held`, and the paper is in two pieces until the C
   program makes up a row. README.md warns of this, and the example caller never leaves paper so.
2. **Should `undo` be refused so often?** This is the open question in NOTES.md. One favorite is
   enough, even with no wall altered. With `--hold 2`, the `undo` below gets "line 8: no row can be
   taken back", though the library would allow it. From a file, the mistake prints as the last row
   and the rest is dropped. At a terminal, it prints with its replacement under it.
   ```
   +  +--+
   |     |
   +--+  +
   |  *  |
   +  +  +
   |  |  |
   +--+--+
   undo
   |     |
   +--+  +
   ```
   On examples/heart.txt, every hold from 2 to 5 refuses an `undo` after one of the rows. A hold of
   1 refuses it after every row but the first.
3. **May a take-back in the library cost a favorite without warning?** With a hold of 2, give rows
   1, 2 and 4 of examples/cup.txt, take the last back, and give rows 3 and 4. Every call succeeds,
   and the cup gets a hole. Given straight through with that hold, it stays whole. NOTES.md allows
   this, and `can_take_back_without_trace` is false there.
4. **Should a shape that stands on the bottom edge need a longer hold?** README.md said to hold as
   many rows as the shape is deep. This cup is two deep, but `--hold 2` opens a favorite in row 3,
   and it takes `--hold 3` to open the door. The same went for each depth that was tried. The door
   has to print before the drawing is known to have ended, so the review corrects the advice.
   ```
   +  +--+--+
   |        |
   +  +--+  +
   |  *  *  |
   +  +  +  +
   |  *  *  |
   +  +--+--+
   ```

These gaps are named in README.md or NOTES.md too, and are as described there: Ctrl-C leaves the
maze unfinished, a byte that isn't a wall aborts, a maze may have no way out, and an extra last row
can alter a drawing that was perfect without it.

## 2027-01-09, at a576d81 (printers, terminals and the C interface)
**One bug found,** in the example caller. None was found in the library.

### Bug: a printer on a serial line can lose rows, with no warning and status 0
**Input.** Give the example caller examples/heart.txt, with its standard output on a terminal
device, as a serial receipt printer is. Unplug the printer once row 1 has printed. Here a
pseudo-terminal stands in for it. Build dist/receipt as README.md says, and run this:
```python
import os, subprocess
lines = open("examples/heart.txt", "rb").readlines()
printer, port = os.openpty()
run = subprocess.Popen("dist/receipt", stdin=subprocess.PIPE, stdout=port, bufsize=0)
run.stdin.write(b"".join(lines[:5]))
os.read(printer, 999)  # Row 1 prints.
os.close(printer)      # The printer is unplugged.
run.communicate(b"".join(lines[5:]))
print(run.returncode)
```
**The right answer** is "can't print" at row 2, and status 1. NOTES.md says "The example caller
stops with status 1 at a row that it can't print." It does so if the same printer is unplugged
before row 1, or if it prints to a file on a full disk.

**What it did,** in 30 runs out of 30 with glibc 2.36: rows 2 to 6 were lost, it reported no
failure, it listed all seven changes as if those rows had printed, and the status was 0. It's the
same with `--hold 2`, and when the printer is unplugged after a later row.

It can also leave a wrong maze that looks finished. Make the port non-blocking, and pause it with
`tcflow` while lines 6 to 9 are given, as flow control does when the paper runs out. Rows 2 and 3
go missing, row 4 prints straight under row 1, and the status is 0 again. A blocking port waits,
and prints the right maze.

### What else was tried
The library was a release build, called from C and C++ and judged by a model written for this
review.

- Every choice of inner walls for ten small sizes, of up to 10 cells, which is 3.85 million, with
  both menders. Each gave a perfect maze with the fewest changes, and a full hold lost the fewest
  favorites.
- 600 perfect mazes of up to 60 by 250, a third of them combs that only join at the bottom. They
  came through untouched with no hold and holds of 1, 7 and 100, ended either way. With a few walls
  spoiled, they got the fewest changes.
- 400,000 random drawings, each with every hold up to its height. A longer hold never lost more
  favorites. In 100,000 rows of nothing but ties, the openings leaned to neither side.
- Eight menders on eight threads, a mender moved between calls, and a returned row given as the
  next. Under `mender_TRY` and valgrind: heap limits, a failing allocator, and every byte that isn't
  a wall.
- 22 rows of 400,000 cells, with regions that merge in pairs, took under 2 s. Taking back 99 rows in
  a row, as `undo` does, took 0.3 s at 10 cells wide, 1 s at 100 and 8 s at 1,000.
- The example caller with Ctrl-D in the middle of a line, backspace, an arrow key, a suspend, input
  that comes a byte at a time, and each of its three streams closed.
- The heart with each of its 20 favorites made the door in turn. README.md's hold saved it each
  time.

### For the owner to decide
1. **Should closing the terminal finish the maze?** Type examples/heart.txt, and close the terminal
   in place of Ctrl-D. The hangup kills the caller with the last row unprinted, or with
   `--hold 100`, the whole maze. NOTES.md only names Ctrl-C and a closed pipe as exceptions to rule
   8.
2. **Should the advice on holds count a shape's whole height?** README.md counts "from its door
   down", which is no rows for this arch, whose door is under its left leg. But the plain wall
   inside it has to be opened too, so a hold of 1 loses a favorite, and it takes 2 to save it.
   ```
   +  +--+--+--+--+
   |              |
   +  +**+**+**+  +
   |  *  |     *  |
   +  +  +**+  +  +
   |  *  *  *  *  |
   +  +  +  +  +  +
   |  *  *  *  *  |
   +  +--+  +**+  +
   |              |
   +--+--+--+--+  +
   ```
3. **May a favorite be drawn on the left or right edge?** `**` is accepted in the top and bottom
   edges, but `*  *  |`, for a shape against the left edge, gets "expected cells, like |  |  |".
   From a file, the rest of the drawing is then dropped, with status 1.

# Reviews

## 2027-01-09, at 6912913 (holds and take-backs)
**No bug found.**

### What was tried
All of it ran against a release build, from C, and was judged by a model written for this review.

- 144,000 random runs of `push`, `take_back`, `stop` and `finish`, with widths to 10 and holds to 8.
  Each gave a perfect maze with the fewest changes. Each `opened_for_row`, and each answer of
  `can_take_back_without_trace`, agreed with trying other rows and endings in that row's place.
- 77,000 random drawings with `undo` and stray lines, from a pipe and at a terminal. The paper and
  the changes were always those of the rows that were left. Piping the paper back in altered nothing.
- Cups of favorites from 1 to 100 rows deep, with holds just under, at and over their depth.
- CR LF, a byte order mark, a zero byte, two mazes in one file, a file cut short, a folder as input,
  a full disk, and holds out of range. The examples also ran under the sanitizers.
- Six rows of 200,000 cells took under 1 s, with all walls alike or at random. With a hold of 100,
  300,000 rows of 16 cells took 9 s, and over 90 `undo`s in a row 0.3 s. Memory stayed flat over
  three million pushes and take-backs.

### For the owner to decide
None of these breaks a rule, but each could disappoint a child.

1. **Should a maze that can't be stopped be left unfinished?** With a hold of 1, push the rows
   `|  |  |` over `+  +  +` and `|     |` over `+--+  +`, take one back, and stop. The take-back is
   accepted, the stop is refused as `nothing_held`, and the paper is in two pieces until the C
   program makes up a row. README.md warns of this, and the example caller never leaves paper so.
2. **Should `undo` be refused so often?** This is the open question in NOTES.md. One favorite is
   enough, even with no wall altered. With `--hold 2`, the `undo` below gets "line 8: no row can be
   taken back", though the library would allow it. From a file, the mistake prints as the last row
   and the rest is dropped. At a terminal, it prints with its replacement under it.
   ```
   +  +--+
   |     |
   +--+  +
   |  *  |
   +  +  +
   |  |  |
   +--+--+
   undo
   |     |
   +--+  +
   ```
   On examples/heart.txt, every hold from 2 to 5 refuses an `undo` after one of the rows. A hold of
   1 refuses it after every row but the first.
3. **May a take-back in the library cost a favorite without warning?** With a hold of 2, give rows
   1, 2 and 4 of examples/cup.txt, take the last back, and give rows 3 and 4. Every call succeeds,
   and the cup gets a hole. Given straight through with that hold, it stays whole. NOTES.md allows
   this, and `can_take_back_without_trace` is false there.
4. **Should a shape that stands on the bottom edge need a longer hold?** README.md said to hold as
   many rows as the shape is deep. This cup is two deep, but `--hold 2` opens a favorite in row 3,
   and it takes `--hold 3` to open the door. The same went for each depth that was tried. The door
   has to print before the drawing is known to have ended, so the review corrects the advice.
   ```
   +  +--+--+
   |        |
   +  +--+  +
   |  *  *  |
   +  +  +  +
   |  *  *  |
   +  +--+--+
   ```

These gaps are named in README.md or NOTES.md too, and are as described there: Ctrl-C leaves the
maze unfinished, a byte that isn't a wall aborts, a maze may have no way out, and an extra last row
can alter a drawing that was perfect without it.

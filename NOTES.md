# Notes

## Open questions
None.

## What must always hold
These hold whatever the hold, and however the maze is ended. A row that has been taken back is no
longer part of the drawing, nor a whole row.

1. The finished maze has exactly one route between any two cells.
2. A row that was taken back never comes back. Every other accepted row comes back exactly once, in
   order, by the time the maze is ended, and never changes afterward.
3. A drawing that is already such a maze comes through untouched.
4. Every wall that was altered is listed and marked, and nothing else is.
5. No more walls are altered than have to be.
6. Each row spares favorites as well as the rows in hand allow, which are that row and all later
   ones that are held as it prints. If nothing prints before the maze is ended, no mending could
   lose fewer.
7. A call that is refused, such as a take-back, changes nothing: we can fix it and carry on.
8. Whatever the input, if the example caller prints anything and its printer works, the paper ends
   up holding a finished maze with exactly one route between any two cells, unless the caller is
   killed on purpose.
9. The example caller's paper and list of changes are just what the top edge and the whole rows
   alone would give, except that a row that was taken back may change which walls are opened, even
   at the cost of a favorite. It never changes how many are altered. A line that can't be used never
   alters a wall.
10. The example caller's status is never 0 unless the printer took every row.

## Other rules
- The final row is the child's, and the library adds none of its own.
- The top and bottom edges print as drawn, with any number of gaps or none, so a maze can have no
  way in or out. The left and right edges are always walls, and a route never goes outside the maze.
- Until the maze is ended, more rows are assumed to follow. No wall is opened for a row that hasn't
  been given.
- A wall is opened in the lowest row that will do. So a hold only opens one early to spare a
  favorite, and a drawing with no favorites is mended the same way whatever the hold.
- A maze that's ended refuses a row, a stop or a take-back as already finished, whatever else is
  wrong with it. A bad width is reported before a bad hold.
- To keep rules 3 and 5, a take-back is refused just if a wall that has printed as opened could turn
  out to be needless without that row.
- A row that has printed isn't mended again after a take-back. So it may have a wall opened early
  for a favorite that's gone, or lack one that would have spared a favorite in the next row given.
- The example caller's `undo` is the library's take-back, with one exception that keeps rule 8. The
  only row that's still held also stays if, without it, some way of going on or ending would have
  printed a row that had it in view differently.
- A byte that isn't a wall is a mistake in the C code, and aborts the program.
- A passage that's closed becomes a plain wall. Only sides are ever closed, and of those that make a
  loop, it's the one furthest right. The same passages are closed whatever the hold.
- Among a row's walls that are equally good to open, the choice looks random, but the same calls
  always give the same answers.
- An opened favorite has the same mark on paper as any opened wall. The list of changes tells them
  apart.
- A maze is from 1 to 2^32 cells wide.
- The example caller counts rows and cells from 1, where the library counts from 0. It reads the
  marks `.` and `#` as a gap and a wall. It can't use a line with a mark inside a cell, a corner
  that isn't `+`, or a floor whose two halves are different walls. Blank lines, and blank space
  around a line, are skipped.
- The example caller's hold is written in digits alone, as in `--hold 5` or `--hold 05`.
- What cut a drawing short is reported last, after the changes to its last row.
- Input that ends before its first whole row, or with all of them taken back, is reported as
  stopping before its bottom edge, with status 1, even at a terminal.
- A read error names the line that was to be read, and no part of that line is used. A line that's
  too long to read into memory counts as a read error.
- At the first row that the printer doesn't take in full, the example caller reports "can't print"
  and stops with status 1. It prints no later row, and lists no change to that row or a later one.
  It only waits for a paused port if that's blocking. A row is taken once the port has accepted it.
- If the example caller can't write the list of changes, it prints the rest of the maze, and then
  exits with 1.
- Closing the terminal ends a typed drawing just as Ctrl-D does, so that alone isn't reported and
  doesn't make the status 1. A hangup signal by itself does nothing.
- Ctrl-C and a closed pipe kill the example caller with the maze unfinished, since a parent must be
  able to stop the printer.

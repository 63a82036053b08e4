# Notes

## What must always hold
These hold whatever the hold, and however the maze is ended. A row that has been taken back is no
longer part of the drawing, nor a whole row.

1. The finished maze has exactly one route between any two cells.
2. Every row of the drawing comes back exactly once, in order, by the time the maze is ended, and
   never changes afterward. No other row comes back.
3. No more walls are altered than have to be, so a drawing that's already such a maze comes through
   untouched.
4. Every wall that was altered is listed and marked, and nothing else is.
5. Each row spares favorites as well as the rows in hand allow, which are that row and all later
   ones that are held as it prints. If nothing prints before the maze is ended, no mending could
   lose fewer.
6. A call that is refused, such as a take-back, changes nothing: we can fix it and carry on.
7. Whatever the input, if the example caller prints anything and its printer works, the paper ends
   up holding a finished maze, unless the caller is killed on purpose. Ctrl-C and a closed pipe do
   kill it, since a parent must be able to stop the printer, but a hangup signal doesn't.
8. The example caller's paper and list of changes are just what the top edge and the whole rows
   alone would give, except that a row that was taken back may change which walls are opened, even
   at the cost of a favorite. A line that can't be used never alters a wall.
9. The example caller's status is never 0 unless the printer took every row.

## Other rules of the library
- A wall is opened in the lowest row that will do, and never for a row that hasn't been given. So a
  hold only opens one early to spare a favorite.
- An opened favorite has the same mark on paper as any opened wall. The list of changes tells them
  apart.
- A maze is from 1 to 2^32 cells wide. A bad width is reported before a bad hold.
- A maze that's ended refuses a row, a stop or a take-back as already finished, whatever else is
  wrong with it.

## Other rules of the example caller
- It counts rows and cells from 1, where the library counts from 0.
- It reads the marks `.` and `#` as a gap and a wall. It can't use a line with a mark inside a cell,
  a corner that isn't `+`, or a floor whose two halves are different walls. Blank lines, and blank
  space around a line, are skipped.
- Its hold is written in digits alone, as in `--hold 5` or `--hold 05`.
- What cut a drawing short is reported last, after the changes to its last row.
- Input that ends before its first whole row, or with all of them taken back, is reported as
  stopping before its bottom edge, with status 1, even at a terminal.
- A read error names the line that was to be read, and no part of that line is used. A line that's
  too long to read into memory counts as a read error.
- At the first row that the printer doesn't take in full, it reports "can't print" and stops with
  status 1. It prints no later row, and lists no change to that row or a later one. It only waits
  for a paused port if that's blocking. A row is taken once the port has accepted it.
- If it can't write the list of changes, it prints the rest of the maze, and then exits with 1.

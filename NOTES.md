# Notes

## Open questions
- **Should the example caller finish the maze when a signal stops it?** Rule 8 is taken to be about
  what it reads. So Ctrl-C kills it with the maze unfinished, and so does a list of changes that
  goes to a pipe that has closed. It could take Ctrl-C as the end of the drawing, and ignore SIGPIPE.

## What must always hold
1. The finished maze has exactly one route between any two cells.
2. A row that has been printed never changes.
3. A drawing that is already such a maze comes through untouched.
4. Every wall that was altered is listed and marked, and nothing else is.
5. No more walls are altered than have to be.
6. A favorite wall is only opened if no ordinary wall in its row would do.
7. A row that is refused does no harm: we can fix it and carry on.
8. Whatever the input, if the example caller prints anything and its printer works, the paper ends
   up holding a finished maze with exactly one route between any two cells.
9. The example caller's paper and list of changes are just what the top edge and the whole rows
   alone would give. A line that can't be used never alters a wall.

## Other rules
- The final row is the child's, and the library adds none of its own.
- The top and bottom edges print as drawn, with any number of gaps or none, so a maze can have no
  way in or out. The left and right edges are always walls, and a route never goes outside the maze.
- Favorites are spared within the row in hand. No wall is opened in advance for a favorite in a
  later row.
- A byte that isn't a wall is a mistake in the C code, and aborts the program.
- A passage that's closed becomes a plain wall. Only sides are ever closed, and of those that make a
  loop, it's the one furthest right.
- Among walls that are equally good to open, the choice looks random, but the same drawing is always
  mended the same way.
- An opened favorite has the same mark on paper as any opened wall. The list of changes tells them
  apart.
- A maze is from 1 to 2^32 cells wide.
- The example caller counts rows and cells from 1, where the library counts from 0. It reads the
  marks `.` and `#` as a gap and a wall. It can't use a line with a mark inside a cell, a corner
  that isn't `+`, or a floor whose two halves are different walls. Blank lines, and blank space
  around a line, are skipped.
- What cut a drawing short is reported last, after the changes to its last row.
- Input that ends before its first whole row is reported as stopping before its bottom edge, with
  status 1, even at a terminal.
- A read error names the line that was to be read, and no part of that line is used. A line that's
  too long to read into memory counts as a read error.
- The example caller stops with status 1 at a row that it can't print. If it can't write the list of
  changes, it prints the rest of the maze, and then exits with 1. A closed pipe kills it instead.

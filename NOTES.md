# Notes

## Open questions
- **Is the final row one of the child's, or an extra one?** An extra row would alter a drawing that
  is already a maze, so it's the child's: the caller gives its last row to `finish` and not to
  `push`. A caller whose child has just stopped gives `finish` a row whose sides are all open.
  Then a drawing that was already a maze can have its bottom edge opened, even at a favorite.
- **Who draws the way in and the way out?** The child does. The top and bottom edges print as
  drawn, with any number of gaps or none, and a route never goes outside the maze. The left and
  right edges are always walls. So a maze can print with no way in or out, and nothing warns of it.
  The other choice is to open a gap in an edge that has none.
- **How far does "where it can" go for favorite walls?** As far as the row in hand. A row prints as
  soon as it's pushed, so no wall is opened in advance for a favorite that hasn't been drawn yet.
  So a cup of favorites with a plain lid loses a favorite, though opening the lid would have done.
  Holding rows back before they print would save some of those.
- **Should a byte that isn't a wall be refused, like a row of the wrong width?** It aborts the
  program, as a mistake in the C code. To refuse it, the calls would have to take plain bytes.

## What must always hold
1. The finished maze has exactly one route between any two cells.
2. A row that has been printed never changes.
3. A drawing that is already such a maze comes through untouched.
4. Every wall that was altered is listed and marked, and nothing else is.
5. No more walls are altered than have to be.
6. A favorite wall is only opened if no ordinary wall in its row would do.
7. A row that is refused does no harm: we can fix it and carry on.
8. Whatever the input, if the example caller prints anything and its printer works, the paper ends
   up holding a finished maze with exactly one route between any two cells.
9. The example caller's paper and list of changes are just what the top edge and the whole rows
   alone would give. A line that can't be used never alters a wall.

## Other rules
- A passage that's closed becomes a plain wall. Only sides are ever closed, and of those that make a
  loop, it's the one furthest right.
- Among walls that are equally good to open, the choice looks random, but the same drawing is always
  mended the same way.
- An opened favorite has the same mark on paper as any opened wall. The list of changes tells them
  apart.
- A maze is from 1 to 2^32 cells wide.
- The example caller counts rows and cells from 1, where the library counts from 0. It reads the
  marks `.` and `#` as a gap and a wall. It can't use a line with a mark inside a cell, a corner
  that isn't `+`, or a floor whose two halves are different walls. Blank lines, and blank space
  around a line, are skipped.
- What cut a drawing short is reported last, after the changes to its last row.
- Input that ends before its first whole row is reported as stopping before its bottom edge, with
  status 1, even at a terminal.
- A read error names the line that was to be read, and no part of that line is used. A line that's
  too long to read into memory counts as a read error.
- The example caller stops with status 1 at a row that it can't print. If it can't write the list of
  changes, it prints the rest of the maze, and then exits with 1.

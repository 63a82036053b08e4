# Endless Maze Mender

This is a library for C that mends a child's maze one row at a time, so that the maze can come out
of a receipt printer while it's still being drawn. It closes passages that would make loops, opens
walls that would seal a region off, and spares the child's favorite walls where it can. The finished
maze has exactly one route between any two cells.

## Mend a maze

A wall is `open`, `plain` or a `favorite`. A row that's n cells wide has n - 1 *sides* between its
cells and n *floors* under them. Start a `Mender` with the maze's top edge, give each row to `push`,
and give the last one to `finish`, which ties the maze together. Save this as first.c in the
project's folder, and run these commands there.

    stet release mender.stet --lib c -o dist/c
    cc -O2 -iquote dist/c first.c dist/c/libmender.a -o dist/first
    dist/first

```c
#include <stdio.h>
#include <stdlib.h>
#include "mender.h"

enum { O = mender_Wall_open, W = mender_Wall_plain, F = mender_Wall_favorite };
#define WALLS(array) (mender_WallSlice){array, sizeof array / sizeof *array}

static void print(mender_MendedRowOrProblem row) {
  if (row.kind != mender_MendedRowOrProblem_ok) exit(1);  // row.failed says why.
  fwrite(row.ok.text.data, 1, row.ok.text.size, stdout);
  if (fflush(stdout) != 0 || ferror(stdout)) exit(1);
  mender_drop_MendedRow(&row.ok);
}

int main(void) {
  mender_Wall top[] = {O, W, W};
  mender_MenderOrProblem maze = mender_Mender_new(WALLS(top));
  if (maze.kind != mender_MenderOrProblem_ok) return 1;

  mender_Wall sides[] = {O, F}, floors[] = {O, O, W};
  print(mender_Mender_push(&maze.ok, WALLS(sides), WALLS(floors)));

  mender_Wall last_sides[] = {O, W}, bottom[] = {W, W, O};
  print(mender_Mender_finish(&maze.ok, WALLS(last_sides), WALLS(bottom)));
  mender_drop_Mender(&maze.ok);
}
```
```
+  +--+--+
|     *  |
+  +  +. +
|  #  .  |
+--+--+  +
```

On the paper, `*` is a favorite, `.` is a wall that was opened, and `#` is a passage that was
closed. The left and right edges are always walls. The top edge and the last row's floors print as
drawn, so leave gaps there for the way in and the way out.

Each row comes back with its `text`, its mended `walls` and its `changes`, which say where each
altered wall is, what was drawn and what was printed. The text is 3n + 1 characters wide, so 10
cells fit a 32-column printer. It doesn't end with a zero byte, so print it by its size. The row is
yours until you drop it.

## Try the example caller

examples/receipt.c is a whole program to start from. It reads a drawing, prints the mended maze, and
lists the changes on standard error. Once the library is built, these commands mend a maze with a
heart of favorites. The heart was drawn with no way in, so it loses one wall.

    cc -O2 -iquote dist/c examples/receipt.c dist/c/libmender.a -o dist/receipt
    dist/receipt < examples/heart.txt

```
+  +--+--+--+--+--+--+--+
|        |              |
+--+  +**+**+  +**+**+  +
|  |  *     *  *     *  |
+  +  +  +--+**+  +  +  +
|     *        |  #  *  |
+  +--+**+  +--+  +**+. +
|     |  *        *     |
+  +  +  +**+  +**+  +  +
|  #     |  *  .  |  #  |
+--+--+  +  +**+  +--+  +
|     .           .     |
+--+--+--+--+--+--+--+  +
```
```
row 3: closed the passage right of cell 6
row 3: opened the wall below cell 8
row 5: closed the passage right of cell 1
row 5: opened the favorite wall right of cell 5
row 5: closed the passage right of cell 7
row 6: opened the wall right of cell 2
row 6: opened the wall right of cell 6
```

You can also run `dist/receipt` and type a maze of your own. End it with Ctrl-D, since Ctrl-C leaves
the maze unfinished.

## What's proved

The library can also *hold* a few rows back to save more favorites, and a held row can be *taken
back*. Both are explained further down. What follows is proved for every drawing of any size, with
any hold or none. The *drawing* is the rows that were accepted and not taken back.

- The finished maze has exactly one route between any two cells, without going outside it. That's
  said of the rows just as they were returned, so none ever has to be printed again.
- The mender alters the fewest walls that could make the drawing such a maze, even for someone who
  saw all of it first. So a drawing that's already such a maze comes through untouched.
- A wall is only ever opened, or a side closed with a plain wall. The top and bottom edges are left
  as drawn, so there's only a way in or out if one was drawn.
- Every altered wall is listed once, with what was drawn and what was printed, and no other wall is.
  The sides come first and then the floors, each from left to right.
- The text shows just the mended walls, with a mark at every altered wall and nowhere else.
- Each row of the drawing comes back exactly once, in order, numbered from 0. With a hold of N, it
  comes back as soon as N later rows are held, or else when the maze is ended.
- Each row is mended so that it and the rows then held can lose as few favorites as possible, given
  the rows that have printed. Until the maze is ended, that supposes that more rows follow. If
  nothing printed before the end, no mending could lose fewer.
- Every row that fits is accepted until the maze is ended, and a refused call changes nothing.
- A hold is accepted just if it's from 0 to 100, and a stop just if a row is held.
- A take-back removes just the newest held row. It's refused if the maze is ended or no row is held,
  and otherwise it's sure to be accepted while no printed wall has been altered.
- No call goes on forever. None that's given valid walls crashes, unless memory runs out or the maze
  reaches 2^56 rows.

The proofs stop where C begins, so they don't cover the generated binding or the example caller.
They rely on the claims of Stet's own libraries, which are proved separately. The claims are in
mender.stet, holding.stet, taking_back.stet and proved.stet. maze.stet says what a route is,
fewest.stet what "fewest" means, and reading.stet how the paper is read.

## What's only tested

- A loop is closed at its rightmost passage, in the row that completes it, whatever the hold.
- The choice among equally good walls looks random, but the same calls give the same answers.
- A hold of 0 gives a `Mender`'s answers, and so does any hold if there are no favorites.
- A refused call gives the right `Problem`.
- A take-back is refused as `opened_for_row` just if a printed opening could be needless.
- `can_take_back_without_trace` is true just if the paper would be the same without that row, so
  long as no earlier take-back left a trace. If it's true of the only held row, any rows that have
  printed are a finished maze with the fewest changes.
- The advice on choosing a hold works for a maze with one shape that has one door.
- The C interface leaks nothing, and handles a maze that's a million rows long or cells wide.
- The example caller finishes the maze after a slip, a read error, an `undo` or a closed terminal.
  It reports a printer that fails, and keeps its other rules here and in NOTES.md.

## Hold rows back to save favorites

A printed row is never mended again, so a maze can lose a favorite that an earlier opening would
have saved. A hold keeps the newest rows off the paper, so that each row is mended with the next few
in view. With `--hold N`, for N from 1 to 100, the example caller prints a row once it has read N
more, and prints the rest when the drawing ends.

    dist/receipt --hold 2 < examples/cup.txt

This cup of favorites has a plain wall on top as its door. With no hold, the door has printed before
the cup is closed, so the cup gets a hole. With a hold of 2, the door is opened instead.

```
as drawn        no hold         --hold 2
+  +--+--+      +  +--+--+      +  +--+--+
|        |      |        |      |        |
+  +--+  +      +  +--+  +      +  +. +  +
|  *  *  |      |  *  *  |      |  *  *  |
+  +  +  +      +  +  +  +      +  +  +  +
|  *  *  |      |  *  *  |      |  *  *  |
+  +**+--+      +  +. +--+      +  +**+--+
|        |      |        |      |        |
+--+--+  +      +--+--+  +      +--+--+  +
```

**To choose a hold,** count all the rows inside your child's tallest shape, and add one if it stands
on the maze's bottom edge. This cup is two rows deep, so a hold of 2 saves it and a hold of 1
doesn't. A hold of 5 is a good start.

- The price is the wait, since the paper stays that many rows behind the child.
- This is a rule of thumb. Only holding the whole maze is sure to lose the fewest favorites. So if
  the surprise can wait until the end, use 100, which holds all of a maze of up to 100 rows.
- No hold can save a shape with no door, such as the heart above. Leave one plain wall in it.
- A hold never alters more walls. It only changes which are opened.

## Take a row back

With a hold, the line `undo` in place of a line of cells takes back the newest row, and the next row
takes its place. Another `undo` takes back the row before it.

    dist/receipt --hold 2 < examples/undo.txt

```
as typed     as printed
+  +--+      +  +--+
|     |      |     |
+--+  +      +--+  +
|     |      |     |
+  +--+      +  +--+
|  |  |      |     |
+--+--+      +--+  +
undo
|     |
+--+  +
```

**An `undo` can cost a favorite.** The rows that have printed were mended with the old row in view,
so the paper may have other walls opened than if it had never been drawn, but never more of them.
With `--hold 2`, if the cup's third row is first drawn wide open, its door prints shut. Taking that
row back and closing the cup then costs it a wall.

Until the first row prints, every row can be taken back. `undo` is a slip, reported as "no row can
be taken back", in just these cases:

- No row is held. A row that has printed can never be taken back.
- A wall has printed as opened for that row, and might be needless without it. With `--hold 2`, the
  cup's third row has to stay, since its door has been opened.
- It's the only row that's still held, and without it some way of going on or ending would have
  printed the rows above differently. That's nearly always so, even with no wall altered, and the
  row is kept so that the paper can be finished. So choose a hold that's at least one more than the
  rows your child may want to take back.

## Hold rows and take them back from C

A `HoldingMender` takes a hold from 0 to 100. Its `push` returns a list with the row that has waited
long enough, if there is one, and `finish` returns all the rows that remain. If the child just
stops, call `stop`, which makes the newest row the last and returns the rest too. `take_back`
removes the newest row that's held. examples/holding.c is a short program that pushes rows, takes
one back and stops. It builds just as the others do.

- **`stop` needs a held row,** and is refused as `nothing_held` without one, as is a take-back. So
  it never works with a hold of 0. If you take back every held row, give another before you stop,
  or the paper may be left unfinished.
- A take-back is refused as `opened_for_row` if a wall has printed as opened for that row, and might
  be needless without it. After a take-back, no row comes back until the hold is full again.
- A take-back can cost a favorite, as `undo` can. To rule that out, ask
  `can_take_back_without_trace` before each one. `undo` asks it just for the only held row.
- Memory and the time for a row grow with the hold times the width, and not with the rows printed.
  Timed by hand, a row of 16 cells took about 3 µs with no hold, and 30 µs with a hold of 100. A
  take-back looks again at each printed row that had the newest in view.

## More about calling the library

- The library adds no row of its own. If the child just stops and there's no hold, give `finish` an
  extra row whose sides are all open, and whose floors are walls but for the way out. That row
  counts as part of the drawing, so it can alter a maze that was perfect without it.
- A row of the wrong width, or one after the maze is ended, is refused, and you can carry on. You
  can drop a maze at any time, even with rows held.
- Each byte from C is checked at run time, and one that's none of the three walls aborts the
  program. `mender_TRY` catches that, but don't count on using the mender again, and if you gave it
  a heap, the rows from that heap are freed too.
- Use each mender from one thread at a time. dist/c/mender.h describes every call.

## More about drawing for the example caller

A *whole row* is a line of cells and the line of floors under it, both as wide as the top edge. The
maze is made of the whole rows alone. With no hold, each prints as soon as the next has been read,
or when the drawing ends, which makes it the last. Closing the terminal ends a typed drawing just as
Ctrl-D does, but a drawing from a file or a pipe goes on to its end.

A line of cells has `|` or `*` at each end, so a shape can be drawn against the left or right edge.
A `*` there prints as `|`, and isn't a change.

A line that can't be used is a *slip*. It's reported by its number, and never alters a wall.

- At a terminal, it's reported at once and ignored, so just type it again. Slips alone don't make
  the status 1.
- From a file or a pipe, it ends the drawing, and nothing after it is used. The maze is finished
  with the last whole row, and the status is 1.
- Either way, input that stops in the middle of a row, or can't be read, ends the drawing like that
  too. If there's no whole row, nothing prints.

Any arguments but `--hold N` get a usage line and status 2.

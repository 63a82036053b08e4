# Endless Maze Mender

A library for C that mends a child's maze one row at a time, so that it can come out of a receipt
printer while it's still being drawn. It closes passages that would make loops, opens walls that
would seal a region off, and spares favorite walls where it can. The finished maze has exactly one
route between any two cells.

## Try it

    stet release mender.stet --lib c -o dist/c
    cc -O2 -iquote dist/c examples/receipt.c dist/c/libmender.a -o dist/receipt
    dist/receipt < examples/heart.txt

That prints a maze with a heart of favorite walls (`*`). A `.` is where a wall was opened, and a `#`
is a passage that was closed. The heart was drawn with no way in, so it lost one wall.

```
+  +--+--+--+--+--+--+--+
|        |              |
+--+  +**+**+  +**+**+  +
|  |  *     *  *     *  |
+  +  +  +--+**+  +  +  +
|     *        |  #  *  |
+  +--+**+  +--+  +**+. +
|     |  *        *     |
+  +  +  +**+  +**+  +  +
|  #     |  *  .  |  #  |
+--+--+  +  +**+  +--+  +
|     .           .     |
+--+--+--+--+--+--+--+  +
```

The changes are listed on standard error:

```
row 3: closed the passage right of cell 6
row 3: opened the wall below cell 8
row 5: closed the passage right of cell 1
row 5: opened the favorite wall right of cell 5
row 5: closed the passage right of cell 7
row 6: opened the wall right of cell 2
row 6: opened the wall right of cell 6
```

You can also run `dist/receipt` and type a maze of your own. A *whole row* is a line of cells and
the line of floors under it, both as wide as the top edge. The maze is made of the whole rows alone.
Each prints as soon as the next whole row has been read, or when the drawing ends, which makes it
the last. End the drawing with Ctrl-D or by closing the terminal, since Ctrl-C leaves the maze
unfinished. A drawing from a file or a pipe goes on to its end even if the terminal is closed.

A line of cells has `|` or `*` at each end, so a shape can be drawn against the left or right edge.
A `*` there prints as `|`, and isn't a change. Any other mark there is a slip.

A line that can't be used is reported by its number, and never alters a wall.

- At a terminal, it's reported at once and ignored, so just type it again. Slips alone don't make
  the status 1.
- From a file or a pipe, it ends the drawing, and nothing after it is used. The maze is finished
  with the last whole row, and the status is 1.
- Either way, input that stops in the middle of a row, or can't be read, ends the drawing like that
  too. If there's no whole row, nothing prints.

## Hold rows back to save favorites

A *hold* keeps the newest rows off the paper, so that each row is mended with the next few in view.

    dist/receipt --hold 2 < examples/cup.txt

This cup of favorites has a plain wall on top as its door. With no hold, the door has printed before
the cup is closed, so the cup gets a hole. With a hold of 2, the door is opened instead.

```
as drawn        no hold         --hold 2
+  +--+--+      +  +--+--+      +  +--+--+
|        |      |        |      |        |
+  +--+  +      +  +--+  +      +  +. +  +
|  *  *  |      |  *  *  |      |  *  *  |
+  +  +  +      +  +  +  +      +  +  +  +
|  *  *  |      |  *  *  |      |  *  *  |
+  +**+--+      +  +. +--+      +  +**+--+
|        |      |        |      |        |
+--+--+  +      +--+--+  +      +--+--+  +
```

With `--hold N`, for N from 1 to 100, a row prints as soon as N more whole rows have been read, and
the rest print when the drawing ends. Slips are treated as above. Any other arguments get a usage
line and status 2.

**To choose a hold,** count all the rows inside your child's tallest shape, and add one if it stands
on the maze's bottom edge. This cup is two rows deep, so a hold of 2 saves it and a hold of 1
doesn't. 5 is a good start.

- The price is the wait, since the paper stays that many rows behind the child.
- This is a rule of thumb. Only holding the whole maze is sure to lose the fewest favorites. So if
  the surprise can wait until the end, use 100, which holds all of a maze of up to 100 rows.
- No hold can save a shape with no door, such as the heart above. Leave one plain wall in it.
- A hold never alters more walls, and never closes other passages. It only changes which are opened.

## Take a row back

With a hold, the line `undo`, where a line of cells is expected, takes back the newest row. The next
row takes its place. Another `undo` takes back the row before it.

    dist/receipt --hold 2 < examples/undo.txt

```
as typed     as printed
+  +--+      +  +--+
|     |      |     |
+--+  +      +--+  +
|     |      |     |
+  +--+      +  +--+
|  |  |      |     |
+--+--+      +--+  +
undo
|     |
+--+  +
```

An `undo` can cost a favorite. The rows that have printed were mended with the old row in view, so
the paper may have other walls opened than if it had never been drawn, but never more of them. With
`--hold 2`, if the cup's third row is first drawn wide open, its door prints shut. Taking that row
back and closing the cup then costs it a wall.

Until the first row prints, every row can be taken back. `undo` is a slip, reported as "no row can
be taken back", in just these cases:

- No row is held. A row that has printed can never be taken back.
- A wall has printed as opened for that row, and might be needless without it. With `--hold 2`, the
  cup's third row has to stay, since its door has been opened.
- It's the only row that's still held, and the printed rows might have been different without it.
  They nearly always might, and the row is kept so that the paper can be finished. So choose a hold
  that's at least one more than the rows your child may want to take back.

## Call it from C

A wall is `open`, `plain` or a `favorite`. A row that's n cells wide has n - 1 *sides* between its
cells and n *floors* under them. Give each row to `push`, and the last one to `finish`, which ties
the maze together. The top edge and the last row's floors print as drawn, so leave gaps there for
the way in and the way out. If the child just stops, give `finish` an extra row whose sides are all
open, and whose floors are walls but for the way out, or use a hold, as shown further down.

```c
#include <stdio.h>
#include <stdlib.h>
#include "mender.h"

enum { O = mender_Wall_open, W = mender_Wall_plain, F = mender_Wall_favorite };
#define WALLS(array) (mender_WallSlice){array, sizeof array / sizeof *array}

static void print(mender_MendedRowOrProblem row) {
  if (row.kind != mender_MendedRowOrProblem_ok) exit(1);  // row.failed says why.
  fwrite(row.ok.text.data, 1, row.ok.text.size, stdout);
  if (fflush(stdout) != 0 || ferror(stdout)) exit(1);
  mender_drop_MendedRow(&row.ok);
}

int main(void) {
  mender_Wall top[] = {O, W, W};
  mender_MenderOrProblem maze = mender_Mender_new(WALLS(top));
  if (maze.kind != mender_MenderOrProblem_ok) return 1;

  mender_Wall sides[] = {O, F}, floors[] = {O, O, W};
  print(mender_Mender_push(&maze.ok, WALLS(sides), WALLS(floors)));

  mender_Wall last_sides[] = {O, W}, bottom[] = {W, W, O};
  print(mender_Mender_finish(&maze.ok, WALLS(last_sides), WALLS(bottom)));
  mender_drop_Mender(&maze.ok);
}
```
```
+  +--+--+
|     *  |
+  +  +. +
|  #  .  |
+--+--+  +
```

Each row comes back with its `text` (3n + 1 characters wide, so 10 cells fit a 32-column printer),
its mended `walls` for drawing it yourself, and its `changes`, which say where each altered wall is,
what was drawn and what was printed. The text doesn't end with a zero byte, so print it by its size.
The row is yours until you drop it.

A row of the wrong width, or one after `finish`, is refused, and you can carry on. A byte that's
none of the three walls isn't refused, but aborts the program. `mender_TRY` catches that, but don't
count on using the mender again, and if you gave it a heap, the rows from that heap are freed too.
Use each mender from one thread at a time. dist/c/mender.h has the rest.

### With a hold

A `HoldingMender` takes a hold from 0 to 100, and each of its calls returns a list of rows. `push`
returns the row that has waited long enough, if there is one, and `finish` returns all that remain.
If the child just stops, call `stop`. That makes the newest row the last, with its floors as the
bottom edge, and returns all that remain too. `take_back` removes the newest row that's held.

```c
#include <stdio.h>
#include <stdlib.h>
#include "mender.h"

enum { O = mender_Wall_open, W = mender_Wall_plain, F = mender_Wall_favorite };
#define WALLS(array) (mender_WallSlice){array, sizeof array / sizeof *array}

static void print(mender_MendedRowListOrProblem rows) {
  if (rows.kind != mender_MendedRowListOrProblem_ok) exit(1);  // rows.failed says why.
  for (size_t i = 0; i < rows.ok.size; i++) {
    fwrite(rows.ok.data[i].text.data, 1, rows.ok.data[i].text.size, stdout);
    if (fflush(stdout) != 0 || ferror(stdout)) exit(1);
  }
  mender_drop_MendedRowList(&rows.ok);  // This drops its rows too.
}

int main(void) {
  mender_Wall top[] = {O, W};
  mender_HoldingMenderOrProblem maze = mender_HoldingMender_new(WALLS(top), 5);
  if (maze.kind != mender_HoldingMenderOrProblem_ok) return 1;

  mender_Wall sides[] = {W}, floors[] = {O, O};
  print(mender_HoldingMender_push(&maze.ok, WALLS(sides), WALLS(floors)));

  // The child draws a row by mistake, and takes it back.
  mender_Wall wrong_floors[] = {F, F};
  print(mender_HoldingMender_push(&maze.ok, WALLS(sides), WALLS(wrong_floors)));
  if (mender_HoldingMender_take_back(&maze.ok).kind != mender_NothingOrProblem_ok) return 1;

  mender_Wall next_sides[] = {F}, next_floors[] = {W, O};
  print(mender_HoldingMender_push(&maze.ok, WALLS(next_sides), WALLS(next_floors)));

  print(mender_HoldingMender_stop(&maze.ok));
  mender_drop_HoldingMender(&maze.ok);
}
```
```
+  +--+
|  .  |
+  +  +
|  *  |
+--+  +
```

Any other hold is refused as `bad_hold`, and a stop or a take-back with no row held as
`nothing_held`. A hold of 0 gives a `Mender`'s answers, and so it can't be stopped. You can drop a
maze with rows still held. Memory and the time for a row grow with the hold times the width, and not
with the rows printed.

- After a take-back, no row comes back until the hold is full again. If you take back every held
  row, give another before you stop.
- A take-back is refused as `opened_for_row` if a wall has printed as opened for that row, and might
  be needless without it. Otherwise even a perfect drawing could end up altered.
- The rows that have printed stay as they were mended, so a take-back can cost a favorite. To rule
  that out, ask `can_take_back_without_trace` before each one. `undo` asks it just for the only row
  that's still held, so that the paper is a finished maze even if no more rows come.
- Both calls look again at each printed row that had the newest in view. That's one row at first,
  and one more for each row that's missing from the hold.

## What's proved

These hold of the `walls`, `changes` and `text` that the library returns, for every drawing of any
size. They hold with any hold or none, whether the maze is ended by `finish` or by `stop`, and
whichever rows are taken back. The *drawing* is the rows that were accepted and not taken back.

- The finished maze has exactly one route between any two cells. That's said of the rows just as
  they were returned, so none ever has to be printed again.
- A drawing that's already such a maze comes through untouched. An extra row that you add to end it
  counts as part of the drawing.
- The mender alters the fewest walls that could make the drawing such a maze, as few as someone who
  saw all of it first.
- A wall is only ever opened, or a side closed with a plain wall. A favorite that's left standing
  is still a favorite.
- Every altered wall is listed once, with what was drawn and what was printed, and no other wall is.
  The sides come first and then the floors, each from left to right.
- The text shows just the mended walls, each in its place, with a mark at every altered wall and
  nowhere else.
- The top and bottom edges are left as drawn, so there's only a way in or out if one was drawn.
- Each row of the drawing comes back exactly once, in order, numbered from 0. With a hold of N, it
  comes back as soon as N later rows are held, or else when the maze is ended.
- Every row that fits is accepted until the maze is ended, and a refused call changes nothing.
- No call goes on forever, and none crashes, apart from the two checks below.

Favorites are spared as well as they can be with the rows that the mender has seen:

- With no hold, each row opens as few of its favorites as any such maze could, given the rows that
  have printed.
- With a hold, a row from `push` is mended so that it and the rows then held can lose as few
  favorites as possible, given the rows that have printed, and supposing that more rows follow.
- The rows that come back when the maze is ended lose as few favorites as possible, given the rows
  that have printed. So if nothing printed before the end, no mending could lose fewer.

Otherwise, the whole drawing may lose more favorites than it had to, since a printed row is never
mended again. A cup of favorites under a printed lid loses one, even if the lid only printed shut
because of a row that was then taken back.

For a `HoldingMender`'s own calls:

- A hold is accepted just if it's from 0 to 100, and a stop just if a row is held. So if you take
  back every held row, the maze can't be ended without another.
- `take_back` removes just the newest held row, which never comes back.
- `take_back` is refused if the maze is ended or no row is held. Otherwise, it's sure to be accepted
  while no printed wall has been altered. After that, the rule for refusing it is only tested. The
  example caller's `undo` can also be refused for the only held row, even with no wall altered.

The claims are in mender.stet, holding.stet, taking_back.stet and proved.stet. maze.stet says what a
route is, fewest.stet what "fewest" means, and reading.stet how the paper is read.

The proofs stop where C begins, so they don't cover the generated binding or the example caller.
Nor do they cover running out of memory, which aborts the program. They take as given the claims of
Stet's own libraries, which are proved separately.

## What's checked at run time

- That each byte from C is one of the three walls.
- That the count of rows doesn't overflow, which would take 2^56 of them.

## What's only tested

- That a loop is closed at its rightmost passage in the row that completes it.
- That the same drawing is always mended the same way.
- That the same passages are closed whatever the hold, and that ties look random with one.
- That a hold of 0 gives a `Mender`'s answers, as any hold does if there are no favorites.
- Which `Problem` a refused call gives.
- That a take-back is only refused as `opened_for_row` if a printed opening could be needless.
- That `can_take_back_without_trace` is true just if the paper would be the same without that row,
  so long as no earlier take-back left a trace.
- That if it's true of the only held row, any rows that have printed are a finished maze with the
  fewest changes, whatever was taken back before.
- The example caller. It's tried with each character of a drawing spoiled in turn, and has to read
  that as a wall or report it. Given random drawings with stray lines, from a file and at a
  terminal, it has to print the finished maze of their whole rows. The same goes for a read error at
  any byte of a drawing. It also has to fail if a full disk cuts any of its output short. All but
  the first of those are tried with `--hold 2` as well, and so is when each row prints.
- A printer that fails. A serial port is paused or unplugged between any two lines of a drawing, and
  a printer fails once at any byte. The caller has to stop there and say so, unless the port waits.
- Closing the terminal. After any line of a typed drawing, that has to do just what Ctrl-D does, and
  a drawing from a pipe has to go on.
- `undo`. Given random drawings with it, the caller has to refuse just the rows that it should, and
  print what the library gives. That has to be a finished maze of the rows that are left, with the
  same passages closed and as many walls altered as those rows alone would have.
- The advice on choosing a hold. For 500 random shapes with one door, each alone in a small maze, it
  has to lose no more favorites than holding the whole maze does.
- The C interface, including that nothing leaks, even if a maze is dropped with rows held. The
  tests mend a maze that's a million rows long and one that's a million cells wide, with a hold and
  without. Timed by hand, a row of 16 cells took about 3 µs, or 6 µs with a hold of 5 and 30 µs with
  a hold of 100.

// Mends a maze with a hold of 5, takes a row back, and stops.
#include <stdio.h>
#include <stdlib.h>
#include "mender.h"

enum { O = mender_Wall_open, W = mender_Wall_plain, F = mender_Wall_favorite };
#define WALLS(array) (mender_WallSlice){array, sizeof array / sizeof *array}

static void print(mender_MendedRowListOrProblem rows) {
  if (rows.kind != mender_MendedRowListOrProblem_ok) exit(1);  // rows.failed says why.
  for (size_t i = 0; i < rows.ok.size; i++) {
    fwrite(rows.ok.data[i].text.data, 1, rows.ok.data[i].text.size, stdout);
    if (fflush(stdout) != 0 || ferror(stdout)) exit(1);
  }
  mender_drop_MendedRowList(&rows.ok);  // This drops its rows too.
}

int main(void) {
  mender_Wall top[] = {O, W};
  mender_HoldingMenderOrProblem maze = mender_HoldingMender_new(WALLS(top), 5);
  if (maze.kind != mender_HoldingMenderOrProblem_ok) return 1;

  mender_Wall sides[] = {W}, floors[] = {O, O};
  print(mender_HoldingMender_push(&maze.ok, WALLS(sides), WALLS(floors)));

  // The child draws a row by mistake, and takes it back.
  mender_Wall wrong_floors[] = {F, F};
  print(mender_HoldingMender_push(&maze.ok, WALLS(sides), WALLS(wrong_floors)));
  if (mender_HoldingMender_take_back(&maze.ok).kind != mender_NothingOrProblem_ok) return 1;

  mender_Wall next_sides[] = {F}, next_floors[] = {W, O};
  print(mender_HoldingMender_push(&maze.ok, WALLS(next_sides), WALLS(next_floors)));

  print(mender_HoldingMender_stop(&maze.ok));
  mender_drop_HoldingMender(&maze.ok);
}

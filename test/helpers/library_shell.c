// Lets undo_test.py ask the library what it does. The arguments are the hold and the width. Each
// line of input is a call, and gets the text of any rows that came back and then "yes" or "no".
#include <stdio.h>
#include <stdlib.h>
#include <string.h>

#include "mender.h"

static bool print(mender_MendedRowListOrProblem rows) {
  if (rows.kind != mender_MendedRowListOrProblem_ok) return false;
  for (size_t i = 0; i < rows.ok.size; i++) {
    fwrite(rows.ok.data[i].text.data, 1, rows.ok.data[i].text.size, stdout);
  }
  mender_drop_MendedRowList(&rows.ok);
  return true;
}

static bool call(mender_HoldingMender *maze, size_t width, const char *line) {
  if (strcmp(line, "stop\n") == 0) return print(mender_HoldingMender_stop(maze));
  if (strcmp(line, "take_back\n") == 0) {
    return mender_HoldingMender_take_back(maze).kind == mender_NothingOrProblem_ok;
  }
  if (strcmp(line, "can_take_back_without_trace\n") == 0) {
    return mender_HoldingMender_can_take_back_without_trace(maze);
  }

  // Any other line is a row to push: its sides and then its floors, each one of ` |*`.
  mender_Wall walls[2 * width - 1];
  for (size_t i = 0; i < 2 * width - 1; i++) {
    walls[i] = line[i] == ' '   ? mender_Wall_open
               : line[i] == '|' ? mender_Wall_plain
                                : mender_Wall_favorite;
  }
  mender_WallSlice sides = {walls, width - 1}, floors = {walls + width - 1, width};
  return print(mender_HoldingMender_push(maze, sides, floors));
}

int main(int argc, char **argv) {
  if (argc != 3) return 2;
  size_t width = (size_t)atoi(argv[2]);
  mender_Wall top[width];
  for (size_t i = 0; i < width; i++) top[i] = mender_Wall_plain;
  mender_HoldingMenderOrProblem maze =
      mender_HoldingMender_new((mender_WallSlice){top, width}, atoi(argv[1]));
  if (maze.kind != mender_HoldingMenderOrProblem_ok) return 1;

  char line[100];
  while (fgets(line, sizeof line, stdin)) {
    puts(call(&maze.ok, width, line) ? "yes" : "no");
    fflush(stdout);
  }
  mender_drop_HoldingMender(&maze.ok);
}

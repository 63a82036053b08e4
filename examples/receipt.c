// A small caller. Standard input is the drawing screen, standard output is the printer, and the
// altered walls are listed on standard error. examples/heart.txt shows how to draw.
#define _POSIX_C_SOURCE 200809L
#include <ctype.h>
#include <inttypes.h>
#include <stdio.h>
#include <stdlib.h>

#include "mender.h"

typedef struct {
  char *text;
  size_t capacity;
  long number;
} Line;

typedef struct {
  mender_Wall *walls;
  size_t count;
} Walls;

static _Noreturn void give_up(const Line *line, const char *reason) {
  fprintf(stderr, "line %ld: %s\n", line->number, reason);
  exit(1);
}

// Skips blank space, and returns whether the drawing goes on.
static bool has_more(Line *line) {
  int next;
  while (isspace(next = getchar())) line->number += next == '\n';
  if (ferror(stdin)) give_up(line, "can't read the drawing");
  return ungetc(next, stdin) != EOF;
}

// Reads a line that begins and ends with `border`, and returns how many cells wide it is.
static size_t read_line(Line *line, char border) {
  bool is_there = has_more(line);
  line->number++;
  ssize_t size = is_there ? getline(&line->text, &line->capacity, stdin) : -1;
  if (size < 0) give_up(line, "the drawing stops before its bottom edge");

  while (isspace((unsigned char)line->text[size - 1])) size--;
  if (size < 4 || size % 3 != 1 || line->text[0] != border || line->text[size - 1] != border) {
    give_up(line, border == '+' ? "expected floors, like +--+  +" : "expected cells, like |  |  |");
  }
  return (size_t)size / 3;
}

static mender_Wall parse_wall(const Line *line, char mark) {
  switch (mark) {
    case ' ': case '.': return mender_Wall_open;
    case '|': case '-': case '#': return mender_Wall_plain;
    case '*': return mender_Wall_favorite;
    default: give_up(line, "draw walls with | and --, and favorites with * and **");
  }
}

static void resize(const Line *line, Walls *list, size_t count) {
  list->walls = realloc(list->walls, (count + 1) * sizeof *list->walls);
  if (!list->walls) give_up(line, "out of memory");
  list->count = count;
}

// These two look at every character, since one that was skipped could be a wall that's out of place.
static void read_sides(Line *line, Walls *into) {
  size_t width = read_line(line, '|');
  resize(line, into, width - 1);
  for (size_t i = 0; i < width; i++) {
    const char *cell = line->text + 3 * i + 1;
    if (cell[0] != ' ' || cell[1] != ' ') {
      give_up(line, "leave each cell blank, and draw its walls under a +");
    }
    if (i < into->count) into->walls[i] = parse_wall(line, cell[2]);
  }
}

static void read_floors(Line *line, Walls *into) {
  resize(line, into, read_line(line, '+'));
  for (size_t i = 0; i < into->count; i++) {
    const char *floor = line->text + 3 * i + 1;
    into->walls[i] = parse_wall(line, floor[0]);
    if (parse_wall(line, floor[1]) != into->walls[i]) give_up(line, "draw both halves of a floor alike");
    if (floor[2] != '+') give_up(line, "put a + at each corner, like +--+  +");
  }
}

static mender_WallSlice slice(Walls from) { return (mender_WallSlice){from.walls, from.count}; }

static const char *explain(mender_Problem problem) {
  switch (problem) {
    case mender_Problem_bad_width: return "a maze can't be that wide";
    case mender_Problem_row_does_not_fit: return "this row isn't as wide as the top edge";
    case mender_Problem_already_finished: return "the maze is already finished";
  }
  abort();
}

static void print_row(const mender_MendedRow *row) {
  if (fwrite(row->text.data, 1, row->text.size, stdout) != row->text.size || fflush(stdout) != 0) {
    perror("can't print");
    exit(1);
  }

  for (size_t i = 0; i < row->changes.size; i++) {
    mender_Change change = row->changes.data[i];
    const char *what = change.drawn == mender_Wall_open       ? "closed the passage"
                       : change.drawn == mender_Wall_favorite ? "opened the favorite wall"
                                                              : "opened the wall";
    const char *where = change.spot.place == mender_Place_side ? "right of" : "below";
    fprintf(stderr, "row %" PRId64 ": %s %s cell %" PRId64 "\n", row->number + 1, what, where,
            change.spot.column + 1);
  }
}

int main(void) {
  Line line = {0};
  Walls sides = {0}, floors = {0};

  read_floors(&line, &floors);
  mender_MenderOrProblem maze = mender_Mender_new(slice(floors));
  if (maze.kind == mender_MenderOrProblem_failed) give_up(&line, explain(maze.failed));

  bool is_last;
  do {
    read_sides(&line, &sides);

    // The mender would refuse this too, but only after the next line, which would get the blame.
    if (sides.count + 1 != floors.count) give_up(&line, explain(mender_Problem_row_does_not_fit));
    read_floors(&line, &floors);

    // A real screen would have a button for "this is the last row". Here it's the end of the input.
    Line row_end = line;
    is_last = !has_more(&line);
    mender_MendedRowOrProblem row = is_last
        ? mender_Mender_finish(&maze.ok, slice(sides), slice(floors))
        : mender_Mender_push(&maze.ok, slice(sides), slice(floors));
    if (row.kind == mender_MendedRowOrProblem_failed) give_up(&row_end, explain(row.failed));

    print_row(&row.ok);
    mender_drop_MendedRow(&row.ok);
  } while (!is_last);

  mender_drop_Mender(&maze.ok);
  free(line.text);
  free(sides.walls);
  free(floors.walls);

  // Losing the list of changes is a failure too, but no reason to leave the maze half printed.
  return ferror(stderr) ? 1 : 0;
}

// A small caller. Standard input is the drawing screen, standard output is the printer, and the
// altered walls are listed on standard error. examples/heart.txt shows how to draw. With
// `--hold N`, each row waits for N more, which spares more favorites, and the line `undo` takes
// the newest back.
#define _POSIX_C_SOURCE 200809L
#include <ctype.h>
#include <inttypes.h>
#include <poll.h>
#include <signal.h>
#include <stdio.h>
#include <stdlib.h>
#include <string.h>
#include <unistd.h>

#include "mender.h"

typedef struct {
  bool is_terminal;
  // The line that was read last, without the blank space around it.
  char *text;
  size_t size, capacity;
  long number;
  // What cut the drawing short at that line, or NULL.
  const char *problem;
  // How many cells wide the top edge is, or 0 until it has been read.
  size_t width;
  // How many whole rows have been read and not taken back.
  long whole_rows;
  // The maze that `undo` takes a row from, or NULL if there's no hold.
  mender_HoldingMender *holder;
  // How many of the whole rows it has given back to print. It holds the rest.
  long printed_rows;
} Input;

typedef struct {
  mender_Wall *walls;
  size_t count;
} Walls;

typedef struct {
  Walls sides, floors;
} Row;

static void free_row(Row row) {
  free(row.sides.walls);
  free(row.floors.walls);
}

static mender_WallSlice slice(Walls from) { return (mender_WallSlice){from.walls, from.count}; }

static const char *explain(mender_Problem problem) {
  switch (problem) {
    case mender_Problem_bad_width: return "a maze can't be that wide";
    case mender_Problem_row_does_not_fit: return "this row isn't as wide as the top edge";
    case mender_Problem_already_finished: return "the maze is already finished";
    case mender_Problem_bad_hold: return "a maze can't hold that many rows";
    case mender_Problem_nothing_held: return "no row is held";
    case mender_Problem_opened_for_row: return "a printed wall was opened for that row";
  }
  abort();
}

static void report(const Input *input, const char *reason) {
  fprintf(stderr, "line %ld: %s\n", input->number, reason);
}

// This is only for before the first row prints. After that, the maze has to be finished.
static _Noreturn void give_up(const Input *input, const char *reason) {
  report(input, reason);
  exit(1);
}

static bool is_closed_terminal(const Input *input) {
  struct pollfd terminal = {.fd = STDIN_FILENO, .events = POLLIN};
  return input->is_terminal && poll(&terminal, 1, 0) == 1 && (terminal.revents & POLLHUP);
}

// Reads the next line that isn't blank, and returns whether there was one. `may_end` says that the
// end of the input is no problem here.
static bool read_line(Input *input, bool may_end) {
  int next;
  while (isspace(next = getchar())) input->number += next == '\n';
  input->number++;
  ssize_t size = ungetc(next, stdin) == EOF ? -1 : getline(&input->text, &input->capacity, stdin);

  // getline returns the part of a line before an error, and may set no flag if it's out of memory.
  bool has_failed = ferror(stdin) || (size < 0 && !feof(stdin));
  // Closing a terminal makes a read that's under way fail, but that's just the end of the input.
  if (has_failed && !is_closed_terminal(input)) {
    input->problem = "can't read the drawing";
    return false;
  }
  if (size < 0) {
    if (!may_end) input->problem = "the drawing stops before its bottom edge";
    return false;
  }

  while (isspace((unsigned char)input->text[size - 1])) size--;
  input->size = (size_t)size;
  return true;
}

static bool is_corner(char mark) { return mark == '+'; }

// The left and right edges are never opened, so a favorite there is just a wall.
static bool is_edge(char mark) { return mark == '|' || mark == '*'; }

// How many cells wide the line is, or 0 if it isn't whole cells with a border at each end.
static size_t width_of(const Input *line, bool is_border(char)) {
  bool has_borders = is_border(line->text[0]) && is_border(line->text[line->size - 1]);
  return has_borders && line->size % 3 == 1 ? line->size / 3 : 0;
}

static const char not_a_wall[] = "draw walls with | and --, and favorites with * and **";

static bool parse_wall(char mark, mender_Wall *into) {
  switch (mark) {
    case ' ': case '.': *into = mender_Wall_open; return true;
    case '|': case '-': case '#': *into = mender_Wall_plain; return true;
    case '*': *into = mender_Wall_favorite; return true;
    default: return false;
  }
}

static bool resize(Walls *list, size_t count) {
  mender_Wall *walls = realloc(list->walls, (count + 1) * sizeof *walls);
  if (walls) *list = (Walls){walls, count};
  return walls != NULL;
}

// Returns why the line can't be used, or NULL if it can. It looks at every character, since one
// that was skipped could be a wall that's out of place.
typedef const char *Parser(const Input *line, Walls *into);

static const char *parse_sides(const Input *line, Walls *into) {
  size_t width = width_of(line, is_edge);
  if (width == 0) return "expected cells, like |  |  |";
  if (!resize(into, width - 1)) return "out of memory";
  for (size_t i = 0; i < width; i++) {
    const char *cell = line->text + 3 * i + 1;
    if (cell[0] != ' ' || cell[1] != ' ') {
      return "leave each cell blank, and draw its walls under a +";
    }
    if (i < into->count && !parse_wall(cell[2], &into->walls[i])) return not_a_wall;
  }
  return NULL;
}

static const char *parse_floors(const Input *line, Walls *into) {
  size_t width = width_of(line, is_corner);
  if (width == 0) return "expected floors, like +--+  +";
  if (!resize(into, width)) return "out of memory";
  for (size_t i = 0; i < width; i++) {
    const char *floor = line->text + 3 * i + 1;
    mender_Wall left, right;
    if (!parse_wall(floor[0], &left) || !parse_wall(floor[1], &right)) return not_a_wall;
    if (left != right) return "draw both halves of a floor alike";
    if (!is_corner(floor[2])) return "put a + at each corner, like +--+  +";
    into->walls[i] = left;
  }
  return NULL;
}

static bool is_undo(const Input *line) {
  return line->size == 4 && memcmp(line->text, "undo", 4) == 0;
}

// Returns whether a row was taken back. The drawing could end right after this, so the only held
// row has to stay unless the paper is finished without it. That's so if it would leave no trace.
static bool undo(Input *input) {
  bool is_only_held_row = input->whole_rows - input->printed_rows == 1;
  if (is_only_held_row && !mender_HoldingMender_can_take_back_without_trace(input->holder)) {
    return false;
  }
  mender_NothingOrProblem taken = mender_HoldingMender_take_back(input->holder);
  if (taken.kind == mender_NothingOrProblem_failed) return false;
  input->whole_rows--;
  return true;
}

// Reads a usable line, or returns false if the drawing ends first. Someone at a terminal can type a
// line again, so a slip only ends the drawing if it's from a file or a pipe.
static bool read_walls(Input *input, Parser *parse, Walls *into) {
  bool is_between_rows = parse == parse_sides;
  while (read_line(input, is_between_rows && input->whole_rows > 0)) {
    bool asks_to_undo = is_between_rows && input->holder && is_undo(input);
    if (asks_to_undo && undo(input)) continue;
    const char *slip = asks_to_undo ? "no row can be taken back" : parse(input, into);

    // The mender would refuse this too, but by then the row above would have been pushed.
    bool fits = input->width == 0 || input->size / 3 == input->width;
    if (!slip && !fits) slip = explain(mender_Problem_row_does_not_fit);
    if (!slip) return true;
    if (!input->is_terminal) {
      input->problem = slip;
      return false;
    }
    report(input, slip);
  }
  return false;
}

// Reads a whole row, or returns false if the drawing ends first.
static bool read_row(Input *input, Row *into) {
  bool is_whole = read_walls(input, parse_sides, &into->sides) &&
                  read_walls(input, parse_floors, &into->floors);
  input->whole_rows += is_whole;
  return is_whole;
}

static void print_row(const mender_MendedRow *row) {
  // On a terminal device, fwrite and fflush can both report success for text that was lost.
  fwrite(row->text.data, 1, row->text.size, stdout);
  if (fflush(stdout) != 0 || ferror(stdout)) {
    perror("can't print");
    exit(1);
  }

  for (size_t i = 0; i < row->changes.size; i++) {
    mender_Change change = row->changes.data[i];
    const char *what = change.drawn == mender_Wall_open       ? "closed the passage"
                       : change.drawn == mender_Wall_favorite ? "opened the favorite wall"
                                                              : "opened the wall";
    const char *where = change.spot.place == mender_Place_side ? "right of" : "below";
    fprintf(stderr, "row %" PRId64 ": %s %s cell %" PRId64 "\n", row->number + 1, what, where,
            change.spot.column + 1);
  }
}

static void print_maze(Input *input, Walls top) {
  mender_MenderOrProblem maze = mender_Mender_new(slice(top));
  if (maze.kind == mender_MenderOrProblem_failed) give_up(input, explain(maze.failed));
  Row held = {0}, next = {0};
  if (!read_row(input, &held)) give_up(input, input->problem);

  // A real screen would have a button for "this is the last row". Here each row is held back until
  // we know whether a whole one follows it, since paper can't be taken back.
  bool is_last;
  do {
    is_last = !read_row(input, &next);
    mender_MendedRowOrProblem row = is_last
        ? mender_Mender_finish(&maze.ok, slice(held.sides), slice(held.floors))
        : mender_Mender_push(&maze.ok, slice(held.sides), slice(held.floors));
    if (row.kind == mender_MendedRowOrProblem_failed) abort();  // Every row that fits is accepted.

    print_row(&row.ok);
    mender_drop_MendedRow(&row.ok);

    Row spare = held;
    held = next;
    next = spare;
  } while (!is_last);

  mender_drop_Mender(&maze.ok);
  free_row(held);
  free_row(next);
}

static void print_rows(Input *input, mender_MendedRowListOrProblem rows) {
  // Every row that fits is accepted.
  if (rows.kind == mender_MendedRowListOrProblem_failed) abort();
  for (size_t i = 0; i < rows.ok.size; i++) print_row(&rows.ok.data[i]);
  input->printed_rows += (long)rows.ok.size;
  mender_drop_MendedRowList(&rows.ok);
}

// Here the library holds the rows, so we needn't know which is the last until the drawing ends.
static void print_held_maze(Input *input, Walls top, int hold) {
  mender_HoldingMenderOrProblem maze = mender_HoldingMender_new(slice(top), hold);
  if (maze.kind == mender_HoldingMenderOrProblem_failed) give_up(input, explain(maze.failed));
  input->holder = &maze.ok;
  Row row = {0};
  while (read_row(input, &row)) {
    print_rows(input, mender_HoldingMender_push(&maze.ok, slice(row.sides), slice(row.floors)));
  }

  // If no row is held, the paper is blank, or else `undo` saw that it's a finished maze already.
  mender_MendedRowListOrProblem rest = mender_HoldingMender_stop(&maze.ok);
  if (rest.kind == mender_MendedRowListOrProblem_ok) print_rows(input, rest);

  input->holder = NULL;
  mender_drop_HoldingMender(&maze.ok);
  free_row(row);
}

// The hold that the arguments ask for, or 0 if there are none.
static int parse_hold(int argc, char **argv) {
  if (argc <= 1) return 0;
  if (argc == 3 && strcmp(argv[1], "--hold") == 0 && isdigit((unsigned char)argv[2][0])) {
    char *rest;
    long hold = strtol(argv[2], &rest, 10);
    if (*rest == '\0' && 1 <= hold && hold <= 100) return (int)hold;
  }
  fputs("usage: receipt [--hold N], where N is from 1 to 100\n", stderr);
  exit(2);
}

int main(int argc, char **argv) {
  // The maze still has to be finished if the terminal is closed.
  signal(SIGHUP, SIG_IGN);

  int hold = parse_hold(argc, argv);
  Input input = {.is_terminal = isatty(STDIN_FILENO)};
  Walls top = {0};
  if (!read_walls(&input, parse_floors, &top)) give_up(&input, input.problem);
  input.width = top.count;

  if (hold == 0) {
    print_maze(&input, top);
  } else {
    print_held_maze(&input, top, hold);
  }

  if (input.problem) report(&input, input.problem);
  free(input.text);
  free(top.walls);

  // Losing the list of changes is a failure too, but no reason to leave the maze half printed.
  return input.problem || ferror(stderr) ? 1 : 0;
}

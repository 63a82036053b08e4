// A small caller. Standard input is the drawing screen, standard output is the printer, and the
// altered walls are listed on standard error. examples/heart.txt shows how to draw. With
// `--hold N`, each row waits for N more, which spares more favorites, and the line `undo` takes
// the newest back.
//
// Every call to the library is under "Mending". For a program of your own, keep that part, and
// replace the printing, the reading and the child's commands.
#define _POSIX_C_SOURCE 200809L
#include <ctype.h>
#include <inttypes.h>
#include <poll.h>
#include <signal.h>
#include <stdio.h>
#include <stdlib.h>
#include <string.h>
#include <unistd.h>

#include "mender.h"

typedef struct {
  mender_Wall *walls;
  size_t count;
} Walls;

typedef struct {
  Walls sides, floors;
} Row;

static void free_row(Row row) {
  free(row.sides.walls);
  free(row.floors.walls);
}

// ---- Printing ----

static void print_row(const mender_MendedRow *row) {
  // On a terminal device, fwrite and fflush can both report success for text that was lost.
  fwrite(row->text.data, 1, row->text.size, stdout);
  if (fflush(stdout) != 0 || ferror(stdout)) {
    perror("can't print");
    exit(1);
  }

  for (size_t i = 0; i < row->changes.size; i++) {
    mender_Change change = row->changes.data[i];
    const char *what = change.drawn == mender_Wall_open       ? "closed the passage"
                       : change.drawn == mender_Wall_favorite ? "opened the favorite wall"
                                                              : "opened the wall";
    const char *where = change.spot.place == mender_Place_side ? "right of" : "below";
    fprintf(stderr, "row %" PRId64 ": %s %s cell %" PRId64 "\n", row->number + 1, what, where,
            change.spot.column + 1);
  }
}

// ---- Mending ----

typedef struct {
  bool has_hold;
  union {
    mender_HoldingMender holder;  // With a hold.
    mender_Mender mender;         // Without one.
  };
  // A Mender has to be told which row is the last, and a real screen would have a button for that.
  // Here the newest row waits until another follows it or the drawing ends.
  Row waiting;
  // How many rows have been added, and neither printed nor taken back.
  size_t unprinted;
  bool has_printed;
} Maze;

static mender_WallSlice slice(Walls from) { return (mender_WallSlice){from.walls, from.count}; }

static void deliver(Maze *maze, const mender_MendedRow *row) {
  print_row(row);
  maze->unprinted--;
  maze->has_printed = true;
}

// These two print a call's answer and free it. None of the calls below can be refused.
static void deliver_row(Maze *maze, mender_MendedRowOrProblem row) {
  if (row.kind != mender_MendedRowOrProblem_ok) abort();
  deliver(maze, &row.ok);
  mender_drop_MendedRow(&row.ok);
}

static void deliver_rows(Maze *maze, mender_MendedRowListOrProblem rows) {
  if (rows.kind != mender_MendedRowListOrProblem_ok) abort();
  for (size_t i = 0; i < rows.ok.size; i++) deliver(maze, &rows.ok.data[i]);
  mender_drop_MendedRowList(&rows.ok);
}

// The hold is from 1 to 100, or 0 for none. Returns false if a maze can't be as wide as `top`.
static bool start_maze(Maze *maze, Walls top, int hold) {
  *maze = (Maze){.has_hold = hold > 0};
  if (maze->has_hold) {
    mender_HoldingMenderOrProblem made = mender_HoldingMender_new(slice(top), hold);
    if (made.kind != mender_HoldingMenderOrProblem_ok) return false;
    maze->holder = made.ok;
  } else {
    mender_MenderOrProblem made = mender_Mender_new(slice(top));
    if (made.kind != mender_MenderOrProblem_ok) return false;
    maze->mender = made.ok;
  }
  return true;
}

// Adds a row that's as wide as the top edge, and prints any that's ready. It may keep the row's
// memory, and then leaves other memory in `row` to be reused.
static void add_row(Maze *maze, Row *row) {
  maze->unprinted++;
  if (maze->has_hold) {
    mender_WallSlice sides = slice(row->sides), floors = slice(row->floors);
    deliver_rows(maze, mender_HoldingMender_push(&maze->holder, sides, floors));
    return;
  }

  Row above = maze->waiting;
  maze->waiting = *row;
  *row = above;
  if (maze->unprinted > 1) {
    deliver_row(maze, mender_Mender_push(&maze->mender, slice(above.sides), slice(above.floors)));
  }
}

// Returns whether the newest row was taken back, from a maze with a hold. The drawing could end
// right after this, so the only held row has to stay unless the paper is finished without it.
// That's so if it would leave no trace.
static bool take_back_row(Maze *maze) {
  if (maze->unprinted == 1 && !mender_HoldingMender_can_take_back_without_trace(&maze->holder)) {
    return false;
  }
  if (mender_HoldingMender_take_back(&maze->holder).kind != mender_NothingOrProblem_ok) {
    return false;
  }
  maze->unprinted--;
  return true;
}

// Prints the rows that remain, with the newest as the last, and frees the maze. If none remain, the
// paper is blank, or else take_back_row saw that it's a finished maze already.
static void end_maze(Maze *maze) {
  if (maze->has_hold) {
    if (maze->unprinted > 0) deliver_rows(maze, mender_HoldingMender_stop(&maze->holder));
    mender_drop_HoldingMender(&maze->holder);
  } else {
    mender_WallSlice sides = slice(maze->waiting.sides), floors = slice(maze->waiting.floors);
    if (maze->unprinted > 0) deliver_row(maze, mender_Mender_finish(&maze->mender, sides, floors));
    mender_drop_Mender(&maze->mender);
    free_row(maze->waiting);
  }
}

// ---- Reading lines ----

typedef struct {
  bool is_terminal;
  // The line that was read last, without the blank space around it.
  char *text;
  size_t size, capacity;
  long number;
  // What cut the drawing short at that line, or NULL. Nothing more is read once this is set.
  const char *problem;
} Input;

static void report(const Input *input, const char *reason) {
  fprintf(stderr, "line %ld: %s\n", input->number, reason);
}

// Someone at a terminal can type a line again, so a slip only ends a drawing from a file or a pipe.
static void reject_line(Input *input, const char *reason) {
  if (input->is_terminal) {
    report(input, reason);
  } else {
    input->problem = reason;
  }
}

// The drawing has ended where it can't. That's the problem, unless another one ended it.
static void reject_end(Input *input) {
  if (!input->problem) input->problem = "the drawing stops before its bottom edge";
}

static bool is_closed_terminal(const Input *input) {
  struct pollfd terminal = {.fd = STDIN_FILENO, .events = POLLIN};
  return input->is_terminal && poll(&terminal, 1, 0) == 1 && (terminal.revents & POLLHUP);
}

// Reads the next line that isn't blank, or returns false if the drawing has ended.
static bool read_line(Input *input) {
  if (input->problem) return false;

  int next;
  while (isspace(next = getchar())) input->number += next == '\n';
  input->number++;
  ssize_t size = ungetc(next, stdin) == EOF ? -1 : getline(&input->text, &input->capacity, stdin);

  // getline returns the part of a line before an error, and may set no flag if it's out of memory.
  bool has_failed = ferror(stdin) || (size < 0 && !feof(stdin));
  // Closing a terminal makes a read that's under way fail, but that's just the end of the input.
  if (has_failed && !is_closed_terminal(input)) {
    input->problem = "can't read the drawing";
    return false;
  }
  if (size < 0) return false;

  while (isspace((unsigned char)input->text[size - 1])) size--;
  input->size = (size_t)size;
  return true;
}

// ---- Reading the walls in a line ----

// The top edge sets the width, so it can have any.
enum { ANY_WIDTH = 0 };

static const char not_a_wall[] = "draw walls with | and --, and favorites with * and **";
static const char wrong_width[] = "this row isn't as wide as the top edge";

static bool is_corner(char mark) { return mark == '+'; }

// The left and right edges are never opened, so a favorite there is just a wall.
static bool is_edge(char mark) { return mark == '|' || mark == '*'; }

// How many cells wide the line is, or 0 if it isn't whole cells with a border at each end.
static size_t width_of(const Input *line, bool is_border(char)) {
  bool has_borders = is_border(line->text[0]) && is_border(line->text[line->size - 1]);
  return has_borders && line->size % 3 == 1 ? line->size / 3 : 0;
}

static bool parse_wall(char mark, mender_Wall *into) {
  switch (mark) {
    case ' ': case '.': *into = mender_Wall_open; return true;
    case '|': case '-': case '#': *into = mender_Wall_plain; return true;
    case '*': *into = mender_Wall_favorite; return true;
    default: return false;
  }
}

static bool resize(Walls *list, size_t count) {
  mender_Wall *walls = realloc(list->walls, (count + 1) * sizeof *walls);
  if (walls) *list = (Walls){walls, count};
  return walls != NULL;
}

// These two return why the line can't be used, or NULL if it can. They look at every character,
// since one that was skipped could be a wall that's out of place. The mender would refuse the wrong
// width too, but by then the row above would have been pushed as if more were to come.
static const char *parse_sides(const Input *line, size_t maze_width, Walls *into) {
  size_t width = width_of(line, is_edge);
  if (width == 0) return "expected cells, like |  |  |";
  if (!resize(into, width - 1)) return "out of memory";
  for (size_t i = 0; i < width; i++) {
    const char *cell = line->text + 3 * i + 1;
    if (cell[0] != ' ' || cell[1] != ' ') {
      return "leave each cell blank, and draw its walls under a +";
    }
    if (i < into->count && !parse_wall(cell[2], &into->walls[i])) return not_a_wall;
  }
  return width == maze_width ? NULL : wrong_width;
}

static const char *parse_floors(const Input *line, size_t maze_width, Walls *into) {
  size_t width = width_of(line, is_corner);
  if (width == 0) return "expected floors, like +--+  +";
  if (!resize(into, width)) return "out of memory";
  for (size_t i = 0; i < width; i++) {
    const char *floor = line->text + 3 * i + 1;
    mender_Wall left, right;
    if (!parse_wall(floor[0], &left) || !parse_wall(floor[1], &right)) return not_a_wall;
    if (left != right) return "draw both halves of a floor alike";
    if (!is_corner(floor[2])) return "put a + at each corner, like +--+  +";
    into->walls[i] = left;
  }
  return width == maze_width || maze_width == ANY_WIDTH ? NULL : wrong_width;
}

// Reads a usable line of floors, or returns false if the drawing ends first.
static bool read_floors(Input *input, size_t width, Walls *into) {
  while (read_line(input)) {
    const char *slip = parse_floors(input, width, into);
    if (!slip) return true;
    reject_line(input, slip);
  }
  reject_end(input);
  return false;
}

// ---- The child's commands ----

typedef enum { ADD_ROW, UNDO, END } Command;

static bool is_undo(const Input *line) {
  return line->size == 4 && memcmp(line->text, "undo", 4) == 0;
}

// Reads what the child wants next. For ADD_ROW, it leaves the whole row in `row`.
static Command read_command(Input *input, size_t width, bool offers_undo, Row *row) {
  while (read_line(input)) {
    if (offers_undo && is_undo(input)) return UNDO;
    const char *slip = parse_sides(input, width, &row->sides);
    if (!slip) return read_floors(input, width, &row->floors) ? ADD_ROW : END;
    reject_line(input, slip);
  }
  return END;
}

// Does what the child says until the drawing ends, and then finishes the maze, whatever ended it.
static void follow_commands(Input *input, Walls top, int hold) {
  Maze maze;
  if (!start_maze(&maze, top, hold)) {
    input->problem = "a maze can't be that wide";
    return;
  }

  Row row = {0};
  Command command;
  while ((command = read_command(input, top.count, maze.has_hold, &row)) != END) {
    if (command == ADD_ROW) add_row(&maze, &row);
    if (command == UNDO && !take_back_row(&maze)) reject_line(input, "no row can be taken back");
  }

  end_maze(&maze);
  if (!maze.has_printed) reject_end(input);
  free_row(row);
}

// ---- The program ----

// The hold that the arguments ask for, or 0 if there are none.
static int parse_hold(int argc, char **argv) {
  if (argc <= 1) return 0;
  if (argc == 3 && strcmp(argv[1], "--hold") == 0 && isdigit((unsigned char)argv[2][0])) {
    char *rest;
    long hold = strtol(argv[2], &rest, 10);
    if (*rest == '\0' && 1 <= hold && hold <= 100) return (int)hold;
  }
  fputs("usage: receipt [--hold N], where N is from 1 to 100\n", stderr);
  exit(2);
}

int main(int argc, char **argv) {
  // The maze still has to be finished if the terminal is closed.
  signal(SIGHUP, SIG_IGN);

  int hold = parse_hold(argc, argv);
  Input input = {.is_terminal = isatty(STDIN_FILENO)};
  Walls top = {0};
  if (read_floors(&input, ANY_WIDTH, &top)) follow_commands(&input, top, hold);

  if (input.problem) report(&input, input.problem);
  free(input.text);
  free(top.walls);

  // Losing the list of changes is a failure too, but no reason to leave the maze half printed.
  return input.problem || ferror(stderr) ? 1 : 0;
}

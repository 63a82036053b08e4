// Tests what only a C caller can see: who owns which memory, bad arguments, and real sizes.
#undef NDEBUG
#include <assert.h>
#include <stdlib.h>
#include <string.h>

#include "mender.h"

enum { OPEN = mender_Wall_open, PLAIN = mender_Wall_plain, FAVORITE = mender_Wall_favorite };

static long live_blocks;

static void *allocate(size_t size) { return live_blocks++, malloc(size); }
static void *allocate_zeros(size_t size) { return live_blocks++, calloc(1, size); }
static void *resize(void *block, size_t size) { return live_blocks += !block, realloc(block, size); }
static void release(void *block) { live_blocks -= !!block, free(block); }

static mender_WallSlice slice(const mender_Wall *walls, size_t count) {
  return (mender_WallSlice){walls, count};
}

static mender_Mender start(const mender_Wall *top, size_t width) {
  mender_MenderOrProblem maze = mender_Mender_new(slice(top, width));
  assert(maze.kind == mender_MenderOrProblem_ok);
  return maze.ok;
}

static mender_MendedRow accepted(mender_MendedRowOrProblem row) {
  assert(row.kind == mender_MendedRowOrProblem_ok);
  return row.ok;
}

static bool is_refused(mender_MendedRowOrProblem row, mender_Problem problem) {
  return row.kind == mender_MendedRowOrProblem_failed && row.failed == problem;
}

static void test_a_printed_row_outlives_the_drawing_and_the_mender(void) {
  mender_Wall top[] = {OPEN, PLAIN}, sides[] = {PLAIN}, floors[] = {OPEN, FAVORITE};
  mender_Mender maze = start(top, 2);
  top[0] = FAVORITE;
  mender_MendedRow first = accepted(mender_Mender_push(&maze, slice(sides, 1), slice(floors, 2)));
  assert(sides[0] == PLAIN);

  sides[0] = floors[0] = FAVORITE;
  mender_MendedRow last = accepted(mender_Mender_finish(&maze, slice(sides, 1), slice(floors, 2)));
  mender_drop_MendedRow(&last);
  mender_drop_Mender(&maze);

  const char *text = "+  +--+\n|  .  |\n+  +**+\n";
  assert(first.text.size == strlen(text) && memcmp(first.text.data, text, strlen(text)) == 0);
  assert(first.walls.sides.data[0] == OPEN && first.walls.floors.data[0] == OPEN);
  assert(first.changes.size == 1);
  mender_Change change = first.changes.data[0];
  assert(change.spot.place == mender_Place_side && change.spot.column == 0);
  assert(change.drawn == PLAIN && change.printed == OPEN);
  mender_drop_MendedRow(&first);
}

static void test_bad_calls_do_no_harm(void) {
  mender_MenderOrProblem empty = mender_Mender_new(slice(NULL, 0));
  assert(empty.kind == mender_MenderOrProblem_failed && empty.failed == mender_Problem_bad_width);

  mender_Wall wall[] = {PLAIN}, not_a_wall[] = {3};
  mender_WallSlice none = slice(NULL, 0), one = slice(wall, 1);
  mender_Mender maze = start(wall, 1);
  assert(is_refused(mender_Mender_push(&maze, one, one), mender_Problem_row_does_not_fit));
  assert(mender_TRY(NULL, mender_Mender_push(&maze, none, slice(not_a_wall, 1))) == mender_PANICKED);
  mender_drop_Mender(&maze);

  maze = start(wall, 1);
  mender_MendedRow last = accepted(mender_Mender_finish(&maze, none, one));
  assert(is_refused(mender_Mender_push(&maze, none, one), mender_Problem_already_finished));
  mender_drop_MendedRow(&last);
  mender_drop_Mender(&maze);
}

// Mends a scribble. A maze with one route between any two cells has one passage fewer than it has
// cells, and that's as much as this checks. tests/rules.tests checks the routes.
static void test_a_large_maze(size_t width, size_t height) {
  mender_Wall *walls = calloc(2 * width, sizeof *walls);
  assert(walls);
  mender_Mender maze = start(walls, width);
  long blocks_at_start = live_blocks;
  size_t passages = 0;
  for (size_t y = 0; y < height; y++) {
    for (size_t i = 0; i < 2 * width; i++) walls[i] = rand() % 3;
    mender_WallSlice sides = slice(walls, width - 1), floors = slice(walls + width, width);
    bool is_last = y == height - 1;
    mender_MendedRow row = accepted(is_last ? mender_Mender_finish(&maze, sides, floors)
                                            : mender_Mender_push(&maze, sides, floors));
    for (size_t x = 0; x < width - 1; x++) passages += row.walls.sides.data[x] == OPEN;
    for (size_t x = 0; x < width && !is_last; x++) passages += row.walls.floors.data[x] == OPEN;
    mender_drop_MendedRow(&row);

    // The one extra block is the table of connected columns, which starts out empty.
    assert(live_blocks <= blocks_at_start + 1);
  }

  assert(passages == width * height - 1);
  mender_drop_Mender(&maze);
  free(walls);
}

static mender_HoldingMender start_holding(const mender_Wall *top, size_t width, int hold) {
  mender_HoldingMenderOrProblem maze = mender_HoldingMender_new(slice(top, width), hold);
  assert(maze.kind == mender_HoldingMenderOrProblem_ok);
  return maze.ok;
}

static mender_MendedRowList all_accepted(mender_MendedRowListOrProblem rows) {
  assert(rows.kind == mender_MendedRowListOrProblem_ok);
  return rows.ok;
}

// Programs that were written before there were holds may have stored or printed these.
_Static_assert(mender_Problem_bad_width == 0 && mender_Problem_row_does_not_fit == 1 &&
               mender_Problem_already_finished == 2, "a problem's number has changed");

static void test_a_held_row_is_a_copy(void) {
  mender_Wall top[] = {OPEN, PLAIN}, sides[] = {OPEN}, floors[] = {PLAIN, FAVORITE};
  mender_HoldingMender maze = start_holding(top, 2, 1);
  mender_MendedRowList rows =
      all_accepted(mender_HoldingMender_push(&maze, slice(sides, 1), slice(floors, 2)));
  assert(rows.size == 0);
  mender_drop_MendedRowList(&rows);

  top[0] = sides[0] = floors[0] = FAVORITE;
  rows = all_accepted(mender_HoldingMender_stop(&maze));
  mender_drop_HoldingMender(&maze);

  const char *text = "+  +--+\n|     |\n+--+**+\n";
  assert(rows.size == 1 && rows.data[0].text.size == strlen(text));
  assert(memcmp(rows.data[0].text.data, text, strlen(text)) == 0);
  mender_drop_MendedRowList(&rows);
}

static void test_a_bad_hold_is_refused(int64_t hold) {
  mender_Wall top[] = {OPEN};
  mender_HoldingMenderOrProblem maze = mender_HoldingMender_new(slice(top, 1), hold);
  assert(maze.kind == mender_HoldingMenderOrProblem_failed);
  assert(maze.failed == mender_Problem_bad_hold);
}

static void test_a_maze_can_be_abandoned_with_rows_held(void) {
  mender_Wall walls[] = {PLAIN, FAVORITE, OPEN};
  for (int height = 0; height <= 8; height++) {
    mender_HoldingMender maze = start_holding(walls, 3, 5);
    for (int y = 0; y < height; y++) {
      mender_MendedRowList rows =
          all_accepted(mender_HoldingMender_push(&maze, slice(walls, 2), slice(walls, 3)));
      mender_drop_MendedRowList(&rows);
    }
    mender_drop_HoldingMender(&maze);
    assert(live_blocks == 0);
  }
}

// The same as test_a_large_maze, with rows held and a stop at the end.
static void test_a_large_held_maze(size_t width, size_t height, int hold) {
  mender_Wall *walls = calloc(2 * width, sizeof *walls);
  assert(walls);
  mender_HoldingMender maze = start_holding(walls, width, hold);
  long blocks_at_start = live_blocks;
  size_t passages = 0, printed = 0;
  for (size_t y = 0; y <= height; y++) {
    for (size_t i = 0; i < 2 * width; i++) walls[i] = rand() % 3;
    mender_WallSlice sides = slice(walls, width - 1), floors = slice(walls + width, width);
    mender_MendedRowList rows = y < height
        ? all_accepted(mender_HoldingMender_push(&maze, sides, floors))
        : all_accepted(mender_HoldingMender_stop(&maze));
    for (size_t i = 0; i < rows.size; i++) {
      mender_Row row = rows.data[i].walls;
      assert(rows.data[i].number == (int64_t)printed++);
      for (size_t x = 0; x < width - 1; x++) passages += row.sides.data[x] == OPEN;
      for (size_t x = 0; x < width && printed < height; x++) passages += row.floors.data[x] == OPEN;
    }
    mender_drop_MendedRowList(&rows);

    // Beside the table of connected columns, there's the list of held rows and two blocks for each,
    // and the list of as many printed rows and six blocks for each.
    assert(live_blocks <= blocks_at_start + 3 + 8 * hold);
  }

  assert(printed == height && passages == width * height - 1);
  mender_drop_HoldingMender(&maze);
  free(walls);
}

// Before each new row, takes back all the rows that it can, and gives others in their place.
static void test_rows_that_are_taken_back_are_freed(size_t width, size_t height, int hold) {
  mender_Wall *walls = calloc(2 * width, sizeof *walls);
  assert(walls);
  mender_HoldingMender maze = start_holding(walls, width, hold);
  long blocks_at_start = live_blocks;
  size_t given = 0, printed = 0;
  for (size_t goal = 1; goal <= height; goal++) {
    mender_NothingOrProblem taken = mender_HoldingMender_take_back(&maze);
    for (; taken.kind == mender_NothingOrProblem_ok; given--) {
      taken = mender_HoldingMender_take_back(&maze);
    }
    assert(taken.failed ==
           (given == printed ? mender_Problem_nothing_held : mender_Problem_opened_for_row));
    assert(!mender_HoldingMender_can_take_back_without_trace(&maze));

    for (; given < goal; given++) {
      for (size_t i = 0; i < 2 * width; i++) walls[i] = rand() % 3;
      mender_MendedRowList rows = all_accepted(
          mender_HoldingMender_push(&maze, slice(walls, width - 1), slice(walls + width, width)));
      for (size_t i = 0; i < rows.size; i++) assert(rows.data[i].number == (int64_t)printed++);
      mender_drop_MendedRowList(&rows);
    }
    assert(live_blocks <= blocks_at_start + 3 + 8 * hold);
  }

  assert(printed == height - hold);
  mender_drop_HoldingMender(&maze);
  free(walls);
}

int main(void) {
  static const mender_Allocator counting = {allocate, allocate_zeros, resize, release};
  mender_use_allocator(&counting);

  test_a_printed_row_outlives_the_drawing_and_the_mender();
  test_bad_calls_do_no_harm();
  test_a_large_maze(16, 1000000);
  test_a_large_maze(1000000, 4);

  test_a_held_row_is_a_copy();
  test_a_bad_hold_is_refused(-1);
  test_a_bad_hold_is_refused(101);
  test_a_bad_hold_is_refused((1LL << 32) + 1);
  test_a_maze_can_be_abandoned_with_rows_held();
  test_a_large_held_maze(16, 1000000, 2);
  test_a_large_held_maze(16, 10000, 100);
  test_a_large_held_maze(1000000, 4, 100);

  test_rows_that_are_taken_back_are_freed(16, 10000, 3);
  test_rows_that_are_taken_back_are_freed(16, 110, 100);
  test_rows_that_are_taken_back_are_freed(100000, 4, 2);
  assert(live_blocks == 0);
}

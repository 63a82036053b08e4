// Holds whole mazes to the rules in NOTES.md, when the child keeps changing their mind.
import random
import ../mender { HoldingMender, MendedRow }
import ../walls { Row, Wall }
import ./helpers/drawings { barrier, corridor, cup_under_lid, dig, every_drawing, scribble, tangle }
import ./helpers/expectations { expect_mended }
import ./helpers/play { mend_held }
import ./model { changes_needed, favorites_needed, favorites_opened }

type Narrow = Int where 1 <= it <= 6
type ShortHold = Int where 0 <= it <= 6

// A mender, with the drawing that it should have and the rows that have come back.
type Game {
  mender: HoldingMender,
  width: Size,
  drawing: List<Row> = [],
  paper: List<MendedRow> = [],
}

fn Game.new(width: Size, hold: Int) -> Game {
  Game { mender: HoldingMender.new(List.filled(width, Wall.plain), hold), width }
}

fn Game.maze(self) -> List<Row> { @paper.map(row => row.walls) }

fn Game.held(self) -> [Row] { @drawing[@paper.size..] }

fn Game.push(edit self, drawn: Row) {
  @drawing.push(drawn)
  is_full = @held().size > @mender.hold
  rows = @mender.push(drawn.sides, drawn.floors)
  expect rows.size == Int(is_full)
  @print(rows, is_ended: false)
}

// Each row has to top a best mending of the rows in hand.
fn Game.print(edit self, rows: [MendedRow], is_ended: Bool) {
  for row in rows {
    expect row.number == @paper.size
    needed = favorites_needed(@maze(), @held(), is_ended, @width)
    @paper.push(row)
    expect needed
      == favorites_opened(@drawing[row.number], row.walls)
        + favorites_needed(@maze(), @held(), is_ended, @width)
  }
}

// Returns whether the row was taken back. It has to be, unless that could break a rule.
fn Game.take_back(edit self) -> Bool {
  if @held().is_empty() {
    expect @mender.take_back() fails :nothing_held
  } else if @would_alter_too_much(@drawing[..@drawing.size - 1] + [corridor(@width)]) {
    expect @mender.take_back() fails :opened_for_row
  } else {
    @mender.take_back()
    _ = @drawing.pop()
    return true
  }

  expect @mender.held == @held()
  false
}

// No mending of this drawing that begins with the paper alters as few walls as another could.
fn Game.would_alter_too_much(self, whole: [Row]) -> Bool {
  altered = @paper.sum(row => row.changes.size)
  altered + changes_needed(@maze() + whole[@paper.size..]) > changes_needed(whole)
}

fn Game.finish(edit self, last: Row) {
  @drawing.push(last)
  @print(@mender.finish(last.sides, last.floors), is_ended: true)
  @expect_finished()
}

fn Game.stop(edit self) {
  @print(@mender.stop(), is_ended: true)
  @expect_finished()
}

fn Game.expect_finished(self) {
  expect @paper.size == @drawing.size
  expect_mended(@drawing, @paper)
}

test "any run of rows and take-backs keeps the rules, and only a harmful one is refused" (
  width: Narrow,
  hold: ShortHold,
  stops: Bool,
  seed: Int,
) {
  var game = Game.new(width, hold), dice = random.new(seed)
  for drawn in tangle(width, 20, seed) + scribble(width, 10, seed) {
    game.push(drawn)
    if dice.below(3) == 0 {
      for _ in 0..=dice.below(hold + 1) { _ = game.take_back() }
    }
  }

  if stops and not game.held().is_empty() { game.stop() } else { game.finish(corridor(width)) }
}

test "every drawing of six cells keeps the rules when all that can be is taken back" {
  hold = each(1, 2)
  for drawing in every_drawing(2, 3, varies_bottom: true) {
    var game = Game.new(2, hold)
    for drawn in drawing { game.push(drawn) }
    while game.take_back() {}
    game.finish(corridor(2))
  }
}

test "a maze is untouched by the mistakes that were taken back" (
  width: Narrow,
  hold: ShortHold,
  seed: Int,
) {
  maze = dig(width, 12, seed)
  var game = Game.new(width, hold)
  for y, mistake in tangle(width, maze.size - 1, seed) {
    game.push(maze[y])
    var sloppy = copy game
    sloppy.push(if y % 2 == 0 { mistake } else { barrier(width) })
    if sloppy.take_back() { game = sloppy }
  }

  game.finish(maze[maze.size - 1])
  expect game.maze() == maze
}

test "the longest hold remembers a door that was printed for a row 100 below it" {
  cup = cup_under_lid(100)
  var game = Game.new(2, 100)
  for drawn in cup + List.filled(99, cup[0]) { game.push(drawn) }
  while game.take_back() {}
  expect game.held() == cup[100..]
  game.stop()
}

// The paper begins as it would if the newest row had never come, and these had come instead.
fn Game.would_print_the_same(self, rest: [Row]) -> Bool {
  @paper.is_empty()
    or mend_held(@drawing[..@drawing.size - 1] + rest, @mender.hold, stops: true)
      .starts_with(@paper)
}

test "a take-back leaves no trace just if the paper would be the same whatever came instead" (
  width: Narrow,
  hold: ShortHold,
  seed: Int,
) {
  var game = Game.new(width, hold), dice = random.new(seed)
  for drawn in tangle(width, 10, seed) + scribble(width, 10, seed) {
    game.push(drawn)
    for _ in 0..dice.below(3) {
      leaves_no_trace = not game.held().is_empty()
        and game.would_print_the_same([])
        and game.would_print_the_same([corridor(width)])
        and game.would_print_the_same([barrier(width)])
      expect game.mender.can_take_back_without_trace() == leaves_no_trace
      if leaves_no_trace {
        expect game.would_print_the_same(tangle(width, 3, dice.below(1000)))
        expect game.take_back()
      }
    }
  }

  game.finish(corridor(width))
  expect not game.mender.can_take_back_without_trace()
  expect game.paper == mend_held(game.drawing, hold, stops: false)
}

// The example caller's `undo` counts on this, since it doesn't make up a row to end the maze with.
test "whatever traces were left, the paper is finished if the only held row can go without one" (
  width: Narrow,
  hold: ShortHold,
  seed: Int,
) {
  var game = Game.new(width, hold), dice = random.new(seed)
  for drawn in tangle(width, 20, seed) + scribble(width, 20, seed) {
    game.push(drawn)
    var ended = copy game
    while ended.held().size > 1 and ended.take_back() {}
    if not ended.paper.is_empty() and ended.held().size == 1 {
      if ended.mender.can_take_back_without_trace() {
        expect ended.take_back()
        ended.expect_finished()
      }
    }

    if dice.below(3) == 0 { _ = game.take_back() }
  }
}

// Holds whole mazes to the rules in NOTES.md, when the child keeps changing their mind.
import random
import ../walls { Row }
import ./helpers/drawings { barrier, corridor, cup_under_lid, dig, every_drawing, scribble, tangle }
import ./helpers/expectations { expect_best_for_each_hand, expect_finished }
import ./helpers/play { Game, play }
import ./model { changes_needed }

type Narrow = Int where 1 <= it <= 6
type ShortHold = Int where 0 <= it <= 6

// Returns whether the row was taken back. It has to be, unless that could break a rule.
fn try_take_back(edit game: Game) -> Bool {
  if game.held().is_empty() {
    expect game.take_back() fails :nothing_held
  } else if would_alter_too_much(game, without_newest(game) + [corridor(game.width())]) {
    expect game.take_back() fails :opened_for_row
  } else {
    game.take_back()
    return true
  }

  expect game.mender.held == game.held()
  false
}

fn without_newest(game: Game) -> [Row] { game.drawing[..game.drawing.size - 1] }

// No mending of this drawing that begins with the paper alters as few walls as another could.
fn would_alter_too_much(game: Game, whole: [Row]) -> Bool {
  altered = game.paper().sum(row => row.changes.size)
  altered + changes_needed(game.maze() + whole[game.hands.size..]) > changes_needed(whole)
}

test "any run of rows and take-backs keeps the rules, and only a harmful one is refused" (
  width: Narrow,
  hold: ShortHold,
  stops: Bool,
  seed: Int,
) {
  var game = Game.new(width, hold), dice = random.new(seed)
  for drawn in tangle(width, 20, seed) + scribble(width, 10, seed) {
    game.push(drawn)
    if dice.below(3) == 0 {
      for _ in 0..=dice.below(hold + 1) { _ = try_take_back(edit game) }
    }
  }

  if stops and not game.held().is_empty() { game.stop() } else { game.finish(corridor(width)) }
  expect_finished(game)
}

test "every drawing of six cells keeps the rules when all that can be is taken back" {
  hold = each(1, 2)
  for drawing in every_drawing(2, 3, varies_bottom: true) {
    var game = Game.new(2, hold)
    game.push_all(drawing)
    while try_take_back(edit game) {}
    game.finish(corridor(2))
    expect_finished(game)
  }
}

test "a maze is untouched by the mistakes that were taken back" (
  width: Narrow,
  hold: ShortHold,
  seed: Int,
) {
  maze = dig(width, 12, seed)
  var game = Game.new(width, hold)
  for y, mistake in tangle(width, maze.size - 1, seed) {
    game.push(maze[y])
    var sloppy = copy game
    sloppy.push(if y % 2 == 0 { mistake } else { barrier(width) })
    if try_take_back(edit sloppy) { game = sloppy } else { expect_best_for_each_hand(sloppy) }
  }

  game.finish(maze[maze.size - 1])
  expect_finished(game)
  expect game.maze() == maze
}

test "the longest hold remembers a door that was printed for a row 100 below it" {
  cup = cup_under_lid(100)
  var game = Game.new(2, 100)
  game.push_all(cup + List.filled(99, cup[0]))
  while try_take_back(edit game) {}
  expect game.held() == cup[100..]
  game.stop()
  expect_finished(game)
}

// The paper begins as it would if the newest row had never come, and these had come instead.
fn would_print_the_same(game: Game, rest: [Row]) -> Bool {
  paper = game.paper()
  paper.is_empty()
    or play(without_newest(game) + rest, game.mender.hold, stops: true).paper().starts_with(paper)
}

test "a take-back leaves no trace just if the paper would be the same whatever came instead" (
  width: Narrow,
  hold: ShortHold,
  seed: Int,
) {
  var game = Game.new(width, hold), dice = random.new(seed)
  for drawn in tangle(width, 10, seed) + scribble(width, 10, seed) {
    game.push(drawn)
    for _ in 0..dice.below(3) {
      leaves_no_trace = not game.held().is_empty()
        and would_print_the_same(game, [])
        and would_print_the_same(game, [corridor(width)])
        and would_print_the_same(game, [barrier(width)])
      expect game.mender.can_take_back_without_trace() == leaves_no_trace
      if leaves_no_trace {
        expect would_print_the_same(game, tangle(width, 3, dice.below(1000)))
        expect try_take_back(edit game)
      }
    }
  }

  game.finish(corridor(width))
  expect_finished(game)
  expect not game.mender.can_take_back_without_trace()
  expect game.paper() == play(game.drawing, hold).paper()
}

// The example caller's `undo` counts on this, since it doesn't make up a row to end the maze with.
test "whatever traces were left, the paper is finished if the only held row can go without one" (
  width: Narrow,
  hold: ShortHold,
  seed: Int,
) {
  var game = Game.new(width, hold), dice = random.new(seed)
  for drawn in tangle(width, 20, seed) + scribble(width, 20, seed) {
    game.push(drawn)
    var ended = copy game
    while ended.held().size > 1 and try_take_back(edit ended) {}
    if not ended.paper().is_empty() and ended.held().size == 1 {
      if ended.mender.can_take_back_without_trace() {
        expect try_take_back(edit ended)
        expect_finished(ended)
      }
    }

    if dice.below(3) == 0 { _ = try_take_back(edit game) }
  }

  expect_best_for_each_hand(game)
}

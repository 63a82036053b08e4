// Holds whole mazes to the rules in NOTES.md, whatever the hold and however they're ended.
import random
import ../walls { Row, Wall }
import ./helpers/drawings { cup_under_lid, dig, every_drawing, scribble, tangle }
import ./helpers/expectations { expect_finished }
import ./helpers/play { Hand, mend_all, play }
import ./model { favorites_needed, favorites_opened, fewest_by_trial, row_of }

type Medium = Int where 1 <= it <= 12
type ShortHold = Int where 0 <= it <= 12

fn expect_rules_kept(drawing: [Row], hold: Int, stops: Bool) {
  game = play(drawing, hold, stops)
  expect_finished(game)

  paper = game.paper()
  for y, row in mend_all(drawing) {
    expect paper[y].changes.filter(change => change.drawn == :open)
      == row.changes.filter(change => change.drawn == :open)
  }
}

test "each row tops a best mending of the rows in hand, and closes what it always did" (
  width: Medium,
  height: Medium,
  hold: ShortHold,
  stops: Bool,
  seed: Int,
) {
  expect_rules_kept(scribble(width, height, seed), hold, stops)
  expect_rules_kept(tangle(width, height, seed), hold, stops)
}

test "no other way to print the rows in hand would have spared more favorites" {
  (width, height, hold) = each((2, 5, 2), (3, 4, 1))
  drawing = tangle(width, height, each(0..40))
  game = play(drawing, hold, stops: true)
  maze = game.maze()
  for y, Hand { rows, is_ended } in game.hands {
    rest = fewest_by_trial(maze[..y + 1], rows[1..], is_ended, width) else panic("no maze")
    expect fewest_by_trial(maze[..y], rows, is_ended, width)
      == favorites_opened(drawing[y], maze[y]) + rest
  }
}

test "every drawing of six cells keeps the rules" {
  (width, height) = each((2, 3), (3, 2))
  (hold, stops) = each((1, false), (1, true), (2, true))
  for drawing in every_drawing(width, height) { expect_rules_kept(drawing, hold, stops) }
}

test "if nothing prints before the end, no mending could lose fewer favorites" (
  width: Medium,
  height: Medium,
  stops: Bool,
  seed: Int,
) {
  drawing = tangle(width, height, seed)
  mended = play(drawing, height, stops).paper()
  expect mended.sum(row => row.changes.count(change => change.drawn == :favorite))
    == favorites_needed([], drawing, is_ended: true, width: width)
}

test "the longest hold keeps the rules, and sees the bottom of a cup that deep" {
  expect_rules_kept(tangle(5, 130, seed: 1), 100, stops: true)

  depth = each(100, 101)
  cup = cup_under_lid(depth)
  mended = play(cup + [cup[0]], 100, stops: true).paper()
  lost = mended.sum(row => row.changes.count(change => change.drawn == :favorite))
  expect lost == depth - 100
}

test "a drawing that's already a maze is untouched" (
  width: Medium,
  height: Medium,
  hold: ShortHold,
  stops: Bool,
  seed: Int,
) {
  drawing = dig(width, height, seed)
  for y, row in play(drawing, hold, stops).paper() {
    expect row.walls == drawing[y] and row.changes.is_empty()
  }
}

test "a hold of 0 gives a Mender's answers" (width: Medium, height: Medium, seed: Int) {
  drawing = tangle(width, height, seed)
  expect play(drawing, 0, stops: false).paper() == mend_all(drawing)
}

test "with no favorites, every hold breaks ties as a Mender does" (
  width: Medium,
  height: Medium,
  hold: ShortHold,
  stops: Bool,
  seed: Int,
) {
  var dice = random.new(seed)
  drawing = List.filled_by(height, _ => row_of(width, _ => Wall.all[min(dice.below(3), 1)]))
  expect play(drawing, hold, stops).paper() == mend_all(drawing)
}

test "cups that are alike get their doors in different places, but the same ones each time" {
  lid = Row { sides: [:open, :open, :open], floors: [:open, :plain, :plain, :plain] }
  cup = Row { sides: [:favorite, :open, :open], floors: [:open, :favorite, :favorite, :favorite] }
  drawing = List.filled_by(40, y => if y % 2 == 0 { lid } else { cup })
  mended = play(drawing, 1, stops: true).paper()
  expect mended == play(drawing, 1, stops: true).paper()

  doors = mended.flat_map(row => row.changes.map(change => change.spot.column))
  expect doors.size == 20 and doors.has(1) and doors.has(2) and doors.has(3)
}

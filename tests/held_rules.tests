// Holds whole mazes to the rules in NOTES.md, whatever the hold and however they're ended.
import random
import ../mender { HoldingMender, MendedRow }
import ../walls { Row, Wall }
import ./model { dig, row_of, scribble, survey, walls_of }
import ./rules { expect_mended, favorites_opened, mend_all }

type Medium = Int where 1 <= it <= 12
type ShortHold = Int where 0 <= it <= 12

// A row that came back, with the rows in hand at the time, and whether the maze had been ended.
data Returned { row: MendedRow, hand: List<Row>, is_ended: Bool }

// Gives the whole drawing, and checks that each row comes back just when it should. With `stops`,
// the last row is given like any other and the maze is then stopped, if the hold allows that.
fn play(drawing: [Row], hold: Int, stops: Bool) -> List<Returned> {
  var mender = HoldingMender.new(List.filled(drawing[0].floors.size, Wall.plain), hold)
  var returned = List<Returned>()
  pushed = if stops and hold > 0 { drawing.size } else { drawing.size - 1 }
  for y, drawn in drawing[..pushed] {
    for row in mender.push(drawn.sides, drawn.floors) {
      returned.push(Returned { row, hand: copy drawing[returned.size..y + 1], is_ended: false })
    }

    expect returned.size == max(0, y + 1 - hold)
  }

  rest = if drawing.get(pushed) is some(last) {
    mender.finish(last.sides, last.floors)
  } else {
    mender.stop()
  }

  for row in rest {
    returned.push(Returned { row, hand: copy drawing[returned.size..], is_ended: true })
  }

  expect returned.map(it => it.row.number) == List.filled_by(drawing.size, y => y)
  returned
}

pub fn mend_held(drawing: [Row], hold: Int, stops: Bool) -> List<MendedRow> {
  play(drawing, hold, stops).map(it => it.row)
}

// With every ordinary wall out of the way, each piece that's still cut off costs a favorite. If
// more rows are to come, one that's all open serves as well as any.
pub fn favorites_needed(printed: [Row], hand: [Row], is_ended: Bool, width: Size) -> Int {
  var maze = copy printed
  for drawn in hand {
    walls = walls_of(drawn)
    maze.push(row_of(width, at => if walls[at] == :favorite { Wall.favorite } else { Wall.open }))
  }

  if not is_ended { maze.push(row_of(width, _ => Wall.open)) }
  survey(maze).pieces - 1
}

// The same, by trying every way to print the rows in hand. It's none if no way makes a maze.
fn fewest_by_trial(printed: [Row], hand: [Row], is_ended: Bool, width: Size) -> Int? {
  if not printed.is_empty() and survey(printed).loops > 0 { return none }
  if hand.is_empty() {
    found = survey(printed)
    is_cut_off = if is_ended { found.pieces > 1 } else { found.sealed_pieces > 0 }
    return if is_cut_off { none } else { 0 }
  }

  var costs = List<Int>()
  for gaps in 0..1 << (2 * width - 1) {
    other = row_of(width, at => if ((gaps >> at) & 1) == 1 { Wall.open } else { Wall.plain })
    if fewest_by_trial(printed + [other], hand[1..], is_ended, width) is some(rest) {
      costs.push(favorites_opened(hand[0], other) + rest)
    }
  }

  costs.min()
}

fn expect_rules_kept(drawing: [Row], hold: Int, stops: Bool) {
  returned = play(drawing, hold, stops)
  expect_mended(drawing, returned.map(it => it.row))

  maze = returned.map(it => it.row.walls)
  width = maze[0].floors.size
  for y, Returned { hand, is_ended, .. } in returned {
    lost = favorites_opened(drawing[y], maze[y])
    expect lost + favorites_needed(maze[..y + 1], hand[1..], is_ended, width)
      == favorites_needed(maze[..y], hand, is_ended, width)
  }

  for y, row in mend_all(drawing) {
    expect returned[y].row.changes.filter(change => change.drawn == :open)
      == row.changes.filter(change => change.drawn == :open)
  }
}

// A scribble with enough favorites to shut regions in, and enough gaps for those to be tall.
pub fn tangle(width: Size, height: Size, seed: Int) -> List<Row> {
  var dice = random.new(seed)
  bag: [Wall; 5] = [:open, :plain, :favorite, :favorite, Wall.all[dice.below(3)]]
  List.filled_by(height, _ => row_of(width, _ => bag[dice.below(bag.size)]))
}

test "each row tops a best mending of the rows in hand, and closes what it always did" (
  width: Medium,
  height: Medium,
  hold: ShortHold,
  stops: Bool,
  seed: Int,
) {
  expect_rules_kept(scribble(width, height, seed), hold, stops)
  expect_rules_kept(tangle(width, height, seed), hold, stops)
}

test "no other way to print the rows in hand would have spared more favorites" {
  (width, height, hold) = each((2, 5, 2), (3, 4, 1))
  drawing = tangle(width, height, each(0..40))
  returned = play(drawing, hold, stops: true)
  maze = returned.map(it => it.row.walls)
  for y, Returned { hand, is_ended, .. } in returned {
    rest = fewest_by_trial(maze[..y + 1], hand[1..], is_ended, width) else panic("no maze")
    expect fewest_by_trial(maze[..y], hand, is_ended, width)
      == favorites_opened(drawing[y], maze[y]) + rest
  }
}

test "every drawing of six cells keeps the rules" {
  (width, height) = each((2, 3), (3, 2))
  (hold, stops) = each((1, false), (1, true), (2, true))
  per_row = 2 * width - 1
  for code in 0..3.pow(per_row * height - width) {
    drawing =
      List.filled_by(height, y => row_of(width, at => Wall.all[code / 3.pow(y * per_row + at) % 3]))
    expect_rules_kept(drawing, hold, stops)
  }
}

test "if nothing prints before the end, no mending could lose fewer favorites" (
  width: Medium,
  height: Medium,
  stops: Bool,
  seed: Int,
) {
  drawing = tangle(width, height, seed)
  mended = mend_held(drawing, height, stops)
  expect mended.sum(row => row.changes.count(change => change.drawn == :favorite))
    == favorites_needed([], drawing, is_ended: true, width: width)
}

test "the longest hold keeps the rules, and sees the bottom of a cup that deep" {
  expect_rules_kept(tangle(5, 130, seed: 1), 100, stops: true)

  lid = Row { sides: [:open], floors: [:open, :plain] }
  middle = Row { sides: [:favorite], floors: [:open, :open] }
  bottom = Row { sides: [:favorite], floors: [:open, :favorite] }
  depth = each(100, 101)
  mended = mend_held([lid] + List.filled(depth - 1, middle) + [bottom, lid], 100, stops: true)
  lost = mended.sum(row => row.changes.count(change => change.drawn == :favorite))
  expect lost == depth - 100
}

test "a drawing that's already a maze is untouched" (
  width: Medium,
  height: Medium,
  hold: ShortHold,
  stops: Bool,
  seed: Int,
) {
  drawing = dig(width, height, seed)
  for y, row in mend_held(drawing, hold, stops) {
    expect row.walls == drawing[y] and row.changes.is_empty()
  }
}

test "a hold of 0 gives a Mender's answers" (width: Medium, height: Medium, seed: Int) {
  drawing = tangle(width, height, seed)
  expect mend_held(drawing, 0, stops: false) == mend_all(drawing)
}

test "with no favorites, every hold breaks ties as a Mender does" (
  width: Medium,
  height: Medium,
  hold: ShortHold,
  stops: Bool,
  seed: Int,
) {
  var dice = random.new(seed)
  drawing = List.filled_by(height, _ => row_of(width, _ => Wall.all[min(dice.below(3), 1)]))
  expect mend_held(drawing, hold, stops) == mend_all(drawing)
}

test "cups that are alike get their doors in different places, but the same ones each time" {
  lid = Row { sides: [:open, :open, :open], floors: [:open, :plain, :plain, :plain] }
  cup = Row { sides: [:favorite, :open, :open], floors: [:open, :favorite, :favorite, :favorite] }
  drawing = List.filled_by(40, y => if y % 2 == 0 { lid } else { cup })
  mended = mend_held(drawing, 1, stops: true)
  expect mended == mend_held(drawing, 1, stops: true)

  doors = mended.flat_map(row => row.changes.map(change => change.spot.column))
  expect doors.size == 20 and doors.has(1) and doors.has(2) and doors.has(3)
}

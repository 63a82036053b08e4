// When held rows come back, what they're spared, and what's refused.
import ../mender { HoldingMender, MendedRow }
import ../sketch { line, row }
import ../walls { Change, Place, Row, Spot, Wall }

// A cup of favorites under a plain lid, and a deeper one.
const cup: List<Row> = [row("../.#."), row("**/.*#"), row("../##.")]
const deep_cup: List<Row> = [row("../.#."), row("**/..."), row("**/.*#"), row("../##.")]

// Two corridors that end on either side of a favorite.
const corridors: List<Row> = [row("#/.."), row("*/#.")]
const small_maze: List<Row> = [row("./#."), row("./**")]

fn start(drawing: [Row], hold: Int) -> HoldingMender {
  HoldingMender.new(line("." + "#".repeat(drawing[0].sides.size)), hold)
}

fn push(edit mender: HoldingMender, drawn: Row) -> List<MendedRow> {
  mender.push(drawn.sides, drawn.floors)
}

fn finish(edit mender: HoldingMender, drawn: Row) -> List<MendedRow> {
  mender.finish(drawn.sides, drawn.floors)
}

// What each call returns, when the last row is given as the last.
fn answers(drawing: [Row], hold: Int) -> List<List<MendedRow>> {
  var mender = start(drawing, hold)
  var found = drawing[..drawing.size - 1].map(drawn => push(edit mender, drawn))
  found.push(finish(edit mender, drawing[drawing.size - 1]))
  found
}

fn numbers(calls: [List<MendedRow>]) -> List<List<Size>> {
  calls.map(rows => rows.map(mended => mended.number))
}

// Each change, with the number of its row.
fn changes(calls: [List<MendedRow>]) -> List<(Size, Change)> {
  calls.flat_map(rows => rows.flat_map(mended => mended.changes.map(it => (mended.number, it))))
}

fn opening(place: Place, column: Size, drawn: Wall) -> Change {
  Change { spot: Spot { place, column }, drawn, printed: :open }
}

test "a hold of 1 opens a cup's lid, where a hold of 0 opens a favorite" {
  calls = answers(cup, hold: 1)
  expect numbers(calls) == [[], [0], [1, 2]]
  expect changes(calls) == [(0, opening(:floor, 1, :plain))]
  expect calls[1][0].text == "+  +--+--+\n|        |\n+  +. +  +\n"
  expect changes(answers(cup, hold: 0)) is [(1, Change { drawn: :favorite, .. })]
}

test "a deeper cup needs a longer hold" {
  calls = answers(deep_cup, hold: 2)
  expect numbers(calls) == [[], [], [0], [1, 2, 3]]
  expect changes(calls) == [(0, opening(:floor, 1, :plain))]
  expect changes(answers(deep_cup, hold: 1)) is [(1 | 2, Change { drawn: :favorite, .. })]
}

test "the end of the maze is seen by the rows that are held, however it's ended" {
  door: List<(Size, Change)> = [(0, opening(:side, 0, :plain))]
  expect changes(answers(corridors, hold: 1)) == door

  var mender = start(corridors, hold: 2)
  for drawn in corridors { expect push(edit mender, drawn).is_empty() }
  expect changes([mender.stop()]) == door
  expect changes(answers(corridors, hold: 0)) == [(1, opening(:side, 0, :favorite))]
}

test "a stop makes the newest row the last, and ends the maze" {
  hold = each(1, 100)
  var mender = start(small_maze, hold)
  var calls = small_maze.map(drawn => push(edit mender, drawn))
  calls.push(mender.stop())
  expect numbers(calls) == if hold == 1 { [[], [0], [1]] } else { [[], [], [0, 1]] }
  expect changes(calls).is_empty()
  expect calls.flat_map(rows => rows.map(mended => mended.text)).join("")
    == "+  +--+\n|     |\n+--+  +\n|     |\n+**+**+\n"

  expect mender.stop() fails :already_finished
  expect push(edit mender, small_maze[0]) fails :already_finished
  expect finish(edit mender, cup[0]) fails :already_finished
}

test "nothing can follow a last row" {
  var mender = start(cup, each(0, 1, 100))
  expect finish(edit mender, cup[0]).size == 1
  expect mender.stop() fails :already_finished
  expect push(edit mender, cup[0]) fails :already_finished
  expect finish(edit mender, cup[0]) fails :already_finished
}

test "a hold has to be from 0 to 100" {
  expect start(cup, each(-1, 101, Int.min_value(), Int.max_value())) fails :bad_hold
  expect HoldingMender.new([], each(1, 101)) fails :bad_width
}

test "an early stop and a row that doesn't fit are refused at once, and change nothing" {
  var mender = start(cup, hold: 1)
  expect mender.stop() fails :nothing_held
  first = push(edit mender, cup[0])
  (sides, floors) = each(("", ""), (".", "##"), (".", "###"), ("...", "###"), ("...", "####"))
  expect mender.push(line(sides), line(floors)) fails :row_does_not_fit
  expect mender.finish(line(sides), line(floors)) fails :row_does_not_fit
  expect [first, push(edit mender, cup[1]), finish(edit mender, cup[2])] == answers(cup, hold: 1)
}

test "a hold of 0 has no row to stop at" {
  var mender = start(small_maze, hold: 0)
  first = push(edit mender, small_maze[0])
  expect mender.stop() fails :nothing_held
  expect (first + finish(edit mender, small_maze[1])).map(mended => mended.walls) == small_maze
}

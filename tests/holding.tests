// When held rows come back, what they're spared, what can be taken back, and what's refused.
import ../mender { HoldingMender, MendedRow }
import ./helpers/sketch { line, row }
import ../walls { Change, Place, Row, Spot, Wall }

// A cup of favorites under a plain lid, and a deeper one.
const cup: List<Row> = [row("../.#."), row("**/.*#"), row("../##.")]
const deep_cup: List<Row> = [row("../.#."), row("**/..."), row("**/.*#"), row("../##.")]

// Two corridors that end on either side of a favorite.
const corridors: List<Row> = [row("#/.."), row("*/#.")]
const small_maze: List<Row> = [row("./#."), row("./**")]

fn start(drawing: [Row], hold: Int) -> HoldingMender {
  HoldingMender.new(line("." + "#".repeat(drawing[0].sides.size)), hold)
}

fn push(edit mender: HoldingMender, drawn: Row) -> List<MendedRow> {
  mender.push(drawn.sides, drawn.floors)
}

fn finish(edit mender: HoldingMender, drawn: Row) -> List<MendedRow> {
  mender.finish(drawn.sides, drawn.floors)
}

// What each call returns, when the last row is given as the last.
fn answers(drawing: [Row], hold: Int) -> List<List<MendedRow>> {
  var mender = start(drawing, hold)
  var found = drawing[..drawing.size - 1].map(drawn => push(edit mender, drawn))
  found.push(finish(edit mender, drawing[drawing.size - 1]))
  found
}

fn numbers(calls: [List<MendedRow>]) -> List<List<Size>> {
  calls.map(rows => rows.map(mended => mended.number))
}

// Each change, with the number of its row.
fn changes(calls: [List<MendedRow>]) -> List<(Size, Change)> {
  calls.flat_map(rows => rows.flat_map(mended => mended.changes.map(it => (mended.number, it))))
}

fn opening(place: Place, column: Size, drawn: Wall) -> Change {
  Change { spot: Spot { place, column }, drawn, printed: :open }
}

test "a hold of 1 opens a cup's lid, where a hold of 0 opens a favorite" {
  calls = answers(cup, hold: 1)
  expect numbers(calls) == [[], [0], [1, 2]]
  expect changes(calls) == [(0, opening(:floor, 1, :plain))]
  expect calls[1][0].text == "+  +--+--+\n|        |\n+  +. +  +\n"
  expect changes(answers(cup, hold: 0)) is [(1, Change { drawn: :favorite, .. })]
}

test "a deeper cup needs a longer hold" {
  calls = answers(deep_cup, hold: 2)
  expect numbers(calls) == [[], [], [0], [1, 2, 3]]
  expect changes(calls) == [(0, opening(:floor, 1, :plain))]
  expect changes(answers(deep_cup, hold: 1)) is [(1 | 2, Change { drawn: :favorite, .. })]
}

test "the end of the maze is seen by the rows that are held, however it's ended" {
  door: List<(Size, Change)> = [(0, opening(:side, 0, :plain))]
  expect changes(answers(corridors, hold: 1)) == door

  var mender = start(corridors, hold: 2)
  for drawn in corridors { expect push(edit mender, drawn).is_empty() }
  expect changes([mender.stop()]) == door
  expect changes(answers(corridors, hold: 0)) == [(1, opening(:side, 0, :favorite))]
}

test "a stop makes the newest row the last, and ends the maze" {
  hold = each(1, 100)
  var mender = start(small_maze, hold)
  var calls = small_maze.map(drawn => push(edit mender, drawn))
  calls.push(mender.stop())
  expect numbers(calls) == if hold == 1 { [[], [0], [1]] } else { [[], [], [0, 1]] }
  expect changes(calls).is_empty()
  expect calls.flat_map(rows => rows.map(mended => mended.text)).join("")
    == "+  +--+\n|     |\n+--+  +\n|     |\n+**+**+\n"

  expect mender.stop() fails :already_finished
  expect push(edit mender, small_maze[0]) fails :already_finished
  expect finish(edit mender, cup[0]) fails :already_finished
}

test "nothing can follow a last row" {
  var mender = start(cup, each(0, 1, 100))
  expect finish(edit mender, cup[0]).size == 1
  expect mender.stop() fails :already_finished
  expect push(edit mender, cup[0]) fails :already_finished
  expect finish(edit mender, cup[0]) fails :already_finished
}

test "a hold has to be from 0 to 100" {
  expect start(cup, each(-1, 101, Int.min_value(), Int.max_value())) fails :bad_hold
  expect HoldingMender.new([], each(1, 101)) fails :bad_width
}

test "an early stop and a row that doesn't fit are refused at once, and change nothing" {
  var mender = start(cup, hold: 1)
  expect mender.stop() fails :nothing_held
  first = push(edit mender, cup[0])
  (sides, floors) = each(("", ""), (".", "##"), (".", "###"), ("...", "###"), ("...", "####"))
  expect mender.push(line(sides), line(floors)) fails :row_does_not_fit
  expect mender.finish(line(sides), line(floors)) fails :row_does_not_fit
  expect [first, push(edit mender, cup[1]), finish(edit mender, cup[2])] == answers(cup, hold: 1)
}

test "a hold of 0 has no row to stop at" {
  var mender = start(small_maze, hold: 0)
  first = push(edit mender, small_maze[0])
  expect mender.stop() fails :nothing_held
  expect (first + finish(edit mender, small_maze[1])).map(mended => mended.walls) == small_maze
}

// A maze that winds from side to side, and a row that's drawn by mistake.
const winding: List<Row> = [row("./#."), row("./.#"), row("./#."), row("./.#")]
const mistake = row("#/##")

// Gives two rows of `winding` and then the mistake, which returns the first.
fn make_a_mistake(edit mender: HoldingMender) -> List<MendedRow> {
  expect push(edit mender, winding[0]).is_empty() and push(edit mender, winding[1]).is_empty()
  push(edit mender, mistake)
}

fn expect_winding(calls: [List<MendedRow>]) {
  expect calls.flat_map(rows => rows.map(mended => mended.walls)) == winding
  expect changes(calls).is_empty()
}

test "the next row takes the place of one that's taken back" {
  var mender = start(winding, hold: 2)
  first = make_a_mistake(edit mender)
  mender.take_back()
  calls = [first, push(edit mender, winding[2]), finish(edit mender, winding[3])]
  expect numbers(calls) == [[0], [], [1, 2, 3]]
  expect_winding(calls)
}

test "every held row can be taken back, and the hold then fills up again" {
  var mender = start(winding, hold: 2)
  first = make_a_mistake(edit mender)
  mender.take_back()
  mender.take_back()
  expect mender.take_back() fails :nothing_held
  expect mender.stop() fails :nothing_held
  calls = [first] + winding[1..].map(drawn => push(edit mender, drawn)) + [mender.stop()]
  expect numbers(calls) == [[0], [], [], [1], [2, 3]]
  expect_winding(calls)
}

test "calls that are refused between take-backs change nothing" {
  var mender = start(winding, hold: 2)
  expect numbers([make_a_mistake(edit mender)]) == [[0]]
  mender.take_back()
  expect push(edit mender, row("../###")) fails :row_does_not_fit
  expect finish(edit mender, row("../###")) fails :row_does_not_fit
  mender.take_back()
  expect mender.take_back() fails :nothing_held
  expect mender.stop() fails :nothing_held
  rest = finish(edit mender, winding[1])
  expect numbers([rest]) == [[1]]
  expect rest[0].walls == winding[1] and rest[0].changes.is_empty()
}

test "a stop after a take-back makes the row before it the last" {
  var mender = start(winding, hold: 2)
  first = make_a_mistake(edit mender)
  mender.take_back()
  rest = mender.stop()
  expect numbers([first, rest]) == [[0], [1]]
  expect first[0].text + rest[0].text == "+  +--+\n|     |\n+--+  +\n|     |\n+  +--+\n"
  expect mender.take_back() fails :already_finished
}

test "favorites that are taken back before anything prints cost nothing" {
  var mender = start(deep_cup, hold: 100)
  for drawn in deep_cup[..3] + [row("**/***")] { expect push(edit mender, drawn).is_empty() }
  mender.take_back()
  expect changes([finish(edit mender, deep_cup[3])]) == [(0, opening(:floor, 1, :plain))]
}

test "a take-back with nothing held is refused, and the maze carries on" {
  (hold, given) = each((2, 0), (0, 1))
  var mender = start(winding, hold)
  var calls = winding[..given].map(drawn => push(edit mender, drawn))
  expect mender.take_back() fails :nothing_held
  calls += winding[given..3].map(drawn => push(edit mender, drawn))
  expect_winding(calls + [finish(edit mender, winding[3])])
}

// With another row in its place, the cup could be part of a maze that needs no door.
test "a row can't be taken back once a door has been printed for it" {
  var mender = start(deep_cup, hold: 2)
  calls = deep_cup[..3].map(drawn => push(edit mender, drawn))
  expect mender.take_back() fails :opened_for_row
  expect calls + [finish(edit mender, deep_cup[3])] == answers(deep_cup, hold: 2)
}

test "the rows under a door's cup can be taken back, but not its bottom" {
  var mender = start(deep_cup, hold: 3)
  calls = (deep_cup + [deep_cup[0]]).map(drawn => push(edit mender, drawn))
  expect numbers(calls) == [[], [], [], [0], [1]]
  mender.take_back()
  mender.take_back()
  expect mender.take_back() fails :opened_for_row
}

test "a row can be taken back if its door is needed without it" {
  var mender = start(cup, hold: 2)
  calls = [cup[0], row("**/.#."), row("**/***")].map(drawn => push(edit mender, drawn))
  mender.take_back()
  expect changes(calls + [finish(edit mender, row("#./##."))]) == [(0, opening(:floor, 1, :plain))]
}

test "a mistake leaves a trace if it hid a cup's bottom while the lid printed" {
  (drawing, leaves_no_trace) = each((winding, true), (deep_cup, false))
  var mender = start(drawing, hold: 2)
  for drawn in [drawing[0], drawing[1], drawing[1]] { _ = push(edit mender, drawn) }
  expect mender.can_take_back_without_trace() == leaves_no_trace
  mender.take_back()
}

// When held rows come back, what they're spared, what can be taken back, and what's refused.
import ../mender { HoldingMender }
import ../walls { Change, Place, Row, Spot, Wall }
import ./helpers/play { Game, play }
import ./helpers/sketch { line, row }

// A cup of favorites under a plain lid, and a deeper one.
const cup: List<Row> = [row("../.#."), row("**/.*#"), row("../##.")]
const deep_cup: List<Row> = [row("../.#."), row("**/..."), row("**/.*#"), row("../##.")]

// Two corridors that end on either side of a favorite.
const corridors: List<Row> = [row("#/.."), row("*/#.")]
const small_maze: List<Row> = [row("./#."), row("./**")]

// The numbers of the rows that each call returned.
fn numbers(game: Game) -> List<List<Size>> {
  game.calls.map(rows => rows.map(mended => mended.number))
}

// Each change, with the number of its row.
fn changes(game: Game) -> List<(Size, Change)> {
  game.paper().flat_map(mended => mended.changes.map(it => (mended.number, it)))
}

fn text(game: Game) -> Text { game.paper().map(mended => mended.text).join("") }

fn opening(place: Place, column: Size, drawn: Wall) -> Change {
  Change { spot: Spot { place, column }, drawn, printed: :open }
}

test "a hold of 1 opens a cup's lid, where a hold of 0 opens a favorite" {
  game = play(cup, hold: 1)
  expect numbers(game) == [[], [0], [1, 2]]
  expect changes(game) == [(0, opening(:floor, 1, :plain))]
  expect game.calls[1][0].text == "+  +--+--+\n|        |\n+  +. +  +\n"
  expect changes(play(cup, hold: 0)) is [(1, Change { drawn: :favorite, .. })]
}

test "a deeper cup needs a longer hold" {
  game = play(deep_cup, hold: 2)
  expect numbers(game) == [[], [], [0], [1, 2, 3]]
  expect changes(game) == [(0, opening(:floor, 1, :plain))]
  expect changes(play(deep_cup, hold: 1)) is [(1 | 2, Change { drawn: :favorite, .. })]
}

test "the end of the maze is seen by the rows that are held, however it's ended" {
  door: List<(Size, Change)> = [(0, opening(:side, 0, :plain))]
  expect changes(play(corridors, hold: 1)) == door

  stopped = play(corridors, hold: 2, stops: true)
  expect numbers(stopped) == [[], [], [0, 1]] and changes(stopped) == door
  expect changes(play(corridors, hold: 0)) == [(1, opening(:side, 0, :favorite))]
}

test "a stop makes the newest row the last, and ends the maze" {
  hold = each(1, 100)
  var game = play(small_maze, hold, stops: true)
  expect numbers(game) == if hold == 1 { [[], [0], [1]] } else { [[], [], [0, 1]] }
  expect changes(game).is_empty()
  expect text(game) == "+  +--+\n|     |\n+--+  +\n|     |\n+**+**+\n"

  expect game.stop() fails :already_finished
  expect game.push(small_maze[0]) fails :already_finished
  expect game.finish(cup[0]) fails :already_finished
}

test "nothing can follow a last row" {
  var game = play([cup[0]], each(0, 1, 100))
  expect numbers(game) == [[0]]
  expect game.stop() fails :already_finished
  expect game.push(cup[0]) fails :already_finished
  expect game.finish(cup[0]) fails :already_finished
}

test "a hold has to be from 0 to 100" {
  expect Game.new(3, each(-1, 101, Int.min_value(), Int.max_value())) fails :bad_hold
  expect HoldingMender.new([], each(1, 101)) fails :bad_width
}

test "an early stop and a row that doesn't fit are refused at once, and change nothing" {
  var game = Game.new(3, hold: 1)
  expect game.stop() fails :nothing_held
  game.push(cup[0])
  (sides, floors) = each(("", ""), (".", "##"), (".", "###"), ("...", "###"), ("...", "####"))
  expect game.mender.push(line(sides), line(floors)) fails :row_does_not_fit
  expect game.mender.finish(line(sides), line(floors)) fails :row_does_not_fit
  game.push(cup[1])
  game.finish(cup[2])
  expect game.calls == play(cup, hold: 1).calls
}

test "a hold of 0 has no row to stop at" {
  var game = Game.new(2, hold: 0)
  game.push(small_maze[0])
  expect game.stop() fails :nothing_held
  game.finish(small_maze[1])
  expect game.maze() == small_maze
}

// A maze that winds from side to side, and a row that's drawn by mistake.
const winding: List<Row> = [row("./#."), row("./.#"), row("./#."), row("./.#")]
const mistake = row("#/##")

// With a hold of 2, gives two rows of `winding` and then the mistake, which returns the first.
fn after_a_mistake() -> Game {
  var game = Game.new(2, hold: 2)
  game.push_all([winding[0], winding[1], mistake])
  game
}

fn expect_winding(game: Game) { expect game.maze() == winding and changes(game).is_empty() }

test "the next row takes the place of one that's taken back" {
  var game = after_a_mistake()
  game.take_back()
  game.push(winding[2])
  game.finish(winding[3])
  expect numbers(game) == [[], [], [0], [], [1, 2, 3]]
  expect_winding(game)
}

test "every held row can be taken back, and the hold then fills up again" {
  var game = after_a_mistake()
  game.take_back()
  game.take_back()
  expect game.take_back() fails :nothing_held
  expect game.stop() fails :nothing_held
  game.push_all(winding[1..])
  game.stop()
  expect numbers(game) == [[], [], [0], [], [], [1], [2, 3]]
  expect_winding(game)
}

test "calls that are refused between take-backs change nothing" {
  var game = after_a_mistake()
  game.take_back()
  expect game.push(row("../###")) fails :row_does_not_fit
  expect game.finish(row("../###")) fails :row_does_not_fit
  game.take_back()
  expect game.take_back() fails :nothing_held
  expect game.stop() fails :nothing_held
  game.finish(winding[1])
  expect numbers(game) == [[], [], [0], [1]]
  expect game.maze() == winding[..2] and changes(game).is_empty()
}

test "a stop after a take-back makes the row before it the last" {
  var game = after_a_mistake()
  game.take_back()
  game.stop()
  expect numbers(game) == [[], [], [0], [1]]
  expect text(game) == "+  +--+\n|     |\n+--+  +\n|     |\n+  +--+\n"
  expect game.take_back() fails :already_finished
}

test "favorites that are taken back before anything prints cost nothing" {
  var game = Game.new(3, hold: 100)
  game.push_all(deep_cup[..3] + [row("**/***")])
  game.take_back()
  game.finish(deep_cup[3])
  expect changes(game) == [(0, opening(:floor, 1, :plain))]
}

test "a take-back with nothing held is refused, and the maze carries on" {
  (hold, given) = each((2, 0), (0, 1))
  var game = Game.new(2, hold)
  game.push_all(winding[..given])
  expect game.take_back() fails :nothing_held
  game.push_all(winding[given..3])
  game.finish(winding[3])
  expect_winding(game)
}

// With another row in its place, the cup could be part of a maze that needs no door.
test "a row can't be taken back once a door has been printed for it" {
  var game = Game.new(3, hold: 2)
  game.push_all(deep_cup[..3])
  expect game.take_back() fails :opened_for_row
  game.finish(deep_cup[3])
  expect game.calls == play(deep_cup, hold: 2).calls
}

test "the rows under a door's cup can be taken back, but not its bottom" {
  var game = Game.new(3, hold: 3)
  game.push_all(deep_cup + [deep_cup[0]])
  expect numbers(game) == [[], [], [], [0], [1]]
  game.take_back()
  game.take_back()
  expect game.take_back() fails :opened_for_row
}

test "a row can be taken back if its door is needed without it" {
  var game = Game.new(3, hold: 2)
  game.push_all([cup[0], row("**/.#."), row("**/***")])
  game.take_back()
  game.finish(row("#./##."))
  expect changes(game) == [(0, opening(:floor, 1, :plain))]
}

test "a mistake leaves a trace if it hid a cup's bottom while the lid printed" {
  (drawing, leaves_no_trace) = each((winding, true), (deep_cup, false))
  var game = Game.new(drawing[0].width(), hold: 2)
  game.push_all([drawing[0], drawing[1], drawing[1]])
  expect game.mender.can_take_back_without_trace() == leaves_no_trace
  game.take_back()
}

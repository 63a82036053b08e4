// Feeds drawings to a mender: `mend_all` to a Mender, and a `Game` to a HoldingMender.
import ../../mender { HoldingMender, MendedRow, Mender }
import ../../walls { Row, Wall }
import ./sketch { line }

// The top edge that a maze gets unless a test has its own, with the way in on the left.
pub fn top_edge(width: Size) -> List<Wall> { line("." + "#".repeat(width - 1)) }

pub fn mend_all(drawing: [Row]) -> List<MendedRow> {
  mend_all_under(top_edge(drawing[0].width()), drawing)
}

pub fn mend_all_under(top: [Wall], drawing: [Row]) -> List<MendedRow> {
  var mender = Mender.new(top)
  var mended = drawing[..drawing.size - 1].map(row => mender.push(row.sides, row.floors))
  last = drawing[drawing.size - 1]
  mended.push(mender.finish(last.sides, last.floors))
  mended
}

// The rows that hadn't come back just before the first of them did, and whether the maze had ended.
pub data Hand { rows: List<Row>, is_ended: Bool }

// A mender, with a record of the calls that it accepted. It checks that each row comes back just
// when it should, and passes any refusal on.
pub type Game {
  pub mender: HoldingMender,
  // The rows that were given and not taken back.
  pub readonly drawing: List<Row> = [],
  // What each `push`, `finish` and `stop` returned.
  pub readonly calls: List<List<MendedRow>> = [],
  // One for each row that has come back.
  pub readonly hands: List<Hand> = [],
}

pub fn Game.new(width: Size, hold: Int) -> Game {
  Game { mender: HoldingMender.new(top_edge(width), hold) }
}

pub fn Game.width(self) -> Size { @mender.top.size }

pub fn Game.held(self) -> [Row] { @drawing[@hands.size..] }

pub fn Game.paper(self) -> List<MendedRow> { @calls.flat_map(rows => rows) }

pub fn Game.maze(self) -> List<Row> { @calls.flat_map(rows => rows.map(row => row.walls)) }

pub fn Game.push(edit self, drawn: Row) {
  rows = @mender.push(drawn.sides, drawn.floors)
  @drawing.push(drawn)
  expect rows.size == Int(@held().size > @mender.hold)
  @record(rows, is_ended: false)
}

pub fn Game.push_all(edit self, rows: [Row]) {
  for drawn in rows { @push(drawn) }
}

pub fn Game.take_back(edit self) {
  @mender.take_back()
  _ = @drawing.pop()
}

pub fn Game.finish(edit self, last: Row) {
  rows = @mender.finish(last.sides, last.floors)
  @drawing.push(last)
  @record(rows, is_ended: true)
}

pub fn Game.stop(edit self) {
  rows = @mender.stop()
  @record(rows, is_ended: true)
}

fn Game.record(edit self, take rows: List<MendedRow>, is_ended: Bool) {
  if is_ended { expect rows.size == @held().size }
  for row in rows {
    expect row.number == @hands.size
    hand = Hand { rows: copy @held(), is_ended }
    @hands.push(hand)
  }

  @calls.push(rows)
}

// Gives the whole drawing. With `stops`, the last row is given like any other and the maze is then
// stopped, if the hold allows that.
pub fn play(drawing: [Row], hold: Int, stops: Bool = false) -> Game {
  var game = Game.new(drawing[0].width(), hold)
  if stops and hold > 0 {
    game.push_all(drawing)
    game.stop()
  } else {
    game.push_all(drawing[..drawing.size - 1])
    game.finish(drawing[drawing.size - 1])
  }

  game
}

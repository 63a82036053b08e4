// Feeds drawings to a mender.
import ../../mender { HoldingMender, MendedRow, Mender }
import ../../walls { Row, Wall }

pub fn mend_all(drawing: [Row]) -> List<MendedRow> {
  var mender = Mender.new(List.filled(drawing[0].floors.size, Wall.plain))
  var mended = List<MendedRow>()
  for row in drawing[..drawing.size - 1] { mended.push(mender.push(row.sides, row.floors)) }
  last = drawing[drawing.size - 1]
  mended.push(mender.finish(last.sides, last.floors))
  mended
}

// A row that came back, with the rows in hand at the time, and whether the maze had been ended.
pub data Returned { row: MendedRow, hand: List<Row>, is_ended: Bool }

// Gives the whole drawing, and checks that each row comes back just when it should. With `stops`,
// the last row is given like any other and the maze is then stopped, if the hold allows that.
pub fn play(drawing: [Row], hold: Int, stops: Bool) -> List<Returned> {
  var mender = HoldingMender.new(List.filled(drawing[0].floors.size, Wall.plain), hold)
  var returned = List<Returned>()
  pushed = if stops and hold > 0 { drawing.size } else { drawing.size - 1 }
  for y, drawn in drawing[..pushed] {
    for row in mender.push(drawn.sides, drawn.floors) {
      returned.push(Returned { row, hand: copy drawing[returned.size..y + 1], is_ended: false })
    }

    expect returned.size == max(0, y + 1 - hold)
  }

  rest = if drawing.get(pushed) is some(last) {
    mender.finish(last.sides, last.floors)
  } else {
    mender.stop()
  }

  for row in rest {
    returned.push(Returned { row, hand: copy drawing[returned.size..], is_ended: true })
  }

  expect returned.map(it => it.row.number) == List.filled_by(drawing.size, y => y)
  returned
}

pub fn mend_held(drawing: [Row], hold: Int, stops: Bool) -> List<MendedRow> {
  play(drawing, hold, stops).map(it => it.row)
}

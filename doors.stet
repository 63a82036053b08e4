// Mends a row with the held rows in view. A door is a plain wall that's opened before its row
// prints, because the rows below show that a favorite would have to go otherwise.
import ./mending
import ./outlook { Outlook }
import ./regions { Regions }
import ./walls { Row }

// The same as `mending.mend`, for a row that has these rows below it.
//
// This is still Kruskal's algorithm, over all the rows in hand. Among walls of one kind the lower
// rows' come first, so a wall is only opened here if none below would do as well.
pub fn mend_above(edit regions: Regions, drawn: Row, below: [Row], is_ended: Bool) -> Row {
  is_last = is_ended and below.is_empty()
  seed = regions.row
  var row = mending.mend(edit regions, drawn, seed, is_last)
  if not is_last { open_doors(edit regions, edit row, below, seed, is_ended) }
  row
}

// Opens each plain wall whose two sides can't otherwise meet without opening a favorite.
fn open_doors(edit regions: Regions, edit row: Row, below: [Row], seed: Int, is_ended: Bool) {
  // Every region has a way down by now, so the cell under its exit can stand for it.
  exits = regions.exits(row.floors)
  var outlook = Outlook.of(below, regions.width(), is_ended)
  for column, floor in row.floors {
    if floor == :open { _ = outlook.join(exits[column], column) }
  }

  for spot in mending.scattered_spots(row.width(), seed) {
    if row.at(spot) != :plain { continue }
    column = spot.column
    match spot.place {
      :side => {
        if not outlook.join(exits[column], exits[column + 1]) { continue }
        _ = regions.join(column)
        row.sides[column] = :open
      }
      :floor => {
        if outlook.join(exits[column], column) { row.floors[column] = :open }
      }
    }
  }
}

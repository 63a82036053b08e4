// Decides which walls of one row to close and which to open.
import random
import ./regions { Regions }
import ./walls { Row, Spot, Wall }

// Returns the row as it should be printed, and adds its passages to `regions`. Each region is left
// with a way down, or in the last row, they're all joined into one.
pub fn mend(edit regions: Regions, drawn: Row, row_number: Size, is_last: Bool) -> Row {
  require drawn.width() == regions.width()

  var row = copy drawn
  close_loops(edit regions, edit row)

  // The last row's floors are the maze's bottom edge, so a gap there leads to no other cell.
  if not is_last { note_ways_down(edit regions, row.floors) }

  // This is Kruskal's algorithm, with favorites as the dearer walls, so it opens the fewest of
  // them.
  order = scattered_spots(row.width(), row_number)
  open_where_needed(edit regions, edit row, order, :plain, is_last)
  open_where_needed(edit regions, edit row, order, :favorite, is_last)
  row
}

fn close_loops(edit regions: Regions, edit row: Row) {
  for column in 0..row.sides.size {
    if row.sides[column] == :open and not regions.join(column) { row.sides[column] = :plain }
  }
}

fn note_ways_down(edit regions: Regions, floors: [Wall]) {
  for column, floor in floors {
    if floor == :open { regions.add_way_down(column) }
  }
}

// The order in which to try walls that are equally good. From left to right would carve the same
// straight corridors in every row. The seed is fixed, so a drawing is always mended the same way.
fn scattered_spots(width: Size, row_number: Size) -> List<Spot> {
  var spots = walls.spots(width), shuffler = random.new(row_number)
  shuffler.shuffle(edit spots)
  spots
}

// Opens each wall of this kind that still shuts a region in when its turn comes.
fn open_where_needed(
  edit regions: Regions,
  edit row: Row,
  order: [Spot],
  kind: Wall,
  is_last: Bool,
) {
  for spot in order {
    if row.at(spot) != kind { continue }
    match spot.place {
      :side => open_side_if_needed(edit regions, edit row, spot.column)
      :floor => if not is_last { open_floor_if_needed(edit regions, edit row, spot.column) }
    }
  }
}

fn open_side_if_needed(edit regions: Regions, edit row: Row, column: Size) {
  // Two regions that both go on can still meet further down, in the child's own way.
  if regions.has_way_down(column) and regions.has_way_down(column + 1) { return }
  if regions.join(column) { row.sides[column] = :open }
}

fn open_floor_if_needed(edit regions: Regions, edit row: Row, column: Size) {
  if regions.has_way_down(column) { return }
  regions.add_way_down(column)
  row.floors[column] = :open
}

// Decides which walls of one row to close and which to open.
part proofs/mending, proofs/sparing

import random
import ./fewest { favorites_opened, just_favorites, opened_in_row, openings, passages_of }
import ./maze {
  Cell, Drawing, Passage, across, down, has_gap, is_perfect, is_rectangle, is_side_gap,
}
import ./proofs/ahead { cleared }
import ./proofs/pieces { ends_in_row, ends_piece }
import ./proofs/routes { connects }
import ./regions { Regions, later_cells_are_alone }
import ./walls { Row, Spot, Wall, fits, lists_every_spot, only_opens_or_closes }

// Returns the row as it should be printed, and adds its passages to `regions`. Each region is left
// with a way down, or in the last row, they're all joined into one.
pub fn mend(edit regions: Regions, drawn: Row, seed: Int, is_last: Bool) -> Row {
  require drawn.width() == regions.width()
  proved require regions.has_no_way_down()
  claim has_added_sides(regions, old regions, result)
  claim only_opens_or_closes(drawn.sides, drawn.floors, result)
  claim if is_last {
    result.floors == drawn.floors
      and every column in 0..drawn.width() { regions.root(column) == regions.root(0) }
  } else {
    every column in 0..drawn.width() { regions.has_gap(result.floors, column) }
  }

  claim every drawing: Drawing {
    if is_next_in_maze(drawing.rows, old regions, drawn, is_last) { result == drawn }
  }

  // No maze that could follow the rows above opens fewer of this row's favorites.
  claim every rival: Drawing {
    if can_follow(rival.rows, old regions, is_last) {
      favorites_opened(drawn.sides, drawn.floors, result)
        <= favorites_opened(drawn.sides, drawn.floors, rival.rows[regions.row])
    }
  }

  // Each wall is opened for a piece of the drawing that ends in this row, whatever is drawn below.
  claim ends_pieces(old regions, drawn, is_last, opened_in_row(drawn, result) + Int(is_last))

  // Each favorite is opened for a piece that would end here even if no other wall were in the way.
  claim ends_pieces(
    old regions,
    cleared(drawn),
    is_last,
    favorites_opened(drawn.sides, drawn.floors, result) + Int(is_last),
  )

  // A passage is only closed if there's another way.
  claim connects_open_sides(regions, drawn)

  var row = copy drawn
  close_loops(edit regions, edit row)

  // The last row's floors are the maze's bottom edge, so a gap there leads to no other cell.
  if not is_last { note_ways_down(edit regions, row.floors) }
  spec closed = Draft { regions, row }
  prove every drawing: Drawing {
    if is_next_in_maze(drawing.rows, old regions, drawn, is_last) {
      row == drawn and needs_no_opening(regions, is_last)
    }
  } by {
    a_perfect_row_needs_nothing(drawing.rows, old regions, drawn, regions, row, is_last)
  }

  // As in Kruskal's algorithm, trying every plain wall first opens the fewest favorites.
  order = scattered_spots(row.width(), seed)
  open_walls(edit regions, edit row, order, :plain, is_last)
  spec spared = Draft { regions, row }
  prove has_added_sides(regions, old regions, row) and needs_only_favorites(spared, drawn, is_last)
  open_walls(edit regions, edit row, order, :favorite, is_last)
  proof a_settled_row_is_mended(regions, row, is_last)
  proof each_opening_is_for_a_piece(old regions, drawn, closed, Draft { regions, row }, is_last)
  proof no_rival_spares_more(old regions, drawn, spared, Draft { regions, row }, is_last)
  proof each_favorite_is_for_a_piece(old regions, drawn, spared, is_last)
  row
}

fn close_loops(edit regions: Regions, edit row: Row) {
  proved require row.width() == regions.width() and regions.has_no_way_down()
  claim has_added_sides(regions, old regions, row) and regions.has_no_way_down()
  claim only_closes_loops(regions, row, old row)
  claim every column in 0..row.sides.size {
    if row.sides[column] == :open { is_joined(regions, column) }
  }

  for column in 0..row.sides.size {
    invariant every passage: Passage {
      regions.passages.has(passage)
        == ((old regions).passages.has(passage)
          or (passage.from.column < column and is_side_gap(row.sides, regions.row, passage)))
    }

    if row.sides[column] == :open and not regions.join(column) { row.sides[column] = :plain }
  }
}

fn note_ways_down(edit regions: Regions, floors: [Wall]) {
  proved require floors.size == regions.width() and regions.has_no_way_down()
  claim regions.has_same_passages(old regions)
  claim every column in 0..floors.size {
    if regions.goes_down(column) { regions.has_gap(floors, column) }
  }

  claim every column in 0..floors.size {
    if floors[column] == :open { regions.goes_down(column) }
  }

  for column, floor in floors {
    if floor == :open { regions.add_way_down(column) }
  }
}

// The order in which to try walls that are equally good. From left to right would carve the same
// straight corridors in every row. The same seed always gives the same order.
pub fn scattered_spots(width: Size, seed: Int) -> List<Spot> {
  require width >= 1
  claim lists_every_spot(result, width)

  var spots = walls.spots(width), shuffler = random.new(seed)
  shuffler.shuffle(edit spots)
  spots
}

// Opens each wall of this kind that still shuts a region in when its turn comes.
fn open_walls(edit regions: Regions, edit row: Row, order: [Spot], kind: Wall, is_last: Bool) {
  proved require is_draft(regions, row, is_last) and lists_every_spot(order, row.width())
  claim is_draft(regions, row, is_last) and only_opens(regions, row, old regions, old row, is_last)
  claim unseals_a_region_with_each_gap(regions, row, old regions, old row)
  claim leaves_other_kinds(row, old row, kind)
  claim every spot in order {
    if row.at(spot) == kind { is_settled(regions, spot, is_last) }
  }

  for spot in order {
    if row.at(spot) == kind { open_if_needed(edit regions, edit row, spot, is_last) }
  }
}

fn open_if_needed(edit regions: Regions, edit row: Row, spot: Spot, is_last: Bool) {
  proved require is_draft(regions, row, is_last) and fits(spot, row.width())
  claim is_draft(regions, row, is_last) and only_opens(regions, row, old regions, old row, is_last)
  claim unseals_a_region_with_each_gap(regions, row, old regions, old row)
  claim leaves_other_kinds(row, old row, (old row).at(spot))
  claim is_settled(regions, spot, is_last)

  column = spot.column
  match spot.place {
    :side => {
      // Two regions that both go on can still meet further down, in the child's own way.
      if regions.has_way_down(column) and regions.has_way_down(column + 1) { return }
      if regions.join(column) { row.sides[column] = :open }
    }
    :floor => {
      if is_last or regions.has_way_down(column) { return }
      regions.add_way_down(column)
      row.floors[column] = :open
    }
  }
}

// The regions are ready for the row after these, and know of just the gaps that these have.
pub spec fn remembers(regions: Regions, rows: [Row]) -> Bool {
  regions.row == rows.size
    and regions.has_no_way_down()
    and every passage: Passage { regions.passages.has(passage) == has_gap(rows, passage) }
}

// The passages of `regions` are those of `start`, and this row's open sides.
pub spec fn has_added_sides(regions: Regions, start: Regions, row: Row) -> Bool {
  regions.row == start.row
    and regions.width() == start.width()
    and row.width() == start.width()
    and every passage: Passage {
      regions.passages.has(passage)
        == (start.passages.has(passage) or is_side_gap(row.sides, start.row, passage))
    }
}

pub spec fn connects_open_sides(regions: Regions, drawn: Row) -> Bool {
  every column, side in drawn.sides {
    if side == :open { regions.root(column) == regions.root(column + 1) }
  }
}

// At least `count` pieces of the drawing end in this row, whatever is drawn below it.
pub spec fn ends_pieces(regions: Regions, drawn: Row, is_last: Bool, count: Int) -> Bool {
  every drawing: Drawing {
    if is_next_in_drawing(drawing.rows, regions, drawn, is_last) {
      count <= ends_in_row(passages_of(drawing.rows), regions.row, drawn.width()).size
    }
  }
}

// The regions connect whatever these rows do above `drawn`, and `is_last` is right.
pub spec fn is_next_in_drawing(rows: [Row], regions: Regions, drawn: Row, is_last: Bool) -> Bool {
  rows.get(regions.row) == drawn
    and is_last == (regions.row + 1 == rows.size)
    and every passage: Passage {
      if has_gap(rows, passage) and passage.from.row < regions.row {
        connects(regions.passages, passage.from, passage.to)
      }
    }
}

pub spec fn is_next_in_maze(rows: [Row], regions: Regions, drawn: Row, is_last: Bool) -> Bool {
  can_follow(rows, regions, is_last) and rows[regions.row] == drawn
}

// The rows are a perfect maze, `regions` knows its passages above this row, and `is_last` is right.
pub spec fn can_follow(rows: [Row], regions: Regions, is_last: Bool) -> Bool {
  is_perfect(rows)
    and is_rectangle(rows, regions.width())
    and regions.row < rows.size
    and is_last == (regions.row + 1 == rows.size)
    and every passage: Passage {
      regions.passages.has(passage) == (has_gap(rows, passage) and passage.from.row < regions.row)
    }
}

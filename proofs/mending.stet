// What holds of a row while it's being mended.
part of mending

spec fn is_joined(regions: Regions, column: Int) -> Bool {
  regions.root(column) == regions.root(column + 1)
}

// A row is done when every spot is settled. The last row's regions have to join, and any other
// row's have to go down.
spec fn is_settled(regions: Regions, spot: Spot, is_last: Bool) -> Bool {
  match spot.place {
    :side => is_joined(regions, spot.column)
      or (not is_last and regions.goes_down(spot.column) and regions.goes_down(spot.column + 1))
    :floor => is_last or regions.goes_down(spot.column)
  }
}

// The regions agree with the walls that are open so far.
spec fn is_draft(regions: Regions, row: Row, is_last: Bool) -> Bool {
  has_added_sides(regions, regions, row)
    and (every column in 0..row.sides.size {
      if row.sides[column] == :open { is_joined(regions, column) }
    })
    and if is_last { regions.has_no_way_down() } else { knows_ways_down(regions, row.floors) }
}

spec fn knows_ways_down(regions: Regions, floors: [Wall]) -> Bool {
  (every column in 0..floors.size {
    if floors[column] == :open { regions.goes_down(column) }
  })
    and every column in 0..floors.size {
      if regions.goes_down(column) { regions.has_gap(floors, column) }
    }
}

spec fn needs_no_opening(regions: Regions, is_last: Bool) -> Bool {
  if is_last {
    every column in 0..regions.width() - 1 { is_joined(regions, column) }
  } else {
    every column in 0..regions.width() { regions.goes_down(column) }
  }
}

// Any wall that changed was a gap between two cells that are connected without it.
spec fn only_closes_loops(regions: Regions, row: Row, drawn: Row) -> Bool {
  row.floors == drawn.floors and every column in 0..row.sides.size {
    row.sides[column] == drawn.sides[column]
      or (drawn.sides[column] == :open
        and row.sides[column] == :plain
        and is_joined(regions, column))
  }
}

// No wall was built, nothing that was settled has come undone, and a row that was fine is as it
// was.
spec fn only_opens(
  regions: Regions,
  row: Row,
  regions_before: Regions,
  before: Row,
  is_last: Bool,
) -> Bool {
  has_added_sides(regions, regions_before, row)
    and row.width() == before.width()
    and (if needs_no_opening(regions_before, is_last) { row == before })
    and (if is_last { row.floors == before.floors })
    and (every column in 0..row.sides.size {
      row.sides[column] == before.sides[column] or row.sides[column] == :open
    })
    and (every column in 0..row.floors.size {
      row.floors[column] == before.floors[column] or row.floors[column] == :open
    })
    and (every column in 0..row.sides.size {
      if is_joined(regions_before, column) { is_joined(regions, column) }
    })
    and every column in 0..row.floors.size {
      if regions_before.goes_down(column) { regions.goes_down(column) }
    }
}

spec fn leaves_other_kinds(row: Row, before: Row, kind: Wall) -> Bool {
  (every column, wall in before.sides { wall == kind or row.sides.get(column) == wall })
    and every column, wall in before.floors { wall == kind or row.floors.get(column) == wall }
}

// No wall was opened for nothing.
spec fn unseals_a_region_with_each_gap(
  regions: Regions,
  row: Row,
  regions_before: Regions,
  before: Row,
) -> Bool {
  row.gaps() - before.gaps() == regions_before.sealed_count() - regions.sealed_count()
}

proof fn a_settled_row_is_mended(regions: Regions, row: Row, is_last: Bool) {
  require is_draft(regions, row, is_last)
  require every spot: Spot {
    if fits(spot, row.width()) { is_settled(regions, spot, is_last) }
  }

  claim if is_last {
    every column in 0..row.width() { regions.root(column) == regions.root(0) }
  } else {
    every column in 0..row.width() { regions.has_gap(row.floors, column) }
  }

  prove every column in 0..row.sides.size {
    is_settled(regions, Spot { place: :side, column }, is_last)
  }

  prove every column in 0..row.floors.size {
    is_settled(regions, Spot { place: :floor, column }, is_last)
  }
}

// This is about a row whose loops have been closed, and in which nothing has been opened yet.
proof fn a_perfect_row_needs_nothing(
  rows: [Row],
  above: Regions,
  drawn: Row,
  regions: Regions,
  row: Row,
  is_last: Bool,
) {
  require is_next_in_maze(rows, above, drawn, is_last), has_added_sides(regions, above, row)
  require only_closes_loops(regions, row, drawn), is_draft(regions, row, is_last)
  claim row == drawn and needs_no_opening(regions, is_last)

  prove every column in 0..row.sides.size { row.sides[column] == drawn.sides[column] } by {
    if row.sides[column] != drawn.sides[column] {
      maze.no_way_around(rows, row.width(), regions.passages, maze.across(regions.row, column))
    }
  }

  if is_last {
    prove every column in 0..row.sides.size { is_joined(regions, column) } by {
      Passage { from, to } = maze.across(regions.row, column)
      maze.no_cell_is_cut_off(rows, regions.passages, from, to)
    }
  } else {
    prove every column in 0..row.width() { regions.goes_down(column) } by {
      Passage { from, to } = maze.down(regions.row, column)
      maze.no_cell_is_cut_off(rows, regions.passages, from, to)
    }
  }
}

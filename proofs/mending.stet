// What holds of a row while it's being mended.
part of mending

spec fn is_joined(regions: Regions, column: Int) -> Bool {
  regions.root(column) == regions.root(column + 1)
}

// A row is done when every spot is settled. The last row's regions have to join, and any other
// row's have to go down.
spec fn is_settled(regions: Regions, spot: Spot, is_last: Bool) -> Bool {
  match spot.place {
    :side => not is_last or is_joined(regions, spot.column)
    :floor => is_last or regions.goes_down(spot.column)
  }
}

// The regions agree with the walls that are open so far.
spec fn is_draft(regions: Regions, row: Row, is_last: Bool) -> Bool {
  has_added_sides(regions, regions, row)
    and (every column in 0..row.sides.size {
      if row.sides[column] == :open { is_joined(regions, column) }
    })
    and if is_last { regions.has_no_way_down() } else { knows_ways_down(regions, row.floors) }
}

spec fn knows_ways_down(regions: Regions, floors: [Wall]) -> Bool {
  (every column in 0..floors.size {
    if floors[column] == :open { regions.goes_down(column) }
  })
    and every column in 0..floors.size {
      if regions.goes_down(column) { regions.has_gap(floors, column) }
    }
}

// No wall was built, and nothing that was settled has come undone.
spec fn only_opens(
  regions: Regions,
  row: Row,
  regions_before: Regions,
  before: Row,
  is_last: Bool,
) -> Bool {
  has_added_sides(regions, regions_before, row)
    and row.width() == before.width()
    and (if is_last { row.floors == before.floors })
    and (every column in 0..row.sides.size {
      row.sides[column] == before.sides[column] or row.sides[column] == :open
    })
    and (every column in 0..row.floors.size {
      row.floors[column] == before.floors[column] or row.floors[column] == :open
    })
    and (every column in 0..row.sides.size {
      if is_joined(regions_before, column) { is_joined(regions, column) }
    })
    and every column in 0..row.floors.size {
      if regions_before.goes_down(column) { regions.goes_down(column) }
    }
}

proof fn neighbors_make_one_region(regions: Regions) {
  require every column in 0..regions.width() - 1 { is_joined(regions, column) }
  claim every column in 0..regions.width() { regions.root(column) == regions.root(0) }
}

proof fn a_settled_row_is_mended(regions: Regions, row: Row, is_last: Bool) {
  require is_draft(regions, row, is_last)
  require every spot: Spot {
    if fits(spot, row.width()) { is_settled(regions, spot, is_last) }
  }

  claim if is_last {
    every column in 0..row.width() { regions.root(column) == regions.root(0) }
  } else {
    every column in 0..row.width() { regions.has_gap(row.floors, column) }
  }

  prove every column in 0..row.sides.size {
    is_settled(regions, Spot { place: :side, column }, is_last)
  }

  prove every column in 0..row.floors.size {
    is_settled(regions, Spot { place: :floor, column }, is_last)
  }

  if is_last { neighbors_make_one_region(regions) }
}

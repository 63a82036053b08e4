// How moving up a row changes what's connected.
part of outlook

spec fn agrees(columns: graph.UnionFind, width: Int, passages: [Passage], row: Int) -> Bool {
  every a in 0..width {
    every b in 0..width {
      (columns.smallest_in_set(a) == columns.smallest_in_set(b))
        == connects(passages, Cell { row, column: a }, Cell { row, column: b })
    }
  }
}

spec fn starts_at(passages: [Passage], row: Int) -> Bool {
  every passage in passages { passage.from.row >= row and passage.to.row >= row }
}

proof fn earlier_cells_are_alone(passages: [Passage], row: Int) {
  require starts_at(passages, row)
  claim every cell: Cell {
    if cell.row < row { region(passages, cell) == cell } else { region(passages, cell).row >= row }
  }

  if passages.size > 0 { earlier_cells_are_alone(passages[..passages.size - 1], row) }
}

// The cell under this one, if it's over a gap in these floors, or else the cell itself.
spec fn dropped(cell: Cell, row: Int, floors: [Wall]) -> Cell {
  if cell.row == row and 0 <= cell.column < floors.size and floors[cell.column] == :open {
    Cell { row: row + 1, column: cell.column }
  } else {
    cell
  }
}

// A cell over an open floor joins the region below it, and nothing else is joined.
proof fn floors_lead_up(passages: [Passage], row: Int, floors: [Wall]) {
  require starts_at(passages, row + 1)

  spec all = regions.with_floors(passages, row, floors)
  claim every passage: Passage {
    all.has(passage) == (passages.has(passage) or is_floor_gap(floors, row, passage))
  }

  claim every a: Cell {
    every b: Cell {
      connects(all, a, b) == connects(passages, dropped(a, row, floors), dropped(b, row, floors))
    }
  }

  claim every cell: Cell {
    if cell.row <= row { region(passages, cell) == cell } else { region(passages, cell).row > row }
  }

  earlier_cells_are_alone(passages, row + 1)
  if floors.size > 0 { floors_lead_up(passages, row, floors[..floors.size - 1]) }
}

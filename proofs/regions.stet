// How adding passages changes the regions of the whole maze.
part of regions

proof fn one_more_passage(passages: [Passage], last: Passage, row: Int, width: Int) {
  claim every cell: Cell {
    region(passages + [last], cell)
      == if connects(passages, cell, last.to) {
        region(passages, last.from)
      } else {
        region(passages, cell)
      }
  }

  claim every cell: Cell {
    if reaches_row(passages, cell, row, width) { reaches_row(passages + [last], cell, row, width) }
  }
}

pub spec fn with_floors(passages: [Passage], row: Int, floors: [Wall]) -> [Passage] {
  floor = floors.last() else return passages
  earlier = with_floors(passages, row, floors[..floors.size - 1])
  if floor == :open { earlier + [down(row, floors.size - 1)] } else { earlier }
}

spec fn is_under_gap(cell: Cell, row: Int, floors: [Wall]) -> Bool {
  cell.row == row + 1 and 0 <= cell.column < floors.size and floors[cell.column] == :open
}

pub proof fn later_cells_are_alone(passages: [Passage], row: Int) {
  require ends_by(passages, row)
  claim every cell: Cell {
    if cell.row > row { region(passages, cell) == cell } else { region(passages, cell).row <= row }
  }

  if passages.size > 0 { later_cells_are_alone(passages[..passages.size - 1], row) }
}

// A cell under an open floor joins the region above it, and no other cell's region changes.
proof fn floors_extend_regions(passages: [Passage], row: Int, floors: [Wall]) {
  require has_no_loop(passages), ends_by(passages, row)

  spec all = with_floors(passages, row, floors)
  claim has_no_loop(all) and ends_by(all, row + 1)
  claim every passage: Passage {
    all.has(passage) == (passages.has(passage) or is_floor_gap(floors, row, passage))
  }

  claim every cell: Cell {
    region(all, cell)
      == if is_under_gap(cell, row, floors) {
        region(passages, Cell { row, column: cell.column })
      } else {
        region(passages, cell)
      }
  }

  claim every cell: Cell {
    if cell.row > row { region(passages, cell) == cell } else { region(passages, cell).row <= row }
  }

  later_cells_are_alone(passages, row)
  if floors.size > 0 {
    rest = floors[..floors.size - 1]
    floors_extend_regions(passages, row, rest)
  }
}

proof fn floors_keep_cells_reachable(passages: [Passage], row: Int, floors: [Wall]) {
  require has_no_loop(passages), ends_by(passages, row)
  require every column in 0..floors.size {
    any gap in 0..floors.size {
      floors[gap] == :open and connects(passages, Cell { row, column: gap }, Cell { row, column })
    }
  }

  claim every cell: Cell {
    if cell.row <= row and reaches_row(passages, cell, row, floors.size) {
      reaches_row(with_floors(passages, row, floors), cell, row + 1, floors.size)
    }
  }

  floors_extend_regions(passages, row, floors)
}

proof fn same_sealed_roots(before: Regions, after: Regions) {
  require after.width() == before.width()
  require every column in 0..before.width() {
    after.is_sealed_root(column) == before.is_sealed_root(column)
  }

  claim after.sealed_count() == before.sealed_count()

  one_root_changes(before, after, 0)
}

proof fn one_root_changes(before: Regions, after: Regions, root: Int) {
  require after.width() == before.width() and 0 <= root < before.width()
  require every column in 0..before.width() {
    column == root or after.is_sealed_root(column) == before.is_sealed_root(column)
  }

  claim after.sealed_count() - Int(after.is_sealed_root(root))
    == before.sealed_count() - Int(before.is_sealed_root(root))

  count_differs_at(
    range_list(0, before.width()),
    root,
    column => before.is_sealed_root(column),
    column => after.is_sealed_root(column),
  )
}

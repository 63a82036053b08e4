// What the proofs need in order to talk about rows that haven't printed yet. Nothing here is
// compiled.
import ./fewest { just_favorites, passages_of }
import ./maze { has_gap, has_passage, is_floor_gap, is_side_gap }
import ./regions { Width }
import ./routes { Cell, Passage }
import ./walls { Row, Wall }

// The row with every ordinary wall out of the way.
pub spec fn cleared(row: Row) -> Row {
  Row { sides: just_favorites(row.sides), floors: just_favorites(row.floors) }
}

// A last row in which all the ways down from the row above meet.
pub spec fn corridor(width: Width) -> Row {
  Row { sides: List.filled(width - 1, Wall.open), floors: List.filled(width, Wall.favorite) }
}

// The most that these rows, and any that are still to come, could connect without opening a
// favorite.
pub spec fn best_case(rows: [Row], width: Width, is_ended: Bool) -> [Row] {
  claim result.size == rows.size + Int(not is_ended)
  claim every y in 0..rows.size { result[y] == cleared(rows[y]) }
  claim if not is_ended { result[rows.size] == corridor(width) }

  rows.map(row => cleared(row)) + if is_ended { [] } else { [corridor(width)] }
}

// The passages of a maze that has this row between those above and the rest.
pub spec fn stacked(above: [Row], row: Row, rest: [Row]) -> [Passage] {
  claim every passage: Passage {
    result.has(passage)
      == (has_gap(above, passage)
        or is_side_gap(row.sides, above.size, passage)
        or (rest.size > 0 and is_floor_gap(row.floors, above.size, passage))
        or has_passage(rest, moved(passage, -(above.size + 1))))
  }

  passages_of(above + [row] + rest)
}

pub spec fn lowered(cell: Cell, rows: Int) -> Cell {
  Cell { row: cell.row + rows, column: cell.column }
}

pub spec fn moved(passage: Passage, rows: Int) -> Passage {
  Passage { from: lowered(passage.from, rows), to: lowered(passage.to, rows) }
}

// The cell, or the one above it in the last of this many rows.
pub spec fn squashed(cell: Cell, height: Int) -> Cell {
  Cell { row: min(cell.row, height - 1), column: cell.column }
}

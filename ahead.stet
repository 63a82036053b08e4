// What the proofs need in order to talk about rows that haven't printed yet. Nothing here is
// compiled.
import ./fewest { just_favorites }
import ./regions { Width }
import ./walls { Row, Wall }

// The row with every ordinary wall out of the way.
pub spec fn cleared(row: Row) -> Row {
  Row { sides: just_favorites(row.sides), floors: just_favorites(row.floors) }
}

// A last row in which all the ways down from the row above meet.
pub spec fn corridor(width: Width) -> Row {
  Row { sides: List.filled(width - 1, Wall.open), floors: List.filled(width, Wall.favorite) }
}

// The most that these rows, and any that are still to come, could connect without opening a
// favorite.
pub spec fn best_case(rows: [Row], width: Width, is_ended: Bool) -> [Row] {
  claim result.size == rows.size + Int(not is_ended)
  claim every y in 0..rows.size { result[y] == cleared(rows[y]) }
  claim if not is_ended { result[rows.size] == corridor(width) }

  rows.map(row => cleared(row)) + if is_ended { [] } else { [corridor(width)] }
}

// What the proofs need in order to talk about rows that haven't printed yet. Nothing here is
// compiled.
import ../fewest {
  completes, favorites_lost, just_favorites, loses_fewest, new_passages, passages_of,
}
import ../maze {
  Cell, Drawing, Passage, has_gap, has_passage, is_floor_gap, is_rectangle, is_side_gap,
}
import ../regions { Width }
import ../walls { Row, Wall }
import ./pieces { piece_ends, pieces_from }
import ./routes { connects, region }

// The row with every ordinary wall out of the way.
pub spec fn cleared(row: Row) -> Row {
  Row { sides: just_favorites(row.sides), floors: just_favorites(row.floors) }
}

// A last row in which all the ways down from the row above meet.
pub spec fn corridor(width: Width) -> Row {
  Row { sides: List.filled(width - 1, Wall.open), floors: List.filled(width, Wall.favorite) }
}

// The most that these rows, and any that are still to come, could connect without opening a
// favorite.
pub spec fn best_case(rows: [Row], width: Width, is_ended: Bool) -> [Row] {
  claim result.size == rows.size + Int(not is_ended)
  claim every y in 0..rows.size { result[y] == cleared(rows[y]) }
  claim if not is_ended { result[rows.size] == corridor(width) }

  rows.map(row => cleared(row)) + if is_ended { [] } else { [corridor(width)] }
}

pub proof fn a_corridor_is_the_best_case(rows: [Row], width: Width) {
  claim best_case(rows + [corridor(width)], width, is_ended: true)
    == best_case(rows, width, is_ended: false)
}

// The passages of a maze that has this row between those above and the rest.
pub spec fn stacked(above: [Row], row: Row, rest: [Row]) -> [Passage] {
  claim every passage: Passage {
    result.has(passage)
      == (has_gap(above, passage)
        or is_side_gap(row.sides, above.size, passage)
        or (rest.size > 0 and is_floor_gap(row.floors, above.size, passage))
        or has_passage(rest, moved(passage, -(above.size + 1))))
  }

  passages_of(above + [row] + rest)
}

pub spec fn lowered(cell: Cell, rows: Int) -> Cell {
  Cell { row: cell.row + rows, column: cell.column }
}

pub spec fn moved(passage: Passage, rows: Int) -> Passage {
  Passage { from: lowered(passage.from, rows), to: lowered(passage.to, rows) }
}

// The cell, or the one above it in the last of this many rows.
pub spec fn squashed(cell: Cell, height: Int) -> Cell {
  Cell { row: min(cell.row, height - 1), column: cell.column }
}

// How many pieces of the maze `above + rest` end in `rest`.
pub spec fn pieces_in(above: [Row], rest: [Row], width: Int) -> Int {
  pieces_from(passages_of(above + rest), width, above.size, above.size + rest.size)
}

// The same, for those that end below this row.
pub spec fn pieces_under(above: [Row], row: Row, rest: [Row]) -> Int {
  pieces_from(
    stacked(above, row, rest),
    row.floors.size,
    above.size + 1,
    above.size + 1 + rest.size,
  )
}

// The drawing could end with `rest`, if these are the rows that are held below the one being
// mended.
pub spec fn may_follow(rest: [Row], below: [Row], width: Int, is_ended: Bool) -> Bool {
  is_rectangle(rest, width)
    and below.is_prefix_of(rest)
    and if is_ended { rest.size == below.size } else { rest.size >= 1 }
}

// The rows connect nothing that `view` doesn't, whose last row stands for all that are under it.
pub spec fn is_within(rest: [Row], view: [Row], width: Int) -> Bool {
  rest.size >= 1 and is_rectangle(rest, width) and every passage: Passage {
    (from, to) = (squashed(passage.from, view.size), squashed(passage.to, view.size))
    if has_passage(rest, passage) { from == to or has_passage(view, Passage { from, to }) }
  }
}

pub proof fn nothing_beats_the_best_case(rest: [Row], below: [Row], width: Width, is_ended: Bool) {
  require may_follow(rest, below, width, is_ended), rest.size >= 1
  claim is_within(rest, best_case(below, width, is_ended), width)
}

// Cells that the view leaves apart are apart in any rows that are within it.
pub proof fn the_view_connects_as_much(
  above: [Row],
  row: Row,
  rest: [Row],
  view: [Row],
  a: Cell,
  b: Cell,
) {
  require is_within(rest, view, row.floors.size), view.size >= 1
  require a.row <= above.size + 1, b.row <= above.size + 1
  claim if connects(stacked(above, row, rest), a, b) { connects(stacked(above, row, view), a, b) }

  all = stacked(above, row, view)
  height = above.size + 1 + view.size
  pieces.more_passages_connect_more([], all)
  prove every passage in stacked(above, row, rest) {
    connects(all, squashed(passage.from, height), squashed(passage.to, height))
  } by {
    (from, to) = (squashed(passage.from, height), squashed(passage.to, height))
    prove from == to or all.has(Passage { from, to })
  }

  pieces.labels_spread(stacked(above, row, rest), cell => region(all, squashed(cell, height)))
}

// With every ordinary wall in hand out of the way, each piece but one costs a favorite.
pub spec fn favorites_needed(above: [Row], hand: [Row], width: Width, is_ended: Bool) -> Int {
  if is_ended and hand.is_empty() { return 0 }
  pieces_in(above, best_case(hand, width, is_ended), width) - 1
}

proof fn a_rival_loses_what_is_needed(
  drawing: [Row],
  above: [Row],
  rival: [Row],
  width: Width,
  is_ended: Bool,
) {
  require above.size < drawing.size, is_rectangle(drawing, width)
  require completes(rival, above, width, drawing.size, is_ended)
  claim favorites_needed(above, drawing[above.size..], width, is_ended)
    <= favorites_lost(drawing, rival, above.size)

  view = above + best_case(drawing[above.size..], width, is_ended)
  lost = new_passages(view, rival, drawing.size)
  fewest.new_passages_are_favorites(drawing, view, rival, width, above.size, drawing.size)
  prove favorites_lost(drawing, rival[..drawing.size], above.size)
    == favorites_lost(drawing, rival, above.size)

  all = passages_of(view)
  kept = passages_of(rival).filter(passage => not lost.has(passage))
  pieces.more_passages_connect_more([], all)
  prove every passage in kept {
    connects(all, squashed(passage.from, view.size), squashed(passage.to, view.size))
  } by {
    (from, to) = (squashed(passage.from, view.size), squashed(passage.to, view.size))
    prove from == to or has_passage(view, Passage { from, to })
    prove from == to or all.has(Passage { from, to })
  }

  pieces.labels_spread(kept, cell => region(all, squashed(cell, view.size)))
  maze.a_perfect_maze_joins_pieces(rival, kept, lost, piece_ends(all, width, view.size))
}

pub proof fn losing_what_is_needed_is_fewest(
  drawing: [Row],
  above: [Row],
  printed: [Row],
  width: Width,
  is_ended: Bool,
) {
  require above.size < drawing.size, is_rectangle(drawing, width), above.is_prefix_of(printed)
  require favorites_lost(drawing, printed, above.size)
    <= favorites_needed(above, drawing[above.size..], width, is_ended)
  claim loses_fewest(drawing, printed, above.size, width, is_ended)

  prove every rival: Drawing {
    if completes(rival.rows, above, width, drawing.size, is_ended) {
      favorites_lost(drawing, printed, above.size)
        <= favorites_lost(drawing, rival.rows, above.size)
    }
  } by {
    a_rival_loses_what_is_needed(drawing, above, rival.rows, width, is_ended)
  }
}

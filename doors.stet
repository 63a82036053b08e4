// Mends a row with the held rows in view. A door is a plain wall that's opened before its row
// prints, because the rows below show that a favorite would have to go otherwise.
part proofs/doors

import ./fewest { favorites_opened, opened, opened_in_row, passage_at }
import ./maze {
  Cell, Drawing, Passage, down, has_gap, has_passage, is_floor_gap, is_rectangle, is_side_gap,
}
import ./mending { has_added_sides, remembers }
import ./outlook { Outlook, link }
import ./proofs/ahead {
  best_case, cleared, favorites_needed, is_within, lowered, may_follow, moved, pieces_in,
  pieces_under, squashed, stacked,
}
import ./proofs/joining { doors_join_pieces, row_joins_pieces }
import ./proofs/pieces { ends_in_row }
import ./proofs/routes { connects, region }
import ./regions { Regions }
import ./walls { Row, Spot, Wall, fits, gaps, only_opens_or_closes }

// Rows that only the proofs have.
type Rows = ProofOnly<List<Row>>

// The same as `mending.mend`, for a row that has others above it and below it.
//
// This is still Kruskal's algorithm, over all the rows in hand. Among walls of one kind the lower
// rows' come first, so a wall is only opened here if none below would do as well.
pub fn mend_between(
  edit regions: Regions,
  above: Rows,
  drawn: Row,
  below: [Row],
  is_ended: Bool,
) -> Row {
  spec width = drawn.width()
  proved require regions.width() == width and remembers(regions, above)
  proved require is_rectangle(above, width) and is_rectangle(below, width)
  claim has_added_sides(regions, old regions, result)
  claim only_opens_or_closes(drawn.sides, drawn.floors, result)
  claim if is_ended and below.is_empty() {
    result.floors == drawn.floors
      and every column in 0..width { regions.root(column) == regions.root(0) }
  } else {
    every column in 0..width { regions.has_gap(result.floors, column) }
  }

  // Each wall that's opened leaves one piece fewer, however the drawing goes on.
  claim row_joins_pieces(above, drawn, result, below, is_ended)

  // The favorites that it opens are among those that the rows in hand have to lose.
  claim favorites_opened(drawn.sides, drawn.floors, result)
      + favorites_needed(above + [result], below, regions.width(), is_ended)
    <= favorites_needed(above, [drawn] + below, regions.width(), is_ended)

  is_last = is_ended and below.is_empty()
  var row = mending.mend(edit regions, drawn, seed: regions.row, is_last: is_last)
  spec mended = row
  proof joining.a_mended_row_joins_pieces(old regions, regions, above, drawn, row, is_last)
  if not is_last {
    order = mending.scattered_spots(row.width(), regions.row)
    open_doors(edit regions, above, edit row, order, below, is_ended)
  }

  proof doors_add_up(drawn, mended, row)
  proof only_needed_favorites_go(old regions, above, drawn, row, below, is_ended)
  row
}

// Whether each wall that was opened in a printed row is still needed, if only these rows have been
// drawn below it, and anything may follow. `regions` is as it was before the row was mended.
pub fn needs_its_openings(
  take regions: Regions,
  above: Rows,
  drawn: Row,
  printed: Row,
  below: [Row],
) -> Bool {
  spec width = drawn.width()
  proved require regions.width() == width and printed.width() == width and remembers(regions, above)
  proved require is_rectangle(above, width) and is_rectangle(below, width)
  claim if result {
    row_joins_pieces(above, drawn, printed, below, is_ended: false)
  }

  claim if printed == drawn { result }

  if printed == drawn {
    proof an_unaltered_row_opens_nothing(above, drawn, below)
    return true
  }

  // Here a plain wall below is in the way too, since opening it would be one more change.
  var row = mending.mend(edit regions, drawn, seed: regions.row, is_last: false)
  spec mended = row
  proof joining.a_mended_row_joins_pieces(old regions, regions, above, drawn, row, is_last: false)
  openings = walls.spots(row.width()).filter(spot => printed.at(spot) == :open)
  hard = below.map(hardened)
  open_doors(edit regions, above, edit row, openings, hard, is_ended: false)
  proof hardening_keeps_the_gaps(below, hard, regions.width())
  proof doors_add_up(drawn, mended, row)
  row == printed
}

// The row with a favorite for each of its walls.
fn hardened(row: Row) -> Row {
  claim is_hardened(result, row)

  Row { sides: row.sides.map(as_favorite), floors: row.floors.map(as_favorite) }
}

fn as_favorite(wall: Wall) -> Wall {
  if wall == :open { :open } else { :favorite }
}

// Opens each plain wall in `order` whose two sides can't otherwise meet without opening a favorite.
fn open_doors(
  edit regions: Regions,
  above: Rows,
  edit row: Row,
  order: [Spot],
  below: [Row],
  is_ended: Bool,
) {
  proved require every spot in order { fits(spot, row.width()) }
  proved require knows(regions, above, row) and is_rectangle(below, row.width())
  proved require every column in 0..row.width() { regions.has_gap(row.floors, column) }
  proved require not (is_ended and below.is_empty())
  claim knows(regions, above, row) and only_opens_plain_walls(old row, row)
  claim every column in 0..row.width() { regions.has_gap(row.floors, column) }
  claim every rest: Drawing {
    if may_follow(rest.rows, below, row.width(), is_ended) {
      doors_join_pieces(above, old row, row, rest.rows)
    }
  } by {
    ahead.nothing_beats_the_best_case(rest.rows, below, regions.width(), is_ended)
  }

  claim opens_only_doors(above, old row, row, best_case(below, regions.width(), is_ended))
  claim if walls.lists_every_spot(order, row.width()) {
    only_favorites_divide(above, row, best_case(below, regions.width(), is_ended))
  }

  // Every region has a way down by now, so the cell under its exit can stand for it.
  exits = regions.exits(row.floors)
  var outlook = Outlook.of(below, regions.width(), is_ended)
  spec view = best_case(below, regions.width(), is_ended)
  for column, floor in row.floors {
    invariant outlook.width == row.width() and outlook.row == 0
    invariant has_links(outlook.passages, view, row.floors, exits, column)

    if floor == :open { _ = outlook.join(exits[column], column) }
  }

  proof links_stand_for_the_rows_above(outlook, regions, above, row, exits, view)
  for at, spot in order {
    invariant every done in 0..at {
      if row.at(order[done]) == :plain { is_bypassed(above, row, view, order[done]) }
    }

    invariant is_in_step(outlook, regions, above, row, exits, view)
    invariant only_opens_plain_walls(old row, row) and opens_only_doors(above, old row, row, view)

    if row.at(spot) == :plain {
      open_if_door(edit outlook, edit regions, edit row, exits, spot, above, proof_only(view))
    }
  }
}

fn open_if_door(
  edit outlook: Outlook,
  edit regions: Regions,
  edit row: Row,
  exits: [Size],
  spot: Spot,
  above: Rows,
  view: Rows,
) {
  proved require is_in_step(outlook, regions, above, row, exits, view)
  proved require fits(spot, row.width()) and row.at(spot) == :plain
  claim is_in_step(outlook, regions, above, row, exits, view)
  claim only_opens_plain_walls(old row, row) and opens_only_doors(above, old row, row, view)
  claim is_bypassed(above, row, view, spot)
  claim every other: Spot {
    if is_bypassed(above, old row, view, other) { is_bypassed(above, row, view, other) }
  }

  column = spot.column
  beyond = if spot.place == :side { exits[column + 1] } else { column }
  proof exits_stand_for_cells(regions, above, row, exits, view)
  if not outlook.join(exits[column], beyond) { return }
  match spot.place {
    :side => {
      _ = regions.join(column)
      row.sides[column] = :open
    }
    :floor => row.floors[column] = :open
  }

  spec door = passage_at(above.size, spot.place, spot.column)
  proof one_more_link(
    old outlook,
    outlook,
    stacked(above, old row, view),
    stacked(above, row, view),
    door,
    above.size + 1,
    exits[column],
    beyond,
  )

  proof a_door_joins_pieces(old regions, above, old row, row, exits, view, spot)
  proof pieces.more_passages_connect_more(stacked(above, old row, view), stacked(above, row, view))
}

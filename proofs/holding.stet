// How rows that were held add up to a maze.
part of mender

// The whole drawing could turn out to be this one, now that `printed` of its rows have come back.
spec fn may_become(drawn: [Row], whole: [Row], printed: Int, width: Int, is_ended: Bool) -> Bool {
  is_rectangle(whole, width)
    and drawn.is_prefix_of(whole)
    and printed < whole.size
    and if is_ended { whole.size == drawn.size }
}

// Each wall that was opened has left one piece fewer.
spec fn has_joined_pieces(whole: [Row], printed: [Row], width: Int) -> Bool {
  printed.size <= whole.size
    and walls_opened(whole[..printed.size], printed)
        + pieces_in(printed, whole[printed.size..], width)
      <= pieces_in([], whole, width)
}

spec fn has_only_joined_pieces(drawn: [Row], printed: [Row], width: Int, is_ended: Bool) -> Bool {
  every whole: Drawing {
    if may_become(drawn, whole.rows, printed.size, width, is_ended) {
      has_joined_pieces(whole.rows, printed, width)
    }
  }
}

proof fn one_more_row_joins_pieces(whole: [Row], above: [Row], printed: Row, spare: Int) {
  require above.size < whole.size

  spec (drawn, rest, width) = (whole[above.size], whole[above.size + 1..], printed.width())

  require has_joined_pieces(whole, above, width)
  require opened_in_row(drawn, printed) + spare + pieces_under(above, printed, rest)
    <= pieces_in(above, [drawn] + rest, width)

  claim walls_opened(whole[..above.size + 1], above + [printed])
      + spare
      + pieces_in(above + [printed], rest, width)
    <= pieces_in([], whole, width)

  fewest.one_more_row(whole[..above.size], above, drawn, printed)
}

proof fn joined_pieces_add_up(
  drawing: [Row],
  above: [Row],
  drawn: Row,
  below: [Row],
  printed: Row,
  is_ended: Bool,
) {
  spec width = printed.width()

  require above.size < drawing.size,
    drawing[above.size] == drawn,
    drawing[above.size + 1..] == below
  require has_only_joined_pieces(drawing, above, width, is_ended)
  require every rest: Drawing {
    if may_follow(rest.rows, below, width, is_ended) {
      opened_in_row(drawn, printed) + pieces_under(above, printed, rest.rows)
        <= pieces_in(above, [drawn] + rest.rows, width)
    }
  }

  claim every whole: Drawing {
    if may_become(drawing, whole.rows, above.size + 1, width, is_ended) {
      has_joined_pieces(whole.rows, above + [printed], width)
    }
  } by {
    one_more_row_joins_pieces(whole.rows, above, printed, spare: 0)
  }
}

proof fn the_last_held_row_alters_fewest(drawing: [Row], above: [Row], drawn: Row, printed: Row) {
  spec width = printed.width()

  require drawing.size == above.size + 1, drawing[above.size] == drawn, is_rectangle(drawing, width)
  require is_mending_of(above + [printed], drawing),
    is_perfect(above + [printed]),
    printed.floors == drawn.floors
  require has_only_joined_pieces(drawing, above, width, is_ended: true)
  require every rest: Drawing {
    if may_follow(rest.rows, [], width, is_ended: true) {
      opened_in_row(drawn, printed) + 1 + pieces_under(above, printed, rest.rows)
        <= pieces_in(above, [drawn] + rest.rows, width)
    }
  }

  claim alters_fewest(drawing, above + [printed], width)

  whole = Drawing { rows: drawing }
  one_more_row_joins_pieces(whole.rows, above, printed, spare: 1)
  fewest.an_opening_per_piece_is_fewest(drawing, above + [printed], width)
}

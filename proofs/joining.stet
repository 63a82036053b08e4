// Why no more walls are opened than have to be: each opening joins two pieces of the drawing, so it
// leaves one piece fewer. That's said of the doors in a row, of a whole row, and of the paper.
import ../fewest { alters_fewest, is_mending_of, opened_in_row, passages_of, walls_opened }
import ../maze { Cell, Drawing, is_perfect, is_rectangle }
import ../mending { connects_open_sides, ends_pieces, has_added_sides, remembers }
import ../regions { Regions }
import ../walls { Row, only_opens_or_closes }
import ./ahead { may_follow, pieces_in, pieces_under, stacked }
import ./pieces { ends_in_row }
import ./routes { connects }

// Each gap that a row gains on the way from `before` to `after` joins two pieces, if just `rest` is
// drawn below it.
pub spec fn doors_join_pieces(above: [Row], before: Row, after: Row, rest: [Row]) -> Bool {
  after.gaps() + pieces_under(above, after, rest)
    <= before.gaps() + pieces_under(above, before, rest)
}

// Each wall that was opened in one row joins two pieces, however the drawing goes on after `below`.
// If no row follows, the one piece that's left ends in this row and not under it.
pub spec fn row_joins_pieces(
  above: [Row],
  drawn: Row,
  printed: Row,
  below: [Row],
  is_ended: Bool,
) -> Bool {
  every rest: Drawing {
    if may_follow(rest.rows, below, drawn.width(), is_ended) {
      opened_in_row(drawn, printed)
          + Int(rest.rows.is_empty())
          + pieces_under(above, printed, rest.rows)
        <= pieces_in(above, [drawn] + rest.rows, drawn.width())
    }
  }
}

// Each wall that was opened in any printed row joins two pieces, however the drawing goes on.
pub spec fn paper_joins_pieces(drawn: [Row], printed: [Row], width: Int, is_ended: Bool) -> Bool {
  every whole: Drawing {
    if may_become(drawn, whole.rows, printed.size, width, is_ended) {
      opened_plus_pieces(whole.rows, printed, width) <= pieces_in([], whole.rows, width)
    }
  }
}

// The whole drawing could turn out to be this one, now that `printed` of its rows have come back.
spec fn may_become(drawn: [Row], whole: [Row], printed: Int, width: Int, is_ended: Bool) -> Bool {
  is_rectangle(whole, width)
    and drawn.is_prefix_of(whole)
    and printed < whole.size
    and if is_ended { whole.size == drawn.size }
}

// The walls that were opened in the printed rows, and the pieces that end below those.
spec fn opened_plus_pieces(whole: [Row], printed: [Row], width: Int) -> Int {
  if printed.size > whole.size { return 0 }
  walls_opened(whole[..printed.size], printed) + pieces_in(printed, whole[printed.size..], width)
}

// What `mending.mend` says of any drawing holds of this one.
pub proof fn pieces_end_in_the_row(
  regions: Regions,
  above: [Row],
  drawn: Row,
  rest: [Row],
  count: Int,
) {
  require remembers(regions, above), ends_pieces(regions, drawn, rest.is_empty(), count)
  claim count <= ends_in_row(passages_of(above + [drawn] + rest), above.size, drawn.width()).size

  whole = Drawing { rows: above + [drawn] + rest }
  pieces.more_passages_connect_more([], regions.passages)
  prove mending.is_next_in_drawing(whole.rows, regions, drawn, rest.is_empty())
}

// The two ends of a passage that was closed are still connected.
proof fn mending_makes_no_pieces(
  before: Regions,
  regions: Regions,
  above: [Row],
  drawn: Row,
  row: Row,
  rest: [Row],
) {
  require remembers(before, above),
    has_added_sides(regions, before, row),
    row.width() == drawn.width()
  require only_opens_or_closes(drawn.sides, drawn.floors, row)
  require connects_open_sides(regions, drawn)

  claim ends_in_row(passages_of(above + [drawn] + rest), above.size, row.width()).size
      + pieces_under(above, row, rest)
    <= pieces_in(above, [drawn] + rest, row.width())

  (all, more) = (stacked(above, drawn, rest), stacked(above, row, rest))
  prove above + ([drawn] + rest) == above + [drawn] + rest
  pieces.more_passages_connect_more(regions.passages, more)
  prove every passage in all { connects(more, passage.from, passage.to) }
  pieces.joining_makes_no_pieces(
    all,
    more,
    row.width(),
    above.size + 1,
    above.size + 1 + rest.size,
    Cell { row: 0, column: 0 },
  )
}

// This is about the row that `mending.mend` returned, and the regions before and after that call.
pub proof fn a_mended_row_joins_pieces(
  before: Regions,
  regions: Regions,
  above: [Row],
  drawn: Row,
  row: Row,
  is_last: Bool,
) {
  spec count = opened_in_row(drawn, row) + Int(is_last)

  require remembers(before, above),
    has_added_sides(regions, before, row),
    row.width() == drawn.width()
  require only_opens_or_closes(drawn.sides, drawn.floors, row), connects_open_sides(regions, drawn)
  require ends_pieces(before, drawn, is_last, count)

  claim row_joins_pieces(above, drawn, row, [], is_ended: is_last)

  prove every rest: Drawing {
    if may_follow(rest.rows, [], drawn.width(), is_ended: is_last) {
      count + pieces_under(above, row, rest.rows)
        <= pieces_in(above, [drawn] + rest.rows, drawn.width())
    }
  } by {
    pieces_end_in_the_row(before, above, drawn, rest.rows, count)
    mending_makes_no_pieces(before, regions, above, drawn, row, rest.rows)
  }
}

proof fn printing_adds_nothing(whole: [Row], above: [Row], printed: Row) {
  require above.size < whole.size

  spec (drawn, rest, width) = (whole[above.size], whole[above.size + 1..], printed.width())

  require opened_in_row(drawn, printed) + Int(rest.is_empty()) + pieces_under(above, printed, rest)
    <= pieces_in(above, [drawn] + rest, width)

  claim opened_plus_pieces(whole, above + [printed], width) + Int(rest.is_empty())
    <= opened_plus_pieces(whole, above, width)

  fewest.one_more_row(whole[..above.size], above, drawn, printed)
}

pub proof fn joined_pieces_add_up(drawing: [Row], above: [Row], printed: Row, is_ended: Bool) {
  require above.size < drawing.size

  spec (drawn, below, width) = (drawing[above.size], drawing[above.size + 1..], printed.width())

  require drawn.width() == width, paper_joins_pieces(drawing, above, width, is_ended)
  require row_joins_pieces(above, drawn, printed, below, is_ended)

  claim paper_joins_pieces(drawing, above + [printed], width, is_ended)

  prove every whole: Drawing {
    if may_become(drawing, whole.rows, above.size + 1, width, is_ended) {
      opened_plus_pieces(whole.rows, above + [printed], width) <= pieces_in([], whole.rows, width)
    }
  } by {
    printing_adds_nothing(whole.rows, above, printed)
  }
}

pub proof fn the_last_row_alters_fewest(drawing: [Row], above: [Row], printed: Row) {
  require drawing.size == above.size + 1

  spec (drawn, width) = (drawing[above.size], printed.width())

  require is_rectangle(drawing, width), is_mending_of(above + [printed], drawing)
  require is_perfect(above + [printed]), printed.floors == drawn.floors
  require paper_joins_pieces(drawing, above, width, is_ended: true)
  require row_joins_pieces(above, drawn, printed, [], is_ended: true)

  claim alters_fewest(drawing, above + [printed], width)

  whole = Drawing { rows: drawing }
  printing_adds_nothing(whole.rows, above, printed)
  fewest.an_opening_per_piece_is_fewest(drawing, above + [printed], width)
}

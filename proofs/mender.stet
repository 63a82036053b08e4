// How the rows that were printed add up to a maze.
part of mender

proof fn last_row_makes_a_tree(rows: [Row], last: Row, above: Regions, tied: Regions) {
  require remembers(above, rows), mending.has_added_sides(tied, above, last)
  require every row in rows { row.width() == last.width() }
  require every column in 0..last.width() { tied.root(column) == tied.root(0) }
  claim is_perfect(rows + [last])

  corner = Cell { row: rows.size, column: 0 }

  maze.a_tree_is_perfect(rows + [last], tied.passages, corner)
}

proof fn rivals_can_follow(rows: [Row], above: Regions, is_last: Bool) {
  require remembers(above, rows)
  claim every rival: Drawing {
    if fewest.carries_on(rival.rows, rows, above.width(), is_last) {
      mending.can_follow(rival.rows, above, is_last)
    }
  }
}

// The two ends of each passage that was drawn are still connected, even if it was closed.
spec fn keeps_drawn_routes(regions: Regions, drawn: [Row]) -> Bool {
  every passage: Passage {
    if has_gap(drawn, passage) { connects(regions.passages, passage.from, passage.to) }
  }
}

// However the drawing goes on, it has a piece that ends in these rows for each wall that was
// opened.
spec fn has_opened_only_for_pieces(drawn: [Row], printed: [Row], width: Int) -> Bool {
  every drawing: Drawing {
    if drawn.is_prefix_of(drawing.rows) and drawn.size < drawing.rows.size {
      walls_opened(drawn, printed) <= piece_ends(passages_of(drawing.rows), width, drawn.size).size
    }
  }
}

// The drawing has these rows and then the next, and ends there just if that's the last.
spec fn goes_on_with(drawing: [Row], rows: [Row], next: Row, is_last: Bool) -> Bool {
  rows.is_prefix_of(drawing)
    and drawing.get(rows.size) == next
    and is_last == (rows.size + 1 == drawing.size)
}

// The same as `has_opened_only_for_pieces`, for one row. The last has one piece to spare.
spec fn opens_only_for_pieces(rows: [Row], drawn: Row, printed: Row, is_last: Bool) -> Bool {
  every drawing: Drawing {
    if goes_on_with(drawing.rows, rows, drawn, is_last) {
      opened_in_row(drawn, printed) + Int(is_last)
        <= ends_in_row(passages_of(drawing.rows), rows.size, drawn.width()).size
    }
  }
}

proof fn drawings_can_follow(rows: [Row], drawn: Row, above: Regions, is_last: Bool) {
  require keeps_drawn_routes(above, rows), above.row == rows.size
  claim every drawing: Drawing {
    if goes_on_with(drawing.rows, rows, drawn, is_last) {
      mending.is_next_in_drawing(drawing.rows, above, drawn, is_last)
    }
  }
}

proof fn drawn_routes_go_on(
  rows: [Row],
  drawn: Row,
  printed: Row,
  above: Regions,
  mended: Regions,
  below: Regions,
) {
  require keeps_drawn_routes(above, rows),
    above.row == rows.size,
    mending.has_added_sides(mended, above, printed)
  require only_opens_or_closes(drawn.sides, drawn.floors, printed)
  require every column, side in drawn.sides {
    if side == :open { mended.root(column) == mended.root(column + 1) }
  }

  require every passage: Passage {
    below.passages.has(passage)
      == (mended.passages.has(passage) or maze.is_floor_gap(printed.floors, mended.row, passage))
  }

  claim keeps_drawn_routes(below, rows + [drawn])

  pieces.more_passages_connect_more(above.passages, below.passages)
  pieces.more_passages_connect_more(mended.passages, below.passages)
}

proof fn openings_add_up(drawing: [Row], rows: [Row], drawn: Row, printed: Row) {
  require rows.size == drawing.size, has_opened_only_for_pieces(drawing, rows, drawn.width())
  require opens_only_for_pieces(drawing, drawn, printed, is_last: false)
  claim has_opened_only_for_pieces(drawing + [drawn], rows + [printed], drawn.width())

  fewest.one_more_row(drawing, rows, drawn, printed)
}

proof fn last_row_alters_fewest(drawing: [Row], rows: [Row], drawn: Row, printed: Row) {
  require is_mending_of(rows, drawing), only_opens_or_closes(drawn.sides, drawn.floors, printed)
  require maze.is_rectangle(rows, drawn.width()),
    is_perfect(rows + [printed]),
    printed.floors == drawn.floors
  require has_opened_only_for_pieces(drawing, rows, drawn.width())
  require opens_only_for_pieces(drawing, drawn, printed, is_last: true)
  claim alters_fewest(drawing + [drawn], rows + [printed], drawn.width())

  whole = Drawing { rows: drawing + [drawn] }
  fewest.one_more_row(drawing, rows, drawn, printed)
  fewest.an_opening_per_piece_is_fewest(whole.rows, rows + [printed], drawn.width())
}

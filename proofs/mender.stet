// How the rows that were printed add up to a maze.
part of mender

proof fn last_row_makes_a_tree(rows: [Row], last: Row, above: Regions, tied: Regions) {
  require remembers(above, rows), mending.has_added_sides(tied, above, last)
  require every row in rows { row.width() == last.width() }
  require every column in 0..last.width() { tied.root(column) == tied.root(0) }
  claim is_perfect(rows + [last])

  corner = Cell { row: rows.size, column: 0 }

  maze.a_tree_is_perfect(rows + [last], tied.passages, corner)
}

proof fn rivals_can_follow(rows: [Row], above: Regions, is_last: Bool) {
  require remembers(above, rows)
  claim every rival: Drawing {
    if fewest.carries_on(rival.rows, rows, above.width(), is_last) {
      mending.can_follow(rival.rows, above, is_last)
    }
  }
}

// The two ends of each passage that was drawn are still connected, even if it was closed.
spec fn keeps_drawn_routes(regions: Regions, drawn: [Row]) -> Bool {
  every passage: Passage {
    if has_gap(drawn, passage) { connects(regions.passages, passage.from, passage.to) }
  }
}

proof fn drawn_routes_go_on(
  rows: [Row],
  drawn: Row,
  printed: Row,
  above: Regions,
  mended: Regions,
  below: Regions,
) {
  require keeps_drawn_routes(above, rows),
    above.row == rows.size,
    mending.has_added_sides(mended, above, printed)
  require only_opens_or_closes(drawn.sides, drawn.floors, printed)
  require mending.connects_open_sides(mended, drawn)
  require every passage: Passage {
    below.passages.has(passage)
      == (mended.passages.has(passage) or maze.is_floor_gap(printed.floors, mended.row, passage))
  }

  claim keeps_drawn_routes(below, rows + [drawn])

  pieces.more_passages_connect_more(above.passages, below.passages)
  pieces.more_passages_connect_more(mended.passages, below.passages)
}

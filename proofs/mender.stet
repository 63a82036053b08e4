// How the rows that were printed add up to a maze.
part of mender

// The regions are ready for the row after these, and know of just the gaps that these have.
spec fn remembers(regions: Regions, rows: [Row]) -> Bool {
  regions.row == rows.size
    and regions.has_no_way_down()
    and every passage: Passage { regions.passages.has(passage) == has_gap(rows, passage) }
}

proof fn last_row_makes_a_tree(rows: [Row], last: Row, above: Regions, tied: Regions) {
  require remembers(above, rows), mending.has_added_sides(tied, above, last)
  require every row in rows { row.width() == last.width() }
  require every column in 0..last.width() { tied.root(column) == tied.root(0) }
  claim is_perfect(rows + [last])

  corner = Cell { row: rows.size, column: 0 }
  prove every column in 0..last.width() {
    routes.connects(tied.passages, Cell { row: rows.size, column }, corner)
  }

  maze.a_tree_is_perfect(rows + [last], tied.passages, corner)
}

proof fn rivals_can_follow(rows: [Row], above: Regions, is_last: Bool) {
  require remembers(above, rows)
  claim every rival: Drawing {
    if fewest.carries_on(rival.rows, rows, above.width(), is_last) {
      mending.can_follow(rival.rows, above, is_last)
    }
  }
}

// Why no more walls are altered than have to be, whichever rows are taken back.
part of mender

// These are the last rows that were printed.
spec fn recalls(recent: [Printout], drawn: [Row], printed: [Row], width: Int) -> Bool {
  start = printed.size - recent.size
  0 <= start and printed.size <= drawn.size and every at, printout in recent {
    printout.drawn == drawn[start + at]
      and printout.printed == printed[start + at]
      and printout.regions.width() == width
      and remembers(printout.regions, printed[..start + at])
  }
}

// Row y saw no row from this one on.
spec fn reach(recent: [Printout], printed: Int, y: Int) -> Int {
  if recent.get(y - (printed - recent.size)) is some(printout) {
    y + 1 + printout.rows_seen
  } else {
    printed
  }
}

// The walls that were opened in row y are needed by any drawing with the same first `height` rows.
spec fn rests_on(drawn: [Row], printed: [Row], y: Int, height: Int) -> Bool {
  0 <= y < printed.size
    and y < height <= drawn.size
    and row_joins_pieces(printed[..y], drawn[y], printed[y], drawn[y + 1..height], is_ended: false)
}

spec fn rests_on_rows_seen(recent: [Printout], drawn: [Row], printed: [Row]) -> Bool {
  every y in 0..printed.size {
    rests_on(drawn, printed, y, min(reach(recent, printed.size, y), drawn.size))
  }
}

proof fn a_new_row_changes_nothing(recent: [Printout], drawn: [Row], printed: [Row], row: Row) {
  require rests_on_rows_seen(recent, drawn, printed)
  claim every y in 0..printed.size {
    rests_on(drawn + [row], printed, y, min(reach(recent, printed.size, y), drawn.size + 1))
  }
}

// The first of the recent rows can be forgotten once all that it saw has printed.
proof fn one_more_printout(
  recent: [Printout],
  kept: [Printout],
  drawn: [Row],
  printed: [Row],
  next: Printout,
  width: Int,
) {
  require recalls(recent, drawn, printed, width), rests_on_rows_seen(recent, drawn, printed)
  require printed.size + 1 + next.rows_seen == drawn.size, next.drawn == drawn[printed.size]
  require next.regions.width() == width, remembers(next.regions, printed)
  require row_joins_pieces(
    printed,
    next.drawn,
    next.printed,
    drawn[printed.size + 1..],
    is_ended: false,
  )

  spec all = recent + [next]
  spec paper = printed + [next.printed]

  require identical(kept, if all[0].rows_seen < all.size { all[1..] } else { all })

  claim recalls(kept, drawn, paper, width)
  claim rests_on_rows_seen(kept, drawn, paper)
}

// Only the rows that saw it have to be checked, since the others never rested on it.
proof fn the_newest_row_can_go(recent: [Printout], drawn: [Row], printed: [Row], width: Int) {
  require printed.size < drawn.size, is_rectangle(drawn, width), is_rectangle(printed, width)
  require rests_on_rows_seen(recent, drawn, printed)
  require every y in 0..printed.size {
    if reach(recent, printed.size, y) >= drawn.size { rests_on(drawn, printed, y, drawn.size - 1) }
  }

  spec left = drawn[..drawn.size - 1]
  claim rests_on_rows_seen(recent, left, printed)
  claim paper_joins_pieces(left, printed, width, is_ended: false)

  resting_rows_add_up(left, printed, printed.size, width)
}

proof fn resting_rows_add_up(drawn: [Row], printed: [Row], count: Int, width: Int) {
  require 0 <= count <= printed.size, is_rectangle(drawn, width), is_rectangle(printed, width)
  require every y in 0..printed.size { rests_on(drawn, printed, y, drawn.size) }
  claim paper_joins_pieces(drawn, printed[..count], width, is_ended: false)
  decreases count

  if count > 0 {
    y = count - 1
    resting_rows_add_up(drawn, printed, y, width)
    joining.joined_pieces_add_up(drawn, printed[..y], printed[y], is_ended: false)
  }
}

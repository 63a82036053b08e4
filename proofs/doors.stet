// Why the outlook knows which walls are doors.
part of doors

// The regions know of just the gaps in the rows above, and this row's open sides.
spec fn knows(regions: Regions, above: [Row], row: Row) -> Bool {
  regions.row == above.size
    and regions.width() == row.width()
    and is_rectangle(above, row.width())
    and every passage: Passage {
      regions.passages.has(passage)
        == (has_gap(above, passage) or is_side_gap(row.sides, above.size, passage))
    }
}

spec fn only_opens_plain_walls(before: Row, after: Row) -> Bool {
  only_opens_plain(before.sides, after.sides) and only_opens_plain(before.floors, after.floors)
}

spec fn only_opens_plain(before: [Wall], after: [Wall]) -> Bool {
  after.size == before.size and every column, wall in after {
    wall == before[column] or (wall == :open and before[column] == :plain)
  }
}

// The outlook shows what's connected under this row, if the rows below are as in `view`.
spec fn is_in_step(
  outlook: Outlook,
  regions: Regions,
  above: [Row],
  row: Row,
  exits: [Size],
  view: [Row],
) -> Bool {
  knows(regions, above, row)
    and regions.has_exits(row.floors, exits)
    and view.size >= 1
    and outlook.width == row.width()
    and outlook.shows(stacked(above, row, view), above.size + 1)
}

// The passages are the gaps in `view`, and a link to each of the first `count` floors that's open.
spec fn has_links(
  passages: [Passage],
  view: [Row],
  floors: [Wall],
  exits: [Size],
  count: Int,
) -> Bool {
  every passage: Passage {
    column = passage.to.column
    passages.has(passage)
      == (has_gap(view, passage)
        or (column < count
          and floors.get(column) == :open
          and exits.get(column) is some(exit)
          and passage == link(0, exit, column)))
  }
}

proof fn exits_stand_for_cells(
  regions: Regions,
  above: [Row],
  row: Row,
  exits: [Size],
  view: [Row],
) {
  require knows(regions, above, row), regions.has_exits(row.floors, exits), view.size >= 1

  spec y = above.size
  spec all = stacked(above, row, view)
  claim every column, exit in exits {
    connects(all, Cell { row: y, column }, Cell { row: y + 1, column: exit })
  } by {
    prove all.has(down(y, exit))
  }

  claim every column in 0..row.sides.size {
    if regions.root(column) == regions.root(column + 1) {
      connects(all, Cell { row: y, column }, Cell { row: y, column: column + 1 })
    }
  }

  pieces.more_passages_connect_more(regions.passages, all)
}

// The exit of the region that `leader` stands for.
spec fn exit_of(regions: Regions, exits: [Size], leader: Cell) -> Int {
  exits.first_where(column => region(regions.passages, Cell { row: regions.row, column }) == leader)
    else 0
}

// The cell of the outlook's rows that this cell of the whole maze is at, or leads down to.
spec fn anchor(regions: Regions, exits: [Size], cell: Cell) -> Cell {
  if cell.row > regions.row { return lowered(cell, -(regions.row + 1)) }
  Cell { row: 0, column: exit_of(regions, exits, region(regions.passages, cell)) }
}

spec fn has_one_exit_each(regions: Regions, exits: [Size]) -> Bool {
  every a in 0..exits.size {
    every b in 0..exits.size {
      if regions.root(a) == regions.root(b) { exits[a] == exits[b] }
    }
  }
}

proof fn links_stand_for_the_rows_above(
  outlook: Outlook,
  regions: Regions,
  above: [Row],
  row: Row,
  exits: [Size],
  view: [Row],
) {
  require knows(regions, above, row), regions.has_exits(row.floors, exits), view.size >= 1
  require has_one_exit_each(regions, exits), outlook.width == row.width(), outlook.row == 0
  require has_links(outlook.passages, view, row.floors, exits, row.width())
  claim outlook.shows(stacked(above, row, view), above.size + 1)

  y = above.size
  all = stacked(above, row, view)
  found = outlook.passages
  links_are_routes(found, regions, above, row, exits, view)
  routes_are_links(found, regions, above, row, exits, view)
}

proof fn links_are_routes(
  found: [Passage],
  regions: Regions,
  above: [Row],
  row: Row,
  exits: [Size],
  view: [Row],
) {
  require knows(regions, above, row), regions.has_exits(row.floors, exits), view.size >= 1
  require has_links(found, view, row.floors, exits, row.width())

  spec y = above.size
  spec all = stacked(above, row, view)
  claim every a in 0..row.width() {
    every b in 0..row.width() {
      if connects(found, Cell { row: 0, column: a }, Cell { row: 0, column: b }) {
        connects(all, Cell { row: y + 1, column: a }, Cell { row: y + 1, column: b })
      }
    }
  }

  exits_stand_for_cells(regions, above, row, exits, view)
  pieces.more_passages_connect_more([], all)
  prove every passage in found {
    connects(
      all,
      lowered(squashed(passage.from, view.size), y + 1),
      lowered(squashed(passage.to, view.size), y + 1),
    )
  } by {
    if has_passage(view, passage) {
      prove all.has(moved(passage, y + 1))
    } else if not has_gap(view, passage) {
      prove all.has(down(y, passage.to.column))
    }
  }

  pieces.labels_spread(found, cell => region(all, lowered(squashed(cell, view.size), y + 1)))
}

proof fn routes_are_links(
  found: [Passage],
  regions: Regions,
  above: [Row],
  row: Row,
  exits: [Size],
  view: [Row],
) {
  require knows(regions, above, row),
    regions.has_exits(row.floors, exits),
    has_one_exit_each(regions, exits)
  require has_links(found, view, row.floors, exits, row.width())

  spec y = above.size
  spec all = stacked(above, row, view)
  claim every a in 0..row.width() {
    every b in 0..row.width() {
      if connects(all, Cell { row: y + 1, column: a }, Cell { row: y + 1, column: b }) {
        connects(found, Cell { row: 0, column: a }, Cell { row: 0, column: b })
      }
    }
  }

  pieces.more_passages_connect_more([], found)
  pieces.more_passages_connect_more([], regions.passages)

  prove every passage in all {
    connects(found, anchor(regions, exits, passage.from), anchor(regions, exits, passage.to))
  } by {
    if is_floor_gap(row.floors, y, passage) {
      prove found.has(link(0, exits[passage.to.column], passage.to.column))
    } else if passage.from.row <= y {
      prove regions.passages.has(passage)
    }
  }

  pieces.labels_spread(all, cell => region(found, anchor(regions, exits, cell)))
}

// A passage between the regions of two columns joins just those.
proof fn one_more_link(
  before: Outlook,
  after: Outlook,
  passages: [Passage],
  more: [Passage],
  door: Passage,
  row: Int,
  a: Int,
  b: Int,
) {
  require after.width == before.width and 0 <= a < before.width and 0 <= b < before.width
  require before.shows(passages, row), after.is_joined_from(before, a, b)
  require every passage: Passage {
    more.has(passage) == (passages.has(passage) or passage == door)
  }

  require connects(passages, door.from, Cell { row, column: a }),
    connects(passages, door.to, Cell { row, column: b })
  claim after.shows(more, row)

  pieces.more_passages_connect_more(passages + [door], more)
  pieces.more_passages_connect_more(more, passages + [door])
}

spec fn opens_only_doors(above: [Row], before: Row, after: Row, view: [Row]) -> Bool {
  every rest: Drawing {
    if is_within(rest.rows, view, before.width()) {
      doors_join_pieces(above, before, after, rest.rows)
    }
  }
}

proof fn a_door_joins_pieces(
  regions: Regions,
  above: [Row],
  before: Row,
  after: Row,
  exits: [Size],
  view: [Row],
  spot: Spot,
) {
  require knows(regions, above, before), regions.has_exits(before.floors, exits), view.size >= 1
  require fits(spot, before.width()),
    after.width() == before.width(),
    after.gaps() == before.gaps() + 1

  spec y = above.size
  spec door = passage_at(y, spot.place, spot.column)

  require every passage: Passage {
    (is_side_gap(after.sides, y, passage) or is_floor_gap(after.floors, y, passage))
      == (is_side_gap(before.sides, y, passage)
        or is_floor_gap(before.floors, y, passage)
        or passage == door)
  }

  require not connects(stacked(above, before, view), door.from, door.to)

  claim every rest: Drawing {
    if is_within(rest.rows, view, before.width()) {
      doors_join_pieces(above, before, after, rest.rows)
    }
  } by {
    (all, more) = (stacked(above, before, rest.rows), stacked(above, after, rest.rows))
    a = Cell { row: y + 1, column: exits[spot.column] }
    b = Cell {
      row: y + 1,
      column: if spot.place == :side { exits[spot.column + 1] } else { spot.column },
    }

    ahead.the_view_connects_as_much(above, before, rest.rows, view, door.from, door.to)
    exits_stand_for_cells(regions, above, before, exits, rest.rows)
    prove connects(all, door.from, a) and connects(all, door.to, b)
    pieces.more_passages_connect_more(all, more)
    prove more.has(door)
    pieces.labels_spread(all, cell => region(more, cell))
    prove connects(more, a, b)
    pieces.joining_two_pieces(all, more, before.width(), y + 1, y + 1 + rest.rows.size, a, b)
  }
}

// Each door adds a gap, and none is a favorite.
proof fn doors_add_up(drawn: Row, mended: Row, after: Row) {
  require only_opens_or_closes(drawn.sides, drawn.floors, mended),
    only_opens_plain_walls(mended, after)
  claim opened_in_row(drawn, after) <= opened_in_row(drawn, mended) + after.gaps() - mended.gaps()
  claim favorites_opened(drawn.sides, drawn.floors, after)
    == favorites_opened(drawn.sides, drawn.floors, mended)

  doors_add_up_in_a_line(drawn.sides, mended.sides, after.sides)
  doors_add_up_in_a_line(drawn.floors, mended.floors, after.floors)
}

proof fn doors_add_up_in_a_line(drawn: [Wall], mended: [Wall], after: [Wall]) {
  require mended.size == drawn.size, only_opens_plain(mended, after)
  claim opened(drawn, after) <= opened(drawn, mended) + gaps(after) - gaps(mended)
  claim if every column, wall in drawn {
    if wall == :favorite { mended[column] != :plain }
  } {
    fewest.favorites_opened_in(drawn, after) == fewest.favorites_opened_in(drawn, mended)
  }
}

// The cells on either side of this wall are connected, if the rows below are as in `view`.
spec fn is_bypassed(above: [Row], row: Row, view: [Row], spot: Spot) -> Bool {
  passage = passage_at(above.size, spot.place, spot.column)
  connects(stacked(above, row, view), passage.from, passage.to)
}

spec fn only_favorites_divide(above: [Row], row: Row, view: [Row]) -> Bool {
  every spot: Spot {
    if walls.wall_at(row.sides, row.floors, spot) == :plain { is_bypassed(above, row, view, spot) }
  }
}

// Once the doors are open, the plain walls that still stand cut no piece off.
proof fn the_rest_needs_no_more(
  above: [Row],
  drawn: Row,
  row: Row,
  below: [Row],
  width: regions.Width,
  is_ended: Bool,
) {
  spec view = best_case(below, width, is_ended)

  require only_opens_or_closes(drawn.sides, drawn.floors, row), row.width() == width
  require view.is_empty() or only_favorites_divide(above, row, view)

  claim ends_in_row(stacked(above, cleared(drawn), view), above.size, width).size
      - Int(view.is_empty())
      + favorites_needed(above + [row], below, width, is_ended)
    <= favorites_needed(above, [drawn] + below, width, is_ended)

  prove best_case([drawn] + below, width, is_ended) == [cleared(drawn)] + view
  if not view.is_empty() {
    (all, more) = (stacked(above, cleared(drawn), view), stacked(above, row, view))
    pieces.more_passages_connect_more([], more)
    prove every passage in all { connects(more, passage.from, passage.to) } by {
      if not more.has(passage) {
        spot = Spot {
          place: if passage.to.row == above.size { :side } else { :floor },
          column: passage.from.column,
        }

        prove walls.wall_at(row.sides, row.floors, spot) == :plain
          and passage == passage_at(above.size, spot.place, spot.column)
      }
    }

    pieces.joining_makes_no_pieces(
      all,
      more,
      width,
      above.size + 1,
      above.size + 1 + view.size,
      Cell { row: 0, column: 0 },
    )
  }
}

proof fn only_needed_favorites_go(
  before: Regions,
  above: [Row],
  drawn: Row,
  row: Row,
  below: [Row],
  is_ended: Bool,
) {
  spec width = before.width()
  spec view = best_case(below, width, is_ended)
  spec lost = favorites_opened(drawn.sides, drawn.floors, row)
  spec count = lost + Int(view.is_empty())

  require remembers(before, above),
    mending.ends_pieces(before, cleared(drawn), view.is_empty(), count)
  require only_opens_or_closes(drawn.sides, drawn.floors, row), row.width() == width
  require view.is_empty() or only_favorites_divide(above, row, view)

  claim lost + favorites_needed(above + [row], below, width, is_ended)
    <= favorites_needed(above, [drawn] + below, width, is_ended)

  joining.pieces_end_in_the_row(before, above, cleared(drawn), view, count)
  the_rest_needs_no_more(above, drawn, row, below, width, is_ended)
}

proof fn an_unaltered_row_opens_nothing(above: [Row], row: Row, below: [Row]) {
  claim every rest: Drawing {
    opened_in_row(row, row) + pieces_under(above, row, rest.rows)
      <= pieces_in(above, [row] + rest.rows, row.width())
  }
}

spec fn is_hardened(hard: Row, row: Row) -> Bool {
  is_hardened_line(hard.sides, row.sides) and is_hardened_line(hard.floors, row.floors)
}

spec fn is_hardened_line(hard: [Wall], line: [Wall]) -> Bool {
  hard.size == line.size and every column, wall in line {
    if wall == :open { hard[column] == :open }
  }
}

proof fn hardening_keeps_the_gaps(below: [Row], hard: [Row], width: regions.Width) {
  require hard.size == below.size and every y, row in below { is_hardened(hard[y], row) }
  claim every rest: Drawing {
    if may_follow(rest.rows, below, width, is_ended: false) {
      is_within(rest.rows, best_case(hard, width, is_ended: false), width)
    }
  }
}

// Why no other way of mending a row could open fewer walls. Each wall that the mender opens frees
// a sealed region, each sealed region holds a separate piece, and any perfect maze has to join
// those.
part of mending

// A row partway through its mending.
spec data Draft { regions: Regions, row: Row }

// The passage leads neither into a sealed region nor out of one.
spec fn breaks_no_seal(regions: Regions, passage: Passage, is_last: Bool) -> Bool {
  column = passage.from.column
  connects(regions.passages, passage.from, passage.to)
    or (passage.from.row > regions.row and passage.to.row > regions.row)
    or (0 <= column < regions.width() - 1
      and passage == across(regions.row, column)
      and is_settled(regions, Spot { place: :side, column }, is_last))
    or (0 <= column < regions.width()
      and passage == down(regions.row, column)
      and regions.goes_down(column))
}

proof fn a_sealed_region_ends_a_piece(
  regions: Regions,
  passages: [Passage],
  column: Int,
  is_last: Bool,
) {
  require every passage in passages { breaks_no_seal(regions, passage, is_last) }
  require 0 <= column < regions.width() and regions.is_sealed_root(column)
  claim ends_piece(passages, Cell { row: regions.row, column })

  later_cells_are_alone(regions.passages, regions.row)
  pieces.no_way_across(passages, regions.passages, Cell { row: regions.row, column })
}

proof fn sealed_regions_end_pieces(regions: Regions, passages: [Passage], is_last: Bool) {
  require every passage in passages { breaks_no_seal(regions, passage, is_last) }
  claim regions.sealed_count() <= ends_in_row(passages, regions.row, regions.width()).size

  prove every column in 0..regions.width() {
    if regions.is_sealed_root(column) { ends_piece(passages, Cell { row: regions.row, column }) }
  } by {
    a_sealed_region_ends_a_piece(regions, passages, column, is_last)
  }
}

// Every favorite is still standing, and no other wall is worth opening.
spec fn needs_only_favorites(draft: Draft, drawn: Row, is_last: Bool) -> Bool {
  draft.row.width() == drawn.width()
    and draft.regions.width() == drawn.width()
    and (every column, wall in drawn.sides {
      if wall == :favorite {
        draft.row.sides[column] == wall
      } else {
        is_settled(draft.regions, Spot { place: :side, column }, is_last)
      }
    })
    and every column, wall in drawn.floors {
      if wall == :favorite {
        draft.row.floors[column] == wall
      } else {
        is_settled(draft.regions, Spot { place: :floor, column }, is_last)
      }
    }
}

// Any maze has to open a favorite for each region that's still sealed, or in the last row, for all
// but one of them.
proof fn a_rival_opens_favorites(
  rival: [Row],
  above: Regions,
  drawn: Row,
  spared: Draft,
  is_last: Bool,
) {
  require can_follow(rival, above, is_last), has_added_sides(spared.regions, above, spared.row)
  require needs_only_favorites(spared, drawn, is_last)
  claim spared.regions.sealed_count() - Int(is_last)
    <= favorites_opened(drawn.sides, drawn.floors, rival[above.row])

  y = above.row
  width = drawn.width()
  lost = openings(just_favorites(drawn.sides), rival[y].sides, y, :side, width - 1)
    + openings(just_favorites(drawn.floors), rival[y].floors, y, :floor, width)
  fewest.favorites_are_what_is_left(drawn.sides, rival[y].sides)
  fewest.favorites_are_what_is_left(drawn.floors, rival[y].floors)
  prove lost.size == favorites_opened(drawn.sides, drawn.floors, rival[y])

  others = fewest.passages_of(rival).filter(passage => not lost.has(passage))
  prove every passage in others { breaks_no_seal(spared.regions, passage, is_last) } by {
    routes.linked_cells_connect(spared.regions.passages, passage.from, passage.to)
  }

  sealed_regions_end_pieces(spared.regions, others, is_last)
  ends = ends_in_row(others, y, width)
  cells = if is_last { ends } else { ends + [Cell { row: y + 1, column: 0 }] }
  maze.a_perfect_maze_joins_pieces(rival, others, lost, cells)
}

// The last row's regions never go down, so one is left when they've all been joined.
proof fn one_region_stays_sealed(regions: Regions, row: Row, is_last: Bool) {
  require is_draft(regions, row, is_last)
  claim regions.sealed_count() >= Int(is_last)

  prove if is_last { regions.is_sealed_root(0) }
}

proof fn no_rival_spares_more(
  above: Regions,
  drawn: Row,
  spared: Draft,
  done: Draft,
  is_last: Bool,
) {
  require has_added_sides(spared.regions, above, spared.row),
    needs_only_favorites(spared, drawn, is_last)
  require is_draft(done.regions, done.row, is_last)
  require only_opens(done.regions, done.row, spared.regions, spared.row, is_last)
  require unseals_a_region_with_each_gap(done.regions, done.row, spared.regions, spared.row)
  claim every rival: Drawing {
    if can_follow(rival.rows, above, is_last) {
      favorites_opened(drawn.sides, drawn.floors, done.row)
        <= favorites_opened(drawn.sides, drawn.floors, rival.rows[above.row])
    }
  } by {
    a_rival_opens_favorites(rival.rows, above, drawn, spared, is_last)
  }

  // The mender opened no more favorites than the row gained gaps, which is one for each region.
  claim favorites_opened(drawn.sides, drawn.floors, done.row) + Int(is_last)
    <= spared.regions.sealed_count()

  fewest.favorites_are_what_is_left(drawn.sides, done.row.sides)

  // The same goes for the floors, though the prover could find that without help.
  fewest.favorites_are_what_is_left(drawn.floors, done.row.floors)
  fewest.each_opening_adds_a_gap(just_favorites(drawn.sides), spared.row.sides, done.row.sides)
  fewest.each_opening_adds_a_gap(just_favorites(drawn.floors), spared.row.floors, done.row.floors)
  one_region_stays_sealed(done.regions, done.row, is_last)
}

proof fn each_favorite_is_for_a_piece(above: Regions, drawn: Row, spared: Draft, is_last: Bool) {
  require has_added_sides(spared.regions, above, spared.row),
    needs_only_favorites(spared, drawn, is_last)
  claim every drawing: Drawing {
    if is_next_in_drawing(drawing.rows, above, cleared(drawn), is_last) {
      spared.regions.sealed_count()
        <= ends_in_row(passages_of(drawing.rows), above.row, drawn.width()).size
    }
  } by {
    prove every passage in passages_of(drawing.rows) {
      breaks_no_seal(spared.regions, passage, is_last)
    }

    sealed_regions_end_pieces(spared.regions, passages_of(drawing.rows), is_last)
  }

  pieces.more_passages_connect_more(above.passages, spared.regions.passages)
}

// `closed` is the row just after its loops were closed.
proof fn each_opening_is_for_a_piece(
  above: Regions,
  drawn: Row,
  closed: Draft,
  done: Draft,
  is_last: Bool,
) {
  require has_added_sides(closed.regions, above, closed.row),
    only_closes_loops(closed.regions, closed.row, drawn)
  require is_draft(closed.regions, closed.row, is_last), is_draft(done.regions, done.row, is_last)
  require walls.only_opens_walls(closed.row.sides, done.row.sides),
    walls.only_opens_walls(closed.row.floors, done.row.floors)
  require unseals_a_region_with_each_gap(done.regions, done.row, closed.regions, closed.row)
  claim every drawing: Drawing {
    if is_next_in_drawing(drawing.rows, above, drawn, is_last) {
      opened_in_row(drawn, done.row) + Int(is_last)
        <= ends_in_row(passages_of(drawing.rows), above.row, drawn.width()).size
    }
  } by {
    prove every passage in passages_of(drawing.rows) {
      breaks_no_seal(closed.regions, passage, is_last)
    }

    sealed_regions_end_pieces(closed.regions, passages_of(drawing.rows), is_last)
  }

  pieces.more_passages_connect_more(above.passages, closed.regions.passages)
  fewest.each_opening_adds_a_gap(drawn.sides, closed.row.sides, done.row.sides)
  fewest.each_opening_adds_a_gap(drawn.floors, closed.row.floors, done.row.floors)
  one_region_stays_sealed(done.regions, done.row, is_last)
}

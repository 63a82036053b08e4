// Mends a maze one row at a time, so that it can be printed while it's still being drawn.
//
// Start with `Mender.new`, give each row to `push`, and give the last one to `finish`. A
// `HoldingMender` does the same, but keeps a few rows back to spare more favorites, and those can
// be taken back.
must only panic explicitly

part holding, taking_back, proofs/mender, proofs/taking_back

import ./doors
import ./fewest { alters_fewest, favorites_lost, is_mending_of, loses_fewest, spares_favorites }
import ./maze { Cell, Drawing, Passage, has_gap, is_perfect, is_rectangle }
import ./mending { remembers }
import ./paper
import ./proofs/ahead { favorites_needed }
import ./proofs/joining { paper_joins_pieces, row_joins_pieces }
import ./proofs/pieces
import ./proofs/routes { connects }
import ./reading { shows_mended_row }
import ./regions { Regions, Width, too_many_rows }
import ./walls { Change, Row, Wall, lists_changes, only_opens_or_closes }

// Why a call was refused. A refused call changes nothing.
pub type Problem =
  // A maze has to be from 1 to 2^32 cells wide.
  | bad_width
  // A row needs a floor for each cell of the top edge, and one side fewer.
  | row_does_not_fit
  // The last row has already been printed, after a `finish` or a `stop`.
  | already_finished
  // A hold has to be from 0 to 100 rows.
  | bad_hold
  // A maze can only be stopped, or have a row taken back, while it holds one.
  | nothing_held
  // A wall that has been printed was opened for this row, and might be needless without it.
  | opened_for_row

// A row that's ready to print. Nothing that's drawn later can change it.
pub data MendedRow {
  // Rows count from 0, at the top.
  number: Size,
  walls: Row,
  // Every wall that was altered: first the sides and then the floors, each from left to right.
  changes: List<Change>,
  // Lines of ASCII for the printer, with the changes marked. Row 0's begin with the top edge.
  // There's no zero byte after them.
  text: Text,
}

// One maze that's being drawn. It takes the same memory however many rows have been printed.
pub type Mender {
  pub readonly top: List<Wall>,
  regions: Regions,
  pub readonly is_finished: Bool = false,
  // The rows that have been accepted, and those that were returned. Only the proofs have these.
  pub readonly drawn: ProofOnly<List<Row>> = proof_only([]),
  pub readonly printed: ProofOnly<List<Row>> = proof_only([]),
}
  // The finished maze has exactly one route between any two cells.
  claim if @is_finished { is_perfect(@printed) }
  // No such maze could be made of the drawing by altering fewer walls.
  claim if @is_finished { alters_fewest(@drawn, @printed, @top.size) }
  claim is_mending_of(@printed, @drawn)
  claim @regions.width() == @top.size and every row in @printed { row.width() == @top.size }
  claim if not @is_finished { remembers(@regions, @printed) }
  claim if not @is_finished {
    keeps_drawn_routes(@regions, @drawn)
      and paper_joins_pieces(@drawn, @printed, @top.size, is_ended: false)
  }

// Starts a maze with this top edge, which has a wall for each column. Leave a gap for the way in.
export fn Mender.new(top: [Wall]) -> Mender fails Problem {
  claim never panics
  claim terminates
  claim succeeds == (1 <= top.size <= 1 << 32)
  claim if succeeds {
    result.top == top
      and result.drawn.is_empty()
      and result.printed.is_empty()
      and not result.is_finished
  }

  width = Width.of(top.size) else fail :bad_width
  Mender { top: copy top, regions: Regions.new(width) }
}

// Mends a row that has more rows to come below it. `sides` are the walls between its cells and
// `floors` are the walls under them, both from left to right.
export fn Mender.push(edit self, sides: [Wall], floors: [Wall]) -> MendedRow fails Problem {
  claim never panics except [too_many_rows]
  claim terminates
  claim succeeds == is_acceptable(old @top, old @is_finished, sides, floors)
  claim if fails { identical(self, old self) }
  claim if succeeds { @has_mended(Row { sides, floors }, result, old self) }
  claim if succeeds { not @is_finished }

  @add_row(sides, floors, is_last: false)
}

// Mends the last row, so that it ties the whole maze together. Its floors are the bottom edge,
// which is printed as drawn. Leave a gap for the way out.
export fn Mender.finish(edit self, sides: [Wall], floors: [Wall]) -> MendedRow fails Problem {
  claim never panics except [too_many_rows]
  claim terminates
  claim succeeds == is_acceptable(old @top, old @is_finished, sides, floors)
  claim if fails { identical(self, old self) }
  claim if succeeds { @has_mended(Row { sides, floors }, result, old self) }
  claim if succeeds { @is_finished and result.walls.floors == floors }

  @add_row(sides, floors, is_last: true)
}

fn Mender.add_row(edit self, sides: [Wall], floors: [Wall], is_last: Bool) -> MendedRow
    fails Problem {
  claim succeeds == is_acceptable(old @top, old @is_finished, sides, floors)
  claim if fails { identical(self, old self) }
  claim if succeeds { @has_mended(Row { sides, floors }, result, old self) }
  claim if succeeds { @is_finished == is_last }
  claim if succeeds and is_last { result.walls.floors == floors }

  drawn = checked_row(@top, @is_finished, sides, floors)
  number = @regions.row
  spec above = @regions
  printed = mending.mend(edit @regions, drawn, seed: number, is_last: is_last)
  prove every drawing: Drawing {
    if (old self).is_printing(drawing.rows, sides, floors, is_last) { printed == drawn }
  } by {
    prove mending.is_next_in_maze(drawing.rows, above, drawn, is_last)
  }

  proof rivals_can_follow(@printed, above, is_last)
  proof joining.a_mended_row_joins_pieces(above, @regions, @printed, drawn, printed, is_last)
  if is_last {
    proof last_row_makes_a_tree(@printed, printed, above, @regions)
    proof joining.the_last_row_alters_fewest(@drawn + [drawn], @printed, printed)
    @is_finished = true
  } else {
    spec mended = @regions
    @regions.descend(printed.floors)
    proof drawn_routes_go_on(@drawn, drawn, printed, above, mended, @regions)
    proof joining.joined_pieces_add_up(@drawn + [drawn], @printed, printed, is_ended: false)
  }

  @drawn = proof_only(@drawn + [drawn])
  @printed = proof_only(@printed + [printed])
  MendedRow.of(@top, number, drawn, printed)
}

// Returns a copy of the row that either mender was given, or fails with why it's refused.
fn checked_row(top: [Wall], is_finished: Bool, sides: [Wall], floors: [Wall]) -> Row fails Problem {
  if is_finished { fail :already_finished }
  if floors.size != top.size or sides.size + 1 != floors.size { fail :row_does_not_fit }

  Row { sides: copy sides, floors: copy floors }
}

fn MendedRow.of(top: [Wall], number: Size, drawn: Row, take printed: Row) -> MendedRow {
  require drawn.width() == printed.width()
  claim result.number == number and result.walls == old printed
  claim if only_opens_or_closes(drawn.sides, drawn.floors, result.walls) {
    result.reports(top, drawn)
  }

  var text = if number == 0 { paper.edge_text(top) } else { "" }
  text.add(paper.row_text(drawn, printed))
  MendedRow { number, changes: walls.changes(drawn, printed), walls: printed, text }
}

// What either mender asks of a row.
pub spec fn is_acceptable(top: [Wall], is_finished: Bool, sides: [Wall], floors: [Wall]) -> Bool {
  not is_finished and floors.size == top.size and sides.size == top.size - 1
}

// What `push` and `finish` both promise of a row that they accept. Whether the maze is now finished
// says whether that row is the last.
pub spec fn Mender.has_mended(self, drawn: Row, mended: MendedRow, before: Mender) -> Bool {
  Row { sides, floors } = drawn
  @top == before.top
    and @drawn == before.drawn + [drawn]
    and @printed == before.printed + [mended.walls]
    and mended.number == before.printed.size
    and only_opens_or_closes(sides, floors, mended.walls)
    and spares_favorites(before.printed, sides, floors, @is_finished, mended.walls)
    and mended.reports(@top, drawn)
    and if before.continues_a_maze(sides, floors, @is_finished) { mended.changes.is_empty() }
}

// The row lists and shows just what was altered in the one that was drawn.
pub spec fn MendedRow.reports(self, top: [Wall], drawn: Row) -> Bool {
  lists_changes(@changes, drawn.sides, drawn.floors, @walls)
    and shows_mended_row(@text.bytes, top, @number, drawn.sides, drawn.floors, @walls)
}

// Some perfect maze begins with the rows that were printed and then this one, and ends there just
// if this is the last.
pub spec fn Mender.continues_a_maze(self, sides: [Wall], floors: [Wall], is_last: Bool) -> Bool {
  any drawing: Drawing { @is_printing(drawing.rows, sides, floors, is_last) }
}

pub spec fn Mender.is_printing(
  self,
  rows: [Row],
  sides: [Wall],
  floors: [Wall],
  is_last: Bool,
) -> Bool {
  is_perfect(rows)
    and maze.is_rectangle(rows, @top.size)
    and @printed.is_prefix_of(rows)
    and rows.get(@printed.size) is some(next)
    and next.sides == sides
    and next.floors == floors
    and is_last == (@printed.size + 1 == rows.size)
}

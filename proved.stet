// The promises about a whole drawing, proved of the same calls that a C program makes. This isn't
// part of the built library.
import ./fewest { alters_fewest, is_mending_of, loses_fewest }
import ./maze { is_perfect, is_rectangle }
import ./mender { HoldingMender, Mender }
import ./proofs/ahead
import ./regions { Width }
import ./walls { Row, Wall }

// Pushes each row but the last, finishes with that one, and returns the rows that came back.
pub fn print_drawing(top: [Wall], drawing: [Row]) -> List<Row> {
  require 1 <= top.size <= 1 << 32 and drawing.size >= 1
  proved require is_rectangle(drawing, top.size)

  // Any drawing becomes a maze of the same size, with exactly one route between any two cells.
  claim succeeds and is_perfect(result)
  claim succeeds and result.size == drawing.size and is_rectangle(result, top.size)

  // A drawing that's already such a maze comes through untouched.
  claim if is_perfect(drawing) { succeeds and result == drawing }

  // No maze could be made of the drawing by altering fewer walls.
  claim succeeds and alters_fewest(drawing, result, top.size)

  var mender = Mender.new(top), paper = List<Row>()
  for at, row in drawing {
    invariant mender.top == top and mender.printed == paper and paper.size == at
    invariant mender.drawn == drawing[..at]
    invariant mender.is_finished == (at == drawing.size)
    invariant if is_perfect(drawing) { paper == drawing[..at] }

    is_last = at == drawing.size - 1

    mended = if is_last {
      mender.finish(row.sides, row.floors)
    } else {
      mender.push(row.sides, row.floors)
    }

    prove if mended.changes.is_empty() { mended.walls == row } by {
      walls.no_changes_means_as_drawn(mended.changes, row, mended.walls)
    }

    paper.push(mended.walls)
  }

  paper
}

// The same with a hold. If `stops`, the last row is pushed too, and then the maze is stopped.
pub fn print_held_drawing(top: [Wall], drawing: [Row], hold: Int, stops: Bool) -> List<Row> {
  require 1 <= top.size <= 1 << 32 and drawing.size >= 1 and Int(stops) <= hold <= 100
  proved require is_rectangle(drawing, top.size)
  claim succeeds and is_perfect(result)
  claim succeeds and result.size == drawing.size and is_rectangle(result, top.size)
  claim if is_perfect(drawing) { succeeds and result == drawing }
  claim succeeds and alters_fewest(drawing, result, top.size)

  // If nothing prints before the maze is ended, no maze of this size loses fewer favorites.
  claim if drawing.size - Int(not stops) <= hold {
    succeeds and loses_fewest(drawing, result, 0, top.size, is_ended: true)
  }

  var mender = HoldingMender.new(top, hold), paper = List<Row>()
  pushed = drawing.size - Int(not stops)
  for at, row in drawing[..pushed] {
    invariant mender.top == top and mender.hold == hold and not mender.is_finished
    invariant mender.drawn == drawing[..at] and mender.printed == paper

    // A row comes back as soon as `hold` more have been given, and no sooner.
    invariant paper.size == max(0, at - hold)

    paper += mender.push(row.sides, row.floors).map(mended => mended.walls)
  }

  last = drawing[drawing.size - 1]
  rest = if stops { mender.stop() } else { mender.finish(last.sides, last.floors) }
  paper += rest.map(mended => mended.walls)
  prove paper == mender.printed and mender.drawn == drawing
  proof fewest.a_maze_needs_no_altering(drawing, paper, top.size)
  paper
}

// Pushes each of these rows, tries a take-back for each `none`, and finishes with `last`. Returns
// the rows that were given and not taken back, and the rows that came back.
pub fn print_with_take_backs(
  top: [Wall],
  steps: [Row?],
  last: Row,
  hold: Int,
) -> (List<Row>, List<Row>) {
  require 1 <= top.size <= 1 << 32 and 0 <= hold <= 100 and last.width() == top.size
  proved require every step in steps {
    if step is some(row) { row.width() == top.size }
  }

  // Each row that's left comes back once, in order, and no other does.
  claim succeeds and is_mending_of(result.1, result.0)

  // A row that was taken back does no harm.
  claim succeeds and is_perfect(result.1) and alters_fewest(result.0, result.1, top.size)
  claim succeeds and if is_perfect(result.0) { result.1 == result.0 }

  var mender = HoldingMender.new(top, hold), drawing = List<Row>(), paper = List<Row>()
  for step in steps {
    invariant mender.drawn == drawing and mender.printed == paper and mender.held.size <= hold

    if step is some(row) {
      drawing.push(row)
      paper += mender.push(row.sides, row.floors).map(mended => mended.walls)
    } else {
      mender.take_back() catch _ { continue }
      _ = drawing.pop()
    }
  }

  drawing.push(last)
  paper += mender.finish(last.sides, last.floors).map(mended => mended.walls)
  prove paper == mender.printed and mender.drawn == drawing
  proof fewest.a_maze_needs_no_altering(drawing, paper, top.size)
  (drawing, paper)
}

// Pushes a row, and returns any that came back. That's the top row of a best mending of the rows
// that were in hand, since ending the maze with a corridor then gives one.
pub fn push_and_carry_on(edit mender: HoldingMender, row: Row) -> List<Row> {
  require not mender.is_finished and row.width() == mender.top.size
  spec given = old mender.drawn + [row]
  spec start = (old mender.printed).size
  claim succeeds and is_perfect(mender.printed) and is_rectangle(mender.printed, row.width())
  claim succeeds
    and (old mender.printed + result).is_prefix_of(mender.printed)
    and mender.printed.size > given.size
  claim loses_fewest(given, mender.printed, start, row.width(), is_ended: false)

  width = Width(row.width())
  returned = mender.push(row.sides, row.floors).map(mended => mended.walls)
  spec pushed = mender
  _ = mender.finish(List.filled(width - 1, Wall.open), List.filled(width, Wall.favorite))

  proof ahead.a_corridor_is_the_best_case(pushed.held, width)
  proof fewest.losses_add_up(given, mender.drawn, pushed.printed, mender.printed, start)
  proof ahead.losing_what_is_needed_is_fewest(
    given,
    old mender.printed,
    mender.printed,
    width,
    is_ended: false,
  )
  returned
}

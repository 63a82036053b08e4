// The promises about a whole drawing, proved of the same calls that a C program makes. This isn't
// part of the built library.
import ./fewest { alters_fewest }
import ./maze { Drawing, is_perfect, is_rectangle }
import ./mender { Mender }
import ./walls { Row, Wall }

// Pushes each row but the last, finishes with that one, and returns the rows that came back.
pub fn print_drawing(top: [Wall], drawing: [Row]) -> List<Row> {
  require 1 <= top.size <= 1 << 32 and drawing.size >= 1
  proved require is_rectangle(drawing, top.size)

  // Any drawing becomes a maze of the same size, with exactly one route between any two cells.
  claim succeeds and is_perfect(result)
  claim succeeds and result.size == drawing.size and is_rectangle(result, top.size)

  // A drawing that's already such a maze comes through untouched.
  claim if is_perfect(drawing) { succeeds and result == drawing }

  // No maze could be made of the drawing by altering fewer walls.
  claim succeeds and alters_fewest(drawing, result, top.size)

  var mender = Mender.new(top), paper = List<Row>()
  for at, row in drawing {
    invariant mender.top == top and mender.printed == paper and paper.size == at
    invariant mender.drawn == drawing[..at]
    invariant mender.is_finished == (at == drawing.size)
    invariant if is_perfect(drawing) { paper == drawing[..at] }

    is_last = at == drawing.size - 1

    mended = if is_last {
      mender.finish(row.sides, row.floors)
    } else {
      mender.push(row.sides, row.floors)
    }

    prove if mended.changes.is_empty() { mended.walls == row } by {
      walls.no_changes_means_as_drawn(mended.changes, row, mended.walls)
    }

    paper.push(mended.walls)
  }

  paper
}

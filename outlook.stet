// Looks down through the held rows, to see which cells could be connected there without opening a
// favorite.
part proofs/outlook

import graph
import ./fewest { just_favorites }
import ./maze { Cell, Passage, has_gap, is_floor_gap, is_rectangle, is_side_gap }
import ./proofs/ahead { best_case }
import ./proofs/routes { connects, region }
import ./regions { Width, columns_through }
import ./walls { Row, Wall }

// Which cells of one row are connected, if no wall but a favorite is in the way below it.
pub type Outlook {
  pub readonly width: Width,
  columns: graph.UnionFind,
  // Which row that is, and the passages that have been found. Only the proofs have these.
  pub readonly row: ProofOnly<Size>,
  pub readonly passages: ProofOnly<List<Passage>> = proof_only([]),
}
  claim agrees(@columns, @width, @passages, @row) and starts_at(@passages, @row)

// The outlook from the first of these rows. Until the maze is ended, anything could be drawn under
// the last, so all the ways down from there are taken to meet.
pub fn Outlook.of(rows: [Row], width: Width, is_ended: Bool) -> Outlook {
  proved require is_rectangle(rows, width)
  claim result.width == width and result.row == 0
  claim every passage: Passage {
    result.passages.has(passage) == has_gap(best_case(rows, width, is_ended), passage)
  }

  var outlook = Outlook { width, columns: graph.UnionFind.new(), row: proof_only(rows.size) }
  if not is_ended { outlook.cross(List.filled(width - 1, Wall.open)) }
  for at, row in reverse rows {
    invariant outlook.width == width and outlook.row == at
    invariant every passage: Passage {
      outlook.passages.has(passage)
        == (has_gap(best_case(rows, width, is_ended), passage) and passage.from.row >= at)
    }

    outlook.climb(row.floors)
    outlook.cross(row.sides)
  }

  outlook
}

// Connects two cells, and returns false if they were already connected.
pub fn Outlook.join(edit self, a: Size, b: Size) -> Bool {
  require a < @width, b < @width
  spec before = old self
  claim @width == before.width and @row == before.row
  claim @passages == before.passages + [link(@row, a, b)]
  claim result == not before.joins(a, b)
  claim @is_joined_from(before, a, b)

  @passages = proof_only(@passages + [link(@row, a, b)])
  @columns.union(a, b)
}

fn Outlook.cross(edit self, sides: [Wall]) {
  require sides.size + 1 == @width
  claim @width == old @width and @row == old @row
  claim every passage: Passage {
    @passages.has(passage)
      == ((old @passages).has(passage) or is_side_gap(just_favorites(sides), @row, passage))
  }

  for column, side in sides {
    if side != :favorite { _ = @join(column, column + 1) }
  }
}

// Moves up to the row that has these floors.
fn Outlook.climb(edit self, floors: [Wall]) {
  require floors.size == @width
  proved require @row >= 1
  claim @width == old @width and @row == old @row - 1
  claim every passage: Passage {
    @passages.has(passage)
      == ((old @passages).has(passage) or is_floor_gap(just_favorites(floors), @row, passage))
  }

  gaps = floors.map(floor => if floor == :favorite { floor } else { Wall.open })
  @columns = columns_through(@columns.labels(@width), gaps)
  @row = proof_only(@row - 1)
  proof floors_lead_up(@passages, @row, gaps)
  @passages = proof_only(regions.with_floors(@passages, @row, gaps))
}

pub spec fn Outlook.joins(self, a: Int, b: Int) -> Bool {
  @columns.smallest_in_set(a) == @columns.smallest_in_set(b)
}

// It joins just what `before` does, and `a` to `b`.
pub spec fn Outlook.is_joined_from(self, before: Outlook, a: Int, b: Int) -> Bool {
  every x in 0..@width {
    every y in 0..@width {
      @joins(x, y)
        == (before.joins(x, y)
          or (before.joins(x, a) and before.joins(y, b))
          or (before.joins(x, b) and before.joins(y, a)))
    }
  }
}

// It joins two columns just when these passages connect their cells in this row.
pub spec fn Outlook.shows(self, passages: [Passage], row: Int) -> Bool {
  agrees(@columns, @width, passages, row)
}

// Stands for any way between two cells of a row.
pub spec fn link(row: Int, a: Int, b: Int) -> Passage {
  Passage { from: Cell { row, column: a }, to: Cell { row, column: b } }
}

// What it means to alter the fewest walls, and to open the fewest favorites. These definitions are
// only used by claims and proofs, and compare the mender with every maze that it could have
// printed.
part proofs/fewest

import ./maze {
  Cell, Drawing, Passage, a_perfect_maze_has_no_loop, a_perfect_maze_joins_pieces, across, down,
  has_no_repeat, has_passage, is_perfect, is_rectangle,
}
import ./proofs/pieces
import ./proofs/routes { region }
import ./walls { Place, Row, Wall, gaps, only_opens_or_closes, only_opens_or_closes_sides }

// The maze has a row for each of the drawing's, in which walls were only opened, or sides closed.
pub spec fn is_mending_of(maze: [Row], drawing: [Row]) -> Bool {
  maze.size == drawing.size
    and every y, drawn in drawing { only_opens_or_closes(drawn.sides, drawn.floors, maze[y]) }
}

// No perfect maze of this size is closer to the drawing, even one by someone who saw all of it
// first.
pub spec fn alters_fewest(drawing: [Row], printed: [Row], width: Int) -> Bool {
  every rival: Drawing {
    if is_perfect(rival.rows)
        and is_rectangle(rival.rows, width)
        and rival.rows.size == drawing.size {
      walls_altered(drawing, printed) <= walls_altered(drawing, rival.rows)
    }
  }
}

pub spec fn walls_altered(drawing: [Row], maze: [Row]) -> Int {
  range_list(0, min(drawing.size, maze.size)).sum(
    y => differences(drawing[y].sides, maze[y].sides)
      + differences(drawing[y].floors, maze[y].floors)
  )
}

pub spec fn differences(drawn: [Wall], printed: [Wall]) -> Int {
  range_list(0, printed.size).count(column => drawn.get(column) != printed[column])
}

// No perfect maze that begins with the rows above opens fewer of this row's favorites, whatever it
// does to this row's other walls and to the rows below.
pub spec fn spares_favorites(
  above: [Row],
  sides: [Wall],
  floors: [Wall],
  is_last: Bool,
  printed: Row,
) -> Bool {
  every rival: Drawing {
    if carries_on(rival.rows, above, floors.size, is_last) {
      favorites_opened(sides, floors, printed)
        <= favorites_opened(sides, floors, rival.rows[above.size])
    }
  }
}

// No perfect maze that has the same first `start` rows opens fewer of the favorites that are drawn
// below those. It has to end with the drawing if that's ended, and otherwise to go on below it.
pub spec fn loses_fewest(
  drawing: [Row],
  maze: [Row],
  start: Int,
  width: Int,
  is_ended: Bool,
) -> Bool {
  0 <= start <= maze.size and every rival: Drawing {
    if completes(rival.rows, maze[..start], width, drawing.size, is_ended) {
      favorites_lost(drawing, maze, start) <= favorites_lost(drawing, rival.rows, start)
    }
  }
}

// A perfect maze that begins with the rows above. It has `height` rows if it's ended, or else more.
pub spec fn completes(rows: [Row], above: [Row], width: Int, height: Int, is_ended: Bool) -> Bool {
  is_perfect(rows)
    and is_rectangle(rows, width)
    and above.is_prefix_of(rows)
    and if is_ended { rows.size == height } else { rows.size > height }
}

// How many of the drawing's favorites are opened, from row `start` down.
pub spec fn favorites_lost(drawing: [Row], maze: [Row], start: Int) -> Int {
  range_list(max(start, 0), min(drawing.size, maze.size))
    .sum(y => favorites_opened(drawing[y].sides, drawing[y].floors, maze[y]))
}

// A perfect maze that has another row after those above, and ends there just if that's the last.
pub spec fn carries_on(rows: [Row], above: [Row], width: Int, is_last: Bool) -> Bool {
  is_perfect(rows)
    and is_rectangle(rows, width)
    and above.is_prefix_of(rows)
    and above.size < rows.size
    and is_last == (above.size + 1 == rows.size)
}

pub spec fn favorites_opened(sides: [Wall], floors: [Wall], printed: Row) -> Int {
  favorites_opened_in(sides, printed.sides) + favorites_opened_in(floors, printed.floors)
}

pub spec fn favorites_opened_in(drawn: [Wall], printed: [Wall]) -> Int {
  range_list(0, printed.size)
    .count(column => drawn.get(column) == :favorite and printed[column] == :open)
}

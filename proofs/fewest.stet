// Counts the walls that are opened, and lists them as passages.
part of fewest

// A place where `before` has no wall at all counts as having had a solid one.
pub spec fn is_opened(before: [Wall], after: [Wall], column: Int) -> Bool {
  after.get(column) == :open and before.get(column) != :open
}

pub spec fn opened(before: [Wall], after: [Wall]) -> Int {
  range_list(0, after.size).count(column => is_opened(before, after, column))
}

// The passage that the wall at this place would make if it were open.
pub spec fn passage_at(row: Int, place: Place, column: Int) -> Passage {
  if place == :side { across(row, column) } else { down(row, column) }
}

// The passages that were opened in the first `count` columns.
pub spec fn openings(
  before: [Wall],
  after: [Wall],
  row: Int,
  place: Place,
  count: Int,
) -> [Passage] {
  claim result.size == range_list(0, count).count(column => is_opened(before, after, column))
  claim every passage: Passage {
    result.has(passage)
      == (passage.from.column < count
        and is_opened(before, after, passage.from.column)
        and passage == passage_at(row, place, passage.from.column))
  }

  claim has_no_repeat(result)
  decreases count

  if count <= 0 { return [] }
  earlier = openings(before, after, row, place, count - 1)
  if is_opened(before, after, count - 1) {
    earlier + [passage_at(row, place, count - 1)]
  } else {
    earlier
  }
}

// The line with every ordinary wall out of the way.
pub spec fn just_favorites(line: [Wall]) -> [Wall] {
  line.map(wall => if wall == :favorite { Wall.favorite } else { Wall.open })
}

pub proof fn favorites_are_what_is_left(drawn: [Wall], printed: [Wall]) {
  require printed.size == drawn.size
  claim favorites_opened_in(drawn, printed) == opened(just_favorites(drawn), printed)
}

// A draft whose gaps are all in `before` has had to gain one for each wall that was opened.
pub proof fn each_opening_adds_a_gap(before: [Wall], draft: [Wall], after: [Wall]) {
  require draft.size == before.size and after.size == before.size
  require every column, wall in draft {
    if wall == :open { before[column] == :open and after[column] == :open }
  }

  claim opened(before, after) <= gaps(after) - gaps(draft)
}

// The passages that the first `count` rows of `after` have, and those of `before` don't.
pub spec fn new_passages(before: [Row], after: [Row], count: Int) -> [Passage] {
  claim every passage: Passage {
    result.has(passage)
      == (passage.from.row < count
        and has_passage(after, passage)
        and not has_passage(before, passage))
  }

  claim has_no_repeat(result)
  decreases count

  if count <= 0 { return [] }
  y = count - 1
  new_passages(before, after, y)
    + openings(sides_at(before, y), sides_at(after, y), y, :side, sides_at(after, y).size)
    + openings(
      inner_floors_at(before, y),
      inner_floors_at(after, y),
      y,
      :floor,
      inner_floors_at(after, y).size,
    )
}

pub spec fn passages_of(maze: [Row]) -> [Passage] { new_passages([], maze, maze.size) }

spec fn sides_at(maze: [Row], y: Int) -> [Wall] {
  if 0 <= y < maze.size { maze[y].sides } else { [] }
}

// The bottom edge isn't between two cells, so it's left out.
spec fn inner_floors_at(maze: [Row], y: Int) -> [Wall] {
  if 0 <= y < maze.size - 1 { maze[y].floors } else { [] }
}

// Every perfect maze of one size has as many passages as any other.
proof fn no_maze_has_more_passages(maze: [Row], rival: [Row], width: Int) {
  require is_perfect(maze), is_rectangle(maze, width), is_perfect(rival), is_rectangle(rival, width)
  require rival.size == maze.size >= 1
  claim passages_of(rival).size <= passages_of(maze).size

  tree = passages_of(rival)
  a_perfect_maze_has_no_loop(rival, width, tree)
  pieces.each_passage_absorbs_a_cell(tree, width, maze.size)
  cells = pieces.absorbed(tree) + [region(tree, Cell { row: 0, column: 0 })]
  a_perfect_maze_joins_pieces(maze, [], passages_of(maze), cells)
}

pub spec fn opened_in_row(drawn: Row, printed: Row) -> Int {
  opened(drawn.sides, printed.sides) + opened(drawn.floors, printed.floors)
}

pub spec fn walls_opened(drawing: [Row], maze: [Row]) -> Int {
  range_list(0, min(drawing.size, maze.size)).sum(y => opened_in_row(drawing[y], maze[y]))
}

pub proof fn one_more_row(drawing: [Row], maze: [Row], drawn: Row, printed: Row) {
  require maze.size == drawing.size
  claim walls_opened(drawing + [drawn], maze + [printed])
    == walls_opened(drawing, maze) + opened_in_row(drawn, printed)
  claim walls_altered(drawing + [drawn], maze + [printed])
    == walls_altered(drawing, maze)
      + differences(drawn.sides, printed.sides)
      + differences(drawn.floors, printed.floors)
}

pub proof fn one_more_row_of_favorites(drawing: [Row], maze: [Row], printed: Row, start: Int) {
  require 0 <= start <= maze.size < drawing.size

  spec drawn = drawing[maze.size]
  claim favorites_lost(drawing, maze + [printed], start)
    == favorites_lost(drawing, maze, start) + favorites_opened(drawn.sides, drawn.floors, printed)
}

// Neither drawing more rows nor printing more takes back a favorite that was lost.
pub proof fn losses_add_up(drawing: [Row], longer: [Row], above: [Row], maze: [Row], start: Int) {
  require drawing.is_prefix_of(longer), above.is_prefix_of(maze)
  require 0 <= start <= above.size <= drawing.size, maze.size <= longer.size
  claim favorites_lost(drawing, maze, start)
    <= favorites_lost(drawing, above, start) + favorites_lost(longer, maze, above.size)
  decreases maze.size

  if maze.size > above.size {
    (earlier, last) = (maze[..maze.size - 1], maze[maze.size - 1])
    losses_add_up(drawing, longer, above, earlier, start)
    one_more_row_of_favorites(longer, earlier, last, above.size)
    if earlier.size < drawing.size { one_more_row_of_favorites(drawing, earlier, last, start) }
  }
}

// `view` is the maze above `start`, and below that it has no wall but the drawing's favorites. So
// the only passages that the maze adds to it are favorites.
pub proof fn new_passages_are_favorites(
  drawing: [Row],
  view: [Row],
  maze: [Row],
  width: Int,
  start: Int,
  count: Int,
) {
  require 0 <= start <= drawing.size <= view.size <= maze.size, 0 <= count <= drawing.size
  require view.size > drawing.size or maze.size == drawing.size
  require is_rectangle(drawing, width), is_rectangle(maze, width)
  require every y in 0..drawing.size {
    if y < start {
      view[y] == maze[y]
    } else {
      view[y].sides == just_favorites(drawing[y].sides)
        and view[y].floors == just_favorites(drawing[y].floors)
    }
  }

  claim new_passages(view, maze, count).size <= favorites_lost(drawing, maze[..count], start)
  decreases count

  if count > 0 {
    y = count - 1
    new_passages_are_favorites(drawing, view, maze, width, start, y)
    one_more_row_of_passages(view, maze, y)
    if y >= start {
      favorites_are_what_is_left(drawing[y].sides, maze[y].sides)
      favorites_are_what_is_left(drawing[y].floors, maze[y].floors)
      one_more_row_of_favorites(drawing, maze[..y], maze[y], start)
      prove maze[..count] == maze[..y] + [maze[y]]
    }
  }
}

proof fn one_more_row_of_passages(before: [Row], after: [Row], y: Int) {
  require y >= 0
  claim new_passages(before, after, y + 1).size
    == new_passages(before, after, y).size
      + opened(sides_at(before, y), sides_at(after, y))
      + opened(inner_floors_at(before, y), inner_floors_at(after, y))
}

// Counts the walls that were closed by way of those that were opened, and how many gaps that left.
proof fn differences_in_a_line(before: [Wall], after: [Wall]) {
  require after.size == before.size

  spec opened_or_closed = 2 * opened(before, after) + opened([], before) - opened([], after)
  claim differences(before, after) >= opened_or_closed
  claim if only_opens_or_closes_sides(before, after) {
    differences(before, after) == opened_or_closed
  }
}

// The same, for the first `count` rows.
proof fn differences_in_rows(drawing: [Row], maze: [Row], width: Int, count: Int) {
  require is_rectangle(drawing, width), is_rectangle(maze, width), maze.size == drawing.size
  require 0 <= count <= maze.size

  spec altered = walls_altered(drawing[..count], maze[..count])
  spec opened_or_closed = 2 * new_passages(drawing, maze, count).size
    + new_passages([], drawing, count).size
    - new_passages([], maze, count).size
  claim altered >= opened_or_closed
  claim if is_mending_of(maze, drawing) and maze.last()?.floors == drawing.last()?.floors {
    altered == opened_or_closed
  }

  claim new_passages(drawing, maze, count).size <= walls_opened(drawing[..count], maze[..count])

  decreases count

  if count > 0 {
    y = count - 1
    differences_in_rows(drawing, maze, width, y)
    differences_in_a_line(drawing[y].sides, maze[y].sides)
    differences_in_a_line(drawing[y].floors, maze[y].floors)
    one_more_row(drawing[..y], maze[..y], drawing[y], maze[y])
    prove drawing[..count] == drawing[..y] + [drawing[y]] and maze[..count] == maze[..y] + [maze[y]]
    one_more_row_of_passages(drawing, maze, y)
    one_more_row_of_passages([], drawing, y)
    one_more_row_of_passages([], maze, y)
  }
}

// A rival has to open as many walls to join the drawing's pieces. It ends up with no more passages,
// so it has to close as many too.
pub proof fn an_opening_per_piece_is_fewest(drawing: [Row], printed: [Row], width: Int) {
  require drawing.size >= 1, is_rectangle(drawing, width), is_perfect(printed)
  require is_mending_of(printed, drawing), printed.last()?.floors == drawing.last()?.floors
  require walls_opened(drawing, printed)
    < pieces.piece_ends(passages_of(drawing), width, drawing.size).size
  claim alters_fewest(drawing, printed, width)

  height = drawing.size
  differences_in_rows(drawing, printed, width, height)
  prove every rival: Drawing {
    if is_perfect(rival.rows) and is_rectangle(rival.rows, width) and rival.rows.size == height {
      walls_altered(drawing, printed) <= walls_altered(drawing, rival.rows)
    }
  } by {
    differences_in_rows(drawing, rival.rows, width, height)
    no_maze_has_more_passages(printed, rival.rows, width)
    ends = pieces.piece_ends(passages_of(drawing), width, height)
    a_perfect_maze_joins_pieces(
      rival.rows,
      passages_of(drawing),
      new_passages(drawing, rival.rows, height),
      ends,
    )
  }
}

// A drawing that's a perfect maze is its own best rival.
pub proof fn a_maze_needs_no_altering(drawing: [Row], printed: [Row], width: Int) {
  require is_mending_of(printed, drawing),
    is_rectangle(drawing, width),
    alters_fewest(drawing, printed, width)
  claim if is_perfect(drawing) { printed == drawing }

  if is_perfect(drawing) {
    itself = Drawing { rows: drawing }
    prove walls_altered(drawing, itself.rows) == 0
    prove walls_altered(drawing, printed) <= 0
    prove every y in 0..drawing.size { printed[y] == drawing[y] } by {
      prove differences(drawing[y].sides, printed[y].sides)
          + differences(drawing[y].floors, printed[y].floors)
        == 0
      prove printed[y].sides == drawing[y].sides and printed[y].floors == drawing[y].floors
    }
  }
}

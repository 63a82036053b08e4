// Counts the walls that are opened, and lists them as passages.
part of fewest

// A place where `before` has no wall at all counts as having had a solid one.
pub spec fn is_opened(before: [Wall], after: [Wall], column: Int) -> Bool {
  after.get(column) == :open and before.get(column) != :open
}

pub spec fn opened(before: [Wall], after: [Wall]) -> Int {
  range_list(0, after.size).count(column => is_opened(before, after, column))
}

spec fn passage_at(row: Int, place: Place, column: Int) -> Passage {
  if place == :side { across(row, column) } else { down(row, column) }
}

// The passages that were opened in the first `count` columns.
pub spec fn openings(
  before: [Wall],
  after: [Wall],
  row: Int,
  place: Place,
  count: Int,
) -> [Passage] {
  claim result.size == range_list(0, count).count(column => is_opened(before, after, column))
  claim every passage: Passage {
    result.has(passage)
      == (passage.from.column < count
        and is_opened(before, after, passage.from.column)
        and passage == passage_at(row, place, passage.from.column))
  }

  claim has_no_repeat(result)
  decreases count

  if count <= 0 { return [] }
  earlier = openings(before, after, row, place, count - 1)
  if is_opened(before, after, count - 1) {
    earlier + [passage_at(row, place, count - 1)]
  } else {
    earlier
  }
}

// The line with every ordinary wall out of the way.
pub spec fn just_favorites(line: [Wall]) -> [Wall] {
  line.map(wall => if wall == :favorite { Wall.favorite } else { Wall.open })
}

pub proof fn favorites_are_what_is_left(drawn: [Wall], printed: [Wall]) {
  require printed.size == drawn.size
  claim favorites_opened_in(drawn, printed) == opened(just_favorites(drawn), printed)
}

// A draft whose gaps are all in `before` has had to gain one for each wall that was opened.
pub proof fn each_opening_adds_a_gap(before: [Wall], draft: [Wall], after: [Wall]) {
  require draft.size == before.size and after.size == before.size
  require every column, wall in draft {
    if wall == :open { before[column] == :open and after[column] == :open }
  }

  claim opened(before, after) <= gaps(after) - gaps(draft)
}

// The passages that the first `count` rows of `after` have, and those of `before` don't.
pub spec fn new_passages(before: [Row], after: [Row], count: Int) -> [Passage] {
  claim every passage: Passage {
    result.has(passage)
      == (passage.from.row < count
        and has_passage(after, passage)
        and not has_passage(before, passage))
  }

  claim has_no_repeat(result)
  decreases count

  if count <= 0 { return [] }
  y = count - 1
  new_passages(before, after, y)
    + openings(sides_at(before, y), sides_at(after, y), y, :side, sides_at(after, y).size)
    + openings(
      inner_floors_at(before, y),
      inner_floors_at(after, y),
      y,
      :floor,
      inner_floors_at(after, y).size,
    )
}

pub spec fn passages_of(maze: [Row]) -> [Passage] { new_passages([], maze, maze.size) }

spec fn sides_at(maze: [Row], y: Int) -> [Wall] {
  if 0 <= y < maze.size { maze[y].sides } else { [] }
}

// The bottom edge isn't between two cells, so it's left out.
spec fn inner_floors_at(maze: [Row], y: Int) -> [Wall] {
  if 0 <= y < maze.size - 1 { maze[y].floors } else { [] }
}

// Every perfect maze of one size has as many passages as any other.
pub proof fn no_maze_has_more_passages(maze: [Row], rival: [Row], width: Int) {
  require is_perfect(maze), is_rectangle(maze, width), is_perfect(rival), is_rectangle(rival, width)
  require rival.size == maze.size >= 1
  claim passages_of(rival).size <= passages_of(maze).size

  tree = passages_of(rival)
  a_perfect_maze_has_no_loop(rival, width, tree)
  pieces.each_passage_absorbs_a_cell(tree, width, maze.size)
  cells = pieces.absorbed(tree) + [region(tree, Cell { row: 0, column: 0 })]
  a_perfect_maze_joins_pieces(maze, [], passages_of(maze), cells)
}

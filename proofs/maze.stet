// How a maze's routes relate to a list of its passages.
part of maze

// A maze is perfect if its passages can be listed so that none closes a loop, and they connect
// every cell to one of them.
pub proof fn a_tree_is_perfect(maze: [Row], passages: [Passage], root: Cell) {
  require every passage: Passage { passages.has(passage) == has_passage(maze, passage) }
  require has_no_loop(passages)
  require every cell: Cell {
    if has_cell(maze, cell) { connects(passages, cell, root) }
  }

  claim is_perfect(maze)

  prove every start: Cell {
    every end: Cell {
      if has_cell(maze, start) and has_cell(maze, end) { has_one_route(maze, start, end) }
    }
  } by {
    a_tree_has_one_route(maze, passages, start, end)
  }
}

proof fn a_tree_has_one_route(maze: [Row], passages: [Passage], start: Cell, end: Cell) {
  require every passage: Passage { passages.has(passage) == has_passage(maze, passage) }
  require has_no_loop(passages), connects(passages, start, end)
  claim has_one_route(maze, start, end)

  routes.a_route_exists(passages, start, end)
  prove every other: Walk {
    if is_route(maze, other.cells, start, end) { other.cells == route(passages, start, end) }
  } by {
    routes.no_other_route(passages, other.cells, start, end)
  }
}

// In a perfect maze, no other passages connect the two ends of a passage.
pub proof fn no_way_around(maze: [Row], width: Int, others: [Passage], passage: Passage) {
  require is_perfect(maze), is_rectangle(maze, width), has_passage(maze, passage)
  require every other in others { has_passage(maze, other) and other != passage }
  claim not connects(others, passage.from, passage.to)

  Passage { from, to } = passage
  if connects(others, from, to) {
    routes.a_route_exists(others, from, to)
    around = Walk { cells: route(others, from, to) }
    through = Walk { cells: [from, to] }
    prove is_route(maze, around.cells, from, to) and is_route(maze, through.cells, from, to)
    prove has_one_route(maze, from, to)

    // So the way around would have to use the very passage that `others` leaves out.
    prove around.cells == through.cells
  }
}

pub proof fn a_perfect_maze_has_no_loop(maze: [Row], width: Int, passages: [Passage]) {
  require is_perfect(maze), is_rectangle(maze, width), has_no_repeat(passages)
  require every passage in passages { has_passage(maze, passage) }
  claim has_no_loop(passages)

  if passages.last() is some(last) {
    earlier = passages[..passages.size - 1]
    a_perfect_maze_has_no_loop(maze, width, earlier)
    no_way_around(maze, width, earlier, last)
  }
}

pub spec fn has_no_repeat(passages: [Passage]) -> Bool {
  every j in 0..passages.size {
    every i in 0..j { passages[i] != passages[j] }
  }
}

// It takes all but one as many new passages as there are pieces to make a perfect maze of them.
pub proof fn a_perfect_maze_joins_pieces(
  maze: [Row],
  given: [Passage],
  added: [Passage],
  cells: [Cell],
) {
  require is_perfect(maze), pieces.are_apart(given, cells)
  require every cell in cells { has_cell(maze, cell) }
  require every passage: Passage {
    if has_passage(maze, passage) { given.has(passage) or added.has(passage) }
  }

  claim cells.size <= added.size + 1

  if cells.first() is some(hub) {
    prove every cell in cells { connects(given + added, cell, hub) } by {
      a_perfect_maze_is_connected(maze, given + added, cell, hub)
    }

    pieces.joining_takes_passages(given, added, cells, hub)
  }
}

proof fn a_perfect_maze_is_connected(maze: [Row], passages: [Passage], start: Cell, end: Cell) {
  require is_perfect(maze), has_cell(maze, start), has_cell(maze, end)
  require every passage: Passage {
    if has_passage(maze, passage) { passages.has(passage) }
  }

  claim connects(passages, start, end)

  prove every walk: Walk {
    if is_only_route(maze, walk, start, end) { connects(passages, start, end) }
  } by {
    routes.a_walk_stays_in_its_region(passages, walk.cells)
  }
}

// The passages are all those of the maze's rows down to this one, apart from this one's floors.
pub spec fn are_passages_above(passages: [Passage], maze: [Row], row: Int) -> Bool {
  every passage: Passage {
    passages.has(passage) == (has_passage(maze, passage) and passage.to.row <= row)
  }
}

// Either `end` can be reached without going below this row, or a gap in the row's floors can.
pub spec fn arrives_or_descends(
  maze: [Row],
  passages: [Passage],
  row: Int,
  start: Cell,
  end: Cell,
) -> Bool {
  (end.row <= row and connects(passages, start, end)) or any column in 0..maze[row].floors.size {
    has_passage(maze, down(row, column)) and connects(passages, start, Cell { row, column })
  }
}

proof fn a_walk_arrives_or_descends(
  maze: [Row],
  passages: [Passage],
  row: Int,
  cells: [Cell],
  at: Int,
) {
  require 0 <= row < maze.size, are_passages_above(passages, maze, row)
  require 0 <= at < cells.size,
    cells[0].row <= row,
    is_route(maze, cells, cells[0], cells[cells.size - 1])
  claim arrives_or_descends(maze, passages, row, cells[0], cells[at])
  decreases at

  if at > 0 {
    a_walk_arrives_or_descends(maze, passages, row, cells, at - 1)
    routes.linked_cells_connect(passages, cells[at - 1], cells[at])
  }
}

pub proof fn no_cell_is_cut_off(maze: [Row], passages: [Passage], start: Cell, end: Cell) {
  require is_perfect(maze), has_cell(maze, start), has_cell(maze, end)
  require are_passages_above(passages, maze, start.row)
  claim arrives_or_descends(maze, passages, start.row, start, end)

  prove every walk: Walk {
    if is_only_route(maze, walk, start, end) {
      arrives_or_descends(maze, passages, start.row, start, end)
    }
  } by {
    a_walk_arrives_or_descends(maze, passages, start.row, walk.cells, walk.cells.size - 1)
  }
}

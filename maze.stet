// What it means for rows of walls to be a maze with exactly one route between any two cells. These
// definitions are only used by claims and proofs.
part proofs/maze

import ./proofs/pieces
import ./proofs/routes { connects, has_no_loop, route }
import ./walls { Row, Wall }

// Rows count down from the top, and columns from the left.
pub spec data Cell { row: Int, column: Int }

pub spec data Passage { from: Cell, to: Cell }

pub spec fn is_perfect(maze: [Row]) -> Bool {
  every start: Cell {
    every end: Cell {
      if has_cell(maze, start) and has_cell(maze, end) { has_one_route(maze, start, end) }
    }
  }
}

// A whole drawing, with any number of rows.
pub spec data Drawing { rows: List<Row> }

pub spec fn is_rectangle(maze: [Row], width: Int) -> Bool {
  every row in maze { row.floors.size == width }
}

// A list of cells of any length. `every` over a bare List would leave out the very long ones.
pub spec data Walk { cells: List<Cell> }

pub spec fn has_one_route(maze: [Row], start: Cell, end: Cell) -> Bool {
  any walk: Walk { is_only_route(maze, walk, start, end) }
}

pub spec fn is_only_route(maze: [Row], walk: Walk, start: Cell, end: Cell) -> Bool {
  is_route(maze, walk.cells, start, end) and every other: Walk {
    if is_route(maze, other.cells, start, end) { other.cells == walk.cells }
  }
}

// Each step of a route goes through a gap in the walls, and it visits no cell twice.
pub spec fn is_route(maze: [Row], cells: [Cell], start: Cell, end: Cell) -> Bool {
  runs_between(cells, start, end) and every i in 1..cells.size {
    has_passage(maze, Passage { from: cells[i - 1], to: cells[i] })
      or has_passage(maze, Passage { from: cells[i], to: cells[i - 1] })
  }
}

// The cells go from `start` to `end`, and none comes twice.
pub spec fn runs_between(cells: [Cell], start: Cell, end: Cell) -> Bool {
  cells.size > 0
    and cells[0] == start
    and cells[cells.size - 1] == end
    and every j in 0..cells.size {
      every i in 0..j { cells[i] != cells[j] }
    }
}

pub spec fn has_cell(maze: [Row], cell: Cell) -> Bool {
  0 <= cell.row < maze.size and 0 <= cell.column < maze[cell.row].floors.size
}

// A gap in the bottom edge leads to no cell, so it isn't a passage.
pub spec fn has_passage(maze: [Row], passage: Passage) -> Bool {
  has_gap(maze, passage) and passage.to.row < maze.size
}

// Passages are written from left to right, or from top to bottom.
pub spec fn has_gap(maze: [Row], passage: Passage) -> Bool {
  row = passage.from.row
  0 <= row < maze.size
    and (is_side_gap(maze[row].sides, row, passage) or is_floor_gap(maze[row].floors, row, passage))
}

pub spec fn is_side_gap(sides: [Wall], row: Int, passage: Passage) -> Bool {
  column = passage.from.column
  0 <= column < sides.size and sides[column] == :open and passage == across(row, column)
}

pub spec fn is_floor_gap(floors: [Wall], row: Int, passage: Passage) -> Bool {
  column = passage.from.column
  0 <= column < floors.size and floors[column] == :open and passage == down(row, column)
}

pub spec fn across(row: Int, column: Int) -> Passage {
  Passage { from: Cell { row, column }, to: Cell { row, column: column + 1 } }
}

pub spec fn down(row: Int, column: Int) -> Passage {
  Passage { from: Cell { row, column }, to: Cell { row: row + 1, column } }
}

// A slow, plain view of a whole maze, which shares no logic with the mender.
import random
import ../walls { Row, Wall }

// The cells next to this one that it has a passage to. Cells are numbered row by row. The last
// row's floors lead outside, so they don't count.
fn neighbors(maze: [Row], cell: Int) -> List<Int> {
  width = maze[0].floors.size
  (y, x) = (cell / width, cell % width)
  var found = List<Int>()
  if x > 0 and maze[y].sides[x - 1] == :open { found.push(cell - 1) }
  if x + 1 < width and maze[y].sides[x] == :open { found.push(cell + 1) }
  if y > 0 and maze[y - 1].floors[x] == :open { found.push(cell - width) }
  if y + 1 < maze.size and maze[y].floors[x] == :open { found.push(cell + width) }
  found
}

pub data Survey {
  // How many parts there are that can't reach each other.
  pieces: Int,
  // How many of those have no gap in the last row's floors.
  sealed_pieces: Int,
  // How many passages have to go to leave no loop.
  loops: Int,
}

// Explores the maze by flood fill.
pub fn survey(maze: [Row]) -> Survey {
  width = maze[0].floors.size
  var seen = List.filled(width * maze.size, false)
  var pieces = 0, sealed_pieces = 0, passage_ends = 0
  for start in 0..seen.size {
    if seen[start] { continue }
    seen[start] = true
    var waiting: List<Int> = [start], is_sealed = true
    while waiting.pop() is some(cell) {
      y = cell / width
      if y == maze.size - 1 and maze[y].floors[cell % width] == :open { is_sealed = false }
      for next in neighbors(maze, cell) {
        passage_ends += 1
        if not seen[next] { waiting.push(next) }
        seen[next] = true
      }
    }

    pieces += 1
    if is_sealed { sealed_pieces += 1 }
  }

  Survey { pieces, sealed_pieces, loops: passage_ends / 2 - (seen.size - pieces) }
}

// Digs a maze with one route between any two cells, by a depth-first walk through random walls.
pub fn dig(width: Size, height: Size, seed: Int) -> List<Row> {
  var dice = random.new(seed)
  var maze = List.filled_by(height, _ => row_of(width, _ => solid_wall(edit dice)))
  var path: List<(Int, Int)> = [(dice.below(height), dice.below(width))]
  var seen = Set.of(path)
  while path.last() is some((y, x)) {
    ways = [(y, x - 1), (y, x + 1), (y - 1, x), (y + 1, x)].filter(
      way => 0 <= way.0 < height and 0 <= way.1 < width and not seen.has(way)
    )
    if ways.is_empty() {
      _ = path.pop()
      continue
    }

    (to_y, to_x) = ways[dice.below(ways.size)]
    if to_y == y {
      maze[y].sides[min(x, to_x)] = :open
    } else {
      maze[min(y, to_y)].floors[x] = :open
    }

    _ = seen.add((to_y, to_x))
    path.push((to_y, to_x))
  }

  maze
}

fn solid_wall(edit dice: random.Rng) -> Wall {
  if dice.below(3) == 0 { :favorite } else { :plain }
}

// Each drawing has its own mix of walls, so that some are nearly empty and some nearly solid.
pub fn scribble(width: Size, height: Size, seed: Int) -> List<Row> {
  var dice = random.new(seed)
  bag = List.filled_by(7, _ => Wall.all[dice.below(3)])
  List.filled_by(height, _ => row_of(width, _ => bag[dice.below(bag.size)]))
}

// Builds a row from its walls, which are numbered with the sides first.
pub fn row_of(width: Size, wall: fn(Int) -> Wall) -> Row {
  sides = List.filled_by(width - 1, x => wall(x))
  Row { sides, floors: List.filled_by(width, x => wall(width - 1 + x)) }
}

pub fn walls_of(row: Row) -> List<Wall> { row.sides + row.floors }

// A slow, plain view of a whole maze, which shares no logic with the mender.
import ../walls { Row, Wall }

// The cells next to this one that it has a passage to. Cells are numbered row by row. The last
// row's floors lead outside, so they don't count.
fn neighbors(maze: [Row], cell: Int) -> List<Int> {
  width = maze[0].floors.size
  (y, x) = (cell / width, cell % width)
  var found = List<Int>()
  if x > 0 and maze[y].sides[x - 1] == :open { found.push(cell - 1) }
  if x + 1 < width and maze[y].sides[x] == :open { found.push(cell + 1) }
  if y > 0 and maze[y - 1].floors[x] == :open { found.push(cell - width) }
  if y + 1 < maze.size and maze[y].floors[x] == :open { found.push(cell + width) }
  found
}

pub data Survey {
  // How many parts there are that can't reach each other.
  pieces: Int,
  // How many of those have no gap in the last row's floors.
  sealed_pieces: Int,
  // How many passages have to go to leave no loop.
  loops: Int,
}

// Explores the maze by flood fill.
pub fn survey(maze: [Row]) -> Survey {
  width = maze[0].floors.size
  var seen = List.filled(width * maze.size, false)
  var pieces = 0, sealed_pieces = 0, passage_ends = 0
  for start in 0..seen.size {
    if seen[start] { continue }
    seen[start] = true
    var waiting: List<Int> = [start], is_sealed = true
    while waiting.pop() is some(cell) {
      y = cell / width
      if y == maze.size - 1 and maze[y].floors[cell % width] == :open { is_sealed = false }
      for next in neighbors(maze, cell) {
        passage_ends += 1
        if not seen[next] { waiting.push(next) }
        seen[next] = true
      }
    }

    pieces += 1
    if is_sealed { sealed_pieces += 1 }
  }

  Survey { pieces, sealed_pieces, loops: passage_ends / 2 - (seen.size - pieces) }
}

// Builds a row from its walls, which are numbered with the sides first.
pub fn row_of(width: Size, wall: fn(Int) -> Wall) -> Row {
  sides = List.filled_by(width - 1, x => wall(x))
  Row { sides, floors: List.filled_by(width, x => wall(width - 1 + x)) }
}

pub fn walls_of(row: Row) -> List<Wall> { row.sides + row.floors }

// One change can only break one loop or join two pieces, so nobody could do with fewer, even if
// they saw the whole drawing first.
pub fn changes_needed(drawing: [Row]) -> Int {
  found = survey(drawing)
  found.loops + found.pieces - 1
}

pub fn favorites_opened(drawn: Row, printed: Row) -> Int {
  drawn_walls = walls_of(drawn)
  var count = 0
  for at, wall in walls_of(printed) {
    if wall == :open and drawn_walls[at] == :favorite { count += 1 }
  }

  count
}

// With every ordinary wall out of the way, each piece that's still cut off costs a favorite. If
// more rows are to come, one that's all open serves as well as any.
pub fn favorites_needed(printed: [Row], hand: [Row], is_ended: Bool, width: Size) -> Int {
  var maze = copy printed
  for drawn in hand {
    walls = walls_of(drawn)
    maze.push(row_of(width, at => if walls[at] == :favorite { Wall.favorite } else { Wall.open }))
  }

  if not is_ended { maze.push(row_of(width, _ => Wall.open)) }
  survey(maze).pieces - 1
}

// The same, by trying every way to print the rows in hand. It's none if no way makes a maze.
pub fn fewest_by_trial(printed: [Row], hand: [Row], is_ended: Bool, width: Size) -> Int? {
  if not printed.is_empty() and survey(printed).loops > 0 { return none }
  if hand.is_empty() {
    found = survey(printed)
    is_cut_off = if is_ended { found.pieces > 1 } else { found.sealed_pieces > 0 }
    return if is_cut_off { none } else { 0 }
  }

  var costs = List<Int>()
  for gaps in 0..1 << (2 * width - 1) {
    other = row_of(width, at => if ((gaps >> at) & 1) == 1 { Wall.open } else { Wall.plain })
    if fewest_by_trial(printed + [other], hand[1..], is_ended, width) is some(rest) {
      costs.push(favorites_opened(hand[0], other) + rest)
    }
  }

  costs.min()
}

// Holds whole mazes to the rules in NOTES.md.
import ../mender { MendedRow, Mender }
import ../walls { Row, Wall }
import ./model { dig, row_of, scribble, survey, walls_of }

type Small = Int where 1 <= it <= 4
type Medium = Int where 1 <= it <= 14
type Wide = Int where 1 <= it <= 60

pub fn mend_all(drawing: [Row]) -> List<MendedRow> {
  var mender = Mender.new(List.filled(drawing[0].floors.size, Wall.plain))
  var mended = List<MendedRow>()
  for row in drawing[..drawing.size - 1] { mended.push(mender.push(row.sides, row.floors)) }
  last = drawing[drawing.size - 1]
  mended.push(mender.finish(last.sides, last.floors))
  mended
}

pub fn expect_mended(drawing: [Row], mended: [MendedRow]) {
  maze = mended.map(row => row.walls)
  after = survey(maze)
  expect after.pieces == 1 and after.loops == 0
  expect maze[maze.size - 1].floors == drawing[maze.size - 1].floors
  for y, row in mended { expect_changes_listed(drawing[y], row) }

  // One change can only break one loop or join two pieces, so nobody could do with fewer, even if
  // they saw the whole drawing first.
  before = survey(drawing)
  expect mended.sum(row => row.changes.size) == before.loops + before.pieces - 1
}

fn expect_changes_listed(drawn: Row, mended: MendedRow) {
  var replayed = copy drawn
  for change in mended.changes {
    edit line = if change.spot.place == :side { replayed.sides } else { replayed.floors }
    expect line[change.spot.column] == change.drawn
    expect change.printed == if change.drawn == :open { Wall.plain } else { Wall.open }
    line[change.spot.column] = change.printed
  }

  expect replayed == mended.walls
  expect mended.text.count(".") == mended.changes.count(change => change.printed == :open)
  expect mended.text.count("#") == mended.changes.count(change => change.drawn == :open)
}

pub fn favorites_opened(drawn: Row, printed: Row) -> Int {
  drawn_walls = walls_of(drawn)
  var count = 0
  for at, wall in walls_of(printed) {
    if wall == :open and drawn_walls[at] == :favorite { count += 1 }
  }

  count
}

// Tries every row that could have been printed in place of each one.
fn expect_favorites_spared(drawing: [Row]) {
  maze = mend_all(drawing).map(row => row.walls)
  width = maze[0].floors.size
  for y, drawn in drawing {
    opened = favorites_opened(drawn, maze[y])
    for gaps in 0..1 << (2 * width - 1) {
      other = row_of(width, at => if ((gaps >> at) & 1) == 1 { Wall.open } else { Wall.plain })
      if favorites_opened(drawn, other) >= opened { continue }
      found = survey(maze[..y] + [other])
      is_cut_off = if y == maze.size - 1 { found.pieces > 1 } else { found.sealed_pieces > 0 }
      expect is_cut_off or found.loops > 0
    }
  }
}

// The same for rows that are too wide for that. With every ordinary wall out of the way, each piece
// that's still cut off costs a favorite, and no other favorite has to go.
fn expect_only_needed_favorites_opened(drawing: [Row]) {
  maze = mend_all(drawing).map(row => row.walls)
  for y, drawn in drawing {
    walls = walls_of(drawn)
    favorites = row_of(drawn.floors.size, at => if walls[at] == :favorite {
      Wall.favorite
    } else {
      Wall.open
    })

    found = survey(maze[..y] + [favorites])
    needed = if y == maze.size - 1 { found.pieces - 1 } else { found.sealed_pieces }
    expect favorites_opened(drawn, maze[y]) == needed
  }
}

test "any scribble becomes a maze, by the fewest changes, and they're all listed" (
  width: Medium,
  height: Medium,
  seed: Int,
) {
  drawing = scribble(width, height, seed)
  expect_mended(drawing, mend_all(drawing))
}

test "no other row would have spared more favorites" (width: Small, height: Small, seed: Int) {
  expect_favorites_spared(scribble(width, height, seed))
}

test "a wide row opens only the favorites that cut a piece off" (
  width: Wide,
  height: Medium,
  seed: Int,
) {
  expect_only_needed_favorites_opened(scribble(width, height, seed))
}

test "the passage that's closed is the one furthest right in its loop" (
  width: Medium,
  height: Medium,
  seed: Int,
) {
  drawing = scribble(width, height, seed)
  maze = mend_all(drawing).map(row => row.walls)
  for y, drawn in drawing {
    // Draws the row's sides from left to right, and sees which of them complete a loop.
    var so_far = maze[..y] + [row_of(width, _ => Wall.plain)], loops = 0
    for x, side in drawn.sides {
      so_far[y].sides[x] = side
      now = survey(so_far).loops
      expect (side == :open and maze[y].sides[x] != :open) == (now > loops)
      loops = now
    }
  }
}

test "a drawing is always mended the same way, whatever else is going on" (
  width: Medium,
  height: Medium,
  seed: Int,
  other_seed: Int,
) {
  (drawing, other) = (scribble(width, height, seed), scribble(width, height, other_seed))
  alone = mend_all(drawing)
  var mender = Mender.new(List.filled(width, Wall.plain)), neighbor = Mender.new(other[0].floors)
  for y, row in drawing {
    _ = neighbor.push(other[y].sides, other[y].floors)
    expect mender.finish(row.floors, row.floors) fails :row_does_not_fit
    mended = if y == height - 1 {
      mender.finish(row.sides, row.floors)
    } else {
      mender.push(row.sides, row.floors)
    }

    expect mended == alone[y]
  }
}

test "a drawing that's already a maze is untouched" (width: Medium, height: Medium, seed: Int) {
  drawing = dig(width, height, seed)
  for y, row in mend_all(drawing) { expect row.walls == drawing[y] and row.changes.is_empty() }
}

test "every drawing of up to six cells keeps the rules" {
  (width, height) = each((1, 6), (2, 3), (3, 2), (6, 1))
  per_row = 2 * width - 1
  inner_walls = per_row * height - width
  for code in 0..3.pow(inner_walls) {
    // Each digit of the code in base 3 is a wall. The bottom edge gets the leading zeros.
    drawing =
      List.filled_by(height, y => row_of(width, at => Wall.all[code / 3.pow(y * per_row + at) % 3]))
    expect_mended(drawing, mend_all(drawing))
    expect_only_needed_favorites_opened(drawing)
    if width <= 3 { expect_favorites_spared(drawing) }
  }
}

test "a page that's blank, solid or all favorites becomes a maze" {
  wall = each(Wall.all)
  drawing = List.filled(40, row_of(each(1, 2, 25), _ => wall))
  expect_mended(drawing, mend_all(drawing))
}

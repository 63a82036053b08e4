// Holds whole mazes to the rules in NOTES.md.
import ../mender { MendedRow, Mender }
import ../walls { Row, Wall }
import ./model { dig, row_of, scribble, survey, walls_of }

type Small = Int where 1 <= it <= 4
type Medium = Int where 1 <= it <= 14

fn mend_all(drawing: [Row]) -> List<MendedRow> {
  var mender = Mender.new(List.filled(drawing[0].floors.size, Wall.plain))
  var mended = List<MendedRow>()
  for row in drawing[..drawing.size - 1] { mended.push(mender.push(row.sides, row.floors)) }
  last = drawing[drawing.size - 1]
  mended.push(mender.finish(last.sides, last.floors))
  mended
}

fn expect_mended(drawing: [Row]) {
  mended = mend_all(drawing)
  maze = mended.map(row => row.walls)
  after = survey(maze)
  expect after.pieces == 1 and after.loops == 0
  expect maze[maze.size - 1].floors == drawing[maze.size - 1].floors
  for y, row in mended { expect_changes_listed(drawing[y], row) }

  // One change can only break one loop or join two pieces, so nobody could do with fewer, even if
  // they saw the whole drawing first.
  before = survey(drawing)
  expect mended.sum(row => row.changes.size) == before.loops + before.pieces - 1
}

fn expect_changes_listed(drawn: Row, mended: MendedRow) {
  var replayed = copy drawn
  for change in mended.changes {
    edit line = if change.spot.place == :side { replayed.sides } else { replayed.floors }
    expect line[change.spot.column] == change.drawn
    expect change.printed == if change.drawn == :open { Wall.plain } else { Wall.open }
    line[change.spot.column] = change.printed
  }

  expect replayed == mended.walls
  expect mended.text.count(".") == mended.changes.count(change => change.printed == :open)
  expect mended.text.count("#") == mended.changes.count(change => change.drawn == :open)
}

fn favorites_opened(drawn: Row, printed: Row) -> Int {
  drawn_walls = walls_of(drawn)
  var count = 0
  for at, wall in walls_of(printed) {
    if wall == :open and drawn_walls[at] == :favorite { count += 1 }
  }

  count
}

// Tries every row that could have been printed in place of each one.
fn expect_favorites_spared(drawing: [Row]) {
  maze = mend_all(drawing).map(row => row.walls)
  width = maze[0].floors.size
  for y, drawn in drawing {
    opened = favorites_opened(drawn, maze[y])
    for gaps in 0..1 << (2 * width - 1) {
      other = row_of(width, at => if ((gaps >> at) & 1) == 1 { Wall.open } else { Wall.plain })
      if favorites_opened(drawn, other) >= opened { continue }
      found = survey(maze[..y] + [other])
      is_cut_off = if y == maze.size - 1 { found.pieces > 1 } else { found.sealed_pieces > 0 }
      expect is_cut_off or found.loops > 0
    }
  }
}

test "any scribble becomes a maze, by the fewest changes, and they're all listed" (
  width: Medium,
  height: Medium,
  seed: Int,
) {
  expect_mended(scribble(width, height, seed))
}

test "no other row would have spared more favorites" (width: Small, height: Small, seed: Int) {
  expect_favorites_spared(scribble(width, height, seed))
}

test "a drawing that's already a maze is untouched" (width: Medium, height: Medium, seed: Int) {
  drawing = dig(width, height, seed)
  for y, row in mend_all(drawing) { expect row.walls == drawing[y] and row.changes.is_empty() }
}

test "every drawing of up to six cells keeps the rules" {
  (width, height) = each((1, 6), (2, 3), (3, 2), (6, 1))
  per_row = 2 * width - 1
  inner_walls = per_row * height - width
  for code in 0..3.pow(inner_walls) {
    // Each digit of the code in base 3 is a wall. The bottom edge gets the leading zeros.
    drawing =
      List.filled_by(height, y => row_of(width, at => Wall.all[code / 3.pow(y * per_row + at) % 3]))
    expect_mended(drawing)
    if width <= 3 { expect_favorites_spared(drawing) }
  }
}

test "a page that's blank, solid or all favorites becomes a maze" {
  wall = each(Wall.all)
  expect_mended(List.filled(40, row_of(each(1, 2, 25), _ => wall)))
}

// What several tests expect of a mended maze, as the model judges it.
import ../../mender { MendedRow }
import ../../walls { Row, Wall }
import ../model { changes_needed, survey }

// The maze has one route between any two cells, by the fewest changes, and they're all listed.
pub fn expect_mended(drawing: [Row], mended: [MendedRow]) {
  maze = mended.map(row => row.walls)
  after = survey(maze)
  expect after.pieces == 1 and after.loops == 0
  expect maze[maze.size - 1].floors == drawing[maze.size - 1].floors
  for y, row in mended { expect_changes_listed(drawing[y], row) }
  expect mended.sum(row => row.changes.size) == changes_needed(drawing)
}

fn expect_changes_listed(drawn: Row, mended: MendedRow) {
  var replayed = copy drawn
  for change in mended.changes {
    edit line = if change.spot.place == :side { replayed.sides } else { replayed.floors }
    expect line[change.spot.column] == change.drawn
    expect change.printed == if change.drawn == :open { Wall.plain } else { Wall.open }
    line[change.spot.column] = change.printed
  }

  expect replayed == mended.walls
  expect mended.text.count(".") == mended.changes.count(change => change.printed == :open)
  expect mended.text.count("#") == mended.changes.count(change => change.drawn == :open)
}

// What several tests expect of a mended maze, as the model judges it.
import ../../mender { MendedRow }
import ../../walls { Row, Wall }
import ../model { changes_needed, favorites_needed, favorites_opened, survey }
import ./play { Game, Hand }

// The maze has one route between any two cells, by the fewest changes, and they're all listed.
pub fn expect_mended(drawing: [Row], mended: [MendedRow]) {
  maze = mended.map(row => row.walls)
  after = survey(maze)
  expect after.pieces == 1 and after.loops == 0
  expect maze[maze.size - 1].floors == drawing[maze.size - 1].floors
  for y, row in mended { expect_changes_listed(drawing[y], row) }
  expect mended.sum(row => row.changes.size) == changes_needed(drawing)
}

fn expect_changes_listed(drawn: Row, mended: MendedRow) {
  var replayed = copy drawn
  for change in mended.changes {
    edit line = if change.spot.place == :side { replayed.sides } else { replayed.floors }
    expect line[change.spot.column] == change.drawn
    expect change.printed == if change.drawn == :open { Wall.plain } else { Wall.open }
    line[change.spot.column] = change.printed
  }

  expect replayed == mended.walls
  expect mended.text.count(".") == mended.changes.count(change => change.printed == :open)
  expect mended.text.count("#") == mended.changes.count(change => change.drawn == :open)
}

// Each row that has come back tops a best mending of the rows that were in hand.
pub fn expect_best_for_each_hand(game: Game) {
  (maze, width) = (game.maze(), game.width())
  for y, Hand { rows, is_ended } in game.hands {
    lost = favorites_opened(rows[0], maze[y])
    expect lost + favorites_needed(maze[..y + 1], rows[1..], is_ended, width)
      == favorites_needed(maze[..y], rows, is_ended, width)
  }
}

// Both of those, for a game whose whole drawing has come back.
pub fn expect_finished(game: Game) {
  expect game.held().is_empty()
  expect_mended(game.drawing, game.paper())
  expect_best_for_each_hand(game)
}

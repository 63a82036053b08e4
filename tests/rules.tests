// Holds whole mazes to the rules in NOTES.md.
import ../mender { Mender }
import ../walls { Row, Wall }
import ./helpers/drawings { dig, every_drawing, scribble }
import ./helpers/expectations { expect_mended }
import ./helpers/play { mend_all, top_edge }
import ./model { favorites_opened, row_of, survey, walls_of }

type Small = Int where 1 <= it <= 4
type Medium = Int where 1 <= it <= 14
type Wide = Int where 1 <= it <= 60

// Tries every row that could have been printed in place of each one.
fn expect_favorites_spared(drawing: [Row]) {
  maze = mend_all(drawing).map(row => row.walls)
  width = maze[0].floors.size
  for y, drawn in drawing {
    opened = favorites_opened(drawn, maze[y])
    for gaps in 0..1 << (2 * width - 1) {
      other = row_of(width, at => if ((gaps >> at) & 1) == 1 { Wall.open } else { Wall.plain })
      if favorites_opened(drawn, other) >= opened { continue }
      found = survey(maze[..y] + [other])
      is_cut_off = if y == maze.size - 1 { found.pieces > 1 } else { found.sealed_pieces > 0 }
      expect is_cut_off or found.loops > 0
    }
  }
}

// The same for rows that are too wide for that. With every ordinary wall out of the way, each piece
// that's still cut off costs a favorite, and no other favorite has to go.
fn expect_only_needed_favorites_opened(drawing: [Row]) {
  maze = mend_all(drawing).map(row => row.walls)
  for y, drawn in drawing {
    walls = walls_of(drawn)
    favorites = row_of(drawn.floors.size, at => if walls[at] == :favorite {
      Wall.favorite
    } else {
      Wall.open
    })

    found = survey(maze[..y] + [favorites])
    needed = if y == maze.size - 1 { found.pieces - 1 } else { found.sealed_pieces }
    expect favorites_opened(drawn, maze[y]) == needed
  }
}

test "any scribble becomes a maze, by the fewest changes, and they're all listed" (
  width: Medium,
  height: Medium,
  seed: Int,
) {
  drawing = scribble(width, height, seed)
  expect_mended(drawing, mend_all(drawing))
}

test "no other row would have spared more favorites" (width: Small, height: Small, seed: Int) {
  expect_favorites_spared(scribble(width, height, seed))
}

test "a wide row opens only the favorites that cut a piece off" (
  width: Wide,
  height: Medium,
  seed: Int,
) {
  expect_only_needed_favorites_opened(scribble(width, height, seed))
}

test "the passage that's closed is the one furthest right in its loop" (
  width: Medium,
  height: Medium,
  seed: Int,
) {
  drawing = scribble(width, height, seed)
  maze = mend_all(drawing).map(row => row.walls)
  for y, drawn in drawing {
    // Draws the row's sides from left to right, and sees which of them complete a loop.
    var so_far = maze[..y] + [row_of(width, _ => Wall.plain)], loops = 0
    for x, side in drawn.sides {
      so_far[y].sides[x] = side
      now = survey(so_far).loops
      expect (side == :open and maze[y].sides[x] != :open) == (now > loops)
      loops = now
    }
  }
}

test "a drawing is always mended the same way, whatever else is going on" (
  width: Medium,
  height: Medium,
  seed: Int,
  other_seed: Int,
) {
  (drawing, other) = (scribble(width, height, seed), scribble(width, height, other_seed))
  alone = mend_all(drawing)
  var mender = Mender.new(top_edge(width)), neighbor = Mender.new(other[0].floors)
  for y, row in drawing {
    _ = neighbor.push(other[y].sides, other[y].floors)
    expect mender.finish(row.floors, row.floors) fails :row_does_not_fit
    mended = if y == height - 1 {
      mender.finish(row.sides, row.floors)
    } else {
      mender.push(row.sides, row.floors)
    }

    expect mended == alone[y]
  }
}

test "a drawing that's already a maze is untouched" (width: Medium, height: Medium, seed: Int) {
  drawing = dig(width, height, seed)
  for y, row in mend_all(drawing) { expect row.walls == drawing[y] and row.changes.is_empty() }
}

test "every drawing of up to six cells keeps the rules" {
  (width, height) = each((1, 6), (2, 3), (3, 2), (6, 1))
  for drawing in every_drawing(width, height) {
    expect_mended(drawing, mend_all(drawing))
    expect_only_needed_favorites_opened(drawing)
    if width <= 3 { expect_favorites_spared(drawing) }
  }
}

test "a page that's blank, solid or all favorites becomes a maze" {
  wall = each(Wall.all)
  drawing = List.filled(40, row_of(each(1, 2, 25), _ => wall))
  expect_mended(drawing, mend_all(drawing))
}

// Looks down through the held rows, to see which cells could be connected there without opening a
// favorite.
import graph
import ./regions { Width, columns_through }
import ./walls { Row, Wall }

// Which cells of one row are connected, if no wall but a favorite is in the way below it.
pub type Outlook { width: Width, columns: graph.UnionFind }

// The outlook from the first of these rows. Until the maze is ended, anything could be drawn under
// the last, so all the ways down from there are taken to meet.
pub fn Outlook.of(rows: [Row], width: Width, is_ended: Bool) -> Outlook {
  var outlook = Outlook { width, columns: graph.UnionFind.new() }
  if not is_ended { outlook.cross(List.filled(width - 1, Wall.open)) }
  for row in reverse rows {
    outlook.climb(row.floors)
    outlook.cross(row.sides)
  }

  outlook
}

// Connects two cells, and returns false if they were already connected.
pub fn Outlook.join(edit self, a: Size, b: Size) -> Bool {
  require a < @width, b < @width

  @columns.union(a, b)
}

fn Outlook.cross(edit self, sides: [Wall]) {
  require sides.size + 1 == @width

  for column, side in sides {
    if side != :favorite { _ = @join(column, column + 1) }
  }
}

// Moves up to the row that has these floors.
fn Outlook.climb(edit self, floors: [Wall]) {
  require floors.size == @width

  gaps = floors.map(floor => if floor == :favorite { floor } else { Wall.open })
  @columns = columns_through(@columns.labels(@width), gaps)
}

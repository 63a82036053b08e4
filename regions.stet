// Remembers which cells of the newest row are connected, by any passages above or in that row.
// That's all that has to be kept of the rows that were printed.
import graph
import ./walls { Wall }

// The most columns that a UnionFind can number.
pub const max_width = 1 << 32

pub type Width = Int where 1 <= it <= max_width

pub type Regions {
  columns: graph.UnionFind,
  // Whether a region has an open floor in this row. It's kept at the region's root in `columns`.
  ways_down: List<Bool>,
}

// A row in which each cell is a region of its own.
pub fn Regions.new(width: Width) -> Regions {
  Regions { columns: graph.UnionFind.new(), ways_down: List.filled(width, false) }
}

pub fn Regions.width(self) -> Size { @ways_down.size }

// Connects a cell to the one on its right. Returns false, and changes nothing, if they were already
// connected, since a passage between them would then make a loop.
pub fn Regions.join(edit self, column: Size) -> Bool {
  has_way_down = @has_way_down(column) or @has_way_down(column + 1)
  if not @columns.union(column, column + 1) { return false }

  @ways_down[@columns.find(column)] = has_way_down
  true
}

pub fn Regions.has_way_down(edit self, column: Size) -> Bool { @ways_down[@columns.find(column)] }

pub fn Regions.add_way_down(edit self, column: Size) { @ways_down[@columns.find(column)] = true }

// Moves on to the next row, whose cells are connected only through these floors above them.
pub fn Regions.descend(edit self, floors: [Wall]) {
  roots = @columns.labels(floors.size)
  var below = graph.UnionFind.new()
  var first_gaps = List<Size?>.filled(floors.size, none)
  for column, floor in floors {
    if floor != :open { continue }
    match first_gaps[roots[column]] {
      some(first) => _ = below.union(first, column)
      none => first_gaps[roots[column]] = column
    }
  }

  @columns = below
  @ways_down = List.filled(floors.size, false)
}

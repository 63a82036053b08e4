// Remembers which cells of the newest row are connected, by any passages above or in that row.
// That's all that has to be kept of the rows that were printed.
part proofs/regions

import graph
import ./maze { Cell, Passage, across, down, is_floor_gap }
import ./proofs/routes { connects, has_no_loop, region }
import ./walls { Wall }

// The most columns that a UnionFind can number.
pub const max_width = 1 << 32

pub type Width = Int where 1 <= it <= max_width

pub type Regions {
  // The number of the newest row.
  pub readonly row: Size = 0,
  columns: graph.UnionFind,
  // Whether a region has an open floor in this row. It's kept at the region's root in `columns`.
  ways_down: List<Bool>,
  // Every passage of the maze so far, in the order in which they were added.
  pub readonly passages: ProofOnly<List<Passage>> = proof_only([]),
} where 1 <= ways_down.size <= max_width
  claim has_no_loop(@passages) and ends_by(@passages, @row)
  // Two columns have the same root just when the maze connects their cells.
  claim every a in 0..@ways_down.size {
    every b in 0..@ways_down.size {
      (@columns.smallest_in_set(a) == @columns.smallest_in_set(b))
        == connects(@passages, Cell { row: @row, column: a }, Cell { row: @row, column: b })
    }
  }
  // No cell has been sealed off.
  claim every cell: Cell {
    if 0 <= cell.row <= @row and 0 <= cell.column < @ways_down.size {
      reaches_row(@passages, cell, @row, @ways_down.size)
    }
  }

pub spec fn ends_by(passages: [Passage], row: Int) -> Bool {
  every passage in passages { passage.from.row <= row and passage.to.row <= row }
}

pub spec fn reaches_row(passages: [Passage], cell: Cell, row: Int, width: Int) -> Bool {
  any column in 0..width { connects(passages, cell, Cell { row, column }) }
}

// The leftmost column of this one's region.
pub spec fn Regions.root(self, column: Int) -> Int { @columns.smallest_in_set(column) }

pub spec fn Regions.goes_down(self, column: Int) -> Bool { @ways_down.get(@root(column)) == true }

pub spec fn Regions.has_no_way_down(self) -> Bool {
  every column in 0..@width() { not @goes_down(column) }
}

// How many regions have no way down. Each is counted at its root.
pub spec fn Regions.sealed_count(self) -> Int {
  range_list(0, @width()).count(column => @is_sealed_root(column))
}

pub spec fn Regions.is_sealed_root(self, column: Int) -> Bool {
  @root(column) == column and not @goes_down(column)
}

// One of these floors is open, and is in this column's region.
pub spec fn Regions.has_gap(self, floors: [Wall], column: Int) -> Bool {
  any gap in 0..floors.size { floors[gap] == :open and @root(gap) == @root(column) }
}

// The same for every column, with `exits` saying which floor.
pub spec fn Regions.has_exits(self, floors: [Wall], exits: [Size]) -> Bool {
  exits.size == @width() and floors.size == @width() and every column, gap in exits {
    gap < floors.size and floors[gap] == :open and @root(gap) == @root(column)
  }
}

pub spec fn Regions.has_same_passages(self, other: Regions) -> Bool {
  @row == other.row
    and @width() == other.width()
    and @passages == other.passages
    and every column in 0..@width() { @root(column) == other.root(column) }
}

// A row in which each cell is a region of its own.
pub fn Regions.new(width: Width) -> Regions {
  claim result.row == 0 and result.width() == width and result.passages.is_empty()
  claim result.has_no_way_down()

  Regions { columns: graph.UnionFind.new(), ways_down: List.filled(width, false) }
}

pub fn Regions.width(self) -> Size { @ways_down.size }

// Connects a cell to the one on its right. Returns false, and changes nothing, if they were already
// connected, since a passage between them would then make a loop.
pub fn Regions.join(edit self, column: Size) -> Bool {
  require column + 1 < @width()
  spec before = old self
  claim @row == before.row and @width() == before.width()
  claim result == (before.root(column) != before.root(column + 1))
  claim @passages == if result { before.passages + [across(@row, column)] } else { before.passages }
  claim every other in 0..@width() {
    if before.root(other) == before.root(column) or before.root(other) == before.root(column + 1) {
      @root(other) == min(before.root(column), before.root(column + 1))
        and @goes_down(other) == (before.goes_down(column) or before.goes_down(column + 1))
    } else {
      @root(other) == before.root(other) and @goes_down(other) == before.goes_down(other)
    }
  }

  claim @sealed_count()
    == before.sealed_count()
      - Int(result and not (before.goes_down(column) and before.goes_down(column + 1)))

  (left, right) = (@columns.find(column), @columns.find(column + 1))
  if not @columns.union(column, column + 1) {
    proof same_sealed_roots(before, self)
    return false
  }

  @ways_down[@columns.find(column)] = @ways_down[left] or @ways_down[right]
  @passages = proof_only(@passages + [across(@row, column)])
  proof one_more_passage(before.passages, across(@row, column), @row, @ways_down.size)
  spec (kept, absorbed) = (min(left, right), max(left, right))
  proof one_root_changes(before, self, if before.goes_down(absorbed) { kept } else { absorbed })
  true
}

pub fn Regions.has_way_down(edit self, column: Size) -> Bool {
  require column < @width()
  claim result == (old self).goes_down(column) and @has_same_passages(old self)
  claim every other in 0..@width() { @goes_down(other) == (old self).goes_down(other) }
  claim @sealed_count() == (old self).sealed_count()

  @ways_down[@columns.find(column)]
}

pub fn Regions.add_way_down(edit self, column: Size) {
  require column < @width()
  claim @has_same_passages(old self)
  claim every other in 0..@width() {
    @goes_down(other) == ((old self).goes_down(other) or @root(other) == @root(column))
  }

  claim @sealed_count() == (old self).sealed_count() - Int(not (old self).goes_down(column))

  @ways_down[@columns.find(column)] = true
  proof one_root_changes(old self, self, @root(column))
}

// For each column, one of these floors that's open and is in its region.
pub fn Regions.exits(self, floors: [Wall]) -> List<Size> {
  require floors.size == @width()
  proved require every column in 0..@width() { @has_gap(floors, column) }
  claim @has_exits(floors, result)
  claim every a in 0..@width() {
    every b in 0..@width() {
      if @root(a) == @root(b) { result[a] == result[b] }
    }
  }

  roots = @columns.labels(floors.size)
  var gaps = List<Size>.filled(floors.size, 0)
  for column, floor in floors {
    invariant gaps.size == floors.size and every done in 0..column {
      gap = gaps[roots[done]]
      if floors[done] == :open {
        gap < floors.size and floors[gap] == :open and roots[gap] == roots[done]
      }
    }

    if floor == :open { gaps[roots[column]] = column }
  }

  roots.map(root => gaps[root])
}

// Moves on to the next row, whose cells are connected only through these floors above them.
pub fn Regions.descend(edit self, floors: [Wall]) {
  require floors.size == @width()
  proved require every column in 0..@width() { @has_gap(floors, column) }
  spec before = old self
  claim @row == before.row + 1 and @width() == before.width()
  claim every passage: Passage {
    @passages.has(passage)
      == (before.passages.has(passage) or is_floor_gap(floors, before.row, passage))
  }

  claim @has_no_way_down()

  @columns = columns_through(@columns.labels(floors.size), floors)
  @ways_down = List.filled(floors.size, false)
  proof floors_extend_regions(@passages, @row, floors)
  proof floors_keep_cells_reachable(@passages, @row, floors)
  @passages = proof_only(with_floors(@passages, @row, floors))
  @row = Size.of(@row + 1) else too_many_rows()
}

// The one panic that the mender's claims allow. It takes 2^56 rows to get here.
pub fn too_many_rows() -> never { panic("too many rows to count") }

// Puts two columns in one set if their floors are both open and they had the same root.
pub fn columns_through(roots: [Size], floors: [Wall]) -> graph.UnionFind {
  require roots.size == floors.size <= max_width
  proved require every root in roots { root < roots.size }
  claim every a in 0..floors.size {
    every b in 0..floors.size {
      (result.smallest_in_set(a) == result.smallest_in_set(b))
        == (a == b or (floors[a] == :open and floors[b] == :open and roots[a] == roots[b]))
    }
  }

  var below = graph.UnionFind.new()
  var first_gaps = List<Size?>.filled(floors.size, none)
  for column, floor in floors {
    invariant every root in 0..floors.size {
      if first_gaps[root] is some(first) {
        first < column and floors[first] == :open and roots[first] == root
      }
    }

    invariant every other in 0..floors.size {
      if other < column and floors[other] == :open {
        first_gaps[roots[other]] is some(first)
          and first == below.smallest_in_set(other)
          and first <= other
      } else {
        below.smallest_in_set(other) == other
      }
    }

    if floor != :open { continue }
    match first_gaps[roots[column]] {
      some(first) => _ = below.union(first, column)
      none => first_gaps[roots[column]] = column
    }
  }

  below
}

// More graph theory for the proofs: how many passages it takes to join a drawing's pieces. A piece
// is a set of cells that can reach each other and no others. Nothing here is compiled.
import ../maze { Cell, Passage }
import ./routes { connects, has_no_loop, region }

// Each of these cells is in a different piece.
pub spec fn are_apart(passages: [Passage], cells: [Cell]) -> Bool {
  every j in 0..cells.size {
    every i in 0..j { not connects(passages, cells[i], cells[j]) }
  }
}

// The cell is in the lowest row of its piece, and is the furthest left there. A piece has only one
// such cell, so counting them counts pieces.
pub spec fn ends_piece(passages: [Passage], cell: Cell) -> Bool {
  every other: Cell {
    if connects(passages, cell, other) {
      other.row < cell.row or (other.row == cell.row and not (0 <= other.column < cell.column))
    }
  }
}

pub spec fn ends_in_row(passages: [Passage], row: Int, width: Int) -> [Cell] {
  claim every cell in result {
    cell.row == row and 0 <= cell.column < width and ends_piece(passages, cell)
  }

  claim are_apart(passages, result)
  claim result.size
    == range_list(0, width).count(column => ends_piece(passages, Cell { row, column }))
  decreases width

  if width <= 0 { return [] }
  last = Cell { row, column: width - 1 }
  earlier = ends_in_row(passages, row, width - 1)
  if ends_piece(passages, last) { earlier + [last] } else { earlier }
}

// If no passage crosses the border of the region that `inside` has by the `fence`, nothing that the
// passages connect does.
pub proof fn no_way_across(passages: [Passage], fence: [Passage], inside: Cell) {
  require every passage in passages {
    connects(fence, passage.from, inside) == connects(fence, passage.to, inside)
  }

  claim every cell: Cell {
    connects(fence, region(passages, cell), inside) == connects(fence, cell, inside)
  }

  if passages.size > 0 { no_way_across(passages[..passages.size - 1], fence, inside) }
}

// Whatever `passages` connect, `others` do too, if they connect the two ends of each.
pub proof fn connects_as_much(passages: [Passage], others: [Passage], a: Cell, b: Cell) {
  require every passage in passages { connects(others, passage.from, passage.to) }
  claim if connects(passages, a, b) { connects(others, a, b) }
}

// Each new passage joins at most two pieces into one.
pub proof fn joining_takes_passages(
  passages: [Passage],
  added: [Passage],
  cells: [Cell],
  hub: Cell,
) {
  require are_apart(passages, cells)
  require every cell in cells { connects(passages + added, cell, hub) }
  claim cells.size <= added.size + 1
  decreases added.size

  if added.first() is some(next) {
    match cells.find_where(cell => connects(passages, cell, next.to)) {
      some(at) => joining_takes_passages(passages + [next], added[1..], cells.without(at), hub)
      none => joining_takes_passages(passages + [next], added[1..], cells, hub)
    }
  }
}

// One cell of each piece that ends in the first `height` rows.
pub spec fn piece_ends(passages: [Passage], width: Int, height: Int) -> [Cell] {
  claim every cell in result {
    is_inside(cell, width, height) and ends_piece(passages, cell)
  }

  claim are_apart(passages, result)
  decreases height

  if height <= 0 { return [] }
  piece_ends(passages, width, height - 1) + ends_in_row(passages, height - 1, width)
}

pub spec fn is_inside(cell: Cell, width: Int, height: Int) -> Bool {
  0 <= cell.row < height and 0 <= cell.column < width
}

pub spec fn stays_inside(passages: [Passage], width: Int, height: Int) -> Bool {
  every passage in passages {
    is_inside(passage.from, width, height) and is_inside(passage.to, width, height)
  }
}

// For each passage, the cell that stood for a region until that passage joined it to another.
pub spec fn absorbed(passages: [Passage]) -> [Cell] {
  claim result.size == passages.size

  last = passages.last() else return []
  earlier = passages[..passages.size - 1]
  absorbed(earlier) + [region(earlier, last.to)]
}

// Passages that make no loop have a different cell each, and those that stand for regions are left
// over.
pub proof fn each_passage_absorbs_a_cell(passages: [Passage], width: Int, height: Int) {
  require has_no_loop(passages), stays_inside(passages, width, height)
  claim are_apart([], absorbed(passages))
  claim every cell in absorbed(passages) {
    is_inside(cell, width, height) and region(passages, cell) != cell
  }

  claim every cell: Cell {
    region(passages, region(passages, cell)) == region(passages, cell)
  }

  claim every cell: Cell {
    if is_inside(cell, width, height) { is_inside(region(passages, cell), width, height) }
  }

  if passages.size > 0 {
    each_passage_absorbs_a_cell(passages[..passages.size - 1], width, height)
  }
}

pub proof fn more_passages_connect_more(passages: [Passage], more: [Passage]) {
  require every passage in passages { more.has(passage) }
  claim every passage: Passage {
    if connects(passages, passage.from, passage.to) { connects(more, passage.from, passage.to) }
  } by {
    connects_as_much(passages, more, passage.from, passage.to)
  }

  claim every passage in more { connects(more, passage.from, passage.to) }

  prove every passage in more { connects(more, passage.from, passage.to) } by {
    routes.linked_cells_connect(more, passage.from, passage.to)
  }
}

// If both ends of each passage have the same label, so do any two cells that they connect.
pub proof fn labels_spread(passages: [Passage], label: fn(Cell) -> Cell) {
  require every passage in passages { label(passage.from) == label(passage.to) }
  claim every cell: Cell { label(region(passages, cell)) == label(cell) }

  if passages.size > 0 { labels_spread(passages[..passages.size - 1], label) }
}

// How many pieces end in the rows from `top` down.
pub spec fn pieces_from(passages: [Passage], width: Int, top: Int, height: Int) -> Int {
  claim result >= 0
  claim if 0 <= top <= height {
    result == piece_ends(passages, width, height).size - piece_ends(passages, width, top).size
  }

  decreases height - top

  if top >= height { return 0 }
  ends_in_row(passages, top, width).size + pieces_from(passages, width, top + 1, height)
}

// Connecting more makes no new piece, and there's one fewer if `gone` no longer ends one.
pub proof fn joining_makes_no_pieces(
  passages: [Passage],
  more: [Passage],
  width: Int,
  top: Int,
  height: Int,
  gone: Cell,
) {
  require every passage in passages { connects(more, passage.from, passage.to) }

  spec has_gone = is_inside(gone, width, height)
    and gone.row >= top
    and ends_piece(passages, gone)
    and not ends_piece(more, gone)
  claim pieces_from(more, width, top, height) + Int(has_gone)
    <= pieces_from(passages, width, top, height)

  decreases height - top

  if top < height {
    joining_makes_no_pieces(passages, more, width, top + 1, height, gone)
    joining_makes_no_ends(passages, more, top, width, gone)
  }
}

proof fn joining_makes_no_ends(
  passages: [Passage],
  more: [Passage],
  row: Int,
  width: Int,
  gone: Cell,
) {
  require every passage in passages { connects(more, passage.from, passage.to) }

  spec has_gone = gone.row == row
    and 0 <= gone.column < width
    and ends_piece(passages, gone)
    and not ends_piece(more, gone)
  claim ends_in_row(more, row, width).size + Int(has_gone) <= ends_in_row(passages, row, width).size

  decreases width

  if width > 0 {
    joining_makes_no_ends(passages, more, row, width - 1, gone)
    labels_spread(passages, cell => region(more, cell))
  }
}

// There's one piece fewer once the pieces of `a` and `b` are joined. This follows each to its end.
pub proof fn joining_two_pieces(
  passages: [Passage],
  more: [Passage],
  width: Int,
  top: Int,
  height: Int,
  a: Cell,
  b: Cell,
) {
  require every passage in passages { connects(more, passage.from, passage.to) }
  require stays_inside(passages, width, height)
  require is_inside(a, width, height), is_inside(b, width, height), a.row >= top, b.row >= top
  require not connects(passages, a, b), connects(more, a, b)
  claim pieces_from(more, width, top, height) < pieces_from(passages, width, top, height)
  decreases (2 * height - a.row - b.row, a.column + b.column)

  labels_spread(passages, cell => region(more, cell))
  labels_spread(passages, cell => if is_inside(cell, width, height) { a } else { cell })
  spec is_fewer = pieces_from(more, width, top, height) < pieces_from(passages, width, top, height)
  prove every other: Cell {
    if connects(passages, a, other) and is_nearer_the_end(other, a) { is_fewer }
  } by {
    joining_two_pieces(passages, more, width, top, height, other, b)
  }

  prove every other: Cell {
    if connects(passages, b, other) and is_nearer_the_end(other, b) { is_fewer }
  } by {
    joining_two_pieces(passages, more, width, top, height, a, other)
  }

  joining_makes_no_pieces(
    passages,
    more,
    width,
    top,
    height,
    if is_nearer_the_end(a, b) { b } else { a },
  )
}

spec fn is_nearer_the_end(cell: Cell, than: Cell) -> Bool {
  cell.row > than.row or (cell.row == than.row and 0 <= cell.column < than.column)
}

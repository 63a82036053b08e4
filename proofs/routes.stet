// Graph theory for the proofs: passages that never close a loop leave exactly one route between any
// two cells of a region. Nothing here is compiled.
import ../maze { Cell, Passage, runs_between }

pub spec fn links(passages: [Passage], a: Cell, b: Cell) -> Bool {
  passages.has(Passage { from: a, to: b }) or passages.has(Passage { from: b, to: a })
}

// The cell that stands for all those that these passages connect to `cell`.
pub spec fn region(passages: [Passage], cell: Cell) -> Cell {
  last = passages.last() else return cell
  earlier = passages[..passages.size - 1]
  if region(earlier, cell) == region(earlier, last.to) {
    region(earlier, last.from)
  } else {
    region(earlier, cell)
  }
}

pub spec fn connects(passages: [Passage], a: Cell, b: Cell) -> Bool {
  region(passages, a) == region(passages, b)
}

// Each passage joined two regions that those before it had left apart.
pub spec fn has_no_loop(passages: [Passage]) -> Bool {
  last = passages.last() else return true
  earlier = passages[..passages.size - 1]
  has_no_loop(earlier) and not connects(earlier, last.from, last.to)
}

pub spec fn follows(passages: [Passage], cells: [Cell]) -> Bool {
  every i in 1..cells.size { links(passages, cells[i - 1], cells[i]) }
}

// The route between two connected cells.
pub spec fn route(passages: [Passage], start: Cell, end: Cell) -> [Cell] {
  last = passages.last() else return [start]
  earlier = passages[..passages.size - 1]
  if connects(earlier, start, end) { return route(earlier, start, end) }
  if connects(earlier, start, last.from) {
    route(earlier, start, last.from) + route(earlier, last.to, end)
  } else {
    route(earlier, start, last.to) + route(earlier, last.from, end)
  }
}

pub proof fn linked_cells_connect(passages: [Passage], a: Cell, b: Cell) {
  claim if links(passages, a, b) { connects(passages, a, b) }

  if passages.size > 0 { linked_cells_connect(passages[..passages.size - 1], a, b) }
}

pub proof fn a_walk_stays_in_its_region(passages: [Passage], cells: [Cell]) {
  require follows(passages, cells)
  claim every i in 0..cells.size { connects(passages, cells[0], cells[i]) }

  if cells.size > 1 {
    a_walk_stays_in_its_region(passages, cells[..cells.size - 1])
    linked_cells_connect(passages, cells[cells.size - 2], cells[cells.size - 1])
  }
}

// Two routes in different regions make one, when a new passage links them.
proof fn routes_join(earlier: [Passage], last: Passage, first: [Cell], second: [Cell]) {
  require first.size > 0 and second.size > 0
  require follows(earlier, first) and runs_between(first, first[0], first[first.size - 1])
  require follows(earlier, second) and runs_between(second, second[0], second[second.size - 1])
  require links([last], first[first.size - 1], second[0])
  require not connects(earlier, first[0], second[0])
  claim follows(earlier + [last], first + second)
  claim runs_between(first + second, first[0], second[second.size - 1])

  a_walk_stays_in_its_region(earlier, first)
  a_walk_stays_in_its_region(earlier, second)
}

pub proof fn a_route_exists(passages: [Passage], start: Cell, end: Cell) {
  require connects(passages, start, end)
  claim follows(passages, route(passages, start, end))
  claim runs_between(route(passages, start, end), start, end)
  decreases passages.size

  if passages.last() is some(last) {
    earlier = passages[..passages.size - 1]
    if connects(earlier, start, end) {
      a_route_exists(earlier, start, end)
    } else {
      near = if connects(earlier, start, last.from) { last.from } else { last.to }
      far = if connects(earlier, start, last.from) { last.to } else { last.from }
      a_route_exists(earlier, start, near)
      a_route_exists(earlier, far, end)
      routes_join(earlier, last, route(earlier, start, near), route(earlier, far, end))
    }
  }
}

pub proof fn no_other_route(passages: [Passage], cells: [Cell], start: Cell, end: Cell) {
  require has_no_loop(passages), follows(passages, cells), runs_between(cells, start, end)
  claim cells == route(passages, start, end)
  decreases passages.size

  if passages.last() is some(last) {
    earlier = passages[..passages.size - 1]

    // The route either crosses the newest passage somewhere, or it was there before.
    prove every at in 1..cells.size {
      if links([last], cells[at - 1], cells[at]) { cells == route(passages, start, end) }
    } by {
      no_other_route(earlier, cells[..at], start, cells[at - 1])
      no_other_route(earlier, cells[at..], cells[at], end)
      a_walk_stays_in_its_region(earlier, cells[..at])
      a_walk_stays_in_its_region(earlier, cells[at..])
    }

    if every at in 1..cells.size { not links([last], cells[at - 1], cells[at]) } {
      no_other_route(earlier, cells, start, end)
      a_walk_stays_in_its_region(earlier, cells)
    }
  }
}

// The walls of one row of a maze, and the ways in which they can be altered.

// What stands between two cells. A `favorite` is a wall that the child wants to keep.
pub type Wall = open | plain | favorite

// Each cell has a `floor` below it, and each but the last has a `side` to its right.
pub type Place = side | floor

// Where a wall is in its row. Columns count from 0, on the left.
pub data Spot { place: Place, column: Size }

// The walls of one row, from left to right.
pub data Row { sides: List<Wall>, floors: List<Wall> } where sides.size + 1 == floors.size

// One wall that isn't printed as it was drawn.
pub data Change { spot: Spot, drawn: Wall, printed: Wall }

pub fn Row.width(self) -> Size { @floors.size }

pub fn Row.at(self, spot: Spot) -> Wall {
  proved require fits(spot, @width())
  claim result == wall_at(@sides, @floors, spot)

  match spot.place {
    :side => @sides[spot.column]
    :floor => @floors[spot.column]
  }
}

// Lists the walls that differ: first the sides and then the floors, each from left to right.
pub fn changes(drawn: Row, printed: Row) -> List<Change> {
  require drawn.width() == printed.width()
  claim lists_changes(result, drawn.sides, drawn.floors, printed)
  claim if printed == drawn { result.is_empty() }

  var found = List<Change>()
  all = spots(drawn.width())
  for at, spot in all {
    invariant is_in_order(found)
    invariant every change in found {
      every next in at..all.size { comes_before(change.spot, all[next]) }
    }

    invariant every done in 0..at {
      if wall_at(drawn.sides, drawn.floors, all[done])
          != wall_at(printed.sides, printed.floors, all[done]) {
        any change in found { change.spot == all[done] }
      }
    }

    if drawn.at(spot) != printed.at(spot) {
      found.push(Change { spot, drawn: drawn.at(spot), printed: printed.at(spot) })
    }
  }

  found
}

// Every spot in a row of this width.
pub fn spots(width: Size) -> List<Spot> {
  require width >= 1
  claim lists_every_spot(result, width)
  claim every j in 0..result.size {
    every i in 0..j { comes_before(result[i], result[j]) }
  }

  sides = List.filled_by(width - 1, column => Spot { place: :side, column })
  floors = List.filled_by(width, column => Spot { place: :floor, column })
  prove every spot: Spot {
    if fits(spot, width) {
      spot == if spot.place == :side { sides[spot.column] } else { floors[spot.column] }
    }
  }

  sides + floors
}

pub spec fn gaps(line: [Wall]) -> Int { line.count(wall => wall == :open) }

pub spec fn Row.gaps(self) -> Int { gaps(@sides) + gaps(@floors) }

pub spec fn fits(spot: Spot, width: Int) -> Bool {
  spot.column < if spot.place == :side { width - 1 } else { width }
}

pub spec fn lists_every_spot(spots: [Spot], width: Int) -> Bool {
  every spot: Spot { spots.has(spot) == fits(spot, width) }
}

pub spec fn wall_at(sides: [Wall], floors: [Wall], spot: Spot) -> Wall? {
  if spot.place == :side { sides.get(spot.column) } else { floors.get(spot.column) }
}

// The list has each wall that isn't printed as these sides and floors were drawn, once and in
// order, and no other.
pub spec fn lists_changes(listed: [Change], sides: [Wall], floors: [Wall], printed: Row) -> Bool {
  is_in_order(listed)
    and (every change in listed { is_true_change(change, sides, floors, printed) })
    and every spot: Spot {
      if wall_at(sides, floors, spot) != wall_at(printed.sides, printed.floors, spot) {
        any change in listed { change.spot == spot }
      }
    }
}

// No spot comes before itself, so none is listed twice.
pub spec fn is_in_order(listed: [Change]) -> Bool {
  every j in 0..listed.size {
    every i in 0..j { comes_before(listed[i].spot, listed[j].spot) }
  }
}

pub spec fn comes_before(a: Spot, b: Spot) -> Bool {
  if a.place == b.place { a.column < b.column } else { a.place == :side }
}

pub spec fn is_true_change(change: Change, sides: [Wall], floors: [Wall], printed: Row) -> Bool {
  change.drawn != change.printed
    and wall_at(sides, floors, change.spot) == change.drawn
    and wall_at(printed.sides, printed.floors, change.spot) == change.printed
}

// Each wall is as it was drawn or has been opened, or else it's a side that was open and is now a
// plain wall. So a wall that's still standing is of the kind that was drawn.
pub spec fn only_opens_or_closes(sides: [Wall], floors: [Wall], printed: Row) -> Bool {
  only_opens_or_closes_sides(sides, printed.sides) and only_opens_walls(floors, printed.floors)
}

pub spec fn only_opens_or_closes_sides(drawn: [Wall], printed: [Wall]) -> Bool {
  printed.size == drawn.size and every column, wall in printed {
    wall == drawn[column] or wall == :open or (drawn[column] == :open and wall == :plain)
  }
}

pub spec fn only_opens_walls(drawn: [Wall], printed: [Wall]) -> Bool {
  printed.size == drawn.size
    and every column, wall in printed { wall == drawn[column] or wall == :open }
}

pub proof fn no_changes_means_as_drawn(listed: [Change], drawn: Row, printed: Row) {
  require listed.is_empty(),
    drawn.width() == printed.width(),
    lists_changes(listed, drawn.sides, drawn.floors, printed)
  claim printed == drawn

  prove every column in 0..drawn.sides.size {
    spot = Spot { place: :side, column }
    wall_at(drawn.sides, drawn.floors, spot) == wall_at(printed.sides, printed.floors, spot)
  }

  prove every column in 0..drawn.floors.size {
    spot = Spot { place: :floor, column }
    wall_at(drawn.sides, drawn.floors, spot) == wall_at(printed.sides, printed.floors, spot)
  }
}

// Drawings for tests to mend: random ones, all the small ones, and a few shapes.
import random
import ../../walls { Row, Wall }
import ../model { row_of }
import ./sketch { row }

// Digs a maze with one route between any two cells, by a depth-first walk through random walls.
pub fn dig(width: Size, height: Size, seed: Int) -> List<Row> {
  var dice = random.new(seed)
  var maze = List.filled_by(height, _ => row_of(width, _ => solid_wall(edit dice)))
  var path: List<(Int, Int)> = [(dice.below(height), dice.below(width))]
  var seen = Set.of(path)
  while path.last() is some((y, x)) {
    ways = [(y, x - 1), (y, x + 1), (y - 1, x), (y + 1, x)].filter(
      way => 0 <= way.0 < height and 0 <= way.1 < width and not seen.has(way)
    )
    if ways.is_empty() {
      _ = path.pop()
      continue
    }

    (to_y, to_x) = ways[dice.below(ways.size)]
    if to_y == y {
      maze[y].sides[min(x, to_x)] = :open
    } else {
      maze[min(y, to_y)].floors[x] = :open
    }

    _ = seen.add((to_y, to_x))
    path.push((to_y, to_x))
  }

  maze
}

fn solid_wall(edit dice: random.Rng) -> Wall {
  if dice.below(3) == 0 { :favorite } else { :plain }
}

// Each drawing has its own mix of walls, so that some are nearly empty and some nearly solid.
pub fn scribble(width: Size, height: Size, seed: Int) -> List<Row> {
  var dice = random.new(seed)
  bag = List.filled_by(7, _ => Wall.all[dice.below(3)])
  List.filled_by(height, _ => row_of(width, _ => bag[dice.below(bag.size)]))
}

// A scribble with enough favorites to shut regions in, and enough gaps for those to be tall.
pub fn tangle(width: Size, height: Size, seed: Int) -> List<Row> {
  var dice = random.new(seed)
  bag: [Wall; 5] = [:open, :plain, :favorite, :favorite, Wall.all[dice.below(3)]]
  List.filled_by(height, _ => row_of(width, _ => bag[dice.below(bag.size)]))
}

// Every drawing of this size. The bottom edge is left open, unless it's to vary too.
pub fn every_drawing(width: Size, height: Size, varies_bottom: Bool = false) -> List<List<Row>> {
  per_row = 2 * width - 1
  varied = per_row * height - if varies_bottom { 0 } else { width }

  // Each digit of the code in base 3 is a wall. The bottom edge gets any leading zeros.
  List.filled_by(3.pow(varied), code => List.filled_by(height, y => {
    row_of(width, at => Wall.all[code / 3.pow(y * per_row + at) % 3])
  }))
}

// The row that joins the most, and the one that joins the least.
pub fn corridor(width: Size) -> Row { row_of(width, _ => Wall.open) }

pub fn barrier(width: Size) -> Row { row_of(width, _ => Wall.favorite) }

// A row with a plain lid under its right cell, and then a cup of favorites that's this deep.
pub fn cup_under_lid(depth: Size) -> List<Row> {
  [row("./.#")] + List.filled(depth - 1, row("*/..")) + [row("*/.*")]
}

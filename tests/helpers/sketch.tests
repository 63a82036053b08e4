// A short way for tests to write walls: `.` is open, `#` is plain and `*` is a favorite.
import ../../walls { Row, Wall }

pub fn line(sketch: Str) -> List<Wall> {
  sketch.bytes.map(mark => match mark {
    '.' => Wall.open
    '#' => Wall.plain
    '*' => Wall.favorite
    else => panic("not a wall")
  })
}

// A row is written as its sides, a slash and its floors, as in "#./#.#".
pub fn row(sketch: Str) -> Row {
  (sides, floors) = sketch.cut('/')
  Row { sides: line(sides), floors: line(floors else panic("no floors")) }
}

// Draws rows in plain ASCII, which any receipt printer has. A maze that's n cells wide takes
// 3n + 1 characters.
import ./reading { shows_floors, shows_row, shows_sides }
import ./walls { Row, Wall, only_opens_or_closes, only_opens_or_closes_sides, only_opens_walls }

// An opened wall leaves a crumb and a closed passage gets bricks. The crumb is a single dot, since
// a line of them would still look like a wall to someone with a pencil.
table Mark | side: Str | floor: Str {
  passage  | " "       | "  "
  wall     | "|"       | "--"
  favorite | "*"       | "**"
  opened   | "."       | ". "
  closed   | "#"       | "##"
}

table mark(drawn: Wall, printed: Wall) -> Mark {
  :open     | :open => :passage
  _         | :open => :opened
  :open     | _     => :closed
  :plain    | _     => :wall
  :favorite | _     => :favorite
}

// One line, for the maze's top edge.
pub fn edge_text(edge: [Wall]) -> Text {
  claim shows_floors(result.bytes, edge, edge)

  floor_line(edge, edge)
}

// Two lines: the cells with the sides between them, and then their floors.
pub fn row_text(drawn: Row, printed: Row) -> Text {
  require drawn.width() == printed.width()
  claim if only_opens_or_closes(drawn.sides, drawn.floors, printed) {
    shows_row(result.bytes, drawn.sides, drawn.floors, printed)
  }

  side_line(drawn.sides, printed.sides) + floor_line(drawn.floors, printed.floors)
}

fn side_line(drawn: [Wall], printed: [Wall]) -> Text {
  require drawn.size == printed.size
  claim if only_opens_or_closes_sides(drawn, printed) { shows_sides(result.bytes, drawn, printed) }

  var line = "|  "
  for column, wall in printed { line.add("{mark(drawn[column], wall).side}  ") }
  line + "|\n"
}

fn floor_line(drawn: [Wall], printed: [Wall]) -> Text {
  require drawn.size == printed.size
  claim if only_opens_walls(drawn, printed) { shows_floors(result.bytes, drawn, printed) }

  var line = "+"
  for column, wall in printed { line.add("{mark(drawn[column], wall).floor}+") }
  line + "\n"
}

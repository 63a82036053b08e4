// How the child reads the paper. These definitions are only used by claims, and share nothing with
// the code that prints.
import ./walls { Row, Wall }

// The lines of one row, which begin with the top edge if the row is the first.
pub spec fn shows_mended_row(
  text: [u8],
  top: [Wall],
  number: Int,
  sides: [Wall],
  floors: [Wall],
  printed: Row,
) -> Bool {
  start = if number == 0 { line_size(top.size) } else { 0 }
  text.size >= start
    and (if number == 0 { shows_floors(text[..start], top, top) })
    and shows_row(text[start..], sides, floors, printed)
}

// A line of cells and then a line of floors, for a row that was drawn with these sides and floors.
pub spec fn shows_row(text: [u8], sides: [Wall], floors: [Wall], printed: Row) -> Bool {
  middle = line_size(floors.size)
  text.size >= middle
    and shows_sides(text[..middle], sides, printed.sides)
    and shows_floors(text[middle..], floors, printed.floors)
}

// Three characters for each cell, one for the left edge, and a newline.
pub spec fn line_size(width: Int) -> Int { 3 * width + 2 }

// A line such as "|  *     |". Every cell is blank, and both edges are walls.
pub spec fn shows_sides(line: [u8], drawn: [Wall], printed: [Wall]) -> Bool {
  line.size == line_size(drawn.size + 1)
    and printed.size == drawn.size
    and line[0] == '|'
    and line[line.size - 2] == '|'
    and line[line.size - 1] == '\n'
    and (every column in 0..drawn.size + 1 {
      line[3 * column + 1] == ' ' and line[3 * column + 2] == ' '
    })
    and every column in 0..drawn.size {
      shows_side(line[3 * column + 3], drawn[column], printed[column])
    }
}

// A line such as "+--+  +**+".
pub spec fn shows_floors(line: [u8], drawn: [Wall], printed: [Wall]) -> Bool {
  line.size == line_size(drawn.size)
    and printed.size == drawn.size
    and line[0] == '+'
    and line[line.size - 1] == '\n'
    and every column in 0..drawn.size {
      shows_floor(line[3 * column + 1], line[3 * column + 2], drawn[column], printed[column])
        and line[3 * column + 3] == '+'
    }
}

// A mark says which wall is there now, and whether it was drawn that way.
pub spec fn shows_side(mark: u8, drawn: Wall, printed: Wall) -> Bool {
  match mark {
    ' ' => printed == :open and drawn == printed
    '|' => printed == :plain and drawn == printed
    '*' => printed == :favorite and drawn == printed
    '.' => printed == :open and drawn != :open
    '#' => printed == :plain and drawn == :open
    else => false
  }
}

pub spec fn shows_floor(left: u8, right: u8, drawn: Wall, printed: Wall) -> Bool {
  match (left, right) {
    (' ', ' ') => printed == :open and drawn == printed
    ('-', '-') => printed == :plain and drawn == printed
    ('*', '*') => printed == :favorite and drawn == printed
    ('.', ' ') => printed == :open and drawn != :open
    else => false
  }
}

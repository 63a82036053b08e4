// Reads the whole roll back as the child would, knowing nothing of how it was printed.
import ../mender { MendedRow }
import ../walls { Place, Wall }
import ./helpers/drawings { scribble }
import ./helpers/play { mend_all_under }

type Medium = Int where 1 <= it <= 14

data Seen { wall: Wall, is_marked: Bool }

fn see(ink: Str) -> Seen {
  match ink {
    " " | "  " => Seen { wall: :open, is_marked: false }
    "|" | "--" => Seen { wall: :plain, is_marked: false }
    "*" | "**" => Seen { wall: :favorite, is_marked: false }
    "." | ". " => Seen { wall: :open, is_marked: true }
    "#" => Seen { wall: :plain, is_marked: true }
    else => panic("not a wall")
  }
}

fn read_floors(line: Str) -> List<Seen> {
  parts = line.split('+').list()
  expect parts.first() == "" and parts.last() == ""
  expect parts[1..parts.size - 1].all(part => part.size == 2)
  parts[1..parts.size - 1].map(part => see(part))
}

fn read_sides(line: Str) -> List<Seen> {
  expect line.size % 3 == 1 and line.starts_with("|") and line.ends_with("|")
  for at in 1..line.size by 3 { expect line[at..at + 2] == "  " }
  List.filled_by(line.size / 3 - 1, column => see(line[3 * column + 3..3 * column + 4]))
}

// What the child should see if these walls stand, and those that the row lists are marked.
fn as_listed(row: MendedRow, place: Place, standing: [Wall]) -> List<Seen> {
  var seen = standing.map(wall => Seen { wall, is_marked: false })
  for change in row.changes {
    if change.spot.place == place { seen[change.spot.column].is_marked = true }
  }

  seen
}

test "the roll reads back as the mended walls, with a mark at each change and nowhere else" (
  width: Medium,
  height: Medium,
  seed: Int,
) {
  page = scribble(width, height + 1, seed)
  top = page[0].floors
  mended = mend_all_under(top, page[1..])
  roll = mended.map(row => row.text).join("")
  lines = roll.split('\n').list()
  expect lines.size == 2 * height + 2 and lines.last() == ""
  expect read_floors(lines[0]) == top.map(wall => Seen { wall, is_marked: false })
  for y, row in mended {
    expect read_sides(lines[2 * y + 1]) == as_listed(row, :side, row.walls.sides)
    expect read_floors(lines[2 * y + 2]) == as_listed(row, :floor, row.walls.floors)
  }
}

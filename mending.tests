import ./tests/helpers/sketch { line, row }

// Mends a row that's below a corridor with these floors.
fn mended_below(floors: Str, drawn: Str, is_last: Bool = false) -> Row {
  var regions = Regions.new(floors.size)
  for column in 0..floors.size - 1 { _ = regions.join(column) }
  regions.descend(line(floors))
  mend(edit regions, row(drawn), each(0..8), is_last)
}

test "regions that all have a way down are left apart" {
  expect mended_below(".##", "#*/...") == row("#*/...")
}

test "a passage that would make a loop is closed" {
  expect mended_below(".#.", "../#.#") == row(".#/#.#")
}

test "a plain side is opened to spare a favorite floor" {
  expect mended_below(".#", "#/.*") == row("./.*")
}

test "a plain floor is opened to spare a favorite side" {
  expect mended_below(".#", "*/.#") == row("*/..")
}

test "sealed regions share one plain way down" {
  expect mended_below(".##", "##/**#") == row("../**.")
}

test "a favorite is opened when nothing else would do" {
  expect mended_below(".", "/*") == row("/.")
}

test "the last row joins every region, and leaves the bottom edge alone" {
  expect mended_below(".##", "#*/.#.", is_last: true) == row("../.#.")
}

test "the last row spares a favorite if the regions also meet at a plain wall" {
  expect mended_below(".#.", "*#/###", is_last: true) == row("*./###")
  expect mended_below(".#.", "#*/###", is_last: true) == row(".*/###")
}

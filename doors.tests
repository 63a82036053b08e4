import ./tests/helpers/sketch { row }

// Mends the first row of a maze, with the others in view.
fn mended(rows: [Str], is_ended: Bool = false) -> Row {
  hand = rows.map(sketch => row(sketch))
  var regions = Regions.new(hand[0].width())
  mend_between(edit regions, proof_only([]), hand[0], hand[1..], is_ended)
}

test "a plain lid is opened over a cup of favorites" {
  expect mended(["../.#.", "**/.*."]) == row("../...")
}

test "a plain side is opened for a region that favorites will shut in" {
  expect mended(["#/..", "*/.*"]) == row("./..")
}

test "a cup gets just one door" {
  expect mended(["../.##", "*./.**"]).floors.count(floor => floor == :open) == 2
}

test "nothing is opened for a cup whose bottom hasn't been given" {
  expect mended(["../.#.", "**/..."]) == row("../.#.")
}

test "nothing is opened if a plain wall further down will do" {
  expect mended(["../.#.", "**/.#."]) == row("../.#.")
}

test "a gap in the bottom edge is no way in" {
  expect mended(["#/..", "*/.."], is_ended: false) == row("#/..")
  expect mended(["#/..", "*/.."], is_ended: true) == row("./..")
}

test "a passage that was closed isn't opened again as a door" {
  var regions = Regions.new(2)
  first = mend_between(edit regions, proof_only([]), row("./.."), [], is_ended: false)
  regions.descend(first.floors)
  expect mend_between(edit regions, proof_only([first]), row("./.."), [row("*/**")], is_ended: true)
    == row("#/..")
}

// Whether the first row of a maze still needs what was opened in it, with just these rows below.
fn is_needed(drawn: Str, printed: Str, below: [Str]) -> Bool {
  rows = [row(drawn), row(printed)] + below.map(sketch => row(sketch))
  width = rows[0].width()
  if rows.any(other => other.width() != width) { panic("the sketches differ in width") }
  needs_its_openings(Regions.new(width), proof_only([]), rows[0], rows[1], rows[2..])
}

test "a door is needed while its cup has a bottom, even a plain one" {
  expect is_needed("../.#.", "../...", [each("**/.*.", "**/.#.", "##/.#.")])
  expect not is_needed("../.#.", "../...", [each("**/...", "*./.*.")])
  expect not is_needed("../.#.", "../...", [])
}

test "two doors aren't both needed if their cups could meet" {
  expect is_needed("../.##", "../...", ["**/.**"])
  expect not is_needed("../.##", "../...", ["**/...", "*./.**"])
}

test "a door is judged alone, though another wall would have done" {
  expect is_needed("../.##", each("../..#", "../.#."), ["*./.**"])
}

test "a wall that was opened for a way down is needed whatever is below" {
  expect is_needed("*/.#", "*/..", [])
}

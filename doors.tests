import ./sketch { row }

// Mends the first row of a maze, with the others in view.
fn mended(rows: [Str], is_ended: Bool = false) -> Row {
  hand = rows.map(sketch => row(sketch))
  var regions = Regions.new(hand[0].width())
  mend_between(edit regions, proof_only([]), hand[0], hand[1..], is_ended)
}

test "a plain lid is opened over a cup of favorites" {
  expect mended(["../.#.", "**/.*."]) == row("../...")
}

test "a plain side is opened for a region that favorites will shut in" {
  expect mended(["#/..", "*/.*"]) == row("./..")
}

test "a cup gets just one door" {
  expect mended(["../.##", "*./.**"]).floors.count(floor => floor == :open) == 2
}

test "nothing is opened for a cup whose bottom hasn't been given" {
  expect mended(["../.#.", "**/..."]) == row("../.#.")
}

test "nothing is opened if a plain wall further down will do" {
  expect mended(["../.#.", "**/.#."]) == row("../.#.")
}

test "a gap in the bottom edge is no way in" {
  expect mended(["#/..", "*/.."], is_ended: false) == row("#/..")
  expect mended(["#/..", "*/.."], is_ended: true) == row("./..")
}

test "a passage that was closed isn't opened again as a door" {
  var regions = Regions.new(2)
  first = mend_between(edit regions, proof_only([]), row("./.."), [], is_ended: false)
  regions.descend(first.floors)
  expect mend_between(edit regions, proof_only([first]), row("./.."), [row("*/**")], is_ended: true)
    == row("#/..")
}

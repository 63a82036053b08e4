import ./tests/helpers/sketch { line, row }

expect edge_text(line(".#*")) == "+  +--+**+\n"
expect row_text(row("/#"), row("/#")) == "|  |\n+--+\n"

test "walls that weren't altered print as drawn" {
  expect row_text(row(".#*/#.*#"), row(".#*/#.*#")).lines() == [
    "|     |  *  |",
    "+--+  +**+--+",
  ]
}

test "opened walls and closed passages are marked" {
  expect row_text(row(".#*/#.*#"), row("#../.#.#")).lines() == [
    "|  #  .  .  |",
    "+. +##+. +--+",
  ]
}

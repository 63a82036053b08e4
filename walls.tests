import ./tests/helpers/sketch { row }

expect changes(row("#./*.#"), row("#./*.#")).is_empty()
expect changes(row("/#"), row("/.")).size == 1

test "changes are listed with the sides first, from left to right" {
  expect changes(row("#../*.##"), row("..#/..##")) == [
    Change { spot: Spot { place: :side, column: 0 }, drawn: :plain, printed: :open },
    Change { spot: Spot { place: :side, column: 2 }, drawn: :open, printed: :plain },
    Change { spot: Spot { place: :floor, column: 0 }, drawn: :favorite, printed: :open },
  ]
}

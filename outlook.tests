import ./tests/helpers/sketch { row }

// The leftmost cell that each cell of the first row could reach.
fn reach(rows: [Str], is_ended: Bool) -> List<Size> {
  drawn = rows.map(sketch => row(sketch))
  width = Width(drawn[0].width())
  Outlook.of(drawn, width, is_ended).columns.labels(width)
}

test "only a favorite keeps two cells apart" {
  expect reach([".#*/****"], each(false, true)) == [0, 0, 0, 3]
}

test "cells can meet in a lower row" {
  expect reach(["**/#*.", "**/.*#", "#./***"], each(false, true)) == [0, 1, 0]
}

test "ways down are taken to meet, until the maze is ended" {
  expect reach(["**/#*."], is_ended: false) == [0, 1, 0]
  expect reach(["**/#*."], is_ended: true) == [0, 1, 2]
}

test "with no rows to look at, every cell could meet every other" {
  expect Outlook.of([], 3, is_ended: false).columns.labels(3) == [0, 0, 0]
}

import ./tests/helpers/sketch { line }

fn corridor(width: Width) -> Regions {
  var regions = Regions.new(width)
  for column in 0..width - 1 { _ = regions.join(column) }
  regions
}

test "two cells can only be joined once" {
  var regions = Regions.new(2)
  expect regions.join(0)
  expect not regions.join(0)
}

test "a way down serves the whole region, whichever side it was on" {
  var regions = Regions.new(3)
  regions.add_way_down(each(0, 1))
  expect regions.join(0)
  expect regions.has_way_down(0) and regions.has_way_down(1) and not regions.has_way_down(2)
}

test "cells below the gaps of one region are still connected" {
  var regions = corridor(3)
  regions.descend(line(".#."))
  expect regions.join(0)
  expect not regions.join(1)
}

test "cells below the gaps of different regions aren't connected" {
  var regions = Regions.new(2)
  regions.descend(line(".."))
  expect regions.join(0)
}

test "a new row has no way down yet" {
  var regions = corridor(2)
  regions.add_way_down(0)
  regions.descend(line(".#"))
  expect not regions.has_way_down(0)
}

test "each cell's exit is a gap in its own region" {
  var regions = Regions.new(4)
  _ = regions.join(0)
  _ = regions.join(2)
  expect regions.exits(line("*..#")) == [1, 1, 2, 2]
}

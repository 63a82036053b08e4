import ./tests/helpers/sketch { line, row }
import ./walls { Spot }

test "a maze is mended and drawn a row at a time" {
  var mender = Mender.new(line(".##"))
  first = mender.push(line(".*"), line("..#"))
  last = mender.finish(line(".#"), line("##."))

  expect (first.number, last.number) == (0, 1)
  expect (first.walls, last.walls) == (row(".*/..."), row("#./##."))
  expect first.changes
    == [Change { spot: Spot { place: :floor, column: 2 }, drawn: :plain, printed: :open }]
  expect (first.text + last.text).lines() == [
    "+  +--+--+",
    "|     *  |",
    "+  +  +. +",
    "|  #  .  |",
    "+--+--+  +",
  ]
}

test "a maze can be a single cell" {
  var mender = Mender.new(line("#"))
  expect mender.finish([], line("#")).text == "+--+\n|  |\n+--+\n"
}

expect Mender.new([]) fails :bad_width

test "a row that doesn't fit is refused, and the maze carries on as if it never came" {
  var mender = Mender.new(line("##"))
  _ = mender.push(line("."), line(".."))
  (sides, floors) = each(("", ""), ("", "#"), ("", "##"), ("##", "##"), ("#", "#"), ("##", "###"))
  expect mender.push(line(sides), line(floors)) fails :row_does_not_fit
  expect mender.finish(line(sides), line(floors)) fails :row_does_not_fit

  last = mender.finish(line("."), line("##"))
  expect last.number == 1 and last.walls == row("#/##")
}

test "nothing can be added below the last row" {
  var mender = Mender.new(line("#"))
  _ = mender.finish([], line("."))
  expect mender.push([], line("#")) fails :already_finished
  expect mender.finish([], line("#")) fails :already_finished
}

test "a finished maze is refused as that, even if the row doesn't fit either" {
  var mender = Mender.new(line("##"))
  _ = mender.finish(line("."), line("##"))
  expect mender.push(line(".."), line("###")) fails :already_finished
  expect mender.finish(line(".."), line("###")) fails :already_finished
}

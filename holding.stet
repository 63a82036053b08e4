// Keeps a few rows back, so that each is mended with the next ones in view.
part of mender

type Hold = Int where 0 <= it <= 100

// One maze that's being drawn, whose rows come back a few rows late. Its memory grows with the hold
// and the width, but not with the rows that have been printed.
pub type HoldingMender {
  pub readonly top: List<Wall>,
  pub readonly hold: Hold,
  regions: Regions,
  // The rows that have been accepted and haven't come back yet, from the top down.
  held: List<Row> = [],
  pub readonly is_finished: Bool = false,
}

// Starts a maze with this top edge, which keeps `hold` rows back. A hold of 0 gives the same
// answers as a `Mender`.
export fn HoldingMender.new(top: [Wall], hold: Int) -> HoldingMender fails Problem {
  width = Width.of(top.size) else fail :bad_width
  rows = Hold.of(hold) else fail :bad_hold
  HoldingMender { top: copy top, hold: rows, regions: Regions.new(width) }
}

// Takes a row that isn't known to be the last. Returns the row that's `hold` above it, or nothing
// if there's none yet.
export fn HoldingMender.push(edit self, sides: [Wall], floors: [Wall]) -> List<MendedRow>
    fails Problem {
  @accept(sides, floors)
  if @held.size > @hold { [@release(is_ended: false)] } else { [] }
}

// Takes the last row, whose floors are the bottom edge. Returns all the rows that remain, in order.
export fn HoldingMender.finish(edit self, sides: [Wall], floors: [Wall]) -> List<MendedRow>
    fails Problem {
  @accept(sides, floors)
  @stop()
}

// Ends the maze without another row. The newest row becomes the last, so its floors are printed as
// drawn. Returns all the rows that were held, in order.
export fn HoldingMender.stop(edit self) -> List<MendedRow> fails Problem {
  if @is_finished { fail :already_finished }
  if @held.is_empty() { fail :nothing_held }

  @is_finished = true
  var mended = List<MendedRow>()
  while not @held.is_empty() { mended.push(@release(is_ended: true)) }
  mended
}

fn HoldingMender.accept(edit self, sides: [Wall], floors: [Wall]) fails Problem {
  if @is_finished { fail :already_finished }
  if floors.size != @top.size or sides.size + 1 != floors.size { fail :row_does_not_fit }
  @held.push(Row { sides: copy sides, floors: copy floors })
}

// Mends the oldest row that's held.
fn HoldingMender.release(edit self, is_ended: Bool) -> MendedRow {
  number = @regions.row
  drawn = @held.remove(0)
  printed = doors.mend_above(edit @regions, drawn, @held, is_ended)
  if not (is_ended and @held.is_empty()) { @regions.descend(printed.floors) }
  MendedRow.of(@top, number, drawn, printed)
}

// Takes back a row that hasn't printed. The rows that printed while it was held were mended with it
// in view, so they have to be looked at again.
part of mender

// A row that has come back, with the regions as they were before it was mended.
type Printout { regions: Regions, drawn: Row, printed: Row }

// Takes back the newest row that's held, so that the next one given takes its place and its number.
export fn HoldingMender.take_back(edit self) fails Problem {
  claim never panics
  claim terminates
  claim if fails { identical(self, old self) }
  claim if succeeds {
    not old @is_finished
      and not (old @held).is_empty()
      and @drawn == (old @drawn)[..(old @drawn).size - 1]
  }

  claim @has_returned([], old self) and @is_finished == old @is_finished

  // A held row can always be taken back if no wall has been altered yet.
  claim if not old @is_finished and not (old @held).is_empty() {
    succeeds or @printed != @drawn[..@printed.size]
  }

  if @is_finished { fail :already_finished }
  if @held.is_empty() { fail :nothing_held }

  rows = @rows_above_newest()
  for at in @first_to_see_newest()..@recent.size {
    Printout { regions, drawn, printed } = @recent[at]
    if not doors.needs_its_openings(regions, @printed_above(at), drawn, printed, rows[at + 1..]) {
      fail :opened_for_row
    }
  }

  _ = @held.pop()
  @drawn = proof_only(@drawn[..@drawn.size - 1])
}

// The recent rows and then the held ones, as they were drawn, without the newest.
fn HoldingMender.rows_above_newest(self) -> List<Row> {
  proved require not @held.is_empty()

  @recent.map(printout => printout.drawn) + @held[..@held.size - 1]
}

// Where the recent rows begin that are within `hold` of the newest.
fn HoldingMender.first_to_see_newest(self) -> Size { max(0, @recent.size + @held.size - 1 - @hold) }

// The rows that were printed before this recent one.
fn HoldingMender.printed_above(self, at: Size) -> ProofOnly<List<Row>> {
  proved require at < @recent.size

  proof_only(@printed[..@printed.size - @recent.size + at])
}

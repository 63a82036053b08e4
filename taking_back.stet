// Takes back a row that hasn't printed. The rows that printed while it was held were mended with it
// in view, so they have to be looked at again.
part of mender

// A row that has come back, with the regions as they were before it was mended, and how many rows
// it saw below it.
type Printout { regions: Regions, drawn: Row, printed: Row, rows_seen: Size }

// Takes back the newest row that's held, so that the next one given takes its place and its number.
export fn HoldingMender.take_back(edit self) fails Problem {
  claim never panics
  claim terminates
  claim if fails { identical(self, old self) }
  claim if succeeds {
    not old @is_finished
      and not (old @held).is_empty()
      and @drawn == (old @drawn)[..(old @drawn).size - 1]
  }

  claim @has_returned([], old self) and @is_finished == old @is_finished

  // A held row can always be taken back if no wall has been altered yet.
  claim if not old @is_finished and not (old @held).is_empty() {
    succeeds or @printed != @drawn[..@printed.size]
  }

  if @is_finished { fail :already_finished }
  if @held.is_empty() { fail :nothing_held }

  rows = @rows_above_newest()
  for at, Printout { regions, drawn, printed, .. } in @recent {
    invariant every y in 0..@printed.size - @recent.size + at {
      if reach(@recent, @printed.size, y) >= @drawn.size {
        rests_on(@drawn, @printed, y, @drawn.size - 1)
      }
    }

    if not @saw_newest(at) { continue }
    if not doors.needs_its_openings(regions, @printed_above(at), drawn, printed, rows[at + 1..]) {
      fail :opened_for_row
    }
  }

  proof the_newest_row_can_go(@recent, @drawn, @printed, @top.size)
  _ = @held.pop()
  @drawn = proof_only(@drawn[..@drawn.size - 1])
}

// Whether the newest row can be taken back as if it had never been given. That's so if the rows
// that had it in view would have printed the same without it, however the maze goes on or ends.
export fn HoldingMender.can_take_back_without_trace(self) -> Bool {
  claim never panics
  claim terminates
  claim if result { not @is_finished and not @held.is_empty() }

  if @is_finished or @held.is_empty() { return false }

  rows = @rows_above_newest()
  walled = rows + [wall_of_favorites(@regions.width())]
  for at in 0..@recent.size {
    if not @saw_newest(at) { continue }

    // Three endings stand for all of them. No rows to come could join more than an open end does,
    // or less than a row of favorites. Or no row may come at all, which can make this row the last,
    // and then it has to have tied the maze together with its floors as drawn.
    is_settled = @reprints(at, rows[at + 1..], is_ended: false)
      and @reprints(at, walled[at + 1..], is_ended: false)
      and @reprints(at, rows[at + 1..], is_ended: true)
    if not is_settled { return false }
  }

  true
}

// Whether this recent row had the newest row's place in view. If not, that row had no part in how
// it was mended. It may have seen an earlier row in that place, which has since been taken back.
fn HoldingMender.saw_newest(self, at: Size) -> Bool {
  proved require at < @recent.size

  printed_below = @recent.size - 1 - at
  @recent[at].rows_seen >= printed_below + @held.size
}

// Whether all the rows that the oldest of these saw have printed. Then none of them can be taken
// back, so it never has to be looked at again.
fn can_forget_oldest(recent: [Printout]) -> Bool {
  proved require not recent.is_empty()

  printed_below = recent.size - 1
  recent[0].rows_seen <= printed_below
}

// Whether this recent row would print the same with these rows in view.
fn HoldingMender.reprints(self, at: Size, below: [Row], is_ended: Bool) -> Bool {
  proved require not @is_finished and at < @recent.size and is_rectangle(below, @top.size)

  printout = @recent[at]
  var before = copy printout.regions
  doors.mend_between(edit before, @printed_above(at), printout.drawn, below, is_ended)
    == printout.printed
}

fn wall_of_favorites(width: Width) -> Row {
  Row { sides: List.filled(width - 1, Wall.favorite), floors: List.filled(width, Wall.favorite) }
}

// The recent rows and then the held ones, as they were drawn, without the newest.
fn HoldingMender.rows_above_newest(self) -> List<Row> {
  proved require not @is_finished and not @held.is_empty()
  claim result == @drawn[@printed.size - @recent.size..@drawn.size - 1]
  claim is_rectangle(result, @top.size)

  @recent.map(printout => printout.drawn) + @held[..@held.size - 1]
}

// The rows that were printed before this recent one.
fn HoldingMender.printed_above(self, at: Size) -> ProofOnly<List<Row>> {
  proved require not @is_finished and at < @recent.size
  claim result == @printed[..@printed.size - @recent.size + at]
  claim is_rectangle(result, @top.size) and remembers(@recent[at].regions, result)

  proof_only(@printed[..@printed.size - @recent.size + at])
}

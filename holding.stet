// Keeps a few rows back, so that each is mended with the next ones in view.
part of mender

type Hold = Int where 0 <= it <= 100

// One maze that's being drawn, whose rows come back a few rows late. Its memory grows with the hold
// and the width, but not with the rows that have been printed.
pub type HoldingMender {
  pub readonly top: List<Wall>,
  pub readonly hold: Hold,
  regions: Regions,
  // The rows that have been accepted and haven't come back yet, from the top down.
  pub readonly held: List<Row> = [],
  // The rows that have come back and saw a row that hasn't. There are at most `hold` of them.
  recent: List<Printout> = [],
  pub readonly is_finished: Bool = false,
  // The rows that have been accepted and not taken back, and those that were returned. Only the
  // proofs have these.
  pub readonly drawn: ProofOnly<List<Row>> = proof_only([]),
  pub readonly printed: ProofOnly<List<Row>> = proof_only([]),
}
  // Every row of the drawing has either come back, mended, or is still held.
  claim @printed.size <= @drawn.size and @held == @drawn[@printed.size..]
  claim is_mending_of(@printed, @drawn[..@printed.size])
  // The finished maze has exactly one route between any two cells, and its bottom edge is as drawn.
  claim if @is_all_printed() {
    is_perfect(@printed) and @printed.last()?.floors == @drawn.last()?.floors
  }
  // No such maze could be made of the drawing by altering fewer walls.
  claim if @is_all_printed() { alters_fewest(@drawn, @printed, @top.size) }
  claim @regions.width() == @top.size
    and is_rectangle(@drawn, @top.size)
    and is_rectangle(@printed, @top.size)
  claim if not @is_all_printed() { remembers(@regions, @printed) }
  claim if not @is_all_printed() {
    paper_joins_pieces(@drawn, @printed, @top.size, @is_finished)
  }
  claim if not @is_finished { recalls(@recent, @drawn, @printed, @top.size) }
  claim if not @is_finished { rests_on_rows_seen(@recent, @drawn, @printed) }

// Starts a maze with this top edge, which keeps `hold` rows back. A hold of 0 gives the same
// answers as a `Mender`.
export fn HoldingMender.new(top: [Wall], hold: Int) -> HoldingMender fails Problem {
  claim never panics
  claim terminates
  claim succeeds == (1 <= top.size <= 1 << 32 and 0 <= hold <= 100)
  claim if succeeds {
    result.top == top and result.hold == hold and result.drawn.is_empty() and not result.is_finished
  }

  width = Width.of(top.size) else fail :bad_width
  rows = Hold.of(hold) else fail :bad_hold
  HoldingMender { top: copy top, hold: rows, regions: Regions.new(width) }
}

// Takes a row that isn't known to be the last. Returns the row that's `hold` above it, or nothing
// if there's none or it has come back already.
export fn HoldingMender.push(edit self, sides: [Wall], floors: [Wall]) -> List<MendedRow>
    fails Problem {
  claim never panics except [too_many_rows]
  claim terminates
  claim succeeds == is_acceptable(old @top, old @is_finished, sides, floors)
  claim if fails { identical(self, old self) }
  claim if succeeds {
    @drawn == old @drawn + [Row { sides, floors }] and not @is_finished
  }

  claim if succeeds {
    result.size == Int((old @held).size >= @hold) and @has_returned(result, old self)
  }

  // proved.stet shows that this makes the row the top of a best mending of the rows in hand.
  claim if succeeds { @has_lost_only_what_was_needed((old @printed).size) }

  @hold_row(sides, floors)
  if @held.size > @hold { [@release()] } else { [] }
}

// Takes the last row, whose floors are the bottom edge. Returns all the rows that remain, in order.
export fn HoldingMender.finish(edit self, sides: [Wall], floors: [Wall]) -> List<MendedRow>
    fails Problem {
  claim never panics except [too_many_rows]
  claim terminates
  claim succeeds == is_acceptable(old @top, old @is_finished, sides, floors)
  claim if fails { identical(self, old self) }
  claim if succeeds { @drawn == old @drawn + [Row { sides, floors }] }
  claim if succeeds { @is_all_printed() and @has_returned(result, old self) }
  claim if succeeds { @has_lost_only_what_was_needed((old @printed).size) }
  claim if succeeds {
    loses_fewest(@drawn, @printed, (old @printed).size, @top.size, is_ended: true)
  }

  @hold_row(sides, floors)
  @stop()
}

// Ends the maze without another row. The newest row becomes the last, so its floors are printed as
// drawn. Returns all the rows that were held, in order.
export fn HoldingMender.stop(edit self) -> List<MendedRow> fails Problem {
  claim never panics except [too_many_rows]
  claim terminates
  claim succeeds == (not old @is_finished and not (old @held).is_empty())
  claim if fails { identical(self, old self) }
  claim @drawn == old @drawn
  claim if succeeds { @is_all_printed() and @has_returned(result, old self) }
  claim if succeeds { @has_lost_only_what_was_needed((old @printed).size) }
  claim if succeeds {
    loses_fewest(@drawn, @printed, (old @printed).size, @top.size, is_ended: true)
  }

  if @is_finished { fail :already_finished }
  if @held.is_empty() { fail :nothing_held }

  @is_finished = true
  var mended = List<MendedRow>()
  while not @held.is_empty() {
    // Each row that's printed is also returned.
    invariant @is_finished and @drawn == old @drawn and @has_returned(mended, old self)
    invariant @has_lost_only_what_was_needed((old @printed).size)
    decreases @held.size

    mended.push(@release())
  }

  proof ahead.losing_what_is_needed_is_fewest(
    @drawn,
    old @printed,
    @printed,
    @regions.width(),
    is_ended: true,
  )
  mended
}

// Adds a row under those that are held.
fn HoldingMender.hold_row(edit self, sides: [Wall], floors: [Wall]) fails Problem {
  row = checked_row(@top, @is_finished, sides, floors)
  proof a_new_row_changes_nothing(@recent, @drawn, @printed, row)
  @drawn = proof_only(@drawn + [row])
  @held.push(row)
}

// Mends the oldest row that's held.
fn HoldingMender.release(edit self) -> MendedRow {
  proved require not @held.is_empty()
  claim @has_returned([result], old self)
    and @drawn == old @drawn
    and @is_finished == old @is_finished
  claim every start in 0..=(old @printed).size {
    if (old self).has_lost_only_what_was_needed(start) { @has_lost_only_what_was_needed(start) }
  } by {
    fewest.one_more_row_of_favorites(@drawn, old @printed, result.walls, start)
    prove @printed[..start] == (old @printed)[..start]
      and old @held == [@drawn[(old @printed).size]] + @held
  }

  number = @regions.row
  before = copy @regions
  drawn = @held.remove(0)
  printed = doors.mend_between(edit @regions, @printed, drawn, @held, @is_finished)
  if @is_finished and @held.is_empty() {
    proof last_row_makes_a_tree(@printed, printed, old @regions, @regions)
    proof joining.the_last_row_alters_fewest(@drawn, @printed, printed)
  } else {
    @regions.descend(printed.floors)
    proof joining.joined_pieces_add_up(@drawn, @printed, printed, @is_finished)
  }

  @printed = proof_only(@printed + [printed])
  mended = MendedRow.of(@top, number, drawn, printed)
  printout = Printout { regions: before, drawn, printed, rows_seen: @held.size }
  spec latest = printout
  @recent.push(printout)
  if can_forget_oldest(@recent) { _ = @recent.remove(0) }
  if not @is_finished {
    proof one_more_printout(old @recent, @recent, @drawn, old @printed, latest, @top.size)
  }

  mended
}

pub spec fn HoldingMender.is_all_printed(self) -> Bool { @is_finished and @held.is_empty() }

// Just these rows have been printed since `before`, and each says truly what was done to it.
pub spec fn HoldingMender.has_returned(self, rows: [MendedRow], before: HoldingMender) -> Bool {
  start = before.printed.size
  @top == before.top
    and @hold == before.hold
    and before.printed.is_prefix_of(@printed)
    and @printed.size == start + rows.size
    and every at, row in rows {
      row.number == start + at
        and row.walls == @printed[start + at]
        and row.reports(@top, @drawn[start + at])
    }
}

// The favorites that were lost from row `start` on, and those that the held rows still have to
// lose, come to no more than had to be lost then.
pub spec fn HoldingMender.has_lost_only_what_was_needed(self, start: Int) -> Bool {
  width = @regions.width()
  0 <= start <= @printed.size
    and start <= @drawn.size
    and favorites_lost(@drawn, @printed, start)
        + favorites_needed(@printed, @held, width, @is_finished)
      <= favorites_needed(@printed[..start], @drawn[start..], width, @is_finished)
}

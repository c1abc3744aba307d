// How the index answers a query that asks for a piece's latch. The query may crack the piece or
// scan it, or else it helps or waits, and asks again.

part of cracking

// A query's request for the latch of whichever piece lies across `cut`.
internal data Request { cut: Int, ticket: Ticket, mode: Mode }

internal type Admission =
  | granted(Frozen<Piece>)
  | wait_for(Notify)
  | help_with(Share)  // The query keeps its place in line, and asks again afterward.
  | needless          // Another query's crack has left this cut between pieces, or on a shelf.

spec fn Admission.is_true_to(self, records: [Record], cut: Int) -> Bool {
  :granted(latched) = self else return true
  latched.span.low < cut <= latched.span.high and Section.piece(latched).is_part_of(records)
}

// What a query is to do with a piece. It still asks for a resting one as a writer, since that's how
// the latch counts it toward the rest.
table Approach | asks_as: Mode | served_as: Mode | is_skip: Bool {
  crack        | :write        | :write          | false
  scan         | :read         | :read           | false
  scan_crowded | :read         | :read           | true
  scan_resting | :write        | :read           | true
}

// Asks for a latch, and lowers the request's mode to `read` if the piece isn't to be split.
//
// A waiter calls this each time that it's woken. The piece is looked up anew, because the one that
// it was waiting for may have been split.
internal fn Index.try_latch(edit self, edit request: Request) -> Admission uses tasks {
  claim request.cut == old request.cut and result.is_true_to(@directory.records, request.cut)
  claim (result is :needless) == (@directory.section_across(request.cut) is not :piece(_))
  claim if result is :granted(latched) { @is_separated_around(latched.span) }

  // A query is given a piece just when it holds that piece's latch. It joins the line in the mode
  // that its request is left with.
  claim if @directory.section_across(request.cut) is :piece(piece) {
    @latches.get(piece.span) is some(latch)
      and (result is :granted(_)) == latch.is_held_with(request.ticket)
      and (latch.mode_of(request.ticket) == request.mode
        or ((old @latches).get(piece.span) is some(earlier)
          and earlier.mode_of(request.ticket) is not none))
  }

  // Nobody gets to write a piece that's below the minimum size.
  claim if result is :granted(latched) and request.mode is :write {
    latched.size >= @options.min_piece_size
  }

  // Nor one that's resting.
  claim if result is :granted(latched) and request.mode is :write {
    @latches.get(latched.span) is some(latch)
      and latch.scans_left == 0
      and latch.is_written_by(request.ticket)
  }

  :piece(piece) = @directory.section_across(request.cut) else return :needless
  edit latch = @latches.get_or_insert_by(piece.span, Latch.new)
  clear_stopped_queries(edit latch, edit @cracks, piece.span)

  approach = request.approach_to(piece, latch, @options)
  request.mode = approach.served_as
  if approach.is_skip { @skipped_cracks += 1 }
  if latch.try_acquire(request.ticket, approach.asks_as) { return :granted(piece) }
  @help_or_wait(piece.span, latch.changed)
}

// Nobody will finish a stopped crack, so its batches are freed, and no waiter helps with them.
fn clear_stopped_queries(edit latch: Latch, edit cracks: Map<KeyRange, Teamwork>, span: KeyRange) {
  if latch.clear_abandoned() { cracks.swap_remove(span) }
}

fn Request.approach_to(self, piece: Piece, latch: Latch, options: Options) -> Approach {
  // A query that has skipped stays a reader. Otherwise each split would let the crowd line up to
  // write again, one at a time.
  if @mode is :read or latch.has_reader(@ticket) { return :scan }
  if not options.may_split(piece.size) { return :scan }
  if latch.is_resting() { return :scan_resting }
  if latch.crowd_for(@ticket) >= options.crowd_size { :scan_crowded } else { :crack }
}

// A query that can't have the latch yet helps with any crack of its piece that has batches left.
fn Index.help_or_wait(edit self, span: KeyRange, changed: Notify) -> Admission {
  if edit @cracks.get(span) is some(work) and work.take_share(is_alone: false) is some(share) {
    :help_with(share)
  } else {
    :wait_for(changed)
  }
}

// Gives up a latch, or a place in its line.
internal fn Index.release(edit self, request: Request) uses tasks {
  // If a waiter's piece has been split, its place went with the old latch.
  :piece(piece) = @directory.section_across(request.cut) else return
  edit latch = @latches.get(piece.span) else return
  latch.release(request.ticket)
  if latch.is_idle() and not latch.has_rested() { @latches.swap_remove(piece.span) }
}

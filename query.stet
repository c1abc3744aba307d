// What a query does at its two bounds. It holds one latch at a time, so queries can't deadlock.

part of cracking

// Cracks the pieces that contain the bounds of `range`, and calls `scan` on any that is left
// unsplit, with the keys to look for there. Returns the rest of the range, if there is any. Every
// section is wholly inside that or wholly outside it, and later splits can't change that.
fn crack_bounds(
  index: port Index,
  range: KeyRange,
  scan: nonblocking fn(Section, KeyRange),
) -> KeyRange? fails CancelReason uses tasks {
  var rest = range
  if crack_or_scan(index, rest.low, edge => scan(edge, rest)) is some(scanned) {
    rest = try rest.above(scanned.high)
  }

  // No key is above the greatest Int, so that bound needs no cut.
  upper_cut = rest.high.checked_add(1) else return rest
  if crack_or_scan(index, upper_cut, edge => scan(edge, rest)) is some(scanned) {
    rest = try rest.below(scanned.low)
  }

  rest
}

// Returns the span of the section that it scanned, or none if the keys are now separated at `cut`.
fn crack_or_scan(index: port Index, cut: Int, scan: nonblocking fn(Section)) -> KeyRange?
    fails CancelReason uses tasks {
  loop {
    match index.across(cut) {
      :nothing => return none
      :small(edge) => {
        scan(edge)
        return edge.span()
      }
      :splittable => {}
    }

    // A crack may leave the cut on a shelf, so after any query's crack this looks again.
    var request = Request { cut, ticket: Ticket.new(), mode: :write }
    edge = wait_for_latch(index, edit request) else continue
    match request.mode {
      :write => split_latched(index, edge, request)
      :read => {
        scan(:piece(edge))
        index.release(request)
        return edge.span
      }
    }
  }
}

// Cracks a piece whose latch the caller holds to write, and releases the latch.
fn split_latched(index: port Index, latched: Frozen<Piece>, request: Request) uses tasks {
  crack = Frozen.of(Crack.new(latched, request.cut, index.min_piece_size()))
  split = if crack.batch_count() == 0 {
    crack.finish([])
  } else {
    index.begin_crack(crack)
    while index.writers_share(latched.span) is some(share) { index.hand_in(share.deal()) }
    index.end_crack(latched.span).finish()
  }

  index.split(request.ticket, split)
}

// Returns the piece that it latched, or none if another query's crack has made that needless.
fn wait_for_latch(index: port Index, edit request: Request) -> Frozen<Piece>? fails CancelReason
    uses tasks {
  loop {
    match index.try_latch(edit request) {
      :granted(edge) => return edge
      :needless => return none
      :help_with(share) => index.hand_in(share.deal())
      :wait_for(changed) => if changed.wait() is :woke { continue }
    }

    if tasks.cancel_reason() is some(reason) {
      index.release(request)
      fail reason
    }
  }
}

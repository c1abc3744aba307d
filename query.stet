// What a query does at a cut, which is a bound of a count or a list, or an edge of a tally. It
// holds one latch at a time, so queries can't deadlock.

part of cracking

// Cracks the pieces that contain the bounds of `range`, and scans any that is left unsplit. Returns
// the part of the range that's still unread, if there is any. Every section is wholly inside that
// or wholly outside it, and later splits can't change that.
fn crack_bounds(index: port Index, range: KeyRange, edit found: any Findings) -> KeyRange?
    fails CancelReason uses tasks {
  proved require found.records() == []

  // Each record in the range has been found once, or else is still unread.
  claim every keys: List<Int> {
    if succeeds and answers_are_true_to(records_of(keys)) {
      is_accounted_for(records_of(keys), range, found.records(), result)
    }
  }

  claim if succeeds and result is some(unread) { was_seen_separated_around(unread) }

  var unread = range
  prove every keys: List<Int> { is_accounted_for(records_of(keys), range, [], range) } by {
    nothing_found_yet(records_of(keys), range)
  }

  if crack_or_scan(index, unread.low, unread, edit found) is some(scanned) {
    prove every keys: List<Int> {
      if answers_are_true_to(records_of(keys)) {
        is_accounted_for(records_of(keys), range, found.records(), unread.above(scanned.high))
      }
    } by {
      scanning_an_end(records_of(keys), range, [], found.records(), unread, scanned)
    }

    unread = try unread.above(scanned.high)
  }

  // No key is above the greatest Int, so that bound needs no cut.
  upper_cut = unread.high.checked_add(1) else return unread
  spec earlier = found.records()
  if crack_or_scan(index, upper_cut, unread, edit found) is some(scanned) {
    prove every keys: List<Int> {
      if answers_are_true_to(records_of(keys)) {
        is_accounted_for(records_of(keys), range, found.records(), unread.below(scanned.low))
      }
    } by {
      scanning_an_end(records_of(keys), range, earlier, found.records(), unread, scanned)
    }

    unread = try unread.below(scanned.low)
  }

  unread
}

// Returns the span of the section that it scanned for `range`, or none if the keys are now
// separated at `cut`.
fn crack_or_scan(
  index: port Index,
  cut: Int,
  range: KeyRange,
  edit found: any Findings,
) -> KeyRange? fails CancelReason uses tasks {
  claim if succeeds and result is none {
    found.records() == (old found).records() and was_seen_separated_at(cut)
  }

  claim if succeeds and result is some(scanned) {
    was_seen_separated_at(scanned.low) and was_seen_separated_at(scanned.high + 1)
  }

  claim every keys: List<Int> {
    if succeeds and answers_are_true_to(records_of(keys)) and result is some(scanned) {
      scanned.straddles(cut)
        and adds_scan((old found).records(), found.records(), records_of(keys), range, scanned)
    }
  }

  unsplit = try crack_at(index, cut)
  scan_at_bound(unsplit.section, range, edit found)
  unsplit.release(index)
  unsplit.section.span()
}

fn scan_at_bound(section: Section, range: KeyRange, edit found: any Findings) {
  claim every keys: List<Int> {
    if section.is_part_of(records_of(keys)) {
      adds_scan((old found).records(), found.records(), records_of(keys), range, section.span())
    }
  }

  found.add(section, range)
}

// A section that a query has to scan, since it's too small to split, or is crowded or resting.
// `request` holds its latch to read, if it needs one.
data Unsplit { section: Section, request: Request? }

fn Unsplit.release(self, index: port Index) uses tasks {
  if @request is some(request) { index.release(request) }
}

// Returns none once the keys are separated at `cut`. Otherwise the caller scans the section that
// still lies across it, and then releases that.
fn crack_at(index: port Index, cut: Int) -> Unsplit? fails CancelReason uses tasks {
  claim if succeeds and result is none { was_seen_separated_at(cut) }
  claim if succeeds and result is some(unsplit) {
    was_seen_separated_at(unsplit.section.span().low)
      and was_seen_separated_at(unsplit.section.span().high + 1)
  }

  claim every keys: List<Int> {
    if succeeds and answers_are_true_to(records_of(keys)) and result is some(unsplit) {
      unsplit.section.span().straddles(cut) and unsplit.section.is_part_of(records_of(keys))
    }
  }

  loop {
    match ask_across(index, cut) {
      :nothing => return none
      :small(section) => return Unsplit { section, request: none }
      :splittable => {}
    }

    // A crack may leave the cut on a shelf, so after any query's crack this looks again.
    var request = Request { cut, ticket: Ticket.new(), mode: :write }
    latched = wait_for_latch(index, edit request) else continue
    match request.mode {
      :write => split_latched(index, latched, request)
      :read => return Unsplit { section: :piece(latched), request }
    }
  }
}

// Cracks a piece whose latch the caller holds to write, and releases the latch.
fn split_latched(index: port Index, latched: Frozen<Piece>, request: Request) uses tasks {
  crack = Frozen.of(Crack.new(latched, request.cut, index.min_piece_size()))
  split = if crack.batch_count() == 0 {
    crack.finish([])
  } else {
    index.begin_crack(crack)
    while index.writers_share(latched.span) is some(share) { index.hand_in(share.deal()) }
    index.end_crack(latched.span).finish()
  }

  index.split(request.ticket, split)
}

// Returns the piece that it latched, or none if another query's crack has made that needless.
fn wait_for_latch(index: port Index, edit request: Request) -> Frozen<Piece>? fails CancelReason
    uses tasks {
  claim request.cut == old request.cut
  claim if succeeds and result is some(latched) {
    any ask_for_latch(_, asked) returned :granted(given) {
      asked.cut == request.cut and identical(given, latched)
    }
  }

  loop {
    match ask_for_latch(index, edit request) {
      :granted(latched) => return latched
      :needless => return none
      :help_with(share) => index.hand_in(share.deal())
      :wait_for(changed) => if changed.wait() is :woke { continue }
    }

    if tasks.cancel_reason() is some(reason) {
      index.release(request)
      fail reason
    }
  }
}

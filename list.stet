// How a list gathers the column's records: first at its bounds, and then between them.

part of cracking

// Gives `found` each of the column's records in `range`, once.
fn list_column(index: port Index, range: KeyRange, edit found: Listing) fails CancelReason
    uses tasks {
  proved require found.records() == []
  claim identical(found.delta, old found.delta)
  claim every keys: List<Int> {
    if succeeds and answers_are_true_to(records_of(keys)) {
      is_scan_of(found.records(), records_of(keys), range.low, range.high)
    }
  }

  var unread = crack_and_reserve(index, range, edit found)
  while unread is some(between) {
    invariant identical(found.delta, old found.delta)
    invariant if unread is some(keys) { was_seen_separated_around(keys) }
    invariant every keys: List<Int> {
      if answers_are_true_to(records_of(keys)) {
        is_accounted_for(records_of(keys), range, found.records(), unread)
      }
    }

    unread = list_first_stretch(index, between, edit found)
  }
}

// Does as `crack_bounds`, and makes room for the answer as soon as its size is known. A list that
// had to grow would be slower, and could end up with twice the memory that it needs.
fn crack_and_reserve(index: port Index, range: KeyRange, edit found: Listing) -> KeyRange?
    fails CancelReason uses tasks {
  proved require found.records() == []

  // This count doesn't depend on updates, and a wrong one could only waste memory. No proof relies
  // on it, so it needn't go through answers.stet.
  if index.count_column_if_settled(range) is some(size) {
    found.reserve_for(range, size)
    return crack_bounds(index, range, edit found)
  }

  between = try crack_bounds(index, range, edit found)
  found.reserve_for(between, ask_for_count(index, between))
  between
}

// Adds the first few sections of `between`, and returns the part of it that they leave.
fn list_first_stretch(index: port Index, between: KeyRange, edit found: Listing) -> KeyRange? {
  claim identical(found.delta, old found.delta)
  claim every keys: List<Int> {
    every range: KeyRange {
      if answers_are_true_to(records_of(keys))
          and is_accounted_for(records_of(keys), range, (old found).records(), between) {
        is_accounted_for(records_of(keys), range, found.records(), result)
      }
    }
  }

  stretch = ask_for_stretch(index, between)
  proof reading_a_stretch(found.records(), between, stretch)
  found.add_all(stretch.sections, stretch.span)
  between.above(stretch.span.high)
}

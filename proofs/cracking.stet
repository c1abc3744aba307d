// The terms and the lemmas that the proofs about whole queries need.

part of cracking

// Whether `found`, with the records in `unread`, are just those in `range`.
spec fn is_accounted_for(
  records: [Record],
  range: KeyRange,
  found: [Record],
  unread: KeyRange?,
) -> Bool {
  opaque
  is_scan_of(found + scan_in(records, unread), records, range.low, range.high)
}

spec fn scan_in(records: [Record], range: KeyRange?) -> [Record] {
  if range is some(keys) { scan(records, keys.low, keys.high) } else { [] }
}

// Whether `after` is `before`, followed by the records that are in both `range` and `span`.
spec fn adds_scan(
  before: [Record],
  after: [Record],
  records: [Record],
  range: KeyRange,
  span: KeyRange,
) -> Bool {
  opaque

  before.size <= after.size
    and after[..before.size] == before
    and is_scan_of(
      after[before.size..],
      records,
      max(span.low, range.low),
      min(span.high, range.high),
    )
}

proof fn nothing_found_yet(records: [Record], range: KeyRange) {
  claim is_accounted_for(records, range, [], range)
}

proof fn scanning_an_end(
  records: [Record],
  range: KeyRange,
  before: [Record],
  after: [Record],
  unread: KeyRange,
  span: KeyRange,
) {
  require is_accounted_for(records, range, before, unread)
  require adds_scan(before, after, records, unread, span)
  claim if span.has(unread.low) {
    is_accounted_for(records, range, after, unread.above(span.high))
  }

  claim if span.has(unread.high) {
    is_accounted_for(records, range, after, unread.below(span.low))
  }

  spec added = after[before.size..]
  if span.has(unread.low) {
    spec above = scan_in(records, unread.above(span.high))
    unread_is_found(records, range, before, unread, added + above)
  }

  // The same goes for the upper end.
  if span.has(unread.high) {
    spec below = scan_in(records, unread.below(span.low))
    prove is_scan_of(added + below, records, unread.low, unread.high)
  }
}

proof fn unread_is_found(
  records: [Record],
  range: KeyRange,
  found: [Record],
  unread: KeyRange,
  others: [Record],
) {
  require is_accounted_for(records, range, found, unread)
  require is_scan_of(others, records, unread.low, unread.high)
  claim is_scan_of(found + others, records, range.low, range.high)
}

proof fn reading_a_stretch(found: [Record], unread: KeyRange, stretch: Stretch) {
  spec span = stretch.span
  spec after = found + scan(all_contents(stretch.sections), span.low, span.high)

  claim every records: [Record] {
    every range: KeyRange {
      if is_accounted_for(records, range, found, unread) and stretch.is_true_to(records, unread) {
        is_accounted_for(records, range, after, unread.above(span.high))
      }
    }
  } by {
    if stretch.is_true_to(records, unread) {
      sections_are_a_scan(stretch.sections, records, span.low, span.high)
    }
  }
}

// Counts in a section become counts in the whole column by adding the records before it.
proof fn counts_carry_on(
  records: [Record],
  section: Section,
  cuts: [Int],
  scanned: [Size],
  below: [Size],
) {
  spec span = section.span()

  require section.is_part_of(records), every cut in cuts { span.straddles(cut) }
  require are_counts_below(scanned, section.contents(), cuts), below.size == cuts.size
  require every at, size in scanned { below[at] == count_below(records, span.low) + size }

  claim are_counts_below(below, records, cuts)

  prove every at, cut in cuts { below[at] == count_below(records, cut) } by {
    counts_inside(section, records, cut)
    prove count_below(section.contents(), cut) == scan(section.contents(), span.low, cut - 1).size
  }
}

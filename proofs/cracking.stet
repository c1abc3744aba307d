// The terms and the lemmas that the proofs about whole queries need.

part of cracking

// Whether `found`, with the records in `rest`, are just those in `range`.
spec fn is_accounted_for(
  records: [Record],
  range: KeyRange,
  found: [Record],
  rest: KeyRange?,
) -> Bool {
  opaque
  is_scan_of(found + scan_in(records, rest), records, range.low, range.high)
}

spec fn scan_in(records: [Record], range: KeyRange?) -> [Record] {
  if range is some(keys) { scan(records, keys.low, keys.high) } else { [] }
}

// Whether `after` is `before`, followed by the records that are in both `range` and `span`.
spec fn adds_scan(
  before: [Record],
  after: [Record],
  records: [Record],
  range: KeyRange,
  span: KeyRange,
) -> Bool {
  opaque

  before.size <= after.size
    and after[..before.size] == before
    and is_scan_of(
      after[before.size..],
      records,
      max(span.low, range.low),
      min(span.high, range.high),
    )
}

proof fn nothing_found_yet(records: [Record], range: KeyRange) {
  claim is_accounted_for(records, range, [], range)
}

proof fn scanning_an_end(
  records: [Record],
  range: KeyRange,
  before: [Record],
  after: [Record],
  rest: KeyRange,
  span: KeyRange,
) {
  require is_accounted_for(records, range, before, rest)
  require adds_scan(before, after, records, rest, span)
  claim if span.has(rest.low) {
    is_accounted_for(records, range, after, rest.above(span.high))
  }

  claim if span.has(rest.high) {
    is_accounted_for(records, range, after, rest.below(span.low))
  }

  spec added = after[before.size..]
  if span.has(rest.low) {
    spec above = scan_in(records, rest.above(span.high))
    rest_is_found(records, range, before, rest, added + above)
  }

  if span.has(rest.high) {
    spec below = scan_in(records, rest.below(span.low))
    prove is_scan_of(added + below, records, rest.low, rest.high)
  }
}

proof fn rest_is_found(
  records: [Record],
  range: KeyRange,
  found: [Record],
  rest: KeyRange,
  others: [Record],
) {
  require is_accounted_for(records, range, found, rest)
  require is_scan_of(others, records, rest.low, rest.high)
  claim is_scan_of(found + others, records, range.low, range.high)
}

proof fn reading_a_stretch(
  records: [Record],
  range: KeyRange,
  found: [Record],
  rest: KeyRange,
  stretch: Stretch,
) {
  spec span = stretch.span
  spec after = found + scan(all_contents(stretch.sections), span.low, span.high)

  require is_accounted_for(records, range, found, rest), stretch.is_true_to(records, rest)

  claim is_accounted_for(records, range, after, rest.above(span.high))

  sections_are_a_scan(stretch.sections, records, span.low, span.high)
}

// Counts in a section become counts in the whole column by adding the records before it.
proof fn counts_carry_on(
  records: [Record],
  section: Section,
  cuts: [Int],
  scanned: [Size],
  below: [Size],
) {
  spec span = section.span()

  require section.is_part_of(records), every cut in cuts { span.straddles(cut) }
  require are_counts_below(scanned, section.contents(), cuts), below.size == cuts.size
  require every at, size in scanned { below[at] == count_below(records, span.low) + size }

  claim are_counts_below(below, records, cuts)

  prove every at, cut in cuts { below[at] == count_below(records, cut) } by {
    counts_inside(section, records, cut)
    prove count_below(section.contents(), cut) == scan(section.contents(), span.low, cut - 1).size
  }
}

// The terms and the lemmas that the proofs about pieces and cracks need.

part of piece

spec fn is_batch_of(run: Run, records: [Record], batch: Int, batch_size: Int) -> Bool {
  spec (start, end) = (batch * batch_size, min(batch * batch_size + batch_size, records.size))
  0 <= start <= end and run.contents() == records[start..end]
}

proof fn batches_make_up(runs: [Run], records: [Record], batch_size: Int) {
  require batch_size > 0,
    every batch, each in runs { is_batch_of(each, records, batch, batch_size) }
  claim contents_of(runs) == records[..min(runs.size * batch_size, records.size)]
  claim every each in runs { each.size() <= batch_size }

  if runs.size > 0 { batches_make_up(runs[..runs.size - 1], records, batch_size) }
}

proof fn sizes_add_up(runs: [Run]) {
  claim runs.sum(each => each.size()) == contents_of(runs).size
}

// A record can only be in the first run that doesn't end before its number.
proof fn only_one_run_can_have(runs: [Run], at: Int, record: Record) {
  require is_in_number_order(contents_of(runs)), 0 <= at <= runs.size
  require at == 0 or last_number_of(runs[at - 1]) < record.number
  require at == runs.size or last_number_of(runs[at]) >= record.number
  claim is_only_run_for(runs, at, record)

  spec (earlier, later) = (contents_of(runs[..at]), contents_of(runs[at..]))
  if at > 0 {
    prove earlier == contents_of(runs[..at - 1]) + runs[at - 1].contents()
  }

  if at < runs.size {
    prove later == runs[at].contents() + contents_of(runs[at + 1..])
  }
}

spec fn is_only_run_for(runs: [Run], at: Int, record: Record) -> Bool {
  if runs.get(at) is some(run) {
    is_in_number_order(run.contents())
      and contents_of(runs).has(record) == run.contents().has(record)
  } else {
    not contents_of(runs).has(record)
  }
}

spec fn last_number_of(run: Run) -> Int { run.contents()[run.contents().size - 1].number }

// Dealing batches.

spec fn Piece.contents_in(self, batch: Batch) -> [Record] {
  if batch.start <= batch.end <= @runs.size {
    contents_of(@runs[batch.start..batch.end])
  } else {
    []
  }
}

// Whether the batches follow one another up to run `end`, and none is too large.
spec fn are_batches_of(batches: [Batch], piece: Piece, end: Int) -> Bool {
  start_of_batch(batches, batches.size) == end and every at, batch in batches {
    batch.start == start_of_batch(batches, at)
      and batch.start <= batch.end <= piece.runs.size
      and piece.contents_in(batch).size <= piece.batch_size
  }
}

spec fn start_of_batch(batches: [Batch], at: Int) -> Int { batches.get(at - 1)?.end else 0 }

spec fn Crack.contents_before(self, batch: Int) -> [Record] {
  contents_of(@whole.runs[..min(start_of_batch(@batches, batch), @whole.runs.size)])
}

spec fn portions_of(bucket: Int, numbers: [u16], portions: [Run]) -> [Run] {
  require numbers.size == portions.size

  last = portions.last() else return []
  earlier = portions_of(bucket, numbers[..numbers.size - 1], portions[..numbers.size - 1])
  if numbers[numbers.size - 1] == bucket { earlier + [last] } else { earlier }
}

// Whether the buckets before `end` have been given their share of `records`.
spec fn are_dealt(
  numbers: [u16],
  portions: [Run],
  records: [Record],
  plan: Plan,
  end: Int,
) -> Bool {
  numbers.size == portions.size and every b, bucket in plan.buckets {
    contents_of(portions_of(b, numbers, portions))
      == if b < end { scan(records, bucket.low, bucket.high) } else { [] }
  }
}

spec fn Dealt.is_from(self, records: [Record], plan: Plan) -> Bool {
  opaque
  are_dealt(@buckets, @portions, records, plan, plan.buckets.size)
}

// Whether each bucket's runs have its share of `records`.
spec fn Crack.has_sorted(self, buckets: [List<Run>], records: [Record]) -> Bool {
  buckets.size == @plan.buckets.size and every b, bucket in @plan.buckets {
    contents_of(buckets[b]) == scan(records, bucket.low, bucket.high)
      and every each in buckets[b] { each.size() <= @whole.batch_size }
  }
}

proof fn bucket_is_arranged(whole: Run, plan: Plan, arranged: Arrangement, b: Int) {
  spec bucket = plan.buckets[b]
  spec positions = arranged.positions[arranged.starts[b]..arranged.starts[b + 1]]

  require 0 <= b < plan.buckets.size, arranged.follows(plan, whole.keys.numbers())

  claim every position in positions {
    position < whole.size() and bucket.low <= whole.keys.numbers()[position] <= bucket.high
  }

  claim positions.map(position => whole.contents()[position])
    == scan(whole.contents(), bucket.low, bucket.high)

  positions_find_scan(whole.contents(), bucket.low, bucket.high)
}

proof fn dealing_a_portion(
  numbers: [u16],
  portions: [Run],
  records: [Record],
  plan: Plan,
  b: Int,
  portion: Run,
) {
  require 0 <= b < plan.buckets.size, b <= u16.max_value()
  require are_dealt(numbers, portions, records, plan, b)
  require portion.contents() == scan(records, plan.buckets[b].low, plan.buckets[b].high)
  claim are_dealt(numbers + [u16(b)], portions + [portion], records, plan, b + 1)
}

proof fn no_run_outgrows_all(runs: [Run]) {
  claim every each in runs { each.size() <= contents_of(runs).size }

  if runs.size > 0 { no_run_outgrows_all(runs[..runs.size - 1]) }
}

proof fn adding_a_batch(
  crack: Crack,
  at: Int,
  dealt: Dealt,
  earlier: [List<Run>],
  buckets: [List<Run>],
) {
  require crack.deals(at, dealt), crack.has_sorted(earlier, crack.contents_before(at))
  require buckets.size == earlier.size, dealt.buckets.size == dealt.portions.size
  require every b, runs in buckets {
    runs == earlier[b] + portions_of(b, dealt.buckets, dealt.portions)
  }

  claim crack.has_sorted(buckets, crack.contents_before(at + 1))

  spec batch = crack.batches[at]
  spec records = crack.whole.contents_in(batch)
  prove are_dealt(dealt.buckets, dealt.portions, records, crack.plan, crack.plan.buckets.size)

  prove every b in 0..buckets.size {
    every each in buckets[b] { each.size() <= crack.whole.batch_size }
  } by {
    no_run_outgrows_all(portions_of(b, dealt.buckets, dealt.portions))
  }
}

// Making parts.

spec fn Crack.may_make(self, part: Section) -> Bool {
  part.shelves_only_below(@min_piece_size)
    and not (part is :piece(_) and part.span().straddles(@cut))
    and (part.is_searchable() or not is_in_number_order(@whole.contents()))
}

// The greatest key that the buckets before `end` account for.
spec fn Crack.high_before(self, end: Int) -> Int {
  if 0 < end <= @plan.buckets.size { @plan.buckets[end - 1].high } else { @whole.span.low - 1 }
}

// Whether `parts` are those of the buckets before `end`.
spec fn Crack.has_made(self, parts: [Section], end: Int) -> Bool {
  opaque

  claim if result and end == @plan.buckets.size {
    make_up(parts, @whole.contents(), @whole.span.low, @whole.span.high)
      and every part in parts { @may_make(part) }
  } by {
    has_a_bucket(@plan)
    bucket_has_neighbors(@plan, @plan.buckets.size - 1)
  }

  claim if result { 0 <= end <= @plan.buckets.size }

  0 <= end <= @plan.buckets.size
    and make_up(parts, @whole.contents(), @whole.span.low, @high_before(end))
    and every part in parts { @may_make(part) }
}

proof fn no_parts_yet(crack: Crack) { claim crack.has_made([], 0) }

proof fn passing_a_bucket(crack: Crack, parts: [Section], b: Int) {
  spec (bucket, whole) = (crack.plan.buckets[b], crack.whole)

  require 0 <= b < crack.plan.buckets.size, crack.has_made(parts, b)
  require scan(whole.contents(), bucket.low, bucket.high).size == 0

  claim crack.has_made(parts, b + 1)

  bucket_has_neighbors(crack.plan, b)
  passing_no_records(parts, whole.contents(), whole.span.low, bucket.low - 1, bucket.high)
}

proof fn adding_a_part(crack: Crack, parts: [Section], first: Int, end: Int, part: Section) {
  spec (low, high) = (crack.plan.buckets[first].low, crack.plan.buckets[end - 1].high)

  require 0 <= first < end <= crack.plan.buckets.size, crack.has_made(parts, first)
  require is_scan_of(part.contents(), crack.whole.contents(), low, high)
  require low <= part.span().low, part.span().high <= high, crack.may_make(part)

  claim crack.has_made(parts + [part], end)

  bucket_has_neighbors(crack.plan, first)
  adding_a_section(parts, crack.whole.contents(), crack.whole.span.low, low - 1, part, high)
}

proof fn adding_a_piece(crack: Crack, parts: [Section], b: Int, part: Section) {
  spec bucket = crack.plan.buckets[b]

  require 0 <= b < crack.plan.buckets.size, crack.has_made(parts, b), part is :piece(_)
  require part.contents() == scan(crack.whole.contents(), bucket.low, bucket.high)

  claim crack.has_made(parts + [part], b + 1)

  if is_in_number_order(crack.whole.contents()) {
    scan_keeps_order(crack.whole.contents(), bucket.low, bucket.high)
  }

  adding_a_part(crack, parts, b, b + 1, part)
}

proof fn parts_replace_piece(parts: List<Section>, whole: Piece) {
  spec (low, high) = (whole.span.low, whole.span.high)

  require make_up(parts, whole.contents(), low, high)

  claim whole.has_parts(parts), is_permutation(all_contents(parts), whole.contents())

  sections_are_a_scan(parts, whole.contents(), low, high)
  prove every record in whole.contents() { low <= record.key <= high }
  prove any record in whole.contents() { record.key == low }
  prove any record in whole.contents() { record.key == high }
}

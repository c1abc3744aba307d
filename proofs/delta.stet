// The terms and the lemmas that the proofs about deltas need.

part of delta

// The records on a roll, in order of their numbers.
spec fn existing(roll: [Int?]) -> [Record] {
  last = roll.last() else return []
  earlier = existing(roll[..roll.size - 1])
  if last is some(key) {
    earlier + [Record { number: u32.wrap(roll.size - 1), key }]
  } else {
    earlier
  }
}

proof fn existing_are_on_the_roll(roll: [Int?], record: Record) {
  require roll.size <= 1 << 32
  claim existing(roll).count_of(record) == Int(is_on(roll, record))

  if roll.size > 0 { existing_are_on_the_roll(roll[..roll.size - 1], record) }
}

proof fn scans_are_plain(roll: [Int?], low: Int, high: Int) {
  claim numbers_of(scan(existing(roll), low, high)) == plain_scan(roll, low, high)
  claim scan(existing(roll), low, high).size == plain_count(roll, low, high)
  claim existing(roll).size == roll.count(slot => slot is not none)

  if roll.size > 0 { scans_are_plain(roll[..roll.size - 1], low, high) }
}

proof fn none_is_repeated(column: [Record], record: Record) {
  require is_in_number_order(column)
  claim column.count_of(record) == Int(column.has(record))

  if column.size > 0 { none_is_repeated(column[..column.size - 1], record) }
}

proof fn records_balance(delta: Delta, column: [Record], roll: [Int?]) {
  require delta.is_between(column, roll)
  claim is_permutation(existing(roll) + delta.removed.contents(), column + delta.added.contents())

  prove every record: Record {
    (existing(roll) + delta.removed.contents()).count_of(record)
      == (column + delta.added.contents()).count_of(record)
  } by {
    existing_are_on_the_roll(roll, record)
    none_is_repeated(column, record)
  }
}

proof fn counts_balance(delta: Delta, column: [Record], roll: [Int?], low: Int, high: Int) {
  spec (added, removed) = (delta.added.contents(), delta.removed.contents())

  require delta.is_between(column, roll)

  claim plain_count(roll, low, high) + scan(removed, low, high).size
    == scan(column, low, high).size + scan(added, low, high).size
  claim roll.count(slot => slot is not none) + removed.size == column.size + added.size

  records_balance(delta, column, roll)
  scans_are_plain(roll, low, high)
}

// How many of today's records are in the bands before `band`.
spec fn Delta.start_of_band(
  self,
  edges: [Int],
  in_column: [Size],
  column_size: Int,
  band: Int,
) -> Int {
  (added, removed) = (@added.contents(), @removed.contents())
  if band <= 0 { return 0 }
  if band > min(edges.size, in_column.size) { return column_size + added.size - removed.size }
  in_column[band - 1] + count_below(added, edges[band - 1]) - count_below(removed, edges[band - 1])
}

spec fn Delta.size_of_band(
  self,
  edges: [Int],
  in_column: [Size],
  column_size: Int,
  band: Int,
) -> Int {
  @start_of_band(edges, in_column, column_size, band + 1)
    - @start_of_band(edges, in_column, column_size, band)
}

proof fn bands_are_plain(roll: [Int?], edges: [Int], band: Int) {
  claim count_in_band(existing(roll), edges, band)
    == roll.count(slot => slot is some(key) and is_in_band(key, edges, band))

  if roll.size > 0 { bands_are_plain(roll[..roll.size - 1], edges, band) }
}

proof fn bands_balance(
  delta: Delta,
  column: [Record],
  roll: [Int?],
  edges: [Int],
  in_column: [Size],
) {
  require delta.is_between(column, roll),
    are_rising(edges),
    are_counts_below(in_column, column, edges)
  claim every band in 0..edges.size + 1 {
    delta.size_of_band(edges, in_column, column.size, band)
      == roll.count(slot => slot is some(key) and is_in_band(key, edges, band))
  } by {
    records_balance(delta, column, roll)
    bands_are_plain(roll, edges, band)
    bands_subtract(existing(roll), edges, band)
  }
}

// The numbers of those of `records` that are in `range`, without any that's been removed from it.
pub spec fn Delta.left_in(self, records: [Record], range: KeyRange) -> [RecordNumber] {
  sieve.left_in(records, @removed.contents(), range)
}

pub spec fn Delta.added_in(self, range: KeyRange) -> [RecordNumber] {
  numbers_of(scan(@added.contents(), range.low, range.high))
}

// Whether `numbers` are those of the records in `found` that haven't been removed, given that a
// number tells which record is meant.
pub spec fn Delta.are_remaining(self, numbers: [RecordNumber], found: [Record]) -> Bool {
  opaque

  if numbers_tell_records(found, @removed.contents()) {
    is_permutation(numbers, numbers_of(found.filter(record => not @removed.contents().has(record))))
  }
}

spec fn numbers_tell_records(records: [Record], others: [Record]) -> Bool {
  every record in records {
    every other in others { record.number != other.number or record == other }
  }
}

pub proof fn more_remain(
  delta: Delta,
  before: [RecordNumber],
  after: [RecordNumber],
  found: [Record],
  more: [Record],
  range: KeyRange,
) {
  spec scanned = scan(more, range.low, range.high)

  require delta.are_remaining(before, found)
  require is_permutation(after, before + delta.left_in(more, range))

  claim delta.are_remaining(after, found + scanned)

  spec removed = delta.removed.contents()
  spec gone = numbers_of(scan(removed, range.low, range.high))
  if numbers_tell_records(found + scanned, removed) {
    prove numbers_tell_records(found, removed)
    prove every record in scanned { gone.has(record.number) == removed.has(record) }
    prove delta.left_in(more, range)
      == numbers_of(scanned.filter(record => not removed.has(record)))
    spec kept = numbers_of(found.filter(record => not removed.has(record)))
    prove is_permutation(before, kept)
    prove numbers_of((found + scanned).filter(record => not removed.has(record)))
      == kept + delta.left_in(more, range)
    prove is_permutation(after, kept + delta.left_in(more, range))
  }
}

pub proof fn lists_balance(
  delta: Delta,
  column: [Record],
  roll: [Int?],
  found: [Record],
  numbers: [RecordNumber],
  range: KeyRange,
) {
  spec (low, high) = (range.low, range.high)

  require delta.is_between(column, roll), is_scan_of(found, column, low, high)
  require delta.are_remaining(numbers, found)

  claim is_permutation(numbers + delta.added_in(range), plain_scan(roll, low, high))

  spec removed = delta.removed.contents()
  spec added = scan(delta.added.contents(), low, high)
  spec kept = found.filter(record => not removed.has(record))
  prove is_permutation(numbers, numbers_of(kept)) by {
    prove every record in removed { column.has(record) }
    prove every record in found { column.has(record) }
    prove numbers_tell_records(found, removed)
  }

  prove every record: Record {
    (kept + added).count_of(record) == scan(existing(roll), low, high).count_of(record)
  } by {
    each_is_listed_once(delta, column, roll, found, low, high, record)
  }

  permutation_map(kept + added, scan(existing(roll), low, high), record => record.number)
  scans_are_plain(roll, low, high)
  prove is_permutation(numbers_of(kept + added), plain_scan(roll, low, high))
  prove numbers_of(kept + added) == numbers_of(kept) + delta.added_in(range)
}

proof fn each_is_listed_once(
  delta: Delta,
  column: [Record],
  roll: [Int?],
  found: [Record],
  low: Int,
  high: Int,
  record: Record,
) {
  spec gone = delta.removed.contents()
  spec added = scan(delta.added.contents(), low, high)
  spec kept = found.filter(each => not gone.has(each))

  require delta.is_between(column, roll), is_scan_of(found, column, low, high)

  claim (kept + added).count_of(record) == scan(existing(roll), low, high).count_of(record)

  spec is_wanted = low <= record.key <= high
  existing_are_on_the_roll(roll, record)
  none_is_repeated(column, record)
  count_of_positive(gone, record)
  prove gone.count_of(record) == Int(column.has(record) and not is_on(roll, record))
  prove added.count_of(record) == Int(is_wanted and is_on(roll, record) and not column.has(record))
}

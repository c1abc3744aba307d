// Records and their numbers, and what the claims are written in: lists of records, and plain scans
// of them.

// A record's position in the column that was indexed, counting from 0. Added records follow on.
pub type RecordNumber = u32

pub data Record { number: RecordNumber, key: Int }

// The record numbers from `first` to `last`, including both.
pub data Window { first: RecordNumber, last: RecordNumber }

pub fn Window.has(self, number: RecordNumber) -> Bool { (@first <= number) & (number <= @last) }

// Record `i` has the key `column[i]`.
pub spec fn records_of(column: [Int]) -> [Record] {
  opaque

  claim result.size == column.size
  claim every at, record in result { record == Record { number: u32.wrap(at), key: column[at] } }

  range_list(0, column.size).map(at => Record { number: u32.wrap(at), key: column[at] })
}

// A plain scan for the records whose keys are from `low` to `high`.
pub spec fn scan(records: [Record], low: Int, high: Int) -> [Record] {
  records.filter(record => low <= record.key <= high)
}

pub spec fn keys_of(records: [Record]) -> [Int] { records.map(record => record.key) }

pub spec fn numbers_of(records: [Record]) -> [RecordNumber] { records.map(record => record.number) }

pub spec fn is_in_number_order(records: [Record]) -> Bool {
  opaque

  every later in 0..records.size {
    every earlier in 0..later { records[earlier].number < records[later].number }
  }
}

pub proof fn column_is_in_order(column: [Int]) {
  require column.size <= 1 << 32
  claim is_in_number_order(records_of(column))
}

pub proof fn scan_keeps_order(records: [Record], low: Int, high: Int) {
  require is_in_number_order(records)
  claim is_in_number_order(scan(records, low, high))
}

// Whether `part` has just the records of `whole` that a scan finds, each once, in any order.
pub spec fn is_scan_of(part: [Record], whole: [Record], low: Int, high: Int) -> Bool {
  opaque
  is_permutation(part, scan(whole, low, high))
}

// Two lists give the same numbers if their records pass their scans at the same positions.
pub proof fn scans_match(
  one: [Record],
  low: Int,
  high: Int,
  other: [Record],
  other_low: Int,
  other_high: Int,
) {
  require one.size == other.size
  require every at, record in one {
    record.number == other[at].number
      and (low <= record.key <= high) == (other_low <= other[at].key <= other_high)
  }

  claim numbers_of(scan(one, low, high)) == numbers_of(scan(other, other_low, other_high))

  if one.size > 0 {
    scans_match(one[..one.size - 1], low, high, other[..one.size - 1], other_low, other_high)
  }
}

pub proof fn scan_stays_between(records: [Record], start: Int, end: Int, low: Int, high: Int) {
  require 0 <= start <= end <= records.size
  require every at, record in records { start <= at < end or not (low <= record.key <= high) }
  claim scan(records, low, high) == scan(records[start..end], low, high)
}

pub proof fn scans_add_up(records: [Record], low: Int, middle: Int, high: Int) {
  require low - 1 <= middle <= high
  claim scan(records, low, middle).size + scan(records, middle + 1, high).size
    == scan(records, low, high).size
}

// Scans of two ranges make a scan of both, if no record lies between them.
pub proof fn scans_join(
  whole: [Record],
  one: [Record],
  low: Int,
  one_high: Int,
  other: [Record],
  other_low: Int,
  high: Int,
) {
  require low - 1 <= one_high < other_low <= high + 1
  require every record in whole { not (one_high < record.key < other_low) }
  require is_scan_of(one, whole, low, one_high), is_scan_of(other, whole, other_low, high)
  claim is_scan_of(one + other, whole, low, high)
}

pub spec fn count_below(records: [Record], cut: Int) -> Int {
  opaque
  records.count(record => record.key < cut)
}

pub spec fn are_counts_below(counts: [Size], records: [Record], cuts: [Int]) -> Bool {
  counts.size == cuts.size and every at, cut in cuts { counts[at] == count_below(records, cut) }
}

pub spec fn are_rising(cuts: [Int]) -> Bool {
  every later in 0..cuts.size {
    every earlier in 0..later { cuts[earlier] < cuts[later] }
  }
}

// Band 0 is below the first cut, and each cut begins the next band.
pub spec fn is_in_band(key: Int, cuts: [Int], band: Int) -> Bool {
  0 <= band <= cuts.size
    and (band == 0 or cuts[band - 1] <= key)
    and (band == cuts.size or key < cuts[band])
}

pub spec fn count_in_band(records: [Record], cuts: [Int], band: Int) -> Int {
  records.count(record => is_in_band(record.key, cuts, band))
}

pub proof fn bands_subtract(records: [Record], cuts: [Int], band: Int) {
  require are_rising(cuts), 0 <= band <= cuts.size
  claim count_in_band(records, cuts, band)
    == (if band < cuts.size { count_below(records, cuts[band]) } else { records.size })
      - (if band > 0 { count_below(records, cuts[band - 1]) } else { 0 })
}

pub proof fn counts_subtract(records: [Record], low: Int, high: Int) {
  require low <= high + 1
  claim count_below(records, high + 1) - count_below(records, low) == scan(records, low, high).size
}

// Scanning part of a range gives the same records in `part` as in `whole`.
pub proof fn scan_of_a_scan(
  part: [Record],
  whole: [Record],
  low: Int,
  high: Int,
  from: Int,
  to: Int,
) {
  require is_scan_of(part, whole, low, high)
  claim is_scan_of(scan(part, from, to), whole, max(low, from), min(high, to))
  claim scan(part, from, to).size == scan(whole, max(low, from), min(high, to)).size
}

// An index on a column of numbers, which its own range queries build. Each query partitions the
// pieces that contain its two bounds, so later ones touch less. Any number of cores can ask at
// once.
//
//     locked port Grades = cracking.Index
//
//     with Grades = cracking.new([71, 95, 58, 88]) {
//       passed = cracking.count(Grades, 60, 100)    // 3
//       honors = cracking.records(Grades, 85, 100)  // 1 and 3, in any order
//     }

pub module

part index, query

import tasks { CancelReason, Notify }
import ./directory { Directory }
import ./key_range { KeyRange }
import ./latch { Latch, Mode, Ticket }
import ./piece { Crack, Piece, Split }
import ./record
import ./section { Section }
import ./teamwork { DealtShare, Share, Teamwork }

pub type RecordNumber = record.RecordNumber

// Record numbers have 32 bits, so an index holds at most 2^32 records.
pub data TooManyRecords {}

TooManyRecords is Shown {
  fn text(self) -> Text {
    "an index holds at most {piece.max_records.with_commas()} records"
  }
}

// Returns an index in which record `i` has the key `column[i]`. It sorts nothing.
pub fn new(column: [Int], options: Options = Options {}) -> Index fails TooManyRecords {
  if column.size > piece.max_records { fail TooManyRecords {} }
  Index { options, directory: Directory.new(column) }
}

// Counts the records whose keys are from `low` to `high`, including both. There are none if `low`
// is the greater. It fails only if its task is canceled or out of time when it has to wait.
pub fn count(column: port Index, low: Int, high: Int) -> Size fails CancelReason uses tasks {
  if low > high { return 0 }
  if column.count_if_settled(KeyRange { low, high }) is some(settled) { return settled }

  var total = 0
  rest =
    crack_bounds(column, KeyRange { low, high }, (edge, range) => { total += edge.count_in(range) })
  if rest is some(range) { total += column.count_ending_in(range) }
  total
}

// Returns the numbers of the records that `count` counts, in no particular order.
pub fn records(column: port Index, low: Int, high: Int) -> List<RecordNumber> fails CancelReason
    uses tasks {
  if low > high { return [] }

  var found = List<RecordNumber>()
  if column.count_if_settled(KeyRange { low, high }) is some(size) { found.reserve_exact(size) }
  rest = crack_bounds(
    column,
    KeyRange { low, high },
    (edge, range) => edge.collect_in(range, edit found),
  )
  if rest is some(range) {
    sections = column.sections_ending_in(range)
    found.reserve_exact(sections.sum(whole => whole.size()))
    for whole in sections { whole.collect_in(range, edit found) }
  }

  found
}

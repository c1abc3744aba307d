// One piece of the array, and the loops that scan it and crack it. A piece never changes.

part partition

import masks
import ./key_range { KeyRange }

// A record's position in the column that was indexed, counting from 0.
pub type RecordNumber = u32

pub const max_records = 1 << 32

// Record `records[i]` has the key `keys[i]`. The lists are apart so that a count reads only keys.
pub type Piece {
  pub readonly keys: List<Int>,
  pub readonly records: List<RecordNumber>,
  pub readonly span: KeyRange,  // From the least key to the greatest.
} where keys.size == records.size
  claim every key in @keys { @span.low <= key <= @span.high }
  claim @keys.has(@span.low) and @keys.has(@span.high)

// Returns a whole column as one piece.
pub fn Piece.of_column(take keys: List<Int>) -> Piece {
  require 0 < keys.size <= max_records
  claim result.keys == old keys
  claim every at, record in result.records { record == at }

  low = keys.min() else panic("the column isn't empty")
  high = keys.max() else panic("the column isn't empty")
  records = List.filled_by(keys.size, at => u32(at))
  Piece { keys, records, span: KeyRange { low, high } }
}

pub fn Piece.size(self) -> Size { @keys.size }

pub simd fn Piece.count_in(self, range: KeyRange) -> Size {
  claim result == @keys.count(key => range.low <= key <= range.high)

  var count = 0
  for key in @keys { count += Int(range.has(key)) }
  count
}

// Adds the records whose keys are in `range` to `found`.
pub simd fn Piece.collect_in(self, range: KeyRange, edit found: List<RecordNumber>) {
  var start: Size = 0
  while start + 64 <= @size() {
    block = @keys[start..start + 64]
    var matches = masks.bitmask_x64(lane => range.has(block[lane]))
    while matches != 0 {
      found.push(@records[start + masks.first_set_bit(matches)])
      matches = masks.clear_first_set_bit(matches)
    }

    start += 64
  }

  for at in start..@size() {
    if range.has(@keys[at]) { found.push(@records[at]) }
  }
}

// One piece of the array, and the loops that scan it and crack it. A piece never changes.

part partition, proofs/piece

import masks
import ./key_range { KeyRange }

// A record's position in the column that was indexed, counting from 0.
pub type RecordNumber = u32

pub const max_records = 1 << 32

// Record `records[i]` has the key `keys[i]`. The lists are apart so that a count reads only keys.
pub type Piece {
  pub readonly keys: List<Int>,
  pub readonly records: List<RecordNumber>,
  pub readonly span: KeyRange,  // From the least key to the greatest.
} where keys.size == records.size
  claim every key in @keys { @span.low <= key <= @span.high }
  claim @keys.has(@span.low) and @keys.has(@span.high)

// Returns a whole column as one piece.
pub fn Piece.of_column(take keys: List<Int>) -> Piece {
  require 0 < keys.size <= max_records
  claim result.keys == old keys
  claim every at, record in result.records { record == at }

  low = keys.min() else panic("the column isn't empty")
  high = keys.max() else panic("the column isn't empty")
  records = List.filled_by(keys.size, at => u32(at))
  Piece { keys, records, span: KeyRange { low, high } }
}

pub fn Piece.size(self) -> Size { @keys.size }

pub simd fn Piece.count_in(self, range: KeyRange) -> Size {
  claim result == @keys.count(key => range.low <= key <= range.high)

  var count = 0
  for key in @keys { count += Int(range.has(key)) }
  count
}

// Adds the records whose keys are in `range` to `found`.
pub simd fn Piece.collect_in(self, range: KeyRange, edit found: List<RecordNumber>) {
  claim found == old found + @records_in(range.low, range.high)

  var start: Size = 0
  while start + 64 <= @size() {
    invariant found == old found + selected(@records, @keys, range.low, range.high, start)

    block = @keys[start..start + 64]
    matches = masks.bitmask_x64(lane => range.has(block[lane]))
    push_marked(edit found, @records[start..start + 64], matches)
    proof marks_select(@records, @keys, range.low, range.high, start, matches, 64)
    start += 64
  }

  for at in start..@size() {
    invariant found == old found + selected(@records, @keys, range.low, range.high, at)

    if range.has(@keys[at]) { found.push(@records[at]) }
  }
}

// Adds those of a block's records whose bits are set in `marks`.
inline fn push_marked(edit list: List<RecordNumber>, block: [RecordNumber], marks: u64) {
  require block.size == 64
  claim list == old list + marked(block, marks, 64)

  var left = marks
  spec var from = 0
  while left != 0 {
    invariant are_bits_from(left, marks, from)
    invariant list == old list + marked(block, marks, from)

    next = masks.first_set_bit(left)
    list.push(block[next])
    left = masks.clear_first_set_bit(left)
    proof clear_bits_add_nothing(block, marks, from, next)
    spec from = next + 1
  }

  proof clear_bits_add_nothing(block, marks, from, 64)
}

// The records whose keys are from `low` to `high`, and those keys in the same order.
pub spec fn Piece.records_in(self, low: Int, high: Int) -> [RecordNumber] {
  selected(@records, @keys, low, high, @keys.size)
}

pub spec fn Piece.keys_in(self, low: Int, high: Int) -> [Int] {
  selected(@keys, @keys, low, high, @keys.size)
}

// A plain scan of the first `end` items, for those whose keys are from `low` to `high`.
pub spec fn selected<T: Exact>(items: [T], keys: [Int], low: Int, high: Int, end: Int) -> [T] {
  require items.size == keys.size, 0 <= end <= keys.size
  claim result.size == keys[..end].count(key => low <= key <= high)

  if end == 0 { return [] }
  earlier = selected(items, keys, low, high, end - 1)
  if low <= keys[end - 1] <= high { earlier + [items[end - 1]] } else { earlier }
}

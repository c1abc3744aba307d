// Lemmas that connect the vector loops with `selected`, which goes one record at a time.

part of piece

// Those of a block's first `end` items whose bits are set in `marks`.
spec fn marked<T: Exact>(block: [T], marks: u64, end: Int) -> [T] {
  require 0 <= end <= block.size, block.size == 64

  if end == 0 { return [] }
  earlier = marked(block, marks, end - 1)
  if has_bit(marks, end - 1) { earlier + [block[end - 1]] } else { earlier }
}

// Whether `left` is `marks` without its bits below `from`.
spec fn are_bits_from(left: u64, marks: u64, from: Int) -> Bool {
  0 <= from <= 64 and every lane in 0..64 {
    has_bit(left, lane) == (lane >= from and has_bit(marks, lane))
  }
}

proof fn clear_bits_add_nothing<T: Exact>(block: [T], marks: u64, from: Int, end: Int) {
  require 0 <= from <= end <= 64, block.size == 64
  require every lane in from..end { not has_bit(marks, lane) }
  claim marked(block, marks, end) == marked(block, marks, from)
}

proof fn marks_select<T: Exact>(
  items: [T],
  keys: [Int],
  low: Int,
  high: Int,
  start: Int,
  marks: u64,
  end: Int,
) {
  require items.size == keys.size, 0 <= start, start + 64 <= keys.size, 0 <= end <= 64
  require every lane in 0..64 { has_bit(marks, lane) == (low <= keys[start + lane] <= high) }
  claim selected(items, keys, low, high, start + end)
    == selected(items, keys, low, high, start) + marked(items[start..start + 64], marks, end)

  if end > 0 { marks_select(items, keys, low, high, start, marks, end - 1) }
}

proof fn selected_keys(keys: [Int], low: Int, high: Int, end: Int) {
  require 0 <= end <= keys.size
  claim selected(keys, keys, low, high, end) == keys[..end].filter(key => low <= key <= high)
}

proof fn sides_keep_counts(
  records: [RecordNumber],
  keys: [Int],
  span: KeyRange,
  cut: Int,
  end: Int,
) {
  require records.size == keys.size, 0 <= end <= keys.size
  require every key in keys { span.low <= key <= span.high }
  claim every record: RecordNumber {
    selected(records, keys, span.low, cut - 1, end).count_of(record)
        + selected(records, keys, cut, span.high, end).count_of(record)
      == records[..end].count_of(record)
  }
}

// A survey's nearest keys start at the ends of Int, and change only to keys on their own side.
spec fn is_below_or_unset(nearest: Int, keys: [Int], cut: Int) -> Bool {
  nearest == Int.min_value() or (nearest < cut and keys.has(nearest))
}

spec fn is_above_or_unset(nearest: Int, keys: [Int], cut: Int) -> Bool {
  nearest == Int.max_value() or (nearest >= cut and keys.has(nearest))
}

spec fn is_no_nearer(key: Int, cut: Int, lower_high: Int, upper_low: Int) -> Bool {
  if key < cut { key <= lower_high } else { key >= upper_low }
}

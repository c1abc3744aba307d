// The vector loops over a Packed's words.
//
// Most lists are short, so these loops don't finish one item at a time. A last row that would run
// past the end is moved back instead, to overlap the one before it.

part of packed

// How many items a loop handles at once.
const lanes = 32

// How many items ahead a long list is fetched. The processor's own fetching stops at each page.
const read_ahead = 768

// This is enough for all of a typical run.
const lines_to_prefetch = 10

inline fn prefetch_start<W>(words: [W], words_per_line: Size) {
  for line in 0..min(words.size.ceil_div(words_per_line), lines_to_prefetch) {
    words.prefetch(line * words_per_line)
  }
}

// Returns where the row that includes `position` starts, among `size` items.
inline fn row_start(position: Size, size: Size) -> Size {
  require size >= lanes

  min(position, size - lanes)
}

// Returns the least and the greatest of `items`, as `measure` gives them.
inline fn extremes<T, N: Plain + Ordered>(items: [T], measure: fn(T) -> N) -> (N, N) {
  require items.size > 0

  var least = measure(items[0]), greatest = least
  if items.size < lanes {
    for item in items { least = min(least, measure(item)) }
    for item in items { greatest = max(greatest, measure(item)) }
    return (least, greatest)
  }

  var lows = [least; lanes], highs = [greatest; lanes]
  for next in 0..items.size by lanes {
    row = items[row_start(next, items.size)..][..lanes]
    for lane in 0..lanes {
      lows[lane] = min(lows[lane], measure(row[lane]))
      highs[lane] = max(highs[lane], measure(row[lane]))
    }
  }

  for lane in 0..lanes { least = min(least, lows[lane]) }
  for lane in 0..lanes { greatest = max(greatest, highs[lane]) }
  (least, greatest)
}

// Returns the span of some packed numbers, none of which is below `floor`.
simd fn span_of<W: Word>(words: [W], floor: Int) -> KeyRange {
  require words.size > 0

  first = W.low_bits_of(floor)
  (least, greatest) = extremes(words, word => word.minus(first))
  KeyRange { low: unpack(least.plus(first), floor), high: unpack(greatest.plus(first), floor) }
}

// Adds `convert` of each item to `out`.
inline fn add_converted<T, W: Word>(items: [T], convert: fn(T) -> W, edit out: List<W>) {
  if items.size < lanes {
    for item in items { out.push(convert(item)) }
    return
  }

  size_before = out.size
  for next in 0..items.size by lanes {
    start = row_start(next, items.size)
    row = items[start..][..lanes]
    items.prefetch(start + read_ahead)
    items.prefetch(start + read_ahead + lanes / 2)
    out.truncate(size_before + start)
    for lane in 0..lanes { out.push(convert(row[lane])) }
  }
}

// Adds `base` plus each number's distance above `least` to `out`.
simd fn add_rebased<From: Word, To: Word>(words: [From], least: Int, base: To, edit out: List<To>) {
  first = From.low_bits_of(least)
  add_converted(words, word => base.plus(To.low_bits_of(word.minus(first).to_int())), edit out)
}

// Returns `(word - origin) & mask` for the word at each of `positions`. `To` can't be the wider.
simd fn gather<From: Word, To: Word>(
  words: [From],
  positions: [u16],
  origin: To,
  mask: To,
) -> List<To> {
  if positions.size < lanes {
    return positions.map(position => narrow(words[position], origin, mask))
  }

  var gathered = List<To>(), row = [origin; lanes]
  gathered.reserve_exact(positions.size)
  for next in 0..positions.size by lanes {
    start = row_start(next, positions.size)
    wanted = positions[start..][..lanes]
    if are_consecutive(wanted) {
      stretch = words[wanted[0]..][..lanes]
      for lane in 0..lanes { row[lane] = To.low_bits_of(stretch[lane].to_int()) }
    } else {
      for lane in 0..lanes { row[lane] = To.low_bits_of(words[wanted[lane]].to_int()) }
    }

    for lane in 0..lanes { row[lane] = row[lane].minus(origin).masked(mask) }
    gathered.truncate(start)
    gathered.extend(row)
  }

  gathered
}

inline fn narrow<From: Word, To: Word>(word: From, origin: To, mask: To) -> To {
  To.low_bits_of(word.to_int()).minus(origin).masked(mask)
}

// Most rows of positions are, if a column is nearly in order.
inline fn are_consecutive(row: [u16]) -> Bool {
  require row.size == lanes

  first = row[0]
  Int(first) + lanes - 1 == row[lanes - 1]
    and masks.bitmask_x32(lane => row[lane] != first + u16(lane)) == 0
}

// Returns `(position - origin) & mask` for each position.
simd fn narrow_positions<W: Word>(positions: [u16], origin: W, mask: W) -> List<W> {
  var words = List<W>()
  words.reserve_exact(positions.size)
  add_converted(positions, position => narrow(position, origin, mask), edit words)
  words
}

// Tests the words from position `start` on. For each row, it calls `visit` with a position, and a
// mask of the numbers from there on that are in `range`. That has to be within the words' span.
inline fn match_rows<W: Word>(words: [W], start: Size, range: KeyRange, visit: fn(Size, u64)) {
  low = W.low_bits_of(range.low)
  width = W.low_bits_of(range.high).minus(low)
  if words.size < lanes {
    for position in start..words.size { visit(position, u64(words[position].minus(low) <= width)) }
    return
  }

  for next in start..words.size by lanes {
    first = row_start(next, words.size)
    row = words[first..][..lanes]
    visit(next, u64(masks.bitmask_x32(lane => row[lane].minus(low) <= width)) >> (next - first))
  }
}

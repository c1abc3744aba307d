// The vector loops over a Packed's words.
//
// Most lists are short, so these loops don't finish one item at a time. A last row that would run
// past the end is moved back instead, to overlap the one before it.

part of packed

// How many items a loop handles at once.
const lanes = 32

// How many items ahead a long list is fetched. The processor's own fetching stops at each page.
const read_ahead = 768

// This is enough for all of a typical run.
const lines_to_prefetch = 10

inline fn prefetch_start<W>(words: [W], words_per_line: Size) {
  for line in 0..min(words.size.ceil_div(words_per_line), lines_to_prefetch) {
    words.prefetch(line * words_per_line)
  }
}

// Returns where the row that includes `position` starts, among `size` items.
inline fn row_start(position: Size, size: Size) -> Size {
  require size >= lanes

  min(position, size - lanes)
}

// Returns the least and the greatest of `items`, as `measure` gives them.
inline fn extremes<T, N: Plain + Ordered>(items: [T], measure: fn(T) -> N) -> (N, N) {
  spec measures = items.map(item => measure(item))

  require items.size > 0
  claim every each in measures { result.0 <= each <= result.1 }
  claim measures.has(result.0) and measures.has(result.1)

  var least = measure(items[0]), greatest = least
  if items.size < lanes {
    for at, item in items {
      invariant measures.has(least) and every done in 0..at { least <= measures[done] }

      least = min(least, measure(item))
    }

    for at, item in items {
      invariant measures.has(greatest) and every done in 0..at { measures[done] <= greatest }

      greatest = max(greatest, measure(item))
    }

    return (least, greatest)
  }

  var lows = [least; lanes], highs = [greatest; lanes]
  for next in 0..items.size by lanes {
    invariant are_among(lows, measures) and are_among(highs, measures)
    invariant every done in 0..min(next, items.size) { is_between(lows, highs, measures[done]) }

    row = items[row_start(next, items.size)..][..lanes]
    for lane in 0..lanes {
      lows[lane] = min(lows[lane], measure(row[lane]))
      highs[lane] = max(highs[lane], measure(row[lane]))
    }
  }

  for lane in 0..lanes {
    invariant measures.has(least) and every done in 0..lane { least <= lows[done] }

    least = min(least, lows[lane])
  }

  for lane in 0..lanes {
    invariant measures.has(greatest) and every done in 0..lane { highs[done] <= greatest }

    greatest = max(greatest, highs[lane])
  }

  (least, greatest)
}

// Returns the span of some packed numbers, none of which is below `floor`.
simd fn span_of<W: Word>(words: [W], floor: Int) -> KeyRange {
  require words.size > 0
  claim if every word in words { unpack(word, floor) >= floor } {
    is_span_of(result, words.map(word => unpack(word, floor)))
  }

  first = W.low_bits_of(floor)
  (least, greatest) = extremes(words, word => word.minus(first))
  KeyRange { low: unpack(least.plus(first), floor), high: unpack(greatest.plus(first), floor) }
}

// Adds `convert` of each item to `out`.
inline fn add_converted<T, W: Word>(items: [T], convert: fn(T) -> W, edit out: List<W>) {
  spec converted = items.map(item => convert(item))

  claim out == old out + converted

  if items.size < lanes {
    for item in items { out.push(convert(item)) }

    return
  }

  size_before = out.size
  for next in 0..items.size by lanes {
    start = row_start(next, items.size)
    row = items[start..][..lanes]
    items.prefetch(start + read_ahead)
    items.prefetch(start + read_ahead + lanes / 2)
    out.truncate(size_before + start)
    for lane in 0..lanes {
      invariant out == old out + converted[..start + lane]

      out.push(convert(row[lane]))
    }
  }
}

// Adds `base` plus each number's distance above `least` to `out`.
simd fn add_rebased<From: Word, To: Word>(words: [From], least: Int, base: To, edit out: List<To>) {
  claim out == old out + words.map(word => rebased(word, least, base))

  add_converted(words, word => rebased(word, least, base), edit out)
}

inline fn rebased<From: Word, To: Word>(word: From, least: Int, base: To) -> To {
  base.plus(To.low_bits_of(word.minus(From.low_bits_of(least)).to_int()))
}

// Returns `(word - origin) & mask` for the word at each of `positions`. `To` can't be the wider.
simd fn gather<From: Word, To: Word>(
  words: [From],
  positions: [u16],
  origin: To,
  mask: To,
) -> List<To> {
  claim result.size == positions.size
  claim every at, position in positions {
    if position < words.size { result[at] == narrow(words[position], origin, mask) }
  }

  if positions.size < lanes {
    return positions.map(position => narrow(words[position], origin, mask))
  }

  var gathered = List<To>(), row = [origin; lanes]
  gathered.reserve_exact(positions.size)
  for next in 0..positions.size by lanes {
    invariant gathered.size == min(next, positions.size)

    start = row_start(next, positions.size)
    wanted = positions[start..][..lanes]
    if are_consecutive(wanted) {
      adjacent = words[wanted[0]..][..lanes]
      for lane in 0..lanes { row[lane] = To.low_bits_of(adjacent[lane].to_int()) }
    } else {
      for lane in 0..lanes { row[lane] = To.low_bits_of(words[wanted[lane]].to_int()) }
    }

    for lane in 0..lanes { row[lane] = row[lane].minus(origin).masked(mask) }
    gathered.truncate(start)
    gathered.extend(row)
  }

  gathered
}

inline fn narrow<From: Word, To: Word>(word: From, origin: To, mask: To) -> To {
  To.low_bits_of(word.to_int()).minus(origin).masked(mask)
}

// Most rows of positions are, if a column is nearly in order.
inline fn are_consecutive(row: [u16]) -> Bool {
  require row.size == lanes
  claim if result {
    every lane in 0..lanes { row[lane] == row[0] + lane }
  }

  first = row[0]
  Int(first) + lanes - 1 == row[lanes - 1]
    and masks.bitmask_x32(lane => row[lane] != first + u16(lane)) == 0
}

// Returns `(position - origin) & mask` for each position.
simd fn narrow_positions<W: Word>(positions: [u16], origin: W, mask: W) -> List<W> {
  claim result == positions.map(position => narrow(position, origin, mask))

  var words = List<W>()
  words.reserve_exact(positions.size)
  add_converted(positions, position => narrow(position, origin, mask), edit words)
  words
}

// The loops below test the words from position `start` up to `end`. `range` has to be within the
// words' span.

inline fn count_hits<W: Word>(words: [W], start: Size, end: Size, range: KeyRange) -> Size {
  spec flags = hits(words, range)

  require start <= end <= words.size
  claim result == flags[start..end].count(flag => flag)

  var count = 0
  if end < lanes {
    for position in start..end { count += Int(is_hit(words[position], range)) }

    return count
  }

  for next in start..end by lanes {
    row = row_of_hits(words, next, end, range)
    proof mask_counts_flags(row, flags, next, min(lanes, end - next))
    count += row.count_ones()
  }

  count
}

inline fn collect_hits<W: Word>(
  words: [W],
  start: Size,
  end: Size,
  range: KeyRange,
  values: Packed,
  edit found: List<u32>,
) {
  spec flags = hits(words, range)

  require start <= end <= words.size, values.size == words.size
  claim found == old found + flagged(values.numbers(), flags, start, end)

  if end < lanes {
    for position in start..end {
      invariant found == old found + flagged(values.numbers(), flags, start, position)

      if is_hit(words[position], range) { found.push(u32(values.at(position))) }
    }

    return
  }

  for next in start..end by lanes {
    invariant found == old found + flagged(values.numbers(), flags, start, min(next, end))

    var left = row_of_hits(words, next, end, range)
    spec size = min(lanes, end - next)
    spec var from = 0
    while left != 0 {
      invariant every k in 0..64 { has_bit(left, k) == (from <= k < size and flags[next + k]) }
      invariant found == old found + flagged(values.numbers(), flags, start, next + from)

      lane = masks.first_set_bit(left)
      proof nothing_is_flagged(values.numbers(), flags, start, next + from, next + lane)
      found.push(u32(values.at(next + lane)))
      left = masks.clear_first_set_bit(left)
      spec from = lane + 1
    }

    proof nothing_is_flagged(values.numbers(), flags, start, next + from, next + size)
  }
}

// Returns a mask of the hits in the row that starts at `next`, and that stops at `end`.
inline fn row_of_hits<W: Word>(words: [W], next: Size, end: Size, range: KeyRange) -> u64 {
  require lanes <= end <= words.size, next < end
  claim is_mask_of(result, hits(words, range), next, min(lanes, end - next))

  first = row_start(next, end)
  row = words[first..][..lanes]
  mask = u64(masks.bitmask_x32(lane => is_hit(row[lane], range)))

  mask >> (next - first)
}

inline fn is_hit<W: Word>(word: W, range: KeyRange) -> Bool {
  low = W.low_bits_of(range.low)
  word.minus(low) <= W.low_bits_of(range.high).minus(low)
}

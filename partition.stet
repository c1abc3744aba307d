// Cracks a piece in two passes. The first measures the halves, and the second fills them.

part of piece

// The number of keys in the widest vector.
const lanes = 8

// Below this size, a piece is cheap enough to crack wherever a query asks.
const min_size_to_halve = 16_384
const sample_size = 15

// A half that's being filled.
data Half { keys: List<Int>, records: List<RecordNumber> }

// How many keys are below a cut, and the nearest key on each side of it.
data Survey { lower_size: Int, lower_high: Int, upper_low: Int }

// Partitions the records into those whose keys are below `cut`, and the rest.
//
// The halves are new pieces, so a query that's stopped partway loses nothing, and one that has the
// old piece can go on reading it. Partitioning in place was no faster, once each half had been
// given a list of its own size.
pub fn Piece.crack(self, cut: Int) -> (Piece, Piece) {
  require @span.straddles(cut)

  // Each record goes to its own side, with its own key.
  claim result.0.records == @records_in(@span.low, cut - 1)
    and result.0.keys == @keys_in(@span.low, cut - 1)
  claim result.1.records == @records_in(cut, @span.high)
    and result.1.keys == @keys_in(cut, @span.high)
  claim result.0.span.high < cut <= result.1.span.low
  claim result.0.span.low == @span.low and result.1.span.high == @span.high

  // No record is lost or duplicated.
  claim is_permutation(result.0.records + result.1.records, @records)

  sides = survey(@keys, cut)
  var lower = Half.with_room(sides.lower_size), upper = Half.with_room(@size() - sides.lower_size)
  @distribute(cut, edit lower, edit upper)
  proof selected_keys(@keys, @span.low, cut - 1, @keys.size)
  proof selected_keys(@keys, cut, @span.high, @keys.size)
  proof sides_keep_counts(@records, @keys, @span, cut, @keys.size)

  lower_span = KeyRange { low: @span.low, high: sides.lower_high }
  upper_span = KeyRange { low: sides.upper_low, high: @span.high }
  (
    Piece { keys: lower.keys, records: lower.records, span: lower_span },
    Piece { keys: upper.keys, records: upper.records, span: upper_span },
  )
}

// Whether two pieces' spans and sizes are those of this piece's halves.
pub fn Piece.has_halves(self, lower: Piece, upper: Piece) -> Bool {
  lower.span.low == @span.low
    and lower.span.high < upper.span.low
    and upper.span.high == @span.high
    and lower.size() + upper.size() == @size()
}

// Returns a cut near the middle of a large piece, if `cut` would only take a sliver off it.
//
// Queries that move steadily through the keys, as a histogram's do, would otherwise each partition
// nearly all that's left, and be slower than a plain scan.
pub fn Piece.halving_cut(self, cut: Int) -> Int? {
  require @span.straddles(cut)
  claim if result is some(middle) { @span.straddles(middle) }

  if @size() < min_size_to_halve { return none }
  stride = @size() / (sample_size + 1)
  sample = List.filled_by(sample_size, at => @keys[(at + 1) * stride]).sorted()
  if sample[0] < cut <= sample[sample_size - 1] { return none }

  // If most records have the least key, the nearest cut to the middle is just above it.
  max(sample[sample_size / 2], @span.low + 1)
}

simd fn survey(keys: [Int], cut: Int) -> Survey {
  claim is_below_or_unset(result.lower_high, keys, cut)
  claim is_above_or_unset(result.upper_low, keys, cut)
  claim every key in keys { is_no_nearer(key, cut, result.lower_high, result.upper_low) }

  var sizes = [0; lanes], highs = [Int.min_value(); lanes], lows = [Int.max_value(); lanes]
  var start: Size = 0
  while start + lanes <= keys.size {
    invariant start % lanes == 0 and start <= keys.size
    invariant every lane in 0..lanes {
      is_below_or_unset(highs[lane], keys, cut) and is_above_or_unset(lows[lane], keys, cut)
    }

    invariant every at in 0..start {
      is_no_nearer(keys[at], cut, highs[at % lanes], lows[at % lanes])
    }

    for lane in 0..lanes {
      invariant every each in 0..lanes {
        is_below_or_unset(highs[each], keys, cut) and is_above_or_unset(lows[each], keys, cut)
      }

      invariant every at in 0..start + lane {
        is_no_nearer(keys[at], cut, highs[at % lanes], lows[at % lanes])
      }

      key = keys[start + lane]
      sizes[lane] += Int(key < cut)
      highs[lane] = max(highs[lane], if key < cut { key } else { Int.min_value() })
      lows[lane] = min(lows[lane], if key < cut { Int.max_value() } else { key })
    }

    start += lanes
  }

  var lower_size = 0, lower_high = Int.min_value(), upper_low = Int.max_value()
  for lane in 0..lanes {
    lower_size += sizes[lane]
    lower_high = max(lower_high, highs[lane])
    upper_low = min(upper_low, lows[lane])
  }

  for at in start..keys.size {
    invariant is_below_or_unset(lower_high, keys, cut) and is_above_or_unset(upper_low, keys, cut)
    invariant every seen in 0..at { is_no_nearer(keys[seen], cut, lower_high, upper_low) }

    if keys[at] < cut {
      lower_size += 1
      lower_high = max(lower_high, keys[at])
    } else {
      upper_low = min(upper_low, keys[at])
    }
  }

  Survey { lower_size, lower_high, upper_low }
}

simd fn Piece.distribute(self, cut: Int, edit lower: Half, edit upper: Half) {
  proved require lower.has_selected(self, @span.low, cut - 1, 0)
  proved require upper.has_selected(self, cut, @span.high, 0)
  claim lower.has_selected(self, @span.low, cut - 1, @keys.size)
  claim upper.has_selected(self, cut, @span.high, @keys.size)

  var start: Size = 0
  while start + 64 <= @size() {
    // Each half has its share of the blocks so far.
    invariant lower.has_selected(self, @span.low, cut - 1, start)
      and upper.has_selected(self, cut, @span.high, start)

    keys = @keys[start..start + 64]
    records = @records[start..start + 64]
    below = masks.bitmask_x64(lane => keys[lane] < cut)
    lower.push_marked(keys, records, below)
    upper.push_marked(keys, records, ~below)
    proof marks_select(@keys, @keys, @span.low, cut - 1, start, below, 64)
    proof marks_select(@records, @keys, @span.low, cut - 1, start, below, 64)
    proof marks_select(@keys, @keys, cut, @span.high, start, ~below, 64)
    proof marks_select(@records, @keys, cut, @span.high, start, ~below, 64)
    start += 64
  }

  for at in start..@size() {
    // The same goes for the records that don't fill a block.
    invariant lower.has_selected(self, @span.low, cut - 1, at)
      and upper.has_selected(self, cut, @span.high, at)

    edit half = if @keys[at] < cut { lower } else { upper }
    half.keys.push(@keys[at])
    half.records.push(@records[at])
  }
}

fn Half.with_room(size: Size) -> Half {
  var half = Half { keys: [], records: [] }
  half.keys.reserve_exact(size)
  half.records.reserve_exact(size)
  half
}

// Adds those of a block's records whose bits are set in `marks`, with their keys.
inline fn Half.push_marked(edit self, keys: [Int], records: [RecordNumber], marks: u64) {
  require keys.size == 64, records.size == 64
  claim @keys == old @keys + marked(keys, marks, 64)
  claim @records == old @records + marked(records, marks, 64)

  var left = marks
  spec var from = 0
  while left != 0 {
    invariant are_bits_from(left, marks, from)
    invariant @keys == old @keys + marked(keys, marks, from)
    invariant @records == old @records + marked(records, marks, from)

    next = masks.first_set_bit(left)
    @keys.push(keys[next])
    @records.push(records[next])
    left = masks.clear_first_set_bit(left)
    proof clear_bits_add_nothing(keys, marks, from, next)
    proof clear_bits_add_nothing(records, marks, from, next)
    spec from = next + 1
  }

  proof clear_bits_add_nothing(keys, marks, from, 64)
  proof clear_bits_add_nothing(records, marks, from, 64)
}

// Whether it has what a plain scan finds among a piece's first `end` records.
spec fn Half.has_selected(self, whole: Piece, low: Int, high: Int, end: Int) -> Bool {
  0 <= end <= whole.keys.size
    and @keys == selected(whole.keys, whole.keys, low, high, end)
    and @records == selected(whole.records, whole.keys, low, high, end)
}

// Cracks a piece in two passes. The first measures the halves, and the second fills them.

part of piece

// The number of keys in the widest vector.
const lanes = 8

// Below this size, a piece is cheap enough to crack wherever a query asks.
const min_size_to_halve = 16_384
const sample_size = 15

// A half that's being filled.
data Half { keys: List<Int>, records: List<RecordNumber> }

// How many keys are below a cut, and the nearest key on each side of it.
data Survey { lower_size: Int, lower_high: Int, upper_low: Int }

// Partitions the records into those whose keys are below `cut`, and the rest.
//
// The halves are new pieces, so a query that's stopped partway loses nothing, and one that has the
// old piece can go on reading it. Partitioning in place was no faster, once each half had been
// given a list of its own size.
pub fn Piece.crack(self, cut: Int) -> (Piece, Piece) {
  require @span.straddles(cut)

  sides = survey(@keys, cut)
  var lower = Half.with_room(sides.lower_size), upper = Half.with_room(@size() - sides.lower_size)
  @distribute(cut, edit lower, edit upper)
  (
    lower.into_piece(KeyRange { low: @span.low, high: sides.lower_high }),
    upper.into_piece(KeyRange { low: sides.upper_low, high: @span.high }),
  )
}

// Returns a cut near the middle of a large piece, if `cut` would only take a sliver off it.
//
// Queries that move steadily through the keys, as a histogram's do, would otherwise each partition
// nearly all that's left, and be slower than a plain scan.
pub fn Piece.halving_cut(self, cut: Int) -> Int? {
  require @span.straddles(cut)
  claim if result is some(middle) { @span.straddles(middle) }

  if @size() < min_size_to_halve { return none }
  stride = @size() / (sample_size + 1)
  sample = List.filled_by(sample_size, at => @keys[(at + 1) * stride]).sorted()
  if sample[0] < cut <= sample[sample_size - 1] { return none }

  // If most records have the least key, the nearest cut to the middle is just above it.
  max(sample[sample_size / 2], @span.low + 1)
}

simd fn survey(keys: [Int], cut: Int) -> Survey {
  var sizes = [0; lanes], highs = [Int.min_value(); lanes], lows = [Int.max_value(); lanes]
  var start: Size = 0
  while start + lanes <= keys.size {
    for lane in 0..lanes {
      key = keys[start + lane]
      sizes[lane] += Int(key < cut)
      highs[lane] = max(highs[lane], if key < cut { key } else { Int.min_value() })
      lows[lane] = min(lows[lane], if key < cut { Int.max_value() } else { key })
    }

    start += lanes
  }

  var lower_size = 0, lower_high = Int.min_value(), upper_low = Int.max_value()
  for lane in 0..lanes {
    lower_size += sizes[lane]
    lower_high = max(lower_high, highs[lane])
    upper_low = min(upper_low, lows[lane])
  }

  for at in start..keys.size {
    if keys[at] < cut {
      lower_size += 1
      lower_high = max(lower_high, keys[at])
    } else {
      upper_low = min(upper_low, keys[at])
    }
  }

  Survey { lower_size, lower_high, upper_low }
}

simd fn Piece.distribute(self, cut: Int, edit lower: Half, edit upper: Half) {
  var start: Size = 0
  while start + 64 <= @size() {
    keys = @keys[start..start + 64]
    records = @records[start..start + 64]
    below = masks.bitmask_x64(lane => keys[lane] < cut)
    lower.push_marked(keys, records, below)
    upper.push_marked(keys, records, ~below)
    start += 64
  }

  for at in start..@size() {
    edit half = if @keys[at] < cut { lower } else { upper }
    half.push(@keys[at], @records[at])
  }
}

fn Half.with_room(size: Size) -> Half {
  var half = Half { keys: [], records: [] }
  half.keys.reserve_exact(size)
  half.records.reserve_exact(size)
  half
}

inline fn Half.push(edit self, key: Int, record: RecordNumber) {
  @keys.push(key)
  @records.push(record)
}

// Adds those of a block's records whose bits are set in `marks`.
inline fn Half.push_marked(edit self, keys: [Int], records: [RecordNumber], marks: u64) {
  require keys.size == 64, records.size == 64

  var left = marks
  while left != 0 {
    lane = masks.first_set_bit(left)
    @push(keys[lane], records[lane])
    left = masks.clear_first_set_bit(left)
  }
}

fn Half.into_piece(take self, span: KeyRange) -> Piece {
  Piece { keys: @keys, records: @records, span }
}

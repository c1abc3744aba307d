// Says where a crack cuts, and sorts positions into the *buckets* between those cuts.

import masks
import ./grid { Grid }
import ./key_range { KeyRange }
import ./packed { Packed }
import ./word { Word }

// The most keys that are arranged at once. Their positions fit in 16 bits, and they fit in a core's
// own cache.
pub const max_batch_size = 1 << 16

// How many keys are unpacked at a time.
const stretch_size = 2048

// How many bucket numbers fit in a vector.
const lanes = 16

pub type Plan {
  pub readonly grid: Grid,
  pub readonly cuts: List<Int>,  // Those inside the grid's cells, in ascending order.
  pub readonly buckets: List<KeyRange>,
}

// Bucket `b` has the keys at `positions[starts[b]..starts[b + 1]]`, which are in ascending order.
pub data Arrangement { positions: List<u16>, starts: List<u32> }

// Returns the positions of the buckets from `first` up to `end`.
pub fn Arrangement.positions_in(self, first: Size, end: Size) -> [u16] {
  @positions[@starts[first]..@starts[end]]
}

// Cuts between the grid's cells, and also at each of `wanted_cuts` that's inside its span.
pub fn Plan.new(grid: Grid, wanted_cuts: [Int]) -> Plan {
  var cuts = wanted_cuts
    .filter(cut => grid.span.has(cut) and grid.keys_of(grid.cell_of(cut)).straddles(cut))
    .sorted()
  cuts.dedup()

  var buckets = List.filled_by(grid.cell_count(), cell => grid.keys_of(cell))
  for cut in reverse cuts {
    cell = grid.cell_of(cut)
    KeyRange { low, high } = buckets[cell]
    buckets[cell] = KeyRange { low, high: cut - 1 }
    buckets.insert(cell + 1, KeyRange { low: cut, high })
  }

  Plan { grid, cuts, buckets }
}

pub fn Plan.arrange(self, keys: Packed) -> Arrangement {
  require keys.size <= max_batch_size

  // Measuring from the first cell that has any of the keys often makes 32 bits enough.
  first_cell = @grid.cell_of(keys.span.low)
  reach = KeyRange { low: @grid.keys_of(first_cell).low, high: keys.span.high }
  homes = if reach.width().bit_width() <= 32 and @grid.shift < 32 {
    @homes_of<u32>(keys, reach)
  } else {
    @homes_of<u64>(keys, reach)
  }

  starts = bucket_starts(homes, @buckets.size)
  Arrangement { positions: positions_by_bucket(homes, starts), starts }
}

// Returns each key's bucket. `reach` contains the keys, and begins where a cell does.
simd fn Plan.homes_of<W: Word>(self, keys: Packed, reach: KeyRange) -> List<u16> {
  first_bucket = u16(@grid.cell_of(reach.low) + @cuts.count(cut => cut <= reach.low))
  shift = @grid.shift
  var homes = List<u16>(), offsets = List<W>()
  homes.reserve_exact(keys.size)
  for start in 0..keys.size by stretch_size {
    offsets.clear()
    keys.add_offsets(start, min(start + stretch_size, keys.size), reach.low, edit offsets)
    for offset in offsets {
      homes.push(first_bucket + u16(offset.shifted_down(shift).to_int()))
    }

    for cut in @cuts {
      if reach.straddles(cut) {
        move_past(W.low_bits_of(cut).minus(W.low_bits_of(reach.low)), offsets, edit homes[start..])
      }
    }
  }

  homes
}

// Moves each key that's above a cut to the next bucket.
inline fn move_past<W: Word>(cut: W, offsets: [W], edit homes: [u16]) {
  require homes.size == offsets.size

  for at, offset in offsets { homes[at] += u16(offset >= cut) }
}

// In the next two loops, each update of a bucket's counter has to wait for the one before. So keys
// that are nearly in order go a vector at a time, wherever they all have the same bucket.

simd fn bucket_starts(homes: [u16], bucket_count: Size) -> List<u32> {
  var sizes = List.filled(bucket_count + 1, u32(0)), start: Size = 0
  while start + lanes <= homes.size {
    row = homes[start..start + lanes]
    if is_uniform(row) {
      sizes[row[0]] += lanes
    } else {
      for lane in 0..lanes { sizes[row[lane]] += 1 }
    }

    start += lanes
  }

  for home in homes[start..] { sizes[home] += 1 }

  var total: u32 = 0
  for edit size in sizes { total += replace(edit size, total) }
  sizes
}

simd fn positions_by_bucket(homes: [u16], starts: [u32]) -> List<u16> {
  require homes.size <= max_batch_size

  var positions = List.filled(homes.size, u16(0)), next = starts.list(), start: Size = 0
  while start + lanes <= homes.size {
    row = homes[start..start + lanes]
    if is_uniform(row) {
      first = next[row[0]]
      next[row[0]] = first + lanes
      edit places = positions[first..first + lanes]
      for lane in 0..lanes { places[lane] = u16(start + lane) }
    } else {
      for lane in 0..lanes {
        place(u16(start + lane), edit next[row[lane]], edit positions)
      }
    }

    start += lanes
  }

  for at in start..homes.size { place(u16(at), edit next[homes[at]], edit positions) }
  positions
}

inline fn place(position: u16, edit next: u32, edit positions: [u16]) {
  free = next
  positions[free] = position
  next = free + 1
}

inline fn is_uniform(row: [u16]) -> Bool {
  require row.size == lanes

  first = row[0]
  masks.bitmask_x16(lane => row[lane] != first) == 0
}

// Says where a crack cuts, and sorts positions into the *buckets* between those cuts.

import masks
import ./grid { Grid, Shift }
import ./key_range { KeyRange }
import ./packed { Packed }
import ./word { Word }

// The most keys that are arranged at once. Their positions fit in 16 bits, and they fit in a core's
// own cache.
pub const max_batch_size = 1 << 16

// How many keys are unpacked at a time.
const stretch_size = 2048

// How many keys, and how many of their bucket numbers, the vector loops handle at once.
const key_lanes = 32
const home_lanes = 16

pub type Plan {
  pub readonly grid: Grid,
  pub readonly cuts: List<Int>,  // Those inside the grid's cells, in ascending order.
  pub readonly buckets: List<KeyRange>,
}

// Bucket `b` has the keys at `positions[starts[b]..starts[b + 1]]`, which are in ascending order.
pub data Arrangement { positions: List<u16>, starts: List<u32> }

// Returns the positions of the buckets from `first` up to `end`.
pub fn Arrangement.positions_in(self, first: Size, end: Size) -> [u16] {
  @positions[@starts[first]..@starts[end]]
}

// Cuts between the grid's cells, and also at each of `wanted_cuts` that's inside its span.
pub fn Plan.new(grid: Grid, wanted_cuts: [Int]) -> Plan {
  var cuts = wanted_cuts
    .filter(cut => grid.span.has(cut) and grid.keys_of(grid.cell_of(cut)).straddles(cut))
    .sorted()
  cuts.dedup()

  var buckets = List.filled_by(grid.cell_count(), cell => grid.keys_of(cell))
  for cut in reverse cuts {
    cell = grid.cell_of(cut)
    KeyRange { low, high } = buckets[cell]
    buckets[cell] = KeyRange { low, high: cut - 1 }
    buckets.insert(cell + 1, KeyRange { low: cut, high })
  }

  Plan { grid, cuts, buckets }
}

pub fn Plan.arrange(self, keys: Packed) -> Arrangement {
  require keys.size <= max_batch_size

  // Measuring from the first cell that has any of the keys often makes 32 bits enough.
  first_cell = @grid.cell_of(keys.span.low)
  reach = KeyRange { low: @grid.keys_of(first_cell).low, high: keys.span.high }
  homes = if reach.width().bit_width() <= 32 and @grid.shift < 32 {
    @homes_of<u32>(keys, reach)
  } else {
    @homes_of<u64>(keys, reach)
  }

  starts = bucket_starts(homes, @buckets.size)
  Arrangement { positions: positions_by_bucket(homes, starts), starts }
}

// Returns each key's bucket. `reach` contains the keys, and begins where a cell does.
simd fn Plan.homes_of<W: Word>(self, keys: Packed, reach: KeyRange) -> List<u16> {
  first_bucket = u16(@grid.cell_of(reach.low) + @cuts.count(cut => cut <= reach.low))
  origin = W.low_bits_of(reach.low)
  cuts = @cuts.filter(cut => reach.straddles(cut)).map(cut => W.low_bits_of(cut).minus(origin))
  var homes = List<u16>(), offsets = List<W>()
  homes.reserve_exact(keys.size.round_up(key_lanes))
  offsets.reserve_exact(min(keys.size.round_up(key_lanes), stretch_size))
  for start in 0..keys.size by stretch_size {
    offsets.clear()
    keys.add_offsets(start, min(start + stretch_size, keys.size), reach.low, edit offsets)

    // The last row is padded, and the padding is dropped below.
    offsets.grow_to(offsets.size.round_up(key_lanes), W.low_bits_of(0))
    for next in 0..offsets.size by key_lanes {
      add_homes(offsets[next..][..key_lanes], @grid.shift, cuts, first_bucket, edit homes)
    }
  }

  homes.truncate(keys.size)
  homes
}

// A key is one bucket further on for each cell, and for each other cut, that's below it.
inline fn add_homes<W: Word>(
  offsets: [W],
  shift: Shift,
  cuts: [W],
  first_bucket: u16,
  edit homes: List<u16>,
) {
  require offsets.size == key_lanes

  var row = [W.low_bits_of(0); key_lanes], steps = [W.low_bits_of(0); key_lanes]
  for lane in 0..key_lanes { row[lane] = offsets[lane] }
  for lane in 0..key_lanes { steps[lane] = row[lane].shifted_down(shift) }
  for cut in cuts {
    for lane in 0..key_lanes {
      steps[lane] = steps[lane].plus(W.low_bits_of(Int(row[lane] >= cut)))
    }
  }

  for lane in 0..key_lanes { homes.push(first_bucket + u16(steps[lane].to_int())) }
}

// In the next two loops, each update of a bucket's counter has to wait for the one before. So keys
// that are nearly in order go a vector at a time, wherever they all have the same bucket.

simd fn bucket_starts(homes: [u16], bucket_count: Size) -> List<u32> {
  var sizes = List.filled(bucket_count + 1, u32(0)), start: Size = 0
  while start + home_lanes <= homes.size {
    row = homes[start..start + home_lanes]
    if is_uniform(row) {
      sizes[row[0]] += home_lanes
    } else {
      for lane in 0..home_lanes { sizes[row[lane]] += 1 }
    }

    start += home_lanes
  }

  for home in homes[start..] { sizes[home] += 1 }

  var total: u32 = 0
  for edit size in sizes { total += replace(edit size, total) }
  sizes
}

simd fn positions_by_bucket(homes: [u16], starts: [u32]) -> List<u16> {
  require homes.size <= max_batch_size

  var positions = List.filled(homes.size, u16(0)), next = starts.list(), start: Size = 0
  while start + home_lanes <= homes.size {
    row = homes[start..start + home_lanes]
    if is_uniform(row) {
      first = next[row[0]]
      next[row[0]] = first + home_lanes
      edit places = positions[first..first + home_lanes]
      for lane in 0..home_lanes { places[lane] = u16(start + lane) }
    } else {
      for lane in 0..home_lanes {
        place(u16(start + lane), edit next[row[lane]], edit positions)
      }
    }

    start += home_lanes
  }

  for at in start..homes.size { place(u16(at), edit next[homes[at]], edit positions) }
  positions
}

inline fn place(position: u16, edit next: u32, edit positions: [u16]) {
  free = next
  positions[free] = position
  next = free + 1
}

inline fn is_uniform(row: [u16]) -> Bool {
  require row.size == home_lanes

  first = row[0]
  masks.bitmask_x16(lane => row[lane] != first) == 0
}

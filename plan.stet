// Says where a crack cuts, and sorts positions into the *buckets* between those cuts.

part proofs/plan

import masks
import ./grid { Grid, Shift, shift_counts_cells }
import ./key_range { KeyRange }
import ./packed { Packed, low_bits }
import ./record { Record, keys_of, scan }
import ./word { Word }

// The most keys that are arranged at once. Their positions fit in 16 bits, and they fit in a core's
// own cache.
pub const max_batch_size = 1 << 16

// A bucket's number fits in 16 bits too.
const max_buckets = 1 << 16

// How many keys are unpacked at a time.
const chunk_size = 2048

// How many keys, and how many of their bucket numbers, the vector loops handle at once.
const key_lanes = 32
const home_lanes = 16

pub type Plan {
  pub readonly grid: Grid,
  pub readonly cuts: List<Int>,  // Those inside the grid's cells, in ascending order.
  pub readonly buckets: List<KeyRange>,
}
  // Each key of the grid's span is in just one bucket.
  claim are_buckets_of(@buckets, @grid, @cuts)

// Bucket `b` has the keys at `positions[starts[b]..starts[b + 1]]`, which are in ascending order.
pub data Arrangement { positions: List<u16>, starts: List<u32> }

// Whether each bucket of `plan` has just the positions that a plain scan of `keys` would give it.
pub spec fn Arrangement.follows(self, plan: Plan, keys: [Int]) -> Bool {
  @starts.size == plan.buckets.size + 1 and every b, bucket in plan.buckets {
    @starts[b] <= @starts[b + 1] <= @positions.size
      and @positions[@starts[b]..@starts[b + 1]] == positions_of(keys, bucket.low, bucket.high)
  }
}

// Where the keys from `low` to `high` are, in ascending order.
pub spec fn positions_of(keys: [Int], low: Int, high: Int) -> [Int] {
  claim result.size == keys.count(key => low <= key <= high)
  claim every at in result { 0 <= at < keys.size and low <= keys[at] <= high }

  last = keys.last() else return []
  earlier = positions_of(keys[..keys.size - 1], low, high)
  if low <= last <= high { earlier + [keys.size - 1] } else { earlier }
}

// Returns the positions of the buckets from `first` up to `end`.
pub fn Arrangement.positions_in(self, first: Size, end: Size) -> [u16] {
  @positions[@starts[first]..@starts[end]]
}

// Cuts between the grid's cells, and also at each of `wanted_cuts` that's inside its span.
pub fn Plan.new(grid: Grid, wanted_cuts: [Int]) -> Plan {
  claim result.grid == grid
  claim every cut in wanted_cuts {
    every bucket in result.buckets { not bucket.straddles(cut) }
  }

  var cuts = wanted_cuts
    .filter(cut => grid.span.has(cut) and grid.keys_of(grid.cell_of(cut)).straddles(cut))
    .sorted()
  cuts.dedup()
  prove every cut in cuts { is_inside_a_cell(grid, cut) }
  prove every cut in wanted_cuts { cuts.has(cut) or not is_inside_a_cell(grid, cut) }
  prove every later in 0..cuts.size {
    every earlier in 0..later { cuts[earlier] < cuts[later] }
  }

  var buckets = List.filled_by(grid.cell_count(), cell => grid.keys_of(cell))
  proof cells_are_buckets(buckets, grid)
  for at, cut in reverse cuts {
    invariant are_buckets_of(buckets, grid, cuts[at..])

    cell = grid.cell_of(cut)
    spec uncut = buckets
    proof cut_is_in_its_cells_bucket(uncut, grid, cuts[at + 1..], cut)
    KeyRange { low, high } = buckets[cell]
    buckets[cell] = KeyRange { low, high: cut - 1 }
    buckets.insert(cell + 1, KeyRange { low: cut, high })
    proof cutting_keeps_buckets(uncut, buckets, grid, cuts[at + 1..], cut)
    prove [cut] + cuts[at + 1..] == cuts[at..]
  }

  prove every cut in wanted_cuts {
    every bucket in buckets { not bucket.straddles(cut) }
  } by {
    no_bucket_straddles(buckets, grid, cuts, cut)
  }

  Plan { grid, cuts, buckets }
}

pub fn Plan.arrange(self, keys: Packed) -> Arrangement {
  require keys.size <= max_batch_size, @buckets.size <= max_buckets, @grid.span.covers(keys.span)
  claim result.follows(self, keys.numbers())

  // Measuring from the first cell that has any of the keys often makes 32 bits enough.
  first_cell = @grid.cell_of(keys.span.low)
  reach = KeyRange { low: @grid.keys_of(first_cell).low, high: keys.span.high }
  homes = if reach.width().bit_width() <= 32 and @grid.shift < 32 {
    @homes_of<u32>(keys, reach)
  } else {
    @homes_of<u64>(keys, reach)
  }

  starts = bucket_starts(homes, @buckets.size)
  positions = positions_by_bucket(homes, starts)
  proof sorted_by_home(self, keys.numbers(), homes, starts, positions)
  Arrangement { positions, starts }
}

// Returns each key's bucket. `reach` contains the keys, and begins where a cell does.
simd fn Plan.homes_of<W: Word>(self, keys: Packed, reach: KeyRange) -> List<u16> {
  proved require @buckets.size <= max_buckets, reach.covers(keys.span), can_measure<W>(@grid, reach)
  claim result.size == keys.size
  claim every at, key in keys.numbers() { result[at] == bucket_of(@grid, @cuts, key) }

  first_bucket = u16(@grid.cell_of(reach.low) + @cuts.count(cut => cut <= reach.low))
  origin = W.low_bits_of(reach.low)
  cuts = @cuts.filter(cut => reach.straddles(cut)).map(cut => W.low_bits_of(cut).minus(origin))
  prove every key in keys.numbers() {
    home_by_offset(low_bits<W>(key - reach.low), @grid.shift, cuts, first_bucket)
      == bucket_of(@grid, @cuts, key)
  } by {
    offset_gives_home<W>(self, reach, key)
  }

  var homes = List<u16>(), offsets = List<W>()
  homes.reserve_exact(keys.size.round_up(key_lanes))
  offsets.reserve_exact(min(keys.size.round_up(key_lanes), chunk_size))
  for start in 0..keys.size by chunk_size {
    invariant homes.size == start or (homes.size >= keys.size and start >= keys.size)
    invariant every at in 0..min(start, keys.size) {
      homes[at] == bucket_of(@grid, @cuts, keys.numbers()[at])
    }

    offsets.clear()
    keys.add_offsets(start, min(start + chunk_size, keys.size), reach.low, edit offsets)

    // The last row is padded, and the padding is dropped below.
    offsets.grow_to(offsets.size.round_up(key_lanes), W.low_bits_of(0))
    prove every at in start..min(start + chunk_size, keys.size) {
      home_by_offset(offsets[at - start], @grid.shift, cuts, first_bucket)
        == bucket_of(@grid, @cuts, keys.numbers()[at])
    }

    for next in 0..offsets.size by key_lanes {
      invariant homes.size == start + next
      invariant every at in 0..min(start + next, keys.size) {
        homes[at] == bucket_of(@grid, @cuts, keys.numbers()[at])
      }

      add_homes(offsets[next..][..key_lanes], @grid.shift, cuts, first_bucket, edit homes)
    }
  }

  homes.truncate(keys.size)
  homes
}

// A key is one bucket further on for each cell, and for each other cut, that's below it.
inline fn add_homes<W: Word>(
  offsets: [W],
  shift: Shift,
  cuts: [W],
  first_bucket: u16,
  edit homes: List<u16>,
) {
  require offsets.size == key_lanes
  claim homes.size == old homes.size + key_lanes
  claim every at in 0..homes.size {
    homes[at]
      == if at < old homes.size {
        (old homes)[at]
      } else {
        home_by_offset(offsets[at - old homes.size], shift, cuts, first_bucket)
      }
  }

  var row = [W.low_bits_of(0); key_lanes], steps = [W.low_bits_of(0); key_lanes]
  for lane in 0..key_lanes { row[lane] = offsets[lane] }
  for lane in 0..key_lanes { steps[lane] = row[lane].shifted_down(shift) }
  for at, cut in cuts {
    invariant every lane in 0..key_lanes { steps[lane] == steps_to(row[lane], shift, cuts[..at]) }

    for lane in 0..key_lanes {
      steps[lane] = steps[lane].plus(W.low_bits_of(Int(row[lane] >= cut)))
    }
  }

  for lane in 0..key_lanes { homes.push(first_bucket + u16(steps[lane].to_int())) }
}

// In the next two loops, each update of a bucket's counter has to wait for the one before. So keys
// that are nearly in order go a vector at a time, wherever they all have the same bucket.

simd fn bucket_starts(homes: [u16], bucket_count: Size) -> List<u32> {
  proved require every home in homes { home < bucket_count }
  claim result.size == bucket_count + 1 and are_starts_of(result, homes)

  var sizes = List.filled(bucket_count + 1, u32(0)), start: Size = 0
  while start + home_lanes <= homes.size {
    invariant every b, size in sizes { size == rank(homes, b, start) }

    row = homes[start..start + home_lanes]
    if is_uniform(row) {
      proof ranks_in_a_row(homes, start, start + home_lanes)
      sizes[row[0]] += home_lanes
    } else {
      for lane in 0..home_lanes {
        invariant every b, size in sizes { size == rank(homes, b, start + lane) }

        sizes[row[lane]] += 1
      }
    }

    start += home_lanes
  }

  for at in start..homes.size { sizes[homes[at]] += 1 }

  var total: u32 = 0
  for bucket, edit size in sizes {
    invariant total == start_of(homes, bucket)
    invariant every b in 0..bucket { sizes[b] == start_of(homes, b) }
    invariant every b in bucket..sizes.size { sizes[b] == rank(homes, b, homes.size) }

    total += replace(edit size, total)
  }

  sizes
}

simd fn positions_by_bucket(homes: [u16], starts: [u32]) -> List<u16> {
  require homes.size <= max_batch_size
  proved require are_starts_of(starts, homes), every home in homes { home < starts.size }
  claim result.size == homes.size and are_placed(result, homes, homes.size)

  var positions = List.filled(homes.size, u16(0)), next = starts.list(), start: Size = 0
  while start + home_lanes <= homes.size {
    invariant are_placed(positions, homes, start) and are_next(next, homes, start)

    row = homes[start..start + home_lanes]
    if is_uniform(row) {
      spec unfilled = positions
      proof ranks_in_a_row(homes, start, start + home_lanes)
      first = next[row[0]]
      next[row[0]] = first + home_lanes
      edit places = positions[first..first + home_lanes]
      for lane in 0..home_lanes { places[lane] = u16(start + lane) }
      proof placing_a_row(unfilled, positions, homes, start, home_lanes)
    } else {
      for lane in 0..home_lanes {
        invariant are_placed(positions, homes, start + lane) and are_next(next, homes, start + lane)

        proof placing_one(positions, homes, start + lane)
        place(u16(start + lane), edit next[row[lane]], edit positions)
      }
    }

    start += home_lanes
  }

  for at in start..homes.size {
    invariant are_placed(positions, homes, at) and are_next(next, homes, at)

    place(u16(at), edit next[homes[at]], edit positions)
  }

  positions
}

inline fn place(position: u16, edit next: u32, edit positions: [u16]) {
  free = next
  positions[free] = position
  next = free + 1
}

inline fn is_uniform(row: [u16]) -> Bool {
  require row.size == home_lanes
  claim if result {
    every home in row { home == row[0] }
  }

  first = row[0]
  masks.bitmask_x16(lane => row[lane] != first) == 0
}

// Each bucket lies in one cell, and is followed by the next key's.
pub proof fn bucket_has_neighbors(plan: Plan, b: Int) {
  spec bucket = plan.buckets[b]

  require 0 <= b < plan.buckets.size

  claim plan.grid.span.covers(bucket) and plan.grid.cell(bucket.low) == plan.grid.cell(bucket.high)
  claim if b == 0 {
    bucket.low == plan.grid.span.low
  } else {
    bucket.low == plan.buckets[b - 1].high + 1
      and (plan.cuts.has(bucket.low)
        or plan.grid.cell(bucket.low) == plan.grid.cell(bucket.low - 1) + 1)
  }

  claim b < plan.buckets.size - 1 or bucket.high == plan.grid.span.high

  prove bucket_of(plan.grid, plan.cuts, bucket.low) == b
  if b > 0 {
    prove bucket_of(plan.grid, plan.cuts, plan.buckets[b - 1].high) == b - 1
    prove bucket_of(plan.grid, plan.cuts, bucket.low - 1) == b - 1
  }
}

pub proof fn has_a_bucket(plan: Plan) { claim plan.buckets.size > 0 }

pub proof fn positions_find_scan(records: [Record], low: Int, high: Int) {
  claim positions_of(keys_of(records), low, high).map(at => records[at]) == scan(records, low, high)

  if records.size > 0 {
    spec earlier = records[..records.size - 1]
    positions_find_scan(earlier, low, high)
  }
}

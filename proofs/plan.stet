// The terms and the lemmas that the proofs about plans need.

part of plan

// A key is one bucket further on for each cell, and for each other cut, that's below it.
spec fn bucket_of(grid: Grid, cuts: [Int], key: Int) -> Int {
  grid.cell(key) + cuts_up_to(cuts, key)
}

spec fn cuts_up_to(cuts: [Int], key: Int) -> Int {
  opaque

  claim result >= 0

  cuts.count(cut => cut <= key)
}

spec fn is_inside_a_cell(grid: Grid, cut: Int) -> Bool {
  grid.span.low < cut <= grid.span.high and grid.start_of(grid.cell(cut)) < cut
}

// Whether the buckets make up the grid's span, and each has the keys that `bucket_of` gives it.
spec fn are_buckets_of(buckets: [KeyRange], grid: Grid, cuts: [Int]) -> Bool {
  opaque

  (every bucket in buckets { grid.span.covers(bucket) })
    and every key in grid.span.low..=grid.span.high {
      bucket_of(grid, cuts, key) < buckets.size and every b, bucket in buckets {
        (bucket.low <= key <= bucket.high) == (bucket_of(grid, cuts, key) == b)
      }
    }
}

proof fn more_cuts_further_on(cuts: [Int], one: Int, other: Int) {
  about cuts_up_to(cuts, one), cuts_up_to(cuts, other)
  claim if one <= other { cuts_up_to(cuts, one) <= cuts_up_to(cuts, other) }
}

proof fn passing_a_cut(cuts: [Int], key: Int) {
  claim (cuts_up_to(cuts, key - 1) < cuts_up_to(cuts, key)) == cuts.has(key)
}

proof fn cells_are_buckets(cells: [KeyRange], grid: Grid) {
  require cells.size == grid.cell(grid.span.high) + 1
  require every c, cell in cells {
    cell.low == grid.start_of(c) and cell.high == min(grid.start_of(c + 1) - 1, grid.span.high)
  }

  claim are_buckets_of(cells, grid, [])
}

proof fn cut_is_in_its_cells_bucket(buckets: [KeyRange], grid: Grid, cuts: [Int], cut: Int) {
  require are_buckets_of(buckets, grid, cuts), is_inside_a_cell(grid, cut)
  require every later in cuts { cut < later }
  claim grid.cell(cut) < buckets.size and buckets[grid.cell(cut)].straddles(cut)

  prove bucket_of(grid, cuts, cut) == grid.cell(cut)
  prove bucket_of(grid, cuts, cut - 1) == grid.cell(cut)
}

proof fn cutting_keeps_buckets(
  uncut: [KeyRange],
  buckets: [KeyRange],
  grid: Grid,
  cuts: [Int],
  cut: Int,
) {
  spec c = grid.cell(cut)

  require are_buckets_of(uncut, grid, cuts), c < uncut.size, uncut[c].straddles(cut)
  require buckets.size == uncut.size + 1
  require every b in 0..c { buckets[b] == uncut[b] }
  require buckets[c].low == uncut[c].low, buckets[c].high == cut - 1
  require buckets[c + 1].low == cut, buckets[c + 1].high == uncut[c].high
  require every b in c + 2..buckets.size { buckets[b] == uncut[b - 1] }

  claim are_buckets_of(buckets, grid, [cut] + cuts)
}

proof fn no_bucket_straddles(buckets: [KeyRange], grid: Grid, cuts: [Int], cut: Int) {
  require are_buckets_of(buckets, grid, cuts), cuts.has(cut) or not is_inside_a_cell(grid, cut)
  claim every bucket in buckets { not bucket.straddles(cut) }

  passing_a_cut(cuts, cut)
}

// Finding a key's bucket in vectors.

// Whether `reach` begins where a cell does, and a `W` holds any distance within it.
spec fn can_measure<W: Word>(grid: Grid, reach: KeyRange) -> Bool {
  grid.span.covers(reach)
    and reach.low == grid.start_of(grid.cell(reach.low))
    and (has_64_bits<W>() or (reach.width() < 1 << 32 and grid.shift < 32))
}

spec fn has_64_bits<W: Word>() -> Bool { low_bits<W>(1 << 32) != low_bits<W>(0) }

spec fn cells_in<W: Word>(offset: W, shift: Shift) -> W {
  if shift < 32 or has_64_bits<W>() { offset.shifted_down(shift) } else { low_bits<W>(0) }
}

spec fn steps_to<W: Word>(offset: W, shift: Shift, cuts: [W]) -> W {
  last = cuts.last() else return cells_in(offset, shift)
  steps_to(offset, shift, cuts[..cuts.size - 1]).plus(W.low_bits_of(Int(offset >= last)))
}

spec fn home_by_offset<W: Word>(offset: W, shift: Shift, cuts: [W], first_bucket: Int) -> Int {
  opaque
  first_bucket + steps_to(offset, shift, cuts).to_int()
}

proof fn offset_gives_home<W: Word>(plan: Plan, reach: KeyRange, key: Int) {
  spec origin = W.low_bits_of(reach.low)
  spec cuts =
    plan.cuts.filter(cut => reach.straddles(cut)).map(cut => W.low_bits_of(cut).minus(origin))
  spec offset = low_bits<W>(key - reach.low)
  spec first_bucket = bucket_of(plan.grid, plan.cuts, reach.low)

  require plan.buckets.size <= max_buckets, can_measure<W>(plan.grid, reach), reach.has(key)

  claim home_by_offset(offset, plan.grid.shift, cuts, first_bucket)
    == bucket_of(plan.grid, plan.cuts, key)

  spec cells = plan.grid.cell(key) - plan.grid.cell(reach.low)
  shift_counts_cells(plan.grid, plan.grid.cell(reach.low), key)
  prove bucket_of(plan.grid, plan.cuts, key) < max_buckets and cells >= 0
  cuts_by_offset<W>(plan.cuts, reach, key)
  steps_add_up(offset, plan.grid.shift, cuts)
}

proof fn cuts_by_offset<W: Word>(cuts: List<Int>, reach: KeyRange, key: Int) {
  spec origin = W.low_bits_of(reach.low)

  require reach.has(key), has_64_bits<W>() or reach.width() < 1 << 32

  claim cuts
      .filter(cut => reach.straddles(cut))
      .map(cut => W.low_bits_of(cut).minus(origin))
      .count(cut => low_bits<W>(key - reach.low) >= cut)
    == cuts_up_to(cuts, key) - cuts_up_to(cuts, reach.low)
}

proof fn steps_add_up<W: Word>(offset: W, shift: Shift, cuts: [W]) {
  spec total = cells_in(offset, shift).to_int() + cuts.count(cut => offset >= cut)

  require cells_in(offset, shift).to_int() >= 0, total < max_buckets

  claim steps_to(offset, shift, cuts).to_int() == total
}

// Sorting positions by their buckets, which are called their homes.

// How many of the first `end` homes are `bucket`.
spec fn rank(homes: [u16], bucket: Int, end: Int) -> Int {
  require 0 <= end <= homes.size
  claim result >= 0

  if end == 0 { 0 } else { rank(homes, bucket, end - 1) + Int(homes[end - 1] == bucket) }
}

spec fn start_of(homes: [u16], bucket: Int) -> Int {
  claim result >= 0

  if bucket <= 0 {
    0
  } else {
    start_of(homes, bucket - 1) + rank(homes, bucket - 1, homes.size)
  }
}

// Where a position belongs in the arrangement.
spec fn slot(homes: [u16], at: Int) -> Int {
  require 0 <= at < homes.size

  start_of(homes, homes[at]) + rank(homes, homes[at], at)
}

spec fn are_starts_of(starts: [u32], homes: [u16]) -> Bool {
  every b, start in starts { start == start_of(homes, b) }
}

spec fn are_next(next: [u32], homes: [u16], done: Int) -> Bool {
  0 <= done <= homes.size
    and every b, free in next { free == start_of(homes, b) + rank(homes, b, done) }
}

spec fn are_placed(positions: [u16], homes: [u16], done: Int) -> Bool {
  opaque

  0 <= done <= homes.size and every at in 0..done {
    slot(homes, at) < positions.size and positions[slot(homes, at)] == at
  }
}

proof fn ranks_in_a_row(homes: [u16], start: Int, end: Int) {
  require 0 <= start < end <= homes.size, every at in start..end { homes[at] == homes[start] }
  claim every b: Int {
    rank(homes, b, end) == rank(homes, b, start) + if b == homes[start] { end - start } else { 0 }
  }

  claim every at in start..end { slot(homes, at) == slot(homes, start) + (at - start) }

  if end > start + 1 { ranks_in_a_row(homes, start, end - 1) }
}

proof fn slots_differ(homes: [u16], one: Int, other: Int) {
  require 0 <= one < other < homes.size
  claim slot(homes, one) != slot(homes, other)
}

proof fn placing_one(positions: [u16], homes: [u16], at: Int) {
  require 0 <= at < homes.size <= max_batch_size, are_placed(positions, homes, at)
  claim if slot(homes, at) < positions.size {
    are_placed(positions.with_item_at(slot(homes, at), u16(at)), homes, at + 1)
  }

  prove every done in 0..at { slot(homes, done) != slot(homes, at) } by {
    slots_differ(homes, done, at)
  }
}

proof fn placing_a_row(before: [u16], after: [u16], homes: [u16], start: Int, size: Int) {
  require 0 <= start < start + size <= homes.size, are_placed(before, homes, start)

  spec first = slot(homes, start)

  require every at in start..start + size { slot(homes, at) == first + (at - start) }
  require after.size == before.size, first + size <= after.size
  require every at, position in after {
    position == if first <= at < first + size { start + (at - first) } else { before[at] }
  }

  claim are_placed(after, homes, start + size)

  prove every done in 0..start { not (first <= slot(homes, done) < first + size) } by {
    slots_differ(homes, done, start + (slot(homes, done) - first))
  }
}

proof fn bucket_is_placed(
  keys: [Int],
  bucket: KeyRange,
  b: Int,
  homes: [u16],
  positions: [u16],
  end: Int,
) {
  require 0 <= end <= homes.size, keys.size == homes.size, are_placed(positions, homes, homes.size)
  require every at, key in keys { (bucket.low <= key <= bucket.high) == (homes[at] == b) }

  spec found = positions_of(keys[..end], bucket.low, bucket.high)

  claim found.size == rank(homes, b, end)
  claim every k, at in found {
    start_of(homes, b) + k < positions.size and positions[start_of(homes, b) + k] == at
  }

  if end > 0 { bucket_is_placed(keys, bucket, b, homes, positions, end - 1) }
}

proof fn starts_count_homes(homes: [u16], bucket: Int) {
  claim start_of(homes, bucket) == homes.count(home => home < bucket)

  if bucket > 0 {
    starts_count_homes(homes, bucket - 1)
    prove every end in 0..=homes.size {
      homes[..end].count(home => home < bucket)
        == homes[..end].count(home => home < bucket - 1) + rank(homes, bucket - 1, end)
    }
  }
}

proof fn sorted_by_home(plan: Plan, keys: [Int], homes: [u16], starts: [u32], positions: [u16]) {
  require keys.size == homes.size, positions.size == homes.size
  require every at, key in keys {
    plan.grid.span.low <= key <= plan.grid.span.high
      and homes[at] == bucket_of(plan.grid, plan.cuts, key)
  }

  require starts.size == plan.buckets.size + 1, are_starts_of(starts, homes)
  require are_placed(positions, homes, homes.size)
  claim every b, bucket in plan.buckets {
    starts[b] <= starts[b + 1] <= positions.size
      and positions[starts[b]..starts[b + 1]] == positions_of(keys, bucket.low, bucket.high)
  } by {
    starts_count_homes(homes, b + 1)
    bucket_is_placed(keys, bucket, b, homes, positions, homes.size)
  }
}

// Cracks a piece. Cutting in hundreds of places costs little more than cutting in one, so a crack
// cuts at even steps through the piece's keys as well as at the query's bound.

part of piece

// With more cells than this, the places that are being written don't fit in the nearest cache.
const max_cells = 1024

// A key is *common* if it turns up this often in a sample.
const sample_size = 256
const common_count = 12

// One crack of one piece. A large piece's batches are first *dealt* into buckets, in any order and
// on any core, and `finish` then makes the parts.
pub type Crack {
  pub readonly whole: Frozen<Piece>,
  pub readonly cut: Int,
  min_piece_size: Size,
  plan: Plan,
  batches: List<Batch>,  // There are none if the piece is small enough to crack all at once.
}

// The runs from `start` up to `end`, which are dealt together.
data Batch { start: Size, end: Size }

// A run for each bucket that got any of a batch's records, with that bucket's number.
pub type Dealt { buckets: List<u16>, portions: List<Run> }

pub fn Crack.new(take whole: Frozen<Piece>, cut: Int, min_piece_size: Size) -> Crack {
  plan = whole.plan(cut, min_piece_size)
  batches = if whole.is_one_batch() { List<Batch>() } else { whole.batches() }
  Crack { whole, cut, min_piece_size, plan, batches }
}

pub fn Crack.batch_count(self) -> Size { @batches.size }

// Deals the batches from `first` up to `end`, on any cores that are idle.
pub fn Crack.deal(self, first: Size, end: Size) -> List<Dealt> {
  parallel.map(@batches[first..end], batch => deal_runs(@whole.runs[batch.start..batch.end], @plan))
}

// Returns the piece's parts, given all of its batches as they were dealt.
//
// The parts are new, so a query that's stopped partway loses nothing, and one that has the old
// piece can go on reading it.
pub fn Crack.finish(self, take dealt: List<Dealt>) -> List<Section> {
  spec is_ready = identical(self, Crack.new(@whole, @cut, @min_piece_size))
    and identical(old dealt, @deal(0, @batch_count()))

  tested claim if is_ready { @whole.has_parts(result) }

  // Each record goes to its own bucket, with its own key.
  tested claim if is_ready {
    every part in result {
      every bucket in @plan.buckets { @whole.agrees_with(part, bucket) }
    }
  }

  // No piece is left lying across the cut.
  tested claim if is_ready {
    every part in result {
      if part is :piece(piece) { not piece.span.straddles(@cut) }
    }
  }

  // No record is lost or duplicated.
  tested claim if is_ready {
    is_permutation(result.flat_map(part => part.records()), @whole.records())
  }

  if @batches.is_empty() { return @crack_at_once() }

  var buckets = List.filled(@plan.buckets.size, List<Run>())
  var run_counts = List.filled(buckets.size, 0)
  for batch in dealt {
    for bucket in batch.buckets { run_counts[bucket] += 1 }
  }

  for bucket, count in run_counts { buckets[bucket].reserve_exact(count) }
  for batch in take dealt {
    for at, portion in take batch.portions { buckets[batch.buckets[at]].push(portion) }
  }

  var parts = List<Section>()
  for runs in take buckets {
    if not runs.is_empty() { parts.push(@part_of(runs)) }
  }

  parts
}

// Whether a part has just the records and keys that this piece does, where it overlaps `bucket`.
spec fn Piece.agrees_with(self, part: Section, bucket: KeyRange) -> Bool {
  KeyRange { low, high } = bucket.overlap(part.span()) else return true
  selected(part.records(), part.keys(), low, high) == @records_in(low, high)
    and selected(part.keys(), part.keys(), low, high) == @keys_in(low, high)
}

// Whether `parts` are in order, and have this piece's span and size between them.
pub fn Piece.has_parts(self, parts: [Section]) -> Bool {
  parts.first()?.span().low == @span.low
    and parts.last()?.span().high == @span.high
    and parts.sum(part => part.size()) == @size
    and every at in 1..parts.size { parts[at - 1].span().high < parts[at].span().low }
}

fn Piece.is_one_batch(self) -> Bool { @size <= @batch_size }

// Returns a plan that cuts at `cut`, among other places.
fn Piece.plan(self, cut: Int, min_piece_size: Size) -> Plan {
  cells = min(@size / cell_size(min_piece_size), max_cells)
  if @is_one_batch() { return Plan.new(Grid.over(@span, cells), [cut]) }

  // A common key gets a piece to itself, or its records would be moved again by each later crack.
  var cuts: List<Int> = [cut]
  for key in @common_keys() {
    cuts.push(key)
    if key < @span.high { cuts.push(key + 1) }
  }

  // A grid has over half the cells that it may have, so a part of average size is a single batch.
  Plan.new(Grid.over(@span, min(@size * 7 / (3 * @batch_size), cells)), cuts)
}

// Returns the least that a crack's cells should hold on average. They may hold twice as many.
fn cell_size(min_piece_size: Size) -> Size {
  // Cells well below the minimum size can share a shelf. If the minimum is too low for that, each
  // has the overhead of a piece, so they're kept large.
  if min_piece_size >= 32 { max(min_piece_size / 8, 8) } else { 256 }
}

// Cracks a piece of one batch, and shelves the buckets that are small enough.
fn Crack.crack_at_once(self) -> List<Section> {
  whole = Run.join(@whole.runs)
  arranged = @plan.arrange(whole.keys)
  var parts = List<Section>(), first: Size = 0
  while first < @plan.buckets.size {
    var end = first + 1
    positions = arranged.positions_in(first, end)
    if positions.size >= max(@min_piece_size, 1) {
      parts.push(@part_of([whole.select(positions, @plan.buckets[first])]))
    } else if positions.size > 0 {
      while end < @plan.buckets.size
          and arranged.positions_in(end, end + 1).size < @min_piece_size
          and not @plan.cuts.has(@plan.buckets[end].low) {
        end += 1
      }

      parts.push(:shelf(Frozen.of(Shelf.of(whole, @plan, arranged, first, end))))
    }

    first = end
  }

  parts
}

fn Crack.part_of(self, take runs: List<Run>) -> Section {
  // A part that will be scanned from now on shouldn't be left in many short runs.
  size = runs.sum(each => each.size())
  if runs.size > 1 and size < min(@min_piece_size, @whole.batch_size) { runs = [Run.join(runs)] }
  :piece(Frozen.of(Piece.of_runs(runs, @whole.batch_size)))
}

fn Piece.batches(self) -> List<Batch> {
  var batches = List<Batch>(), start = 0, size = 0
  for at, each in @runs {
    if size + each.size() > @batch_size {
      batches.push(Batch { start, end: at })
      (start, size) = (at, 0)
    }

    size += each.size()
  }

  batches.push(Batch { start, end: @runs.size })
  batches
}

fn deal_runs(batch: [Run], plan: Plan) -> Dealt {
  if batch is [only] { deal_run(only, plan) } else { deal_run(Run.join(batch), plan) }
}

fn deal_run(whole: Run, plan: Plan) -> Dealt {
  arranged = plan.arrange(whole.keys)
  var buckets = List<u16>(), portions = List<Run>()
  portions.reserve_exact(plan.buckets.size)
  for number, bucket in plan.buckets {
    positions = arranged.positions_in(number, number + 1)
    if not positions.is_empty() {
      buckets.push(u16(number))
      portions.push(whole.select(positions, bucket))
    }
  }

  Dealt { buckets, portions }
}

fn Piece.common_keys(self) -> List<Int> {
  stride = @size.ceil_div(sample_size)
  var counts = Map<Int, Int>(), position = 0
  for each in @runs {
    while position < each.size() {
      counts.increment(each.keys.at(position))
      position += stride
    }

    position -= each.size()
  }

  counts.filter_map((key, count) => if count >= common_count { key } else { none })
}

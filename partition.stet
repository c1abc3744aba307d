// Cracks a piece. Cutting in hundreds of places costs little more than cutting in one, so a crack
// cuts at even steps through the piece's keys as well as at the query's bound.

part of piece

// With more cells than this, the places that are being written don't fit in the nearest cache.
const max_cells = 1024

// A key is *common* if it turns up this often in a sample.
const sample_size = 256
const common_count = 12

// One crack of one piece. A large piece's batches are first *dealt* into buckets, in any order and
// on any core, and `finish` then makes the parts.
pub type Crack {
  pub readonly whole: Frozen<Piece>,
  pub readonly cut: Int,
  pub readonly min_piece_size: Size,
  plan: Plan,
  batches: List<Batch>,  // There are none if the piece is small enough to crack all at once.
}
  claim @plan.grid.span == @whole.span
  claim every bucket in @plan.buckets { not bucket.straddles(@cut) }
  claim if @batches.is_empty() {
    @whole.size <= @whole.batch_size
  } else {
    are_batches_of(@batches, @whole, @whole.runs.size)
  }

// The runs from `start` up to `end`, which are dealt together.
data Batch { start: Size, end: Size }

// A run for each bucket that got any of a batch's records, with that bucket's number.
pub type Dealt { buckets: List<u16>, portions: List<Run> }

// A piece, and the parts that are to take its place.
pub type Split {
  pub readonly whole: Frozen<Piece>,
  pub readonly min_piece_size: Size,
  pub readonly parts: List<Section>,
}
  // Each record goes to the part whose span has its key, and keeps that key.
  claim make_up(@parts, @whole.contents(), @whole.span.low, @whole.span.high)
  claim @whole.has_parts(@parts)

  // No record is lost or duplicated.
  claim is_permutation(all_contents(@parts), @whole.contents())
  claim every part in @parts { part.shelves_only_below(@min_piece_size) }
  claim if is_in_number_order(@whole.contents()) {
    every part in @parts { part.is_searchable() }
  }

pub fn Crack.new(take whole: Frozen<Piece>, cut: Int, min_piece_size: Size) -> Crack {
  claim result.whole == whole and result.cut == cut and result.min_piece_size == min_piece_size

  plan = whole.plan(cut, min_piece_size)
  batches = if whole.is_one_batch() { List<Batch>() } else { whole.batches() }
  Crack { whole, cut, min_piece_size, plan, batches }
}

pub fn Crack.batch_count(self) -> Size { @batches.size }

// Whether each bucket of `dealt` has just what a plain scan of that batch would give it.
pub spec fn Crack.deals(self, batch: Int, dealt: Dealt) -> Bool {
  opaque
  0 <= batch < @batches.size and dealt.is_from(@whole.contents_in(@batches[batch]), @plan)
}

// Deals the batches from `first` up to `end`, on any cores that are idle.
pub fn Crack.deal(self, first: Size, end: Size) -> List<Dealt> {
  require first <= end <= @batch_count()
  claim result.size == end - first and every at, dealt in result { @deals(first + at, dealt) }

  parallel.map(@batches[first..end], batch => @deal_batch(batch))
}

// Returns the piece's parts, given all of its batches as they were dealt.
//
// The parts are new, so a query that's stopped partway loses no records, and one that has the old
// piece can go on reading it.
pub fn Crack.finish(self, take dealt: List<Dealt>) -> Split {
  proved require dealt.size == @batch_count(), every at, batch in dealt { @deals(at, batch) }
  claim result.whole == @whole and result.min_piece_size == @min_piece_size

  // No piece is left lying across the cut.
  claim every part in result.parts {
    if part is :piece(piece) { not piece.span.straddles(@cut) }
  }

  parts = if @batches.is_empty() { @crack_at_once() } else { @parts_of(@runs_by_bucket(dealt)) }
  proof parts_replace_piece(parts, @whole)
  Split { whole: @whole, min_piece_size: @min_piece_size, parts }
}

fn Crack.runs_by_bucket(self, take dealt: List<Dealt>) -> List<List<Run>> {
  proved require dealt.size == @batch_count() > 0, every at, batch in dealt { @deals(at, batch) }
  claim @has_sorted(result, @whole.contents())

  var buckets = List.filled(@plan.buckets.size, List<Run>())
  var run_counts = List.filled(buckets.size, 0)
  for batch in dealt {
    for bucket in batch.buckets { run_counts[bucket] += 1 }
  }

  for bucket, count in run_counts {
    invariant buckets.size == @plan.buckets.size and every runs in buckets { runs.is_empty() }

    buckets[bucket].reserve_exact(count)
  }

  for at, batch in take dealt {
    spec (earlier, next) = (buckets, batch)
    batch.add_to(edit buckets)
    proof adding_a_batch(self, at, next, earlier, buckets)
  }

  buckets
}

fn Dealt.add_to(take self, edit buckets: List<List<Run>>) {
  proved require @buckets.size == @portions.size
  claim buckets.size == old buckets.size
  claim every b, runs in buckets {
    runs == (old buckets)[b] + portions_of(b, @buckets, @portions)
  }

  Dealt { buckets: numbers, portions } = take self
  spec all = portions
  for at, portion in take portions {
    invariant every b, runs in buckets {
      runs == (old buckets)[b] + portions_of(b, numbers[..at], all[..at])
    }

    buckets[numbers[at]].push(portion)
  }
}

fn Crack.parts_of(self, take buckets: List<List<Run>>) -> List<Section> {
  proved require @has_sorted(buckets, @whole.contents())
  claim @has_made(result, @plan.buckets.size)

  var parts = List<Section>()
  for b, runs in take buckets {
    if runs.is_empty() {
      proof passing_a_bucket(self, parts, b)
    } else {
      part = @part_of(runs)
      proof adding_a_piece(self, parts, b, part)
      parts.push(part)
    }
  }

  parts
}

// Whether `parts` are in order, and have this piece's span and size between them.
pub spec fn Piece.has_parts(self, parts: [Section]) -> Bool {
  parts.first()?.span().low == @span.low
    and parts.last()?.span().high == @span.high
    and parts.sum(part => part.size()) == @size
    and every at in 1..parts.size { parts[at - 1].span().high < parts[at].span().low }
}

fn Piece.is_one_batch(self) -> Bool { @size <= @batch_size }

// Returns a plan that cuts at `cut`, among other places.
fn Piece.plan(self, cut: Int, min_piece_size: Size) -> Plan {
  claim result.grid.span == @span and every bucket in result.buckets { not bucket.straddles(cut) }

  cells = min(@size / cell_size(min_piece_size), max_cells)
  if @is_one_batch() { return Plan.new(Grid.over(@span, cells), [cut]) }

  // A common key gets a piece to itself, or its records would be moved again by each later crack.
  var cuts: List<Int> = [cut]
  for key in @common_keys() {
    cuts.push(key)
    if key < @span.high { cuts.push(key + 1) }
  }

  // A grid has over half the cells that it may have, so a part of average size is a single batch.
  Plan.new(Grid.over(@span, min(@size * 7 / (3 * @batch_size), cells)), cuts)
}

// Returns the least that a crack's cells should hold on average. They may hold twice as many.
fn cell_size(min_piece_size: Size) -> Size {
  // Cells well below the minimum size can share a shelf. If the minimum is too low for that, each
  // has the overhead of a piece, so they're kept large.
  if min_piece_size >= 32 { max(min_piece_size / 8, 8) } else { 256 }
}

// Cracks a piece of one batch, and shelves the buckets that are small enough.
fn Crack.crack_at_once(self) -> List<Section> {
  proved require @batches.is_empty()
  claim @has_made(result, @plan.buckets.size)

  whole = Run.join(@whole.runs)
  arranged = @plan.arrange(whole.keys)
  var parts = List<Section>(), first: Size = 0
  proof no_parts_yet(self)
  while first < @plan.buckets.size {
    var end = first + 1
    proof bucket_is_arranged(whole, @plan, arranged, first)
    positions = arranged.positions_in(first, end)
    if positions.size >= max(@min_piece_size, 1) {
      part = @part_of([whole.select(positions, @plan.buckets[first])])
      proof adding_a_piece(self, parts, first, part)
      parts.push(part)
    } else if positions.size > 0 {
      end = @end_of_shelf(arranged, first)
      part: Section = :shelf(Frozen.of(Shelf.of(whole, @plan, arranged, first, end)))
      proof adding_a_part(self, parts, first, end, part)
      parts.push(part)
    } else {
      proof passing_a_bucket(self, parts, first)
    }

    first = end
  }

  parts
}

// A shelf that starts with bucket `first` goes on until a large bucket, or a cut inside a cell.
fn Crack.end_of_shelf(self, arranged: Arrangement, first: Size) -> Size {
  proved require first < @plan.buckets.size < arranged.starts.size
  claim first < result <= @plan.buckets.size
  claim every b in first + 1..result {
    arranged.starts[b + 1] - arranged.starts[b] < @min_piece_size
      and not @plan.cuts.has(@plan.buckets[b].low)
  }

  var end = first + 1
  while end < @plan.buckets.size
      and arranged.positions_in(end, end + 1).size < @min_piece_size
      and not @plan.cuts.has(@plan.buckets[end].low) {
    end += 1
  }

  end
}

fn Crack.part_of(self, take runs: List<Run>) -> Section {
  proved require every each in runs { each.size() <= @whole.batch_size }
  claim result is :piece(_) and result.contents() == contents_of(runs)

  // A part that will be scanned from now on shouldn't be left in many short runs.
  size = runs.sum(each => each.size())
  proof sizes_add_up(runs)
  if runs.size > 1 and size < min(@min_piece_size, @whole.batch_size) { runs = [Run.join(runs)] }
  :piece(Frozen.of(Piece.of_runs(runs, @whole.batch_size)))
}

fn Piece.batches(self) -> List<Batch> {
  claim result.size > 0 and are_batches_of(result, self, @runs.size)

  var batches = List<Batch>(), start = 0, size = 0
  for at, each in @runs {
    invariant size == contents_of(@runs[start..at]).size <= @batch_size

    if size + each.size() > @batch_size {
      batches.push(Batch { start, end: at })
      (start, size) = (at, 0)
    }

    size += each.size()
  }

  batches.push(Batch { start, end: @runs.size })
  batches
}

fn Crack.deal_batch(self, batch: Batch) -> Dealt {
  claim result.is_from(@whole.contents_in(batch), @plan)

  runs = @whole.runs[batch.start..batch.end]
  if runs is [only] { deal_run(only, @plan) } else { deal_run(Run.join(runs), @plan) }
}

fn deal_run(whole: Run, plan: Plan) -> Dealt {
  claim result.is_from(whole.contents(), plan)

  arranged = plan.arrange(whole.keys)
  var buckets = List<u16>(), portions = List<Run>()
  portions.reserve_exact(plan.buckets.size)
  for number, bucket in plan.buckets {
    proof bucket_is_arranged(whole, plan, arranged, number)
    positions = arranged.positions_in(number, number + 1)
    if not positions.is_empty() {
      portion = whole.select(positions, bucket)
      proof dealing_a_portion(buckets, portions, whole.contents(), plan, number, portion)
      buckets.push(u16(number))
      portions.push(portion)
    }
  }

  Dealt { buckets, portions }
}

fn Piece.common_keys(self) -> List<Int> {
  stride = @size.ceil_div(sample_size)
  var counts = Map<Int, Int>(), position = 0
  for each in @runs {
    while position < each.size() {
      counts.increment(each.keys.at(position))
      position += stride
    }

    position -= each.size()
  }

  counts.filter_map((key, count) => if count >= common_count { key } else { none })
}

// Cracks a piece. Cutting in hundreds of places costs little more than cutting in one, so a crack
// cuts at even steps through the piece's keys as well as at the query's bound.

part of piece

// With more cells than this, the places that are being written don't fit in the nearest cache.
const max_cells = 1024

// A key is *common* if it turns up this often in a sample.
const sample_size = 256
const common_count = 12

// Returns a plan that cuts at `cut`, among other places.
pub fn Piece.plan(self, cut: Int, min_piece_size: Size) -> Plan {
  cells = min(@size / cell_size(min_piece_size), max_cells)
  if @size <= @batch_size { return Plan.new(Grid.over(@span, cells), [cut]) }

  // A common key gets a piece to itself, or its records would be moved again by each later crack.
  var cuts: List<Int> = [cut]
  for key in @common_keys() {
    cuts.push(key)
    if key < @span.high { cuts.push(key + 1) }
  }

  // A grid has over half the cells that it may have, so a part of average size is a single batch.
  Plan.new(Grid.over(@span, min(@size * 7 / (3 * @batch_size), cells)), cuts)
}

// Partitions the records into the plan's buckets, and returns those that aren't empty.
//
// They're new pieces, so a query that's stopped partway loses nothing, and one that has the old
// piece can go on reading it.
pub fn Piece.crack(self, plan: Plan, min_piece_size: Size) -> List<Section> {
  require plan.grid.span == @span

  // Each record goes to its own part, with its own key.
  tested claim every part in result {
    every bucket in plan.buckets {
      if bucket.overlap(part.span()) is some(KeyRange { low, high }) {
        selected(part.records(), part.keys(), low, high) == @records_in(low, high)
          and selected(part.keys(), part.keys(), low, high) == @keys_in(low, high)
      }
    }
  }

  tested claim every part in result {
    every cut in plan.cuts { not part.span().straddles(cut) }
  }

  tested claim @has_parts(result)

  // No record is lost or duplicated.
  tested claim is_permutation(result.flat_map(part => part.records()), @records())

  if @size <= @batch_size { return @crack_batch(Run.join(@runs), plan, min_piece_size) }

  var buckets = List.filled(plan.buckets.size, List<Run>())
  for dealt in take parallel.map(@batches(), batch => deal(@runs[batch.start..batch.end], plan)) {
    for (bucket, portion) in take dealt { buckets[bucket].push(portion) }
  }

  var parts = List<Section>()
  for runs in take buckets {
    if not runs.is_empty() { parts.push(@part_of(runs)) }
  }

  parts
}

// Whether `parts` are in order, and have this piece's span and size between them.
pub fn Piece.has_parts(self, parts: [Section]) -> Bool {
  parts.first()?.span().low == @span.low
    and parts.last()?.span().high == @span.high
    and parts.sum(part => part.size()) == @size
    and every at in 1..parts.size { parts[at - 1].span().high < parts[at].span().low }
}

// Returns the least that a crack's cells should hold on average. They may hold twice as many.
fn cell_size(min_piece_size: Size) -> Size {
  // Cells well below the minimum size can share a shelf. If the minimum is too low for that, each
  // has the overhead of a piece, so they're kept large.
  if min_piece_size >= 32 { max(min_piece_size / 8, 8) } else { 256 }
}

// Cracks a piece whose records are all in `whole`, and shelves the buckets that are small enough.
fn Piece.crack_batch(self, whole: Run, plan: Plan, min_piece_size: Size) -> List<Section> {
  arranged = plan.arrange(whole.keys)
  var parts = List<Section>(), first: Size = 0
  while first < plan.buckets.size {
    var end = first + 1
    positions = arranged.positions_in(first, end)
    if positions.size >= max(min_piece_size, 1) {
      parts.push(@part_of([whole.select(positions, plan.buckets[first])]))
    } else if positions.size > 0 {
      while end < plan.buckets.size
          and arranged.positions_in(end, end + 1).size < min_piece_size
          and not plan.cuts.has(plan.buckets[end].low) {
        end += 1
      }

      parts.push(:shelf(Frozen.of(Shelf.of(whole, plan, arranged, first, end))))
    }

    first = end
  }

  parts
}

fn Piece.part_of(self, take runs: List<Run>) -> Section {
  :piece(Frozen.of(Piece.of_runs(runs, @batch_size)))
}

// The runs from `start` up to `end`, which are partitioned together.
data Batch { start: Size, end: Size }

fn Piece.batches(self) -> List<Batch> {
  var batches = List<Batch>(), start = 0, size = 0
  for at, each in @runs {
    if size + each.size() > @batch_size {
      batches.push(Batch { start, end: at })
      (start, size) = (at, 0)
    }

    size += each.size()
  }

  batches.push(Batch { start, end: @runs.size })
  batches
}

// Returns a run for each bucket that gets any of a batch's records.
fn deal(batch: [Run], plan: Plan) -> List<(Int, Run)> {
  [whole] = batch else return deal([Run.join(batch)], plan)
  arranged = plan.arrange(whole.keys)
  var dealt = List<(Int, Run)>()
  for number, bucket in plan.buckets {
    positions = arranged.positions_in(number, number + 1)
    if not positions.is_empty() { dealt.push((number, whole.select(positions, bucket))) }
  }

  dealt
}

fn Piece.common_keys(self) -> List<Int> {
  stride = @size.ceil_div(sample_size)
  var counts = Map<Int, Int>(), position = 0
  for each in @runs {
    while position < each.size() {
      counts.increment(each.keys.at(position))
      position += stride
    }

    position -= each.size()
  }

  counts.filter_map((key, count) => if count >= common_count { key } else { none })
}

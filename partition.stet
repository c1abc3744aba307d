// Cracks a piece. Cutting in hundreds of places costs little more than cutting in one, so a crack
// cuts at even steps through the piece's keys as well as at the query's bound.

part of piece

// A piece of one batch is cut into pieces of one to two times this size.
const fine_size = 256

// With more cells than this, the places that are being written don't fit in the nearest cache.
const max_cells = 1024

// A key is *common* if it turns up this often in a sample.
const sample_size = 256
const common_count = 12

// Returns a plan that cuts at `cut`, among other places.
pub fn Piece.plan(self, cut: Int) -> Plan {
  if @size <= @batch_size { return Plan.new(Grid.over(@span, @size / fine_size), [cut]) }

  // A common key gets a piece to itself, or its records would be moved again by each later crack.
  var cuts: List<Int> = [cut]
  for key in @common_keys() {
    cuts.push(key)
    if key < @span.high { cuts.push(key + 1) }
  }

  // A grid has over half the cells that it may have, so a part of average size is a single batch.
  Plan.new(Grid.over(@span, min(@size * 7 / (3 * @batch_size), max_cells)), cuts)
}

// Partitions the records into the plan's buckets, and returns those that aren't empty.
//
// They're new pieces, so a query that's stopped partway loses nothing, and one that has the old
// piece can go on reading it.
pub fn Piece.crack(self, plan: Plan) -> List<Piece> {
  require plan.grid.span == @span

  // Each record goes to its own part, with its own key.
  tested claim every part in result {
    part.records() == @records_in(part.span.low, part.span.high)
      and part.keys() == @keys_in(part.span.low, part.span.high)
  }

  tested claim every part in result { plan.buckets.any(bucket => bucket.covers(part.span)) }
  tested claim @has_parts(result)

  // No record is lost or duplicated.
  tested claim is_permutation(result.flat_map(part => part.records()), @records())

  var buckets = List.filled(plan.buckets.size, List<Run>())
  for dealt in take parallel.map(@batches(), batch => deal(@runs[batch.start..batch.end], plan)) {
    for (bucket, portion) in take dealt { buckets[bucket].push(portion) }
  }

  var parts = List<Piece>()
  for runs in take buckets {
    if not runs.is_empty() { parts.push(Piece.of_runs(runs, @batch_size)) }
  }

  parts
}

// Whether `parts` are in order, and have this piece's span and size between them.
pub fn Piece.has_parts(self, parts: [Piece]) -> Bool {
  parts.first()?.span.low == @span.low
    and parts.last()?.span.high == @span.high
    and parts.sum(part => part.size) == @size
    and every at in 1..parts.size { parts[at - 1].span.high < parts[at].span.low }
}

// The runs from `start` up to `end`, which are partitioned together.
data Batch { start: Size, end: Size }

fn Piece.batches(self) -> List<Batch> {
  var batches = List<Batch>(), start = 0, size = 0
  for at, each in @runs {
    if size + each.size() > @batch_size {
      batches.push(Batch { start, end: at })
      (start, size) = (at, 0)
    }

    size += each.size()
  }

  batches.push(Batch { start, end: @runs.size })
  batches
}

// Returns a run for each bucket that gets any of a batch's records.
fn deal(batch: [Run], plan: Plan) -> List<(Int, Run)> {
  [whole] = batch else return deal([Run.join(batch)], plan)
  arranged = plan.arrange(whole.keys)
  var dealt = List<(Int, Run)>()
  for number, bucket in plan.buckets {
    positions = arranged.positions[arranged.starts[number]..arranged.starts[number + 1]]
    if not positions.is_empty() { dealt.push((number, whole.select(positions, bucket))) }
  }

  dealt
}

fn Piece.common_keys(self) -> List<Int> {
  stride = @size.ceil_div(sample_size)
  var counts = Map<Int, Int>(), position = 0
  for each in @runs {
    while position < each.size() {
      counts.increment(each.keys.at(position))
      position += stride
    }

    position -= each.size()
  }

  counts.filter_map((key, count) => if count >= common_count { key } else { none })
}

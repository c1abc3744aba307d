// One piece of the array, and its scans. A piece never changes.

part partition

import parallel
import ./grid { Grid }
import ./key_range { KeyRange }
import ./packed { Packed }
import ./plan { Plan, max_batch_size }
import ./run { RecordNumber, Run }
import ./section { Section }
import ./shelf { Shelf }

pub const max_records = 1 << 32

// The most records that are partitioned at once. Tests make it small.
pub type BatchSize = Int where 1 <= it <= max_batch_size

// It has a run for each batch of the piece that it came from, so the records of one run have
// numbers that are close together, and pack well.
pub type Piece {
  runs: List<Run>,
  pub readonly span: KeyRange,  // From the least key to the greatest.
  pub readonly size: Size,
  batch_size: BatchSize,
}

// Whether its size is right, and its span runs from its least key to its greatest.
pub spec fn Piece.is_valid(self) -> Bool {
  (every each in @runs { each.is_valid() and each.size() <= @batch_size })
    and @keys().size == @size
    and @keys().min() == @span.low
    and @keys().max() == @span.high
}

// Returns a whole column as one piece.
pub fn Piece.of_column(column: [Int], batch_size: BatchSize = max_batch_size) -> Piece {
  require 0 < column.size <= max_records
  tested claim result.is_valid() and result.keys() == column
  tested claim every at, record in result.records() { record == at }

  runs = parallel.filled_by(column.size.ceil_div(batch_size), batch => {
    keys = Packed.of(column.chunk_up_to(batch, batch_size))
    Run { records: Packed.counting_from(batch * batch_size, keys.size), keys }
  })

  Piece.of_runs(runs, batch_size)
}

fn Piece.of_runs(take runs: List<Run>, batch_size: BatchSize) -> Piece {
  require runs.size > 0

  var span = runs[0].keys.span
  for each in runs { span = span.hull(each.keys.span) }
  Piece { span, size: runs.sum(each => each.size()), runs, batch_size }
}

pub fn Piece.count_in(self, range: KeyRange) -> Size {
  tested claim if @is_valid() {
    result == @keys().count(key => range.low <= key <= range.high)
  }

  @runs.sum(each => each.keys.count_in(0, each.size(), range))
}

// Adds the records whose keys are in `range` to `found`.
pub fn Piece.collect_in(self, range: KeyRange, edit found: List<RecordNumber>) {
  tested claim if @is_valid() { found == old found + @records_in(range.low, range.high) }

  for at, each in @runs {
    if @runs.get(at + 2) is some(later) { later.records.prefetch() }
    each.collect_in(0, each.size(), range, edit found)
  }
}

// Record `records()[i]` has the key `keys()[i]`. These two are for claims and tests.
pub fn Piece.keys(self) -> List<Int> { @runs.flat_map(each => each.keys.list()) }

pub fn Piece.records(self) -> List<RecordNumber> {
  @runs.flat_map(each => each.records.list()).map(record => u32(record))
}

// The records whose keys are from `low` to `high`, and those keys in the same order.
pub spec fn Piece.records_in(self, low: Int, high: Int) -> [RecordNumber] {
  selected(@records(), @keys(), low, high)
}

pub spec fn Piece.keys_in(self, low: Int, high: Int) -> [Int] {
  @keys().filter(key => low <= key <= high)
}

// A plain scan for the items whose keys are from `low` to `high`.
pub spec fn selected<T: Exact>(items: [T], keys: [Int], low: Int, high: Int) -> [T] {
  require items.size == keys.size

  range_list(0, keys.size).filter(at => low <= keys[at] <= high).map(at => items[at])
}

// Neighboring pieces that are all below the minimum size, stored end to end.
//
// They'll never be split or have a writer, so they need no latches, and no lists or directory
// entries of their own. Each is a cell of the grid that cut them apart.

import ./grid { Grid }
import ./key_range { KeyRange }
import ./plan { Arrangement, Plan, max_batch_size }
import ./record { RecordNumber }
import ./run { Run }

pub type Shelf {
  pub readonly span: KeyRange,
  grid: Grid,
  first_cell: Size,

  // Where each cell's records start, and then where the last one's end.
  starts: List<u32>,

  // Each key is measured from the start of its cell, which makes it narrower.
  contents: Run,
}

// Whether its cells are those of its span, and each record's key is in both its cell and that span.
pub spec fn Shelf.is_valid(self) -> Bool {
  @size() <= max_batch_size
    and @grid.span.covers(@span)
    and @first_cell == @grid.cell_of(@span.low)
    and @starts.size == @grid.cell_of(@span.high) - @first_cell + 2
    and @starts.first() == 0
    and @starts.is_sorted()
    and @starts.last() == @size()
    and 0 <= @contents.keys.span.low
    and @contents.keys.span.high >> @grid.shift == 0
    and every key in @keys() { @span.low <= key <= @span.high }
}

// Shelves the buckets from `first` up to `end`, no two of which share a cell. `whole` has all of
// the piece that the plan is for.
pub fn Shelf.of(whole: Run, plan: Plan, arranged: Arrangement, first: Size, end: Size) -> Shelf {
  require first < end, whole.keys.span == plan.grid.span

  positions = arranged.positions_in(first, end)
  span = plan.buckets[first].hull(plan.buckets[end - 1])
  Shelf {
    span,
    grid: plan.grid,
    first_cell: plan.grid.cell_of(span.low),
    starts: arranged.starts[first..end + 1].map(start => start - arranged.starts[first]),
    contents: Run {
      keys: whole.keys.select_remainders(positions, plan.grid.shift),
      records: whole.records.select(positions, whole.records.span),
    },
  }
}

pub fn Shelf.size(self) -> Size { @contents.size() }

pub fn Shelf.piece_count(self) -> Size {
  var count = 0
  for at in 1..@starts.size { count += Int(@starts[at - 1] < @starts[at]) }
  count
}

pub fn Shelf.count_in(self, range: KeyRange) -> Size {
  wanted = @span.overlap(range) else return 0
  end = if wanted.high < @span.high { @count_below(wanted.high + 1) } else { @size() }
  start = if wanted.low > @span.low { @count_below(wanted.low) } else { 0 }
  end - start
}

// It scans only the piece that `cut` falls in.
fn Shelf.count_below(self, cut: Int) -> Size {
  require @span.has(cut)

  Cell { start, end, offset } = @cell_with(cut)
  if offset == 0 { return start }
  start + @contents.keys.count_in(start, end, KeyRange { low: 0, high: offset - 1 })
}

// Adds the records whose keys are in `range` to `found`.
pub fn Shelf.collect_in(self, range: KeyRange, edit found: List<RecordNumber>) {
  wanted = @span.overlap(range) else return
  (first, last) = (@cell_with(wanted.low), @cell_with(wanted.high))
  if @grid.cell_of(wanted.low) == @grid.cell_of(wanted.high) {
    @collect_between(first, first.offset, last.offset, edit found)
  } else {
    @collect_between(first, first.offset, Int.max_value(), edit found)
    @contents.collect(first.end, last.start, edit found)
    @collect_between(last, 0, last.offset, edit found)
  }
}

// Where a key's cell has its records, and how far into the cell that key is.
data Cell { start: Size, end: Size, offset: Int }

fn Shelf.cell_with(self, key: Int) -> Cell {
  at = @grid.cell_of(key) - @first_cell
  Cell { start: @starts[at], end: @starts[at + 1], offset: @grid.offset_in_cell(key) }
}

fn Shelf.collect_between(self, cell: Cell, low: Int, high: Int, edit found: List<RecordNumber>) {
  @contents.collect_in(cell.start, cell.end, KeyRange { low, high }, edit found)
}

// Record `records()[i]` has the key `keys()[i]`. These two are for claims and tests.
pub fn Shelf.keys(self) -> List<Int> {
  var keys = @contents.keys.list()
  for at in 0..@starts.size - 1 {
    for edit key in keys[@starts[at]..@starts[at + 1]] {
      key += @grid.keys_of(@first_cell + at).low
    }
  }

  keys
}

pub fn Shelf.records(self) -> List<RecordNumber> {
  @contents.records.list().map(record => u32(record))
}

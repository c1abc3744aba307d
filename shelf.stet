// Neighboring pieces that are all below the minimum size, stored end to end.
//
// They'll never be split or have a writer, so they need no latches, and no lists or directory
// entries of their own. Each is a cell of the grid that cut them apart.

part proofs/shelf

import ./grid { Grid, offset_is_remainder }
import ./key_range { KeyRange }
import ./packed { Packed }
import ./plan { Arrangement, Plan, bucket_has_neighbors, positions_find_scan, positions_of }
import ./record {
  Record, RecordNumber, are_counts_below, count_below, is_scan_of, numbers_of, scan,
  scan_stays_between, scans_add_up, scans_join, scans_match,
}
import ./run { Run }

pub type Shelf {
  pub readonly span: KeyRange,
  grid: Grid,
  first_cell: Size,

  // Where each cell's records start, and then where the last one's end.
  starts: List<u32>,

  // Each key is measured from the start of its cell, which makes it narrower.
  stored: Run,

  // The same records, with their whole keys.
  pub readonly contents: ProofOnly<List<Record>>,
}
  claim every record in @contents { @span.low <= record.key <= @span.high }
  claim @grid.span.covers(@span) and @first_cell == @grid.cell(@span.low)
  claim @starts.size == @grid.cell(@span.high) - @first_cell + 2
  claim is_by_cells(@contents, @grid, @first_cell, @starts)
  claim is_measured_from_cells(@stored.contents(), @contents, @grid)

pub spec fn Shelf.has_only_pieces_below(self, size: Int) -> Bool {
  every at in 1..@starts.size { @starts[at] - @starts[at - 1] < size }
}

// Shelves the buckets from `first` up to `end`, no two of which share a cell. `whole` has all of
// the piece that the plan is for.
pub fn Shelf.of(whole: Run, plan: Plan, arranged: Arrangement, first: Size, end: Size) -> Shelf {
  require first < end <= plan.buckets.size, whole.keys.span == plan.grid.span
  proved require arranged.follows(plan, whole.keys.numbers())
  proved require every b in first + 1..end { not plan.cuts.has(plan.buckets[b].low) }
  claim result.span.low == plan.buckets[first].low, result.span.high == plan.buckets[end - 1].high
  claim is_scan_of(result.contents, whole.contents(), result.span.low, result.span.high)
  claim every size: Int {
    if every b in first..end { arranged.starts[b + 1] - arranged.starts[b] < size } {
      result.has_only_pieces_below(size)
    }
  }

  proof buckets_are_cells(whole, plan, arranged, first, end)
  positions = arranged.positions_in(first, end)
  span = plan.buckets[first].hull(plan.buckets[end - 1])
  starts = arranged.starts[first..end + 1].map(start => start - arranged.starts[first])
  stored = Run {
    keys: whole.keys.select_remainders(positions, plan.grid.shift),
    record_numbers: whole.record_numbers.select(positions, whole.record_numbers.span),
  }

  spec contents = picked(whole, positions)
  prove every at, record in contents {
    stored.keys.numbers()[at] == record.key - plan.grid.start_of(plan.grid.cell(record.key))
  } by {
    offset_is_remainder(plan.grid, record.key)
  }

  first_cell = plan.grid.cell_of(span.low)
  Shelf { span, grid: plan.grid, first_cell, starts, stored, contents: proof_only(contents) }
}

pub fn Shelf.size(self) -> Size {
  claim result == @contents.size

  @stored.size()
}

pub fn Shelf.record_numbers(self) -> read Packed {
  claim every record in @contents { result.span.has(record.number) }

  @stored.record_numbers
}

pub fn Shelf.piece_count(self) -> Size {
  var count = 0
  for at in 1..@starts.size { count += Int(@starts[at - 1] < @starts[at]) }
  count
}

// It scans only the piece that the record would be in.
pub fn Shelf.has(self, record: Record) -> Bool {
  claim result == @contents.has(record)

  if not @span.has(record.key) { return false }
  cell = @cell_with(record.key)
  @stored.find(cell.start, cell.end, Record { ..record, key: cell.offset }) is not none
}

pub fn Shelf.count_in(self, range: KeyRange) -> Size {
  claim result == scan(@contents, range.low, range.high).size

  wanted = @span.overlap(range) else return 0
  prove scan(@contents, range.low, range.high) == scan(@contents, wanted.low, wanted.high)
  proof scans_add_up(@contents, @span.low, wanted.low - 1, wanted.high)
  end = if wanted.high < @span.high { @count_below(wanted.high + 1) } else { @size() }
  start = if wanted.low > @span.low { @count_below(wanted.low) } else { 0 }
  end - start
}

pub fn Shelf.count_below_each(self, cuts: [Int]) -> List<Size> {
  claim are_counts_below(result, @contents, cuts)

  prove every cut in cuts {
    count_below(@contents, cut) == scan(@contents, @span.low, cut - 1).size
  }

  cuts.map(cut => @count_in(@span.below(cut) else return 0))
}

// It scans only the piece that `cut` falls in.
fn Shelf.count_below(self, cut: Int) -> Size {
  proved require @span.has(cut)
  claim result == scan(@contents, @span.low, cut - 1).size

  cell = @cell_with(cut)
  proof counts_below(self, cell, cut)
  if cell.offset == 0 { return cell.start }
  cell.start + @stored.count_in(cell.start, cell.end, KeyRange { low: 0, high: cell.offset - 1 })
}

// Adds the records whose keys are in `range` to `found`.
pub fn Shelf.collect_in(self, range: KeyRange, edit found: List<RecordNumber>) {
  claim found == old found + numbers_of(scan(@contents, range.low, range.high))

  wanted = @span.overlap(range) else return
  prove scan(@contents, range.low, range.high) == scan(@contents, wanted.low, wanted.high)
  (first, last) = (@cell_with(wanted.low), @cell_with(wanted.high))
  if @grid.cell_of(wanted.low) == @grid.cell_of(wanted.high) {
    proof scans_one_cell(self, wanted, first, last)
    @collect_between(first, first.offset, last.offset, edit found)
  } else {
    proof scans_several_cells(self, wanted, first, last)
    @collect_between(first, first.offset, Int.max_value(), edit found)
    @stored.collect(first.end, last.start, edit found)
    @collect_between(last, 0, last.offset, edit found)
  }
}

// Where a key's cell has its records, and how far into the cell that key is.
data Cell { start: Size, end: Size, offset: Int }

fn Shelf.cell_with(self, key: Int) -> Cell {
  proved require @span.has(key)
  claim @is_cell_with(result, key)

  at = @grid.cell_of(key) - @first_cell
  Cell { start: @starts[at], end: @starts[at + 1], offset: @grid.offset_in_cell(key) }
}

fn Shelf.collect_between(self, cell: Cell, low: Int, high: Int, edit found: List<RecordNumber>) {
  @stored.collect_in(cell.start, cell.end, KeyRange { low, high }, edit found)
}

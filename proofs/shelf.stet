// The terms and the lemmas that the proofs about shelves need.

part of shelf

// Whether the records before `starts[c]` are just those of the cells before `first_cell + c`.
spec fn is_by_cells(records: [Record], grid: Grid, first_cell: Int, starts: [u32]) -> Bool {
  opaque

  every c, start in starts {
    start <= records.size
      and every at, record in records { (at < start) == (grid.cell(record.key) < first_cell + c) }
  }
}

spec fn is_measured_from_cells(stored: [Record], records: [Record], grid: Grid) -> Bool {
  stored.size == records.size and every at, record in records {
    stored[at].number == record.number
      and stored[at].key == record.key - grid.start_of(grid.cell(record.key))
  }
}

spec fn picked(whole: Run, positions: [u16]) -> [Record] {
  require every position in positions { position < whole.size() }

  positions.map(position => whole.contents()[position])
}

proof fn buckets_are_cells(whole: Run, plan: Plan, arranged: Arrangement, first: Int, end: Int) {
  spec starts = arranged.starts
  spec positions = arranged.positions[starts[first]..starts[end]]
  spec (low, high) = (plan.buckets[first].low, plan.buckets[end - 1].high)

  require 0 <= first < end <= plan.buckets.size, arranged.follows(plan, whole.keys.numbers())
  require every b in first + 1..end { not plan.cuts.has(plan.buckets[b].low) }
  decreases end - first

  claim plan.grid.span.low <= low <= plan.buckets[end - 1].low
  claim plan.buckets[first].high <= high <= plan.grid.span.high
  claim plan.grid.cell(high) == plan.grid.cell(low) + (end - 1 - first)
  claim starts[end] <= arranged.positions.size
    and (every b in first..end + 1 { starts[first] <= starts[b] <= starts[end] })
    and starts[first] <= starts[end]
    and (every position in positions { position < whole.size() })
    and is_scan_of(picked(whole, positions), whole.contents(), low, high)
    and (every record in picked(whole, positions) { low <= record.key <= high })
    and every b in first..end + 1 {
      every at, record in picked(whole, positions) {
        (at < starts[b] - starts[first])
          == (plan.grid.cell(record.key) < plan.grid.cell(low) + (b - first))
      }
    }

  spec bucket = plan.buckets[end - 1]
  bucket_has_neighbors(plan, end - 1)
  positions_find_scan(whole.contents(), bucket.low, bucket.high)
  spec last_positions = arranged.positions[starts[end - 1]..starts[end]]
  prove last_positions == positions_of(whole.keys.numbers(), bucket.low, bucket.high)
  spec last = picked(whole, last_positions)
  prove last == scan(whole.contents(), bucket.low, bucket.high)

  if end - 1 > first {
    buckets_are_cells(whole, plan, arranged, first, end - 1)
    spec earlier_positions = arranged.positions[starts[first]..starts[end - 1]]
    spec earlier = picked(whole, earlier_positions)
    prove picked(whole, positions) == earlier + last
    scans_join(whole.contents(), earlier, low, bucket.low - 1, last, bucket.low, high)
  }
}

spec fn Shelf.is_cell_with(self, cell: Cell, key: Int) -> Bool {
  cell.start <= cell.end <= @contents.size
    and cell.offset == key - @grid.start_of(@grid.cell(key))
    and every at, record in @contents {
      (at < cell.start) == (@grid.cell(record.key) < @grid.cell(key))
        and (at < cell.end) == (@grid.cell(record.key) <= @grid.cell(key))
    }
}

// The numbers of a cell's records whose offsets are from `low` to `high`.
spec fn Shelf.numbers_in(self, cell: Cell, low: Int, high: Int) -> [RecordNumber] {
  require cell.start <= cell.end <= @contents.size

  numbers_of(scan(@stored.contents()[cell.start..cell.end], low, high))
}

proof fn counts_below(shelf: Shelf, cell: Cell, cut: Int) {
  require shelf.span.has(cut), shelf.is_cell_with(cell, cut)
  claim scan(shelf.contents, shelf.span.low, cut - 1).size
    == cell.start + shelf.numbers_in(cell, 0, cell.offset - 1).size
  claim if cell.offset == 0 {
    scan(shelf.contents, shelf.span.low, cut - 1).size == cell.start
  }

  spec (earlier, inside) = (shelf.contents[..cell.start], shelf.contents[cell.start..cell.end])
  spec stored = shelf.stored.contents()[cell.start..cell.end]
  scan_stays_between(shelf.contents, 0, cell.end, shelf.span.low, cut - 1)
  prove scan(earlier, shelf.span.low, cut - 1) == earlier
  scans_match(inside, shelf.span.low, cut - 1, stored, 0, cell.offset - 1)
  prove scan(stored, 0, -1).size == 0
}

proof fn scans_one_cell(shelf: Shelf, range: KeyRange, first: Cell, last: Cell) {
  require shelf.span.covers(range), shelf.grid.cell(range.low) == shelf.grid.cell(range.high)
  require shelf.is_cell_with(first, range.low), shelf.is_cell_with(last, range.high)
  claim numbers_of(scan(shelf.contents, range.low, range.high))
    == shelf.numbers_in(first, first.offset, last.offset)

  scan_stays_between(shelf.contents, first.start, first.end, range.low, range.high)
  scans_cell(shelf, range, first, range.low, first.offset, last.offset)
}

proof fn scans_several_cells(shelf: Shelf, range: KeyRange, first: Cell, last: Cell) {
  require shelf.span.covers(range), shelf.grid.cell(range.low) < shelf.grid.cell(range.high)
  require shelf.is_cell_with(first, range.low), shelf.is_cell_with(last, range.high)
  claim first.end <= last.start
    and numbers_of(scan(shelf.contents, range.low, range.high))
      == shelf.numbers_in(first, first.offset, Int.max_value())
        + numbers_of(shelf.stored.contents()[first.end..last.start])
        + shelf.numbers_in(last, 0, last.offset)

  spec middle = shelf.contents[first.end..last.start]
  scan_stays_between(shelf.contents, first.start, last.end, range.low, range.high)
  scans_cell(shelf, range, first, range.low, first.offset, Int.max_value())
  scans_cell(shelf, range, last, range.high, 0, last.offset)
  prove every record in middle { range.low <= record.key <= range.high }
  prove scan(middle, range.low, range.high) == middle
}

// Scanning the cell of `key` by offsets is the same as scanning it by whole keys.
proof fn scans_cell(shelf: Shelf, range: KeyRange, cell: Cell, key: Int, low: Int, high: Int) {
  spec c = shelf.grid.cell(key)
  spec origin = shelf.grid.start_of(c)

  require shelf.is_cell_with(cell, key)
  require origin + low == range.low or (low == 0 and range.low <= origin)
  require origin + high == range.high
    or min(origin + high, range.high) >= shelf.grid.start_of(c + 1) - 1

  claim numbers_of(scan(shelf.contents[cell.start..cell.end], range.low, range.high))
    == shelf.numbers_in(cell, low, high)

  scans_match(
    shelf.contents[cell.start..cell.end],
    range.low,
    range.high,
    shelf.stored.contents()[cell.start..cell.end],
    low,
    high,
  )
}

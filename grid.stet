// Divides a span of keys into cells of equal width, so that a shift finds a key's cell.

import ./key_range { KeyRange }

pub type Shift = Int where 0 <= it < 64

// Each cell is `2^shift` keys wide, except that the last ends with the span.
pub data Grid { span: KeyRange, shift: Shift }

// The cell that a key is in, as if the cells went on past the span.
pub spec fn Grid.cell(self, key: Int) -> Int {
  opaque
  max(key - @span.low, 0) / (1 << @shift)
}

// The least key of a cell.
pub spec fn Grid.start_of(self, cell: Int) -> Int {
  opaque
  @span.low + cell * (1 << @shift)
}

// Returns the finest grid that has at most `max_cells`, or else the coarsest that there is.
pub fn Grid.over(span: KeyRange, max_cells: Size) -> Grid {
  claim result.span == span

  var shift: Shift = 0
  while shift < 63 and span.width() >> shift >= u64(max(max_cells, 1)) { shift += 1 }
  Grid { span, shift }
}

pub fn Grid.cell_count(self) -> Size { @cell_of(@span.high) + 1 }

pub fn Grid.cell_of(self, key: Int) -> Size {
  require @span.has(key)
  claim result == @cell(key)

  Int(KeyRange { low: @span.low, high: key }.width() >> @shift)
}

pub fn Grid.offset_in_cell(self, key: Int) -> Int {
  require @span.has(key)
  claim result == key - @start_of(@cell(key))

  Int(KeyRange { low: @span.low, high: key }.width() & ((u64(1) << @shift) - 1))
}

pub fn Grid.keys_of(self, cell: Size) -> KeyRange {
  require cell < @cell_count()
  claim result.low == @start_of(cell) and result.high == min(@start_of(cell + 1) - 1, @span.high)

  low = Int(i128(@span.low) + i128(u64(cell) << @shift))
  width = min((u64(1) << @shift) - 1, KeyRange { low, high: @span.high }.width())
  KeyRange { low, high: Int(i128(low) + i128(width)) }
}

pub proof fn key_is_in_its_cell(grid: Grid, key: Int) {
  about grid.cell(key)
  claim grid.cell(key) >= 0
  claim if key >= grid.span.low {
    grid.start_of(grid.cell(key)) <= key < grid.start_of(grid.cell(key) + 1)
  }
}

pub proof fn cells_are_in_order(grid: Grid, one: Int, other: Int) {
  about grid.start_of(one), grid.start_of(other)
  claim (grid.start_of(one) < grid.start_of(other)) == (one < other)
}

pub proof fn first_cell_starts_the_span(grid: Grid, cell: Int) {
  about grid.start_of(cell)
  claim (grid.start_of(cell) >= grid.span.low) == (cell >= 0)
  claim (grid.start_of(cell) == grid.span.low) == (cell == 0)
}

pub proof fn later_keys_have_later_cells(grid: Grid, one: Int, other: Int) {
  about grid.cell(one), grid.cell(other)
  claim if one <= other { grid.cell(one) <= grid.cell(other) }
}

pub proof fn shift_counts_cells(grid: Grid, cell: Int, key: Int) {
  require cell >= 0, key >= grid.start_of(cell)
  claim (key - grid.start_of(cell)) >> grid.shift == grid.cell(key) - cell
}

pub proof fn offset_is_remainder(grid: Grid, key: Int) {
  require key >= grid.span.low
  claim key - grid.start_of(grid.cell(key)) == (key - grid.span.low) % (1 << grid.shift)
}

// Divides a span of keys into cells of equal width, so that a shift finds a key's cell.

import ./key_range { KeyRange }

pub type Shift = Int where 0 <= it < 64

// Each cell is `2^shift` keys wide, except that the last ends with the span.
pub data Grid { span: KeyRange, shift: Shift }

// Returns the finest grid that has at most `max_cells`, or else the coarsest that there is.
pub fn Grid.over(span: KeyRange, max_cells: Size) -> Grid {
  var shift: Shift = 0
  while shift < 63 and span.width() >> shift >= u64(max(max_cells, 1)) { shift += 1 }
  Grid { span, shift }
}

pub fn Grid.cell_count(self) -> Size { @cell_of(@span.high) + 1 }

pub fn Grid.cell_of(self, key: Int) -> Size {
  require @span.has(key)

  Int(KeyRange { low: @span.low, high: key }.width() >> @shift)
}

pub fn Grid.offset_in_cell(self, key: Int) -> Int {
  require @span.has(key)

  Int(KeyRange { low: @span.low, high: key }.width() & ((u64(1) << @shift) - 1))
}

pub fn Grid.keys_of(self, cell: Size) -> KeyRange {
  require cell < @cell_count()

  low = Int(i128(@span.low) + i128(u64(cell) << @shift))
  width = min((u64(1) << @shift) - 1, KeyRange { low, high: @span.high }.width())
  KeyRange { low, high: Int(i128(low) + i128(width)) }
}

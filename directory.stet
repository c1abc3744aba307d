// The array's table of contents, which has its pieces in order of their keys.

import sorted { SortedMap }
import ./key_range { KeyRange }
import ./piece { Piece, max_records }

// `start` is the piece's position in the array, which is how many records have smaller keys.
data Slot { start: Size, piece: Frozen<Piece> }

// Each piece is filed under its greatest key.
pub type Directory { slots: SortedMap<Int, Slot>, pub readonly record_count: Size }

pub fn Directory.new(take column: List<Int>) -> Directory {
  require column.size <= max_records

  record_count = column.size
  var slots = SortedMap<Int, Slot>.new()
  if record_count > 0 {
    whole = Frozen.of(Piece.of_column(column))
    _ = slots.put(whole.span.high, Slot { start: 0, piece: whole })
  }

  Directory { slots, record_count }
}

pub fn Directory.piece_count(self) -> Size { @slots.size }

// Returns the piece that has keys on both sides of `cut`, or none if they're already separated.
pub fn Directory.piece_across(self, cut: Int) -> Frozen<Piece>? {
  var slots = @slots.iter().at_least(cut)
  entry = try slots.next()
  if entry.value.piece.span.straddles(cut) { entry.value.piece } else { none }
}

// Replaces a piece with the halves that cracking it made.
pub fn Directory.split(edit self, take lower: Frozen<Piece>, take upper: Frozen<Piece>) {
  start = @slots.get(upper.span.high)?.start else panic("the piece that was cracked is still here")
  _ = @slots.put(upper.span.high, Slot { start: start + lower.size(), piece: upper })
  _ = @slots.put(lower.span.high, Slot { start, piece: lower })
}

// Counts the records of the pieces that end in `range`, without visiting them.
pub fn Directory.count_ending_in(self, range: KeyRange) -> Size {
  @start_of(@slots.iter().greater_than(range.high)) - @start_of(@slots.iter().at_least(range.low))
}

pub fn Directory.pieces_ending_in(self, range: KeyRange) -> List<Frozen<Piece>> {
  @slots.iter().at_least(range.low).at_most(range.high).map((_, slot) => slot.piece)
}

fn Directory.start_of(self, take slots: sorted.Iter<Int, Slot>) -> Size {
  slots.next()?.value.start else @record_count
}

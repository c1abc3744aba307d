// What the directory lists: one piece, or a shelf of small ones.

import ./key_range { KeyRange }
import ./piece { Piece }
import ./record { Record, RecordNumber, numbers_of, scan }
import ./shelf { Shelf }

pub type Section = piece(Frozen<Piece>) | shelf(Frozen<Shelf>)

pub spec fn Section.contents(self) -> [Record] {
  opaque

  claim result.size == @size()
  claim every record in result { @span().low <= record.key <= @span().high }

  match self {
    :piece(piece) => piece.contents()
    :shelf(shelf) => shelf.contents
  }
}

pub fn Section.span(self) -> KeyRange {
  match self {
    :piece(piece) => piece.span
    :shelf(shelf) => shelf.span
  }
}

pub fn Section.size(self) -> Size {
  match self {
    :piece(piece) => piece.size
    :shelf(shelf) => shelf.size()
  }
}

pub fn Section.piece_count(self) -> Size {
  match self {
    :piece(_) => 1
    :shelf(shelf) => shelf.piece_count()
  }
}

pub fn Section.count_in(self, range: KeyRange) -> Size {
  claim result == scan(@contents(), range.low, range.high).size

  match self {
    :piece(piece) => piece.count_in(range)
    :shelf(shelf) => shelf.count_in(range)
  }
}

// Adds the records whose keys are in `range` to `found`.
pub fn Section.collect_in(self, range: KeyRange, edit found: List<RecordNumber>) {
  claim found == old found + numbers_of(scan(@contents(), range.low, range.high))

  match self {
    :piece(piece) => piece.collect_in(range, edit found)
    :shelf(shelf) => shelf.collect_in(range, edit found)
  }
}

// Record `records()[i]` has the key `keys()[i]`. These two are for claims and tests.
pub fn Section.keys(self) -> List<Int> {
  match self {
    :piece(piece) => piece.keys()
    :shelf(shelf) => shelf.keys()
  }
}

pub fn Section.records(self) -> List<RecordNumber> {
  match self {
    :piece(piece) => piece.records()
    :shelf(shelf) => shelf.records()
  }
}

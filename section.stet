// What the directory lists: one piece, or a shelf of small ones.

part proofs/section

import ./key_range { KeyRange }
import ./piece { Piece }
import ./record {
  Record, RecordNumber, are_counts_below, are_rising, is_in_number_order, is_scan_of, make_room,
  numbers_of, scan, scans_join,
}
import ./shelf { Shelf }
import ./sieve { Sieve }

pub type Section = piece(Frozen<Piece>) | shelf(Frozen<Shelf>)

pub spec fn Section.contents(self) -> [Record] {
  opaque

  claim result.size == @size()
  claim every record in result { @span().low <= record.key <= @span().high }

  match self {
    :piece(piece) => piece.contents()
    :shelf(shelf) => shelf.contents
  }
}

// Whether it has each record of `whole` that's within its span, once, and has no others.
pub spec fn Section.is_part_of(self, whole: [Record]) -> Bool {
  is_scan_of(@contents(), whole, @span().low, @span().high)
}

// Whether `sections` are parts of `whole`, in order, that have all its records from `low` to
// `high`.
pub spec fn make_up(sections: [Section], whole: [Record], low: Int, high: Int) -> Bool {
  opaque

  (every each in sections {
    each.is_part_of(whole) and low <= each.span().low and each.span().high <= high
  })
    and (every later in 0..sections.size {
      every earlier in 0..later { sections[earlier].span().high < sections[later].span().low }
    })
    and every record in scan(whole, low, high) {
      any each in sections { each.span().low <= record.key <= each.span().high }
    }
}

pub spec fn all_contents(sections: [Section]) -> [Record] {
  sections.flat_map(each => each.contents())
}

// A shelf's pieces are never latched, so they all have to be too small to split.
pub spec fn Section.shelves_only_below(self, min_piece_size: Int) -> Bool {
  opaque

  match self {
    :piece(_) => true
    :shelf(shelf) => shelf.has_only_pieces_below(min_piece_size)
  }
}

// A piece is searched by number, and a shelf by key.
pub spec fn Section.is_searchable(self) -> Bool {
  opaque

  match self {
    :piece(piece) => is_in_number_order(piece.contents())
    :shelf(_) => true
  }
}

pub fn Section.span(self) -> KeyRange {
  match self {
    :piece(piece) => piece.span
    :shelf(shelf) => shelf.span
  }
}

pub fn Section.size(self) -> Size {
  match self {
    :piece(piece) => piece.size
    :shelf(shelf) => shelf.size()
  }
}

pub fn Section.piece_count(self) -> Size {
  match self {
    :piece(_) => 1
    :shelf(shelf) => shelf.piece_count()
  }
}

pub fn Section.has(self, record: Record) -> Bool {
  claim if @is_searchable() { result == @contents().has(record) }

  match self {
    :piece(piece) => piece.has(record)
    :shelf(shelf) => shelf.has(record)
  }
}

pub fn Section.count_in(self, range: KeyRange) -> Size {
  claim result == scan(@contents(), range.low, range.high).size

  match self {
    :piece(piece) => piece.count_in(range)
    :shelf(shelf) => shelf.count_in(range)
  }
}

// Counts the records whose keys are below each of `cuts`, which rise.
pub fn Section.count_below_each(self, cuts: [Int]) -> List<Size> {
  proved require are_rising(cuts)
  claim are_counts_below(result, @contents(), cuts)

  match self {
    :piece(piece) => piece.count_below_each(cuts)
    :shelf(shelf) => shelf.count_below_each(cuts)
  }
}

// Adds the records whose keys are in `range` to `found`.
pub fn Section.collect_in(self, range: KeyRange, edit found: List<RecordNumber>) {
  claim found == old found + numbers_of(scan(@contents(), range.low, range.high))

  match self {
    :piece(piece) => piece.collect_in(range, edit found)
    :shelf(shelf) => {
      if not range.covers(shelf.span) { make_room(edit found, shelf.size()) }
      shelf.collect_in(range, edit found)
    }
  }
}

// Adds just those that pass `sieve`.
pub fn Section.sift(self, range: KeyRange, sieve: Sieve, edit found: List<RecordNumber>) {
  claim found == old found + sieve.sifted(numbers_of(scan(@contents(), range.low, range.high)))

  match self {
    :piece(piece) => piece.sift(range, sieve, edit found)
    :shelf(shelf) => {
      // A shelf has no more records than one run may.
      var batch = List<RecordNumber>()
      batch.reserve_exact(shelf.count_in(range))
      shelf.collect_in(range, edit batch)
      if not range.covers(shelf.span) { make_room(edit found, batch.size) }
      sieve.sift(edit batch, edit found)
    }
  }
}

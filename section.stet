// What the directory lists: one piece, or a shelf of small ones.

part proofs/section

import ./key_range { KeyRange }
import ./packed { Packed }
import ./piece { Piece }
import ./record {
  Record, RecordNumber, are_counts_below, are_rising, is_in_number_order, is_scan_of, numbers_of,
  scan, scans_join,
}
import ./run { contents_of }
import ./shelf { Shelf }

pub type Section = piece(Frozen<Piece>) | shelf(Frozen<Shelf>)

pub spec fn Section.contents(self) -> [Record] {
  opaque

  claim result.size == @size()
  claim every record in result { @span().low <= record.key <= @span().high }

  match self {
    :piece(piece) => piece.contents()
    :shelf(shelf) => shelf.contents
  }
}

pub spec fn Section.contents_of_run(self, at: Int) -> [Record] {
  require 0 <= at < @run_count()

  match self {
    :piece(piece) => piece.runs[at].contents()
    :shelf(shelf) => shelf.contents
  }
}

// The records of the runs before `end`.
pub spec fn Section.contents_before(self, end: Int) -> [Record] {
  require 0 <= end <= @run_count()
  claim if end == @run_count() { result == @contents() }

  match self {
    :piece(piece) => contents_of(piece.runs[..end])
    :shelf(shelf) => if end == 0 { [] } else { shelf.contents }
  }
}

// Whether it has each record of `whole` that's within its span, once, and has no others.
pub spec fn Section.is_part_of(self, whole: [Record]) -> Bool {
  is_scan_of(@contents(), whole, @span().low, @span().high)
}

// Whether `sections` are parts of `whole`, in order, that have all its records from `low` to
// `high`.
pub spec fn make_up(sections: [Section], whole: [Record], low: Int, high: Int) -> Bool {
  opaque

  (every each in sections {
    each.is_part_of(whole) and low <= each.span().low and each.span().high <= high
  })
    and (every later in 0..sections.size {
      every earlier in 0..later { sections[earlier].span().high < sections[later].span().low }
    })
    and every record in scan(whole, low, high) {
      any each in sections { each.span().low <= record.key <= each.span().high }
    }
}

pub spec fn all_contents(sections: [Section]) -> [Record] {
  sections.flat_map(each => each.contents())
}

// A shelf's pieces are never latched, so they all have to be too small to split.
pub spec fn Section.shelves_only_below(self, min_piece_size: Int) -> Bool {
  opaque

  match self {
    :piece(_) => true
    :shelf(shelf) => shelf.has_only_pieces_below(min_piece_size)
  }
}

// A piece is searched by number, and a shelf by key.
pub spec fn Section.is_searchable(self) -> Bool {
  opaque

  match self {
    :piece(piece) => is_in_number_order(piece.contents())
    :shelf(_) => true
  }
}

pub fn Section.span(self) -> KeyRange {
  match self {
    :piece(piece) => piece.span
    :shelf(shelf) => shelf.span
  }
}

pub fn Section.size(self) -> Size {
  match self {
    :piece(piece) => piece.size
    :shelf(shelf) => shelf.size()
  }
}

pub fn Section.piece_count(self) -> Size {
  match self {
    :piece(_) => 1
    :shelf(shelf) => shelf.piece_count()
  }
}

pub fn Section.has(self, record: Record) -> Bool {
  claim if @is_searchable() { result == @contents().has(record) }

  match self {
    :piece(piece) => piece.has(record)
    :shelf(shelf) => shelf.has(record)
  }
}

pub fn Section.count_in(self, range: KeyRange) -> Size {
  claim result == scan(@contents(), range.low, range.high).size

  match self {
    :piece(piece) => piece.count_in(range)
    :shelf(shelf) => shelf.count_in(range)
  }
}

// Counts the records whose keys are below each of `cuts`, which rise.
pub fn Section.count_below_each(self, cuts: [Int]) -> List<Size> {
  proved require are_rising(cuts)
  claim are_counts_below(result, @contents(), cuts)

  match self {
    :piece(piece) => piece.count_below_each(cuts)
    :shelf(shelf) => shelf.count_below_each(cuts)
  }
}

// A list reads a section one run at a time. A shelf is stored as a single run.
pub fn Section.run_count(self) -> Size {
  match self {
    :piece(piece) => piece.runs.size
    :shelf(_) => 1
  }
}

// Returns the numbers of all the records in one run.
pub fn Section.numbers_of_run(self, at: Size) -> read Packed {
  require at < @run_count()
  claim every record in @contents_of_run(at) { result.span.has(record.number) }

  match self {
    :piece(piece) => piece.runs[at].record_numbers
    :shelf(shelf) => shelf.record_numbers()
  }
}

// Adds the records of one run whose keys are in `range` to `found`.
pub fn Section.collect_run(self, at: Size, range: KeyRange, edit found: List<RecordNumber>) {
  require at < @run_count()
  claim found == old found + numbers_of(scan(@contents_of_run(at), range.low, range.high))

  match self {
    :piece(piece) => {
      if piece.runs.get(at + 2) is some(later) { later.record_numbers.prefetch() }
      piece.runs[at].collect_in(0, piece.runs[at].size(), range, edit found)
    }
    :shelf(shelf) => shelf.collect_in(range, edit found)
  }
}

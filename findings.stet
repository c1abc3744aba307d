// What a query has found so far. A count keeps a Counter, and a list keeps a Listing.

import ./delta { Delta, lists_balance, more_remain }
import ./key_range { KeyRange }
import ./record { Record, RecordNumber, is_scan_of, scan }
import ./roll { plain_scan }
import ./section { Section, all_contents }

// Lets counts and lists share the code that cracks or scans at their bounds.
pub trait Findings {
  // The column's records that it has been given, whether or not they still exist.
  spec records(self) -> [Record]

  // Adds those of a section's records that are in `range`.
  add(edit self, section: Section, range: KeyRange)
    claim @records() == (old self).records() + scan(section.contents(), range.low, range.high)
}

pub type Counter { pub readonly size: Size = 0, given: ProofOnly<List<Record>> = proof_only([]) }
  claim @size == @given.size

pub fn Counter.new() -> Counter {
  claim result.records() == []

  Counter {}
}

pub Counter is Findings {
  spec fn records(self) -> [Record] { @given }

  fn add(edit self, section: Section, range: KeyRange) {
    @size += section.count_in(range)
    @given = proof_only(@given + scan(section.contents(), range.low, range.high))
  }
}

// It answers for the moment of its `delta`, and keeps only the `numbers` of the records that are
// still there, so the others never take up memory.
pub type Listing {
  pub readonly delta: Delta,
  numbers: List<RecordNumber> = [],
  given: ProofOnly<List<Record>> = proof_only([]),
}
  claim @delta.are_remaining(@numbers, @given)
  claim every method { identical(@delta, old @delta) }

pub fn Listing.new(take delta: Delta) -> Listing {
  claim result.records() == [] and identical(result.delta, delta)

  Listing { delta }
}

pub Listing is Findings {
  spec fn records(self) -> [Record] { @given }

  fn add(edit self, section: Section, range: KeyRange) {
    wanted = range.overlap(section.span()) else return
    prove scan(section.contents(), range.low, range.high)
      == scan(section.contents(), wanted.low, wanted.high)
    @add_all([section], wanted)
  }
}

pub fn Listing.add_all(edit self, sections: [Section], range: KeyRange) {
  claim @records() == (old self).records() + scan(all_contents(sections), range.low, range.high)

  @delta.collect_remaining(sections, range, edit @numbers)
  proof more_remain(@delta, old @numbers, @numbers, @given, all_contents(sections), range)
  @given = proof_only(@given + scan(all_contents(sections), range.low, range.high))
}

// Makes just enough room for today's records in `range`, where the column has `in_column`.
pub fn Listing.reserve_for(edit self, range: KeyRange, in_column: Size) {
  claim @records() == (old self).records()

  @numbers.reserve_exact(in_column + @delta.growth_in(range))
}

// Returns today's records in `range`, once it has been given all of the column's there.
pub fn Listing.finish(take self, range: KeyRange) -> List<RecordNumber> {
  claim every column: [Record] {
    every roll: List<Int?> {
      if (old self).delta.is_between(column, roll)
          and is_scan_of((old self).records(), column, range.low, range.high) {
        is_permutation(result, plain_scan(roll, range.low, range.high))
      }
    }
  } by {
    if (old @delta).is_between(column, roll)
        and is_scan_of(old @given, column, range.low, range.high) {
      lists_balance(old @delta, column, roll, old @given, old @numbers, range)
    }
  }

  var numbers = take @numbers
  @delta.collect_added(range, edit numbers)
  numbers
}

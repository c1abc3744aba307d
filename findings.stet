// What a query has found so far.

import ./key_range { KeyRange }
import ./record { Record, RecordNumber, numbers_of, scan }
import ./section { Section, all_contents }

// A count keeps only the `size`, and a query for records keeps only their `numbers`.
pub type Findings {
  pub readonly wants_numbers: Bool,
  pub readonly size: Size = 0,
  numbers: List<RecordNumber> = [],
  pub readonly records: ProofOnly<List<Record>> = proof_only([]),
}
  claim if @wants_numbers { @numbers == numbers_of(@records) } else { @size == @records.size }
  claim every method { @wants_numbers == old @wants_numbers }

pub fn Findings.for_count() -> Findings {
  claim result.records == [] and not result.wants_numbers

  Findings { wants_numbers: false }
}

pub fn Findings.for_numbers(expected: Size) -> Findings {
  claim result.records == [] and result.wants_numbers

  var numbers = List<RecordNumber>()
  numbers.reserve_exact(expected)
  Findings { wants_numbers: true, numbers }
}

// Adds those of a section's records that are in `range`.
pub fn Findings.add(edit self, section: Section, range: KeyRange) {
  claim @records == old @records + scan(section.contents(), range.low, range.high)

  if @wants_numbers {
    section.collect_in(range, edit @numbers)
  } else {
    @size += section.count_in(range)
  }

  @records = proof_only(@records + scan(section.contents(), range.low, range.high))
}

pub fn Findings.add_all(edit self, sections: [Section], range: KeyRange) {
  claim @records == old @records + scan(all_contents(sections), range.low, range.high)

  @numbers.reserve_exact(sections.sum(section => section.size()))
  for at, section in sections {
    invariant @records == old @records + scan(all_contents(sections[..at]), range.low, range.high)

    @add(section, range)
  }
}

pub fn Findings.into_numbers(take self) -> List<RecordNumber> {
  claim if @wants_numbers { result == numbers_of(@records) }

  @numbers
}

// What a query has found so far.

import ./delta { Delta, more_remain }
import ./key_range { KeyRange }
import ./record { Record, RecordNumber, scan }
import ./section { Section, all_contents }

// `records` are the column's. A count keeps only their `size`. A list has the `latest` delta, and
// keeps only the `numbers` of those that are still there, so the others never take up memory.
pub type Findings {
  pub readonly latest: Delta?,
  pub readonly size: Size = 0,
  pub readonly numbers: List<RecordNumber> = [],
  pub readonly records: ProofOnly<List<Record>> = proof_only([]),
}
  claim if @latest is some(delta) {
    delta.are_remaining(@numbers, @records)
  } else {
    @size == @records.size
  }

  claim every method { identical(@latest, old @latest) }

pub fn Findings.for_count() -> Findings {
  claim result.records == [] and result.latest is none

  Findings { latest: none }
}

pub fn Findings.for_numbers(take latest: Delta) -> Findings {
  claim result.records == [] and identical(result.latest, some(latest))

  Findings { latest }
}

// Makes just enough room for today's records in `range`, where the column has `in_column`.
pub fn Findings.reserve_for(edit self, range: KeyRange, in_column: Size) {
  claim @records == old @records

  if @latest is some(delta) { @numbers.reserve_exact(in_column + delta.growth_in(range)) }
}

// Adds those of a section's records that are in `range`.
pub fn Findings.add(edit self, section: Section, range: KeyRange) {
  claim @records == old @records + scan(section.contents(), range.low, range.high)

  wanted = range.overlap(section.span()) else return
  prove scan(section.contents(), range.low, range.high)
    == scan(section.contents(), wanted.low, wanted.high)
  @add_all([section], wanted)
}

pub fn Findings.add_all(edit self, sections: [Section], range: KeyRange) {
  claim @records == old @records + scan(all_contents(sections), range.low, range.high)

  if @latest is some(delta) {
    delta.collect_remaining(sections, range, edit @numbers)
    proof more_remain(delta, old @numbers, @numbers, @records, all_contents(sections), range)
  } else {
    @size += sections.sum(section => section.count_in(range))
  }

  @records = proof_only(@records + scan(all_contents(sections), range.low, range.high))
}

pub fn Findings.into_numbers(take self) -> List<RecordNumber> { @numbers }

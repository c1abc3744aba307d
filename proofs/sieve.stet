// The terms and the lemmas that the proofs about sieves need.

part of sieve

spec fn left_out(numbers: [RecordNumber], gone: [RecordNumber]) -> [RecordNumber] {
  numbers.filter(number => not gone.has(number))
}

proof fn sifting_twice(sieve: Sieve, window: Window, bits: BitSet, numbers: [RecordNumber]) {
  require identical(sieve, :windowed(window, bits))
  claim sieve.sifted(numbers) == numbers
    .filter(number => window.has(number))
    .filter(number => not bits.has(Int(number) - window.first))

  if numbers.size > 0 {
    sifting_twice(sieve, window, bits, numbers[..numbers.size - 1])
  }
}

proof fn sifting_a_run(sieve: Sieve, section: Section, at: Int, range: KeyRange) {
  spec (earlier, run) = (section.contents_before(at), section.contents_of_run(at))

  require 0 <= at < section.run_count()

  claim sieve.sifted_scan(section.contents_before(at + 1), range)
    == sieve.sifted_scan(earlier, range) + sieve.sifted_scan(run, range)
  claim if every record in run { not sieve.passes(record.number) } {
    sieve.sifted_scan(run, range) == []
  }
}

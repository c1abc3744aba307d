// Takes the records that are gone out of a list as it's made, in a bounded amount of memory.

import bitset { BitSet }
import ./key_range { KeyRange }
import ./record { Record, RecordNumber, numbers_of, scan }
import ./record_set { RecordSet }
import ./section { Section, all_contents }

// With at least this many bits, and this many for each number that's gone, few others share one.
const min_bits = 10_000
const bits_per_gone = 256

// A list of more record numbers than this grows by this many at a time, which is a megabyte.
const growth_step = 1 << 18

// The record numbers from `first` to `last`, including both.
pub data Window { first: RecordNumber, last: RecordNumber }

const all_numbers = Window { first: 0, last: u32.max_value() }

pub fn Window.has(self, number: RecordNumber) -> Bool { (@first <= number) & (number <= @last) }

// It stops the numbers that it has, and `open` has none. `windowed` also stops all that are outside
// its window, and counts its bits from the start of that.
pub type Sieve = open | few(FewNumbers) | many(BitSet) | windowed(Window, BitSet)

// A Set is slow to search, so most other numbers are told by their low bits.
pub type FewNumbers { set: Set<RecordNumber>, mask: u32, low_bits: BitSet }
  claim every number in @set { @low_bits.has(number & @mask) }

fn FewNumbers.of(numbers: [RecordNumber]) -> FewNumbers {
  claim every number: RecordNumber { result.set.has(number) == numbers.has(number) }

  mask = u32((1 << max(numbers.size * bits_per_gone, min_bits).bit_width()) - 1)
  var low_bits = empty_bits(Int(mask) + 1)
  for number in numbers { low_bits.add(number & mask) }
  FewNumbers { set: Set.of(numbers), mask, low_bits }
}

fn FewNumbers.has(self, number: RecordNumber) -> Bool {
  claim result == @set.has(number)

  @low_bits.has(number & @mask) and @set.has(number)
}

// A BitSet that grew by itself could take twice the memory.
fn empty_bits(size: Size) -> BitSet {
  claim every at: Int { not result.has(at) }

  BitSet.of_words(List.filled(size.ceil_div(64), u64(0)))
}

pub spec fn Sieve.passes(self, number: RecordNumber) -> Bool {
  match self {
    :open => true
    :few(gone) => not gone.set.has(number)
    :many(bits) => not bits.has(number)
    :windowed(window, bits) => window.has(number) and not bits.has(number - window.first)
  }
}

pub spec fn Sieve.sifted(self, numbers: [RecordNumber]) -> [RecordNumber] {
  numbers.filter(number => @passes(number))
}

// The numbers of those of `records` that are in `range`, and that pass.
pub spec fn Sieve.sifted_scan(self, records: [Record], range: KeyRange) -> [RecordNumber] {
  @sifted(numbers_of(scan(records, range.low, range.high)))
}

// Returns a sieve for all numbers, which stops the records that `removed` has in `range`. It takes
// memory for each of them.
pub fn Sieve.of_few(removed: RecordSet, range: KeyRange) -> Sieve {
  claim every number: RecordNumber {
    result.passes(number)
      == not numbers_of(scan(removed.contents(), range.low, range.high)).has(number)
  }

  var gone = List<RecordNumber>()
  removed.collect_in(range, edit gone)
  :few(FewNumbers.of(gone))
}

// The same for just the numbers in `window`, of which the first `width` may have been removed. It
// takes a bit for each of those.
pub fn Sieve.of_many(removed: RecordSet, range: KeyRange, window: Window, width: Size) -> Sieve {
  claim every number: RecordNumber {
    result.passes(number)
      == (window.has(number)
        and not numbers_of(scan(removed.contents(), range.low, range.high)).has(number))
  }

  var bits = empty_bits(width)
  removed.mark_in(range, window, edit bits)
  if window == all_numbers { :many(bits) } else { :windowed(window, bits) }
}

// Adds the records in `range` that `sections` have, and that pass, to `found`.
pub fn Sieve.collect(self, sections: [Section], range: KeyRange, edit found: List<RecordNumber>) {
  claim found == old found + @sifted_scan(all_contents(sections), range)

  for section in sections { @collect_section(section, range, edit found) }
}

// It holds the numbers of only one run at a time, so those that it stops take up little memory.
fn Sieve.collect_section(self, section: Section, range: KeyRange, edit found: List<RecordNumber>) {
  claim found == old found + @sifted_scan(section.contents(), range)

  // A list reserves just enough room for the sections that are wholly inside its range, and more
  // would copy it. It may not know how many records a section at one of its bounds will add.
  is_at_bound = not range.covers(section.span())
  var unsifted = List<RecordNumber>()
  if self is not :open and section is :shelf(shelf) {
    unsifted.reserve_exact(shelf.count_in(range))
  }

  for at in 0..section.run_count() {
    invariant unsifted.is_empty()
    invariant found == old found + @sifted_scan(section.contents_before(at), range)

    if self is :open {
      if is_at_bound { make_room(edit found, section.numbers_of_run(at).size) }
      section.collect_run(at, range, edit found)
    } else if not @stops_all_in(section.numbers_of_run(at).span) {
      section.collect_run(at, range, edit unsifted)
      if is_at_bound { make_room(edit found, unsifted.size) }
      @sift(edit unsifted, edit found)
    }
  }
}

// Readies a list whose final size isn't known for up to `more` numbers. Left to itself a long one
// would double, and take far more memory than its answer needs.
fn make_room(edit found: List<RecordNumber>, more: Size) {
  claim found == old found

  size = found.size + more
  if size > growth_step { found.reserve_exact(size.round_up(growth_step) - found.size) }
}

// Adds those of `numbers` that pass to `found`, and uses `numbers` up.
fn Sieve.sift(self, edit numbers: List<RecordNumber>, edit found: List<RecordNumber>) {
  claim found == old found + @sifted(old numbers) and numbers.is_empty()

  // `retain` takes no branch, which is quicker unless nearly all of them pass.
  match self {
    :open => found.extend(numbers)
    :few(gone) => for number in numbers {
      if not gone.has(number) { found.push(number) }
    }
    :many(bits) => {
      numbers.retain(number => not bits.has(number))
      found.extend(numbers)
    }
    :windowed(window, bits) => {
      numbers.retain(number => window.has(number))
      numbers.retain(number => not bits.has(Int(number) - window.first))
      prove numbers == @sifted(old numbers) by { sifting_twice(self, window, bits, old numbers) }
      found.extend(numbers)
    }
  }

  numbers.clear()
}

// Whether it's plain from their `span` that no numbers would pass.
fn Sieve.stops_all_in(self, span: KeyRange) -> Bool {
  claim every number: RecordNumber {
    if result and span.has(number) { not @passes(number) }
  }

  self is :windowed(window, _) and (span.high < window.first or span.low > window.last)
}

proof fn sifting_twice(sieve: Sieve, window: Window, bits: BitSet, numbers: [RecordNumber]) {
  require identical(sieve, :windowed(window, bits))
  claim sieve.sifted(numbers) == numbers
    .filter(number => window.has(number))
    .filter(number => not bits.has(Int(number) - window.first))

  if numbers.size > 0 {
    sifting_twice(sieve, window, bits, numbers[..numbers.size - 1])
  }
}

proof fn sifting_both(sieve: Sieve, one: [Record], other: [Record], range: KeyRange) {
  claim sieve.sifted(numbers_of(scan(one + other, range.low, range.high)))
    == sieve.sifted(numbers_of(scan(one, range.low, range.high)))
      + sieve.sifted(numbers_of(scan(other, range.low, range.high)))
}

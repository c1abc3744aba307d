// Takes the records that are gone out of a list as it's made, in a bounded amount of memory.

import bitset { BitSet }
import ./key_range { KeyRange }
import ./record { Record, RecordNumber, numbers_of, scan }
import ./record_set { RecordSet }

// With at least this many bits, and this many for each number that's gone, few others share one.
const min_bits = 10_000
const bits_per_gone = 256

// The record numbers from `first` to `last`, including both.
pub data Window { first: RecordNumber, last: RecordNumber }

const all_numbers = Window { first: 0, last: u32.max_value() }

pub fn Window.has(self, number: RecordNumber) -> Bool { (@first <= number) & (number <= @last) }

// It stops the numbers that it has. `windowed` also stops all that are outside its window, and
// counts its bits from the start of that.
pub type Sieve = few(FewNumbers) | many(BitSet) | windowed(Window, BitSet)

// A Set is slow to search, so most other numbers are told by their low bits.
pub type FewNumbers { set: Set<RecordNumber>, mask: u32, low_bits: BitSet }
  claim every number in @set { @low_bits.has(number & @mask) }

fn FewNumbers.of(numbers: [RecordNumber]) -> FewNumbers {
  claim every number: RecordNumber { result.set.has(number) == numbers.has(number) }

  mask = u32((1 << max(numbers.size * bits_per_gone, min_bits).bit_width()) - 1)
  var low_bits = empty_bits(Int(mask) + 1)
  for number in numbers { low_bits.add(number & mask) }
  FewNumbers { set: Set.of(numbers), mask, low_bits }
}

fn FewNumbers.has(self, number: RecordNumber) -> Bool {
  claim result == @set.has(number)

  @low_bits.has(number & @mask) and @set.has(number)
}

// A BitSet that grew by itself could take twice the memory.
fn empty_bits(size: Size) -> BitSet {
  claim every at: Int { not result.has(at) }

  BitSet.of_words(List.filled(size.ceil_div(64), u64(0)))
}

pub spec fn Sieve.passes(self, number: RecordNumber) -> Bool {
  match self {
    :few(gone) => not gone.set.has(number)
    :many(bits) => not bits.has(number)
    :windowed(window, bits) => window.has(number) and not bits.has(number - window.first)
  }
}

pub spec fn Sieve.sifted(self, numbers: [RecordNumber]) -> [RecordNumber] {
  numbers.filter(number => @passes(number))
}

// Returns a sieve for all numbers, which stops the records that `removed` has in `range`. It takes
// memory for each of them.
pub fn Sieve.of_few(removed: RecordSet, range: KeyRange) -> Sieve {
  claim every number: RecordNumber {
    result.passes(number)
      == not numbers_of(scan(removed.contents(), range.low, range.high)).has(number)
  }

  var gone = List<RecordNumber>()
  removed.collect_in(range, edit gone)
  :few(FewNumbers.of(gone))
}

// The same for just the numbers in `window`, of which the first `width` may have been removed. It
// takes a bit for each of those.
pub fn Sieve.of_many(removed: RecordSet, range: KeyRange, window: Window, width: Size) -> Sieve {
  claim every number: RecordNumber {
    result.passes(number)
      == (window.has(number)
        and not numbers_of(scan(removed.contents(), range.low, range.high)).has(number))
  }

  var bits = empty_bits(width)
  removed.mark_in(range, window, edit bits)
  if window == all_numbers { :many(bits) } else { :windowed(window, bits) }
}

// Adds those of `numbers` that pass to `found`, and uses `numbers` up.
pub fn Sieve.sift(self, edit numbers: List<RecordNumber>, edit found: List<RecordNumber>) {
  claim found == old found + @sifted(old numbers) and numbers.is_empty()

  // `retain` takes no branch, which is quicker unless nearly all of them pass.
  match self {
    :few(gone) => for number in numbers {
      if not gone.has(number) { found.push(number) }
    }
    :many(bits) => {
      numbers.retain(number => not bits.has(number))
      found.extend(numbers)
    }
    :windowed(window, bits) => {
      numbers.retain(number => window.has(number))
      numbers.retain(number => not bits.has(Int(number) - window.first))
      prove numbers == @sifted(old numbers) by { sifting_twice(self, window, bits, old numbers) }
      found.extend(numbers)
    }
  }

  numbers.clear()
}

// Whether it's plain from their `span` that no numbers would pass.
pub fn Sieve.stops_all_in(self, span: KeyRange) -> Bool {
  claim every number: RecordNumber {
    if result and span.has(number) { not @passes(number) }
  }

  self is :windowed(window, _) and (span.high < window.first or span.low > window.last)
}

proof fn sifting_twice(sieve: Sieve, window: Window, bits: BitSet, numbers: [RecordNumber]) {
  require identical(sieve, :windowed(window, bits))
  claim sieve.sifted(numbers) == numbers
    .filter(number => window.has(number))
    .filter(number => not bits.has(Int(number) - window.first))

  if numbers.size > 0 {
    sifting_twice(sieve, window, bits, numbers[..numbers.size - 1])
  }
}

pub proof fn sifting_both(sieve: Sieve, one: [Record], other: [Record], range: KeyRange) {
  claim sieve.sifted(numbers_of(scan(one + other, range.low, range.high)))
    == sieve.sifted(numbers_of(scan(one, range.low, range.high)))
      + sieve.sifted(numbers_of(scan(other, range.low, range.high)))
}

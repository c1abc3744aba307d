// Collects a list's numbers from sections, and leaves out the records that are gone as it does so,
// in a bounded amount of memory.

part proofs/sieve

import bitset { BitSet }
import ./key_range { KeyRange }
import ./record { Record, RecordNumber, Window, numbers_of, scan }
import ./record_set { RecordSet }
import ./section { Section, all_contents }

// Keeping a number in a Set takes as long as clearing this many bits for the whole column, or as
// long as this many records lose by being looked up among those.
const bits_per_set_entry = 16_384
const records_per_set_entry = 48

// These keep a sieve to a few megabytes. A column that's longer than one window is sifted for each.
const max_set_size = 30_000
const max_window_size = 1 << 25

// With at least this many bits, and this many for each number that's gone, few others share one.
const min_bits = 10_000
const bits_per_gone = 256

// A list of more record numbers than this grows by this many at a time, which is a megabyte.
const growth_step = 1 << 18

const all_numbers = Window { first: 0, last: u32.max_value() }

// Tests make it small.
pub type WindowSize = Int where 1 <= it <= max_window_size

// Chooses the sieves for a column of which the records in `gone` have been moved or dropped.
pub data Sifter {
  gone: read RecordSet,
  column_size: Size,
  window_size: WindowSize = max_window_size,
}

// Adds the records in `range` that `sections` have, and that aren't gone, to `found`.
pub fn Sifter.collect(self, sections: [Section], range: KeyRange, edit found: List<RecordNumber>) {
  claim is_permutation(found, old found + left_in(all_contents(sections), @gone.contents(), range))

  gone_count = @gone.count_in(range)
  if gone_count == 0 {
    Sieve.open.collect(sections, range, edit found)
  } else if gone_count <= @most_for_a_set(sections) {
    Sieve.of_few(@gone, range).collect(sections, range, edit found)
  } else {
    @collect_by_windows(sections, range, edit found)
  }
}

fn Sifter.most_for_a_set(self, sections: [Section]) -> Size {
  size = sections.sum(section => section.size())
  min(@column_size / bits_per_set_entry + size / records_per_set_entry, max_set_size)
}

fn Sifter.collect_by_windows(
  self,
  sections: [Section],
  range: KeyRange,
  edit found: List<RecordNumber>,
) {
  spec left = left_in(all_contents(sections), @gone.contents(), range)

  claim is_permutation(found, old found + left)

  var first: RecordNumber = 0
  loop {
    invariant every number: RecordNumber {
      found.count_of(number)
        == (old found).count_of(number) + if number < first { left.count_of(number) } else { 0 }
    }

    width = min(@window_size, @column_size - first)
    is_last = first + width == @column_size
    window = Window { first, last: if is_last { u32.max_value() } else { u32(first + width - 1) } }
    Sieve.of_many(@gone, range, window, width).collect(sections, range, edit found)
    if is_last { return }
    first = window.last + 1
  }
}

// The numbers of those of `records` that are in `range`, without any that `gone` has there.
pub spec fn left_in(records: [Record], gone: [Record], range: KeyRange) -> [RecordNumber] {
  left_out(
    numbers_of(scan(records, range.low, range.high)),
    numbers_of(scan(gone, range.low, range.high)),
  )
}

// It stops the numbers that it has, and `open` has none. `windowed` also stops all that are outside
// its window, and counts its bits from the start of that.
pub type Sieve = open | few(FewNumbers) | many(BitSet) | windowed(Window, BitSet)

spec fn Sieve.passes(self, number: RecordNumber) -> Bool {
  match self {
    :open => true
    :few(gone) => not gone.set.has(number)
    :many(bits) => not bits.has(number)
    :windowed(window, bits) => window.has(number) and not bits.has(number - window.first)
  }
}

spec fn Sieve.sifted(self, numbers: [RecordNumber]) -> [RecordNumber] {
  numbers.filter(number => @passes(number))
}

// The numbers of those of `records` that are in `range`, and that pass.
spec fn Sieve.sifted_scan(self, records: [Record], range: KeyRange) -> [RecordNumber] {
  @sifted(numbers_of(scan(records, range.low, range.high)))
}

// Returns a sieve for all numbers, which stops the records that `gone` has in `range`. It takes
// memory for each of them.
fn Sieve.of_few(gone: RecordSet, range: KeyRange) -> Sieve {
  claim every number: RecordNumber {
    result.passes(number)
      == not numbers_of(scan(gone.contents(), range.low, range.high)).has(number)
  }

  var numbers = List<RecordNumber>()
  gone.collect_in(range, edit numbers)
  :few(FewNumbers.of(numbers))
}

// The same for just the numbers in `window`, of which the first `width` may be gone. It
// takes a bit for each of those.
fn Sieve.of_many(gone: RecordSet, range: KeyRange, window: Window, width: Size) -> Sieve {
  claim every number: RecordNumber {
    result.passes(number)
      == (window.has(number)
        and not numbers_of(scan(gone.contents(), range.low, range.high)).has(number))
  }

  var bits = empty_bits(width)
  gone.mark_in(range, window, edit bits)
  if window == all_numbers { :many(bits) } else { :windowed(window, bits) }
}

// Adds the records in `range` that `sections` have, and that pass, to `found`.
pub fn Sieve.collect(self, sections: [Section], range: KeyRange, edit found: List<RecordNumber>) {
  claim found == old found + @sifted_scan(all_contents(sections), range)

  for section in sections { @collect_section(section, range, edit found) }
}

// It holds the numbers of only one run at a time, so those that it stops take up little memory.
fn Sieve.collect_section(self, section: Section, range: KeyRange, edit found: List<RecordNumber>) {
  claim found == old found + @sifted_scan(section.contents(), range)

  // A list reserves just enough room for the sections that are wholly inside its range, and more
  // would copy it. It may not know how many records a section at one of its bounds will add.
  is_at_bound = not range.covers(section.span())
  var unsifted = List<RecordNumber>()
  if self is not :open and section is :shelf(shelf) {
    unsifted.reserve_exact(shelf.count_in(range))
  }

  for at in 0..section.run_count() {
    invariant unsifted.is_empty()
    invariant found == old found + @sifted_scan(section.contents_before(at), range)

    proof sifting_a_run(self, section, at, range)
    if self is :open {
      if is_at_bound { make_room(edit found, section.numbers_of_run(at).size) }
      section.collect_run(at, range, edit found)
    } else if not @stops_all_in(section.numbers_of_run(at).span) {
      section.collect_run(at, range, edit unsifted)
      if is_at_bound { make_room(edit found, unsifted.size) }
      @sift(edit unsifted, edit found)
    }
  }
}

// Readies a list whose final size isn't known for up to `more` numbers. Left to itself a long one
// would double, and take far more memory than its answer needs.
fn make_room(edit found: List<RecordNumber>, more: Size) {
  claim found == old found

  size = found.size + more
  if size > growth_step { found.reserve_exact(size.round_up(growth_step) - found.size) }
}

// Adds those of `numbers` that pass to `found`, and uses `numbers` up.
//
// `simd` keeps it from being inlined. In its caller, the loop for a few numbers runs out of
// registers, and takes half as long again.
simd fn Sieve.sift(self, edit numbers: List<RecordNumber>, edit found: List<RecordNumber>) {
  claim found == old found + @sifted(old numbers) and numbers.is_empty()

  // `retain` takes no branch, which is quicker unless nearly all of them pass.
  match self {
    :open => found.extend(numbers)
    :few(gone) => for number in numbers {
      if not gone.has(number) { found.push(number) }
    }
    :many(bits) => {
      numbers.retain(number => not bits.has(number))
      found.extend(numbers)
    }
    :windowed(window, bits) => {
      numbers.retain(number => window.has(number))
      numbers.retain(number => not bits.has(Int(number) - window.first))
      prove numbers == @sifted(old numbers) by { sifting_twice(self, window, bits, old numbers) }
      found.extend(numbers)
    }
  }

  numbers.clear()
}

// Whether it's plain from their `span` that no numbers would pass.
fn Sieve.stops_all_in(self, span: KeyRange) -> Bool {
  claim every number: RecordNumber {
    if result and span.has(number) { not @passes(number) }
  }

  self is :windowed(window, _) and (span.high < window.first or span.low > window.last)
}

// A Set is slow to search, so most other numbers are told by their low bits.
pub type FewNumbers { set: Set<RecordNumber>, mask: u32, low_bits: BitSet }
  claim every number in @set { @low_bits.has(number & @mask) }

fn FewNumbers.of(numbers: [RecordNumber]) -> FewNumbers {
  claim every number: RecordNumber { result.set.has(number) == numbers.has(number) }

  mask = u32((1 << max(numbers.size * bits_per_gone, min_bits).bit_width()) - 1)
  var low_bits = empty_bits(Int(mask) + 1)
  for number in numbers { low_bits.add(number & mask) }
  FewNumbers { set: Set.of(numbers), mask, low_bits }
}

fn FewNumbers.has(self, number: RecordNumber) -> Bool {
  claim result == @set.has(number)

  @low_bits.has(number & @mask) and @set.has(number)
}

// A BitSet that grew by itself could take twice the memory.
fn empty_bits(size: Size) -> BitSet {
  claim every at: Int { not result.has(at) }

  BitSet.of_words(List.filled(size.ceil_div(64), u64(0)))
}

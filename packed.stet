// A list of whole numbers that takes only as many bytes for each as their span calls for.
//
// Numbers that are less than 2^16 apart differ in their low 16 bits, and so on for each width. So
// only those bits are kept, and the span supplies the rest.

part word_loops, proofs/packed

import masks
import ./key_range { KeyRange, is_span_of }
import ./word { Word }

pub type Packed {
  pub readonly span: KeyRange,  // From the least number to the greatest.
  pub readonly size: Size,
  words: Words,
} where size > 0

type Words =
  | all_equal
  | consecutive
  | bits8(List<u8>)
  | bits16(List<u16>)
  | bits32(List<u32>)
  | bits64(List<u64>)

pub simd fn Packed.of(numbers: [Int]) -> Packed {
  require numbers.size > 0

  (low, high) = extremes(numbers, number => number)
  span = KeyRange { low, high }
  words: Words = match span.width().bit_width() {
    0 => :all_equal
    1..=8 => :bits8(numbers.map(number => u8.wrap(number)))
    9..=16 => :bits16(numbers.map(number => u16.wrap(number)))
    17..=32 => :bits32(numbers.map(number => u32.wrap(number)))
    else => :bits64(numbers.map(number => u64.wrap(number)))
  }

  Packed { span, size: numbers.size, words }
}

pub fn Packed.counting_from(first: Int, size: Size) -> Packed {
  require size > 0

  Packed { span: KeyRange { low: first, high: first + (size - 1) }, size, words: :consecutive }
}

// Returns the lists that `list_of` finds in `sources`, one after another.
pub fn Packed.join<T>(sources: [T], list_of: fn(T) -> read Packed) -> Packed {
  require sources.size > 0

  var span = list_of(sources[0]).span, size = 0
  for source in sources {
    span = span.hull(list_of(source).span)
    size += list_of(source).size
  }

  words: Words = match span.width().bit_width() {
    0 => :all_equal
    1..=8 => :bits8(joined_words<u8, T>(sources, list_of, size))
    9..=16 => :bits16(joined_words<u16, T>(sources, list_of, size))
    17..=32 => :bits32(joined_words<u32, T>(sources, list_of, size))
    else => :bits64(joined_words<u64, T>(sources, list_of, size))
  }

  Packed { span, size, words }
}

pub fn Packed.at(self, position: Size) -> Int {
  require position < @size

  match @words {
    :all_equal => @span.low
    :consecutive => @span.low + position
    :bits8(words) => unpack(words[position], @span.low)
    :bits16(words) => unpack(words[position], @span.low)
    :bits32(words) => unpack(words[position], @span.low)
    :bits64(words) => unpack(words[position], @span.low)
  }
}

pub fn Packed.numbers(self) -> List<Int> { List.filled_by(@size, position => @at(position)) }

// Returns the numbers at `positions`, in that order. The caller knows them to be in `range`.
pub fn Packed.select(self, positions: [u16], range: KeyRange) -> Packed {
  require positions.size > 0

  limits = @span.overlap(range) else panic("the selected numbers are in the range")
  (words, span) = @select_words(positions, 0, ~0, limits)
  Packed { span, size: positions.size, words }
}

// Returns how far each number at `positions` is above this list's least, modulo `2^bits`.
pub fn Packed.select_remainders(self, positions: [u16], bits: Int) -> Packed {
  require positions.size > 0, 0 <= bits < 64

  mask = (u64(1) << bits) - 1
  limits = KeyRange { low: 0, high: Int(min(mask, @span.width())) }
  (words, span) = @select_words(positions, @span.low, Int(mask), limits)
  Packed { span, size: positions.size, words }
}

// For each number from position `start` up to `end`, adds the low bits of `number - origin` to
// `out`.
pub fn Packed.add_offsets<W: Word>(self, start: Size, end: Size, origin: Int, edit out: List<W>) {
  require start <= end <= @size

  base = W.low_bits_of(@span.low).minus(W.low_bits_of(origin))
  match @words {
    :all_equal => out.grow_by(end - start, base)
    :consecutive => {
      for position in start..end { out.push(base.plus(W.low_bits_of(position))) }
    }
    :bits8(words) => add_rebased(words[start..end], @span.low, base, edit out)
    :bits16(words) => add_rebased(words[start..end], @span.low, base, edit out)
    :bits32(words) => add_rebased(words[start..end], @span.low, base, edit out)
    :bits64(words) => add_rebased(words[start..end], @span.low, base, edit out)
  }
}

// Starts fetching the first few cache lines of a list that's about to be read.
pub fn Packed.prefetch(self) {
  match @words {
    :all_equal | :consecutive => {}
    :bits8(words) => prefetch_start(words, 64)
    :bits16(words) => prefetch_start(words, 32)
    :bits32(words) => prefetch_start(words, 16)
    :bits64(words) => prefetch_start(words, 8)
  }
}

// Counts the numbers in `range`, from position `start` up to `end`.
pub simd fn Packed.count_in(self, start: Size, end: Size, range: KeyRange) -> Size {
  require start <= end <= @size

  if range.covers(@span) { return end - start }
  var count = 0
  @match_numbers(start, end, range, (_, matches) => { count += matches.count_ones() })
  count
}

// Calls `visit` with the position of each number that `count_in` counts, in order.
pub simd fn Packed.find_each(self, start: Size, end: Size, range: KeyRange, visit: fn(Size)) {
  require start <= end <= @size

  @match_numbers(start, end, range, (first, matches) => {
    var left = matches
    while left != 0 {
      visit(first + masks.first_set_bit(left))
      left = masks.clear_first_set_bit(left)
    }
  })
}

// Whether it has as many numbers as its size says, and its span runs from the least to the
// greatest.
pub spec fn Packed.is_valid(self) -> Bool {
  match @words {
    :all_equal => @span.low == @span.high
    :consecutive => @span.high - @span.low + 1 == @size
    :bits8(words) => words.size == @size and have_span(words, @span)
    :bits16(words) => words.size == @size and have_span(words, @span)
    :bits32(words) => words.size == @size and have_span(words, @span)
    :bits64(words) => words.size == @size and have_span(words, @span)
  }
}

spec fn have_span<W: Word>(words: [W], span: KeyRange) -> Bool {
  numbers = words.map(word => unpack(word, span.low))
  numbers.min() == span.low and numbers.max() == span.high
}

// The sum is modular because a 64-bit offset can be too much for an Int.
inline fn unpack<W: Word>(word: W, least: Int) -> Int {
  least +% word.minus(W.low_bits_of(least)).to_int()
}

// Like `match_rows`, for the numbers from position `start` up to `end`.
inline fn Packed.match_numbers(
  self,
  start: Size,
  end: Size,
  range: KeyRange,
  visit: fn(Size, u64),
) {
  wanted = @span.overlap(range) else return
  match @words {
    :all_equal | :consecutive => {
      for position in start..end { visit(position, u64(wanted.has(@at(position)))) }
    }
    :bits8(words) => match_rows(words[..end], start, wanted, visit)
    :bits16(words) => match_rows(words[..end], start, wanted, visit)
    :bits32(words) => match_rows(words[..end], start, wanted, visit)
    :bits64(words) => match_rows(words[..end], start, wanted, visit)
  }
}

// Packs `(number - origin) & mask` for each number at `positions`. Those results all have to be in
// `limits`, which can't be wider than this list's span.
fn Packed.select_words(
  self,
  positions: [u16],
  origin: Int,
  mask: Int,
  limits: KeyRange,
) -> (Words, KeyRange) {
  words: Words = match limits.width().bit_width() {
    0 => :all_equal
    1..=8 => :bits8(@gather<u8>(positions, origin, mask))
    9..=16 => :bits16(@gather<u16>(positions, origin, mask))
    17..=32 => :bits32(@gather<u32>(positions, origin, mask))
    else => :bits64(@gather<u64>(positions, origin, mask))
  }

  span = match words {
    :all_equal | :consecutive => limits
    :bits8(chosen) => span_of(chosen, limits.low)
    :bits16(chosen) => span_of(chosen, limits.low)
    :bits32(chosen) => span_of(chosen, limits.low)
    :bits64(chosen) => span_of(chosen, limits.low)
  }

  (words, span)
}

fn Packed.gather<W: Word>(self, positions: [u16], origin: Int, mask: Int) -> List<W> {
  (zero, kept) = (W.low_bits_of(origin), W.low_bits_of(mask))
  least = W.low_bits_of(@span.low)
  match @words {
    :all_equal => List.filled(positions.size, narrow(least, zero, kept))
    :consecutive => narrow_positions(positions, zero.minus(least), kept)
    :bits8(words) => gather(words, positions, zero, kept)
    :bits16(words) => gather(words, positions, zero, kept)
    :bits32(words) => gather(words, positions, zero, kept)
    :bits64(words) => gather(words, positions, zero, kept)
  }
}

fn joined_words<W: Word, T>(sources: [T], list_of: fn(T) -> read Packed, size: Size) -> List<W> {
  var words = List<W>()
  words.reserve_exact(size)
  for at, source in sources {
    if sources.get(at + 4) is some(later) { list_of(later).prefetch() }
    list_of(source).add_offsets(0, list_of(source).size, 0, edit words)
  }

  words
}

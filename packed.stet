// A list of whole numbers that takes only as many bytes for each as their span calls for.
//
// Numbers that are less than 2^16 apart differ in their low 16 bits, and so on for each width. So
// only those bits are kept, and the span supplies the others.

part word_loops, proofs/packed

import masks
import ./key_range { KeyRange, is_span_of }
import ./word { Word }

pub type Packed {
  pub readonly span: KeyRange,  // From the least number to the greatest.
  pub readonly size: Size,
  words: Words,
} where size > 0
  claim unpacked(@words, @span.low, @size).size == @size
  claim @words.pack(unpacked(@words, @span.low, @size), @span)
  claim is_span_of(@span, unpacked(@words, @span.low, @size))

type Words =
  | all_equal
  | consecutive
  | bits8(List<u8>)
  | bits16(List<u16>)
  | bits32(List<u32>)
  | bits64(List<u64>)

// The numbers that it holds, in order.
pub spec fn Packed.numbers(self) -> [Int] {
  opaque

  claim result.size == @size and is_span_of(@span, result)
  claim @words.pack(result, @span)

  unpacked(@words, @span.low, @size)
}

pub simd fn Packed.of(numbers: [Int]) -> Packed {
  require numbers.size > 0
  claim result.numbers() == numbers

  (low, high) = extremes(numbers, number => number)
  span = KeyRange { low, high }
  words: Words = match span.width().bit_width() {
    0 => :all_equal
    1..=8 => :bits8(numbers.map(number => u8.wrap(number)))
    9..=16 => :bits16(numbers.map(number => u16.wrap(number)))
    17..=32 => :bits32(numbers.map(number => u32.wrap(number)))
    else => :bits64(numbers.map(number => u64.wrap(number)))
  }

  proof unpacks(words, numbers, span)
  Packed { span, size: numbers.size, words }
}

pub fn Packed.counting_from(first: Int, size: Size) -> Packed {
  require size > 0
  claim result.numbers() == range_list(first, first + size)

  span = KeyRange { low: first, high: first + (size - 1) }
  Packed { span, size, words: :consecutive }
}

// Returns the lists that `list_of` finds in `sources`, one after another.
pub fn Packed.join<T>(sources: [T], list_of: fn(T) -> read Packed) -> Packed {
  spec joined = sources.flat_map(source => list_of(source).numbers())

  require sources.size > 0
  claim result.numbers() == joined

  var span = list_of(sources[0]).span, size = 0
  for at, source in sources {
    invariant size == sources[..at].flat_map(each => list_of(each).numbers()).size
    invariant if at == 0 {
      span == list_of(sources[0]).span
    } else {
      is_span_of(span, sources[..at].flat_map(each => list_of(each).numbers()))
    }

    span = span.hull(list_of(source).span)
    size += list_of(source).size
  }

  words: Words = match span.width().bit_width() {
    0 => :all_equal
    1..=8 => :bits8(joined_words<u8, T>(sources, list_of, size))
    9..=16 => :bits16(joined_words<u16, T>(sources, list_of, size))
    17..=32 => :bits32(joined_words<u32, T>(sources, list_of, size))
    else => :bits64(joined_words<u64, T>(sources, list_of, size))
  }

  proof unpacks(words, joined, span)
  Packed { span, size, words }
}

pub fn Packed.at(self, position: Size) -> Int {
  require position < @size
  claim result == @numbers()[position]

  match @words {
    :all_equal => @span.low
    :consecutive => @span.low + position
    :bits8(words) => unpack(words[position], @span.low)
    :bits16(words) => unpack(words[position], @span.low)
    :bits32(words) => unpack(words[position], @span.low)
    :bits64(words) => unpack(words[position], @span.low)
  }
}

// How many bytes it keeps for each number.
pub fn Packed.word_size(self) -> Size {
  match @words {
    :all_equal | :consecutive => 0
    :bits8(_) => 1
    :bits16(_) => 2
    :bits32(_) => 4
    :bits64(_) => 8
  }
}

// Returns the numbers at `positions`, in that order. The caller knows them to be in `range`.
pub fn Packed.select(self, positions: [u16], range: KeyRange) -> Packed {
  require positions.size > 0
  proved require every position in positions {
    position < @size and range.low <= @numbers()[position] <= range.high
  }

  claim result.size == positions.size
  claim every at, position in positions { result.numbers()[at] == @numbers()[position] }

  limits = @span.overlap(range) else panic("the selected numbers are in the range")
  @select_masked(positions, 0, ~0, limits)
}

// Returns how far each number at `positions` is above this list's least, modulo `2^bits`.
pub fn Packed.select_remainders(self, positions: [u16], bits: Int) -> Packed {
  require positions.size > 0, 0 <= bits < 64
  proved require every position in positions { position < @size }
  claim result.size == positions.size
  claim every at, position in positions {
    result.numbers()[at] == (@numbers()[position] - @span.low) % (1 << bits)
  }

  mask = (u64(1) << bits) - 1
  limits = KeyRange { low: 0, high: Int(min(mask, @span.width())) }
  prove every number in @numbers() {
    masked(number, @span.low, Int(mask)) == (number - @span.low) % (1 << bits)
      and limits.has(masked(number, @span.low, Int(mask)))
  }

  @select_masked(positions, @span.low, Int(mask), limits)
}

// For each number from position `start` up to `end`, adds the low bits of `number - origin` to
// `out`.
pub fn Packed.add_offsets<W: Word>(self, start: Size, end: Size, origin: Int, edit out: List<W>) {
  require start <= end <= @size
  claim out == old out + offsets_from<W>(@numbers()[start..end], origin)

  base = W.low_bits_of(@span.low).minus(W.low_bits_of(origin))
  match @words {
    :all_equal => out.grow_by(end - start, base)
    :consecutive => {
      for position in start..end { out.push(base.plus(W.low_bits_of(position))) }
    }
    :bits8(words) => add_rebased(words[start..end], @span.low, base, edit out)
    :bits16(words) => add_rebased(words[start..end], @span.low, base, edit out)
    :bits32(words) => add_rebased(words[start..end], @span.low, base, edit out)
    :bits64(words) => add_rebased(words[start..end], @span.low, base, edit out)
  }
}

// Starts fetching the first few cache lines of a list that's about to be read.
pub fn Packed.prefetch(self) {
  match @words {
    :all_equal | :consecutive => {}
    :bits8(words) => prefetch_start(words, 64)
    :bits16(words) => prefetch_start(words, 32)
    :bits32(words) => prefetch_start(words, 16)
    :bits64(words) => prefetch_start(words, 8)
  }
}

// Counts the numbers in `range`, from position `start` up to `end`.
pub simd fn Packed.count_in(self, start: Size, end: Size, range: KeyRange) -> Size {
  require start <= end <= @size
  claim result == @numbers()[start..end].count(number => range.low <= number <= range.high)

  if range.covers(@span) { return end - start }
  wanted = @span.overlap(range) else return 0
  proof flags_are_hits(self, range, wanted)
  match @words {
    :all_equal | :consecutive => {
      var count = 0
      for position in start..end { count += Int(wanted.has(@at(position))) }
      count
    }
    :bits8(words) => count_hits(words, start, end, wanted)
    :bits16(words) => count_hits(words, start, end, wanted)
    :bits32(words) => count_hits(words, start, end, wanted)
    :bits64(words) => count_hits(words, start, end, wanted)
  }
}

// For each number that `count_in` counts, adds the value at the same position to `found`.
pub simd fn Packed.collect_in(
  self,
  start: Size,
  end: Size,
  range: KeyRange,
  values: Packed,
  edit found: List<u32>,
) {
  spec flags = in_range(@numbers(), range)

  require start <= end <= @size, values.size == @size
  claim found == old found + flagged(values.numbers(), flags, start, end)

  wanted = @span.overlap(range) else return
  proof flags_are_hits(self, range, wanted)
  match @words {
    :all_equal | :consecutive => for position in start..end {
      if wanted.has(@at(position)) { found.push(u32(values.at(position))) }
    }
    :bits8(words) => collect_hits(words, start, end, wanted, values, edit found)
    :bits16(words) => collect_hits(words, start, end, wanted, values, edit found)
    :bits32(words) => collect_hits(words, start, end, wanted, values, edit found)
    :bits64(words) => collect_hits(words, start, end, wanted, values, edit found)
  }
}

// The sum is modular because a 64-bit offset can be too much for an Int.
inline fn unpack<W: Word>(word: W, least: Int) -> Int {
  least +% word.minus(W.low_bits_of(least)).to_int()
}

// Packs `(number - origin) & mask` for each number at `positions`.
fn Packed.select_masked(
  self,
  positions: [u16],
  origin: Int,
  mask: Int,
  limits: KeyRange,
) -> Packed {
  spec selected = positions.map(position => masked(@numbers()[position], origin, mask))

  proved require positions.size > 0, every position in positions { position < @size }
  proved require limits.width() <= @span.width()
  proved require every number in selected { limits.low <= number <= limits.high }
  claim result.numbers() == selected

  words: Words = match limits.width().bit_width() {
    0 => :all_equal
    1..=8 => :bits8(@gather<u8>(positions, origin, mask))
    9..=16 => :bits16(@gather<u16>(positions, origin, mask))
    17..=32 => :bits32(@gather<u32>(positions, origin, mask))
    else => :bits64(@gather<u64>(positions, origin, mask))
  }

  prove words.pack(selected, limits) and words is not :consecutive
  proof unpacks(words, selected, limits)
  span = match words {
    :all_equal | :consecutive => limits
    :bits8(chosen) => span_of(chosen, limits.low)
    :bits16(chosen) => span_of(chosen, limits.low)
    :bits32(chosen) => span_of(chosen, limits.low)
    :bits64(chosen) => span_of(chosen, limits.low)
  }

  proof unpacks(words, selected, span)
  Packed { span, size: positions.size, words }
}

fn Packed.gather<W: Word>(self, positions: [u16], origin: Int, mask: Int) -> List<W> {
  proved require every position in positions { position < @size }
  claim result.size == positions.size
  claim if is_as_wide<W>(@words) {
    every at, position in positions {
      result[at] == low_bits<W>(masked(@numbers()[position], origin, mask))
    }
  }

  (zero, kept) = (W.low_bits_of(origin), W.low_bits_of(mask))
  least = W.low_bits_of(@span.low)
  prove every position in positions {
    narrow(low_bits<W>(@numbers()[position]), zero, kept)
      == low_bits<W>(masked(@numbers()[position], origin, mask))
  }

  match @words {
    :all_equal => List.filled(positions.size, narrow(least, zero, kept))
    :consecutive => narrow_positions(positions, zero.minus(least), kept)
    :bits8(words) => gather(words, positions, zero, kept)
    :bits16(words) => gather(words, positions, zero, kept)
    :bits32(words) => gather(words, positions, zero, kept)
    :bits64(words) => gather(words, positions, zero, kept)
  }
}

fn joined_words<W: Word, T>(sources: [T], list_of: fn(T) -> read Packed, size: Size) -> List<W> {
  claim are_low_bits(result, sources.flat_map(source => list_of(source).numbers()))

  var words = List<W>()
  words.reserve_exact(size)
  for at, source in sources {
    if sources.get(at + 4) is some(later) { list_of(later).prefetch() }
    list_of(source).add_offsets(0, list_of(source).size, 0, edit words)
  }

  words
}

// The low bits of each number's distance above `origin`.
pub spec fn offsets_from<W: Word>(numbers: [Int], origin: Int) -> [W] {
  numbers.map(number => low_bits<W>(number - origin))
}

pub spec fn low_bits<W: Word>(number: Int) -> W { W.low_bits_of(Int.wrap(number)) }

pub spec fn in_range(numbers: [Int], range: KeyRange) -> [Bool] {
  numbers.map(number => range.low <= number <= range.high)
}

// The values from position `start` up to `end` whose flags are set.
pub spec fn flagged(values: [Int], flags: [Bool], start: Int, end: Int) -> [u32] {
  require 0 <= start <= end <= flags.size, end <= values.size
  decreases end - start

  if start == end { return [] }
  earlier = flagged(values, flags, start, end - 1)
  if flags[end - 1] { earlier + [u32.wrap(values[end - 1])] } else { earlier }
}

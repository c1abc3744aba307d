// A list of whole numbers that takes only as many bytes for each as their span calls for.
//
// Numbers that are less than 2^16 apart differ in their low 16 bits, and so on for each width. So
// only those bits are kept, and the span supplies the rest.

import masks
import ./key_range { KeyRange }
import ./word { Word }

pub type Packed {
  pub readonly span: KeyRange,  // From the least number to the greatest.
  pub readonly size: Size,
  words: Words,
} where size > 0
  tested claim @words.hold(@size, @span)

type Words =
  | all_equal
  | consecutive
  | bits8(List<u8>)
  | bits16(List<u16>)
  | bits32(List<u32>)
  | bits64(List<u64>)

pub simd fn Packed.of(numbers: [Int]) -> Packed {
  require numbers.size > 0

  var low = numbers[0], high = numbers[0]
  for number in numbers { (low, high) = (min(low, number), max(high, number)) }
  span = KeyRange { low, high }
  Packed { span, size: numbers.size, words: pack(span, numbers, number => number) }
}

pub fn Packed.repeated(number: Int, size: Size) -> Packed {
  require size > 0

  Packed { span: KeyRange { low: number, high: number }, size, words: :all_equal }
}

pub fn Packed.counting_from(first: Int, size: Size) -> Packed {
  require size > 0

  Packed { span: KeyRange { low: first, high: first + (size - 1) }, size, words: :consecutive }
}

// Returns the lists that `list_of` finds in `sources`, one after another.
pub fn Packed.join<T>(sources: [T], list_of: fn(T) -> read Packed) -> Packed {
  require sources.size > 0

  var span = list_of(sources[0]).span, size = 0
  for source in sources {
    span = span.hull(list_of(source).span)
    size += list_of(source).size
  }

  words: Words = match span.width().bit_width() {
    0 => :all_equal
    1..=8 => :bits8(joined_words<u8, T>(sources, list_of, size))
    9..=16 => :bits16(joined_words<u16, T>(sources, list_of, size))
    17..=32 => :bits32(joined_words<u32, T>(sources, list_of, size))
    else => :bits64(joined_words<u64, T>(sources, list_of, size))
  }

  Packed { span, size, words }
}

pub fn Packed.at(self, position: Size) -> Int {
  require position < @size

  match @words {
    :all_equal => @span.low
    :consecutive => @span.low + position
    :bits8(words) => unpack(words[position], @span.low)
    :bits16(words) => unpack(words[position], @span.low)
    :bits32(words) => unpack(words[position], @span.low)
    :bits64(words) => unpack(words[position], @span.low)
  }
}

pub fn Packed.numbers(self) -> List<Int> { List.filled_by(@size, position => @at(position)) }

// Returns the numbers at `positions`, in that order.
pub fn Packed.select(self, positions: [u16]) -> Packed {
  require positions.size > 0

  @select_masked(positions, -1, @span.low)
}

// Returns how far each number at `positions` is above this list's least, modulo `2^bits`.
pub fn Packed.select_remainders(self, positions: [u16], bits: Int) -> Packed {
  require positions.size > 0, 0 <= bits < 64

  @select_masked(positions, Int((u64(1) << bits) - 1), 0)
}

// Returns `origin + ((number - @span.low) & mask)` for each number at `positions`.
fn Packed.select_masked(self, positions: [u16], mask: Int, origin: Int) -> Packed {
  require positions.size > 0, (mask == -1 and origin == @span.low) or (mask >= 0 and origin == 0)

  match @words {
    :all_equal => Packed.repeated(origin, positions.size)
    :consecutive if mask == -1 => pack_offsets(positions, origin)
    :consecutive => pack_offsets(positions.map(position => position & u16.wrap(mask)), origin)
    :bits8(words) => pack_offsets(gather(words, @span.low, positions, mask), origin)
    :bits16(words) => pack_offsets(gather(words, @span.low, positions, mask), origin)
    :bits32(words) => pack_offsets(gather(words, @span.low, positions, mask), origin)
    :bits64(words) => pack_offsets(gather(words, @span.low, positions, mask), origin)
  }
}

// For each number from position `start` up to `end`, adds the low bits of `number - origin` to
// `out`.
pub simd fn Packed.add_offsets<W: Word>(
  self,
  start: Size,
  end: Size,
  origin: Int,
  edit out: List<W>,
) {
  require start <= end <= @size

  base = W.low_bits_of(@span.low).minus(W.low_bits_of(origin))
  match @words {
    :all_equal => out.grow_by(end - start, base)
    :consecutive => {
      for position in start..end { out.push(base.plus(W.low_bits_of(position))) }
    }
    :bits8(words) => add_rebased(words[start..end], @span.low, base, edit out)
    :bits16(words) => add_rebased(words[start..end], @span.low, base, edit out)
    :bits32(words) => add_rebased(words[start..end], @span.low, base, edit out)
    :bits64(words) => add_rebased(words[start..end], @span.low, base, edit out)
  }
}

// Counts the numbers in `range`, from position `start` up to `end`.
pub simd fn Packed.count_in(self, start: Size, end: Size, range: KeyRange) -> Size {
  require start <= end <= @size

  wanted = @span.overlap(range) else return 0
  if wanted == @span { return end - start }
  match @words {
    :all_equal | :consecutive => {
      var count = 0
      for position in start..end { count += Int(wanted.has(@at(position))) }
      count
    }
    :bits8(words) => count_words(words[start..end], wanted)
    :bits16(words) => count_words(words[start..end], wanted)
    :bits32(words) => count_words(words[start..end], wanted)
    :bits64(words) => count_words(words[start..end], wanted)
  }
}

// Calls `visit` with the position of each number that `count_in` counts, in order.
pub simd fn Packed.find_each(self, start: Size, end: Size, range: KeyRange, visit: fn(Size)) {
  require start <= end <= @size

  wanted = @span.overlap(range) else return
  match @words {
    :all_equal | :consecutive => {
      for position in start..end {
        if wanted.has(@at(position)) { visit(position) }
      }
    }
    :bits8(words) => find_words(words[..end], start, wanted, visit)
    :bits16(words) => find_words(words[..end], start, wanted, visit)
    :bits32(words) => find_words(words[..end], start, wanted, visit)
    :bits64(words) => find_words(words[..end], start, wanted, visit)
  }
}

// Whether there are `size` numbers, whose least and greatest are the ends of `span`.
spec fn Words.hold(self, size: Int, span: KeyRange) -> Bool {
  match self {
    :all_equal => span.low == span.high
    :consecutive => span.high - span.low + 1 == size
    :bits8(words) => words.size == size and have_span(words, span)
    :bits16(words) => words.size == size and have_span(words, span)
    :bits32(words) => words.size == size and have_span(words, span)
    :bits64(words) => words.size == size and have_span(words, span)
  }
}

spec fn have_span<W: Word>(words: [W], span: KeyRange) -> Bool {
  numbers = words.map(word => unpack(word, span.low))
  numbers.min() == span.low and numbers.max() == span.high
}

// The sum is modular because a 64-bit offset can be too much for an Int.
inline fn unpack<W: Word>(word: W, least: Int) -> Int {
  least +% word.minus(W.low_bits_of(least)).to_int()
}

inline fn pack<T>(span: KeyRange, items: [T], number_of: fn(T) -> Int) -> Words {
  match span.width().bit_width() {
    0 => :all_equal
    1..=8 => :bits8(items.map(item => u8.wrap(number_of(item))))
    9..=16 => :bits16(items.map(item => u16.wrap(number_of(item))))
    17..=32 => :bits32(items.map(item => u32.wrap(number_of(item))))
    else => :bits64(items.map(item => u64.wrap(number_of(item))))
  }
}

// Packs the numbers that are `offsets` above `origin`.
simd fn pack_offsets<W: Word>(offsets: [W], origin: Int) -> Packed {
  require offsets.size > 0

  var least = offsets[0], greatest = offsets[0]
  for offset in offsets {
    (least, greatest) = (min(least, offset), max(greatest, offset))
  }

  span = KeyRange { low: origin +% least.to_int(), high: origin +% greatest.to_int() }
  words = pack(span, offsets, offset => origin +% offset.to_int())
  Packed { span, size: offsets.size, words }
}

fn gather<W: Word>(words: [W], least: Int, positions: [u16], mask: Int) -> List<W> {
  (first, kept) = (W.low_bits_of(least), W.low_bits_of(mask))
  positions.map(position => words[position].minus(first).masked(kept))
}

simd fn joined_words<W: Word, T>(
  sources: [T],
  list_of: fn(T) -> read Packed,
  size: Size,
) -> List<W> {
  var words = List<W>()
  words.reserve_exact(size)
  for source in sources {
    list_of(source).add_offsets(0, list_of(source).size, 0, edit words)
  }

  words
}

// Adds `base` plus each number's distance above `least` to `out`.
inline fn add_rebased<From: Word, To: Word>(
  words: [From],
  least: Int,
  base: To,
  edit out: List<To>,
) {
  first = From.low_bits_of(least)
  for word in words {
    out.push(base.plus(To.low_bits_of(word.minus(first).to_int())))
  }
}

// `range` has to be within the span that the word was packed for.
inline fn is_in<W: Word>(word: W, range: KeyRange) -> Bool {
  low = W.low_bits_of(range.low)
  word.minus(low) <= W.low_bits_of(range.high).minus(low)
}

inline fn count_words<W: Word>(words: [W], range: KeyRange) -> Size {
  var count = 0
  for word in words { count += Int(is_in(word, range)) }
  count
}

inline fn find_words<W: Word>(words: [W], start: Size, range: KeyRange, visit: fn(Size)) {
  var next = start
  while next + 32 <= words.size {
    block = words[next..next + 32]
    var matches = u64(masks.bitmask_x32(lane => is_in(block[lane], range)))
    while matches != 0 {
      visit(next + masks.first_set_bit(matches))
      matches = masks.clear_first_set_bit(matches)
    }

    next += 32
  }

  for position in next..words.size {
    if is_in(words[position], range) { visit(position) }
  }
}

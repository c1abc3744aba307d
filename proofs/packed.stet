// The terms and the lemmas that the proofs about packed lists need.

part of packed

spec fn are_among<N: Exact + Ordered>(row: [N], numbers: [N]) -> Bool {
  opaque
  every number in row { numbers.has(number) }
}

// Whether some lane's least and greatest enclose `number`.
spec fn is_between<N: Exact + Ordered>(lows: [N], highs: [N], number: N) -> Bool {
  opaque
  any lane in 0..min(lows.size, highs.size) { lows[lane] <= number <= highs[lane] }
}

spec fn unpacked(words: Words, least: Int, size: Int) -> [Int] {
  opaque

  match words {
    :all_equal => range_list(0, size).map(_ => least)
    :consecutive => range_list(least, least + size)
    :bits8(all) => all.map(word => unpack(word, least))
    :bits16(all) => all.map(word => unpack(word, least))
    :bits32(all) => all.map(word => unpack(word, least))
    :bits64(all) => all.map(word => unpack(word, least))
  }
}

// Whether these are the low bits of `numbers`, and enough to tell apart all those in `span`.
spec fn Words.pack(self, numbers: [Int], span: KeyRange) -> Bool {
  match self {
    :all_equal => span.low == span.high
    :consecutive => every at, number in numbers { number == span.low + at }
    :bits8(words) => span.high - span.low < 1 << 8 and are_low_bits(words, numbers)
    :bits16(words) => span.high - span.low < 1 << 16 and are_low_bits(words, numbers)
    :bits32(words) => span.high - span.low < 1 << 32 and are_low_bits(words, numbers)
    :bits64(words) => are_low_bits(words, numbers)
  }
}

spec fn are_low_bits<W: Word>(words: [W], numbers: [Int]) -> Bool {
  words.size == numbers.size and every at, word in words { word == low_bits<W>(numbers[at]) }
}

proof fn unpacks(words: Words, numbers: [Int], span: KeyRange) {
  require words.pack(numbers, span), every number in numbers { span.low <= number <= span.high }
  claim unpacked(words, span.low, numbers.size) == numbers
}

spec fn masked(number: Int, origin: Int, mask: Int) -> Int { Int.wrap(number - origin) & mask }

// Whether `words` keep all the bits that a `W` does.
spec fn is_as_wide<W: Word>(words: Words) -> Bool {
  match words {
    :all_equal | :consecutive | :bits64(_) => true
    :bits8(_) => W.low_bits_of(1 << 8) == W.low_bits_of(0)
    :bits16(_) => W.low_bits_of(1 << 16) == W.low_bits_of(0)
    :bits32(_) => W.low_bits_of(1 << 32) == W.low_bits_of(0)
  }
}

// Whether bit `k` of `mask` is the flag at `first + k`, for up to `size` flags.
spec fn is_mask_of(mask: u64, flags: [Bool], first: Int, size: Int) -> Bool {
  every k in 0..64 {
    has_bit(mask, k) == (k < size and flags.get(first + k) == true)
  }
}

spec fn hits<W: Word>(words: [W], range: KeyRange) -> [Bool] {
  words.map(word => is_hit(word, range))
}

spec fn ones_below(mask: u64, end: Int) -> Int {
  if end <= 0 { 0 } else { ones_below(mask, end - 1) + Int(has_bit(mask, end - 1)) }
}

proof fn ones_are_bits(mask: u64) { claim mask.count_ones() == ones_below(mask, 64) }

proof fn mask_counts_flags(mask: u64, flags: [Bool], first: Int, size: Int) {
  require 0 <= size <= 64, 0 <= first <= flags.size - size, is_mask_of(mask, flags, first, size)
  claim mask.count_ones() == flags[first..first + size].count(flag => flag)

  ones_are_bits(mask)
  prove every k in 0..65 {
    ones_below(mask, k) == flags[first..first + min(k, size)].count(flag => flag)
  }
}

proof fn nothing_is_flagged(values: [Int], flags: [Bool], start: Int, from: Int, end: Int) {
  require 0 <= start <= from <= end <= flags.size, end <= values.size
  require every at in from..end { not flags[at] }
  claim flagged(values, flags, start, end) == flagged(values, flags, start, from)
}

proof fn flags_are_hits(list: Packed, range: KeyRange, wanted: KeyRange) {
  require list.span.overlap(range) == wanted
  claim in_range(list.numbers(), range) == match list.words {
    :all_equal | :consecutive => in_range(list.numbers(), wanted)
    :bits8(words) => hits(words, wanted)
    :bits16(words) => hits(words, wanted)
    :bits32(words) => hits(words, wanted)
    :bits64(words) => hits(words, wanted)
  }
}

// The keys from `low` to `high`, including both. It's never empty.
pub data KeyRange { low: Int, high: Int } where low <= high

pub const all_keys = KeyRange { low: Int.min_value(), high: Int.max_value() }

pub fn KeyRange.has(self, key: Int) -> Bool {
  claim result == (@low <= key <= @high)

  // `&` takes no branch, and a scan can't predict this test.
  (@low <= key) & (key <= @high)
}

// Whether the range has keys on both sides of a cut. A *cut* lies just below the key that names it.
pub fn KeyRange.straddles(self, cut: Int) -> Bool { @low < cut <= @high }

// Returns the part of the range that's above `key`, if there is any.
pub fn KeyRange.above(self, key: Int) -> KeyRange? {
  claim (result is none) == (key >= @high)
  claim if result is some(part) {
    every other: Int { part.has(other) == (@has(other) and other > key) }
  }

  if key < @high { KeyRange { low: max(@low, key + 1), high: @high } } else { none }
}

// Returns the part of the range that's below `key`, if there is any.
pub fn KeyRange.below(self, key: Int) -> KeyRange? {
  claim (result is none) == (key <= @low)
  claim if result is some(part) {
    every other: Int { part.has(other) == (@has(other) and other < key) }
  }

  if key > @low { KeyRange { low: @low, high: min(@high, key - 1) } } else { none }
}

// How far `high` is above `low`. That can be too much for an Int, but never for a u64.
pub fn KeyRange.width(self) -> u64 { u64(i128(@high) - @low) }

pub fn KeyRange.overlap(self, other: KeyRange) -> KeyRange? {
  claim every key: Int {
    (result is some(both) and both.has(key)) == (@has(key) and other.has(key))
  }

  (low, high) = (max(@low, other.low), min(@high, other.high))
  if low <= high { KeyRange { low, high } } else { none }
}

// Returns the least range that contains both.
pub fn KeyRange.hull(self, other: KeyRange) -> KeyRange {
  KeyRange { low: min(@low, other.low), high: max(@high, other.high) }
}

pub fn KeyRange.covers(self, other: KeyRange) -> Bool { @low <= other.low and other.high <= @high }

// Whether `span` runs from the least of `numbers` to the greatest.
pub spec fn is_span_of(span: KeyRange, numbers: [Int]) -> Bool {
  numbers.has(span.low)
    and numbers.has(span.high)
    and every number in numbers { span.low <= number <= span.high }
}

pub proof fn hull_is_span(span: KeyRange, numbers: [Int], other: KeyRange, others: [Int]) {
  claim if is_span_of(span, numbers) and is_span_of(other, others) {
    is_span_of(span.hull(other), numbers + others)
  }
}

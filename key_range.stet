// The keys from `low` to `high`, including both. It's never empty.
pub data KeyRange { low: Int, high: Int } where low <= high

pub fn KeyRange.has(self, key: Int) -> Bool {
  claim result == (@low <= key <= @high)

  // `&` takes no branch, and a scan can't predict this test.
  (@low <= key) & (key <= @high)
}

// Whether the range has keys on both sides of a cut. A *cut* lies just below the key that names it.
pub fn KeyRange.straddles(self, cut: Int) -> Bool { @low < cut <= @high }

// Returns the part of the range that's above `key`, if there is any.
pub fn KeyRange.above(self, key: Int) -> KeyRange? {
  if key < @high { KeyRange { low: max(@low, key + 1), high: @high } } else { none }
}

// Returns the part of the range that's below `key`, if there is any.
pub fn KeyRange.below(self, key: Int) -> KeyRange? {
  if key > @low { KeyRange { low: @low, high: min(@high, key - 1) } } else { none }
}

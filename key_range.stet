// The keys from `low` to `high`, including both. It's never empty.
pub data KeyRange { low: Int, high: Int } where low <= high

pub fn KeyRange.has(self, key: Int) -> Bool {
  claim result == (@low <= key <= @high)

  // `&` takes no branch, and a scan can't predict this test.
  (@low <= key) & (key <= @high)
}

// Whether the range has keys on both sides of a cut. A *cut* lies just below the key that names it.
pub fn KeyRange.straddles(self, cut: Int) -> Bool { @low < cut <= @high }

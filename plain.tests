// What the tests compare the package with. It calls none of the package's code.

import random

// Returns the numbers of the records whose keys are from `low` to `high`, in ascending order.
pub fn scan(column: [Int], low: Int, high: Int) -> List<u32> {
  var found = List<u32>()
  for record, key in column {
    if low <= key and key <= high { found.push(u32(record)) }
  }

  found
}

// Returns keys from -`reach` to `reach`.
pub fn random_column(seed: Int, size: Size, reach: Size) -> List<Int> {
  var rng = random.new(seed)
  List.filled_by(size, _ => rng.below(2 * reach + 1) - reach)
}

// What the tests compare the package with. It calls none of the package's code.

import random

// Returns the numbers of the records whose keys are from `low` to `high`, in ascending order.
pub fn scan(column: [Int], low: Int, high: Int) -> List<u32> {
  var found = List<u32>()
  for record, key in column {
    if low <= key and key <= high { found.push(u32(record)) }
  }

  found
}

// The same, where record `i` has been dropped if `keys[i]` is none.
pub fn scan_existing(keys: [Int?], low: Int, high: Int) -> List<u32> {
  var found = List<u32>()
  for record, slot in keys {
    if slot is some(key) and low <= key and key <= high { found.push(u32(record)) }
  }

  found
}

// Counts the keys below the first edge, and then those from each edge up to the next.
pub fn tally(keys: [Int], edges: [Int]) -> List<Int> {
  List.filled_by(edges.size + 1, band => keys.count(key => {
    (band == 0 or edges[band - 1] <= key) and (band == edges.size or key < edges[band])
  }))
}

// Returns keys from -`reach` to `reach`.
pub fn random_column(seed: Int, size: Size, reach: Size) -> List<Int> {
  var rng = random.new(seed)
  List.filled_by(size, _ => rng.below(2 * reach + 1) - reach)
}

// Returns keys that are even, nearly in order, often equal, or of every magnitude. Some columns
// also have a few strays from anywhere among the Ints.
pub fn uneven_column(size: Size, edit rng: random.Rng) -> List<Int> {
  (shape, reach, has_strays) = (rng.below(4), 1 << rng.below(50), rng.chance(0.3))
  List.filled_by(size, at => {
    stray = (rng.below(1 << 32) - (1 << 31)) * (1 << 32) + rng.below(1 << 32)
    if has_strays and rng.chance(0.01) { return stray }
    match shape {
      0 => rng.below(reach) - reach / 2
      1 => at * reach + rng.below(3 * reach)
      2 => if rng.chance(0.6) { rng.below(5) * reach / 5 } else { rng.below(reach) }
      else => stray >> rng.below(64)
    }
  })
}

// Returns one of the column's keys, or a neighbor of one.
pub fn key_near(column: [Int], edit rng: random.Rng) -> Int {
  column[rng.below(column.size)].saturating_add(rng.below(3) - 1)
}

// Returns up to `most` rising edges, each of which is one of the column's keys or beside one.
pub fn edges_near(column: [Int], most: Size, edit rng: random.Rng) -> List<Int> {
  Set.of(List.filled_by(rng.below(most + 1), _ => key_near(column, edit rng))).keys().sorted()
}

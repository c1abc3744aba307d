// Real threads query millions of records at once. Every answer is checked against the column.

import cores
import cracking
import random

const threads = 8

locked port Column = cracking.Index

data Trial { record_count: Size, key_count: Size, queries: Size, options: cracking.Options }
data WrongAnswer { seed: Int, low: Int, high: Int }

// Item `key` of the result is how many of the column's keys are below `key`.
fn running_counts(column: [Int], key_count: Size) -> List<Int> {
  var below = List.filled(key_count + 1, 0)
  for key in column { below[key + 1] += 1 }
  for key in 0..key_count { below[key + 1] += below[key] }
  below
}

// The right number of different records, all in range, are exactly those that a scan finds.
fn is_answered_exactly(column: [Int], low: Int, high: Int, expected: Int) -> Bool {
  var found = cracking.records(Column, low, high).sorted()
  size = found.size
  found.dedup()
  size == expected
    and found.size == expected
    and found.all(record => low <= column[record] <= high)
    and cracking.count(Column, low, high) == expected
}

fn Trial.run(self, seed: Int) {
  var rng = random.new(seed)
  column = List.filled_by(@record_count, _ => rng.below(@key_count))
  below = running_counts(column, @key_count)
  last_key = @key_count - 1
  with Column = cracking.new(column, @options) {
    cores.each(threads, thread => {
      var bounds = random.stream(seed, thread)
      for _ in 0..@queries {
        low = bounds.below(@key_count)
        high = min(low + bounds.below(1 + @key_count / 500), last_key)
        if not is_answered_exactly(column, low, high, below[high + 1] - below[low]) {
          fail WrongAnswer { seed, low, high }
        }
      }
    })

    if not is_answered_exactly(column, 0, last_key, column.size) {
      fail WrongAnswer { seed, low: 0, high: last_key }
    }
  }
}

fn main() {
  usual = cracking.Options {}
  Trial { record_count: 5_000_000, key_count: 1_000_000, queries: 500, options: usual }.run(0)
  Trial { record_count: 2_000_000, key_count: 40, queries: 20, options: usual }.run(0)

  // Threads collide most while there are few pieces, so this starts afresh many times.
  for seed in 0..300 {
    options = cracking.Options { min_piece_size: seed * 10, crowd_size: 1 + seed % 3 }
    Trial { record_count: 50_000, key_count: 2000, queries: 20, options }.run(seed)
  }

  // These have several batches, so waiters help with the first crack.
  for seed in 0..60 {
    Trial { record_count: 600_000, key_count: 9000, queries: 5, options: usual }.run(seed)
  }
}

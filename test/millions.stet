// Real threads query millions of records at once. Every answer is checked against the column.

import cores
import cracking
import random

const threads = 8

locked port Column = cracking.Index

type Shape = even | nearly_ascending | few_common | every_magnitude

data Trial {
  record_count: Size,
  key_count: Size,
  queries: Size,
  options: cracking.Options,
  shape: Shape = :even,
}

data WrongAnswer { seed: Int, low: Int, high: Int }

fn Trial.made_up_key(self, record: Int, edit rng: random.Rng) -> Int {
  key = rng.below(@key_count)
  match @shape {
    :even => key
    :nearly_ascending => if rng.chance(0.001) {
      key
    } else {
      @key_count / @record_count * record + key / 5000
    }
    :few_common => if rng.chance(0.6) { @key_count / 5 * rng.below(5) } else { key }
    :every_magnitude => ((key - @key_count / 2) * 256) >> rng.below(64)
  }
}

// Returns bounds that are a short way apart. Where keys are uneven, they start at one of them.
fn Trial.made_up_range(self, sorted: [Int], edit rng: random.Rng) -> (Int, Int) {
  if @shape is :even {
    low = rng.below(@key_count)
    return (low, min(low + rng.below(1 + @key_count / 500), @key_count - 1))
  }

  start = rng.below(sorted.size)
  (sorted[start], sorted[min(start + rng.below(1 << rng.below(16)), sorted.size - 1)])
}

// The right number of different records, all in range, are exactly those that a scan finds.
fn is_answered_exactly(column: [Int], low: Int, high: Int, expected: Int) -> Bool {
  var found = cracking.records(Column, low, high).sorted()
  size = found.size
  found.dedup()
  size == expected
    and found.size == expected
    and found.all(record => low <= column[record] <= high)
    and cracking.count(Column, low, high) == expected
}

fn Trial.run(self, seed: Int) {
  var rng = random.new(seed)
  column = List.filled_by(@record_count, record => @made_up_key(record, edit rng))
  sorted = column.sorted()
  with Column = cracking.new(column, @options) {
    cores.each(threads, thread => {
      var bounds = random.stream(seed, thread)
      for _ in 0..@queries {
        (low, high) = @made_up_range(sorted, edit bounds)
        expected =
          sorted.partition_point(key => key <= high) - sorted.partition_point(key => key < low)
        if not is_answered_exactly(column, low, high, expected) {
          fail WrongAnswer { seed, low, high }
        }
      }
    })

    (least, greatest) = (sorted[0], sorted[sorted.size - 1])
    if not is_answered_exactly(column, least, greatest, column.size) {
      fail WrongAnswer { seed, low: least, high: greatest }
    }
  }
}

fn main() {
  usual = cracking.Options {}
  Trial { record_count: 5_000_000, key_count: 1_000_000, queries: 500, options: usual }.run(0)
  Trial { record_count: 2_000_000, key_count: 40, queries: 20, options: usual }.run(0)

  // Keys that are uneven, and too wide for 32 bits.
  for shape in Shape.all {
    Trial { record_count: 2_000_000, key_count: 1 << 56, queries: 40, options: usual, shape }.run(0)
  }

  // Threads collide most while there are few pieces, so this starts afresh many times.
  for seed in 0..300 {
    options = cracking.Options { min_piece_size: seed * 10, crowd_size: 1 + seed % 3 }
    Trial { record_count: 50_000, key_count: 2000, queries: 20, options }.run(seed)
  }

  // These have several batches, so waiters help with the first crack.
  for seed in 0..60 {
    Trial { record_count: 600_000, key_count: 9000, queries: 5, options: usual }.run(seed)
  }
}

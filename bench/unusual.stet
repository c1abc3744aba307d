// Times columns and options that are unlike those in enrollments.stet, so that tuning for that
// doesn't slow them down.

import cracking
import random { Rng }

const record_count = 4_000_000

locked port Column = cracking.Index

data Trial {
  label: Text,
  size: Size = record_count,
  indexes: Size = 1,
  queries: Size = 5000,
  options: cracking.Options = cracking.Options {},
}

fn any_int(edit rng: Rng) -> Int {
  (rng.below(1 << 32) - (1 << 31)) * (1 << 32) + rng.below(1 << 32)
}

// Makes each index afresh, and counts between the keys of random records.
fn Trial.time(self, key_of: fn(Int, edit Rng) -> Int) {
  var rng = random.new(1), found = 0
  column = List.filled_by(@size, record => key_of(record, edit rng))
  start = Clock.monotonic()
  for _ in 0..@indexes {
    with Column = cracking.new(column, @options) {
      for _ in 0..@queries {
        (one, other) = (column[rng.below(@size)], column[rng.below(@size)])
        found += cracking.count(Column, min(one, other), max(one, other))
      }
    }
  }

  milliseconds = "{(Clock.monotonic() - start).ms()}"
  Console.print("{@label.pad_end(32)}{milliseconds.pad_start(6)} ms, and found {found}")
}

fn main() {
  Trial { label: "10 records, 100,000 times", size: 10, indexes: 100_000, queries: 3 }.time(even)
  Trial { label: "2,000 records, 5,000 times", size: 2000, indexes: 5000, queries: 9 }.time(even)
  Trial { label: "one query", queries: 1 }.time(even)
  Trial { label: "any Ints" }.time((_, rng) => any_int(edit rng))
  Trial { label: "every magnitude" }.time((_, rng) => any_int(edit rng) >> rng.below(64))
  Trial { label: "descending" }.time((record, _) => -record)
  Trial { label: "two keys" }.time((_, rng) => rng.below(2))
  Trial { label: "one stray key" }.time((record, rng) => if record == 7 {
    Int.max_value()
  } else {
    even(record, edit rng)
  })

  for min_piece_size in [0, 32, 100_000] {
    options = cracking.Options { min_piece_size }
    Trial { label: "a minimum size of {min_piece_size}", options }.time(even)
  }
}

fn even(_record: Int, edit rng: Rng) -> Int { rng.below(1_000_000_000) }

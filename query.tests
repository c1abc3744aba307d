// What counts and lists return, and where they crack.

import cores
import random
import ./plain

// They return what a plain scan would.

test "both bounds are included, and a backward range is empty" with Column = new([71, 95, 58, 88]) {
  expect count(Column, 58, 88) == 3
  expect records(Column, 88, 95).sorted() == [1, 3]
  expect count(Column, 95, 58) == 0 and records(Column, 95, 58) == []
}

test "queries agree with a plain scan" (
  keys: List<Key>,
  queries: List<(Key, Key)>,
  min_piece_size: SmallSize,
) {
  column = keys.map(key => Int(key))
  with Column = new(column, Options { min_piece_size }) {
    for (low, high) in queries { expect_plain_answers(column, low, high) }
    expect_plain_answers(column, Int.min_value(), Int.max_value())
  }
}

test "queries agree with a plain scan, however the keys are spread and batched" (seed: u16) {
  var rng = random.new(seed)
  column = plain.uneven_column(1 + rng.below(1500), edit rng)
  options = Options { min_piece_size: rng.below(100) }
  with Column = new_in_batches(column, 1 << rng.below(12), options) {
    for _ in 0..8 {
      (one, other) = (plain.key_near(column, edit rng), plain.key_near(column, edit rng))
      expect_plain_answers(column, min(one, other), max(one, other))
      expect_plain_answers(column, one, one)
    }

    expect_plain_answers(column, Int.min_value(), Int.max_value())
  }
}

test "keys and bounds may be the least and greatest Ints" {
  column: List<Int> = [
    Int.max_value(),
    0,
    Int.min_value(),
    Int.max_value() - 1,
    Int.min_value() + 1,
  ]
  with Column = new(column, Options { min_piece_size: each(0, 3, 9, 9999) }) {
    expect_plain_answers(column, column[each(0..5)], column[each(0..5)])
  }
}

test "queries on several cores agree with a plain scan" (
  queries: [(Key, Key); 4],
  min_piece_size: SmallSize,
) {
  column = plain.random_column(2, 20, 9)
  with Column =
      new_in_batches(column, each(3, 20), Options { min_piece_size, crowd_size: each(1, 2) }) {
    simulate(only: [], () => cores.each(queries.size, core => {
      (one, other) = queries[core]
      expect_plain_answers(column, min(one, other), max(one, other))
    }))

    expect_plain_answers(column, Int.min_value(), Int.max_value())
  }
}

// They crack at their bounds, within the minimum size.

test "a piece is split at the minimum size, and not below it" {
  size = each(7, 8)
  with Column = new(ascending(size), Options { min_piece_size: 8 }) {
    for key in 0..size { expect count(Column, key, key) == 1 }
    expect Column.stats().piece_count == if size == 8 { 2 } else { 1 }
  }
}

test "a query cracks at both bounds, and repeating it cracks nothing" {
  with Column = new(plain.random_column(1, 5000, 999)) {
    _ = count(Column, -300, 300)
    expect Column.across(-300) is :nothing and Column.across(301) is not :splittable
    stats = Column.stats()
    _ = count(Column, -300, 300)
    expect Column.stats() == stats
  }
}

test "a backward range, or a bound outside all the keys, cracks nothing"
    with Column = new(ascending(1000)) {
  expect count(Column, -5, 2000) == 1000 and count(Column, 900, 100) == 0
  expect tally(Column, [0, 1000]) == [0, 1000, 0]
  expect Column.stats() == Stats { record_count: 1000, piece_count: 1, skipped_cracks: 0 }
}

test "a piece of few records is cut only at a query's bounds" {
  with Column = new(plain.random_column(1, 200, 999), Options { min_piece_size: 8 }) {
    for _ in 0..2 {
      _ = count(Column, -300, 300)
      expect Column.stats().piece_count == 3
    }
  }
}

test "a large piece is cut in many places as a sliver is cracked off, within the minimum size" {
  column = plain.random_column(3, 20_000, 9999)
  (min_piece_size, piece_count) = each((512, 158), (20_000, 6), (20_001, 1))
  with Column = new(column, Options { min_piece_size }) {
    expect_plain_answers(column, Int.min_value(), -9990)
    expect Column.stats().piece_count == piece_count
  }
}

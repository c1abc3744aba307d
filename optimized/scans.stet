// Tests and times tallies that scan one large piece, as they do while it rests.

import cracking
import random
import tasks
import /support/harness { Column, usual_column, usual_key, verify }

const never_split = cracking.Options { min_piece_size: Size.max_items() }

fn time_tally(edges: [Int]) -> Duration {
  start = Clock.monotonic()
  _ = cracking.tally(Column, edges)
  Clock.monotonic() - start
}

// The machine's speed drifts, so it compares two tallies that are made together, up to 20 times.
fn verify_cost(what: Str, fewer: [Int], more: [Int], percent: Int) {
  for tries in 1..=20 {
    (less_time, more_time) = (time_tally(fewer), time_tally(more))
    if more_time <= less_time * percent / 100 + 5us { return }
    verify(
      "{what}: {fewer.size} edges took {less_time}, and {more.size} took {more_time}",
      tries < 20,
    )
  }
}

fn even_edges(size: Size) -> List<Int> {
  List.filled_by(size, at => (at + 1) * 2_000_000 / (size + 1))
}

fn percentiles_cost_at_most_twice_64_edges() {
  column = usual_column(20_000_000)
  with Column = cracking.new(column, never_split) {
    verify(
      "100 bands are equal",
      cracking.tally(Column, even_edges(99)) == List.filled(100, 200_000),
    )
    for size in [99, 100] {
      verify_cost("usual keys", even_edges(64), even_edges(size), 200)
    }
  }
}

// The limit on memory fits a scan, but not a crack.
fn a_tally_counts_once_toward_a_rest() {
  for number in 1..=19 {
    was_stopped = tasks.isolated(limits: tasks.Limits { memory: 16 << 20 }, () => {
      counts = cracking.tally(Column, even_edges(99))
      verify("100 bands are equal", counts == List.filled(100, 100_000))
      false
    }) catch tasks.StopReport { reason: :memory, .. } {
      true
    }

    verify("tally {number} is stopped only if it cracks", was_stopped == (number is 1 | 18))
  }

  expected = cracking.Stats { record_count: 10_000_000, piece_count: 1, skipped_cracks: 17 }
  verify("17 tallies scanned", Column.stats() == expected)
}

type Shape = strided | scattered | ascending | mostly_equal | every_magnitude

// The keys are from 0 up to `2^bits`.
fn made_up_column(shape: Shape, bits: Int) -> List<Int> {
  var rng = random.new(bits)
  size = 1 << 15
  List.filled_by(size, at => match shape {
    :strided => (usual_key(at, size) << bits) / size
    :scattered => rng.below(1 << bits)
    :ascending => (at << bits) / size
    :mostly_equal => if rng.chance(0.9) { 1 } else { rng.below(1 << bits) }
    :every_magnitude => rng.below(1 << bits) >> rng.below(bits)
  })
}

// The edges are drawn from the keys, as percentiles would be.
fn no_edge_costs_much_more(shape: Shape, bits: Int) {
  column = made_up_column(shape, bits)
  var keys = Set.of(column).keys()
  var rng = random.new(1)
  rng.shuffle(edit keys)
  what = "{shape} keys of {bits} bits"
  with Column = cracking.new(column, never_split) {
    verify_cost(what, keys[..64].sorted(), keys[..100].sorted(), 200)
    for size in 8..min(keys.size, 1100) {
      verify_cost(what, keys[..size].sorted(), keys[..size + 1].sorted(), 130)
    }
  }
}

fn main() {
  column = usual_column(10_000_000)
  with Column = cracking.new(column) { a_tally_counts_once_toward_a_rest() }
  percentiles_cost_at_most_twice_64_edges()
  for shape in Shape.all {
    for bits in [8, 16, 32, 40] { no_edge_costs_much_more(shape, bits) }
  }
}

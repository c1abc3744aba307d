// What tallies return, and how they crack and wait.

import random
import ./plain

// They count what a plain scan would, unless they're refused.

test "a tally counts the records in each band" with Column = new([71, 95, 58, 88]) {
  expect tally(Column, [60, 70, 80, 90]) == [1, 0, 1, 1, 1]
}

test "a key that's on an edge is in the band above it" with Column = new([59, 60, 60, 69, 70]) {
  expect tally(Column, [60, 70]) == [1, 3, 1]
  expect tally(Column, [60, 61]) == [1, 2, 2]
  expect tally(Column, []) == [5]
}

test "edges may be the least and greatest Ints" {
  (least, greatest) = (Int.min_value(), Int.max_value())
  options = each(Options {}, Options { min_piece_size: 0 })
  with Column = new([least, -1, 0, greatest], options) {
    expect tally(Column, [least, 0, greatest]) == [0, 2, 1, 1]
  }
}

test "each band of an empty column counts 0" with Column = new([]) {
  expect tally(Column, [1, 2]) == [0, 0, 0] and tally(Column, []) == [0]
}

test "a tally is refused at its first edge that doesn't rise, and cracks nothing"
    with Column = new(ascending(1000)) {
  expect tally(Column, [100, 200, 200, 150]) fails EdgeOutOfOrder { position: 2 }
  expect tally(Column, [5, 4]) fails EdgeOutOfOrder { position: 1 }
  expect Column.stats() == Stats { record_count: 1000, piece_count: 1, skipped_cracks: 0 }
  expect tally(Column, [100, 200]) == [100, 100, 800] and Column.stats().piece_count > 1
  expect "{EdgeOutOfOrder { position: 2 }}" == "edge 2 isn't greater than the one before it"
}

test "a tally sees an update that has returned" with Column = new([71, 95, 58, 88]) {
  _ = update(Column, [:add(90), :move(2, 58, 85), :drop(1, 95)])
  expect tally(Column, [60, 70, 80, 90]) == [0, 0, 1, 2, 1]
}

test "tallies agree with a plain scan, whatever the keys and edges" (
  column: List<Int>,
  others: List<Int>,
  min_piece_size: SmallSize,
) {
  edges = Set.of(others + column.first_items(3)).keys().sorted()
  with Column = new(column, Options { min_piece_size }) {
    expect tally(Column, edges) == plain.tally(column, edges)
  }
}

test "tallies agree with a plain scan, and crack just as counts at their edges do" (seed: u16) {
  var rng = random.new(seed)
  column = plain.uneven_column(1 + rng.below(1500), edit rng)
  options = Options { min_piece_size: rng.below(1 << rng.below(12)) }
  index = new_in_batches(column, 1 << rng.below(12), options)
  tallies = List.filled_by(3, _ => plain.edges_near(column, 1 << rng.below(8), edit rng))
  after_tallies = with Column = copy index {
    for edges in tallies { expect tally(Column, edges) == plain.tally(column, edges) }
    Column.stats()
  }

  with Column = index {
    for edge in tallies.flat_map(edges => edges) { _ = count(Column, edge, Int.max_value()) }
    expect Column.stats() == after_tallies
  }
}

// They meet updates, crowds, rests and deadlines as other queries do.

test "a tally that's waiting at one edge sees all of an update that crosses the others"
    with Column = countdown() {
  _ = count(Column, 50, 99)
  writer = hold_latch(90, :write)
  _ = tasks.all(
    () => { expect tally(Column, [10, 20, 70]) == [9, 10, 49, 33] },
    () => {
      _ = tasks.sleep(1s)
      _ = update(Column, [:move(94, 5, 80), :move(69, 30, 70), :add(99)])
      writer.finish()
    },
  )
}

test "a tally that finds a piece crowded skips it once, for all of its edges there"
    with Column = countdown(crowd_size: 1) {
  writer = hold_latch(50, :write)
  _ = tasks.all(
    () => {
      expect tally(Column, [10, 20, 30, 70]) == [10, 10, 10, 40, 30]
    },
    () => writer.finish_after(1s),
  )

  // Only the edge at 70 is in the other half, which isn't crowded.
  expect Column.stats() == Stats { record_count: 100, piece_count: 3, skipped_cracks: 1 }
  expect time_count_below(20) == 0s
}

test "a tally counts once toward a rest, and a refused one doesn't count"
    with Column = countdown() {
  stop_holder(50, :given)
  expect tally(Column, [30, 60, 60]) fails EdgeOutOfOrder { position: 2 }
  expect tally(Column, List.filled_by(99, at => at + 1)) == List.filled(100, 1)
  expect scans_before_crack() == 15
}

test "a tally that's out of time fails only if it has to wait, and leaves the line"
    with Column = countdown() {
  _ = count(Column, 50, 99)
  reader = hold_latch(90, :read)
  tasks.limit_waits(1s, () => {
    expect tally(Column, [20, 70]) fails :timed_out
    expect Column.across(20) is :nothing
    expect tally(Column, [10, 50]) == [10, 40, 50]
    expect tally(Column, [70, 20]) fails EdgeOutOfOrder { position: 1 }
  })

  reader.finish()
  expect time_count_below(70) == 0s
}

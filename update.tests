// What updates do, by themselves and as they overlap with other calls.

import cores
import sim

// An update makes all of its changes or none.

test "an update adds, moves and drops records" with Column = new([71, 95, 58, 88]) {
  expect update(Column, [:add(90), :move(2, 58, 85), :drop(1, 95)]) == [4]
  expect sorted_records(85, 100) == [2, 3, 4] and count(Column, 0, 70) == 0
  expect Column.stats().record_count == 4
  expect update(Column, []) == [] and update(Column, [:add(95)]) == [5]
}

test "a refused update changes nothing, and uses up no numbers"
    with Column = new([71, 95, 58, 88]) {
  expect update(Column, [:add(60), :move(0, 71, 72), :drop(0, 71)]) fails Refusal {
    position: 2,
    reason: :no_such_record,
  }

  expect count(Column, 60, 60) == 0 and records(Column, 71, 71) == [0]
  expect update(Column, [:add(60)]) == [4]
  expect update(Column, [:drop(9, 60)]) fails Refusal { position: 0, reason: :no_such_record }
}

test "an index may begin and become empty, and any key is allowed" with Column = new([]) {
  (least, greatest) = (Int.min_value(), Int.max_value())
  expect update(Column, [:add(least), :add(greatest), :add(5), :move(2, 5, 6), :drop(0, least)])
    == [0, 1, 2]
  expect sorted_records(least, greatest) == [1, 2]
  expect update(Column, [:drop(1, greatest), :drop(2, 6)]) == []
  expect records(Column, least, greatest) == [] and Column.stats().record_count == 0
  expect update(Column, [:drop(2, 6)]) fails Refusal { position: 0, reason: :no_such_record }
  expect update(Column, [:add(6)]) == [3]
}

test "an update that needs a number beyond 2^32 - 1 is refused whole"
    with Column = Index {
      options: Options {},
      directory: Directory.new([7]),
      delta: Delta.new((1 << 32) - 1),
    } {
  expect update(Column, [:drop(0, 7), :add(7), :add(7)]) fails Refusal {
    position: 2,
    reason: :out_of_numbers,
  }

  expect update(Column, [:add(7)]) == [4_294_967_295]
  expect sorted_records(7, 7) == [0, 4_294_967_295]
}

// The pieces stay those of the column.

test "an index whose records have all been dropped keeps its piece, and still cracks it"
    with Column = new(ascending(1000)) {
  _ = update(Column, List.filled_by(1000, at => Change.drop(u32(at), at)))
  expect Column.stats().record_count == 0 and Column.stats().piece_count == 1
  expect count(Column, 100, 199) == 0 and Column.stats().piece_count > 1
  expect tally(Column, [500]) == [0, 0]
}

test "an index that began empty has no pieces, however many records are added"
    with Column = new([]) {
  _ = update(Column, List.filled_by(1000, at => Change.add(at)))
  expect count(Column, 100, 199) == 100 and tally(Column, [250]) == [250, 750]
  expect Column.stats() == Stats { record_count: 1000, piece_count: 0, skipped_cracks: 0 }
}

// An update takes effect at one moment, whatever is going on.

test "an update during a crack doesn't wait for it, and outlasts it" {
  sim.set_max_delay(0ms)
  with Column = new_in_batches(ascending(1000), each(100, 1000), Options {}) {
    writer = hold_latch(500, :write)
    _ = tasks.all(
      () => {
        expect tasks.limit_waits(1ms, () => update(Column, [:move(5, 5, 500)])) == []
      },
      () => writer.finish_after(1s),
    )

    expect Column.stats().piece_count > 1
    expect sorted_records(500, 500) == [5, 500] and count(Column, 5, 5) == 0
  }
}

test "a query that's waiting at one bound sees all of an update that crosses the other"
    with Column = countdown() {
  _ = count(Column, 50, 99)
  writer = hold_latch(90, :write)
  _ = tasks.all(
    () => {
      (size, listed) = tasks.all(() => count(Column, 20, 69), () => sorted_records(20, 69))
      expect size == 50 and listed == List.filled_by(50, at => u32(30 + at))
    },
    () => {
      _ = tasks.sleep(1s)
      _ = update(Column, [:move(79, 20, 69), :move(30, 69, 20), :move(78, 21, 68)])
      writer.finish()
    },
  )
}

test "of eight cores that move one record, just one succeeds" with Column = new([71, 95, 58, 88]) {
  outcomes = simulate(only: [], () => cores.map([1, 2, 3, 4, 5, 6, 7, 8], key => outcome_of([
    :move(0, 71, key),
  ])))

  winner = outcomes.find(:accepted([])) else panic("one move should succeed")
  expect outcomes.count(outcome => outcome == :refused(no_such_record_at(0))) == 7
  expect records(Column, 1, 8) == [0] and records(Column, winner + 1, winner + 1) == [0]
}

// Only an update that has changes needs time left.

test "an empty update succeeds even if its task is canceled" with Column = countdown() {
  tasks.limit_waits(1s, () => {
    _ = tasks.sleep(2s)
    expect update(Column, []) == []
    expect update(Column, [:add(5)]) fails :timed_out
  })

  expect Column.stats().record_count == 100
}

test "a task that's out of time can still query and crack, but can't update"
    with Column = new(ascending(1000)) {
  tasks.limit_waits(1s, () => {
    _ = tasks.sleep(2s)
    expect count(Column, 100, 199) == 100 and sorted_records(5, 7) == [5, 6, 7]
    expect update(Column, [:add(5)]) fails :timed_out
  })

  expect Column.stats().record_count == 1000 and Column.stats().piece_count > 1
}

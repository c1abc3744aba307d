// Waiting for a latch. These play a slow query, which keeps a latch while real ones arrive.

import cores
import sim
import ./plain

// A query waits only at its own pieces, and rechecks when one splits.

test "a waiter whose piece is split cracks the half that has its bound" with Column = countdown() {
  writer = hold_latch(50, :write)
  cut = each(20, 50, 80)
  (waited, _) = tasks.all(() => time_count_below(cut), () => writer.finish_after(1s))
  expect waited == 1s
  expect Column.across(cut) is :nothing
  expect Column.stats().piece_count == if cut == 50 { 2 } else { 3 }
}

test "a waiter doesn't split a half that's below the minimum size" with Column = countdown() {
  writer = hold_latch(3, :write)
  _ = tasks.all(() => time_count_below(2), () => writer.finish_after(1s))
  expect Column.stats().piece_count == 2
}

test "a writer waits for a reader" with Column = countdown() {
  reader = hold_latch(50, :read)
  (waited, _) = tasks.all(() => time_count_below(20), () => reader.finish_after(1s))
  expect waited == 1s
}

test "a latch holds up only the queries that have a bound in its piece" with Column = countdown() {
  _ = count(Column, 40, 59)
  _ = hold_latch(50, :write)
  expect time_count_below(20) == 0s and time_count_below(80) == 0s
  expect records(Column, 30, 69).sorted() == List.filled_by(40, at => u32(30 + at))
}

test "a waiter that runs out of time fails, and leaves the line" with Column = countdown() {
  reader = hold_latch(50, :read)
  expect tasks.limit_waits(1s, () => count(Column, 0, 19)) fails :timed_out
  reader.finish()
  expect time_count_below(20) == 0s
}

test "a waiter may give up just after its piece is split" with Column = countdown() {
  writer = hold_latch(50, :write)
  var waiter = request_at(each(20, 50))
  admission = Column.try_latch(edit waiter)
  expect admission is :wait_for(_)
  writer.finish()
  Column.release(waiter)
  expect time_count_below(20) == 0s
}

// A crowded piece is scanned, and is cracked later.

test "queries that find a piece crowded scan it, and leave it for later" {
  crowd_size = each(1..=3)
  with Column = countdown(crowd_size) {
    writer = hold_latch(90, :write)
    column = ascending(100).reversed()
    _ = tasks.all(
      () => tasks.each_index(6, query => {
        high = 10 + 10 * query
        if query % 2 == 0 {
          expect count(Column, 0, high) == high + 1
        } else {
          expect records(Column, 0, high).sorted() == plain.scan(column, 0, high)
        }
      }),
      () => writer.finish_after(1s),
    )

    expect Column.stats()
      == Stats { record_count: 100, piece_count: 1 + crowd_size, skipped_cracks: 7 - crowd_size }

    // The crowd has gone, so the same queries now make their cuts.
    for query in 0..6 { _ = count(Column, 0, 10 + 10 * query) }
    expect Column.stats().piece_count == 8
  }
}

test "readers alone don't make a piece crowded" with Column = countdown() {
  readers = List.filled_by(5, _ => hold_latch(50, :read))
  _ = tasks.all(
    () => time_count_below(20),
    () => {
      for reader in readers { reader.finish_after(1s) }
    },
  )
  expect Column.across(20) is :nothing
}

test "readers that pass a slow writer bring on no more, so the piece is still cracked"
    with Column = countdown(crowd_size: 1) {
  reader = hold_latch(50, :read)
  var writer = join_line(), skipper = join_line()
  reader.finish()
  passing = Column.try_latch(edit skipper)
  expect passing is :granted(_) and skipper.mode is :read
  expect join_line().mode is :write
  Column.release(skipper)
  admission = Column.try_latch(edit writer)
  expect admission is :granted(_) and writer.mode is :write
}

// A query that's stopped holds nobody up.

test "a query that's stopped while it has a latch loses nothing, and frees its waiters"
    with Column = countdown() {
  sim.allow_panics(1)
  mode = each(Mode.all)
  _ = tasks.all(
    () => {
      _ = tasks.sleep(1s)
      tasks.each_index(4, query => { expect time_count_below(20 + 20 * query) == 1s })
    },
    () => stop_with_latch(mode, 2s),
  )

  expect records(Column, 0, 99).sorted() == List.filled_by(100, at => u32(at))
}

test "a stop wakes every waiter, whichever of them began to wait first" with Column = countdown() {
  sim.allow_panics(1)
  _ = tasks.all(
    () => {
      _ = tasks.sleep(1s)
      var next = request_at(70)
      :wait_for(changed) = Column.try_latch(edit next) else panic("the latch should be held")
      _ = tasks.all(
        () => { expect time_count_below(20) == 2s },
        () => {
          // It begins to wait after the query behind it, as it would if it had been helping.
          _ = tasks.sleep(1s)
          expect changed.wait(10s) is :woke
          Column.release(next)
        },
      )
    },
    () => stop_with_latch(:write, 3s),
  )
}

test "a stopped query neither blocks nor crowds one that comes later"
    with Column = countdown(crowd_size: 1) {
  sim.allow_panics(1)
  stop_with_latch(:write, 0s)

  // The first 16 are the piece's rest.
  for _ in 0..17 { expect time_count_below(20) == 0s }
  expect Column.stats() == Stats { record_count: 100, piece_count: 2, skipped_cracks: 16 }
}

test "whenever waiters give up or a holder is stopped, the other queries finish"
    with Column = countdown() {
  sim.allow_panics(1)
  simulate(only: [], () => {
    _ = tasks.all(
      () => {
        _ = tasks.sleep(1s)
        cores.each(4, core => {
          // Some give up at the very moment that the holder is stopped.
          patience = sim.one_of([0s, 1s, forever])
          high = 10 + 20 * core
          found = tasks.limit_waits(patience, () => count(Column, 0, high)) catch reason {
            expect reason is :timed_out and patience != forever
            return
          }

          expect found == high + 1
        })
      },
      () => stop_with_latch(:write, 2s),
    )
  })

  expect time_count_below(55) == 0s
}

// How a piece rests after its crack is stopped. rest_model.tests tries longer sequences.

import cores
import sim
import tasks
import ./cracking {
  Column, Stats, ascending, count, countdown, hold_latch, join_line, new, scans_before_crack,
  slow_update, stop_after_asking, stop_holder, stop_with_latch, time_count_below, update,
}

// Stops a crack once `meanwhile` has run, which belongs to the test's own unit of work.
fn stop_crack_after<Result: Owned>(meanwhile: fn() -> Result) -> Result {
  sim.allow_panics(1)
  (result, _) = tasks.all(
    () => {
      _ = tasks.sleep(1s)
      meanwhile()
    },
    () => stop_with_latch(:write, 2s),
  )

  result
}

test "a query that's waiting to crack a piece scans it if the crack ahead is stopped"
    with Column = new(ascending(1000)) {
  sim.allow_panics(1)
  _ = tasks.all(
    () => {
      _ = tasks.sleep(1s)
      expect count(Column, 100, 199) == 100
    },
    () => stop_with_latch(:write, 2s),
  )

  expect Column.stats() == Stats { record_count: 1000, piece_count: 1, skipped_cracks: 1 }
}

test "of many waiters on several cores, just 16 scan, and the next one cracks"
    with Column = countdown(crowd_size: 99) {
  simulate(only: [], () => stop_crack_after(() => cores.each(4, _ => {
    tasks.each_index(5, _ => { expect count(Column, 0, 19) == 20 })
  })))

  expect Column.stats() == Stats { record_count: 100, piece_count: 2, skipped_cracks: 16 }
}

test "a whole rest's queries hold the latch together, whichever of them asks first"
    with Column = countdown(crowd_size: 99) {
  var waiters = stop_crack_after(() => List.filled_by(17, _ => join_line()))
  if each(false, true) { waiters.reverse() }
  for at in 0..17 {
    admission = Column.try_latch(edit waiters[at])
    expect (admission is :granted(_)) == (at < 16) and (waiters[at].mode is :read) == (at < 16)
  }

  for waiter in waiters[..16] { Column.release(waiter) }
  admission = Column.try_latch(edit waiters[16])
  expect admission is :granted(_) and waiters[16].mode is :write
}

test "slow waiters neither shorten a rest nor delay the crack that ends it"
    with Column = countdown(crowd_size: each(1, 2, 99)) {
  size = each(1, 3, 20)
  var waiters = stop_crack_after(() => List.filled_by(size, _ => join_line()))
  expect scans_before_crack() == 16
  admission = Column.try_latch(edit waiters[0])
  expect admission is :granted(part) and part.size == 80
}

test "a slow waiter neither blocks nor crowds other scans, and doesn't count if it leaves"
    with Column = countdown() {
  waiter = stop_crack_after(() => join_line())
  for _ in 0..15 { expect time_count_below(20) == 0s }
  Column.release(waiter)
  expect scans_before_crack() == 1 and Column.stats().skipped_cracks == 16
}

test "a query that had skipped a crowded piece doesn't count toward its rest"
    with Column = countdown(crowd_size: 1) {
  expect stop_crack_after(() => time_count_below(20)) == 1s
  expect scans_before_crack() == 16 and Column.stats().skipped_cracks == 17
}

test "a helper that's stopped begins no rest, even once it's first in line"
    with Column = countdown(batch_size: 10) {
  writer = hold_latch(50, :write)
  _ = writer.begin_crack(50)
  stop_after_asking(70)
  Column.release(writer.request)
  expect scans_before_crack() == 0
}

test "updates don't begin, shorten or end a rest" with Column = countdown() {
  is_resting = each(false, true)
  if is_resting { stop_holder(50, :given) }
  slow_update(0s, is_stopped: true)
  for key in 50..70 { _ = update(Column, [:move(49, key, key + 1)]) }
  expect Column.stats() == Stats { record_count: 100, piece_count: 1, skipped_cracks: 0 }
  expect scans_before_crack() == if is_resting { 16 } else { 0 }
}

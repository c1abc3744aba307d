// How updates take turns.

import cores
import sim
import ./cracking {
  Change, Column, RecordNumber, count, countdown, records, slow_update, take_turn, time_count_below,
  update,
}

// Plays updates that ask for the turn while another has it, and then don't ask again by themselves.
fn slow_waiters(size: Size) -> List<Bid> {
  take_turn()
  var bids = List.filled(size, Bid { change_count: 1 })
  for edit bid in bids {
    verdict = Column.try_turn(edit bid)
    expect verdict is :wait_for(_)
  }

  Column.end_turn()
  bids
}

// Makes an update of `size` adds, and returns how long it waited.
fn time_adds(size: Size) -> Duration {
  start = Clock.monotonic()
  expect update(Column, List.filled(size, Change.add(50))).size == size
  Clock.monotonic() - start
}

// It's dropped by the stop of the work that has the turn.
unique type Farewell { key: Int } cleanup add_key(key)

fn add_key(key: Int) {
  _ = update(Column, [:add(key)]) catch _ { return }
}

// An update that's slow, stopped or canceled holds nobody up afterward.

// Turns needn't go in order. These do only because they share a thread, and are woken in order.
test "a slow or stopped update holds up no query, and the updates behind it take effect"
    with Column = countdown() {
  is_stopped = each(false, true)
  _ = tasks.all(
    () => tasks.each_index(3, at => {
      _ = tasks.sleep(1s * (at + 1))
      expect time_count_below(20) == 0s
      expect update(Column, [:add(50)]) == [u32(101 + at - Int(is_stopped))]
    }),
    () => slow_update(9s, is_stopped),
  )

  expect count(Column, 7, 7) == 2 - Int(is_stopped) and count(Column, 50, 50) == 4
}

test "an update that runs out of time or is canceled hasn't happened, and holds nobody up"
    with Column = countdown() {
  _ = tasks.all(
    () => {
      _ = tasks.sleep(1s)
      expect tasks.limit_waits(1s, () => update(Column, [:add(50), :drop(0, 99)])) fails :timed_out
      expect tasks.cancel_when(
        () => update(Column, [:add(50)]),
        () => { _ = tasks.sleep(1s) },
      ) fails :by_sibling
    },
    () => slow_update(9s, is_stopped: false),
  )

  expect count(Column, 50, 50) == 1 and records(Column, 99, 99) == [0]
  expect tasks.limit_waits(1ms, () => update(Column, [:add(50)])) == [101]
}

test "an update has happened just if it succeeded, whenever others give up or are stopped"
    with Column = countdown() {
  (added, _) = simulate(
    only: [],
    () => tasks.all(
      () => {
        _ = tasks.sleep(1s)
        cores.map([200, 201, 202, 203], key => {
          // Some give up at the very moment that the turn is free.
          patience = sim.one_of([0s, 1s, forever])
          tasks.limit_waits(patience, () => update(Column, [
            :add(key),
          ])) catch tasks.CancelReason(reason) {
            expect reason is :timed_out and patience != forever
            List<RecordNumber>()
          }
        })
      },
      () => slow_update(2s, is_stopped: true),
    ),
  )

  for at, numbers in added { expect records(Column, 200 + at, 200 + at) == numbers }
  expect update(Column, [:add(0)]) == [u32(100 + added.sum(numbers => numbers.size))]
}

test "a stopped update's own cleanup can have the next turn" with Column = countdown() {
  sim.allow_panics(1)
  tasks.isolated(() => {
    farewell = Farewell { key: 200 }
    take_turn()
    if farewell.key > 0 { panic("stopped on purpose") }
  }) catch tasks.StopReport(_) {}

  expect records(Column, 200, 200) == [100]
}

// A waiter is passed only so often, and is waited for only so long.

test "updates pass a slow waiter with 1,024 changes, and then give way just once"
    with Column = countdown() {
  _ = slow_waiters(each(1, 50))
  expect [1000, 23, 1, 1, 2000].map(size => time_adds(size)) == [0s, 0s, 0s, 10ms, 0s]
}

test "an update that gives way goes as soon as the waiter has had its turn"
    with Column = countdown() {
  var bids = slow_waiters(1)
  _ = tasks.all(
    () => {
      _ = tasks.sleep(3ms)
      verdict = Column.try_turn(edit bids[0])
      expect verdict is :granted
      Column.end_turn()
    },
    () => { expect time_adds(2000) == 3ms },
  )
}

test "small updates don't make a large one give way for longer" with Column = countdown() {
  _ = slow_waiters(1)
  _ = tasks.all(
    () => { expect time_adds(2000) == 10ms },
    () => {
      for _ in 0..9 { expect tasks.sleep(3ms) is :woke and time_adds(1) == 0s }
    },
  )
}

test "a waiter that was passed over is next again once it asks, ahead of later ones"
    with Column = countdown() {
  var bids = slow_waiters(2)
  expect time_adds(2000) == 10ms
  take_turn()
  for at in each([0, 1], [1, 0]) { _ = Column.try_turn(edit bids[at]) }
  Column.end_turn()
  var large = Bid { change_count: 2000 }
  verdict = Column.try_turn(edit large)
  expect verdict is :give_way_to(first) and first.arrival == bids[0].arrival
}

test "nobody gives way to a waiter that has given up or been stopped" with Column = countdown() {
  take_turn()
  if each(false, true) {
    expect tasks.limit_waits(1s, () => update(Column, [:add(50)])) fails :timed_out
  } else {
    tasks.isolated(() => {
      var bid = Bid { change_count: 1 }
      _ = Column.try_turn(edit bid)
    })
  }

  Column.end_turn()
  expect time_adds(2000) == 0s
}

test "an update that runs out of time as it gives way leaves the waiter its place"
    with Column = countdown() {
  _ = slow_waiters(1)
  expect tasks.limit_waits(
    1ms,
    () => update(Column, List.filled(2000, Change.add(50))),
  ) fails :timed_out
  expect time_adds(2000) == 10ms and Column.stats().record_count == 2100
}

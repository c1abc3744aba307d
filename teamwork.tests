// Helping with a large crack.

import tasks
import ./cracking {
  Column, Hold, count, countdown, hold_latch, records, request_at, stop_holder, time_count_below,
}

// Plays a helper that takes a share and then leaves the line.
fn take_share() -> Share {
  var request = request_at(70)
  :help_with(share) = Column.try_latch(edit request) else panic("there should be work to share")
  Column.release(request)
  share
}

// Returns how many batches were left for the writer to deal.
fn Hold.finish_crack(self, crack: Crack) -> Size {
  span = crack.whole.span
  var batches = 0
  while Column.writers_share(span) is some(share) {
    Column.hand_in(share.deal())
    batches += share.end - share.first
  }

  Column.split(@request.ticket, Column.end_crack(span).finish())
  expect Column.across(crack.cut) is :nothing
  expect records(Column, 0, 99).sorted() == List.filled_by(100, at => u32(at))
  batches
}

test "a waiter deals the batches of the crack that it's waiting for"
    with Column = countdown(batch_size: 10) {
  writer = hold_latch(50, :write)
  _ = tasks.all(
    () => { expect time_count_below(20) == 2s },
    () => {
      _ = tasks.sleep(1s)
      crack = writer.begin_crack(50)
      _ = tasks.sleep(1s)
      expect writer.finish_crack(crack) == 0
    },
  )
}

test "a writer finishes without a slow helper, whose batch then changes nothing"
    with Column = countdown(batch_size: 10) {
  writer = hold_latch(50, :write)
  crack = writer.begin_crack(50)
  share = take_share()
  expect writer.finish_crack(crack) == 10
  Column.hand_in(share.deal())
  expect count(Column, 0, 99) == 100 and Column.stats().piece_count == 2
}

test "a batch of an abandoned crack isn't used by the next one"
    with Column = countdown(batch_size: 10) {
  writer = hold_latch(50, :write)
  _ = writer.begin_crack(95)
  share = take_share()
  crack = writer.begin_crack(50)
  _ = take_share()
  Column.hand_in(share.deal())
  expect writer.finish_crack(crack) == 10
}

test "nobody is asked to help with a crack that was stopped"
    with Column = countdown(batch_size: 10) {
  stop_holder(50, :begun)
  for _ in 0..16 { _ = hold_latch(50, :write) }
  var next = request_at(70)
  admission = Column.try_latch(edit next)
  expect admission is :wait_for(_)
}

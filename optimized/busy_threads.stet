// Real threads call an index while others are too busy to run the tasks that are waiting for it.

import cores
import cracking { Change, RecordNumber }
import random
import tasks
import /support/harness { Column, Finishers, Progress, usual_column, verify }

const record_count = 10_000_000

// A busy thread gives up after this long, so that a test that fails still ends.
const busy_time = 10s

fn within_a_second<Answer: Owned, E>(what: Str, call: fn() -> Answer fails E) -> Answer {
  start = Clock.monotonic()
  answer = call()
  elapsed = Clock.monotonic() - start
  verify("{what} took {elapsed}, and should take well under a second", elapsed < 1s)
  answer
}

// Counts over and over, without yielding, until `threads` others have finished.
fn count_until_finished(threads: Int, low: Int, high: Int) {
  start = Clock.monotonic()
  while Progress.count() < threads and Clock.monotonic() - start < busy_time {
    _ = cracking.count(Column, low, high)
  }
}

fn wait_until_finished(threads: Int) {
  while Progress.count() < threads and tasks.sleep(1ms) is :woke {}
}

fn after<Answer: Owned, E>(delay: Duration, call: fn() -> Answer fails E) -> Answer {
  _ = tasks.sleep(delay)
  call()
}

fn add_all(size: Size) -> List<RecordNumber> {
  cracking.update(Column, List.filled_by(size, at => Change.add(at * 7919)))
}

fn an_add_passes_one_on_a_busy_thread() {
  with Column = cracking.new([71, 95, 58, 88]), Progress = Finishers {} {
    cores.each(3, thread => match thread {
      0 => {
        _ = add_all(100_000)
        within_a_second("the add behind a large update", () => wait_until_finished(1))
      }
      1 => {
        _ = tasks.all(
          () => after(10ms, () => cracking.update(Column, [:add(1)])),
          () => after(20ms, () => count_until_finished(1, 60, 100)),
        )
      }
      else => {
        _ = after(30ms, () => cracking.update(Column, [:add(2)]))
        Progress.add()
      }
    })

    numbers = cracking.records(Column, Int.min_value(), Int.max_value()).sorted()
    verify("each number was given once", numbers == List.filled_by(100_006, at => u32(at)))
  }
}

fn adds_keep_up_when_threads_outnumber_cores(column: [Int]) {
  with Column = cracking.new(column), Progress = Finishers {} {
    _ = cracking.count(Column, 10_000, 14_999)
    cores.each(16, thread => if thread < 8 {
      within_a_second("250 adds", () => {
        for key in 0..250 { _ = cracking.update(Column, [:add(key)]) }
      })

      Progress.add()
    } else {
      count_until_finished(8, 10_000, 14_999)
    })

    verify("each add was made", Column.stats().record_count == record_count + 2000)
  }
}

fn verify_usual_count() {
  verify("a count is right", cracking.count(Column, 10_000, 14_999) == 25_000)
}

// The limit stops the crack, unless the machine is so busy that another thread gets the piece
// first.
fn count_under_limit(memory: Int) {
  tasks.isolated(limits: tasks.Limits { memory }, () => {
    _ = cracking.count(Column, 10_000, 14_999)
  }) catch tasks.StopReport { reason: :memory, .. } {}
}

fn counts_pass_one_on_a_busy_thread(column: [Int]) {
  with Column = cracking.new(column), Progress = Finishers {} {
    cores.each(3, thread => match thread {
      0 => count_under_limit(40 << 20)
      1 => {
        _ = tasks.all(
          () => after(10ms, () => verify_usual_count()),
          () => after(20ms, () => count_while_free_thread_works("the counts")),
        )
      }
      else => {
        after(300ms, () => {
          for _ in 0..20 { within_a_second("a count", () => verify_usual_count()) }
        })

        Progress.add()
      }
    })

    verify("the piece was cracked", Column.stats().piece_count > 1)
  }
}

fn count_while_free_thread_works(what: Str) {
  count_until_finished(1, -10, -1)
  verify("{what} of a free thread don't wait for a busy one", Progress.count() == 1)
}

// Thread 0 makes `slow_call`. Behind it, tasks on thread 1 make `waiting_calls`, and then that
// thread gets busy. Thread 2 makes `free_calls`, which have to finish while it still is.
fn verify_free_thread_finishes<E: Copy>(
  seed: Int,
  slow_call: concurrent fn() fails E,
  waiting_call: concurrent fn(edit random.Rng) fails E,
  free_calls: concurrent fn(edit random.Rng) fails E,
) {
  with Progress = Finishers {} {
    cores.each(3, thread => {
      var rng = random.stream(seed, thread)
      match thread {
        0 => slow_call()
        1 => {
          waiters = 1 << rng.below(11)
          _ = tasks.sleep(2ms)
          tasks.each_index(waiters + 1, task => if task < waiters {
            var own = random.stream(seed, 3 + task)
            waiting_call(edit own)
          } else {
            after(1ms, () => count_while_free_thread_works("with seed {seed}, the calls"))
          })
        }
        else => {
          after(1ms * (5 + rng.below(30)), () => free_calls(edit rng))
          Progress.add()
        }
      }
    })
  }
}

// Most are small, and some have a deadline.
fn make_any_update(edit rng: random.Rng, large_share: F64) {
  size = if rng.chance(large_share) { 2000 } else { 1 }
  _ = tasks.limit_waits(if rng.chance(0.5) { 10m } else { forever }, () => add_all(size))
}

fn no_update_waits_for_a_busy_thread(seed: Int) {
  with Column = cracking.new([71, 95, 58, 88]) {
    verify_free_thread_finishes(
      seed,
      () => { _ = add_all(20_000) },
      (edit rng) => make_any_update(edit rng, large_share: 0.01),
      (edit rng) => {
        for _ in 0..10 { make_any_update(edit rng, large_share: 0.5) }
      },
    )
  }
}

// Each key below two million belongs to one record.
fn make_any_query(edit rng: random.Rng) {
  low = 1 + rng.below(1_000_000)
  verify("a query is right", match rng.below(3) {
    0 => cracking.count(Column, low, low + 99) == 100
    1 => cracking.records(Column, low, low + 99).size == 100
    else => cracking.tally(Column, [low, low + 100]) == [low, 100, 1_999_900 - low]
  })
}

// The waiters may be writers, or readers that have skipped a crowd.
fn no_query_waits_for_a_busy_thread(column: [Int], seed: Int) {
  with Column = cracking.new(column, cracking.Options { crowd_size: [1, 2, 99][seed % 3] }) {
    verify_free_thread_finishes(
      seed,
      () => count_under_limit(8 << 20),
      (edit rng) => make_any_query(edit rng),
      (edit rng) => {
        while Column.stats().piece_count == 1 { make_any_query(edit rng) }
      },
    )
  }
}

// Two threads make updates of `stream_size` without a pause, until a third has made five of its
// own.
fn a_stream_starves_no_update(stream_size: Size, size: Size) {
  with Column = cracking.new([]), Progress = Finishers {} {
    cores.each(3, thread => if thread < 2 {
      start = Clock.monotonic()
      while Progress.count() == 0 and Clock.monotonic() - start < busy_time {
        _ = add_all(stream_size)
      }

      verify("a stream of {stream_size} lets {size} through", Progress.count() == 1)
    } else {
      for _ in 0..5 { _ = after(5ms, () => add_all(size)) }
      Progress.add()
    })
  }
}

fn main() {
  column = usual_column(record_count)
  an_add_passes_one_on_a_busy_thread()
  adds_keep_up_when_threads_outnumber_cores(column)
  counts_pass_one_on_a_busy_thread(column)
  for seed in 0..30 { no_update_waits_for_a_busy_thread(seed) }
  for seed in 0..30 { no_query_waits_for_a_busy_thread(column[..2_000_000], seed) }
  for stream_size in [1, 100, 10_000] {
    for size in [1, 10_000] { a_stream_starves_no_update(stream_size, size) }
  }
}

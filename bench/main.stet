// Times random range queries on ten million records, as the index takes shape.

import cores
import cracking
import random

const record_count = 10_000_000
const key_count = 1_000_000_000
const width = key_count / 1000  // Each query finds about 10,000 records.

locked port Column = cracking.Index

simd fn scan(column: [Int], low: Int, high: Int) -> Int {
  var count = 0
  for key in column { count += Int((low <= key) & (key <= high)) }
  count
}

// Shares `queries` among the threads, and prints the time that passed for each query.
fn time_queries(label: Str, queries: Int, threads: Int, ask: concurrent fn(Int, Int) -> Int) {
  seed = Random.below(1 << 40)
  start = Clock.monotonic()
  cores.each(threads, thread => {
    var rng = random.stream(seed, thread)
    for _ in 0..queries / threads {
      low = rng.below(key_count - width)
      if ask(low, low + width) == 0 { panic("every range has records") }
    }
  })

  print_time(label, start, queries)
}

// Asks for each range in ascending order, as a histogram does.
fn time_sweep() {
  start = Clock.monotonic()
  var total = 0
  for low in 0..key_count by width { total += count(low, low + width - 1) }
  if total != record_count { panic("the ranges cover every key") }
  print_time("counts 1 to 1,000", start, key_count / width)
}

fn print_time(label: Str, start: MonotonicTime, queries: Int) {
  micros = F64((Clock.monotonic() - start).micros()) / F64(queries)
  Console.print("  {label.pad_end(28)}{micros.to_fixed(2).pad_start(10)} us a query")
}

fn count(low: Int, high: Int) -> Int {
  cracking.count(Column, low, high) catch _ { panic("nothing cancels the benchmark") }
}

fn count_listed(low: Int, high: Int) -> Int {
  found = cracking.records(Column, low, high) catch _ { panic("nothing cancels the benchmark") }
  found.size
}

fn main() {
  var rng = random.new(1)
  column = List.filled_by(record_count, _ => rng.below(key_count))
  for threads in [1, 4] {
    Console.print("On {threads.with_noun("thread", "threads")}:")
    time_queries("a plain scan", 40, threads, (low, high) => scan(column, low, high))
    with Column = cracking.new(copy column) {
      var done = 0
      for total in [4, 100, 1000, 10_000, 100_000, 1_000_000] {
        label = "counts {(done + 1).with_commas()} to {total.with_commas()}"
        time_queries(label, total - done, threads, count)
        done = total
      }

      time_queries("then record numbers", 100_000, threads, count_listed)
      Console.print("  {Column.stats()}")
    }
  }

  Console.print("In ascending order, on 1 thread:")
  with Column = cracking.new(column) { time_sweep() }
}

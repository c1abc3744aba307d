// Times tallies of ten million records.

import cores
import cracking { Change }
import random

const record_count = 10_000_000

locked port Column = cracking.Index

// Shares the tallies among the threads, and prints the time that passed for each. No two have the
// same edges.
fn time_tallies(label: Str, tallies: Size, edge_count: Size, key_count: Size, threads: Size = 1) {
  var rng = random.new(Random.below(1 << 40))
  step = key_count / edge_count
  edge_lists =
    List.filled_by(tallies, _ => List.filled_by(edge_count, at => at * step + rng.below(step)))
  start = Clock.monotonic()
  cores.each(threads, thread => {
    for at in thread..tallies by threads { _ = cracking.tally(Column, edge_lists[at]) }
  })

  micros = F64((Clock.monotonic() - start).micros()) / F64(tallies)
  Console.print("  {label.pad_end(48)}{micros.to_fixed(0).pad_start(10)} us each")
}

fn time_column(key_count: Size) {
  Console.print("With keys below {key_count.with_commas()}:")
  var rng = random.new(1)
  column = List.filled_by(record_count, _ => rng.below(key_count))
  with Column = cracking.new(column) {
    time_tallies("100 edges, on a new index", 1, 100, key_count)
    time_tallies("the next 1,000", 1000, 100, key_count)
    time_tallies("100 edges, on a well-used index", 10_000, 100, key_count)
    time_tallies("the same on four threads", 10_000, 100, key_count, threads: 4)
    moves = List.filled_by(1_000_000, at => Change.move(u32(at), column[at], rng.below(key_count)))
    _ = cracking.update(Column, moves)
    time_tallies("the same on one, after a million moves", 10_000, 100, key_count)
  }

  // A piece that's resting or crowded is scanned as this one is.
  with Column = cracking.new(column, cracking.Options { min_piece_size: record_count + 1 }) {
    for edge_count in [1, 10, 64, 65, 100, 1000, 100_000].filter(edges => edges <= key_count) {
      time_tallies(
        "{edge_count.with_noun("edge", "edges")}, in one piece",
        2,
        edge_count,
        key_count,
      )
    }
  }
}

fn main() {
  for key_count in [100, 2_000_000, 1 << 40] { time_column(key_count) }
}

// Tallies of ten million records, on real threads and under real limits.

import cores
import cracking
import tasks
import /support/harness { Column, usual_column, verify }

const record_count = 10_000_000
const key_count = 2_000_000

// Each key belongs to five records.
fn verify_even_bands(bands: Int) {
  counts = cracking.tally(Column, List.filled_by(bands - 1, at => (at + 1) * key_count / bands))
  verify("{bands} bands are equal", counts == List.filled(bands, record_count / bands))
}

fn four_threads_get_the_same_counts() {
  cores.each(4, _ => {
    counts = cracking.tally(Column, [10_000, 15_000, 1_000_000])
    verify("each tally is right", counts == [50_000, 25_000, 4_925_000, 5_000_000])
  })
}

fn a_repeated_tally_takes_under_a_millisecond() {
  verify_even_bands(100)
  before = Column.stats()
  tasks.isolated(limits: tasks.Limits { cpu: :total(1s) }, () => {
    for _ in 0..1000 { verify_even_bands(100) }
  })

  verify("the first made every crack", Column.stats() == before)
}

// A scan for each edge would take over half an hour.
fn many_edges_share_one_scan() {
  tasks.isolated(limits: tasks.Limits { cpu: :total(60s) }, () => verify_even_bands(key_count))
  verify("nothing was cracked", Column.stats().piece_count == 1)
}

fn main() {
  column = usual_column(record_count, key_count)
  for _ in 0..10 {
    with Column = cracking.new(column) { four_threads_get_the_same_counts() }
  }

  with Column = cracking.new(column) { a_repeated_tally_takes_under_a_millisecond() }
  with Column = cracking.new(column) { cores.each(4, _ => verify_even_bands(key_count)) }

  never_split = cracking.Options { min_piece_size: record_count + 1 }
  with Column = cracking.new(column, never_split) { many_edges_share_one_scan() }
}

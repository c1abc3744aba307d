// Real threads update and query an index at once.

import cores
import cracking { RecordNumber, Refusal }
import random
import tasks
import /support/harness { Column, Finishers, Progress, usual_column, verify }

const million = 1_000_000

// Each thread has to do its share against a steady stream from the others. If one of them fails,
// the others are canceled.
fn repeat_until_all_finish<E>(threads: Int, share: Int, step: fn(Int) fails E) {
  var steps = 0
  while Progress.count() < threads and not tasks.is_canceled() {
    step(steps)
    steps += 1
    if steps == share { Progress.add() }
  }
}

fn has_each_record_once(found: [RecordNumber]) -> Bool {
  var is_seen = List.filled(million, false)
  for record in found { is_seen[record] = true }
  found.size == million and is_seen.all(each => each)
}

// Record `i` begins with the key `i`.
fn swap_keys(low: RecordNumber, high: RecordNumber, swaps_so_far: Int) {
  (one, other) = if swaps_so_far % 2 == 0 { (low, high) } else { (high, low) }
  _ = cracking.update(Column, [:move(low, one, other), :move(high, other, one)])
}

fn no_query_sees_half_a_swap() {
  with Column = cracking.new(List.filled_by(million, at => at)), Progress = Finishers {} {
    cores.each(6, thread => if thread < 2 {
      (low, high) = (u32(thread), u32(million - 1 - thread))
      repeat_until_all_finish(6, 5000, step => swap_keys(low, high, step))
    } else {
      repeat_until_all_finish(6, 20_000, step => {
        verify("half are in the lower half", cracking.count(Column, 0, 499_999) == 500_000)
        verify("a tally is whole", cracking.tally(Column, [2, 999_998]) == [2, 999_996, 2])
        if step % 1000 == 0 {
          verify("each is listed once", has_each_record_once(cracking.records(Column, 0, 999_999)))
        }
      })
    })
  }
}

fn one_of_eight_moves_succeeds() {
  with Column = cracking.new([71, 95, 58, 88]), Progress = Finishers {} {
    cores.each(8, thread => {
      key = thread + 1
      _ = cracking.update(Column, [:move(0, 71, key)]) catch Refusal(_) { return }
      Progress.add()
      verify("it has the winner's key", cracking.records(Column, key, key) == [0])
    })

    verify("it moved once", Progress.count() == 1 and cracking.records(Column, 1, 8) == [0])
  }
}

// Each thread has keys of its own, so it knows just what its queries should find, while the other
// threads' queries crack the column.
fn each_thread_sees_its_own_updates(seed: Int) {
  (threads, keys_each) = (8, 1000)
  column = usual_column(400_000, threads * keys_each)
  with Column = cracking.new(column) {
    cores.each(threads, thread => {
      var rng = random.stream(seed, thread), mine = List<(RecordNumber, Int)>()
      for record, key in column {
        if key / keys_each == thread { mine.push((u32(record), key)) }
      }

      for _ in 0..100 {
        for _ in 0..10 {
          change_one_of(edit mine, thread * keys_each + rng.below(keys_each), edit rng)
        }

        low = thread * keys_each + rng.below(keys_each - 50)
        expected = mine.filter(each => low <= each.1 <= low + 50).map(each => each.0).sorted()
        verify("a count is right", cracking.count(Column, low, low + 50) == expected.size)
        verify("a list is right", cracking.records(Column, low, low + 50).sorted() == expected)
      }
    })
  }
}

fn change_one_of(edit mine: List<(RecordNumber, Int)>, new_key: Int, edit rng: random.Rng) {
  (record, key) = mine.swap_remove(rng.below(mine.size))
  if rng.chance(0.5) {
    _ = cracking.update(Column, [:move(record, key, new_key)])
    mine.push((record, new_key))
  } else {
    mine.push((cracking.update(Column, [:drop(record, key), :add(new_key)])[0], new_key))
  }
}

// The limits are some 30 times what's needed. A scan for each change or count would be far over.
fn updates_and_counts_scan_nothing(key_count: Int) {
  column = usual_column(10 * million, key_count)
  limits = tasks.Limits { cpu: :total(1s) }
  with Column = cracking.new(column) {
    for first in [0, 1] {
      tasks.isolated(limits: limits, () => {
        for record in first..column.size by 1000 {
          _ = cracking.update(Column, [:move(u32(record), column[record], record % key_count)])
        }
      })

      for low in 0..key_count by key_count / 100 { _ = cracking.count(Column, low, key_count) }
    }

    _ = cracking.update(Column, List.filled_by(million, at => cracking.Change.add(key_count + at)))
    tasks.isolated(limits: limits, () => {
      for added in 0..million by 20 {
        found = cracking.count(Column, 0, key_count + added - 1)
        verify("a wide count is right", found == column.size + added)
      }
    })
  }
}

fn main() {
  for key_count in [100, 2 * million] { updates_and_counts_scan_nothing(key_count) }
  for _ in 0..3 { no_query_sees_half_a_swap() }
  for _ in 0..200 { one_of_eight_moves_succeeds() }
  for seed in 0..10 { each_thread_sees_its_own_updates(seed) }
}

// What the programs in test/, optimized/, slow/ and bench/ share. Like them, it sees the package
// only as a caller does.

import cracking { Change, RecordNumber }
import tasks

// The index that's being tested.
pub locked port Column = cracking.Index

// Counts the threads that have done their share.
pub locked port Progress = Finishers { add, count }

pub data Finishers { total: Int = 0 }

pub fn Finishers.add(edit self) { @total += 1 }

pub fn Finishers.count(self) -> Int { @total }

// The keys are scattered, and each one below `key_count` is equally common.
pub fn usual_column(size: Size, key_count: Size = 2_000_000) -> List<Int> {
  List.filled_by(size, record => usual_key(record, key_count))
}

pub fn usual_key(record: Int, key_count: Size) -> Int { record * 7919 % key_count }

pub data Unmet { expectation: Text, stats: cracking.Stats }

pub fn verify(expectation: Str, is_met: Bool) {
  if not is_met { fail Unmet { expectation, stats: Column.stats() } }
}

// It also fails if `test` needs more than `memory` bytes.
pub fn verify_within(
  memory: Int,
  expectation: Str,
  test: concurrent fn() -> Bool fails tasks.CancelReason,
) {
  is_met = tasks.isolated(limits: tasks.Limits { memory }, () => test()) catch tasks.StopReport(_) {
    return verify("{expectation}, in {memory.with_commas()} bytes", false)
  }

  verify(expectation, is_met)
}

// Drops the records that `is_leaving` picks, or moves them to the key `to`.
pub fn send_away(column: [Int], to: Int?, is_leaving: fn(RecordNumber, Int) -> Bool) {
  var changes = List<Change>()
  for at, key in column {
    record = u32(at)
    if not is_leaving(record, key) { continue }
    changes.push(if to is some(other) { :move(record, key, other) } else { :drop(record, key) })
  }

  _ = cracking.update(Column, changes)
}

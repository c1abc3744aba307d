// An index on a column of numbers, which its own range queries build. Each query partitions the
// pieces that contain its two bounds, so later ones touch less. Any number of cores can ask, and
// update it, at once.
//
//     locked port Grades = cracking.Index
//
//     with Grades = cracking.new([71, 95, 58, 88]) {
//       passed = cracking.count(Grades, 60, 100)    // 3
//       honors = cracking.records(Grades, 85, 100)  // 1 and 3, in any order
//       bands = cracking.tally(Grades, [60, 90])    // [1, 2, 1]
//       added = cracking.update(Grades, [:add(90), :move(2, 58, 85), :drop(1, 95)])  // [4]
//     }
//
// This file has the calls and what's claimed of them, and its parts have their steps. In the parts,
// `index` is the port, and a *column* is always the keys that were indexed. The calls here name the
// port `column` only because callers may label their arguments, so a new name would break them.

pub module

part admission, answers, index, list, query, tally, update, proofs/cracking

import tasks { CancelReason, Notify }
import ./delta { Delta, tells_targets }
import ./directory { Directory, counts_inside }
import ./findings { Counter, Findings, Listing }
import ./key_range { KeyRange, all_keys }
import ./latch { Latch, Mode, Ticket }
import ./piece { Crack, Piece, Split }
import ./record { Record, are_counts_below, are_rising, count_below, is_scan_of, records_of, scan }
import ./roll {
  after_changes, allows, are_new_numbers, is_plain_tally, plain_count, plain_scan, refuses, roll_of,
}
import ./section { Section, all_contents, make_up, sections_are_a_scan }
import ./teamwork { DealtShare, Share, Teamwork }
import ./turns { Bid, Turns, Verdict }

pub type RecordNumber = record.RecordNumber
pub type Change = delta.Change
pub type Refusal = delta.Refusal
pub type RefusalReason = delta.RefusalReason

// Record numbers have 32 bits, so an index holds at most 2^32 records.
pub data TooManyRecords {}

TooManyRecords is Shown {
  fn text(self) -> Text {
    "an index holds at most {piece.max_records.with_commas()} records"
  }
}

// A tally's refusal. `position` is that of the first edge that isn't greater than the one before
// it, counting from 0.
pub data EdgeOutOfOrder { position: Size }

EdgeOutOfOrder is Shown {
  fn text(self) -> Text { "edge {@position} isn't greater than the one before it" }
}

// Returns an index in which record `i` has the key `column[i]`. It sorts nothing.
pub fn new(column: [Int], options: Options = Options {}) -> Index fails TooManyRecords {
  claim fails == (column.size > 1 << 32)
  claim if succeeds {
    result.directory.records == records_of(column)
      and result.options == options
      and result.delta.is_between(records_of(column), roll_of(column))
  }

  new_up_to(piece.max_records, column, options)
}

// Tests pass a small `limit`, since a column at the real one takes 32 GiB.
fn new_up_to(limit: Size, column: [Int], options: Options) -> Index fails TooManyRecords {
  if column.size > limit { fail TooManyRecords {} }
  Index { options, directory: Directory.new(column), delta: Delta.new(column.size) }
}

// Counts the records whose keys are from `low` to `high`, including both, at one moment during the
// call. There are none if `low` is the greater. It fails only if its task is canceled or out of
// time when it has to wait.
pub fn count(column: port Index, low: Int, high: Int) -> Size fails CancelReason uses tasks {
  claim every keys: List<Int> {
    every roll: List<Int?> {
      if succeeds and answers_are_true_at(records_of(keys), roll) {
        result == plain_count(roll, low, high)
      }
    }
  }

  claim has_seen_one_moment()

  // It never waits at a bound that's between pieces, or in one that's too small to split.
  claim before ask_for_latch(_, request) { was_just_seen_splittable_at(request.cut) }

  // It takes a range as whole sections only if they're all wholly inside it.
  claim before ask_for_count(_, asked) { was_seen_separated_around(asked) }

  if low > high { return 0 }
  range = KeyRange { low, high }
  if ask_for_settled_count(column, range) is some(settled) { return settled }

  var found = Counter.new()
  unread = crack_bounds(column, range, edit found)
  prove every keys: List<Int> {
    if answers_are_true_to(records_of(keys)) {
      found.size + scan_in(records_of(keys), unread).size == scan(records_of(keys), low, high).size
    }
  }

  in_column = found.size + if unread is some(between) { ask_for_count(column, between) } else { 0 }
  in_column + ask_for_delta(column).growth_in(range)
}

// Returns the numbers of the records that `count` counts, in no particular order. Cracks aside, it
// needs the memory of its answer and a few megabytes more.
pub fn records(column: port Index, low: Int, high: Int) -> List<RecordNumber> fails CancelReason
    uses tasks {
  claim every keys: List<Int> {
    every roll: List<Int?> {
      if succeeds and answers_are_true_at(records_of(keys), roll) {
        is_permutation(result, plain_scan(roll, low, high))
      }
    }
  }

  claim has_seen_one_moment()

  // It never waits at a bound that's between pieces, or in one that's too small to split.
  claim before ask_for_latch(_, request) { was_just_seen_splittable_at(request.cut) }

  // It takes a range as whole sections only if they're all wholly inside it.
  claim before ask_for_stretch(_, asked) { was_seen_separated_around(asked) }
  claim before ask_for_count(_, asked) { was_seen_separated_around(asked) }

  if low > high { return [] }
  range = KeyRange { low, high }
  var found = Listing.new(ask_for_delta(column))
  list_column(column, range, edit found)
  found.finish(range)
}

// Counts the records in each band of keys, all at one moment during the call. The first band is
// below the first edge. Each other one runs from an edge up to the next, leaving that out, and the
// last has no end. It's refused unless the edges rise, and otherwise fails only as `count` does.
pub fn tally(column: port Index, edges: [Int]) -> List<Size> fails EdgeOutOfOrder | CancelReason
    uses tasks {
  claim every keys: List<Int> {
    every roll: List<Int?> {
      if succeeds and answers_are_true_at(records_of(keys), roll) {
        is_plain_tally(result, roll, edges)
      }
    }
  }

  // No record is missed or counted twice.
  claim every keys: List<Int> {
    every roll: List<Int?> {
      if succeeds and answers_are_true_at(records_of(keys), roll) {
        result.sum() == roll.count(slot => slot is not none)
      }
    }
  }

  claim has_seen_one_moment()
  claim (fails EdgeOutOfOrder(_)) == not are_rising(edges)
  claim if fails EdgeOutOfOrder(refusal) {
    spec at = refusal.position
    0 < at < edges.size and are_rising(edges[..at]) and edges[at] <= edges[at - 1]
  }

  // A refused tally asks for no latch, without which nothing is cracked or counts toward a rest.
  claim before ask_for_latch(_, request) {
    are_rising(edges) and was_just_seen_splittable_at(request.cut)
  }

  // It takes a range as whole sections only if they're all wholly inside it.
  claim before ask_for_count(_, asked) {
    asked.low == Int.min_value() and was_seen_separated_above(asked.high)
  }

  for position in 1..edges.size {
    invariant are_rising(edges[..min(position, edges.size)])

    if edges[position] <= edges[position - 1] { fail EdgeOutOfOrder { position } }
  }

  in_column = crack_edges(column, edges)
  column_size = ask_for_count(column, all_keys)
  ask_for_delta(column).tally(edges, in_column, column_size)
}

// Makes all of the changes, in order and at one moment, and returns the numbers of the records that
// they add. If it fails it has changed nothing. That's when a change is refused, or when its task
// is canceled or runs out of time before its turn comes.
//
// One that takes effect is recorded as a side effect, so `backoff.retry` doesn't repeat it.
pub fn update(column: port Index, changes: [Change]) -> List<RecordNumber>
    fails Refusal | CancelReason uses tasks {
  claim every keys: List<Int> {
    every roll: List<Int?> {
      if succeeds and answers_are_true_at(records_of(keys), roll) {
        allows(roll, changes)
          and are_new_numbers(result, roll, after_changes(roll, changes))
          and has_committed(records_of(keys), roll, after_changes(roll, changes))
      }
    }
  }

  claim every keys: List<Int> {
    every roll: List<Int?> {
      if fails Refusal(refusal) and answers_are_true_at(records_of(keys), roll) {
        refuses(roll, changes, refusal)
      }
    }
  }

  claim has_seen_one_moment()

  // It takes effect in one step, which it takes just if it succeeds.
  claim ask_to_commit.calls.size == Int(succeeds and changes.size > 0)

  if changes.is_empty() { return [] }

  // No update alters the column, so it can be searched before this one's turn.
  in_column = find_targets(column, changes)
  wait_for_turn(column, changes.size)
  outcome = update_in_turn(column, changes, in_column)
  column.end_turn()
  match take outcome {
    :accepted(numbers) => numbers
    :refused(refusal) => fail refusal
  }
}

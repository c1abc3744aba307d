// Queries and updates on ten million records, under a real limit on memory that fits a scan but not
// a crack.

import cores
import cracking
import tasks
import /support/harness { Column, usual_column, usual_key, verify }

const record_count = 10_000_000
const unknown = 99_999_999_999

// Returns none if the query is stopped.
fn limited<Answer: Copy + Owned>(
  query: concurrent fn() -> Answer fails tasks.CancelReason | cracking.Refusal,
) -> Answer? {
  tasks.isolated(
    limits: tasks.Limits { memory: 16 << 20 },
    () => some(query()),
  ) catch tasks.StopReport { reason: :memory, .. } {
    none
  }
}

fn usual_count() -> Size { cracking.count(Column, 10_000, 14_999) }

fn limited_count() -> Size? { limited(() => usual_count()) }

fn stop_a_crack() {
  verify("a limited crack is stopped", limited_count() is none)
}

fn is_whole_after(skipped_cracks: Int) -> Bool {
  Column.stats() == cracking.Stats { record_count, piece_count: 1, skipped_cracks }
}

fn crack_off_the_upper_half() {
  found = cracking.count(Column, 1_000_000, Int.max_value())
  verify("the upper half is counted", found == 5_005_000)
}

fn each_rest_is_twice_as_long() {
  for number in 1..=60 {
    expected: Size? = if number is 1 | 18 | 51 { none } else { 25_000 }
    verify("count {number} is stopped only if it cracks", limited_count() == expected)
  }

  verify("57 counts scanned", is_whole_after(57))
}

fn unlimited_queries_scan_too() {
  stop_a_crack()
  for _ in 0..16 { verify("a scan is right", usual_count() == 25_000) }
  verify("16 counts scanned", is_whole_after(16))
  verify("a crack is right", usual_count() == 25_000)
  verify("the 17th cracked", Column.stats().piece_count > 1 and Column.stats().skipped_cracks == 16)
}

fn a_part_rests_too() {
  crack_off_the_upper_half()
  answers = List.filled_by(60, _ => limited_count()).filter_map(answer => answer)
  verify("57 are answered", answers.size >= 57 and answers.all(answer => answer == 24_975))
}

fn other_pieces_crack_as_usual() {
  crack_off_the_upper_half()
  stop_a_crack()
  before = Column.stats()
  verify("a crack is right", cracking.count(Column, 1_500_000, 1_504_999) == 24_975)
  after = Column.stats()
  verify("it cracked", after.piece_count > before.piece_count and after.skipped_cracks == 0)
}

fn a_list_scans_too() {
  stop_a_crack()
  found = limited(() => cracking.records(Column, 10_000, 10_000).sorted())
  verify("a list is right", found == [790_000, 2_790_000, 4_790_000, 6_790_000, 8_790_000])
  verify("the list scanned", is_whole_after(1))
}

fn a_stopped_scan_counts() {
  stop_a_crack()
  verify("a long list is stopped", limited(() => cracking.records(Column, 1, 1_999_998)) is none)
  for number in 1..=16 {
    verify("a count is right", usual_count() == 25_000)
    verify("only the 16th cracks", (Column.stats().piece_count > 1) == (number == 16))
  }
}

// A query that skips a crowded piece doesn't count toward its rest, so fewer may be stopped.
fn threads_share_each_rest() {
  answers = cores
    .map([15; 4], queries => List.filled_by(queries, _ => limited_count()))
    .flat_map(some_answers => some_answers.filter_map(answer => answer))
  verify("57 are answered", answers.size >= 57 and answers.all(answer => answer == 25_000))
  verify("each of them scanned", is_whole_after(answers.size))
}

fn usual_update() -> List<cracking.RecordNumber> {
  cracking.update(Column, [
    :drop(790_000, 10_000),
    :move(0, 0, 14_999),
    :move(1, 7919, 10_000),
    :add(12_000),
  ])
}

fn an_update_keeps_the_pieces() {
  verify("a crack is right", usual_count() == 25_000)
  before = Column.stats()
  verify("an update fits", limited(() => usual_update()) == [10_000_000])
  verify("the pieces are as they were", Column.stats() == before)
  verify("a count sees the update", usual_count() == 25_002)
  found = cracking.records(Column, 10_000, 10_000).sorted()
  verify("so does a list", found == [1, 2_790_000, 4_790_000, 6_790_000, 8_790_000])
}

fn an_update_leaves_a_rest_alone() {
  stop_a_crack()
  verify("an update fits", limited(() => usual_update()) == [10_000_000])
  for _ in 0..16 { verify("a scan is right", usual_count() == 25_002) }
  verify("16 counts scanned", is_whole_after(16))
  verify("a crack is right", usual_count() == 25_002)
  verify("the 17th cracked", Column.stats().piece_count > 1)
}

// The limit counts what the updates leave in the index, so it would stop one that kept growing.
fn history_takes_no_memory() {
  last = limited(() => {
    for key in 0..1_000_000 {
      added = cracking.update(Column, [:move(0, -key, -key - 1), :add(key)])
      _ = cracking.update(Column, [:drop(added[0], key)])
    }

    cracking.records(Column, Int.min_value(), -1)
  })

  verify("a million moves, adds and drops fit", last == [0])
}

// Each update is larger than the last, so the limit stops them at different points.
fn a_stopped_update_is_all_or_nothing() {
  var total = 0, stops = 0
  for size in [10_000, 100_000, 1_000_000, 2_000_000, 10] {
    changes = List.filled_by(size, at => cracking.Change.add(-1 - usual_key(at, size) * (1 << 40)))
    answer = limited(() => cracking.update(Column, changes)[0])
    added = cracking.count(Column, Int.min_value(), -1) - total
    verify("it's whole, or was stopped", added == size or (added == 0 and answer is none))
    verify("no numbers were lost", answer is none or answer == u32(record_count + total))
    total += added
    stops += Int(answer is none)
  }

  verify("only the largest are stopped", stops is 1 | 2)
}

// The count is stopped, since it cracks.
fn a_stop_reports_the_update_before_it(adds: Size) {
  report: tasks.StopReport? = tasks.isolated(limits: tasks.Limits { memory: 16 << 20 }, () => {
    _ = cracking.update(Column, List.filled(adds, cracking.Change.add(90)))
    _ = cracking.count(Column, 90, 90)
    none
  }) catch tasks.StopReport(stop) {
    stop
  }

  verify("just an add is a side effect", report?.had_side_effect == (adds > 0))
  verify("the add is there", Column.stats().record_count == record_count + adds)
}

fn main() {
  even = usual_column(record_count)
  with Column = cracking.new(even) { each_rest_is_twice_as_long() }
  with Column = cracking.new(even) { unlimited_queries_scan_too() }
  with Column = cracking.new(even) { a_list_scans_too() }
  with Column = cracking.new(even) { a_stopped_scan_counts() }
  with Column = cracking.new(even) { threads_share_each_rest() }
  with Column = cracking.new(even) { an_update_keeps_the_pieces() }
  with Column = cracking.new(even) { an_update_leaves_a_rest_alone() }
  with Column = cracking.new(even) { history_takes_no_memory() }
  with Column = cracking.new(even) { a_stopped_update_is_all_or_nothing() }
  for adds in [0, 1] {
    with Column = cracking.new(even) { a_stop_reports_the_update_before_it(adds) }
  }

  // The placeholder widens the span, so the first crack leaves two large parts.
  with_unknowns = List.filled_by(record_count, record => if record % 1000 == 999 {
    unknown
  } else {
    even[record]
  })

  with Column = cracking.new(with_unknowns) { a_part_rests_too() }
  with Column = cracking.new(with_unknowns) { other_pieces_crack_as_usual() }
}

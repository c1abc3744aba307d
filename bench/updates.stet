// Times updates to ten million records, and the queries that follow them.

import cores
import cracking { Change }
import random { Rng }
import /support/harness { usual_column }

const record_count = 10_000_000

locked port Column = cracking.Index

// What the index should have: record `i` has the key `keys[i]`, unless it has been dropped.
type Roll { keys: List<Int?>, key_count: Size, rng: Rng }

fn Roll.of(column: [Int], key_count: Size) -> Roll {
  Roll { keys: column.map(key => some(key)), key_count, rng: random.new(2) }
}

// Adds, moves and drops are equally common.
fn Roll.scattered_changes(edit self, size: Size) -> List<Change> {
  var changes = List<Change>()
  while changes.size < size {
    (record, key) = (@rng.below(@keys.size), @rng.below(@key_count))
    present = @keys[record] else continue
    match changes.size % 3 {
      0 => {
        changes.push(:add(key))
        @keys.push(key)
      }
      1 => {
        changes.push(:move(u32(record), present, key))
        @keys[record] = key
      }
      else => {
        changes.push(:drop(u32(record), present))
        @keys[record] = none
      }
    }
  }

  changes
}

fn time<E>(label: Str, repeats: Int, work: fn() fails E) {
  start = Clock.monotonic()
  work()
  micros = F64((Clock.monotonic() - start).micros()) / F64(repeats)
  Console.print("  {label.pad_end(48)}{micros.to_fixed(2).pad_start(10)} us each")
}

fn update_singly(changes: [Change]) {
  for change in changes { _ = cracking.update(Column, [change]) }
}

fn time_changes(state: Str, edit roll: Roll) {
  (singly, together) = (roll.scattered_changes(10_000), roll.scattered_changes(10_000))
  time("10,000 changes singly, {state}", 10_000, () => update_singly(singly))
  time("10,000 in one update, {state}", 10_000, () => { _ = cracking.update(Column, together) })
}

// The ranges are of every width.
fn count_often(queries: Int, key_count: Size) {
  var rng = random.new(queries)
  for _ in 0..queries {
    (one, other) = (rng.below(key_count), rng.below(key_count))
    _ = cracking.count(Column, min(one, other), max(one, other))
  }
}

fn time_queries(state: Str, key_count: Size) {
  time("counts {state}", 200_000, () => count_often(200_000, key_count))
  var rng = random.new(3)
  time("lists of a thousandth of the keys", 1000, () => {
    for _ in 0..1000 {
      low = rng.below(key_count)
      _ = cracking.records(Column, low, low + key_count / 1000)
    }
  })
}

fn time_column(key_count: Size) {
  Console.print("With keys below {key_count.with_commas()}:")
  var rng = random.new(1)
  column = List.filled_by(record_count, _ => rng.below(key_count))
  with Column = cracking.new(column) {
    var roll = Roll.of(column, key_count)
    time_changes("uncracked", edit roll)
    count_often(100_000, key_count)
    time_changes("well used", edit roll)
    changes = roll.scattered_changes(1_000_000)
    time("a million scattered changes, singly", changes.size, () => update_singly(changes))
    time_queries("after those", key_count)
  }

  with Column = cracking.new(column) {
    count_often(100_000, key_count)
    time_queries("with no changes", key_count)
    changes = List.filled_by(1_000_000, at => Change.add(key_count + at))
    time(
      "a million adds above the greatest key, singly",
      changes.size,
      () => update_singly(changes),
    )
    time("counts after those", 200_000, () => count_often(200_000, key_count + changes.size))
    time("10,000 adds singly, by four threads at once", 10_000, () => {
      cores.each(4, _ => update_singly(changes[..2500]))
    })
  }
}

// A thousand counts on a new index, with or without a regrade before every tenth.
fn time_term(label: Str, has_regrades: Bool) {
  column = usual_column(record_count)
  var rng = random.new(4)
  time(label, 1000, () => with Column = cracking.new(column) {
    for query in 0..1000 {
      low = rng.below(2_000_000)
      if has_regrades and query % 10 == 0 { update_singly([:move(u32(query), column[query], low)]) }
      _ = cracking.count(Column, low, low + 4999)
    }
  })
}

fn main() {
  for key_count in [100, 2_000_000, 1 << 40] { time_column(key_count) }
  Console.print("A thousand counts on a new index:")
  time_term("with no changes", has_regrades: false)
  time_term("with a regrade before every tenth", has_regrades: true)
}

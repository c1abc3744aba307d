// How today's records differ from the column that was indexed.
//
// An update changes only this, and never a piece. So cracks and updates don't have to know about
// one another, and a query is answered for the moment at which it reads the delta.

part proofs/delta

import ./key_range { KeyRange }
import ./piece { max_records }
import ./record {
  Record, RecordNumber, are_counts_below, are_rising, bands_subtract, count_below, count_in_band,
  is_in_band, is_in_number_order, is_scan_of, numbers_of, records_of, scan,
}
import ./record_set { RecordSet }
import ./roll {
  after_change, after_changes, allows, are_new_numbers, is_on, is_plain_tally, plain_count,
  plain_scan, reason_to_refuse, refuses, roll_of,
}
import ./section { Section, all_contents }
import ./sieve { Sifter }

pub type Change =
  | add(key: Int)
  | move(record: RecordNumber, from: Int, to: Int)
  | drop(record: RecordNumber, key: Int)

pub type RefusalReason =
  | no_such_record  // No record has that number and that present key.
  | out_of_numbers

// `position` is that of the update's first bad change, counting from 0.
pub data Refusal { position: Size, reason: RefusalReason }

Refusal is Shown {
  fn text(self) -> Text {
    match @reason {
      :no_such_record => "change {@position} names no record with that number and key"
      :out_of_numbers => "change {@position} needs a record number, and they've all been used"
    }
  }
}

// Returns the record that has to exist for the change to be made.
internal fn Change.target(self) -> Record? {
  match self {
    :add(_) => none
    :move(number, key, _) | :drop(number, key) => Record { number, key }
  }
}

// A record of the column that has moved is in both sets, with its first key and its present one.
pub type Delta {
  removed: RecordSet = :empty,  // The column has these, and they don't exist now.
  added: RecordSet = :empty,    // These exist now, and the column doesn't have them.
  next_number: Size,
  column_size: Size,
}

// Whether it has just the differences between a column's records and those on `roll`, each once.
pub spec fn Delta.is_between(self, column: [Record], roll: [Int?]) -> Bool {
  opaque

  claim if result { column.size <= roll.size <= 1 << 32 }

  is_in_number_order(column)
    and roll.size == @next_number
    and column.size <= @next_number <= 1 << 32
    and every record: Record {
      @removed.contents().count_of(record) == Int(column.has(record) and not is_on(roll, record))
        and @added.contents().count_of(record)
          == Int(is_on(roll, record) and not column.has(record))
    }
}

// Whether `in_column` says, for each change that has a target, if `column` has it.
pub spec fn tells_targets(in_column: [Bool], changes: [Change], column: [Record]) -> Bool {
  in_column.size == changes.size
    and every at, change in changes { tells_target(in_column[at], change, column) }
}

spec fn tells_target(is_in_column: Bool, change: Change, column: [Record]) -> Bool {
  if change.target() is some(target) { is_in_column == column.has(target) } else { true }
}

pub fn Delta.new(column_size: Size) -> Delta {
  require column_size <= max_records
  claim every keys: List<Int> {
    if keys.size == column_size { result.is_between(records_of(keys), roll_of(keys)) }
  }

  Delta { next_number: column_size, column_size }
}

// Returns the delta that an update leads to, and the numbers of the records that it adds.
// `in_column` says, for each change, whether the column has its target.
pub fn Delta.after(self, changes: [Change], in_column: [Bool]) -> (Delta, List<RecordNumber>)
    fails Refusal {
  require in_column.size == changes.size
  claim every column: [Record] {
    every roll: List<Int?> {
      if @is_between(column, roll) and tells_targets(in_column, changes, column) {
        if succeeds {
          allows(roll, changes)
            and result.0.is_between(column, after_changes(roll, changes))
            and are_new_numbers(result.1, roll, after_changes(roll, changes))
        } else {
          fails Refusal(refusal) and refuses(roll, changes, refusal)
        }
      }
    }
  }

  var draft = copy self
  for position, change in changes {
    invariant every column: [Record] {
      every roll: List<Int?> {
        if @is_between(column, roll) and tells_targets(in_column, changes, column) {
          allows(roll, changes[..position])
            and draft.is_between(column, after_changes(roll, changes[..position]))
        }
      }
    }

    if draft.apply(change, in_column[position]) is some(reason) {
      fail Refusal { position, reason }
    }
  }

  (draft, List.filled_by(draft.next_number - @next_number, at => u32(@next_number + at)))
}

// Makes the change, or returns why it can't be made.
fn Delta.apply(edit self, change: Change, is_in_column: Bool) -> RefusalReason? {
  claim every column: [Record] {
    every roll: List<Int?> {
      if (old self).is_between(column, roll) and tells_target(is_in_column, change, column) {
        result == reason_to_refuse(roll, change)
          and (result is not none or @is_between(column, after_change(roll, change)))
      }
    }
  }

  if change.target() is some(target) and not @remove(target, is_in_column) {
    return :no_such_record
  }

  match change {
    :add(key) => {
      if @next_number == max_records { return :out_of_numbers }
      @next_number += 1
      @insert(Record { number: u32(@next_number - 1), key })
    }
    :move(number, _, key) => @insert(Record { number, key })
    :drop(_, _) => {}
  }

  none
}

// Returns false if the record doesn't exist now.
fn Delta.remove(edit self, record: Record, is_in_column: Bool) -> Bool {
  claim @next_number == old @next_number
  claim every column: [Record] {
    every roll: List<Int?> {
      if (old self).is_between(column, roll) and is_in_column == column.has(record) {
        result == is_on(roll, record)
          and (not result or @is_between(column, roll.with_item_at(record.number, none)))
      }
    }
  }

  if is_in_column {
    if @removed.has(record) { return false }
    @removed = @removed.plus(record)
  } else {
    @added = @added.minus(record) else return false
  }

  true
}

// A record that's back at its first key leaves nothing behind.
fn Delta.insert(edit self, record: Record) {
  claim every column: [Record] {
    every roll: List<Int?> {
      if (old self).is_between(column, roll)
          and record.number < roll.size
          and roll[record.number] is none {
        @is_between(column, roll.with_item_at(record.number, some(record.key)))
      }
    }
  }

  if @removed.minus(record) is some(fewer) {
    @removed = fewer
  } else {
    @added = @added.plus(record)
  }
}

// How many more records there are than the column has. It may be negative.
pub fn Delta.growth(self) -> Int {
  claim every column: [Record] {
    every roll: List<Int?> {
      if @is_between(column, roll) { column.size + result == roll.count(slot => slot is not none) }
    }
  } by {
    if @is_between(column, roll) { counts_balance(self, column, roll, 0, 0) }
  }

  @added.size() - @removed.size()
}

pub fn Delta.growth_in(self, range: KeyRange) -> Int {
  claim every column: [Record] {
    every roll: List<Int?> {
      if @is_between(column, roll) {
        scan(column, range.low, range.high).size + result
          == plain_count(roll, range.low, range.high)
      }
    }
  } by {
    if @is_between(column, roll) { counts_balance(self, column, roll, range.low, range.high) }
  }

  @added.count_in(range) - @removed.count_in(range)
}

// Counts today's records in each band. `in_column` says how many of the column's are below each
// edge.
pub fn Delta.tally(self, edges: [Int], in_column: [Size], column_size: Size) -> List<Size> {
  require in_column.size == edges.size
  proved require are_rising(edges)
  claim every column: [Record] {
    every roll: List<Int?> {
      if @is_between(column, roll)
          and are_counts_below(in_column, column, edges)
          and column_size == column.size {
        is_plain_tally(result, roll, edges) and result.sum() == roll.count(slot => slot is not none)
      }
    }
  } by {
    if @is_between(column, roll) and are_counts_below(in_column, column, edges) {
      bands_balance(self, column, roll, edges, in_column)
    }
  }

  var counts = List<Size>(), start = 0
  for at, edge in edges {
    invariant counts.size == at and counts.sum() == start
    invariant start == @start_of_band(edges, in_column, column_size, at)
    invariant every band, size in counts {
      size == @size_of_band(edges, in_column, column_size, band)
    }

    end = in_column[at] + @growth_below(edge)
    counts.push(end - start)
    start = end
  }

  counts.push(column_size + @growth() - start)
  counts
}

fn Delta.growth_below(self, cut: Int) -> Int { @added.count_below(cut) - @removed.count_below(cut) }

// Adds the records in `range` that `sections` have, and that haven't been moved or dropped.
pub fn Delta.collect_remaining(
  self,
  sections: [Section],
  range: KeyRange,
  edit found: List<RecordNumber>,
) {
  claim is_permutation(found, old found + @left_in(all_contents(sections), range))

  @sifter().collect(sections, range, edit found)
}

fn Delta.sifter(self) -> Sifter { Sifter { gone: @removed, column_size: @column_size } }

// Adds the records in `range` that the column doesn't have.
pub fn Delta.collect_added(self, range: KeyRange, edit found: List<RecordNumber>) {
  claim found == old found + @added_in(range)

  found.reserve_exact(@added.count_in(range))
  @added.collect_in(range, edit found)
}

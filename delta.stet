// How today's records differ from the column that was indexed.
//
// An update changes only this, and never a piece. So cracks and updates don't have to know about
// one another, and a query is answered for the moment at which it reads the delta.

import bitset { BitSet }
import ./key_range { KeyRange }
import ./piece { max_records }
import ./record { Record, RecordNumber }
import ./record_set { RecordSet }

// A bit for every record number is quicker to test than a Set, but too much for a short list.
const max_bits_per_result = 256

pub type Change =
  | add(key: Int)
  | move(record: RecordNumber, from: Int, to: Int)
  | drop(record: RecordNumber, key: Int)

pub type RefusalReason =
  | no_such_record  // No record has that number and that present key.
  | out_of_numbers

// `position` is that of the update's first bad change, counting from 0.
pub data Refusal { position: Size, reason: RefusalReason }

Refusal is Shown {
  fn text(self) -> Text {
    match @reason {
      :no_such_record => "change {@position} names no record with that number and key"
      :out_of_numbers => "change {@position} needs a record number, and they've all been used"
    }
  }
}

// Returns the record that has to exist for the change to be made.
internal fn Change.target(self) -> Record? {
  match self {
    :add(_) => none
    :move(number, key, _) | :drop(number, key) => Record { number, key }
  }
}

// A record of the column that has moved is in both sets, with its first key and its present one.
pub type Delta {
  removed: RecordSet = :empty,  // The column has these, and they don't exist now.
  added: RecordSet = :empty,    // These exist now, and the column doesn't have them.
  next_number: Size,
}

pub fn Delta.new(column_size: Size) -> Delta {
  require column_size <= max_records

  Delta { next_number: column_size }
}

// Returns the delta that an update leads to, and the numbers of the records that it adds.
// `in_column` says, for each change, whether the column has its target.
pub fn Delta.after(self, changes: [Change], in_column: [Bool]) -> (Delta, List<RecordNumber>)
    fails Refusal {
  require in_column.size == changes.size

  var draft = copy self
  for position, change in changes {
    if draft.apply(change, in_column[position]) is some(reason) {
      fail Refusal { position, reason }
    }
  }

  (draft, List.filled_by(draft.next_number - @next_number, at => u32(@next_number + at)))
}

// Returns why the change can't be made, if it can't.
fn Delta.apply(edit self, change: Change, is_in_column: Bool) -> RefusalReason? {
  if change.target() is some(target) and not @remove(target, is_in_column) {
    return :no_such_record
  }

  match change {
    :add(key) => {
      if @next_number == max_records { return :out_of_numbers }
      @insert(Record { number: u32(@next_number), key })
      @next_number += 1
    }
    :move(number, _, key) => @insert(Record { number, key })
    :drop(_, _) => {}
  }

  none
}

// Returns false if the record doesn't exist now.
fn Delta.remove(edit self, record: Record, is_in_column: Bool) -> Bool {
  if is_in_column {
    if @removed.has(record) { return false }
    @removed = @removed.plus(record)
  } else {
    @added = @added.minus(record) else return false
  }

  true
}

// A record that's back at its first key leaves nothing behind.
fn Delta.insert(edit self, record: Record) {
  if @removed.minus(record) is some(fewer) {
    @removed = fewer
  } else {
    @added = @added.plus(record)
  }
}

// How many more records there are than the column has. It may be negative.
pub fn Delta.growth(self) -> Int { @added.size() - @removed.size() }

pub fn Delta.growth_in(self, range: KeyRange) -> Int {
  @added.count_in(range) - @removed.count_in(range)
}

// Turns the column's records in `range` into today's.
pub fn Delta.bring_up_to_date(self, range: KeyRange, edit found: List<RecordNumber>) {
  var gone = List<RecordNumber>()
  @removed.collect_in(range, edit gone)
  if not gone.is_empty() { leave_out(gone, @next_number, edit found) }
  found.reserve_exact(@added.count_in(range))
  @added.collect_in(range, edit found)
}

// All of the numbers are below `end`.
fn leave_out(gone: [RecordNumber], end: Size, edit found: List<RecordNumber>) {
  if found.size >= end / max_bits_per_result {
    var unwanted = BitSet.new()
    for number in gone { unwanted.add(number) }
    found.retain(number => not unwanted.has(number))
  } else {
    unwanted = Set.of(gone)
    found.retain(number => not unwanted.has(number))
  }
}

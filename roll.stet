// What the claims about updates are written in. A *roll* is a plain list in which record `i` has
// the key `roll[i]`, or none if it has been dropped.

import ./delta { Change, Refusal, RefusalReason }
import ./record { Record, RecordNumber, is_in_band }

pub spec fn roll_of(column: [Int]) -> [Int?] { column.map(key => some(key)) }

pub spec fn is_on(roll: [Int?], record: Record) -> Bool {
  record.number < roll.size and roll[record.number] == record.key
}

// The positions of the keys from `low` to `high`. They all fit, in the roll of any index.
pub spec fn plain_scan(roll: [Int?], low: Int, high: Int) -> [RecordNumber] {
  claim low <= high or result.size == 0

  last = roll.last() else return []
  earlier = plain_scan(roll[..roll.size - 1], low, high)
  if last is some(key) and low <= key <= high {
    earlier + [u32.wrap(roll.size - 1)]
  } else {
    earlier
  }
}

pub spec fn plain_count(roll: [Int?], low: Int, high: Int) -> Int {
  roll.count(slot => slot is some(key) and low <= key <= high)
}

pub spec fn is_plain_tally(counts: [Size], roll: [Int?], edges: [Int]) -> Bool {
  counts.size == edges.size + 1 and every band, size in counts {
    size == roll.count(slot => slot is some(key) and is_in_band(key, edges, band))
  }
}

pub spec fn reason_to_refuse(roll: [Int?], change: Change) -> RefusalReason? {
  match change {
    :add(_) => if roll.size >= 1 << 32 { :out_of_numbers } else { none }
    :move(number, key, _) | :drop(number, key) => {
      if number < roll.size and roll[number] == key { none } else { :no_such_record }
    }
  }
}

pub spec fn after_change(roll: [Int?], change: Change) -> [Int?] {
  if reason_to_refuse(roll, change) is not none { return roll }
  match change {
    :add(key) => roll + [some(key)]
    :move(number, _, key) => roll.with_item_at(number, some(key))
    :drop(number, _) => roll.with_item_at(number, none)
  }
}

pub spec fn after_changes(roll: [Int?], changes: [Change]) -> [Int?] {
  last = changes.last() else return roll
  after_change(after_changes(roll, changes[..changes.size - 1]), last)
}

// Whether each change is allowed, once those before it have been made.
pub spec fn allows(roll: [Int?], changes: [Change]) -> Bool {
  last = changes.last() else return true
  earlier = changes[..changes.size - 1]
  allows(roll, earlier) and reason_to_refuse(after_changes(roll, earlier), last) is none
}

// Whether `refusal` gives the first change that isn't allowed, and why.
pub spec fn refuses(roll: [Int?], changes: [Change], refusal: Refusal) -> Bool {
  spec at = refusal.position
  at < changes.size
    and allows(roll, changes[..at])
    and reason_to_refuse(after_changes(roll, changes[..at]), changes[at]) == refusal.reason
}

// Whether `numbers` are those that follow the last one in `before`, up to the last in `after`.
pub spec fn are_new_numbers(numbers: [RecordNumber], before: [Int?], after: [Int?]) -> Bool {
  numbers.size == after.size - before.size
    and every at, number in numbers { number == before.size + at }
}

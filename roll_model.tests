// Compares the index with a model that keeps today's keys in a plain list.

import concurrency_check
import cores
import random
import ./cracking {
  Change, Column, Options, Outcome, RecordNumber, Refusal, Stats, count, new_in_batches,
  no_such_record_at, outcome_of, sorted_records, tally, update,
}
import ./plain

// Record `i` has the key `keys[i]`, unless it has been dropped.
pub data Roll { keys: List<Int?> }

pub fn Roll.of(column: [Int]) -> Roll { Roll { keys: column.map(key => some(key)) } }

fn Roll.update(edit self, changes: [Change]) -> List<RecordNumber> fails Refusal {
  var keys = copy @keys, numbers = List<RecordNumber>()
  for position, change in changes {
    if change is :move(number, key, _) | :drop(number, key) {
      if number >= keys.size or keys[number] != key { fail no_such_record_at(position) }
    }

    match change {
      :add(key) => {
        numbers.push(u32(keys.size))
        keys.push(key)
      }
      :move(number, _, key) => keys[number] = key
      :drop(number, _) => keys[number] = none
    }
  }

  @keys = keys
  numbers
}

// Most of them are allowed, and many name a record that an earlier one did.
fn Roll.made_up_changes(self, column: [Int], edit rng: random.Rng) -> List<Change> {
  var draft = copy self, changes = List<Change>()
  for _ in 0..rng.below(1 << rng.below(7)) {
    number = rng.below(draft.keys.size + 1)
    (key, other) = (plain.key_near(column, edit rng), plain.key_near(column, edit rng))
    present = if number < draft.keys.size and rng.chance(0.9) {
      draft.keys[number] else other
    } else {
      other
    }

    change: Change = match rng.below(4) {
      0 => :add(key)
      1 => :drop(u32(number), present)
      2 => :move(u32(number), present, column.get(number) else present)
      else => :move(u32(number), present, key)
    }

    if draft.outcome_of([change]) is :accepted(_) or rng.chance(0.1) { changes.push(change) }
  }

  changes
}

fn Roll.outcome_of(edit self, changes: [Change]) -> Outcome {
  :accepted(@update(changes) catch refusal { return :refused(refusal) })
}

fn Roll.tally(self, edges: [Int]) -> List<Int> { plain.tally(@keys.filter_map(key => key), edges) }

fn Roll.expect_answers(self, low: Int, high: Int) {
  expected = plain.scan_existing(@keys, low, high)
  expect count(Column, low, high) == expected.size and sorted_records(low, high) == expected
}

test "updates and queries agree with a plain list, and updates leave the pieces alone" (seed: u16) {
  var rng = random.new(seed)
  column = plain.uneven_column(1 + rng.below(1 << rng.below(10)), edit rng)
  var roll = Roll.of(column)
  options = Options { min_piece_size: if rng.chance(0.1) { 9999 } else { rng.below(100) } }
  with Column = new_in_batches(column, 1 << rng.below(10), options) {
    for _ in 0..20 {
      (changes, before) = (roll.made_up_changes(column, edit rng), Column.stats())
      expect outcome_of(changes) == roll.outcome_of(changes)
      record_count = roll.keys.count(key => key is not none)
      expect Column.stats() == Stats { ..before, record_count }

      (one, other) = (plain.key_near(column, edit rng), plain.key_near(column, edit rng))
      roll.expect_answers(min(one, other), max(one, other))
      edges = plain.edges_near(column, 4, edit rng)
      expect tally(Column, edges) == roll.tally(edges)
    }

    roll.expect_answers(Int.min_value(), Int.max_value())
  }
}

// With so few numbers and keys, the calls below often name the same record.

pub type FewKey = Int where 0 <= it <= 2
pub type FewChange = add(FewKey) | move(FewKey, FewKey, FewKey) | drop(FewKey, FewKey)

pub type Call =
  | update(FewChange, FewChange?)
  | count(FewKey, FewKey)
  | list(FewKey, FewKey)
  | tally
  | stats

pub type Answer = updated(Outcome) | counted(Size) | listed(List<RecordNumber>) | tallied(List<Int>)

fn FewChange.change(self) -> Change {
  match self {
    :add(key) => :add(key)
    :move(number, from, to) => :move(u32(number), from, to)
    :drop(number, key) => :drop(u32(number), key)
  }
}

pub fn changes_of(first: FewChange, second: FewChange?) -> List<Change> {
  if second is some(next) { [first.change(), next.change()] } else { [first.change()] }
}

pub fn answer_to(call: Call) -> Answer {
  match call {
    :update(first, second) => :updated(outcome_of(changes_of(first, second)))
    :count(low, high) => :counted(count(Column, low, high))
    :list(low, high) => :listed(sorted_records(low, high))
    :tally => :tallied(tally(Column, [1, 2]).map(size => Int(size)))
    :stats => :counted(Column.stats().record_count)
  } catch _ {
    panic("nothing cancels these calls")
  }
}

pub fn Roll.answer_to(edit self, call: Call) -> Answer {
  match call {
    :update(first, second) => :updated(@outcome_of(changes_of(first, second)))
    :count(low, high) => :counted(plain.scan_existing(@keys, low, high).size)
    :list(low, high) => :listed(plain.scan_existing(@keys, low, high))
    :tally => :tallied(@tally([1, 2]))
    :stats => :counted(@keys.count(key => key is not none))
  }
}

test "calls on several cores have the answers that they would in some order" (
  callers: [[Call; 3]; 3],
) {
  column: List<Int> = [0, 1, 2, 1, 0, 2]
  with Column = new_in_batches(column, 2, Options { min_piece_size: 0 }) {
    made = simulate(only: [], () => cores.map(callers, calls => calls.map(call => {
      concurrency_check.call(call, concurrency_check.Timing {}, each => answer_to(each))
    })))

    last =
      concurrency_check.call(Call.list(0, 2), concurrency_check.Timing {}, each => answer_to(each))
    violation = concurrency_check.find_violation(
      Roll.of(column),
      concurrency_check.merge(made + [[last]]),
      (edit roll, call) => call.result == roll.answer_to(call.request),
    )

    expect violation is none
  }
}

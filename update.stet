// An update's steps. It looks for its targets in the column, waits for its turn, and then makes and
// commits a new delta.

part of cracking

// Returns whether the column has each change's target.
fn find_targets(index: port Index, changes: [Change]) -> List<Bool> {
  claim every keys: List<Int> {
    if answers_are_true_to(records_of(keys)) { tells_targets(result, changes, records_of(keys)) }
  }

  var found = List<Bool>()
  for change in changes {
    found.push(change.target() is some(target) and column_has(index, target))
  }

  found
}

fn column_has(index: port Index, record: Record) -> Bool {
  claim every keys: List<Int> {
    if answers_are_true_to(records_of(keys)) { result == records_of(keys).has(record) }
  }

  ask_for_section_with(index, record.key) is some(section) and section.has(record)
}

// The caller doesn't wait again until it has ended its turn, or a busy thread could keep it.
fn wait_for_turn(index: port Index, change_count: Size) fails CancelReason uses tasks {
  var bid = Bid { change_count }
  loop {
    if tasks.cancel_reason() is some(reason) {
      if bid.arrival is some(arrival) { index.pass_over(arrival) }
      fail reason
    }

    match index.try_turn(edit bid) {
      :granted => return
      :wait_for(ended) => _ = ended.wait()
      :give_way_to(first) => {
        has_come = first.served.wait_until(turns.patience, () => not index.is_next(first.arrival))
        if not has_come and not tasks.is_canceled() { index.pass_over(first.arrival) }
      }
    }
  }
}

// A refusal is returned as a value, so that the caller ends its turn in one place.
internal type Outcome = accepted(List<RecordNumber>) | refused(Refusal)

// The new delta is made outside the port's lock. So queries go on meanwhile, and a stop before the
// commit leaves nothing to undo.
fn update_in_turn(index: port Index, changes: [Change], in_column: [Bool]) -> Outcome uses tasks {
  claim ask_to_commit.calls.size == Int(result is :accepted(_))
  claim every keys: List<Int> {
    every roll: List<Int?> {
      if answers_are_true_at(records_of(keys), roll)
          and tells_targets(in_column, changes, records_of(keys)) {
        match result {
          :accepted(numbers) => allows(roll, changes)
            and are_new_numbers(numbers, roll, after_changes(roll, changes))
            and has_committed(records_of(keys), roll, after_changes(roll, changes))
          :refused(refusal) => refuses(roll, changes, refusal)
        }
      }
    }
  }

  before = ask_for_delta(index)
  (after, numbers) = before.after(changes, in_column) catch refusal { return :refused(refusal) }
  ask_to_commit(index, before, after)
  :accepted(numbers)
}

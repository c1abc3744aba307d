// Which calls count as side effects.

import backoff
import error
import sim
import tasks
import ./cracking {
  Change, Column, Options, Outcome, count, new, new_in_batches, outcome_of, records, update,
}
import ./roll_model { Call, Roll, answer_to, changes_of }

// Retries an attempt that makes the update, ignores any refusal, and then fails as unavailable the
// first two times. Returns how many attempts there were, and whether the last one succeeded.
fn retry_update(changes: [Change]) -> (Int, Bool) {
  var attempts = 0
  backoff.retry(() => {
    attempts += 1
    _ = count(Column, 60, 90) catch _ { panic("nothing cancels the count") }
    _ = outcome_of(changes) catch _ { panic("nothing cancels the update") }
    if attempts <= 2 { fail error.unavailable("busy") }
  }) catch _ {
    return (attempts, false)
  }

  (attempts, true)
}

// Stops `work` as it ends, and returns whether the report says that it had a side effect.
fn has_side_effect(work: concurrent fn()) -> Bool {
  sim.allow_panics(1)
  tasks.isolated(() => {
    work()
    panic("stopped on purpose")
  }) catch tasks.StopReport(report) {
    report.had_side_effect
  }
}

test "the standard retry doesn't repeat an update that took effect"
    with Column = new([71, 95, 58, 88]) {
  expect retry_update([:add(90)]) == (1, false) and records(Column, 90, 90) == [4]
}

test "the standard retry doesn't repeat an update whose changes cancel out"
    with Column = new([71, 95, 58, 88]) {
  var answers = List<Outcome>()
  expect backoff.retry(() => {
    answers.push(outcome_of([:add(90), :drop(4, 90)]) catch _ { panic("nothing cancels it") })
    fail error.unavailable("busy")
  }) fails _

  expect answers == [:accepted([4])]
  expect Column.stats().record_count == 4 and update(Column, [:add(90)]) == [5]
}

test "the standard retry repeats an update that's empty or refused"
    with Column = new([71, 95, 58, 88]) {
  changes = each<List<Change>>([], [:add(90), :drop(0, 5)])
  expect retry_update(changes) == (3, true) and records(Column, 90, 90) == []
}

test "a call has a side effect just if it's an update that takes effect" (
  earlier: [Call; 2],
  call: Call,
  is_late: Bool,
) {
  column: List<Int> = [0, 1, 2, 1, 0, 2]
  var roll = Roll.of(column)
  with Column = new_in_batches(column, 2, Options { min_piece_size: 0 }) {
    for each in earlier { expect answer_to(each) == roll.answer_to(each) }
    takes_effect = not is_late and roll.answer_to(call) is :updated(:accepted(_))
    expect takes_effect == has_side_effect(() => tasks.limit_waits(1s, () => {
      if is_late { _ = tasks.sleep(2s) }
      if call is :update(first, second) {
        _ = update(Column, changes_of(first, second)) catch _ { return }
      } else {
        _ = answer_to(call)
      }
    }))
  }
}

test "an update that's stopped just after its commit has had a side effect"
    with Column = new([71, 95, 58, 88]) {
  expect has_side_effect(() => {
    before = Column.current_delta()
    Column.commit(before, (before.after([:add(90)], [false]) catch _ { return }).0)
  })
}

// Making an index, and the checks that it makes as it runs.

import runtime
import sim

locked port Other = Index

// Returns none if `misuse` doesn't panic.
fn panic_message_of(misuse: fn()) -> Text? {
  sim.allow_panics(1)
  tasks.isolated(() => misuse()) catch tasks.StopReport(_) {
    return some(runtime.last_stop()?.message else panic("the call was stopped"))
  }

  none
}

// Has `ahead` join the line for a piece of ten records, and then a query that splits it.
fn split_after(
  ahead: [Mode],
  mode: Mode,
  min_piece_size: Size,
  crack_of: fn(Frozen<Piece>) -> Crack,
) {
  var index = new(ascending(10), Options { min_piece_size })
  var request = request_at(5, mode)
  for other in ahead {
    var earlier = request_at(5, other)
    _ = index.try_latch(edit earlier)
  }

  _ = index.try_latch(edit request)
  :piece(whole) = index.directory.section_across(5) else panic("there should be one piece")
  index.split(request.ticket, crack_of(whole).finish([]))
}

// Making an index.

test "an empty column has no records" with Column = new([]) {
  expect_plain_answers([], Int.min_value(), Int.max_value())
  expect Column.stats().piece_count == 0
}

test "a column is accepted at the limit, and refused beyond it" {
  expect new_up_to(3, [7, 8, 9], Options {}).stats().record_count == 3
  expect new_up_to(3, [7, 8, 9, 10], Options {}) fails TooManyRecords {}
  expect "{TooManyRecords {}}" == "an index holds at most 4,294,967,296 records"
}

test "two indexes in one program keep their own records and numbers"
    with Column = new([71, 95, 58, 88]), Other = new([300, 100, 200]) {
  expect update(Column, [:add(90), :drop(1, 95)]) == [4] and update(Other, [:add(90)]) == [3]
  expect records(Column, 85, 100).sorted() == [3, 4] and records(Other, 85, 100).sorted() == [1, 3]
}

// Renaming one of these parameters would break the callers that do.
test "a caller may label each argument" with Column = new(column: [71, 95], options: Options {}) {
  expect count(column: Column, low: 0, high: 80) == 1
  expect records(column: Column, low: 0, high: 80) == [0]
  expect tally(column: Column, edges: [80]) == [1, 1]
  expect update(column: Column, changes: [:add(5)]) == [2]
}

// These misuse an index as only a bug in a query or an update could. They call it without a port,
// so that its panic ends just the call.

test "only the holder of the write latch may split a piece" {
  split_after([], :write, 10, whole => Crack.new(whole, 5, 10))
  (ahead, mode) = each<(List<Mode>, Mode)>(([], :read), ([:read], :write), ([:write], :write))
  expect panic_message_of(() => split_after(ahead, mode, 10, whole => Crack.new(whole, 5, 10)))
    == "only a piece's writer splits it"
}

test "a small piece isn't split, even for a query that asked to write it" {
  expect panic_message_of(() => split_after([], :write, 11, whole => Crack.new(whole, 5, 11)))
    == "only a piece's writer splits it"
}

test "a small piece isn't split, even under a write latch that was never granted" {
  expect panic_message_of(() => {
    var index = new([1, 5, 9], Options { min_piece_size: 4 })
    :piece(whole) = index.directory.section_across(5) else panic("there should be one piece")
    ticket = Ticket.new()
    _ = index.latches.get_or_insert_by(whole.span, Latch.new).try_acquire(ticket, :write)
    index.split(ticket, Crack.new(whole, 5, 4).finish([]))
  }) == "a small piece is never split"
}

test "a split is refused if it was made for another minimum size" {
  expect panic_message_of(() => split_after([], :write, 4, whole => Crack.new(whole, 5, 10)))
    == "a crack keeps to the minimum size"
}

test "a split is refused if it's of another piece that has the same span and size" {
  other = Frozen.of(Piece.of_column(List.filled_by(10, at => 9 - at)))
  expect panic_message_of(() => split_after([], :write, 4, _ => Crack.new(other, 5, 4)))
    == "the parts come from the piece that they replace"
}

test "a range isn't taken as whole sections while a piece lies across either end" {
  index = new([1, 5, 9])
  range = each(KeyRange { low: 1, high: 8 }, KeyRange { low: 2, high: 9 })
  expect panic_message_of(() => { _ = index.count_ending_in(range) }) is not none
  expect panic_message_of(() => { _ = index.first_stretch_of(range) }) is not none
}

test "an update can't be committed over one that it hasn't seen" {
  expect panic_message_of(() => {
    var index = new([1, 5, 9])
    before = index.current_delta()
    for key in [1, 2] { index.commit(before, before.after([:add(key)], [false]).0) }
  }) == "an update starts from the one before it"
}

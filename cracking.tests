// The helpers that the tests of whole calls share. The tests themselves are filed by rule:
// - index.tests, query.tests, list.tests, tally.tests and update.tests have what each call does.
// - admission.tests, teamwork.tests, rests.tests and turns.tests have how calls wait.
// - side_effects.tests has what a retry or a stop is told.
// - roll_model.tests and rest_model.tests compare generated calls with slow models.

import sim
import ./plain

// Indexes and their answers.

pub locked port Column = Index

// With so few keys, records tie and bounds meet often.
type Key = Int where -9 <= it <= 9
type SmallSize = Int where 0 <= it <= 8

// Record `i` has the key `i`.
pub fn ascending(size: Size) -> List<Int> { List.filled_by(size, at => at) }

// With small batches, a few records are cracked the way that millions are.
pub fn new_in_batches(column: [Int], batch_size: piece.BatchSize, options: Options) -> Index {
  Index { options, directory: Directory.new(column, batch_size), delta: Delta.new(column.size) }
}

// Record `i` has the key `99 - i`. Unless it's given a batch size, a test runs both with a first
// crack that has ten batches, and with one that's made all at once.
pub fn countdown(
  crowd_size: CrowdSize = Options {}.crowd_size,
  batch_size: piece.BatchSize? = none,
) -> Index {
  sim.set_max_delay(0ms)
  options = Options { min_piece_size: 4, crowd_size }
  new_in_batches(ascending(100).reversed(), batch_size else each(10, 100), options)
}

fn expect_plain_answers(column: [Int], low: Int, high: Int) {
  expected = plain.scan(column, low, high)
  expect records(Column, low, high).sorted() == expected
  expect count(Column, low, high) == expected.size
}

pub fn sorted_records(low: Int, high: Int) -> List<RecordNumber> fails CancelReason {
  records(Column, low, high).sorted()
}

pub fn no_such_record_at(position: Size) -> Refusal {
  Refusal { position, reason: :no_such_record }
}

pub fn outcome_of(changes: [Change]) -> Outcome fails CancelReason {
  :accepted(update(Column, changes) catch Refusal(refusal) { return :refused(refusal) })
}

// Timing a query.

// Checks a query whose one cut is at `cut`, and returns how long it waited.
pub fn time_count_below(cut: Int) -> Duration {
  start = Clock.monotonic()
  expect count(Column, 0, cut - 1) == cut
  Clock.monotonic() - start
}

// Returns how many counts scan the only piece before one cracks it.
pub fn scans_before_crack() -> Int {
  for scans in 0..100 {
    expect time_count_below(20) == 0s
    if Column.stats().piece_count > 1 { return scans }
  }

  panic("no piece rests forever")
}

// Playing a query one step at a time.

pub fn request_at(cut: Int, mode: Mode = :write) -> Request {
  Request { cut, ticket: Ticket.new(), mode }
}

pub data Hold { request: Request, piece: Frozen<Piece> }

pub fn hold_latch(cut: Int, mode: Mode) -> Hold {
  var request = request_at(cut, mode)
  :granted(piece) = Column.try_latch(edit request) else panic("the latch should be free")
  Hold { request, piece }
}

pub fn Hold.finish(self) {
  match @request.mode {
    :read => Column.release(@request)
    :write => split_latched(Column, @piece, @request)
  }
}

pub fn Hold.finish_after(self, delay: Duration) {
  _ = tasks.sleep(delay)
  @finish()
}

pub fn Hold.begin_crack(self, cut: Int) -> Frozen<Crack> {
  crack = Frozen.of(Crack.new(@piece, cut, Column.min_piece_size()))
  Column.begin_crack(crack)
  crack
}

// Plays a query that asks to crack the piece, and is slow to ask again.
pub fn join_line(cut: Int = 70) -> Request {
  var request = request_at(cut)
  admission = Column.try_latch(edit request)
  expect admission is :wait_for(_) | :help_with(_)
  request
}

// Playing a query that's stopped.

pub fn stop_with_latch(mode: Mode, delay: Duration) {
  tasks.isolated(() => {
    _ = hold_latch(50, mode)
    if tasks.sleep(delay) is :woke { panic("stopped on purpose") }
  }) catch tasks.StopReport(_) {}
}

// How far a query has got with its piece when it's stopped. One that scans gets no further than
// being given it.
pub type Stage = given | begun | dealt

// An index sees only that a query's unit of work has ended, so the next two end without a panic.
pub fn stop_holder(cut: Int, stage: Stage) fails tasks.StopReport {
  tasks.isolated(() => {
    hold = hold_latch(cut, :write)
    if hold.request.mode is :read or stage is :given { return }
    _ = hold.begin_crack(cut)
    if stage is :begun { return }
    while Column.writers_share(hold.piece.span) is some(share) { Column.hand_in(share.deal()) }
  })
}

pub fn stop_after_asking(cut: Int) fails tasks.StopReport {
  tasks.isolated(() => {
    var request = request_at(cut)
    _ = Column.try_latch(edit request)
  })
}

// Playing an update.

pub fn take_turn() fails CancelReason { wait_for_turn(Column, 1) }

// Plays an update that has the turn for `delay`, and then adds the key 7 unless it's to be stopped.
pub fn slow_update(delay: Duration, is_stopped: Bool) fails CancelReason {
  if is_stopped { sim.allow_panics(1) }
  tasks.isolated(() => {
    wait_for_turn(Column, 1)
    _ = tasks.sleep(delay)
    if is_stopped { panic("stopped on purpose") }
    _ = update_in_turn(Column, [:add(7)], [false])
    Column.end_turn()
  }) catch tasks.StopReport(_) {}
}

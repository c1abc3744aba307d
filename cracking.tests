import backoff
import concurrency_check
import cores
import error
import random
import runtime
import sim
import ./plain

locked port Column = Index

// With so few keys, records tie and bounds meet often.
type Key = Int where -9 <= it <= 9
type SmallSize = Int where 0 <= it <= 8

// Record `i` has the key `i`.
fn ascending(size: Size) -> List<Int> { List.filled_by(size, at => at) }

fn expect_plain_answers(column: [Int], low: Int, high: Int) {
  expected = plain.scan(column, low, high)
  expect records(Column, low, high).sorted() == expected
  expect count(Column, low, high) == expected.size
}

test "both bounds are included, and a backward range is empty" with Column = new([71, 95, 58, 88]) {
  expect count(Column, 58, 88) == 3
  expect records(Column, 88, 95).sorted() == [1, 3]
  expect count(Column, 95, 58) == 0 and records(Column, 95, 58) == []
}

test "an empty column has no records" with Column = new([]) {
  expect_plain_answers([], Int.min_value(), Int.max_value())
  expect Column.stats().piece_count == 0
}

test "a column is accepted at the limit, and refused beyond it" {
  expect new_up_to(3, [7, 8, 9], Options {}).stats().record_count == 3
  expect new_up_to(3, [7, 8, 9, 10], Options {}) fails TooManyRecords {}
  expect "{TooManyRecords {}}" == "an index holds at most 4,294,967,296 records"
}

locked port Other = Index

test "two indexes in one program keep their own records and numbers"
    with Column = new([71, 95, 58, 88]), Other = new([300, 100, 200]) {
  expect update(Column, [:add(90), :drop(1, 95)]) == [4] and update(Other, [:add(90)]) == [3]
  expect records(Column, 85, 100).sorted() == [3, 4] and records(Other, 85, 100).sorted() == [1, 3]
}

// Renaming one of these parameters would break the callers that do.
test "a caller may label each argument" with Column = new(column: [71, 95], options: Options {}) {
  expect count(column: Column, low: 0, high: 80) == 1
  expect records(column: Column, low: 0, high: 80) == [0]
  expect tally(column: Column, edges: [80]) == [1, 1]
  expect update(column: Column, changes: [:add(5)]) == [2]
}

test "queries agree with a plain scan" (
  keys: List<Key>,
  queries: List<(Key, Key)>,
  min_piece_size: SmallSize,
) {
  column = keys.map(key => Int(key))
  with Column = new(column, Options { min_piece_size }) {
    for (low, high) in queries { expect_plain_answers(column, low, high) }
    expect_plain_answers(column, Int.min_value(), Int.max_value())
  }
}

// With small batches, a few records are cracked the way that millions are.
fn new_in_batches(column: [Int], batch_size: piece.BatchSize, options: Options) -> Index {
  Index { options, directory: Directory.new(column, batch_size), delta: Delta.new(column.size) }
}

test "queries agree with a plain scan, however the keys are spread and batched" (seed: u16) {
  var rng = random.new(seed)
  column = plain.uneven_column(1 + rng.below(1500), edit rng)
  options = Options { min_piece_size: rng.below(100) }
  with Column = new_in_batches(column, 1 << rng.below(12), options) {
    for _ in 0..8 {
      (one, other) = (plain.key_near(column, edit rng), plain.key_near(column, edit rng))
      expect_plain_answers(column, min(one, other), max(one, other))
      expect_plain_answers(column, one, one)
    }

    expect_plain_answers(column, Int.min_value(), Int.max_value())
  }
}

test "keys and bounds may be the least and greatest Ints" {
  column: List<Int> = [
    Int.max_value(),
    0,
    Int.min_value(),
    Int.max_value() - 1,
    Int.min_value() + 1,
  ]
  with Column = new(column, Options { min_piece_size: each(0, 3, 9, 9999) }) {
    expect_plain_answers(column, column[each(0..5)], column[each(0..5)])
  }
}

test "a list takes in any number of pieces, a stretch at a time" {
  column = List.filled_by(200, at => at * 7 % 200)
  with Column = new(column, Options { min_piece_size: 0 }) {
    _ = tally(Column, column.sorted())
    size = each(63, 64, 65, 128, 129, 195)
    expect Column.first_stretch_of(KeyRange { low: 5, high: 4 + size }).sections.size
      == min(size, 64)
    expect_plain_answers(column, 5, 4 + size)
  }
}

test "a list of many pieces leaves out the records that have gone, and has one that moved" {
  with Column = new(ascending(200), Options { min_piece_size: 0 }) {
    _ = tally(Column, ascending(200)[1..])
    drops = List.filled_by(100, at => Change.drop(u32(2 * at), 2 * at))
    _ = update(Column, drops + [:move(1, 1, 150)])
    expect records(Column, 5, 194).sorted() == [1] + List.filled_by(95, at => u32(5 + 2 * at))
    expect count(Column, 5, 194) == 96
    expect Column.stats().record_count == 100 and Column.stats().piece_count == 200
  }
}

test "a piece is split at the minimum size, and not below it" {
  size = each(7, 8)
  with Column = new(ascending(size), Options { min_piece_size: 8 }) {
    for key in 0..size { expect count(Column, key, key) == 1 }
    expect Column.stats().piece_count == if size == 8 { 2 } else { 1 }
  }
}

test "a query cracks at both bounds, and repeating it cracks nothing" {
  with Column = new(plain.random_column(1, 5000, 999)) {
    _ = count(Column, -300, 300)
    expect Column.across(-300) is :nothing and Column.across(301) is not :splittable
    stats = Column.stats()
    _ = count(Column, -300, 300)
    expect Column.stats() == stats
  }
}

test "a backward range, or a bound outside all the keys, cracks nothing"
    with Column = new(ascending(1000)) {
  expect count(Column, -5, 2000) == 1000 and count(Column, 900, 100) == 0
  expect tally(Column, [0, 1000]) == [0, 1000, 0]
  expect Column.stats() == Stats { record_count: 1000, piece_count: 1, skipped_cracks: 0 }
}

test "a piece of few records is cut only at a query's bounds" {
  with Column = new(plain.random_column(1, 200, 999), Options { min_piece_size: 8 }) {
    for _ in 0..2 {
      _ = count(Column, -300, 300)
      expect Column.stats().piece_count == 3
    }
  }
}

test "a large piece is cut in many places as a sliver is cracked off, within the minimum size" {
  column = plain.random_column(3, 20_000, 9999)
  (min_piece_size, piece_count) = each((512, 158), (20_000, 6), (20_001, 1))
  with Column = new(column, Options { min_piece_size }) {
    expect_plain_answers(column, Int.min_value(), -9990)
    expect Column.stats().piece_count == piece_count
  }
}

test "queries on several cores agree with a plain scan" (
  queries: [(Key, Key); 4],
  min_piece_size: SmallSize,
) {
  column = plain.random_column(2, 20, 9)
  with Column =
      new_in_batches(column, each(3, 20), Options { min_piece_size, crowd_size: each(1, 2) }) {
    simulate(only: [], () => cores.each(queries.size, core => {
      (one, other) = queries[core]
      expect_plain_answers(column, min(one, other), max(one, other))
    }))

    expect_plain_answers(column, Int.min_value(), Int.max_value())
  }
}

// The tests below play a slow query, which keeps a latch while real ones arrive.

// Record `i` has the key `99 - i`. Unless it's given a batch size, a test runs both with a first
// crack that has ten batches, and with one that's made all at once.
fn countdown(
  crowd_size: CrowdSize = Options {}.crowd_size,
  batch_size: piece.BatchSize? = none,
) -> Index {
  sim.set_max_delay(0ms)
  options = Options { min_piece_size: 4, crowd_size }
  new_in_batches(ascending(100).reversed(), batch_size else each(10, 100), options)
}

fn request_at(cut: Int, mode: Mode = :write) -> Request {
  Request { cut, ticket: Ticket.new(), mode }
}

data Hold { request: Request, piece: Frozen<Piece> }

fn hold_latch(cut: Int, mode: Mode) -> Hold {
  var request = request_at(cut, mode)
  :granted(piece) = Column.try_latch(edit request) else panic("the latch should be free")
  Hold { request, piece }
}

fn Hold.finish(self) {
  match @request.mode {
    :read => Column.release(@request)
    :write => split_latched(Column, @piece, @request)
  }
}

fn Hold.finish_after(self, delay: Duration) {
  _ = tasks.sleep(delay)
  @finish()
}

// Checks a query whose one cut is at `cut`, and returns how long it waited.
fn time_count_below(cut: Int) -> Duration {
  start = Clock.monotonic()
  expect count(Column, 0, cut - 1) == cut
  Clock.monotonic() - start
}

test "a waiter whose piece is split cracks the half that has its bound" with Column = countdown() {
  writer = hold_latch(50, :write)
  cut = each(20, 50, 80)
  (waited, _) = tasks.all(() => time_count_below(cut), () => writer.finish_after(1s))
  expect waited == 1s
  expect Column.across(cut) is :nothing
  expect Column.stats().piece_count == if cut == 50 { 2 } else { 3 }
}

test "a waiter doesn't split a half that's below the minimum size" with Column = countdown() {
  writer = hold_latch(3, :write)
  _ = tasks.all(() => time_count_below(2), () => writer.finish_after(1s))
  expect Column.stats().piece_count == 2
}

test "a writer waits for a reader" with Column = countdown() {
  reader = hold_latch(50, :read)
  (waited, _) = tasks.all(() => time_count_below(20), () => reader.finish_after(1s))
  expect waited == 1s
}

test "a latch holds up only the queries that have a bound in its piece" with Column = countdown() {
  _ = count(Column, 40, 59)
  _ = hold_latch(50, :write)
  expect time_count_below(20) == 0s and time_count_below(80) == 0s
  expect records(Column, 30, 69).sorted() == List.filled_by(40, at => u32(30 + at))
}

test "a waiter that runs out of time fails, and leaves the line" with Column = countdown() {
  reader = hold_latch(50, :read)
  expect tasks.limit_waits(1s, () => count(Column, 0, 19)) fails :timed_out
  reader.finish()
  expect time_count_below(20) == 0s
}

test "queries that find a piece crowded scan it, and leave it for later" {
  crowd_size = each(1..=3)
  with Column = countdown(crowd_size) {
    writer = hold_latch(90, :write)
    column = ascending(100).reversed()
    _ = tasks.all(
      () => tasks.each_index(6, query => {
        high = 10 + 10 * query
        if query % 2 == 0 {
          expect count(Column, 0, high) == high + 1
        } else {
          expect records(Column, 0, high).sorted() == plain.scan(column, 0, high)
        }
      }),
      () => writer.finish_after(1s),
    )

    expect Column.stats()
      == Stats { record_count: 100, piece_count: 1 + crowd_size, skipped_cracks: 7 - crowd_size }

    // The crowd has gone, so the same queries now make their cuts.
    for query in 0..6 { _ = count(Column, 0, 10 + 10 * query) }
    expect Column.stats().piece_count == 8
  }
}

test "readers alone don't make a piece crowded" with Column = countdown() {
  readers = List.filled_by(5, _ => hold_latch(50, :read))
  _ = tasks.all(
    () => time_count_below(20),
    () => {
      for reader in readers { reader.finish_after(1s) }
    },
  )
  expect Column.across(20) is :nothing
}

test "a query that's stopped while it has a latch loses nothing, and frees its waiters"
    with Column = countdown() {
  sim.allow_panics(1)
  mode = each(Mode.all)
  _ = tasks.all(
    () => {
      _ = tasks.sleep(1s)
      tasks.each_index(4, query => { expect time_count_below(20 + 20 * query) == 1s })
    },
    () => stop_with_latch(mode, 2s),
  )

  expect records(Column, 0, 99).sorted() == List.filled_by(100, at => u32(at))
}

test "a stop frees the next in line, even if it wakes a query that's further back"
    with Column = countdown() {
  sim.allow_panics(1)
  _ = tasks.all(
    () => {
      _ = tasks.sleep(1s)
      var next = request_at(70)
      :wait_for(changed) = Column.try_latch(edit next) else panic("the latch should be held")
      _ = tasks.all(
        () => { expect time_count_below(20) == 2s },
        () => {
          // It begins to wait after the query behind it, as it would if it had been helping.
          _ = tasks.sleep(1s)
          expect changed.wait(10s) is :woke
          Column.release(next)
        },
      )
    },
    () => stop_with_latch(:write, 3s),
  )
}

test "a stopped query neither blocks nor crowds one that comes later"
    with Column = countdown(crowd_size: 1) {
  sim.allow_panics(1)
  stop_with_latch(:write, 0s)

  // The first 16 are the piece's rest.
  for _ in 0..17 { expect time_count_below(20) == 0s }
  expect Column.stats() == Stats { record_count: 100, piece_count: 2, skipped_cracks: 16 }
}

test "a query that's waiting to crack a piece scans it if the crack ahead is stopped"
    with Column = new(ascending(1000)) {
  sim.allow_panics(1)
  _ = tasks.all(
    () => {
      _ = tasks.sleep(1s)
      expect count(Column, 100, 199) == 100
    },
    () => stop_with_latch(:write, 2s),
  )

  expect Column.stats() == Stats { record_count: 1000, piece_count: 1, skipped_cracks: 1 }
}

fn stop_with_latch(mode: Mode, delay: Duration) {
  tasks.isolated(() => {
    _ = hold_latch(50, mode)
    if tasks.sleep(delay) is :woke { panic("stopped on purpose") }
  }) catch tasks.StopReport(_) {}
}

test "whenever waiters give up or a holder is stopped, the other queries finish"
    with Column = countdown() {
  sim.allow_panics(1)
  simulate(only: [], () => {
    _ = tasks.all(
      () => {
        _ = tasks.sleep(1s)
        cores.each(4, core => {
          // Some give up at the very moment that the holder is stopped.
          patience = sim.one_of([0s, 1s, forever])
          high = 10 + 20 * core
          found = tasks.limit_waits(patience, () => count(Column, 0, high)) catch reason {
            expect reason is :timed_out and patience != forever
            return
          }

          expect found == high + 1
        })
      },
      () => stop_with_latch(:write, 2s),
    )
  })

  expect time_count_below(55) == 0s
}

test "a waiter may give up just after its piece is split" with Column = countdown() {
  writer = hold_latch(50, :write)
  var waiter = request_at(each(20, 50))
  admission = Column.try_latch(edit waiter)
  expect admission is :wait_for(_)
  writer.finish()
  Column.release(waiter)
  expect time_count_below(20) == 0s
}

fn Hold.begin_crack(self, cut: Int) -> Frozen<Crack> {
  crack = Frozen.of(Crack.new(@piece, cut, Column.min_piece_size()))
  Column.begin_crack(crack)
  crack
}

// Plays a helper that takes a share and then leaves the line.
fn take_share() -> Share {
  var request = request_at(70)
  :help_with(share) = Column.try_latch(edit request) else panic("there should be work to share")
  Column.release(request)
  share
}

// Returns how many batches were left for the writer to deal.
fn Hold.finish_crack(self, crack: Crack) -> Size {
  span = crack.whole.span
  var batches = 0
  while Column.writers_share(span) is some(share) {
    Column.hand_in(share.deal())
    batches += share.end - share.first
  }

  Column.split(@request.ticket, Column.end_crack(span).finish())
  expect Column.across(crack.cut) is :nothing
  expect records(Column, 0, 99).sorted() == List.filled_by(100, at => u32(at))
  batches
}

test "a waiter deals the batches of the crack that it's waiting for"
    with Column = countdown(batch_size: 10) {
  writer = hold_latch(50, :write)
  _ = tasks.all(
    () => { expect time_count_below(20) == 2s },
    () => {
      _ = tasks.sleep(1s)
      crack = writer.begin_crack(50)
      _ = tasks.sleep(1s)
      expect writer.finish_crack(crack) == 0
    },
  )
}

test "a writer finishes without a slow helper, whose batch then changes nothing"
    with Column = countdown(batch_size: 10) {
  writer = hold_latch(50, :write)
  crack = writer.begin_crack(50)
  share = take_share()
  expect writer.finish_crack(crack) == 10
  Column.hand_in(share.deal())
  expect count(Column, 0, 99) == 100 and Column.stats().piece_count == 2
}

test "a batch of an abandoned crack isn't used by the next one"
    with Column = countdown(batch_size: 10) {
  writer = hold_latch(50, :write)
  _ = writer.begin_crack(95)
  share = take_share()
  crack = writer.begin_crack(50)
  _ = take_share()
  Column.hand_in(share.deal())
  expect writer.finish_crack(crack) == 10
}

// The tests below stop a crack while other queries are in its piece's line.

// Plays a query that asks to crack the piece, and is slow to ask again.
fn join_line(cut: Int = 70) -> Request {
  var request = request_at(cut)
  admission = Column.try_latch(edit request)
  expect admission is :wait_for(_) | :help_with(_)
  request
}

// Stops a crack once `meanwhile` has run, which belongs to the test's own unit of work.
fn stop_crack_after<Result: Owned>(meanwhile: fn() -> Result) -> Result {
  sim.allow_panics(1)
  (result, _) = tasks.all(
    () => {
      _ = tasks.sleep(1s)
      meanwhile()
    },
    () => stop_with_latch(:write, 2s),
  )

  result
}

// Returns how many counts scan the only piece before one cracks it.
fn scans_before_crack() -> Int {
  for scans in 0..100 {
    expect time_count_below(20) == 0s
    if Column.stats().piece_count > 1 { return scans }
  }

  panic("no piece rests forever")
}

test "of many waiters on several cores, just 16 scan, and the next one cracks"
    with Column = countdown(crowd_size: 99) {
  simulate(only: [], () => stop_crack_after(() => cores.each(4, _ => {
    tasks.each_index(5, _ => { expect count(Column, 0, 19) == 20 })
  })))

  expect Column.stats() == Stats { record_count: 100, piece_count: 2, skipped_cracks: 16 }
}

test "a whole rest's queries hold the latch together, whichever of them asks first"
    with Column = countdown(crowd_size: 99) {
  var waiters = stop_crack_after(() => List.filled_by(17, _ => join_line()))
  if each(false, true) { waiters.reverse() }
  for at in 0..17 {
    admission = Column.try_latch(edit waiters[at])
    expect (admission is :granted(_)) == (at < 16) and (waiters[at].mode is :read) == (at < 16)
  }

  for waiter in waiters[..16] { Column.release(waiter) }
  admission = Column.try_latch(edit waiters[16])
  expect admission is :granted(_) and waiters[16].mode is :write
}

test "slow waiters neither shorten a rest nor delay the crack that ends it"
    with Column = countdown(crowd_size: each(1, 2, 99)) {
  size = each(1, 3, 20)
  var waiters = stop_crack_after(() => List.filled_by(size, _ => join_line()))
  expect scans_before_crack() == 16
  admission = Column.try_latch(edit waiters[0])
  expect admission is :granted(part) and part.size == 80
}

test "readers that pass a slow writer bring on no more, so the piece is still cracked"
    with Column = countdown(crowd_size: 1) {
  reader = hold_latch(50, :read)
  var writer = join_line(), skipper = join_line()
  reader.finish()
  passing = Column.try_latch(edit skipper)
  expect passing is :granted(_) and skipper.mode is :read
  expect join_line().mode is :write
  Column.release(skipper)
  admission = Column.try_latch(edit writer)
  expect admission is :granted(_) and writer.mode is :write
}

test "a slow waiter neither blocks nor crowds other scans, and doesn't count if it leaves"
    with Column = countdown() {
  waiter = stop_crack_after(() => join_line())
  for _ in 0..15 { expect time_count_below(20) == 0s }
  Column.release(waiter)
  expect scans_before_crack() == 1 and Column.stats().skipped_cracks == 16
}

test "a query that had skipped a crowded piece doesn't count toward its rest"
    with Column = countdown(crowd_size: 1) {
  expect stop_crack_after(() => time_count_below(20)) == 1s
  expect scans_before_crack() == 16 and Column.stats().skipped_cracks == 17
}

test "a helper that's stopped begins no rest, even once it's first in line"
    with Column = countdown(batch_size: 10) {
  writer = hold_latch(50, :write)
  _ = writer.begin_crack(50)
  stop_after_asking(70)
  Column.release(writer.request)
  expect scans_before_crack() == 0
}

test "nobody is asked to help with a crack that was stopped"
    with Column = countdown(batch_size: 10) {
  stop_holder(50, :begun)
  for _ in 0..16 { _ = hold_latch(50, :write) }
  var next = request_at(70)
  admission = Column.try_latch(edit next)
  expect admission is :wait_for(_)
}

// The tests below stop queries at every stage, and compare the index with a model of its rests.

// With so few records, a crack cuts only at the query's bound.
const model_keys = 24
const model_min_piece_size = 4

type ModelKey = Int where 0 <= it < model_keys
type ModelCut = Int where 0 < it < model_keys

// How far a query has got with its piece when it's stopped. One that scans gets no further than
// being given it.
type Stage = given | begun | dealt

type Step =
  | count(ModelKey, ModelKey)
  | list(ModelKey, ModelKey)
  | tally([ModelKey; 4])
  | stopped(ModelCut, Stage)
  | stopped_behind_reader(ModelCut)
  | timed_out_behind_reader(ModelCut)
  | slow_behind_reader(ModelCut)

// Each step is repeated, or few runs would get to the end of a rest.
type Repeats = Int where 1 <= it <= 40
type Steps = List<(Step, Repeats)> where it.size <= 12

// It has each key from `low` to `high`, once.
data ModelPiece { low: Int, high: Int, stops: Int = 0, scans_left: Int = 0 }
data Model { pieces: List<ModelPiece>, skipped_cracks: Int = 0 }

fn Model.piece_to_crack(self, cut: Int) -> Int? {
  @pieces.find_where(each => {
    each.low < cut <= each.high and each.high - each.low + 1 >= model_min_piece_size
  })
}

// Returns whether the piece is resting, in which case a query has now scanned it.
fn Model.try_scan(edit self, at: Int) -> Bool {
  if @pieces[at].scans_left == 0 { return false }
  @pieces[at].scans_left -= 1
  @skipped_cracks += 1
  true
}

fn Model.query(edit self, cuts: [Int]) {
  var scanned: Int? = none
  for cut in cuts {
    at = @piece_to_crack(cut) else continue
    if scanned == at { continue }
    if @try_scan(at) {
      scanned = at
    } else {
      whole = @pieces[at]
      @pieces[at] = ModelPiece { low: whole.low, high: cut - 1 }
      @pieces.push(ModelPiece { low: cut, high: whole.high })
    }
  }
}

fn Model.stop_holder(edit self, at: Int) {
  if @try_scan(at) { return }
  @pieces[at].scans_left = 16 * 2.pow(@pieces[at].stops)
  @pieces[at].stops += 1
}

// An index sees only that a query's unit of work has ended, so these end without a panic.
fn stop_holder(cut: Int, stage: Stage) {
  tasks.isolated(() => {
    hold = hold_latch(cut, :write)
    if hold.request.mode is :read or stage is :given { return }
    _ = hold.begin_crack(cut)
    if stage is :begun { return }
    while Column.writers_share(hold.piece.span) is some(share) { Column.hand_in(share.deal()) }
  })
}

fn stop_after_asking(cut: Int) {
  tasks.isolated(() => {
    var request = request_at(cut)
    _ = Column.try_latch(edit request)
  })
}

// Takes the step in both the model and the index.
fn Model.take_step(edit self, step: Step) {
  match step {
    :count(one, other) => {
      @query([min(one, other), max(one, other) + 1])
      expect count(Column, min(one, other), max(one, other)) == (one - other).abs() + 1
    }
    :list(one, other) => {
      (low, high) = (min(one, other), max(one, other))
      @query([low, high + 1])
      expect records(Column, low, high).sorted()
        == List.filled_by(high - low + 1, at => u32(low + at))
    }
    :tally(keys) => {
      edges = Set.of(keys.map(key => Int(key))).keys().sorted()
      @query(edges)
      expect tally(Column, edges) == plain.tally(ascending(model_keys), edges)
    }
    :stopped(cut, stage) => {
      @stop_holder(@piece_to_crack(cut) else return)
      stop_holder(cut, stage)
    }
    :stopped_behind_reader(cut) => {
      _ = @try_scan(@piece_to_crack(cut) else return)
      reader = hold_latch(cut, :read)
      stop_after_asking(cut)
      reader.finish()
    }
    :timed_out_behind_reader(cut) => {
      is_resting = @try_scan(@piece_to_crack(cut) else return)
      reader = hold_latch(cut, :read)
      found: Size? = tasks.limit_waits(1s, () => some(count(Column, 0, cut - 1))) catch _ { none }
      expect found == if is_resting { some(cut) } else { none }
      reader.finish()
    }
    // It never asks again, and nobody else should notice.
    :slow_behind_reader(cut) => {
      if @pieces[@piece_to_crack(cut) else return].scans_left > 0 { return }
      reader = hold_latch(cut, :read)
      _ = join_line(cut)
      reader.finish()
    }
  }
}

test "whichever queries are stopped, pieces rest and are cracked as in the model" (steps: Steps) {
  column = ascending(model_keys)
  with Column = new_in_batches(column, 3, Options { min_piece_size: model_min_piece_size }) {
    var model = Model { pieces: [ModelPiece { low: 0, high: model_keys - 1 }] }
    for (step, repeats) in steps {
      for _ in 0..repeats {
        model.take_step(step)
        expect Column.stats().piece_count == model.pieces.size
        expect Column.stats().skipped_cracks == model.skipped_cracks
      }
    }
  }
}

// The tests below misuse an index as only a bug in a query could. They call it without a port, so
// that its panic ends just the call.

// Returns none if `misuse` doesn't panic.
fn panic_message_of(misuse: fn()) -> Text? {
  sim.allow_panics(1)
  tasks.isolated(() => misuse()) catch tasks.StopReport(_) {
    return some(runtime.last_stop()?.message else panic("the call was stopped"))
  }

  none
}

// Has `ahead` join the line for a piece of ten records, and then a query that splits it.
fn split_after(
  ahead: [Mode],
  mode: Mode,
  min_piece_size: Size,
  crack_of: fn(Frozen<Piece>) -> Crack,
) {
  var index = new(ascending(10), Options { min_piece_size })
  var request = request_at(5, mode)
  for other in ahead {
    var earlier = request_at(5, other)
    _ = index.try_latch(edit earlier)
  }

  _ = index.try_latch(edit request)
  :piece(whole) = index.directory.section_across(5) else panic("there should be one piece")
  index.split(request.ticket, crack_of(whole).finish([]))
}

test "only the holder of the write latch may split a piece" {
  split_after([], :write, 10, whole => Crack.new(whole, 5, 10))
  (ahead, mode) = each<(List<Mode>, Mode)>(([], :read), ([:read], :write), ([:write], :write))
  expect panic_message_of(() => split_after(ahead, mode, 10, whole => Crack.new(whole, 5, 10)))
    == "only a piece's writer splits it"
}

test "a small piece isn't split, even for a query that asked to write it" {
  expect panic_message_of(() => split_after([], :write, 11, whole => Crack.new(whole, 5, 11)))
    == "only a piece's writer splits it"
}

test "a small piece isn't split, even under a write latch that was never granted" {
  expect panic_message_of(() => {
    var index = new([1, 5, 9], Options { min_piece_size: 4 })
    :piece(whole) = index.directory.section_across(5) else panic("there should be one piece")
    ticket = Ticket.new()
    _ = index.latches.get_or_insert_by(whole.span, Latch.new).try_acquire(ticket, :write)
    index.split(ticket, Crack.new(whole, 5, 4).finish([]))
  }) == "a small piece is never split"
}

test "a split is refused if it was made for another minimum size" {
  expect panic_message_of(() => split_after([], :write, 4, whole => Crack.new(whole, 5, 10)))
    == "a crack keeps to the minimum size"
}

test "a split is refused if it's of another piece that has the same span and size" {
  other = Frozen.of(Piece.of_column(List.filled_by(10, at => 9 - at)))
  expect panic_message_of(() => split_after([], :write, 4, _ => Crack.new(other, 5, 4)))
    == "the parts come from the piece that they replace"
}

test "a range isn't taken as whole sections while a piece lies across either end" {
  index = new([1, 5, 9])
  range = each(KeyRange { low: 1, high: 8 }, KeyRange { low: 2, high: 9 })
  expect panic_message_of(() => { _ = index.count_ending_in(range) }) is not none
  expect panic_message_of(() => { _ = index.first_stretch_of(range) }) is not none
}

// The tests below update an index.

fn sorted_records(low: Int, high: Int) -> List<RecordNumber> { records(Column, low, high).sorted() }

fn no_such_record_at(position: Size) -> Refusal { Refusal { position, reason: :no_such_record } }

test "an update adds, moves and drops records" with Column = new([71, 95, 58, 88]) {
  expect update(Column, [:add(90), :move(2, 58, 85), :drop(1, 95)]) == [4]
  expect sorted_records(85, 100) == [2, 3, 4] and count(Column, 0, 70) == 0
  expect Column.stats().record_count == 4
  expect update(Column, []) == [] and update(Column, [:add(95)]) == [5]
}

test "a refused update changes nothing, and uses up no numbers"
    with Column = new([71, 95, 58, 88]) {
  expect update(Column, [:add(60), :move(0, 71, 72), :drop(0, 71)]) fails Refusal {
    position: 2,
    reason: :no_such_record,
  }

  expect count(Column, 60, 60) == 0 and records(Column, 71, 71) == [0]
  expect update(Column, [:add(60)]) == [4]
  expect update(Column, [:drop(9, 60)]) fails Refusal { position: 0, reason: :no_such_record }
}

test "an index may begin and become empty, and any key is allowed" with Column = new([]) {
  (least, greatest) = (Int.min_value(), Int.max_value())
  expect update(Column, [:add(least), :add(greatest), :add(5), :move(2, 5, 6), :drop(0, least)])
    == [0, 1, 2]
  expect sorted_records(least, greatest) == [1, 2]
  expect update(Column, [:drop(1, greatest), :drop(2, 6)]) == []
  expect records(Column, least, greatest) == [] and Column.stats().record_count == 0
  expect update(Column, [:drop(2, 6)]) fails Refusal { position: 0, reason: :no_such_record }
  expect update(Column, [:add(6)]) == [3]
}

test "an index whose records have all been dropped keeps its piece, and still cracks it"
    with Column = new(ascending(1000)) {
  _ = update(Column, List.filled_by(1000, at => Change.drop(u32(at), at)))
  expect Column.stats().record_count == 0 and Column.stats().piece_count == 1
  expect count(Column, 100, 199) == 0 and Column.stats().piece_count > 1
  expect tally(Column, [500]) == [0, 0]
}

test "an index that began empty has no pieces, however many records are added"
    with Column = new([]) {
  _ = update(Column, List.filled_by(1000, at => Change.add(at)))
  expect count(Column, 100, 199) == 100 and tally(Column, [250]) == [250, 750]
  expect Column.stats() == Stats { record_count: 1000, piece_count: 0, skipped_cracks: 0 }
}

test "an update that needs a number beyond 2^32 - 1 is refused whole"
    with Column = Index {
      options: Options {},
      directory: Directory.new([7]),
      delta: Delta.new((1 << 32) - 1),
    } {
  expect update(Column, [:drop(0, 7), :add(7), :add(7)]) fails Refusal {
    position: 2,
    reason: :out_of_numbers,
  }

  expect update(Column, [:add(7)]) == [4_294_967_295]
  expect sorted_records(7, 7) == [0, 4_294_967_295]
}

// Record `i` has the key `keys[i]`, unless it has been dropped.
data Roll { keys: List<Int?> }

fn Roll.of(column: [Int]) -> Roll { Roll { keys: column.map(key => some(key)) } }

fn Roll.update(edit self, changes: [Change]) -> List<RecordNumber> fails Refusal {
  var keys = copy @keys, numbers = List<RecordNumber>()
  for position, change in changes {
    if change is :move(number, key, _) | :drop(number, key) {
      if number >= keys.size or keys[number] != key { fail no_such_record_at(position) }
    }

    match change {
      :add(key) => {
        numbers.push(u32(keys.size))
        keys.push(key)
      }
      :move(number, _, key) => keys[number] = key
      :drop(number, _) => keys[number] = none
    }
  }

  @keys = keys
  numbers
}

// Most of them are allowed, and many name a record that an earlier one did.
fn Roll.made_up_changes(self, column: [Int], edit rng: random.Rng) -> List<Change> {
  var draft = copy self, changes = List<Change>()
  for _ in 0..rng.below(1 << rng.below(7)) {
    number = rng.below(draft.keys.size + 1)
    (key, other) = (plain.key_near(column, edit rng), plain.key_near(column, edit rng))
    present = if number < draft.keys.size and rng.chance(0.9) {
      draft.keys[number] else other
    } else {
      other
    }

    change: Change = match rng.below(4) {
      0 => :add(key)
      1 => :drop(u32(number), present)
      2 => :move(u32(number), present, column.get(number) else present)
      else => :move(u32(number), present, key)
    }

    if draft.outcome_of([change]) is :accepted(_) or rng.chance(0.1) { changes.push(change) }
  }

  changes
}

fn Roll.outcome_of(edit self, changes: [Change]) -> Outcome {
  :accepted(@update(changes) catch refusal { return :refused(refusal) })
}

fn outcome_of(changes: [Change]) -> Outcome {
  :accepted(update(Column, changes) catch Refusal(refusal) { return :refused(refusal) })
}

fn Roll.tally(self, edges: [Int]) -> List<Int> { plain.tally(@keys.filter_map(key => key), edges) }

fn Roll.expect_answers(self, low: Int, high: Int) {
  expected = plain.scan_existing(@keys, low, high)
  expect count(Column, low, high) == expected.size and sorted_records(low, high) == expected
}

test "updates and queries agree with a plain list, and updates leave the pieces alone" (seed: u16) {
  var rng = random.new(seed)
  column = plain.uneven_column(1 + rng.below(1 << rng.below(10)), edit rng)
  var roll = Roll.of(column)
  options = Options { min_piece_size: if rng.chance(0.1) { 9999 } else { rng.below(100) } }
  with Column = new_in_batches(column, 1 << rng.below(10), options) {
    for _ in 0..20 {
      (changes, before) = (roll.made_up_changes(column, edit rng), Column.stats())
      expect outcome_of(changes) == roll.outcome_of(changes)
      record_count = roll.keys.count(key => key is not none)
      expect Column.stats() == Stats { ..before, record_count }

      (one, other) = (plain.key_near(column, edit rng), plain.key_near(column, edit rng))
      roll.expect_answers(min(one, other), max(one, other))
      edges = plain.edges_near(column, 4, edit rng)
      expect tally(Column, edges) == roll.tally(edges)
    }

    roll.expect_answers(Int.min_value(), Int.max_value())
  }
}

// The tests below overlap updates with cracks, queries and one another.

test "an update during a crack doesn't wait for it, and outlasts it" {
  sim.set_max_delay(0ms)
  with Column = new_in_batches(ascending(1000), each(100, 1000), Options {}) {
    writer = hold_latch(500, :write)
    _ = tasks.all(
      () => {
        expect tasks.limit_waits(1ms, () => update(Column, [:move(5, 5, 500)])) == []
      },
      () => writer.finish_after(1s),
    )

    expect Column.stats().piece_count > 1
    expect sorted_records(500, 500) == [5, 500] and count(Column, 5, 5) == 0
  }
}

test "a query that's waiting at one bound sees all of an update that crosses the other"
    with Column = countdown() {
  _ = count(Column, 50, 99)
  writer = hold_latch(90, :write)
  _ = tasks.all(
    () => {
      (size, listed) = tasks.all(() => count(Column, 20, 69), () => sorted_records(20, 69))
      expect size == 50 and listed == List.filled_by(50, at => u32(30 + at))
    },
    () => {
      _ = tasks.sleep(1s)
      _ = update(Column, [:move(79, 20, 69), :move(30, 69, 20), :move(78, 21, 68)])
      writer.finish()
    },
  )
}

test "of eight cores that move one record, just one succeeds" with Column = new([71, 95, 58, 88]) {
  outcomes = simulate(only: [], () => cores.map([1, 2, 3, 4, 5, 6, 7, 8], key => outcome_of([
    :move(0, 71, key),
  ])))

  winner = outcomes.find(:accepted([])) else panic("one move should succeed")
  expect outcomes.count(outcome => outcome == :refused(no_such_record_at(0))) == 7
  expect records(Column, 1, 8) == [0] and records(Column, winner + 1, winner + 1) == [0]
}

// With so few numbers and keys, calls often name the same record.
type FewKey = Int where 0 <= it <= 2
type FewChange = add(FewKey) | move(FewKey, FewKey, FewKey) | drop(FewKey, FewKey)

type Call =
  | update(FewChange, FewChange?)
  | count(FewKey, FewKey)
  | list(FewKey, FewKey)
  | tally
  | stats

type Answer = updated(Outcome) | counted(Size) | listed(List<RecordNumber>) | tallied(List<Int>)

fn FewChange.change(self) -> Change {
  match self {
    :add(key) => :add(key)
    :move(number, from, to) => :move(u32(number), from, to)
    :drop(number, key) => :drop(u32(number), key)
  }
}

fn changes_of(first: FewChange, second: FewChange?) -> List<Change> {
  if second is some(next) { [first.change(), next.change()] } else { [first.change()] }
}

fn answer_to(call: Call) -> Answer {
  match call {
    :update(first, second) => :updated(outcome_of(changes_of(first, second)))
    :count(low, high) => :counted(count(Column, low, high))
    :list(low, high) => :listed(sorted_records(low, high))
    :tally => :tallied(tally(Column, [1, 2]).map(size => Int(size)))
    :stats => :counted(Column.stats().record_count)
  } catch _ {
    panic("nothing cancels these calls")
  }
}

fn Roll.answer_to(edit self, call: Call) -> Answer {
  match call {
    :update(first, second) => :updated(@outcome_of(changes_of(first, second)))
    :count(low, high) => :counted(plain.scan_existing(@keys, low, high).size)
    :list(low, high) => :listed(plain.scan_existing(@keys, low, high))
    :tally => :tallied(@tally([1, 2]))
    :stats => :counted(@keys.count(key => key is not none))
  }
}

test "calls on several cores have the answers that they would in some order" (
  callers: [[Call; 3]; 3],
) {
  column: List<Int> = [0, 1, 2, 1, 0, 2]
  with Column = new_in_batches(column, 2, Options { min_piece_size: 0 }) {
    made = simulate(only: [], () => cores.map(callers, calls => calls.map(call => {
      concurrency_check.call(call, concurrency_check.Timing {}, each => answer_to(each))
    })))

    last =
      concurrency_check.call(Call.list(0, 2), concurrency_check.Timing {}, each => answer_to(each))
    violation = concurrency_check.find_violation(
      Roll.of(column),
      concurrency_check.merge(made + [[last]]),
      (edit roll, call) => call.result == roll.answer_to(call.request),
    )

    expect violation is none
  }
}

// Plays an update that has the turn for `delay`, and then adds the key 7 unless it's to be stopped.
fn slow_update(delay: Duration, is_stopped: Bool) {
  if is_stopped { sim.allow_panics(1) }
  tasks.isolated(() => {
    wait_for_turn(Column, 1)
    _ = tasks.sleep(delay)
    if is_stopped { panic("stopped on purpose") }
    _ = update_in_turn(Column, [:add(7)], [false])
    Column.end_turn()
  }) catch tasks.StopReport(_) {}
}

test "a slow or stopped update holds up no query, and later updates go in order"
    with Column = countdown() {
  is_stopped = each(false, true)
  _ = tasks.all(
    () => tasks.each_index(3, at => {
      _ = tasks.sleep(1s * (at + 1))
      expect time_count_below(20) == 0s
      expect update(Column, [:add(50)]) == [u32(101 + at - Int(is_stopped))]
    }),
    () => slow_update(9s, is_stopped),
  )

  expect count(Column, 7, 7) == 2 - Int(is_stopped) and count(Column, 50, 50) == 4
}

test "an update that runs out of time or is canceled hasn't happened, and leaves the line"
    with Column = countdown() {
  _ = tasks.all(
    () => {
      _ = tasks.sleep(1s)
      expect tasks.limit_waits(1s, () => update(Column, [:add(50), :drop(0, 99)])) fails :timed_out
      expect tasks.cancel_when(
        () => update(Column, [:add(50)]),
        () => { _ = tasks.sleep(1s) },
      ) fails :by_sibling
    },
    () => slow_update(9s, is_stopped: false),
  )

  expect count(Column, 50, 50) == 1 and records(Column, 99, 99) == [0]
  expect tasks.limit_waits(1ms, () => update(Column, [:add(50)])) == [101]
}

test "an update has happened just if it succeeded, whenever others give up or are stopped"
    with Column = countdown() {
  (added, _) = simulate(
    only: [],
    () => tasks.all(
      () => {
        _ = tasks.sleep(1s)
        cores.map([200, 201, 202, 203], key => {
          // Some give up at the very moment that the turn is free.
          patience = sim.one_of([0s, 1s, forever])
          tasks.limit_waits(patience, () => update(Column, [
            :add(key),
          ])) catch CancelReason(reason) {
            expect reason is :timed_out and patience != forever
            List<RecordNumber>()
          }
        })
      },
      () => slow_update(2s, is_stopped: true),
    ),
  )

  for at, numbers in added { expect records(Column, 200 + at, 200 + at) == numbers }
  expect update(Column, [:add(0)]) == [u32(100 + added.sum(numbers => numbers.size))]
}

// Plays updates that ask for the turn while another has it, and then don't ask again by themselves.
fn slow_waiters(size: Size) -> List<Bid> {
  wait_for_turn(Column, 1)
  var bids = List.filled(size, Bid { change_count: 1 })
  for edit bid in bids {
    verdict = Column.try_turn(edit bid)
    expect verdict is :wait_for(_)
  }

  Column.end_turn()
  bids
}

// Makes an update of `size` adds, and returns how long it waited.
fn time_adds(size: Size) -> Duration {
  start = Clock.monotonic()
  expect update(Column, List.filled(size, Change.add(50))).size == size
  Clock.monotonic() - start
}

test "updates pass a slow waiter with 1,024 changes, and then give way just once"
    with Column = countdown() {
  _ = slow_waiters(each(1, 50))
  expect [1000, 23, 1, 1, 2000].map(size => time_adds(size)) == [0s, 0s, 0s, 10ms, 0s]
}

test "an update that gives way goes as soon as the waiter has had its turn"
    with Column = countdown() {
  var bids = slow_waiters(1)
  _ = tasks.all(
    () => {
      _ = tasks.sleep(3ms)
      verdict = Column.try_turn(edit bids[0])
      expect verdict is :granted
      Column.end_turn()
    },
    () => { expect time_adds(2000) == 3ms },
  )
}

test "small updates don't make a large one give way for longer" with Column = countdown() {
  _ = slow_waiters(1)
  _ = tasks.all(
    () => { expect time_adds(2000) == 10ms },
    () => {
      for _ in 0..9 { expect tasks.sleep(3ms) is :woke and time_adds(1) == 0s }
    },
  )
}

test "a waiter that was passed over is next again once it asks, ahead of later ones"
    with Column = countdown() {
  var bids = slow_waiters(2)
  expect time_adds(2000) == 10ms
  wait_for_turn(Column, 1)
  for at in each([0, 1], [1, 0]) { _ = Column.try_turn(edit bids[at]) }
  Column.end_turn()
  var large = Bid { change_count: 2000 }
  verdict = Column.try_turn(edit large)
  expect verdict is :give_way_to(first) and first.arrival == bids[0].arrival
}

test "nobody gives way to a waiter that has given up or been stopped" with Column = countdown() {
  wait_for_turn(Column, 1)
  if each(false, true) {
    expect tasks.limit_waits(1s, () => update(Column, [:add(50)])) fails :timed_out
  } else {
    tasks.isolated(() => {
      var bid = Bid { change_count: 1 }
      _ = Column.try_turn(edit bid)
    })
  }

  Column.end_turn()
  expect time_adds(2000) == 0s
}

test "an update that runs out of time as it gives way leaves the waiter its place"
    with Column = countdown() {
  _ = slow_waiters(1)
  expect tasks.limit_waits(
    1ms,
    () => update(Column, List.filled(2000, Change.add(50))),
  ) fails :timed_out
  expect time_adds(2000) == 10ms and Column.stats().record_count == 2100
}

// It's dropped by the stop of the work that has the turn.
unique type Farewell { key: Int } cleanup add_key(key)

fn add_key(key: Int) {
  _ = update(Column, [:add(key)]) catch _ { return }
}

test "a stopped update's own cleanup can have the next turn" with Column = countdown() {
  sim.allow_panics(1)
  tasks.isolated(() => {
    farewell = Farewell { key: 200 }
    wait_for_turn(Column, 1)
    if farewell.key > 0 { panic("stopped on purpose") }
  }) catch tasks.StopReport(_) {}

  expect records(Column, 200, 200) == [100]
}

test "an empty update succeeds even if its task is canceled" with Column = countdown() {
  tasks.limit_waits(1s, () => {
    _ = tasks.sleep(2s)
    expect update(Column, []) == []
    expect update(Column, [:add(5)]) fails :timed_out
  })

  expect Column.stats().record_count == 100
}

test "a task that's out of time can still query and crack, but can't update"
    with Column = new(ascending(1000)) {
  tasks.limit_waits(1s, () => {
    _ = tasks.sleep(2s)
    expect count(Column, 100, 199) == 100 and sorted_records(5, 7) == [5, 6, 7]
    expect update(Column, [:add(5)]) fails :timed_out
  })

  expect Column.stats().record_count == 1000 and Column.stats().piece_count > 1
}

test "updates don't begin, shorten or end a rest" with Column = countdown() {
  is_resting = each(false, true)
  if is_resting { stop_holder(50, :given) }
  slow_update(0s, is_stopped: true)
  for key in 50..70 { _ = update(Column, [:move(49, key, key + 1)]) }
  expect Column.stats() == Stats { record_count: 100, piece_count: 1, skipped_cracks: 0 }
  expect scans_before_crack() == if is_resting { 16 } else { 0 }
}

test "an update can't be committed over one that it hasn't seen" {
  expect panic_message_of(() => {
    var index = new([1, 5, 9])
    before = index.current_delta()
    for key in [1, 2] { index.commit(before, before.after([:add(key)], [false]).0) }
  }) == "an update starts from the one before it"
}

// The tests below ask whether a call counts as a side effect.

// Retries an attempt that makes the update, ignores any refusal, and then fails as unavailable the
// first two times. Returns how many attempts there were, and whether the last one succeeded.
fn retry_update(changes: [Change]) -> (Int, Bool) {
  var attempts = 0
  backoff.retry(() => {
    attempts += 1
    _ = count(Column, 60, 90) catch _ { panic("nothing cancels the count") }
    _ = outcome_of(changes) catch _ { panic("nothing cancels the update") }
    if attempts <= 2 { fail error.unavailable("busy") }
  }) catch _ {
    return (attempts, false)
  }

  (attempts, true)
}

test "the standard retry doesn't repeat an update that took effect"
    with Column = new([71, 95, 58, 88]) {
  expect retry_update([:add(90)]) == (1, false) and records(Column, 90, 90) == [4]
}

test "the standard retry doesn't repeat an update whose changes cancel out"
    with Column = new([71, 95, 58, 88]) {
  var answers = List<Outcome>()
  expect backoff.retry(() => {
    answers.push(outcome_of([:add(90), :drop(4, 90)]) catch _ { panic("nothing cancels it") })
    fail error.unavailable("busy")
  }) fails _

  expect answers == [:accepted([4])]
  expect Column.stats().record_count == 4 and update(Column, [:add(90)]) == [5]
}

test "the standard retry repeats an update that's empty or refused"
    with Column = new([71, 95, 58, 88]) {
  changes = each<List<Change>>([], [:add(90), :drop(0, 5)])
  expect retry_update(changes) == (3, true) and records(Column, 90, 90) == []
}

// Stops `work` as it ends, and returns whether the report says that it had a side effect.
fn has_side_effect(work: concurrent fn()) -> Bool {
  sim.allow_panics(1)
  tasks.isolated(() => {
    work()
    panic("stopped on purpose")
  }) catch tasks.StopReport(report) {
    report.had_side_effect
  }
}

test "a call has a side effect just if it's an update that takes effect" (
  earlier: [Call; 2],
  call: Call,
  is_late: Bool,
) {
  column: List<Int> = [0, 1, 2, 1, 0, 2]
  var roll = Roll.of(column)
  with Column = new_in_batches(column, 2, Options { min_piece_size: 0 }) {
    for each in earlier { expect answer_to(each) == roll.answer_to(each) }
    takes_effect = not is_late and roll.answer_to(call) is :updated(:accepted(_))
    expect takes_effect == has_side_effect(() => tasks.limit_waits(1s, () => {
      if is_late { _ = tasks.sleep(2s) }
      if call is :update(first, second) {
        _ = update(Column, changes_of(first, second)) catch _ { return }
      } else {
        _ = answer_to(call)
      }
    }))
  }
}

test "an update that's stopped just after its commit has had a side effect"
    with Column = new([71, 95, 58, 88]) {
  expect has_side_effect(() => {
    before = Column.current_delta()
    Column.commit(before, (before.after([:add(90)], [false]) catch _ { return }).0)
  })
}

// The tests below tally an index.

test "a tally counts the records in each band" with Column = new([71, 95, 58, 88]) {
  expect tally(Column, [60, 70, 80, 90]) == [1, 0, 1, 1, 1]
}

test "a key that's on an edge is in the band above it" with Column = new([59, 60, 60, 69, 70]) {
  expect tally(Column, [60, 70]) == [1, 3, 1]
  expect tally(Column, [60, 61]) == [1, 2, 2]
  expect tally(Column, []) == [5]
}

test "edges may be the least and greatest Ints" {
  (least, greatest) = (Int.min_value(), Int.max_value())
  options = each(Options {}, Options { min_piece_size: 0 })
  with Column = new([least, -1, 0, greatest], options) {
    expect tally(Column, [least, 0, greatest]) == [0, 2, 1, 1]
  }
}

test "each band of an empty column counts 0" with Column = new([]) {
  expect tally(Column, [1, 2]) == [0, 0, 0] and tally(Column, []) == [0]
}

test "a tally is refused at its first edge that doesn't rise, and cracks nothing"
    with Column = new(ascending(1000)) {
  expect tally(Column, [100, 200, 200, 150]) fails EdgeOutOfOrder { position: 2 }
  expect tally(Column, [5, 4]) fails EdgeOutOfOrder { position: 1 }
  expect Column.stats() == Stats { record_count: 1000, piece_count: 1, skipped_cracks: 0 }
  expect tally(Column, [100, 200]) == [100, 100, 800] and Column.stats().piece_count > 1
  expect "{EdgeOutOfOrder { position: 2 }}" == "edge 2 isn't greater than the one before it"
}

test "a tally sees an update that has returned" with Column = new([71, 95, 58, 88]) {
  _ = update(Column, [:add(90), :move(2, 58, 85), :drop(1, 95)])
  expect tally(Column, [60, 70, 80, 90]) == [0, 0, 1, 2, 1]
}

test "tallies agree with a plain scan, whatever the keys and edges" (
  column: List<Int>,
  others: List<Int>,
  min_piece_size: SmallSize,
) {
  edges = Set.of(others + column.first_items(3)).keys().sorted()
  with Column = new(column, Options { min_piece_size }) {
    expect tally(Column, edges) == plain.tally(column, edges)
  }
}

test "tallies agree with a plain scan, and crack just as counts at their edges do" (seed: u16) {
  var rng = random.new(seed)
  column = plain.uneven_column(1 + rng.below(1500), edit rng)
  options = Options { min_piece_size: rng.below(1 << rng.below(12)) }
  index = new_in_batches(column, 1 << rng.below(12), options)
  tallies = List.filled_by(3, _ => plain.edges_near(column, 1 << rng.below(8), edit rng))
  after_tallies = with Column = copy index {
    for edges in tallies { expect tally(Column, edges) == plain.tally(column, edges) }
    Column.stats()
  }

  with Column = index {
    for edge in tallies.flat_map(edges => edges) { _ = count(Column, edge, Int.max_value()) }
    expect Column.stats() == after_tallies
  }
}

test "a tally that's waiting at one edge sees all of an update that crosses the others"
    with Column = countdown() {
  _ = count(Column, 50, 99)
  writer = hold_latch(90, :write)
  _ = tasks.all(
    () => { expect tally(Column, [10, 20, 70]) == [9, 10, 49, 33] },
    () => {
      _ = tasks.sleep(1s)
      _ = update(Column, [:move(94, 5, 80), :move(69, 30, 70), :add(99)])
      writer.finish()
    },
  )
}

test "a tally that finds a piece crowded skips it once, for all of its edges there"
    with Column = countdown(crowd_size: 1) {
  writer = hold_latch(50, :write)
  _ = tasks.all(
    () => {
      expect tally(Column, [10, 20, 30, 70]) == [10, 10, 10, 40, 30]
    },
    () => writer.finish_after(1s),
  )

  // Only the edge at 70 is in the other half, which isn't crowded.
  expect Column.stats() == Stats { record_count: 100, piece_count: 3, skipped_cracks: 1 }
  expect time_count_below(20) == 0s
}

test "a tally counts once toward a rest, and a refused one doesn't count"
    with Column = countdown() {
  stop_holder(50, :given)
  expect tally(Column, [30, 60, 60]) fails EdgeOutOfOrder { position: 2 }
  expect tally(Column, List.filled_by(99, at => at + 1)) == List.filled(100, 1)
  expect scans_before_crack() == 15
}

test "a tally that's out of time fails only if it has to wait, and leaves the line"
    with Column = countdown() {
  _ = count(Column, 50, 99)
  reader = hold_latch(90, :read)
  tasks.limit_waits(1s, () => {
    expect tally(Column, [20, 70]) fails :timed_out
    expect Column.across(20) is :nothing
    expect tally(Column, [10, 50]) == [10, 40, 50]
    expect tally(Column, [70, 20]) fails EdgeOutOfOrder { position: 1 }
  })

  reader.finish()
  expect time_count_below(70) == 0s
}

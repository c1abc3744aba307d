// A set of records, in a balanced (AVL) tree that's ordered by key and then by number.
//
// A change makes new nodes along one path, and shares the others. So a copy of the set costs next
// to nothing, and later changes to the original don't affect it.

import bitset { BitSet }
import ./key_range { KeyRange }
import ./packed { Packed }
import ./record { Record, RecordNumber, Window, numbers_of, scan }
import ./run { Run }

// A leaf is scanned by each count that ends in it, and packed again by each change.
const max_leaf_size = 256

// A leaf's records are in no order.
pub type RecordSet = empty | leaf(Frozen<Run>) | fork(Frozen<Fork>)

// The records on the left are before `pivot`, and those on the right aren't.
pub type Fork { left: RecordSet, pivot: Record, right: RecordSet, size: Size, height: Size }
  claim @size == @left.contents().size + @right.contents().size
  claim @left.contents().size > 0 and @right.contents().size > 0
  claim are_divided(@left, @pivot, @right)

pub spec fn RecordSet.contents(self) -> [Record] {
  match self {
    :empty => []
    :leaf(run) => run.contents()
    :fork(fork) => fork.left.contents() + fork.right.contents()
  }
}

spec fn are_divided(left: RecordSet, pivot: Record, right: RecordSet) -> Bool {
  (every record in left.contents() { is_before(record, pivot) })
    and every record in right.contents() { not is_before(record, pivot) }
}

// The number breaks ties, so that any number of records can have one key.
fn is_before(record: Record, other: Record) -> Bool {
  (record.key, record.number) < (other.key, other.number)
}

pub fn RecordSet.size(self) -> Size {
  claim result == @contents().size

  match self {
    :empty => 0
    :leaf(run) => run.size()
    :fork(fork) => fork.size
  }
}

pub fn RecordSet.has(self, record: Record) -> Bool {
  claim result == @contents().has(record)

  match self {
    :empty => false
    :leaf(run) => run.find(0, run.size(), record) is not none
    :fork(fork) if is_before(record, fork.pivot) => fork.left.has(record)
    :fork(fork) => fork.right.has(record)
  }
}

pub fn RecordSet.count_in(self, range: KeyRange) -> Size {
  claim result == scan(@contents(), range.low, range.high).size

  end = if range.high.checked_add(1) is some(cut) { @count_below(cut) } else { @size() }
  end - @count_below(range.low)
}

pub fn RecordSet.count_below(self, cut: Int) -> Size {
  claim result == @contents().count(record => record.key < cut)

  match self {
    :empty => 0
    :leaf(run) => run.count_below(cut)
    :fork(fork) if cut <= fork.pivot.key => fork.left.count_below(cut)
    :fork(fork) => fork.left.size() + fork.right.count_below(cut)
  }
}

// Adds the records whose keys are in `range` to `found`.
pub fn RecordSet.collect_in(self, range: KeyRange, edit found: List<RecordNumber>) {
  claim found == old found + numbers_of(scan(@contents(), range.low, range.high))

  match self {
    :empty => {}
    :leaf(run) => run.collect_in(0, run.size(), range, edit found)
    :fork(fork) => {
      if range.low <= fork.pivot.key { fork.left.collect_in(range, edit found) }
      if range.high >= fork.pivot.key { fork.right.collect_in(range, edit found) }
    }
  }
}

// Sets a bit for each of those records whose number is in `window`, counting from its start.
pub fn RecordSet.mark_in(self, range: KeyRange, window: Window, edit bits: BitSet) {
  claim every number: RecordNumber {
    if window.has(number) {
      bits.has(Int(number) - window.first)
        == ((old bits).has(Int(number) - window.first)
          or numbers_of(scan(@contents(), range.low, range.high)).has(number))
    }
  }

  if self is :fork(fork) {
    if range.low <= fork.pivot.key { fork.left.mark_in(range, window, edit bits) }
    if range.high >= fork.pivot.key { fork.right.mark_in(range, window, edit bits) }
    return
  }

  var numbers = List<RecordNumber>()
  numbers.reserve_exact(@size())
  @collect_in(range, edit numbers)
  for number in numbers {
    if window.has(number) { bits.add(Int(number) - window.first) }
  }
}

// Returns the set with `record` too, which mustn't be in it yet.
pub fn RecordSet.plus(self, record: Record) -> RecordSet {
  claim is_permutation(result.contents(), @contents() + [record])

  match self {
    :empty => leaf_of(run_of_one(record))
    :leaf(run) => {
      grown = Run.join([copy run.value, run_of_one(record)])
      if grown.size() <= max_leaf_size { leaf_of(grown) } else { halves_of(grown) }
    }
    :fork(fork) if is_before(record, fork.pivot) => {
      balanced(fork.left.plus(record), fork.pivot, fork.right)
    }
    :fork(fork) => balanced(fork.left, fork.pivot, fork.right.plus(record))
  }
}

// Returns the set without `record`, or none if it isn't in the set.
pub fn RecordSet.minus(self, record: Record) -> RecordSet? {
  claim (result is none) == not @contents().has(record)
  claim if result is some(fewer) { is_permutation(fewer.contents() + [record], @contents()) }

  match self {
    :empty => none
    :leaf(run) => {
      gap = try run.find(0, run.size(), record)
      fewer = leaf_from(run, List.filled_by(run.size() - 1, at => u16(at + Int(at >= gap))))
      prove fewer.contents() == run.contents().without(gap)
      fewer
    }
    :fork(fork) if is_before(record, fork.pivot) => {
      balanced(try fork.left.minus(record), fork.pivot, fork.right)
    }
    :fork(fork) => balanced(fork.left, fork.pivot, try fork.right.minus(record))
  }
}

fn RecordSet.height(self) -> Size {
  if self is :fork(fork) { fork.height } else { 0 }
}

// Joins two sets, and rotates them if one is too much the taller.
fn balanced(take left: RecordSet, pivot: Record, take right: RecordSet) -> RecordSet {
  proved require are_divided(left, pivot, right)
  claim result.contents() == left.contents() + right.contents()

  if left is :fork(tall) and tall.height > right.height() + 1 {
    if tall.right is :fork(inner) and inner.height > tall.left.height() {
      lower = joined(tall.left, tall.pivot, inner.left)
      return joined(lower, inner.pivot, joined(inner.right, pivot, right))
    }

    return joined(tall.left, tall.pivot, joined(tall.right, pivot, right))
  }

  if right is :fork(tall) and tall.height > left.height() + 1 {
    if tall.left is :fork(inner) and inner.height > tall.right.height() {
      upper = joined(inner.right, tall.pivot, tall.right)
      return joined(joined(left, pivot, inner.left), inner.pivot, upper)
    }

    return joined(joined(left, pivot, tall.left), tall.pivot, tall.right)
  }

  joined(left, pivot, right)
}

// Small leaves are merged, so that a set that has shrunk doesn't keep the nodes that it once
// needed.
fn joined(take left: RecordSet, pivot: Record, take right: RecordSet) -> RecordSet {
  proved require are_divided(left, pivot, right)
  claim result.contents() == left.contents() + right.contents()

  if left is :empty { return right }
  if right is :empty { return left }
  size = left.size() + right.size()
  if size <= max_leaf_size / 2 and left is :leaf(one) and right is :leaf(other) {
    return leaf_of(Run.join([one.value, other.value]))
  }

  :fork(Frozen.of(Fork {
    height: max(left.height(), right.height()) + 1,
    left,
    pivot,
    right,
    size,
  }))
}

fn halves_of(run: Run) -> RecordSet {
  claim is_permutation(result.contents(), run.contents())

  records =
    List.filled_by(run.size(), at => Record { number: run.number_at(at), key: run.keys.at(at) })
  pivot = records.sorted_by(record => (record.key, record.number))[records.size / 2]
  var lower = List<u16>(), upper = List<u16>()
  prove records == run.contents()
  for at, record in records {
    invariant are_positions_of(lower, records, records[..at].filter(each => is_before(each, pivot)))
    invariant are_positions_of(
      upper,
      records,
      records[..at].filter(each => not is_before(each, pivot)),
    )

    if is_before(record, pivot) { lower.push(u16(at)) } else { upper.push(u16(at)) }
  }

  (left, right) = (leaf_from(run, lower), leaf_from(run, upper))
  prove left.contents() == records.filter(each => is_before(each, pivot))
  prove right.contents() == records.filter(each => not is_before(each, pivot))
  joined(left, pivot, right)
}

fn leaf_from(run: Run, positions: [u16]) -> RecordSet {
  proved require every position in positions { position < run.size() }
  claim result.contents() == positions.map(position => run.contents()[position])

  if positions.is_empty() { :empty } else { leaf_of(run.select(positions, run.keys.span)) }
}

fn leaf_of(take run: Run) -> RecordSet { :leaf(Frozen.of(run)) }

fn run_of_one(record: Record) -> Run {
  claim result.contents() == [record]

  Run { keys: Packed.of([record.key]), record_numbers: Packed.of([Int(record.number)]) }
}

spec fn are_positions_of(positions: [u16], records: [Record], chosen: [Record]) -> Bool {
  positions.size == chosen.size and every at, position in positions {
    position < records.size and records[position] == chosen[at]
  }
}

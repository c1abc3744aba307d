import random
import ./plain

fn RecordSet.expect_answers(self, model: [Record], low: Int, high: Int) {
  expected = model.filter(each => low <= each.key <= high).map(each => each.number)
  var found = List<RecordNumber>()
  @collect_in(KeyRange { low, high }, edit found)
  expect found.sorted() == expected.sorted()
  expect @count_in(KeyRange { low, high }) == expected.size and @size() == model.size
}

test "a set agrees with a plain list as it grows and shrinks" (seed: u16) {
  var rng = random.new(seed)
  keys = plain.uneven_column(1 + rng.below(2000), edit rng)
  var set: RecordSet = :empty, model = List<Record>()
  for step in 0..2 * keys.size {
    if step < keys.size {
      model.push(Record { number: u32(step), key: keys[step] })
      expect not set.has(model[step])
      set = set.plus(model[step])
    } else {
      record = model.swap_remove(rng.below(model.size))
      expect set.has(record)
      set = set.minus(record) else panic("the record is in the set")
      expect set.minus(record) is none
    }

    if rng.chance(0.01) {
      (one, other) = (plain.key_near(keys, edit rng), plain.key_near(keys, edit rng))
      set.expect_answers(model, min(one, other), max(one, other))
      set.expect_answers(model, one, one)
    }
  }

  expect set is :empty
}

test "keys and numbers may be the least and the greatest" {
  keys = [Int.min_value(), 0, Int.max_value()]
  model = List.filled_by(600, at => Record { number: u32.wrap(at - 300), key: keys[at % 3] })
  var set: RecordSet = :empty
  for record in model { set = set.plus(record) }
  first = each(0..3)
  set.expect_answers(model, keys[first], keys[each(first..3)])
}

fn RecordSet.leaf_count(self) -> Size {
  if self is :fork(fork) { fork.left.leaf_count() + fork.right.leaf_count() } else { 1 }
}

type Order = ascending | descending | inward | all_equal

table key_in(order: Order, number: Int) -> Int {
  :ascending  | _ => number
  :descending | _ => -number
  :inward     | _ => if number % 2 == 0 { number } else { 99_999 - number }
  :all_equal  | _ => 7
}

test "a set stays shallow in any order of keys, and gives up its leaves as it shrinks" {
  order = each(Order.all)
  records = List.filled_by(8000, at => Record { number: u32(at), key: key_in(order, at) })
  var set: RecordSet = :empty
  for record in records { set = set.plus(record) }

  // A balanced tree that's any taller has at least 89 leaves.
  expect set.leaf_count() <= 63 and set.height() <= 8
  for record in records.filter(each => each.number % 32 != 0) {
    set = set.minus(record) else panic("the record is in the set")
  }

  expect set.size() == 250 and set.leaf_count() <= 6
}

import ./plain

fn expect_plain_arrangement(keys: [Int], span: KeyRange, max_cells: Size, cuts: [Int]) {
  plan = Plan.new(Grid.over(span, max_cells), cuts)
  expect plan.buckets[0].low == span.low and plan.buckets.last()?.high == span.high
  expect cuts.all(cut => not plan.buckets.any(bucket => bucket.straddles(cut)))

  Arrangement { positions, starts } = plan.arrange(Packed.of(keys))
  expect starts[0] == 0 and starts[plan.buckets.size] == keys.size
  for at, bucket in plan.buckets {
    if at > 0 { expect bucket.low == plan.buckets[at - 1].high + 1 }
    expect positions[starts[at]..starts[at + 1]].map(position => u32(position))
      == plain.scan(keys, bucket.low, bucket.high)
  }
}

expect Grid.over(KeyRange { low: 10, high: 20 }, 4).keys_of(2) == KeyRange { low: 18, high: 20 }
expect Grid.over(KeyRange { low: 10, high: 20 }, 0).cell_count() == 1

test "each bucket gets what a plain scan would give it" (
  first: Int,
  others: List<Int>,
  beyond: KeyRange,
  max_cells: u8,
  cuts: List<Int>,
) {
  keys = others + [first]
  expect_plain_arrangement(keys, Packed.of(keys).span.hull(beyond), max_cells, cuts + [first])
}

test "keys are arranged alike in any order, and on each side of a vector's or a chunk's end" {
  reach = each(9, 1 << 31, 1 << 40)
  var keys = plain.random_column(1, each(15, 16, 17, 300, 2048, 2049), reach)
  if each(false, true) { keys.sort() }
  expect_plain_arrangement(keys, KeyRange { low: -3 * reach, high: reach }, 6, [keys[3], 1, 2, 2])
}

test "a batch may be as large as its positions allow" {
  keys = List.filled_by(max_batch_size, at => Int(at > 40_001))
  expect_plain_arrangement(keys, KeyRange { low: 0, high: 1 }, each(1, 2), [])
}

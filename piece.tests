import ./plain

fn expect_plain_answers(column: [Int], range: KeyRange) {
  piece = Piece.of_column(column)
  expected = plain.scan(column, range.low, range.high)
  var found: List<RecordNumber> = [7]
  piece.collect_in(range, edit found)
  expect found[0] == 7 and found[1..] == expected
  expect piece.count_in(range) == expected.size
}

expect Piece.of_column([4, -2, 9, 4]).span == KeyRange { low: -2, high: 9 }

test "scanning a piece agrees with a plain scan" (first: Int, others: List<Int>, range: KeyRange) {
  expect_plain_answers(others + [first], range)
}

test "scans are right on each side of a vector block's end" {
  size = each(1..200)
  expect_plain_answers(plain.random_column(size, size, 9), KeyRange { low: -3, high: 4 })
}

import ./plain

fn expect_plain_answers(column: [Int], range: KeyRange) {
  piece = Piece.of_column(column)
  expected = plain.scan(column, range.low, range.high)
  var found: List<RecordNumber> = [7]
  piece.collect_in(range, edit found)
  expect found[0] == 7 and found[1..] == expected
  expect piece.count_in(range) == expected.size
}

expect Piece.of_column([4, -2, 9, 4]).span == KeyRange { low: -2, high: 9 }

test "scanning a piece agrees with a plain scan" (first: Int, others: List<Int>, range: KeyRange) {
  expect_plain_answers(others + [first], range)
}

test "scans are right on each side of a vector block's end" {
  size = each(1..200)
  expect_plain_answers(plain.random_column(size, size, 9), KeyRange { low: -3, high: 4 })
}

fn expect_holds(piece: Piece, column: [Int], low: Int, high: Int) {
  expect piece.records == plain.scan(column, low, high)
  expect piece.keys == piece.records.map(record => column[record])
  expect piece.keys.min() == piece.span.low and piece.keys.max() == piece.span.high
}

fn expect_clean_crack(column: [Int], cut: Int) {
  (lower, upper) = Piece.of_column(column).crack(cut)
  expect_holds(lower, column, Int.min_value(), cut - 1)
  expect_holds(upper, column, cut, Int.max_value())
}

test "a crack puts each record in just one half, with its key" (column: List<Int>, cut: Int) {
  if column.any(key => key < cut) and column.any(key => key >= cut) {
    expect_clean_crack(column, cut)
  }
}

test "cracks are right on each side of a vector block's end" {
  size = each(0..200)
  cut = each(-999, -500, 0, 700, 1000)
  expect_clean_crack([1000, -1000] + plain.random_column(size, size, 999), cut)
}

test "the least and greatest Ints can be cracked off" {
  column = List.filled_by(150, at => [Int.max_value(), 0, Int.min_value()][at % 3])
  expect_clean_crack(column, each(Int.min_value() + 1, Int.max_value()))
}

test "only a lopsided cut of a large piece calls for halving it" {
  large = Piece.of_column(List.filled_by(32_000, at => at))
  expect large.halving_cut(each(5, 31_999)) == 16_000
  expect large.halving_cut(9000) is none
  expect Piece.of_column(List.filled_by(1000, at => at)).halving_cut(5) is none
}

test "a piece that's nearly all one key is halved beside that key" {
  common = List.filled(20_000, 0)
  expect Piece.of_column(common + [5, 9]).halving_cut(7) == 1
  expect Piece.of_column(common + [-5, -9]).halving_cut(-7) == 0
}

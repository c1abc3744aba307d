import random
import ./plain
import ./record { RecordNumber }
import ./sieve { Sieve }

fn expect_plain_answers(column: [Int], range: KeyRange) {
  piece = Piece.of_column(column, each(50, max_batch_size))
  expected = plain.scan(column, range.low, range.high)
  var found: List<RecordNumber> = [7]
  Sieve.open.collect([:piece(Frozen.of(piece))], range, edit found)
  expect found[0] == 7 and found[1..] == expected
  expect piece.count_in(range) == expected.size
}

expect Piece.of_column([4, -2, 9, 4]).span == KeyRange { low: -2, high: 9 }

test "scanning a piece agrees with a plain scan" (first: Int, others: List<Int>, range: KeyRange) {
  expect_plain_answers(others + [first], range)
}

test "scans are right on each side of a vector block's end" {
  size = each(1..200)
  expect_plain_answers(plain.random_column(size, size, 9), KeyRange { low: -3, high: 4 })
}

test "counts below few cuts or many agree with a plain scan" (seed: u16) {
  var rng = random.new(seed)
  column = plain.uneven_column(1 + rng.below(1000), edit rng)
  cuts = plain.edges_near(column, 1 << rng.below(11), edit rng)
  piece = Piece.of_column(column, 1 << rng.below(10))
  expect piece.count_below_each(cuts) == cuts.map(cut => column.count(key => key < cut))
}

test "counts below cuts are right as the keys change over from being scanned to being searched" {
  (reach, size) = each((30_000, 300), (1 << 30, 150), (1 << 40, 76))
  column = plain.random_column(1, 1000, reach)
  cuts = Set.of(column).keys()[..size * each(1..=3) / 2].sorted()
  expect Piece.of_column(column).count_below_each(cuts)
    == cuts.map(cut => column.count(key => key < cut))
}

fn Piece.crack(self, cut: Int, min_piece_size: Size) -> List<Section> {
  crack = Crack.new(Frozen.of(self), cut, min_piece_size)
  crack.finish(crack.deal(0, crack.batch_count())).parts
}

fn Section.records_in(self, range: KeyRange) -> List<RecordNumber> {
  var found = List<RecordNumber>()
  Sieve.open.collect([self], range, edit found)
  found
}

fn expect_clean_crack(column: [Int], cut: Int, batch_size: BatchSize = max_batch_size) {
  whole = Piece.of_column(column, batch_size)
  min_size = each(0, 32)
  parts = whole.crack(cut, min_size)
  expect parts.sum(part => part.size()) == column.size
  for at, part in parts {
    KeyRange { low, high } = part.span()
    if at > 0 { expect parts[at - 1].span().high < low }
    records = part.records_in(part.span())
    expect records.sorted() == plain.scan(column, low, high) and part.size() == records.size
    keys = records.map(record => column[record])
    for key in Set.of(keys) {
      expect part.records_in(KeyRange { low: key, high: key })
        == records.filter(record => column[record] == key)
    }

    if part is :piece(_) {
      expect not (low < cut <= high) and records.is_sorted()
      expect keys.min() == low and keys.max() == high
    }
  }
}

test "a crack puts each record in just one part, with its key" (column: List<Int>, cut: Int) {
  if column.any(key => key < cut) and column.any(key => key >= cut) {
    expect_clean_crack(column, cut)
  }
}

test "cracks are right on each side of a vector block's end" {
  size = each(0..200)
  cut = each(-999, -500, 0, 700, 1000)
  expect_clean_crack([1000, -1000] + plain.random_column(size, size, 999), cut)
}

test "the least and greatest Ints can be cracked off" {
  column = List.filled_by(150, at => [Int.max_value(), 0, Int.min_value()][at % 3])
  expect_clean_crack(column, each(Int.min_value() + 1, Int.max_value()))
}

test "a piece of several batches is cracked cleanly" (others: List<Int>, cut: Int, size: u8) {
  expect_clean_crack(others + [cut], cut, 1 + size % 8)
}

test "a lopsided cut still leaves no large part" {
  large = Piece.of_column(List.filled_by(4000, at => at))
  expect large.crack(each(5, 3999), 0).all(part => part.size() <= 512)
}

test "a common key gets a piece to itself" {
  common = each(0, Int.min_value(), Int.max_value())
  whole = Piece.of_column(List.filled(300, common) + [5, 9, -5, -9], 100)
  expect whole.crack(7, 0).any(part => part.span() == KeyRange { low: common, high: common })
}

test "small parts share a shelf on each side of the cut, and scan as a plain list does" {
  reach = each(9, 999, 1 << 40, 1 << 54)
  column = plain.random_column(1, 300, reach)
  whole = Piece.of_column(column)
  parts = whole.crack(2, 64)
  expect parts.size <= 2 and parts.all(part => part is :shelf(_))

  low = column[each(0..4)] + each(0, 1)
  range = KeyRange { low, high: low + each(0, reach / 20, reach) }
  var found = List<RecordNumber>()
  Sieve.open.collect(parts, range, edit found)
  expect found.sorted() == plain.scan(column, range.low, range.high)
  expect parts.sum(part => part.count_in(range)) == found.size
}

test "the greatest record numbers survive a crack" {
  keys = plain.random_column(1, 100, 999)
  records = Packed.counting_from(max_records - 100, 100)
  whole = Piece.of_runs([Run { keys: Packed.of(keys), record_numbers: records }], max_batch_size)
  range = each(whole.span, KeyRange { low: -500, high: 500 })
  found = whole.crack(2, each(0, 64)).flat_map(part => part.records_in(range))
  expect found.sorted()
    == plain.scan(keys, range.low, range.high).map(at => u32(max_records - 100 + at))
}

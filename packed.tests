import ./plain

fn Packed.expect_holds(self, numbers: [Int]) {
  expect List.filled_by(@size, position => @at(position)) == numbers
  expect @span.low == numbers.min() and @span.high == numbers.max()
}

fn Packed.expect_plain_scans(self, numbers: [Int], start: Size, end: Size, range: KeyRange) {
  expected = plain.scan(numbers[start..end], range.low, range.high).map(at => u32(start + at))
  var positions = List<u32>(), offsets: List<u64> = [7]
  @collect_in(start, end, range, Packed.counting_from(0, @size), edit positions)
  expect positions == expected and @count_in(start, end, range) == expected.size
  @add_offsets(start, end, range.low, edit offsets)
  expect offsets[0] == 7
  expect offsets[1..] == numbers[start..end].map(number => u64.wrap(number -% range.low))
}

test "a packed list acts as the plain one does" (first: Int, others: List<Int>, range: KeyRange) {
  numbers = others + [first]
  Packed.of(numbers).expect_holds(numbers)
  Packed.of(numbers).expect_plain_scans(numbers, 0, numbers.size, range)
}

test "numbers survive on each side of every width's limit, wherever their low bits roll over" {
  width = (1 << each(0, 8, 16, 32)) - each(0, 1)
  low = each(Int.min_value(), -3, 250, Int.max_value() - width)
  numbers = List.filled_by(100, at => low + width * (at * 37 % 100) / 99)
  list = Packed.of(numbers)
  list.expect_holds(numbers)
  list.expect_plain_scans(numbers, 3, 99, KeyRange { low: low + width / 3, high: low + width / 2 })
  list.expect_plain_scans(numbers, 0, 100, KeyRange { low: low + width, high: Int.max_value() })
}

test "selecting and joining change widths without changing numbers" {
  one = plain.random_column(1, 70, each(0, 100, 30_000, 1 << 30, 1 << 50))
  other = plain.random_column(2, 50, each(0, 100, 30_000, 1 << 30)).map(number => number + 9)
  both = Packed.join([Packed.of(one), Packed.of(other)], list => list)
  both.expect_holds(one + other)
  range = each(Packed.of(other).span, both.span)
  both.select(List.filled_by(50, at => u16(119 - at)), range).expect_holds(other.reversed())
}

test "every loop is right on each side of a row's end" {
  size = each(1, lanes - 1, lanes, lanes + 1, 2 * lanes - 1, 2 * lanes, 2 * lanes + 1)
  numbers = plain.random_column(size, size, each(100, 30_000, 1 << 30, 1 << 50))
  list = Packed.join([Packed.of(numbers)], part => part)
  list.expect_holds(numbers)
  list.expect_plain_scans(numbers, each(0, size / 2, size), size, KeyRange {
    low: 3,
    high: 1 << 60,
  })

  positions = List.filled_by(size, at => u16(at))
  list.select(positions, list.span).expect_holds(numbers)
  for bits in [0, 8, 9, 33, 62] {
    remainders = numbers.map(number => (number - list.span.low) % (1 << bits))
    list.select_remainders(positions, bits).expect_holds(remainders)
  }
}

test "positions aren't taken to be consecutive just because their ends are" {
  var positions = List.filled_by(lanes, at => u16(at))
  positions.swap(4, 9)
  list = Packed.of(List.filled_by(lanes, at => at))
  list.select(positions, list.span).expect_holds(positions.map(position => Int(position)))
}

test "consecutive numbers act as a list of them does" {
  first = each(-5, 65_530, (1 << 32) - 300)
  numbers = List.filled_by(300, at => first + at)
  list = Packed.counting_from(first, 300)
  list.expect_holds(numbers)
  list.expect_plain_scans(numbers, 2, 290, KeyRange { low: first, high: first + 20 })
  list.select([299, 0, 7], list.span).expect_holds([first + 299, first, first + 7])
  Packed.join([list, Packed.of([1, 1])], part => part).expect_holds(numbers + [1, 1])
}

// Lists that take in many sections. Those of a few are in query.tests.

test "a list takes in any number of pieces, a stretch at a time" {
  column = List.filled_by(200, at => at * 7 % 200)
  with Column = new(column, Options { min_piece_size: 0 }) {
    _ = tally(Column, column.sorted())
    size = each(63, 64, 65, 128, 129, 195)
    expect Column.first_stretch_of(KeyRange { low: 5, high: 4 + size }).sections.size
      == min(size, 64)
    expect_plain_answers(column, 5, 4 + size)
  }
}

test "a list of many pieces leaves out the records that have gone, and has one that moved" {
  with Column = new(ascending(200), Options { min_piece_size: 0 }) {
    _ = tally(Column, ascending(200)[1..])
    drops = List.filled_by(100, at => Change.drop(u32(2 * at), 2 * at))
    _ = update(Column, drops + [:move(1, 1, 150)])
    expect records(Column, 5, 194).sorted() == [1] + List.filled_by(95, at => u32(5 + 2 * at))
    expect count(Column, 5, 194) == 96
    expect Column.stats().record_count == 100 and Column.stats().piece_count == 200
  }
}

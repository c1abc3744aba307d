// Lists under real limits on memory, after millions of records have left their range. It takes
// over a minute, so run it by hand: `stet build slow/lists.stet -o tmp/lists && tmp/lists`.

import cracking { RecordNumber }
import /support/harness { Column, send_away, usual_column, verify, verify_within }

const record_count = 10_000_000

fn an_emptied_range_needs_no_memory(column: [Int], to: Int?) {
  with Column = cracking.new(column) {
    send_away(column, to, (_, key) => key < 1_000_000)
    verify("the range is empty", cracking.count(Column, 0, 999_999) == 0)
    verify_within(16 << 20, "100 lists of it are empty", () => {
      List.filled_by(100, _ => cracking.records(Column, 0, 999_999)).all(list => list.is_empty())
    })

    _ = cracking.update(Column, [:add(7)])
    verify_within(16 << 20, "a list has what's left", () => {
      cracking.records(Column, 0, 1_000_000).sorted()
        == [1_000_000, 3_000_000, 5_000_000, 7_000_000, 9_000_000, 10_000_000]
    })
  }
}

// Its record numbers need two of a sieve's windows.
fn a_long_column_needs_no_more(min_piece_size: Size) {
  column = usual_column(40_000_000)
  with Column = cracking.new(column, cracking.Options { min_piece_size }) {
    _ = cracking.count(Column, 0, 99_999)
    send_away(column, none, (record, key) => key < 100_000 and record % 1001 != 0)
    var expected = List<RecordNumber>()
    for record in 0..column.size by 1001 {
      if column[record] < 100_000 { expected.push(u32(record)) }
    }

    verify_within(6 << 20, "a list has what's left of a long column", () => {
      cracking.records(Column, 0, 99_999).sorted() == expected
    })
  }
}

fn main() {
  column = usual_column(record_count)
  an_emptied_range_needs_no_memory(column, to: none)
  an_emptied_range_needs_no_memory(column, to: 3_000_000)
  for min_piece_size in [512, Size.max_items()] { a_long_column_needs_no_more(min_piece_size) }
}

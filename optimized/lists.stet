// Lists under real limits on memory, as more and more records leave their range.

import cracking { RecordNumber }
import random
import /support/harness { Column, send_away, verify, verify_within }

// What a list may need beyond its answer.
const spare_memory = 4 << 20

// How an index has been cracked before its records begin to leave.
data Layout { key_count: Size, min_piece_size: Size, edge_step: Size }

// `is_gone` says which records have left. The column has no key below 0.
fn verify_list_fits(column: [Int], is_gone: [Bool], low: Int, high: Int) {
  var expected = List<RecordNumber>()
  for record, key in column {
    if low <= key <= high and not is_gone[record] { expected.push(u32(record)) }
  }

  what = "{expected.size} records from {low} to {high}"
  verify("there are {what}", cracking.records(Column, low, high).sorted() == expected)
  verify_within(4 * expected.size + spare_memory, "{what} are listed", () => {
    cracking.records(Column, low, high).size == expected.size
  })

  verify_within(20 * 8 * expected.size + spare_memory, "20 lists of {what} are kept", () => {
    List.filled_by(20, _ => cracking.records(Column, low, high)).size == 20
  })
}

// In each round, all but a share of the remaining records are dropped or moved below 0.
fn Layout.verify_lists_fit(self, size: Size, shares_kept: [F64]) {
  var rng = random.new(@key_count + @min_piece_size)
  column = List.filled_by(size, _ => rng.below(@key_count))
  var is_gone = List.filled(size, false)
  with Column = cracking.new(column, cracking.Options { min_piece_size: @min_piece_size }) {
    _ = cracking.tally(Column, List.filled_by(@key_count / @edge_step, at => at * @edge_step))
    for share in shares_kept {
      is_leaving = is_gone.map(has_left => not has_left and not rng.chance(share))
      send_away(column, if rng.chance(0.3) { -1 } else { none }, (record, _) => is_leaving[record])
      for record, leaves in is_leaving { is_gone[record] |= leaves }
      verify_list_fits(column, is_gone, 0, @key_count)
      for _ in 0..3 {
        low = rng.below(@key_count)
        verify_list_fits(column, is_gone, low, low + (@key_count >> rng.below(12)))
      }
    }
  }
}

fn main() {
  well_used = Layout { key_count: 500_000, min_piece_size: 512, edge_step: 1000 }
  never_split = Layout { ..well_used, min_piece_size: Size.max_items() }
  one_piece_a_key = Layout { ..well_used, min_piece_size: 0, edge_step: 1 }
  few_keys = Layout { ..well_used, key_count: 3, edge_step: 1 }
  for layout in [well_used, never_split, one_piece_a_key, few_keys] {
    layout.verify_lists_fit(1_000_000, [1.0, 0.999, 0.5, 0.001])
  }
}

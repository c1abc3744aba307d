import ./piece { Crack }
import ./plain

type Key = Int where -9 <= it <= 9

fn Directory.separate(edit self, cut: Int) {
  :piece(across) = @section_across(cut) else return
  @split(Crack.new(across, cut, 0).finish([]))
}

test "a range whose ends are separated is whole pieces" (keys: List<Key>, ends: List<(Key, Key)>) {
  column = keys.map(key => Int(key))
  var directory = Directory.new(column)
  for (one, other) in ends {
    range = KeyRange { low: min(one, other), high: max(one, other) }
    for cut in [range.low, range.high + 1] {
      directory.separate(cut)
      expect directory.section_across(cut) is none
    }

    expected = plain.scan(column, range.low, range.high)
    var found = List<u32>()
    for whole in directory.sections_ending_in(range) { whole.collect_in(whole.span(), edit found) }
    expect found.sorted() == expected
    expect directory.count_ending_in(range) == expected.size
  }
}

test "a cut between two pieces, or outside them all, needs no crack" {
  var directory = Directory.new([10, 50, 20, 60])
  directory.separate(30)
  expect directory.section_across(each(-5, 10, 21, 50, 61)) is none
  expect directory.piece_count == 2
}

test "a count scans pieces only below its limit" {
  var directory = Directory.new([10, 50, 20, 60, 70])
  directory.separate(30)
  expect directory.count_by_small_scans(KeyRange { low: 15, high: 70 }, 3) == 4
  expect directory.count_by_small_scans(KeyRange { low: 15, high: 69 }, 3) is none
  expect directory.count_by_small_scans(KeyRange { low: 15, high: 69 }, 4) == 3
}

import random
import ./piece { Crack }
import ./plain
import ./sieve { Sieve }

type Key = Int where -9 <= it <= 9

fn Directory.separate(edit self, cut: Int) {
  :piece(across) = @section_across(cut) else return
  @split(Crack.new(across, cut, 0).finish([]))
}

test "a range whose ends are separated is whole pieces" (keys: List<Key>, ends: List<(Key, Key)>) {
  column = keys.map(key => Int(key))
  var directory = Directory.new(column)
  for (one, other) in ends {
    range = KeyRange { low: min(one, other), high: max(one, other) }
    for cut in [range.low, range.high + 1] {
      directory.separate(cut)
      expect directory.section_across(cut) is none
    }

    expected = plain.scan(column, range.low, range.high)
    var found = List<u32>()
    for whole in directory.sections_ending_in(range) {
      Sieve.open.collect([whole], whole.span(), edit found)
    }

    expect found.sorted() == expected
    expect directory.count_ending_in(range) == expected.size
  }
}

test "a cut between two pieces, or outside them all, needs no crack" {
  var directory = Directory.new([10, 50, 20, 60])
  directory.separate(30)
  expect directory.section_across(each(-5, 10, 21, 50, 61)) is none
  expect directory.piece_count == 2
}

test "a count scans pieces only below its limit" {
  var directory = Directory.new([10, 50, 20, 60, 70])
  directory.separate(30)
  expect directory.count_by_small_scans(KeyRange { low: 15, high: 70 }, 3) == 4
  expect directory.count_by_small_scans(KeyRange { low: 15, high: 69 }, 3) is none
  expect directory.count_by_small_scans(KeyRange { low: 15, high: 69 }, 4) == 3
}

fn Directory.has(self, record: Record) -> Bool {
  @section_with(record.key) is some(section) and section.has(record)
}

test "a record is found by its number and key, and by no others, however it's cracked" (seed: u16) {
  var rng = random.new(seed)
  column = plain.uneven_column(1 + rng.below(300), edit rng)
  min_piece_size = rng.below(100)
  var directory = Directory.new(column, 1 << rng.below(10))
  for _ in 0..4 {
    for number, key in column {
      expect directory.has(Record { number: u32(number), key })
      other = plain.key_near(column, edit rng)
      expect directory.has(Record { number: u32(number), key: other }) == (other == key)
      expect not directory.has(Record { number: u32(column.size), key })
    }

    cut = plain.key_near(column, edit rng)
    :piece(across) = directory.section_across(cut) else continue
    crack = Crack.new(across, cut, min_piece_size)
    directory.split(crack.finish(crack.deal(0, crack.batch_count())))
  }
}

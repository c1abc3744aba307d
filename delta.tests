import random
import ./piece { Piece }
import ./plain

const column: List<Int> = [71, 95, 58, 88]

fn Delta.update(edit self, changes: [Change]) -> List<RecordNumber> {
  in_column = changes.map(
    change => change.target() is some(target) and column.get(target.number) == target.key
  )
  (after, numbers) = @after(changes, in_column)
  self = after
  numbers
}

test "a change may move or drop what an earlier one added or moved" {
  var delta = Delta.new(4)
  expect delta.update([:add(5), :move(4, 5, 6), :move(0, 71, 7), :add(8), :drop(0, 7)]) == [4, 5]
  everything = KeyRange { low: 0, high: 100 }
  var found = List<RecordNumber>()
  delta.collect_remaining([:piece(Frozen.of(Piece.of_column(column)))], everything, edit found)
  delta.collect_added(everything, edit found)
  expect found.sorted() == [1, 2, 3, 4, 5] and delta.growth() == 1
  expect delta.growth_in(KeyRange { low: 6, high: 8 }) == 2
  expect delta.growth_in(KeyRange { low: 71, high: 71 }) == -1
}

test "a change is refused unless its record has that key now" {
  var delta = Delta.new(4)
  _ = delta.update([:move(0, 71, 72), :drop(1, 95), :add(60), :drop(4, 60)])
  (number, key) = each<(u32, Int)>((0, 71), (1, 95), (2, 88), (4, 60), (5, 60), (3, 72))
  bad = each<Change>(:drop(number, key), :move(number, key, key))
  expect delta.update([:move(2, 58, 58), bad, bad]) fails Refusal {
    position: 1,
    reason: :no_such_record,
  }
}

test "the last record number is 2^32 - 1, and dropping a record doesn't free its number" {
  var delta = Delta.new((1 << 32) - 2)
  expect delta.update([:add(1), :add(2), :add(3)]) fails Refusal {
    position: 2,
    reason: :out_of_numbers,
  }

  expect delta.update([:add(1), :add(2)]) == [4_294_967_294, 4_294_967_295]
  expect delta.update([:drop(4_294_967_295, 2), :add(2)]) fails Refusal {
    position: 1,
    reason: :out_of_numbers,
  }

  expect delta.update([:move(4_294_967_295, 2, 3)]) == []
}

test "records are left out of a list, whether it has few of the numbers or most" (seed: u16) {
  var rng = random.new(seed)
  keys = plain.uneven_column(1 + rng.below(600), edit rng)
  left: List<Int?> = keys.map(key => if rng.chance(0.5) { key } else { none })
  var drops = List<Change>()
  for number, key in keys {
    if left[number] is none { drops.push(:drop(u32(number), key)) }
  }

  (delta, _) = Delta.new(each(keys.size, 1 << 32)).after(drops, List.filled(drops.size, true))
  (one, other) = (plain.key_near(keys, edit rng), plain.key_near(keys, edit rng))
  range = KeyRange { low: min(one, other), high: max(one, other) }
  whole = Frozen.of(Piece.of_column(keys, 1 << rng.below(11)))
  crack = piece.Crack.new(whole, plain.key_near(keys, edit rng), 64)
  sections = crack.finish(crack.deal(0, crack.batch_count())).parts
  var found = List<RecordNumber>()
  sifter = Sifter { ..delta.sifter(), window_size: 1 + rng.below(2 * keys.size) }
  sifter.collect(sections, range, edit found)
  expect found.sorted() == plain.scan_existing(left, range.low, range.high)
}

test "a record leaves no trail as it moves, and nothing once it's back" {
  var delta = Delta.new(4)
  for key in 71..99 {
    _ = delta.update([:move(0, key, key + 1)])
    expect delta.added.size() == 1 and delta.removed.size() == 1
  }

  _ = delta.update([:move(0, 99, 71), :move(1, 95, 95)])
  expect delta == Delta.new(4)
}

expect "{Refusal { position: 2, reason: :no_such_record }}"
  == "change 2 names no record with that number and key"

expect "{Refusal { position: 0, reason: :out_of_numbers }}"
  == "change 0 needs a record number, and they've all been used"

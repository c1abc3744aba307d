// What the directory's claims are written in, and the lemmas that they need.

part of directory

type Entry = sorted.Entry<Int, Slot>

// How many records are in the pieces that end below `cut`.
spec fn records_before(entries: [Entry], cut: Int) -> Int {
  entries.sum(entry => if entry.key < cut { entry.value.section.size() } else { 0 })
}

// What a plain scan of every piece would count.
spec fn scanned_count(entries: [Entry], low: Int, high: Int) -> Int {
  entries.sum(entry => entry.value.section.keys().count(key => low <= key <= high))
}

spec fn is_separated_at(entries: [Entry], cut: Int) -> Bool {
  every entry in entries {
    not (entry.value.section.span().low < cut <= entry.value.section.span().high)
  }
}

proof fn same_before(entries: [Entry], one: Int, other: Int) {
  require every entry in entries { (entry.key < one) == (entry.key < other) }
  claim records_before(entries, one) == records_before(entries, other)
}

proof fn whole_pieces_add_up(entries: [Entry], low: Int, high: Int) {
  require low <= high, every entry in entries { entry.key == entry.value.section.span().high }
  claim if is_separated_at(entries, low) and is_separated_at(entries, high + 1) {
    scanned_count(entries, low, high)
      == records_before(entries, high + 1) - records_before(entries, low)
  }

  if entries.last() is some(last) { whole_pieces_add_up(entries[..entries.size - 1], low, high) }
}

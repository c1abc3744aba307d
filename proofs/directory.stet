// What the directory's claims are written in, and the lemmas that they need.

part of directory

type Entry = sorted.Entry<Int, Slot>

// How many records are in the sections that end below `cut`.
spec fn records_before(entries: [Entry], cut: Int) -> Int {
  entries.sum(entry => if entry.key < cut { entry.value.section.size() } else { 0 })
}

// How many records are in the sections that lie wholly from `low` to `high`.
spec fn records_within(entries: [Entry], low: Int, high: Int) -> Int {
  entries.sum(entry => {
    span = entry.value.section.span()
    if low <= span.low and span.high <= high { entry.value.section.size() } else { 0 }
  })
}

// What a plain scan of every section would count.
spec fn scanned_count(entries: [Entry], low: Int, high: Int) -> Int {
  entries.sum(entry => entry.value.section.keys().count(key => low <= key <= high))
}

spec fn is_separated_at(entries: [Entry], cut: Int) -> Bool {
  every entry in entries {
    not (entry.value.section.span().low < cut <= entry.value.section.span().high)
  }
}

// Whether each section is filed under the end of its span, and no two overlap.
spec fn is_in_order(entries: [Entry]) -> Bool {
  (every entry in entries { entry.key == entry.value.section.span().high })
    and every earlier in entries {
      every later in entries {
        if earlier.key < later.key { earlier.key < later.value.section.span().low }
      }
    }
}

// Whether the sections have every position but those from `start` up to `end`, which belong just
// after the sections that end at `high` or below.
spec fn has_gap(entries: [Entry], high: Int, start: Int, end: Int, record_count: Int) -> Bool {
  start == records_before(entries, high + 1)
    and record_count == entries.sum(entry => entry.value.section.size()) + (end - start)
    and every entry in entries {
      entry.value.start
        == records_before(entries, entry.key) + if high < entry.key { end - start } else { 0 }
    }
}

proof fn all_in_order(parts: [Section]) {
  require every at in 1..parts.size { parts[at - 1].span().high < parts[at].span().low }
  claim every later in 0..parts.size {
    every earlier in 0..later { parts[earlier].span().high < parts[later].span().low }
  }

  if parts.size > 0 { all_in_order(parts[..parts.size - 1]) }
}

proof fn same_before(entries: [Entry], one: Int, other: Int) {
  require every entry in entries { (entry.key < one) == (entry.key < other) }
  claim records_before(entries, one) == records_before(entries, other)
}

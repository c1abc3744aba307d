// The terms and the lemmas that the proofs about the directory need.

part of directory

type Entry = sorted.Entry<Int, Slot>

// Whether each section is filed under the end of its span, and no two overlap.
spec fn is_in_order(entries: [Entry]) -> Bool {
  (every entry in entries { entry.key == entry.value.section.span().high })
    and every earlier in entries {
      every later in entries {
        if earlier.key < later.key { earlier.key < later.value.section.span().low }
      }
    }
}

spec fn are_in_order_within(parts: [Section], span: KeyRange) -> Bool {
  (every part in parts { span.covers(part.span()) }) and every later in 0..parts.size {
    every earlier in 0..later { parts[earlier].span().high < parts[later].span().low }
  }
}

// Whether `slots` has the parts before `end` in place of the section that `before` had at `span`.
spec fn has_filed(
  slots: SortedMap<Int, Slot>,
  before: SortedMap<Int, Slot>,
  span: KeyRange,
  first: Int,
  parts: [Section],
  end: Int,
) -> Bool {
  0 <= end <= parts.size
    and (every at in 0..end {
      slots.get(parts[at].span().high) is some(slot)
        and identical(slot.section, parts[at])
        and slot.start == first + parts[..at].sum(each => each.size())
    })
    and every key: Int {
      if span.has(key) {
        slots.get(key) is none or any at in 0..end { parts[at].span().high == key }
      } else {
        identical(slots.get(key), before.get(key))
      }
    }
}

proof fn one_piece_has_all(whole: Frozen<Piece>) {
  claim Section.piece(whole).is_part_of(whole.contents())
  claim count_below(whole.contents(), whole.span.low) == 0
  claim every record in whole.contents() { whole.span.low <= record.key <= whole.span.high }
}

proof fn parts_are_true(split: Split, records: [Record]) {
  spec (whole, parts, span) = (split.whole, split.parts, split.whole.span)

  require is_scan_of(whole.contents(), records, span.low, span.high)

  claim are_in_order_within(parts, span), make_up(parts, records, span.low, span.high)
  claim every at, part in parts {
    part.is_part_of(records)
      and count_below(records, part.span().low)
        == count_below(records, span.low) + parts[..at].sum(each => each.size())
  }

  prove are_in_order_within(parts, span)
  prove every part in parts { part.is_part_of(records) } by {
    spec (low, high) = (part.span().low, part.span().high)
    scan_of_a_scan(whole.contents(), records, span.low, span.high, low, high)
    permutation_transitive(
      part.contents(),
      scan(whole.contents(), low, high),
      scan(records, low, high),
    )
  }

  prove every record in scan(records, span.low, span.high) {
    scan(whole.contents(), span.low, span.high).has(record)
  }

  prove every at, part in parts {
    count_below(records, part.span().low)
      == count_below(records, span.low) + parts[..at].sum(each => each.size())
  } by {
    dropping_sections(parts, records, span.low, span.high, at)
    sections_are_a_scan(parts[..at], records, span.low, part.span().low - 1)
  }
}

proof fn keys_stay_covered(
  before: [Entry],
  after: [Entry],
  parts: [Section],
  span: KeyRange,
  records: [Record],
) {
  require has_every_key(before, records), make_up(parts, records, span.low, span.high)
  require every entry in before {
    entry.value.section.span() == span and entry.key == span.high or any kept in after {
      kept.key == entry.key and kept.value.section.span() == entry.value.section.span()
    }
  }

  require every part in parts {
    any entry in after {
      entry.key == part.span().high and entry.value.section.span() == part.span()
    }
  }

  claim has_every_key(after, records)

  prove every record in records {
    any entry in after { entry.value.section.span().low <= record.key <= entry.key }
  } by {
    if span.low <= record.key <= span.high { prove scan(records, span.low, span.high).has(record) }
  }
}

proof fn no_keys_between(directory: Directory, cut: Int, low: Int) {
  require every entry in directory.slots.entries() {
    entry.key < cut or low <= entry.value.section.span().low
  }

  claim if cut <= low {
    count_below(directory.records, cut) == count_below(directory.records, low)
  }
}

pub proof fn counts_inside(section: Section, records: [Record], cut: Int) {
  spec span = section.span()

  require section.is_part_of(records), span.straddles(cut)

  claim count_below(records, cut)
    == count_below(records, span.low) + scan(section.contents(), span.low, cut - 1).size

  scan_of_a_scan(section.contents(), records, span.low, span.high, span.low, cut - 1)
  counts_subtract(records, span.low, cut - 1)
}

proof fn entries_make_up(directory: Directory, range: KeyRange, chosen: [Entry]) {
  spec (all, sections) = (directory.slots.entries(), chosen.map(entry => entry.value.section))

  require directory.is_separated_at(range.low), directory.is_separated_at(range.high + 1)
  require every entry in chosen {
    range.has(entry.key) and any each in all { identical(each, entry) }
  }

  require every entry in all {
    not range.has(entry.key) or any each in chosen { identical(each, entry) }
  }

  require every later in 0..chosen.size {
    every earlier in 0..later { chosen[earlier].key < chosen[later].key }
  }

  claim make_up(sections, directory.records, range.low, range.high)
}

// The array's table of contents, which has its sections in order of their keys.

part proofs/directory

import sorted { SortedMap }
import ./key_range { KeyRange }
import ./piece { BatchSize, Piece, max_records }
import ./plan { max_batch_size }
import ./section { Section }

// `start` is the section's position in the array, which is how many records have smaller keys.
data Slot { start: Size, section: Section }

// Each section is filed under the end of its span.
pub type Directory {
  slots: SortedMap<Int, Slot>,
  pub readonly record_count: Size,
  pub readonly piece_count: Size,
}
  claim @slots.is_valid()
  claim every entry in @slots.entries() { entry.key == entry.value.section.span().high }

  // No two sections overlap.
  claim every earlier in @slots.entries() {
    every later in @slots.entries() {
      if earlier.key < later.key { earlier.key < later.value.section.span().low }
    }
  }

  claim every entry in @slots.entries() {
    entry.value.start == records_before(@slots.entries(), entry.key)
  }
  claim @record_count == @slots.entries().sum(entry => entry.value.section.size())

pub fn Directory.new(column: [Int], batch_size: BatchSize = max_batch_size) -> Directory {
  require column.size <= max_records

  var slots = SortedMap<Int, Slot>.new(), record_count: Size = 0
  if not column.is_empty() {
    whole = Frozen.of(Piece.of_column(column, batch_size))
    _ = slots.put(whole.span.high, Slot { start: 0, section: :piece(whole) })
    record_count = whole.size
  }

  Directory { piece_count: slots.size, slots, record_count }
}

// Returns the section that lies across `cut`, or none if the cut is between sections.
pub fn Directory.section_across(self, cut: Int) -> Section? {
  claim (result is none) == is_separated_at(@slots.entries(), cut)
  claim if result is some(across) {
    across.span().straddles(cut) and identical(@slots.get(across.span().high)?.section, result)
  }

  slot = try @first_ending_from(cut)
  if slot.section.span().straddles(cut) { slot.section } else { none }
}

// Replaces a piece with the parts that cracking it made.
pub fn Directory.split(edit self, cracked: KeyRange, parts: [Section]) {
  claim every part in parts { identical(@slots.get(part.span().high)?.section, some(part)) }
  claim every other: Int {
    parts.any(part => part.span().high == other)
      or identical(@slots.get(other), (old @slots).get(other))
  }

  slot = @slots.get(cracked.high) else panic("the cracked piece is still here")
  :piece(whole) = slot.section else panic("a shelf is never cracked")
  if not whole.has_parts(parts) { panic("the parts take the place of their piece exactly") }

  spec before = @slots.entries()
  proof all_in_order(parts)
  @piece_count += parts.sum(part => part.piece_count()) - 1
  _ = @slots.remove(cracked.high)
  prove every cut: Int {
    records_before(@slots.entries(), cut)
      == records_before(before, cut) - if cracked.high < cut { whole.size } else { 0 }
  }

  proof same_before(@slots.entries(), cracked.high, cracked.high + 1)
  var start = slot.start
  for at, part in parts {
    invariant @slots.is_valid() and is_in_order(@slots.entries())
    invariant start == slot.start + parts[..at].sum(each => each.size())
    invariant has_gap(@slots.entries(), cracked.high, start, slot.start + whole.size, @record_count)
    invariant if at < parts.size {
      every entry in @slots.entries() {
        entry.key < parts[at].span().low or cracked.high < entry.value.section.span().low
      }
    }

    invariant every done in 0..at {
      identical(@slots.get(parts[done].span().high)?.section, some(parts[done]))
    }

    invariant every other: Int {
      other == cracked.high
        or parts.any(each => each.span().high == other)
        or identical(@slots.get(other), (old @slots).get(other))
    }

    spec unfilled = @slots.entries()
    proof same_before(unfilled, part.span().high, cracked.high + 1)
    _ = @slots.put(part.span().high, Slot { start, section: part })
    prove every cut: Int {
      records_before(@slots.entries(), cut)
        == records_before(unfilled, cut) + if part.span().high < cut { part.size() } else { 0 }
    }

    start += part.size()
  }
}

// Counts the records of the sections that end in `range`, without visiting them.
pub fn Directory.count_ending_in(self, range: KeyRange) -> Size {
  spec entries = @slots.entries()

  claim if is_separated_at(entries, range.low) and is_separated_at(entries, range.high + 1) {
    result == records_within(entries, range.low, range.high)
  }

  tested claim if is_separated_at(entries, range.low) and is_separated_at(entries, range.high + 1) {
    result == scanned_count(entries, range.low, range.high)
  }

  end = if range.high.checked_add(1) is some(cut) {
    @count_ending_below(cut)
  } else {
    @record_count
  }

  end - @count_ending_below(range.low)
}

// Counts the records in `range`, unless that would mean scanning a piece of `size_limit` or more.
pub fn Directory.count_by_small_scans(self, range: KeyRange, size_limit: Size) -> Size? {
  tested claim if result is some(count) {
    count == scanned_count(@slots.entries(), range.low, range.high)
  }

  start = try @position_of(range.low, size_limit)
  cut = range.high.checked_add(1) else return @record_count - start
  (try @position_of(cut, size_limit)) - start
}

pub fn Directory.sections_ending_in(self, range: KeyRange) -> List<Section> {
  @slots.iter().at_least(range.low).at_most(range.high).map((_, slot) => slot.section)
}

// Counts the records whose keys are below `cut`, within the same limit.
fn Directory.position_of(self, cut: Int, size_limit: Size) -> Size? {
  slot = @first_ending_from(cut) else return @record_count
  below = slot.section.span().below(cut) else return slot.start
  if slot.section is :piece(piece) and piece.size >= size_limit { return none }
  slot.start + slot.section.count_in(below)
}

// Counts the records of the sections that end below `cut`.
fn Directory.count_ending_below(self, cut: Int) -> Size {
  claim result == records_before(@slots.entries(), cut)

  @first_ending_from(cut)?.start else @record_count
}

fn Directory.first_ending_from(self, cut: Int) -> read Slot? {
  var slots = @slots.iter().at_least(cut)
  entry = try slots.next()
  proof same_before(@slots.entries(), cut, entry.key)
  entry.value
}

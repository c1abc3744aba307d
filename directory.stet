// The array's table of contents, which has its sections in order of their keys.

part proofs/directory

import sorted { SortedMap }
import ./key_range { KeyRange }
import ./piece { BatchSize, Piece, Split, max_records }
import ./plan { max_batch_size }
import ./record {
  Record, column_is_in_order, count_below, counts_subtract, is_scan_of, records_of, scan,
  scan_of_a_scan,
}
import ./section { Section, dropping_sections, make_up, sections_are_a_scan }

// `start` is the section's position in the array, which is how many records have smaller keys.
data Slot { start: Size, section: Section }

// Each section is filed under the end of its span.
pub type Directory {
  slots: SortedMap<Int, Slot>,
  pub readonly record_count: Size,
  pub readonly piece_count: Size,
  pub readonly records: ProofOnly<List<Record>>,  // Those of the column that it was made from.
}
  claim @slots.is_valid() and @record_count == @records.size
  claim every entry in @slots.entries() { entry.key == entry.value.section.span().high }

  // No two sections overlap.
  claim every earlier in @slots.entries() {
    every later in @slots.entries() {
      if earlier.key < later.key { earlier.key < later.value.section.span().low }
    }
  }

  // Each section has just the column's records that are in its span, once each and with their keys.
  claim every entry in @slots.entries() { entry.value.is_true_to(@records) }

  // Each piece has its records in order of their numbers.
  claim every entry in @slots.entries() { entry.value.section.is_searchable() }

  // No record is left out.
  claim has_every_key(@slots.entries(), @records)
  claim every method { @records == old @records }

spec fn Slot.is_true_to(self, records: [Record]) -> Bool {
  @section.is_part_of(records) and @start == count_below(records, @section.span().low)
}

spec fn has_every_key(entries: [Entry], records: [Record]) -> Bool {
  opaque

  every record in records {
    any entry in entries { entry.value.section.span().low <= record.key <= entry.key }
  }
}

pub spec fn Directory.section_ending_at(self, key: Int) -> Section? { @slots.get(key)?.section }

// Whether no section has keys on both sides of `cut`.
pub spec fn Directory.is_separated_at(self, cut: Int) -> Bool {
  every entry in @slots.entries() { not (entry.value.section.span().low < cut <= entry.key) }
}

pub fn Directory.new(column: [Int], batch_size: BatchSize = max_batch_size) -> Directory {
  require column.size <= max_records
  claim result.records == records_of(column)
  claim every key: Int { result.section_ending_at(key) is not :shelf(_) }

  var slots = SortedMap<Int, Slot>.new(), record_count: Size = 0
  if not column.is_empty() {
    whole = Frozen.of(Piece.of_column(column, batch_size))
    proof one_piece_has_all(whole)
    proof column_is_in_order(column)
    _ = slots.put(whole.span.high, Slot { start: 0, section: :piece(whole) })
    record_count = whole.size
  }

  Directory {
    piece_count: slots.size,
    slots,
    record_count,
    records: proof_only(records_of(column)),
  }
}

// Returns the section that lies across `cut`, or none if the cut is between sections.
pub fn Directory.section_across(self, cut: Int) -> Section? {
  claim (result is none) == @is_separated_at(cut)
  claim if result is some(across) {
    across.span().straddles(cut)
      and identical(@section_ending_at(across.span().high), result)
      and across.is_part_of(@records)
      and @is_separated_at(across.span().low)
      and @is_separated_at(across.span().high + 1)
  }

  slot = try @first_ending_from(cut)
  if slot.section.span().straddles(cut) { slot.section } else { none }
}

// Returns the section whose span has `key`, if there is one.
pub fn Directory.section_with(self, key: Int) -> Section? {
  claim if result is some(section) {
    section.span().has(key) and section.is_part_of(@records) and section.is_searchable()
  } else {
    every record in @records { record.key != key }
  }

  slot = try @first_ending_from(key)
  if slot.section.span().has(key) { slot.section } else { none }
}

// Replaces a piece with the parts that cracking it made.
pub fn Directory.split(edit self, split: Split) {
  spec parts = split.parts
  spec end = split.whole.span.high

  claim (old self).section_ending_at(end) is :piece(whole) and whole == split.whole
  claim every part in parts { identical(@section_ending_at(part.span().high), some(part)) }
  claim every other: Int {
    parts.any(part => part.span().high == other)
      or identical(@section_ending_at(other), (old self).section_ending_at(other))
  }

  // Every other section stays.
  claim every other: Int {
    other == end
      or (old self).section_ending_at(other) is none
      or identical(@section_ending_at(other), (old self).section_ending_at(other))
  }

  claim every cut: Int {
    if (old self).is_separated_at(cut) { @is_separated_at(cut) }
  }

  cracked = split.whole.span
  slot = @slots.get(cracked.high) else panic("the cracked piece is still here")
  :piece(whole) = slot.section else panic("a shelf is never cracked")

  // Comparing a Frozen with itself doesn't look inside it.
  if whole != split.whole { panic("the parts come from the piece that they replace") }

  spec before = @slots.entries()
  proof parts_are_true(split, @records)
  @piece_count += split.parts.sum(part => part.piece_count()) - 1
  replace_slot(edit @slots, cracked, slot.start, split.parts)
  proof keys_stay_covered(before, @slots.entries(), split.parts, cracked, @records)
}

// Files `parts`, which start at position `first`, in place of the section that had all of `span`.
fn replace_slot(edit slots: SortedMap<Int, Slot>, span: KeyRange, first: Size, parts: [Section]) {
  proved require slots.is_valid() and is_in_order(slots.entries())
  proved require slots.get(span.high)?.section.span() == span, are_in_order_within(parts, span)
  claim slots.is_valid() and is_in_order(slots.entries())
  claim has_filed(slots, old slots, span, first, parts, parts.size)

  _ = slots.remove(span.high)
  var start = first
  for at, part in parts {
    invariant slots.is_valid() and is_in_order(slots.entries())
    invariant start == first + parts[..at].sum(each => each.size())
    invariant has_filed(slots, old slots, span, first, parts, at)
    invariant if at < parts.size {
      every entry in slots.entries() {
        entry.key < parts[at].span().low or span.high < entry.value.section.span().low
      }
    }

    _ = slots.put(part.span().high, Slot { start, section: part })
    start += part.size()
  }
}

// Counts the records in a range whose ends are both between sections, without visiting them.
pub fn Directory.count_ending_in(self, range: KeyRange) -> Size {
  require @separates(range)
  claim result == scan(@records, range.low, range.high).size

  proof counts_subtract(@records, range.low, range.high)
  end = if range.high.checked_add(1) is some(cut) {
    @count_ending_below(cut)
  } else {
    @record_count
  }

  end - @count_ending_below(range.low)
}

// Counts the records in `range`, unless that would mean scanning a piece of `size_limit` or more.
pub fn Directory.count_by_small_scans(self, range: KeyRange, size_limit: Size) -> Size? {
  claim if result is some(count) { count == scan(@records, range.low, range.high).size }

  proof counts_subtract(@records, range.low, range.high)
  start = try @position_of(range.low, size_limit)
  cut = range.high.checked_add(1) else return @record_count - start
  (try @position_of(cut, size_limit)) - start
}

// Returns the part of `range` that its first `section_count` sections take up, or else all of it.
pub fn Directory.start_of(self, range: KeyRange, section_count: Size) -> KeyRange {
  claim result.low == range.low and result.high <= range.high
  claim result.high == range.high or @is_separated_at(result.high + 1)

  for at, entry in @slots.iter().at_least(range.low).at_most(range.high) {
    if at + 1 == section_count { return KeyRange { low: range.low, high: entry.key } }
  }

  range
}

// Returns the sections of a range whose ends are both between sections.
pub fn Directory.sections_ending_in(self, range: KeyRange) -> List<Section> {
  require @separates(range)
  claim make_up(result, @records, range.low, range.high)

  slots = @slots.iter().at_least(range.low).at_most(range.high)
  sections = slots.map((_, slot) => slot.section)
  prove sections == slots.entries().map(entry => entry.value.section)
  proof entries_make_up(self, range, slots.entries())
  sections
}

pub fn Directory.separates(self, range: KeyRange) -> Bool {
  claim result == (@is_separated_at(range.low) and @is_separated_at(range.high + 1))

  @section_across(range.low) is none
    and (range.high == Int.max_value() or @section_across(range.high + 1) is none)
}

// Counts the records whose keys are below `cut`, unless that would mean scanning a piece of
// `size_limit` or more.
fn Directory.position_of(self, cut: Int, size_limit: Size) -> Size? {
  claim if result is some(position) { position == count_below(@records, cut) }

  slot = @first_ending_from(cut) else return @record_count
  below = slot.section.span().below(cut) else return slot.start
  if slot.section is :piece(piece) and piece.size >= size_limit { return none }
  proof counts_inside(slot.section, @records, cut)
  slot.start + slot.section.count_in(below)
}

// Counts the records of the sections that end below `cut`.
fn Directory.count_ending_below(self, cut: Int) -> Size {
  claim if @is_separated_at(cut) { result == count_below(@records, cut) }

  @first_ending_from(cut)?.start else @record_count
}

fn Directory.first_ending_from(self, cut: Int) -> read Slot? {
  var slots = @slots.iter().at_least(cut)
  entry = slots.next() else return none

  proof no_keys_between(self, cut, entry.value.section.span().low)
  entry.value
}

// Some records and their keys, packed.

import ./key_range { KeyRange }
import ./packed { Packed, flagged, in_range }
import ./record {
  Record, RecordNumber, are_rising, bands_subtract, count_below, count_in_band, is_in_band,
  is_in_number_order, keys_of, numbers_of, scan,
}

// Scanning for each cut reads a key's bytes once for each. Searching the cuts for that key takes as
// long as reading about this many, or up to twice as many on some processors.
const max_bytes_for_scans = 400
const min_bytes_for_search = 2 * max_bytes_for_scans

// How many keys are searched for at once.
const search_lanes = 32

// The lists are apart so that a count reads only keys.
pub data Run { keys: Packed, record_numbers: Packed }
  where keys.size == record_numbers.size
    and 0 <= record_numbers.span.low
    and record_numbers.span.high <= u32.max_value()

pub spec fn Run.contents(self) -> [Record] {
  opaque

  claim result.size == @keys.size and keys_of(result) == @keys.numbers()
  claim every at, record in result {
    record == Record { number: u32.wrap(@record_numbers.numbers()[at]), key: @keys.numbers()[at] }
  }

  range_list(0, @keys.size)
    .map(at => Record { number: u32.wrap(@record_numbers.numbers()[at]), key: @keys.numbers()[at] })
}

pub spec fn contents_of(runs: [Run]) -> [Record] { runs.flat_map(run => run.contents()) }

pub fn Run.join(runs: [Run]) -> Run {
  require runs.size > 0
  claim result.contents() == contents_of(runs)

  proof columns_line_up(runs)
  Run {
    keys: Packed.join(runs, run => run.keys),
    record_numbers: Packed.join(runs, run => run.record_numbers),
  }
}

pub fn Run.size(self) -> Size { @keys.size }

pub fn Run.number_at(self, position: Size) -> RecordNumber {
  require position < @size()
  claim result == @contents()[position].number

  u32(@record_numbers.at(position))
}

// Returns where `record` is, from position `start` up to `end`, by looking at each in turn.
pub fn Run.find(self, start: Size, end: Size, record: Record) -> Size? {
  require start <= end <= @size()
  claim if result is some(position) {
    start <= position < end and @contents()[position] == record
  } else {
    every position in start..end { @contents()[position] != record }
  }

  for position in start..end {
    if @number_at(position) == record.number and @keys.at(position) == record.key {
      return position
    }
  }

  none
}

// Whether it has `record`, given that its records are in order of their numbers.
pub fn Run.has_in_order(self, record: Record) -> Bool {
  claim if is_in_number_order(@contents()) { result == @contents().has(record) }

  var start: Size = 0, end = @size()
  while start < end {
    invariant if is_in_number_order(@contents()) {
      every at, each in @contents() { start <= at < end or each.number != record.number }
    }

    middle = start + (end - start) / 2
    number = @number_at(middle)
    if number == record.number { return @keys.at(middle) == record.key }
    if number < record.number { start = middle + 1 } else { end = middle }
  }

  false
}

// Returns the records at `positions`, whose keys are all in `bucket`.
pub fn Run.select(self, positions: [u16], bucket: KeyRange) -> Run {
  require positions.size > 0
  proved require every position in positions {
    position < @size() and bucket.low <= @keys.numbers()[position] <= bucket.high
  }

  claim result.contents() == positions.map(position => @contents()[position])

  Run {
    keys: @keys.select(positions, bucket),
    record_numbers: @record_numbers.select(positions, @record_numbers.span),
  }
}

// Counts the records from position `start` up to `end` whose keys are in `range`.
pub inline fn Run.count_in(self, start: Size, end: Size, range: KeyRange) -> Size {
  require start <= end <= @size()
  claim result == scan(@contents()[start..end], range.low, range.high).size

  @keys.count_in(start, end, range)
}

pub fn Run.count_below(self, cut: Int) -> Size {
  claim result == @contents().count(record => record.key < cut)

  @count_in(0, @size(), @keys.span.below(cut) else return 0)
}

// Counts each record in its key's band, whose number is how many of `cuts` are at or below that
// key.
pub fn Run.add_to_bands(self, cuts: [Int], edit bands: List<Size>) {
  proved require are_rising(cuts), bands.size == cuts.size + 1
  claim bands.size == old bands.size
  claim every band, size in bands {
    size == (old bands)[band] + count_in_band(@contents(), cuts, band)
  }

  // The cuts from `first` up to `end` are the only ones that have keys on both sides.
  first = cuts.partition_point(cut => cut <= @keys.span.low)
  end = cuts.partition_point(cut => cut <= @keys.span.high)
  searched = @size_to_search(end - first)
  @search_for_bands(searched, cuts, edit bands)
  if searched == @size() { return }

  spec (before, scanned) = (bands, @contents()[searched..])
  var below = 0
  for band in first..end {
    invariant below == if band == 0 { 0 } else { count_below(scanned, cuts[band - 1]) }
    invariant bands.size == before.size and every at, size in bands {
      size == before[at] + if at < band { count_in_band(scanned, cuts, at) } else { 0 }
    }

    next = @count_in(searched, @size(), KeyRange { low: @keys.span.low, high: cuts[band] - 1 })
    proof bands_subtract(scanned, cuts, band)
    bands[band] += next - below
    below = next
  }

  proof bands_subtract(scanned, cuts, end)
  bands[end] += @size() - searched - below
}

// A vector scan for each cut is quicker for a few of them, and a search for each key is quicker for
// many. In between, the keys change over a few at a time, so one more cut never costs much more.
fn Run.size_to_search(self, cut_count: Size) -> Size {
  claim result <= @size()

  bytes = cut_count * @keys.word_size()
  if bytes <= max_bytes_for_scans { return 0 }
  if bytes >= min_bytes_for_search { return @size() }
  share = @size() * (bytes - max_bytes_for_scans) / (min_bytes_for_search - max_bytes_for_scans)

  // The scans start there, and are a third slower if their rows cross cache lines.
  share - share % search_lanes
}

// Does as `add_to_bands` for the records before position `end`.
fn Run.search_for_bands(self, end: Size, cuts: [Int], edit bands: List<Size>) {
  proved require end <= @size(), are_rising(cuts), bands.size == cuts.size + 1
  claim bands.size == old bands.size
  claim every band, size in bands {
    size == (old bands)[band] + count_in_band(@contents()[..end], cuts, band)
  }

  var keys = [0; search_lanes]
  for start in 0..end by search_lanes {
    width = min(search_lanes, end - start)
    for lane in 0..width { keys[lane] = @keys.at(start + lane) }
    found = bands_of(keys, cuts)
    for lane in 0..width {
      invariant bands.size == old bands.size and every band, size in bands {
        size == (old bands)[band] + count_in_band(@contents()[..start + lane], cuts, band)
      }

      bands[found[lane]] += 1
    }
  }
}

// Each step of a binary search has to wait for the one before, so this makes several side by side.
inline fn bands_of(keys: [Int; search_lanes], cuts: [Int]) -> [Size; search_lanes] {
  proved require are_rising(cuts)
  claim every lane, key in keys { is_in_band(key, cuts, result[lane]) }

  var bands: [Size; search_lanes] = [0; search_lanes], left = cuts.size
  while left > 0 {
    invariant every lane, key in keys { is_within(key, cuts, bands[lane], left) }

    half = left / 2
    for lane in 0..search_lanes {
      bands[lane] += if cuts[bands[lane] + half] <= keys[lane] { left - half } else { 0 }
    }

    left = half
  }

  bands
}

// Whether the key's band is from `first` to `first + more`.
spec fn is_within(key: Int, cuts: [Int], first: Int, more: Int) -> Bool {
  0 <= first <= first + more <= cuts.size
    and (first == 0 or cuts[first - 1] <= key)
    and (first + more == cuts.size or key < cuts[first + more])
}

// Adds the records from position `start` up to `end` to `found`.
pub fn Run.collect(self, start: Size, end: Size, edit found: List<RecordNumber>) {
  require start <= end <= @size()
  claim found == old found + numbers_of(@contents()[start..end])

  @record_numbers.add_offsets(start, end, 0, edit found)
}

// Adds just those whose keys are in `range`.
pub fn Run.collect_in(
  self,
  start: Size,
  end: Size,
  range: KeyRange,
  edit found: List<RecordNumber>,
) {
  require start <= end <= @size()
  claim found == old found + numbers_of(scan(@contents()[start..end], range.low, range.high))

  if range.covers(@keys.span) {
    @collect(start, end, edit found)
  } else {
    proof scans_agree(self, start, end, range)
    @keys.collect_in(start, end, range, @record_numbers, edit found)
  }
}

proof fn columns_line_up(runs: [Run]) {
  spec keys = runs.flat_map(run => run.keys.numbers())
  spec numbers = runs.flat_map(run => run.record_numbers.numbers())

  claim keys.size == contents_of(runs).size and numbers.size == keys.size
  claim every at, record in contents_of(runs) {
    record == Record { number: u32.wrap(numbers[at]), key: keys[at] }
  }

  if runs.size > 0 { columns_line_up(runs[..runs.size - 1]) }
}

proof fn scans_agree(run: Run, start: Int, end: Int, range: KeyRange) {
  spec found = scan(run.contents()[start..end], range.low, range.high)

  require 0 <= start <= end <= run.size()

  claim found.size == run.keys.numbers()[start..end].count(key => range.low <= key <= range.high)
  claim numbers_of(found)
    == flagged(run.record_numbers.numbers(), in_range(run.keys.numbers(), range), start, end)

  if start < end { scans_agree(run, start, end - 1, range) }
}

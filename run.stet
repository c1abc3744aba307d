// Some records and their keys, packed.

import ./key_range { KeyRange }
import ./packed { Packed, flagged, in_range }
import ./record {
  Record, RecordNumber, are_rising, count_in_band, is_in_number_order, keys_of, numbers_of, scan,
}

// The lists are apart so that a count reads only keys.
pub data Run { keys: Packed, records: Packed }
  where keys.size == records.size and 0 <= records.span.low and records.span.high <= u32.max_value()

pub spec fn Run.contents(self) -> [Record] {
  opaque

  claim result.size == @keys.size and keys_of(result) == @keys.numbers()
  claim every at, record in result {
    record == Record { number: u32.wrap(@records.numbers()[at]), key: @keys.numbers()[at] }
  }

  range_list(0, @keys.size)
    .map(at => Record { number: u32.wrap(@records.numbers()[at]), key: @keys.numbers()[at] })
}

pub spec fn contents_of(runs: [Run]) -> [Record] { runs.flat_map(run => run.contents()) }

pub fn Run.join(runs: [Run]) -> Run {
  require runs.size > 0
  claim result.contents() == contents_of(runs)

  proof columns_line_up(runs)
  Run { keys: Packed.join(runs, run => run.keys), records: Packed.join(runs, run => run.records) }
}

pub fn Run.size(self) -> Size { @keys.size }

pub fn Run.number_at(self, position: Size) -> RecordNumber {
  require position < @size()
  claim result == @contents()[position].number

  u32(@records.at(position))
}

// Returns where `record` is, from position `start` up to `end`, by looking at each in turn.
pub fn Run.find(self, start: Size, end: Size, record: Record) -> Size? {
  require start <= end <= @size()
  claim if result is some(position) {
    start <= position < end and @contents()[position] == record
  } else {
    every position in start..end { @contents()[position] != record }
  }

  for position in start..end {
    if @number_at(position) == record.number and @keys.at(position) == record.key {
      return position
    }
  }

  none
}

// Whether it has `record`, given that its records are in order of their numbers.
pub fn Run.has_in_order(self, record: Record) -> Bool {
  claim if is_in_number_order(@contents()) { result == @contents().has(record) }

  var start: Size = 0, end = @size()
  while start < end {
    invariant if is_in_number_order(@contents()) {
      every at, each in @contents() { start <= at < end or each.number != record.number }
    }

    middle = start + (end - start) / 2
    number = @number_at(middle)
    if number == record.number { return @keys.at(middle) == record.key }
    if number < record.number { start = middle + 1 } else { end = middle }
  }

  false
}

// Returns the records at `positions`, whose keys are all in `bucket`.
pub fn Run.select(self, positions: [u16], bucket: KeyRange) -> Run {
  require positions.size > 0
  proved require every position in positions {
    position < @size() and bucket.low <= @keys.numbers()[position] <= bucket.high
  }

  claim result.contents() == positions.map(position => @contents()[position])

  Run { keys: @keys.select(positions, bucket), records: @records.select(positions, @records.span) }
}

// Counts the records from position `start` up to `end` whose keys are in `range`.
pub inline fn Run.count_in(self, start: Size, end: Size, range: KeyRange) -> Size {
  require start <= end <= @size()
  claim result == scan(@contents()[start..end], range.low, range.high).size

  @keys.count_in(start, end, range)
}

pub fn Run.count_below(self, cut: Int) -> Size {
  claim result == @contents().count(record => record.key < cut)

  @count_in(0, @size(), @keys.span.below(cut) else return 0)
}

// Counts each record in its key's band, whose number is how many of `cuts` are at or below that
// key.
pub fn Run.add_to_bands(self, cuts: [Int], edit bands: List<Size>) {
  proved require are_rising(cuts), bands.size == cuts.size + 1
  claim bands.size == old bands.size
  claim every band, size in bands {
    size == (old bands)[band] + count_in_band(@contents(), cuts, band)
  }

  for position in 0..@size() {
    invariant bands.size == old bands.size and every band, size in bands {
      size == (old bands)[band] + count_in_band(@contents()[..position], cuts, band)
    }

    key = @keys.at(position)
    bands[cuts.partition_point(cut => cut <= key)] += 1
  }
}

// Adds the records from position `start` up to `end` to `found`.
pub fn Run.collect(self, start: Size, end: Size, edit found: List<RecordNumber>) {
  require start <= end <= @size()
  claim found == old found + numbers_of(@contents()[start..end])

  @records.add_offsets(start, end, 0, edit found)
}

// Adds just those whose keys are in `range`.
pub fn Run.collect_in(
  self,
  start: Size,
  end: Size,
  range: KeyRange,
  edit found: List<RecordNumber>,
) {
  require start <= end <= @size()
  claim found == old found + numbers_of(scan(@contents()[start..end], range.low, range.high))

  if range.covers(@keys.span) {
    @collect(start, end, edit found)
  } else {
    proof scans_agree(self, start, end, range)
    @keys.collect_in(start, end, range, @records, edit found)
  }
}

proof fn columns_line_up(runs: [Run]) {
  spec keys = runs.flat_map(run => run.keys.numbers())
  spec numbers = runs.flat_map(run => run.records.numbers())

  claim keys.size == contents_of(runs).size and numbers.size == keys.size
  claim every at, record in contents_of(runs) {
    record == Record { number: u32.wrap(numbers[at]), key: keys[at] }
  }

  if runs.size > 0 { columns_line_up(runs[..runs.size - 1]) }
}

proof fn scans_agree(run: Run, start: Int, end: Int, range: KeyRange) {
  spec found = scan(run.contents()[start..end], range.low, range.high)

  require 0 <= start <= end <= run.size()

  claim found.size == run.keys.numbers()[start..end].count(key => range.low <= key <= range.high)
  claim numbers_of(found)
    == flagged(run.records.numbers(), in_range(run.keys.numbers(), range), start, end)

  if start < end { scans_agree(run, start, end - 1, range) }
}

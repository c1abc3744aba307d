// Some records and their keys, packed.

import ./key_range { KeyRange }
import ./packed { Packed }

// A record's position in the column that was indexed, counting from 0.
pub type RecordNumber = u32

// The lists are apart so that a count reads only keys.
pub data Run { keys: Packed, records: Packed } where keys.size == records.size

pub spec fn Run.is_valid(self) -> Bool {
  0 <= @records.span.low and @records.span.high <= u32.max_value()
}

pub fn Run.join(runs: [Run]) -> Run {
  require runs.size > 0

  Run { keys: Packed.join(runs, run => run.keys), records: Packed.join(runs, run => run.records) }
}

pub fn Run.size(self) -> Size { @keys.size }

// Returns the records at `positions`, whose keys are all in `bucket`.
pub fn Run.select(self, positions: [u16], bucket: KeyRange) -> Run {
  require positions.size > 0

  Run { keys: @keys.select(positions, bucket), records: @records.select(positions, @records.span) }
}

// Adds the records from position `start` up to `end` to `found`.
pub fn Run.collect(self, start: Size, end: Size, edit found: List<RecordNumber>) {
  @records.add_offsets(start, end, 0, edit found)
}

// Adds just those whose keys are in `range`.
pub fn Run.collect_in(
  self,
  start: Size,
  end: Size,
  range: KeyRange,
  edit found: List<RecordNumber>,
) {
  if range.covers(@keys.span) {
    @collect(start, end, edit found)
  } else {
    @keys.collect_in(start, end, range, @records, edit found)
  }
}

// One piece of the array, and its scans. A piece never changes.

part partition, proofs/piece

import parallel
import ./grid { Grid }
import ./key_range { KeyRange, hull_is_span, is_span_of }
import ./packed { Packed }
import ./plan {
  Arrangement, Plan, bucket_has_neighbors, has_a_bucket, max_batch_size, positions_find_scan,
}
import ./record {
  Record, are_counts_below, are_rising, bands_subtract, count_in_band, is_in_number_order,
  is_scan_of, keys_of, records_of, scan, scan_keeps_order,
}
import ./run { Run, contents_of }
import ./section {
  Section, adding_a_section, all_contents, make_up, passing_no_records, sections_are_a_scan,
}
import ./shelf { Shelf }

pub const max_records = 1 << 32

// The most records that are partitioned at once. Tests make it small.
pub type BatchSize = Int where 1 <= it <= max_batch_size

// It has a run for each batch of the piece that it came from, so the records of one run have
// numbers that are close together, and pack well.
pub type Piece {
  pub readonly runs: List<Run>,
  pub readonly span: KeyRange,  // From the least key to the greatest.
  pub readonly size: Size,
  batch_size: BatchSize,
}
  claim @runs.size > 0 and every each in @runs { each.size() <= @batch_size }
  claim @size == contents_of(@runs).size and is_span_of(@span, keys_of(contents_of(@runs)))

pub spec fn Piece.contents(self) -> [Record] {
  opaque

  claim result.size == @size and is_span_of(@span, keys_of(result))

  contents_of(@runs)
}

// Returns a whole column as one piece.
pub fn Piece.of_column(column: [Int], batch_size: BatchSize = max_batch_size) -> Piece {
  require 0 < column.size <= max_records
  claim result.contents() == records_of(column)

  runs = parallel.filled_by(
    column.size.ceil_div(batch_size),
    batch => batch_of_column(column, batch, batch_size),
  )

  proof batches_make_up(runs, records_of(column), batch_size)
  Piece.of_runs(runs, batch_size)
}

fn batch_of_column(column: [Int], batch: Size, batch_size: BatchSize) -> Run {
  require batch * batch_size < column.size
  claim is_batch_of(result, records_of(column), batch, batch_size)

  keys = Packed.of(column.chunk_up_to(batch, batch_size))
  Run { record_numbers: Packed.counting_from(batch * batch_size, keys.size), keys }
}

fn Piece.of_runs(take runs: List<Run>, batch_size: BatchSize) -> Piece {
  require runs.size > 0
  proved require every each in runs { each.size() <= batch_size }
  claim result.contents() == contents_of(runs) and result.batch_size == batch_size

  var span = runs[0].keys.span
  for at, each in runs {
    invariant if at == 0 {
      span == runs[0].keys.span
    } else {
      is_span_of(span, keys_of(contents_of(runs[..at])))
    }

    proof hull_is_span(span, keys_of(contents_of(runs[..at])), each.keys.span, each.keys.numbers())
    span = span.hull(each.keys.span)
  }

  proof sizes_add_up(runs)
  Piece { span, size: runs.sum(each => each.size()), runs, batch_size }
}

// A crack keeps records in order of their numbers, so this needs no scan.
pub fn Piece.has(self, record: Record) -> Bool {
  claim if is_in_number_order(@contents()) { result == @contents().has(record) }

  at = @runs.partition_point(each => each.number_at(each.size() - 1) < record.number)
  prove if is_in_number_order(@contents()) { is_only_run_for(@runs, at, record) } by {
    only_one_run_can_have(@runs, at, record)
  }

  @runs.get(at) is some(nearest) and nearest.has_in_order(record)
}

pub fn Piece.count_in(self, range: KeyRange) -> Size {
  claim result == scan(@contents(), range.low, range.high).size

  var count = 0
  for each in @runs { count += each.count_in(0, each.size(), range) }

  count
}

// Counts the records whose keys are below each of `cuts`, which rise.
pub fn Piece.count_below_each(self, cuts: [Int]) -> List<Size> {
  proved require are_rising(cuts)
  claim are_counts_below(result, @contents(), cuts)

  var bands = List<Size>.filled(cuts.size + 1, 0)
  for done, each in @runs {
    invariant bands.size == cuts.size + 1 and every band, size in bands {
      size == count_in_band(contents_of(@runs[..done]), cuts, band)
    }

    each.add_to_bands(cuts, edit bands)
  }

  var counts = List<Size>(), total = 0
  for band in 0..cuts.size {
    invariant total == (counts.last() else 0)

    proof bands_subtract(@contents(), cuts, band)
    total += bands[band]
    counts.push(total)
  }

  counts
}

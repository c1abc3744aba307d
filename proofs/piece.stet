// The terms and the lemmas that the proofs about pieces and cracks need.

part of piece

spec fn is_batch_of(run: Run, records: [Record], batch: Int, batch_size: Int) -> Bool {
  spec (start, end) = (batch * batch_size, min(batch * batch_size + batch_size, records.size))
  0 <= start <= end and run.contents() == records[start..end]
}

proof fn batches_make_up(runs: [Run], records: [Record], batch_size: Int) {
  require batch_size > 0,
    every batch, each in runs { is_batch_of(each, records, batch, batch_size) }
  claim contents_of(runs) == records[..min(runs.size * batch_size, records.size)]
  claim every each in runs { each.size() <= batch_size }

  if runs.size > 0 { batches_make_up(runs[..runs.size - 1], records, batch_size) }
}

proof fn sizes_add_up(runs: [Run]) {
  claim runs.sum(each => each.size()) == contents_of(runs).size
}

// How a tally counts the column's records below each of its edges.

part of cracking

// Cracks the pieces that contain a tally's edges, and returns how many of the column's records are
// below each edge.
fn crack_edges(index: port Index, edges: [Int]) -> List<Size> fails CancelReason uses tasks {
  proved require are_rising(edges)
  claim every keys: List<Int> {
    if succeeds and answers_are_true_to(records_of(keys)) {
      are_counts_below(result, records_of(keys), edges)
    }
  }

  var below = List<Size>()
  while below.size < edges.size {
    remaining = edges[below.size..]
    if crack_at(index, remaining[0]) is some(unsplit) {
      below.append(scan_edges(index, unsplit, remaining))
    } else {
      below.push(count_sections_below(index, remaining[0]))
    }
  }

  below
}

// Does the same for the leading edges that are inside `unsplit`, and releases it. It takes them all
// at once, or a single tally could use up a piece's rest.
fn scan_edges(index: port Index, unsplit: Unsplit, edges: [Int]) -> List<Size> uses tasks {
  proved require edges.size > 0, are_rising(edges)
  claim result.size <= edges.size
  claim every keys: List<Int> {
    if answers_are_true_to(records_of(keys))
        and unsplit.section.is_part_of(records_of(keys))
        and unsplit.section.span().straddles(edges[0]) {
      are_counts_below(result, records_of(keys), edges[..result.size])
    }
  }

  span = unsplit.section.span()
  inside = edges[..edges.partition_point(edge => edge <= span.high)]
  scanned = unsplit.section.count_below_each(inside)
  unsplit.release(index)
  start = count_sections_below(index, span.low)
  below: List<Size> = scanned.map(size => start + size)
  prove every keys: List<Int> {
    if answers_are_true_to(records_of(keys))
        and unsplit.section.is_part_of(records_of(keys))
        and span.straddles(edges[0]) {
      are_counts_below(below, records_of(keys), inside)
    }
  } by {
    counts_carry_on(records_of(keys), unsplit.section, inside, scanned, below)
  }

  below
}

// The keys have to be separated at `cut`.
fn count_sections_below(index: port Index, cut: Int) -> Size {
  claim every keys: List<Int> {
    if answers_are_true_to(records_of(keys)) { result == count_below(records_of(keys), cut) }
  }

  ask_for_count(index, all_keys.below(cut) else return 0)
}

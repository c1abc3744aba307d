// Lemmas about sections that make up a list of records.

part of section

pub proof fn adding_a_section(
  sections: [Section],
  whole: [Record],
  low: Int,
  done: Int,
  next: Section,
  high: Int,
) {
  require make_up(sections, whole, low, done), is_scan_of(next.contents(), whole, done + 1, high)
  require low - 1 <= done < next.span().low, next.span().high <= high
  claim make_up(sections + [next], whole, low, high)

  spec found = scan(whole, done + 1, high)
  permutation_has_same_items(next.contents(), found)
  prove every record in found { next.span().low <= record.key <= next.span().high }
  prove every record in whole {
    (done < record.key <= high) == (next.span().low <= record.key <= next.span().high)
  }

  prove scan(whole, next.span().low, next.span().high) == found
  prove next.is_part_of(whole)
  spec all = sections + [next]
  prove every record in scan(whole, low, high) {
    any each in all { each.span().low <= record.key <= each.span().high }
  } by {
    if record.key <= done {
      prove scan(whole, low, done).has(record)
    } else {
      prove all[sections.size].span().low <= record.key <= all[sections.size].span().high
    }
  }
}

pub proof fn passing_no_records(
  sections: [Section],
  whole: [Record],
  low: Int,
  done: Int,
  high: Int,
) {
  require make_up(sections, whole, low, done), done <= high, scan(whole, done + 1, high).size == 0
  claim make_up(sections, whole, low, high)

  prove scan(whole, low, high) == scan(whole, low, done)
}

pub proof fn sections_are_a_scan(sections: [Section], whole: [Record], low: Int, high: Int) {
  require make_up(sections, whole, low, high)
  decreases sections.size
  claim is_scan_of(all_contents(sections), whole, low, high)
  claim sections.sum(each => each.size()) == scan(whole, low, high).size

  if sections.last() is some(last) {
    spec (earlier, span) = (sections[..sections.size - 1], last.span())
    dropping_sections(sections, whole, low, high, sections.size - 1)
    sections_are_a_scan(earlier, whole, low, span.low - 1)
    prove every record in whole { not (span.high < record.key <= high) }
    prove scan(whole, low, high) == scan(whole, low, span.high)
    scans_join(
      whole,
      all_contents(earlier),
      low,
      span.low - 1,
      last.contents(),
      span.low,
      span.high,
    )
    prove all_contents(sections) == all_contents(earlier) + last.contents()
  } else {
    prove scan(whole, low, high).size == 0
  }

  prove is_scan_of(all_contents(sections), whole, low, high)
  permutation_size(all_contents(sections), scan(whole, low, high))
  prove sections.sum(each => each.size()) == all_contents(sections).size
}

pub proof fn dropping_sections(
  sections: [Section],
  whole: [Record],
  low: Int,
  high: Int,
  end: Int,
) {
  require make_up(sections, whole, low, high), 0 <= end < sections.size
  claim make_up(sections[..end], whole, low, sections[end].span().low - 1)

  prove every record in scan(whole, low, sections[end].span().low - 1) {
    any each in sections[..end] { each.span().low <= record.key <= each.span().high }
  } by {
    prove scan(whole, low, high).has(record)
  }
}

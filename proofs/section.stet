// Lemmas about sections that make up a list of records.

part of section

pub proof fn adding_a_section(
  sections: [Section],
  whole: [Record],
  low: Int,
  done: Int,
  next: Section,
  high: Int,
) {
  require make_up(sections, whole, low, done), is_scan_of(next.contents(), whole, done + 1, high)
  require low - 1 <= done < next.span().low, next.span().high <= high
  claim make_up(sections + [next], whole, low, high)
}

pub proof fn passing_no_records(
  sections: [Section],
  whole: [Record],
  low: Int,
  done: Int,
  high: Int,
) {
  require make_up(sections, whole, low, done), done <= high, scan(whole, done + 1, high).size == 0
  claim make_up(sections, whole, low, high)
}

pub proof fn sections_are_a_scan(sections: [Section], whole: [Record], low: Int, high: Int) {
  require make_up(sections, whole, low, high)
  decreases sections.size
  claim is_scan_of(all_contents(sections), whole, low, high)
  claim sections.sum(each => each.size()) == scan(whole, low, high).size

  if sections.last() is some(last) {
    spec (earlier, span) = (sections[..sections.size - 1], last.span())
    sections_are_a_scan(earlier, whole, low, span.low - 1)
    scans_join(
      whole,
      all_contents(earlier),
      low,
      span.low - 1,
      last.contents(),
      span.low,
      span.high,
    )
  }
}

pub proof fn dropping_sections(
  sections: [Section],
  whole: [Record],
  low: Int,
  high: Int,
  end: Int,
) {
  require make_up(sections, whole, low, high), 0 <= end < sections.size
  claim make_up(sections[..end], whole, low, sections[end].span().low - 1)
}

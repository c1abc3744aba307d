// The questions that a query's or an update's result rests on, and what its proof assumes of their
// answers.
//
// A claim can't name a call through a port parameter, so each of them has a function here. Calls
// that no result rests on, such as those that release a latch, go straight to the port.

part of cracking

// Whether every answer so far about the column has been true of its `records`. Each line is a claim
// that's proved of Index's method, but a port doesn't pass those claims on to its callers.
spec fn answers_are_true_to(records: [Record]) -> Bool {
  (every ask_across(_, cut) returned across { across.is_true_to(records, cut) })
    and (every ask_for_latch(_, request) returned admission {
      admission.is_true_to(records, request.cut)
    })
    and (every ask_for_section_with(_, key) returned section {
      is_section_with(section, records, key)
    })
    and (every ask_for_count(_, range) returned size {
      size == scan(records, range.low, range.high).size
    })
    and (every ask_for_stretch(_, range) returned stretch { stretch.is_true_to(records, range) })
}

// Whether those that depend on updates have also been true of `roll`.
spec fn answers_are_true_at(records: [Record], roll: [Int?]) -> Bool {
  answers_are_true_to(records)
    and (every ask_for_delta returned latest { latest.is_between(records, roll) })
    and (every ask_for_settled_count(_, range) returned settled {
      settled is none or settled == plain_count(roll, range.low, range.high)
    })
}

// Whether at most one answer has depended on updates, so that none can have come between two.
spec fn has_seen_one_moment() -> Bool {
  ask_for_delta.calls.size <= 1
    and ask_for_settled_count.calls.size <= 1
    and not (ask_for_delta called and ask_for_settled_count returned some(_))
}

// Whether each commit has been of a delta that leads to `after`, in place of one that led to
// `before`.
spec fn has_committed(records: [Record], before: [Int?], after: [Int?]) -> Bool {
  every ask_to_commit(_, replaced, latest) returned _ {
    replaced.is_between(records, before) and latest.is_between(records, after)
  }
}

fn ask_across(index: port Index, cut: Int) -> Across { index.across(cut) }

// Only the request's mode can change.
fn ask_for_latch(index: port Index, edit request: Request) -> Admission uses tasks {
  claim request.cut == old request.cut

  var asked = copy request
  admission = index.try_latch(edit asked)
  request.mode = asked.mode
  admission
}

fn ask_for_settled_count(index: port Index, range: KeyRange) -> Size? {
  index.count_if_settled(range)
}

fn ask_for_count(index: port Index, range: KeyRange) -> Size { index.count_ending_in(range) }

fn ask_for_stretch(index: port Index, range: KeyRange) -> Stretch { index.first_stretch_of(range) }

fn ask_for_section_with(index: port Index, key: Int) -> Section? { index.section_with(key) }

fn ask_for_delta(index: port Index) -> Delta { index.current_delta() }

fn ask_to_commit(index: port Index, before: Delta, after: Delta) uses tasks {
  index.commit(before, after)
}

// Whether the latest answer about a bound was that `cut` is inside a piece that can be split.
spec fn was_just_seen_splittable_at(cut: Int) -> Bool {
  last ask_across(_, asked) returned :splittable and asked == cut
}

// Whether the answers, if they're true of any column, have shown that no section lies across either
// end of `range`.
spec fn was_seen_separated_around(range: KeyRange) -> Bool {
  every keys: List<Int> {
    if answers_are_true_to(records_of(keys)) {
      was_seen_separated_at(range.low)
        and (range.high == Int.max_value() or was_seen_separated_at(range.high + 1))
    }
  }
}

spec fn was_seen_separated_above(key: Int) -> Bool {
  key == Int.max_value() or was_seen_separated_at(key + 1)
}

// Whether an answer has shown a gap at `cut`, or a section that begins or ends there.
spec fn was_seen_separated_at(cut: Int) -> Bool {
  (any ask_across(_, asked) returned :nothing { asked == cut })
    or (any ask_across returned :small(section) { borders(section.span(), cut) })
    or (any ask_for_latch returned :granted(piece) { borders(piece.span, cut) })
    or (any ask_for_stretch returned stretch { borders(stretch.span, cut) })
}

spec fn borders(span: KeyRange, cut: Int) -> Bool { cut == span.low or cut == span.high + 1 }

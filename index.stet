// The state that calls share. That's the directory of pieces, their latches, the cracks that are
// under way, what updates have changed, and whose turn it is to update.
//
// Every method, here and in admission.stet, runs under the port's lock. So none of them partitions
// a piece, or scans any but a very small one. Queries do that between calls.

part of cracking

// Scanning this many keys takes about as long as handing their piece to the query would.
const max_scan_under_lock = 2048

// A list is given this many sections at a time, since a range may have millions.
const max_stretch_size = 64

pub type CrowdSize = Int where it >= 1

pub data Options {
  // A piece with fewer records than this is never split, and is scanned instead.
  min_piece_size: Size = 512,

  // A piece is crowded when this many queries are partitioning it or waiting to. A query that finds
  // it so leaves that bound uncracked, and scans beside other readers.
  crowd_size: CrowdSize = 2,
}

pub data Stats {
  record_count: Size,
  piece_count: Size,
  skipped_cracks: Int,  // How often a query has found a piece crowded, or scanned it as it rested.
}

pub port type Index {
  options: Options,
  directory: Directory,
  delta: Delta,
  update_turns: Turns = Turns.new(),

  // The latches that are held or waited for, by their pieces' spans. An idle one is stored only if
  // its piece has rested.
  latches: Map<KeyRange, Latch> = Map(),

  // The large cracks that are under way, by their pieces' spans.
  cracks: Map<KeyRange, Teamwork> = Map(),
  skipped_cracks: Int = 0,
}
  // A shelf's pieces are all below the minimum size.
  claim every key: Int {
    if @directory.section_ending_at(key) is some(section) {
      section.shelves_only_below(@options.min_piece_size)
    }
  }

  claim every method {
    @directory.records == old @directory.records and @options == old @options
  }
  claim every method except [split] { identical(@directory, old @directory) }

  // No crack, rest or release can lose an update.
  claim every method except [commit] { identical(@delta, old @delta) }

  // A shelf, or a piece below the minimum size, is never split or changed.
  claim every method {
    every key: Int {
      if (old @directory).section_ending_at(key) is some(section)
          and (section is :shelf(_) or section.size() < @options.min_piece_size) {
        identical(@directory.section_ending_at(key), some(section))
      }
    }
  }

  // A piece's rest is remembered until it's split, and only a query that asks for a latch changes
  // one.
  claim every method except [split, try_latch] {
    every span, earlier in old @latches {
      if earlier.has_rested() {
        @latches.get(span) is some(latch)
          and latch.rest_length == earlier.rest_length
          and latch.scans_left == earlier.scans_left
      }
    }
  }

  // Keys that have been separated stay so.
  claim every method {
    every cut: Int {
      if (old @directory).is_separated_at(cut) { @directory.is_separated_at(cut) }
    }
  }

// What lies across a cut.
internal type Across =
  | nothing
  | small(Section)  // It will never have a writer, so it can be read without asking.
  | splittable

// The first few sections of a range, and the part of it that they take up.
internal data Stretch { span: KeyRange, sections: List<Section> }

spec fn Stretch.is_true_to(self, records: [Record], range: KeyRange) -> Bool {
  @span.low == range.low
    and @span.high <= range.high
    and make_up(@sections, records, @span.low, @span.high)
}

// Whether any section in an answer lies across `cut`, and has all of `records` that it should.
spec fn Across.is_true_to(self, records: [Record], cut: Int) -> Bool {
  :small(section) = self else return true
  section.span().low < cut <= section.span().high and section.is_part_of(records)
}

spec fn is_section_with(answer: Section?, records: [Record], key: Int) -> Bool {
  if answer is some(section) {
    section.span().low <= key <= section.span().high
      and section.is_part_of(records)
      and section.is_searchable()
  } else {
    every record in records { record.key != key }
  }
}

spec fn Index.is_separated_around(self, span: KeyRange) -> Bool {
  @directory.is_separated_at(span.low) and @directory.is_separated_at(span.high + 1)
}

pub fn Index.stats(self) -> Stats {
  claim every roll: List<Int?> {
    if @delta.is_between(@directory.records, roll) {
      result.record_count == roll.count(slot => slot is not none)
    }
  }

  Stats {
    record_count: @directory.record_count + @delta.growth(),
    piece_count: @directory.piece_count,
    skipped_cracks: @skipped_cracks,
  }
}

internal fn Index.min_piece_size(self) -> Size { @options.min_piece_size }

internal fn Index.across(self, cut: Int) -> Across {
  claim result.is_true_to(@directory.records, cut)
  claim if result is :nothing { @directory.is_separated_at(cut) }
  claim if result is :small(section) { @is_separated_around(section.span()) }

  // A query is sent to a latch only if its bound is inside a piece that can be split.
  claim (result is :splittable)
    == (@directory.section_across(cut) is :piece(piece) and piece.size >= @options.min_piece_size)

  section = @directory.section_across(cut) else return :nothing
  if section is :piece(piece) and @options.may_split(piece.size) { return :splittable }
  :small(section)
}

// Counts a range at once if no piece at its bounds can be split, as is soon true of most ranges.
internal fn Index.count_if_settled(self, range: KeyRange) -> Size? {
  claim every roll: List<Int?> {
    if result is some(count) and @delta.is_between(@directory.records, roll) {
      count == plain_count(roll, range.low, range.high)
    }
  }

  (try @count_column_if_settled(range)) + @delta.growth_in(range)
}

// The same for the column as it was indexed.
internal fn Index.count_column_if_settled(self, range: KeyRange) -> Size? {
  if @options.min_piece_size > max_scan_under_lock { return none }
  @directory.count_by_small_scans(range, @options.min_piece_size)
}

// Invites a piece's waiters to help crack it. The caller holds its latch to write, as it does for
// `writers_share` and `end_crack`.
internal fn Index.begin_crack(edit self, take crack: Frozen<Crack>) uses tasks {
  span = crack.whole.span
  @cracks[span] = Teamwork.new(crack)
  @held_latch(span).changed.wake_all()
}

// Returns none once every batch has been handed in.
internal fn Index.writers_share(edit self, span: KeyRange) -> Share? {
  is_alone = @held_latch(span).has_one_query()
  edit work = @cracks.get(span) else panic("the writer has begun its crack")
  work.take_share(is_alone) else work.unfinished_share()
}

internal fn Index.end_crack(edit self, span: KeyRange) -> Teamwork {
  @cracks.swap_remove(span) else panic("the writer has begun its crack")
}

// It does nothing if the writer has finished without these batches.
internal fn Index.hand_in(edit self, take share: DealtShare) {
  if edit @cracks.get(share.crack.whole.span) is some(work) { work.hand_in(share) }
}

// Replaces a piece whose latch `writer` holds to write, which releases that latch.
internal fn Index.split(edit self, writer: Ticket, split: Split) uses tasks {
  claim (old @latches).get(split.whole.span) is some(latch) and latch.is_written_by(writer)

  latch = @latches.swap_remove(split.whole.span) else panic("a piece is split only under its latch")
  if not latch.is_written_by(writer) { panic("only a piece's writer splits it") }
  if not @options.may_split(split.whole.size) { panic("a small piece is never split") }
  if split.min_piece_size != @options.min_piece_size { panic("a crack keeps to the minimum size") }
  @directory.split(split)
  latch.dissolve()
}

internal fn Index.count_ending_in(self, range: KeyRange) -> Size {
  claim result == scan(@directory.records, range.low, range.high).size

  @directory.count_ending_in(range)
}

internal fn Index.first_stretch_of(self, range: KeyRange) -> Stretch {
  claim result.is_true_to(@directory.records, range) and @is_separated_around(result.span)

  span = @directory.start_of(range, max_stretch_size)
  Stretch { span, sections: @directory.sections_ending_in(span) }
}

internal fn Index.section_with(self, key: Int) -> Section? {
  claim is_section_with(result, @directory.records, key)

  @directory.section_with(key)
}

internal fn Index.current_delta(self) -> Delta {
  claim identical(result, @delta)

  @delta
}

internal fn Index.try_turn(edit self, edit bid: Bid) -> Verdict uses tasks {
  claim identical(self, Index { ..old self, update_turns: @update_turns })

  @update_turns.clear_abandoned()
  @update_turns.try_take(edit bid)
}

internal fn Index.end_turn(edit self) uses tasks {
  claim identical(self, Index { ..old self, update_turns: @update_turns })

  @update_turns.end_turn()
}

internal fn Index.is_next(self, arrival: Int) -> Bool { @update_turns.is_next(arrival) }

// It's for a waiter that's slow, or that's giving up. The latter may be the only one that a stop
// has woken.
internal fn Index.pass_over(edit self, arrival: Int) uses tasks {
  claim identical(self, Index { ..old self, update_turns: @update_turns })

  @update_turns.clear_abandoned()
  @update_turns.pass_over(arrival)
}

// This is the moment at which an update takes effect. The caller has had the turn since it read
// `before`.
internal fn Index.commit(edit self, before: Delta, take after: Delta) uses tasks {
  claim identical(before, old @delta) and identical(@delta, after)

  // It changes no piece, latch, rest or crack.
  claim identical(self, Index { ..old self, delta: @delta })

  // Comparing a Frozen with itself doesn't look inside it.
  if before != @delta { panic("an update starts from the one before it") }
  @delta = after

  // No limit can interrupt this method, so an update is never stopped between these two steps.
  tasks.mark_side_effect()
}

fn Index.held_latch(self, span: KeyRange) -> read Latch {
  @latches.get(span) else panic("a piece is cracked only under its latch")
}

fn Options.may_split(self, piece_size: Size) -> Bool { piece_size >= @min_piece_size }

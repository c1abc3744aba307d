// Shares out the batches of a large crack, so that the queries that wait for it can help.
//
// The writer never waits for a helper. Once every batch has been taken, it deals any that haven't
// been handed in itself, so a helper that's slow or stopped holds nothing up.

import ./piece { Crack, Dealt, Split }

// A writer's first share is enough to keep a few idle cores busy, if no other query turns up.
const first_share_alone = 4

pub type Teamwork {
  crack: Frozen<Crack>,
  dealt: List<Dealt?>,
  taken: Size = 0,  // How many batches have been given out.
}
  // Whoever hands in a batch, and however late, it's that batch of this crack.
  claim @dealt.size == @crack.batch_count()
  claim every at, slot in @dealt {
    if slot is some(batch) { @crack.deals(at, batch) }
  }

// The batches from `first` up to `end`.
pub data Share { crack: Frozen<Crack>, first: Size, end: Size }

// A share's batches, once they've been dealt.
pub type DealtShare { pub readonly crack: Frozen<Crack>, first: Size, batches: List<Dealt> }
  claim every at, batch in @batches { @crack.deals(@first + at, batch) }

pub fn Share.deal(self) -> DealtShare {
  DealtShare { crack: @crack, first: @first, batches: @crack.deal(@first, @end) }
}

pub fn Teamwork.new(take crack: Frozen<Crack>) -> Teamwork {
  Teamwork { dealt: List<Dealt?>.filled(crack.batch_count(), none), crack }
}

// Returns batches that nobody has taken yet. A query that's alone gets more each time.
pub fn Teamwork.take_share(edit self, is_alone: Bool) -> Share? {
  first = @taken
  @taken = min(first + if is_alone { max(first, first_share_alone) } else { 1 }, @dealt.size)
  if first < @taken { Share { crack: @crack, first, end: @taken } } else { none }
}

// Returns a batch that hasn't been handed in.
pub fn Teamwork.unfinished_share(self) -> Share? {
  first = try @dealt.find_where(batch => batch is none)
  Share { crack: @crack, first, end: first + 1 }
}

pub fn Teamwork.hand_in(edit self, take share: DealtShare) {
  // A share that outlasted a stopped writer may have been dealt for other buckets. Comparing a
  // Frozen with itself doesn't look inside it.
  if share.crack != @crack { return }

  DealtShare { first, batches, .. } = take share
  for at, batch in take batches { @dealt[first + at] = batch }
}

pub fn Teamwork.finish(take self) -> Split {
  Teamwork { crack, dealt, .. } = take self
  var all = List<Dealt>()
  for batch in take dealt { all.push(batch else panic("every batch has been handed in")) }
  crack.finish(all)
}

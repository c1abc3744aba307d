// A reader-writer latch that serves queries in the order that they ask.
//
// It keeps only the line of queries, and who holds it follows from that: the first in line does,
// and so does every reader that has only readers ahead of it. Its methods never wait, so they can
// run under the index's lock.

import tasks { Notify }

pub type Mode = read | write

// Tells one request from all others. `Notify.new` never repeats a value, on any core.
pub type Ticket = Notify

// A panic or a limit can stop a unit of work, such as a server's request, before it releases its
// turn. `end_wake` then wakes a waiter, which clears the turn away.
data Turn { ticket: Ticket, mode: Mode, unit: tasks.UnitId, end_wake: tasks.EndWake }

pub type Latch {
  line: List<Turn>,
  pub readonly changed: Notify,  // Woken when a waiter should ask again.
}
  // No ticket is in the line twice.
  claim every later in 0..@line.size {
    every earlier in 0..later { @line[earlier].ticket != @line[later].ticket }
  }

  // Queries that stay in the line keep their order and their modes. So nobody gets ahead of a
  // holder, which has the latch until it leaves.
  claim every method {
    every one: Ticket {
      if (old self).mode_of(one) is some(before) and @mode_of(one) is some(now) { now == before }
    }
  }
  claim every method {
    every one: Ticket {
      every other: Ticket {
        if (old self).is_ahead(one, other) { not @is_ahead(other, one) }
      }
    }
  }
  claim every method {
    every one: Ticket {
      if (old self).is_held_with(one) and @mode_of(one) is not none { @is_held_with(one) }
    }
  }

pub spec fn Latch.mode_of(self, ticket: Ticket) -> Mode? {
  if @place_of(ticket) is some(at) { @line[at].mode } else { none }
}

spec fn Latch.is_ahead(self, one: Ticket, other: Ticket) -> Bool {
  @place_of(one) is some(first) and @place_of(other) is some(second) and first < second
}

pub spec fn Latch.is_held_with(self, ticket: Ticket) -> Bool {
  @place_of(ticket) is some(at) and @is_held_by(at)
}

pub fn Latch.new() -> Latch { Latch { line: [], changed: Notify.new() } }

pub fn Latch.is_idle(self) -> Bool { @line.is_empty() }

pub fn Latch.has_one_query(self) -> Bool { @line.size == 1 }

// Whether `ticket` holds the latch to write, in which case nobody else holds it.
pub fn Latch.is_written_by(self, ticket: Ticket) -> Bool {
  claim result == (@place_of(ticket) is some(at) and @line[at].mode is :write and @is_held_by(at))
  claim if result {
    every place in 0..@line.size { @is_held_by(place) == (@place_of(ticket) == place) }
  }

  @line.first() is some(turn) and turn.ticket == ticket and turn.mode is :write
}

// A ticket that isn't in the line yet has the whole line ahead of it.
pub fn Latch.writers_ahead_of(self, ticket: Ticket) -> Size {
  place = @place_of(ticket) else @line.size
  @line[..place].count(turn => turn.mode is :write)
}

// Joins the line, unless the ticket is in it already, and returns whether it holds the latch.
pub fn Latch.try_acquire(edit self, ticket: Ticket, mode: Mode) -> Bool {
  claim @place_of(ticket) is some(at) and @line[at].ticket == ticket and result == @is_held_by(at)

  // Nobody jumps the line.
  claim if (old @line).any(turn => turn.ticket == ticket) {
    identical(@line, old @line)
  } else {
    @line.last() is some(last) and last.mode == mode and identical(@line, old @line + [last])
  }

  place = @place_of(ticket) else {
    end_wake = @changed.wake_one_at_end()
    @line.push(Turn { ticket, mode, unit: tasks.current_unit(), end_wake })
    @line.size - 1
  }

  @is_held_by(place)
}

// Gives up the latch, or a place in its line. It does nothing for a ticket that has neither.
pub fn Latch.release(edit self, ticket: Ticket) {
  // Only that ticket leaves, and the rest stay in order.
  claim identical(@line, (old @line).filter(turn => turn.ticket != ticket))

  place = @place_of(ticket) else return
  @line.remove(place).end_wake.cancel()
  if not @is_idle() { @changed.wake_all() }
}

// Removes the turns of queries that were stopped.
pub fn Latch.clear_abandoned(edit self) {
  size_before = @line.size
  @line.retain(turn => not turn.unit.has_ended())
  if @line.size < size_before { @changed.wake_all() }
}

// Ends the latch of a piece that has been split, and sends its waiters to find their new pieces.
pub fn Latch.dissolve(take self) {
  for turn in @line { turn.end_wake.cancel() }

  // The first in line is the writer that split the piece.
  if @line.size > 1 { @changed.wake_all() }
}

fn Latch.place_of(self, ticket: Ticket) -> Int? { @line.find_where(turn => turn.ticket == ticket) }

fn Latch.is_held_by(self, place: Int) -> Bool {
  require 0 <= place < @line.size

  place == 0 or @line[..place + 1].all(turn => turn.mode is :read)
}

pub proof fn only_readers_share(latch: Latch, one: Int, other: Int) {
  require 0 <= one < other < latch.line.size
  claim if latch.is_held_by(one) and latch.is_held_by(other) {
    latch.line[one].mode is :read and latch.line[other].mode is :read
  }
}

pub proof fn readers_wait_only_for_writers(latch: Latch, place: Int) {
  require 0 <= place < latch.line.size
  claim if latch.line[place].mode is :read and not latch.is_held_by(place) {
    any ahead in 0..place { latch.line[ahead].mode is :write }
  }
}

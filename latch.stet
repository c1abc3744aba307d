// A reader-writer latch that serves queries in the order that they ask.
//
// It keeps the line of queries, and who holds it follows from that: the first in line does, and so
// does every reader that has only readers ahead of it. Its methods never wait, so they can run
// under the index's lock.
//
// If a writer is stopped while it's cracking, the piece *rests*: the next few queries that ask to
// write are served as readers. Otherwise a limit that's too tight for a crack would stop them all.

part proofs/latch

import tasks { Notify }

const first_rest_length = 16

pub type Mode = read | write

// Tells one request from all others. `Notify.new` never repeats a value, on any core.
pub type Ticket = Notify

// A panic or a limit can stop a unit of work, such as a server's request, before it releases its
// turn. `end_wake` then wakes a waiter, which clears the turn away.
data Turn {
  ticket: Ticket,
  mode: Mode,
  unit: tasks.UnitId,
  end_wake: tasks.EndWake,
  is_cracking: Bool = false,  // Whether it has been told that it holds the latch to write.
}

pub type Latch {
  line: List<Turn>,
  pub readonly changed: Notify,       // Woken when a waiter should ask again.
  pub readonly rest_length: Int = 0,  // That of the latest rest, or 0 if there has been none.

  // How many of the turns that ask to write will read instead, from the head of the line. Each is
  // counted off only when it's given the latch, since it may leave before then.
  pub readonly scans_left: Int = 0,
}
  claim 0 <= @scans_left <= @rest_length

  // A query cracks only at the head of the line, and never while the piece rests.
  claim every at, turn in @line {
    if turn.is_cracking { at == 0 and turn.mode is :write and @scans_left == 0 }
  }

  // No ticket is in the line twice.
  claim every later in 0..@line.size {
    every earlier in 0..later { @line[earlier].ticket != @line[later].ticket }
  }

  // Queries that stay in the line keep their order, and their modes unless a rest makes them
  // readers. So nobody gets ahead of a holder, which has the latch until it leaves.
  claim every method {
    every one: Ticket {
      if (old self).mode_of(one) is some(before) and @mode_of(one) is some(now) {
        now == before or (now is :read and @scans_left > 0)
      }
    }
  }
  claim every method {
    every one: Ticket {
      every other: Ticket {
        if (old self).is_ahead(one, other) { not @is_ahead(other, one) }
      }
    }
  }
  claim every method {
    every one: Ticket {
      if (old self).is_held_with(one) and @mode_of(one) is not none { @is_held_with(one) }
    }
  }

  // Only a stopped crack begins a rest, and only a query that's given the latch shortens one.
  claim every method except [clear_abandoned] { @rest_length == old @rest_length }
  claim every method except [clear_abandoned, try_acquire] { @scans_left == old @scans_left }

pub spec fn Latch.mode_of(self, ticket: Ticket) -> Mode? {
  if @place_of(ticket) is some(at) { @mode_at(at) } else { none }
}

spec fn Latch.is_ahead(self, one: Ticket, other: Ticket) -> Bool {
  @place_of(one) is some(first) and @place_of(other) is some(second) and first < second
}

pub spec fn Latch.is_held_with(self, ticket: Ticket) -> Bool {
  @place_of(ticket) is some(at) and @is_held_by(at)
}

// Whether `ticket` has been given the latch to write, and hasn't left.
pub spec fn Latch.is_cracked_with(self, ticket: Ticket) -> Bool {
  @place_of(ticket) is some(at) and @line[at].is_cracking
}

pub fn Latch.new() -> Latch { Latch { line: [], changed: Notify.new() } }

pub fn Latch.is_idle(self) -> Bool { @line.is_empty() }

pub fn Latch.has_rested(self) -> Bool { @rest_length > 0 }

pub fn Latch.has_one_query(self) -> Bool { @line.size == 1 }

// Whether `ticket` holds the latch to write, in which case nobody else holds it.
pub fn Latch.is_written_by(self, ticket: Ticket) -> Bool {
  claim result == (@place_of(ticket) is some(at) and @mode_at(at) is :write and @is_held_by(at))
  claim if result {
    every place in 0..@line.size { @is_held_by(place) == (@place_of(ticket) == place) }
  }

  @line.first() is some(turn) and turn.ticket == ticket and @mode_at(0) is :write
}

// A ticket that isn't in the line yet has the whole line ahead of it.
pub fn Latch.writers_ahead_of(self, ticket: Ticket) -> Size {
  @writers_before(@place_of(ticket) else @line.size)
}

// Joins the line, unless the ticket is in it already, and returns whether it holds the latch. If
// the piece is resting, it holds it to read, whichever `mode` it asked for.
pub fn Latch.try_acquire(edit self, ticket: Ticket, mode: Mode) -> Bool {
  claim @place_of(ticket) is some(at) and @line[at].ticket == ticket and result == @is_held_by(at)

  // Nobody jumps the line.
  claim @line.size == old @line.size + Int((old self).mode_of(ticket) is none)
  claim every at, turn in old @line {
    @line[at].ticket == turn.ticket and (turn.ticket == ticket or identical(@line[at], turn))
  }

  claim if (old self).mode_of(ticket) is none {
    @mode_of(ticket) == if old @scans_left > 0 and result { :read } else { mode }
  }

  // A query that would have cracked a resting piece counts toward the rest once, when it's given
  // the latch. Once the rest is over, it cracks.
  spec asked = if (old self).place_of(ticket) is some(at) { (old @line)[at].mode } else { mode }
  claim if result and asked is :write and old @scans_left > 0 {
    @scans_left == old @scans_left - 1 and @place_of(ticket) is some(at) and @line[at].mode is :read
  } else {
    @scans_left == old @scans_left and @is_cracked_with(ticket) == (result and asked is :write)
  }

  place = @place_of(ticket) else {
    end_wake = @changed.wake_one_at_end()
    @line.push(Turn { ticket, mode, unit: tasks.current_unit(), end_wake })
    @line.size - 1
  }

  if not @is_held_by(place) { return false }
  if @line[place].mode is :write {
    if @scans_left > 0 {
      @scans_left -= 1
      @line[place].mode = :read
    } else {
      @line[place].is_cracking = true
    }
  }

  true
}

// Gives up the latch, or a place in its line. It does nothing for a ticket that has neither.
pub fn Latch.release(edit self, ticket: Ticket) {
  // Only that ticket leaves, and the rest stay in order.
  claim identical(@line, (old @line).filter(turn => turn.ticket != ticket))

  place = @place_of(ticket) else return
  @line.remove(place).end_wake.cancel()
  if not @is_idle() { @changed.wake_all() }
}

// Removes the turns of queries that were stopped. Returns whether one of them was cracking, in
// which case a rest begins.
pub fn Latch.clear_abandoned(edit self) -> Bool {
  claim result
    == ((old @line).any(turn => turn.is_cracking) and not @line.any(turn => turn.is_cracking))
  claim if result {
    @rest_length == (if old @rest_length == 0 { 16 } else { 2 * old @rest_length })
      and @scans_left == @rest_length
  } else {
    @rest_length == old @rest_length and @scans_left == old @scans_left
  }

  (size_before, was_being_cracked) = (@line.size, @is_being_cracked())
  spec before = @line
  @line.retain(turn => not turn.unit.has_ended())
  prove every at, turn in @line {
    writers_up_to(@line, turn.ticket) <= writers_up_to(before, turn.ticket)
  } by {
    leaving_adds_no_writer(before, @line, at)
  }

  if @line.size < size_before { @changed.wake_all() }
  if not was_being_cracked or @is_being_cracked() { return false }

  @rest_length = if @has_rested() { 2 * @rest_length } else { first_rest_length }
  @scans_left = @rest_length
  true
}

// Ends the latch of a piece that has been split, and sends its waiters to find their new pieces.
pub fn Latch.dissolve(take self) {
  for turn in @line { turn.end_wake.cancel() }

  // The first in line is the writer that split the piece.
  if @line.size > 1 { @changed.wake_all() }
}

fn Latch.place_of(self, ticket: Ticket) -> Int? { @line.find_where(turn => turn.ticket == ticket) }

fn Latch.is_being_cracked(self) -> Bool { @line.first() is some(turn) and turn.is_cracking }

// Counts the writers ahead of `place`, apart from those that a rest makes readers.
fn Latch.writers_before(self, place: Int) -> Size {
  require 0 <= place <= @line.size

  max(@line[..place].count(turn => turn.mode is :write) - @scans_left, 0)
}

fn Latch.mode_at(self, place: Int) -> Mode {
  require 0 <= place < @line.size

  if @writers_before(place + 1) == 0 { :read } else { @line[place].mode }
}

fn Latch.is_held_by(self, place: Int) -> Bool {
  require 0 <= place < @line.size

  place == 0 or @writers_before(place + 1) == 0
}

pub proof fn only_readers_share(latch: Latch, one: Int, other: Int) {
  require 0 <= one < other < latch.line.size
  claim if latch.is_held_by(one) and latch.is_held_by(other) {
    latch.mode_at(one) is :read and latch.mode_at(other) is :read
  }

  // Outside a rest, they both asked to read.
  claim if latch.is_held_by(one) and latch.is_held_by(other) and latch.scans_left == 0 {
    latch.line[one].mode is :read and latch.line[other].mode is :read
  }
}

// The queries that a rest is for all hold the latch together.
pub proof fn nobody_waits_to_scan(latch: Latch, place: Int) {
  require 0 <= place < latch.line.size
  claim if latch.line[..place + 1].count(turn => turn.mode is :write) <= latch.scans_left {
    latch.is_held_by(place) and latch.mode_at(place) is :read
  }
}

pub proof fn readers_wait_only_for_writers(latch: Latch, place: Int) {
  require 0 <= place < latch.line.size
  claim if latch.mode_at(place) is :read and not latch.is_held_by(place) {
    any ahead in 0..place { latch.mode_at(ahead) is :write }
  }

  if place > 0 { readers_wait_only_for_writers(latch, place - 1) }
}

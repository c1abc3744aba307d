// A reader-writer latch that keeps a line of the queries that hold it or are waiting for it.
//
// A query is given the latch only as it asks, and never while it waits, since its thread may be too
// busy to use it. Its methods never wait, so they can run under the index's lock.
//
// If a writer is stopped while it's cracking, the piece *rests*: the next few queries that ask to
// write are served as readers. Otherwise a limit that's too tight for a crack would stop them all.

import tasks { Notify }

const first_rest_length = 16

pub type Mode = read | write

// Tells one request from all others. `Notify.new` never repeats a value, on any core.
pub type Ticket = Notify

// One query's place in the line. A panic or a limit can stop its unit of work, such as a server's
// request, before it leaves. `end_wake` then wakes a waiter, which clears the place away.
data Place {
  ticket: Ticket,
  mode: Mode,
  unit: tasks.UnitId,
  end_wake: tasks.EndWake,
  is_holding: Bool = false,  // Whether it has been told that it holds the latch.
}

fn Place.is_cracking(self) -> Bool { @is_holding and @mode is :write }

pub type Latch {
  line: List<Place>,
  pub readonly changed: Notify,       // Woken when a waiter should ask again.
  pub readonly rest_length: Int = 0,  // That of the latest rest, or 0 if there has been none.

  // How many more queries that ask to write will be given the latch to read instead.
  pub readonly scans_left: Int = 0,
}
  claim 0 <= @scans_left <= @rest_length

  // Only readers share the latch, and nobody cracks while the piece rests.
  claim every at, place in @line {
    if place.is_cracking() {
      @scans_left == 0 and every position, other in @line { other.is_holding == (position == at) }
    }
  }

  // No ticket is in the line twice.
  claim every later in 0..@line.size {
    every earlier in 0..later { @line[earlier].ticket != @line[later].ticket }
  }

  // Queries that stay in the line keep their order, and their modes unless a rest makes them
  // readers. A holder has the latch until it leaves.
  claim every method {
    every one: Ticket {
      if (old self).mode_of(one) is some(before) and @mode_of(one) is some(now) {
        now == before or (now is :read and old @scans_left > 0)
      }
    }
  }
  claim every method {
    every one: Ticket {
      every other: Ticket {
        if (old self).is_ahead(one, other) { not @is_ahead(other, one) }
      }
    }
  }
  claim every method {
    every one: Ticket {
      if (old self).is_held_with(one) and @mode_of(one) is not none { @is_held_with(one) }
    }
  }

  // Nobody comes to hold the latch without asking.
  claim every method except [try_acquire] {
    every one: Ticket {
      if @is_held_with(one) { (old self).is_held_with(one) }
    }
  }

  // Only a stopped crack begins a rest, and only a query that's given the latch shortens one.
  claim every method except [clear_abandoned] { @rest_length == old @rest_length }
  claim every method except [clear_abandoned, try_acquire] { @scans_left == old @scans_left }

pub spec fn Latch.mode_of(self, ticket: Ticket) -> Mode? {
  if @position_of(ticket) is some(at) { @line[at].mode } else { none }
}

spec fn Latch.is_ahead(self, one: Ticket, other: Ticket) -> Bool {
  @position_of(one) is some(first) and @position_of(other) is some(second) and first < second
}

pub spec fn Latch.is_held_with(self, ticket: Ticket) -> Bool {
  @position_of(ticket) is some(at) and @line[at].is_holding
}

pub fn Latch.new() -> Latch { Latch { line: [], changed: Notify.new() } }

pub fn Latch.is_idle(self) -> Bool { @line.is_empty() }

pub fn Latch.is_resting(self) -> Bool { @scans_left > 0 }

pub fn Latch.has_rested(self) -> Bool { @rest_length > 0 }

pub fn Latch.has_one_query(self) -> Bool { @line.size == 1 }

// Whether `ticket` is in the line to read, whether it holds the latch or is waiting.
pub fn Latch.has_reader(self, ticket: Ticket) -> Bool {
  claim result == (@mode_of(ticket) is :read)

  @position_of(ticket) is some(at) and @line[at].mode is :read
}

// Whether `ticket` holds the latch to write, in which case nobody else holds it.
pub fn Latch.is_written_by(self, ticket: Ticket) -> Bool {
  claim result == (@is_held_with(ticket) and @mode_of(ticket) is :write)
  claim if result {
    @scans_left == 0 and every place in @line { place.is_holding == (place.ticket == ticket) }
  }

  @position_of(ticket) is some(at) and @line[at].is_cracking()
}

// Counts the writers that a query would join the line behind. One that has joined it has no crowd.
pub fn Latch.crowd_for(self, ticket: Ticket) -> Size {
  if @position_of(ticket) is none { @writers_before(@line.size) } else { 0 }
}

// Joins the line, unless the ticket is in it already, and returns whether it holds the latch. If
// the piece is resting, it holds it to read, whichever `mode` it asked for.
pub fn Latch.try_acquire(edit self, ticket: Ticket, mode: Mode) -> Bool {
  spec asked = (old self).mode_of(ticket) else mode

  claim @mode_of(ticket) is not none and result == @is_held_with(ticket)

  // It joins at the end, and nobody else's place changes.
  claim @line.size == old @line.size + Int((old self).mode_of(ticket) is none)
  claim every at, place in old @line {
    @line[at].ticket == place.ticket and (place.ticket == ticket or identical(@line[at], place))
  }

  // Queries that are only waiting never keep one waiting. Nobody waits during a rest, and a reader
  // waits only if there's a writer.
  claim result or ((old @line).any(place => place.is_holding) and old @scans_left == 0)
  claim result or asked is :write or (old @line).any(place => place.mode is :write)

  // A query that would have cracked a resting piece counts toward the rest once, when it's given
  // the latch. Once the rest is over, it cracks.
  claim if asked is :write and old @scans_left > 0 {
    @scans_left == old @scans_left - 1 and @mode_of(ticket) is :read
  } else {
    @scans_left == old @scans_left and @mode_of(ticket) == asked
  }

  position = @position_of(ticket) else {
    end_wake = @changed.wake_one_at_end()
    @line.push(Place { ticket, mode, unit: tasks.current_unit(), end_wake })
    @line.size - 1
  }

  if @line[position].is_holding { return true }
  if @line[position].mode is :read {
    if @is_being_cracked() or @writers_before(position) > 0 { return false }
  } else if @is_resting() {
    @scans_left -= 1
    @line[position].mode = :read
  } else if @line.any(place => place.is_holding) {
    return false
  }

  @line[position].is_holding = true
  true
}

// Gives up the latch, or a place in its line. It does nothing for a ticket that has neither.
pub fn Latch.release(edit self, ticket: Ticket) {
  // Only that ticket leaves, and the others stay in order.
  claim identical(@line, (old @line).filter(place => place.ticket != ticket))

  position = @position_of(ticket) else return
  @line.remove(position).end_wake.cancel()
  if not @is_idle() { @changed.wake_all() }
}

// Removes the places of queries that were stopped. Returns whether one of them was cracking, in
// which case a rest begins.
pub fn Latch.clear_abandoned(edit self) -> Bool {
  claim result == ((old self).is_being_cracked() and not @is_being_cracked())
  claim if result {
    @rest_length == (if old @rest_length == 0 { 16 } else { 2 * old @rest_length })
      and @scans_left == @rest_length
  } else {
    @rest_length == old @rest_length and @scans_left == old @scans_left
  }

  (size_before, was_being_cracked) = (@line.size, @is_being_cracked())
  @line.retain(place => not place.unit.has_ended())
  if @line.size < size_before { @changed.wake_all() }
  if not was_being_cracked or @is_being_cracked() { return false }

  @rest_length = if @has_rested() { 2 * @rest_length } else { first_rest_length }
  @scans_left = @rest_length
  true
}

// Ends the latch of a piece that has been split, and sends its waiters to find their new pieces.
pub fn Latch.dissolve(take self) {
  for place in @line { place.end_wake.cancel() }

  // One of them is the writer that split the piece.
  if @line.size > 1 { @changed.wake_all() }
}

fn Latch.position_of(self, ticket: Ticket) -> Int? {
  @line.find_where(place => place.ticket == ticket)
}

fn Latch.is_being_cracked(self) -> Bool { @line.any(place => place.is_cracking()) }

// Counts the writers ahead of `position` that are about to crack the piece. None is during a rest.
//
// Nor do they count while the first in line has yet to take the latch, and nobody else is cracking.
// Readers may then pass them. But they make no crowd either, so new queries stay writers, the
// readers run out, and one of the writers cracks the piece.
fn Latch.writers_before(self, position: Int) -> Size {
  require 0 <= position <= @line.size

  is_moving = (@line.first() is some(first) and first.is_holding) or @is_being_cracked()
  if is_moving and not @is_resting() {
    @line[..position].count(place => place.mode is :write)
  } else {
    0
  }
}

// Lets updates take turns.
//
// A turn is never handed to a waiter, whose thread may be too busy to use it. It goes to whichever
// update asks while it's free. So that this starves nobody, the update that has waited longest is
// *next*, and others pass it with only so many changes. They then *give way*, and if it doesn't
// come promptly they pass it over, until it asks again.
//
// Its methods never wait, so they can run under the index's lock.

import tasks { Notify }

// Waking a waiter can take as long as making this many changes.
const max_changes_past = 1024

// How long an update gives way. That's enough for a free thread to be woken and given a core.
pub const patience = 10ms

// One update's request for a turn. `arrival` counts up from 1, and is set when it first asks.
pub data Bid { change_count: Size, arrival: Int? = none }

pub type Verdict =
  | granted
  | wait_for(Notify)  // It's woken when the present turn ends.
  | give_way_to(Waiter)

// `served` is woken when it's no longer next.
pub data Waiter { arrival: Int, unit: tasks.UnitId, served: Notify }

// If a panic or a limit stops its unit of work, `end_wake` wakes a waiter, which clears it away.
data Holder { unit: tasks.UnitId, ended: Notify, end_wake: tasks.EndWake, is_awaited: Bool = false }

pub type Turns {
  holder: Holder? = none,
  next: Waiter? = none,
  changes_past: Size = 0,  // Those of the later updates that have passed `next`.
  arrivals: Int = 0,
}
  claim @changes_past <= 1024

pub fn Turns.new() -> Turns { Turns {} }

pub fn Turns.is_next(self, arrival: Int) -> Bool { @next?.arrival == arrival }

// A waiter calls this each time that it's woken.
pub fn Turns.try_take(edit self, edit bid: Bid) -> Verdict {
  // An update waits without a limit only for one that has the turn, and never shares that.
  claim (result is :wait_for(_)) == (old @holder is not none)
  claim (@holder is none) == (result is :give_way_to(_))

  // The next update keeps its place until it's served, or one that has waited longer asks. All that
  // pass it are counted.
  claim if old @next is some(first) and bid.arrival is some(arrival) and first.arrival < arrival {
    identical(@next, old @next)
      and @changes_past == old @changes_past + if result is :granted { bid.change_count } else { 0 }
  } else {
    result is :granted or (result is :wait_for(_) and @next?.arrival == bid.arrival)
  }

  if bid.arrival is none { @arrivals += 1 }
  arrival = bid.arrival else @arrivals
  bid.arrival = arrival
  if edit @holder is some(holder) {
    holder.is_awaited = true
    ended = holder.ended
    if not (@next is some(first) and first.arrival <= arrival) {
      @dismiss_next()
      @next = Waiter { arrival, unit: tasks.current_unit(), served: Notify.new() }
    }

    return :wait_for(ended)
  }

  if @next is some(first) and first.arrival < arrival {
    if bid.change_count > max_changes_past - @changes_past { return :give_way_to(first) }
    @changes_past += bid.change_count
  }

  @pass_over(arrival)
  ended = Notify.new()
  @holder = Holder { unit: tasks.current_unit(), ended, end_wake: ended.wake_one_at_end() }
  :granted
}

pub fn Turns.end_turn(edit self) {
  holder = @holder.take() else panic("only an update that has the turn ends it")
  holder.end_wake.cancel()
  if holder.is_awaited { holder.ended.wake_all() }
}

// Stops keeping the turn for this update, if it's next.
pub fn Turns.pass_over(edit self, arrival: Int) {
  if @is_next(arrival) { @dismiss_next() }
}

// Forgets any update that was stopped.
pub fn Turns.clear_abandoned(edit self) {
  if @holder is some(holder) and holder.unit.has_ended() { @end_turn() }
  if @next is some(first) and first.unit.has_ended() { @dismiss_next() }
}

fn Turns.dismiss_next(edit self) {
  if @next.take() is some(first) { first.served.wake_all() }
  @changes_past = 0
}

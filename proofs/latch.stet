// The terms and the lemmas that the proofs about a latch need.

part of latch

spec fn place_in(line: [Turn], ticket: Ticket) -> Int {
  line.find_where(turn => turn.ticket == ticket) else -1
}

spec fn writers_up_to(line: [Turn], ticket: Ticket) -> Int {
  line[..place_in(line, ticket) + 1].count(turn => turn.mode is :write)
}

proof fn leaving_adds_no_writer(before: [Turn], after: [Turn], at: Int) {
  require 0 <= at < after.size
  require every turn in after {
    place_in(before, turn.ticket) >= 0 and before[place_in(before, turn.ticket)].mode == turn.mode
  }

  require every later in 1..after.size {
    place_in(before, after[later - 1].ticket) < place_in(before, after[later].ticket)
  }

  claim after[..at + 1].count(turn => turn.mode is :write)
    <= writers_up_to(before, after[at].ticket)

  if at > 0 { leaving_adds_no_writer(before, after, at - 1) }
}

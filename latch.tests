// Has each ticket ask, one after another, and returns which of them hold the latch.
fn Latch.ask(edit self, tickets: [Ticket], modes: [Mode]) -> List<Bool> {
  var answers = List<Bool>()
  for at, mode in modes { answers.push(@try_acquire(tickets[at], mode)) }
  answers
}

fn new_tickets() -> List<Ticket> { List.filled_by(4, _ => Ticket.new()) }

test "readers share a latch, and a writer holds it alone" {
  (first, second) = (each(Mode.all), each(Mode.all))
  var latch = Latch.new()
  expect latch.ask(new_tickets(), [first, second]) == [true, first is :read and second is :read]
}

test "a reader doesn't overtake a writer that's waiting for the first in line" {
  var latch = Latch.new()
  tickets = new_tickets()
  modes: List<Mode> = [:read, :write, :read, :read]
  expect latch.ask(tickets, modes) == [true, false, false, false]
  latch.release(tickets[0])
  expect latch.ask(tickets[1..], modes[1..]) == [true, false, false]
  latch.release(tickets[1])
  expect latch.ask(tickets[2..], modes[2..]) == [true, true]
}

test "a free latch goes to whoever asks first, however many are waiting" {
  modes: List<Mode> = [:write, each(Mode.all), each(Mode.all), each(Mode.all)]
  var latch = Latch.new()
  tickets = new_tickets()
  expect latch.ask(tickets, modes[..3]) == [true, false, false]
  latch.release(tickets[0])
  first = each(1..4)
  expect latch.try_acquire(tickets[first], modes[first])
  expect latch.is_written_by(tickets[first]) == (modes[first] is :write)
}

test "a writer that gives up lets in the readers behind it" {
  var latch = Latch.new()
  tickets = new_tickets()
  expect latch.ask(tickets, [:read, :write, :read]) == [true, false, false]
  latch.release(tickets[1])
  expect latch.try_acquire(tickets[2], :read)
  for ticket in tickets { latch.release(ticket) }
  expect latch.is_idle()
}

test "only a writer that has been given the latch is writing" {
  (first, second) = (each(Mode.all), each(Mode.all))
  var latch = Latch.new()
  tickets = new_tickets()
  _ = latch.ask(tickets, [first, second])
  expect tickets.map(ticket => latch.is_written_by(ticket))
    == [first is :write, false, false, false]
}

fn step(steps: Size) -> State { State { steps, checksum: u64(steps) } }
fn ready(ticket: Ticket) -> Seat { Seat { machine: ticket, ticket, is_ready: true } }
fn joining(ticket: Ticket) -> Seat { Seat { ..ready(ticket), is_ready: false } }

fn stream_to(seats: [Seat]) -> Stream {
  var stream = Stream.new()
  stream.set_seats(seats, 0s)
  stream
}

test "a line with no shadows acknowledges each step once" {
  var stream = stream_to([])
  expect stream.acknowledge(step(1)) == step(1)
  expect stream.acknowledge(step(1)) is none
}

test "the slowest ready shadow decides what's acknowledged" {
  var stream = stream_to([ready(1), ready(2)])
  stream.confirm(1, step(5), 0s)
  expect stream.acknowledge(step(6)) is none
  stream.confirm(2, step(3), 0s)
  stream.confirm(2, step(2), 0s)  // This one was overtaken.
  expect stream.acknowledge(step(6)) == step(3)

  stream.set_seats([ready(1)], 0s)
  expect stream.acknowledge(step(6)) == step(5)
}

test "a new shadow is waited for from its first answer, and then catches up" {
  var stream = stream_to([joining(1)])
  expect stream.acknowledge(step(5)) == step(5)
  stream.confirm(1, step(4), 0s)
  expect stream.caught_up().is_empty() and stream.acknowledge(step(7)) is none
  stream.confirm(1, step(6), 0s)
  expect stream.caught_up() == [1] and stream.acknowledge(step(7)) == step(6)
}

test "what a machine confirmed under an old ticket doesn't count for its new one" {
  var stream = stream_to([ready(1)])
  stream.confirm(1, step(5), 0s)
  stream.set_seats([Seat { machine: 1, ticket: 2, is_ready: false }], 0s)
  stream.confirm(1, step(6), 0s)
  expect stream.caught_up().is_empty()
}

test "a shadow stalls unless it confirms something new" {
  var stream = stream_to([ready(1), ready(2)])
  stream.confirm(1, step(1), 0s)
  stream.confirm(1, step(1), 400ms)
  stream.confirm(2, step(1), 400ms)
  expect stream.stalled(499ms).is_empty() and stream.stalled(500ms) == [1]
  stream.resume(2s)
  expect stream.stalled(2s).is_empty()
}

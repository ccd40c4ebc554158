import ./protocol { Lease, Seat }

fn state_at(steps: Size) -> State { State { steps, checksum: u64(steps) } }

// Orders to shadow lines 0 and 1, under ticket 7.
fn orders_at(asked_at: Duration, take grant: Grant? = none, lease: Lease = 1s) -> Orders {
  Orders { boot: 0, asked_at, lease, tickets: Map.of_pairs([(0, 7), (1, 7)]), grant }
}

fn grant_of(line: LineId, term: Term) -> Grant { Grant { line, term, shadows: [] } }

fn update_of(line: LineId, term: Term, steps: Size) -> Update {
  Update { line, ticket: 7, version: Version { term, state: state_at(steps) } }
}

// A spare that has step 5 of both lines.
fn shadowing_spare() -> Machine {
  var spare = Machine.spare()
  _ = spare.obey(orders_at(0s), 0s)
  for line in 0..2 {
    expect spare.follow(update_of(line, 1, 5)) == update_of(line, 1, 5)
  }

  spare
}

test "a spare takes over from the newest state that it was sent" {
  var spare = shadowing_spare()
  expect spare.follow(update_of(0, 1, 4)) is none
  expect spare.receive(1s, :coordinator, :orders(orders_at(1s, grant_of(0, 2))))
    == [:start(0, state_at(5))]
}

test "a new owner's state replaces a longer one from the old owner" {
  var spare = shadowing_spare()
  expect spare.follow(update_of(0, 2, 3)) is not none
  expect spare.follow(update_of(0, 1, 9)) is none
  expect spare.obey(orders_at(1s, grant_of(0, 3)), 1s) == (0, state_at(3))
}

test "authority ends one lease after it was asked for, however late it came" {
  var spare = shadowing_spare()
  _ = spare.obey(orders_at(1s, grant_of(0, 2)), 1900ms)
  expect spare.tick(1999ms, 0).any(effect => effect is :step(0, _, _))
  expect spare.tick(2s, 0) == [:send(:coordinator, :heartbeat(Heartbeat { boot: 0, sent_at: 2s }))]

  expect spare.obey(orders_at(3s, grant_of(0, 2)), 3s) is none  // It resumes, and doesn't restart.
  expect spare.authority(3s) == 0
}

test "authority lasts for the lease in the newest orders, whether that's longer or shorter" (
  first: Lease,
  second: Lease,
) {
  var spare = shadowing_spare()
  _ = spare.obey(orders_at(1s, grant_of(0, 2), first), 1s + first - 1us)
  expect spare.authority(1s + first - 1us) == 0 and spare.authority(1s + first) is none

  spare = shadowing_spare()
  _ = spare.obey(orders_at(1s, grant_of(0, 2), first), 1s)
  _ = spare.obey(orders_at(1050ms, grant_of(0, 2), second), 1050ms)
  expect spare.authority(1050ms + second - 1us) == 0 and spare.authority(1050ms + second) is none
}

test "a short lease that's nearly over leaves half a second of a long one, but a recall doesn't" {
  var spare = shadowing_spare()
  _ = spare.obey(orders_at(1s, grant_of(0, 2), 10s), 1s)
  (asked_at, grant, ends_at) =
    each((5s, grant_of(0, 2), 6490ms), (9900ms, grant_of(0, 2), 11s), (5s, recall_of(0, 2), 5s))

  _ = spare.obey(orders_at(asked_at, grant, 1s), asked_at + 990ms)
  expect spare.run?.lease_end == ends_at
}

test "expired and overtaken orders are ignored" {
  var spare = shadowing_spare()
  expect spare.obey(orders_at(1s, grant_of(0, 2)), 2s) is none
  _ = spare.obey(orders_at(3s), 3s)
  expect spare.obey(orders_at(2900ms, grant_of(0, 2)), 3s) is none
  expect spare.authority(3s) is none
}

test "a spare that has rebooted can't be filled from old messages and take over" {
  var spare = shadowing_spare().rebooted()
  _ = spare.obey(orders_at(0s), 0s)
  expect spare.follow(update_of(0, 1, 1)) is none
  expect spare.obey(orders_at(1s, grant_of(0, 2)), 1s) is none
}

test "a new ticket begins with an empty copy" {
  var spare = shadowing_spare()
  _ = spare.obey(Orders { ..orders_at(1s), tickets: Map.of_pairs([(0, 8)]) }, 1s)
  expect spare.follow(update_of(0, 1, 6)) is none
  expect spare.replicas == Map.of_pairs([(0, Replica { ticket: 8, version: none })])
}

test "a spare leaves one line before it takes on another, and keeps the first one's state" {
  var spare = shadowing_spare()
  _ = spare.obey(orders_at(1s, grant_of(0, 2)), 1s)
  _ = spare.tick(1s, 0)
  expect spare.obey(orders_at(3s, grant_of(1, 2)), 3s) == (1, state_at(5))
  expect spare.authority(3s) == 1
  expect spare.obey(orders_at(5s, grant_of(0, 4)), 5s) is some((0, State { steps: 6, .. }))
}

test "an owner that missed its successor's term starts again from its own last step" {
  var spare = shadowing_spare()
  _ = spare.obey(orders_at(1s, grant_of(0, 2)), 1s)
  _ = spare.tick(1s, 0)
  expect spare.follow(update_of(0, 3, 9)) is none
  expect spare.obey(orders_at(5s, grant_of(0, 4)), 5s) is some((0, State { steps: 6, .. }))
}

test "a server acknowledges a step once its shadow confirms it in the same term" {
  var server = Machine.server(0)
  grant = Grant { line: 0, term: 1, shadows: [Seat { machine: 3, ticket: 7, is_ready: true }] }
  _ = server.obey(Orders { ..orders_at(0s, grant), tickets: Map.of_pairs([(0, 0)]) }, 0s)

  effects = server.tick(50ms, 1)
  [:step(0, _, state), :send(:machine(3), :update(update)), :send(:coordinator, _)] = effects else {
    panic("unexpected effects")
  }

  expect server.receive(60ms, :machine(3), :confirmation(update_of(0, 0, 1))).is_empty()
  expect server.receive(60ms, :machine(3), :confirmation(update)) == [:acknowledge(0, state)]
}

test "a pause isn't held against a shadow, but half a second of running without it is" {
  var spare = shadowing_spare()
  grant = Grant { line: 0, term: 2, shadows: [Seat { machine: 3, ticket: 8, is_ready: true }] }
  _ = spare.obey(orders_at(1s, grant), 1s)
  _ = spare.obey(orders_at(2s, grant), 2s)
  expect spare.run?.progress(2499ms).stalled.size == 0

  _ = spare.obey(orders_at(2400ms, grant), 2400ms)
  expect spare.run?.progress(2500ms).stalled.size == 1
}

fn recall_of(line: LineId, term: Term) -> Grant {
  Grant { ..grant_of(line, term), handback: :recalled }
}

test "a spare that's recalled stops at once, whatever older orders arrive, and says where" {
  var spare = shadowing_spare()
  _ = spare.obey(orders_at(1s, grant_of(0, 2)), 1s)
  _ = spare.tick(1s, 0)
  stop = Stop { line: 0, last: Version { term: 2, state: state_of(spare, 0) else State {} } }

  _ = spare.obey(orders_at(1100ms, recall_of(0, 2)), 1100ms)
  _ = spare.obey(orders_at(1050ms, grant_of(0, 2)), 1100ms)
  expect spare.authority(1100ms) is none and stop.last.state.steps == 6
  expect spare.tick(1150ms, 0)
    == [:send(:coordinator, :heartbeat(Heartbeat { boot: 0, sent_at: 1150ms, stop }))]

  // If the handback fails, it goes on from there in a new term.
  expect spare.obey(orders_at(1200ms, grant_of(0, 3)), 1200ms) == (0, stop.last.state)
  expect spare.authority(1200ms) == 0 and spare.stop() is none
}

test "a recall doesn't start a line" {
  var spare = shadowing_spare()
  expect spare.obey(orders_at(1s, recall_of(0, 2)), 1s) is none and spare.run is none
}

test "a line that's handed back goes on from the last step, though that was never streamed" {
  var server = shadowing_spare()
  grant = Grant { ..grant_of(0, 2), handback: :returning(Version { term: 1, state: state_at(7) }) }
  expect server.obey(orders_at(1s, grant), 1s) == (0, state_at(7))

  // The next grant says the same, and doesn't take it back there.
  _ = server.tick(1s, 0)
  expect server.obey(orders_at(1050ms, grant), 1050ms) is none and state_of(server, 0)?.steps == 8
}

// What the machine would go on from, for the tests of whole runs.
pub fn state_of(machine: Machine, line: LineId) -> State? {
  if machine.run is some(run) and run.line == line { return run.state }
  machine.replicas.get(line)?.version?.state
}

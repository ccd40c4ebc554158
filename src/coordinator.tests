import ./protocol { Progress, Stop }

const press: MachineId = 0
const weld: MachineId = 1
const north: MachineId = 2
const south: MachineId = 3

// Sends two heartbeats from each machine. A line's owner says that all its shadows have caught up.
fn Coordinator.hear(edit self, now: Duration, machines: [MachineId]) {
  for machine in machines {
    progress = @assigned_line[machine].map(line => Progress {
      line,
      term: @rosters[line].term,
      caught_up: @rosters[line].seats.map(seat => seat.ticket),
    })

    // A machine's clock doesn't go back when the coordinator's does.
    its_time = max(now, (@contacts[machine].sent_at else 0s) + 2ms)
    for sent_at in [its_time - 1ms, its_time] {
      _ = @answer(now, machine, Heartbeat { boot: 0, sent_at, progress })
    }
  }
}

// Hears the machines every 50ms, for the last half second up to `now`.
fn Coordinator.hear_steadily(edit self, now: Duration, machines: [MachineId]) {
  for count in reverse 0..=10 { @hear(now - 50ms * count, machines) }
}

// These machines are heard, and aren't running anything.
fn Coordinator.hear_idle(edit self, now: Duration, machines: [MachineId], stop: Stop? = none) {
  for machine in machines {
    sent_at = max(now, (@contacts[machine].sent_at else 0s) + 1ms)
    _ = @answer(now, machine, Heartbeat { boot: @contacts[machine].boot, sent_at, stop })
  }
}

// Hears these machines and ticks every 50ms, and returns when press is handed over.
fn Coordinator.handed_over_at(edit self, from: Duration, machines: [MachineId]) -> Duration {
  term = @rosters[0].term
  for count in 0..300 {
    @hear_idle(from + 50ms * count, machines)
    @tick(from + 50ms * count)
    if @rosters[0].term != term { return from + 50ms * count }
  }

  panic("press wasn't handed over")
}

fn Coordinator.owners(self) -> List<MachineId?> { @rosters.map(roster => roster.owner) }

// North is ready for both lines, and south for press alone. Everyone was last heard at 1s.
fn covered() -> Coordinator {
  var factory = Factory.new()
  factory.add_line("press", "p1")
  factory.add_line("weld", "w1")
  factory.add_spare("north", 2, [0, 1])
  factory.add_spare("south", 1, [0])

  var coordinator = Coordinator.new(factory)
  coordinator.hear(900ms, [press, weld, north, south])
  coordinator.tick(900ms)
  coordinator.hear(1s, [press, weld, north, south])
  expect coordinator.ready_spares(0, 1s) == [south, north]
    and coordinator.ready_spares(1, 1s) == [north]
  coordinator
}

test "a spare that has rebooted isn't ready, and its old heartbeats are ignored" {
  var coordinator = covered()
  coordinator.hear_steadily(2050ms, [south])
  _ = coordinator.answer(2100ms, south, Heartbeat { boot: 1, sent_at: 0s })
  expect coordinator.answer(2100ms, south, Heartbeat { boot: 0, sent_at: 2075ms }) is none
  coordinator.tick(2200ms)
  expect coordinator.owners() == [press, weld]
}

test "a server that has rebooted doesn't get its line back without the state" {
  var coordinator = covered()
  expect coordinator.answer(1100ms, press, Heartbeat { boot: 1, sent_at: 0s })
    == Orders { boot: 1, asked_at: 0s, lease: 1s, tickets: Map(), grant: none }
}

test "a repeated heartbeat doesn't renew a lease" {
  var coordinator = covered()
  expect coordinator.answer(2s, press, Heartbeat { boot: 0, sent_at: 1s }) is none
  expect coordinator.rosters[0].lease_end == 2200ms
}

test "a spare that's used up is released by its other lines" {
  var coordinator = covered()
  coordinator.hear_steadily(2100ms, [press, north, south])
  coordinator.tick(2200ms)
  coordinator.hear(2250ms, [press])
  expect coordinator.owners() == [press, north] and coordinator.tickets_of(north).keys() == [1]
}

test "after its own reboot, the coordinator waits out any lease that it may have granted" {
  var coordinator = covered()
  coordinator.reboot()
  coordinator.hear_steadily(1100ms, [north, south])
  coordinator.tick(1199ms)
  expect coordinator.owners() == [press, weld]
  coordinator.tick(1200ms)
  expect coordinator.owners() == [south, north]
}

test "one late heartbeat doesn't make a dead spare look ready" {
  var coordinator = covered()
  _ = coordinator.answer(2s, north, Heartbeat { boot: 0, sent_at: 1050ms })
  expect coordinator.ready_spares(1, 2s).is_empty()
}

// Line N's server is machine N, and the spares follow. Every spare is ready for all its lines.
fn covered_by(wiring: [List<LineId>], line_count: Size) -> Coordinator {
  var factory = Factory.new()
  for line in 0..line_count { factory.add_line("line{line}", "server{line}") }
  for id, lines in wiring { factory.add_spare("spare{id}", lines.size, lines) }

  var coordinator = Coordinator.new(factory)
  coordinator.fail_in_turn([], 800ms, 1s)
  coordinator
}

// Ticks until the given time. The failed machines are last heard at 1s, 1.05s and so on.
fn Coordinator.fail_in_turn(edit self, failed: [MachineId], from: Duration, until: Duration) {
  var now = from
  while now <= until {
    machines = List.filled_by(@contacts.size, id => Size(id))
    @hear(now, machines.filter(id => not (failed.find(id) is some(at) and now > 1s + 50ms * at)))
    @tick(now)
    now += 50ms
  }
}

// Spare N is wired to `width` lines, from line N * `stride` on.
table Wiring | spare_count: Size | stride: Size | width: Size {
  one_each   | 10_000            | 1            | 1
  shared     | 1000              | 10           | 10
  ring       | 5000              | 2            | 4
  chain      | 9999              | 1            | 2
}

test "a quiet tick doesn't take long in a factory of 10,000 lines, however it's wired" {
  set_time_limit(60s)
  wiring = each(Wiring.all)
  wires = List.filled_by(wiring.spare_count, spare => {
    List.filled_by(wiring.width, at => Size((spare * wiring.stride + at) % 10_000))
  })

  // One more line has no spare, and so is down for good.
  var coordinator = covered_by(wires, 10_001)
  machines = List.filled_by(coordinator.contacts.size, id => Size(id))
  coordinator.hear(2200ms, machines.filter(id => id != 10_000))
  for count in 1..=200 { coordinator.tick(2200ms + 1ms * count) }
  expect coordinator.rosters[10_000].is_down(2400ms)
  expect not coordinator.ready_spares(5000, 2400ms).is_empty()
}

// Press sends a heartbeat every 50ms from 1.05s until `last`, and then says at 1.5s that its
// shadows have stalled. The one that it sent last arrives at `arrives_at`.
fn is_believed(edit coordinator: Coordinator, last: Duration, arrives_at: Duration) -> Bool {
  var sent_at = 1050ms
  while sent_at <= last {
    now = if sent_at == last { arrives_at } else { sent_at }
    _ = coordinator.answer(now, press, Heartbeat { boot: 0, sent_at })
    sent_at += 50ms
  }

  progress = Progress { line: 0, term: 1, stalled: [1, 2, 3] }
  _ = coordinator.answer(1500ms, press, Heartbeat { boot: 0, sent_at: 1500ms, progress })
  coordinator.rosters[0].seats.size == 1
}

test "a shadow is dropped at the first word of a server that never lost touch" {
  var coordinator = covered()
  if each(false, true) { coordinator.reboot() }
  expect is_believed(edit coordinator, 1450ms, 1450ms)
}

test "a straggler that arrives during a server's outage doesn't hide it" {
  var coordinator = covered()
  expect not is_believed(edit coordinator, 1250ms, 1400ms)
}

test "a dead server's last heartbeat doesn't drop the spares that it says have stalled" {
  var coordinator = covered()
  coordinator.hear_steadily(1550ms, [press])
  progress = Progress { line: 0, term: 1, stalled: [1, 2, 3] }
  _ = coordinator.answer(2500ms, press, Heartbeat { boot: 0, sent_at: 1600ms, progress })
  expect coordinator.rosters[0].seats.size == 3
}

// Both servers were last granted leases of 10s, at 2s.
fn on_long_leases() -> Coordinator {
  var coordinator = covered()
  coordinator.set_lease(10s)
  coordinator.hear(2s, [press, weld])
  coordinator
}

test "the lease that's set is granted, through a reboot too, and the wait is a fifth longer" {
  var coordinator = on_long_leases()
  (from, due_at) = each((2s, 14s), (0s, 12s))
  if from == 0s { coordinator.reboot() }
  expect coordinator.answer(from, weld, Heartbeat { boot: 0, sent_at: 3s })?.lease == 10s
  expect coordinator.handed_over_at(from, [south]) == due_at
}

test "a long lease is waited out though a shorter one follows it" {
  var coordinator = on_long_leases()
  coordinator.set_lease(1s)
  expect coordinator.answer(3s, press, Heartbeat { boot: 0, sent_at: 3s })?.lease == 1s
  expect coordinator.handed_over_at(3s, [south]) == 14s
}

test "after a reboot, the wait is what was left of a long lease's, or else that of the one set" {
  var coordinator = on_long_leases()
  coordinator.set_lease(2s)
  (crashed_at, due_at) = each((2s, 12s), (9s, 5s), (13s, 2400ms), (1h, 2400ms))
  if each(false, true) { coordinator.hear(crashed_at, [press]) }
  coordinator.tick(crashed_at)
  for _ in 0..each(1, 2) { coordinator.reboot() }
  expect coordinator.handed_over_at(0s, [south]) == due_at
}

test "a longer lease doesn't hold up the takeover of a line that was never granted it" {
  var coordinator = covered()
  coordinator.set_lease(60s)
  (from, due_at) = each((1s, 2200ms), (0s, 1200ms))
  coordinator.tick(1s)
  if from == 0s { coordinator.reboot() }
  expect coordinator.handed_over_at(from, [south]) == due_at
}

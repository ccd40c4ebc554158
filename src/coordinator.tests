import ./protocol { Progress, Stop }
import ./runs/factories {
  north, north_and_south, numbered_factory, p1, plan_for, press, south, w1, weld,
}

// Sends two heartbeats from each machine. A line's owner says that all its shadows have caught up.
fn Coordinator.hear(edit self, now: Duration, machines: [MachineId]) {
  for machine in machines {
    progress = @assigned_line[machine].map(line => Progress {
      line,
      term: @rosters[line].term,
      caught_up: @rosters[line].seats.map(seat => seat.ticket),
    })

    // A machine's clock doesn't go back when the coordinator's does.
    its_time = max(now, (@contacts[machine].sent_at else 0s) + 2ms)
    for sent_at in [its_time - 1ms, its_time] {
      _ = @answer(now, machine, Heartbeat { boot: 0, sent_at, progress })
    }
  }
}

// Hears the machines every 50ms, for the last half second up to `now`.
fn Coordinator.hear_steadily(edit self, now: Duration, machines: [MachineId]) {
  for count in reverse 0..=10 { @hear(now - 50ms * count, machines) }
}

// These machines are heard, and aren't running anything.
fn Coordinator.hear_idle(edit self, now: Duration, machines: [MachineId], stop: Stop? = none) {
  for machine in machines {
    sent_at = max(now, (@contacts[machine].sent_at else 0s) + 1ms)
    _ = @answer(now, machine, Heartbeat { boot: @contacts[machine].boot, sent_at, stop })
  }
}

// Hears these machines and ticks every 50ms, and returns when press is handed over.
fn Coordinator.handed_over_at(edit self, from: Duration, machines: [MachineId]) -> Duration {
  term = @rosters[press].term
  for count in 0..300 {
    @hear_idle(from + 50ms * count, machines)
    @tick(from + 50ms * count)
    if @rosters[press].term != term { return from + 50ms * count }
  }

  panic("press wasn't handed over")
}

fn Coordinator.owners(self) -> List<MachineId?> { @rosters.map(roster => roster.owner) }

// North is ready for both lines, and south for press alone. Everyone was last heard at 1s.
fn covered() -> Coordinator {
  var coordinator = Coordinator.new(plan_for(north_and_south).factory)
  coordinator.hear(900ms, [p1, w1, north, south])
  coordinator.tick(900ms)
  coordinator.hear(1s, [p1, w1, north, south])
  expect coordinator.ready_spares(press, 1s) == [south, north]
    and coordinator.ready_spares(weld, 1s) == [north]
  coordinator
}

// Line N's server is machine N, and the spares follow. Every spare is ready for all its lines.
fn covered_by(wiring: [List<LineId>], line_count: Size) -> Coordinator {
  factory = numbered_factory(line_count, wiring.map(lines => (Size(lines.size), lines)))
  var coordinator = Coordinator.new(factory)
  coordinator.fail_in_turn([], 800ms, 1s)
  coordinator
}

// Ticks until the given time. The failed machines are last heard at 1s, 1.05s and so on.
fn Coordinator.fail_in_turn(edit self, failed: [MachineId], from: Duration, until: Duration) {
  var now = from
  while now <= until {
    machines = List.filled_by(@contacts.size, id => Size(id))
    @hear(now, machines.filter(id => not (failed.find(id) is some(at) and now > 1s + 50ms * at)))
    @tick(now)
    now += 50ms
  }
}

test "one late heartbeat doesn't make a dead spare look ready" {
  var coordinator = covered()
  _ = coordinator.answer(2s, north, Heartbeat { boot: 0, sent_at: 1050ms })
  expect coordinator.ready_spares(weld, 2s).is_empty()
}

// Spare N is wired to `width` lines, from line N * `stride` on.
table Wiring | spare_count: Size | stride: Size | width: Size {
  one_each   | 10_000            | 1            | 1
  shared     | 1000              | 10           | 10
  ring       | 5000              | 2            | 4
  chain      | 9999              | 1            | 2
}

test "a quiet tick doesn't take long in a factory of 10,000 lines, however it's wired" {
  set_time_limit(60s)
  wiring = each(Wiring.all)
  wires = List.filled_by(wiring.spare_count, spare => {
    List.filled_by(wiring.width, at => Size((spare * wiring.stride + at) % 10_000))
  })

  // One more line has no spare, and so is down for good.
  var coordinator = covered_by(wires, 10_001)
  machines = List.filled_by(coordinator.contacts.size, id => Size(id))
  coordinator.hear(2200ms, machines.filter(id => id != 10_000))
  for count in 1..=200 { coordinator.tick(2200ms + 1ms * count) }
  expect coordinator.rosters[10_000].is_down(2400ms)
  expect not coordinator.ready_spares(5000, 2400ms).is_empty()
}

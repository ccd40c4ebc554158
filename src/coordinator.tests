import ./protocol { Progress }

const press: MachineId = 0
const weld: MachineId = 1
const north: MachineId = 2
const south: MachineId = 3

// Sends two heartbeats from each machine. A line's owner says that all its shadows have caught up.
fn Coordinator.hear(edit self, now: Duration, machines: [MachineId]) {
  for machine in machines {
    progress = @owned_line[machine].map(line => Progress {
      line,
      term: @rosters[line].term,
      caught_up: @rosters[line].seats.map(seat => seat.ticket),
    })

    for sent_at in [now - 1ms, now] {
      _ = @answer(now, machine, Heartbeat { boot: 0, sent_at, progress })
    }
  }
}

fn Coordinator.owners(self) -> List<MachineId?> { @rosters.map(roster => roster.owner) }

// North is ready for both lines, and south for press alone. Everyone was last heard at 1s.
fn covered() -> Coordinator {
  var factory = Factory.new()
  factory.add_line("press", "p1")
  factory.add_line("weld", "w1")
  factory.add_spare("north", 2, [0, 1])
  factory.add_spare("south", 1, [0])

  var coordinator = Coordinator.new(factory)
  coordinator.hear(900ms, [press, weld, north, south])
  coordinator.tick(900ms)
  coordinator.hear(1s, [press, weld, north, south])
  expect coordinator.ready_spares(0, 1s) == [south, north]
    and coordinator.ready_spares(1, 1s) == [north]
  coordinator
}

test "a line is handed over when its lease and the margin have passed, and no sooner" {
  var coordinator = covered()
  coordinator.hear(2100ms, [weld, north, south])
  coordinator.tick(2199ms)
  expect coordinator.owners() == [press, weld]
  coordinator.tick(2200ms)
  expect coordinator.owners() == [south, weld]

  orders = coordinator.answer(3s, press, Heartbeat { boot: 0, sent_at: 3s })
  expect orders is some(Orders { grant: none, .. })
}

test "a spare that two failed lines share is given only one" {
  var coordinator = covered()
  coordinator.hear(2100ms, [north])
  coordinator.tick(2200ms)
  expect coordinator.owners() == [north, weld]
  coordinator.tick(2250ms)
  expect coordinator.owners() == [north, weld]
}

test "a spare that has rebooted isn't ready, and its old heartbeats are ignored" {
  var coordinator = covered()
  _ = coordinator.answer(2100ms, south, Heartbeat { boot: 1, sent_at: 0s })
  expect coordinator.answer(2100ms, south, Heartbeat { boot: 0, sent_at: 2s }) is none
  coordinator.tick(2200ms)
  expect coordinator.owners() == [press, weld]
}

test "a server that has rebooted doesn't get its line back without the state" {
  var coordinator = covered()
  expect coordinator.answer(1100ms, press, Heartbeat { boot: 1, sent_at: 0s })
    == Orders { boot: 1, asked_at: 0s, tickets: Map(), grant: none }
}

test "a repeated heartbeat doesn't renew a lease" {
  var coordinator = covered()
  expect coordinator.answer(2s, press, Heartbeat { boot: 0, sent_at: 1s }) is none
  expect coordinator.rosters[0].lease_end == 2200ms
}

test "a spare that's used up is released by its other lines" {
  var coordinator = covered()
  coordinator.hear(2100ms, [press, north, south])
  coordinator.tick(2200ms)
  coordinator.hear(2250ms, [press])
  expect coordinator.owners() == [press, north] and coordinator.tickets_of(north).keys() == [1]
}

test "after its own reboot, the coordinator waits out any lease that it may have granted" {
  var coordinator = covered()
  coordinator.reboot()
  coordinator.hear(1100ms, [north, south])
  coordinator.tick(1199ms)
  expect coordinator.owners() == [press, weld]
  coordinator.tick(1200ms)
  expect coordinator.owners() == [south, north]
}

test "one late heartbeat doesn't make a dead spare look ready" {
  var coordinator = covered()
  _ = coordinator.answer(2s, north, Heartbeat { boot: 0, sent_at: 1050ms })
  expect coordinator.ready_spares(1, 2s).is_empty()
}

test "a line gives up an extra spare only once its owner and its other spare are heard afresh" {
  var factory = Factory.new()
  factory.add_line("press", "p1")
  factory.add_line("weld", "w1")
  factory.add_spare("north", 1, [0, 1])
  factory.add_spare("south", 1, [0])

  // Weld is silent at first, so press gets both spares.
  var coordinator = Coordinator.new(factory)
  coordinator.hear(900ms, [press, north, south])
  coordinator.tick(900ms)
  coordinator.hear(1s, [press, weld, north, south])
  coordinator.tick(1s)

  silent = each(press, south)
  coordinator.hear(1100ms, [press, weld, north, south].filter(machine => machine != silent))
  coordinator.tick(1100ms)
  expect coordinator.tickets_of(north).keys() == [0]
  coordinator.hear(1200ms, [silent])
  coordinator.tick(1200ms)
  expect coordinator.tickets_of(north).keys() == [1]
}

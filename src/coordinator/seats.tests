import ../runs/factories { north, p1, press, south, w1, weld }

test "a spare that has rebooted isn't ready, and its old heartbeats are ignored" {
  var coordinator = covered()
  coordinator.hear_steadily(2050ms, [south])
  _ = coordinator.answer(2100ms, south, Heartbeat { boot: 1, sent_at: 0s })
  expect coordinator.answer(2100ms, south, Heartbeat { boot: 0, sent_at: 2075ms }) is none
  coordinator.tick(2200ms)
  expect coordinator.owners() == [p1, w1]
}

test "a server that has rebooted doesn't get its line back without the state" {
  var coordinator = covered()
  expect coordinator.answer(1100ms, p1, Heartbeat { boot: 1, sent_at: 0s })
    == Orders { boot: 1, asked_at: 0s, lease: 1s, tickets: Map(), grant: none }
}

test "a spare that's used up is released by its other lines" {
  var coordinator = covered()
  coordinator.hear_steadily(2100ms, [p1, north, south])
  coordinator.tick(2200ms)
  coordinator.hear(2250ms, [p1])
  expect coordinator.owners() == [p1, north] and coordinator.tickets_of(north).keys() == [weld]
}

// P1 sends a heartbeat every 50ms from 1.05s until `last`, and then says at 1.5s that its
// shadows have stalled. The one that it sent last arrives at `arrives_at`.
fn is_believed(edit coordinator: Coordinator, last: Duration, arrives_at: Duration) -> Bool {
  var sent_at = 1050ms
  while sent_at <= last {
    now = if sent_at == last { arrives_at } else { sent_at }
    _ = coordinator.answer(now, p1, Heartbeat { boot: 0, sent_at })
    sent_at += 50ms
  }

  progress = Progress { line: press, term: 1, stalled: [1, 2, 3] }
  _ = coordinator.answer(1500ms, p1, Heartbeat { boot: 0, sent_at: 1500ms, progress })
  coordinator.rosters[press].seats.size == 1
}

test "a shadow is dropped at the first word of a server that never lost touch" {
  var coordinator = covered()
  if each(false, true) { coordinator.reboot() }
  expect is_believed(edit coordinator, 1450ms, 1450ms)
}

test "a straggler that arrives during a server's outage doesn't hide it" {
  var coordinator = covered()
  expect not is_believed(edit coordinator, 1250ms, 1400ms)
}

test "a dead server's last heartbeat doesn't drop the spares that it says have stalled" {
  var coordinator = covered()
  coordinator.hear_steadily(1550ms, [p1])
  progress = Progress { line: press, term: 1, stalled: [1, 2, 3] }
  _ = coordinator.answer(2500ms, p1, Heartbeat { boot: 0, sent_at: 1600ms, progress })
  expect coordinator.rosters[press].seats.size == 3
}

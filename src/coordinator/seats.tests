test "a spare that has rebooted isn't ready, and its old heartbeats are ignored" {
  var coordinator = covered()
  coordinator.hear_steadily(2050ms, [south])
  _ = coordinator.answer(2100ms, south, Heartbeat { boot: 1, sent_at: 0s })
  expect coordinator.answer(2100ms, south, Heartbeat { boot: 0, sent_at: 2075ms }) is none
  coordinator.tick(2200ms)
  expect coordinator.owners() == [press, weld]
}

test "a server that has rebooted doesn't get its line back without the state" {
  var coordinator = covered()
  expect coordinator.answer(1100ms, press, Heartbeat { boot: 1, sent_at: 0s })
    == Orders { boot: 1, asked_at: 0s, lease: 1s, tickets: Map(), grant: none }
}

test "a spare that's used up is released by its other lines" {
  var coordinator = covered()
  coordinator.hear_steadily(2100ms, [press, north, south])
  coordinator.tick(2200ms)
  coordinator.hear(2250ms, [press])
  expect coordinator.owners() == [press, north] and coordinator.tickets_of(north).keys() == [1]
}

// Press sends a heartbeat every 50ms from 1.05s until `last`, and then says at 1.5s that its
// shadows have stalled. The one that it sent last arrives at `arrives_at`.
fn is_believed(edit coordinator: Coordinator, last: Duration, arrives_at: Duration) -> Bool {
  var sent_at = 1050ms
  while sent_at <= last {
    now = if sent_at == last { arrives_at } else { sent_at }
    _ = coordinator.answer(now, press, Heartbeat { boot: 0, sent_at })
    sent_at += 50ms
  }

  progress = Progress { line: 0, term: 1, stalled: [1, 2, 3] }
  _ = coordinator.answer(1500ms, press, Heartbeat { boot: 0, sent_at: 1500ms, progress })
  coordinator.rosters[0].seats.size == 1
}

test "a shadow is dropped at the first word of a server that never lost touch" {
  var coordinator = covered()
  if each(false, true) { coordinator.reboot() }
  expect is_believed(edit coordinator, 1450ms, 1450ms)
}

test "a straggler that arrives during a server's outage doesn't hide it" {
  var coordinator = covered()
  expect not is_believed(edit coordinator, 1250ms, 1400ms)
}

test "a dead server's last heartbeat doesn't drop the spares that it says have stalled" {
  var coordinator = covered()
  coordinator.hear_steadily(1550ms, [press])
  progress = Progress { line: 0, term: 1, stalled: [1, 2, 3] }
  _ = coordinator.answer(2500ms, press, Heartbeat { boot: 0, sent_at: 1600ms, progress })
  expect coordinator.rosters[0].seats.size == 3
}

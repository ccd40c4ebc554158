import ../runs/factories { north, p1, press, south, w1 }

test "a repeated heartbeat doesn't renew a lease" {
  var coordinator = covered()
  expect coordinator.answer(2s, p1, Heartbeat { boot: 0, sent_at: 1s }) is none
  expect coordinator.rosters[press].lease_end == 2200ms
}

test "after its own reboot, the coordinator waits out any lease that it may have granted" {
  var coordinator = covered()
  coordinator.reboot()
  coordinator.hear_steadily(1100ms, [north, south])
  coordinator.tick(1199ms)
  expect coordinator.owners() == [p1, w1]
  coordinator.tick(1200ms)
  expect coordinator.owners() == [south, north]
}

// Both servers were last granted leases of 10s, at 2s.
fn on_long_leases() -> Coordinator {
  var coordinator = covered()
  coordinator.set_lease(10s)
  coordinator.hear(2s, [p1, w1])
  coordinator
}

test "the lease that's set is granted, through a reboot too, and the wait is a fifth longer" {
  var coordinator = on_long_leases()
  (from, due_at) = each((2s, 14s), (0s, 12s))
  if from == 0s { coordinator.reboot() }
  expect coordinator.answer(from, w1, Heartbeat { boot: 0, sent_at: 3s })?.lease == 10s
  expect coordinator.handed_over_at(from, [south]) == due_at
}

test "a long lease is waited out though a shorter one follows it" {
  var coordinator = on_long_leases()
  coordinator.set_lease(1s)
  expect coordinator.answer(3s, p1, Heartbeat { boot: 0, sent_at: 3s })?.lease == 1s
  expect coordinator.handed_over_at(3s, [south]) == 14s
}

test "after a reboot, the wait is what was left of a long lease's, or else that of the one set" {
  var coordinator = on_long_leases()
  coordinator.set_lease(2s)
  (crashed_at, due_at) = each((2s, 12s), (9s, 5s), (13s, 2400ms), (1h, 2400ms))
  if each(false, true) { coordinator.hear(crashed_at, [p1]) }
  coordinator.tick(crashed_at)
  for _ in 0..each(1, 2) { coordinator.reboot() }
  expect coordinator.handed_over_at(0s, [south]) == due_at
}

test "a longer lease doesn't hold up the takeover of a line that was never granted it" {
  var coordinator = covered()
  coordinator.set_lease(60s)
  (from, due_at) = each((1s, 2200ms), (0s, 1200ms))
  coordinator.tick(1s)
  if from == 0s { coordinator.reboot() }
  expect coordinator.handed_over_at(from, [south]) == due_at
}

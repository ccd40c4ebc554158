import ../protocol { State, Stop, Version }
import ../runs/factories { north, p1, press, south, w1, weld }

test "a request is refused until the server is missing, at 1.2s, and stands until it's running" {
  var coordinator = covered()
  coordinator.set_lease(each(1s, 60s))
  coordinator.hear(1s, [p1])
  expect not coordinator.request_handback(press, 2199ms)
  expect not coordinator.rosters[press].is_handback_requested
  expect coordinator.request_handback(press, 2200ms)

  coordinator.reboot()
  _ = coordinator.answer(50ms, p1, Heartbeat { boot: 0, sent_at: 3s })
  expect not coordinator.request_handback(press, 50ms)
    and coordinator.rosters[press].is_handback_requested
  coordinator.hear(100ms, [p1])
  expect not coordinator.rosters[press].is_handback_requested
}

// North has taken press, and weld is down. Press's server is ready, and steady from 2.75s.
fn on_a_spare() -> Coordinator {
  var coordinator = covered()
  coordinator.hear_steadily(2200ms, [north])
  coordinator.tick(2200ms)
  coordinator.hear_steadily(2750ms, [p1, north, south])
  expect coordinator.owners() == [north, w1] and coordinator.rosters[press].handback is none
  coordinator
}

const last_step = Version { term: 2, state: State { steps: 9 } }

// North has just said that it has stopped, at 2.85s.
fn stopped_for_handback() -> Coordinator {
  var coordinator = on_a_spare()
  expect coordinator.request_handback(press, 2750ms)
  coordinator.hear(2800ms, [p1, north, south])
  coordinator.tick(2800ms)
  expect coordinator.owners() == [north, w1] and coordinator.rosters[press].handback == :recalled
  coordinator.hear_idle(2850ms, [north], Stop { line: press, last: last_step })
  coordinator
}

test "a spare is coming free once its line's server is ready, and a handback applies" {
  var coordinator = on_a_spare()
  expect coordinator.coming_spares(weld, 2750ms).is_empty()
  if each(false, true) {
    coordinator.auto_handback = 1h
  } else {
    expect coordinator.request_handback(press, 2750ms)
  }

  expect coordinator.coming_spares(weld, 2750ms) == [north]
  expect coordinator.coming_spares(press, 2750ms).is_empty()

  // Either the server or the spare has gone silent.
  coordinator.hear(3250ms, [each(p1, north)])
  expect coordinator.coming_spares(weld, 3250ms).is_empty()
}

test "a line that has stopped for a handback is down though its owner is heard" {
  var coordinator = stopped_for_handback()
  expect coordinator.standing(press, 2850ms) == :due
  expect coordinator.standing(press, 3100ms) == :stopped  // No spare is steady any longer.
}

test "a kept spare is coming free" {
  var coordinator = stopped_for_handback()
  coordinator.tick(2900ms)
  expect coordinator.owners() == [p1, w1] and coordinator.coming_spares(weld, 2900ms) == [north]
}

test "a requested handback waits until the server is steady" {
  var coordinator = on_a_spare()
  coordinator.hear(3s, [north, p1])  // That's a break for both.
  expect coordinator.request_handback(press, 3s)
  for now in [3200ms, 3400ms, 3499ms] { coordinator.hear(now, [p1, north]) }
  expect coordinator.rosters[press].handback is none
  coordinator.hear(3500ms, [north])
  expect coordinator.rosters[press].handback == :recalled
}

test "the spare is kept until the server is heard running, and then takes a line that's down" {
  var coordinator = stopped_for_handback()
  if each(false, true) { coordinator.tick(2850ms) }
  coordinator.tick(2900ms)
  orders = coordinator.answer(2900ms, p1, Heartbeat { boot: 0, sent_at: 2900ms })
  expect orders?.grant?.handback == :returning(last_step)
  coordinator.tick(2950ms)
  expect coordinator.owners() == [p1, w1] and coordinator.rosters[press].is_handback_requested
  expect coordinator.ready_spares(press, 2950ms).has(north)
    and coordinator.ready_spares(weld, 2950ms).is_empty()

  coordinator.hear(2950ms, [p1])
  expect coordinator.ready_spares(press, 2950ms).has(north)
  coordinator.tick(3s)
  expect coordinator.owners() == [p1, north]
    and not coordinator.rosters[press].is_handback_requested
}

test "if the server never starts, the line returns to the kept spare, and the request stands" {
  var coordinator = stopped_for_handback()
  coordinator.tick(2900ms)
  for count in 1..=24 {
    expect coordinator.owners() == [p1, w1]
    coordinator.hear_idle(2900ms + 50ms * count, [north, south])
    coordinator.tick(2900ms + 50ms * count)
  }

  expect coordinator.owners() == [north, w1] and coordinator.rosters[press].is_handback_requested
}

test "a straggler from a server that started and then died doesn't free the spare" {
  var coordinator = stopped_for_handback()
  coordinator.tick(2900ms)
  progress = Progress { line: press, term: 3 }
  _ = coordinator.answer(3050ms, p1, Heartbeat { boot: 0, sent_at: 2950ms, progress })
  expect coordinator.rosters[press].kept == north
    and coordinator.rosters[press].is_handback_requested
}

test "if the server has rebooted by the time that the spare stops, the spare goes straight on" {
  var coordinator = stopped_for_handback()
  _ = coordinator.answer(2850ms, p1, Heartbeat { boot: 1, sent_at: 0s })
  coordinator.tick(2900ms)
  stop = Stop { line: press, last: last_step }
  orders = coordinator.answer(2900ms, north, Heartbeat { boot: 0, sent_at: 2900ms, stop })
  expect orders?.grant is some(Grant { line, term: 3, handback: none, .. }) and line == press
  expect not coordinator.rosters[press].is_down(2900ms)  // Its word was about the term before.
}

test "a handback goes on if the spare reboots after it has stopped" {
  var coordinator = stopped_for_handback()
  _ = coordinator.answer(2860ms, north, Heartbeat { boot: 1, sent_at: 0s })
  coordinator.tick(2900ms)
  expect coordinator.owners() == [p1, w1] and coordinator.assigned_line[north] is none
  expect coordinator.rosters[press].handback == :returning(last_step)
}

// Hears p1 and north every 50ms, and returns when a handback begins.
fn Coordinator.recalled_at(edit self, from: Duration) -> Duration {
  for count in 0..100 {
    @hear(from + 50ms * count, [p1, north])
    if @rosters[press].handback is not none { return from + 50ms * count }
  }

  panic("no handback began")
}

test "an unasked handback waits until the server has been ready for that long without a break" {
  // The server has been ready since 2.25s. The two gaps aren't steady, but only one is a break.
  var coordinator = on_a_spare()
  coordinator.auto_handback = 2s
  (heard_again_at, due_at) = each((2800ms, 4250ms), (3200ms, 4250ms), (3250ms, 5250ms))
  expect coordinator.recalled_at(heard_again_at) == due_at
}

test "the wait for an unasked handback starts again with the coordinator, or with a new seat" {
  var coordinator = on_a_spare()
  coordinator.auto_handback = 2s
  if each(false, true) {
    coordinator.reboot()
    expect coordinator.recalled_at(100ms) == 2100ms
  } else {
    coordinator.rosters[press].unseat(p1)
    coordinator.rosters[press].seat(p1)
    expect coordinator.recalled_at(2800ms) == 4800ms
  }
}

test "a request doesn't wait for the auto-handback time, and stands through a restart" {
  var coordinator = on_a_spare()
  coordinator.auto_handback = 1h
  expect coordinator.request_handback(press, 2750ms)
  coordinator.reboot()
  expect coordinator.recalled_at(100ms) == 600ms
}

test "a spare's stop ends a long lease, even if the spare dies and the coordinator reboots" {
  var coordinator = on_a_spare()
  coordinator.set_lease(60s)
  expect coordinator.request_handback(press, 2750ms)
  coordinator.hear(2800ms, [p1, north])
  coordinator.hear_idle(2850ms, [north], Stop { line: press, last: last_step })
  (from, due_at) = each((2850ms, 2850ms), (0s, 1200ms))
  if from == 0s { coordinator.reboot() }
  expect coordinator.handed_over_at(from, [p1]) == due_at
  expect coordinator.rosters[press].handback == :returning(last_step)
}

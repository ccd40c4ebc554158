import ../runs/factories { north, p1, press, south, w1 }

test "a line is handed over when its lease and the margin have passed, and no sooner" {
  var coordinator = covered()
  coordinator.hear_steadily(2100ms, [w1, north, south])
  coordinator.tick(2199ms)
  expect coordinator.owners() == [p1, w1]
  coordinator.tick(2200ms)
  expect coordinator.owners() == [south, w1]

  orders = coordinator.answer(3s, p1, Heartbeat { boot: 0, sent_at: 3s })
  expect orders is some(Orders { grant: none, .. })
}

test "a line that's down waits half a second for a spare that has only just been heard again" {
  var coordinator = covered()
  for now in [3s, 3200ms, 3400ms] { coordinator.hear(now, [south]) }
  coordinator.tick(3499ms)
  expect coordinator.owners() == [p1, w1]
  coordinator.tick(3500ms)
  expect coordinator.owners() == [south, w1]
}

test "a line that's down waits while its spares are falling silent, though they're still ready" {
  var coordinator = covered()
  coordinator.hear_steadily(1950ms, [north, south])
  coordinator.tick(2200ms)
  expect coordinator.ready_spares(press, 2200ms) == [south, north]
  expect coordinator.owners() == [p1, w1]
}

test "one steady spare is enough, and a line that's waiting still steers the choice" {
  // Line 0 has spares 2 and 3. Line 1 has only spare 2, which has just been heard again.
  var coordinator = covered_by([[0, 1], [0, 1]], 2)
  coordinator.rosters[1].unseat(3)
  coordinator.hear_steadily(2200ms, [3])
  coordinator.hear(2200ms, [2])
  coordinator.tick(2200ms)
  expect coordinator.owners() == [3, 1]
}

test "a spare that two failed lines share is given only one" {
  var coordinator = covered()
  coordinator.hear_steadily(2100ms, [north])
  coordinator.tick(2200ms)
  expect coordinator.owners() == [north, w1]
  coordinator.tick(2250ms)
  expect coordinator.owners() == [north, w1]
}

test "a spare that one takeover kept for a line isn't spent by the next, for the same failure" {
  // Line 2 has only spare 5, and line 3 only spare 6. One of those has to go, but not both.
  var coordinator = covered_by([[0, 1], [1, 2], [0, 1, 3]], 4)
  coordinator.fail_in_turn([0, 1], 1050ms, 2300ms)
  expect coordinator.owners() == [4, 6, 2, 3] and coordinator.ready_spares(2, 2300ms) == [5]
}

test "an only spare is kept ahead of one that the failure's first takeover left a line with" {
  // Line 0 has to take spare 4, which leaves one of lines 2 and 3 with only spare 5.
  (left, other): (LineId, LineId) = each((2, 3), (3, 2))
  var coordinator = covered_by([[0, left], [1, left], [1, other]], 4)
  coordinator.fail_in_turn([0, 1], 1050ms, 2300ms)
  expect coordinator.owners() == [4, 5, 2, 3]
}

test "the promise ends when the silent line is restored or is heard again" {
  var coordinator = covered_by([[0, 1], [1, 2], [0, 1, 3]], 4)
  coordinator.fail_in_turn([0, 1], 1050ms, 2200ms)
  expect coordinator.promised == Set.of([5])
  still_silent: List<MachineId> = each([0, 1], [0])
  coordinator.fail_in_turn(still_silent, 2250ms, 2250ms)
  expect coordinator.promised.is_empty()
}

test "lines that lose their leases in turn get as good a choice as if they lost them at once" {
  set_time_limit(120s)
  lines = List.filled_by(4, line => Size(line))
  masks = [each(1..16), each(1..16), each(1..16)]
  var coordinator = covered_by(masks.map(mask => lines.filter(line => (mask >> line) % 2 == 1)), 4)
  ready = lines.map(line => coordinator.ready_spares(line, 1s))
  others = ready[2..].map(spares => takeover.healthy(spares))

  coordinator.fail_in_turn([0, 1], 1050ms, 2300ms)
  spent = coordinator.owners().filter_map(owner => owner).filter(owner => owner >= 4)
  expect takeover.merit(spent, others) == takeover.best_merit(ready[..2], others, [])
}

test "a line's count of wired spares leaves out those that are silent or run a line" {
  // Line 1 is wired to its own server and to spares 3, 4 and 5. Spare 3 takes line 0.
  var coordinator = covered_by([[0, 1], [1], [1]], 3)
  expect coordinator.describe(1, 1s)
    == takeover.Line { standing: :healthy, ready: [4, 5, 3], wired_count: 3 }
  coordinator.fail_in_turn([0, 5], 1050ms, 2200ms)
  expect coordinator.describe(1, 2200ms)
    == takeover.Line { standing: :healthy, ready: [4], wired_count: 1 }
}

test "a line whose owner has gone silent is down when its lease ends, and due with a steady spare" {
  var coordinator = covered()
  expect coordinator.standing(press, 1499ms) == :healthy
  expect coordinator.standing(press, 1500ms) == :silent(2200ms)
  expect coordinator.standing(press, 2200ms) == :waiting(2200ms)
  coordinator.hear_steadily(2200ms, [south])
  expect coordinator.standing(press, 2200ms) == :due
}

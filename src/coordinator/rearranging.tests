import ../runs/factories { north, p1, plan_for, press, press_and_weld, south, w1, weld }

// Press has both spares, and the move that gives north to weld has just been proposed.
fn lopsided() -> Coordinator {
  plan = plan_for(press_and_weld, """
    spare north slots 1 wired press weld
    spare south slots 1 wired press
    """)

  // Weld is silent at first, so press gets both spares.
  var coordinator = Coordinator.new(plan.factory)
  coordinator.hear(900ms, [p1, north, south])
  coordinator.tick(900ms)
  coordinator.hear(1s, [p1, w1, north, south])
  coordinator.tick(1s)
  coordinator
}

test "a line gives up an extra spare only once its owner and its other spare are heard afresh" {
  var coordinator = lopsided()
  silent = each(p1, south)
  coordinator.hear(1100ms, [p1, w1, north, south].filter(machine => machine != silent))
  coordinator.tick(1100ms)
  expect coordinator.tickets_of(north).keys() == [press]
  coordinator.hear(1200ms, [silent])
  coordinator.tick(1200ms)
  expect coordinator.tickets_of(north).keys() == [weld]
}

test "a move that was proposed before the coordinator rebooted doesn't wait on the old clock" {
  var coordinator = lopsided()
  coordinator.reboot()
  for now in [500ms, 550ms] {
    coordinator.hear(now, [p1, w1, north, south])
    coordinator.tick(now)
  }

  expect coordinator.tickets_of(north).keys() == [weld]
}

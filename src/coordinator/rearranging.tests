// Press has both spares, and the move that gives north to weld has just been proposed.
fn lopsided() -> Coordinator {
  var factory = Factory.new()
  factory.add_line("press", "p1")
  factory.add_line("weld", "w1")
  factory.add_spare("north", 1, [0, 1])
  factory.add_spare("south", 1, [0])

  // Weld is silent at first, so press gets both spares.
  var coordinator = Coordinator.new(factory)
  coordinator.hear(900ms, [press, north, south])
  coordinator.tick(900ms)
  coordinator.hear(1s, [press, weld, north, south])
  coordinator.tick(1s)
  coordinator
}

test "a line gives up an extra spare only once its owner and its other spare are heard afresh" {
  var coordinator = lopsided()
  silent = each(press, south)
  coordinator.hear(1100ms, [press, weld, north, south].filter(machine => machine != silent))
  coordinator.tick(1100ms)
  expect coordinator.tickets_of(north).keys() == [0]
  coordinator.hear(1200ms, [silent])
  coordinator.tick(1200ms)
  expect coordinator.tickets_of(north).keys() == [1]
}

test "a move that was proposed before the coordinator rebooted doesn't wait on the old clock" {
  var coordinator = lopsided()
  coordinator.reboot()
  for now in [500ms, 550ms] {
    coordinator.hear(now, [press, weld, north, south])
    coordinator.tick(now)
  }

  expect coordinator.tickets_of(north).keys() == [1]
}

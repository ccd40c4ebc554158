// The claims on Cluster would be worth little if nothing could happen in it.

const server: MachineId = 0
const spare: MachineId = 1

fn press_with_a_spare(auto_handback: Duration? = none) -> Cluster {
  var factory = Factory.new()
  factory.add_line("press", "p1")
  factory.add_spare("north", 1, [0])
  Cluster.new(factory, 0, auto_handback)
}

test "a server gains its authority, and loses it a lease after it asked" {
  var cluster = press_with_a_spare()
  cluster.tick_machine(server, 0)
  cluster.deliver_heartbeat(server, cluster.peers[server].heartbeats[0])
  cluster.deliver_orders(server, cluster.peers[server].orders[0])
  cluster.wait(1_052_631, 105, [95, 95])
  expect cluster.is_running(server)
  cluster.wait(1, 105, [95, 95])
  expect not cluster.is_running(server)
}

// For 50ms, these machines tick, and the newest message of each kind arrives.
fn Cluster.round(edit self, machines: [MachineId]) {
  @wait(50_000, 100, [100, 100])
  @tick_coordinator()
  for id in machines {
    @tick_machine(id, 0)
    if @peers[id].heartbeats.last() is some(heartbeat) { @deliver_heartbeat(id, heartbeat) }
    if @peers[id].orders.last() is some(orders) { @deliver_orders(id, orders) }
    if @updates.last() is some(update) { @deliver_update(id, :machine(1 - id), update) }
    if @confirmations.last() is some(held) { @deliver_confirmation(id, :machine(1 - id), held) }
  }
}

test "a line is taken over and taken back, through reboots, and goes on being acknowledged" {
  var cluster = press_with_a_spare()
  for term, (runner, other) in [(server, spare), (spare, server), (server, spare)] {
    for _ in 0..30 { cluster.round([runner]) }
    for _ in 0..20 { cluster.round([runner, other]) }
    expect cluster.is_running(runner) and cluster.acknowledged.last()?.term == term + 1
    cluster.reboot_machine(runner)
    cluster.reboot_coordinator()
  }

  expect cluster.acknowledged.size > 60 and cluster.paths[3].size > cluster.acknowledged.size
}

test "a line is handed back, on request or unasked, from the spare's last step" {
  is_requested = each(false, true)
  var cluster = press_with_a_spare(if is_requested { none } else { 0s })
  for _ in 0..30 { cluster.round([server, spare]) }
  cluster.reboot_machine(server)
  for _ in 0..30 { cluster.round([spare]) }
  expect cluster.is_running(spare)

  if is_requested { cluster.request_handback(0) }
  for _ in 0..20 {
    if not cluster.is_running(server) { cluster.round([spare, server]) }
  }

  expect cluster.is_running(server) and cluster.paths[3] == cluster.paths[2]
  expect cluster.coordinator.rosters[0].handback is some(:returning(_))
}

test "a server runs out a long lease while the spare waits, though it's been set back since" {
  var cluster = press_with_a_spare()
  cluster.set_lease(5s)
  for _ in 0..30 { cluster.round([server, spare]) }
  cluster.set_lease(1s)
  cluster.reboot_coordinator()
  for _ in 0..99 { cluster.round([spare]) }
  expect cluster.is_running(server)
  for _ in 0..21 { cluster.round([spare]) }
  expect cluster.is_running(spare) and not cluster.is_running(server)
}

// The claims on Cluster would be worth little if nothing could happen in it.

const server: MachineId = 0

fn press_with_a_spare() -> Cluster {
  var factory = Factory.new()
  factory.add_line("press", "p1")
  factory.add_spare("north", 1, [0])
  Cluster.new(factory, 0)
}

test "a server gains its authority, and loses it a lease after it asked" {
  var cluster = press_with_a_spare()
  cluster.tick_machine(server, 0)
  cluster.deliver_heartbeat(server, cluster.peers[server].heartbeats[0])
  cluster.deliver(server, :coordinator, :orders(cluster.peers[server].orders[0]))
  cluster.wait(1_052_631, 105, [95, 95])
  expect cluster.is_running(server)
  cluster.wait(1, 105, [95, 95])
  expect not cluster.is_running(server)
}

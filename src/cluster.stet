// The real coordinator and machines, in the worst world that the protocol allows for. Its methods
// may be called in any order: any message that was ever sent may arrive at any time, again and
// again or never, any node may stall or reboot, and each clock may change speed within its limits.
// So the claims on Cluster hold in every run. The command doesn't use this module.
part proofs/leases

import ./coordinator { Contact, Coordinator }
import ./factory { Factory }
import ./machine { Effect, Machine }
import ./protocol {
  Heartbeat, LineId, MachineId, Message, Node, Orders, Term, Update, lease, lease_with_margin,
  max_drift_percent,
}
import ./roster { Roster }

// The time since a node booted, in hundredths of a microsecond, so that drift is exact.
type Clock = Size
pub type Speed = Int where 100 - max_drift_percent <= it <= 100 + max_drift_percent

fn reading(clock: Clock) -> Duration { 1us * (clock / 100) }

// A machine, and all that it and the coordinator have ever said to each other.
pub data Peer { machine: Machine, heartbeats: List<Heartbeat> = [], orders: List<Orders> = [] }

pub type Cluster {
  line: LineId,  // The claims are about this line, which may be any.
  coordinator: Coordinator,
  peers: List<Peer>,
  coordinator_clock: Clock = 0,
  clocks: List<Clock>,
}
  claim @line < @coordinator.rosters.size
  claim @coordinator.contacts.size == @peers.size and @clocks.size == @peers.size
  claim every id, peer in @peers { is_in_order(peer, @coordinator.contacts[id], @clocks[id]) }
  claim every id, peer in @peers {
    are_leases_held(id, peer, @clocks[id], @line, @coordinator.rosters[@line], @coordinator_clock)
  }

// Two machines never have the authority to run one line.
pub proof fn one_machine_runs_a_line(cluster: Cluster, a: MachineId, b: MachineId) {
  require a < cluster.peers.size, b < cluster.peers.size
  claim if cluster.is_running(a) and cluster.is_running(b) { a == b }
}

pub fn Cluster.is_running(self, id: MachineId) -> Bool {
  @peers[id].machine.authority(reading(@clocks[id])) == @line
}

pub fn Cluster.new(factory: Factory, line: LineId) -> Cluster {
  require line < factory.lines.size

  var peers = List.filled(factory.machines.size, Peer { machine: Machine.spare() })
  for id, each_line in factory.lines { peers[each_line.server].machine = Machine.server(id) }
  Cluster { line, coordinator: Coordinator.new(factory), clocks: List.filled(peers.size, 0), peers }
}

pub fn Cluster.wait(edit self, micros: Size, coordinator_speed: Speed, speeds: [Speed]) {
  clocks = List.filled_by(@clocks.size, id => Clock(@clocks[id] + micros * speeds[id]))
  @coordinator_clock += micros * coordinator_speed
  @clocks = clocks
}

pub fn Cluster.tick_coordinator(edit self) { @coordinator.tick(reading(@coordinator_clock)) }

pub fn Cluster.reboot_coordinator(edit self) {
  @coordinator.reboot()
  @coordinator_clock = 0
}

pub fn Cluster.deliver_heartbeat(edit self, id: MachineId, heartbeat: Heartbeat) {
  require @peers[id].heartbeats.has(heartbeat)

  orders = @coordinator.answer(reading(@coordinator_clock), id, heartbeat) else return
  @peers[id].orders.push(orders)
}

pub fn Cluster.reboot_machine(edit self, id: MachineId) {
  @peers[id].machine = @peers[id].machine.rebooted()
  @clocks[id] = 0
}

pub fn Cluster.tick_machine(edit self, id: MachineId, sensors: u64) {
  effects = @peers[id].machine.tick(reading(@clocks[id]), sensors)
  @peers[id].heartbeats += effects.filter_map(
    effect => if effect is :send(_, :heartbeat(heartbeat)) { heartbeat } else { none }
  )
}

pub fn Cluster.deliver(edit self, id: MachineId, from: Node, message: Message) {
  require if message is :orders(orders) { @peers[id].orders.has(orders) }

  _ = @peers[id].machine.receive(reading(@clocks[id]), from, message)
}

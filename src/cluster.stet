// The real coordinator and machines, in the worst world that the protocol allows for. Its methods
// may be called in any order: any message that was ever sent may arrive at any time, again and
// again or never, any node may stall or reboot, the lease may be set to any length, and each clock
// may change speed within its limits. So the claims on Cluster hold in every run. The command
// doesn't use this module.
part proofs/leases, proofs/replication, proofs/handbacks

import ./contact { Contact }
import ./coordinator { Coordinator }
import ./factory { Factory }
import ./machine { Effect, Machine, Run }
import ./protocol {
  Heartbeat, Lease, LineId, MachineId, Message, Node, Orders, Seat, State, Term, Ticket, Update,
  Version, max_drift_percent,
}
import ./roster { Roster }

// The time since a node booted, in hundredths of a microsecond, so that drift is exact.
type Clock = Size
pub type Speed = Int where 100 - max_drift_percent <= it <= 100 + max_drift_percent

fn reading(clock: Clock) -> Duration { 1us * (clock / 100) }

// A machine, and all that it and the coordinator have ever said to each other.
pub data Peer { machine: Machine, heartbeats: List<Heartbeat> = [], orders: List<Orders> = [] }

pub type Cluster {
  line: LineId,  // The claims are about this line, which may be any.
  coordinator: Coordinator,
  peers: List<Peer>,
  coordinator_clock: Clock = 0,
  clocks: List<Clock>,

  // All that has been sent about the line.
  updates: List<Update> = [],
  confirmations: List<Update> = [],

  // For each term that has started, every state from the line's first to its owner's last. A step
  // extends the path, and a term begins with the path to the state that its machine held or was
  // handed.
  paths: Map<Term, List<State>> = Map.of_pairs([(0, [State {}])]),
  acknowledged: List<Version> = [],  // from every `acknowledge` effect so far
}
  claim @line < @coordinator.rosters.size
  claim @coordinator.contacts.size == @peers.size and @clocks.size == @peers.size

  // These are the reasons why the three rules below hold. They're defined in proofs/.
  claim every id, peer in @peers { is_in_order(peer, @coordinator.contacts[id], @clocks[id]) }
  claim every id, peer in @peers {
    are_leases_held(id, peer, @clocks[id], @line, @coordinator.rosters[@line], @coordinator_clock)
  }

  claim @roster().is_ready_for_reboot(reading(@coordinator_clock))
  claim every id in 0..@peers.size { @tickets_are_its_own(id) }
  claim every id in 0..@peers.size { @terms_are_its_own(id) }
  claim every id in 0..@peers.size { @tickets_last(id) }
  claim every id in 0..@peers.size { @grants_last(id) }
  claim @terms_start_once()
  claim @paths_keep_acknowledged()
  claim @versions_are_on_paths()
  claim @confirmations_are_true()
  claim every id in 0..@peers.size { @stream_is_true(id) }
  claim every id in 0..@peers.size { @progress_is_true(id) }
  claim every id in 0..@peers.size { @waits_for_ready_seats(id) }
  claim @ready_seats_are_safe()
  claim every id in 0..@peers.size { @recalls_last(id) }
  claim every id in 0..@peers.size { @stops_are_true(id) }
  claim every id in 0..@peers.size { @first_grants_agree(id) }
  claim @handback_is_true()

// Two machines never have the authority to run one line.
pub proof fn one_machine_runs_a_line(cluster: Cluster, a: MachineId, b: MachineId) {
  require a < cluster.peers.size, b < cluster.peers.size
  claim if cluster.is_running(a) and cluster.is_running(b) { a == b }
}

// Whichever machine runs the line, its state has come by way of every state ever acknowledged.
pub proof fn nothing_acknowledged_is_lost(cluster: Cluster, id: MachineId) {
  require id < cluster.peers.size
  claim if cluster.is_running(id) {
    cluster.peers[id].machine.run is some(run)
      and cluster.paths.get(run.term) is some(path)
      and path.last() == run.state
      and every acknowledged in cluster.acknowledged {
        path.get(acknowledged.state.steps) == acknowledged.state
      }
  }
}

// The server that a line is handed back to goes on from every step that the spare took, and the
// spare takes no more.
pub proof fn a_handback_drops_no_step(cluster: Cluster, id: MachineId) {
  require id < cluster.peers.size
  claim if cluster.is_running(id) and cluster.roster().handback is some(:returning(_)) {
    cluster.peers[id].machine.run is some(run)
      and run.term >= 1
      and cluster.paths.get(run.term - 1) is some(taken)
      and cluster.paths.get(run.term) is some(path)
      and taken.is_prefix_of(path)
      and path.last() == run.state
  }
}

pub fn Cluster.is_running(self, id: MachineId) -> Bool {
  @peers[id].machine.authority(reading(@clocks[id])) == @line
}

pub fn Cluster.new(factory: Factory, line: LineId, auto_handback: Duration? = none) -> Cluster {
  require line < factory.lines.size

  var peers = List.filled(factory.machines.size, Peer { machine: Machine.spare() })
  for id, each_line in factory.lines {
    invariant every other, peer in peers { is_new(peer, line, other == factory.lines[line].server) }
    invariant id <= line or peers[factory.lines[line].server].machine.replicas.has(line)

    peers[each_line.server].machine = Machine.server(id)
  }

  Cluster {
    line,
    coordinator: Coordinator.new(factory, auto_handback),
    clocks: List.filled(peers.size, 0),
    peers,
  }
}

pub fn Cluster.wait(edit self, micros: Size, coordinator_speed: Speed, speeds: [Speed]) {
  clocks = List.filled_by(@clocks.size, id => Clock(@clocks[id] + micros * speeds[id]))
  @coordinator_clock += micros * coordinator_speed
  @clocks = clocks
}

pub fn Cluster.tick_coordinator(edit self) { @coordinator.tick(reading(@coordinator_clock)) }

pub fn Cluster.request_handback(edit self, line: LineId) {
  _ = @coordinator.request_handback(line, reading(@coordinator_clock))
}

pub fn Cluster.set_lease(edit self, lease: Lease) { @coordinator.set_lease(lease) }

pub fn Cluster.reboot_coordinator(edit self) {
  @coordinator.reboot()
  @coordinator_clock = 0
}

pub fn Cluster.deliver_heartbeat(edit self, id: MachineId, heartbeat: Heartbeat) {
  require @peers[id].heartbeats.has(heartbeat)

  orders = @coordinator.answer(reading(@coordinator_clock), id, heartbeat) else return
  @peers[id].orders.push(orders)

  prove every other in 0..@peers.size { @terms_are_its_own(other) }
  prove every other in 0..@peers.size { @progress_is_true(other) }
  prove every seat in @roster().seats {
    (old self).roster().seats.has(seat)
      or (@roster().owner == id
        and (seat.machine == id or @is_gone(id) or @has_heard(id, seat.ticket)))
  }
}

pub fn Cluster.reboot_machine(edit self, id: MachineId) {
  @peers[id].machine = @peers[id].machine.rebooted()
  @clocks[id] = 0
}

pub fn Cluster.tick_machine(edit self, id: MachineId, sensors: u64) {
  was_running = @is_running(id)
  effects = @peers[id].machine.tick(reading(@clocks[id]), sensors)
  if was_running and @peers[id].machine.run is some(run) { @paths[run.term].push(run.state) }

  prove @seats_stay_safe(old self) and @seats_stay_heard(old self)
  @carry_out(id, effects)
}

pub fn Cluster.deliver_orders(edit self, id: MachineId, orders: Orders) {
  require @peers[id].orders.has(orders)

  held = newest_version(@peers[id].machine, @line)
  effects = @peers[id].machine.receive(reading(@clocks[id]), :coordinator, :orders(orders))
  if @peers[id].machine.run is some(run)
      and run.line == @line
      and held is some(own)
      and own.term != run.term {
    from = if orders.grant?.handback is some(:returning(last)) { last } else { own }
    @paths[run.term] = copy @paths[from.term][..from.state.steps + 1]
  }

  prove every seat in @roster().seats {
    if (old @peers)[id].machine.ticket_for(@line) == seat.ticket {
      @peers[id].machine.ticket_for(@line) == seat.ticket
        and if held is some(own) {
          @peers[id].machine.newest(@line) is some(version) and is_at_least(version, own)
        }
    }
  }

  prove @confirmations_are_true()
  prove if (old @peers)[id].machine.would_obey(orders, reading(@clocks[id])) {
    every seat in @roster().seats {
      if seat.machine != id and (old self).has_heard(id, seat.ticket) {
        @grants_current_term(orders) and lists(orders, seat.ticket) and @has_heard(id, seat.ticket)
      }
    }
  }

  prove @seats_stay_safe(old self) and @seats_stay_heard(old self)
  prove if (old @peers)[id].machine.would_obey(orders, reading(@clocks[id]))
      and @run_of(id) is some(run)
      and run.term == @roster().term {
    every seat in @roster().seats {
      if seat.is_ready and seat.machine != id and not (old self).has_heard(id, seat.ticket) {
        orders.grant is some(grant)
          and grant.shadows.has(seat)
          and run.stream.waits_for(seat.ticket)
      }
    }
  }

  prove every other in 0..@peers.size { @waits_for_ready_seats(other) }
  @carry_out(id, effects)
}

// Any machine may be handed any update, and one about another line may even be made up.
pub fn Cluster.deliver_update(edit self, id: MachineId, from: Node, update: Update) {
  require update.line != @line or @updates.has(update)

  effects = @peers[id].machine.receive(reading(@clocks[id]), from, :update(update))
  @carry_out(id, effects)
}

pub fn Cluster.deliver_confirmation(edit self, id: MachineId, from: Node, held: Update) {
  require held.line != @line or @confirmations.has(held)

  effects = @peers[id].machine.receive(reading(@clocks[id]), from, :confirmation(held))

  prove @seats_stay_safe(old self) and @seats_stay_heard(old self)
  @carry_out(id, effects)
}

// Whatever a machine does to the line, it has the authority for it.
fn Cluster.carry_out(edit self, id: MachineId, effects: [Effect]) {
  proved require id < @peers.size
    and every effect in effects { @peers[id].machine.may_do(effect, reading(@clocks[id])) }

  for effect in effects {
    invariant @peers.size == old @peers.size
      and @clocks == old @clocks
      and identical(@peers[id].machine, (old @peers)[id].machine)

    match effect {
      :send(_, message) => @send(id, message)
      :acknowledge(line, state) => if line == @line { @acknowledge(id, state) }
      :start(_, _) | :step(_, _, _) => {}
    }
  }
}

fn Cluster.send(edit self, id: MachineId, message: Message) {
  proved require id < @peers.size
    and @peers[id].machine.may_do(:send(:coordinator, message), reading(@clocks[id]))
  claim @peers.size == old @peers.size
    and @clocks == old @clocks
    and identical(@peers[id].machine, (old @peers)[id].machine)

  match message {
    :heartbeat(heartbeat) => @peers[id].heartbeats.push(heartbeat)
    :update(update) => if update.line == @line { @updates.push(update) }
    :confirmation(held) => if held.line == @line { @confirmations.push(held) }
    :orders(_) => {}
  }
}

fn Cluster.acknowledge(edit self, id: MachineId, state: State) {
  proved require id < @peers.size
    and @peers[id].machine.may_do(:acknowledge(@line, state), reading(@clocks[id]))
  claim @acknowledged.last()?.state == state

  run = @peers[id].machine.run else panic("it has the authority")
  prove run.term == @roster().term and @roster().owner == id and not @is_gone(id)
  prove @is_on_path(Version { term: run.term, state })
  prove every seat in @roster().seats {
    if seat.machine != id and run.stream.waits_for(seat.ticket) {
      any held in @confirmations {
        held.ticket == seat.ticket and is_at_least(held.version, Version { term: run.term, state })
      }
    }
  }

  @acknowledged.push(Version { term: run.term, state })
  prove every seat in @roster().seats {
    if (old self).is_safe(seat) and (seat.machine == id or run.stream.waits_for(seat.ticket)) {
      @is_safe(seat)
    }
  }
}

fn newest_version(machine: Machine, line: LineId) -> Version? {
  claim result == machine.newest(line)

  if machine.run is some(run) and run.line == line {
    return Version { term: run.term, state: run.state }
  }

  machine.replicas.get(line)?.version
}

// Runs a scenario: the nodes, each with its own clock, and the network between them. Only the world
// knows the true time. The same scenario and seed always give the same run.
import random { Rng }
import ./audit { Audit, Breach }
import ./coordinator { Coordinator }
import ./factory { Factory }
import ./machine { Effect, Machine }
import ./network { Network }
import ./protocol { Lease, LineId, MachineId, Message, Node, State, max_drift_percent, tick_period }
import ./scenario { Action, Scenario, Speed }

// What the world stops to tell its observer about.
pub type Happening = action(Action, refusal: Refusal?) | start(Start) | breach(Breach)

// Why a request to the coordinator was refused.
pub type Refusal = coordinator_down | on_own_server

// `from` is the machine that ran the line before, which is `to` itself unless this is a takeover or
// a handback. `taken` is where it stopped.
pub data Start {
  line: LineId,
  from: MachineId,
  to: MachineId,
  state: State,
  acknowledged: State,
  taken: State,
  is_handback: Bool,
}

// The computer that a node runs on.
data Host { speed: Speed = 100, booted_at: Duration = 0s, is_up: Bool = true }

type Job = act(Action) | tick(Node) | deliver(from: Node, to: Node, Message)

// The job is boxed since messages are large, and the heap moves each timer many times.
data Timer { at: Duration, serial: Size, job: Box<Job> }

fn is_earlier(a: Timer, b: Timer) -> Bool { (a.at, a.serial) < (b.at, b.serial) }

pub type World {
  pub readonly factory: Factory,
  pub readonly now: Duration = 0s,
  pub readonly network: Network,
  pub readonly audit: Audit,
  coordinator: Coordinator,
  machines: List<Machine>,
  coordinator_host: Host = Host {},
  machine_hosts: List<Host>,
  rng: Rng,
  timers: Heap<Timer> = Heap(),
  next_serial: Size = 0,
  untold: Deque<Happening> = Deque(),
}

pub fn World.new(scenario: Scenario, seed: Int) -> World {
  factory = scenario.factory
  var machines = List.filled(factory.machines.size, Machine.spare())
  for id, line in factory.lines { machines[line.server] = Machine.server(id) }

  var world = World {
    factory,
    network: Network.new(),
    audit: Audit.new(factory),
    coordinator: Coordinator.new(factory, scenario.auto_handback),
    machine_hosts: List.filled(machines.size, Host {}),
    machines,
    rng: random.new(seed),
  }

  for event in scenario.events { world.schedule(event.at, :act(event.action)) }
  for node in factory.nodes() {
    drift = world.rng.between(-max_drift_percent, max_drift_percent)
    world.host(node).speed = scenario.speeds.get(node) else Speed(100 + drift)
    world.schedule(network.between(0s, tick_period, edit world.rng), :tick(node))
  }

  world
}

// Runs until something happens, or else until the given time, and then returns none.
pub fn World.next(edit self, until: Duration) -> Happening? {
  while @untold.is_empty() {
    if not (@timers.peek() is some(first) and first.at <= until) {
      @now = until
      return none
    }

    timer = @timers.pop(is_earlier) else panic("a timer is due")
    @now = timer.at
    match timer.job.value {
      :act(action) => @act(action)
      :tick(node) => @tick(node)
      :deliver(from, to, message) => @deliver(from, to, message)
    }
  }

  @untold.pop_front()
}

pub fn World.is_up(self, node: Node) -> Bool { @host(node).is_up }

// The machine that's running the line, if any is.
pub fn World.runner(self, line: LineId) -> MachineId? {
  machine = @audit.lines[line].runner
  if @authority(machine) == line { machine } else { none }
}

// The spares that the coordinator counts as ready for the line, less any that it doesn't yet know
// to have crashed.
pub fn World.protectors(self, line: LineId) -> List<MachineId> {
  // No line is called protected by a spare that couldn't take it over for want of power or state.
  claim every spare in result {
    @coordinator_host.is_up
      and @machine_hosts[spare].is_up
      and @machines[spare].replicas.get(line)?.version is not none
  }

  if not @is_up(:coordinator) { return [] }
  @coordinator.ready_spares(line, @uptime(:coordinator))
    .filter(spare => { @is_up(:machine(spare)) and @machines[spare].holds(line) })
}

// True while some spare is still catching up with a line, or has yet to start one that it was
// given, or while a line is being handed back.
pub fn World.is_rearranging(self) -> Bool {
  for line, roster in @coordinator.rosters {
    if roster.handback is not none and not @protectors(line).is_empty() { return true }
    if roster.owner is some(owner) and owner != @audit.lines[line].runner {
      if not roster.is_down(@uptime(:coordinator)) { return true }
    }
  }

  @coordinator.is_moving_shadows()
}

fn World.host(self, node: Node) -> edit Host {
  if node is :machine(id) { @machine_hosts[id] } else { @coordinator_host }
}

fn World.uptime(self, node: Node) -> Duration {
  host = @host(node)
  (@now - host.booted_at) * host.speed / 100
}

// The line that the machine is running, if any.
pub fn World.authority(self, machine: MachineId) -> LineId? {
  if @is_up(:machine(machine)) {
    @machines[machine].authority(@uptime(:machine(machine)))
  } else {
    none
  }
}

fn World.schedule(edit self, at: Duration, take job: Job) {
  @timers.push(Timer { at, serial: @next_serial, job: Box.of(job) }, is_earlier)
  @next_serial += 1
}

fn World.act(edit self, action: Action) {
  var refusal: Refusal? = none
  match action {
    :crash(node) => @host(node).is_up = false
    :restart(node) => @restart(node)
    :network(change) => @network.apply(change)
    :handback(line) => refusal = @request_handback(line)
    :lease(length) => refusal = @set_lease(length)
  }

  @untold.push_back(:action(action, refusal))
}

// A request goes straight to the coordinator, and not over the network.
fn World.request_handback(edit self, line: LineId) -> Refusal? {
  if not @is_up(:coordinator) { return :coordinator_down }
  if @coordinator.request_handback(line, @uptime(:coordinator)) { none } else { :on_own_server }
}

fn World.set_lease(edit self, lease: Lease) -> Refusal? {
  if not @is_up(:coordinator) { return :coordinator_down }
  @coordinator.set_lease(lease)
  none
}

fn World.restart(edit self, node: Node) {
  edit host = @host(node)
  host.is_up = true
  host.booted_at = @now
  match node {
    :coordinator => @coordinator.reboot()
    :machine(id) => @machines[id] = @machines[id].rebooted()
  }
}

fn World.tick(edit self, node: Node) {
  @schedule(@now + tick_period * 100 / @host(node).speed, :tick(node))
  if not @is_up(node) { return }

  now = @uptime(node)
  match node {
    :coordinator => @coordinator.tick(now)
    :machine(id) => @carry_out(id, @machines[id].tick(now, @rng.next()), @authority(id))
  }
}

fn World.deliver(edit self, from: Node, to: Node, message: Message) {
  if not @is_up(to) { return }

  now = @uptime(to)
  if to is :machine(id) {
    held = @authority(id)
    return @carry_out(id, @machines[id].receive(now, from, message), held)
  }

  (:machine(sender), :heartbeat(heartbeat)) = (from, message) else {
    panic("the coordinator is sent only heartbeats")
  }

  if @coordinator.answer(now, sender, heartbeat) is some(orders) {
    @send(to, from, :orders(orders))
  }
}

fn World.send(edit self, from: Node, to: Node, message: Message) {
  for delay in @network.carry(from, to, edit @rng) {
    @schedule(@now + delay, :deliver(from, to, message))
  }
}

// `held` is the line that the machine had the authority to run just before it acted.
fn World.carry_out(edit self, machine: MachineId, effects: [Effect], held: LineId?) {
  for effect in effects {
    match effect {
      :send(to, message) => @send(:machine(machine), to, message)
      :start(line, state) => @start(machine, line, state, held)
      :step(line, from, to) => @tell(@audit.step(machine, line, from, to))
      :acknowledge(line, state) => @tell(@audit.acknowledge(machine, line, state))
    }
  }
}

fn World.start(edit self, machine: MachineId, line: LineId, state: State, held: LineId?) {
  var entitled = List<(MachineId, LineId)>()
  for other in 0..@machines.size {
    authority = if other == machine { held } else { @authority(other) }
    if authority is some(its_line) { entitled.push((other, its_line)) }
  }

  history = @audit.lines[line]
  is_handback = machine == @factory.lines[line].server
    and @coordinator.rosters[line].handback is some(:returning(_))
  start = Start {
    line,
    from: history.runner,
    to: machine,
    state,
    acknowledged: history.acknowledged,
    taken: history.latest,
    is_handback,
  }

  @untold.push_back(:start(start))
  @tell(@audit.start(machine, line, state, entitled, is_handback))
}

fn World.tell(edit self, finding: Breach?) {
  if finding is some(breach) { @untold.push_back(:breach(breach)) }
}

// Helpers for the tests of whole runs, which are in runs/ by topic. The tests here are of the world
// itself: which spares it counts as protectors, and what it passes on from the audit.
import ./cover
import ./protocol { Grant, Heartbeat, Orders, Update, Version }
import ./roster { Roster }
import ./runs/factories {
  north, north_and_south, p1, plan_for, press, press_and_weld, shared_north, south, weld,
}
import ./scenario { Event }

// Each test runs with several seeds.
pub fn world_of(factory: Str, rest: Str = "", events: [Event] = []) -> World {
  var plan = plan_for(factory, rest)
  plan.events += events
  World.new(plan, each(1..=10))
}

// Runs on to the given time, and returns the takeovers. No rule may be broken.
pub fn run_until(edit world: World, until: Duration) -> List<Start> {
  var takeovers = List<Start>()
  while world.next(until) is some(happening) {
    expect happening is not :breach(_)
    if happening is :start(start) and start.from != start.to { takeovers.push(start) }
  }

  takeovers
}

// Runs on to the next moment at which anything happens.
pub fn run_a_moment(edit world: World) -> List<Start> {
  run_until(edit world, world.timers.peek()?.at else panic("the nodes always tick"))
}

pub fn runners(world: World) -> List<Text> {
  List.filled_by(world.factory.lines.size, line => match world.runner(line) {
    some(machine) => world.factory.machines[machine].name
    none => "down"
  })
}

pub fn cover_of(world: World, line: LineId) -> List<Text> {
  world.protectors(line).map(spare => world.factory.machines[spare].name).sorted()
}

pub fn whole_cover(world: World) -> List<List<MachineId>> {
  List.filled_by(world.factory.lines.size, line => world.protectors(line))
}

pub fn id_of(world: World, name: Str) -> MachineId {
  world.factory.machines.find_where(machine => machine.name == name) else panic("it's declared")
}

// No other way to fill the free machines' slots would protect more of the lines that are running.
pub fn expect_widest_cover(world: World, out_of_reach: [MachineId] = []) {
  running = List.filled_by(4, line => Size(line)).filter(line => world.runner(line) is not none)
  by_line = world.factory.machines_by_line()
  options = running.map(
    line => by_line[line].filter(
      id => world.is_up(:machine(id)) and world.authority(id) is none and not out_of_reach.has(id)
    )
  )
  expect running.count(line => not world.protectors(line).is_empty())
    == cover.most_covered(options, world.factory.machines.map(machine => machine.slots))
}

// How much longer a takeover waits than it does on the lease that a run starts with.
pub fn extra_wait(lease: Lease) -> Duration { (lease - 1s) * 6 / 5 }

// The next few reach into the world, which the tests in runs/ can't do for themselves.

pub fn rosters(world: World) -> [Roster] { world.coordinator.rosters }

pub fn state_held(world: World, id: MachineId, line: LineId) -> State? {
  machine.state_of(world.machines[id], line)
}

pub fn act(edit world: World, action: Action) { world.act(action) }

pub fn act_at(edit world: World, at: Duration, action: Action) { world.schedule(at, :act(action)) }

pub fn request_handback(edit world: World, line: LineId) -> Refusal? {
  world.request_handback(line)
}

// The heartbeat reaches the coordinator even if the link is cut.
pub fn send_heartbeat_at_once(edit world: World, id: MachineId) {
  heartbeat = Heartbeat { boot: 0, sent_at: world.uptime(:machine(id)) }
  world.deliver(:machine(id), :coordinator, :heartbeat(heartbeat))
}

// A tick in which the coordinator handed lines over, and the cover just before it.
pub data Decision { spent: List<MachineId>, cover: List<List<MachineId>> }

// Runs on a moment at a time, and returns the decisions and the takeovers.
pub fn watch_decisions(edit world: World, until: Duration) -> (List<Decision>, List<Start>) {
  var decisions = List<Decision>(), takeovers = List<Start>()
  while world.timers.peek()?.at is some(at) and at <= until {
    if world.timers.peek()?.job.value != :tick(:coordinator) {
      takeovers += run_until(edit world, at)
      continue
    }

    world.now = at
    cover = whole_cover(world)
    owners = world.coordinator.rosters.map(roster => roster.owner)
    takeovers += run_until(edit world, at)
    spent =
      world.coordinator.rosters.filter_map(roster => roster.owner).filter(id => not owners.has(id))
    if not spent.is_empty() { decisions.push(Decision { spent, cover }) }
  }

  (decisions, takeovers)
}

// Whether the server's word that it's running is already on its way, and so can't be stopped.
pub fn is_about_to_be_heard_running(world: World, server: MachineId) -> Bool {
  world.timers.unordered().any(timer => {
    timer.at < world.now + 250ms
      and timer.job.value is :deliver(from, _, :heartbeat(heartbeat))
      and from == :machine(server)
      and heartbeat.progress is not none
  })
}

test "a spare stops protecting its lines the moment that it crashes or reboots" {
  var world = world_of(north_and_south, "at 3s {each("crash", "restart")} north")
  _ = run_until(edit world, 3s)
  expect world.coordinator.ready_spares(weld, world.uptime(:coordinator)) == [north]
  expect cover_of(world, press) == ["south"] and cover_of(world, weld).is_empty()
}

test "no line is protected while the coordinator is down" {
  var world = world_of(north_and_south, "at 3s crash coordinator")
  _ = run_until(edit world, 3s)
  expect cover_of(world, press).is_empty() and cover_of(world, weld).is_empty()
}

test "a clock that's far too slow breaks a rule, and the audit sees it" {
  var world = world_of(north_and_south, "clock p1 50%\nat 3s isolate p1")
  while world.next(6s) is some(happening) {
    if happening is :breach(breach) {
      expect breach == :two_owners(south, press)
      return
    }
  }

  panic("no breach was seen")
}

// Runs on for no time, and returns the breaches that the world has yet to tell of.
fn breaches(edit world: World) -> List<Breach> {
  var breaches = List<Breach>()
  while world.next(world.now) is some(happening) {
    if happening is :breach(breach) { breaches.push(breach) }
  }

  breaches
}

// No machine that follows the rules would do these things, so the test does them for it.
test "the audit's finding about each kind of effect is passed on" {
  var world = world_of(north_and_south, "at 2s crash p1")
  _ = run_until(edit world, 2s)
  safe = world.audit.lines[press].acknowledged
  invented = State { steps: safe.steps + 1, checksum: 0 }
  cases: List<(MachineId, Effect, Breach)> = [
    (p1, :acknowledge(press, invented), :lost_state(p1, press)),
    (p1, :acknowledge(press, State {}), :lost_state(p1, press)),
    (north, :acknowledge(press, safe), :two_owners(north, press)),
    (p1, :step(press, State {}, State { steps: 1 }), :lost_state(p1, press)),
    (north, :step(press, safe, invented), :two_owners(north, press)),
    (north, :start(press, State {}), :lost_state(north, press)),
    (north, :start(weld, world.audit.lines[weld].acknowledged), :two_owners(north, weld)),
  ]

  (machine, effect, breach) = cases[each(0..cases.size)]
  world.carry_out(machine, [effect], none)
  expect breaches(edit world) == [breach]
}

test "the audit sees a spare that's ordered onto a second line while it runs the first" {
  var world = world_of(shared_north, "at 2s crash p1 w1")
  expect run_until(edit world, 5s).size == 1
  idle = if world.runner(press) is none { press } else { weld }
  seat = world.coordinator.rosters[idle].seat_of(north) else panic("north still has its seat")

  orders = Orders {
    boot: 0,
    asked_at: world.uptime(:machine(north)),
    lease: 1s,
    tickets: Map.of_pairs([(idle, seat.ticket)]),
    grant: Grant { line: idle, term: 2, shadows: [] },
  }

  world.deliver(:coordinator, :machine(north), :orders(orders))
  expect breaches(edit world) == [:two_lines(north, idle)]
}

test "the audit sees a takeover by a spare whose confirmations were forged" {
  var world = world_of(press_and_weld, """
    spare north slots 1 wired press
    loss 0%
    at 2s cut p1 north
    at 2400ms crash p1
    """)
  _ = run_until(edit world, 2300ms)
  forged = Update {
    line: press,
    ticket: world.coordinator.rosters[press].seats[1].ticket,
    version: Version { term: 1, state: machine.state_of(world.machines[p1], press) else State {} },
  }

  world.deliver(:machine(north), :machine(p1), :confirmation(forged))
  while world.next(6s) is some(happening) {
    if happening is :breach(breach) {
      expect breach == :lost_state(north, press)
      return
    }
  }

  panic("no breach was seen")
}

test "the audit sees a handback from a state that lacks a step" {
  var world = world_of(north_and_south, "at 2s crash p1\nat 4s restart p1\nat 6s handback press")
  while world.coordinator.rosters[press].handback is not some(:returning(_)) {
    _ = run_until(edit world, world.timers.peek()?.at else panic("the nodes always tick"))
    expect world.now < 7s
  }

  last = world.audit.lines[press].latest
  world.carry_out(p1, [:start(press, State { ..last, steps: last.steps - 1 })], none)
  expect breaches(edit world) == [:dropped_step(p1, press)]
}

// Whole runs with random faults on bad networks, which break no rule and are recovered from.
import random
import ../audit
import ../chaos
import ../network { DelayRange }
import ../protocol { Lease }
import ../scenario { Event, Scenario }
import ../world {
  World, expect_widest_cover, extra_wait, rosters, run_until, state_held, whole_cover,
}
import ./factories { SparePlan, scenario_of }
import ./faults { Failure }

table Weather | loss: Int | longest_delay: Duration | stragglers: Int {
  calm        | 0         | 5ms                     | 0
  lossy       | 40        | 30ms                    | 2
  slow        | 5         | 400ms                   | 5
  scrambled   | 10        | 50ms                    | 50
}

type FaultCount = Size where it <= 30

fn expect_seats_to_fit(world: World) {
  for id, machine in world.factory.machines {
    var seat_count = 0
    for line, roster in rosters(world) {
      if roster.seat_of(id) is none { continue }
      expect machine.wired.has(line)
      seat_count += 1
    }

    expect seat_count <= machine.slots
  }
}

// Whichever of them took over, at any moment, nothing that's acknowledged would be lost.
fn expect_protectors_to_be_real(world: World) {
  for line, spares in whole_cover(world) {
    for spare in spares {
      expect world.is_up(:machine(spare)) and world.authority(spare) is none
      expect state_held(world, spare, line) is some(state)
        and audit.would_accept(world.audit, line, state)
    }
  }
}

// Adds ten seconds of faults and bad weather to the plan, and returns the world once it's
// recovered.
fn survive_faults(take plan: Scenario, weather: Weather, fault_count: Size, seed: Int) -> World {
  plan.length = 10s
  chaos.add_faults(edit plan, fault_count, seed)
  for (at, now) in [(1s, weather), (10s, Weather.calm)] {
    plan.events += [
      Event { at, action: :network(:loss(now.loss)) },
      Event { at, action: :network(:duplicate(20)) },
      Event {
        at,
        action: :network(:delay(DelayRange { shortest: 0s, longest: now.longest_delay })),
      },
      Event { at, action: :network(:straggle(now.stragglers, 4s)) },
    ]
  }

  // This allows for the last repair, and then a shadow's longest rest.
  leases = plan.events.filter_map(event => if event.action is :lease(lease) { lease } else { none })
  settled_at = 24s + extra_wait(leases.max() else 1s)

  var world = World.new(plan, seed)
  while world.now < settled_at {
    _ = run_until(edit world, world.now + 250ms)
    expect_seats_to_fit(world)
    expect_protectors_to_be_real(world)
  }

  expect_widest_cover(world)
  before = world.audit.lines.map(line => line.acknowledged.steps)
  expect run_until(edit world, settled_at + 1s).is_empty()
  for line, roster in rosters(world) {
    if world.runner(line) is not none {
      expect world.audit.lines[line].acknowledged.steps > before[line]
    } else {
      // Every machine that still has its state is running another line.
      expect roster.seats.all(seat => world.authority(seat.machine) is not none)
    }
  }

  world
}

test "whatever fails, no rule is broken, and the factory recovers when the faults end" (
  spares: [SparePlan; 3],
  weather: Weather,
  fault_count: FaultCount,
  seed: Int,
) {
  set_time_limit(120s)
  _ = survive_faults(scenario_of(spares), weather, fault_count, seed)
}

test "whatever fails during handbacks, no rule is broken, and every line ends up at home" (
  spares: [SparePlan; 3],
  weather: Weather,
  fault_count: FaultCount,
  is_requested: Bool,
  seed: Int,
) {
  set_time_limit(120s)
  var plan = scenario_of(spares), rng = random.new(seed)
  if not is_requested { plan.auto_handback = network.between(0s, 1s, edit rng) }
  for line in 0..4 {
    plan.events.push(Event {
      at: network.between(1s, 8s, edit rng),
      action: :restart(:machine(line)),
    })

    for count in 0..if is_requested { 40 } else { 0 } {
      plan.events.push(Event { at: 500ms * count, action: :handback(line) })
    }
  }

  world = survive_faults(plan, weather, fault_count, seed)
  for line, roster in rosters(world) {
    if world.runner(line) is some(runner) {
      expect runner == line and roster.kept is none and not roster.is_handback_requested
    }
  }
}

test "whatever fails while the lease goes up and down, no rule is broken, and the lines recover" (
  spares: [SparePlan; 3],
  weather: Weather,
  fault_count: FaultCount,
  has_handbacks: Bool,
  seed: Int,
) {
  set_time_limit(120s)
  var plan = scenario_of(spares), rng = random.new(seed)
  if has_handbacks { plan.auto_handback = 0s }
  for count in 0..8 {
    lease: Lease = if count % 2 == 0 { network.between(1s, 8s, edit rng) } else { 1s }
    plan.events.push(Event { at: network.between(0s, 10s, edit rng), action: :lease(lease) })
  }

  // The random faults seldom outlast a long lease, or strike the coordinator during one.
  isolation = Failure.isolation.of(rng.below(4))
  plan.events += isolation.between(network.between(1s, 5s, edit rng), 13s)
  plan.events.push(Event { at: network.between(1s, 10s, edit rng), action: :restart(:coordinator) })

  _ = survive_faults(plan, weather, fault_count, seed)
}

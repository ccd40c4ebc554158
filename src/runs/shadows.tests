// Whole runs in which a shadow has to be dropped, or mustn't be.
import random { Rng }
import ../audit
import ../network
import ../protocol { Seat }
import ../scenario { Event }
import ../world { World, cover_of, rosters, run_until, runners, state_held, whole_cover, world_of }
import ./factories {
  SparePlan, north, north_and_south, p1, press, press_and_weld, scenario_of, shared_north, south,
}
import ./faults { Failure, Outage, cut_link }

// The seats of press's ready spares. One that's dropped and taken on again has a new ticket.
fn ready_seats(world: World) -> List<Seat> {
  rosters(world)[press].seats.filter(seat => seat.is_ready and seat.machine != p1)
}

// From 3s on, p1 is isolated and reconnected `count` times. Returns the events, and when it's back.
fn faltering(count: Int, away: Duration, back: Duration) -> (List<Event>, Duration) {
  var events = List<Event>(), at = 3s
  for _ in 0..count {
    events += Failure.isolation.of(p1).between(at, at + away)
    at += away + back
  }

  // A server that's away for long keeps its line only if there's no spare to hand it to.
  if away > 800ms or back < 100ms {
    for spare in [north, south] {
      events += Failure.cut_from_coordinator.of(spare).between(3s, at + 1s)
    }
  }

  (events, at - back)
}

const slow_network = "loss 0%\nstraggle 0% 0s\ndelay 180ms 200ms"

fn expect_spares_kept(events: [Event], returned_at: Duration, settings: Str = "") {
  var world = world_of(north_and_south, settings, events)
  _ = run_until(edit world, 3s)
  seats = ready_seats(world)
  expect seats.size == 2
  expect run_until(edit world, returned_at + 3s).is_empty() and ready_seats(world) == seats
  expect cover_of(world, press) == ["north", "south"]
}

test "a server keeps its spares through an isolation of any length, on a quick or a slow network" {
  set_time_limit(120s)
  (events, returned_at) = faltering(1, each(30ms * each(1..=50), 1s * each(2, 5, 20)), 0s)
  expect_spares_kept(events, returned_at, each("", slow_network))
}

test "a server keeps its spares through an isolation that its lease carries it through" {
  set_time_limit(120s)
  returned_at = 3s + each(300ms, 600ms, 1100ms, 2s, 5s, 20s)
  events = Failure.isolation.of(p1).between(3s, returned_at)
  expect_spares_kept(events, returned_at, "lease 30s\n" + each("", slow_network))
}

test "a server keeps its spares however often it falters" {
  set_time_limit(120s)
  (events, returned_at) =
    faltering(10, each(110ms, 160ms, 210ms, 400ms, 1100ms), each(40ms, 70ms, 300ms))
  expect_spares_kept(events, returned_at)
}

test "a spare that's really gone is dropped within a second of the server's return" {
  set_time_limit(120s)
  (events, returned_at) = faltering(1, 100ms * each(1..=15), 0s)
  fault = each(Failure.crash.of(north), Failure.isolation.of(north), cut_link(p1, north))
  gone = fault.from(each(2700ms, 3s, returned_at))
  var world = world_of(north_and_south, events: events + [gone])
  _ = run_until(edit world, 2700ms)
  others = ready_seats(world).filter(seat => seat.machine != north)
  _ = run_until(edit world, returned_at)

  // Nothing is acknowledged without it until then, and afterward the line goes on.
  while ready_seats(world).any(seat => seat.machine == north) {
    expect world.now < returned_at + 1s
    expect state_held(world, north, press) is some(state)
      and audit.would_accept(world.audit, press, state)
    _ = run_until(edit world, world.now + 10ms)
  }

  before = world.audit.lines[press].acknowledged.steps
  expect run_until(edit world, returned_at + 2s).is_empty() and ready_seats(world) == others
  expect world.audit.lines[press].acknowledged.steps > before
}

test "a server that has rebooted and taken its line back still drops a dead spare" {
  var world = world_of(press_and_weld, """
    spare north slots 1 wired press
    at 20s crash p1
    at 22s restart p1
    at 24s restart north
    at 27s crash north
    """)
  expect run_until(edit world, 27s).size == 2 and ready_seats(world).size == 1
  expect run_until(edit world, 27700ms).is_empty() and ready_seats(world).is_empty()
}

test "a machine that stalled because it was down or isolated isn't doubted once it's back" {
  fault = each(Failure.crash, Failure.isolation).of(each(p1, north))
  var world = world_of(north_and_south, events: fault.between(3s, 6s))
  while world.now < 7s {
    _ = run_until(edit world, world.now + 50ms)
    expect rosters(world).all(roster => roster.stalled_at().is_empty())
  }
}

test "a line goes on without a busy spare, within a second of its server's return" {
  returned_at = 3s + 100ms * each(0..=25)
  var world = world_of(shared_north, """
    at 2s crash w1
    at 3s isolate p1
    at {returned_at.ms()}ms reconnect p1
    """)
  expect run_until(edit world, returned_at + 1s).size == 1 and runners(world) == ["p1", "north"]
  expect ready_seats(world).is_empty()
}

// The servers die half a second or more before any takeover, and are all repaired at 8s. An outage
// leaves more of their heartbeats to straggle in, since no newer ones have overtaken those.
fn die_and_return(spares: [SparePlan], outage: Outage?, edit rng: Rng) {
  var plan = scenario_of(spares)
  plan.auto_handback = 0s
  for server in 0..4 {
    plan.events += Failure.crash.of(server).between(network.between(3s, 3500ms, edit rng), 8s)
  }

  if outage is some(kind) { plan.events += kind.between(2500ms, 3500ms) }

  var world = World.new(plan, rng.below(1_000_000))
  _ = run_until(edit world, 2500ms - 1us)
  cover = whole_cover(world)
  _ = run_until(edit world, 14s)
  for line, ready in cover {
    if not ready.is_empty() { expect world.runner(line) == line }
  }
}

test "a line that had a spare when its server died gets home, whichever lines the spare runs first" (
  spares: [SparePlan; 2],
  seed: Int,
) {
  set_time_limit(120s)
  var rng = random.new(seed)
  outages: List<Outage?> = [none, :coordinator_down, :coordinator_isolated]
  for outage in outages {
    for _ in 0..3 { die_and_return(spares, outage, edit rng) }
  }
}

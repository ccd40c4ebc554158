// Whole runs in which lines fail, alone or together, and spares take them over.
import random { Rng }
import ../matching
import ../network
import ../protocol { Lease, LineId, MachineId }
import ../scenario { Event }
import ../takeover
import ../world {
  Decision, World, cover_of, expect_widest_cover, extra_wait, run_until, runners, watch_decisions,
  world_of,
}
import ./factories {
  SparePlan, lines_in, north_and_south, paint, press, press_and_weld, scenario_of, weld,
}
import ./faults { Failure, Outage }

test "a crashed server's line goes to the spare that the other line doesn't need" {
  var world = world_of(north_and_south, "at 3s crash p1")
  expect run_until(edit world, 4s).is_empty()
  [takeover] = run_until(edit world, 4600ms) else panic("expected one takeover")
  expect takeover.state.steps >= takeover.acknowledged.steps > 45
  expect run_until(edit world, 8s).is_empty() and runners(world) == ["south", "w1"]
  expect world.audit.lines[press].acknowledged.steps > takeover.state.steps + 50
}

test "a server that's cut off from the coordinator stops, is replaced, and becomes a shadow" {
  var world = world_of(north_and_south, "at 3s cut p1 coordinator\nat 6s mend p1 coordinator")
  expect run_until(edit world, 9s).size == 1 and runners(world) == ["south", "w1"]
  expect cover_of(world, press) == ["north", "p1"]
}

test "a spare that dies just as it's chosen is replaced in turn" {
  var world = world_of(north_and_south, "at 3s crash p1\nat 3950ms crash south")
  expect run_until(edit world, 8s).size == 1 and runners(world) == ["north", "w1"]
}

test "a spare that dies with two servers doesn't draw away the spares that they need" {
  var world = world_of(press_and_weld, """
    line paint server t1
    spare north slots 1 wired weld
    spare east slots 1 wired press weld
    spare south slots 2 wired press paint
    at 3s crash p1 t1 north
    """)
  expect run_until(edit world, 8s).size == 2 and runners(world) == ["east", "w1", "south"]
}

test "a repaired server takes its line back when the spare fails" {
  var world = world_of(press_and_weld, """
    spare s slots 1 wired press
    at 2s crash p1
    at 5s restart p1
    at 7s crash s
    """)
  expect run_until(edit world, 10s).size == 2 and runners(world) == ["p1", "w1"]
}

test "a line whose every copy is gone stays down" {
  var world = world_of(press_and_weld, "spare s slots 1 wired press\nat 3s restart p1 s")
  expect run_until(edit world, 10s).is_empty() and runners(world) == ["down", "w1"]
}

test "a line waits for a ready spare that's out of reach" {
  var world = world_of(press_and_weld, """
    spare s slots 1 wired press
    at 3s crash p1
    at 3s isolate s
    at 8s reconnect s
    """)
  expect run_until(edit world, 8s).is_empty()
  expect run_until(edit world, 9s).size == 1 and runners(world) == ["s", "w1"]
}

test "a spare that has missed acknowledged steps doesn't take over" {
  var world = world_of(press_and_weld, """
    spare s slots 1 wired press
    at 2s cut p1 s
    at 5s crash p1
    """)
  expect run_until(edit world, 10s).is_empty() and runners(world) == ["down", "w1"]
}

test "of two only spares, a takeover spends the one whose line can be covered again" {
  // West is free for one of the two lines, but can't reach it until after the takeover.
  var world = world_of(press_and_weld, """
    line paint server t1
    spare north slots 2 wired press weld
    spare south slots 2 wired press paint
    spare west slots 1 wired {each("weld", "paint")}
    cut west w1
    cut west t1
    at 3s crash p1
    at 5s mend west w1
    at 5s mend west t1
    """)
  expect run_until(edit world, 15s).size == 1
  expect not cover_of(world, weld).is_empty() and not cover_of(world, paint).is_empty()
}

type SpareId = Size where 4 <= it < 8
type FailureTime = Int where 3000 <= it <= 3100

// Taken together, the decisions left as many healthy lines their only spares as any could have.
fn expect_only_spares_kept(decisions: [Decision], failed: [LineId]) {
  first = decisions.first() else return
  var spent = List<MachineId>(), others = List<takeover.Line>(), stripped = 0
  for decision in decisions { spent += decision.spent }
  for line, spares in first.cover {
    if failed.has(line) or spares.size != 1 { continue }
    others.push(takeover.healthy(spares))

    // The line may have gained another spare in time.
    if decisions.any(each_one => each_one.cover[line] == spares and each_one.spent.has(spares[0])) {
      stripped += 1
    }
  }

  (restored, kept) = takeover.best_merit(failed.map(line => first.cover[line]), others, [])
  expect spent.size == restored and others.size - stripped >= kept
}

fn fail_together(
  spares: [SparePlan],
  failures: [(MachineId, Failure)],
  at: Duration,
  seed: Int,
  lease: Lease = 1s,
) {
  dead = failures.map(failure => failure.0)
  failed = dead.filter(id => id < 4)

  var plan = scenario_of(spares)
  plan.events.push(Event { at: 0s, action: :lease(lease) })
  for (id, failure) in failures { plan.events.push(failure.of(id).from(at)) }

  var world = World.new(plan, seed)
  expect run_until(edit world, at - 1us).is_empty()
  expect_widest_cover(world)

  options = failed.map(line => world.protectors(line).filter(spare => not dead.has(spare)))
  (decisions, takeovers) = watch_decisions(edit world, at + 5s + extra_wait(lease))
  expect takeovers.size == matching.most_served(options)
  expect_only_spares_kept(decisions, failed)
  expect_widest_cover(world, dead)
}

test "when machines fail together, the most lines are restored, keep their spares and are covered" (
  spares: [SparePlan; 4],
  servers: [Failure?; 4],
  dead_spare: (SpareId, Failure)?,
  failure_ms: FailureTime,
  seed: Int,
) {
  set_time_limit(120s)
  var failures = List<(MachineId, Failure)>()
  for id, fate in servers {
    if fate is some(failure) { failures.push((id, failure)) }
  }

  if dead_spare is some((id, failure)) { failures.push((id, failure)) }
  for lease in [1s, 5s] {
    fail_together(spares, failures, Duration.from_ms(failure_ms), seed, lease)
  }
}

test "two servers that fail together don't cost both other lines their only spares" {
  spares = [[true, true, false, false], [false, true, true, false], [true, true, false, true]].map(
    wires => SparePlan { slots: 3, wires }
  )
  failure = each(Failure.all)
  fail_together(spares, [(0, failure), (1, failure)], 3s, each(1..=10), each(1s, 20s))
}

// Line 0's server crashes, and the others that are `away` are cut off from before its takeover
// until just after.
fn fail_while_away(spares: [SparePlan], away: [LineId], seed: Int) {
  var plan = scenario_of(spares)
  plan.events += [Event { at: 0s, action: :lease(5s) }, Failure.crash.of(0).from(2s)]
  for server in away { plan.events += Failure.isolation.of(server).between(7s, 9s) }

  var world = World.new(plan, seed)
  _ = run_until(edit world, 7s)

  // A straggler from the dead server may put its takeover off until the others are back.
  ([decision], _) = watch_decisions(edit world, 9s) else return
  others = List.filled_by(3, at => {
    ready = decision.cover[at + 1]
    if away.has(at + 1) { takeover.silent(ready, 13s) } else { takeover.healthy(ready) }
  })

  takeover.expect_best([takeover.due(decision.cover[0])], [decision.spent[0]], others)
}

test "a takeover is as good as any, whether or not the servers that are cut off come back" (
  wiring: [[Bool; 3]; 3],
  seed: Int,
) {
  set_time_limit(120s)
  spares = wiring.map(wires => SparePlan { slots: 3, wires: [true, wires[0], wires[1], wires[2]] })
  away: List<LineId> = each([1], [1, 2], [1, 2, 3])
  fail_while_away(spares[..each(2, 3)], away, seed)
}

test "the lines pause while the coordinator is down, and no spare is spent" {
  var world = world_of(north_and_south, "at 3s crash coordinator\nat 6s restart coordinator")
  expect run_until(edit world, 5s).is_empty() and runners(world) == ["down", "down"]
  expect run_until(edit world, 7s).is_empty() and runners(world) == ["p1", "w1"]
  expect cover_of(world, press) == ["north", "south"]
}

test "the lines pause while the coordinator is cut off, and no spare is spent" {
  var world = world_of(north_and_south, """
    at 3s isolate coordinator
    at {6000 + 10 * each(0..10)}ms reconnect coordinator
    """)
  expect run_until(edit world, 8s).is_empty() and runners(world) == ["p1", "w1"]
}

test "two lines that fail during a partition are both restored when it ends" {
  nodes = each("coordinator", "north south")
  var world = world_of(north_and_south, """
    at 3s crash p1 w1
    at 3s isolate {nodes}
    at 6s reconnect {nodes}
    """)
  expect run_until(edit world, 8s).size == 2 and runners(world) == ["south", "north"]
}

test "two lines are both restored after a partition that began as their leases ran out" {
  var world = world_of(north_and_south, """
    at 3s crash p1 w1
    at {3700 + 20 * each(0..10)}ms isolate coordinator
    at 6s reconnect coordinator
    """)
  expect run_until(edit world, 8s).size == 2 and runners(world) == ["south", "north"]
}

// The lines fail at 3s, and the outage begins at any time until just after their leases end.
fn fail_before_outage(spares: [SparePlan], failed: [LineId], outage: Outage, edit rng: Rng) {
  begins_at = network.between(3s, 4500ms, edit rng)
  ends_at = begins_at + network.between(0s, 3s, edit rng)

  var plan = scenario_of(spares)
  for server in failed { plan.events.push(Failure.crash.of(server).from(3s)) }
  plan.events += outage.between(begins_at, ends_at)

  var world = World.new(plan, rng.below(1_000_000))
  expect run_until(edit world, 3s - 1us).is_empty()
  options = failed.map(line => world.protectors(line))
  takeovers = run_until(edit world, 11s)
  expect takeovers.all(takeover => failed.has(takeover.line))
  expect takeovers.size == matching.most_served(options)
}

test "whenever an outage begins and ends, the most lines are restored and no other is taken over" (
  spares: [SparePlan; 4],
  is_crashed: [Bool; 4],
  seed: Int,
) {
  set_time_limit(120s)
  failed = lines_in(is_crashed)
  var rng = random.new(seed)
  for outage in Outage.all {
    for _ in 0..4 { fail_before_outage(spares, failed, outage, edit rng) }
  }
}

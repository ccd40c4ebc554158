// Whole runs in which shadows are moved until as many lines as possible are protected.
import random { Rng }
import ../cover
import ../network
import ../protocol { MachineId }
import ../scenario { Event }
import ../world { World, cover_of, run_until, runners, whole_cover, world_of }
import ./factories { SparePlan, north_and_south, press, press_and_weld, scenario_of, weld }
import ./faults { cut_link }

test "with no faults, the servers run their lines and the spares shadow them" {
  var world = world_of(north_and_south)
  expect run_until(edit world, 10s).is_empty() and runners(world) == ["p1", "w1"]
  expect cover_of(world, press) == ["north", "south"] and cover_of(world, weld) == ["north"]
  expect world.audit.lines.all(line => line.acknowledged.steps > 175)
}

test "a line that can't reach one spare is covered by another, which has to make room" {
  var world = world_of(press_and_weld, """
    spare north slots 1 wired press
    spare south slots 1 wired press weld
    spare east slots 1 wired weld
    at 2s cut p1 north
    """)
  _ = run_until(edit world, 12s)
  expect cover_of(world, press) == ["south"] and cover_of(world, weld) == ["east"]
}

// What else a spare of line 3 is wired to. Line 0 reaches all its spares, and so fills them with
// extra shadows. Lines 1 and 2 reach none of these, and keep asking them.
table Use   | wires: [Bool; 4] {
  idle      | [false, false, false, true]
  extra     | [true, false, false, true]
  contested | [true, true, true, true]
}

// Line 3 is cut from all its spares but one, and from that one too until `reachable_at`.
fn cut_from_most(others: [Use], last: Use, reachable_at: Duration, edit rng: Rng) {
  var spares = others.map(use => SparePlan { slots: 1, wires: use.wires })
  place = rng.below(others.size + 1)
  spares.insert(place, SparePlan { slots: 1, wires: last.wires })
  good: MachineId = 4 + place

  var plan = scenario_of(spares)
  for line in 0..3 { plan.factory.add_spare("own{line}", 1, [line]) }
  for spare in 4..4 + spares.size {
    for server in 1..4 { plan.events.push(cut_link(server, spare).from(0s)) }
  }

  plan.events.push(Event { at: reachable_at, action: cut_link(3, good).repair() })

  var world = World.new(plan, rng.below(1_000_000))
  while world.protectors(3) != [good] {
    expect world.now < reachable_at + 5s + 1s * others.size
    expect run_until(edit world, world.now + 50ms).is_empty()
  }
}

test "a line is protected within 5s of reaching a spare, and 1s for each that it can't reach" {
  set_time_limit(120s)
  var rng = random.new(each(1..=3))
  bad_link_count = each(0, 1, 3, 8, 30)
  uses: List<Use> = each([:idle], [:extra], [:idle, :extra, :contested])
  others = List.filled_by(bad_link_count, _ => uses[rng.below(uses.size)])
  reachable_at = if each(false, true) { network.between(0s, 40s, edit rng) } else { 0s }
  cut_from_most(others, each(Use.all), reachable_at, edit rng)
}

// Line 0 reaches many spares. The others reach only the same few, and may have to move aside.
fn cut_at_random(edit rng: Rng) {
  spare_count: Size = 3 + rng.below(30)
  few = List.filled_by(3, _ => rng.below(spare_count))
  var plan = scenario_of(List.filled(spare_count, SparePlan { slots: 1, wires: [true; 4] }))
  var reachable = List.filled(4, List<MachineId>())
  for spare in 0..spare_count {
    for line in 0..4 {
      if (line == 0 or few.has(spare)) and rng.below(4) > 0 {
        reachable[line].push(4 + spare)
      } else {
        plan.events.push(cut_link(line, 4 + spare).from(0s))
      }
    }
  }

  var world = World.new(plan, rng.below(1_000_000))
  widest = cover.most_covered(reachable, plan.factory.machines.map(machine => machine.slots))
  while whole_cover(world).count(spares => not spares.is_empty()) < widest {
    expect world.now < 3m
    expect run_until(edit world, world.now + 250ms).is_empty()
  }
}

test "however many links are bad, the cover becomes the widest that the good ones allow" (
  seed: Int,
) {
  set_time_limit(120s)
  var rng = random.new(seed)
  for _ in 0..3 { cut_at_random(edit rng) }
}

// Whole runs in which lines are handed back to their own servers.
import random
import ../matching
import ../network
import ../protocol { Lease }
import ../scenario { Event, Scenario }
import ../world {
  Refusal, World, act, act_at, extra_wait, id_of, is_about_to_be_heard_running, request_handback,
  rosters, run_a_moment, run_until, runners, whole_cover, world_of,
}
import ./factories { lines_in, numbered_factory, p1, press, press_and_weld, scenario_of, w1, weld }
import ./faults { Failure, Fault, cut_link }

// Press's server fails at 2s, and is back at 5s unless it crashed. Returns the answers to a request
// every 50ms. There's no spare, so the same messages are lost whatever the lease.
fn answers_on(lease: Lease, failure: Failure, reboot_at: Duration?, seed: Int) -> List<Refusal?> {
  var plan = scenario_of([])
  fault = failure.of(p1)
  plan.events += [Event { at: 0s, action: :lease(lease) }, fault.from(2s)]
  if failure is not :crash { plan.events.push(Event { at: 5s, action: fault.repair() }) }
  if reboot_at is some(at) {
    plan.events.push(Event { at, action: :restart(:coordinator) })
  }

  var world = World.new(plan, seed), answers = List<Refusal?>()
  while world.now < 7s {
    _ = run_until(edit world, world.now + 50ms)
    answers.push(request_handback(edit world, press))
  }

  answers
}

test "a request is refused just when it would be on a 1s lease" (failure: Failure, seed: Int) {
  set_time_limit(120s)
  var rng = random.new(seed)
  lease: Lease = network.between(1s, 60s, edit rng)
  reboot_at = if each(false, true) { network.between(0s, 7s, edit rng) } else { none }
  answers = answers_on(1s, failure, reboot_at, seed)
  expect answers.has(:on_own_server) and answers_on(lease, failure, reboot_at, seed) == answers
}

// Four lines lose their servers to spares of their own. Returns how many of them then begin their
// handbacks within 0.5s of when they may, and stop for under 0.5s.
fn count_prompt_handbacks(is_requested: Bool, lease: Lease, seed: Int) -> Int {
  var plan = scenario_of([])
  plan.events.push(Event { at: 2s, action: :lease(lease) })
  for line in 0..4 {
    plan.factory.add_spare("own{line}", 1, [line])
    plan.events.push(Event { at: 1500ms, action: :restart(:machine(line)) })
    if is_requested { plan.events.push(Event { at: 6s, action: :handback(line) }) }
  }

  if not is_requested { plan.auto_handback = 1s }

  var world = World.new(plan, seed)
  var may_at: [Duration?; 4] = [none; 4], stopped_at: [Duration?; 4] = [none; 4], count = 0
  while world.now < 8s {
    for start in run_a_moment(edit world).filter(start => start.is_handback) {
      (some(may), some(stopped)) = (may_at[start.line], stopped_at[start.line]) else {
        panic("the server was ready, and then the spare stopped")
      }

      expect start.state == start.taken and stopped > may - 50ms  // The clocks aren't exact.
      if stopped - may <= 500ms and world.now - stopped < 500ms { count += 1 }
    }

    for line in 0..4 {
      if may_at[line] is none
          and world.runner(line) == 4 + line
          and world.protectors(line) == [line] {
        may_at[line] = if is_requested { 6s } else { world.now + 1s }
      } else if may_at[line] is not none
          and stopped_at[line] is none
          and world.runner(line) is none {
        stopped_at[line] = world.now
      }
    }
  }

  expect runners(world) == ["server0", "server1", "server2", "server3"]
  expect whole_cover(world) == [[4], [5], [6], [7]]
  count
}

test "with several lines at once, 99 handbacks in 100 begin within 0.5s and take under 0.5s" {
  set_time_limit(120s)
  is_requested = each(false, true)
  lease = each(1s, 60s)
  expect List.filled_by(100, seed => count_prompt_handbacks(is_requested, lease, seed)).sum() >= 396
}

// Six servers crash. Those whose lines get a spare are repaired, and are handed them back together.
fn hand_back_together(wiring: [[Bool; 6]; 3], is_requested: Bool, seed: Int) {
  lines = List.filled_by(6, line => Size(line))
  var plan = Scenario {
    factory: numbered_factory(6, wiring.map(wires => (Size(6), lines_in(wires)))),
  }

  for line in lines { plan.events.push(Failure.crash.of(line).from(2s)) }
  if not is_requested { plan.auto_handback = 1s }

  var world = World.new(plan, seed)
  expect run_until(edit world, 2s - 1us).is_empty()
  cover = whole_cover(world)
  on_spares = run_until(edit world, 7s).map(takeover => takeover.line)
  for line in on_spares {
    act(edit world, :restart(:machine(line)))
    if is_requested { act_at(edit world, 8s, :handback(line)) }
  }

  options = lines.filter(line => not on_spares.has(line)).map(line => cover[line])
  expect run_until(edit world, 10s).count(move => not move.is_handback)
    == matching.most_served(options)
}

test "spares that are handed back together restore as many lines as if they were free at once" (
  wiring: [[Bool; 6]; 3],
  seed: Int,
) {
  set_time_limit(120s)
  hand_back_together(wiring, each(false, true), seed)
}

// North runs weld, which is asked for at 6s. Press is down, and would win north in a tie. South has
// only just been repaired, so it may lag. This runs on for some moments after the handback begins,
// and returns none if it's over by then.
fn partway_through_handback(moments: Int, lease: Lease) -> World? {
  var world = world_of(press_and_weld, """
    spare south slots 1 wired weld
    spare north slots 2 wired press weld
    crash south
    straggle 0% 0s
    at 2s crash w1
    at 2500ms crash p1
    at 4s straggle 1% 3s
    at 4s restart w1 {each("", "south")}
    at 5s lease {lease.ms()}ms
    at 6s handback weld
    """)
  _ = run_until(edit world, 6s)
  expect runners(world) == ["down", "north"]
  while rosters(world)[weld].handback is none { _ = run_a_moment(edit world) }
  for _ in 0..moments {
    _ = run_a_moment(edit world)
    if rosters(world)[weld].handback is none { return none }
  }

  world
}

test "whenever the server fails in a handback, the spare has the line again in time" {
  set_time_limit(120s)
  lease = each(1s, 5s)
  var world = partway_through_handback(each(0..80), lease) else return
  if is_about_to_be_heard_running(world, w1) { return }

  fault = each(Failure.all).of(w1)
  taken = world.audit.lines[weld].latest
  act(edit world, fault.onset())
  moves = run_until(edit world, world.now + 3s + extra_wait(lease))
  expect runners(world) == ["down", "north"] and moves.all(move => move.line == weld)
  expect moves.all(move => move.state.steps >= taken.steps)

  // The request still stands.
  act(edit world, fault.repair())
  _ = run_until(edit world, world.now + 6s)
  expect runners(world) == ["north", "w1"]
}

test "whenever the spare fails in a handback, another machine soon has the line" {
  set_time_limit(120s)
  lease = each(1s, 5s)
  var world = partway_through_handback(each(0..80), lease) else return
  act(edit world, each(Failure.all).of(id_of(world, "north")).onset())
  _ = run_until(edit world, world.now + 3s + extra_wait(lease))
  expect world.runner(weld) is not none
  _ = run_until(edit world, world.now + 2s)
  expect runners(world) == ["down", "w1"]
}

test "a handback is finished whenever the coordinator goes away, or the link to the spare is cut" {
  set_time_limit(120s)
  var world = partway_through_handback(each(0..80), each(1s, 60s)) else return
  link = cut_link(w1, id_of(world, "north"))
  fault: Fault = each(:crash(:coordinator), :isolation(:coordinator), link)
  act(edit world, fault.onset())
  act_at(edit world, world.now + each(100ms, 2s), fault.repair())
  moves = run_until(edit world, world.now + 5s)
  expect moves.all(move => move.line == press or move.is_handback)
  expect runners(world) == ["north", "w1"]
}

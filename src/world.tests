import ./scenario

// Runs on to the given time, and returns the takeovers. No rule may be broken.
fn World.run_until(edit self, until: Duration) -> List<Start> {
  var takeovers = List<Start>()
  while @next(until) is some(happening) {
    expect happening is not :breach(_)
    if happening is :start(start) and start.from != start.to { takeovers.push(start) }
  }

  takeovers
}

fn World.runners(self) -> List<Text> {
  List.filled_by(@factory.lines.size, line => match @runner(line) {
    some(machine) => @factory.machines[machine].name
    none => "down"
  })
}

fn World.cover(self, line: LineId) -> List<Text> {
  @protectors(line).map(spare => @factory.machines[spare].name).sorted()
}

// Each test runs with several seeds.
fn world_of(rest: Str) -> World {
  World.new(scenario.parse("line press server p1\nline weld server w1\n{rest}"), each(1..=10))
}

const shared_spares = "spare north slots 2 wired press weld\nspare south slots 1 wired press\n"

test "with no faults, the servers run their lines and the spares shadow them" {
  var world = world_of(shared_spares)
  expect world.run_until(10s).is_empty() and world.runners() == ["p1", "w1"]
  expect world.cover(0) == ["north", "south"] and world.cover(1) == ["north"]
  expect world.audit.lines.all(line => line.acknowledged.steps > 175)
}

test "a crashed server's line goes to the spare that the other line doesn't need" {
  var world = world_of(shared_spares + "at 3s crash p1")
  expect world.run_until(4s).is_empty()
  [takeover] = world.run_until(4600ms) else panic("expected one takeover")
  expect takeover.state.steps >= takeover.acknowledged.steps > 45
  expect world.run_until(8s).is_empty() and world.runners() == ["south", "w1"]
  expect world.audit.lines[0].acknowledged.steps > takeover.state.steps + 50
}

test "a server that's cut off from the coordinator stops, is replaced, and becomes a shadow" {
  var world = world_of(shared_spares + "at 3s cut p1 coordinator\nat 6s mend p1 coordinator")
  expect world.run_until(9s).size == 1 and world.runners() == ["south", "w1"]
  expect world.cover(0) == ["north", "p1"]
}

test "a spare that dies just as it's chosen is replaced in turn" {
  var world = world_of(shared_spares + "at 3s crash p1\nat 3950ms crash south")
  expect world.run_until(8s).size == 1 and world.runners() == ["north", "w1"]
}

test "a spare that dies with two servers doesn't draw away the spares that they need" {
  var world = world_of("""
    line paint server t1
    spare north slots 1 wired weld
    spare east slots 1 wired press weld
    spare south slots 2 wired press paint
    at 3s crash p1 t1 north
    """)
  expect world.run_until(8s).size == 2 and world.runners() == ["east", "w1", "south"]
}

test "a repaired server takes its line back when the spare fails" {
  var world =
    world_of("spare s slots 1 wired press\nat 2s crash p1\nat 5s restart p1\nat 7s crash s")
  expect world.run_until(10s).size == 2 and world.runners() == ["p1", "w1"]
}

test "a line whose every copy is gone stays down" {
  var world = world_of("spare s slots 1 wired press\nat 3s restart p1 s")
  expect world.run_until(10s).is_empty() and world.runners() == ["down", "w1"]
}

test "a line waits for a ready spare that's out of reach" {
  var world =
    world_of("spare s slots 1 wired press\nat 3s crash p1\nat 3s isolate s\nat 8s reconnect s")
  expect world.run_until(8s).is_empty()
  expect world.run_until(9s).size == 1 and world.runners() == ["s", "w1"]
}

test "a spare that has missed acknowledged steps doesn't take over" {
  var world = world_of("spare s slots 1 wired press\nat 2s cut p1 s\nat 5s crash p1")
  expect world.run_until(10s).is_empty() and world.runners() == ["down", "w1"]
}

test "the lines pause while the coordinator is down, and no spare is spent" {
  var world = world_of(shared_spares + "at 3s crash coordinator\nat 6s restart coordinator")
  expect world.run_until(5s).is_empty() and world.runners() == ["down", "down"]
  expect world.run_until(7s).is_empty() and world.runners() == ["p1", "w1"]
  expect world.cover(0) == ["north", "south"]
}

test "a line that can't reach one spare is covered by another, which has to make room" {
  var world = world_of("""
    spare north slots 1 wired press
    spare south slots 1 wired press weld
    spare east slots 1 wired weld
    at 2s cut p1 north
    """)
  _ = world.run_until(12s)
  expect world.cover(0) == ["south"] and world.cover(1) == ["east"]
}

test "the margin is enough for the slowest server and the fastest coordinator" {
  var world =
    world_of(shared_spares + "clock p1 95%\nclock coordinator 105%\ndelay 0s 0s\nat 3s isolate p1")
  expect world.run_until(6s).size == 1
}

test "a clock that's far too slow breaks a rule, and the audit sees it" {
  var world = world_of(shared_spares + "clock p1 50%\nat 3s isolate p1")
  while world.next(6s) is some(happening) {
    if happening is :breach(breach) {
      expect breach == :two_owners(3, 0)
      return
    }
  }

  panic("no breach was seen")
}

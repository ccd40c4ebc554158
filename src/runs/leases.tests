// Whole runs that test how long a lease lasts, and that it's waited out.
import ../scenario { Event }
import ../world { cover_of, run_a_moment, run_until, runners, send_heartbeat_at_once, world_of }
import ./factories { north_and_south, p1, press, w1, weld }
import ./faults { Fault }

test "a server that's cut off runs on for its lease, and is replaced a fifth of a lease later" {
  lease = each(1s, 5s, 60s)
  var world = world_of(north_and_south, """
    clock p1 100%
    clock coordinator 100%
    straggle 0% 0s
    lease {lease.ms()}ms
    at 3s {each("isolate p1", "cut p1 coordinator")}
    """)
  expect run_until(edit world, 3s + lease - 250ms).is_empty() and runners(world) == ["p1", "w1"]
  expect run_until(edit world, 3s + lease).is_empty() and runners(world) == ["down", "w1"]
  expect run_until(edit world, 3s + lease * 6 / 5 - 200ms).is_empty()
  expect run_until(edit world, 3s + lease * 6 / 5 + 300ms).size == 1
}

test "the margin is enough for the slowest server and the fastest coordinator" {
  var world = world_of(north_and_south, """
    clock p1 95%
    clock coordinator 105%
    delay 0s 0s
    at 3s isolate p1
    """)
  expect run_until(edit world, 6s).size == 1
}

test "a coordinator that reboots still waits out the lease of a server that it can't hear" {
  var world = world_of(north_and_south, "at 3s restart coordinator\nat 3s isolate p1")
  expect run_until(edit world, 4100ms).is_empty() and run_until(edit world, 5s).size == 1
}

// The coordinator is away for some part of half a lease, and the servers' clocks are the fastest.
test "a coordinator outage of up to half a lease stops no line, on its server or on a spare" {
  set_time_limit(120s)
  lease = each(1s, 2500ms, 8s, 60s)
  returned_at = 5s + lease / each(2, 5)
  fault: Fault = each(:crash(:coordinator), :isolation(:coordinator))
  events =
    fault.between(5s, returned_at) + [Event { at: returned_at, action: :lease(each(lease, 1s)) }]
  before = """
    clock w1 105%
    clock south 105%
    at 2s crash p1
    at 4500ms lease {lease.ms()}ms
    """
  var world = world_of(north_and_south, before, events)
  _ = run_until(edit world, 5s)
  while world.now < returned_at + 2s {
    expect run_a_moment(edit world).is_empty()
      and world.runner(press) is not none
      and world.runner(weld) == w1
  }

  expect runners(world) == ["south", "w1"] and cover_of(world, weld) == ["north"]
}

// P1 is heard until 3.5s, but gets no orders after 3s, so it still has the long lease.
test "a server that misses a shorter lease isn't replaced until its long one ends" {
  var world = world_of(north_and_south, """
    clock p1 95%
    clock coordinator 105%
    lease 10s
    at 3s cut p1 coordinator
    at 3s lease 1s
    {each("", "at 4s restart coordinator", "at 4s restart coordinator\nat 9s restart coordinator")}
    """)
  while world.now < 3500ms {
    _ = run_until(edit world, world.now + 50ms)
    if world.now <= 3s { continue }
    send_heartbeat_at_once(edit world, p1)
  }

  expect run_until(edit world, 13s).is_empty() and runners(world) == ["p1", "w1"]
  expect run_until(edit world, 15s).size == 1 and runners(world) == ["south", "w1"]
}

test "once a long lease has been waited out, a reboot of the coordinator doesn't bring it back" {
  var world = world_of(north_and_south, """
    lease 10s
    at 2s lease 1s
    at 15s restart coordinator
    at 15s crash p1
    """)
  expect run_until(edit world, 16s).is_empty() and run_until(edit world, 16600ms).size == 1
}

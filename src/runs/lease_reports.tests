// What the report shows as the lease is changed, and how long a run then lasts.
import ../report { simulate }
import ../scenario
import ./factories { lone_press, plan_for, shared_north }

test "a long lease carries the lines through a reboot of the coordinator" {
  plan = plan_for(shared_north, """
    at 1s lease 5s
    at 2s crash coordinator
    at 6s restart coordinator
    run 8s
    """)
  expect simulate(plan, 1).text == """
       0.70s  cover changes
                north is ready for press, weld
                unprotected: none
       1.00s  lease of 5.00s is set
       2.00s  the coordinator crashes
       2.00s  cover changes
                north is ready for no line
                unprotected: press, weld
       6.00s  the coordinator restarts
       6.10s  cover changes
                north is ready for press, weld
                unprotected: none

    line   runs on  acknowledged  ready spares
    press  p1                159  north
    weld   w1                163  north

    0 takeovers in 8.00s; unprotected: none
    The network lost 63 of 1,289 messages.
    The audit saw no rule broken.

    """
}

test "the last lease that's set counts, and a line stops when it runs out" {
  plan = plan_for(lone_press, """
    lease 60s
    lease 3s
    at 2s crash coordinator
    at 7s restart coordinator
    run 9s
    """)
  expect simulate(plan, 1).text == """
       0.00s  lease of 60.00s is set
       0.00s  lease of 3.00s is set
       0.65s  cover changes
                north is ready for press
                unprotected: none
       2.00s  the coordinator crashes
       2.00s  cover changes
                north is ready for no line
                unprotected: press
       4.95s  press stops
       7.00s  the coordinator restarts
       7.05s  press resumes on p1
       7.10s  cover changes
                north is ready for press
                unprotected: none

    line   runs on  acknowledged  ready spares
    press  p1                138  north

    0 takeovers in 9.00s; unprotected: none
    The network lost 36 of 768 messages.
    The audit saw no rule broken.

    """
}

test "a lease stands through a restart, and a server that's cut off runs on until it ends" {
  plan = plan_for(lone_press, """
    lease 5s
    at 2s restart coordinator
    at 4s isolate p1
    run 12s
    """)
  expect simulate(plan, 1).text == """
       0.00s  lease of 5.00s is set
       0.65s  cover changes
                north is ready for press
                unprotected: none
       2.00s  the coordinator restarts
       2.00s  cover changes
                north is ready for no line
                unprotected: press
       2.10s  cover changes
                north is ready for press
                unprotected: none
       4.00s  p1 is isolated
       8.95s  press stops
       9.93s  TAKEOVER: north takes press from p1, after 0.98s down
                starts from step 80, with 80 acknowledged
                unprotected: press
       9.95s  cover changes
                north is used up
                unprotected: press

    line   runs on  acknowledged  ready spares
    press  north             122  (none)

    1 takeover in 12.00s; unprotected: press
    The network lost 301 of 1,052 messages.
    The audit saw no rule broken.

    """
}

test "a lease that's refused changes nothing" {
  plan = plan_for(lone_press, """
    at 1s crash coordinator
    at 1.2s lease 5s
    at 1.4s restart coordinator
    at 4s crash p1
    run 7s
    """)
  expect simulate(plan, 1).text == """
       0.65s  cover changes
                north is ready for press
                unprotected: none
       1.00s  the coordinator crashes
       1.00s  cover changes
                north is ready for no line
                unprotected: press
       1.20s  lease of 5.00s is refused: the coordinator is down
       1.40s  the coordinator restarts
       1.50s  cover changes
                north is ready for press
                unprotected: none
       4.00s  p1 crashes
       4.00s  press stops
       5.22s  TAKEOVER: north takes press from p1, after 1.22s down
                starts from step 80, with 79 acknowledged
                unprotected: press
       5.25s  cover changes
                north is used up
                unprotected: press

    line   runs on  acknowledged  ready spares
    press  north             116  (none)

    1 takeover in 7.00s; unprotected: press
    The network lost 23 of 570 messages.
    The audit saw no rule broken.

    """
}

test "a long lease slows a takeover, but not a handback" {
  plan = plan_for(lone_press, """
    lease 5s
    at 2s crash p1
    at 9s restart p1
    at 11s handback press
    run 13s
    """)
  expect simulate(plan, 1).text == """
       0.00s  lease of 5.00s is set
       0.65s  cover changes
                north is ready for press
                unprotected: none
       2.00s  p1 crashes
       2.00s  press stops
       7.98s  TAKEOVER: north takes press from p1, after 5.98s down
                starts from step 40, with 39 acknowledged
                unprotected: press
       8.00s  cover changes
                north is used up
                unprotected: press
       9.00s  p1 restarts
       9.30s  cover changes
                p1 is ready for press
                unprotected: none
      11.00s  handback of press is requested
      11.10s  press stops
      11.18s  HANDBACK: p1 takes press back from north, after 0.08s down
                starts from step 104, with 104 taken
                unprotected: none
      11.25s  cover changes
                p1 is used up
                north is ready for press
                unprotected: none

    line   runs on  acknowledged  ready spares
    press  p1                139  north

    1 takeover in 13.00s; unprotected: none
    1 handback; on a spare: none
    The network lost 47 of 963 messages.
    The audit saw no rule broken.

    """
}

test "takeovers are quick again once the lease is set back" {
  plan = plan_for(lone_press, """
    at 1s lease 2500ms
    at 3s lease 1s
    at 12s crash p1
    run 15s
    """)
  expect simulate(plan, 1).text == """
       0.65s  cover changes
                north is ready for press
                unprotected: none
       1.00s  lease of 2.50s is set
       3.00s  lease of 1.00s is set
      12.00s  p1 crashes
      12.00s  press stops
      13.23s  TAKEOVER: north takes press from p1, after 1.23s down
                starts from step 242, with 241 acknowledged
                unprotected: press
      13.25s  cover changes
                north is used up
                unprotected: press

    line   runs on  acknowledged  ready spares
    press  north             278  (none)

    1 takeover in 15.00s; unprotected: press
    The network lost 60 of 1,534 messages.
    The audit saw no rule broken.

    """
}

test "a straggler doesn't stop a line when the lease is set back just as the coordinator returns" {
  set_time_limit(120s)
  lines = List.filled_by(1000, line => "line l{line} server s{line}\n").join("")
  plan = scenario.parse(
    lines + "lease 10s\nat 2s crash coordinator\nat 6s restart coordinator\nat 6s lease 1s\nrun 7s"
  )
  expect not simulate(plan, 30).text.contains(" stops\n")  // This seed has such a straggler.
}

test "a run with no length goes on past a takeover on a long lease" {
  plan = plan_for(lone_press, """
    lease 5s
    at 2s crash p1
    """)
  expect simulate(plan, 1).text == """
       0.00s  lease of 5.00s is set
       0.65s  cover changes
                north is ready for press
                unprotected: none
       2.00s  p1 crashes
       2.00s  press stops
       7.98s  TAKEOVER: north takes press from p1, after 5.98s down
                starts from step 40, with 39 acknowledged
                unprotected: press
       8.00s  cover changes
                north is used up
                unprotected: press

    line   runs on  acknowledged  ready spares
    press  north             183  (none)

    1 takeover in 15.00s; unprotected: press
    The network lost 37 of 739 messages.
    The audit saw no rule broken.

    """
}

test "a run with no length allows for a lease that has been set back" {
  plan = plan_for(lone_press, """
    at 1s lease 2500ms
    at 3s lease 1s
    at 3.5s crash p1
    """)
  expect simulate(plan, 1).text == """
       0.65s  cover changes
                north is ready for press
                unprotected: none
       1.00s  lease of 2.50s is set
       3.00s  lease of 1.00s is set
       3.50s  p1 crashes
       3.50s  press stops
       6.00s  TAKEOVER: north takes press from p1, after 2.50s down
                starts from step 70, with 68 acknowledged
                unprotected: press
       6.05s  cover changes
                north is used up
                unprotected: press

    line   runs on  acknowledged  ready spares
    press  north             182  (none)

    1 takeover in 11.50s; unprotected: press
    The network lost 33 of 726 messages.
    The audit saw no rule broken.

    """
}

type LeaseMs = Int where 1000 <= it <= 60_000

// The coordinator's clock is the slowest allowed, and its restart begins the wait again.
test "a run with no length lasts until its last failure's takeover, however the lease is set" (
  leases: [LeaseMs?; 3],
  seed: Int,
) {
  set_time_limit(120s)
  var text = "clock coordinator 95%\n"
  for at, lease in leases {
    if lease is some(ms) { text.add("at {at}s lease {ms}ms\n") }
  }

  text.add(each("at 3s crash p1", "at 3s isolate p1", "at 3s restart p1 coordinator"))
  expect simulate(plan_for(lone_press, text), seed).text.contains("\n1 takeover in ")
}

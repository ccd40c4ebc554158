// What the report shows when a shadow is dropped, or has to be kept.
import ../report { simulate }
import ./factories { lone_press, plan_for, shared_north }

test "a dead spare is dropped after half a second, if its line's server hasn't lost touch" {
  plan = plan_for(lone_press, """
    at 3s crash north
    run 6s
    """)
  expect simulate(plan, 1).text == """
       0.65s  cover changes
                north is ready for press
                unprotected: none
       3.00s  north crashes
       3.00s  cover changes
                north is ready for no line
                unprotected: press

    line   runs on  acknowledged  ready spares
    press  p1                120  (none)

    0 takeovers in 6.00s; unprotected: press
    The network lost 15 of 469 messages.
    The audit saw no rule broken.

    """
}

test "a server that comes back from isolation keeps its spare" {
  plan = plan_for(lone_press, """
    at 3s isolate p1
    at 3.7s reconnect p1
    run 6s
    """)
  expect simulate(plan, 1).text == """
       0.65s  cover changes
                north is ready for press
                unprotected: none
       3.00s  p1 is isolated
       3.70s  p1 is reconnected

    line   runs on  acknowledged  ready spares
    press  p1                120  north

    0 takeovers in 6.00s; unprotected: none
    The network lost 57 of 663 messages.
    The audit saw no rule broken.

    """
}

test "a spare keeps a line whose server died during an outage of the coordinator" {
  plan = plan_for(shared_north, """
    at 2s crash coordinator
    at 3s crash p1 w1
    at 3s restart coordinator
    at 8s restart p1 w1
    at 9s handback press weld
    run 9.25s
    """)
  expect simulate(plan, 20).text == """
       0.65s  cover changes
                north is ready for press, weld
                unprotected: none
       2.00s  the coordinator crashes
       2.00s  cover changes
                north is ready for no line
                unprotected: press, weld
       3.00s  p1 crashes
       3.00s  w1 crashes
       3.00s  the coordinator restarts
       3.00s  press stops
       3.00s  weld stops
       3.10s  cover changes
                north is ready for press, weld
                unprotected: none
       4.24s  TAKEOVER: north takes press from p1, after 1.24s down
                starts from step 58, with 58 acknowledged
                unprotected: press, weld (down)
       4.25s  cover changes
                north is used up
                unprotected: press, weld (down)
       8.00s  p1 restarts
       8.00s  w1 restarts
       8.25s  cover changes
                p1 is ready for press
                unprotected: weld (down)
       9.00s  handback of press is requested
       9.00s  handback of weld is requested
       9.10s  press stops
       9.14s  HANDBACK: p1 takes press back from north, after 0.04s down
                starts from step 159, with 159 taken
                unprotected: weld (down)
       9.19s  TAKEOVER: north takes weld from w1, after 6.19s down
                starts from step 58, with 57 acknowledged
                unprotected: press, weld

    line   runs on  acknowledged  ready spares
    press  p1                161  (none)
    weld   north              59  (none)

    2 takeovers in 9.25s; unprotected: press, weld
    1 handback; on a spare: weld
    The network lost 34 of 888 messages.
    The audit saw no rule broken.

    """
}

test "a spare keeps a dead server's line, though that server's last heartbeat comes late" {
  plan = plan_for(shared_north, """
    auto-handback 1s
    at 2s crash p1
    at 3s crash w1
    at 6s restart p1 w1
    run 7.6s
    """)
  expect simulate(plan, 381).text == """
       0.75s  cover changes
                north is ready for press, weld
                unprotected: none
       2.00s  p1 crashes
       2.00s  press stops
       3.00s  w1 crashes
       3.00s  weld stops
       3.29s  TAKEOVER: north takes press from p1, after 1.29s down
                starts from step 40, with 39 acknowledged
                unprotected: press, weld (down)
       3.30s  cover changes
                north is used up
                unprotected: press, weld (down)
       6.00s  p1 restarts
       6.00s  w1 restarts
       6.35s  cover changes
                p1 is ready for press
                unprotected: weld (down)
       7.40s  press stops
       7.52s  HANDBACK: p1 takes press back from north, after 0.12s down
                starts from step 121, with 121 taken
                unprotected: weld (down)
       7.55s  cover changes
                p1 is used up
                north is ready for press, weld
                unprotected: none
       7.58s  TAKEOVER: north takes weld from w1, after 4.58s down
                starts from step 60, with 60 acknowledged
                unprotected: press, weld

    line   runs on  acknowledged  ready spares
    press  p1                123  (none)
    weld   north              60  (none)

    2 takeovers in 7.60s; unprotected: press, weld
    1 handback; on a spare: weld
    The network lost 32 of 837 messages.
    The audit saw no rule broken.

    """
}

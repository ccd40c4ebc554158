// What the report shows of takeovers.
import ../report { simulate }
import ../scenario
import ./factories { lone_press, north_and_south, plan_for, three_lines }

test "a server that falters and then crashes is replaced by its spare" {
  plan = plan_for(lone_press, """
    at 3s isolate p1
    at 3.7s reconnect p1
    at 4s crash p1
    run 5.5s
    """)
  expect simulate(plan, 1).text == """
       0.65s  cover changes
                north is ready for press
                unprotected: none
       3.00s  p1 is isolated
       3.70s  p1 is reconnected
       4.00s  p1 crashes
       4.00s  press stops
       5.23s  TAKEOVER: north takes press from p1, after 1.23s down
                starts from step 80, with 80 acknowledged
                unprotected: press
       5.25s  cover changes
                north is used up
                unprotected: press

    line   runs on  acknowledged  ready spares
    press  north              80  (none)

    1 takeover in 5.50s; unprotected: press
    The network lost 43 of 497 messages.
    The audit saw no rule broken.

    """
}

test "a takeover leaves a waiting line the spare that it's waiting for" {
  plan = scenario.parse("""
    line press server p1
    line weld server w1
    line paint server t1
    spare north slots 2 wired press weld
    spare south slots 2 wired press paint
    at 3s crash p1 w1
    at 3.7s isolate north
    at 4s reconnect north
    run 4.7s
    """)
  expect simulate(plan, 1).text == """
       0.75s  cover changes
                north is ready for press, weld
                south is ready for press, paint
                unprotected: none
       3.00s  p1 crashes
       3.00s  w1 crashes
       3.00s  press stops
       3.00s  weld stops
       3.70s  north is isolated
       4.00s  north is reconnected
       4.22s  TAKEOVER: south takes press from p1, after 1.22s down
                starts from step 59, with 59 acknowledged
                unprotected: paint
       4.25s  cover changes
                south is used up
                unprotected: paint
       4.57s  TAKEOVER: north takes weld from w1, after 1.57s down
                starts from step 61, with 60 acknowledged
                unprotected: press, weld, paint
       4.60s  cover changes
                north is used up
                unprotected: press, weld, paint

    line   runs on  acknowledged  ready spares
    press  south              59  (none)
    weld   north              60  (none)
    paint  t1                 87  (none)

    2 takeovers in 4.70s; unprotected: press, weld, paint
    The network lost 61 of 1,239 messages.
    The audit saw no rule broken.

    """
}

test "a takeover doesn't wait for a spare that isn't heard" {
  plan = plan_for(north_and_south, """
    at 3s crash p1 w1
    at 3s isolate south
    run 4.5s
    """)
  expect simulate(plan, 4).text == """
       0.75s  cover changes
                north is ready for press, weld
                south is ready for press
                unprotected: none
       3.00s  p1 crashes
       3.00s  w1 crashes
       3.00s  south is isolated
       3.00s  press stops
       3.00s  weld stops
       3.45s  cover changes
                south is ready for no line
                unprotected: none
       4.26s  TAKEOVER: north takes press from p1, after 1.26s down
                starts from step 58, with 58 acknowledged
                unprotected: press, weld (down)
       4.30s  cover changes
                north is used up
                unprotected: press, weld (down)

    line   runs on  acknowledged  ready spares
    press  north              58  (none)
    weld   (down)             57  (none)

    1 takeover in 4.50s; unprotected: press, weld (down)
    The network lost 77 of 833 messages.
    The audit saw no rule broken.

    """
}

test "a server that's briefly cut off doesn't cost a line that has failed its only spare" {
  plan = plan_for(three_lines, """
    lease 5s
    at 2s crash p1
    at 4.5s isolate t1
    at 5s crash w1
    at 8.5s reconnect t1
    run 8.5s
    """)
  expect simulate(plan, 1).text == """
       0.00s  lease of 5.00s is set
       0.75s  cover changes
                north is ready for press, weld, paint
                south is ready for press, paint
                unprotected: none
       2.00s  p1 crashes
       2.00s  press stops
       4.50s  t1 is isolated
       5.00s  w1 crashes
       5.00s  weld stops
       7.93s  TAKEOVER: south takes press from p1, after 5.93s down
                starts from step 40, with 39 acknowledged
                unprotected: none
       7.95s  cover changes
                south is used up
                unprotected: none
       8.50s  t1 is reconnected

    line   runs on  acknowledged  ready spares
    press  south              52  north
    weld   (down)            101  north
    paint  t1                 83  north

    1 takeover in 8.50s; unprotected: none
    The network lost 325 of 1,966 messages.
    The audit saw no rule broken.

    """
}

test "a server that's briefly cut off doesn't cost a healthy line its only spare" {
  plan = plan_for(three_lines, """
    at 2s crash p1
    at 2.5s isolate t1
    at 3.35s reconnect t1
    run 3.35s
    """)
  expect simulate(plan, 1).text == """
       0.75s  cover changes
                north is ready for press, weld, paint
                south is ready for press, paint
                unprotected: none
       2.00s  p1 crashes
       2.00s  press stops
       2.50s  t1 is isolated
       3.27s  TAKEOVER: south takes press from p1, after 1.27s down
                starts from step 40, with 39 acknowledged
                unprotected: none
       3.30s  cover changes
                south is used up
                unprotected: none
       3.35s  t1 is reconnected

    line   runs on  acknowledged  ready spares
    press  south              39  north
    weld   w1                 67  north
    paint  t1                 45  north

    1 takeover in 3.35s; unprotected: none
    The network lost 108 of 988 messages.
    The audit saw no rule broken.

    """
}

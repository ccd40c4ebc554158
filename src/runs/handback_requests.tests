// What the report shows when a handback is asked for: whether it's refused, and how long it stands.
import ../report { simulate }
import ../scenario
import ./factories { lone_press, plan_for, shared_north }

test "each line in a request gets its own answer, and a request waits for the server" {
  plan = scenario.parse("""
    line press server p1
    line weld server w1
    line paint server t1
    spare north slots 1 wired press
    spare south slots 1 wired weld
    at 2s crash p1 w1
    at 4s handback weld paint press
    at 5s handback press
    """)
  expect simulate(plan, 1).text == """
       0.75s  cover changes
                north is ready for press
                south is ready for weld
                unprotected: paint
       2.00s  p1 crashes
       2.00s  w1 crashes
       2.00s  press stops
       2.00s  weld stops
       3.26s  TAKEOVER: south takes weld from w1, after 1.26s down
                starts from step 40, with 40 acknowledged
                unprotected: press (down), weld, paint
       3.28s  TAKEOVER: north takes press from p1, after 1.28s down
                starts from step 39, with 39 acknowledged
                unprotected: press, weld, paint
       3.30s  cover changes
                north is used up
                south is used up
                unprotected: press, weld, paint
       4.00s  handback of weld is requested
       4.00s  handback of paint is refused: it's on its own server
       4.00s  handback of press is requested
       5.00s  handback of press is requested

    line   runs on  acknowledged  ready spares
    press  north             179  (none)
    weld   south             181  (none)
    paint  t1                188  (none)

    2 takeovers in 10.00s; unprotected: press, weld, paint
    0 handbacks; on a spare: press, weld
    The network lost 101 of 1,450 messages.
    The audit saw no rule broken.

    """
}

test "a handback is refused for a line on its own server, even if that has just crashed" {
  plan = plan_for(lone_press, """
    at 1s handback press
    at 2s crash p1
    at 2.5s handback press
    at 5s restart p1
    run 8s
    """)
  expect simulate(plan, 1).text == """
       0.65s  cover changes
                north is ready for press
                unprotected: none
       1.00s  handback of press is refused: it's on its own server
       2.00s  p1 crashes
       2.00s  press stops
       2.50s  handback of press is refused: it's on its own server
       3.26s  TAKEOVER: north takes press from p1, after 1.26s down
                starts from step 40, with 39 acknowledged
                unprotected: press
       3.30s  cover changes
                north is used up
                unprotected: press
       5.00s  p1 restarts
       5.30s  cover changes
                p1 is ready for press
                unprotected: none

    line   runs on  acknowledged  ready spares
    press  north             136  p1

    1 takeover in 8.00s; unprotected: none
    0 handbacks; on a spare: press
    The network lost 30 of 699 messages.
    The audit saw no rule broken.

    """
}

test "a handback is refused while the coordinator is down, and isn't remembered" {
  plan = plan_for(lone_press, """
    at 2s crash p1
    at 4s restart p1
    at 6s crash coordinator
    at 6.2s handback press
    at 6.4s restart coordinator
    run 10s
    """)
  expect simulate(plan, 1).text == """
       0.65s  cover changes
                north is ready for press
                unprotected: none
       2.00s  p1 crashes
       2.00s  press stops
       3.26s  TAKEOVER: north takes press from p1, after 1.26s down
                starts from step 40, with 39 acknowledged
                unprotected: press
       3.30s  cover changes
                north is used up
                unprotected: press
       4.00s  p1 restarts
       4.25s  cover changes
                p1 is ready for press
                unprotected: none
       6.00s  the coordinator crashes
       6.00s  cover changes
                p1 is ready for no line
                unprotected: press
       6.20s  handback of press is refused: the coordinator is down
       6.40s  the coordinator restarts
       6.50s  cover changes
                p1 is ready for press
                unprotected: none

    line   runs on  acknowledged  ready spares
    press  north             177  p1

    1 takeover in 10.00s; unprotected: none
    0 handbacks; on a spare: press
    The network lost 56 of 994 messages.
    The audit saw no rule broken.

    """
}

test "a request for a line that's down stands, and waits for a spare to run the line" {
  plan = plan_for(shared_north, """
    at 2s crash p1
    at 2.5s crash w1
    at 5s restart p1 w1
    at 6s handback weld
    run 9s
    """)
  expect simulate(plan, 1).text == """
       0.70s  cover changes
                north is ready for press, weld
                unprotected: none
       2.00s  p1 crashes
       2.00s  press stops
       2.50s  w1 crashes
       2.50s  weld stops
       3.25s  TAKEOVER: north takes press from p1, after 1.25s down
                starts from step 40, with 39 acknowledged
                unprotected: press, weld (down)
       3.25s  cover changes
                north is used up
                unprotected: press, weld (down)
       5.00s  p1 restarts
       5.00s  w1 restarts
       5.25s  cover changes
                p1 is ready for press
                unprotected: weld (down)
       6.00s  handback of weld is requested

    line   runs on  acknowledged  ready spares
    press  north             149  p1
    weld   (down)             50  (none)

    1 takeover in 9.00s; unprotected: weld (down)
    0 handbacks; on a spare: press
    The network lost 48 of 1,116 messages.
    The audit saw no rule broken.

    """
}

test "a handback is accepted for a line that has long been down, and stands" {
  plan = plan_for(lone_press, """
    lease 60s
    at 2s crash p1
    at 3s handback press
    at 30s handback press
    at 35s restart p1
    run 80s
    """)
  expect simulate(plan, 1).text == """
       0.00s  lease of 60.00s is set
       0.65s  cover changes
                north is ready for press
                unprotected: none
       2.00s  p1 crashes
       2.00s  press stops
       3.00s  handback of press is refused: it's on its own server
      30.00s  handback of press is requested
      35.00s  p1 restarts
      72.69s  TAKEOVER: north takes press from p1, after 70.69s down
                starts from step 40, with 39 acknowledged
                unprotected: press
      72.80s  press stops
      72.85s  HANDBACK: p1 takes press back from north, after 0.05s down
                starts from step 42, with 42 taken
                unprotected: none

    line   runs on  acknowledged  ready spares
    press  p1                186  north

    1 takeover in 80.00s; unprotected: none
    1 handback; on a spare: none
    The network lost 262 of 5,344 messages.
    The audit saw no rule broken.

    """
}

test "a request for a line whose server is missing lapses once that server is heard running it" {
  plan = plan_for(lone_press, """
    lease 5s
    at 2s isolate p1
    at 4s handback press
    at 4.5s reconnect p1
    at 6s restart p1
    run 15s
    """)
  expect simulate(plan, 1).text == """
       0.00s  lease of 5.00s is set
       0.65s  cover changes
                north is ready for press
                unprotected: none
       2.00s  p1 is isolated
       4.00s  handback of press is requested
       4.50s  p1 is reconnected
       6.00s  p1 restarts
       6.00s  press stops
      11.94s  TAKEOVER: north takes press from p1, after 5.94s down
                starts from step 120, with 120 acknowledged
                unprotected: press
      12.10s  cover changes
                p1 is ready for press
                north is used up
                unprotected: none

    line   runs on  acknowledged  ready spares
    press  north             182  p1

    1 takeover in 15.00s; unprotected: none
    0 handbacks; on a spare: press
    The network lost 171 of 1,423 messages.
    The audit saw no rule broken.

    """
}

// What the report shows of handbacks, and of the spares that they free.
import ../report { simulate }
import ../scenario
import ./factories { lone_press, plan_for, shared_north }

test "a handback is laid out like a takeover, and counted apart" {
  plan = plan_for(shared_north, """
    at 2s crash p1
    at 2.5s crash w1
    at 5s restart p1
    at 6s handback press
    run 9s
    """)
  report = simulate(plan, 1).text
  expect report.contains("""
       6.00s  handback of press is requested
       6.10s  press stops
       6.29s  HANDBACK: p1 takes press back from north, after 0.19s down
                starts from step 94, with 94 taken
                unprotected: weld (down)
       6.41s  TAKEOVER: north takes weld from w1, after 3.91s down
    """)
  expect report.contains(
    "\n2 takeovers in 9.00s; unprotected: press, weld\n1 handback; on a spare: weld\n"
  )
}

test "a handback says how long the line was down, however short that was" {
  plan = plan_for(lone_press, """
    loss 0%
    delay 0s 0s
    at 2s crash p1
    at 4s restart p1
    at 5s handback press
    run 6s
    """)
  report = simulate(plan, each(1..=30)).text
  expect report.count("HANDBACK: p1 takes press back from north, after 0.") == 1
  expect report.contains("\n1 handback; on a spare: none\n")
}

test "a line resumes on its spare if the server crashes in a handback" {
  plan = plan_for(shared_north, """
    at 2s crash p1
    at 2.5s crash w1
    at 5s restart p1
    at 6s handback press
    at 6.1s crash p1
    run 9s
    """)
  expect simulate(plan, 1).text == """
       0.70s  cover changes
                north is ready for press, weld
                unprotected: none
       2.00s  p1 crashes
       2.00s  press stops
       2.50s  w1 crashes
       2.50s  weld stops
       3.25s  TAKEOVER: north takes press from p1, after 1.25s down
                starts from step 40, with 39 acknowledged
                unprotected: press, weld (down)
       3.25s  cover changes
                north is used up
                unprotected: press, weld (down)
       5.00s  p1 restarts
       5.30s  cover changes
                p1 is ready for press
                unprotected: weld (down)
       6.00s  handback of press is requested
       6.10s  p1 crashes
       6.10s  press stops
       6.10s  cover changes
                p1 is ready for no line
                unprotected: press (down), weld (down)
       7.10s  cover changes
                north is ready for press
                unprotected: weld (down)
       7.40s  cover changes
                north is ready for no line
                unprotected: press (down), weld (down)
       7.45s  press resumes on north

    line   runs on  acknowledged  ready spares
    press  north             124  (none)
    weld   (down)             50  (none)

    1 takeover in 9.00s; unprotected: press, weld (down)
    0 handbacks; on a spare: press
    The network lost 35 of 741 messages.
    The audit saw no rule broken.

    """
}

test "auto-handback leaves alone the lines that are on their own servers" {
  plan = plan_for(shared_north, """
    auto-handback 0s
    run 3s
    """)
  expect simulate(plan, 1).text == """
       0.70s  cover changes
                north is ready for press, weld
                unprotected: none

    line   runs on  acknowledged  ready spares
    press  p1                 59  north
    weld   w1                 60  north

    0 takeovers in 3.00s; unprotected: none
    0 handbacks; on a spare: none
    The network lost 18 of 546 messages.
    The audit saw no rule broken.

    """
}

test "the last auto-handback counts, and a reboot or an outage starts its wait again" {
  plan = plan_for(lone_press, """
    auto-handback 1s
    auto-handback 3s
    at 2s crash p1
    at 4s restart p1
    at 6.5s restart p1
    at 9s isolate p1
    at 10s reconnect p1
    run 12.5s
    """)
  expect simulate(plan, 1).text == """
       0.65s  cover changes
                north is ready for press
                unprotected: none
       2.00s  p1 crashes
       2.00s  press stops
       3.26s  TAKEOVER: north takes press from p1, after 1.26s down
                starts from step 40, with 39 acknowledged
                unprotected: press
       3.30s  cover changes
                north is used up
                unprotected: press
       4.00s  p1 restarts
       4.25s  cover changes
                p1 is ready for press
                unprotected: none
       6.50s  p1 restarts
       6.50s  cover changes
                p1 is ready for no line
                unprotected: press
       6.75s  cover changes
                p1 is ready for press
                unprotected: none
       9.00s  p1 is isolated
       9.40s  cover changes
                p1 is ready for no line
                unprotected: press
      10.00s  p1 is reconnected
      10.30s  cover changes
                p1 is ready for press
                unprotected: none

    line   runs on  acknowledged  ready spares
    press  north             227  p1

    1 takeover in 12.50s; unprotected: none
    0 handbacks; on a spare: press
    The network lost 97 of 1,248 messages.
    The audit saw no rule broken.

    """
}

test "one spare takes two lines in turn, and hands both back" {
  plan = plan_for(shared_north, """
    auto-handback 1s
    at 2s crash p1
    at 2.5s crash w1
    at 5s restart p1 w1
    run 12s
    """)
  rows = simulate(plan, each(1..=20)).text.lines().map(row => row.words().list().join(" "))
  moves = rows
    .filter(row => row.contains(" takes "))
    .map(row => row.cut(',').0.words().list()[1..].join(" "))
  expect moves == [
    "TAKEOVER: north takes press from p1",
    "HANDBACK: p1 takes press back from north",
    "TAKEOVER: north takes weld from w1",
    "HANDBACK: w1 takes weld back from north",
  ]

  expect rows.any(row => row.starts_with("press p1 ") and row.ends_with(" north"))
  expect rows.any(row => row.starts_with("weld w1 ") and row.ends_with(" north"))
  expect rows.has("2 takeovers in 12.00s; unprotected: none")
  expect rows.has("2 handbacks; on a spare: none") and rows.has("The audit saw no rule broken.")
}

test "spares that are handed back together are shared out together" {
  plan = scenario.parse("""
    line press server p1
    line weld server w1
    line paint server t1
    line pack server k1
    spare north slots 3 wired press paint pack
    spare south slots 2 wired weld paint
    at 2s crash p1 w1
    at 2.3s crash t1 k1
    at 5s restart p1 w1
    at 7s handback press weld
    run 7.25s
    """)
  expect simulate(plan, 2).text == """
       0.80s  cover changes
                north is ready for press, paint, pack
                south is ready for weld, paint
                unprotected: none
       2.00s  p1 crashes
       2.00s  w1 crashes
       2.00s  press stops
       2.00s  weld stops
       2.30s  t1 crashes
       2.30s  k1 crashes
       2.30s  paint stops
       2.30s  pack stops
       3.29s  TAKEOVER: north takes press from p1, after 1.29s down
                starts from step 38, with 37 acknowledged
                unprotected: press, weld (down), paint (down), pack (down)
       3.35s  TAKEOVER: south takes weld from w1, after 1.35s down
                starts from step 39, with 39 acknowledged
                unprotected: press, weld, paint (down), pack (down)
       3.40s  cover changes
                north is used up
                south is used up
                unprotected: press, weld, paint (down), pack (down)
       5.00s  p1 restarts
       5.00s  w1 restarts
       5.30s  cover changes
                p1 is ready for press
                w1 is ready for weld
                unprotected: paint (down), pack (down)
       7.00s  handback of press is requested
       7.00s  handback of weld is requested
       7.05s  press stops
       7.10s  weld stops
       7.12s  HANDBACK: p1 takes press back from north, after 0.07s down
                starts from step 115, with 115 taken
                unprotected: paint (down), pack (down)
       7.14s  HANDBACK: w1 takes weld back from south, after 0.04s down
                starts from step 115, with 115 taken
                unprotected: paint (down), pack (down)
       7.22s  TAKEOVER: north takes pack from k1, after 4.92s down
                starts from step 45, with 45 acknowledged
                unprotected: press, pack

    line   runs on  acknowledged  ready spares
    press  p1                117  (none)
    weld   w1                116  (none)
    paint  (down)             46  (none)
    pack   north              45  (none)

    3 takeovers in 7.25s; unprotected: press, weld, paint (down), pack
    2 handbacks; on a spare: pack
    The network lost 86 of 1,566 messages.
    The audit saw no rule broken.

    """
}

test "a takeover counts on a spare that's coming free, though the auto-handback time isn't up" {
  plan = scenario.parse("""
    line press server p1
    line paint server t1
    line pack server k1
    spare north slots 2 wired press paint
    spare south slots 2 wired paint pack
    auto-handback 10m
    at 2s crash p1
    at 2.3s crash t1 k1
    at 2.3s isolate south
    at 5s restart p1
    at 7s reconnect south
    at 9s handback press
    run 10s
    """)
  expect simulate(plan, 1).text == """
       0.75s  cover changes
                north is ready for press, paint
                south is ready for paint, pack
                unprotected: none
       2.00s  p1 crashes
       2.00s  press stops
       2.30s  t1 crashes
       2.30s  k1 crashes
       2.30s  south is isolated
       2.30s  paint stops
       2.30s  pack stops
       2.75s  cover changes
                south is ready for no line
                unprotected: pack (down)
       3.27s  TAKEOVER: north takes press from p1, after 1.27s down
                starts from step 40, with 39 acknowledged
                unprotected: press, paint (down), pack (down)
       3.30s  cover changes
                north is used up
                unprotected: press, paint (down), pack (down)
       5.00s  p1 restarts
       5.35s  cover changes
                p1 is ready for press
                unprotected: paint (down), pack (down)
       7.00s  south is reconnected
       7.15s  cover changes
                south is ready for paint, pack
                unprotected: none
       7.55s  TAKEOVER: south takes pack from k1, after 5.25s down
                starts from step 42, with 42 acknowledged
                unprotected: paint (down), pack
       7.55s  cover changes
                south is used up
                unprotected: paint (down), pack
       9.00s  handback of press is requested
       9.05s  press stops
       9.15s  HANDBACK: p1 takes press back from north, after 0.10s down
                starts from step 160, with 160 taken
                unprotected: paint (down), pack
       9.20s  cover changes
                p1 is used up
                north is ready for press, paint
                unprotected: pack
       9.28s  TAKEOVER: north takes paint from t1, after 6.98s down
                starts from step 46, with 45 acknowledged
                unprotected: press, paint, pack
       9.30s  cover changes
                north is used up
                unprotected: press, paint, pack

    line   runs on  acknowledged  ready spares
    press  p1                177  (none)
    paint  north              61  (none)
    pack   south              93  (none)

    3 takeovers in 10.00s; unprotected: press, paint, pack
    1 handback; on a spare: paint, pack
    The network lost 166 of 1,629 messages.
    The audit saw no rule broken.

    """
}

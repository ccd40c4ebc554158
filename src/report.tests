import ./runs/factories { lone_press, plan_for, shared_north }
import ./scenario

test "each kind of breach is put in words" {
  plan = plan_for(lone_press)
  reporter = Reporter { world: World.new(plan, 1), statuses: [], shown_cover: [] }
  expect reporter.breach_text(:lost_state(1, 0))
    == "north runs press without all its acknowledged state"
  expect reporter.breach_text(:two_owners(1, 0)) == "north runs press while another machine may"
  expect reporter.breach_text(:two_lines(1, 0)) == "north runs press as well as another line"
  expect reporter.breach_text(:dropped_step(0, 0))
    == "p1 takes press back without every step that was taken"
}

test "a takeover's list of unprotected lines counts a spare that has only just crashed" {
  plan = scenario.parse("""
    line press server p1
    line weld server w1
    spare north slots 2 wired press
    spare south slots 1 wired weld
    at 2s crash p1
    at 3s crash south
    """)
  report = simulate(plan, each(1..=10)).text
  takeover = report.cut_text("TAKEOVER").1 else panic("expected a takeover")
  expect takeover.lines()[2].trim() == "unprotected: press, weld"
}

test "actions that share a time happen, and are reported, in the order that they're written" {
  plan = scenario.parse("""
    line press server p1
    cut p1 coordinator
    mend p1 coordinator
    loss 1%
    duplicate 3%
    delay 2ms 5ms
    straggle 4% 1s
    run 1s
    """)
  expect simulate(plan, 1).text.lines()[..6].map(line => line.trim_prefix("   0.00s  ")) == [
    "the link between p1 and the coordinator is cut",
    "the link between p1 and the coordinator is mended",
    "the network loses 1% of messages",
    "the network repeats 3% of messages",
    "messages take from 2ms to 5ms",
    "the network holds 4% of messages for up to 1s more",
  ]
}

test "a handback is refused for a line on its own server, even if that has just crashed" {
  plan = plan_for(lone_press, """
    at 1s handback press
    at 2s crash p1
    at 2.5s handback press
    at 5s restart p1
    run 8s
    """)
  expect simulate(plan, 1).text == """
       0.65s  cover changes
                north is ready for press
                unprotected: none
       1.00s  handback of press is refused: it's on its own server
       2.00s  p1 crashes
       2.00s  press stops
       2.50s  handback of press is refused: it's on its own server
       3.26s  TAKEOVER: north takes press from p1, after 1.26s down
                starts from step 40, with 39 acknowledged
                unprotected: press
       3.30s  cover changes
                north is used up
                unprotected: press
       5.00s  p1 restarts
       5.30s  cover changes
                p1 is ready for press
                unprotected: none

    line   runs on  acknowledged  ready spares
    press  north             136  p1

    1 takeover in 8.00s; unprotected: none
    0 handbacks; on a spare: press
    The network lost 30 of 699 messages.
    The audit saw no rule broken.

    """
}

test "each line in a request gets its own answer, and a request waits for the server" {
  plan = scenario.parse("""
    line press server p1
    line weld server w1
    line paint server t1
    spare north slots 1 wired press
    spare south slots 1 wired weld
    at 2s crash p1 w1
    at 4s handback weld paint press
    at 5s handback press
    """)
  expect simulate(plan, 1).text == """
       0.75s  cover changes
                north is ready for press
                south is ready for weld
                unprotected: paint
       2.00s  p1 crashes
       2.00s  w1 crashes
       2.00s  press stops
       2.00s  weld stops
       3.26s  TAKEOVER: south takes weld from w1, after 1.26s down
                starts from step 40, with 40 acknowledged
                unprotected: press (down), weld, paint
       3.28s  TAKEOVER: north takes press from p1, after 1.28s down
                starts from step 39, with 39 acknowledged
                unprotected: press, weld, paint
       3.30s  cover changes
                north is used up
                south is used up
                unprotected: press, weld, paint
       4.00s  handback of weld is requested
       4.00s  handback of paint is refused: it's on its own server
       4.00s  handback of press is requested
       5.00s  handback of press is requested

    line   runs on  acknowledged  ready spares
    press  north             179  (none)
    weld   south             181  (none)
    paint  t1                188  (none)

    2 takeovers in 10.00s; unprotected: press, weld, paint
    0 handbacks; on a spare: press, weld
    The network lost 101 of 1,450 messages.
    The audit saw no rule broken.

    """
}

test "a handback is refused while the coordinator is down, and isn't remembered" {
  plan = plan_for(lone_press, """
    at 2s crash p1
    at 4s restart p1
    at 6s crash coordinator
    at 6.2s handback press
    at 6.4s restart coordinator
    run 10s
    """)
  expect simulate(plan, 1).text == """
       0.65s  cover changes
                north is ready for press
                unprotected: none
       2.00s  p1 crashes
       2.00s  press stops
       3.26s  TAKEOVER: north takes press from p1, after 1.26s down
                starts from step 40, with 39 acknowledged
                unprotected: press
       3.30s  cover changes
                north is used up
                unprotected: press
       4.00s  p1 restarts
       4.25s  cover changes
                p1 is ready for press
                unprotected: none
       6.00s  the coordinator crashes
       6.00s  cover changes
                p1 is ready for no line
                unprotected: press
       6.20s  handback of press is refused: the coordinator is down
       6.40s  the coordinator restarts
       6.50s  cover changes
                p1 is ready for press
                unprotected: none

    line   runs on  acknowledged  ready spares
    press  north             177  p1

    1 takeover in 10.00s; unprotected: none
    0 handbacks; on a spare: press
    The network lost 56 of 994 messages.
    The audit saw no rule broken.

    """
}

test "a request for a line that's down stands, and waits for a spare to run the line" {
  plan = plan_for(shared_north, """
    at 2s crash p1
    at 2.5s crash w1
    at 5s restart p1 w1
    at 6s handback weld
    run 9s
    """)
  expect simulate(plan, 1).text == """
       0.70s  cover changes
                north is ready for press, weld
                unprotected: none
       2.00s  p1 crashes
       2.00s  press stops
       2.50s  w1 crashes
       2.50s  weld stops
       3.25s  TAKEOVER: north takes press from p1, after 1.25s down
                starts from step 40, with 39 acknowledged
                unprotected: press, weld (down)
       3.25s  cover changes
                north is used up
                unprotected: press, weld (down)
       5.00s  p1 restarts
       5.00s  w1 restarts
       5.25s  cover changes
                p1 is ready for press
                unprotected: weld (down)
       6.00s  handback of weld is requested

    line   runs on  acknowledged  ready spares
    press  north             149  p1
    weld   (down)             50  (none)

    1 takeover in 9.00s; unprotected: weld (down)
    0 handbacks; on a spare: press
    The network lost 48 of 1,116 messages.
    The audit saw no rule broken.

    """
}

test "a handback is laid out like a takeover, and counted apart" {
  plan = plan_for(shared_north, """
    at 2s crash p1
    at 2.5s crash w1
    at 5s restart p1
    at 6s handback press
    run 9s
    """)
  report = simulate(plan, 1).text
  expect report.contains("""
       6.00s  handback of press is requested
       6.10s  press stops
       6.29s  HANDBACK: p1 takes press back from north, after 0.19s down
                starts from step 94, with 94 taken
                unprotected: weld (down)
       6.41s  TAKEOVER: north takes weld from w1, after 3.91s down
    """)
  expect report.contains(
    "\n2 takeovers in 9.00s; unprotected: press, weld\n1 handback; on a spare: weld\n"
  )
}

test "a handback says how long the line was down, however short that was" {
  plan = plan_for(lone_press, """
    loss 0%
    delay 0s 0s
    at 2s crash p1
    at 4s restart p1
    at 5s handback press
    run 6s
    """)
  report = simulate(plan, each(1..=30)).text
  expect report.count("HANDBACK: p1 takes press back from north, after 0.") == 1
  expect report.contains("\n1 handback; on a spare: none\n")
}

test "the last auto-handback counts, and a reboot or an outage starts its wait again" {
  plan = plan_for(lone_press, """
    auto-handback 1s
    auto-handback 3s
    at 2s crash p1
    at 4s restart p1
    at 6.5s restart p1
    at 9s isolate p1
    at 10s reconnect p1
    run 12.5s
    """)
  expect simulate(plan, 1).text == """
       0.65s  cover changes
                north is ready for press
                unprotected: none
       2.00s  p1 crashes
       2.00s  press stops
       3.26s  TAKEOVER: north takes press from p1, after 1.26s down
                starts from step 40, with 39 acknowledged
                unprotected: press
       3.30s  cover changes
                north is used up
                unprotected: press
       4.00s  p1 restarts
       4.25s  cover changes
                p1 is ready for press
                unprotected: none
       6.50s  p1 restarts
       6.50s  cover changes
                p1 is ready for no line
                unprotected: press
       6.75s  cover changes
                p1 is ready for press
                unprotected: none
       9.00s  p1 is isolated
       9.40s  cover changes
                p1 is ready for no line
                unprotected: press
      10.00s  p1 is reconnected
      10.30s  cover changes
                p1 is ready for press
                unprotected: none

    line   runs on  acknowledged  ready spares
    press  north             227  p1

    1 takeover in 12.50s; unprotected: none
    0 handbacks; on a spare: press
    The network lost 97 of 1,248 messages.
    The audit saw no rule broken.

    """
}

test "auto-handback leaves alone the lines that are on their own servers" {
  plan = plan_for(shared_north, """
    auto-handback 0s
    run 3s
    """)
  expect simulate(plan, 1).text == """
       0.70s  cover changes
                north is ready for press, weld
                unprotected: none

    line   runs on  acknowledged  ready spares
    press  p1                 59  north
    weld   w1                 60  north

    0 takeovers in 3.00s; unprotected: none
    0 handbacks; on a spare: none
    The network lost 18 of 546 messages.
    The audit saw no rule broken.

    """
}

test "one spare takes two lines in turn, and hands both back" {
  plan = plan_for(shared_north, """
    auto-handback 1s
    at 2s crash p1
    at 2.5s crash w1
    at 5s restart p1 w1
    run 12s
    """)
  rows = simulate(plan, each(1..=20)).text.lines().map(row => row.words().list().join(" "))
  moves = rows
    .filter(row => row.contains(" takes "))
    .map(row => row.cut(',').0.words().list()[1..].join(" "))
  expect moves == [
    "TAKEOVER: north takes press from p1",
    "HANDBACK: p1 takes press back from north",
    "TAKEOVER: north takes weld from w1",
    "HANDBACK: w1 takes weld back from north",
  ]

  expect rows.any(row => row.starts_with("press p1 ") and row.ends_with(" north"))
  expect rows.any(row => row.starts_with("weld w1 ") and row.ends_with(" north"))
  expect rows.has("2 takeovers in 12.00s; unprotected: none")
  expect rows.has("2 handbacks; on a spare: none") and rows.has("The audit saw no rule broken.")
}

test "spares that are handed back together are shared out together" {
  plan = scenario.parse("""
    line press server p1
    line weld server w1
    line paint server t1
    line pack server k1
    spare north slots 3 wired press paint pack
    spare south slots 2 wired weld paint
    at 2s crash p1 w1
    at 2.3s crash t1 k1
    at 5s restart p1 w1
    at 7s handback press weld
    run 7.25s
    """)
  expect simulate(plan, 2).text == """
       0.80s  cover changes
                north is ready for press, paint, pack
                south is ready for weld, paint
                unprotected: none
       2.00s  p1 crashes
       2.00s  w1 crashes
       2.00s  press stops
       2.00s  weld stops
       2.30s  t1 crashes
       2.30s  k1 crashes
       2.30s  paint stops
       2.30s  pack stops
       3.29s  TAKEOVER: north takes press from p1, after 1.29s down
                starts from step 38, with 37 acknowledged
                unprotected: press, weld (down), paint (down), pack (down)
       3.35s  TAKEOVER: south takes weld from w1, after 1.35s down
                starts from step 39, with 39 acknowledged
                unprotected: press, weld, paint (down), pack (down)
       3.40s  cover changes
                north is used up
                south is used up
                unprotected: press, weld, paint (down), pack (down)
       5.00s  p1 restarts
       5.00s  w1 restarts
       5.30s  cover changes
                p1 is ready for press
                w1 is ready for weld
                unprotected: paint (down), pack (down)
       7.00s  handback of press is requested
       7.00s  handback of weld is requested
       7.05s  press stops
       7.10s  weld stops
       7.12s  HANDBACK: p1 takes press back from north, after 0.07s down
                starts from step 115, with 115 taken
                unprotected: paint (down), pack (down)
       7.14s  HANDBACK: w1 takes weld back from south, after 0.04s down
                starts from step 115, with 115 taken
                unprotected: paint (down), pack (down)
       7.22s  TAKEOVER: north takes pack from k1, after 4.92s down
                starts from step 45, with 45 acknowledged
                unprotected: press, pack

    line   runs on  acknowledged  ready spares
    press  p1                117  (none)
    weld   w1                116  (none)
    paint  (down)             46  (none)
    pack   north              45  (none)

    3 takeovers in 7.25s; unprotected: press, weld, paint (down), pack
    2 handbacks; on a spare: pack
    The network lost 86 of 1,566 messages.
    The audit saw no rule broken.

    """
}

test "a handback is accepted for a line that has long been down, and stands" {
  plan = plan_for(lone_press, """
    lease 60s
    at 2s crash p1
    at 3s handback press
    at 30s handback press
    at 35s restart p1
    run 80s
    """)
  expect simulate(plan, 1).text == """
       0.00s  lease of 60.00s is set
       0.65s  cover changes
                north is ready for press
                unprotected: none
       2.00s  p1 crashes
       2.00s  press stops
       3.00s  handback of press is refused: it's on its own server
      30.00s  handback of press is requested
      35.00s  p1 restarts
      72.69s  TAKEOVER: north takes press from p1, after 70.69s down
                starts from step 40, with 39 acknowledged
                unprotected: press
      72.80s  press stops
      72.85s  HANDBACK: p1 takes press back from north, after 0.05s down
                starts from step 42, with 42 taken
                unprotected: none

    line   runs on  acknowledged  ready spares
    press  p1                186  north

    1 takeover in 80.00s; unprotected: none
    1 handback; on a spare: none
    The network lost 262 of 5,344 messages.
    The audit saw no rule broken.

    """
}

test "a takeover counts on a spare that's coming free, though the auto-handback time isn't up" {
  plan = scenario.parse("""
    line press server p1
    line paint server t1
    line pack server k1
    spare north slots 2 wired press paint
    spare south slots 2 wired paint pack
    auto-handback 10m
    at 2s crash p1
    at 2.3s crash t1 k1
    at 2.3s isolate south
    at 5s restart p1
    at 7s reconnect south
    at 9s handback press
    run 10s
    """)
  expect simulate(plan, 1).text == """
       0.75s  cover changes
                north is ready for press, paint
                south is ready for paint, pack
                unprotected: none
       2.00s  p1 crashes
       2.00s  press stops
       2.30s  t1 crashes
       2.30s  k1 crashes
       2.30s  south is isolated
       2.30s  paint stops
       2.30s  pack stops
       2.75s  cover changes
                south is ready for no line
                unprotected: pack (down)
       3.27s  TAKEOVER: north takes press from p1, after 1.27s down
                starts from step 40, with 39 acknowledged
                unprotected: press, paint (down), pack (down)
       3.30s  cover changes
                north is used up
                unprotected: press, paint (down), pack (down)
       5.00s  p1 restarts
       5.35s  cover changes
                p1 is ready for press
                unprotected: paint (down), pack (down)
       7.00s  south is reconnected
       7.15s  cover changes
                south is ready for paint, pack
                unprotected: none
       7.55s  TAKEOVER: south takes pack from k1, after 5.25s down
                starts from step 42, with 42 acknowledged
                unprotected: paint (down), pack
       7.55s  cover changes
                south is used up
                unprotected: paint (down), pack
       9.00s  handback of press is requested
       9.05s  press stops
       9.15s  HANDBACK: p1 takes press back from north, after 0.10s down
                starts from step 160, with 160 taken
                unprotected: paint (down), pack
       9.20s  cover changes
                p1 is used up
                north is ready for press, paint
                unprotected: pack
       9.28s  TAKEOVER: north takes paint from t1, after 6.98s down
                starts from step 46, with 45 acknowledged
                unprotected: press, paint, pack
       9.30s  cover changes
                north is used up
                unprotected: press, paint, pack

    line   runs on  acknowledged  ready spares
    press  p1                177  (none)
    paint  north              61  (none)
    pack   south              93  (none)

    3 takeovers in 10.00s; unprotected: press, paint, pack
    1 handback; on a spare: paint, pack
    The network lost 166 of 1,629 messages.
    The audit saw no rule broken.

    """
}

test "a line resumes on its spare if the server crashes in a handback" {
  plan = plan_for(shared_north, """
    at 2s crash p1
    at 2.5s crash w1
    at 5s restart p1
    at 6s handback press
    at 6.1s crash p1
    run 9s
    """)
  expect simulate(plan, 1).text == """
       0.70s  cover changes
                north is ready for press, weld
                unprotected: none
       2.00s  p1 crashes
       2.00s  press stops
       2.50s  w1 crashes
       2.50s  weld stops
       3.25s  TAKEOVER: north takes press from p1, after 1.25s down
                starts from step 40, with 39 acknowledged
                unprotected: press, weld (down)
       3.25s  cover changes
                north is used up
                unprotected: press, weld (down)
       5.00s  p1 restarts
       5.30s  cover changes
                p1 is ready for press
                unprotected: weld (down)
       6.00s  handback of press is requested
       6.10s  p1 crashes
       6.10s  press stops
       6.10s  cover changes
                p1 is ready for no line
                unprotected: press (down), weld (down)
       7.10s  cover changes
                north is ready for press
                unprotected: weld (down)
       7.40s  cover changes
                north is ready for no line
                unprotected: press (down), weld (down)
       7.45s  press resumes on north

    line   runs on  acknowledged  ready spares
    press  north             124  (none)
    weld   (down)             50  (none)

    1 takeover in 9.00s; unprotected: press, weld (down)
    0 handbacks; on a spare: press
    The network lost 35 of 741 messages.
    The audit saw no rule broken.

    """
}

test "a request for a line whose server is missing lapses once that server is heard running it" {
  plan = plan_for(lone_press, """
    lease 5s
    at 2s isolate p1
    at 4s handback press
    at 4.5s reconnect p1
    at 6s restart p1
    run 15s
    """)
  expect simulate(plan, 1).text == """
       0.00s  lease of 5.00s is set
       0.65s  cover changes
                north is ready for press
                unprotected: none
       2.00s  p1 is isolated
       4.00s  handback of press is requested
       4.50s  p1 is reconnected
       6.00s  p1 restarts
       6.00s  press stops
      11.94s  TAKEOVER: north takes press from p1, after 5.94s down
                starts from step 120, with 120 acknowledged
                unprotected: press
      12.10s  cover changes
                p1 is ready for press
                north is used up
                unprotected: none

    line   runs on  acknowledged  ready spares
    press  north             182  p1

    1 takeover in 15.00s; unprotected: none
    0 handbacks; on a spare: press
    The network lost 171 of 1,423 messages.
    The audit saw no rule broken.

    """
}

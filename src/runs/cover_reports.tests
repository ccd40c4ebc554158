// What the report shows as shadows are moved between spares.
import ../report { simulate }
import ../scenario

test "a spare moves to the line that a takeover has left unprotected" {
  plan = scenario.parse("""
    line press server p1
    line paint server t1
    line weld server w1
    line pack server k1
    spare north slots 2 wired press weld
    spare east slots 1 wired paint weld
    spare south slots 2 wired paint pack
    at 2s crash p1
    run 5s
    """)
  expect simulate(plan, 1).text == """
       0.75s  cover changes
                north is ready for press, weld
                east is ready for paint
                south is ready for paint, pack
                unprotected: none
       2.00s  p1 crashes
       2.00s  press stops
       3.25s  TAKEOVER: north takes press from p1, after 1.25s down
                starts from step 40, with 39 acknowledged
                unprotected: press, weld
       3.45s  cover changes
                north is used up
                east is ready for weld
                unprotected: press

    line   runs on  acknowledged  ready spares
    press  north              76  (none)
    paint  t1                101  south
    weld   w1                 94  east
    pack   k1                103  south

    1 takeover in 5.00s; unprotected: press
    The network lost 88 of 1,961 messages.
    The audit saw no rule broken.

    """
}

test "a line that's cut from its only spare is given another line's extra one" {
  plan = scenario.parse("""
    line press server p1
    line weld server w1
    spare north slots 1 wired press
    spare south slots 1 wired press weld
    spare east slots 1 wired weld
    loss 1%
    at 2s cut w1 east
    run 5s
    """)
  expect simulate(plan, 1).text == """
       0.00s  the network loses 1% of messages
       0.70s  cover changes
                north is ready for press
                south is ready for press
                east is ready for weld
                unprotected: none
       2.00s  the link between w1 and east is cut
       3.40s  cover changes
                south is ready for weld
                east is ready for no line
                unprotected: none

    line   runs on  acknowledged  ready spares
    press  p1                100  north
    weld   w1                101  south

    0 takeovers in 5.00s; unprotected: none
    The network lost 48 of 1,444 messages.
    The audit saw no rule broken.

    """
}

test "a line that's cut from fourteen of its spares gets the fifteenth" {
  var text = "line weld server w1\nline press server p1\n"
  for spare in 1..=15 { text.add("spare x{spare} slots 1 wired weld press\n") }
  for spare in 1..=14 { text.add("cut p1 x{spare}\n") }

  report = simulate(scenario.parse(text + "run 19s"), each(1..=5)).text
  expect report.lines().any(row => row.starts_with("press  p1 ") and row.ends_with("  x15"))
  expect report.contains("0 takeovers in 19.00s; unprotected: none\n")
}

import ./runs/factories { lone_press, plan_for }
import ./scenario

test "each kind of breach is put in words" {
  plan = plan_for(lone_press)
  reporter = Reporter { world: World.new(plan, 1), statuses: [], shown_cover: [] }
  expect reporter.breach_text(:lost_state(1, 0))
    == "north runs press without all its acknowledged state"
  expect reporter.breach_text(:two_owners(1, 0)) == "north runs press while another machine may"
  expect reporter.breach_text(:two_lines(1, 0)) == "north runs press as well as another line"
  expect reporter.breach_text(:dropped_step(0, 0))
    == "p1 takes press back without every step that was taken"
}

test "a takeover's list of unprotected lines counts a spare that has only just crashed" {
  plan = scenario.parse("""
    line press server p1
    line weld server w1
    spare north slots 2 wired press
    spare south slots 1 wired weld
    at 2s crash p1
    at 3s crash south
    """)
  report = simulate(plan, each(1..=10)).text
  takeover = report.cut_text("TAKEOVER").1 else panic("expected a takeover")
  expect takeover.lines()[2].trim() == "unprotected: press, weld"
}

test "actions that share a time happen, and are reported, in the order that they're written" {
  plan = scenario.parse("""
    line press server p1
    cut p1 coordinator
    mend p1 coordinator
    loss 1%
    duplicate 3%
    delay 2ms 5ms
    straggle 4% 1s
    run 1s
    """)
  expect simulate(plan, 1).text.lines()[..6].map(line => line.trim_prefix("   0.00s  ")) == [
    "the link between p1 and the coordinator is cut",
    "the link between p1 and the coordinator is mended",
    "the network loses 1% of messages",
    "the network repeats 3% of messages",
    "messages take from 2ms to 5ms",
    "the network holds 4% of messages for up to 1s more",
  ]
}

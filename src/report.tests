import ./scenario

test "each kind of breach is put in words" {
  plan = scenario.parse("line press server p1\nspare north slots 1 wired press")
  reporter = Reporter { world: World.new(plan, 1), statuses: [], shown_cover: [] }
  expect reporter.breach_text(:lost_state(1, 0))
    == "north runs press without all its acknowledged state"
  expect reporter.breach_text(:two_owners(1, 0)) == "north runs press while another machine may"
  expect reporter.breach_text(:two_lines(1, 0)) == "north runs press as well as another line"
}

test "a takeover's list of unprotected lines counts a spare that has only just crashed" {
  plan = scenario.parse("""
    line press server p1
    line weld server w1
    spare north slots 2 wired press
    spare south slots 1 wired weld
    at 2s crash p1
    at 3s crash south
    """)
  report = simulate(plan, each(1..=10)).text
  takeover = report.cut_text("TAKEOVER").1 else panic("expected a takeover")
  expect takeover.lines()[2].trim() == "unprotected: press, weld"
}

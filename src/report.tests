import ./scenario

test "each kind of breach is put in words" {
  plan = scenario.parse("line press server p1\nspare north slots 1 wired press")
  reporter = Reporter { world: World.new(plan, 1), statuses: [], shown_cover: [] }
  expect reporter.breach_text(:lost_state(1, 0))
    == "north runs press without all its acknowledged state"
  expect reporter.breach_text(:two_owners(1, 0)) == "north runs press while another machine may"
  expect reporter.breach_text(:two_lines(1, 0)) == "north runs press as well as another line"
}

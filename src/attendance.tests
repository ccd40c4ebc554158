// Each character is a tick, after a second with no loss. A dot is a heartbeat that was lost.
fn was_present_after(ticks: Str) -> Bool {
  period = each(50ms, 50ms - 1us)
  var attendance = Attendance {}
  for count, tick in ("x".repeat(20) + ticks).bytes {
    if tick != '.' { attendance = attendance.after(period * count) }
  }

  attendance.was_present()
}

test "ordinary loss isn't an outage" {
  expect was_present_after(each("", ".x", "...x", "x...xx..xxx", "x.x.x.x.x.x"))
}

test "a machine is present again half a second after an outage of any length" {
  outage = ".".repeat(each(4, 5, 10, 1000))
  expect not was_present_after(outage + "x".repeat(each(1..=10)))
  expect was_present_after(outage + "x".repeat(12))
}

test "a machine that misses most of its heartbeats isn't present, however short the gaps" {
  expect not was_present_after(each("...x...x", "..x..x..x", "..xx..xx..x"))
}

// Each character is a tick, after a second with no loss. A dot is a heartbeat that was lost.
fn has_lost_touch_after(ticks: Str) -> Bool {
  period = each(50ms, 50ms - 1us)
  var contact = Contact {}
  for count, tick in ("x".repeat(20) + ticks).bytes {
    now = period * count
    if tick != '.' {
      contact = contact.after(Heartbeat { boot: 0, sent_at: now }, now)
    }
  }

  contact.has_lost_touch()
}

test "ordinary loss isn't an outage" {
  expect not has_lost_touch_after(each("", ".x", "...x", "x...xx..xxx", "x.x.x.x.x.x"))
}

test "a machine has lost touch until half a second after an outage of any length" {
  outage = ".".repeat(each(4, 5, 10, 1000))
  expect has_lost_touch_after(outage + "x".repeat(each(1..=10)))
  expect not has_lost_touch_after(outage + "x".repeat(12))
}

test "a machine that misses most of its heartbeats has lost touch, however short the gaps" {
  expect has_lost_touch_after(each("...x...x", "..x..x..x", "..xx..xx..x"))
}

fn heard_at(times: [Duration]) -> Contact {
  var contact = Contact {}
  for now in times {
    contact = contact.after(Heartbeat { boot: 0, sent_at: now }, now)
  }

  contact
}

test "a machine that dies stops being freshly heard, then steady, then heard, and goes missing" {
  contact = heard_at(List.filled_by(21, count => 50ms * count))  // The last arrives at 1s.
  expect contact.is_freshly_heard(1199ms) and not contact.is_freshly_heard(1200ms)
  expect contact.is_steady(1249ms) and not contact.is_steady(1250ms)
  expect contact.is_heard(1449ms) and not contact.is_heard(1450ms)
  expect not contact.is_missing(2199ms) and contact.is_missing(2200ms)
}

test "a machine that returns is heard at its second heartbeat, and is steady after half a second" {
  expect not heard_at([5s]).is_missing(5s) and not heard_at([5s]).is_heard(5s)
  expect heard_at([5s, 5200ms]).is_heard(5200ms)

  contact = heard_at([5s, 5200ms, 5400ms])
  expect not contact.is_steady(5499ms) and contact.is_steady(5500ms)
}

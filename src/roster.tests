// Server 0 owns the line, and spares 1 and 2 have just been given tickets 1 and 2.
fn seated() -> Roster {
  var roster = Roster.new(0)
  roster.seat(1)
  roster.seat(2)
  roster
}

fn Roster.ready_machines(self) -> List<MachineId> {
  @seats.filter(seat => seat.is_ready).map(seat => seat.machine)
}

test "a seat becomes ready on the word of the current owner" {
  var roster = seated()
  roster.note(Progress { line: 0, term: 1, caught_up: [1] }, 0s)
  expect roster.ready_machines() == [0, 1]

  roster.hand_over(1, 2s, 1s)
  roster.note(Progress { line: 0, term: 1, caught_up: [2] }, 2s)
  expect roster.ready_machines() == [0, 1]
  expect roster.renew(0, 2s, 1s).shadows.map(seat => seat.machine) == [0, 2]
}

test "a late word about an old ticket doesn't make the new seat ready" {
  var roster = seated()
  roster.unseat(1)
  roster.seat(1)
  roster.note(Progress { line: 0, term: 1, caught_up: [1] }, 0s)
  expect roster.ready_machines() == [0]
}

test "a shadow that keeps stalling rests for longer each time, up to a limit" {
  var roster = Roster.new(0)
  for length in [250ms, 500ms, 1s, 2s, 4s, 8s, 8s] {
    roster.seat(1)
    roster.note(Progress { line: 0, term: 1, stalled: [roster.seats[1].ticket] }, 0s)
    expect roster.seat_of(1) is none
    expect roster.is_resting(1, length - 1ms) and not roster.is_resting(1, length)
    expect roster.is_resting(1, min(length, 3s) - 1ms, is_protected: false)
    expect not roster.is_resting(1, min(length, 3s), is_protected: false)
  }
}

test "a shadow that catches up starts again from the shortest rest" {
  var roster = seated()
  roster.note(Progress { line: 0, term: 1, stalled: [1] }, 0s)
  roster.seat(1)
  roster.note(Progress { line: 0, term: 1, caught_up: [3] }, 1s)
  roster.note(Progress { line: 0, term: 1, stalled: [3] }, 2s)
  expect roster.is_resting(1, 2249ms) and not roster.is_resting(1, 2250ms)
}

test "a rest that was timed by the old clock ends when the coordinator reboots" {
  var roster = seated()
  roster.note(Progress { line: 0, term: 1, stalled: [1] }, 1h)
  roster.reset_clock()
  expect not roster.is_resting(1, 0s) and roster.stalled_at().keys() == [1]
}

test "losing the owner doesn't shorten its lease" {
  var roster = seated()
  _ = roster.renew(0, 5s, 1s)
  roster.unseat(0)
  expect roster.owner is none and not roster.is_down(6199ms) and roster.is_down(6200ms)
}

// The owner's side of replication: how far each shadow has got, and so what may be acknowledged.
// A Stream lasts for one term.
import ./protocol { Seat, State, Ticket, patience }

pub data Shadow { seat: Seat, confirmed: State?, advanced_at: Duration }

// A new shadow holds nothing up until it first answers. From then on it's waited for, so that it
// can catch up with a line that keeps moving.
fn Shadow.is_waited_for(self) -> Bool { @seat.is_ready or @confirmed is not none }

pub fn Shadow.has_reached(self, steps: Size) -> Bool {
  @confirmed is some(state) and state.steps >= steps
}

pub type Stream { pub readonly shadows: List<Shadow> = [], pub readonly acknowledged: Size = 0 }
  // Should a ticket be listed twice, it's the first entry that counts.
  claim every shadow in @shadows {
    if shadow.confirmed is not none { @confirmed_under(shadow.seat.ticket) is not none }
  }

pub fn Stream.new() -> Stream { Stream {} }

// Only the coordinator can release the owner from waiting for a shadow, by leaving out its seat.
pub fn Stream.set_seats(edit self, seats: [Seat], now: Duration) {
  claim @acknowledged == old @acknowledged
  claim @has_seats(seats)

  // What was confirmed goes with the ticket, so a new one begins with nothing.
  claim every shadow in @shadows {
    shadow.confirmed == (old self).confirmed_under(shadow.seat.ticket)
  }

  claim every seat in seats {
    if (old self).has_heard(seat.ticket) { @has_heard(seat.ticket) }
  }

  @shadows = seats.map(
    seat => match @shadows.first_where(shadow => shadow.seat.ticket == seat.ticket) {
      some(known) => Shadow { ..known, seat }
      none => Shadow { seat, confirmed: none, advanced_at: now }
    }
  )
}

pub fn Stream.confirm(edit self, ticket: Ticket, state: State, now: Duration) {
  // A shadow is credited only with what came under its own ticket, and never with less than before.
  claim @acknowledged == old @acknowledged and @shadows.size == old @shadows.size
  claim every at, before in old @shadows {
    @shadows[at] == before
      or (before.seat.ticket == ticket
        and not before.has_reached(state.steps)
        and @shadows[at] == Shadow { seat: before.seat, confirmed: state, advanced_at: now })
  }

  claim if (old self).has_ticket(ticket) {
    @confirmed_under(ticket) is some(held) and held.steps >= state.steps
  }

  edit shadow = @shadows.first_where(shadow => shadow.seat.ticket == ticket) else return
  if shadow.has_reached(state.steps) { return }
  shadow.confirmed = state
  shadow.advanced_at = now
}

// Returns the newest state that every shadow that counts has confirmed, unless it was acknowledged
// before. `latest` is the owner's own state.
pub fn Stream.acknowledge(edit self, latest: State) -> State? {
  claim @shadows == old @shadows
  claim @acknowledged == if result is some(state) { state.steps } else { old @acknowledged }

  claim if result is some(state) {
    state.steps > old @acknowledged and @has_picked(state, latest)
  }

  // It holds nothing back that every shadow has confirmed.
  claim if every shadow in @shadows { shadow.has_reached(latest.steps) } {
    @acknowledged >= latest.steps
  }

  // One that was reported as caught up stays so, though the owner may not yet know it as ready.
  claim every shadow in @shadows {
    if shadow.has_reached(old @acknowledged) { shadow.has_reached(@acknowledged) }
  }

  var held_by_all = latest
  for shadow in @shadows {
    if not shadow.is_waited_for() { continue }
    confirmed = try shadow.confirmed
    if confirmed.steps < held_by_all.steps { held_by_all = confirmed }
  }

  if held_by_all.steps <= @acknowledged { return none }
  @acknowledged = held_by_all.steps
  held_by_all
}

// The shadows that have all that's acknowledged.
pub fn Stream.caught_up(self) -> List<Ticket> {
  claim every ticket in result { @has_caught_up(ticket) }
  claim every shadow in @shadows {
    if shadow.has_reached(@acknowledged) { result.has(shadow.seat.ticket) }
  }

  @shadows.filter(shadow => shadow.has_reached(@acknowledged)).map(shadow => shadow.seat.ticket)
}

// The shadows that have confirmed nothing new for a while.
pub fn Stream.stalled(self, now: Duration) -> List<Ticket> {
  @shadows.filter(shadow => now - shadow.advanced_at >= patience).map(shadow => shadow.seat.ticket)
}

// Nothing is sent while a line is paused, so the shadows can't be blamed for that time.
pub fn Stream.resume(edit self, now: Duration) {
  for edit shadow in @shadows { shadow.advanced_at = now }
}

// The rest of this file defines the terms that the claims use.

pub spec fn Stream.confirmed_under(self, ticket: Ticket) -> State? {
  @shadows.first_where(shadow => shadow.seat.ticket == ticket)?.confirmed
}

pub spec fn Stream.has_ticket(self, ticket: Ticket) -> Bool {
  any shadow in @shadows { shadow.seat.ticket == ticket }
}

pub spec fn Stream.has_heard(self, ticket: Ticket) -> Bool {
  any shadow in @shadows {
    shadow.seat.ticket == ticket and shadow.confirmed is not none
  }
}

pub spec fn Stream.has_caught_up(self, ticket: Ticket) -> Bool {
  any shadow in @shadows {
    shadow.seat.ticket == ticket and shadow.confirmed is some(held) and held.steps >= @acknowledged
  }
}

pub spec fn Stream.waits_for(self, ticket: Ticket) -> Bool {
  any shadow in @shadows {
    shadow.seat.ticket == ticket and (shadow.seat.is_ready or shadow.confirmed is not none)
  }
}

pub spec fn Stream.has_seats(self, seats: [Seat]) -> Bool {
  @shadows.size == seats.size and every at, seat in seats { @shadows[at].seat == seat }
}

// The state is the owner's own or a shadow's, it's the newest that's acknowledged, and every shadow
// that's ready or has answered has confirmed that much.
pub spec fn Stream.has_picked(self, state: State, latest: State) -> Bool {
  state.steps == @acknowledged
    and (state == latest or any shadow in @shadows { shadow.confirmed == state })
    and every shadow in @shadows {
      if shadow.seat.is_ready or shadow.confirmed is not none {
        shadow.confirmed is some(held) and held.steps >= state.steps
      }
    }
}

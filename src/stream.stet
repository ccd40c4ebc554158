// The owner's side of replication: how far each shadow has got, and so what may be acknowledged.
// A Stream lasts for one term.
import ./protocol { Seat, State, Ticket, patience }

pub data Shadow { seat: Seat, confirmed: State?, advanced_at: Duration }

// A new shadow holds nothing up until it first answers. From then on it's waited for, so that it
// can catch up with a line that keeps moving.
fn Shadow.is_waited_for(self) -> Bool { @seat.is_ready or @confirmed is not none }

pub fn Shadow.has_reached(self, steps: Size) -> Bool {
  @confirmed is some(state) and state.steps >= steps
}

pub type Stream { pub readonly shadows: List<Shadow> = [], pub readonly acknowledged: Size = 0 }

pub fn Stream.new() -> Stream { Stream {} }

// Only the coordinator can release the owner from waiting for a shadow, by leaving out its seat.
pub fn Stream.set_seats(edit self, seats: [Seat], now: Duration) {
  claim @acknowledged == old @acknowledged
  claim @shadows.size == seats.size and every at, seat in seats { @shadows[at].seat == seat }

  @shadows = seats.map(
    seat => match @shadows.first_where(shadow => shadow.seat.ticket == seat.ticket) {
      some(known) => Shadow { ..known, seat }
      none => Shadow { seat, confirmed: none, advanced_at: now }
    }
  )
}

pub fn Stream.confirm(edit self, ticket: Ticket, state: State, now: Duration) {
  edit shadow = @shadows.first_where(shadow => shadow.seat.ticket == ticket) else return
  if shadow.has_reached(state.steps) { return }
  shadow.confirmed = state
  shadow.advanced_at = now
}

// Returns the newest state that every shadow that counts has confirmed, unless it was acknowledged
// before. `latest` is the owner's own state.
pub fn Stream.acknowledge(edit self, latest: State) -> State? {
  claim @shadows == old @shadows
  claim @acknowledged == if result is some(state) { state.steps } else { old @acknowledged }

  // Every ready shadow has what's acknowledged.
  claim if result is some(state) {
    every shadow in @shadows {
      if shadow.seat.is_ready { shadow.has_reached(state.steps) }
    }
  }

  // One that was reported as caught up stays so, though the owner may not yet know it as ready.
  claim every shadow in @shadows {
    if shadow.has_reached(old @acknowledged) { shadow.has_reached(@acknowledged) }
  }

  var held_by_all = latest
  for shadow in @shadows {
    if not shadow.is_waited_for() { continue }
    confirmed = try shadow.confirmed
    if confirmed.steps < held_by_all.steps { held_by_all = confirmed }
  }

  if held_by_all.steps <= @acknowledged { return none }
  @acknowledged = held_by_all.steps
  held_by_all
}

// The shadows that have all that's acknowledged.
pub fn Stream.caught_up(self) -> List<Ticket> {
  claim every ticket in result {
    any shadow in @shadows {
      shadow.seat.ticket == ticket and shadow.has_reached(@acknowledged)
    }
  }

  @shadows.filter(shadow => shadow.has_reached(@acknowledged)).map(shadow => shadow.seat.ticket)
}

// The shadows that have confirmed nothing new for a while.
pub fn Stream.stalled(self, now: Duration) -> List<Ticket> {
  @shadows.filter(shadow => now - shadow.advanced_at >= patience).map(shadow => shadow.seat.ticket)
}

// Nothing is sent while a line is paused, so the shadows can't be blamed for that time.
pub fn Stream.resume(edit self, now: Duration) {
  for edit shadow in @shadows { shadow.advanced_at = now }
}

// The coordinator's record of one line: who may run it, until when, and who else holds its state.
import ./protocol {
  Grant, Handback, Lease, LineId, MachineId, Progress, Seat, Term, Ticket, Version, shortest_lease,
  with_margin,
}

// A shadow that stalls may be unable to reach the line's owner, though both reach the coordinator.
// So it rests before it's asked again, for longer each time, and other spares get their chance.
const first_rest = 250ms
const longest_rest = 8s

// A line with no ready spare has only 5s to take up a mended link, so it cuts a rest short.
const longest_unprotected_rest = 3s

data Rest {
  since: Duration,
  length: Duration,
  is_link_in_doubt: Bool,  // It has stalled while the coordinator could hear it.
}

pub type Roster {
  pub readonly server: MachineId,  // the line's own
  pub readonly owner: MachineId?,  // none once the owner is known to have lost its memory
  pub readonly term: Term = 1,
  pub readonly lease_end: Duration = with_margin(shortest_lease),
  pub readonly seats: List<Seat>,  // The owner has one too.
  pub readonly next_ticket: Ticket = 1,
  rests: Map<MachineId, Rest> = Map(),

  // `lease_end` means nothing once the coordinator has rebooted, so it then waits this long, which
  // outlasts every lease that it has granted. Those may be longer than the one that's now set.
  pub readonly reboot_wait: Duration = with_margin(shortest_lease),

  // When the server last became a shadow with a ready seat.
  pub readonly server_caught_up_at: Duration = 0s,
  pub readonly is_handback_requested: Bool = false,
  pub readonly handback: Handback? = none,

  // The spare that has stopped for a handback. It's held for this line, in case the server fails.
  pub readonly kept: MachineId? = none,
}
  // A machine has one seat at most, and no ticket is issued twice.
  claim every at, seat in @seats {
    seat.ticket < @next_ticket and every earlier in @seats[..at] {
      earlier.machine != seat.machine and earlier.ticket != seat.ticket
    }
  }

  // Only a spare is recalled, and only that spare is kept.
  claim match @handback {
    none => @kept is none
    some(:recalled) => @owner != @server and @kept is none
    some(:stopped(last)) => @owner != @server and @kept == @owner and last.term == @term
    some(:returning(last)) =>
      (@owner is none or @owner == @server) and @kept != @server and last.term + 1 == @term
  }

  claim @reboot_wait >= with_margin(shortest_lease)

  // Only `note` makes a seat ready.
  claim every method except [note] {
    every seat in @seats {
      if seat.is_ready { (old @seats).has(seat) }
    }
  }

pub fn Roster.new(server: MachineId) -> Roster {
  Roster { server, owner: server, seats: [Seat { machine: server, ticket: 0, is_ready: true }] }
}

// True if no machine can have the authority to run the line.
pub fn Roster.is_down(self, now: Duration) -> Bool { now >= @lease_end }

pub fn Roster.is_recalled(self) -> Bool { @handback is some(:recalled | :stopped(_)) }

pub fn Roster.seat_of(self, machine: MachineId) -> Seat? {
  @seats.first_where(seat => seat.machine == machine)
}

pub spec fn Roster.has_ready(self, machine: MachineId) -> Bool {
  any seat in @seats { seat.machine == machine and seat.is_ready }
}

// Were the coordinator to reboot now, it would wait no less than it's waiting.
pub spec fn Roster.is_ready_for_reboot(self, now: Duration) -> Bool {
  @lease_end <= now + @reboot_wait
}

// The owner is the same as before, unless its lease had ended and a new term has begun. Either way,
// a reboot still wouldn't cut the wait short.
pub spec fn Roster.keeps_lease_of(self, before: Roster, now: Duration) -> Bool {
  (if before.is_ready_for_reboot(now) { @is_ready_for_reboot(now) })
    and if @term == before.term {
      @owner == before.owner
        and @lease_end == before.lease_end
        and @handback == before.handback
        and @kept == before.kept
    } else {
      @term == before.term + 1
        and now >= before.lease_end
        and @owner is some(owner)
        and before.has_ready(owner)
        and if before.handback is some(:stopped(last)) and owner == before.server {
          @handback == :returning(last) and @kept == before.kept
        } else {
          @handback is none
        }
    }
}

// Shadows may have come, gone or caught up, and everything else is the same.
pub spec fn Roster.differs_only_in_seats(self, before: Roster) -> Bool {
  identical(self, Roster {
    ..before,
    seats: @seats,
    next_ticket: @next_ticket,
    rests: @rests,
    server_caught_up_at: @server_caught_up_at,
  })
}

// Everything is the same but the fields that hold readings of the coordinator's clock.
pub spec fn Roster.differs_only_in_times(self, before: Roster) -> Bool {
  identical(self, Roster {
    ..before,
    lease_end: @lease_end,
    rests: @rests,
    server_caught_up_at: @server_caught_up_at,
  })
}

// The machine that was kept is still this line's, as its owner or its kept spare, with its seat.
pub spec fn Roster.still_has(self, spare: MachineId, before: Roster) -> Bool {
  (@owner == spare or @kept == spare) and if before.has_ready(spare) { @has_ready(spare) }
}

// Each seat was there before, and if it has become ready, its ticket is among those caught up.
pub spec fn Roster.promotes_only(self, before: Roster, caught_up: [Ticket]) -> Bool {
  @next_ticket == before.next_ticket and every seat in @seats {
    before.seats.has(seat)
      or (caught_up.has(seat.ticket) and before.seats.has(Seat { ..seat, is_ready: false }))
  }
}

// Each seat is as it was before, or else has a new ticket and isn't ready.
pub spec fn Roster.is_reseated_from(self, before: Roster) -> Bool {
  @next_ticket >= before.next_ticket and @keeps_owners_seat(before) and every seat in @seats {
    before.seats.has(seat) or (not seat.is_ready and seat.ticket >= before.next_ticket)
  }
}

pub spec fn Roster.keeps_owners_seat(self, before: Roster) -> Bool {
  if @owner is some(owner) and before.has_ready(owner) { @has_ready(owner) }
}

pub fn Roster.is_resting(
  self,
  machine: MachineId,
  now: Duration,
  is_protected: Bool = true,
) -> Bool {
  rest = @rests.get(machine) else return false
  length = if is_protected { rest.length } else { min(rest.length, longest_unprotected_rest) }
  now < rest.since + length
}

// The machines whose links to the owner are in doubt, and when each last stalled.
pub fn Roster.stalled_at(self) -> Map<MachineId, Duration> {
  var times = Map<MachineId, Duration>()
  for machine, rest in @rests {
    if rest.is_link_in_doubt { times[machine] = rest.since }
  }

  times
}

// The only way that a line gets a new owner. The old one keeps its seat, like the other shadows, in
// case the new one never starts.
pub fn Roster.hand_over(edit self, spare: MachineId, now: Duration, lease: Lease) {
  proved require now >= @lease_end and @has_ready(spare)
  claim @owner == spare and @term == old @term + 1 and @seats == old @seats

  @wait_out(lease, now)
  if @owner == @server { @server_caught_up_at = now }
  @owner = spare
  @term += 1
  if @handback is some(:stopped(last)) and spare == @server {
    @handback = :returning(last)
  } else {
    @handback = none
    @kept = none
  }
}

// Answers a heartbeat from the owner, even if its lease has run out. A spare that's recalled is
// waited for as usual until it has stopped, so that a lost order can't cost it the line.
pub fn Roster.renew(edit self, line: LineId, now: Duration, lease: Lease) -> Grant {
  claim result.line == line and result.term == @term and result.handback == @handback
  claim @lease_end
    == if @handback is some(:stopped(_)) {
      old @lease_end
    } else {
      max(old @lease_end, now + with_margin(lease))
    }

  // The owner is told of every other seat, so it waits for every ready one.
  claim every seat in @seats { seat.machine == @owner or result.shadows.has(seat) }
  claim every seat in result.shadows { @seats.has(seat) }

  if @handback is not some(:stopped(_)) { @wait_out(lease, now) }
  Grant {
    line,
    term: @term,
    shadows: @seats.filter(seat => seat.machine != @owner),
    handback: @handback,
  }
}

// A shorter lease doesn't shorten the wait, since the owner may never get the orders that carry it.
fn Roster.wait_out(edit self, lease: Lease, now: Duration) {
  @lease_end = max(@lease_end, now + with_margin(lease))
  @reboot_wait = max(@reboot_wait, with_margin(lease))
}

// As a lease that's longer than the one now set runs out, a reboot has less of it to wait for.
pub fn Roster.count_down(edit self, now: Duration, lease: Lease) {
  @reboot_wait = min(@reboot_wait, max(@lease_end - now, with_margin(lease)))
}

// Only the current owner knows who has all that's acknowledged. And a seat is given up as stalled
// only on its word, since the ready seats of a line that's down may be all that is left of it.
// `unheard` has those of the stalled machines that the coordinator can't hear either.
pub fn Roster.note(edit self, progress: Progress, now: Duration, unheard: [MachineId] = []) {
  claim if progress.term != @term { identical(self, old self) }
  claim @promotes_only(old self, progress.caught_up)

  // Its word is taken, and no other seat is lost.
  claim every seat in old @seats {
    if progress.term == @term and not progress.stalled.has(seat.ticket) {
      @seats.has(Seat { ..seat, is_ready: seat.is_ready or progress.caught_up.has(seat.ticket) })
    }
  }

  if progress.term != @term { return }
  for edit seat in @seats {
    if progress.stalled.has(seat.ticket) {
      last = @rests.get(seat.machine) else Rest { since: now, length: 0s, is_link_in_doubt: false }
      @rests[seat.machine] = Rest {
        since: now,
        length: min(max(last.length * 2, first_rest), longest_rest),
        is_link_in_doubt: last.is_link_in_doubt or not unheard.has(seat.machine),
      }
    } else if progress.caught_up.has(seat.ticket) {
      if seat.machine == @server and not seat.is_ready { @server_caught_up_at = now }
      seat.is_ready = true
      _ = @rests.swap_remove(seat.machine)
    }
  }

  @seats.retain(seat => not progress.stalled.has(seat.ticket))
}

pub fn Roster.request_handback(edit self) { @is_handback_requested = true }

// A recall is never withdrawn, since the spare's word that it has stopped may be on its way. If the
// handback fails, the spare gets a new term.
pub fn Roster.recall(edit self) {
  proved require @owner != @server

  if @handback is none { @handback = :recalled }
}

// The owner has given up its authority, so there's no lease to wait out.
pub fn Roster.note_stop(edit self, last: Version, now: Duration) {
  if last.term != @term or not @is_recalled() { return }
  @handback = :stopped(last)
  @kept = @owner
  @lease_end = now
  @reboot_wait = with_margin(shortest_lease)
}

// The line has been heard running on its own server.
pub fn Roster.note_home(edit self) {
  proved require @owner == @server

  @is_handback_requested = false
  @handback = none
  @kept = none
}

pub fn Roster.seat(edit self, machine: MachineId) {
  if @seat_of(machine) is not none { panic("a machine is seated only once for a line") }
  @seats.push(Seat { machine, ticket: @next_ticket, is_ready: false })
  @next_ticket += 1
}

pub fn Roster.unseat(edit self, machine: MachineId) {
  @seats.retain(seat => seat.machine != machine)
  if @owner == machine { @owner = none }
  if @kept == machine { @kept = none }
}

// Nobody is streaming a line that's down, so its new shadows would only waste their slots.
pub fn Roster.drop_joining(edit self) { @seats.retain(seat => seat.is_ready) }

// The coordinator's clock has started again, and it may have renewed the lease just before. Every
// rest is over, but it still knows which links are in doubt.
pub fn Roster.reset_clock(edit self) {
  @lease_end = @reboot_wait
  @server_caught_up_at = 0s
  for _, edit rest in @rests { rest = Rest { ..rest, since: 0s, length: 0s } }
}

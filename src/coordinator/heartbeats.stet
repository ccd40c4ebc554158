// Answers each machine's heartbeats with its orders.
part of coordinator

// Heartbeats are answered only in the order they were sent, so newer orders always say newer
// things.
pub fn Coordinator.answer(
  edit self,
  now: Duration,
  from: MachineId,
  heartbeat: Heartbeat,
) -> Orders? {
  spec arrival = Arrival { now, from, heartbeat, known: (old @contacts)[from] }

  // It answers each heartbeat that's newer than the last, and ignores the rest.
  claim (result is none) == (old @contacts)[from].has_overtaken(heartbeat)
  claim if result is none { identical(self, old self) }
  claim @lease == old @lease and @rosters.size == old @rosters.size

  claim if result is some(orders) {
    @has_recorded(arrival, old self)
      and @is_true_answer(orders, arrival)
      and @has_granted_safely(orders, arrival, old self)
  }

  claim every line, before in old @rosters {
    if result is some(orders) {
      arrival.renews_owner(line, before, @rosters[line], orders)
        and arrival.moves_handback_on(line, before, @rosters[line])
        and arrival.leaves_spare_kept(line, before, @rosters[line])
        and arrival.promotes_on_owners_word(line, before, @rosters[line])
        and arrival.keeps_ready_seats(before, @rosters[line], @contacts[from])
        and arrival.unseats_if_rebooted(@rosters[line])
    }
  }

  if @contacts[from].has_overtaken(heartbeat) { return none }
  if heartbeat.boot != @contacts[from].boot { @forget(from) }
  @contacts[from] = @contacts[from].after(heartbeat, now)

  var grant: Grant? = none
  if @assigned_line[from] is some(line) and @rosters[line].owner == from {
    if heartbeat.progress is some(progress) and progress.line == line {
      @note_shadows(from, progress, now)
    }

    @advance_handback(line, heartbeat, now)
    grant = @rosters[line].renew(line, now, @lease)
  }

  Orders {
    boot: heartbeat.boot,
    asked_at: heartbeat.sent_at,
    lease: @lease,
    tickets: @tickets_of(from),
    grant,
  }
}

fn Coordinator.tickets_of(self, machine: MachineId) -> Map<LineId, Ticket> {
  claim every line, roster in @rosters { result.get(line) == roster.seat_of(machine)?.ticket }

  var tickets = Map<LineId, Ticket>()
  for at, line in @factory.machines[machine].wired {
    invariant every id, roster in @rosters {
      tickets.get(id)
        == if @factory.machines[machine].wired[..at].has(id) {
          roster.seat_of(machine)?.ticket
        } else {
          none
        }
    }

    if @rosters[line].seat_of(machine) is some(seat) { tickets[line] = seat.ticket }
  }

  tickets
}

// The rest of this file defines the terms that the claims use. Those about seats and handbacks are
// in their own parts.

// A heartbeat that has just arrived. `known` is the sender's contact until then.
spec data Arrival { now: Duration, from: MachineId, heartbeat: Heartbeat, known: Contact }

spec fn Arrival.is_after_reboot(self) -> Bool { @heartbeat.boot != @known.boot }

// The sender's contact has this heartbeat, and no other has changed. Nothing shorter than
// `longest_gap` counts as a gap.
spec fn Coordinator.has_recorded(self, arrival: Arrival, before: Coordinator) -> Bool {
  Arrival { now, from, heartbeat, known } = arrival
  @contacts.get(from) is some(contact)
    and contact.boot == heartbeat.boot
    and contact.sent_at == heartbeat.sent_at
    and contact.last_arrival == now
    and contact.previous_arrival == known.last_arrival
    and contact.gap_ended_at
      == (if known.last_arrival is some(last) and last > now - longest_gap {
        known.gap_ended_at
      } else {
        now
      })
    and @contacts.size == before.contacts.size
    and every machine, other in @contacts { machine == from or other == before.contacts[machine] }
}

// The orders name the heartbeat, and have the lease that was last set and the ticket of each of the
// sender's seats.
spec fn Coordinator.is_true_answer(self, orders: Orders, arrival: Arrival) -> Bool {
  orders.boot == arrival.heartbeat.boot
    and orders.asked_at == arrival.heartbeat.sent_at
    and orders.lease == @lease
    and every line, roster in @rosters {
      orders.tickets.get(line) == roster.seat_of(arrival.from)?.ticket
    }
}

// Authority goes only to a line's owner, with all of the line's other seats, and the coordinator
// then waits it out. It waits as long for a spare that's recalled, until that has stopped.
spec fn Coordinator.has_granted_safely(
  self,
  orders: Orders,
  arrival: Arrival,
  before: Coordinator,
) -> Bool {
  if orders.grant is some(grant) {
    @rosters.get(grant.line) is some(roster)
      and before.rosters.get(grant.line) is some(was)
      and roster.owner == arrival.from
      and grant.term == roster.term
      and grant.handback == roster.handback
      and (grant.handback is some(:stopped(_))
        or roster.lease_end == max(was.lease_end, arrival.now + with_margin(orders.lease)))
      and (every seat in roster.seats { seat.machine == arrival.from or grant.shadows.has(seat) })
      and every seat in grant.shadows { roster.seats.has(seat) }
  }
}

// An owner loses its line only by rebooting, and otherwise has its lease renewed. Either way, a
// reboot of the coordinator still wouldn't cut the wait short.
spec fn Arrival.renews_owner(
  self,
  line: Int,
  before: Roster,
  after: Roster,
  orders: Orders,
) -> Bool {
  after.term == before.term
    and (if before.is_ready_for_reboot(@now) { after.is_ready_for_reboot(@now) })
    and if before.owner != @from {
      after.owner == before.owner and after.lease_end == before.lease_end
    } else if @is_after_reboot() {
      after.owner is none and after.lease_end == before.lease_end
    } else {
      after.owner == @from and orders.grant?.line == line
    }
}

// Answers each machine's heartbeats with its orders.
part of coordinator

// Heartbeats are answered only in the order they were sent, so newer orders always say newer
// things.
pub fn Coordinator.answer(
  edit self,
  now: Duration,
  from: MachineId,
  heartbeat: Heartbeat,
) -> Orders? {
  // Authority goes only to a line's owner, and the coordinator then waits it out. It waits as long
  // for a spare that's recalled, until that has stopped.
  claim if result is some(orders) and orders.grant is some(grant) {
    @rosters[grant.line].owner == from
      and (grant.handback is some(:stopped(_))
        or @rosters[grant.line].lease_end
          == max((old @rosters)[grant.line].lease_end, now + with_margin(orders.lease)))
      and grant.term == @rosters[grant.line].term
      and grant.handback == @rosters[grant.line].handback
  }

  // Every lease that it grants has the length that was last set.
  claim @lease == old @lease and if result is some(orders) { orders.lease == @lease }
  claim every line, before in old @rosters {
    if before.is_ready_for_reboot(now) { @rosters[line].is_ready_for_reboot(now) }
  }

  // It answers each heartbeat that's newer than the last, and ignores the rest.
  claim (result is none) == (old @contacts)[from].has_overtaken(heartbeat)
  claim if result is none { identical(self, old self) }
  claim if result is some(orders) {
    orders.boot == heartbeat.boot
      and orders.asked_at == heartbeat.sent_at
      and @contacts[from].boot == heartbeat.boot
      and @contacts[from].sent_at == heartbeat.sent_at
      and @contacts[from].heard_at == now
      and @contacts[from].alive_at == (old @contacts)[from].heard_at
  }

  // Only a silence of `longest_gap` breaks a contact.
  claim if result is not none {
    @contacts[from].unbroken_since
      == if (old @contacts)[from].heard_at is some(last) and last > now - longest_gap {
        (old @contacts)[from].unbroken_since
      } else {
        now
      }
  }

  claim @contacts.size == old @contacts.size and every machine, contact in @contacts {
    machine == from or contact == (old @contacts)[machine]
  }

  // An owner loses its line here only by rebooting, and otherwise has its lease renewed.
  claim @rosters.size == old @rosters.size and every line, before in old @rosters {
    @rosters[line].term == before.term
      and if result is none or before.owner != from {
        @rosters[line].owner == before.owner and @rosters[line].lease_end == before.lease_end
      } else if heartbeat.boot != (old @contacts)[from].boot {
        @rosters[line].owner is none and @rosters[line].lease_end == before.lease_end
      } else {
        @rosters[line].owner == from and result?.grant?.line == line
      }
  }

  // A handback moves on only at the word of the line's owner, in its own term.
  claim every line, before in old @rosters {
    @rosters[line].handback == before.handback
      or (result is not none
        and @rosters[line].owner == from
        and is_moved_on_by(heartbeat, line, before, @rosters[line].handback))
  }

  // A spare stays kept, with its seat, until it reboots or the line is heard running.
  claim every line, before in old @rosters {
    if before.kept is some(spare)
        and not (from == spare and heartbeat.boot != (old @contacts)[from].boot)
        and not (before.owner == from and heartbeat.progress?.line == line) {
      @rosters[line].still_has(spare, before)
    }
  }

  // A ready seat may be a line's last copy, and a heartbeat may be a dead server's straggler. So
  // one is lost only by a reboot, or to an owner that's still being heard: steadily, unless it says
  // that the seat has stalled.
  claim every line, before in old @rosters {
    every seat in before.seats {
      if seat.is_ready
          and not @rosters[line].seats.has(seat)
          and not (seat.machine == from and heartbeat.boot != (old @contacts)[from].boot) {
        before.owner == from
          and (old @contacts)[from].heard_at is some(heard_at)
          and heard_at > now - patience
          and (@contacts[from].is_steady(now)
            or (heartbeat.progress is some(progress) and progress.stalled.has(seat.ticket)))
      }
    }
  }

  // A seat becomes ready only on the word of the line's owner, in its own term.
  claim every line, before in old @rosters {
    if result is not none
        and @rosters[line].owner == from
        and heartbeat.progress is some(progress)
        and progress.line == line
        and progress.term == before.term {
      @rosters[line].promotes_only(before, progress.caught_up)
    } else {
      @rosters[line].promotes_only(before, []) and @rosters[line].keeps_owners_seat(before)
    }
  }

  // A machine that has rebooted loses every seat.
  claim if result is not none and heartbeat.boot != (old @contacts)[from].boot {
    every roster in @rosters {
      every seat in roster.seats { seat.machine != from }
    }
  }

  // The orders have the ticket of each of its seats, and a grant has all of the line's other seats.
  claim if result is some(orders) {
    every line, roster in @rosters { orders.tickets.get(line) == roster.seat_of(from)?.ticket }
  }

  claim if result?.grant is some(grant) {
    (every seat in @rosters[grant.line].seats { seat.machine == from or grant.shadows.has(seat) })
      and every seat in grant.shadows { @rosters[grant.line].seats.has(seat) }
  }

  known = @contacts[from]
  if known.has_overtaken(heartbeat) { return none }
  if heartbeat.boot != known.boot { @forget(from) }
  attendance = if heartbeat.boot == known.boot { known.attendance } else { Attendance {} }
  @contacts[from] = Contact {
    boot: heartbeat.boot,
    sent_at: heartbeat.sent_at,
    attendance: attendance.after(heartbeat.sent_at),
    heard_at: now,
    alive_at: known.heard_at,
    unbroken_since: if known.is_unbroken(now) { known.unbroken_since } else { now },
    in_touch_since: if @is_in_touch(from, now) { known.in_touch_since } else { now },
  }

  var grant: Grant? = none
  if @assigned_line[from] is some(line) and @rosters[line].owner == from {
    if heartbeat.progress is some(progress) and progress.line == line {
      @note_shadows(from, progress, now)
    }

    @advance_handback(line, heartbeat, now)
    grant = @rosters[line].renew(line, now, @lease)
  }

  Orders {
    boot: heartbeat.boot,
    asked_at: heartbeat.sent_at,
    lease: @lease,
    tickets: @tickets_of(from),
    grant,
  }
}

fn Coordinator.tickets_of(self, machine: MachineId) -> Map<LineId, Ticket> {
  claim every line, roster in @rosters { result.get(line) == roster.seat_of(machine)?.ticket }

  var tickets = Map<LineId, Ticket>()
  for at, line in @factory.machines[machine].wired {
    invariant every id, roster in @rosters {
      tickets.get(id)
        == if @factory.machines[machine].wired[..at].has(id) {
          roster.seat_of(machine)?.ticket
        } else {
          none
        }
    }

    if @rosters[line].seat_of(machine) is some(seat) { tickets[line] = seat.ticket }
  }

  tickets
}

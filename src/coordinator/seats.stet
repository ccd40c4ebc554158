// Keeps each line's seats up to date with what the heartbeats say: who has caught up, stalled,
// rebooted or been used up.
part of coordinator

// Takes an owner's word about its shadows. It may be a dead one's straggler, and they may be all
// that's left of the line, so they're dropped only while the owner is still being heard.
fn Coordinator.note_shadows(edit self, owner: MachineId, progress: Progress, now: Duration) {
  claim @assigned_line == old @assigned_line and @rosters.size == old @rosters.size
  claim every line, before in old @rosters {
    @rosters[line].differs_only_in_seats(before)
      and (line == progress.line or @rosters[line].seats == before.seats)
  }

  claim every line, before in old @rosters {
    if line == progress.line and progress.term == before.term {
      @rosters[line].promotes_only(before, progress.caught_up)
    } else {
      @rosters[line].promotes_only(before, []) and @rosters[line].keeps_owners_seat(before)
    }
  }

  claim every seat in (old @rosters)[progress.line].seats {
    if seat.is_ready and not @rosters[progress.line].seats.has(seat) {
      @contacts[owner].is_steady(now)
        or (@contacts[owner].is_heard(now) and progress.stalled.has(seat.ticket))
    }
  }

  line = progress.line
  if not @contacts[owner].has_lost_touch() and @contacts[owner].is_heard(now) {
    @rosters[line].note(progress, now, @unheard_among(line, progress.stalled, now))
  } else {
    @rosters[line].note(Progress { ..progress, stalled: [] }, now)
  }

  if @contacts[owner].is_steady(now) { @release_busy_shadows(line) }
}

// The holders of these tickets that aren't freshly heard.
fn Coordinator.unheard_among(
  self,
  line: LineId,
  tickets: [Ticket],
  now: Duration,
) -> List<MachineId> {
  @rosters[line].seats
    .filter(seat => tickets.has(seat.ticket) and not @contacts[seat.machine].is_freshly_heard(now))
    .map(seat => seat.machine)
}

// A spare that has been used up is no cover for a line that's running. One that's down has to keep
// it, to be restored after a handback.
fn Coordinator.release_busy_shadows(edit self, line: LineId) {
  claim @assigned_line == old @assigned_line
  claim @rosters.size == old @rosters.size and every id, before in old @rosters {
    @rosters[id].promotes_only(before, []) and @rosters[id].keeps_owners_seat(before)
  }

  for machine in @rosters[line].seats.map(seat => seat.machine) {
    if @assigned_line[machine] is some(owned) and owned != line { @rosters[line].unseat(machine) }
  }
}

// The machine has rebooted, so its copies are gone.
fn Coordinator.forget(edit self, machine: MachineId) {
  claim @rosters.size == old @rosters.size and every line, before in old @rosters {
    @rosters[line].promotes_only(before, [])
      and @rosters[line].keeps_owners_seat(before)
      and (if before.kept is some(spare) and spare != machine {
        @rosters[line].still_has(spare, before)
      })
      and every seat in @rosters[line].seats { seat.machine != machine }
  }

  claim every line, before in old @rosters {
    @rosters[line].owner == (if before.owner == machine { none } else { before.owner })
      and every seat in before.seats { seat.machine == machine or @rosters[line].seats.has(seat) }
  }

  if @assigned_line[machine].take() is some(line) { @rosters[line].unseat(machine) }
  for at, line in @factory.machines[machine].wired {
    invariant @rosters.size == old @rosters.size
    invariant every id, before in old @rosters {
      @rosters[id].owner == (if before.owner == machine { none } else { before.owner })
        and every seat in before.seats { seat.machine == machine or @rosters[id].seats.has(seat) }
    }

    invariant every id, before in old @rosters {
      @rosters[id].promotes_only(before, []) and @rosters[id].keeps_owners_seat(before)
    }

    invariant every id, before in old @rosters {
      if before.kept is some(spare) and spare != machine { @rosters[id].still_has(spare, before) }
    }

    invariant every id, roster in @rosters {
      if @factory.machines[machine].wired[..at].has(id) {
        every seat in roster.seats { seat.machine != machine }
      }
    }

    @rosters[line].unseat(machine)
  }
}

// The rest of this file defines the terms that the claims use.

// A seat becomes ready only on the word of the line's owner, in its own term.
spec fn Arrival.promotes_on_owners_word(self, line: Int, before: Roster, after: Roster) -> Bool {
  if after.owner == @from
      and @heartbeat.progress is some(progress)
      and progress.line == line
      and progress.term == before.term {
    after.promotes_only(before, progress.caught_up)
  } else {
    after.promotes_only(before, []) and after.keeps_owners_seat(before)
  }
}

// A ready seat may be a line's last copy, and a heartbeat may be a dead server's straggler. So one
// is lost only by a reboot, or to an owner that's still being heard: steadily, unless it says that
// the seat has stalled. `contact` is the sender's, with this heartbeat.
spec fn Arrival.keeps_ready_seats(self, before: Roster, after: Roster, contact: Contact) -> Bool {
  every seat in before.seats {
    if seat.is_ready
        and not after.seats.has(seat)
        and not (seat.machine == @from and @is_after_reboot()) {
      before.owner == @from
        and @known.last_arrival is some(last)
        and last > @now - patience
        and (contact.is_steady(@now)
          or (@heartbeat.progress is some(progress) and progress.stalled.has(seat.ticket)))
    }
  }
}

// A machine that has rebooted loses every seat.
spec fn Arrival.unseats_if_rebooted(self, after: Roster) -> Bool {
  if @is_after_reboot() {
    every seat in after.seats { seat.machine != @from }
  }
}

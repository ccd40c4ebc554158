// The rules that the coordinator follows. It answers heartbeats with orders, hands lines that are
// down to spares, and rearranges the cover. All but its clock readings is saved before it answers.
part coordinator/takeovers, coordinator/handbacks, coordinator/rearranging

import ./attendance { Attendance }
import ./cover
import ./factory { Factory }
import ./matching { is_allowed, is_best, is_best_start }
import ./protocol {
  Grant, Handback, Heartbeat, Lease, LineId, MachineId, Orders, Progress, Ticket, patience,
  shortest_lease, with_margin,
}
import ./roster { Roster }
import ./takeover { Bystander, Choice, Due }

// A silence this long breaks a machine's contact. It's well short of `patience`, so that every
// contact that a partition cuts is broken before the first of those machines is out of touch.
const longest_gap = 250ms

pub data Contact {
  boot: Size = 0,
  sent_at: Duration? = none,  // of its newest heartbeat, by its own clock
  attendance: Attendance = Attendance {},
  heard_at: Duration? = none,

  // When the heartbeat before that arrived. One alone may be a straggler from a dead machine.
  alive_at: Duration? = none,
  unbroken_since: Duration = 0s,  // when it was first heard after its last break
  in_touch_since: Duration = 0s,
}

fn Contact.is_unbroken(self, now: Duration) -> Bool {
  @heard_at is some(heard_at) and heard_at > now - longest_gap
}

fn Contact.is_steady(self, now: Duration) -> Bool {
  @is_unbroken(now) and @unbroken_since <= now - patience
}

fn Contact.has_overtaken(self, heartbeat: Heartbeat) -> Bool {
  @sent_at is some(sent_at) and (heartbeat.boot, heartbeat.sent_at) <= (@boot, sent_at)
}

pub type Coordinator {
  factory: Factory,
  auto_handback: Duration?,  // how long a server has to be ready, to get its line unasked
  pub readonly lease: Lease = shortest_lease,  // the length of those that it grants from now on
  wired_to: List<List<MachineId>>,
  pub readonly contacts: List<Contact>,
  assigned_line: List<LineId?>,  // by machine: the line that it owns, or is kept for
  pub readonly rosters: List<Roster>,
  proposed_at: Map<cover.Move, Duration> = Map(),  // moves that wait for `is_safe_to_drop`

  // The only spares that the last takeover planned to keep, until the silent lines follow it.
  promised: Set<MachineId> = Set(),
}
  // A machine owns at most one line, which is the one that it's told to run.
  claim every line, roster in @rosters {
    if roster.owner is some(owner) {
      owner < @assigned_line.size and @assigned_line[owner] == line
    }
  }

  // A spare is kept for at most one line, and owns no other meanwhile.
  claim every line, roster in @rosters {
    if roster.kept is some(spare) {
      spare < @assigned_line.size and @assigned_line[spare] == line
    }
  }

  claim every machine, assigned in @assigned_line {
    if assigned is some(line) {
      line < @rosters.size and (@rosters[line].owner == machine or @rosters[line].kept == machine)
    }
  }

  claim @contacts.size == @factory.machines.size

  // A machine holds only lines that it's wired to.
  claim every line, roster in @rosters {
    every seat in roster.seats { @factory.is_wired(seat.machine, line) }
  }

  claim every line, machines in @wired_to {
    every machine in machines { @factory.is_wired(machine, line) }
  }

  claim every id, machine in @factory.machines {
    every line in machine.wired { line < @wired_to.size and @wired_to[line].has(id) }
  }

pub fn Coordinator.new(take factory: Factory, auto_handback: Duration? = none) -> Coordinator {
  claim result.contacts.size == old factory.machines.size
    and every contact in result.contacts { contact == Contact {} }
  claim result.rosters.size == old factory.lines.size and every id, line in old factory.lines {
    identical(result.rosters[id], Roster.new(line.server))
  }

  var assigned_line: List<LineId?> = List.filled(factory.machines.size, none)
  for id, line in factory.lines { assigned_line[line.server] = id }

  Coordinator {
    wired_to: factory.machines_by_line(),
    contacts: List.filled(factory.machines.size, Contact {}),
    assigned_line,
    rosters: factory.lines.map(line => Roster.new(line.server)),
    factory,
    auto_handback,
  }
}

pub fn Coordinator.reboot(edit self) {
  // Whatever it granted before the crash, it waits that out.
  claim every roster in @rosters { roster.lease_end == roster.reboot_wait }

  // It forgets nothing but its clock readings.
  claim @lease == old @lease
  claim @rosters.size == old @rosters.size and every line, before in old @rosters {
    @rosters[line].owner == before.owner
      and @rosters[line].term == before.term
      and @rosters[line].reboot_wait == before.reboot_wait
      and @rosters[line].seats == before.seats
      and @rosters[line].next_ticket == before.next_ticket
      and @rosters[line].is_handback_requested == before.is_handback_requested
      and @rosters[line].handback == before.handback
      and @rosters[line].kept == before.kept
  }

  claim @contacts.size == old @contacts.size and every machine, before in old @contacts {
    @contacts[machine]
      == Contact { boot: before.boot, sent_at: before.sent_at, attendance: before.attendance }
  }

  for edit contact in @contacts {
    contact = Contact {
      boot: contact.boot,
      sent_at: contact.sent_at,
      attendance: contact.attendance,
    }
  }

  @proposed_at.clear()
  for edit roster in @rosters { roster.reset_clock() }
}

// Heartbeats are answered only in the order they were sent, so newer orders always say newer
// things.
pub fn Coordinator.answer(
  edit self,
  now: Duration,
  from: MachineId,
  heartbeat: Heartbeat,
) -> Orders? {
  // Authority goes only to a line's owner, and the coordinator then waits it out. It waits as long
  // for a spare that's recalled, until that has stopped.
  claim if result is some(orders) and orders.grant is some(grant) {
    @rosters[grant.line].owner == from
      and (grant.handback is some(:stopped(_))
        or @rosters[grant.line].lease_end
          == max((old @rosters)[grant.line].lease_end, now + with_margin(orders.lease)))
      and grant.term == @rosters[grant.line].term
      and grant.handback == @rosters[grant.line].handback
  }

  // Every lease that it grants has the length that was last set.
  claim @lease == old @lease and if result is some(orders) { orders.lease == @lease }
  claim every line, before in old @rosters {
    if before.is_ready_for_reboot(now) { @rosters[line].is_ready_for_reboot(now) }
  }

  // It answers each heartbeat that's newer than the last, and ignores the rest.
  claim (result is none) == (old @contacts)[from].has_overtaken(heartbeat)
  claim if result is none { identical(self, old self) }
  claim if result is some(orders) {
    orders.boot == heartbeat.boot
      and orders.asked_at == heartbeat.sent_at
      and @contacts[from].boot == heartbeat.boot
      and @contacts[from].sent_at == heartbeat.sent_at
      and @contacts[from].heard_at == now
      and @contacts[from].alive_at == (old @contacts)[from].heard_at
  }

  // Only a silence of `longest_gap` breaks a contact.
  claim if result is not none {
    @contacts[from].unbroken_since
      == if (old @contacts)[from].heard_at is some(last) and last > now - longest_gap {
        (old @contacts)[from].unbroken_since
      } else {
        now
      }
  }

  claim @contacts.size == old @contacts.size and every machine, contact in @contacts {
    machine == from or contact == (old @contacts)[machine]
  }

  // An owner loses its line here only by rebooting, and otherwise has its lease renewed.
  claim @rosters.size == old @rosters.size and every line, before in old @rosters {
    @rosters[line].term == before.term
      and if result is none or before.owner != from {
        @rosters[line].owner == before.owner and @rosters[line].lease_end == before.lease_end
      } else if heartbeat.boot != (old @contacts)[from].boot {
        @rosters[line].owner is none and @rosters[line].lease_end == before.lease_end
      } else {
        @rosters[line].owner == from and result?.grant?.line == line
      }
  }

  // A handback moves on only at the word of the line's owner, in its own term.
  claim every line, before in old @rosters {
    @rosters[line].handback == before.handback
      or (result is not none
        and @rosters[line].owner == from
        and is_moved_on_by(heartbeat, line, before, @rosters[line].handback))
  }

  // A spare stays kept, with its seat, until it reboots or the line is heard running.
  claim every line, before in old @rosters {
    if before.kept is some(spare)
        and not (from == spare and heartbeat.boot != (old @contacts)[from].boot)
        and not (before.owner == from and heartbeat.progress?.line == line) {
      @rosters[line].still_has(spare, before)
    }
  }

  // A ready seat may be a line's last copy, and a heartbeat may be a dead server's straggler. So
  // one is lost only by a reboot, or to an owner that's still being heard: steadily, unless it says
  // that the seat has stalled.
  claim every line, before in old @rosters {
    every seat in before.seats {
      if seat.is_ready
          and not @rosters[line].seats.has(seat)
          and not (seat.machine == from and heartbeat.boot != (old @contacts)[from].boot) {
        before.owner == from
          and (old @contacts)[from].heard_at is some(heard_at)
          and heard_at > now - patience
          and (@contacts[from].is_steady(now)
            or (heartbeat.progress is some(progress) and progress.stalled.has(seat.ticket)))
      }
    }
  }

  // A seat becomes ready only on the word of the line's owner, in its own term.
  claim every line, before in old @rosters {
    if result is not none
        and @rosters[line].owner == from
        and heartbeat.progress is some(progress)
        and progress.line == line
        and progress.term == before.term {
      @rosters[line].promotes_only(before, progress.caught_up)
    } else {
      @rosters[line].promotes_only(before, []) and @rosters[line].keeps_owners_seat(before)
    }
  }

  // A machine that has rebooted loses every seat.
  claim if result is not none and heartbeat.boot != (old @contacts)[from].boot {
    every roster in @rosters {
      every seat in roster.seats { seat.machine != from }
    }
  }

  // The orders have the ticket of each of its seats, and a grant has all of the line's other seats.
  claim if result is some(orders) {
    every line, roster in @rosters { orders.tickets.get(line) == roster.seat_of(from)?.ticket }
  }

  claim if result?.grant is some(grant) {
    (every seat in @rosters[grant.line].seats { seat.machine == from or grant.shadows.has(seat) })
      and every seat in grant.shadows { @rosters[grant.line].seats.has(seat) }
  }

  known = @contacts[from]
  if known.has_overtaken(heartbeat) { return none }
  if heartbeat.boot != known.boot { @forget(from) }
  attendance = if heartbeat.boot == known.boot { known.attendance } else { Attendance {} }
  @contacts[from] = Contact {
    boot: heartbeat.boot,
    sent_at: heartbeat.sent_at,
    attendance: attendance.after(heartbeat.sent_at),
    heard_at: now,
    alive_at: known.heard_at,
    unbroken_since: if known.is_unbroken(now) { known.unbroken_since } else { now },
    in_touch_since: if @is_in_touch(from, now) { known.in_touch_since } else { now },
  }

  var grant: Grant? = none
  if @assigned_line[from] is some(line) and @rosters[line].owner == from {
    if heartbeat.progress is some(progress) and progress.line == line {
      @note_shadows(from, progress, now)
    }

    @advance_handback(line, heartbeat, now)
    grant = @rosters[line].renew(line, now, @lease)
  }

  Orders {
    boot: heartbeat.boot,
    asked_at: heartbeat.sent_at,
    lease: @lease,
    tickets: @tickets_of(from),
    grant,
  }
}

// Called once each `tick_period`.
pub fn Coordinator.tick(edit self, now: Duration) {
  claim if now >= patience { @has_restored_most(old self, now) }
  claim every line, roster in @rosters {
    roster.term == (old @rosters)[line].term or (old self).has_waited(line, now)
  }

  claim @lease == old @lease and @contacts == old @contacts and @rosters.size == old @rosters.size
  claim every line, roster in @rosters { roster.keeps_lease_of((old @rosters)[line], now) }
  claim every line, roster in @rosters { roster.is_reseated_from((old @rosters)[line]) }

  // A line never loses a kept spare that's ready, to another line or to another of its spares.
  claim every line, before in old @rosters {
    if before.kept is some(spare) and (old self).is_ready(spare, line, now) {
      @rosters[line].still_has(spare, before)
    }
  }

  // A lease that has been set back and waited out won't slow a takeover after a reboot.
  claim every roster in @rosters {
    if now >= patience {
      roster.reboot_wait <= max(roster.lease_end - now, with_margin(@lease))
    }
  }

  // Until it has had time to hear from everyone, it can't tell which spares are alive.
  if now < patience { return }

  @restore_lines(now)
  @rearrange_cover(now)
  for edit roster in @rosters { roster.count_down(now, @lease) }
}

pub fn Coordinator.set_lease(edit self, lease: Lease) {
  claim identical(self, Coordinator { ..old self, lease })

  @lease = lease
}

// The spares that could take the line over now.
pub fn Coordinator.ready_spares(self, line: LineId, now: Duration) -> List<MachineId> {
  claim result == @ready_list(line, now)

  @wired_to[line].filter(spare => { @is_ready_for(spare, line, now) })
}

fn Coordinator.is_ready_for(self, spare: MachineId, line: LineId, now: Duration) -> Bool {
  @is_available(spare, line, now) and @rosters[line].seat_of(spare) is some(seat) and seat.is_ready
}

// A spare is ready if it has caught up, runs no line, isn't kept for another, and has been heard
// twice in the last while.
spec fn Coordinator.is_ready(self, spare: MachineId, line: Int, now: Duration) -> Bool {
  @rosters.get(line) is some(roster)
    and roster.has_ready(spare)
    and (@assigned_line.get(spare) is some(none) or roster.kept == spare)
    and @contacts.get(spare)?.alive_at is some(alive_at)
    and alive_at > now - patience
}

spec fn Coordinator.ready_list(self, line: Int, now: Duration) -> [MachineId] {
  wired = @wired_to.get(line) else return []
  wired.filter(spare => @is_ready(spare, line, now))
}

fn Coordinator.was_alive_after(self, machine: MachineId, time: Duration) -> Bool {
  @contacts[machine].alive_at is some(alive_at) and alive_at > time
}

fn Coordinator.is_in_touch(self, machine: MachineId, now: Duration) -> Bool {
  @was_alive_after(machine, now - patience)
}

fn Coordinator.is_available(self, machine: MachineId, line: LineId, now: Duration) -> Bool {
  (@assigned_line[machine] is none or @rosters[line].kept == machine) and @is_in_touch(machine, now)
}

fn Coordinator.is_healthy(self, line: LineId, now: Duration) -> Bool {
  @rosters[line].owner is some(owner) and @is_in_touch(owner, now)
}

fn Coordinator.tickets_of(self, machine: MachineId) -> Map<LineId, Ticket> {
  claim every line, roster in @rosters { result.get(line) == roster.seat_of(machine)?.ticket }

  var tickets = Map<LineId, Ticket>()
  for at, line in @factory.machines[machine].wired {
    invariant every id, roster in @rosters {
      tickets.get(id)
        == if @factory.machines[machine].wired[..at].has(id) {
          roster.seat_of(machine)?.ticket
        } else {
          none
        }
    }

    if @rosters[line].seat_of(machine) is some(seat) { tickets[line] = seat.ticket }
  }

  tickets
}

// The holders of these tickets that the coordinator isn't hearing.
fn Coordinator.unheard_among(
  self,
  line: LineId,
  tickets: [Ticket],
  now: Duration,
) -> List<MachineId> {
  @rosters[line].seats
    .filter(
      seat => tickets.has(seat.ticket) and not @was_alive_after(seat.machine, now - longest_gap)
    )
    .map(seat => seat.machine)
}

// The machine has rebooted, so its copies are gone.
fn Coordinator.forget(edit self, machine: MachineId) {
  claim @rosters.size == old @rosters.size and every line, before in old @rosters {
    @rosters[line].promotes_only(before, [])
      and @rosters[line].keeps_owners_seat(before)
      and (if before.kept is some(spare) and spare != machine {
        @rosters[line].still_has(spare, before)
      })
      and every seat in @rosters[line].seats { seat.machine != machine }
  }

  claim every line, before in old @rosters {
    @rosters[line].owner == (if before.owner == machine { none } else { before.owner })
      and every seat in before.seats { seat.machine == machine or @rosters[line].seats.has(seat) }
  }

  if @assigned_line[machine].take() is some(line) { @rosters[line].unseat(machine) }
  for at, line in @factory.machines[machine].wired {
    invariant @rosters.size == old @rosters.size
    invariant every id, before in old @rosters {
      @rosters[id].owner == (if before.owner == machine { none } else { before.owner })
        and every seat in before.seats { seat.machine == machine or @rosters[id].seats.has(seat) }
    }

    invariant every id, before in old @rosters {
      @rosters[id].promotes_only(before, []) and @rosters[id].keeps_owners_seat(before)
    }

    invariant every id, before in old @rosters {
      if before.kept is some(spare) and spare != machine { @rosters[id].still_has(spare, before) }
    }

    invariant every id, roster in @rosters {
      if @factory.machines[machine].wired[..at].has(id) {
        every seat in roster.seats { seat.machine != machine }
      }
    }

    @rosters[line].unseat(machine)
  }
}

// Takes an owner's word about its shadows. It may be a dead one's straggler, and they may be all
// that's left of the line, so they're dropped only while the owner is still being heard.
fn Coordinator.note_shadows(edit self, owner: MachineId, progress: Progress, now: Duration) {
  claim @assigned_line == old @assigned_line and @rosters.size == old @rosters.size
  claim every line, before in old @rosters {
    @rosters[line].owner == before.owner
      and @rosters[line].term == before.term
      and @rosters[line].lease_end == before.lease_end
      and @rosters[line].reboot_wait == before.reboot_wait
      and @rosters[line].handback == before.handback
      and @rosters[line].kept == before.kept
      and (line == progress.line or @rosters[line].seats == before.seats)
  }

  claim every line, before in old @rosters {
    if line == progress.line and progress.term == before.term {
      @rosters[line].promotes_only(before, progress.caught_up)
    } else {
      @rosters[line].promotes_only(before, []) and @rosters[line].keeps_owners_seat(before)
    }
  }

  claim every seat in (old @rosters)[progress.line].seats {
    if seat.is_ready and not @rosters[progress.line].seats.has(seat) {
      @contacts[owner].is_steady(now)
        or (@is_in_touch(owner, now) and progress.stalled.has(seat.ticket))
    }
  }

  line = progress.line

  // An owner that has been away can't tell its shadows' silence from its own outage.
  if @contacts[owner].attendance.was_present() and @is_in_touch(owner, now) {
    @rosters[line].note(progress, now, @unheard_among(line, progress.stalled, now))
  } else {
    @rosters[line].note(Progress { ..progress, stalled: [] }, now)
  }

  // Stragglers can come two or three together, but they don't keep coming.
  if @contacts[owner].is_steady(now) { @release_busy_shadows(line) }
}

// A spare that has been used up is no cover for a line that's running. One that's down has to keep
// it, to be restored after a handback.
fn Coordinator.release_busy_shadows(edit self, line: LineId) {
  claim @assigned_line == old @assigned_line
  claim @rosters.size == old @rosters.size and every id, before in old @rosters {
    @rosters[id].promotes_only(before, []) and @rosters[id].keeps_owners_seat(before)
  }

  for machine in @rosters[line].seats.map(seat => seat.machine) {
    if @assigned_line[machine] is some(owned) and owned != line { @rosters[line].unseat(machine) }
  }
}

// The rules that the coordinator follows. This file has its records, and what makes a spare ready.
// Each of its jobs has a part. All but its clock readings is saved before it answers.
part coordinator/heartbeats, coordinator/seats, coordinator/rearranging
part coordinator/takeovers, coordinator/handbacks

import ./contact { Contact, longest_gap }
import ./cover
import ./factory { Factory }
import ./matching { is_allowed, is_best, is_best_start }
import ./protocol {
  Grant, Handback, Heartbeat, Lease, LineId, MachineId, Orders, Progress, Ticket, patience,
  shortest_lease, with_margin,
}
import ./roster { Roster }
import ./takeover { Choice, Standing }

pub type Coordinator {
  factory: Factory,
  auto_handback: Duration?,  // how long a server has to be ready, to get its line unasked
  pub readonly lease: Lease = shortest_lease,  // the length of those that it grants from now on
  wired_to: List<List<MachineId>>,
  pub readonly contacts: List<Contact>,
  assigned_line: List<LineId?>,  // by machine: the line that it owns, or is kept for
  pub readonly rosters: List<Roster>,
  proposed_at: Map<cover.Move, Duration> = Map(),  // moves that wait for `is_safe_to_drop`

  // The only spares that the last takeover planned to keep, until the silent lines follow it.
  promised: Set<MachineId> = Set(),
}
  // A machine owns at most one line, which is the one that it's told to run.
  claim every line, roster in @rosters {
    if roster.owner is some(owner) {
      owner < @assigned_line.size and @assigned_line[owner] == line
    }
  }

  // A spare is kept for at most one line, and owns no other meanwhile.
  claim every line, roster in @rosters {
    if roster.kept is some(spare) {
      spare < @assigned_line.size and @assigned_line[spare] == line
    }
  }

  claim every machine, assigned in @assigned_line {
    if assigned is some(line) {
      line < @rosters.size and (@rosters[line].owner == machine or @rosters[line].kept == machine)
    }
  }

  claim @contacts.size == @factory.machines.size

  // A machine holds only lines that it's wired to.
  claim every line, roster in @rosters {
    every seat in roster.seats { @factory.is_wired(seat.machine, line) }
  }

  claim every line, machines in @wired_to {
    every machine in machines { @factory.is_wired(machine, line) }
  }

  claim every id, machine in @factory.machines {
    every line in machine.wired { line < @wired_to.size and @wired_to[line].has(id) }
  }

pub fn Coordinator.new(take factory: Factory, auto_handback: Duration? = none) -> Coordinator {
  claim result.contacts.size == old factory.machines.size
    and every contact in result.contacts { contact == Contact {} }
  claim result.rosters.size == old factory.lines.size and every id, line in old factory.lines {
    identical(result.rosters[id], Roster.new(line.server))
  }

  var assigned_line: List<LineId?> = List.filled(factory.machines.size, none)
  for id, line in factory.lines { assigned_line[line.server] = id }

  Coordinator {
    wired_to: factory.machines_by_line(),
    contacts: List.filled(factory.machines.size, Contact {}),
    assigned_line,
    rosters: factory.lines.map(line => Roster.new(line.server)),
    factory,
    auto_handback,
  }
}

pub fn Coordinator.reboot(edit self) {
  // Whatever it granted before the crash, it waits that out.
  claim every roster in @rosters { roster.lease_end == roster.reboot_wait }

  // It forgets nothing but its clock readings.
  claim @lease == old @lease
  claim @rosters.size == old @rosters.size
    and every line, before in old @rosters { @rosters[line].differs_only_in_times(before) }

  claim @contacts.size == old @contacts.size and every machine, before in old @contacts {
    @contacts[machine]
      == Contact { boot: before.boot, sent_at: before.sent_at, attendance: before.attendance }
  }

  for edit contact in @contacts { contact.reset_clock() }
  @proposed_at.clear()
  for edit roster in @rosters { roster.reset_clock() }
}

// Called once each `tick_period`.
pub fn Coordinator.tick(edit self, now: Duration) {
  claim if now >= patience { @has_restored_most(old self, now) }
  claim every line, roster in @rosters {
    roster.term == (old @rosters)[line].term or (old self).has_waited(line, now)
  }

  claim @lease == old @lease and @contacts == old @contacts and @rosters.size == old @rosters.size
  claim every line, roster in @rosters { roster.keeps_lease_of((old @rosters)[line], now) }
  claim every line, roster in @rosters { roster.is_reseated_from((old @rosters)[line]) }

  // A line never loses a kept spare that's ready, to another line or to another of its spares.
  claim every line, before in old @rosters {
    if before.kept is some(spare) and (old self).is_ready(spare, line, now) {
      @rosters[line].still_has(spare, before)
    }
  }

  // A lease that has been set back and waited out won't slow a takeover after a reboot.
  claim every roster in @rosters {
    if now >= patience {
      roster.reboot_wait <= max(roster.lease_end - now, with_margin(@lease))
    }
  }

  // Until it has had time to hear from everyone, it can't tell which spares are alive.
  if now < patience { return }

  @restore_lines(now)
  @rearrange_cover(now)
  for edit roster in @rosters { roster.count_down(now, @lease) }
}

pub fn Coordinator.set_lease(edit self, lease: Lease) {
  claim identical(self, Coordinator { ..old self, lease })

  @lease = lease
}

// The spares that could take the line over now.
pub fn Coordinator.ready_spares(self, line: LineId, now: Duration) -> List<MachineId> {
  claim result == @ready_list(line, now)

  @wired_to[line].filter(spare => { @is_ready_for(spare, line, now) })
}

fn Coordinator.is_ready_for(self, spare: MachineId, line: LineId, now: Duration) -> Bool {
  @is_available(spare, line, now) and @rosters[line].seat_of(spare) is some(seat) and seat.is_ready
}

fn Coordinator.is_available(self, machine: MachineId, line: LineId, now: Duration) -> Bool {
  (@assigned_line[machine] is none or @rosters[line].kept == machine)
    and @contacts[machine].is_heard(now)
}

fn Coordinator.is_owner_heard(self, line: LineId, now: Duration) -> Bool {
  @rosters[line].owner is some(owner) and @contacts[owner].is_heard(now)
}

// The rest of this file defines the terms that the claims use.

// A spare is ready if it has caught up, runs no line, isn't kept for another, and has been heard
// twice in the last while.
spec fn Coordinator.is_ready(self, spare: MachineId, line: Int, now: Duration) -> Bool {
  @rosters.get(line) is some(roster)
    and roster.has_ready(spare)
    and (@assigned_line.get(spare) is some(none) or roster.kept == spare)
    and @contacts.get(spare)?.previous_arrival is some(previous)
    and previous > now - patience
}

spec fn Coordinator.ready_list(self, line: Int, now: Duration) -> [MachineId] {
  wired = @wired_to.get(line) else return []
  wired.filter(spare => @is_ready(spare, line, now))
}

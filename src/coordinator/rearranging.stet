// Moves shadows between spares. This part describes each line's cover and makes the moves once
// they're safe, and cover.stet plans them.
part of coordinator

// True while a change of cover is still under way.
pub fn Coordinator.is_moving_shadows(self) -> Bool {
  not @proposed_at.is_empty() or @rosters.any(roster => roster.seats.any(seat => not seat.is_ready))
}

fn Coordinator.rearrange_cover(edit self, now: Duration) {
  claim @is_rearranged_from(old self, now)

  var room = @factory.machines.map(machine => machine.slots)
  for edit roster in @rosters {
    if roster.is_down(now) { roster.drop_joining() }
    for seat in roster.seats { room[seat.machine] -= 1 }
  }

  proposed_before = replace(edit @proposed_at, Map())
  for move in cover.plan(List.filled_by(@rosters.size, line => @cover_of(line, now)), room) {
    invariant @is_rearranged_from(old self, now)

    if move.instead_of is some(dropped) {
      since = proposed_before.get(move) else now
      if not @is_safe_to_drop(dropped, move.spare, since, now) {
        @proposed_at[move] = since
        continue
      }

      @unseat_shadow(dropped, move.spare, now)
    }

    @seat_shadow(move.line, move.spare, now)
  }
}

// A line whose owner is silent is left just as it is, since it may soon need every spare it has.
fn Coordinator.cover_of(self, line: LineId, now: Duration) -> cover.Line {
  if not @is_owner_heard(line, now) { return cover.Line {} }

  roster = @rosters[line]
  ready = @ready_spares(line, now)
  options = @wired_to[line].filter(spare => {
    @is_available(spare, line, now)
      and not roster.is_resting(spare, now, is_protected: not ready.is_empty())
  })

  cover.Line {
    ready,
    joining: options.filter(spare => roster.seat_of(spare) is some(seat) and not seat.is_ready),
    options,
    stalled_at: roster.stalled_at(),
  }
}

// The failure that calls for a move may also have struck the line that would give up its slot, and
// not be noticed yet. So its owner and another of its spares have to be heard from afresh.
fn Coordinator.is_safe_to_drop(
  self,
  line: LineId,
  spare: MachineId,
  since: Duration,
  now: Duration,
) -> Bool {
  @rosters[line].owner is some(owner)
    and @contacts[owner].is_heard_after(since)
    and @ready_spares(line, now)
      .any(other => other != spare and @contacts[other].is_heard_after(since))
}

fn Coordinator.unseat_shadow(edit self, line: LineId, machine: MachineId, now: Duration) {
  require @rosters[line].owner != machine, @rosters[line].kept != machine
  proved require any other in @ready_list(line, now) { other != machine }
  claim @is_rearranged_from(old self, now)

  @rosters[line].unseat(machine)
}

fn Coordinator.seat_shadow(edit self, line: LineId, machine: MachineId, now: Duration) {
  proved require @factory.is_wired(machine, line)
  claim @is_rearranged_from(old self, now)

  @rosters[line].seat(machine)
}

// The rest of this file defines the terms that the claims use.

spec fn Coordinator.is_protected(self, line: Int, now: Duration) -> Bool {
  @wired_to.get(line) is some(wired) and any spare in wired { @is_ready(spare, line, now) }
}

// Only shadows have come and gone, and no line has lost its only ready spare.
spec fn Coordinator.is_rearranged_from(self, before: Coordinator, now: Duration) -> Bool {
  @wired_to == before.wired_to
    and @contacts == before.contacts
    and @rosters.size == before.rosters.size
    and every line, was in before.rosters {
      @rosters[line].differs_only_in_seats(was)
        and @rosters[line].is_reseated_from(was)
        and (if was.kept is some(spare) { @rosters[line].still_has(spare, was) })
        and if before.is_protected(line, now) { @is_protected(line, now) }
    }
}

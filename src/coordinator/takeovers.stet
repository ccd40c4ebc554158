// Hands the lines that are down to spares. This part finds how each line stands and makes the
// moves, and takeover.stet chooses them.
part of coordinator

fn Coordinator.restore_lines(edit self, now: Duration) {
  claim @has_restored_most(old self, now)
  claim every line, roster in @rosters {
    roster.term == (old @rosters)[line].term or (old self).has_waited(line, now)
  }

  claim every line, before in old @rosters {
    @rosters[line].seats == before.seats and @rosters[line].next_ticket == before.next_ticket
  }

  claim every line, before in old @rosters {
    if before.kept is some(spare) and (old self).is_ready(spare, line, now) {
      @rosters[line].still_has(spare, before)
    }
  }

  claim @contacts == old @contacts and @rosters.size == old @rosters.size
  claim every line, roster in @rosters { roster.keeps_lease_of((old @rosters)[line], now) }

  var due = List<LineId>(), lines = List<takeover.Line>()
  for line in 0..@rosters.size {
    invariant due == range_list(0, line).filter(id => @has_waited(id, now))
    invariant takeover.due_options(lines) == due.map(id => @candidate_list(id, now))
    invariant takeover.waiting_options(lines)
      == range_list(0, line).filter(id => @is_waiting(id, now)).map(id => @candidate_list(id, now))
    invariant every at, earlier in due {
      earlier < line
        and @rosters[earlier].is_down(now)
        and every other in due[..at] { other < earlier }
    }

    described = @describe(line, now)
    if described.standing is :due { due.push(line) }
    lines.push(described)
  }

  // Matching every line can take time that grows as the square of their number.
  if due.is_empty() and @promised.is_empty() { return }

  Choice { spares: choices, promised } = takeover.choose(lines, @contacts.size, @promised)
  if promised.is_empty() or choices.any(choice => choice is not none) { @promised = promised }
  prove takeover.due_options(lines) == @due_lines(now).map(line => @candidate_list(line, now))
  for at, choice in choices {
    invariant every done in 0..at { @successor(old self, due[done]) == choices[done] }
    invariant every later in at..due.size {
      identical(@rosters[due[later]], (old @rosters)[due[later]])
    }

    invariant every later in at..choices.size {
      if choices[later] is some(spare) { @may_hand_over(due[later], spare, now) }
    }

    invariant every line, roster in @rosters { roster.keeps_lease_of((old @rosters)[line], now) }
    invariant every line, before in old @rosters {
      if before.kept is some(spare) and (old self).is_ready(spare, line, now) {
        @rosters[line].owner == spare or @rosters[line].kept == spare
      }
    }

    prove if choice is some(spare) { (old self).candidate_list(due[at], now).has(spare) }
    if choice is some(spare) { @hand_over(due[at], spare, now) }
  }

  prove choices == (old self).due_lines(now).map(line => @successor(old self, line))
}

fn Coordinator.describe(self, line: LineId, now: Duration) -> takeover.Line {
  standing = @standing(line, now)
  takeover.Line {
    standing,
    ready: @candidates(line, now),
    coming: if standing is :healthy | :stopped { [] } else { @coming_spares(line, now) },
    wired_count: @wired_to[line].count(spare => @is_available(spare, line, now)),
  }
}

// An owner that's heard has its lease renewed, so its line is down only if it has stopped for a
// handback.
fn Coordinator.standing(self, line: LineId, now: Duration) -> Standing {
  if @is_due(line, now) { return :due }

  roster = @rosters[line]
  match (roster.is_down(now), @is_owner_heard(line, now)) {
    (true, false) => :waiting(roster.lease_end)
    (true, true) => :stopped
    (false, false) => :silent(roster.lease_end)
    (false, true) => :healthy
  }
}

// When a partition begins or ends, the coordinator misses or hears the machines one at a time. A
// takeover just then could take the spare that another line needs, or replace an owner that's about
// to be heard. So a line that's down waits until one of its ready spares is heard steadily.
fn Coordinator.is_due(self, line: LineId, now: Duration) -> Bool {
  claim result == @has_waited(line, now)

  @rosters[line].is_down(now)
    and @ready_spares(line, now).any(spare => @contacts[spare].is_steady(now))
}

fn Coordinator.hand_over(edit self, line: LineId, spare: MachineId, now: Duration) {
  proved require @may_hand_over(line, spare, now)
  claim @rosters[line].keeps_lease_of((old @rosters)[line], now)
  claim @assigned_line.size == old @assigned_line.size
    and every machine, before in old @assigned_line {
      if before is none and machine != spare { @assigned_line[machine] is none }
    }

  if @rosters[line].owner is some(former) { @assigned_line[former] = none }
  if @rosters[line].kept is some(kept) { @assigned_line[kept] = none }
  @rosters[line].hand_over(spare, now, @lease)
  @assigned_line[spare] = line
  if @rosters[line].kept is some(kept) { @assigned_line[kept] = line }
}

// The rest of this file defines the terms that the claims use.

// Its lease has ended, and one of its ready spares has been heard with no break for a while.
spec fn Coordinator.has_waited(self, line: Int, now: Duration) -> Bool {
  @rosters.get(line) is some(roster)
    and now >= roster.lease_end
    and any spare in @ready_list(line, now) {
      @contacts.get(spare) is some(contact)
        and contact.gap_ended_at <= now - patience
        and contact.last_arrival is some(last)
        and last > now - longest_gap
    }
}

spec fn Coordinator.is_waiting(self, line: Int, now: Duration) -> Bool {
  @rosters.get(line) is some(roster) and now >= roster.lease_end and not @has_waited(line, now)
}

spec fn Coordinator.due_lines(self, now: Duration) -> [Int] {
  range_list(0, @rosters.size).filter(line => @has_waited(line, now))
}

// The lines whose leases have ended, but that aren't due.
spec fn Coordinator.waiting_lines(self, now: Duration) -> [Int] {
  range_list(0, @rosters.size).filter(line => @is_waiting(line, now))
}

// Who the line has been handed to since `before`, if anyone.
spec fn Coordinator.successor(self, before: Coordinator, line: Int) -> MachineId? {
  roster = try @rosters.get(line)
  if roster.term != before.rosters.get(line)?.term { roster.owner } else { none }
}

// The lines that were due have gone to their own ready spares, and no assignment restores more.
// With the most waiting lines that the spares left over could serve, they're as many as any
// assignment of all the lines that were down could restore.
spec fn Coordinator.has_restored_most(self, before: Coordinator, now: Duration) -> Bool {
  options = before.due_lines(now).map(line => before.candidate_list(line, now))
  handed = before.due_lines(now).map(line => @successor(before, line))
  waiting = before.waiting_lines(now).map(line => before.candidate_list(line, now))
  is_allowed(options, handed)
    and is_best(options, handed, handed.size)
    and is_best_start(options + waiting, handed)
}

// The old owner's authority has expired, and the spare is ready for the line and runs no other.
spec fn Coordinator.may_hand_over(self, line: LineId, spare: MachineId, now: Duration) -> Bool {
  line < @rosters.size
    and now >= @rosters[line].lease_end
    and @rosters[line].has_ready(spare)
    and (@assigned_line.get(spare) is some(none) or @rosters[line].kept == spare)
}

// Moves a line from a spare back to its own server. A handback is a takeover that the spare agrees
// to, and it goes through these steps, each of which the line's Roster records:
// 1. It's requested, or the `auto-handback` time is up, and the spare is recalled.
// 2. The spare's word that it has stopped ends its lease. It's kept for the line from then on.
// 3. The line is now down, so the next tick hands it over, and the server is its only candidate.
// 4. The server is heard running the line, which frees the spare.
part of coordinator

// Returns false if the line is on its own server.
pub fn Coordinator.request_handback(edit self, line: LineId, now: Duration) -> Bool {
  // Whatever the lease, it isn't there if the server has gone unheard for 1.2s, or for that long
  // since the coordinator booted.
  claim result
    == (@rosters[line].owner != @rosters[line].server
      or now - (@contacts[@rosters[line].server].last_arrival else 0s) >= 1200ms)

  claim if result { @rosters[line].is_handback_requested } else { identical(self, old self) }

  // A request never hastens a takeover.
  claim every id, before in old @rosters { @rosters[id].lease_end == before.lease_end }

  server = @rosters[line].server
  if @rosters[line].owner == server and not @contacts[server].is_missing(now) { return false }
  @rosters[line].request_handback()
  true
}

// Takes the step, if any, that a heartbeat from the line's owner allows.
fn Coordinator.advance_handback(edit self, line: LineId, heartbeat: Heartbeat, now: Duration) {
  if heartbeat.progress is some(progress)
      and progress.line == line
      and progress.term == @rosters[line].term {
    @note_running(line, now)
  }

  if heartbeat.stop is some(stop) and stop.line == line { @rosters[line].note_stop(stop.last, now) }
}

// The line's owner has been heard running it, which may end a handback or begin one.
fn Coordinator.note_running(edit self, line: LineId, now: Duration) {
  server = @rosters[line].server
  if @rosters[line].owner != server {
    if @may_hand_back(line, now) { @rosters[line].recall() }
  } else if @contacts[server].is_freshly_heard(now) {
    if @rosters[line].kept is some(spare) { @assigned_line[spare] = none }
    @rosters[line].note_home()
  }
}

fn Coordinator.may_hand_back(self, line: LineId, now: Duration) -> Bool {
  roster = @rosters[line]
  wait = if roster.is_handback_requested { 0s } else { @auto_handback else return false }
  contact = @contacts[roster.server]
  ready_since = max(roster.server_caught_up_at, contact.silence_ended_at)
  @is_ready_for(roster.server, line, now) and now - ready_since >= wait and contact.is_steady(now)
}

// The ready spares that a takeover may choose from. A line that has stopped for a handback goes to
// its server, or failing that to the kept spare, since only those two are sure of every step. No
// other line could use either.
fn Coordinator.candidates(self, line: LineId, now: Duration) -> List<MachineId> {
  claim result == @candidate_list(line, now)

  roster = @rosters[line]
  if roster.handback is some(:stopped(_)) and @is_ready_for(roster.server, line, now) {
    return [roster.server]
  }

  if roster.kept is some(spare) and @is_ready_for(spare, line, now) { return [spare] }
  @ready_spares(line, now)
}

// The spares that would be ready for the line, but for another that they're to hand back.
fn Coordinator.coming_spares(self, line: LineId, now: Duration) -> List<MachineId> {
  @rosters[line].seats
    .filter(seat => {
      seat.is_ready
        and @assigned_line[seat.machine] != line
        and @contacts[seat.machine].is_heard(now)
        and @is_coming_free(seat.machine, now)
    })
    .map(seat => seat.machine)
}

// The `auto-handback` time needn't be up, since servers that are repaired together don't get ready
// at the same moment.
fn Coordinator.is_coming_free(self, spare: MachineId, now: Duration) -> Bool {
  line = @assigned_line[spare] else return false
  roster = @rosters[line]
  is_wanted_back = roster.is_handback_requested or @auto_handback is not none
  roster.kept == spare or (is_wanted_back and @is_ready_for(roster.server, line, now))
}

// The rest of this file defines the terms that the claims use.

// A handback moves on only at the word of the line's owner, in its own term.
spec fn Arrival.moves_handback_on(self, line: Int, before: Roster, after: Roster) -> Bool {
  after.handback == before.handback
    or (after.owner == @from and is_moved_on_by(@heartbeat, line, before, after.handback))
}

// The heartbeat is one that takes the line's handback from where it was to `after`.
spec fn is_moved_on_by(heartbeat: Heartbeat, line: Int, before: Roster, after: Handback?) -> Bool {
  is_running =
    heartbeat.progress is some(progress) and progress.line == line and progress.term == before.term
  match after {
    some(:recalled) => is_running and before.handback is none
    some(:stopped(last)) => heartbeat.stop is some(stop) and stop.line == line and stop.last == last
    some(:returning(_)) => false
    none => is_running and before.handback is some(:returning(_))
  }
}

// A spare stays kept, with its seat, until it reboots or the line is heard running.
spec fn Arrival.leaves_spare_kept(self, line: Int, before: Roster, after: Roster) -> Bool {
  if before.kept is some(spare)
      and not (@from == spare and @is_after_reboot())
      and not (before.owner == @from and @heartbeat.progress?.line == line) {
    after.still_has(spare, before)
  }
}

spec fn Coordinator.candidate_list(self, line: Int, now: Duration) -> [MachineId] {
  roster = @rosters.get(line) else return []
  if roster.handback is some(:stopped(_)) and @is_ready(roster.server, line, now) {
    return [roster.server]
  }

  if roster.kept is some(spare) and @is_ready(spare, line, now) { return [spare] }
  @ready_list(line, now)
}

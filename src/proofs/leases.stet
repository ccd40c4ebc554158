// Why a machine that believes in its authority is the owner in the coordinator's records.
part of cluster

spec fn has_answered(contact: Contact, boot: Size, sent_at: Duration) -> Bool {
  contact.sent_at is some(newest)
    and (boot < contact.boot or (boot == contact.boot and sent_at <= newest))
}

spec fn is_past(machine: Machine, clock: Clock, boot: Size, time: Duration) -> Bool {
  boot < machine.boot or (boot == machine.boot and time.micros() * 100 <= clock)
}

// Orders answer heartbeats that the coordinator has had, and those were sent in the machine's past.
spec fn is_in_order(peer: Peer, contact: Contact, clock: Clock) -> Bool {
  machine = peer.machine
  (if contact.sent_at is some(newest) {
    is_past(machine, clock, contact.boot, newest)
  } else {
    contact.boot == 0
  })
    and (every heartbeat in peer.heartbeats {
      is_past(machine, clock, heartbeat.boot, heartbeat.sent_at)
    })
    and (every orders in peer.orders { has_answered(contact, orders.boot, orders.asked_at) })
    and (if machine.obeyed is some(asked_at) { has_answered(contact, machine.boot, asked_at) })
    and if machine.run is some(run) {
      machine.obeyed is some(asked_at) and if run.is_recalled { run.lease_end == asked_at }
    }
}

// Until a lease ends by the machine's clock, the machine is the owner. And however the clocks
// drift, the coordinator will wait at least that long.
spec fn is_held(
  id: Int,
  term: Term,
  lease_end: Duration,
  clock: Clock,
  roster: Roster,
  coordinator_clock: Clock,
) -> Bool {
  left = lease_end.micros() * 100 - clock
  wait = roster.lease_end.micros() * 100 - coordinator_clock
  if left > 0 {
    roster.owner is some(owner)
      and owner == id
      and roster.term == term
      and wait * (100 - max_drift_percent) >= left * (100 + max_drift_percent)
  }
}

// That goes for the lease that the machine has, and for each that could still reach it.
spec fn are_leases_held(
  id: Int,
  peer: Peer,
  clock: Clock,
  line: LineId,
  roster: Roster,
  coordinator_clock: Clock,
) -> Bool {
  (if peer.machine.run is some(run) and run.line == line {
    is_held(id, run.term, run.lease_end, clock, roster, coordinator_clock)
  })
    and every orders in peer.orders {
      if comes_after(orders, peer.machine.boot, peer.machine.obeyed)
          and not orders.is_recall()
          and orders.grant is some(grant)
          and grant.line == line {
        is_held(id, grant.term, orders.asked_at + orders.lease, clock, roster, coordinator_clock)
      }
    }
}

// Why a ready seat holds all that's acknowledged. These are the terms of the claims on Cluster.
part of cluster

spec fn Cluster.roster(self) -> Roster { @coordinator.rosters[@line] }

// The machine's run, if that's of this line.
spec fn Cluster.run_of(self, id: Int) -> Run? {
  if @peers[id].machine.run is some(run) and run.line == @line { run } else { none }
}

// A seat's ticket was given only to the seat's machine, in the boot that the coordinator knows of.
spec fn Cluster.is_ticket_of(self, ticket: Ticket?, id: Int, boot: Size) -> Bool {
  if ticket is some(issued) {
    issued < @roster().next_ticket and every seat in @roster().seats {
      if seat.ticket == issued {
        seat.machine == id and boot == @coordinator.contacts[id].boot
      }
    }
  }
}

spec fn Cluster.tickets_are_its_own(self, id: Int) -> Bool {
  peer = @peers[id]
  @is_ticket_of(peer.machine.ticket_for(@line), id, peer.machine.boot)
    and every orders in peer.orders { @is_ticket_of(orders.tickets.get(@line), id, orders.boot) }
}

// The current term was given only to the owner, and only for one boot.
spec fn Cluster.is_term_of(self, term: Term, id: Int, boot: Size) -> Bool {
  term <= @roster().term
    and if term == @roster().term {
      match @roster().owner {
        some(owner) => owner == id and boot == @coordinator.contacts[id].boot
        none => boot < @coordinator.contacts[id].boot
      }
    }
}

spec fn Cluster.terms_are_its_own(self, id: Int) -> Bool {
  peer = @peers[id]
  (if @run_of(id) is some(run) { @is_term_of(run.term, id, peer.machine.boot) })
    and (every orders in peer.orders {
      if orders.grant is some(grant) and grant.line == @line {
        @is_term_of(grant.term, id, orders.boot)
      }
    })
    and every heartbeat in peer.heartbeats {
      if heartbeat.progress is some(progress) and progress.line == @line {
        @is_term_of(progress.term, id, heartbeat.boot) and @paths.has(progress.term)
      }
    }
}

spec fn comes_after(orders: Orders, boot: Size, asked_at: Duration?) -> Bool {
  orders.boot == boot and if asked_at is some(earlier) { orders.asked_at > earlier }
}

// While a seat lasts, no later orders take its ticket away from its machine.
spec fn Cluster.tickets_last(self, id: Int) -> Bool {
  peer = @peers[id]
  every seat in @roster().seats {
    every later in peer.orders {
      later.tickets.get(@line) == seat.ticket
        or (not (peer.machine.ticket_for(@line) == seat.ticket
            and comes_after(later, peer.machine.boot, peer.machine.obeyed))
          and every earlier in peer.orders {
            not (earlier.tickets.get(@line) == seat.ticket
              and comes_after(later, earlier.boot, earlier.asked_at))
          })
    }
  }
}

spec fn Cluster.grants_current_term(self, orders: Orders) -> Bool {
  orders.grant is some(grant) and grant.line == @line and grant.term == @roster().term
}

spec fn lists(orders: Orders, ticket: Ticket) -> Bool {
  orders.grant is some(grant) and any seat in grant.shadows { seat.ticket == ticket }
}

// While a term lasts, no later orders take it away from its owner, or release the owner from a seat
// that's still there.
spec fn Cluster.grants_last(self, id: Int) -> Bool {
  peer = @peers[id]
  (if @run_of(id) is some(run) and run.term == @roster().term {
    (every shadow in run.stream.shadows { shadow.seat.ticket < @roster().next_ticket })
      and every later in peer.orders {
        if comes_after(later, peer.machine.boot, peer.machine.obeyed) {
          @grants_current_term(later) and every seat in @roster().seats {
            if seat.machine != id and run.stream.has_ticket(seat.ticket) {
              lists(later, seat.ticket)
            }
          }
        }
      }
  })
    and every earlier in peer.orders {
      if @grants_current_term(earlier) and earlier.grant is some(grant) {
        (every seat in grant.shadows { seat.ticket < @roster().next_ticket })
          and every later in peer.orders {
            if comes_after(later, earlier.boot, earlier.asked_at) {
              @grants_current_term(later) and every seat in @roster().seats {
                if seat.machine != id and lists(earlier, seat.ticket) { lists(later, seat.ticket) }
              }
            }
          }
      }
    }
}

// The machine has rebooted, and the coordinator will take its seats away as soon as it hears.
spec fn Cluster.is_gone(self, id: Int) -> Bool {
  @peers[id].machine.boot != @coordinator.contacts[id].boot
}

// The owner has a ready seat until it starts, and from then on it runs the line.
spec fn Cluster.terms_start_once(self) -> Bool {
  (every term, _ in @paths { term <= @roster().term })
    and (every seat in @roster().seats { seat.machine < @peers.size })
    and if @roster().owner is some(owner) {
      owner < @peers.size
        and if @paths.get(@roster().term) is some(path) {
          @is_gone(owner)
            or (@run_of(owner) is some(run)
              and run.term == @roster().term
              and path.size == run.state.steps + 1)
        } else {
          @roster().has_ready(owner)
        }
    }
}

spec fn Cluster.paths_keep_acknowledged(self) -> Bool {
  every acknowledged in @acknowledged {
    @paths.has(acknowledged.term) and every term, path in @paths {
      if term >= acknowledged.term { path.get(acknowledged.state.steps) == acknowledged.state }
    }
  }
}

// The version is one that its term's owner had, which is past all that earlier terms acknowledged.
spec fn Cluster.is_on_path(self, version: Version) -> Bool {
  @paths.get(version.term) is some(path)
    and path.get(version.state.steps) == version.state
    and every acknowledged in @acknowledged {
      if acknowledged.term < version.term { acknowledged.state.steps <= version.state.steps }
    }
}

spec fn Cluster.versions_are_on_paths(self) -> Bool {
  (every update in @updates { @is_on_path(update.version) })
    and (every held in @confirmations { @is_on_path(held.version) })
    and every peer in @peers {
      if peer.machine.newest(@line) is some(version) { @is_on_path(version) }
    }
}

spec fn is_at_least(version: Version, other: Version) -> Bool {
  version.term > other.term
    or (version.term == other.term and version.state.steps >= other.state.steps)
}

spec fn Cluster.confirmations_are_true(self) -> Bool {
  every held in @confirmations {
    held.ticket < @roster().next_ticket and every seat in @roster().seats {
      if seat.ticket == held.ticket and not @is_gone(seat.machine) {
        @peers[seat.machine].machine.ticket_for(@line) == seat.ticket
          and @peers[seat.machine].machine.newest(@line) is some(version)
          and is_at_least(version, held.version)
      }
    }
  }
}

// An owner credits its shadows only with what they confirmed, and knows what it has acknowledged.
spec fn Cluster.stream_is_true(self, id: Int) -> Bool {
  if @run_of(id) is some(run) {
    (every shadow in run.stream.shadows {
      if shadow.confirmed is some(state) {
        any held in @confirmations {
          held.ticket == shadow.seat.ticket and held.version == Version { term: run.term, state }
        }
      }
    })
      and if run.term == @roster().term {
        every acknowledged in @acknowledged {
          if acknowledged.term == run.term { acknowledged.state.steps <= run.stream.acknowledged }
        }
      }
  }
}

// The seat's machine holds all that's acknowledged, unless it will never be given orders again.
spec fn Cluster.is_safe(self, seat: Seat) -> Bool {
  @is_gone(seat.machine)
    or (@peers[seat.machine].machine.ticket_for(@line) == seat.ticket
      and @peers[seat.machine].machine.newest(@line) is some(version)
      and every acknowledged in @acknowledged { is_at_least(version, acknowledged) })
}

spec fn Cluster.has_heard(self, id: Int, ticket: Ticket) -> Bool {
  @run_of(id) is some(run) and run.term == @roster().term and run.stream.has_heard(ticket)
}

spec fn Cluster.seats_stay_safe(self, before: Cluster) -> Bool {
  every seat in @roster().seats {
    if before.is_safe(seat) { @is_safe(seat) }
  }
}

spec fn Cluster.seats_stay_heard(self, before: Cluster) -> Bool {
  every id in 0..@peers.size {
    every seat in @roster().seats {
      if seat.machine != id and before.has_heard(id, seat.ticket) { @has_heard(id, seat.ticket) }
    }
  }
}

// However late an owner's word arrives, the shadows that it names are still caught up.
spec fn Cluster.progress_is_true(self, id: Int) -> Bool {
  every heartbeat in @peers[id].heartbeats {
    if heartbeat.progress is some(progress)
        and progress.line == @line
        and progress.term == @roster().term {
      every ticket in progress.caught_up {
        ticket < @roster().next_ticket and every seat in @roster().seats {
          if seat.ticket == ticket {
            @is_safe(seat)
              and (seat.machine == id
                or heartbeat.boot != @peers[id].machine.boot
                or @has_heard(id, ticket))
          }
        }
      }
    }
  }
}

// The owner waits for each ready seat, and will whichever of its orders it obeys next.
spec fn Cluster.waits_for_ready_seats(self, id: Int) -> Bool {
  every seat in @roster().seats {
    if seat.is_ready and seat.machine != id and not @has_heard(id, seat.ticket) {
      (if @run_of(id) is some(run) and run.term == @roster().term {
        run.stream.waits_for(seat.ticket)
      })
        and every orders in @peers[id].orders {
          if orders.boot == @peers[id].machine.boot
              and @grants_current_term(orders)
              and orders.grant is some(grant) {
            grant.shadows.has(seat)
          }
        }
    }
  }
}

spec fn Cluster.ready_seats_are_safe(self) -> Bool {
  every seat in @roster().seats {
    if seat.is_ready { @is_safe(seat) }
  }
}

// The machine has heard nothing yet, and holds the line's first state only if it's the server.
spec fn is_new(peer: Peer, line: LineId, is_server: Bool) -> Bool {
  machine = peer.machine
  peer.heartbeats.is_empty()
    and peer.orders.is_empty()
    and machine.boot == 0
    and machine.run is none
    and machine.obeyed is none
    and if machine.replicas.get(line) is some(replica) {
      is_server and replica.ticket == 0 and replica.version == Version { term: 0, state: State {} }
    }
}

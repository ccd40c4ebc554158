// Why a spare that says it has stopped has no authority left, and has named its very last step.
part of cluster

// While a term lasts, no later orders undo a recall.
spec fn Cluster.recalls_last(self, id: Int) -> Bool {
  peer = @peers[id]
  (if @run_of(id) is some(run) and run.term == @roster().term and run.is_recalled {
    @stays_recalled(id, peer.machine.boot, peer.machine.obeyed)
  })
    and every earlier in peer.orders {
      if @grants_current_term(earlier) and earlier.is_recall() {
        @stays_recalled(id, earlier.boot, earlier.asked_at)
      }
    }
}

spec fn Cluster.stays_recalled(self, id: Int, boot: Size, asked_at: Duration?) -> Bool {
  @roster().is_recalled() and every later in @peers[id].orders {
    if comes_after(later, boot, asked_at) { later.is_recall() }
  }
}

// The version is the last that its term's owner has had.
spec fn Cluster.is_last(self, version: Version) -> Bool {
  @is_on_path(version) and @paths.get(version.term)?.size == version.state.steps + 1
}

// However late a spare's word arrives, it's still stopped at that step.
spec fn Cluster.stops_are_true(self, id: Int) -> Bool {
  every heartbeat in @peers[id].heartbeats {
    if heartbeat.stop is some(stop) and stop.line == @line {
      @is_term_of(stop.last.term, id, heartbeat.boot)
        and if stop.last.term == @roster().term {
          @is_last(stop.last)
            and (heartbeat.boot != @peers[id].machine.boot
              or (@run_of(id) is some(run) and run.term == stop.last.term and run.is_recalled))
        }
    }
  }
}

// Whichever of its grants a new owner starts on, that says whether the line is handed back.
spec fn Cluster.first_grants_agree(self, id: Int) -> Bool {
  every orders in @peers[id].orders {
    if @grants_current_term(orders) and not @paths.has(@roster().term) {
      orders.grant?.handback == @roster().handback
    }
  }
}

spec fn Cluster.handback_is_true(self) -> Bool {
  match @roster().handback {
    none | some(:recalled) => true
    some(:stopped(last)) => @is_last(last) and every id in 0..@peers.size {
      if @run_of(id) is some(run) and run.term == last.term { run.is_recalled }
    }
    some(:returning(last)) => @is_last(last)
      and if @paths.get(@roster().term) is some(path) {
        @paths.get(last.term) is some(taken) and taken.is_prefix_of(path)
      }
  }
}

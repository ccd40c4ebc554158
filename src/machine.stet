// The rules that every server and spare follows. A machine shadows the lines that it has tickets
// for, and runs at most one of them, while its lease lasts. It keeps only its boot count on disk.
import splitmix
import ./protocol {
  Grant, Heartbeat, LineId, MachineId, Message, Node, Orders, Progress, State, Stop, Term, Ticket,
  Update, Version, patience,
}
import ./stream { Stream }

// What a machine does to the world.
pub type Effect =
  | send(to: Node, Message)
  | start(LineId, State)                  // It takes the line on, from this state.
  | step(LineId, from: State, to: State)  // It drives the line.
  | acknowledge(LineId, State)            // It tells the line that this state is safe.

// A machine's copy of a line's state, which is empty until the first update arrives.
pub data Replica { ticket: Ticket, version: Version? }

pub data Run {
  line: LineId,
  term: Term,
  state: State,
  lease_end: Duration,
  stream: Stream,
  is_recalled: Bool = false,
}

pub type Machine {
  pub readonly boot: Size,
  pub readonly replicas: Map<LineId, Replica> = Map(),
  pub readonly run: Run? = none,  // There's room for only one, so a machine can't run two lines.
  pub readonly obeyed: Duration? = none,  // When it asked for the newest orders that it has.
}

pub fn Machine.spare() -> Machine { Machine { boot: 0 } }

// A server begins with its line's first state, under ticket 0. It still has to ask for authority.
pub fn Machine.server(line: LineId) -> Machine {
  replica = Replica { ticket: 0, version: Version { term: 0, state: State {} } }
  Machine { boot: 0, replicas: Map.of_pairs([(line, replica)]) }
}

pub fn Machine.rebooted(self) -> Machine { Machine { boot: @boot + 1 } }

// The line that this machine has the authority to run.
pub fn Machine.authority(self, now: Duration) -> LineId? {
  if @run is some(run) and now < run.lease_end { run.line } else { none }
}

pub fn Machine.holds(self, line: LineId) -> Bool { @replicas.get(line)?.version is not none }

// Called once each `tick_period`, with what the sensors of its line read.
pub fn Machine.tick(edit self, now: Duration, reading: u64) -> List<Effect> {
  // Without authority, it only asks for orders.
  claim if (old self).authority(now) is none { result is [:send(:coordinator, :heartbeat(_))] }
  claim every effect in result { @may_do(effect, now) }

  // With authority, it takes one step, and streams that.
  claim @boot == old @boot and @obeyed == old @obeyed and identical(@replicas, old @replicas)
  claim if old @run is some(before) and now < before.lease_end {
    @run is some(run)
      and run.continues(before)
      and run.stream.shadows == before.stream.shadows
      and run.state.steps == before.state.steps + 1
  } else {
    identical(self, old self)
  }

  claim every effect in result {
    if effect is :step(line, from, _) { (old self).newest(line)?.state == from }
  }

  if edit @run is some(run) and now < run.lease_end {
    var effects = run.advance(reading)
    heartbeat = Heartbeat { boot: @boot, sent_at: now, progress: run.progress(now) }
    effects.push(:send(:coordinator, :heartbeat(heartbeat)))
    return effects
  }

  [:send(:coordinator, :heartbeat(Heartbeat { boot: @boot, sent_at: now, stop: @stop() }))]
}

fn Machine.stop(self) -> Stop? {
  if @run is some(run) and run.is_recalled {
    Stop { line: run.line, last: run.version() }
  } else {
    none
  }
}

pub fn Machine.receive(edit self, now: Duration, from: Node, message: Message) -> List<Effect> {
  claim every effect in result { @may_do(effect, now) }
  claim if message is :orders(orders) {
    (if (old self).would_obey(orders, now) {
      @has_obeyed(orders, old self)
    } else {
      identical(self, old self)
    }) and every effect in result { effect is :start(_, _) }
  }

  claim if message is :update(update) {
    (result.is_empty() and identical(self, old self))
      or (result == [:send(from, :confirmation(update))] and @has_stored(update, old self))
  }

  claim if message is :confirmation(held) {
    (result.is_empty() and identical(self, old self))
      or ((old self).authority(now) == held.line
        and @has_noted(held, old self)
        and every effect in result { effect is :acknowledge(_, _) })
  }

  // It says so whenever it takes a line on.
  claim if @run is some(run)
      and not (old @run is some(before) and before.line == run.line and before.term == run.term) {
    result == [:start(run.line, run.state)]
  }

  match message {
    :orders(orders) => if @obey(orders, now) is some((line, state)) {
      [:start(line, state)]
    } else {
      []
    }
    :update(update) => if @follow(update) is some(held) {
      [:send(from, :confirmation(held))]
    } else {
      []
    }
    :confirmation(held) => @note_confirmation(held, now)
    :heartbeat(_) => panic("heartbeats are sent only to the coordinator")
  }
}

// Returns the line and its state, if these orders make the machine take one on.
fn Machine.obey(edit self, orders: Orders, now: Duration) -> (LineId, State)? {
  // It starts only on fresh orders for this boot, and from the copy that their ticket names, or
  // the last step that they hand back.
  claim if result is some((line, state)) {
    orders.boot == @boot
      and now < orders.asked_at + orders.lease
      and orders.grant is some(grant)
      and grant.line == line
      and (old @replicas).get(line) is some(replica)
      and orders.tickets.get(line) == replica.ticket
      and (old self).origin(grant)?.state == state
  }

  claim if (old self).would_obey(orders, now) {
    @has_obeyed(orders, old self)
  } else {
    identical(self, old self)
  }

  is_overtaken = @obeyed is some(obeyed) and orders.asked_at <= obeyed
  if orders.boot != @boot or is_overtaken or now >= orders.expires_at() { return none }
  @obeyed = orders.asked_at

  if edit @run is some(run) and orders.grant is some(grant) and run.is_for(grant) {
    run.renew(grant, run.next_lease_end(orders, now), now)
    run.is_recalled = orders.is_recall()
  } else {
    @step_down()
  }

  @keep_replicas(orders.tickets)
  if @run is not none or orders.is_recall() { return none }
  @take_on(try orders.grant, orders.lease_end(), now)
}

// A former owner keeps its state, and so can take the line back if its successor never starts.
fn Machine.step_down(edit self) {
  run = @run.take() else return
  if edit @replicas.get(run.line) is some(replica) { replica.version = run.version() }
}

fn Machine.keep_replicas(edit self, tickets: Map<LineId, Ticket>) {
  // A copy keeps its state only under the ticket that it had.
  claim every line, replica in @replicas {
    tickets.get(line) == replica.ticket
      and (replica.version is none or (old @replicas).get(line) == replica)
  }

  claim every line, ticket in tickets {
    @replicas.has(line)
      and if (old @replicas).get(line)?.ticket == ticket {
        @replicas.get(line) == (old @replicas).get(line)
      }
  }

  @replicas.retain((line, replica) => tickets.get(line) == replica.ticket)
  for line, ticket in tickets {
    if not @replicas.has(line) { @replicas[line] = Replica { ticket, version: none } }
  }
}

fn Machine.take_on(
  edit self,
  grant: Grant,
  lease_end: Duration,
  now: Duration,
) -> (LineId, State)? {
  held = try (try @replicas.get(grant.line)).version
  if held.term >= grant.term { return none }

  state = if grant.handback is some(:returning(last)) { last.state } else { held.state }
  var stream = Stream.new()
  stream.set_seats(grant.shadows, now)
  @run = Run { line: grant.line, term: grant.term, state, lease_end, stream }
  (grant.line, state)
}

// Stores an update if it's news, and returns what to confirm.
fn Machine.follow(edit self, update: Update) -> Update? {
  // It confirms only what it holds.
  claim if result is some(confirmed) {
    @replicas.get(confirmed.line)
      == Replica { ticket: confirmed.ticket, version: confirmed.version }
  }

  // No update, however late, takes a copy back to an earlier version.
  claim every line, replica in old @replicas {
    if replica.version is some(before) {
      @replicas.get(line)?.version is some(after) and (after == before or after.is_after(before))
    }
  }

  claim if result is none { identical(self, old self) }
  claim if result is some(confirmed) { confirmed == update and @has_stored(update, old self) }

  // Stepping down would overwrite the update, so it can't be confirmed until then.
  if @run is some(run) and run.line == update.line { return none }

  edit replica = @replicas.get(update.line) else return none
  if replica.ticket != update.ticket { return none }
  if replica.version is some(held) and not update.version.is_after(held) { return none }
  replica.version = update.version
  update
}

fn Machine.note_confirmation(edit self, held: Update, now: Duration) -> List<Effect> {
  claim if (old self).authority(now) is none { result.is_empty() }

  claim (result.is_empty() and identical(self, old self)) or @has_noted(held, old self)
  claim every effect in result { effect is :acknowledge(_, _) }

  edit run = @run else return []
  if held.line != run.line or held.version.term != run.term or now >= run.lease_end { return [] }
  run.stream.confirm(held.ticket, held.version.state, now)
  run.acknowledge()
}

fn Run.is_for(self, grant: Grant) -> Bool { @line == grant.line and @term == grant.term }
fn Run.version(self) -> Version { Version { term: @term, state: @state } }

// A shorter lease replaces a longer one. But it may answer a straggler and be nearly over, so the
// longer one lasts for long enough that the next orders can come.
fn Run.next_lease_end(self, orders: Orders, now: Duration) -> Duration {
  // It takes no authority that it wasn't given, and a recall leaves it none.
  claim orders.lease_end() <= result <= max(orders.lease_end(), @lease_end)
  claim if orders.is_recall() { result == orders.asked_at }

  if orders.is_recall() { return orders.lease_end() }
  max(orders.lease_end(), min(@lease_end, now + patience))
}

fn Run.renew(edit self, grant: Grant, lease_end: Duration, now: Duration) {
  if now >= @lease_end { @stream.resume(now) }
  @lease_end = lease_end
  @stream.set_seats(grant.shadows, now)
}

// Takes one step, and streams the new state. Each update is whole, so none has to be sent again.
fn Run.advance(edit self, reading: u64) -> List<Effect> {
  claim @continues(old self)
    and @stream.shadows == old @stream.shadows
    and @state.steps == old @state.steps + 1
  claim every effect in result {
    match effect {
      :step(line, from, to) => line == @line and from == old @state and to == @state
      :send(_, message) =>
        message is :update(update) and update.line == @line and update.version == @version()
      :acknowledge(line, state) => line == @line and @stream.has_picked(state, @state)
      :start(_, _) => false
    }
  }

  from = @state
  @state = State { steps: from.steps + 1, checksum: splitmix.mix(from.checksum +% reading) }

  var effects: List<Effect> = [:step(@line, from, @state)]
  for shadow in @stream.shadows {
    invariant every effect in effects {
      effect == :step(@line, from, @state)
        or (effect is :send(_, :update(sent)) and sent.line == @line and sent.version == @version())
    }

    update = Update { line: @line, ticket: shadow.seat.ticket, version: @version() }
    effects.push(:send(:machine(shadow.seat.machine), :update(update)))
  }

  effects + @acknowledge()
}

fn Run.acknowledge(edit self) -> List<Effect> {
  // The line is told of just what the stream picked, whenever it picks something.
  claim if @stream.acknowledged == old @stream.acknowledged {
    result.is_empty()
  } else {
    result is [:acknowledge(line, state)] and line == @line and @stream.has_picked(state, @state)
  }

  if @stream.acknowledge(@state) is some(state) { [:acknowledge(@line, state)] } else { [] }
}

fn Run.progress(self, now: Duration) -> Progress {
  Progress {
    line: @line,
    term: @term,
    caught_up: @stream.caught_up(),
    stalled: @stream.stalled(now),
  }
}

// The rest of this file defines the terms that the claims use.

pub spec fn Machine.ticket_for(self, line: LineId) -> Ticket? { @replicas.get(line)?.ticket }

// The newest version of the line that the machine holds.
pub spec fn Machine.newest(self, line: LineId) -> Version? {
  if @run is some(run) and run.line == line {
    Version { term: run.term, state: run.state }
  } else {
    @replicas.get(line)?.version
  }
}

// The version that the machine would start from, under this grant.
pub spec fn Machine.origin(self, grant: Grant) -> Version? {
  if grant.handback is some(:returning(last)) { last } else { @newest(grant.line) }
}

// Orders are obeyed if they're for this boot, newer than the last, and not yet a lease old.
pub spec fn Machine.would_obey(self, orders: Orders, now: Duration) -> Bool {
  orders.boot == @boot
    and now < orders.asked_at + orders.lease
    and if @obeyed is some(obeyed) { orders.asked_at > obeyed }
}

// It's the same term of the same line, and the same lease.
pub spec fn Run.continues(self, before: Run) -> Bool {
  @line == before.line
    and @term == before.term
    and @lease_end == before.lease_end
    and @is_recalled == before.is_recalled
    and @stream.acknowledged >= before.stream.acknowledged
}

// The machine runs the line in the grant, and waits for the grant's seats. It goes on as it was, or
// else starts from the newest state that it held under the same ticket, or that was handed back to
// it, with nothing confirmed.
pub spec fn Run.follows(self, orders: Orders, before: Machine) -> Bool {
  orders.grant is some(grant)
    and @line == grant.line
    and @term == grant.term
    and @is_recalled == orders.is_recall()
    and @stream.has_seats(grant.shadows)
    and if before.run is some(run) and run.line == @line and run.term == @term {
      @state == run.state
        and orders.lease_end() <= @lease_end
        and (@lease_end == orders.lease_end() or (not @is_recalled and @lease_end <= run.lease_end))
        and @stream.acknowledged == run.stream.acknowledged
        and (every seat in grant.shadows {
          if run.stream.has_heard(seat.ticket) { @stream.has_heard(seat.ticket) }
        })
        and every shadow in @stream.shadows {
          shadow.confirmed == run.stream.confirmed_under(shadow.seat.ticket)
        }
    } else {
      before.newest(@line) is some(held)
        and held.term < @term
        and not @is_recalled
        and @lease_end == orders.lease_end()
        and @state == before.origin(grant)?.state
        and before.ticket_for(@line) == orders.tickets.get(@line)
        and every shadow in @stream.shadows { shadow.confirmed is none }
    }
}

// It holds just the tickets in the orders, and keeps a line's state only under the same ticket.
pub spec fn Machine.has_obeyed(self, orders: Orders, before: Machine) -> Bool {
  @boot == before.boot
    and @obeyed == orders.asked_at
    and (if @run is some(run) { run.follows(orders, before) })
    and (if before.run is some(run)
        and orders.grant is some(grant)
        and run.line == grant.line
        and run.term == grant.term {
          @run is not none
        })
    and every line: LineId {
      @ticket_for(line) == orders.tickets.get(line)
        and if @run?.line != line {
          @newest(line)
            == if @ticket_for(line) is some(ticket) and before.ticket_for(line) == ticket {
              before.newest(line)
            } else {
              none
            }
        }
    }
}

// The update was news under the ticket that the machine holds, and it changed nothing else.
pub spec fn Machine.has_stored(self, update: Update, before: Machine) -> Bool {
  @boot == before.boot
    and @obeyed == before.obeyed
    and @run == before.run
    and @run?.line != update.line
    and @ticket_for(update.line) == update.ticket
    and (if before.newest(update.line) is some(held) { update.version.is_after(held) })
    and every line: LineId {
      @ticket_for(line) == before.ticket_for(line)
        and @newest(line) == if line == update.line { update.version } else { before.newest(line) }
    }
}

// Only the shadow with the confirmation's ticket is credited, and only for this line and term.
pub spec fn Machine.has_noted(self, held: Update, before: Machine) -> Bool {
  @boot == before.boot
    and @obeyed == before.obeyed
    and identical(@replicas, before.replicas)
    and @run is some(run)
    and before.run is some(was)
    and run.continues(was)
    and run.state == was.state
    and held.line == run.line
    and held.version.term == run.term
    and run.stream.shadows.size == was.stream.shadows.size
    and every at, shadow in run.stream.shadows {
      shadow.seat == was.stream.shadows[at].seat
        and (shadow.confirmed == was.stream.shadows[at].confirmed
          or (shadow.seat.ticket == held.ticket and shadow.confirmed == held.version.state))
    }
}

// What a machine may do, given what it holds just afterward.
pub spec fn Machine.may_do(self, effect: Effect, now: Duration) -> Bool {
  match effect {
    :start(line, state) | :step(line, _, state) =>
      @run is some(run) and run.line == line and now < run.lease_end and run.state == state
    :acknowledge(line, state) => @run is some(run)
      and run.line == line
      and now < run.lease_end
      and run.stream.has_picked(state, run.state)
    :send(_, :heartbeat(heartbeat)) => heartbeat.boot == @boot
      and heartbeat.sent_at == now
      and (if heartbeat.stop is some(stop) {
        @run is some(run)
          and run.is_recalled
          and stop.line == run.line
          and stop.last == Version { term: run.term, state: run.state }
      })
      and if heartbeat.progress is some(progress) {
        @run is some(run)
          and progress.line == run.line
          and progress.term == run.term
          and every ticket in progress.caught_up { run.stream.has_caught_up(ticket) }
      }
    :send(_, :update(update)) => @newest(update.line) == update.version
    :send(_, :confirmation(held)) =>
      @newest(held.line) == held.version and @ticket_for(held.line) == held.ticket
    :send(_, :orders(_)) => false
  }
}

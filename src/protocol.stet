// What the nodes say to each other, and how long they wait. Any message may be lost, repeated or
// delayed without limit. A node's `now` is the time since it booted, by its own clock, and no two
// clocks are ever compared.

pub type LineId = Size

// A server or a spare. Both follow the same rules.
pub type MachineId = Size

pub type Node = coordinator | machine(MachineId)

// Counts a line's owners. Each takeover begins a new term.
pub type Term = Size

// Names one machine's unbroken stay as a holder of one line's state. A machine that leaves and
// comes back gets a new ticket, so that what was said about its old copy can't apply to the new.
pub type Ticket = Size

// How often each node acts.
pub const tick_period = 50ms

// A node that has been silent for this long is suspected. That never ends anyone's authority.
pub const patience = 500ms

// How long a machine's authority lasts, from when it *sent* the heartbeat that was answered.
pub type Lease = Duration where 1s <= it <= 60s

// A run starts with this one.
pub const shortest_lease: Lease = 1s

// The coordinator waits this long, from when it *received* that heartbeat, to replace the machine.
pub fn with_margin(lease: Lease) -> Duration { lease + lease / 5 }

// How far a clock's speed may be from the truth.
pub const max_drift_percent = 5

// The slowest machine's lease ends before the fastest coordinator's wait does.
pub proof fn margin_covers_drift(
  lease: Lease,
  held: Int,
  waited: Int,
  machine_speed: Int,
  coordinator_speed: Int,
) {
  require 0 <= waited <= held  // True microseconds since the heartbeat was received, and was sent.
  require machine_speed >= 100 - max_drift_percent,
    0 <= coordinator_speed <= 100 + max_drift_percent
  claim if waited * coordinator_speed / 100 >= with_margin(lease).micros() {
    held * machine_speed / 100 > lease.micros()
  }
}

// A production line's whole state. The checksum stands for all that its steps have done.
pub data State { steps: Size = 0, checksum: u64 = 0 }

// A state, and the term of the owner that sent it.
pub data Version { term: Term, state: State }

// A new owner may lack its predecessor's unacknowledged steps, so the term counts first.
pub fn Version.is_after(self, other: Version) -> Bool {
  @term > other.term or (@term == other.term and @state.steps > other.state.steps)
}

// A machine that holds a line's state. Once it's ready, it has all that's acknowledged, and the
// line's owner acknowledges nothing more without it.
pub data Seat { machine: MachineId, ticket: Ticket, is_ready: Bool }

pub type Message =
  | heartbeat(Heartbeat)  // from a machine to the coordinator
  | orders(Orders)        // the answer to a heartbeat
  | update(Update)        // from a line's owner to a shadow
  | confirmation(Update)  // the answer to an update, with what the shadow now holds

pub data Heartbeat { boot: Size, sent_at: Duration, progress: Progress? = none, stop: Stop? = none }

// A spare's word that it has been recalled from a line, and will take no more steps in this term.
pub data Stop { line: LineId, last: Version }

// What a line's owner knows about its shadows.
pub data Progress {
  line: LineId,
  term: Term,
  caught_up: List<Ticket> = [],
  stalled: List<Ticket> = [],
}

// All that a machine should be doing. `boot` and `asked_at` name the heartbeat that they answer.
pub data Orders {
  boot: Size,
  asked_at: Duration,
  lease: Lease,
  tickets: Map<LineId, Ticket>,
  grant: Grant?,
}

// When the orders are too old to obey. That goes for a recall too, though it gives no authority.
pub fn Orders.expires_at(self) -> Duration { @asked_at + @lease }

// When the authority that the orders give ends. A recall's is over before it arrives.
pub fn Orders.lease_end(self) -> Duration {
  if @is_recall() { @asked_at } else { @expires_at() }
}

pub fn Orders.is_recall(self) -> Bool { @grant?.handback is some(:recalled | :stopped(_)) }

// The authority to run a line.
pub data Grant { line: LineId, term: Term, shadows: List<Seat>, handback: Handback? = none }

// How far a line has got on its way from a spare to its own server. The last step goes by way of
// the coordinator, so once a handback has begun, it doesn't need the link between the two.
pub type Handback =
  | recalled                  // The spare is told to stop, for the rest of its term.
  | stopped(last: Version)    // It has said that it has.
  | returning(last: Version)  // The server has the next term, and is to go on from there.

pub data Update { line: LineId, ticket: Ticket, version: Version }

// What the coordinator knows of a machine from its heartbeats, and each test of whether it's being
// heard. The tests guard against different mistakes, so one can't stand in for another. They have
// the names that NOTES.md gives them.
import ./protocol { Heartbeat, patience, shortest_lease, with_margin }

// This long with no heartbeat is a gap. It's well short of `patience`, so that every machine that a
// partition cuts off has stopped being steady before the first of them counts as silent.
pub const longest_gap = 250ms

pub data Contact {
  // These come from the machine and its clock, so they outlast a reboot of the coordinator.
  boot: Size = 0,
  sent_at: Duration? = none,  // of its newest heartbeat
  attendance: Attendance = Attendance {},

  // These go by the coordinator's clock.
  last_arrival: Duration? = none,      // of its newest heartbeat
  previous_arrival: Duration? = none,  // of the one before
  gap_ended_at: Duration = 0s,         // the first arrival after its last gap
  silence_ended_at: Duration = 0s,     // the last arrival at which it wasn't yet heard
}

pub fn Contact.has_overtaken(self, heartbeat: Heartbeat) -> Bool {
  @sent_at is some(sent_at) and (heartbeat.boot, heartbeat.sent_at) <= (@boot, sent_at)
}

pub fn Contact.after(self, heartbeat: Heartbeat, now: Duration) -> Contact {
  attendance = if heartbeat.boot == @boot { @attendance } else { Attendance {} }
  Contact {
    boot: heartbeat.boot,
    sent_at: heartbeat.sent_at,
    attendance: attendance.after(heartbeat.sent_at),
    last_arrival: now,
    previous_arrival: @last_arrival,
    gap_ended_at: if @is_in_gap(now) { now } else { @gap_ended_at },
    silence_ended_at: if @is_heard(now) { @silence_ended_at } else { now },
  }
}

// The coordinator's clock has started again.
pub fn Contact.reset_clock(edit self) {
  self = Contact { boot: @boot, sent_at: @sent_at, attendance: @attendance }
}

// Two heartbeats have arrived since then. One alone may be a straggler from a dead machine.
pub fn Contact.is_heard_after(self, time: Duration) -> Bool {
  @previous_arrival is some(arrival) and arrival > time
}

// The usual test, which allows for ordinary loss. It keeps a line from counting on a dead spare.
// A machine that fails it is silent.
pub fn Contact.is_heard(self, now: Duration) -> Bool { @is_heard_after(now - patience) }

// Guards against a machine that has only just failed, and so is still heard. That mustn't end a
// handback, or put a good link in doubt.
pub fn Contact.is_freshly_heard(self, now: Duration) -> Bool { @is_heard_after(now - longest_gap) }

// Guards against acting just as a partition begins or ends, when only some machines are heard, and
// against a dead machine's stragglers. Two or three can come together, but they don't keep coming.
pub fn Contact.is_steady(self, now: Duration) -> Bool {
  not @is_in_gap(now) and @gap_ended_at <= now - patience
}

fn Contact.is_in_gap(self, now: Duration) -> Bool {
  not (@last_arrival is some(arrival) and arrival > now - longest_gap)
}

// Nothing at all has arrived for as long as the shortest lease is waited out. This keeps a long
// lease from making a dead server look as if it still had its line.
pub fn Contact.is_missing(self, now: Duration) -> Bool {
  now - (@last_arrival else 0s) >= with_margin(shortest_lease)
}

// Guards against an owner that blames its shadows for its own outage. It sends each an update with
// each heartbeat, so if it was on the network for the last half second, they have had their chance
// to answer. This goes by when the heartbeats were sent, so a straggler can't hide an outage.
pub fn Contact.has_lost_touch(self) -> Bool {
  Attendance { back_at, newest } = @attendance
  not (back_at <= newest[0] - patience <= newest[quorum])
}

// Four heartbeats lost in a row are an outage, and fewer may be ordinary loss. Ticks aren't exact,
// so this is between the two.
const outage_gap = 225ms

// Of the ten heartbeats before the newest, this many have to get through. Otherwise a run of short
// outages could hide every confirmation, and leave no long gap.
const quorum = 5

// When the machine sent the heartbeats that got through.
data Attendance {
  back_at: Duration = 0s,                             // the first after its last outage
  newest: [Duration; quorum + 1] = [0s; quorum + 1],  // the newest first
}

fn Attendance.after(self, sent_at: Duration) -> Attendance {
  var newest = [sent_at; quorum + 1]
  for at in 0..quorum { newest[at + 1] = @newest[at] }
  Attendance { back_at: if sent_at - @newest[0] > outage_gap { sent_at } else { @back_at }, newest }
}

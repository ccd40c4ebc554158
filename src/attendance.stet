// Tells whether a machine was on the network for the last half second, from which of its heartbeats
// got through. An owner sends an update to each shadow with each heartbeat, so if it was, they have
// had their chance to answer. All times are the machine's own, of when it sent a heartbeat. So a
// straggler can't hide an outage, and they outlast a reboot of the coordinator.
import ./protocol { patience }

// Four heartbeats lost in a row are an outage, and fewer may be ordinary loss. Ticks aren't exact,
// so this is between the two.
const outage_gap = 225ms

// Of the ten heartbeats before the newest, this many have to get through. Otherwise a run of short
// outages could hide every confirmation, and leave no long gap.
const quorum = 5

pub data Attendance {
  back_at: Duration = 0s,                             // the first heartbeat after its last outage
  newest: [Duration; quorum + 1] = [0s; quorum + 1],  // the newest first
}

pub fn Attendance.after(self, sent_at: Duration) -> Attendance {
  var newest = [sent_at; quorum + 1]
  for at in 0..quorum { newest[at + 1] = @newest[at] }
  Attendance { back_at: if sent_at - @newest[0] > outage_gap { sent_at } else { @back_at }, newest }
}

pub fn Attendance.was_present(self) -> Bool { @back_at <= @newest[0] - patience <= @newest[quorum] }

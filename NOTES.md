# Notes

## Open questions
- **Does `auto-handback` make a spare *coming free* before its time is up?** It's taken to, however long
  that time is. Servers that are repaired together don't get ready at the same moment, and the choice
  restores as many lines now either way.

## Rules that must always hold
1. No acknowledged state is lost: a spare takes over only with all of it, and nothing is acknowledged
   without a spare that still counts as ready.
2. Two machines never run one line at once: a spare takes over only after the old server's authority
   has expired, and a server takes its line back only after the spare has given up its own. That holds
   however the lease is changed, and through a restart of the coordinator.
3. A spare never runs two lines.
4. When several lines fail together, as many are restored as the ready spares allow.
5. A takeover doesn't spend another line's only spare if a different choice would cost nothing. That
   protects only a spare that was the line's only one when the failure's first takeover was chosen.
   Nor does it spend one if a different choice is as good when no silent server returns, and better
   when they all do.
6. A spare shadows only lines that it's wired to, and no more than it has room for.
7. The cover is rearranged to protect as many lines as it can, and no line loses its only ready
   spare along the way.
8. A running line doesn't stay unprotected while a spare that it can reach has room, or holds only an
   extra shadow in a slot. On the starting network it's protected within 5s, plus 1s for each wired
   spare that it can't reach. That deadline doesn't apply while other unprotected lines want the slot.
   It grows by the takeover's wait if the coordinator can't hear the owner of the line that has the
   slot, since that line may need every spare it has. It doesn't run while the coordinator can't hear
   this line's owner, which runs on for its lease and can't be given a spare.
9. A server's own outage never costs its line a healthy spare. If it comes back and still has its line,
   it keeps each ready spare that's up and reachable.
10. A handback drops no step, acknowledged or not. Rules 1 to 3 hold at every moment of one, on any
    network.
11. A handback that fails partway never costs the line the spare that was running it, if that spare
    stays healthy.
12. On the starting network, a coordinator outage of up to half a line's lease doesn't stop that line,
    unless it's being handed back.
13. On the starting network, a healthy spare keeps the state of a line whose server died half a second
    or more before that spare took another line.

## Other rules
- One coordinator grants authority and assigns the spares, and keeps its records on disk. While it's
  away, every line stops when its lease ends, and resumes when it's back.
- A line's state is only in memory, but for the last step that a handback passes through the
  coordinator. A line stays down once no machine has a copy.
- An unprotected line goes on running, and acknowledges state that only its server holds.
- A repaired server shadows its own line, and only runs it again after a handback, or if the spare fails.
- Once a line that's down has a steady spare, its takeover doesn't wait for one that isn't heard.
- Lines have failed *together* if the coordinator has missed all their servers, which takes half a
  second, by the time that the first lease ends. A takeover isn't undone for a later failure.
- A spare counts as ready only while the coordinator has had two of its heartbeats in the last half
  second. A line is *unprotected* if it has no such spare, so all are while the coordinator is down.
- A line that's down waits until one of its ready spares is *steady*: heard for the last half second
  with no gap of 0.25s. So after a partition the other spares, and its own server, are heard in time.
- If too few spares are ready, a line that's already down wins over one that's waiting, for its lease
  to run out or for a steady spare.
- A spare is *coming free* if it's kept, or if it runs a line whose server is ready and a request or
  `auto-handback` applies. It counts for the lines that it has caught up with, while it's heard.
- Of the choices that restore equally many lines with the ready spares, a takeover takes one that lets
  the most be restored once the coming spares are free: lines that are down, and then silent ones.
  That goes ahead of keeping an only spare. No takeover waits longer for it. Among the choices that are
  left, the line that was declared first wins.
- A line that's down takes another line's only spare if it has no other choice.
- A takeover is planned as if no silent server will return. Choices are *equally good* if they then
  restore as many lines, and as many others keep their only spares, whichever lines those are. Of
  those, it takes one that costs the fewest lines their only spare now, silent lines included.
- Lines that fail together are restored one at a time, but as one choice. A line that had only one
  spare before the first of those takeovers keeps it ahead of lines that they have left with one.
- A line that has a spare never gives it up just so that another line can have one.
- No spare is ready for about the first 0.75s. A server that crashes before then loses its line.
- A server that was only cut off resumes its line, unless the line has been handed over. Then it's
  kept or taken on again as a shadow.
- A takeover may keep or drop steps that were never acknowledged.
- A shadow that stops answering holds up acknowledgments for half a second, and is then dropped. Only
  the coordinator can drop it, so they wait for that too. It's asked again after a rest that doubles
  from 0.25s to 8s, or to 3s while the line is unprotected.
- Servers don't probe their links. A bad one is found only by trying it.
- A server has *lost touch* if four of its heartbeats in a row, or over half of its last ten, didn't get
  through, whether that was an outage or ordinary loss.
- No shadow is dropped on the word of a server that has lost touch, until it has been back for half a
  second. On the starting network, one that's dead or cut off goes within a second of its return.
- Nor is one dropped on a heartbeat that comes after half a second's silence, and may be a dead server's.
- A spare that takes a line goes on holding each of its others, until that line is heard running on an
  owner that's steady. On the starting network that's at once, or within a second of the owner's return.
  Heavy loss or delay can put it off, since that looks like an outage. The line runs on meanwhile.
- A spare that stops answering a line while the coordinator hears it is *in doubt*, until it catches up.
  The line asks its other spares first, and goes on looking while it asks that one again. Lines that
  all doubt a spare take turns at its slot.
- If messages take over 0.25s each way, a spare may never get ready. From half a lease, no line can run.
- The report looks at the lines every 50ms. So it may show a stop or a resumption that much late, and
  the time down that much short. It shows no stop for a line that never started.
- Restarting a node that's up reboots it. A random fault from `--faults` is repaired within 3s, and
  that repair also undoes the scenario's own fault of the same kind on the same node or link.

### Leases
- The lease is one setting for all lines, from 1s to 60s, and a run starts with 1s. It stands until it's
  set again, through a restart of the coordinator too. It's refused only if the coordinator is down, and
  then nothing changes.
- A line gets the new length with its next orders, longer or shorter. One that's cut off keeps the lease
  that it has. Late orders never cut a longer lease to under half a second from when they arrive.
- The coordinator waits a fifth longer than each lease that it grants, whatever is set afterward.
  Deadlines that include that wait grow by as much as it does. No other timing depends on the lease,
  but for the length of a run with no `run`.
- Once the lease is set back, takeovers are quick again only when the longer leases have been waited
  out, since a server that missed the change still has one. After `lease 60s`, that takes 72s.
- After a restart, the coordinator waits for a line's whole lease again, and a fifth. For one that's
  longer than the setting, it waits only what was left of that wait, or the setting's if that's more.
- Random faults never set the lease.

### Handbacks
- A request is refused if the coordinator is down, or has the line's own server as its owner and has
  heard it in the last 1.2s, whatever the lease. A coordinator that restarts counts that time afresh.
  Otherwise it stands, through a restart of the coordinator too, until the coordinator hears the line
  running on that server. It never hastens a takeover, and asking twice changes nothing.
- A handback may begin once a spare runs the line, and its server is ready for it and steady. Unless it
  was requested, the server must also have been ready for the `auto-handback` time without a break. A
  restart of the coordinator is a break.
- The `auto-handback` time goes by the coordinator's clock, so 20s can be a second longer or shorter.
- On the starting network, 99 handbacks in 100 begin within 0.5s of when they may, and stop the line for
  under 0.5s, whatever the lease. Several lines can go back at once.
- From when the spare stops until the coordinator hears the server running, the spare is *kept*: it's
  ready for that line and no other. Afterward it's free, and still ready for that line. If it holds the
  state of a line that's down, it takes that over by the usual rules.
- A heartbeat that comes after a silence of 0.25s doesn't count as hearing the server run the line, since
  it may be a straggler from a dead one. The next does.
- If the server crashes or is cut off before it's heard, the line returns to the kept spare, ahead of any
  other. On the starting network that's within 1.8s more than a takeover's wait, so 3s with a 1s lease.
  The report shows a takeover if the server had started, and otherwise that the line resumes.
- A server isn't cut off if only its link to the spare is cut. A handback that has begun finishes, and
  the spare is then dropped like any other shadow that stops answering.
- If the spare fails before the coordinator hears that it has stopped, the usual takeover follows. If it
  fails later, the handback goes on, and a long lease doesn't slow it even if the coordinator restarts.
- A handback isn't counted as a takeover. One too quick for the report to see the stop is 0.00s down.
- Random faults include no handbacks.

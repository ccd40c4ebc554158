# Notes

## Rules that must always hold
1. No acknowledged state is lost: a spare takes over only with all of it, and nothing is acknowledged
   without a spare that still counts as ready.
2. Two machines never run one line at once: a spare takes over only after the old server's authority
   has expired, and a server takes its line back only after the spare has given up its own. That holds
   however the lease is changed, and through a restart of the coordinator.
3. A spare never runs two lines.
4. When several lines fail together, as many are restored as the ready spares allow.
5. A takeover doesn't spend another line's only spare if a different choice would cost nothing. That
   protects only a spare that was the line's only one when the failure's first takeover was chosen.
   Nor does it spend one if a different choice is as good when no silent server returns, and better
   when they all do.
6. A spare shadows only lines that it's wired to, and no more than it has room for.
7. The cover is rearranged to protect as many lines as it can, and no line loses its only ready
   spare along the way.
8. A running line doesn't stay unprotected while a spare that it can reach has room, or holds only an
   extra shadow in a slot. On the starting network it's protected within 5s, plus 1s for each wired
   spare that it can't reach. That deadline doesn't apply while other unprotected lines want the slot.
   It grows by the takeover's wait if the coordinator can't hear the owner of the line that has the
   slot, since that line may need every spare it has. It doesn't run while the coordinator can't hear
   this line's owner, which runs on for its lease and can't be given a spare.
9. A server's own outage never costs its line a healthy spare. If it comes back and still has its line,
   it keeps each ready spare that's up and reachable.
10. A handback drops no step, acknowledged or not. Rules 1 to 3 hold at every moment of one, on any
    network.
11. A handback that fails partway never costs the line the spare that was running it, if that spare
    stays healthy.
12. On the starting network, a coordinator outage of up to half a line's lease doesn't stop that line,
    unless it's being handed back.
13. On the starting network, a healthy spare keeps the state of a line whose server died half a second
    or more before that spare took another line.

## Other rules
These are the rules that neither SPEC.md nor README.md gives.

### Hearing a machine
The coordinator judges a machine by its heartbeats, and the rules below use these words for that.
- It's *heard* if two have arrived in the last half second, and is otherwise *silent*. A spare counts as
  ready only while it's heard.
- It's *freshly heard* if two have arrived in the last 0.25s.
- It's *steady* if they have been arriving for the last half second, with no gap of 0.25s.
- It's *missing* if none has arrived for 1.2s, whatever the lease. A coordinator that restarts counts that
  time afresh.
- It has *lost touch* if four in a row, or over half of its last ten, didn't get through, whether that was
  an outage or ordinary loss. After four in a row, that lasts until it has been back for half a second.

### Shadows
- No spare is ready for about the first 0.75s. A server that crashes before then loses its line. If
  messages take over 0.25s each way, a spare may never get ready, and from half a lease no line can run.
- A repaired server shadows its own line, and only runs it again after a handback, or if the spare fails.
  One that was only cut off resumes its line, unless that has been handed over. Then it's a shadow too.
- A line that has a spare never gives it up just so that another line can have one.
- The coordinator drops a shadow that's no longer any use only once it can trust the line's owner:
  - One that stops answering holds up acknowledgments for half a second, and then until it's dropped.
    That takes the word of an owner that's heard, and hasn't lost touch.
  - One that has taken another line is dropped once this line is heard running on an owner that's steady.
    Heavy loss or delay can put that off, since it looks like an outage. The line runs on meanwhile.
  - On the starting network either goes at once, or within a second of the owner's return.
- A shadow that stopped answering is asked again after a rest that doubles from 0.25s to 8s, or to 3s while
  the line is unprotected. If it was freshly heard when it was dropped, it's *in doubt* until it catches
  up. The line then asks its other spares first, and goes on looking while it asks that one again. Lines
  that all doubt a spare take turns at its slot.

### Takeovers
- A line whose lease has ended is *due* once one of its ready spares is steady, and is *waiting* until
  then. So after a partition the other spares, and its own server, are heard in time.
- Lines have failed *together* if all their servers are silent by the time that the first lease ends.
  They're restored one at a time, but as one choice. A takeover isn't undone for a later failure.
- A spare is *coming free* if it's kept, or if it runs a line whose server is ready and a request or
  `auto-handback` applies. The `auto-handback` time needn't be up. The spare counts for the lines that it
  has caught up with, while it's heard, but no takeover waits for it.
- A takeover is planned as if no silent server will return. Each of these aims only settles the ties that
  the earlier ones leave, so a line that's down takes another's only spare if it has no other choice.
  Lines are counted, whichever they are.
  1. Restore the most lines with the ready spares: those that are due, then with those that are waiting,
     and then with those that are silent.
  2. Restore the most once the coming spares are free: those that are down, and then with the silent ones.
  3. Keep the only spares that an earlier takeover for the same failure planned to keep. So a line that
     had one all along goes ahead of a line that those takeovers have left with one.
  4. Let the most other lines keep their only spares.
  5. Cost the fewest lines their only spare now, silent lines included, in case those return.
  6. Restore the line that was declared first.
- A takeover may keep or drop steps that were never acknowledged.

### Leases
- The lease is one setting for all lines. A line gets a new length with its next orders, longer or
  shorter, so one that's cut off keeps the lease that it has. Late orders never cut a longer lease to under
  half a second from when they arrive.
- Deadlines that include the wait for a lease grow by as much as that wait does. A coordinator that
  restarts begins the whole wait again. For a lease that's longer than the setting, it waits only what was
  left of that wait, or the setting's if that's more.

### Handbacks
- A request is refused if the coordinator is down, or if the line's own server is its owner and isn't
  missing. Otherwise it stands, through a restart of the coordinator too, until the line is heard running
  on that server. Asking twice changes nothing.
- A handback may begin once a spare runs the line, and its server is ready for it and steady. Unless it
  was requested, the server must also have been ready for the `auto-handback` time without a break. A
  restart of the coordinator is a break. The time goes by the coordinator's clock, so 20s can be a second
  longer or shorter.
- On the starting network, 99 handbacks in 100 begin within 0.5s of when they may, and stop the line for
  under 0.5s, whatever the lease. Several lines can go back at once.
- From when the spare stops until the server is freshly heard running the line, the spare is *kept*: it's
  ready for that line and no other. Afterward it's free, and still ready for that line.
- If the server crashes or is cut off before then, the line returns to the kept spare, ahead of any other.
  On the starting network that's within 1.8s more than a takeover's wait, so 3s with a 1s lease. The
  report shows a takeover if the server had started, and otherwise that the line resumes.
- A handback that has begun finishes though the link between the server and the spare is cut. It also
  finishes if the spare fails after the coordinator has heard it stop, and a long lease doesn't slow that
  even if the coordinator restarts. If the spare fails sooner, the line is taken over.

### The simulation and its report
- Restarting a node that's up reboots it. A random fault from `--faults` is repaired within 3s, and that
  repair also undoes the scenario's own fault of the same kind on the same node or link.
- The report looks at the lines every 50ms. So it may show a stop or a resumption that much late, and the
  time down that much short. A handback that's too quick for it to see the stop is 0.00s down. It shows no
  stop for a line that never started.

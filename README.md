# Shared Spares

Simulates factory servers that share a few standby machines over an unreliable network. Each spare
shadows some of the lines that it's wired to, but can run only one. The report shows each takeover,
and the lines that are left unprotected.

    stet build
    tmp/main examples/plant.txt
    tmp/main examples/plant.txt --seed 7 --faults 10    # adds random crashes and partitions
    tmp/main examples/handback.txt                      # moves lines home once they're repaired
    tmp/main examples/reboot.txt                        # reboots the coordinator, and stops no line
    tmp/main examples/slow-clock.txt                    # breaks a rule on purpose

Here is part of the first report. The same scenario and seed always give the same one.

       2.00s  p1 crashes
       2.00s  press stops
       3.24s  TAKEOVER: north takes press from p1, after 1.24s down
                starts from step 40, with 39 acknowledged
                unprotected: press, weld
       3.55s  cover changes
                north is used up
                east is ready for weld
                unprotected: press

A line can be handed back to its repaired server, which frees the spare. "Taken" is the step at which
the spare stopped.

       6.29s  HANDBACK: p1 takes press back from north, after 0.19s down
                starts from step 94, with 94 taken
                unprotected: weld (down)

If the scenario has `handback` or `auto-handback`, the count of takeovers is followed by a line such as
`1 handback; on a spare: weld`, which lists the lines that spares are running at the end.

A line runs without the coordinator only until its lease ends, which at first takes a second. For a
planned reboot, set the lease to twice the outage, at least half a second beforehand. Set it back
afterward, since a takeover waits a fifth longer than a lease.

    at 1s lease 8s
    at 2s crash coordinator
    at 6s restart coordinator
    at 7s lease 1s

No line stops, though they all count as unprotected while the coordinator is down.

       1.00s  lease of 8.00s is set
       2.00s  the coordinator crashes
       2.00s  cover changes
                north is ready for no line
                unprotected: press, weld
       6.00s  the coordinator restarts
       6.10s  cover changes
                north is ready for press, weld
                unprotected: none
       7.00s  lease of 1.00s is set

The exit code is 1 if a rule was broken, 2 if the scenario or an option is wrong, and 3 if the report
couldn't be written.

## Scenarios
A scenario comes from a file or standard input, with one statement on each line. `#` begins a comment.
Declare a name before you use it. A NODE is a server, a spare or `coordinator`. A TIME is like `20ms`,
`1.5s` or `2m`.

| Statement | Meaning |
|-|-|
| `line NAME server NAME` | A production line and its server |
| `spare NAME slots 2 wired LINE...` | A spare that can shadow two of these lines |
| `clock NODE 97%` | A clock's speed, from 50% to 200%. Otherwise it's drawn from 95% to 105% |
| `run TIME` | The run's length. Otherwise it goes on after the last action for 3s plus twice the longest lease, even one that's refused or set back. That's 5s with no `lease` |
| `auto-handback TIME` | Hands any line back unasked, once its server has been ready for it this long. The last one counts |
| `at TIME ACTION` | One of the actions below. Without `at TIME`, it happens at the start |

| Action | Meaning |
|-|-|
| `crash NODE...`, `restart NODE...` | Stops or boots nodes. A machine boots with an empty memory |
| `isolate NODE...`, `reconnect NODE...` | Blocks or unblocks all of a node's messages |
| `cut NODE NODE`, `mend NODE NODE` | Blocks or unblocks one link, in both directions |
| `handback LINE...` | Asks the coordinator directly to move these lines back to their own servers, as soon as those are ready |
| `lease TIME` | Tells the coordinator directly to grant leases of this length, from 1s to 60s. It's refused if the coordinator is down |
| `loss 5%`, `duplicate 2%` | How many messages are lost, or repeated |
| `delay 1ms 20ms` | How long a message takes |
| `straggle 1% 3s` | How many are held up on top of that, and for how long at most |

The network starts with the numbers that are shown.

## How it works
- **Authority** (src/protocol.stet, src/roster.stet). A machine runs a line on a lease, counted
  from when it asked the coordinator. The coordinator waits a fifth longer, from when it was asked, and
  only then hands the line over. That's safe while every clock's speed is within 5% of the truth. It
  waits out every lease that it has granted, even if it reboots or a shorter one is set.
- **State** (src/machine.stet, src/stream.stet). A line takes a step every 50ms, and its owner streams
  the state to its shadows. A shadow is *ready* once it has caught up, and from then on nothing is
  acknowledged without it, until the coordinator releases it. That happens when the owner says that it
  has stopped answering, but only if the owner itself was on the network meanwhile (src/contact.stet).
  A shadow that has taken another line is released too, once the owner is heard steadily.
- **Takeovers** (src/coordinator.stet, src/takeover.stet, src/matching.stet). Lines are matched to
  ready spares: first those that are down, then those that have gone silent, and then the healthy ones
  with the fewest spares. Only the first kind take their spares, but the others steer the choice.
  That plan is then weighed against the others that restore as many (src/cheapest.stet). One is better
  if it restores more once the spares that are being handed back are free. Failing that, it's better if
  it's as good, and costs fewer lines their only spare now, in case the silent servers return.
  A line that's down first waits for a spare that's *steady*: heard for half a second without a break.
  The only spares that a takeover plans to keep stay promised until the silent lines have followed it.
- **Handbacks** (src/coordinator.stet, src/roster.stet). The coordinator recalls the spare, which stops
  and tells it the last step. That ends the lease early, and the server is handed the line with that
  step. The spare is *kept* for the line until the server is heard running it, and gets it again if the
  server fails first.
- **Cover** (src/cover.stet). Shadows move between spares until as many lines as possible have one.
  A line gets its new spare before it gives up the old. Slots that are left hold extra shadows.
  A spare that a line has failed to reach is asked again, but never holds up the search for another.

## Limits
- A takeover doesn't wait for a spare that isn't heard. So if one spare alone is cut off, or loses most
  of its messages, a line may take the spare that another needed, and that one stays down.
- Nobody knows whether a silent server will return, so a takeover is planned as if none will. It may
  spend a healthy line's only spare to leave one for a silent line that then turns out not to need it.
  And if some silent servers return and others don't, a line can stay down that another choice would
  have restored.
- There's one coordinator, and no line runs for longer than its lease without it. Only it can change the
  cover, so if a spare fails while it's away, that spare's lines run on and acknowledge nothing.
- Setting the lease back doesn't speed up takeovers at once. After a lease of 60s, it takes 72s. A server
  that's cut off meanwhile stops when its short lease ends, and its line is down for the rest of that.
- A line whose server has gone silent keeps all its spares until its takeover. So on a long lease, a line
  that needs one of those slots stays unprotected for that much longer.
- State is only in memory. An unprotected line goes on running, and is down for good if its server
  then crashes.
- A server that dies less than half a second before its spare takes another line may still look alive.
  The spare then drops its copy, and if that was the last, the line is down for good. An earlier death
  is mistaken only if several of the server's heartbeats straggle in, each within 0.25s of the last.
  That's very rare on the starting network, but not on one that holds up most messages.
- A working spare is given back only by a handback. Without one, if two lines fail and share one spare,
  the loser stays down even after both servers are repaired, though the spare holds its state.
- A takeover counts on the spares that are coming free. If such a handback fails, or another is asked
  for only afterward, a line can stay down that a different choice would have restored.
- A handback is over as soon as the server is heard running. If the spare then takes a line that's down,
  and the server crashes a moment later, the line that went home has lost its spare.
- If the server dies in a handback, each of its heartbeats that straggles in renews its lease, as in any
  takeover. The longest wait in thousands of such failures on a 1s lease was 2.6s, but a rare one could
  pass 3s.
- A takeover protects only a spare that was a line's only one. A line with several can lose them all to
  lines that fail together, even where another choice would have left it one. That happens in about one
  of 400 failures in small random factories.
- A bad link is found only by trying it, which holds a slot for about 0.7s. So a line can miss rule 8's
  deadline if several other unprotected lines want the same spare and can't reach it.
- A spare whose answers are all lost for half a second is dropped, though it's healthy. An outage too
  short to notice, under 0.2s, can be part of that half second. On the starting network this takes a
  rare run of losses as well, or a server that falters about ten times a second.

## What's proved
The rules are numbered as in NOTES.md.

**Of all the nodes together.** src/cluster.stet joins the real coordinator and machines in any factory,
and lets them act in any order. Any message may be lost, repeated or late, any node may reboot, and
a handback may begin or the lease be changed at any moment.
- No machine runs a line without all the state that was ever acknowledged for it (1). That state can
  still be lost, if its owner crashes and every spare has crashed or been dropped. The line then stays
  down.
- Two machines never have the authority to run one line (2), and a machine starts, drives or
  acknowledges a line only while it has that authority.
- A server that's handed its line back goes on from the spare's very last step (10). If a handback
  fails and the line is taken over instead, only the acknowledged steps are proved to survive.

These proofs assume that each clock's speed is within 5% of the truth, that no message is forged or
altered, that orders reach only the machine that they're for, and that the coordinator's records and
each machine's boot count survive a crash. The simulator (src/world.stet) calls the same code, but that
it keeps to those assumptions isn't proved. Nor is it proved that a line ever runs, or how soon.

**Of the coordinator.** Here a spare is *ready* for a line if it has caught up, isn't running a line or
kept for another, and was heard twice in the last half second. That's only what the coordinator knows:
a ready spare may have just crashed, or lost its link to the line.
- Each lease that it grants has the length that was last set, and a reboot keeps that setting.
- No machine is given two lines to run (3), or is given one while it's kept for another.
- A spare is given only lines that it's wired to (6).
- Rearranging the cover never takes away a line's only ready spare (7).
- A heartbeat costs a line a shadow that has caught up only if that shadow has rebooted, or the heartbeat
  is the owner's and follows another within half a second. Unless it says that the shadow has stopped
  answering, the owner has also been heard steadily. That this keeps a dead server's line its spares
  (13) is only tested.
- It refuses a handback just when the line's own server is its owner, and it has heard that server or
  restarted in the last 1.2s. A request never shortens the wait for a lease.
- The spare that has stopped for a handback is kept for its line until that's heard running (11). While
  the spare is ready, no other line gets it, and no other spare gets the line.
- A line is handed over only to one of its own ready spares, and only when it's *due*: its lease has
  ended, and one of those spares has been heard steadily for half a second.
- Each round of takeovers restores as many of the due lines as any choice of ready spares could (4).
  It also leaves the most room for lines whose leases have ended, but that aren't due yet. A line in a
  handback has only one choice: its server if that's ready, or else the kept spare if that is. The
  search for a better plan is only tested, so its answer is checked on every call, and is used only if
  it restores as many as the first plan, which is proved.

So only part of rule 4 is proved: one round, and the lines whose leases have already ended. Lines that
fail together often lose their leases at different times, and that the most are restored in the end is
only tested. So is rule 5. Both have limits if a silent server comes back, as given above.

**Of the report.** Each spare that it counts as protecting a line is up, and holds a copy of that line.
That the copy is up to date, that no spare is left out, and the printing are only tested.

## What's checked as it runs
- An audit (src/audit.stet) watches the lines from outside for a break of rule 1, 2, 3 or 10. So it
  also covers the simulator, and clocks that are worse than 5%.
- If a spare had more lines than slots (6), the coordinator's next tick would panic. So would a
  change of cover that dropped a kept spare (11).

## What's only tested
- Whole runs on generated factories, with crashes, partitions and bad networks: the audit sees no rule
  broken, slots are respected, each protector holds all that's acknowledged, and the lines recover.
- Lines that fail together, by a crash, isolation or a cut, over all the ticks that it takes: as many
  are restored (4), and as many other lines keep their only spares (5), as by trying every assignment.
  That's on the network that a run starts with. A far worse one can hide a spare at the wrong moment.
- A takeover while other servers are silent (5), against trying every choice: none is better if they all
  stay away, or as good then and better if they all return.
- An outage that hides every spare from the coordinator, whenever it begins and ends: as many lines
  are restored (4), and none is taken from a healthy server.
- That the cover becomes the widest possible (7), which is also compared with trying every choice,
  both after faults are repaired and with many links cut for good.
- That a line with up to 30 bad links gets the one spare that it can reach in time (8).
- That a server keeps its spares through an isolation of 30ms to 20s, or ten in a row (9), and that a
  spare that's really gone is still dropped in time.
- That lines whose servers all die, with or without an outage of the coordinator, all get home through
  the spares that they had (13), and that a line whose server is alive soon drops a busy spare.
- That a coordinator outage of up to half a lease stops no line (12), on leases from 1s to 60s. How long
  a server that's cut off runs on, when its takeover comes, and that takeovers become quick again once
  the lease is set back. Also random faults while the lease goes up and down.
- When a handback begins, and how long it takes, with four lines at once, on the shortest lease and the
  longest. That a long lease refuses the same requests as a 1s one, and how long a request stands.
- That spares that are handed back together restore as many lines as if they were free at once, and that
  the order of declaration settles what's left, against trying every choice.
- A failure at each moment of a handback, of the server, the spare, the coordinator or a link: the line
  runs again in time, and goes home in the end (11). Also handbacks under random faults on bad networks.
- The audit itself: it agrees with a plain model, and reports forged starts, steps and acknowledgments.
- Reading scenarios, and writing the report. That a run with no `run` outlasts its last takeover's wait.

With a spare for each line, a factory of 1,000 lines runs about 10 times faster than real time, and one
of 10,000 about 3 times slower. In the worst wiring, choosing a takeover takes time that grows as the
square of the number of lines, or faster if plans have to be weighed. That adds about a third to a run in
which 10,000 randomly wired lines fail at once. The audit's time grows as the square of a line's
unacknowledged steps, so isolating all 1,000 servers for a whole 60s lease takes about half a minute to
simulate.

# Shared Spares

This program simulates a factory whose production lines share a few standby machines, called spares,
over an unreliable network. You describe the factory and what goes wrong in it. The program reports which
spare takes over each line whose server fails, and which lines that leaves at risk.

- A *shadow* is a machine that keeps a copy of a line's state as it changes. It's *ready* once it has
  caught up. A spare can shadow several lines, but it can run only one.
- A *lease* is a machine's permission to run a line for a short time, which at first is a second. One
  *coordinator* grants and renews the leases, and gives a line to a spare only after its lease has ended.
- A line is *unprotected* if no spare is ready to take it over.

## A first run
In this scenario, which is examples/first.txt, two lines share one spare. The server of press crashes, is
repaired, and is handed its line back.

    line press server p1
    line weld server w1
    spare north slots 2 wired press weld

    at 2s crash p1
    at 5s restart p1
    at 6s handback press
    run 8s

Build the program, and run the scenario.

    stet build
    tmp/main examples/first.txt

It prints this report. The same scenario and seed always give the same one.

       0.70s  cover changes
                north is ready for press, weld
                unprotected: none
       2.00s  p1 crashes
       2.00s  press stops
       3.27s  TAKEOVER: north takes press from p1, after 1.27s down
                starts from step 40, with 39 acknowledged
                unprotected: press, weld
       3.30s  cover changes
                north is used up
                unprotected: press, weld
       5.00s  p1 restarts
       5.25s  cover changes
                p1 is ready for press
                unprotected: weld
       6.00s  handback of press is requested
       6.05s  press stops
       6.14s  HANDBACK: p1 takes press back from north, after 0.09s down
                starts from step 93, with 93 taken
                unprotected: weld
       6.20s  cover changes
                p1 is used up
                north is ready for press
                unprotected: weld
       6.35s  cover changes
                north is ready for press, weld
                unprotected: none

    line   runs on  acknowledged  ready spares
    press  p1                130  north
    weld   w1                162  north

    1 takeover in 8.00s; unprotected: none
    1 handback; on a spare: none
    The network lost 53 of 1,171 messages.
    The audit saw no rule broken.

The *cover* is which spares are ready for which lines, and a machine is *used up* while it runs one. A
running line takes a step every 50ms. A step is *acknowledged* once every ready shadow has it, and a
takeover keeps all of those. A *handback* keeps every step that was taken, and frees the spare, which can
then take a line that's down. The count of handbacks is shown only if the scenario has `handback` or
`auto-handback`, and is followed by the lines that spares are still running. The *audit* watches the run
from outside for a broken safety rule.

The exit code is 1 if a rule was broken, 2 if the scenario or an option is wrong, and 3 if the report
couldn't be written.

There are more scenarios to try.

    tmp/main examples/plant.txt                         # five lines share four spares
    tmp/main examples/plant.txt --seed 7 --faults 10    # adds random crashes and partitions
    tmp/main examples/handback.txt                      # moves lines home once they're repaired
    tmp/main examples/reboot.txt                        # reboots the coordinator, and stops no line
    tmp/main examples/slow-clock.txt                    # breaks a rule on purpose

## Writing a scenario
A scenario comes from a file or standard input, with one statement on each line. `#` begins a comment.
Declare a name before you use it. A NODE is a server, a spare or `coordinator`. A TIME is like `20ms`,
`1.5s` or `2m`.

| Statement | Meaning |
|-|-|
| `line NAME server NAME` | A production line and its server |
| `spare NAME slots 2 wired LINE...` | A spare that can shadow two of these lines |
| `clock NODE 97%` | A clock's speed, from 50% to 200%. Otherwise it's drawn from 95% to 105% |
| `run TIME` | The run's length. Otherwise it goes on after the last action for 3s plus twice the longest lease, even one that's refused or set back. That's 5s with no `lease` |
| `auto-handback TIME` | Hands any line back unasked, once its server has been ready for it this long. The last one counts |
| `at TIME ACTION` | One of the actions below. Without `at TIME`, it happens at the start |

| Action | Meaning |
|-|-|
| `crash NODE...`, `restart NODE...` | Stops or boots nodes. A machine boots with an empty memory |
| `isolate NODE...`, `reconnect NODE...` | Blocks or unblocks all of a node's messages |
| `cut NODE NODE`, `mend NODE NODE` | Blocks or unblocks one link, in both directions |
| `handback LINE...` | Asks the coordinator directly to move these lines back to their own servers, as soon as those are ready |
| `lease TIME` | Tells the coordinator directly to grant leases of this length, from 1s to 60s, until it's set again. If the coordinator is down, that's refused and changes nothing |
| `loss 5%`, `duplicate 2%` | How many messages are lost, or repeated |
| `delay 1ms 20ms` | How long a message takes |
| `straggle 1% 3s` | How many are held up on top of that, and for how long at most |

The network starts with the numbers that are shown, and this page calls that the *starting network*. A
message that's held up is a *straggler*.

### A planned reboot of the coordinator
A line runs without the coordinator only until its lease ends. So set the lease to twice the outage, at
least half a second beforehand. Set it back afterward, since a takeover waits a fifth longer than a
lease. This is how examples/reboot.txt does it.

    at 1s lease 8s
    at 2s crash coordinator
    at 6s restart coordinator
    at 7s lease 1s

No line stops, though they all count as unprotected while the coordinator is down.

**A handback that begins just as the coordinator goes down stops its line for the whole outage,** however
long the lease is. `auto-handback` can begin one at any moment, and so can an earlier request. So let the
lines get home before you reboot.

## How it works
Each machine sends the coordinator a *heartbeat* every 50ms, and gets its orders in reply. The coordinator
(src/coordinator.stet) has a part for each of its jobs in src/coordinator/, and src/contact.stet has its
ways of judging whether a machine is still there. NOTES.md has the exact rules.

- **Leases** (src/protocol.stet, src/roster.stet). The machine that runs a line is its *owner*. It counts
  its lease from when it asked the coordinator. The coordinator waits a fifth longer, from when it was
  asked, and only then hands the line over. That's safe while every clock's speed is within 5% of the
  truth. The coordinator keeps its records on disk, and waits out every lease that it has granted, even if
  it reboots or a shorter one is set.
- **State** (src/machine.stet, src/stream.stet). A line's owner streams the state to its shadows. Nothing
  is acknowledged without a ready shadow until the coordinator drops it, because it has stopped answering
  or has taken another line.
- **Takeovers** (src/takeover.stet). Lines are matched to ready spares (src/matching.stet): first those
  that are down, then those whose owners have gone silent, and then the healthy ones with the fewest
  spares. Only the first kind take their spares, but the others steer the choice. That plan is then
  weighed against the others that restore as many (src/takeover/weighing.stet).
- **Handbacks** (src/coordinator/handbacks.stet). The coordinator recalls the spare, which stops and tells
  it the last step. That ends the lease early, and the server is handed the line with that step. The spare
  is *kept* for the line until the server is heard running it, and gets it again if the server fails first.
- **Cover** (src/cover.stet). Shadows move between spares until as many lines as possible have one. A line
  gets its new spare before it gives up the old. Slots that are left hold extra shadows. A spare that a
  line has failed to reach is asked again, but never holds up the search for another.

## Limits
The groups that you're likeliest to meet come first, and so do the limits within each.

### A line can be down for good
- State is only in memory, but for the last step that a handback passes through the coordinator. An
  unprotected line goes on running, and acknowledges steps that only its owner holds. If that crashes, no
  machine has a copy, and the line stays down.
- A working spare is given back only by a handback. Without one, if two lines fail and share one spare,
  the loser stays down even after both servers are repaired, though the spare holds its state.
- A handback is over as soon as the server is heard running. If the spare then takes a line that's down,
  and the server crashes a moment later, the line that went home has lost its spare.
- A server that dies less than half a second before its spare takes another line may still look alive.
  The spare then drops its copy, and if that was the last, the line is down for good. An earlier death
  is mistaken only if several of the server's heartbeats straggle in, each within 0.25s of the last.
  That's very rare on the starting network, but not on one that holds up most messages.

### There's only one coordinator
- No line runs for longer than its lease without the coordinator. The lines resume when it's back.
- Only the coordinator can change the cover. So if a spare fails while it's away, that spare's lines run
  on and acknowledge nothing.
- A restart of the coordinator begins a takeover's wait again, even for a server that it knows has
  rebooted. On a 60s lease, one restart can keep a line down for over two minutes.

### A long lease makes failures slow
- Setting the lease back doesn't speed up takeovers at once. After a lease of 60s, that takes 72s. A server
  that's cut off meanwhile stops when its short lease ends, and its line is down for the rest of the wait,
  which is longer than on either lease alone.
- A line whose server has gone silent keeps all its spares until its takeover. So on a long lease, a line
  that needs one of those slots stays unprotected for that much longer.
- If the server fails during a handback, its lease is waited out before the spare goes on. On a 60s lease,
  that stops a line that was running well for over a minute.
- Each heartbeat that straggles in from a dead server renews its lease, in a handback as in any takeover.
  The longest wait in thousands of failed handbacks on a 1s lease was 2.6s, but a rare one could pass 3s.
  If the lease has just been made longer, the dead server is granted the longer one.

### A takeover can't foresee everything
- A takeover doesn't wait for a spare that isn't heard. So if one spare alone is cut off, or loses most
  of its messages, a line may take the spare that another needed, and that one stays down.
- Nobody knows whether a silent server will return, so a takeover is planned as if none will. It may
  spend a healthy line's only spare to leave one for a silent line that then turns out not to need it.
  And if some silent servers return and others don't, a line can stay down that another choice would
  have restored.
- A takeover counts on the spares that handbacks are expected to free. If such a handback fails, or another
  is asked for only afterward, a line can stay down that a different choice would have restored.
- A takeover protects only a spare that was a line's only one. A line with several can lose them all to
  lines that fail together, even where another choice would have left it one. That happens in about one
  of 400 failures in small random factories.

### Bad links are found slowly
- A bad link is found only by trying it, which holds a slot for about 0.7s. A line should be protected
  within 5s, plus 1s for each spare that it can't reach. It can take longer if several other unprotected
  lines want the same spare and can't reach it.
- A line with two spares can give up the one that works, if its link to the other was cut just before.
  It's then unprotected for as long as that link stays cut.
- A spare whose answers are all lost for half a second is dropped, though it's healthy. An outage too
  short to notice, under 0.2s, can be part of that half second. On the starting network this takes a
  rare run of losses as well, or a server that falters about ten times a second.

### The report can leave things out
- If `run` ends before a takeover, the summary can say `unprotected: none` though a line is down. Only the
  timeline and the table show that.
- A change of cover is shown once it's complete, or after a second. So while another line is trying a bad
  link, the timeline can leave out that a line was unprotected for a moment.

### Large factories are slow to simulate
- With a spare for each line, a factory of 1,000 lines runs about 10 times faster than real time, and one
  of 10,000 about 3 times slower.
- The report grows as the square of the number of lines that fail together. For 10,000, it's nearly 800 MB,
  and takes 1.6 GB of memory.
- In the worst wiring, choosing a takeover takes time that grows as the square of the number of lines, or
  faster if plans have to be weighed. Weighing adds up to a third to a run in which 10,000 randomly wired
  lines fail at once.
- The audit's time grows as the square of a line's unacknowledged steps. So isolating all 1,000 servers
  for a whole 60s lease takes about half a minute to simulate.

## What's proved
`stet prove` checks these for every input.

**Of all the nodes together.** src/cluster.stet joins the real coordinator and machines in any factory,
and lets them act in any order. Any message may be lost, repeated or late, any node may reboot, and
a handback may begin or the lease be changed at any moment.
- No machine runs a line without all the state that was ever acknowledged for it. That state can still be
  lost, if its owner crashes and every spare has crashed or been dropped. The line then stays down.
- Two machines never hold a lease for one line at once, and a machine starts, drives or acknowledges a
  line only while it holds one.
- A server that's handed its line back goes on from the spare's very last step. If a handback fails and
  the line is taken over instead, only the acknowledged steps are proved to survive.

These proofs assume that each clock's speed is within 5% of the truth, that no message is forged or
altered, that orders reach only the machine that they're for, and that the coordinator's records and
each machine's boot count survive a crash. The simulator (src/world.stet) calls the same code, but that
it keeps to those assumptions isn't proved. Nor is it proved that a line ever runs, or how soon.

**Of the coordinator.** It counts a spare as ready for a line if the spare has caught up, isn't running a
line or kept for another, and has had two heartbeats arrive in the last half second. That's only what the
coordinator knows: a ready spare may have just crashed, or lost its link to the line. A machine is
*steady* if its heartbeats have been arriving for half a second, with no gap of 0.25s.
- Each lease that it grants has the length that was last set, and a reboot keeps that setting.
- No machine is given two lines to run, or is given one while it's kept for another.
- A spare is given only lines that it's wired to.
- Rearranging the cover never takes away a line's only ready spare.
- A heartbeat costs a line a shadow that has caught up only if that shadow has rebooted, or the heartbeat
  is the owner's and follows another within half a second. Unless it says that the shadow has stopped
  answering, the owner is also steady. That this lets a dead server's line keep its spares is only tested.
- It refuses a handback just when the line's own server is its owner, and it has had a heartbeat from that
  server or restarted in the last 1.2s. A request never shortens the wait for a lease.
- The spare that has stopped for a handback is kept for its line until that's heard running. While the
  spare is ready, no other line gets it, and no other spare gets the line.
- A line is handed over only to one of its own ready spares, and only when it's *due*: its lease has
  ended, and one of those spares is steady.
- Each round of takeovers restores as many of the due lines as any choice of ready spares could. It also
  leaves the most room for lines whose leases have ended, but that aren't due yet. A line in a handback
  has only one choice: its server if that's ready, or else the kept spare if that is. The search for a
  better plan is only tested, so its answer is checked on every call, and is used only if it restores as
  many as the first plan, which is proved.

So restoring the most lines is proved only for one round, and for the lines whose leases have already
ended. Lines that fail together often lose their leases at different times, and that the most are restored
in the end is only tested. So is that a takeover leaves other lines their only spares where it can.

**Of the report.** Each spare that it counts as protecting a line is up, and holds a copy of that line.
That the copy is up to date, that no spare is left out, and the printing are only tested.

## What's checked as it runs
- The audit (src/audit.stet) reports a line that runs without acknowledged state or on two machines, a
  machine that runs two lines, and a handback that drops a step. It watches from outside, so it also
  covers the simulator, and clocks that are worse than 5%.
- If a spare had more lines than slots, the coordinator's next tick would panic. So would a change of
  cover that dropped a kept spare.

## What's only tested
`stet test --scripts` runs the tests. Those of whole runs are in src/runs/, by topic.

**Takeovers**
- When lines fail together, by a crash, isolation or a cut, as many are restored and as many others keep
  their only spares as by trying every assignment. That's on the starting network. A far worse one can hide
  a spare at the wrong moment.
- While other servers are silent, no other choice is better if they all stay away, or as good then and
  better if they all return.
- Whenever an outage hides every spare from the coordinator, as many lines are restored in the end, and
  none is taken from a healthy server.

**Cover and shadows**
- The cover comes to protect as many lines as any could, both after faults are repaired and with many
  links cut for good.
- A line with up to 30 bad links gets the one spare that it can reach within 5s, plus 1s for each of those.
- A server keeps its spares through an isolation of 30ms to 20s, or ten in a row. A spare that's really
  gone, or has taken another line, is still dropped within a second of the server's return.
- Lines whose servers all die, with or without an outage of the coordinator, all get home through the
  spares that they had.

**Leases**
- A coordinator outage of up to half a lease stops no line, on leases from 1s to 60s.
- A server that's cut off runs on for its lease, and is replaced a fifth of a lease later. Takeovers become
  quick again once the lease is set back.

**Handbacks**
- With four lines at once, 99 handbacks in 100 begin within 0.5s of when they may and take under 0.5s, on
  the shortest lease and the longest.
- A long lease refuses the same requests as a 1s one, and a request stands until its line is home.
- Spares that are handed back together restore as many lines as if they were free at once, and the order
  of declaration settles what's left.
- If the server, the spare, the coordinator or a link fails at any moment of a handback, the line runs
  again in time, and goes home in the end.

**The whole program**
- In generated factories with random faults, bad networks, handbacks and changing leases, the audit sees no
  rule broken. Slots are respected, each spare that protects a line holds all that's acknowledged, and the
  lines recover.
- The audit agrees with a plain model, and reports forged starts, steps and acknowledgments.
- Scenarios are read and reports are written as this page says, and a run with no `run` outlasts its last
  takeover's wait.

# Shared Spares

Simulates factory servers that share a few standby machines over an unreliable network. Each spare
shadows some of the lines that it's wired to, but can run only one. The report shows each takeover,
and the lines that are left unprotected.

    stet build
    tmp/main examples/plant.txt
    tmp/main examples/plant.txt --seed 7 --faults 10    # adds random crashes and partitions
    tmp/main examples/slow-clock.txt                    # breaks a rule on purpose

Here is part of the first report. The same scenario and seed always give the same one.

       2.00s  p1 crashes
       2.00s  press stops
       3.24s  TAKEOVER: north takes press from p1, after 1.24s down
                starts from step 40, with 39 acknowledged
                unprotected: press, weld
       3.55s  cover changes
                north is used up
                east is ready for weld
                unprotected: press

The exit code is 1 if a rule was broken, 2 if the scenario or an option is wrong, and 3 if the report
couldn't be written.

## Scenarios
A scenario comes from a file or standard input, with one statement on each line. `#` begins a comment.
Declare a name before you use it. A NODE is a server, a spare or `coordinator`. A TIME is like `20ms`,
`1.5s` or `2m`.

| Statement | Meaning |
|-|-|
| `line NAME server NAME` | A production line and its server |
| `spare NAME slots 2 wired LINE...` | A spare that can shadow two of these lines |
| `clock NODE 97%` | A clock's speed, from 50% to 200%. Otherwise it's drawn from 95% to 105% |
| `run TIME` | The run's length. Otherwise it ends 5s after the last action |
| `at TIME ACTION` | One of the actions below. Without `at TIME`, it happens at the start |

| Action | Meaning |
|-|-|
| `crash NODE...`, `restart NODE...` | Stops or boots nodes. A machine boots with an empty memory |
| `isolate NODE...`, `reconnect NODE...` | Blocks or unblocks all of a node's messages |
| `cut NODE NODE`, `mend NODE NODE` | Blocks or unblocks one link, in both directions |
| `loss 5%`, `duplicate 2%` | How many messages are lost, or repeated |
| `delay 1ms 20ms` | How long a message takes |
| `straggle 1% 3s` | How many are held up on top of that, and for how long at most |

The network starts with the numbers that are shown.

## How it works
- **Authority** (src/protocol.stet, src/roster.stet). A machine runs a line on a 1s lease, counted
  from when it asked the coordinator. The coordinator waits 1.2s from when it was asked, and only then
  hands the line over. That's safe while every clock's speed is within 5% of the truth.
- **State** (src/machine.stet, src/stream.stet). A line takes a step every 50ms, and its owner streams
  the state to its shadows. A shadow is *ready* once it has caught up, and from then on nothing is
  acknowledged without it, until the coordinator releases it.
- **Takeovers** (src/coordinator.stet, src/takeover.stet, src/matching.stet). Lines are matched to
  ready spares: first those that are down, then those that have gone silent, and then the healthy ones
  with the fewest spares. Only the first kind take their spares, but the others steer the choice.
- **Cover** (src/cover.stet). Shadows move between spares until as many lines as possible have one.
  A line gets its new spare before it gives up the old. Slots that are left hold extra shadows.

## What's proved
- Given the ready spares of each line that's down, the assignment restores as many lines as any could.
  It gives each line one of its own spares, and no spare two lines.
- The coordinator never has one machine own two lines, and grants authority only to a line's owner. It
  hands a line over only after the lease in its records has ended, and only to a spare that its
  records show as ready.
- A machine whose lease has ended takes no step and acknowledges nothing. The 0.2s margin is enough
  for clocks that are 5% off.
- An owner's stream picks a step to acknowledge only if each of its ready shadows has confirmed it.
  A shadow confirms only what it holds, no update takes its copy backward, and a takeover starts from
  the newest state that the machine holds.

Each of those is about one node. **That together they lose no acknowledged state, and never let two
machines run one line, is not proved.** It's checked in every run by an audit (src/audit.stet), which
watches the lines from outside, and also checks that no machine runs two.

## What's only tested
- Whole runs on generated factories, with crashes, partitions and bad networks: the audit sees no rule
  broken, wiring and slots are respected, and the lines recover.
- Noticing which lines have failed together, and which spares are ready. The number that are restored
  is compared with trying every assignment.
- That another line's only spare is kept where it can be, and that the cover becomes the widest
  possible without uncovering a line. Both are compared with trying every choice.
- Reading scenarios, and writing the report.

A factory of 1,000 lines runs about 20 times faster than real time, and one of 10,000 a little slower
than real time.

# Reviews

## 2027-01-09, of 46d437a

### Bug: a server that's briefly cut off makes a takeover spend another line's only spare
This breaks rules 4 and 5, and a line stays down for good. The exit code is 0. Both inputs begin with
this factory, in which weld has only north, and press and paint each have north and south.

    line press server p1
    line weld  server w1
    line paint server t1
    spare north slots 3 wired press weld paint
    spare south slots 2 wired press paint

**Two lines fail together, and only one is restored (rule 4, and SPEC.md).**

    lease 5s
    at 2s crash p1
    at 4.5s isolate t1
    at 5s crash w1
    at 8.5s reconnect t1
    run 30s

- *Right:* south takes press, and north takes weld. They failed together as NOTES.md defines it, and
  both spares are ready and heard throughout. That choice costs paint nothing that another would have
  saved: had t1 never come back, north could take paint, and two lines are restored either way.
- *Seen:* `7.94s  TAKEOVER: north takes press from p1`. Paint never stops. The run ends with weld down,
  and south idle.
- It happens on 98 of seeds 1 to 100, including the default. Without the two lines about t1, both
  lines are restored on all 100. It doesn't need `lease`: p1 crashing at 2s, t1 isolated from 2.45s to
  3.3s and w1 crashing at 2.55s leaves weld down on all 100.

**A healthy line loses its only spare for nothing (rule 5).**

    lease 5s
    at 2s crash p1
    at 7s isolate t1
    at 9s reconnect t1
    at 12s crash w1
    run 25s

- *Right:* south takes press. That leaves north for both weld and paint, whether or not t1 comes back.
  North then takes weld when w1 crashes.
- *Seen:* `7.97s  TAKEOVER: north takes press from p1`, with `unprotected: weld`. Paint never stops.
  When w1 crashes, weld is down for good.
- It happens on all of seeds 1 to 100, and on none without the two lines about t1. With no `lease`,
  isolating t1 from 2.5s to 3.35s does the same.

### Known gaps, for the owner to decide
README.md or NOTES.md allows each of these. Each was tried, and could hurt a user. Unless it says
otherwise, press (on p1) and weld (on w1) share one spare, north.
- **Setting the lease back makes a partition cost more than either lease does.** With `lease 60s`,
  `at 5s lease 1s` and `at 6s isolate p1`, press is down for 68.7s. On a steady 60s lease it's about 12s.
- **A handback can stop a healthy line for over a minute.** With press on north and a 60s lease, p1
  crashes just as `handback press` is asked for. Press is down for 70.7s, and then resumes on north.
- **`auto-handback` can spoil a planned reboot.** One that begins just as the coordinator goes down
  stops its line for the whole outage: 4.5s on an 8s lease. README.md's recipe doesn't warn of it.
- **A restart of the coordinator begins a takeover's wait again,** even for a server that it knows has
  rebooted. With `lease 60s`, `at 2s restart p1` and `at 70s restart coordinator`, press is down for 139s.
- **A run can end before its takeover, and look well.** `lease 5s` and `at 2s crash p1` end with
  `0 takeovers in 7.00s; unprotected: none`. Only the timeline and the table show that press is down.
- **A spare that's cut off for a second can cost a line.** Press also has a spare of its own. If p1
  crashes at 2s, w1 at 2.2s, and that spare is isolated from 2.5s to 3.5s, weld stays down.
- **A line that has just gone home can be lost.** North hands press back, and takes weld, which was
  down, 0.13s later. If p1 then crashes, press is down for good.
- **A line can give up its only working spare.** It has two, and the link to one is cut just before the
  other's slot is given to another line. It's then unprotected for as long as the link stays cut.
- **A line with several spares can lose them all** to two lines that fail together, where another choice
  would have left it one. That was 39 of 10,000 small random factories.
- **A line that needs a silent line's extra slot waits out that line's lease,** about 70s on the longest.
- **A spare that fails during a coordinator outage stops acknowledgments** until the outage is over.

### What else was tried, with nothing found
- 40,000 random scenarios of crashes, partitions, bad networks, handbacks and changing leases. Once the
  faults ended, no rule was broken, the cover was the widest, and `auto-handback` had lines home.
- 30,000 staggered failures on leases of up to 10s, with the lease changed and the coordinator rebooted
  meanwhile, against a separate matching (rule 4). None of these had a server that came back.
- 30,000 handbacks with a fault at a random moment. Two passed their deadline, as README.md says a rare
  one can. The one that was looked at took 8.6s, on a 5s lease.
- 40,000 runs with links cut and mended (rule 8), and 4,000 coordinator outages of half a lease over
  200 lines (rule 12).
- 60,000 runs with `--faults`, some with clocks from 50% to 200%. None panicked, and those without
  `lease` gave the same report as the program before that action was added.
- Odd, huge and borderline times, CRLF, a byte order mark, empty input, a folder, a report as input and
  a full disk. A whole day's run, a chain of 10,000 lines, and 1,000 lines each wired to 100 spares.

## 2027-01-09, a second review, of 36348aa

The code is the same as above. This one looked at lines that are restored after a handback, at second
failures, and at whether the report tells the truth.

### Bug: a line's last copy is thrown away, though the spare that held it never failed
Acknowledged state is lost, and the line is down for good, even with every machine repaired. The exit
code is 0. Both inputs are on the starting network, and begin with this factory.

    line press server p1
    line weld  server w1
    spare north slots 2 wired press weld

**Both servers fail during a short outage of the coordinator.** Run this with `--seed 20`.

    at 2s crash coordinator
    at 3s crash p1 w1
    at 3s restart coordinator
    at 8s restart p1 w1
    at 9s handback press weld
    run 60s

- *Right:* north takes press, hands it back, and then takes weld and hands that back, as on seed 1.
  North was ready for weld after w1 had died, and never crashed or lost a link. NOTES.md says that a
  spare that's freed takes over a line that's down if it holds its state, and that a line stays down
  once no machine has a copy. README.md says that the spare holds the loser's state, and gives crashes
  as the only way for acknowledged state to be lost.
- *Seen:* `3.10s  north is ready for press, weld`, and north takes press at 4.24s. After the handback
  it's `ready for press` alone. The run ends with `weld  (down)  57  (none)`, and north and w1 idle.
- One of the lines is lost on 70 of seeds 1 to 1,000, such as 20, 27, 29 and 30. With
  `straggle 0% 0s` added, it's none.

**It doesn't need the coordinator to fail.** Run this with `--seed 381`.

    auto-handback 1s
    at 2s crash p1
    at 3s crash w1
    at 6s restart p1 w1
    run 20s

- *Right:* both lines end up at home. W1 died before north took press, so north had all of weld's state.
- *Seen:* north takes press at 3.29s, and hands it back at 7.52s. Weld is never restored.
- It happens on 6 of seeds 1 to 1,000, and on none with `straggle 0% 0s`.

### More gaps, for the owner to decide
README.md or NOTES.md allows the first four, and neither mentions the last two. Each was tried.
- **Spares that are handed back together aren't shared out together, so a line can stay down.** North is
  wired to press, paint and pack, and south to weld and paint, with a slot for each. Press's and weld's
  servers crash at 2s, the other two at 2.3s, and the first two restart at 5s. After
  `at 7s handback press weld`, north may be free a moment before south. It takes paint, and pack stays
  down with south idle. That's 339 of 1,000 seeds, such as 2. It's within rule 4 only because a kept
  spare isn't ready.
- **A server that's already dead can be granted a longer lease.** With `at 2s crash p1` and
  `at 2.1s lease 60s`, press is down for 74s on seed 47, where it's usually 1.2s. That's 6 of 1,000 seeds.
- **A handback is refused for a line that has long been down.** With `lease 60s` and `at 2s crash p1`,
  one at 30s is `refused: it's on its own server`. P1 is repaired at 35s, and press never goes home.
- **Lines that can't reach a spare keep it from one that can.** With 30 of them and one slot, a line
  whose link was mended waited up to 9.2s. With 10 or fewer it was under 5s.
- **The timeline can leave out that a line was unprotected.** Press has only north, and weld only south.
  With `cut w1 south` and `at 4s restart north`, it shows no change of cover, though press lost its only
  spare for a moment. With the restart at 5s, it does.
- **The report grows as the square of the lines that fail together.** For 10,000 with a spare each, it's
  784 MB, and takes 1.6 GB of memory and 8s.

### What else was tried, with nothing found
- 30,000 random scenarios, with the timeline checked against itself and the final table: stops,
  resumptions, who takes from whom, times down, steps and counts. Every running line went on
  acknowledging. In 29 a line was lost though it was last shown with a spare. In the six of those that
  were looked at, its server crashed after that spare had been given to another line.
- About 20,000 further failures of up to three lines, after such a history had moved lines and cover
  around, against trying every assignment (rules 4 and 5).
- Thousands of isolations of a line's owner, server or spare, on leases of up to 20s (rule 9).
- 20,000 breaks of six kinds in the `auto-handback` wait. No handback came early, or failed to come.
- A scenario cut short at every byte, given twice, and read through a link and a pipe. Extreme seeds.
  1,000 lines that compete for the 300 slots of 100 spares.

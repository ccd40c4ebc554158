# Notes

## Open questions
- **Does rule 8's deadline apply while other unprotected lines want the same slot?** It's taken not to,
  since the slot is then neither free nor an extra. A bad link is found only by trying it, so each line
  that can't reach the spare may first hold the slot for about 0.7s. Should servers probe their links?
- **When has a server lost touch?** A very short outage looks just like lost messages. It's taken to
  have if four of its heartbeats in a row, or over half of its last ten, didn't get through. So with
  no isolation at all, a dead spare is sometimes dropped a little late: about once in 5,000 times on the
  starting network, and once in 40 at 20% loss.
- **May a rest be cut short?** An 8s rest would break rule 8's 5s for a link that has just been mended.
  So the longest rest is 8s, but a line with no ready spare asks again after at most 3s.

## Rules that must always hold
1. No acknowledged state is lost: a spare takes over only with all of it, and nothing is acknowledged
   without a spare that still counts as ready.
2. Two machines never run one line at once: a spare takes over only after the old server's authority
   has expired.
3. A spare never runs two lines.
4. When several lines fail together, as many are restored as the ready spares allow.
5. A takeover doesn't spend another line's only spare if a different choice would cost nothing. That
   protects only a spare that was the line's only one when the failure's first takeover was chosen.
6. A spare shadows only lines that it's wired to, and no more than it has room for.
7. The cover is rearranged to protect as many lines as it can, and no line loses its only ready
   spare along the way.
8. A running line doesn't stay unprotected while a spare that it can reach has room, or holds only an
   extra shadow in a slot. On the starting network it's protected within 5s, plus 1s for each wired
   spare that it can't reach.
9. A server's own outage never costs its line a healthy spare. If it comes back and still has its line,
   it keeps each ready spare that's up and reachable.

## Other rules
- One coordinator grants authority and assigns the spares, and keeps its records on disk. While it's
  away, every line stops within a second, and resumes when it's back.
- A line's state is only in memory. A line whose every copy is gone stays down.
- An unprotected line goes on running, and acknowledges state that only its server holds.
- A working spare isn't given back by itself. A repaired server shadows its own line, and only runs it
  again if the spare fails.
- Once a line that's down has a steady spare, its takeover doesn't wait for one that isn't heard.
- Lines have failed *together* if the coordinator has missed all their servers, which takes half a
  second, by the time that the first lease ends. A takeover isn't undone for a later failure.
- A spare counts as ready only while the coordinator has had two of its heartbeats in the last half
  second. A line is *unprotected* if it has no such spare, so all are while the coordinator is down.
- A line that's down waits until one of its ready spares is *steady*: heard for the last half second
  with no gap of 0.25s. So after a partition the other spares, and its own server, are heard in time.
- If too few spares are ready, a line that's already down wins over one that's waiting, for its lease
  to run out or for a steady spare. Among the rest, the one declared first wins.
- A line that's down takes another line's only spare if it has no other choice.
- Lines that fail together are restored one at a time, but as one choice. A line that had only one
  spare before the first of those takeovers keeps it ahead of lines that they have left with one.
- A line that has a spare never gives it up just so that another line can have one.
- No spare is ready for about the first 0.75s. A server that crashes before then loses its line.
- A server that was only cut off resumes its line, unless the line has been handed over. Then it's
  kept or taken on again as a shadow.
- A takeover may keep or drop steps that were never acknowledged.
- A shadow that stops answering holds up acknowledgments for half a second, and is then dropped. It's
  asked again after a rest that doubles from 0.25s to 8s, or to 3s while the line is unprotected.
- No shadow is dropped on the word of a server that has lost touch, until it has been back for half a
  second. On the starting network, one that's dead or cut off goes within a second of its return.
- A spare that stops answering a line while the coordinator hears it is *in doubt*, until it catches up.
  The line asks its other spares first, and goes on looking while it asks that one again. Lines that
  all doubt a spare take turns at its slot.
- If messages take over 0.25s each way, a spare may never get ready. From 0.5s, no line can run.
- The report looks at the lines every 50ms. So it may show a stop or a resumption that much late, and
  the time down that much short. It shows no stop for a line that never started.
- Restarting a node that's up reboots it. A random fault from `--faults` is repaired within 3s, and
  that repair also undoes the scenario's own fault of the same kind on the same node or link.

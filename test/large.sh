#!/bin/sh
# Runs a factory of 1,000 lines. Its spares form a chain: spare N is wired to lines N and N + 1.
set -eu

awk 'BEGIN {
  for (n = 0; n < 1000; n++) print "line l" n " server s" n
  for (n = 0; n < 999; n++) print "spare x" n " slots 2 wired l" n " l" n + 1
}' > factory

# Every server fails at once, and no spare may be stranded between two lines that chose others.
cp factory blackout
awk 'BEGIN { printf "at 3s crash"; for (n = 0; n < 1000; n++) printf " s" n; print "" }' >> blackout
"$PROGRAM" blackout > out
grep -q '^999 takeovers in 8.00s' out

# On the longest lease, the coordinator is away for half of it, and no line stops.
cp factory reboot
printf 'lease 60s\nat 3s crash coordinator\nat 33s restart coordinator\nat 33s lease 1s\n' >> reboot
echo 'run 38s' >> reboot
"$PROGRAM" reboot > out
grep -q '^0 takeovers in 38.00s; unprotected: none' out
if grep ' stops$' out; then exit 1; fi

echo 'run 30s' >> factory
"$PROGRAM" factory --faults 3000 > out
grep -q 'TAKEOVER' out
grep -q '^The audit saw no rule broken' out

# The servers are all repaired at once, and every line goes home, even the one that had no spare left.
cp blackout repair
awk 'BEGIN { printf "at 5s restart"; for (n = 0; n < 1000; n++) printf " s" n; print "" }' >> repair
echo 'auto-handback 1s' >> repair
"$PROGRAM" repair > out
grep -q '^1,000 handbacks; on a spare: none' out

echo 'auto-handback 0s' >> factory
"$PROGRAM" factory --faults 3000 > out
grep -q 'HANDBACK' out
grep -q '^The audit saw no rule broken' out

# Half as many spares form a ring. The lines that get them go home together, and the rest follow.
awk 'BEGIN {
  for (n = 0; n < 1000; n++) print "line l" n " server s" n
  for (n = 0; n < 1000; n += 2) {
    print "spare x" n " slots 4 wired l" n " l" n + 1 " l" (n + 2) % 1000 " l" (n + 3) % 1000
  }
}' > ring
grep -Ev '^(line|spare) ' repair >> ring
echo 'run 15s' >> ring
"$PROGRAM" ring > out
grep -q '^1,000 handbacks; on a spare: none' out

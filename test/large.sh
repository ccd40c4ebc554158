#!/bin/sh
# Runs factories of 1,000 lines. Each run gives its whole scenario.
set -eu

lines() {
  awk 'BEGIN { for (n = 0; n < 1000; n++) print "line l" n " server s" n }'
}

# Spare N is wired to lines N and N + 1.
chain_of_spares() {
  awk 'BEGIN { for (n = 0; n < 999; n++) print "spare x" n " slots 2 wired l" n " l" n + 1 }'
}

# There are half as many spares as lines, and each is wired to four.
ring_of_spares() {
  awk 'BEGIN {
    for (n = 0; n < 1000; n += 2) {
      print "spare x" n " slots 4 wired l" n " l" n + 1 " l" (n + 2) % 1000 " l" (n + 3) % 1000
    }
  }'
}

every_server=$(awk 'BEGIN { for (n = 0; n < 1000; n++) printf " s" n }')

# Every server fails at once, and no spare may be stranded between two lines that chose others.
"$PROGRAM" > out <<END
$(lines)
$(chain_of_spares)
at 3s crash $every_server
END
grep -q '^999 takeovers in 8.00s' out

# On the longest lease, the coordinator is away for half of it, and no line stops.
"$PROGRAM" > out <<END
$(lines)
$(chain_of_spares)
lease 60s
at 3s crash coordinator
at 33s restart coordinator
at 33s lease 1s
run 38s
END
grep -q '^0 takeovers in 38.00s; unprotected: none' out
if grep ' stops$' out; then exit 1; fi

# Random faults break no rule.
"$PROGRAM" --faults 3000 > out <<END
$(lines)
$(chain_of_spares)
run 30s
END
grep -q 'TAKEOVER' out
grep -q '^The audit saw no rule broken' out

# Nor do they during handbacks.
"$PROGRAM" --faults 3000 > out <<END
$(lines)
$(chain_of_spares)
auto-handback 0s
run 30s
END
grep -q 'HANDBACK' out
grep -q '^The audit saw no rule broken' out

# The servers are all repaired at once, and every line goes home, even the one that had no spare left.
"$PROGRAM" > out <<END
$(lines)
$(chain_of_spares)
auto-handback 1s
at 3s crash $every_server
at 5s restart $every_server
END
grep -q '^1,000 handbacks; on a spare: none' out

# The half of the lines that get spares go home together, and the rest follow.
"$PROGRAM" > out <<END
$(lines)
$(ring_of_spares)
auto-handback 1s
at 3s crash $every_server
at 5s restart $every_server
run 15s
END
grep -q '^1,000 handbacks; on a spare: none' out

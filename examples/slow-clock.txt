# The leases allow for clocks that are 5% off. This server's runs at half speed, so it still believes
# in its authority when the spare takes over. The audit reports that, and the program exits with 1.
line press server p1
spare north slots 1 wired press
clock p1 50%
at 2s isolate p1
run 5s

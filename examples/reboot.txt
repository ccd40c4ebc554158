# A planned reboot of the coordinator, which takes four seconds and stops no line.
line press server p1
line weld  server w1
spare north slots 2 wired press weld

# Twice the outage, and set early enough for every line to be granted it.
at 1s lease 8s
at 2s crash coordinator
at 6s restart coordinator

# Takeovers are quick again 9.6s after this, when the long leases have been waited out.
at 7s lease 1s
run 10s

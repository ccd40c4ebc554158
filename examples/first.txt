line press server p1
line weld server w1
spare north slots 2 wired press weld

at 2s crash p1
at 5s restart p1
at 6s handback press
run 8s

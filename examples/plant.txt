# Five lines share four spares.
line press  server p1
line paint  server t1
line weld   server w1
line bottle server b1
line pack   server k1

spare north slots 2 wired press weld
spare east  slots 1 wired paint weld
spare south slots 2 wired paint bottle
spare west  slots 2 wired bottle pack

# North is used up, so east drops paint, which has south, and shadows weld instead.
at 2s crash p1

# Two servers fail together. Paint can only use south, so bottle has to use west.
at 6s crash b1 t1

# A repaired server shadows its own line.
at 9s restart p1
run 10s

# The factory in plant.txt. Its five servers fail in turn, and each is repaired before the next fails.
line press  server p1
line paint  server t1
line weld   server w1
line bottle server b1
line pack   server k1

spare north slots 2 wired press weld
spare east  slots 1 wired paint weld
spare south slots 2 wired paint bottle
spare west  slots 2 wired bottle pack

# Without this, the four spares are used up, and a line is lost.
auto-handback 1s

at 2s crash p1
at 4s restart p1
at 7s crash t1
at 9s restart t1
at 12s crash w1
at 14s restart w1
at 17s crash b1
at 19s restart b1
at 22s crash k1
at 24s restart k1

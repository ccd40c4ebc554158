   0.75s  cover changes
            north is ready for press, weld
            east is ready for paint
            south is ready for paint, bottle
            west is ready for bottle, pack
            unprotected: none
   2.00s  p1 crashes
   2.00s  press stops
   3.24s  TAKEOVER: north takes press from p1, after 1.24s down
            starts from step 40, with 39 acknowledged
            unprotected: press, weld
   3.55s  cover changes
            north is used up
            east is ready for weld
            unprotected: press
   6.00s  b1 crashes
   6.00s  t1 crashes
   6.00s  paint stops
   6.00s  bottle stops
   7.21s  TAKEOVER: south takes paint from t1, after 1.21s down
            starts from step 121, with 120 acknowledged
            unprotected: press, paint, bottle (down), pack
   7.23s  TAKEOVER: west takes bottle from b1, after 1.23s down
            starts from step 124, with 123 acknowledged
            unprotected: press, paint, bottle, pack
   7.25s  cover changes
            south is used up
            west is used up
            unprotected: press, paint, bottle, pack
   9.00s  p1 restarts
   9.25s  cover changes
            p1 is ready for press
            unprotected: paint, bottle, pack

line    runs on  acknowledged  ready spares
press   north             180  p1
paint   south             174  (none)
weld    w1                189  east
bottle  west              176  (none)
pack    k1                208  (none)

3 takeovers in 10.00s; unprotected: paint, bottle, pack
The network lost 208 of 4,441 messages.
The audit saw no rule broken.

2 trips, with 5 minutes of recovery after each
Depot: Yard
Longest wait: 45 minutes
Pull-out rounding: 10 minutes

Plan                        Buses  Empty minutes
Old: first available bus        1             70
Rematched                       1             70
New: rematched and trimmed      1             70

The new plan needs as many buses, and drives empty for just as long.

THE NEW PLAN
Bus  Work      Start  From    End    To
  1  pull-out  06:50  Yard    07:00  Market
  1  trip a    07:04  Market  07:36  Harbor
  1  pull-in   07:41  Harbor  08:06  Yard
  1  empty     08:06  Yard    08:09  Yard
  1  pull-out  15:50  Yard    16:10  Harbor
  1  trip b    16:19  Harbor  16:51  Market
  1  pull-in   16:56  Market  17:08  Yard

WHY FEWER BUSES CAN'T DO IT
Check that only a later trip can follow a key trip or a later trip.
So no bus can run two key trips. With 1 key trip, that takes at least 1 bus.

Role  Trip  Start  From    End    To
key   b     16:19  Harbor  16:51  Market

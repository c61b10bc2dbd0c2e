1 trip, with 5 minutes of recovery after each
Depot: Yard
Pull-out rounding: 1 minute

Plan                        Buses  Empty minutes
Old: first available bus        1             35
Rematched                       1             35
New: rematched and trimmed      1             35

The new plan needs as many buses, and drives empty for just as long.

THE NEW PLAN
Bus  Work      Start  From    End    To
  1  pull-out  05:53  Yard    06:03  Market
  1  trip a    06:03  Market  06:31  Harbor
  1  pull-in   06:36  Harbor  07:01  Yard

WHY FEWER BUSES CAN'T DO IT
Check that only a later trip can follow a key trip or a later trip.
So no bus can run two key trips. With 1 key trip, that takes at least 1 bus.

Role  Trip  Start  From    End    To
key   a     06:03  Market  06:31  Harbor

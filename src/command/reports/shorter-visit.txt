3 trips, with 5 minutes of recovery after each
Depot: Yard

Plan                        Buses  Empty minutes
Old: first available bus        1            102
Rematched                       1            102
New: rematched and trimmed      1            102

The new plan needs as many buses, and drives empty for just as long.

THE NEW PLAN
Bus  Work      Start  From    End    To
  1  pull-out  05:50  Yard    06:00  Market
  1  trip a    06:00  Market  06:30  Harbor
  1  pull-in   06:35  Harbor  07:00  Yard
  1  pull-out  07:50  Yard    08:00  Market
  1  trip b    08:00  Market  08:30  Market
  1  empty     08:35  Market  09:07  Harbor
  1  trip c    10:00  Harbor  10:30  Harbor
  1  pull-in   10:35  Harbor  11:00  Yard

WHY FEWER BUSES CAN'T DO IT
Check that only a later trip can follow a key trip or a later trip.
So no bus can run two key trips. With 1 key trip, that takes at least 1 bus.

Role  Trip  Start  From    End    To
key   c     10:00  Harbor  10:30  Harbor

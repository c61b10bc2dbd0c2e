6 trips, with 5 minutes of recovery after each
Depot: Yard
Longest wait: 30 minutes

Plan                        Buses  Empty minutes
Old: first available bus        1            114
Rematched                       1            114
New: rematched and trimmed      1            114

The new plan needs as many buses, and drives empty for just as long.

THE NEW PLAN
Bus  Work      Start  From    End    To
  1  pull-out  05:40  Yard    06:00  Harbor
  1  trip a    06:00  Harbor  06:30  Market
  1  trip b    07:05  Market  07:30  Market
  1  pull-in   07:35  Market  07:47  Yard
  1  pull-out  07:56  Yard    08:06  Market
  1  trip c    08:06  Market  08:30  Harbor
  1  trip d    09:19  Harbor  09:45  Harbor
  1  pull-in   09:50  Harbor  10:15  Yard
  1  pull-out  10:15  Yard    10:35  Harbor
  1  trip e    10:35  Harbor  11:00  Harbor
  1  empty     11:05  Harbor  11:20  Market
  1  trip f    11:50  Market  12:20  Market
  1  pull-in   12:25  Market  12:37  Yard

WHY FEWER BUSES CAN'T DO IT
Check that only a later trip can follow a key trip or a later trip.
So no bus can run two key trips. With 1 key trip, that takes at least 1 bus.

Role  Trip  Start  From    End    To
key   f     11:50  Market  12:20  Market

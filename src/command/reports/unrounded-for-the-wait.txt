2 trips, with 5 minutes of recovery after each
Depot: Yard
Longest wait: 10 minutes
Pull-out rounding: 15 minutes

Plan                        Buses  Empty minutes
Old: first available bus        2             44
Rematched                       2             44
New: rematched and trimmed      2             44

The new plan needs as many buses, and drives empty for just as long.

THE NEW PLAN
Bus  Work      Start  From    End    To
  1  pull-out  05:45  Yard    05:55  Market
  1  trip a    06:05  Market  07:00  Market
  1  pull-in   07:05  Market  07:17  Yard

  2  pull-out  05:56  Yard    06:06  Market
  2  trip b    06:06  Market  07:00  Market
  2  pull-in   07:05  Market  07:17  Yard

WHY FEWER BUSES CAN'T DO IT
Check that only a later trip can follow a key trip or a later trip.
So no bus can run two key trips. With 2 key trips, that takes at least 2 buses.

Role  Trip  Start  From    End    To
key   a     06:05  Market  07:00  Market
key   b     06:06  Market  07:00  Market

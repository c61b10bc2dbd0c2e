2 trips, with 5 minutes of recovery after each
Depot: Yard
Pull-out rounding: 5 minutes

Plan                        Buses  Empty minutes
Old: first available bus        1             73
Rematched                       1             73
New: rematched and trimmed      1             73

The new plan needs as many buses, and drives empty for just as long.

No empty run is listed for 1 pair of stops, such as Harbor to Market.
The plans and the bound assume that a bus has to go by way of the depot.

THE NEW PLAN
Bus  Work      Start  From    End    To
  1  pull-out  05:50  Yard    06:00  Market
  1  trip a    06:03  Market  07:38  Harbor
  1  pull-in   07:43  Harbor  08:08  Yard
  1  empty     08:08  Yard    08:11  Yard
  1  pull-out  08:14  Yard    08:24  Market
  1  trip b    08:24  Market  09:00  Harbor
  1  pull-in   09:05  Harbor  09:30  Yard

WHY FEWER BUSES CAN'T DO IT
Check that only a later trip can follow a key trip or a later trip.
So no bus can run two key trips. With 1 key trip, that takes at least 1 bus.

Role  Trip  Start  From    End    To
key   b     08:24  Market  09:00  Harbor

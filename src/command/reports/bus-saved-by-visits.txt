4 trips, with 5 minutes of recovery after each
Depot: Yard

Plan                        Buses  Empty minutes
Old: first available bus        3             89
Rematched                       2            111
New: rematched and trimmed      2            111

The new plan saves 1 bus, and drives empty for 22 minutes more.

No empty run is listed for 3 pairs of stops, such as Market to Zoo.
The plans and the bound assume that a bus has to go by way of the depot.

THE NEW PLAN
Bus  Work      Start  From    End    To
  1  pull-out  05:50  Yard    06:00  Market
  1  trip a    06:00  Market  06:30  Market
  1  pull-in   06:35  Market  06:47  Yard
  1  pull-out  06:51  Yard    07:11  Zoo
  1  trip d    07:11  Zoo     08:00  Market
  1  pull-in   08:05  Market  08:17  Yard

  2  pull-out  05:51  Yard    06:01  Market
  2  trip b    06:01  Market  06:30  Harbor
  2  pull-in   06:35  Harbor  07:00  Yard
  2  pull-out  07:00  Yard    07:10  Market
  2  trip c    07:10  Market  08:00  Market
  2  pull-in   08:05  Market  08:17  Yard

THE OLD PLAN
Bus  Work      Start  From    End    To
  1  pull-out  05:50  Yard    06:00  Market
  1  trip a    06:00  Market  06:30  Market
  1  trip c    07:10  Market  08:00  Market
  1  pull-in   08:05  Market  08:17  Yard

  2  pull-out  05:51  Yard    06:01  Market
  2  trip b    06:01  Market  06:30  Harbor
  2  pull-in   06:35  Harbor  07:00  Yard

  3  pull-out  06:51  Yard    07:11  Zoo
  3  trip d    07:11  Zoo     08:00  Market
  3  pull-in   08:05  Market  08:17  Yard

WHY FEWER BUSES CAN'T DO IT
Check that only a later trip can follow a key trip or a later trip.
So no bus can run two key trips. With 2 key trips, that takes at least 2 buses.

Role  Trip  Start  From    End    To
key   c     07:10  Market  08:00  Market
key   d     07:11  Zoo     08:00  Market

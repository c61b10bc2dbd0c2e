3 trips, with 5 minutes of recovery after each
Depot: Yard

Plan                        Buses  Empty minutes
Old: first available bus        2            108
Rematched                       2            108
New: rematched and trimmed      2            108

The new plan needs as many buses, and drives empty for just as long.

No empty run is listed for 1 pair of stops, such as Harbor to Market.
The plans and the bound assume that a bus has to go by way of the depot.

The plans ignore 1 empty run. Check the spelling of each stop below, which no trip uses.
  Zoo

THE NEW PLAN
Bus  Work      Start  From    End    To
  1  pull-out  05:50  Yard    06:00  Market
  1  trip a    06:00  Market  06:30  Harbor
  1  pull-in   06:35  Harbor  07:00  Yard
  1  empty     07:00  Yard    07:03  Yard
  1  pull-out  07:03  Yard    07:13  Market
  1  trip b    07:13  Market  07:45  Harbor
  1  pull-in   07:50  Harbor  08:15  Yard

  2  pull-out  07:02  Yard    07:12  Market
  2  trip c    07:12  Market  07:44  Harbor
  2  pull-in   07:49  Harbor  08:14  Yard

WHY FEWER BUSES CAN'T DO IT
Check that only a later trip can follow a key trip or a later trip.
So no bus can run two key trips. With 2 key trips, that takes at least 2 buses.

Role  Trip  Start  From    End    To
key   c     07:12  Market  07:44  Harbor
key   b     07:13  Market  07:45  Harbor

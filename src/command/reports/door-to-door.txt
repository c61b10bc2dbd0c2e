4 trips, with 5 minutes of recovery after each
Depot: Yard

Plan                        Buses  Empty minutes
Old: first available bus        2             54
Rematched                       2             54
New: rematched and trimmed      2             54

The new plan needs as many buses, and drives empty for just as long.

No empty run is listed for 16 pairs of stops, such as B1 to A1.
The plans and the bound assume that a bus has to go by way of the depot.

THE NEW PLAN
Bus  Work      Start  From  End    To
  1  pull-out  05:55  Yard  06:00  A1
  1  trip a    06:00  A1    06:30  B1
  1  pull-in   06:35  B1    06:41  Yard
  1  pull-out  06:41  Yard  06:49  A4
  1  trip d    06:49  A4    07:30  B4
  1  pull-in   07:35  B4    07:39  Yard

  2  pull-out  05:58  Yard  06:05  A2
  2  trip b    06:05  A2    06:50  B2
  2  pull-in   06:55  B2    07:00  Yard
  2  pull-out  07:00  Yard  07:10  A3
  2  trip c    07:10  A3    07:50  B3
  2  pull-in   07:55  B3    08:04  Yard

THE OLD PLAN
Bus  Work      Start  From  End    To
  1  pull-out  05:55  Yard  06:00  A1
  1  trip a    06:00  A1    06:30  B1
  1  pull-in   06:35  B1    06:41  Yard
  1  pull-out  06:41  Yard  06:49  A4
  1  trip d    06:49  A4    07:30  B4
  1  pull-in   07:35  B4    07:39  Yard

  2  pull-out  05:58  Yard  06:05  A2
  2  trip b    06:05  A2    06:50  B2
  2  pull-in   06:55  B2    07:00  Yard
  2  pull-out  07:00  Yard  07:10  A3
  2  trip c    07:10  A3    07:50  B3
  2  pull-in   07:55  B3    08:04  Yard

WHY FEWER BUSES CAN'T DO IT
Check that only a later trip can follow a key trip or a later trip.
So no bus can run two key trips. With 2 key trips, that takes at least 2 buses.

Role  Trip  Start  From  End    To
key   d     06:49  A4    07:30  B4
key   c     07:10  A3    07:50  B3

8 trips, with 5 minutes of recovery after each
Depot: Yard
Longest wait: 15 minutes

Plan                        Buses  Empty minutes
Old: first available bus        3            123
Rematched                       2             74
New: rematched and trimmed      2             74

The new plan saves 1 bus, and drives empty for 49 minutes less.

THE NEW PLAN
Bus  Work      Start  From     End    To
  1  pull-out  05:50  Yard     06:00  Airport
  1  trip 101  06:00  Airport  06:30  Market
  1  trip 102  06:47  Market   07:15  Airport
  1  trip 301  07:30  Airport  08:00  Harbor
  1  empty     08:05  Harbor   08:20  Market
  1  trip 104  08:30  Market   09:00  Airport
  1  pull-in   09:05  Airport  09:15  Yard

  2  pull-out  05:50  Yard     06:00  Airport
  2  trip 201  06:00  Airport  06:30  Harbor
  2  trip 202  06:45  Harbor   07:20  Airport
  2  trip 103  07:35  Airport  08:05  Market
  2  pull-in   08:10  Market   08:14  Yard
  2  pull-out  08:25  Yard     08:35  Airport
  2  trip 302  08:35  Airport  09:05  Harbor
  2  pull-in   09:10  Harbor   09:25  Yard

WHY FEWER BUSES CAN'T DO IT
Check that only a later trip can follow a key trip or a later trip.
So no bus can run two key trips. With 2 key trips, that takes at least 2 buses.

Role  Trip  Start  From     End    To
key   104   08:30  Market   09:00  Airport
key   302   08:35  Airport  09:05  Harbor

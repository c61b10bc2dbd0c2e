1 trip, with 5 minutes of recovery after each
Depot: harbor

Plan                        Buses  Empty minutes
Old: first available bus        1              5
Rematched                       1              5
New: rematched and trimmed      1              5

The new plan needs as many buses, and drives empty for just as long.

THE NEW PLAN
Bus  Work      Start  From    End    To
  1  pull-out  05:58  harbor  06:00  Harbor
  1  trip a    06:00  Harbor  06:30  Harbor
  1  pull-in   06:35  Harbor  06:38  harbor

WHY FEWER BUSES CAN'T DO IT
Check that only a later trip can follow a key trip or a later trip.
So no bus can run two key trips. With 1 key trip, that takes at least 1 bus.

Role  Trip  Start  From    End    To
key   a     06:00  Harbor  06:30  Harbor

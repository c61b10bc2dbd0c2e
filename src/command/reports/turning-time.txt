2 trips, with 5 minutes of recovery after each

Plan                        Buses  Empty minutes
Old: first available bus        2              0
Rematched                       2              0
New: rematched and trimmed      2              0

The new plan needs as many buses, and drives empty for just as long.

THE NEW PLAN
Bus  Work    Start  From    End    To
  1  trip a  06:00  Market  06:30  Harbor

  2  trip b  06:45  Harbor  07:15  Market

WHY FEWER BUSES CAN'T DO IT
Check that only a later trip can follow a key trip or a later trip.
So no bus can run two key trips. With 2 key trips, that takes at least 2 buses.

Role  Trip  Start  From    End    To
key   a     06:00  Market  06:30  Harbor
key   b     06:45  Harbor  07:15  Market

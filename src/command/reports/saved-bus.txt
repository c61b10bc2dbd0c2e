4 trips, with 5 minutes of recovery after each

Plan                        Buses  Empty minutes
Old: first available bus        3              0
Rematched                       2             45
New: rematched and trimmed      2             45

The new plan saves 1 bus, and drives empty for 45 minutes more.

No empty run is listed for 5 pairs of stops, such as Market to Town.
The plans and the bound assume that no bus can drive empty there.

THE NEW PLAN
Bus  Work    Start  From    End    To
  1  trip a  06:00  Town    06:30  Market
  1  empty   06:35  Market  07:00  Zoo
  1  trip d  07:01  Zoo     08:00  Town

  2  trip b  06:00  Town    06:30  Harbor
  2  empty   06:35  Harbor  06:55  Market
  2  trip c  07:00  Market  08:00  Town

THE OLD PLAN
Bus  Work    Start  From    End    To
  1  trip a  06:00  Town    06:30  Market
  1  trip c  07:00  Market  08:00  Town

  2  trip b  06:00  Town    06:30  Harbor

  3  trip d  07:01  Zoo     08:00  Town

WHY FEWER BUSES CAN'T DO IT
Check that only a later trip can follow a key trip or a later trip.
So no bus can run two key trips. With 2 key trips, that takes at least 2 buses.

Role  Trip  Start  From    End    To
key   c     07:00  Market  08:00  Town
key   d     07:01  Zoo     08:00  Town

3 trips, with 5 minutes of recovery after each
Depot: Yard
Pull-out rounding: 10 minutes

Plan                        Buses  Empty minutes
Old: first available bus        3             66
Rematched                       3             66
New: rematched and trimmed      3             66

The new plan needs as many buses, and drives empty for just as long.

THE NEW PLAN
Bus  Work      Start  From    End    To
  1  pull-out  05:40  Yard    05:50  Market
  1  trip c    05:59  Market  06:20  Market
  1  pull-in   06:25  Market  06:37  Yard

  2  pull-out  05:50  Yard    06:00  Market
  2  trip a    06:09  Market  06:40  Market
  2  pull-in   06:45  Market  06:57  Yard

  3  pull-out  05:50  Yard    06:00  Market
  3  trip b    06:01  Market  06:30  Market
  3  pull-in   06:35  Market  06:47  Yard

THE OLD PLAN
Bus  Work      Start  From    End    To
  1  pull-out  05:40  Yard    05:50  Market
  1  trip c    05:59  Market  06:20  Market
  1  pull-in   06:25  Market  06:37  Yard

  2  pull-out  05:50  Yard    06:00  Market
  2  trip b    06:01  Market  06:30  Market
  2  pull-in   06:35  Market  06:47  Yard

  3  pull-out  05:50  Yard    06:00  Market
  3  trip a    06:09  Market  06:40  Market
  3  pull-in   06:45  Market  06:57  Yard

WHY FEWER BUSES CAN'T DO IT
Check that only a later trip can follow a key trip or a later trip.
So no bus can run two key trips. With 3 key trips, that takes at least 3 buses.

Role  Trip  Start  From    End    To
key   c     05:59  Market  06:20  Market
key   b     06:01  Market  06:30  Market
key   a     06:09  Market  06:40  Market

3 trips, with 5 minutes of recovery after each
Depot: Yard
Pull-out rounding: 5 minutes

Plan                        Buses  Empty minutes
Old: first available bus        2             67
Rematched                       2             67
New: rematched and trimmed      2             62

The new plan needs as many buses, and drives empty for 5 minutes less.

THE NEW PLAN
Bus  Work      Start  From    End    To
  1  pull-out  05:45  Yard    06:05  Harbor
  1  trip b    06:05  Harbor  06:36  Harbor
  1  empty     06:41  Harbor  06:49  Market
  1  trip c    07:02  Market  07:33  Market
  1  pull-in   07:38  Market  07:50  Yard

  2  pull-out  05:50  Yard    06:00  Market
  2  trip a    06:03  Market  06:31  Market
  2  pull-in   06:36  Market  06:48  Yard

THE OLD PLAN
Bus  Work      Start  From    End    To
  1  pull-out  05:50  Yard    06:00  Market
  1  trip a    06:03  Market  06:31  Market
  1  trip c    07:02  Market  07:33  Market
  1  pull-in   07:38  Market  07:50  Yard

  2  pull-out  05:45  Yard    06:05  Harbor
  2  trip b    06:05  Harbor  06:36  Harbor
  2  pull-in   06:41  Harbor  07:06  Yard

WHY FEWER BUSES CAN'T DO IT
Check that only a later trip can follow a key trip or a later trip.
So no bus can run two key trips. With 2 key trips, that takes at least 2 buses.

Role   Trip  Start  From    End    To
key    a     06:03  Market  06:31  Market
key    b     06:05  Harbor  06:36  Harbor
later  c     07:02  Market  07:33  Market

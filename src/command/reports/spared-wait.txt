4 trips, with 5 minutes of recovery after each
Depot: Yard
Longest wait: 45 minutes

Plan                        Buses  Empty minutes
Old: first available bus        2             88
Rematched                       2             88
New: rematched and trimmed      2             66

The new plan needs as many buses, and drives empty for 22 minutes less.

The plans ignore 4 empty runs. Check the spelling of each stop below, which no trip uses.
  Harbor

THE NEW PLAN
Bus  Work      Start  From    End    To
  1  pull-out  06:50  Yard    07:00  Market
  1  trip a    07:00  Market  07:30  Market
  1  pull-in   07:35  Market  07:47  Yard
  1  pull-out  08:45  Yard    08:55  Market
  1  trip d    08:55  Market  09:20  Market
  1  pull-in   09:25  Market  09:37  Yard

  2  pull-out  07:00  Yard    07:10  Market
  2  trip b    07:10  Market  08:00  Market
  2  trip c    08:25  Market  09:00  Market
  2  pull-in   09:05  Market  09:17  Yard

THE OLD PLAN
Bus  Work      Start  From    End    To
  1  pull-out  06:50  Yard    07:00  Market
  1  trip a    07:00  Market  07:30  Market
  1  pull-in   07:35  Market  07:47  Yard
  1  pull-out  08:15  Yard    08:25  Market
  1  trip c    08:25  Market  09:00  Market
  1  pull-in   09:05  Market  09:17  Yard

  2  pull-out  07:00  Yard    07:10  Market
  2  trip b    07:10  Market  08:00  Market
  2  pull-in   08:05  Market  08:17  Yard
  2  pull-out  08:45  Yard    08:55  Market
  2  trip d    08:55  Market  09:20  Market
  2  pull-in   09:25  Market  09:37  Yard

WHY FEWER BUSES CAN'T DO IT
Check that only a later trip can follow a key trip or a later trip.
So no bus can run two key trips. With 2 key trips, that takes at least 2 buses.

Role  Trip  Start  From    End    To
key   c     08:25  Market  09:00  Market
key   d     08:55  Market  09:20  Market

4 trips, with 5 minutes of recovery after each
Depot: Market
Longest wait: 1 minute

Plan                        Buses  Empty minutes
Old: first available bus        2             23
Rematched                       2             23
New: rematched and trimmed      2             23

The new plan needs as many buses, and drives empty for just as long.

THE NEW PLAN
Bus  Work      Start   From    End    To
  1  pull-out  -00:10  Market  00:05  Harbor
  1  trip a    00:05   Harbor  00:35  Market
  1  empty     00:40   Market  00:44  Market
  1  trip b    00:44   Market  01:10  Market
  1  pull-in   01:15   Market  01:15  Market
  1  empty     01:15   Market  01:19  Market
  1  pull-out  05:00   Market  05:00  Market
  1  trip c    05:00   Market  05:30  Market
  1  pull-in   05:35   Market  05:35  Market

  2  pull-out  00:20   Market  00:20  Market
  2  trip d    00:20   Market  23:59  Market
  2  pull-in   24:04   Market  24:04  Market

WHY FEWER BUSES CAN'T DO IT
Check that only a later trip can follow a key trip or a later trip.
So no bus can run two key trips. With 2 key trips, that takes at least 2 buses.

Role  Trip  Start  From    End    To
key   d     00:20  Market  23:59  Market
key   c     05:00  Market  05:30  Market

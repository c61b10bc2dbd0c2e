2 trips, with 5 minutes of recovery after each
Depot: Yard
Longest wait: 60 minutes
Pull-out rounding: 25 minutes

Plan                        Buses  Empty minutes
Old: first available bus        1             67
Rematched                       1             67
New: rematched and trimmed      1             67

The new plan needs as many buses, and drives empty for just as long.

THE NEW PLAN
Bus  Work      Start   From    End     To
  1  pull-out  -00:25  Yard    -00:15  Market
  1  trip a    00:03   Market  00:35   Market
  1  pull-in   00:40   Market  00:52   Yard
  1  pull-out  24:10   Yard    24:30   Harbor
  1  trip b    24:45   Harbor  25:15   Harbor
  1  pull-in   25:20   Harbor  25:45   Yard

WHY FEWER BUSES CAN'T DO IT
Check that only a later trip can follow a key trip or a later trip.
So no bus can run two key trips. With 1 key trip, that takes at least 1 bus.

Role  Trip  Start  From    End    To
key   b     24:45  Harbor  25:15  Harbor

2 trips, with 5 minutes of recovery after each

Plan                        Buses  Empty minutes
Old: first available bus        1              0
Rematched                       1              0
New: rematched and trimmed      1              0

The new plan needs as many buses, and drives empty for just as long.

The plans ignore 1 empty run. Check the spelling of each stop below, which no trip uses.
  harbor

THE NEW PLAN
Bus  Work    Start  From    End    To
  1  trip a  06:00  Market  06:30  Harbor
  1  trip b  06:45  Harbor  07:15  Market

WHY FEWER BUSES CAN'T DO IT
Check that only a later trip can follow a key trip or a later trip.
So no bus can run two key trips. With 1 key trip, that takes at least 1 bus.

Role  Trip  Start  From    End    To
key   b     06:45  Harbor  07:15  Market

5 trips, with 5 minutes of recovery after each

Plan                        Buses  Empty minutes
Old: first available bus        3              0
Rematched                       3              0
New: rematched and trimmed      3              0

The new plan needs as many buses, and drives empty for just as long.

No empty run is listed for 12 pairs of stops, such as Pier to North.
The plans and the bound assume that no bus can drive empty there.

THE NEW PLAN
Bus  Work        Start  From   End    To
  1  trip in1    06:00  North  06:20  Pier
  1  trip ferry  06:30  Pier   06:50  Slip
  1  trip out1   07:00  Slip   07:20  South

  2  trip in2    06:01  North  06:21  Dock

  3  trip out2   07:01  Ramp   07:21  South

THE OLD PLAN
Bus  Work        Start  From   End    To
  1  trip in1    06:00  North  06:20  Pier
  1  trip ferry  06:30  Pier   06:50  Slip
  1  trip out1   07:00  Slip   07:20  South

  2  trip in2    06:01  North  06:21  Dock

  3  trip out2   07:01  Ramp   07:21  South

WHY FEWER BUSES CAN'T DO IT
Check that only a later trip or a bridge can follow a key trip or a later trip.
So a bus has to run a bridge between any two of its key trips.
With 4 key trips and 1 bridge, that takes at least 3 buses.

Role    Trip   Start  From   End    To
key     in1    06:00  North  06:20  Pier
key     in2    06:01  North  06:21  Dock
key     out1   07:00  Slip   07:20  South
key     out2   07:01  Ramp   07:21  South
bridge  ferry  06:30  Pier   06:50  Slip

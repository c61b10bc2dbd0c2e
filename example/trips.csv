trip,from,departs,to,arrives
101,Airport,06:00,Market,06:30
201,Airport,06:00,Harbor,06:30
202,Harbor,06:45,Airport,07:20
102,Market,06:47,Airport,07:15
301,Airport,07:30,Harbor,08:00
103,Airport,07:35,Market,08:05
104,Market,08:30,Airport,09:00
302,Airport,08:35,Harbor,09:05

// Files that the command's tests share.

pub const example_trips: [u8] = embed "../../example/trips.csv"
pub const example_runs: [u8] = embed "../../example/empty-runs.csv"

pub const trips_header = "trip,from,departs,to,arrives\n"
pub const out_and_back = "{trips_header}a,Market,06:00,Harbor,06:30\nb,Harbor,06:45,Market,07:15\n"

pub const no_runs = "from,to,minutes\n"
pub const both_ways = "{no_runs}Market,Harbor,10\nHarbor,Market,10\n"

// These rows have no header, so that they can follow others.
pub const yard_runs = "Yard,Market,10\nMarket,Yard,12\nYard,Harbor,20\nHarbor,Yard,25\n"

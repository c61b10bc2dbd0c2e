// Files that the command's tests share, and the reports that they expect.
import server/scenarios { CommandResult }

pub const example_trips: [u8] = embed "../../example/trips.csv"
pub const example_runs: [u8] = embed "../../example/empty-runs.csv"

pub const trips_header = "trip,from,departs,to,arrives\n"
pub const out_and_back = "{trips_header}a,Market,06:00,Harbor,06:30\nb,Harbor,06:45,Market,07:15\n"

pub const no_runs = "from,to,minutes\n"
pub const both_ways = "{no_runs}Market,Harbor,10\nHarbor,Market,10\n"

// These rows have no header, so that they can follow others.
pub const yard_runs = "Yard,Market,10\nMarket,Yard,12\nYard,Harbor,20\nHarbor,Yard,25\n"

// The Yard's runs, and direct ones between the Market and the Harbor.
pub fn town_runs(to_harbor: Int = 15, to_market: Int = 15) -> Text {
  "{no_runs}{yard_runs}Market,Harbor,{to_harbor}\nHarbor,Market,{to_market}\n"
}

const reports = embed "reports/"

// A run that prints exactly this file of reports/. A test also quotes the rows that it's about.
pub fn saved_report(name: Str) -> CommandResult {
  (_, text) = reports.first_where(report => report.0 == name) else panic("there's no such report")
  CommandResult { stdout: text.utf8_lossy() }
}

pub fn no_trips_report() -> CommandResult {
  CommandResult { stdout: "The timetable has no trips, so it needs no buses.\n" }
}

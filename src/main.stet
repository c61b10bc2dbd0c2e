// Chains a timetable's trips into days of work for as few buses as possible.
import cli
import io
import ./input
import ./report
import ./schedule { Schedule }
import ./timetable { Minutes, Timetable }

// Plans each bus's day with as few buses as possible, and compares that with the old plan.
data Options {
  trips: cli.File,       // a CSV file with the columns trip, from, departs, to and arrives
  empty_runs: cli.File,  // a CSV file with the columns from, to and minutes
  recovery: Minutes,     // how long a bus has to pause after each trip
  old_days: Bool,        // print each bus's day in the old plan too
}

Options is cli.Cli {
  trips as "TRIPS", empty_runs as "EMPTY_RUNS", recovery as "--recovery MINUTES"
}

type BadInput { message: LogLine }

fn read_file<T: Owned>(file: cli.File, parse: fn(Str) -> T fails input.BadLine) -> T {
  text = io.read_text(file.path()) catch e { fail BadInput { message: "{e}" } }
  parse(text) catch e { fail BadInput { message: "{file}: {e}" } }
}

fn read_timetable(options: Options) -> Timetable {
  var table = read_file(options.trips, text => input.read_trips(text, options.recovery))
  empty_runs = read_file(options.empty_runs, text => input.read_empty_runs(text, table.stops))
  table.empty_runs = empty_runs
  table
}

fn main() -> u8 {
  options = cli.read<Options>("fewer-buses") catch e { return cli.report(e) }
  table = read_timetable(options) catch e { return io.report(2, "fewer-buses: {e.message}") }
  schedule = Schedule.make(table) catch _ {
    return io.report(3, "fewer-buses: the plan failed its checks, which is a bug in this program")
  }

  io.write_stdout(report.render(schedule, options.old_days)) catch e {
    return io.report(1, "fewer-buses: output was lost: {e}")
  }

  0
}

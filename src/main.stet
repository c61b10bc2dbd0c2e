// Chains a timetable's trips into days of work for as few buses as possible.
import cli
import io
import ./input/bad_line { BadLine }
import ./input/depot_checks
import ./input/runs_file { IgnoredRuns }
import ./input/trips_file
import ./names
import ./options { Options }
import ./report
import ./schedule { Schedule }
import ./timetable { Depot, Timetable }

type BadInput { message: LogLine }

fn read_file<T: Owned>(file: cli.File, parse: fn(Str) -> T fails BadLine) -> T {
  text = io.read_text(file.path()) catch e { fail BadInput { message: "{e}" } }
  parse(text) catch e { fail BadInput { message: "{file}: {e}" } }
}

// There's a depot just when one was asked for, and it's the stop with that name.
spec fn has_depot_asked_for(table: Timetable, options: Options) -> Bool {
  depot = table.depot else return options.depot is none
  depot.longest_wait == options.longest_wait
    and depot.rounding == options.round_pull_outs
    and options.depot is some(name)
    and names.names_stop(table.stops, depot.stop, name.trim())
}

fn read_timetable(options: Options) -> (Timetable, IgnoredRuns) {
  // The timetable is what the two files and the command line say, and no run is lost unseen.
  claim if succeeds {
    (timetable, ignored) = result
    timetable.recovery == options.recovery
      and (any io.read_text(path, _) returned contents {
        path == options.trips.path()
          and trips_file.lists_trips(contents, timetable.stops, timetable.trips, timetable.depot)
      })
      and any io.read_text(path, _) returned contents {
        path == options.empty_runs.path()
          and runs_file.lists_runs(contents, timetable.stops, timetable.empty_runs)
          and runs_file.lists_ignored(contents, timetable.stops, ignored)
      }
  }

  claim if succeeds {
    has_depot_asked_for(result.0, options) and depot_checks.lists_depot_runs(result.0)
  }

  var table = read_file(options.trips, text => trips_file.read_trips(text, options.recovery))
  if options.depot is some(name) {
    stop = depot_checks.depot_stop(name, edit table.stops) catch e {
      fail BadInput { message: "{e}" }
    }

    table.depot = Depot {
      stop,
      longest_wait: options.longest_wait,
      rounding: options.round_pull_outs,
    }
  }

  empty_runs = read_file(options.empty_runs, text => runs_file.read_empty_runs(text, table.stops))
  table.empty_runs = empty_runs.applied
  depot_checks.check_depot_runs(table) catch e {
    fail BadInput { message: "{options.empty_runs}: {e}" }
  }

  (table, empty_runs.ignored)
}

fn main() -> u8 {
  // All that's written is the report on a checked schedule, for the timetable that was asked for.
  claim before io.write_stdout(printed) {
    any cli.read<Options>(_, _, _, _, _) returned asked {
      any read_timetable(given) returned (timetable, left_out) {
        any report.render(shown, shown_as_ignored, shows_old_days) returned text {
          identical(given, asked)
            and identical(shown.table, timetable)
            and shown_as_ignored == left_out
            and shows_old_days == asked.old_days
            and printed == text
        }
      }
    }
  }

  claim io.write_stdout.calls.size <= 1

  // The last two print help.
  claim never uses Stdout except [io.write_stdout, cli.read, cli.report]

  // It succeeds just when the whole report was written.
  claim if io.write_stdout returned _ { result == 0 } else { result != 0 or cli.report called }

  options = Options.read() catch e { return cli.report(e) }
  (table, ignored) = read_timetable(options) catch e {
    return io.report(2, "fewer-buses: {e.message}")
  }

  schedule = Schedule.make(table) catch _ {
    return io.report(3, "fewer-buses: the plan failed its checks, which is a bug in this program")
  }

  io.write_stdout(report.render(schedule, ignored, options.old_days)) catch e {
    return io.report(1, "fewer-buses: output was lost: {e}")
  }

  0
}

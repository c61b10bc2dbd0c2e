// The command line.
import cli
import ./timetable { Minutes, Rounding }

// Plans each bus's day with as few buses as possible, and compares that with the old plan.
pub data Options {
  trips: cli.File,             // a CSV file with the columns trip, from, departs, to and arrives
  empty_runs: cli.File,        // a CSV file with the columns from, to and minutes
  recovery: Minutes,           // how long a bus has to pause after each trip
  depot: Text?,                // the one stop where every bus starts and ends its day
  longest_wait: Minutes?,      // visit the depot rather than wait longer than this at a stop
  round_pull_outs: Rounding?,  // leave the depot early, at a multiple of this
  old_days: Bool,              // print each bus's day in the old plan too
}
  where longest_wait is none or depot is not none, "--longest-wait needs --depot",
    round_pull_outs is none or depot is not none, "--round-pull-outs needs --depot"

Options is cli.Cli {
  trips as "TRIPS",
  empty_runs as "EMPTY_RUNS",
  recovery as "--recovery MINUTES",
  depot as "--depot STOP",
  longest_wait as "--longest-wait MINUTES",
  round_pull_outs as "--round-pull-outs MINUTES"
}

// Fails with an error for `cli.report`.
pub fn Options.read() -> Options {
  options = cli.read<Options>("fewer-buses") catch e {
    // cli.read leaves the range out of its message if a number is too long for an Int.
    is_bad_rounding = e.reason is :invalid and e.name.unquoted() == "--round-pull-outs"
    fail if is_bad_rounding { invalid("--round-pull-outs must be 1 to 60") } else { e }
  }

  // cli.read keeps the last of a repeated option. Asking it to refuse repeats would refuse a second
  // --recovery too, and its help says of a List that it can be repeated.
  if times_given("--depot") > 1 {
    fail invalid("--depot is given twice, but there can only be one")
  }

  options
}

fn invalid(message: LogLine) -> cli.Error { cli.invalid("fewer-buses", message) }

fn times_given(option: Str) -> Int {
  args = Env.args()
  end_of_options = args.find_where(arg => arg == "--") else args.size
  args[..end_of_options].count(arg => arg == option or arg.starts_with("{option}="))
}

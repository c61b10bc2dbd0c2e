// These tests run the real main, and the real Go code, on a simulated machine.
import server/scenarios { CommandResult, run_command, write_file }

const example_trips: [u8] = embed "../example/trips.csv"
const example_runs: [u8] = embed "../example/empty-runs.csv"
const example_report: [u8] = embed "../example/report.txt"

fn with_example(scene: fn()) {
  scenarios.run(main, autostart: false, () => {
    write_file("trips", example_trips)
    write_file("runs", example_runs)
    scene()
  })
}

fn refusal(message: Str) -> CommandResult {
  CommandResult { exit_code: 2, stderr: "fewer-buses: {message}\n" }
}

test "the example prints both plans' totals, each bus's day and the bound" with scenarios {
  with_example(() => {
    expect run_command("trips runs --recovery 5")
      == CommandResult { stdout: example_report.utf8_lossy() }
  })
}

test "the old plan's days are printed on request" with scenarios {
  with_example(() => {
    printed = run_command("trips runs --recovery 5 --old-days").stdout
    expect printed.contains("THE OLD PLAN\n")
    expect printed.contains("\n\n  3  trip 102  06:47  Market   07:15  Airport\n\n")
  })
}

test "bad input is refused, and no plan is printed" with scenarios {
  with_example(() => {
    expect run_command("trips runs") == refusal("--recovery is needed (see --help)")
    expect run_command("trips runs --recovery -1")
      == refusal("--recovery must be 0 to 4294967295 (see --help)")
    expect run_command("trips gone --recovery 5") == refusal("\"gone\": no such file or folder")
    expect run_command("runs trips --recovery 5")
      == refusal("runs: line 1: there's no column named trip")

    write_file("runs", "from,to,minutes\nMarket,Harbor,10\nHarbor,Market,soon\n")
    expect run_command("trips runs --recovery 5")
      == refusal("runs: line 3: minutes isn't a whole number from 0 to 4294967295")
  })
}

test "the largest numbers don't overflow" with scenarios {
  with_example(() => {
    write_file("runs", "from,to,minutes\nMarket,Harbor,4294967295\n")
    result = run_command("trips runs --recovery 4294967295")
    expect result.exit_code == 0 and result.stdout.ends_with("09:05  Harbor\n")
    expect result.stdout.contains("With 8 key trips, that takes at least 8 buses.")
  })
}

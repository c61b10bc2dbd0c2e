// These tests, and those in command/, run the real main and the real Go code on a simulated
// machine.
import server/scenarios { CommandResult, run_command, start_command }
import ./command/fixtures { example_runs, example_trips }
import ./legacy { Legacy }

with scenarios

// Runs `scene` on a machine that has these files, each with its name.
pub fn with_files(files: [(Str, [u8])], scene: fn()) {
  scenarios.run(main, autostart: false, files: files, () => scene())
}

// Runs the command once, with 5 minutes of recovery unless `options` gives another.
pub fn run_on(trips: [u8], runs: [u8], options: Str = "") -> CommandResult {
  var outcome = CommandResult {}
  with_files([("trips", trips), ("runs", runs)], () => {
    outcome = run_command("trips runs --recovery 5 {options}")
  })

  outcome
}

test "a plan that fails its checks isn't printed" {
  Legacy.accepts.answer_next(false)
  expect run_on(example_trips, example_runs) == CommandResult {
    exit_code: 3,
    stderr: "fewer-buses: the plan failed its checks, which is a bug in this program\n",
  }
}

test "lost output isn't taken for success" {
  with_files([("trips", example_trips), ("runs", example_runs)], () => {
    command = start_command("trips runs --recovery 5", has_piped_output: true)
    command.close_output()
    expect command.wait_for_exit(1s) == 1
  })
}

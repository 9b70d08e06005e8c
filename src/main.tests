// Helpers for the tests in command/, which run the real main on a simulated machine.
import server/scenarios { run_command }
import ./experiment { Setup }
import ./trial

// The scene can call `run_command` as often as it likes.
pub fn with_tool(scene: fn()) { scenarios.run(main, autostart: false, scene) }

// All that one run prints. The run has to succeed, with nothing on standard error.
pub fn output_of(options: Str) -> Text {
  var output = ""
  with_tool(() => {
    result = run_command(options)
    expect result.exit_code == 0 and result.stderr == ""
    output = result.stdout
  })

  output
}

pub fn wore_out(output: Str) -> Bool { output.contains(", from year ") }

pub fn cautions_in(output: Str) -> List<Str> {
  output.lines().filter(line => line.contains("Caution"))
}

// No option has its default. The first three rates last, the fourth wears out in some lifetimes,
// and the last in all of them.
pub const slow_wheel = "-f 3 -p 2 -n 100 -s 7 -g 5 -g 1.2 -g 20 -g 0.94 -g 0.5"

pub fn slow_wheel_trials() -> List<trial.Trial> {
  setup = Setup { turns: 1_051_920_000, flash_size: 3, lifetimes: 100, seed: 7 }
  [5.0, 1.2, 20.0, 0.94, 0.5].map(growth => trial.run(setup, growth))
}

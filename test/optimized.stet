// Runs the tests that need an optimized build. They time their calls or make very many, and a
// development build checks idmap's whole table each time that a file is created.
import exec
import tasks
import ./costs
import ./extremes
import ./storms

// Makes an optimized build of this script, and has it run each group of tests, side by side.
fn build_and_run_all() {
  _ = exec.output("stet build test/optimized.stet -o tmp/optimized")
  commands: List<exec.Command> = [
    "tmp/optimized costs",
    "tmp/optimized extremes",
    "tmp/optimized storms",
    "tmp/optimized long_storms",
  ]

  Console.print(tasks.map(commands, command => exec.output(command)).join("\n"))
}

fn main() {
  match Env.args() {
    [] => build_and_run_all()
    ["costs"] => costs.check_all()
    ["extremes"] => extremes.check_all()
    ["storms"] => storms.check_limits_and_advice()
    ["long_storms"] => storms.check_long_storms()
    else => panic("there's no such group of tests")
  }
}

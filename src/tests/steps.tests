// Runs the steps of a reshape, and interrupts them.
import sim
import server/scenarios { CommandResult, run_command }

pub const build_sales = "build sales --by region,month:day"
pub const retire_all = "retire sales --discard-hidden"

// `max_operations` is more than the file operations that the step takes on a tree of two files.
pub table Step | command: Str                        | max_operations: Int {
  build        | "build sales --by region,month:day" | 700
  switch       | "switch sales"                      | 600
  retire       | "retire sales"                      | 400
}

pub fn run_steps(steps: [Step]) {
  for step in steps { expect run_command(step.command).exit_code == 0 }
}

// Runs the test once for each file operation of a build, switch or retire, and calls `act` just
// before that one. Its result is none in the runs where the command ended first.
pub fn pause_at_each_moment<R>(command: Str, act: concurrent fn(Int) -> R) -> (CommandResult, R?) {
  step = Step.from_name(command.cut(' ').0) else panic("{command} isn't a step")
  operation = each(1..=step.max_operations)
  (result, acted) = sim.pause_at_file_operation(operation, 1m, () => run_command(command), act)
  if operation == step.max_operations { expect acted is none }  // So none was left out.
  (result, acted)
}

// `act` returns false if it's too late for what it does. This returns whether it acted.
pub fn interrupt_at_each_moment(
  command: Str,
  act: concurrent fn() -> Bool,
) -> (CommandResult, Bool) {
  (result, acted) = pause_at_each_moment(command, _ => act())
  (result, acted == some(true))
}

// In the runs where the command ends first, it has to succeed.
pub fn kill_at_each_moment(command: Str) -> CommandResult {
  (result, killed) = pause_at_each_moment(command, caller => sim.kill(caller))
  if killed is none { expect result.exit_code == 0 }
  result
}

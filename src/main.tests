// Runs the real command on a simulated machine, and tests its arguments and its output stream. What
// scripts do is tested in cases/, which has a file for each subject.
import server/scenarios { CommandResult, run_command, start_command }
import ./cases/helpers { with_store }

// A test's store is too small for the usual checkpoints, so it only gets them if they're early.
pub type Checkpoints = usual | early

fn main_with_early_checkpoints() -> u8 { run_command_line(slack_bytes: 1) }

// Runs a test's commands on a machine that has these files.
pub fn with_command(checkpoints: Checkpoints, files: [(Str, [u8])], scene: fn()) {
  match checkpoints {
    :usual => scenarios.run(main, autostart: false, files: files, scene)
    :early => scenarios.run(main_with_early_checkpoints, autostart: false, files: files, scene)
  }
}

test "a missing script, store or snapshot is named" with scenarios {
  with_store(() => {
    expect run_command("run db x")
      == CommandResult { exit_code: 2, stderr: "fleet: \"x\": no such file or folder\n" }
    expect run_command("show x")
      == CommandResult { exit_code: 2, stderr: "fleet: there's no store in x\n" }
    expect run_command("show db cy")
      == CommandResult { exit_code: 2, stderr: "fleet: cy has no snapshot\n" }
  })
}

test "a lost report has its own exit code, and the commit stands" with scenarios {
  with_store(() => {
    process = start_command("run db ann")
    process.close_output()
    expect process.wait_for_exit(1m) == 4
    expect run_command("show db").stdout.contains("machine a1")
  })
}

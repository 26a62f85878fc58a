// These tests run the real command on a simulated machine.
import server/scenarios { CommandResult, check_all_or_nothing, check_concurrent, power_loss }
import server/scenarios { read_file_bytes, run_command, start_command, write_file }

const setup = """
  host h1 rack=r1 memory=8 cpus=4
  host h2 rack=r2 memory=8 cpus=4
  snapshot ann
  commit ann
    place low on h2 memory=8 cpus=1
  end
  snapshot ann
  snapshot bob
  """

// The two plans compete for h1, and each would evict `low`.
const ann = """
  commit ann
    group pair evict
      place a1 on h1 memory=6 cpus=1 priority=1 apart=a
      place a2 on h2 memory=2 cpus=1 priority=1 apart=a
    end
  end
  """

const bob = """
  commit bob
    group pair evict
      place b1 on h1 memory=6 cpus=1 priority=1
      place b2 on h2 memory=2 cpus=1 priority=1
    end
    place b3 on h1 memory=2 cpus=1
  end
  """

// A checkpoint is only due once the log has grown by the size of the last one.
const long: Text =
  "{bob}\n" + List.filled_by(20, i => "host x{i} rack=r3 memory=1 cpus=1\n").join("")

fn main_with_early_checkpoints() -> u8 { run_command_line(checkpoint_bytes: 1) }

// Runs a test's commands on a machine that has the scripts above, and no store yet.
fn with_scripts(early_checkpoints: Bool, scene: fn()) {
  scripts = [("setup", setup), ("ann", ann), ("bob", bob), ("long", long), ("look", "show")]
  files = scripts.map(((name, text)) => (name, text.bytes))
  if early_checkpoints {
    scenarios.run(main_with_early_checkpoints, autostart: false, files: files, scene)
  } else {
    scenarios.run(main, autostart: false, files: files, scene)
  }
}

fn with_store(early_checkpoints: Bool, scene: fn()) {
  with_scripts(early_checkpoints, () => {
    expect run_command("run db setup").exit_code == 0
    scene()
  })
}

test "snapshots, placements and history outlast each run and a power cut" with scenarios {
  with_store(each(false, true), () => {
    seen = run_command("show db bob")
    expect run_command("run db ann").exit_code == 0
    power_loss()
    expect run_command("show db bob") == seen

    expected = """
      commit bob: 1 accepted, 1 rejected
        rejected group pair
          h1 is short of memory: 6 needed, 2 available
            spoiled by v4 ann placed a1 on h1
        accepted place b3 on h1
          v7 bob placed b3 on h1
      """
    expect run_command("run db", input: bob)
      == CommandResult { exit_code: 1, stdout: "{expected}\n" }
    expect run_command("show db").stdout.contains("host h1 rack=r1 memory=8/8 cpus=2/4")
  })
}

test "a script with a mistake stores nothing" with scenarios {
  with_store(false, () => {
    before = run_command("show db")
    expect run_command("run db", input: "{ann}\nabort cy") == CommandResult {
      exit_code: 2,
      stderr: "fleet: line 7: cy has no snapshot. Nothing was stored\n",
    }

    expect run_command("run db", input: "{ann}\ncommit bob") == CommandResult {
      exit_code: 2,
      stderr: "fleet: line 7: this has no `end`. Nothing was stored\n",
    }

    expect run_command("show db") == before
  })
}

test "what's missing is named" with scenarios {
  with_store(false, () => {
    expect run_command("run db x")
      == CommandResult { exit_code: 2, stderr: "fleet: \"x\": no such file or folder\n" }
    expect run_command("show x")
      == CommandResult { exit_code: 2, stderr: "fleet: there's no store in x\n" }
    expect run_command("show db cy")
      == CommandResult { exit_code: 2, stderr: "fleet: cy has no snapshot\n" }
  })
}

test "a lost report has its own exit code, and the commit stands" with scenarios {
  with_store(false, () => {
    process = start_command("run db ann")
    process.close_output()
    expect process.wait_for_exit(1m) == 4
    expect run_command("show db").stdout.contains("machine a1")
  })
}

test "a damaged log is refused, and left as it is" with scenarios {
  with_store(false, () => {
    _ = run_command("run db ann")
    _ = run_command("run db bob")
    var log = read_file_bytes("db/ledger.0") else panic("the log is missing")
    log[log.find_bytes("low") else panic("the log lacks a machine")] = 'L'
    write_file("db/ledger.0", log)
    expect run_command("show db").exit_code == 3
    expect read_file_bytes("db/ledger.0") == log
  })
}

table Concurrent | arguments: Str {
  ann            | "run db ann"
  bob            | "run db long"
  show           | "show db"
}

test "two commands at once act as if one ran after the other" with scenarios {
  set_time_limit(120s)
  (first, second) = (each(Concurrent.all), each(Concurrent.all))
  with_store(each(false, true), () => check_concurrent(first.arguments, second.arguments, reads: [
    "show db",
  ]))
}

test "whatever fails, a commit is stored whole or not at all" with scenarios {
  with_store(false, () => check_all_or_nothing("run db bob", reads: ["show db", "show db ann"]))
}

test "the same holds if the commit is followed by a checkpoint" with scenarios {
  with_store(true, () => check_all_or_nothing("run db long", reads: ["show db", "show db ann"]))
}

// Without this, the test above could pass and never make a checkpoint.
test "that commit's checkpoint goes in the log's other file" with scenarios {
  with_store(true, () => {
    expect log_has("db/ledger.1", "low") and not log_has("db/ledger.0", "low")
    expect run_command("run db long").exit_code == 0
    expect log_has("db/ledger.0", "low")
  })
}

fn log_has(path: Str, name: Str) -> Bool {
  read_file_bytes(path) is some(log) and log.contains(name)
}

test "whatever fails, the first script is stored whole or not at all" with scenarios {
  with_scripts(false, () => check_all_or_nothing("run db setup", reads: ["run db look"]))
}

// These tests run the real command on a simulated machine.
import server/scenarios { CommandResult, run_command, start_command }
import ./cases/helpers { expect_last_report, with_store }

// A test's store is too small for the usual checkpoints, so it only gets them if they're early.
pub type Checkpoints = usual | early

fn main_with_early_checkpoints() -> u8 { run_command_line(checkpoint_bytes: 1) }

// Runs a test's commands on a machine that has these files.
pub fn with_command(checkpoints: Checkpoints, files: [(Str, [u8])], scene: fn()) {
  match checkpoints {
    :usual => scenarios.run(main, autostart: false, files: files, scene)
    :early => scenarios.run(main_with_early_checkpoints, autostart: false, files: files, scene)
  }
}

test "a missing script, store or snapshot is named" with scenarios {
  with_store(() => {
    expect run_command("run db x")
      == CommandResult { exit_code: 2, stderr: "fleet: \"x\": no such file or folder\n" }
    expect run_command("show x")
      == CommandResult { exit_code: 2, stderr: "fleet: there's no store in x\n" }
    expect run_command("show db cy")
      == CommandResult { exit_code: 2, stderr: "fleet: cy has no snapshot\n" }
  })
}

test "a lost report has its own exit code, and the commit stands" with scenarios {
  with_store(() => {
    process = start_command("run db ann")
    process.close_output()
    expect process.wait_for_exit(1m) == 4
    expect run_command("show db").stdout.contains("machine a1")
  })
}

test "a shortage follows from the rejected move that would have made room" with scenarios {
  source = """
    host h1 rack=r1 memory=16 cpus=8
    host h2 rack=r2 memory=16 cpus=8
    snapshot web
    commit web
      place old on h1 memory=10 cpus=2
    end
    snapshot web
    snapshot batch
    commit batch
      place crunch on h2 memory=12 cpus=2
    end
    commit web
      move old to h2
      place big on h1 memory=12 cpus=2
    end
    """
  expected = """
    commit web: 0 accepted, 2 rejected
      rejected move old to h2
        h2 is short of memory: 10 needed, 4 available
          spoiled by v4 batch placed crunch on h2
      rejected place big on h1
        h1 is short of memory: 12 needed, 6 available
          follows from rejected part 1: move old to h2
    """
  expect_last_report([source], expected)
}

test "a shared rack and a missing machine follow from rejected parts" with scenarios {
  source = """
    host h1 rack=r1 memory=16 cpus=8
    host h2 rack=r2 memory=16 cpus=8
    snapshot web
    commit web
      place db1 on h1 memory=6 cpus=2 apart=db
    end
    snapshot web
    snapshot batch
    commit batch
      place crunch on h2 memory=12 cpus=2
    end
    commit web
      move db1 to h2
      place db2 on h1 memory=6 cpus=2 apart=db
      move db2 to h1
    end
    """
  expected = """
    commit web: 0 accepted, 3 rejected
      rejected move db1 to h2
        h2 is short of memory: 6 needed, 4 available
          spoiled by v4 batch placed crunch on h2
      rejected place db2 on h1
        db2 would share rack r1 with db1, and both are apart=db
          follows from rejected part 1: move db1 to h2
      rejected move db2 to h1
        there's no machine db2
          follows from rejected part 2: place db2 on h1
    """
  expect_last_report([source], expected)
}

test "a rejected group is listed once, after the changes, and accepted parts are counted"
    with scenarios {
  earlier = """
    host h1 rack=r1 memory=16 cpus=8
    host h2 rack=r2 memory=16 cpus=8
    snapshot web
    commit web
      place a on h1 memory=5 cpus=1
      place b on h1 memory=5 cpus=1
    end
    snapshot web
    snapshot batch
    commit batch
      place crunch on h2 memory=12 cpus=2
      place tiny on h1 memory=2 cpus=1
    end
    """
  source = """
    commit web
      place ok on h2 memory=1 cpus=1
      group clear
        move a to h2
        remove b
      end
      place big on h1 memory=16 cpus=1
      place b on h2 memory=1 cpus=1
    end
    """
  expected = """
    commit web: 1 accepted, 3 rejected
      accepted place ok on h2
        v7 web placed ok on h2
      rejected group clear
        h2 is short of memory: 5 needed, 3 available
          spoiled by v5 batch placed crunch on h2
          spoiled by v7 web placed ok on h2
      rejected place big on h1
        h1 is short of memory: 16 needed, 4 available
          spoiled by v6 batch placed tiny on h1
          follows from rejected part 2: group clear
      rejected place b on h2
        there's already a machine b
          follows from rejected part 2: group clear
    """
  expect_last_report([earlier, source], expected)
}

test "a shortage doesn't follow from a part that would have freed too little" with scenarios {
  source = """
    host h1 rack=r1 memory=16 cpus=8
    host h2 rack=r2 memory=16 cpus=8
    snapshot web
    commit web
      place old on h1 memory=6 cpus=0
      place fixed on h1 memory=8 cpus=6
    end
    snapshot web
    snapshot batch
    commit batch
      place crunch on h2 memory=12 cpus=2
    end
    commit web
      move old to h2
      place huge on h1 memory=9 cpus=1
      place busy on h1 memory=1 cpus=3
    end
    """
  expected = """
    commit web: 0 accepted, 3 rejected
      rejected move old to h2
        h2 is short of memory: 6 needed, 4 available
          spoiled by v5 batch placed crunch on h2
      rejected place huge on h1
        h1 is short of memory: 9 needed, 2 available
          no change since the snapshot is to blame
      rejected place busy on h1
        h1 is short of cpus: 3 needed, 2 available
          no change since the snapshot is to blame
    """
  expect_last_report([source], expected)
}

test "a move within the rack doesn't explain a clash, and an accepted move ends the trail"
    with scenarios {
  source = """
    host h3 rack=r1 memory=16 cpus=8
    host h1 rack=r1 memory=16 cpus=8
    host h2 rack=r2 memory=16 cpus=8
    snapshot web
    commit web
      place db1 on h1 memory=6 cpus=2 apart=db
    end
    snapshot web
    snapshot batch
    commit batch
      place crunch on h2 memory=12 cpus=2
      place crunch2 on h3 memory=12 cpus=2
    end
    commit web
      move db1 to h3
      place db2 on h1 memory=12 cpus=2 apart=db
      move db1 to h2
      move db1 to h1
      place late on h1 memory=12 cpus=2
    end
    """
  expected = """
    commit web: 1 accepted, 4 rejected
      rejected move db1 to h3
        h3 is short of memory: 6 needed, 4 available
          spoiled by v6 batch placed crunch2 on h3
      rejected place db2 on h1
        db2 would share rack r1 with db1, and both are apart=db
          no change since the snapshot is to blame
        h1 is short of memory: 12 needed, 10 available
          follows from rejected part 1: move db1 to h3
      rejected move db1 to h2
        h2 is short of memory: 6 needed, 4 available
          spoiled by v5 batch placed crunch on h2
      accepted move db1 to h1
      rejected place late on h1
        h1 is short of memory: 12 needed, 10 available
          no change since the snapshot is to blame
    """
  expect_last_report([source], expected)
}

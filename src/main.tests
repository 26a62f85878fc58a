// These tests run the real command on a simulated machine.
import server/scenarios { CommandResult, run_command, start_command }
import ./cases/helpers { expect_last_report, expect_run, with_scripts, with_store }

// A test's store is too small for the usual checkpoints, so it only gets them if they're early.
pub type Checkpoints = usual | early

fn main_with_early_checkpoints() -> u8 { run_command_line(checkpoint_bytes: 1) }

// Runs a test's commands on a machine that has these files.
pub fn with_command(checkpoints: Checkpoints, files: [(Str, [u8])], scene: fn()) {
  match checkpoints {
    :usual => scenarios.run(main, autostart: false, files: files, scene)
    :early => scenarios.run(main_with_early_checkpoints, autostart: false, files: files, scene)
  }
}

test "a missing script, store or snapshot is named" with scenarios {
  with_store(() => {
    expect run_command("run db x")
      == CommandResult { exit_code: 2, stderr: "fleet: \"x\": no such file or folder\n" }
    expect run_command("show x")
      == CommandResult { exit_code: 2, stderr: "fleet: there's no store in x\n" }
    expect run_command("show db cy")
      == CommandResult { exit_code: 2, stderr: "fleet: cy has no snapshot\n" }
  })
}

test "a lost report has its own exit code, and the commit stands" with scenarios {
  with_store(() => {
    process = start_command("run db ann")
    process.close_output()
    expect process.wait_for_exit(1m) == 4
    expect run_command("show db").stdout.contains("machine a1")
  })
}

test "a shortage follows from the rejected move that would have made room" with scenarios {
  source = """
    host h1 rack=r1 memory=16 cpus=8
    host h2 rack=r2 memory=16 cpus=8
    snapshot web
    commit web
      place old on h1 memory=10 cpus=2
    end
    snapshot web
    snapshot batch
    commit batch
      place crunch on h2 memory=12 cpus=2
    end
    commit web
      move old to h2
      place big on h1 memory=12 cpus=2
    end
    """
  expected = """
    commit web: 0 accepted, 2 rejected
      rejected move old to h2
        h2 is short of memory: 10 needed, 4 available
          spoiled by v4 batch placed crunch on h2
      rejected place big on h1
        h1 is short of memory: 12 needed, 6 available
          follows from rejected part 1: move old to h2
    """
  expect_last_report([source], expected)
}

test "a shared rack and a missing machine follow from rejected parts" with scenarios {
  source = """
    host h1 rack=r1 memory=16 cpus=8
    host h2 rack=r2 memory=16 cpus=8
    snapshot web
    commit web
      place db1 on h1 memory=6 cpus=2 apart=db
    end
    snapshot web
    snapshot batch
    commit batch
      place crunch on h2 memory=12 cpus=2
    end
    commit web
      move db1 to h2
      place db2 on h1 memory=6 cpus=2 apart=db
      move db2 to h1
    end
    """
  expected = """
    commit web: 0 accepted, 3 rejected
      rejected move db1 to h2
        h2 is short of memory: 6 needed, 4 available
          spoiled by v4 batch placed crunch on h2
      rejected place db2 on h1
        db2 would share rack r1 with db1, and both are apart=db
          follows from rejected part 1: move db1 to h2
      rejected move db2 to h1
        there's no machine db2
          follows from rejected part 2: place db2 on h1
    """
  expect_last_report([source], expected)
}

test "a rejected group is listed once, after the changes, and accepted parts are counted"
    with scenarios {
  earlier = """
    host h1 rack=r1 memory=16 cpus=8
    host h2 rack=r2 memory=16 cpus=8
    snapshot web
    commit web
      place a on h1 memory=5 cpus=1
      place b on h1 memory=5 cpus=1
    end
    snapshot web
    snapshot batch
    commit batch
      place crunch on h2 memory=12 cpus=2
      place tiny on h1 memory=2 cpus=1
    end
    """
  source = """
    commit web
      place ok on h2 memory=1 cpus=1
      group clear
        move a to h2
        remove b
      end
      place big on h1 memory=16 cpus=1
      place b on h2 memory=1 cpus=1
    end
    """
  expected = """
    commit web: 1 accepted, 3 rejected
      accepted place ok on h2
        v7 web placed ok on h2
      rejected group clear
        h2 is short of memory: 5 needed, 3 available
          spoiled by v5 batch placed crunch on h2
          spoiled by v7 web placed ok on h2
      rejected place big on h1
        h1 is short of memory: 16 needed, 4 available
          spoiled by v6 batch placed tiny on h1
          follows from rejected part 2: group clear
      rejected place b on h2
        there's already a machine b
          follows from rejected part 2: group clear
    """
  expect_last_report([earlier, source], expected)
}

test "a shortage doesn't follow from a part that would have freed too little" with scenarios {
  source = """
    host h1 rack=r1 memory=16 cpus=8
    host h2 rack=r2 memory=16 cpus=8
    snapshot web
    commit web
      place old on h1 memory=6 cpus=0
      place fixed on h1 memory=8 cpus=6
    end
    snapshot web
    snapshot batch
    commit batch
      place crunch on h2 memory=12 cpus=2
    end
    commit web
      move old to h2
      place huge on h1 memory=9 cpus=1
      place busy on h1 memory=1 cpus=3
    end
    """
  expected = """
    commit web: 0 accepted, 3 rejected
      rejected move old to h2
        h2 is short of memory: 6 needed, 4 available
          spoiled by v5 batch placed crunch on h2
      rejected place huge on h1
        h1 is short of memory: 9 needed, 2 available
          no change since the snapshot is to blame
      rejected place busy on h1
        h1 is short of cpus: 3 needed, 2 available
          no change since the snapshot is to blame
    """
  expect_last_report([source], expected)
}

test "a move within the rack doesn't explain a clash, and an accepted move ends the trail"
    with scenarios {
  source = """
    host h3 rack=r1 memory=16 cpus=8
    host h1 rack=r1 memory=16 cpus=8
    host h2 rack=r2 memory=16 cpus=8
    snapshot web
    commit web
      place db1 on h1 memory=6 cpus=2 apart=db
    end
    snapshot web
    snapshot batch
    commit batch
      place crunch on h2 memory=12 cpus=2
      place crunch2 on h3 memory=12 cpus=2
    end
    commit web
      move db1 to h3
      place db2 on h1 memory=12 cpus=2 apart=db
      move db1 to h2
      move db1 to h1
      place late on h1 memory=12 cpus=2
    end
    """
  expected = """
    commit web: 1 accepted, 4 rejected
      rejected move db1 to h3
        h3 is short of memory: 6 needed, 4 available
          spoiled by v6 batch placed crunch2 on h3
      rejected place db2 on h1
        db2 would share rack r1 with db1, and both are apart=db
          no change since the snapshot is to blame
        h1 is short of memory: 12 needed, 10 available
          follows from rejected part 1: move db1 to h3
      rejected move db1 to h2
        h2 is short of memory: 6 needed, 4 available
          spoiled by v5 batch placed crunch on h2
      accepted move db1 to h1
      rejected place late on h1
        h1 is short of memory: 12 needed, 10 available
          no change since the snapshot is to blame
    """
  expect_last_report([source], expected)
}

test "a host's new rack lasts from run to run, and an earlier snapshot shows the old one"
    with scenarios {
  first = """
    host h1 rack=r1 memory=16 cpus=8
    host h2 rack=r2 memory=16 cpus=8
    snapshot web
    commit web
      place api on h1 memory=6 cpus=2 protected
    end
    snapshot batch
    host h1 rack=r2 memory=16 cpus=8
    host h1 rack=r2 memory=16 cpus=8
    show
    """
  first_report = """
    snapshot web at v2
    commit web: 1 accepted, 0 rejected
      accepted place api on h1
        v3 web placed api on h1
    snapshot batch at v3
    fleet at v4
      host h1 rack=r2 memory=6/16 cpus=2/8
        machine api memory=6 cpus=2 priority=0 protected owner=web
      host h2 rack=r2 memory=0/16 cpus=0/8
    snapshot batch at v3
    """
  second = """
    show batch
    host h1 rack=r9 memory=12 cpus=8
    show
    """
  seen = """
    fleet at v3
      host h1 rack=r1 memory=6/16 cpus=2/8
        machine api memory=6 cpus=2 priority=0 protected owner=web
      host h2 rack=r2 memory=0/16 cpus=0/8
    """
  shown = """
    fleet at v5
      host h1 rack=r9 memory=6/12 cpus=2/8
        machine api memory=6 cpus=2 priority=0 protected owner=web
      host h2 rack=r2 memory=0/16 cpus=0/8
    snapshot batch at v3
    """
  mistake = """
    host h2 rack=r3 memory=16 cpus=8
    host h1 rack=r1 memory=4 cpus=8
    """
  with_scripts(each(Checkpoints.all), () => {
    expect_run(first, 0, first_report)
    expect_run(second, 0, "{seen}\n{shown}")
    expect run_command("run db", input: mistake) == CommandResult {
      exit_code: 2,
      stderr: "fleet: line 2: the host's machines need more than that. Nothing was stored\n",
    }

    expect_run("show", 0, shown)
  })
}

test "a plan may move and remove the machines of a host that has since changed its rack"
    with scenarios {
  source = """
    host h1 rack=r1 memory=16 cpus=8
    host h2 rack=r2 memory=16 cpus=8
    snapshot web
    commit web
      place a on h1 memory=2 cpus=1
      place b on h1 memory=2 cpus=1
    end
    snapshot web
    host h1 rack=r3 memory=16 cpus=8
    commit web
      move a to h2
      remove b
      place c on h1 memory=16 cpus=8
    end
    """
  expected = """
    snapshot web at v2
    commit web: 2 accepted, 0 rejected
      accepted place a on h1
        v3 web placed a on h1
      accepted place b on h1
        v4 web placed b on h1
    snapshot web at v4
    commit web: 3 accepted, 0 rejected
      accepted move a to h2
        v6 web moved a from h1 to h2
      accepted remove b
        v7 web removed b from h1
      accepted place c on h1
        v8 web placed c on h1
    """
  with_scripts(each(Checkpoints.all), () => { expect_run(source, 0, expected) })
}

test "a cut in capacity names a rack only if it gave the host a new one" with scenarios {
  source = """
    host h1 rack=r1 memory=16 cpus=8
    snapshot web
    host h1 rack=r3 memory=16 cpus=8
    host h1 rack=r3 memory=12 cpus=8
    host h1 rack=r2 memory=8 cpus=8
    commit web
      place big on h1 memory=14 cpus=2
      place small on h1 memory=8 cpus=2
    end
    """
  expected = """
    snapshot web at v1
    commit web: 1 accepted, 1 rejected
      rejected place big on h1
        h1 is short of memory: 14 needed, 8 available
          spoiled by v3 host h1 was set to memory=12 cpus=8
          spoiled by v4 host h1 was set to rack=r2 memory=8 cpus=8
      accepted place small on h1
        v5 web placed small on h1
    """
  with_scripts(each(Checkpoints.all), () => { expect_run(source, 1, expected) })
}

test "a host's machines keep nobody out of the rack that it has left" with scenarios {
  source = """
    host h1 rack=r1 memory=16 cpus=8
    host h2 rack=r1 memory=16 cpus=8
    snapshot web
    commit web
      place db1 on h1 memory=4 cpus=2 apart=db
    end
    host h1 rack=r2 memory=16 cpus=8
    snapshot web
    commit web
      place db2 on h2 memory=4 cpus=2 apart=db
    end
    show
    """
  expected = """
    snapshot web at v2
    commit web: 1 accepted, 0 rejected
      accepted place db1 on h1
        v3 web placed db1 on h1
    snapshot web at v4
    commit web: 1 accepted, 0 rejected
      accepted place db2 on h2
        v5 web placed db2 on h2
    fleet at v5
      host h1 rack=r2 memory=4/16 cpus=2/8
        machine db1 memory=4 cpus=2 priority=0 apart=db owner=web
      host h2 rack=r1 memory=4/16 cpus=2/8
        machine db2 memory=4 cpus=2 priority=0 apart=db owner=web
    """
  with_scripts(each(Checkpoints.all), () => { expect_run(source, 0, expected) })
}

// The rival `a` is on h2, in another rack than h1, when `web` takes its snapshot at v3.
const rival_elsewhere = """
  host h1 rack=r1 memory=8 cpus=8
  host h2 rack=r2 memory=8 cpus=8
  snapshot batch
  commit batch
    place a on h2 memory=1 cpus=1 apart=db
  end
  snapshot web
  """

test "renaming a rack doesn't hide the new rack that spoiled a plan" with scenarios {
  changes = """
    host h2 rack=r1 memory=8 cpus=8
    host h1 rack=east memory=8 cpus=8
    host h2 rack=east memory=8 cpus=8
    """
  plan = """
    commit web
      place b on h1 memory=1 cpus=1 apart=db
      group pair
        place c on h1 memory=1 cpus=1 apart=cache
        place d on h2 memory=1 cpus=1 apart=cache
      end
    end
    """
  expected = """
    commit web: 0 accepted, 2 rejected
      rejected place b on h1
        b would share rack east with a, and both are apart=db
          spoiled by v4 host h2 was set to rack=r1 memory=8 cpus=8
      rejected group pair
        d would share rack east with c, and both are apart=cache
          spoiled by v4 host h2 was set to rack=r1 memory=8 cpus=8
    """
  expect_last_report([rival_elsewhere, changes, plan], expected)
}

test "renumbering racks doesn't hide a rival's move" with scenarios {
  changes = """
    snapshot batch
    commit batch
      move a to h1
    end
    host h2 rack=r3 memory=8 cpus=8
    host h1 rack=r2 memory=8 cpus=8
    """
  plan = "commit web\nplace b on h1 memory=1 cpus=1 apart=db\nend"
  expected = """
    commit web: 0 accepted, 1 rejected
      rejected place b on h1
        b would share rack r2 with a, and both are apart=db
          spoiled by v4 batch moved a from h2 to h1
    """
  expect_last_report([rival_elsewhere, changes, plan], expected)
}

test "a host that leaves and comes back is blamed for its return, though the rack is then renamed"
    with scenarios {
  changes = """
    host h2 rack=r1 memory=8 cpus=8
    host h2 rack=r2 memory=8 cpus=8
    host h2 rack=r1 memory=8 cpus=8
    host h1 rack=east memory=8 cpus=8
    host h2 rack=east memory=8 cpus=8
    """
  plan = "commit web\nplace b on h1 memory=1 cpus=1 apart=db\nend"
  expected = """
    commit web: 0 accepted, 1 rejected
      rejected place b on h1
        b would share rack east with a, and both are apart=db
          spoiled by v6 host h2 was set to rack=r1 memory=8 cpus=8
    """
  expect_last_report([rival_elsewhere, changes, plan], expected)
}

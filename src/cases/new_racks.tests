// A `host` line may give a host a new rack.
import server/scenarios { CommandResult, run_command }
import ../main { Checkpoints }
import ../script { ScriptError }
import ./helpers { expect_run, transcript, with_scripts }

test "a host's new rack lasts from run to run, and an earlier snapshot shows the old one"
    with scenarios {
  first = """
    host h1 rack=r1 memory=16 cpus=8
    host h2 rack=r2 memory=16 cpus=8
    snapshot web
    commit web
      place api on h1 memory=6 cpus=2 protected
    end
    snapshot batch
    host h1 rack=r2 memory=16 cpus=8
    host h1 rack=r2 memory=16 cpus=8
    show
    """
  first_report = """
    snapshot web at v2
    commit web: 1 accepted, 0 rejected
      accepted place api on h1
        v3 web placed api on h1
    snapshot batch at v3
    fleet at v4
      host h1 rack=r2 memory=6/16 cpus=2/8
        machine api memory=6 cpus=2 priority=0 protected owner=web
      host h2 rack=r2 memory=0/16 cpus=0/8
    snapshot batch at v3
    """
  second = """
    show batch
    host h1 rack=r9 memory=12 cpus=8
    show
    """
  seen = """
    fleet at v3
      host h1 rack=r1 memory=6/16 cpus=2/8
        machine api memory=6 cpus=2 priority=0 protected owner=web
      host h2 rack=r2 memory=0/16 cpus=0/8
    """
  shown = """
    fleet at v5
      host h1 rack=r9 memory=6/12 cpus=2/8
        machine api memory=6 cpus=2 priority=0 protected owner=web
      host h2 rack=r2 memory=0/16 cpus=0/8
    snapshot batch at v3
    """
  mistake = """
    host h2 rack=r3 memory=16 cpus=8
    host h1 rack=r1 memory=4 cpus=8
    """
  with_scripts(each(Checkpoints.all), () => {
    expect_run(first, 0, first_report)
    expect_run(second, 0, "{seen}\n{shown}")
    expect run_command("run db", input: mistake) == CommandResult {
      exit_code: 2,
      stderr: "fleet: line 2: the host's machines need more than that. Nothing was stored\n",
    }

    expect_run("show", 0, shown)
  })
}

test "a new rack is refused if it would bring rivals together, but not if one of them waits" {
  rivals = """
    snapshot s
    commit s
      place a on h1 memory=8 cpus=1 apart=db
      place b on h2 memory=1 cpus=1 priority=9 apart=db
    end
    """
  joining = "host h2 rack=r1 memory=8 cpus=4"
  expect transcript("{rivals}\n{joining}") fails ScriptError {
    line: 8,
    message: "b would share rack r1 with a, and both are apart=db",
  }

  eviction = "snapshot s\ncommit s\nplace c on h1 memory=1 cpus=1 priority=1 evict\nend"
  expect transcript("{rivals}\n{eviction}\n{joining}\nshow").text.contains("host h2 rack=r1")
}

test "a plan may move and remove the machines of a host that has since changed its rack"
    with scenarios {
  source = """
    host h1 rack=r1 memory=16 cpus=8
    host h2 rack=r2 memory=16 cpus=8
    snapshot web
    commit web
      place a on h1 memory=2 cpus=1
      place b on h1 memory=2 cpus=1
    end
    snapshot web
    host h1 rack=r3 memory=16 cpus=8
    commit web
      move a to h2
      remove b
      place c on h1 memory=16 cpus=8
    end
    """
  expected = """
    snapshot web at v2
    commit web: 2 accepted, 0 rejected
      accepted place a on h1
        v3 web placed a on h1
      accepted place b on h1
        v4 web placed b on h1
    snapshot web at v4
    commit web: 3 accepted, 0 rejected
      accepted move a to h2
        v6 web moved a from h1 to h2
      accepted remove b
        v7 web removed b from h1
      accepted place c on h1
        v8 web placed c on h1
    """
  with_scripts(each(Checkpoints.all), () => { expect_run(source, 0, expected) })
}

test "a host's machines keep nobody out of the rack that it has left" with scenarios {
  source = """
    host h1 rack=r1 memory=16 cpus=8
    host h2 rack=r1 memory=16 cpus=8
    snapshot web
    commit web
      place db1 on h1 memory=4 cpus=2 apart=db
    end
    host h1 rack=r2 memory=16 cpus=8
    snapshot web
    commit web
      place db2 on h2 memory=4 cpus=2 apart=db
    end
    show
    """
  expected = """
    snapshot web at v2
    commit web: 1 accepted, 0 rejected
      accepted place db1 on h1
        v3 web placed db1 on h1
    snapshot web at v4
    commit web: 1 accepted, 0 rejected
      accepted place db2 on h2
        v5 web placed db2 on h2
    fleet at v5
      host h1 rack=r2 memory=4/16 cpus=2/8
        machine db1 memory=4 cpus=2 priority=0 apart=db owner=web
      host h2 rack=r1 memory=4/16 cpus=2/8
        machine db2 memory=4 cpus=2 priority=0 apart=db owner=web
    """
  with_scripts(each(Checkpoints.all), () => { expect_run(source, 0, expected) })
}

test "a cut in capacity names a rack only if it gave the host a new one" with scenarios {
  source = """
    host h1 rack=r1 memory=16 cpus=8
    snapshot web
    host h1 rack=r3 memory=16 cpus=8
    host h1 rack=r3 memory=12 cpus=8
    host h1 rack=r2 memory=8 cpus=8
    commit web
      place big on h1 memory=14 cpus=2
      place small on h1 memory=8 cpus=2
    end
    """
  expected = """
    snapshot web at v1
    commit web: 1 accepted, 1 rejected
      rejected place big on h1
        h1 is short of memory: 14 needed, 8 available
          spoiled by v3 host h1 was set to memory=12 cpus=8
          spoiled by v4 host h1 was set to rack=r2 memory=8 cpus=8
      accepted place small on h1
        v5 web placed small on h1
    """
  with_scripts(each(Checkpoints.all), () => { expect_run(source, 1, expected) })
}

// Which parts of a plan are accepted, and what they evict.
import server/scenarios { CommandResult, run_command }
import ./helpers { expect_run, with_scripts }

// This is the example in README.md.
test "a stale plan keeps the parts that still fit, and uses up its snapshot" with scenarios {
  source = """
    host h1 rack=r1 memory=16 cpus=8
    host h2 rack=r2 memory=16 cpus=8
    snapshot web
    snapshot batch

    commit batch
      place index on h1 memory=10 cpus=2 protected
      place crunch on h2 memory=12 cpus=4
    end

    commit web
      group db evict
        place db1 on h1 memory=8 cpus=2 priority=10 apart=db
        place db2 on h2 memory=8 cpus=2 priority=10 apart=db
      end
      place cache on h1 memory=4 cpus=1
      place api on h2 memory=6 cpus=2 priority=5 evict
    end
    """
  expected = """
    snapshot web at v2
    snapshot batch at v2
    commit batch: 2 accepted, 0 rejected
      accepted place index on h1
        v3 batch placed index on h1
      accepted place crunch on h2
        v4 batch placed crunch on h2
    commit web: 2 accepted, 1 rejected
      rejected group db
        h1 is short of memory: 8 needed, 6 available
          spoiled by v3 batch placed index on h1
      accepted place cache on h1
        v5 web placed cache on h1
      accepted place api on h2
        v6 web placed api on h2
        v7 web evicted crunch from h2
    """
  with_scripts(() => {
    expect_run(source, 1, expected)
    again = "commit web\n  place cache on h1 memory=4 cpus=1\nend\n"
    expect run_command("run db", input: again) == CommandResult {
      exit_code: 2,
      stderr: "fleet: line 1: web has no snapshot. Nothing was stored\n",
    }
  })
}

test "a group swaps rivals between full hosts, which still can't share a rack" with scenarios {
  source = """
    host h1 rack=r1 memory=8 cpus=8
    host h2 rack=r2 memory=8 cpus=8
    snapshot web
    commit web
      place a on h1 memory=8 cpus=8 apart=db
      place b on h2 memory=8 cpus=8 apart=db
    end
    snapshot web
    commit web
      group swap
        move a to h2
        move b to h1
      end
    end
    show
    """
  expected = """
    snapshot web at v2
    commit web: 2 accepted, 0 rejected
      accepted place a on h1
        v3 web placed a on h1
      accepted place b on h2
        v4 web placed b on h2
    snapshot web at v4
    commit web: 1 accepted, 0 rejected
      accepted group swap
        v5 web moved a from h1 to h2
        v6 web moved b from h2 to h1
    fleet at v6
      host h1 rack=r1 memory=8/8 cpus=8/8
        machine b memory=8 cpus=8 priority=0 apart=db owner=web
      host h2 rack=r2 memory=8/8 cpus=8/8
        machine a memory=8 cpus=8 priority=0 apart=db owner=web
    """
  with_scripts(() => {
    expect_run(source, 0, expected)
    expect run_command("run db", input: "host h2 rack=r1 memory=8 cpus=8\n") == CommandResult {
      exit_code: 2,
      stderr: "fleet: line 1: a would share rack r1 with b, and both are apart=db. Nothing was stored\n",
    }
  })
}

test "a group evicts only below its lowest priority, and victims go by priority and name"
    with scenarios {
  source = """
    host h1 rack=r1 memory=8 cpus=8
    host h2 rack=r2 memory=8 cpus=8
    snapshot batch
    commit batch
      place c on h1 memory=2 cpus=1 priority=1
      place b on h1 memory=2 cpus=1 priority=1
      place a on h1 memory=2 cpus=1 priority=-1
      place d on h1 memory=2 cpus=1 priority=5
    end
    snapshot web
    commit web
      group low evict
        place x on h1 memory=4 cpus=1 priority=9
        place y on h2 memory=1 cpus=1 priority=1
      end
      place z on h1 memory=4 cpus=1 priority=9 evict
    end
    snapshot batch
    """
  expected = """
    snapshot batch at v2
    commit batch: 4 accepted, 0 rejected
      accepted place c on h1
        v3 batch placed c on h1
      accepted place b on h1
        v4 batch placed b on h1
      accepted place a on h1
        v5 batch placed a on h1
      accepted place d on h1
        v6 batch placed d on h1
    snapshot web at v6
    commit web: 1 accepted, 1 rejected
      rejected group low
        h1 is short of memory: 4 needed, 2 available
          no change since the snapshot is to blame
      accepted place z on h1
        v7 web placed z on h1
        v8 web evicted c from h1
        v9 web evicted a from h1
    snapshot batch at v9
      waiting c memory=2 cpus=1 priority=1 owner=batch
        v8 web evicted c from h1
      waiting a memory=2 cpus=1 priority=-1 owner=batch
        v9 web evicted a from h1
    """
  with_scripts(() => expect_run(source, 1, expected))
}

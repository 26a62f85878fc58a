// Who may touch a machine, and how an evicted one waits for its owner.
import server/scenarios { CommandResult, run_command }
import ../main { Checkpoints }
import ./helpers { expect_run, transcript, with_scripts }

test "another's protected machine is refused as that, unless it has changed since the snapshot" {
  source = """
    snapshot ann
    snapshot early
    commit ann
      place vault on h1 memory=1 cpus=1 protected
    end
    commit early
      remove vault
    end
    snapshot bob
    commit bob
      remove vault
      move vault to h2
      place vault on h2 memory=1 cpus=1
    end
    """
  expected = """
    commit early: 0 accepted, 1 rejected
      rejected remove vault
        machine vault has changed since the snapshot
          spoiled by v3 ann placed vault on h1
    snapshot bob at v3
    commit bob: 0 accepted, 3 rejected
      rejected remove vault
        machine vault belongs to ann
          no change since the snapshot is to blame
      rejected move vault to h2
        machine vault belongs to ann
          no change since the snapshot is to blame
      rejected place vault on h2
        there's already a machine vault
          follows from rejected part 1: remove vault
    """
  expect transcript(source).text.ends_with("{expected}\n")
}

test "evicted machines wait, oldest first, and each snapshot lists its scheduler's own" {
  source = """
    snapshot ann
    commit ann
      place z on h1 memory=8 cpus=1 apart=db
      place a on h2 memory=4 cpus=1 priority=1
    end
    snapshot bob
    commit bob
      place m on h1 memory=8 cpus=1 priority=1 apart=db evict
    end
    snapshot mid
    snapshot cy
    commit cy
      place x on h1 memory=8 cpus=1 priority=2 evict
      place y on h2 memory=8 cpus=1 priority=2 evict
      place z on h1 memory=0 cpus=0
    end
    snapshot ann
    show mid
    abort mid
    show
    """
  expected = """
      rejected place z on h1
        there's already a machine z
          no change since the snapshot is to blame
    snapshot ann at v10
      waiting z memory=8 cpus=1 priority=0 apart=db owner=ann
        v6 bob evicted z from h1
      waiting a memory=4 cpus=1 priority=1 owner=ann
        v10 cy evicted a from h2
    fleet at v6
      host h1 rack=r1 memory=8/8 cpus=1/4
        machine m memory=8 cpus=1 priority=1 apart=db owner=bob
      host h2 rack=r2 memory=4/8 cpus=1/4
        machine a memory=4 cpus=1 priority=1 owner=ann
      waiting z memory=8 cpus=1 priority=0 apart=db owner=ann
        v6 bob evicted z from h1
    fleet at v10
      host h1 rack=r1 memory=8/8 cpus=1/4
        machine x memory=8 cpus=1 priority=2 owner=cy
      host h2 rack=r2 memory=8/8 cpus=1/4
        machine y memory=8 cpus=1 priority=2 owner=cy
      waiting z memory=8 cpus=1 priority=0 apart=db owner=ann
        v6 bob evicted z from h1
      waiting m memory=8 cpus=1 priority=1 apart=db owner=bob
        v8 cy evicted m from h1
      waiting a memory=4 cpus=1 priority=1 owner=ann
        v10 cy evicted a from h2
    snapshot ann at v10
    """
  expect transcript(source).text.ends_with("{expected}\n")
}

test "evicted machines wait from run to run, until their owner deals with them" with scenarios {
  evict = """
    host h1 rack=r1 memory=16 cpus=8
    host h2 rack=r2 memory=16 cpus=8
    snapshot batch
    commit batch
      place crunch on h2 memory=12 cpus=4 apart=job
      place aux on h1 memory=10 cpus=2 priority=1
      place index on h1 memory=2 cpus=1 protected
    end
    snapshot audit
    snapshot web
    commit web
      place api on h2 memory=6 cpus=2 priority=5 apart=job evict
      place db on h1 memory=8 cpus=2 priority=5 evict
    end
    snapshot web
    snapshot batch
    show audit
    abort audit
    abort web
    abort batch
    """
  evict_report = """
    snapshot batch at v2
    commit batch: 3 accepted, 0 rejected
      accepted place crunch on h2
        v3 batch placed crunch on h2
      accepted place aux on h1
        v4 batch placed aux on h1
      accepted place index on h1
        v5 batch placed index on h1
    snapshot audit at v5
    snapshot web at v5
    commit web: 2 accepted, 0 rejected
      accepted place api on h2
        v6 web placed api on h2
        v7 web evicted crunch from h2
      accepted place db on h1
        v8 web placed db on h1
        v9 web evicted aux from h1
    snapshot web at v9
    snapshot batch at v9
      waiting crunch memory=12 cpus=4 priority=0 apart=job owner=batch
        v7 web evicted crunch from h2
      waiting aux memory=10 cpus=2 priority=1 owner=batch
        v9 web evicted aux from h1
    fleet at v5
      host h1 rack=r1 memory=12/16 cpus=3/8
        machine aux memory=10 cpus=2 priority=1 owner=batch
        machine index memory=2 cpus=1 priority=0 protected owner=batch
      host h2 rack=r2 memory=12/16 cpus=4/8
        machine crunch memory=12 cpus=4 priority=0 apart=job owner=batch
    """
  refuse = """
    snapshot web
    commit web
      place crunch on h1 memory=1 cpus=1
      move aux to h2
      remove index
    end
    snapshot batch
    commit batch
      group both
        move aux to h2
        move crunch to h1
      end
    end
    snapshot batch
    """
  refuse_report = """
    snapshot web at v9
    commit web: 0 accepted, 3 rejected
      rejected place crunch on h1
        there's already a machine crunch
          no change since the snapshot is to blame
      rejected move aux to h2
        machine aux belongs to batch
          no change since the snapshot is to blame
      rejected remove index
        machine index belongs to batch
          no change since the snapshot is to blame
    snapshot batch at v9
      waiting crunch memory=12 cpus=4 priority=0 apart=job owner=batch
        v7 web evicted crunch from h2
      waiting aux memory=10 cpus=2 priority=1 owner=batch
        v9 web evicted aux from h1
    commit batch: 0 accepted, 1 rejected
      rejected group both
        h1 is short of memory: 12 needed, 6 available
          no change since the snapshot is to blame
    snapshot batch at v9
      waiting crunch memory=12 cpus=4 priority=0 apart=job owner=batch
        v7 web evicted crunch from h2
      waiting aux memory=10 cpus=2 priority=1 owner=batch
        v9 web evicted aux from h1
    """
  restart = """
    snapshot web
    commit batch
      move aux to h2
      remove crunch
      place crunch on h1 memory=1 cpus=1
      move index to h2
    end
    show web
    commit web
      place cache on h2 memory=4 cpus=1
    end
    snapshot batch
    """
  restart_report = """
    snapshot web at v9
    commit batch: 3 accepted, 1 rejected
      accepted move aux to h2
        v10 batch restarted aux on h2
      accepted remove crunch
        v11 batch removed crunch
      accepted place crunch on h1
        v12 batch placed crunch on h1
      rejected move index to h2
        h2 is short of memory: 2 needed, 0 available
          spoiled by v10 batch restarted aux on h2
    fleet at v9
      host h1 rack=r1 memory=10/16 cpus=3/8
        machine db memory=8 cpus=2 priority=5 owner=web
        machine index memory=2 cpus=1 priority=0 protected owner=batch
      host h2 rack=r2 memory=6/16 cpus=2/8
        machine api memory=6 cpus=2 priority=5 apart=job owner=web
      waiting crunch memory=12 cpus=4 priority=0 apart=job owner=batch
        v7 web evicted crunch from h2
      waiting aux memory=10 cpus=2 priority=1 owner=batch
        v9 web evicted aux from h1
    commit web: 0 accepted, 1 rejected
      rejected place cache on h2
        h2 is short of memory: 4 needed, 0 available
          spoiled by v10 batch restarted aux on h2
    snapshot batch at v12
    """
  with_scripts(each(Checkpoints.all), () => {
    expect_run(evict, 0, evict_report)
    expect_run(refuse, 1, refuse_report)
    expect_run(restart, 1, restart_report)
  })
}

test "a restart can evict, and a commit can't remove another's machine that it has evicted"
    with scenarios {
  source = """
    host h1 rack=r1 memory=16 cpus=8
    host h2 rack=r2 memory=16 cpus=8
    snapshot batch
    commit batch
      place low on h1 memory=12 cpus=2 priority=1
      place mid on h2 memory=12 cpus=2 priority=2
    end
    snapshot web
    commit web
      move low to h1
      place api on h2 memory=12 cpus=2 priority=9 evict
      remove mid
    end
    snapshot batch
    commit batch
      move mid to h1 evict
      move low to h2 evict
    end
    snapshot batch
    """
  expected = """
    snapshot batch at v2
    commit batch: 2 accepted, 0 rejected
      accepted place low on h1
        v3 batch placed low on h1
      accepted place mid on h2
        v4 batch placed mid on h2
    snapshot web at v4
    commit web: 2 accepted, 1 rejected
      accepted move low to h1
      accepted place api on h2
        v5 web placed api on h2
        v6 web evicted mid from h2
      rejected remove mid
        machine mid belongs to batch
          spoiled by v6 web evicted mid from h2
    snapshot batch at v6
      waiting mid memory=12 cpus=2 priority=2 owner=batch
        v6 web evicted mid from h2
    commit batch: 1 accepted, 1 rejected
      accepted move mid to h1
        v7 batch restarted mid on h1
        v8 batch evicted low from h1
      rejected move low to h2
        h2 is short of memory: 12 needed, 4 available
          no change since the snapshot is to blame
    snapshot batch at v8
      waiting low memory=12 cpus=2 priority=1 owner=batch
        v8 batch evicted low from h1
    """
  shown = """
    fleet at v8
      host h1 rack=r1 memory=12/16 cpus=2/8
        machine mid memory=12 cpus=2 priority=2 owner=batch
      host h2 rack=r2 memory=12/16 cpus=2/8
        machine api memory=12 cpus=2 priority=9 owner=web
      waiting low memory=12 cpus=2 priority=1 owner=batch
        v8 batch evicted low from h1
    snapshot batch at v8
    """
  with_scripts(each(Checkpoints.all), () => {
    expect_run(source, 1, expected)
    expect run_command("show db") == CommandResult { exit_code: 0, stdout: "{shown}\n" }
  })
}

test "an eviction is a change, and a waiting machine shows its latest" with scenarios {
  source = """
    host h1 rack=r1 memory=16 cpus=8
    host h2 rack=r2 memory=16 cpus=8
    snapshot batch
    commit batch
      place a on h1 memory=10 cpus=2
      place b on h2 memory=2 cpus=1
    end
    snapshot batch
    snapshot web
    commit web
      place api on h1 memory=10 cpus=2 priority=5 evict
      move b to h1
    end
    commit batch
      move a to h2
    end
    snapshot batch
    commit batch
      move a to h2
    end
    snapshot web
    commit web
      place api2 on h2 memory=10 cpus=2 priority=5 evict
    end
    show
    """
  expected = """
    snapshot batch at v2
    commit batch: 2 accepted, 0 rejected
      accepted place a on h1
        v3 batch placed a on h1
      accepted place b on h2
        v4 batch placed b on h2
    snapshot batch at v4
    snapshot web at v4
    commit web: 2 accepted, 0 rejected
      accepted place api on h1
        v5 web placed api on h1
        v6 web evicted a from h1
      accepted move b to h1
        v7 web moved b from h2 to h1
    commit batch: 0 accepted, 1 rejected
      rejected move a to h2
        machine a has changed since the snapshot
          spoiled by v6 web evicted a from h1
    snapshot batch at v7
      waiting a memory=10 cpus=2 priority=0 owner=batch
        v6 web evicted a from h1
    commit batch: 1 accepted, 0 rejected
      accepted move a to h2
        v8 batch restarted a on h2
    snapshot web at v8
    commit web: 1 accepted, 0 rejected
      accepted place api2 on h2
        v9 web placed api2 on h2
        v10 web evicted a from h2
    fleet at v10
      host h1 rack=r1 memory=12/16 cpus=3/8
        machine api memory=10 cpus=2 priority=5 owner=web
        machine b memory=2 cpus=1 priority=0 owner=batch
      host h2 rack=r2 memory=10/16 cpus=2/8
        machine api2 memory=10 cpus=2 priority=5 owner=web
      waiting a memory=10 cpus=2 priority=0 owner=batch
        v10 web evicted a from h2
    """
  with_scripts(each(Checkpoints.all), () => { expect_run(source, 1, expected) })
}

test "a foreign machine ranks as a missing one, and a plan can restart what it has evicted"
    with scenarios {
  source = """
    host h1 rack=r1 memory=16 cpus=8
    host h2 rack=r2 memory=16 cpus=8
    snapshot batch
    commit batch
      place vault on h1 memory=4 cpus=1 protected
      place old on h1 memory=10 cpus=2
    end
    snapshot web
    commit web
      group grab
        move vault to nowhere
        place huge on h2 memory=99 cpus=1
        move ghost to h2
      end
    end
    snapshot batch
    commit batch
      place new on h1 memory=10 cpus=2 priority=3 evict
      move old to h2
      remove vault
    end
    snapshot batch
    show
    """
  expected = """
    snapshot batch at v2
    commit batch: 2 accepted, 0 rejected
      accepted place vault on h1
        v3 batch placed vault on h1
      accepted place old on h1
        v4 batch placed old on h1
    snapshot web at v4
    commit web: 0 accepted, 1 rejected
      rejected group grab
        machine vault belongs to batch
          no change since the snapshot is to blame
        there's no machine ghost
          no change since the snapshot is to blame
    snapshot batch at v4
    commit batch: 3 accepted, 0 rejected
      accepted place new on h1
        v5 batch placed new on h1
        v6 batch evicted old from h1
      accepted move old to h2
        v7 batch restarted old on h2
      accepted remove vault
        v8 batch removed vault from h1
    snapshot batch at v8
    fleet at v8
      host h1 rack=r1 memory=10/16 cpus=2/8
        machine new memory=10 cpus=2 priority=3 owner=batch
      host h2 rack=r2 memory=10/16 cpus=2/8
        machine old memory=10 cpus=2 priority=0 owner=batch
    snapshot batch at v8
    """
  with_scripts(each(Checkpoints.all), () => { expect_run(source, 1, expected) })
}

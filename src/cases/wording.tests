// The wording and layout of reports.
import ../session { Transcript }
import ./helpers { transcript }

test "every kind of change and obstacle is reported" {
  source = """
    snapshot ann
    commit ann
      place a on h1 memory=1 cpus=1
      place b on h1 memory=1 cpus=1
      place low on h2 memory=8 cpus=1
    end
    snapshot ann
    snapshot bob
    commit bob
      group g evict
        place db on h2 memory=1 cpus=1 priority=1 apart=db protected
        remove a
      end
      move b to h2
    end
    host h1 rack=r1 memory=8 cpus=2
    commit ann
      move b to h1
      place db on h1 memory=1 cpus=1
      place c on h1 memory=9 cpus=3
      place d on h2 memory=0 cpus=1 apart=db
      group g
        remove e
        place f on h3 memory=1 cpus=1
      end
    end
    """
  expected = """
    snapshot ann at v2
    commit ann: 3 accepted, 0 rejected
      accepted place a on h1
        v3 ann placed a on h1
      accepted place b on h1
        v4 ann placed b on h1
      accepted place low on h2
        v5 ann placed low on h2
    snapshot ann at v5
    snapshot bob at v5
    commit bob: 2 accepted, 0 rejected
      accepted group g
        v6 bob placed db on h2
        v7 bob removed a from h1
        v8 bob evicted low from h2
      accepted move b to h2
        v9 bob moved b from h1 to h2
    commit ann: 0 accepted, 5 rejected
      rejected move b to h1
        machine b has changed since the snapshot
          spoiled by v9 bob moved b from h1 to h2
      rejected place db on h1
        there's already a machine db
          spoiled by v6 bob placed db on h2
      rejected place c on h1
        h1 is short of memory: 9 needed, 8 available
          no change since the snapshot is to blame
        h1 is short of cpus: 3 needed, 2 available
          spoiled by v10 host h1 was set to memory=8 cpus=2
      rejected place d on h2
        d would share rack r2 with db, and both are apart=db
          spoiled by v6 bob placed db on h2
      rejected group g
        there's no machine e
          no change since the snapshot is to blame
        there's no host h3
          no change since the snapshot is to blame
    """
  expect transcript(source) == Transcript { text: "{expected}\n", has_rejections: true }
}

test "show gives the fleet, or a scheduler's snapshot of it" {
  source = """
    snapshot bob
    snapshot ann
    commit ann
      place b on h1 memory=1 cpus=1 priority=-2 apart=y,x protected
      place a on h1 memory=2 cpus=1
    end
    show
    show bob
    """
  expected = """
    fleet at v4
      host h1 rack=r1 memory=3/8 cpus=2/4
        machine a memory=2 cpus=1 priority=0 owner=ann
        machine b memory=1 cpus=1 priority=-2 apart=x,y protected owner=ann
      host h2 rack=r2 memory=0/8 cpus=0/4
    snapshot bob at v2
    fleet at v2
      host h1 rack=r1 memory=0/8 cpus=0/4
      host h2 rack=r2 memory=0/8 cpus=0/4
    """
  shown = transcript(source)
  expect shown.text.ends_with("{expected}\n") and not shown.has_rejections
}

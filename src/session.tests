import ./cases/helpers { transcript }
import ./samples { nothing_to_blame }

test "every kind of change and obstacle is reported" {
  source = """
    snapshot ann
    commit ann
      place a on h1 memory=1 cpus=1
      place b on h1 memory=1 cpus=1
      place low on h2 memory=8 cpus=1
    end
    snapshot ann
    snapshot bob
    commit bob
      group g evict
        place db on h2 memory=1 cpus=1 priority=1 apart=db protected
        remove a
      end
      move b to h2
    end
    host h1 rack=r1 memory=8 cpus=2
    commit ann
      move b to h1
      place db on h1 memory=1 cpus=1
      place c on h1 memory=9 cpus=3
      place d on h2 memory=0 cpus=1 apart=db
      group g
        remove e
        place f on h3 memory=1 cpus=1
      end
    end
    """
  expected = """
    snapshot ann at v2
    commit ann: 3 accepted, 0 rejected
      accepted place a on h1
        v3 ann placed a on h1
      accepted place b on h1
        v4 ann placed b on h1
      accepted place low on h2
        v5 ann placed low on h2
    snapshot ann at v5
    snapshot bob at v5
    commit bob: 2 accepted, 0 rejected
      accepted group g
        v6 bob placed db on h2
        v7 bob removed a from h1
        v8 bob evicted low from h2
      accepted move b to h2
        v9 bob moved b from h1 to h2
    commit ann: 0 accepted, 5 rejected
      rejected move b to h1
        machine b has changed since the snapshot
          spoiled by v9 bob moved b from h1 to h2
      rejected place db on h1
        there's already a machine db
          spoiled by v6 bob placed db on h2
      rejected place c on h1
        h1 is short of memory: 9 needed, 8 available
          no change since the snapshot is to blame
        h1 is short of cpus: 3 needed, 2 available
          spoiled by v10 host h1 was set to memory=8 cpus=2
      rejected place d on h2
        d would share rack r2 with db, and both are apart=db
          spoiled by v6 bob placed db on h2
      rejected group g
        there's no machine e
          no change since the snapshot is to blame
        there's no host h3
          no change since the snapshot is to blame
    """
  expect transcript(source) == Transcript { text: "{expected}\n", has_rejections: true }
}

test "show gives the fleet, or a scheduler's snapshot of it" {
  source = """
    snapshot bob
    snapshot ann
    commit ann
      place b on h1 memory=1 cpus=1 priority=-2 apart=y,x protected
      place a on h1 memory=2 cpus=1
    end
    show
    show bob
    """
  expected = """
    fleet at v4
      host h1 rack=r1 memory=3/8 cpus=2/4
        machine a memory=2 cpus=1 priority=0 owner=ann
        machine b memory=1 cpus=1 priority=-2 apart=x,y protected owner=ann
      host h2 rack=r2 memory=0/8 cpus=0/4
    snapshot bob at v2
    fleet at v2
      host h1 rack=r1 memory=0/8 cpus=0/4
      host h2 rack=r2 memory=0/8 cpus=0/4
    """
  shown = transcript(source)
  expect shown.text.ends_with("{expected}\n") and not shown.has_rejections
}

// Commits `placed`, and then `plan` from a snapshot that `rival` has made stale. Returns the lines
// under the reasons of the last part that was rejected.
fn last_blame(placed: Str, plan: Str, rival: Str = "") -> List<Text> {
  source = """
    snapshot me
    commit me
      {placed}
    end
    snapshot me
    snapshot rival
    commit rival
      {rival}
    end
    commit me
      {plan}
    end
    """
  text = transcript(source).text
  lines = text.lines()
  last =
    lines.find_last_where(line => line.starts_with("  rejected")) else panic("nothing was rejected")
  lines[last..].filter(line => line.starts_with("      ")).map(line => Text(line.trim()))
}

test "each part that a reason follows from is listed once, in plan order, and an unknown host is elsewhere" {
  placed = """
    place a on h1 memory=2 cpus=1
    place b on h1 memory=2 cpus=1
    place c on h1 memory=2 cpus=1
    """
  plan = """
    move c to h8
    move c to h9
    group g
      remove a
      move b to h9
    end
    place big on h1 memory=8 cpus=1
    """
  expect last_blame(placed, plan)
    == ["follows from rejected part 2: move c to h9", "follows from rejected part 3: group g"]
}

test "a machine that has arrived, and would have left, counts once" {
  (placed, rival) = ("place a on h1 memory=2 cpus=1", "place b on h1 memory=3 cpus=1")
  expect last_blame(placed, "remove b\nplace big on h1 memory=6 cpus=1", rival)
    == ["spoiled by v4 rival placed b on h1", "follows from rejected part 1: remove b"]
  expect last_blame(placed, "remove b\nplace big on h1 memory=7 cpus=1", rival)
    == [nothing_to_blame]
}

test "a machine that the part may evict, or names itself, isn't followed" {
  placed = "place a on h1 memory=4 cpus=1"
  last = each(
    "place big on h1 memory=9 cpus=1 priority=1 evict",
    "group g\nmove a to h1\nplace big on h1 memory=8 cpus=1\nend",
  )
  expect last_blame(placed, "move a to h9\n{last}") == [nothing_to_blame]
}

test "an eviction that an earlier part might have made isn't traced" {
  plan = """
    place high on h1 memory=4 cpus=1 priority=1 evict
    place small on h1 memory=4 cpus=0
    """
  (placed, rival) = ("place low on h1 memory=8 cpus=0", "place x on h1 memory=0 cpus=4 protected")
  expect last_blame(placed, plan, rival) == [nothing_to_blame]
}

test "a missing machine follows from its placement, though another commit has used the name" {
  plan = "place a on h1 memory=1 cpus=1\n{each("move a to h2", "remove a")}"
  rival = """
    place a on h2 memory=1 cpus=1
    remove a
    place x on h1 memory=8 cpus=1
    """
  expect last_blame("", plan, rival) == [
    "spoiled by v3 rival placed a on h2",
    "spoiled by v4 rival removed a from h2",
    "follows from rejected part 1: place a on h1",
  ]
}

test "a changed machine is blamed on its changes alone, unless it has gone" {
  (placed, plan) = ("place a on h1 memory=1 cpus=1", "place a on h9 memory=1 cpus=1\nmove a to h2")
  expect last_blame(placed, plan, "move a to h2") == ["spoiled by v4 rival moved a from h1 to h2"]
  expect last_blame(placed, plan, "remove a")
    == ["spoiled by v4 rival removed a from h1", "follows from rejected part 1: place a on h9"]
}

test "a moved machine's own size isn't traced to its failed replacement" {
  placed = "place a on h1 memory=8 cpus=1\nplace b on h2 memory=4 cpus=1"
  plan = """
    group g
      remove a
      place x on h9 memory=1 cpus=1
    end
    place a on h1 memory=1 cpus=1
    move a to h2
    """
  expect last_blame(placed, plan) == [nothing_to_blame]
}

test "a reason doesn't follow from a part of an earlier commit" {
  expect last_blame("place a on h9 memory=1 cpus=1", "remove a") == [nothing_to_blame]
}

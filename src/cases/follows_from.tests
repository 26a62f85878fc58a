// Which of its plan's earlier, rejected parts a reason points to.
import server/scenarios
import ../samples { nothing_to_blame }
import ./helpers { expect_last_report, transcript }

// Commits `placed`, and then `plan` from a snapshot that `rival` has made stale. Returns the lines
// under the reasons of the last part that was rejected.
fn last_blame(placed: Str, plan: Str, rival: Str = "") -> List<Text> {
  source = """
    snapshot me
    commit me
      {placed}
    end
    snapshot me
    snapshot rival
    commit rival
      {rival}
    end
    commit me
      {plan}
    end
    """
  text = transcript(source).text
  lines = text.lines()
  last =
    lines.find_last_where(line => line.starts_with("  rejected")) else panic("nothing was rejected")
  lines[last..].filter(line => line.starts_with("      ")).map(line => Text(line.trim()))
}

test "a shortage follows from the rejected move that would have made room" with scenarios {
  source = """
    host h1 rack=r1 memory=16 cpus=8
    host h2 rack=r2 memory=16 cpus=8
    snapshot web
    commit web
      place old on h1 memory=10 cpus=2
    end
    snapshot web
    snapshot batch
    commit batch
      place crunch on h2 memory=12 cpus=2
    end
    commit web
      move old to h2
      place big on h1 memory=12 cpus=2
    end
    """
  expected = """
    commit web: 0 accepted, 2 rejected
      rejected move old to h2
        h2 is short of memory: 10 needed, 4 available
          spoiled by v4 batch placed crunch on h2
      rejected place big on h1
        h1 is short of memory: 12 needed, 6 available
          follows from rejected part 1: move old to h2
    """
  expect_last_report([source], expected)
}

test "a shared rack and a missing machine follow from rejected parts" with scenarios {
  source = """
    host h1 rack=r1 memory=16 cpus=8
    host h2 rack=r2 memory=16 cpus=8
    snapshot web
    commit web
      place db1 on h1 memory=6 cpus=2 apart=db
    end
    snapshot web
    snapshot batch
    commit batch
      place crunch on h2 memory=12 cpus=2
    end
    commit web
      move db1 to h2
      place db2 on h1 memory=6 cpus=2 apart=db
      move db2 to h1
    end
    """
  expected = """
    commit web: 0 accepted, 3 rejected
      rejected move db1 to h2
        h2 is short of memory: 6 needed, 4 available
          spoiled by v4 batch placed crunch on h2
      rejected place db2 on h1
        db2 would share rack r1 with db1, and both are apart=db
          follows from rejected part 1: move db1 to h2
      rejected move db2 to h1
        there's no machine db2
          follows from rejected part 2: place db2 on h1
    """
  expect_last_report([source], expected)
}

test "a rejected group is listed once, after the changes, and accepted parts are counted"
    with scenarios {
  earlier = """
    host h1 rack=r1 memory=16 cpus=8
    host h2 rack=r2 memory=16 cpus=8
    snapshot web
    commit web
      place a on h1 memory=5 cpus=1
      place b on h1 memory=5 cpus=1
    end
    snapshot web
    snapshot batch
    commit batch
      place crunch on h2 memory=12 cpus=2
      place tiny on h1 memory=2 cpus=1
    end
    """
  source = """
    commit web
      place ok on h2 memory=1 cpus=1
      group clear
        move a to h2
        remove b
      end
      place big on h1 memory=16 cpus=1
      place b on h2 memory=1 cpus=1
    end
    """
  expected = """
    commit web: 1 accepted, 3 rejected
      accepted place ok on h2
        v7 web placed ok on h2
      rejected group clear
        h2 is short of memory: 5 needed, 3 available
          spoiled by v5 batch placed crunch on h2
          spoiled by v7 web placed ok on h2
      rejected place big on h1
        h1 is short of memory: 16 needed, 4 available
          spoiled by v6 batch placed tiny on h1
          follows from rejected part 2: group clear
      rejected place b on h2
        there's already a machine b
          follows from rejected part 2: group clear
    """
  expect_last_report([earlier, source], expected)
}

test "a shortage doesn't follow from a part that would have freed too little" with scenarios {
  source = """
    host h1 rack=r1 memory=16 cpus=8
    host h2 rack=r2 memory=16 cpus=8
    snapshot web
    commit web
      place old on h1 memory=6 cpus=0
      place fixed on h1 memory=8 cpus=6
    end
    snapshot web
    snapshot batch
    commit batch
      place crunch on h2 memory=12 cpus=2
    end
    commit web
      move old to h2
      place huge on h1 memory=9 cpus=1
      place busy on h1 memory=1 cpus=3
    end
    """
  expected = """
    commit web: 0 accepted, 3 rejected
      rejected move old to h2
        h2 is short of memory: 6 needed, 4 available
          spoiled by v5 batch placed crunch on h2
      rejected place huge on h1
        h1 is short of memory: 9 needed, 2 available
          no change since the snapshot is to blame
      rejected place busy on h1
        h1 is short of cpus: 3 needed, 2 available
          no change since the snapshot is to blame
    """
  expect_last_report([source], expected)
}

test "a move within the rack doesn't explain a clash, and an accepted move ends the trail"
    with scenarios {
  source = """
    host h3 rack=r1 memory=16 cpus=8
    host h1 rack=r1 memory=16 cpus=8
    host h2 rack=r2 memory=16 cpus=8
    snapshot web
    commit web
      place db1 on h1 memory=6 cpus=2 apart=db
    end
    snapshot web
    snapshot batch
    commit batch
      place crunch on h2 memory=12 cpus=2
      place crunch2 on h3 memory=12 cpus=2
    end
    commit web
      move db1 to h3
      place db2 on h1 memory=12 cpus=2 apart=db
      move db1 to h2
      move db1 to h1
      place late on h1 memory=12 cpus=2
    end
    """
  expected = """
    commit web: 1 accepted, 4 rejected
      rejected move db1 to h3
        h3 is short of memory: 6 needed, 4 available
          spoiled by v6 batch placed crunch2 on h3
      rejected place db2 on h1
        db2 would share rack r1 with db1, and both are apart=db
          no change since the snapshot is to blame
        h1 is short of memory: 12 needed, 10 available
          follows from rejected part 1: move db1 to h3
      rejected move db1 to h2
        h2 is short of memory: 6 needed, 4 available
          spoiled by v5 batch placed crunch on h2
      accepted move db1 to h1
      rejected place late on h1
        h1 is short of memory: 12 needed, 10 available
          no change since the snapshot is to blame
    """
  expect_last_report([source], expected)
}

test "each part that a reason follows from is listed once, in plan order, and an unknown host is elsewhere" {
  placed = """
    place a on h1 memory=2 cpus=1
    place b on h1 memory=2 cpus=1
    place c on h1 memory=2 cpus=1
    """
  plan = """
    move c to h8
    move c to h9
    group g
      remove a
      move b to h9
    end
    place big on h1 memory=8 cpus=1
    """
  expect last_blame(placed, plan)
    == ["follows from rejected part 2: move c to h9", "follows from rejected part 3: group g"]
}

test "a machine that has arrived, and would have left, counts once" {
  (placed, rival) = ("place a on h1 memory=2 cpus=1", "place b on h1 memory=3 cpus=1")
  expect last_blame(placed, "remove b\nplace big on h1 memory=6 cpus=1", rival)
    == ["spoiled by v4 rival placed b on h1", "follows from rejected part 1: remove b"]
  expect last_blame(placed, "remove b\nplace big on h1 memory=7 cpus=1", rival)
    == [nothing_to_blame]
}

test "a machine that the part may evict, or names itself, isn't followed" {
  placed = "place a on h1 memory=4 cpus=1"
  last = each(
    "place big on h1 memory=9 cpus=1 priority=1 evict",
    "group g\nmove a to h1\nplace big on h1 memory=8 cpus=1\nend",
  )
  expect last_blame(placed, "move a to h9\n{last}") == [nothing_to_blame]
}

test "an eviction that an earlier part might have made isn't traced" {
  plan = """
    place high on h1 memory=4 cpus=1 priority=1 evict
    place small on h1 memory=4 cpus=0
    """
  (placed, rival) = ("place low on h1 memory=8 cpus=0", "place x on h1 memory=0 cpus=4 protected")
  expect last_blame(placed, plan, rival) == [nothing_to_blame]
}

test "a missing machine follows from its placement, though another commit has used the name" {
  plan = "place a on h1 memory=1 cpus=1\n{each("move a to h2", "remove a")}"
  rival = """
    place a on h2 memory=1 cpus=1
    remove a
    place x on h1 memory=8 cpus=1
    """
  expect last_blame("", plan, rival) == [
    "spoiled by v3 rival placed a on h2",
    "spoiled by v4 rival removed a from h2",
    "follows from rejected part 1: place a on h1",
  ]
}

test "a changed machine is blamed on its changes alone, unless it has gone" {
  (placed, plan) = ("place a on h1 memory=1 cpus=1", "place a on h9 memory=1 cpus=1\nmove a to h2")
  expect last_blame(placed, plan, "move a to h2") == ["spoiled by v4 rival moved a from h1 to h2"]
  expect last_blame(placed, plan, "remove a")
    == ["spoiled by v4 rival removed a from h1", "follows from rejected part 1: place a on h9"]
}

test "a moved machine's own size isn't traced to its failed replacement" {
  placed = "place a on h1 memory=8 cpus=1\nplace b on h2 memory=4 cpus=1"
  plan = """
    group g
      remove a
      place x on h9 memory=1 cpus=1
    end
    place a on h1 memory=1 cpus=1
    move a to h2
    """
  expect last_blame(placed, plan) == [nothing_to_blame]
}

test "a reason doesn't follow from a part of an earlier commit" {
  expect last_blame("place a on h9 memory=1 cpus=1", "remove a") == [nothing_to_blame]
}

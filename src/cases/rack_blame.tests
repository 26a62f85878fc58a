// Which changes a shared rack blames. blame.tests checks the same on generated races.
import server/scenarios
import ../samples { nothing_to_blame }
import ./helpers { expect_last_report, transcript }

// The plan is from a snapshot at v5, in which h1 and h3 are in r1, h2 and h4 are in r2, and `db` is
// on h1. Each change is another scheduler's part, or a `host` line, which may leave out the usual
// capacity. Returns the lines under the plan's reasons, which leave that out too.
fn rack_blame(changes: [Str], plan: Str) -> List<Text> {
  usual_capacity = " memory=8 cpus=4"
  var source = """
    host h3 rack=r1 memory=8 cpus=4
    host h4 rack=r2 memory=8 cpus=4
    snapshot me
    commit me
      place db on h1 memory=1 cpus=1 apart=db
    end
    snapshot me
    """
  for change in changes {
    if change.starts_with("host") {
      source.add("\n{change}")
      if not change.contains("memory=") { source.add(usual_capacity) }
    } else {
      source.add("\nsnapshot you\ncommit you\n{change}\nend")
    }
  }

  text = transcript("{source}\ncommit me\n{plan}\nend").text
  expect text.contains("would share rack")
  causes = text.lines().filter(line => line.starts_with("      "))
  causes.map(line => Text(line.trim().trim_suffix(usual_capacity)))
}

fn placing(name: Str, host: Str, label: Str) -> Text {
  "place {name} on {host} memory=1 cpus=1 apart={label}"
}

fn racked(version: Int, host: Str, rack: Str) -> Text {
  "spoiled by v{version} host {host} was set to rack={rack}"
}

// The rival `a` is on h2, in another rack than h1, when `web` takes its snapshot at v3.
const rival_elsewhere = """
  host h1 rack=r1 memory=8 cpus=8
  host h2 rack=r2 memory=8 cpus=8
  snapshot batch
  commit batch
    place a on h2 memory=1 cpus=1 apart=db
  end
  snapshot web
  """

const plan_on_h1 = "commit web\nplace b on h1 memory=1 cpus=1 apart=db\nend"

test "a shared rack blames the last new rack of the rival's host, the part's, or both" {
  plan = placing("a", "h2", "db")
  expect rack_blame(["host h1 rack=r2"], plan) == [racked(6, "h1", "r2")]
  expect rack_blame(["host h2 rack=r9", "host h2 rack=r1"], plan) == [racked(7, "h2", "r1")]
  expect rack_blame(["host h2 rack=r9", "host h3 rack=r9", "host h1 rack=r9"], plan)
    == [racked(6, "h2", "r9"), racked(8, "h1", "r9")]
}

test "a shared rack doesn't blame a later change of capacity" {
  plan = placing("a", "h2", "db")
  expect rack_blame(["host h1 rack=r2 memory=9 cpus=4", "host h1 rack=r2"], plan)
    == ["{racked(6, "h1", "r2")} memory=9 cpus=4"]
}

test "a rack that's renamed, or left and rejoined, isn't blamed" {
  changes: List<Str> = each(
    ["host h1 rack=r9", "host h3 rack=r9"],
    ["host h1 rack=r9", "host h1 rack=r1"],
    ["host h3 rack=r9", "host h3 rack=r1"],
  )
  host = each("h1", "h3")
  expect rack_blame(changes, placing("a", host, "db")) == [nothing_to_blame]
  rival = placing("b", "h1", "web")
  expect rack_blame([rival, changes[0], changes[1]], placing("a", host, "web"))
    == ["spoiled by v6 you placed b on h1"]
}

test "a rival's move is judged by the racks that its hosts had then" {
  plan = placing("a", "h2", "db")
  expect rack_blame(["move db to h4", "host h1 rack=r2"], plan)
    == ["spoiled by v6 you moved db from h1 to h4"]
  expect rack_blame(["host h1 rack=r2", "move db to h4", "host h1 rack=r1"], plan)
    == [racked(6, "h1", "r2")]
}

test "a rival that has arrived is blamed beside the new rack of the part's host" {
  expect rack_blame(["host h2 rack=r1", placing("b", "h3", "web")], placing("a", "h2", "web"))
    == [racked(6, "h2", "r1"), "spoiled by v7 you placed b on h3"]
}

test "a plan that keeps its own machines apart is told which new rack undid that" {
  (host, rack) = each(("h1", "r2"), ("h2", "r1"))
  change = "host {host} rack={rack}"
  pair = "{placing("a", "h1", "web")}\n{placing("b", "h2", "web")}"
  expect rack_blame([change], "group g\n{pair}\nend") == [racked(6, host, rack)]
  expect rack_blame([change], pair) == [racked(6, host, rack), "spoiled by v7 me placed a on h1"]
  expect rack_blame(["host h2 rack=r1"], "move db to h2\n{placing("a", "h3", "db")}")
    == [racked(6, "h2", "r1")]
}

test "a rejected move explains a shared rack only if it would leave the rack as it is now" {
  full = "place full on h2 memory=8 cpus=1"
  plan = "move db to h2\n{placing("a", "h3", "db")}"
  shortage = "spoiled by v6 you placed full on h2"
  expect rack_blame([full, "host h2 rack=r9"], plan)
    == [shortage, "follows from rejected part 1: move db to h2"]
  expect rack_blame([full, "host h2 rack=r1"], plan) == [shortage, racked(7, "h2", "r1")]
}

test "a renaming may take the first host two tries, and the rival may move while it's under way" {
  between = each("host h2 rack=east", "move db to h4")
  last = if between.starts_with("host") { "east" } else { "r9" }
  changes: List<Text> = [
    "host h1 rack=r2",
    "host h2 rack=r9",
    between,
    "host h1 rack={last}",
    "host h4 rack={last}",
  ]
  expect rack_blame(changes.map(change => change[..]), placing("a", "h2", "db"))
    == [racked(6, "h1", "r2")]
}

test "it's no renaming if the second host goes by way of another rack" {
  changes = ["host h1 rack=r2", "host h2 rack=r9", "host h1 rack=r8", "host h1 rack=r9"]
  expect rack_blame(changes, placing("a", "h2", "db"))
    == [racked(7, "h2", "r9"), racked(9, "h1", "r9")]
}

test "it's no renaming if the second host came to the rack after the first had left it" {
  host = each("h2", "new")
  changes: List<Text> = [
    "host h1 rack=r8",
    "host h1 rack=r9",
    "host {host} rack=r8",
    "host {host} rack=r9",
  ]
  expect rack_blame(changes.map(change => change[..]), placing("a", host, "db"))
    == [racked(7, "h1", "r9"), racked(9, host, "r9")]
}

test "it's no renaming if the second host is only added to the rack that the first has come back to" {
  changes = ["host h1 rack=r9", "host h1 rack=r8", "host h1 rack=r9", "host new rack=r9"]
  expect rack_blame(changes, placing("a", "new", "db")) == [racked(8, "h1", "r9")]
}

test "a rival isn't blamed for coming back to its rack, but is if that rack only has the name" {
  plan = placing("a", "h2", "db")
  expect rack_blame(["move db to h2", "host h2 rack=r1", "move db to h3"], plan)
    == [racked(7, "h2", "r1")]
  renumbered = [
    "host h1 rack=r0", "host h3 rack=r0", "host h2 rack=r1", "host h4 rack=r1", "move db to h4",
  ]
  expect rack_blame(renumbered, plan) == ["spoiled by v10 you moved db from h1 to h4"]
}

test "renaming a rack doesn't hide the new rack that spoiled a plan" with scenarios {
  changes = """
    host h2 rack=r1 memory=8 cpus=8
    host h1 rack=east memory=8 cpus=8
    host h2 rack=east memory=8 cpus=8
    """
  plan = """
    commit web
      place b on h1 memory=1 cpus=1 apart=db
      group pair
        place c on h1 memory=1 cpus=1 apart=cache
        place d on h2 memory=1 cpus=1 apart=cache
      end
    end
    """
  expected = """
    commit web: 0 accepted, 2 rejected
      rejected place b on h1
        b would share rack east with a, and both are apart=db
          spoiled by v4 host h2 was set to rack=r1 memory=8 cpus=8
      rejected group pair
        d would share rack east with c, and both are apart=cache
          spoiled by v4 host h2 was set to rack=r1 memory=8 cpus=8
    """
  expect_last_report([rival_elsewhere, changes, plan], expected)
}

test "renumbering racks doesn't hide a rival's move" with scenarios {
  changes = """
    snapshot batch
    commit batch
      move a to h1
    end
    host h2 rack=r3 memory=8 cpus=8
    host h1 rack=r2 memory=8 cpus=8
    """
  expected = """
    commit web: 0 accepted, 1 rejected
      rejected place b on h1
        b would share rack r2 with a, and both are apart=db
          spoiled by v4 batch moved a from h2 to h1
    """
  expect_last_report([rival_elsewhere, changes, plan_on_h1], expected)
}

test "a host that leaves and comes back is blamed for its return, though the rack is then renamed"
    with scenarios {
  changes = """
    host h2 rack=r1 memory=8 cpus=8
    host h2 rack=r2 memory=8 cpus=8
    host h2 rack=r1 memory=8 cpus=8
    host h1 rack=east memory=8 cpus=8
    host h2 rack=east memory=8 cpus=8
    """
  expected = """
    commit web: 0 accepted, 1 rejected
      rejected place b on h1
        b would share rack east with a, and both are apart=db
          spoiled by v6 host h2 was set to rack=r1 memory=8 cpus=8
    """
  expect_last_report([rival_elsewhere, changes, plan_on_h1], expected)
}

test "a host that comes back to where the snapshot had it isn't blamed" with scenarios {
  changes = """
    host h2 rack=r1 memory=8 cpus=8
    host h1 rack=r9 memory=8 cpus=8
    host h1 rack=r1 memory=8 cpus=8
    """
  expected = """
    commit web: 0 accepted, 1 rejected
      rejected place b on h1
        b would share rack r1 with a, and both are apart=db
          spoiled by v4 host h2 was set to rack=r1 memory=8 cpus=8
    """
  expect_last_report([rival_elsewhere, changes, plan_on_h1], expected)
}

test "a renaming is blamed if the rival's host goes by way of a third name" with scenarios {
  changes = """
    host h2 rack=r1 memory=8 cpus=8
    host h1 rack=east memory=8 cpus=8
    host h2 rack=west memory=8 cpus=8
    host h2 rack=east memory=8 cpus=8
    """
  expected = """
    commit web: 0 accepted, 1 rejected
      rejected place b on h1
        b would share rack east with a, and both are apart=db
          spoiled by v5 host h1 was set to rack=east memory=8 cpus=8
          spoiled by v7 host h2 was set to rack=east memory=8 cpus=8
    """
  expect_last_report([rival_elsewhere, changes, plan_on_h1], expected)
}

test "renumbering racks doesn't hide a rival's later move" with scenarios {
  changes = """
    host h2 rack=r3 memory=8 cpus=8
    host h1 rack=r2 memory=8 cpus=8
    snapshot batch
    commit batch
      move a to h1
    end
    """
  expected = """
    commit web: 0 accepted, 1 rejected
      rejected place b on h1
        b would share rack r2 with a, and both are apart=db
          spoiled by v6 batch moved a from h2 to h1
    """
  expect_last_report([rival_elsewhere, changes, plan_on_h1], expected)
}

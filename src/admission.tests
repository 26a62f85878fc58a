import random
import ./samples {
  MachineName, Wishes, carried_out, evictable, fleet_with, host, inventory_of, is_legal, on, owned,
  part, part_of, settled, without,
}

fn obstacles(fleet: Fleet, proposals: [(Str, Proposal)]) -> List<Obstacle> {
  match decide(fleet, "me", part(proposals), Set()) {
    :accepted(_) => []
    :rejected(found) => found
  }
}

test "names have to make sense" {
  fleet = fleet_with([("a", on("h1", 1, 1))])
  expect obstacles(fleet, [("a", :place(on("h2", 1, 1)))]) == [:name_taken("a")]
  expect obstacles(fleet, [("b", each(Proposal.move("h1"), :remove))]) == [:no_machine("b")]
  expect obstacles(fleet, [("a", :move("h9")), ("b", :place(on("h8", 1, 1)))])
    == [:no_host("h9"), :no_host("h8")]
}

test "a protected machine is only moved or removed by its owner, if it has one" {
  var vault = on("h1", 1, 1)
  vault.machine.is_protected = true
  fleet = fleet_with([
    ("theirs", owned("other", vault)),
    ("mine", owned("me", vault)),
    ("nobodys", vault),
    ("open", owned("other", on("h1", 1, 1))),
  ])
  expect obstacles(fleet, [("theirs", each(Proposal.move("h1"), :move("h9"), :remove))])
    == [:not_owner("theirs", "other")]
  expect obstacles(fleet, [(each("mine", "nobodys", "open"), each(Proposal.move("h2"), :remove))])
    == []
}

test "a group's needs add up" {
  fleet = fleet_with([("a", on("h1", 1, 1))])
  expect obstacles(fleet, [("b", :place(on("h1", 2, 1))), ("c", :place(on("h1", 2, 1)))]) == [
    :no_room(Shortage {
      host: "h1",
      resource: :memory,
      needed: 4,
      available: 3,
      evicts_below: none,
    }),
  ]
}

test "needs that overflow an Int are just too large" {
  most = Int.max_value()
  var fleet = Fleet.new()
  fleet.set_host("h", host("r", most, most))
  expect obstacles(fleet, [("a", :place(on("h", most, most)))]).is_empty()
  expect obstacles(fleet, [("a", :place(on("h", most, 1))), ("b", :place(on("h", most, 1)))])
    is [:no_room(Shortage { resource: :memory, .. })]
}

test "a label keeps machines apart, within a group too" {
  fleet = fleet_with([("a", on("h1", 1, 1, apart: "db"))])
  expect obstacles(fleet, [("b", :place(on("h2", 1, 1, apart: "web db")))])
    == [:shared_rack(Clash { machine: "b", rival: "a", seat: Seat { rack: "r1", label: "db" } })]
  expect obstacles(fleet, [("a", :move("h3")), ("b", :place(on("h3", 1, 1, apart: "db")))])
    == [:shared_rack(Clash { machine: "b", rival: "a", seat: Seat { rack: "r2", label: "db" } })]
  expect obstacles(fleet, [("a", :move("h2"))]).is_empty()
}

test "a group can swap machines between full hosts" {
  fleet = fleet_with([("a", on("h1", 4, 4, apart: "db")), ("b", on("h3", 4, 4, apart: "db"))])
  expect obstacles(fleet, [("a", :move("h3")), ("b", :move("h1"))]).is_empty()
}

// Returns none if the part is rejected.
fn victims(fleet: Fleet, proposals: [(Str, Proposal)]) -> List<Text>? {
  :accepted(batch) =
    decide(fleet, "me", Part { ..part(proposals), may_evict: true }, Set()) else return none
  batch.keys().filter(name => batch[name] is :evicted).sorted()
}

test "the lowest priority goes first, and then the last name" {
  fleet = fleet_with([
    ("b", on("h1", 1, 1, priority: 1)),
    ("c", on("h1", 1, 1, priority: 1)),
    ("a", on("h1", 1, 1, priority: Int.min_value())),
    ("d", on("h1", 1, 1, priority: 5)),
  ])
  expect victims(fleet, [("x", :place(on("h1", 1, 1, priority: 5)))]) == ["a"]
  expect victims(fleet, [("x", :place(on("h1", 1, 2, priority: 5)))]) == ["a", "c"]
  expect victims(fleet, [("x", :place(on("h1", 4, 1, priority: 5)))]) is none
}

test "a small machine stays if a large one has to go anyway" {
  fleet = fleet_with([("a", on("h1", 1, 1, priority: 0)), ("b", on("h1", 3, 1, priority: 1))])
  expect victims(fleet, [("x", :place(on("h1", 2, 1, priority: 2)))]) == ["b"]
}

test "a rival is evicted from anywhere in the rack, and the room that it leaves counts" {
  fleet = fleet_with([("a", on("h1", 2, 1, priority: 1, apart: "db")), ("b", on("h1", 2, 1))])
  expect victims(fleet, [("x", :place(on(each("h1", "h2"), 2, 1, priority: 2, apart: "db")))])
    == ["a"]
}

test "a group evicts only below its lowest priority" {
  fleet = fleet_with([("a", on("h1", 4, 1, priority: 3))])
  high = ("x", Proposal.place(on("h1", 1, 1, priority: 9)))
  expect victims(fleet, [high, ("y", :place(on("h2", 1, 1, priority: 4)))]) == ["a"]
  expect victims(fleet, [high, ("y", :place(on("h2", 1, 1, priority: 3)))]) is none
}

// Decides a part, checks the verdict against the slow rules, and applies it.
fn check_part(edit fleet: Fleet, proposed: Part, spared: Set<Text>) {
  verdict = decide(fleet, "me", proposed, spared)
  before = inventory_of(fleet)
  wanted = carried_out(before, "me", proposed) else {
    expect verdict is :rejected([_, ..])
    return
  }

  permitted = evictable(wanted, proposed, spared)
  if not is_legal(fleet.hosts, without(wanted, permitted)) {
    expect verdict is :rejected([_, ..])
    return
  }

  :accepted(batch) = verdict else panic("a part that fits was rejected")
  evicted = batch.keys().filter(name => batch[name] is :evicted)
  fleet.apply(batch)
  expect fleet.machines == settled(before, "me", proposed, spared)
  expect fleet.machines == without(wanted, evicted) and is_legal(fleet.hosts, fleet.machines)
  for victim in evicted {
    expect permitted.has(victim)
    expect not is_legal(fleet.hosts, without(wanted, evicted.filter(other => other != victim)))
  }
}

test "a part is accepted exactly when it can be, and evicts no more than it must" (
  steps: List<(Wishes, Bool)>,
  spared: MachineName,
) {
  // Starting with busy hosts makes evictions common.
  var fleet = fleet_with([
    ("a", on("h1", 2, 1, priority: 0, apart: "db")),
    ("p", on("h1", 1, 2, priority: 1)),
    ("q", on("h2", 3, 1, priority: 0, apart: "web")),
    ("r", on("h3", 1, 1, priority: 1, apart: "db")),
    ("s", on("h3", 2, 3, priority: 0)),
  ])
  for (wishes, may_evict) in steps {
    check_part(edit fleet, part_of(wishes, may_evict), Set.of<Text>([spared.name]))
  }
}

// Generated plans seldom hit one guarded machine with a part that needs it gone, so this tries them
// all.
test "every pair of residents, against every arrival that asks to evict" {
  var residents = List<Placement>()
  for priority in 0..2 {
    for (memory, cpus, apart) in [(1, 2, ""), (2, 1, ""), (2, 2, "db")] {
      var resident = on("h1", memory, cpus, priority, apart)
      residents.push(resident)
      resident.machine.is_protected = true
      residents.push(resident)
    }
  }

  arrival = on(each("h1", "h2"), each(1, 3), each(1, 3), each(1, 2), each("", "db"))
  proposed = Part { ..part([("x", :place(arrival))]), may_evict: true }
  for a in residents {
    for b in residents {
      if a.machine.apart.has("db") and b.machine.apart.has("db") { continue }
      for spared in ["a", "neither"] {
        var fleet = fleet_with([("a", a), ("b", b)])
        check_part(edit fleet, proposed, Set.of<Text>([spared]))
      }
    }
  }
}

// The other tests seldom leave a choice of victims. The names arrive in no order.
test "on a crowded host, the victims are chosen by priority and then by name" (seed: Int) {
  var rng = random.new(seed), fleet = Fleet.new()
  fleet.set_host("h1", host("r1", 10, 10))
  for at in 0..30 {
    placement = on("h1", rng.below(4), rng.below(4), priority: at / 10 + rng.below(2))
    proposed = part([("m{rng.below(100)}", :place(placement))])
    check_part(edit fleet, Part { ..proposed, may_evict: true }, Set())
  }
}

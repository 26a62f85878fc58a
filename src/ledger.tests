import ./fleet { Unfit }
import ./model { Placement }
import ./samples {
  HostName, MachineName, Small, Wishes, carried_out, evictable, host, is_legal, on, part, part_of,
  without,
}

// Three hosts with 4 of each resource, and a snapshot for the scheduler "me".
fn sample(machines: [(Str, Placement)] = []) -> Ledger {
  var ledger = Ledger.new()
  for name in HostName.all { ledger.set_host(name.name, host(name.rack, 4, 4)) }
  ledger.other_commits(machines.map(((name, placement)) => place(name, placement)))
  _ = ledger.take_snapshot("me")
  ledger
}

fn place(name: Str, placement: Placement, may_evict: Bool = false) -> Part {
  Part { ..part([(name, :place(placement))]), may_evict }
}

fn move(name: Str, host: Str) -> Part { part([(name, :move(host))]) }

fn remove(name: Str) -> Part { part([(name, :remove)]) }

fn Ledger.other_commits(edit self, plan: [Part]) {
  _ = @take_snapshot("other")
  expect @commit("other", plan).all(outcome => outcome is :accepted(_))
}

fn Ledger.accepts(edit self, plan: [Part]) -> List<Bool> {
  @commit("me", plan).map(outcome => outcome is :accepted(_))
}

test "the parts that still fit are accepted, though their host has changed" {
  var ledger = sample()
  ledger.other_commits([place("x", on("h1", 2, 1))])
  expect ledger.accepts([place("a", on("h1", 3, 1)), place("b", on("h1", 2, 1))]) == [false, true]
  expect ledger.fleet.machines.keys().sorted() == ["b", "x"]
}

test "a placement can use room that was freed after the snapshot" {
  var ledger = sample([("x", on("h1", 4, 4))])
  ledger.other_commits([remove("x")])
  expect ledger.accepts([place("a", on("h1", 4, 4))]) == [true]
}

test "a rejected group places nothing and evicts nothing" {
  var ledger = sample([("low", on("h1", 4, 4))])
  ledger.other_commits([place("high", on("h2", 4, 4, priority: 9))])
  before = ledger.inventory()
  group =
    part([("a", :place(on("h1", 1, 1, priority: 5))), ("b", :place(on("h2", 1, 1, priority: 5)))])
  expect ledger.accepts([Part { ..group, may_evict: true }]) == [false]
  expect ledger.inventory() == before
}

test "a plan doesn't evict a group that it has just placed" {
  var ledger = sample()
  group = part([("a", :place(on("h1", 4, 4))), ("b", :place(on("h2", 4, 4)))])
  expect ledger.accepts([group, place("c", on("h1", 1, 1, priority: 9), true)]) == [true, false]
}

test "a plan can move and remove what it has just placed" {
  var ledger = sample()
  expect ledger.accepts([place("a", on("h1", 1, 1)), move("a", "h2"), remove("a")])
    == [true, true, true]
}

test "a machine that was moved or replaced since the snapshot is left alone" {
  var ledger = sample([("a", on("h1", 1, 1))])
  ledger.other_commits(
    if each(true, false) { [move("a", "h2")] } else { [remove("a"), place("a", on("h1", 1, 1))] }
  )
  expect ledger.accepts([move("a", "h3"), remove("a")]) == [false, false]
}

test "a machine can be moved though its host has changed" {
  var ledger = sample([("a", on("h1", 1, 1))])
  ledger.other_commits([place("b", on("h1", 1, 1)), move("a", "h1")])
  ledger.set_host("h1", host("r1", 9, 9))
  expect ledger.accepts([move("a", "h3")]) == [true]
}

test "a snapshot stays as it was, and holds the history until it's used up" {
  var ledger = sample([("a", on("h1", 1, 1))])
  seen = ledger.inventory()
  ledger.other_commits([move("a", "h2"), place("b", on("h1", 1, 1))])
  ledger.set_host("h4", host("r3", 1, 1))
  expect ledger.view("me") == seen and ledger.history.oldest() == seen.version

  _ = ledger.commit("me", [])
  expect ledger.history.oldest() == ledger.history.version
  expect ledger.commit("me", []) fails NoSnapshot { scheduler: "me" }
}

// Commits a part that has to be rejected, and returns the names of what its spoilers changed.
fn Ledger.blamed(edit self, proposed: Part) -> List<Text> {
  [:rejected(rejections)] = @commit("me", [proposed]) else panic("the part was accepted")
  rejections.flat_map(rejection => rejection.blame.spoilers.map(entry => match entry.change {
    :host(change) => "v{entry.version} {change.name}"
    :machine(change) => "v{entry.version} {change.name}"
  }))
}

test "a shortage blames only the arrivals that still take what's short" {
  var ledger = sample([("old", on("h1", 1, 0))])
  ledger.other_commits([
    place("guilty", on("h1", 1, 0, priority: 5)),
    place("gone", on("h1", 1, 0, priority: 5)),
    remove("gone"),
    place("cpus_only", on("h1", 0, 1, priority: 5)),
    place("evictable", on("h1", 1, 0, priority: -1)),
    place("elsewhere", on("h2", 1, 1, priority: 5)),
    move("old", "h2"),
    move("old", "h1"),
  ])
  expect ledger.blamed(place("a", on("h1", 3, 1), may_evict: true)) == ["v5 guilty"]
}

test "nothing is blamed for a part that never fitted" {
  var ledger = sample([("old", on("h1", 2, 1, apart: "db"))])
  ledger.other_commits([place("x", on("h1", 1, 1)), move("old", "h2"), move("old", "h1")])
  hopeless = each(
    place("a", on("h1", 3, 1)),
    place("a", on("h2", 1, 1, apart: "db")),
    place("old", on("h3", 1, 1)),
    move("nobody", "h1"),
    Part {
      proposals: Map.of_pairs([
        ("a", :place(on("h3", 1, 1, apart: "web"))),
        ("b", :place(on("h3", 1, 1, apart: "web"))),
      ]),
    },
  )
  expect ledger.blamed(hopeless) == []
}

test "a host that shrank is blamed, unless it grew back" {
  var ledger = sample()
  ledger.set_host("h1", host("r1", 3, 4))
  ledger.other_commits([place("x", on("h1", 1, 1))])
  var regrown = copy ledger
  regrown.set_host("h1", host("r1", 4, 4))
  expect ledger.blamed(place("a", on("h1", 4, 1))) == ["v4 h1", "v5 x"]
  expect regrown.blamed(place("a", on("h1", 4, 1))) == ["v5 x"]
}

test "a clash blames the change that brought the rival into the rack" {
  var ledger = sample([("x", on("h3", 1, 1, apart: "db"))])
  ledger.other_commits([move("x", "h1"), move("x", "h2")])
  expect ledger.blamed(place("a", on("h1", 1, 1, apart: "db"))) == ["v5 x"]
}

test "a taken name blames the placement that took it" {
  var ledger = sample()
  ledger.other_commits([place("a", on("h1", 1, 1)), move("a", "h2")])
  expect ledger.blamed(place("a", on("h3", 1, 1))) == ["v4 a"]
}

test "a clash blames a rival that replaced a harmless machine of the same name" {
  var ledger = sample([("x", on("h1", 1, 1))])
  ledger.other_commits([remove("x"), place("x", on("h1", 1, 1, apart: "db"))])
  expect ledger.blamed(place("a", on("h2", 1, 1, apart: "db"))) == ["v6 x"]
}

test "a move of a machine that the plan has evicted blames that eviction" {
  var ledger = sample([("x", on("h1", 4, 4))])
  outcomes = ledger.commit("me", [place("a", on("h1", 1, 1, priority: 1), true), move("x", "h2")])
  [:accepted([_, eviction]), :rejected(rejections)] = outcomes else panic("x wasn't evicted")
  expect rejections
    == [Rejection { obstacle: :no_machine("x"), blame: Blame { spoilers: [eviction] } }]
}

type Scheduler = ann | bob | cy
type Step = commit(Scheduler, Wishes, Bool) | resize(HostName, Small, Small)

fn could_accept(inventory: Inventory, proposed: Part) -> Bool {
  wanted = carried_out(inventory.machines, proposed) else return false
  is_legal(inventory.hosts, without(wanted, evictable(wanted, proposed, Set())))
}

// Each scheduler takes its next snapshot as it commits, so the others make that stale.
test "competing schedulers get what still fits, and are told what spoiled the rest" (
  steps: List<Step>,
) {
  var ledger = sample([("a", on("h1", 2, 1, apart: "db")), ("b", on("h3", 1, 2, priority: 1))])
  ledger.drop_snapshot("me")
  var seen = Map<Scheduler, Inventory>(), touched = Map<Scheduler, Set<Text>>()
  for scheduler in Scheduler.all {
    _ = ledger.take_snapshot(scheduler.name)
    (seen[scheduler], touched[scheduler]) = (ledger.inventory(), Set())
  }

  for step in steps {
    if step is :resize(name, memory, cpus) {
      ledger.set_host(name.name, host(name.rack, memory + 2, cpus + 2)) catch :below_load {}
    }

    :commit(scheduler, wishes, may_evict) = step else continue
    (proposed, before) = (part_of(wishes, may_evict), ledger.inventory())
    is_stale = proposed.proposals.any((name, proposal) => {
      proposal is not :place(_) and touched[scheduler].has(name)
    })

    expect ledger.view(scheduler.name) == seen[scheduler]

    [outcome] = ledger.commit(scheduler.name, [proposed]) else panic("one part has one outcome")
    after = ledger.inventory()
    expect (outcome is :accepted(_)) == (could_accept(before, proposed) and not is_stale)
    expect is_legal(after.hosts, after.machines)
    if outcome is :rejected(rejections) {
      expect after == before
      for rejection in rejections {
        spoilers = rejection.blame.spoilers
        if could_accept(seen[scheduler], proposed) { expect not spoilers.is_empty() }
        expect spoilers.all(entry => seen[scheduler].version < entry.version <= before.version)
      }
    }

    for name in before.machines.keys() + after.machines.keys() {
      if before.machines.get(name) == after.machines.get(name) { continue }
      for other in Scheduler.all { touched[other].add(name) }
    }

    _ = ledger.take_snapshot(scheduler.name)
    (seen[scheduler], touched[scheduler]) = (after, Set())
  }
}

fn Ledger.take_step(edit self, step: Step) -> List<Outcome> {
  match step {
    :resize(name, memory, cpus) => {
      @set_host(name.name, host(name.rack, memory + 2, cpus + 2)) catch :below_load {}
      []
    }
    :commit(scheduler, wishes, may_evict) => {
      if @snapshots.has(scheduler.name) {
        return @commit(scheduler.name, [part_of(wishes, may_evict)])
      }

      _ = @take_snapshot(scheduler.name)
      []
    }
  }
}

test "a checkpoint and the events after it rebuild the ledger" (
  early: List<Step>,
  late: List<Step>,
) {
  var ledger = sample([("a", on("h1", 2, 1, apart: "db"))]), replayed = Ledger.new()
  if each(true, false) { ledger.drop_snapshot("me") }
  for step in early { _ = ledger.take_step(step) }
  var restored = Ledger.restore(ledger.checkpoint())
  for event in ledger.take_unsaved() { replayed.replay(event) }

  for step in late { _ = ledger.take_step(step) }
  for event in ledger.take_unsaved() {
    replayed.replay(event)
    restored.replay(event)
  }

  for rebuilt in [replayed, restored] {
    expect rebuilt.fleet == ledger.fleet and rebuilt.checkpoint() == ledger.checkpoint()
    for name in MachineName.all {
      expect rebuilt.history.last_change(:machine(name.name))
        == ledger.history.last_change(:machine(name.name))
    }
  }
}

test "a checkpoint that breaks a rule is refused" {
  good = sample([("a", on("h1", 4, 4))]).checkpoint()
  var overfull = copy good
  overfull.inventory.machines["b"] = on("h1", 1, 1)
  expect Ledger.restore(overfull) fails Unfit {}
  expect Ledger.restore(Checkpoint {
    ..good,
    snapshots: Map.of_pairs([("me", each(3, 5))]),
  }) fails Inconsistent {}
}

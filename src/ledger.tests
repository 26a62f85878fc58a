import ./model { Placement }
import ./samples { HostName, host, on, part }

// Three hosts with 4 of each resource, and a snapshot for the scheduler "me".
fn sample(machines: [(Str, Placement)] = []) -> Ledger {
  var ledger = Ledger.new()
  for name in HostName.all { ledger.set_host(name.name, host(name.rack, 4, 4)) }
  ledger.other_commits(machines.map(((name, placement)) => place(name, placement)))
  _ = ledger.take_snapshot("me")
  ledger
}

fn place(name: Str, placement: Placement, may_evict: Bool = false) -> Part {
  Part { ..part([(name, :place(placement))]), may_evict }
}

fn move(name: Str, host: Str) -> Part { part([(name, :move(host))]) }

fn remove(name: Str) -> Part { part([(name, :remove)]) }

fn Ledger.other_commits(edit self, plan: [Part]) {
  _ = @take_snapshot("other")
  expect @commit("other", plan).all(outcome => outcome is :accepted(_))
}

fn Ledger.accepts(edit self, plan: [Part]) -> List<Bool> {
  @commit("me", plan).map(outcome => outcome is :accepted(_))
}

test "the parts that still fit are accepted, though their host has changed" {
  var ledger = sample()
  ledger.other_commits([place("x", on("h1", 2, 1))])
  expect ledger.accepts([place("a", on("h1", 3, 1)), place("b", on("h1", 2, 1))]) == [false, true]
  expect ledger.fleet.machines.keys().sorted() == ["b", "x"]
}

test "a placement can use room that was freed after the snapshot" {
  var ledger = sample([("x", on("h1", 4, 4))])
  ledger.other_commits([remove("x")])
  expect ledger.accepts([place("a", on("h1", 4, 4))]) == [true]
}

test "a rejected group places nothing and evicts nothing" {
  var ledger = sample([("low", on("h1", 4, 4))])
  ledger.other_commits([place("high", on("h2", 4, 4, priority: 9))])
  before = ledger.inventory()
  group =
    part([("a", :place(on("h1", 1, 1, priority: 5))), ("b", :place(on("h2", 1, 1, priority: 5)))])
  expect ledger.accepts([Part { ..group, may_evict: true }]) == [false]
  expect ledger.inventory() == before
}

test "a plan doesn't evict a group that it has just placed" {
  var ledger = sample()
  group = part([("a", :place(on("h1", 4, 4))), ("b", :place(on("h2", 4, 4)))])
  expect ledger.accepts([group, place("c", on("h1", 1, 1, priority: 9), true)]) == [true, false]
}

test "a plan can move and remove what it has just placed" {
  var ledger = sample()
  expect ledger.accepts([place("a", on("h1", 1, 1)), move("a", "h2"), remove("a")])
    == [true, true, true]
}

test "a machine that was moved or replaced since the snapshot is left alone" {
  var ledger = sample([("a", on("h1", 1, 1))])
  ledger.other_commits(
    if each(true, false) { [move("a", "h2")] } else { [remove("a"), place("a", on("h1", 1, 1))] }
  )
  expect ledger.accepts([move("a", "h3"), remove("a")]) == [false, false]
}

test "a machine can be moved though its host has changed" {
  var ledger = sample([("a", on("h1", 1, 1))])
  ledger.other_commits([place("b", on("h1", 1, 1)), move("a", "h1")])
  ledger.set_host("h1", host("r1", 9, 9))
  expect ledger.accepts([move("a", "h3")]) == [true]
}

test "a snapshot stays as it was, and holds the history until it's used up" {
  var ledger = sample([("a", on("h1", 1, 1))])
  seen = ledger.inventory()
  ledger.other_commits([move("a", "h2"), place("b", on("h1", 1, 1))])
  ledger.set_host("h4", host("r3", 1, 1))
  expect ledger.view("me") == seen and ledger.history.oldest() == seen.version

  _ = ledger.commit("me", [])
  expect ledger.history.oldest() == ledger.history.version
  expect ledger.commit("me", []) fails NoSnapshot { scheduler: "me" }
}

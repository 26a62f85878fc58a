// Draws the changes that come between a scheduler's snapshot and its commit, and plans to commit.
import random
import ../fleet { HostRefusal }
import ../history { Change, Entry, HostChange }
import ../ledger { Ledger, Outcome }
import ../model { Host, Part, Proposal }
import ../samples { HostName, RackName, draw_plan, host, on, ownerless, part }

// The scheduler "me" has a snapshot of `seen`, which `changes` have since made into `current`. They
// are noted as they're made, and not taken from the ledger's history.
pub data Race { seen: Ledger, current: Ledger, changes: List<Entry> }

pub fn draw_race(edit rng: random.Rng, changes_racks: Bool = true) -> Race {
  var ledger = Ledger.new()
  for name in HostName.all { ledger.set_host(name.name, host(name.rack, 4, 4)) }

  if rng.below(2) == 0 { ledger.replay(ownerless("a", on("h2", 3, 2, apart: "db"))) }

  // This keeps the changes from before the snapshot, which mustn't be blamed.
  if rng.below(2) == 0 { _ = ledger.take_snapshot("idle") }
  ledger.set_host("h1", host("r1", 3 + rng.below(2), 3 + rng.below(2)))
  for scheduler in ["me", "other"] {
    _ = ledger.take_snapshot(scheduler)
    _ = ledger.commit(scheduler, draw_plan(edit rng, 10))
  }

  _ = ledger.take_snapshot("me")
  seen = copy ledger

  var changes = List<Entry>()
  reracks = if changes_racks { [0, 0, 1, 2][rng.below(4)] } else { 0 }  // in each round
  for _ in 0..2 + rng.below(4) {
    _ = ledger.take_snapshot("other")
    changes.append(changes_in(ledger.commit("other", draw_plan(edit rng, 3 + rng.below(3)))))

    // The last of these is new since the snapshot.
    (name, first_rack) = [("h1", "r1"), ("h2", "r1"), ("h3", "r2"), ("h4", "r2")][rng.below(4)]
    rack = Text(ledger.fleet.hosts.get(name)?.rack else first_rack)
    set_host(edit ledger, name, host(rack, 2 + rng.below(4), 2 + rng.below(4)), edit changes)

    for _ in 0..reracks {
      moved = ledger.fleet.hosts.keys()[rng.below(ledger.fleet.hosts.size)]
      wanted = Host { ..ledger.fleet.hosts[moved], rack: RackName.all[rng.below(3)].name }
      set_host(edit ledger, moved, wanted, edit changes)
    }
  }

  Race { seen, current: ledger, changes }
}

// A race in which there's room for everything, and most changes are to racks. Without `regroups`,
// the racks are only renamed.
pub fn draw_rack_race(edit rng: random.Rng, regroups: Bool = true) -> Race {
  var ledger = Ledger.new(), changes = List<Entry>()
  for name in HostName.all { ledger.set_host(name.name, roomy_host(edit rng)) }
  ledger.replay(ownerless("rival", on("h2", 1, 1, apart: "db")))
  if rng.below(2) == 0 { _ = ledger.take_snapshot("idle") }
  ledger.set_host("h1", roomy_host(edit rng))  // This may begin a renaming before the snapshot.
  _ = ledger.take_snapshot("me")
  seen = copy ledger

  for _ in 0..1 + rng.below(10) {
    name = ["h1", "h2", "h3", "h4"][rng.below(4)]
    match rng.below(4) {
      0 => rename_a_rack(edit rng, edit ledger, edit changes)
      1 => {
        var proposals: List<Proposal> = [:move(name)]
        if rng.below(4) == 0 { proposals = [:remove, :place(on(name, 1, 1, apart: "db"))] }
        plan = proposals.map(proposal => part([("rival", proposal)]))
        _ = ledger.take_snapshot("other")
        changes.append(changes_in(ledger.commit("other", plan)))
      }
      else => if regroups {
        set_host(edit ledger, name, roomy_host(edit rng), edit changes)
      }
    }
  }

  Race { seen, current: ledger, changes }
}

fn roomy_host(edit rng: random.Rng) -> Host { host(RackName.all[rng.below(3)].name, 50, 50) }

// Gives a rack a name that's free now, though it may have been another's. Its hosts go in any
// order, and the first may need a second try.
pub fn rename_a_rack(edit rng: random.Rng, edit ledger: Ledger, edit changes: List<Entry>) {
  hosts = copy ledger.fleet.hosts
  racks = hosts.values().map(known => copy known.rack)
  free = ["r1", "r2", "r3", "r4", "r5", "r6"].filter(name => not racks.has(name))
  (from, to) = (racks[rng.below(racks.size)], free[rng.below(2)])
  var steps = hosts.keys().filter(name => hosts[name].rack == from).map(name => (copy name, to))
  rng.shuffle(edit steps)
  if rng.below(4) == 0 { steps.insert(0, (copy steps[0].0, "mistyped")) }
  for (name, rack) in steps {
    set_host(edit ledger, name, Host { ..hosts[name], rack }, edit changes)
  }
}

// Notes the change, if it's allowed and is one.
fn set_host(edit ledger: Ledger, name: Str, after: Host, edit changes: List<Entry>) {
  before = copy ledger.fleet.hosts.get(name)
  ledger.set_host(name, after) catch HostRefusal(_) { return }
  if before == after { return }
  change = Change.host(HostChange { name, before, after })
  changes.push(Entry { version: ledger.history.version, change: Frozen.of(change) })
}

pub fn changes_in(outcomes: [Outcome]) -> List<Entry> {
  outcomes.flat_map(outcome => match outcome {
    :accepted(entries) => copy entries
    :rejected(_) => List<Entry>()
  })
}

// Draws a plan whose parts would all be accepted if nothing had changed. It leaves out what
// isn't traced: counting on an eviction, and moving a machine that the plan has replaced.
pub fn draw_good_plan(edit rng: random.Rng, seen: Ledger) -> List<Part> {
  var plan = List<Part>(), removed = Set<Text>()
  for part in draw_plan(edit rng, 24) {
    var ledger = copy seen
    outcomes = ledger.commit("me", plan + [Part { ..part, may_evict: false }])
    if outcomes[plan.size] is :rejected(_) { continue }
    if part.proposals.any((name, proposal) => proposal is :move(_) and removed.has(name)) {
      continue
    }

    for name, proposal in part.proposals {
      if proposal is :remove { removed.add(name) }
    }

    plan.push(part)
  }

  plan
}

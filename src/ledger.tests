import bytes
import random
import ./fleet { HostRefusal, Unfit }
import ./model { Placement, Proposal }
import ./report
import ./samples {
  HostName, MachineName, RackName, Small, Wishes, draw_plan, host, is_legal, on, owned, ownerless,
  part, part_of, settled,
}

// Three hosts with 4 of each resource, and a snapshot for the scheduler "me".
fn sample(machines: [(Str, Placement)] = []) -> Ledger {
  var ledger = Ledger.new()
  for name in HostName.all { ledger.set_host(name.name, host(name.rack, 4, 4)) }
  ledger.other_commits(machines.map(((name, placement)) => place(name, placement)))
  _ = ledger.take_snapshot("me")
  ledger
}

fn place(name: Str, placement: Placement, may_evict: Bool = false) -> Part {
  Part { ..part([(name, :place(placement))]), may_evict }
}

fn move(name: Str, host: Str) -> Part { part([(name, :move(host))]) }

fn remove(name: Str) -> Part { part([(name, :remove)]) }

fn Ledger.other_commits(edit self, plan: [Part]) {
  _ = @take_snapshot("other")
  expect @commit("other", plan).all(outcome => outcome is :accepted(_))
}

fn Ledger.accepts(edit self, plan: [Part]) -> List<Bool> {
  @commit("me", plan).map(outcome => outcome is :accepted(_))
}

test "the parts that still fit are accepted, though their host has changed" {
  var ledger = sample()
  ledger.other_commits([place("x", on("h1", 2, 1))])
  expect ledger.accepts([place("a", on("h1", 3, 1)), place("b", on("h1", 2, 1))]) == [false, true]
  expect ledger.fleet.machines.keys().sorted() == ["b", "x"]
}

test "a placement can use room that was freed after the snapshot" {
  var ledger = sample([("x", on("h1", 4, 4))])
  ledger.other_commits([remove("x")])
  expect ledger.accepts([place("a", on("h1", 4, 4))]) == [true]
}

test "a rejected group places nothing and evicts nothing" {
  var ledger = sample([("low", on("h1", 4, 4))])
  ledger.other_commits([place("high", on("h2", 4, 4, priority: 9))])
  before = ledger.inventory()
  group =
    part([("a", :place(on("h1", 1, 1, priority: 5))), ("b", :place(on("h2", 1, 1, priority: 5)))])
  expect ledger.accepts([Part { ..group, may_evict: true }]) == [false]
  expect ledger.inventory() == before
}

test "a plan doesn't evict a group that it has just placed" {
  var ledger = sample()
  group = part([("a", :place(on("h1", 4, 4))), ("b", :place(on("h2", 4, 4)))])
  expect ledger.accepts([group, place("c", on("h1", 1, 1, priority: 9), true)]) == [true, false]
}

test "a plan can move and remove what it has just placed" {
  var ledger = sample()
  expect ledger.accepts([place("a", on("h1", 1, 1)), move("a", "h2"), remove("a")])
    == [true, true, true]
}

test "a machine that was moved or replaced since the snapshot is left alone" {
  var ledger = sample([("a", on("h1", 1, 1))])
  ledger.other_commits(
    if each(true, false) { [move("a", "h2")] } else { [remove("a"), place("a", on("h1", 1, 1))] }
  )
  expect ledger.accepts([move("a", "h3"), remove("a")]) == [false, false]
}

test "a machine can be moved though its host has changed" {
  var ledger = sample([("a", on("h1", 1, 1))])
  ledger.other_commits([place("b", on("h1", 1, 1)), move("a", "h1")])
  ledger.set_host("h1", host("r1", 9, 9))
  expect ledger.accepts([move("a", "h3")]) == [true]
}

test "a machine belongs to the scheduler that placed it, whoever moves it" {
  var ledger = sample([("a", on("h1", 1, 1))])
  expect ledger.accepts([move("a", "h2"), place("b", owned("other", on("h1", 1, 1)))])
    == [true, true]
  expect ledger.fleet.machines["a"].owner == "other" and ledger.fleet.machines["b"].owner == "me"
}

// "me" has a fresh snapshot, and its machine "x" has been evicted from h1, which is now full.
fn sample_with_waiting(x: Placement) -> Ledger {
  var ledger = sample()
  expect ledger.accepts([place("x", x)]) == [true]
  ledger.other_commits([place("high", on("h1", 4, 4, priority: 9), true)])
  _ = ledger.take_snapshot("me")
  ledger
}

test "a waiting machine takes no seat, and needs one to restart" {
  var ledger = sample_with_waiting(on("h1", 1, 1, apart: "db"))
  expect ledger.accepts([place("a", on("h2", 4, 4, apart: "db")), move("x", "h2"), move("x", "h3")])
    == [true, false, true]
  expect ledger.fleet.machines["x"] == owned("me", on("h3", 1, 1, apart: "db"))
  expect ledger.inventory().waiting.is_empty()
}

test "a rejected group restarts nothing, and gives nothing up" {
  var ledger = sample_with_waiting(on("h1", 1, 1))
  before = ledger.inventory()
  group = part([("x", each(Proposal.move("h2"), :remove)), ("a", :place(on("h1", 1, 1)))])
  expect ledger.accepts([group]) == [false]
  expect ledger.inventory() == before
}

test "a restart evicts by the waiting machine's priority, and is then spared" {
  var ledger = sample_with_waiting(on("h1", 4, 4, priority: 1))
  ledger.other_commits([place("equal", on("h2", 1, 1, priority: 1)), place("low", on("h3", 1, 1))])
  plan = [move("x", "h2"), move("x", "h3"), place("a", on("h3", 1, 1, priority: 2))]
  expect ledger.accepts(plan.map(step => Part { ..step, may_evict: true })) == [false, true, false]
  expect ledger.inventory().waiting.keys() == ["low"]
}

test "a restart or a removal is a change, which an earlier snapshot doesn't show" {
  var ledger = sample_with_waiting(on("h1", 1, 1))
  seen = ledger.inventory()
  _ = ledger.take_snapshot("late")
  expect ledger.accepts([each(move("x", "h2"), remove("x"))]) == [true]
  expect ledger.view("late") == seen
  expect ledger.commit("late", [remove("x")])
    is [:rejected([Rejection { obstacle: :machine_changed("x"), .. }])]
}

test "a plan's own eviction of a machine doesn't hide another commit's change to it" {
  var ledger = sample()
  expect ledger.accepts([place("x", on("h1", 4, 4))]) == [true]
  _ = ledger.take_snapshot("me")
  ledger.other_commits([move("x", "h2")])
  plan = [place("a", on("h2", 1, 1, priority: 1), true), each(move("x", "h3"), remove("x"))]
  [:accepted(_), :rejected([rejection])] = ledger.commit("me", plan) else panic("x was touched")
  expect rejection.obstacle == :machine_changed("x")
  expect rejection.blame.spoilers.map(entry => entry.version) == [5, 7]
}

test "a snapshot stays as it was, and holds the history until it's used up" {
  var ledger = sample([("a", on("h1", 1, 1))])
  seen = ledger.inventory()
  ledger.other_commits([move("a", "h2"), place("b", on("h1", 1, 1))])
  ledger.set_host("h4", host("r3", 1, 1))
  expect ledger.view("me") == seen and ledger.history.oldest() == seen.version

  _ = ledger.commit("me", [])
  expect ledger.history.oldest() == ledger.history.version
  expect ledger.commit("me", []) fails NoSnapshot { scheduler: "me" }
}

// Commits a part that has to be rejected, and returns the names of what its spoilers changed.
fn Ledger.blamed(edit self, proposed: Part) -> List<Text> {
  [:rejected(rejections)] = @commit("me", [proposed]) else panic("the part was accepted")
  rejections.flat_map(rejection => rejection.blame.spoilers.map(entry => match entry.change {
    :host(change) => "v{entry.version} {change.name}"
    :machine(change) => "v{entry.version} {change.name}"
  }))
}

test "a shortage blames only the arrivals that still take what's short" {
  var ledger = sample([("old", on("h1", 1, 0))])
  ledger.other_commits([
    place("guilty", on("h1", 1, 0, priority: 5)),
    place("gone", on("h1", 1, 0, priority: 5)),
    remove("gone"),
    place("cpus_only", on("h1", 0, 1, priority: 5)),
    place("evictable", on("h1", 1, 0, priority: -1)),
    place("elsewhere", on("h2", 1, 1, priority: 5)),
    move("old", "h2"),
    move("old", "h1"),
  ])
  expect ledger.blamed(place("a", on("h1", 3, 1), may_evict: true)) == ["v5 guilty"]
}

test "nothing is blamed for a part that never fitted" {
  var ledger = sample([("old", on("h1", 2, 1, apart: "db"))])
  ledger.other_commits([place("x", on("h1", 1, 1)), move("old", "h2"), move("old", "h1")])
  hopeless = each(
    place("a", on("h1", 3, 1)),
    place("a", on("h2", 1, 1, apart: "db")),
    place("old", on("h3", 1, 1)),
    move("nobody", "h1"),
    Part {
      proposals: Map.of_pairs([
        ("a", :place(on("h3", 1, 1, apart: "web"))),
        ("b", :place(on("h3", 1, 1, apart: "web"))),
      ]),
    },
  )
  expect ledger.blamed(hopeless) == []
}

test "a machine that's replaced by its like isn't blamed for having another owner" {
  var ledger = sample()
  x = place("x", on("h1", 4, 1, apart: "db"))
  expect ledger.accepts([x]) == [true]
  _ = ledger.take_snapshot("me")
  ledger.other_commits([remove("x"), x])
  expect ledger.blamed(place("a", on("h1", 1, 1, apart: "db"))) == []
}

test "a host that shrank is blamed, unless it grew back" {
  var ledger = sample()
  ledger.set_host("h1", host("r1", 3, 4))
  ledger.other_commits([place("x", on("h1", 1, 1))])
  var regrown = copy ledger
  regrown.set_host("h1", host("r1", 4, 4))
  expect ledger.blamed(place("a", on("h1", 4, 1))) == ["v4 h1", "v5 x"]
  expect regrown.blamed(place("a", on("h1", 4, 1))) == ["v5 x"]
}

test "the largest amounts are blamed like any others" {
  most = Int.max_value()
  var ledger = sample()
  ledger.set_host("h1", host("r1", most, 4))
  _ = ledger.take_snapshot("me")
  for memory in [0, most, most - 1] { ledger.set_host("h1", host("r1", memory, 4)) }
  ledger.other_commits([place("x", on("h1", most - 1, 1))])
  expect ledger.blamed(place("a", on("h1", most, 1))) == ["v5 h1", "v7 h1", "v8 x"]
}

test "a clash blames the change that brought the rival into the rack" {
  var ledger = sample([("x", on("h3", 1, 1, apart: "db"))])
  ledger.other_commits([move("x", "h1"), move("x", "h2")])
  expect ledger.blamed(place("a", on("h1", 1, 1, apart: "db"))) == ["v5 x"]
}

test "a taken name blames the placement that took it" {
  var ledger = sample()
  ledger.other_commits([place("a", on("h1", 1, 1)), move("a", "h2")])
  expect ledger.blamed(place("a", on("h3", 1, 1))) == ["v4 a"]
}

test "a clash blames a rival that replaced a harmless machine of the same name" {
  var ledger = sample([("x", on("h1", 1, 1))])
  ledger.other_commits([remove("x"), place("x", on("h1", 1, 1, apart: "db"))])
  expect ledger.blamed(place("a", on("h2", 1, 1, apart: "db"))) == ["v6 x"]
}

test "a move of a machine that the plan has evicted blames that eviction" {
  var ledger = sample(), obstacle = Obstacle.not_owner("x", "other")
  if each(true, false) {
    ledger.other_commits([place("x", on("h1", 4, 4))])
  } else {
    ledger.replay(ownerless("x", on("h1", 4, 4)))
    obstacle = :no_machine("x")
  }

  _ = ledger.take_snapshot("me")
  outcomes = ledger.commit("me", [place("a", on("h1", 1, 1, priority: 1), true), move("x", "h2")])
  [:accepted([_, eviction]), :rejected(rejections)] = outcomes else panic("x wasn't evicted")
  expect rejections == [Rejection { obstacle, blame: Blame { spoilers: [eviction] } }]
}

fn memory_of(outcomes: List<Outcome>) -> Int {
  bytes.memory_size(outcomes) else panic("outcomes are plain data")
}

// Machines that need nothing, so that a host can have any number of them.
fn crowd(size: Size, host: Str) -> List<Part> {
  List.filled_by(size, i => place("{host}-{i}", on(host, 0, 0)))
}

test "a shortage takes no more memory on a crowded host" {
  var quiet = sample(), crowded = sample()
  crowded.other_commits(crowd(1000, "h1"))
  plan = [place("big", on("h1", 5, 1))]
  expect memory_of(crowded.commit("me", plan)) == memory_of(quiet.commit("me", plan))
}

// A commit holds all of its outcomes at once, so none may grow with the fleet or its history.
test "outcomes take memory in proportion to their report" (seed: Int) {
  var rng = random.new(seed), ledger = sample()
  for name in HostName.all { ledger.other_commits(crowd(300, name.name)) }
  for _ in 0..10 {
    _ = ledger.take_snapshot("other")
    _ = ledger.commit("other", draw_plan(edit rng, 10))

    plan = draw_plan(edit rng, 10)
    outcomes = ledger.commit("me", plan)
    expect memory_of(outcomes) <= 10 * report.commit("me", plan, outcomes).size
    _ = ledger.take_snapshot("me")
  }
}

type Scheduler = ann | bob | cy
type Plan = List<(Wishes, Bool)> where it.size <= 5

type Step =
  | commit(Scheduler, Plan)
  | resize(HostName, Small, Small)
  | rerack(HostName, RackName, Small)

fn parts_of(plan: Plan) -> List<Part> {
  plan.map(((wishes, may_evict)) => part_of(wishes, may_evict))
}

// A ledger, and a slow model of it. Each scheduler takes its next snapshot as it commits, so the
// others make that stale.
type Contest {
  ledger: Ledger,
  now: Inventory,
  seen: Map<Scheduler, Inventory> = Map(),
  touched: Map<Scheduler, Set<Text>> = Map(),  // the machines that another has changed
}

fn Contest.new() -> Contest {
  var ledger = sample([("a", on("h1", 2, 1, apart: "db")), ("b", on("h3", 1, 2, priority: 1))])
  ledger.drop_snapshot("me")
  ledger.replay(ownerless("c", on("h2", 1, 1)))
  var contest = Contest { now: ledger.inventory(), ledger }
  for scheduler in Scheduler.all { contest.take_snapshot(scheduler) }
  contest
}

fn Contest.take_snapshot(edit self, scheduler: Scheduler) {
  expect @ledger.take_snapshot(scheduler.name) == @now.version
  expect @ledger.fleet.waiting.owned_by(scheduler.name)
    == @now.waiting.filter((_, waiting) => waiting.owner == scheduler.name)
  (@seen[scheduler], @touched[scheduler]) = (@now, Set())
}

fn Contest.resize(edit self, name: HostName, memory: Int, cpus: Int) {
  @set_host(name, host(@now.hosts[name.name].rack, memory, cpus))
}

fn Contest.rerack(edit self, name: HostName, rack: RackName, memory: Int) {
  @set_host(name, host(rack.name, memory, @now.hosts[name.name].capacity.cpus))
}

fn Contest.set_host(edit self, name: HostName, wanted: Host) {
  var hosts = copy @now.hosts, resized = copy @now.hosts
  hosts[name.name] = wanted
  resized[name.name].capacity = wanted.capacity
  if not is_legal(resized, @now.machines) {
    expect @ledger.set_host(name.name, wanted) fails :below_load
  } else if not is_legal(hosts, @now.machines) {
    expect @ledger.set_host(name.name, wanted) fails :shared_rack(_)
  } else {
    @ledger.set_host(name.name, wanted)
    if hosts != @now.hosts {
      @now = Inventory { ..@now, hosts, version: @now.version + 1 }
    }
  }

  expect @ledger.inventory() == @now
}

fn Contest.commit(edit self, scheduler: Scheduler, plan: [Part]) {
  seen = copy @seen[scheduler]
  expect @ledger.view(scheduler.name) == seen
  outcomes = @ledger.commit(scheduler.name, plan)
  expect outcomes.size == plan.size

  var spared = Set<Text>()
  for at, proposed in plan {
    is_stale = proposed.proposals.any((name, proposal) => {
      proposal is not :place(_) and @touched[scheduler].has(name) and not spared.has(name)
    })

    after = if is_stale { none } else { settled(@now, scheduler.name, proposed, spared) }
    match outcomes[at] {
      :accepted(entries) => {
        @follow(scheduler, proposed, entries)
        expect @now.machines == after
        expect not @now.waiting.any((name, _) => proposed.proposals.has(name))
        spared.extend(proposed.proposals.keys())
      }
      :rejected(rejections) => {
        expect after is none and not rejections.is_empty()
        for rejection in rejections {
          spoilers = rejection.blame.spoilers
          expect spoilers.all(entry => seen.version < entry.version <= @now.version)

          // Only other schedulers can have spoiled a first part.
          if at == 0 and settled(seen, scheduler.name, proposed, spared) is not none {
            expect not spoilers.is_empty()
          }
        }
      }
    }
  }

  expect @ledger.inventory() == @now and is_legal(@now.hosts, @now.machines)
  @take_snapshot(scheduler)
}

// Makes the changes that an accepted part reports, each of which has to be a real one.
fn Contest.follow(edit self, scheduler: Scheduler, proposed: Part, entries: [Entry]) {
  var changed = Set<Text>()
  for entry in entries {
    :machine(change) = entry.change else panic("a commit changed a host")
    expect entry.version == @now.version + 1 and change.scheduler == scheduler.name
    expect change.before == @now.machines.get(change.name) and not changed.has(change.name)
    expect change.waited?.value == @now.waiting.swap_remove(change.name)
    expect change.before != change.fate.placement() or change.waited is not none
    expect (change.fate is :evicted) == not proposed.proposals.has(change.name)

    @now.version += 1
    match change.fate {
      :runs(placement) => @now.machines[change.name] = placement
      :removed => _ = @now.machines.swap_remove(change.name)
      :evicted => {
        victim = @now.machines.swap_remove(change.name) else panic("only what runs is evicted")
        if victim.owner is some(owner) {
          eviction = Eviction {
            version: @now.version,
            scheduler: scheduler.name,
            host: victim.host,
          }

          @now.waiting[change.name] = Waiting { machine: victim.machine, owner, eviction }
        }
      }
    }

    changed.add(change.name)
  }

  for other in Scheduler.all {
    if other != scheduler { @touched[other].add_all(changed) }
  }
}

test "competing schedulers get what still fits, and are told what spoiled the rest" (
  steps: List<Step>,
) {
  var contest = Contest.new()
  for step in steps {
    match step {
      :commit(scheduler, plan) => contest.commit(scheduler, parts_of(plan))
      :resize(name, memory, cpus) => contest.resize(name, memory + 2, cpus + 2)
      :rerack(name, rack, memory) => contest.rerack(name, rack, memory + 2)
    }
  }
}

// Generated steps shrink well, but are mostly short. These keep the hosts busy.
test "competing schedulers get the right answers in a long contest, with long plans" (seed: Int) {
  var rng = random.new(seed), contest = Contest.new()
  for _ in 0..100 {
    contest.commit(Scheduler.all[rng.below(3)], draw_plan(edit rng, 1 + rng.below(12)))
    contest.resize(HostName.all[rng.below(3)], 2 + rng.below(4), 2 + rng.below(3))
    contest.rerack(HostName.all[rng.below(3)], RackName.all[rng.below(3)], 2 + rng.below(4))
  }
}

fn Ledger.take_step(edit self, step: Step) -> List<Outcome> {
  match step {
    :resize(name, memory, cpus) => {
      rack = copy @fleet.hosts[name.name].rack
      @set_host(name.name, host(rack, memory + 2, cpus + 2)) catch :below_load {}
      []
    }
    :rerack(name, rack, memory) => {
      @set_host(name.name, host(rack.name, memory + 2, 4)) catch HostRefusal(_) {}
      []
    }
    :commit(scheduler, plan) => {
      if @snapshots.has(scheduler.name) { return @commit(scheduler.name, parts_of(plan)) }

      _ = @take_snapshot(scheduler.name)
      []
    }
  }
}

test "a checkpoint and the events after it rebuild the ledger" (
  early: List<Step>,
  late: List<Step>,
) {
  var ledger = sample([("a", on("h1", 2, 1, apart: "db"))]), replayed = Ledger.new()
  if each(true, false) { ledger.drop_snapshot("me") }
  for step in early { _ = ledger.take_step(step) }
  var restored = Ledger.restore(ledger.checkpoint())
  for event in ledger.take_unsaved() { replayed.replay(event) }

  for step in late { _ = ledger.take_step(step) }
  for event in ledger.take_unsaved() {
    replayed.replay(event)
    restored.replay(event)
  }

  for rebuilt in [replayed, restored] {
    expect rebuilt.fleet == ledger.fleet and rebuilt.checkpoint() == ledger.checkpoint()
    for name in MachineName.all {
      expect rebuilt.history.last_change(:machine(name.name))
        == ledger.history.last_change(:machine(name.name))
    }
  }
}

test "a checkpoint that breaks a rule is refused" {
  good = sample([("a", on("h1", 4, 4))]).checkpoint()
  var overfull = copy good
  overfull.inventory.machines["b"] = on("h1", 1, 1)
  expect Ledger.restore(overfull) fails Unfit {}
  var twice = copy good
  twice.inventory.waiting["a"] = Waiting {
    machine: on("h1", 1, 1).machine,
    owner: "me",
    eviction: Eviction { version: 1, scheduler: "other", host: "h1" },
  }

  expect Ledger.restore(twice) fails Unfit {}
  expect Ledger.restore(Checkpoint {
    ..good,
    snapshots: Map.of_pairs([("me", each(3, 5))]),
  }) fails Inconsistent {}
}

// Commits whole plans from stale snapshots, and checks what the report says under each reason.
import random
import ./fleet { HostRefusal, Seat }
import ./history { Change, HostChange, MachineChange }
import ./ledger { Ledger, Outcome, Rejection }
import ./model { Host, Inventory, Placement, Proposal, Resource, Resources }
import ./report
import ./samples {
  HostName, RackName, barring_owner, carried_out, draw_plan, evictable, host, nothing_to_blame, on,
  ownerless, part, without,
}

const races_per_seed = 30

// The scheduler "me" has a snapshot of `seen`, which `changes` have since made into `current`. They
// are noted as they're made, and not taken from the ledger's history.
data Race { seen: Ledger, current: Ledger, changes: List<Entry> }

fn draw_race(edit rng: random.Rng, changes_racks: Bool = true) -> Race {
  var ledger = Ledger.new()
  for name in HostName.all { ledger.set_host(name.name, host(name.rack, 4, 4)) }

  if rng.below(2) == 0 { ledger.replay(ownerless("a", on("h2", 3, 2, apart: "db"))) }

  // This keeps the changes from before the snapshot, which mustn't be blamed.
  if rng.below(2) == 0 { _ = ledger.take_snapshot("idle") }
  ledger.set_host("h1", host("r1", 3 + rng.below(2), 3 + rng.below(2)))
  for scheduler in ["me", "other"] {
    _ = ledger.take_snapshot(scheduler)
    _ = ledger.commit(scheduler, draw_plan(edit rng, 10))
  }

  _ = ledger.take_snapshot("me")
  seen = copy ledger

  var changes = List<Entry>()
  reracks = if changes_racks { [0, 0, 1, 2][rng.below(4)] } else { 0 }  // in each round
  for _ in 0..2 + rng.below(4) {
    _ = ledger.take_snapshot("other")
    changes.append(changes_in(ledger.commit("other", draw_plan(edit rng, 3 + rng.below(3)))))

    // The last of these is new since the snapshot.
    (name, first_rack) = [("h1", "r1"), ("h2", "r1"), ("h3", "r2"), ("h4", "r2")][rng.below(4)]
    rack = Text(ledger.fleet.hosts.get(name)?.rack else first_rack)
    set_host(edit ledger, name, host(rack, 2 + rng.below(4), 2 + rng.below(4)), edit changes)

    for _ in 0..reracks {
      moved = ledger.fleet.hosts.keys()[rng.below(ledger.fleet.hosts.size)]
      wanted = Host { ..ledger.fleet.hosts[moved], rack: RackName.all[rng.below(3)].name }
      set_host(edit ledger, moved, wanted, edit changes)
    }
  }

  Race { seen, current: ledger, changes }
}

// A race in which there's room for everything, and most changes are to racks. Without `regroups`,
// the racks are only renamed.
fn draw_rack_race(edit rng: random.Rng, regroups: Bool = true) -> Race {
  var ledger = Ledger.new(), changes = List<Entry>()
  for name in HostName.all { ledger.set_host(name.name, roomy_host(edit rng)) }
  ledger.replay(ownerless("rival", on("h2", 1, 1, apart: "db")))
  if rng.below(2) == 0 { _ = ledger.take_snapshot("idle") }
  ledger.set_host("h1", roomy_host(edit rng))  // This may begin a renaming before the snapshot.
  _ = ledger.take_snapshot("me")
  seen = copy ledger

  for _ in 0..1 + rng.below(10) {
    name = ["h1", "h2", "h3", "h4"][rng.below(4)]
    match rng.below(4) {
      0 => rename_a_rack(edit rng, edit ledger, edit changes)
      1 => {
        var proposals: List<Proposal> = [:move(name)]
        if rng.below(4) == 0 { proposals = [:remove, :place(on(name, 1, 1, apart: "db"))] }
        plan = proposals.map(proposal => part([("rival", proposal)]))
        _ = ledger.take_snapshot("other")
        changes.append(changes_in(ledger.commit("other", plan)))
      }
      else => if regroups {
        set_host(edit ledger, name, roomy_host(edit rng), edit changes)
      }
    }
  }

  Race { seen, current: ledger, changes }
}

fn roomy_host(edit rng: random.Rng) -> Host { host(RackName.all[rng.below(3)].name, 50, 50) }

// Gives a rack a name that's free now, though it may have been another's. Its hosts go in any
// order, and the first may need a second try.
fn rename_a_rack(edit rng: random.Rng, edit ledger: Ledger, edit changes: List<Entry>) {
  hosts = copy ledger.fleet.hosts
  racks = hosts.values().map(known => copy known.rack)
  free = ["r1", "r2", "r3", "r4", "r5", "r6"].filter(name => not racks.has(name))
  (from, to) = (racks[rng.below(racks.size)], free[rng.below(2)])
  var steps = hosts.keys().filter(name => hosts[name].rack == from).map(name => (copy name, to))
  rng.shuffle(edit steps)
  if rng.below(4) == 0 { steps.insert(0, (copy steps[0].0, "mistyped")) }
  for (name, rack) in steps {
    set_host(edit ledger, name, Host { ..hosts[name], rack }, edit changes)
  }
}

// Notes the change, if it's allowed and is one.
fn set_host(edit ledger: Ledger, name: Str, after: Host, edit changes: List<Entry>) {
  before = copy ledger.fleet.hosts.get(name)
  ledger.set_host(name, after) catch HostRefusal(_) { return }
  if before == after { return }
  change = Change.host(HostChange { name, before, after })
  changes.push(Entry { version: ledger.history.version, change: Frozen.of(change) })
}

fn changes_in(outcomes: [Outcome]) -> List<Entry> {
  outcomes.flat_map(outcome => match outcome {
    :accepted(entries) => copy entries
    :rejected(_) => List<Entry>()
  })
}

// The fleet that committing these parts would leave.
fn after(take ledger: Ledger, parts: [Part]) -> Inventory {
  _ = ledger.commit("me", parts)
  ledger.inventory()
}

// What a report says of one part. Each reason has the lines that are indented under it.
data Answer { is_accepted: Bool, wording: Text, reasons: List<List<Text>> = [] }

fn read_report(text: Str) -> List<Answer> {
  var answers = List<Answer>()
  for line in text.lines()[1..] {
    if line.strip_prefix("  accepted ") is some(wording) {
      answers.push(Answer { is_accepted: true, wording })
    } else if line.strip_prefix("  rejected ") is some(wording) {
      answers.push(Answer { is_accepted: false, wording })
    } else {
      edit reasons = answers[answers.size - 1].reasons
      match line.strip_prefix("      ") {
        some(cause) => reasons[reasons.size - 1].push(cause)
        none => reasons.push([])
      }
    }
  }

  answers
}

// Draws a plan whose parts would all be accepted if nothing had changed. It leaves out what
// isn't traced: counting on an eviction, and moving a machine that the plan has replaced.
fn draw_good_plan(edit rng: random.Rng, seen: Ledger) -> List<Part> {
  var plan = List<Part>(), removed = Set<Text>()
  for part in draw_plan(edit rng, 24) {
    var ledger = copy seen
    outcomes = ledger.commit("me", plan + [Part { ..part, may_evict: false }])
    if outcomes[plan.size] is :rejected(_) { continue }
    if part.proposals.any((name, proposal) => proposal is :move(_) and removed.has(name)) {
      continue
    }

    for name, proposal in part.proposals {
      if proposal is :remove { removed.add(name) }
    }

    plan.push(part)
  }

  plan
}

test "a plan that fits its snapshot is never told that nothing is to blame" (seed: Int) {
  var rng = random.new(seed)
  is_about_racks = each(false, true)
  for _ in 0..races_per_seed {
    var race = if is_about_racks { draw_rack_race(edit rng) } else { draw_race(edit rng) }
    plan = draw_good_plan(edit rng, race.seen)
    text = report.commit("me", plan, race.current.commit("me", plan))
    expect not text.contains(nothing_to_blame)
  }
}

fn all_accepted(take ledger: Ledger, plan: [Part]) -> Bool {
  ledger.commit("me", plan).all(outcome => outcome is :accepted(_))
}

// This knows nothing of the reasons. It spoils the first of two good parts, and sees what that does
// to the second.
test "a part that fails only because an earlier one did is pointed to it" (seed: Int) {
  var rng = random.new(seed)
  for _ in 0..races_per_seed {
    race = draw_race(edit rng)
    for _ in 0..20 {
      var plan = draw_plan(edit rng, 2)
      plan[0].may_evict = false  // Evictions aren't traced.
      if not all_accepted(race.current, plan) { continue }

      plan[0].proposals["stray"] = :place(on("nowhere", 0, 0))
      var ledger = copy race.current
      [:rejected(_), :rejected(rejections)] = ledger.commit("me", plan) else continue
      expect rejections.all(rejection => rejection.blame.follows_from == [0])
    }
  }
}

// What each reason of each part lists.
fn blames(take ledger: Ledger, plan: [Part]) -> List<List<Blame>> {
  ledger.commit("me", plan).map(outcome => {
    :rejected(rejections) = outcome else return []
    rejections.map(rejection => rejection.blame)
  })
}

// This knows nothing of the rules for blame.
test "giving every rack another name changes no verdict and no blame" (seed: Int) {
  var rng = random.new(seed)
  for _ in 0..races_per_seed {
    race = draw_race(edit rng, changes_racks: false)
    var renamed = copy race.current, control = copy race.current
    for name, known in race.current.fleet.hosts {
      renamed.set_host(name, Host { ..known, rack: "new-{known.rack}" })
      control.set_host("unused-{name}", known)  // This keeps the versions in step.
    }

    plan = draw_plan(edit rng, 16)
    expect blames(renamed, plan) == blames(control, plan)
  }
}

// Makes the changes to machines. In place of each change to a host, it adds one that nothing uses,
// which keeps the versions in step.
fn leaving_hosts_alone(take ledger: Ledger, changes: [Entry]) -> Ledger {
  for entry in changes {
    ledger.replay(match entry.change {
      :host(_) => :host_set("unused-{entry.version}", host("unused", 0, 0))
      :machine(made) => :part_accepted(made.scheduler, Map.of_pairs([(made.name, made.fate)]))
    })
  }

  ledger
}

test "whatever spoiled a plan, renaming or renumbering racks afterward changes no blame" (
  seed: Int,
) {
  var rng = random.new(seed)
  for round in 0..races_per_seed {
    race = if round % 3 == 0 { draw_race(edit rng) } else { draw_rack_race(edit rng) }
    var renamed = copy race.current, renamings = List<Entry>()
    for _ in 0..1 + rng.below(4) { rename_a_rack(edit rng, edit renamed, edit renamings) }
    plan = draw_plan(edit rng, 16)
    expect blames(renamed, plan) == blames(leaving_hosts_alone(race.current, renamings), plan)
  }
}

test "if racks are only renamed, before or after a rival's moves, that changes no blame" (
  seed: Int,
) {
  var rng = random.new(seed)
  for _ in 0..races_per_seed {
    race = draw_rack_race(edit rng, regroups: false)
    plan = draw_plan(edit rng, 16)
    expect blames(race.current, plan) == blames(leaving_hosts_alone(race.seen, race.changes), plan)
  }
}

// A slow model of what a reason lists. It's about the last part of `plan`, which met the fleet as
// it is in `now`, after the `changes` since the snapshot.
data Model { plan: [Part], answers: [Answer], seen: Inventory, now: Inventory, changes: [Entry] }

fn has_name(inventory: Inventory, name: Str) -> Bool {
  inventory.machines.has(name) or inventory.waiting.has(name)
}

fn Model.changes_to(self, name: Str, counts: fn(MachineChange) -> Bool) -> List<Entry> {
  @changes.filter(entry => entry.change is :machine(made) and made.name == name and counts(made))
}

// The last of those, which there has to be.
fn Model.last_change(self, name: Str, counts: fn(MachineChange) -> Bool) -> List<Entry> {
  found = @changes_to(name, counts)
  [found.last() else panic("{name} differs from the snapshot for no reason")]
}

// Looks back for a rejected part with such a proposal, until an accepted one names the machine.
fn Model.latest(self, name: Str, would_help: fn(Proposal) -> Bool) -> List<PartIndex> {
  for at in reverse 0..@plan.size - 1 {
    proposal = @plan[at].proposals.get(name) else continue
    if @answers[at].is_accepted { return [] }
    if would_help(proposal) { return [at] }
  }

  []
}

fn Model.judged(self) -> read Part { @plan[@plan.size - 1] }

// The machines of the accepted parts before it.
fn Model.spared(self) -> Set<Text> {
  var spared = Set<Text>()
  for at in 0..@plan.size - 1 {
    if @answers[at].is_accepted { spared.extend(@plan[at].proposals.keys()) }
  }

  spared
}

// The machines that there would be if the part were carried out, and evicted all that it may.
fn Model.remaining(self) -> Map<Text, Placement> {
  wanted = carried_out(@now, "me", @judged()) else panic("the part's names make sense")
  without(wanted, evictable(wanted, @judged(), @spared()))
}

// A host as it was in the snapshot, or else when it was added.
fn Model.first(self, host: Str) -> Host {
  if @seen.hosts.get(host) is some(known) { return known }
  for entry in @changes {
    if entry.change is :host(made) and made.name == host { return made.after }
  }

  panic("{host} was never added")
}

// The changes that cut a host's resource, if it has less than it had.
fn Model.cuts(self, host: Str, resource: Resource) -> List<Entry> {
  var cuts = List<Entry>(), had = @first(host).capacity.of(resource)
  if @now.hosts[host].capacity.of(resource) >= had { return [] }
  for entry in @changes {
    if entry.change is :host(made) and made.name == host {
      if made.after.capacity.of(resource) < had { cuts.push(entry) }
      had = made.after.capacity.of(resource)
    }
  }

  cuts
}

// Returns none if the shortage would be there anyway.
fn Model.shortage_blame(self, short: Shortage) -> Blame? {
  var changes = @cuts(short.host, short.resource), parts = Set<PartIndex>(), load = 0
  for name, placed in @remaining() {
    taken = placed.machine.size.of(short.resource)
    if placed.host != short.host or taken == 0 { continue }

    found = @latest(name, proposal => {
      proposal is :remove or (proposal is :move(target) and target != short.host)
    })

    was = @seen.machines.get(name)
    has_arrived = was?.host != placed.host or was?.machine != placed.machine
    if @judged().proposals.has(name) or (found.is_empty() and not has_arrived) {
      load += taken
    } else {
      parts.extend(found)
      if has_arrived { changes.append(@last_change(name, _ => true)) }
    }
  }

  capacity = max(
    @first(short.host).capacity.of(short.resource),
    @now.hosts[short.host].capacity.of(short.resource),
  )
  if load > capacity { return none }
  Blame { spoilers: changes.sorted_by(entry => entry.version), follows_from: parts.keys().sorted() }
}

fn Model.rack_of(self, host: Str) -> Text? { @now.hosts.get(host)?.rack }

fn Model.were_together(self, host: Str, other: Str) -> Bool {
  @first(host).rack == @first(other).rack
}

// A host's rack before the changes and after each, which is none until it's added.
fn Model.racks_of(self, host: Str) -> List<Text?> {
  var racks: List<Text?> = [@seen.hosts.get(host)?.rack]
  for at, entry in @changes {
    racks.push(
      if entry.change is :host(made) and made.name == host { made.after.rack } else { racks[at] }
    )
  }

  racks
}

// The same, with its first rack for the time before it was added.
fn Model.assumed_racks(self, host: Str) -> List<Text> {
  first = @first(host)
  @racks_of(host).map(rack => copy (rack else first.rack))
}

// Whether two hosts count as together, before the changes and after each.
fn Model.together(self, host: Str, other: Str) -> List<Bool> {
  (ours, theirs) = (@assumed_racks(host), @assumed_racks(other))
  all_along = ours.first() == theirs.first() and ours.last() == theirs.last()
  var together = List.filled_by(ours.size, at => all_along or ours[at] == theirs[at])

  // One leaves their rack, and the other follows it.
  for (one, another) in [(host, other), (other, host)] {
    (leader, follower) = (@racks_of(one), @racks_of(another))
    var left: Int? = none
    for at in 1..leader.size {
      if leader[at] != leader[at - 1] and leader[at - 1] is some(rack) and follower[at] == rack {
        left = at
      } else if follower[at] != follower[at - 1] {
        if left is some(start) and follower[at] == leader[at] {
          for between in start..at { together[between] = true }
        }

        left = none
      }
    }
  }

  together
}

// Where the run of trues that includes `at` begins.
fn run_start(holds: [Bool], at: Int) -> Int {
  expect holds[at]
  if holds[..at].find_last_where(held => not held) is some(gap) { gap + 1 } else { 0 }
}

// The new racks in which two hosts met, if they're together after that many changes.
fn Model.meeting_racks(self, host: Str, other: Str, count: Int) -> List<Entry> {
  met = run_start(@together(host, other), count)
  [host, other].filter(name => @first(name).rack != @assumed_racks(name)[met]).filter_map(name => {
    copy @changes[..met].last_where(entry => {
      entry.change is :host(made) and made.name == name and made.before?.rack != made.after.rack
    })
  })
}

fn Model.new_racks(self, host: Str, other: Str) -> List<Entry> {
  @meeting_racks(host, other, @changes.size)
}

// The host of that same rival, before the changes and after each.
fn Model.hosts_of(self, rival: Str) -> List<Text?> {
  var placements: List<Placement?> = [@seen.machines.get(rival)]
  for at, entry in @changes {
    placements.push(
      if entry.change is :machine(made) and made.name == rival {
        made.fate.placement()
      } else {
        placements[at]
      }
    )
  }

  placements.map(placed => if placed?.machine == @now.machines[rival].machine {
    copy placed?.host
  } else {
    none
  })
}

// Replays the changes, to find when the rival last came to be with the target, and what had then
// put each of them in that rack.
fn Model.arrival_blame(self, clash: Clash, target: Str) -> List<Entry> {
  hosts = @hosts_of(clash.rival)
  if hosts[0] is some(home) and @were_together(home, target) { return [] }

  is_near =
    List.filled_by(hosts.size, at => hosts[at] is some(host) and @together(host, target)[at])
  moment = run_start(is_near, @changes.size)
  host = hosts[moment] else panic("the rival runs")
  if hosts[0] is some(home) {
    for (resident, count) in [(@now.machines[clash.rival].host, @changes.size), (home, moment)] {
      if not (@were_together(resident, home) and @together(resident, target)[count]) { continue }
      racks = @meeting_racks(target, resident, count)
      if racks.all(entry => is_about(entry, target)) { return racks }
    }
  }

  rack = @assumed_racks(target)[moment]
  var is_in_rack = List.filled_by(hosts.size, at => {
    hosts[at] is some(then)
      and (@assumed_racks(then)[at] == rack
        or (@were_together(then, target) and @rack_of(then) == clash.seat.rack))
  })

  is_in_rack[moment] = true  // The rack has two names then, if a renaming is under way.
  arrival = run_start(is_in_rack, moment)
  origin = hosts[arrival] else panic("the rival runs")
  var blamed = copy @changes[..arrival].last_items(1)
  if not @were_together(origin, target) {
    blamed.extend(@meeting_racks(target, host, moment).filter(entry => is_about(entry, target)))
  }

  blamed
}

fn is_about(entry: Entry, host: Str) -> Bool { entry.change is :host(made) and made.name == host }

fn Model.clash_blame(self, clash: Clash) -> Blame {
  remaining = @remaining()
  (target, rivals_host) = (remaining[clash.machine].host, remaining[clash.rival].host)
  if @judged().proposals.has(clash.rival) {
    return Blame { spoilers: @new_racks(target, rivals_host).sorted_by(entry => entry.version) }
  }

  var spoilers = @arrival_blame(clash, target)
  if @spared().has(clash.rival) {
    spoilers =
      spoilers.filter(entry => entry.change is :machine(_)) + @new_racks(target, rivals_host)
  }

  follows_from = @latest(clash.rival, proposal => {
    proposal is :remove or (proposal is :move(host) and @rack_of(host) != clash.seat.rack)
  })

  if spoilers.is_empty()
      and follows_from.is_empty()
      and @latest(clash.rival, proposal => proposal is :move(_)) is [at]
      and @plan[at].proposals[clash.rival] is :move(host) {
    spoilers = @new_racks(target, host)
  }

  Blame { spoilers: spoilers.sorted_by(entry => entry.version), follows_from }
}

fn Model.blame(self, obstacle: Obstacle) -> Blame {
  match obstacle {
    :no_room(short) => {
      blame = @shortage_blame(short) else return Blame {}
      expect blame != Blame {}  // A shortage that would vanish has a cause.
      blame
    }
    :shared_rack(clash) => @clash_blame(clash)
    :name_taken(name) => Blame {
      spoilers: if has_name(@seen, name) {
        []
      } else {
        @last_change(name, made => made.before is none and made.waited is none)
      },
      follows_from: @latest(name, proposal => proposal is :remove),
    }
    :no_machine(name) => Blame {
      spoilers: if has_name(@seen, name) { @last_change(name, _ => true) } else { [] },
      follows_from: @latest(name, proposal => proposal is :place(_)),
    }
    :machine_changed(name) => Blame {
      spoilers: @changes_to(name, _ => true),
      follows_from: @latest(name, proposal => proposal is :place(_) and not has_name(@now, name)),
    }
    :not_owner(name, _) => Blame {
      spoilers: @changes_to(name, made => made.scheduler == "me" and made.fate is :evicted),
    }
    :no_host(_) => Blame {}
  }
}

// Whether another commit has changed the machine, and the plan has done no more than make it wait.
fn Model.has_changed(self, name: Str) -> Bool {
  others = @changes_to(name, made => made.scheduler != "me")
  own = @changes_to(name, made => made.scheduler == "me")
  not others.is_empty() and (own.is_empty() or @now.waiting.has(name))
}

// The reasons that the part's names give. A changed machine hides the others.
fn Model.bad_names(self) -> List<Obstacle> {
  var changed = List<Obstacle>(), others = List<Obstacle>()
  for name, proposal in @judged().proposals {
    if proposal is not :place(_) and @has_changed(name) { changed.push(:machine_changed(name)) }

    if proposal is not :place(_) and barring_owner(@now, "me", name) is some(owner) {
      others.push(:not_owner(name, owner))
      continue
    }

    match proposal {
      :place(_) if has_name(@now, name) => others.push(:name_taken(name))
      :move(_) | :remove if not has_name(@now, name) => others.push(:no_machine(name))
      :place(Placement { host, .. }) | :move(host) => if not @now.hosts.has(host) {
        others.push(:no_host(host))
      }
      :remove => {}
    }
  }

  if changed.is_empty() { others } else { changed }
}

fn Model.shortages(self) -> List<Shortage> {
  arrivals = @remaining().filter((name, _) => @judged().may_evict and @judged().proposals.has(name))
  evicts_below = arrivals.values().map(placed => placed.machine.priority).min()
  var shortages = List<Shortage>()
  for host, Host { capacity, .. } in @now.hosts {
    there = @remaining().filter((_, placed) => placed.host == host)
    blockers = there.keys().filter(name => not @judged().proposals.has(name))
    for resource in Resource.all {
      load = there.values().sum(placed => placed.machine.size.of(resource))
      kept = blockers.sum(name => there[name].machine.size.of(resource))
      if load <= capacity.of(resource) { continue }
      available = capacity.of(resource) - kept
      shortages.push(Shortage { host, resource, needed: load - kept, available, evicts_below })
    }
  }

  shortages
}

// Checks that every reason is true, and that none is left out.
fn Model.check_obstacles(self, obstacles: [Obstacle]) {
  if not @bad_names().is_empty() {
    expect obstacles == @bad_names()
    return
  }

  // The machines that would need each seat. If there are several, each is in a clash.
  var seated = Map<Seat, List<Text>>()
  for name, placed in @remaining() {
    for label in placed.machine.apart {
      seated.get_or_insert(Seat { rack: @now.hosts[placed.host].rack, label }, []).push(name)
    }
  }

  var shortages = List<Shortage>(), clashes = List<Clash>()
  for obstacle in obstacles {
    match obstacle {
      :no_room(short) => shortages.push(short)
      :shared_rack(clash) => clashes.push(clash)
      else => panic("the part's names make sense")
    }
  }

  expect shortages.sorted_by(short => short.host[..]) == @shortages()
  expect clashes.all(clash => seated.has(clash.seat) and @judged().proposals.has(clash.machine))
  for seat, names in seated {
    found = clashes.filter(clash => clash.seat == seat)
    expect found.all(clash => clash.machine != clash.rival)
    if names.size == 1 {
      expect found.is_empty()
    } else {
      expect Set.of(found.map(clash => clash.machine) + found.map(clash => clash.rival))
        == Set.of(names)
    }
  }
}

// `lines` are what the report has under the reason.
fn Model.check_reason(self, rejection: Rejection, lines: [Text]) {
  blame = @blame(rejection.obstacle)
  expect rejection.blame == blame
  if blame == Blame {} {
    expect lines == [nothing_to_blame]
    return
  }

  for at, entry in blame.spoilers { expect lines[at].starts_with("spoiled by v{entry.version} ") }
  expect lines[blame.spoilers.size..] == blame.follows_from.map(at => {
    "follows from rejected part {at + 1}: {@answers[at].wording}"
  })
}

// Commits a drawn plan, checks every reason in its report, and returns those.
fn check_race(edit rng: random.Rng, is_about_racks: Bool = false) -> List<Rejection> {
  race = if is_about_racks { draw_rack_race(edit rng) } else { draw_race(edit rng) }
  plan = draw_plan(edit rng, 16)
  var ledger = copy race.current, checked = List<Rejection>()
  outcomes = ledger.commit("me", plan)
  answers = read_report(report.commit("me", plan, outcomes))
  for at, outcome in outcomes {
    :rejected(rejections) = outcome else continue
    now = after(race.current, plan[..at])
    changes = race.changes + changes_in(outcomes[..at])
    model = Model { plan: plan[..at + 1], answers, seen: race.seen.inventory(), now, changes }
    model.check_obstacles(rejections.map(rejection => rejection.obstacle))
    for i, rejection in rejections { model.check_reason(rejection, answers[at].reasons[i]) }
    checked.extend(rejections)
  }

  checked
}

test "the reasons are right, and list the changes and parts that caused them, and no others" (
  seed: Int,
) {
  var rng = random.new(seed)
  for _ in 0..races_per_seed { _ = check_race(edit rng) }
}

test "the reasons and their causes are right where hosts often change racks, and racks their names" (
  seed: Int,
) {
  var rng = random.new(seed)
  for _ in 0..races_per_seed { _ = check_race(edit rng, is_about_racks: true) }
}

// Without this, the tests above could pass and never meet some kind of cause.
test "the drawn races have every kind of reason, with every kind of cause that it can have" {
  var rng = random.new(1), met = Set<Text>()
  for _ in 0..300 {
    for Rejection { obstacle, blame } in check_race(edit rng) {
      reason = match obstacle {
        :no_room(short) => short.resource.name
        :shared_rack(_) => "rack"
        :name_taken(_) => "taken"
        :no_machine(_) => "missing"
        :not_owner(_, _) => "owner"
        :machine_changed(_) => "changed"
        :no_host(_) => "host"
      }

      if blame == Blame {} { met.add("{reason}: nothing") }
      if not blame.follows_from.is_empty() { met.add("{reason}: part") }
      for entry in blame.spoilers {
        met.add(if entry.change is :host(_) { "{reason}: host" } else { "{reason}: machine" })
      }
    }
  }

  var expected = Set.of<Text>([
    "changed: machine", "changed: part", "host: nothing", "memory: host", "cpus: host",
  ])
  expected.extend(["owner: nothing", "owner: machine", "rack: host"])
  for reason in ["memory", "cpus", "rack", "taken", "missing"] {
    for cause in ["nothing", "part", "machine"] { expected.add("{reason}: {cause}") }
  }

  expect met == expected
}

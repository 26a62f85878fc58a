// A slow model of a rejected part's reasons, and of what each lists. It has to stay independent of
// blame.stet and rack_past.stet, or one slip could change both.
import ../admission { Obstacle, Shortage }
import ../blame { Blame }
import ../fleet { Clash, Seat }
import ../forgone { PartIndex }
import ../history { Entry, MachineChange }
import ../ledger { Rejection }
import ../model { Host, Inventory, Part, Placement, Proposal, Resource }
import ../samples { barring_owner, carried_out, evictable, nothing_to_blame, without }
import ./answers { Answer }

// It's about the last part of `plan`, which met the fleet as
// it is in `now`, after the `changes` since the snapshot.
pub data Model {
  plan: [Part],
  answers: [Answer],
  seen: Inventory,
  now: Inventory,
  changes: [Entry],
}

fn has_name(inventory: Inventory, name: Str) -> Bool {
  inventory.machines.has(name) or inventory.waiting.has(name)
}

fn Model.changes_to(self, name: Str, counts: fn(MachineChange) -> Bool) -> List<Entry> {
  @changes.filter(entry => entry.change is :machine(made) and made.name == name and counts(made))
}

// The last of those, which there has to be.
fn Model.last_change(self, name: Str, counts: fn(MachineChange) -> Bool) -> List<Entry> {
  found = @changes_to(name, counts)
  [found.last() else panic("{name} differs from the snapshot for no reason")]
}

// Looks back for a rejected part with such a proposal, until an accepted one names the machine.
fn Model.latest(self, name: Str, would_help: fn(Proposal) -> Bool) -> List<PartIndex> {
  for at in reverse 0..@plan.size - 1 {
    proposal = @plan[at].proposals.get(name) else continue
    if @answers[at].is_accepted { return [] }
    if would_help(proposal) { return [at] }
  }

  []
}

fn Model.judged(self) -> read Part { @plan[@plan.size - 1] }

// The machines of the accepted parts before it.
fn Model.spared(self) -> Set<Text> {
  var spared = Set<Text>()
  for at in 0..@plan.size - 1 {
    if @answers[at].is_accepted { spared.extend(@plan[at].proposals.keys()) }
  }

  spared
}

// The machines that there would be if the part were carried out, and evicted all that it may.
fn Model.remaining(self) -> Map<Text, Placement> {
  wanted = carried_out(@now, "me", @judged()) else panic("the part's names make sense")
  without(wanted, evictable(wanted, @judged(), @spared()))
}

// A host as it was in the snapshot, or else when it was added.
fn Model.first(self, host: Str) -> Host {
  if @seen.hosts.get(host) is some(known) { return known }
  for entry in @changes {
    if entry.change is :host(made) and made.name == host { return made.after }
  }

  panic("{host} was never added")
}

// The changes that cut a host's resource, if it has less than it had.
fn Model.cuts(self, host: Str, resource: Resource) -> List<Entry> {
  var cuts = List<Entry>(), had = @first(host).capacity.of(resource)
  if @now.hosts[host].capacity.of(resource) >= had { return [] }
  for entry in @changes {
    if entry.change is :host(made) and made.name == host {
      if made.after.capacity.of(resource) < had { cuts.push(entry) }
      had = made.after.capacity.of(resource)
    }
  }

  cuts
}

// Returns none if the shortage would be there anyway.
fn Model.shortage_blame(self, short: Shortage) -> Blame? {
  var changes = @cuts(short.host, short.resource), parts = Set<PartIndex>(), load = 0
  for name, placed in @remaining() {
    taken = placed.machine.size.of(short.resource)
    if placed.host != short.host or taken == 0 { continue }

    found = @latest(name, proposal => {
      proposal is :remove or (proposal is :move(target) and target != short.host)
    })

    was = @seen.machines.get(name)
    has_arrived = was?.host != placed.host or was?.machine != placed.machine
    if @judged().proposals.has(name) or (found.is_empty() and not has_arrived) {
      load += taken
    } else {
      parts.extend(found)
      if has_arrived { changes.append(@last_change(name, _ => true)) }
    }
  }

  capacity = max(
    @first(short.host).capacity.of(short.resource),
    @now.hosts[short.host].capacity.of(short.resource),
  )
  if load > capacity { return none }
  Blame { spoilers: changes.sorted_by(entry => entry.version), follows_from: parts.keys().sorted() }
}

fn Model.rack_of(self, host: Str) -> Text? { @now.hosts.get(host)?.rack }

fn Model.were_together(self, host: Str, other: Str) -> Bool {
  @first(host).rack == @first(other).rack
}

// A host's rack before the changes and after each, which is none until it's added.
fn Model.racks_of(self, host: Str) -> List<Text?> {
  var racks: List<Text?> = [@seen.hosts.get(host)?.rack]
  for at, entry in @changes {
    racks.push(
      if entry.change is :host(made) and made.name == host { made.after.rack } else { racks[at] }
    )
  }

  racks
}

// The same, with its first rack for the time before it was added.
fn Model.assumed_racks(self, host: Str) -> List<Text> {
  first = @first(host)
  @racks_of(host).map(rack => copy (rack else first.rack))
}

// Whether two hosts count as together, before the changes and after each.
fn Model.together(self, host: Str, other: Str) -> List<Bool> {
  (ours, theirs) = (@assumed_racks(host), @assumed_racks(other))
  all_along = ours.first() == theirs.first() and ours.last() == theirs.last()
  var together = List.filled_by(ours.size, at => all_along or ours[at] == theirs[at])

  // One leaves their rack, and the other follows it.
  for (one, another) in [(host, other), (other, host)] {
    (leader, follower) = (@racks_of(one), @racks_of(another))
    var left: Int? = none
    for at in 1..leader.size {
      if leader[at] != leader[at - 1] and leader[at - 1] is some(rack) and follower[at] == rack {
        left = at
      } else if follower[at] != follower[at - 1] {
        if left is some(start) and follower[at] == leader[at] {
          for between in start..at { together[between] = true }
        }

        left = none
      }
    }
  }

  together
}

// Where the run of trues that includes `at` begins.
fn run_start(holds: [Bool], at: Int) -> Int {
  expect holds[at]
  if holds[..at].find_last_where(held => not held) is some(gap) { gap + 1 } else { 0 }
}

// The new racks in which two hosts met, if they're together after that many changes.
fn Model.meeting_racks(self, host: Str, other: Str, count: Int) -> List<Entry> {
  met = run_start(@together(host, other), count)
  [host, other].filter(name => @first(name).rack != @assumed_racks(name)[met]).filter_map(name => {
    copy @changes[..met].last_where(entry => {
      entry.change is :host(made) and made.name == name and made.before?.rack != made.after.rack
    })
  })
}

fn Model.new_racks(self, host: Str, other: Str) -> List<Entry> {
  @meeting_racks(host, other, @changes.size)
}

// The host of that same rival, before the changes and after each.
fn Model.hosts_of(self, rival: Str) -> List<Text?> {
  var placements: List<Placement?> = [@seen.machines.get(rival)]
  for at, entry in @changes {
    placements.push(
      if entry.change is :machine(made) and made.name == rival {
        made.fate.placement()
      } else {
        placements[at]
      }
    )
  }

  placements.map(placed => if placed?.machine == @now.machines[rival].machine {
    copy placed?.host
  } else {
    none
  })
}

// Replays the changes, to find when the rival last came to be with the target, and what had then
// put each of them in that rack.
fn Model.arrival_blame(self, clash: Clash, target: Str) -> List<Entry> {
  hosts = @hosts_of(clash.rival)
  if hosts[0] is some(home) and @were_together(home, target) { return [] }

  is_near =
    List.filled_by(hosts.size, at => hosts[at] is some(host) and @together(host, target)[at])
  moment = run_start(is_near, @changes.size)
  host = hosts[moment] else panic("the rival runs")
  if hosts[0] is some(home) {
    for (resident, count) in [(@now.machines[clash.rival].host, @changes.size), (home, moment)] {
      if not (@were_together(resident, home) and @together(resident, target)[count]) { continue }
      racks = @meeting_racks(target, resident, count)
      if racks.all(entry => is_about(entry, target)) { return racks }
    }
  }

  rack = @assumed_racks(target)[moment]
  var is_in_rack = List.filled_by(hosts.size, at => {
    hosts[at] is some(then)
      and (@assumed_racks(then)[at] == rack
        or (@were_together(then, target) and @rack_of(then) == clash.seat.rack))
  })

  is_in_rack[moment] = true  // The rack has two names then, if a renaming is under way.
  arrival = run_start(is_in_rack, moment)
  origin = hosts[arrival] else panic("the rival runs")
  var blamed = copy @changes[..arrival].last_items(1)
  if not @were_together(origin, target) {
    blamed.extend(@meeting_racks(target, host, moment).filter(entry => is_about(entry, target)))
  }

  blamed
}

fn is_about(entry: Entry, host: Str) -> Bool { entry.change is :host(made) and made.name == host }

fn Model.clash_blame(self, clash: Clash) -> Blame {
  remaining = @remaining()
  (target, rivals_host) = (remaining[clash.machine].host, remaining[clash.rival].host)
  if @judged().proposals.has(clash.rival) {
    return Blame { spoilers: @new_racks(target, rivals_host).sorted_by(entry => entry.version) }
  }

  var spoilers = @arrival_blame(clash, target)
  if @spared().has(clash.rival) {
    spoilers =
      spoilers.filter(entry => entry.change is :machine(_)) + @new_racks(target, rivals_host)
  }

  follows_from = @latest(clash.rival, proposal => {
    proposal is :remove or (proposal is :move(host) and @rack_of(host) != clash.seat.rack)
  })

  if spoilers.is_empty()
      and follows_from.is_empty()
      and @latest(clash.rival, proposal => proposal is :move(_)) is [at]
      and @plan[at].proposals[clash.rival] is :move(host) {
    spoilers = @new_racks(target, host)
  }

  Blame { spoilers: spoilers.sorted_by(entry => entry.version), follows_from }
}

fn Model.blame(self, obstacle: Obstacle) -> Blame {
  match obstacle {
    :no_room(short) => {
      blame = @shortage_blame(short) else return Blame {}
      expect blame != Blame {}  // A shortage that would vanish has a cause.
      blame
    }
    :shared_rack(clash) => @clash_blame(clash)
    :name_taken(name) => Blame {
      spoilers: if has_name(@seen, name) {
        []
      } else {
        @last_change(name, made => made.before is none and made.waited is none)
      },
      follows_from: @latest(name, proposal => proposal is :remove),
    }
    :no_machine(name) => Blame {
      spoilers: if has_name(@seen, name) { @last_change(name, _ => true) } else { [] },
      follows_from: @latest(name, proposal => proposal is :place(_)),
    }
    :machine_changed(name) => Blame {
      spoilers: @changes_to(name, _ => true),
      follows_from: @latest(name, proposal => proposal is :place(_) and not has_name(@now, name)),
    }
    :not_owner(name, _) => Blame {
      spoilers: @changes_to(name, made => made.scheduler == "me" and made.fate is :evicted),
    }
    :no_host(_) => Blame {}
  }
}

// Whether another commit has changed the machine, and the plan has done no more than make it wait.
fn Model.has_changed(self, name: Str) -> Bool {
  others = @changes_to(name, made => made.scheduler != "me")
  own = @changes_to(name, made => made.scheduler == "me")
  not others.is_empty() and (own.is_empty() or @now.waiting.has(name))
}

// The reasons that the part's names give. A changed machine hides the others.
fn Model.bad_names(self) -> List<Obstacle> {
  var changed = List<Obstacle>(), others = List<Obstacle>()
  for name, proposal in @judged().proposals {
    if proposal is not :place(_) and @has_changed(name) { changed.push(:machine_changed(name)) }

    if proposal is not :place(_) and barring_owner(@now, "me", name) is some(owner) {
      others.push(:not_owner(name, owner))
      continue
    }

    match proposal {
      :place(_) if has_name(@now, name) => others.push(:name_taken(name))
      :move(_) | :remove if not has_name(@now, name) => others.push(:no_machine(name))
      :place(Placement { host, .. }) | :move(host) => if not @now.hosts.has(host) {
        others.push(:no_host(host))
      }
      :remove => {}
    }
  }

  if changed.is_empty() { others } else { changed }
}

fn Model.shortages(self) -> List<Shortage> {
  arrivals = @remaining().filter((name, _) => @judged().may_evict and @judged().proposals.has(name))
  evicts_below = arrivals.values().map(placed => placed.machine.priority).min()
  var shortages = List<Shortage>()
  for host, Host { capacity, .. } in @now.hosts {
    there = @remaining().filter((_, placed) => placed.host == host)
    blockers = there.keys().filter(name => not @judged().proposals.has(name))
    for resource in Resource.all {
      load = there.values().sum(placed => placed.machine.size.of(resource))
      kept = blockers.sum(name => there[name].machine.size.of(resource))
      if load <= capacity.of(resource) { continue }
      available = capacity.of(resource) - kept
      shortages.push(Shortage { host, resource, needed: load - kept, available, evicts_below })
    }
  }

  shortages
}

// Checks that every reason is true, and that none is left out.
pub fn Model.check_obstacles(self, obstacles: [Obstacle]) {
  if not @bad_names().is_empty() {
    expect obstacles == @bad_names()
    return
  }

  // The machines that would need each seat. If there are several, each is in a clash.
  var seated = Map<Seat, List<Text>>()
  for name, placed in @remaining() {
    for label in placed.machine.apart {
      seated.get_or_insert(Seat { rack: @now.hosts[placed.host].rack, label }, []).push(name)
    }
  }

  var shortages = List<Shortage>(), clashes = List<Clash>()
  for obstacle in obstacles {
    match obstacle {
      :no_room(short) => shortages.push(short)
      :shared_rack(clash) => clashes.push(clash)
      else => panic("the part's names make sense")
    }
  }

  expect shortages.sorted_by(short => short.host[..]) == @shortages()
  expect clashes.all(clash => seated.has(clash.seat) and @judged().proposals.has(clash.machine))
  for seat, names in seated {
    found = clashes.filter(clash => clash.seat == seat)
    expect found.all(clash => clash.machine != clash.rival)
    if names.size == 1 {
      expect found.is_empty()
    } else {
      expect Set.of(found.map(clash => clash.machine) + found.map(clash => clash.rival))
        == Set.of(names)
    }
  }
}

// `lines` are what the report has under the reason.
pub fn Model.check_reason(self, rejection: Rejection, lines: [Text]) {
  blame = @blame(rejection.obstacle)
  expect rejection.blame == blame
  if blame == Blame {} {
    expect lines == [nothing_to_blame]
    return
  }

  for at, entry in blame.spoilers { expect lines[at].starts_with("spoiled by v{entry.version} ") }
  expect lines[blame.spoilers.size..] == blame.follows_from.map(at => {
    "follows from rejected part {at + 1}: {@answers[at].wording}"
  })
}

// Decides whether a part of a plan fits the fleet as it is now. It changes nothing, and isn't told
// about the scheduler's snapshot, so a change that left enough room can't count against a part.
part admission/proposals, admission/racks, admission/room, admission/lemmas

import ./fleet { Clash, Fleet, Seat, collide, committed, incoming, share, staying }
import ./model { Batch, Fate, Machine, Part, Placement, Proposal, Resource, Resources }
import ./rules {
  Stage, destination, fits, has_room, is_carried_out, keeps_apart, kept, makes_sense, may_evict,
  must_stay, requested,
}

pub type Verdict = accepted(Batch) | rejected(List<Obstacle>)

pub type Obstacle =
  | name_taken(machine: Text)
  | no_machine(machine: Text)
  | not_owner(machine: Text, owner: Text)
  | machine_changed(machine: Text)  // Only the ledger finds this one, since it needs the snapshot.
  | no_host(host: Text)
  | no_room(Shortage)
  | shared_rack(Clash)

// Whether this machine is one that's in the part's way, or that it lacks, for a reason that's
// traced.
pub spec fn Obstacle.concerns(self, stage: Stage, part: Part, name: Str) -> Bool {
  match self {
    :name_taken(machine) | :no_machine(machine) | :machine_changed(machine) => machine == name
    :not_owner(_, _) | :no_host(_) => false
    :no_room(shortage) => stage.fleet.machines.get(name) is some(placed)
      and placed.host == shortage.host
      and shortage.counts(part, stage.spared, name, placed.machine)
    :shared_rack(clash) => clash.rival == name
  }
}

// The part needs more of a host's resource than is left by the machines that stay. It doesn't list
// those, since a commit may hold a shortage for each of its parts.
pub data Shortage {
  host: Text,
  resource: Resource,
  needed: i128,
  available: Int,
  evicts_below: Int?,  // the priority, if the part may evict
}

// Whether one of the host's machines was counted as staying.
pub fn Shortage.counts(self, part: Part, spared: Set<Text>, name: Str, machine: Machine) -> Bool {
  not part.proposals.has(name) and not Permit { below: @evicts_below, spared }.covers(name, machine)
}

// A machine that the part places or moves, and where it goes.
data Arrival { name: Text, placement: Placement }

// Which machines a part may evict. With no `below`, it may evict none.
data Permit { below: Int?, spared: read Set<Text> }

fn Permit.covers(self, name: Str, machine: Machine) -> Bool {
  @below is some(limit)
    and machine.priority < limit
    and not machine.is_protected
    and not @spared.has(name)
}

// Whether the batch leaves a machine alone, and the permit doesn't cover it.
spec fn is_pinned(permit: Permit, batch: Batch, name: Str, placed: Placement) -> Bool {
  not batch.has(name) and not permit.covers(name, placed.machine)
}

// Whether `after` is `before` with nothing added but evictions that the permit covers.
spec fn only_evicts(fleet: Fleet, permit: Permit, before: Batch, after: Batch) -> Bool {
  (every name: Text {
    after.get(name) == before.get(name)
      or (not before.has(name)
        and after.get(name) == Fate.evicted
        and fleet.machines.get(name) is some(victim)
        and permit.covers(name, victim.machine))
  })
    and every host: Text, resource: Resource {
      incoming(after.entry_list(), host, resource) == incoming(before.entry_list(), host, resource)
    }
}

// Whether a machine would collide with one that the batch brings, or overfill its host.
pub spec fn is_displaced(fleet: Fleet, batch: Batch, victim: Placement) -> Bool {
  (any _, fate in batch { fate is :runs(new) and collide(fleet.hosts, victim, new) })
    or is_crowded_out(fleet, batch, victim)
}

spec fn is_crowded_out(fleet: Fleet, batch: Batch, victim: Placement) -> Bool {
  fleet.hosts.get(victim.host) is some(host) and any resource: Resource {
    staying(fleet.machines, batch, victim.host, resource)
        + incoming(batch.entry_list(), victim.host, resource)
        + victim.machine.size.of(resource)
      > host.capacity.of(resource)
  }
}

// A part is judged by the state that it would leave, so the order of its proposals doesn't matter.
// The machines in `spared` aren't evicted.
pub fn decide(fleet: Fleet, scheduler: Str, part: Part, spared: Set<Text>) -> Verdict {
  // It has an answer for every part, however large its numbers are.
  claim never panics

  // An accepted batch carries out every proposal.
  claim if result is :accepted(batch) {
    every name, proposal in part.proposals {
      batch.get(name) is some(fate)
        and fate is not :evicted
        and is_carried_out(fleet, scheduler, name, proposal, fate.placement())
    }
  }

  // All else in it is a permitted eviction.
  claim if result is :accepted(batch) {
    every name, fate in batch {
      part.proposals.has(name)
        or (fate is :evicted and may_evict(fleet, part, name) and not spared.has(name))
    }
  }

  // It breaks neither of the fleet's rules.
  claim if result is :accepted(batch) { fleet.has_room_for(batch) and fleet.has_seats_for(batch) }

  // No victim could have stayed.
  claim if result is :accepted(batch) {
    every name, placed in fleet.machines {
      if batch.has(name) and not part.proposals.has(name) { is_displaced(fleet, batch, placed) }
    }
  }

  claim (result is :accepted(_)) == fits(fleet, scheduler, part, spared)

  var batch = Batch(), arrivals = List<Arrival>()
  unresolved = resolve_all(fleet, scheduler, part, edit batch, edit arrivals)

  // Room and racks can't be judged until it's known where every machine would go.
  if not unresolved.is_empty() { return :rejected(unresolved) }

  permit = Permit { below: if part.may_evict { lowest_priority(arrivals) } else { none }, spared }
  proof permit_follows_the_rule(fleet, scheduler, part, batch, arrivals, permit)
  proof racks_follow_the_rule(fleet, scheduler, part, batch, arrivals, permit)
  spec resolved = batch
  prove every host: Text, resource: Resource {
    pinned(fleet, permit, batch, host, resource) == kept(fleet, part, spared, host, resource)
  }

  // Rivals go first, since the room that they leave may save another machine from eviction.
  clashes = clear_racks(fleet, arrivals, permit, edit batch)
  proof evictions_free_nothing_pinned(fleet, permit, resolved, batch)
  shortages = clear_hosts(fleet, arrivals, permit, edit batch)

  if clashes.is_empty() and shortages.is_empty() {
    :accepted(batch)
  } else {
    :rejected(clashes + shortages)
  }
}

fn lowest_priority(arrivals: [Arrival]) -> Int? {
  claim (result is none) == arrivals.is_empty()
  claim if result is some(lowest) { is_lowest(lowest, arrivals) }

  arrivals.map(arrival => arrival.placement.machine.priority).min()
}

spec fn is_lowest(priority: Int, arrivals: [Arrival]) -> Bool {
  (every arrival in arrivals { priority <= arrival.placement.machine.priority })
    and any arrival in arrivals { priority == arrival.placement.machine.priority }
}

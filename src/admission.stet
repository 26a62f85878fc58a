// Decides whether a part of a plan fits the fleet as it is now. It changes nothing, and isn't told
// about the scheduler's snapshot, so a change that left enough room can't count against a part.
import ./fleet { Fleet, Seat, committed }
import ./model { Batch, Fate, Machine, Part, Placement, Proposal, Resource, Resources }
import ./rules { collide, fits, is_carried_out, may_evict, places_new_machines, requested }

pub type Verdict = accepted(Batch) | rejected(List<Obstacle>)

pub type Obstacle =
  | name_taken(machine: Text)
  | no_machine(machine: Text)
  | machine_changed(machine: Text)  // Only the ledger finds this one, since it needs the snapshot.
  | no_host(host: Text)
  | no_room(Shortage)
  | shared_rack(Clash)

// The part needs more of a host's resource than is left by `blockers`, the machines that stay.
pub data Shortage {
  host: Text,
  resource: Resource,
  needed: i128,
  available: Int,
  blockers: List<Text>,
}

// The machine would be in the same rack as a rival with the same label.
pub data Clash { machine: Text, rival: Text, seat: Seat }

// A machine that the part places or moves, and where it goes.
data Arrival { name: Text, placement: Placement }

// What a part's arrivals need of one host. Their total may not fit in an Int.
data Demand { memory: i128 = 0, cpus: i128 = 0 }

fn Demand.of(self, resource: Resource) -> i128 {
  match resource {
    :memory => @memory
    :cpus => @cpus
  }
}

// Which machines a part may evict. With no `below`, it may evict none.
data Permit { below: Int?, spared: read Set<Text> }

fn Permit.covers(self, name: Str, machine: Machine) -> Bool {
  @below is some(limit)
    and machine.priority < limit
    and not machine.is_protected
    and not @spared.has(name)
}

// Whether `after` is `before` with nothing added but evictions that the permit covers.
spec fn only_evicts(fleet: Fleet, permit: Permit, before: Batch, after: Batch) -> Bool {
  every name: Text {
    after.get(name) == before.get(name)
      or (not before.has(name)
        and after.get(name) == Fate.evicted
        and fleet.machines.get(name) is some(victim)
        and permit.covers(name, victim.machine))
  }
}

// A part is judged by the state that it would leave, so the order of its proposals doesn't matter.
// An accepted batch carries out every proposal, and evicts what's in their way, but none of
// `spared`.
pub fn decide(fleet: Fleet, part: Part, spared: Set<Text>) -> Verdict {
  claim if result is :accepted(batch) {
    every name, proposal in part.proposals {
      batch.get(name) is some(fate)
        and is_carried_out(proposal, fleet.machines.get(name), fate.placement())
    }
  }

  claim if result is :accepted(batch) {
    every name, fate in batch {
      part.proposals.has(name)
        or (fate is :evicted and may_evict(fleet.machines, part, name) and not spared.has(name))
    }
  }

  claim if fits(fleet, part) { result is :accepted(_) }

  var batch = Batch(), arrivals = List<Arrival>()
  unresolved = resolve_all(fleet, part, edit batch, edit arrivals)

  // Room and racks can't be judged until it's known where every machine would go.
  if not unresolved.is_empty() { return :rejected(unresolved) }

  permit = Permit { below: if part.may_evict { lowest_priority(arrivals) } else { none }, spared }

  // Rivals go first, since the room that they leave may save another machine from eviction.
  clashes = clear_racks(fleet, arrivals, permit, edit batch)
  shortages = clear_hosts(fleet, arrivals, permit, edit batch)

  if clashes.is_empty() and shortages.is_empty() {
    :accepted(batch)
  } else {
    :rejected(clashes + shortages)
  }
}

// Fills in what the proposals would do, and returns an obstacle for each that makes no sense.
fn resolve_all(
  fleet: Fleet,
  part: Part,
  edit batch: Batch,
  edit arrivals: List<Arrival>,
) -> List<Obstacle> {
  require batch.is_empty() and arrivals.is_empty()
  claim if places_new_machines(fleet, part) { result.is_empty() }
  claim every name, _ in batch { part.proposals.has(name) }
  claim if result.is_empty() {
    every name, proposal in part.proposals {
      batch.get(name) is some(fate)
        and is_carried_out(proposal, fleet.machines.get(name), fate.placement())
    }
  }

  claim every _, fate in batch {
    if fate is :runs(placement) {
      any arrival in arrivals { arrival.placement == placement }
    }
  }

  claim every arrival in arrivals { batch.get(arrival.name) == Fate.runs(arrival.placement) }
  claim if places_new_machines(fleet, part) {
    every host: Text {
      arriving(arrivals, host, :memory) == requested(part.proposals.values(), host, :memory)
        and arriving(arrivals, host, :cpus) == requested(part.proposals.values(), host, :cpus)
    }
  }

  var obstacles = List<Obstacle>()
  for at in 0..part.proposals.size {
    invariant if places_new_machines(fleet, part) { obstacles.is_empty() }
    invariant every done, _ in batch { part.proposals.position(done) is some(i) and i < at }
    invariant if obstacles.is_empty() {
      every done, asked in part.proposals {
        if part.proposals.position(done) is some(i) and i < at {
          batch.get(done) is some(fate)
            and is_carried_out(asked, fleet.machines.get(done), fate.placement())
        }
      }
    }

    invariant every _, fate in batch {
      if fate is :runs(placement) {
        any arrival in arrivals { arrival.placement == placement }
      }
    }

    invariant every arrival in arrivals { batch.get(arrival.name) == Fate.runs(arrival.placement) }
    invariant if places_new_machines(fleet, part) {
      every host: Text {
        arriving(arrivals, host, :memory) == requested(part.proposals.values()[..at], host, :memory)
          and arriving(arrivals, host, :cpus)
            == requested(part.proposals.values()[..at], host, :cpus)
      }
    }

    name = part.proposals.key_at(at)
    fate = resolve(fleet, name, part.proposals.value_at(at)) catch obstacle {
      obstacles.push(obstacle)
      continue
    }

    if fate is :runs(placement) { arrivals.push(Arrival { name, placement }) }
    batch[name] = fate
  }

  obstacles
}

// How much of a host's resource the arrivals need.
spec fn arriving(arrivals: [Arrival], host: Str, resource: Resource) -> Int {
  arrivals.sum(arrival => if arrival.placement.host == host {
    arrival.placement.machine.size.of(resource)
  } else {
    0
  })
}

fn lowest_priority(arrivals: [Arrival]) -> Int? {
  claim if result is some(lowest) {
    every arrival in arrivals { lowest <= arrival.placement.machine.priority }
  }

  arrivals.map(arrival => arrival.placement.machine.priority).min()
}

// Returns what a proposal would do with its machine, or fails with an Obstacle.
fn resolve(fleet: Fleet, name: Str, proposal: Proposal) -> Fate {
  placement = match proposal {
    :place(placement) => {
      if fleet.machines.has(name) { fail Obstacle.name_taken(name) }
      placement
    }
    :move(host) => {
      current = fleet.machines.get(name) else fail Obstacle.no_machine(name)
      Placement { host, machine: current.machine }
    }
    :remove => {
      if not fleet.machines.has(name) { fail Obstacle.no_machine(name) }
      return :removed
    }
  }

  if not fleet.hosts.has(placement.host) { fail Obstacle.no_host(placement.host) }
  :runs(placement)
}

spec fn are_apart(fleet: Fleet, arrivals: [Arrival]) -> Bool {
  every arrival in arrivals {
    (every _, placed in fleet.machines { not collide(fleet, arrival.placement, placed) })
      and every other in arrivals {
        other.name == arrival.name or not collide(fleet, arrival.placement, other.placement)
      }
  }
}

// Whether each of these seats is held for an arrival that needs it.
spec fn are_wanted(fleet: Fleet, arrivals: [Arrival], seats: Map<Seat, Text>) -> Bool {
  every seat, holder in seats {
    any arrival in arrivals {
      arrival.name == holder
        and fleet.hosts.get(arrival.placement.host)?.rack == seat.rack
        and arrival.placement.machine.apart.has(seat.label)
    }
  }
}

// Adds the arrivals' rivals to the batch as evictions, and returns the clashes that remain.
fn clear_racks(
  fleet: Fleet,
  arrivals: [Arrival],
  permit: Permit,
  edit batch: Batch,
) -> List<Obstacle> {
  claim only_evicts(fleet, permit, old batch, batch)
  claim if are_apart(fleet, arrivals) { result.is_empty() }

  var taken = Map<Seat, Text>(), obstacles = List<Obstacle>()
  for Arrival { name, placement } in arrivals {
    invariant are_wanted(fleet, arrivals, taken)

    for label in placement.machine.apart {
      invariant if are_apart(fleet, arrivals) { obstacles.is_empty() }
      invariant are_wanted(fleet, arrivals, taken)

      seat = Seat { rack: fleet.hosts[placement.host].rack, label }
      if taken.get(seat) is some(rival) and rival != name {
        obstacles.push(:shared_rack(Clash { machine: name, rival, seat }))
      } else if fleet.seats.get(seat) is some(rival) and not batch.has(rival) {
        if permit.covers(rival, fleet.machines[rival].machine) {
          batch[rival] = :evicted
        } else {
          obstacles.push(:shared_rack(Clash { machine: name, rival, seat }))
        }
      }

      taken[seat] = name
    }
  }

  obstacles
}

// Adds the evictions that make room for the arrivals to the batch, and returns the shortages that
// remain.
fn clear_hosts(
  fleet: Fleet,
  arrivals: [Arrival],
  permit: Permit,
  edit batch: Batch,
) -> List<Obstacle> {
  claim only_evicts(fleet, permit, old batch, batch)
  claim if have_room(fleet, arrivals) { result.is_empty() }

  var shortages = List<Obstacle>()
  for host, demand in demands(arrivals) {
    shortages.append(make_room(fleet, host, demand, permit, edit batch))
  }

  shortages
}

spec fn have_room(fleet: Fleet, arrivals: [Arrival]) -> Bool {
  every name, host in fleet.hosts {
    committed(fleet.machines, name, :memory) + arriving(arrivals, name, :memory)
        <= host.capacity.memory
      and committed(fleet.machines, name, :cpus) + arriving(arrivals, name, :cpus)
        <= host.capacity.cpus
  }
}

fn demands(arrivals: [Arrival]) -> Map<Text, Demand> {
  claim every host: Text {
    (result.get(host)?.memory else 0) == arriving(arrivals, host, :memory)
      and (result.get(host)?.cpus else 0) == arriving(arrivals, host, :cpus)
  }

  var by_host = Map<Text, Demand>()
  for Arrival { placement, .. } in arrivals {
    edit demand = by_host.get_or_insert(placement.host, Demand {})
    demand.memory += placement.machine.size.memory
    demand.cpus += placement.machine.size.cpus
  }

  by_host
}

// Adds the evictions that the demand calls for to the batch, or returns the host's shortages.
fn make_room(
  fleet: Fleet,
  host: Str,
  demand: Demand,
  permit: Permit,
  edit batch: Batch,
) -> List<Obstacle> {
  claim only_evicts(fleet, permit, old batch, batch)
  claim if fleet.hosts.get(host) is some(known) {
    if committed(fleet.machines, host, :memory) + demand.memory <= known.capacity.memory
        and committed(fleet.machines, host, :cpus) + demand.cpus <= known.capacity.cpus {
      result.is_empty()
    }
  }

  claim fleet.hosts.has(host)

  // This is the usual case, and needs no look at the host's machines.
  if demand.memory <= fleet.free(host, :memory) and demand.cpus <= fleet.free(host, :cpus) {
    return []
  }

  var blockers = List<Text>(), candidates = List<Text>()
  for name in fleet.machines_on(host) {
    invariant every candidate in candidates {
      not batch.has(candidate)
        and fleet.machines.get(candidate) is some(placed)
        and permit.covers(candidate, placed.machine)
    }

    if batch.has(name) { continue }
    if permit.covers(name, fleet.machines[name].machine) {
      candidates.push(name)
    } else {
      blockers.push(name)
    }
  }

  capacity = fleet.hosts[host].capacity
  room = Resources {
    memory: capacity.memory - fleet.needs_of(blockers, :memory),
    cpus: capacity.cpus - fleet.needs_of(blockers, :cpus),
  }

  var obstacles = List<Obstacle>()
  for resource in Resource.all {
    (needed, available) = (demand.of(resource), room.of(resource))
    if needed > available {
      obstacles.push(:no_room(Shortage { host, resource, needed, available, blockers }))
    }
  }

  if not obstacles.is_empty() { return obstacles }

  spare = Resources { memory: Int(room.memory - demand.memory), cpus: Int(room.cpus - demand.cpus) }
  for victim in choose_victims(fleet, candidates, spare) {
    invariant only_evicts(fleet, permit, old batch, batch)

    batch[victim] = :evicted
  }

  []
}

// Lets each candidate stay if it fits in the room, from the highest priority down and then by
// name, and returns the others. So no victim could have stayed.
fn choose_victims(fleet: Fleet, candidates: [Text], room: Resources) -> List<Text> {
  claim every victim in result { candidates.has(victim) }

  var spare = room, victims = List<Text>()
  for name in candidates.sorted_by(
    name => (-i128(fleet.machines[name].machine.priority), name[..])
  ) {
    size = fleet.machines[name].machine.size
    if size.memory <= spare.memory and size.cpus <= spare.cpus {
      spare.memory -= size.memory
      spare.cpus -= size.cpus
    } else {
      victims.push(name)
    }
  }

  victims
}

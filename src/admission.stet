// Decides whether a part of a plan fits the fleet as it is now. It changes nothing, and isn't told
// about the scheduler's snapshot, so a change that left enough room can't count against a part.
import ./fleet { Fleet, Seat }
import ./model { Batch, Fate, Machine, Part, Placement, Proposal, Resource, Resources }

pub type Verdict = accepted(Batch) | rejected(List<Obstacle>)

pub type Obstacle =
  | name_taken(machine: Text)
  | no_machine(machine: Text)
  | machine_changed(machine: Text)  // Only the ledger finds this one, since it needs the snapshot.
  | no_host(host: Text)
  | no_room(Shortage)
  | shared_rack(Clash)

// The part needs more of a host's resource than is left by `blockers`, the machines that stay.
pub data Shortage {
  host: Text,
  resource: Resource,
  needed: i128,
  available: Int,
  blockers: List<Text>,
}

// The machine would be in the same rack as a rival with the same label.
pub data Clash { machine: Text, rival: Text, seat: Seat }

// A machine that the part places or moves, and where it goes.
data Arrival { name: Text, placement: Placement }

// What a part's arrivals need of one host. Their total may not fit in an Int.
data Demand { memory: i128 = 0, cpus: i128 = 0 }

fn Demand.of(self, resource: Resource) -> i128 {
  match resource {
    :memory => @memory
    :cpus => @cpus
  }
}

// Which machines a part may evict. With no `below`, it may evict none.
data Permit { below: Int?, spared: read Set<Text> }

fn Permit.covers(self, name: Str, machine: Machine) -> Bool {
  @below is some(limit)
    and machine.priority < limit
    and not machine.is_protected
    and not @spared.has(name)
}

// A part is judged by the state that it would leave, so the order of its proposals doesn't matter.
// An accepted batch carries out every proposal, and evicts what's in their way, but none of
// `spared`.
pub fn decide(fleet: Fleet, part: Part, spared: Set<Text>) -> Verdict {
  var batch = Batch(), arrivals = List<Arrival>(), obstacles = List<Obstacle>()
  for name, proposal in part.proposals {
    fate = resolve(fleet, name, proposal) catch obstacle {
      obstacles.push(obstacle)
      continue
    }

    if fate is :runs(placement) { arrivals.push(Arrival { name, placement }) }
    batch[name] = fate
  }

  // Room and racks can't be judged until it's known where every machine would go.
  if not obstacles.is_empty() { return :rejected(obstacles) }

  lowest = arrivals.map(arrival => arrival.placement.machine.priority).min()
  permit = Permit { below: if part.may_evict { lowest } else { none }, spared }

  // Rivals go first, since the room that they leave may save another machine from eviction.
  obstacles.append(clear_racks(fleet, arrivals, permit, edit batch))
  for host, demand in demands(arrivals) {
    obstacles.append(make_room(fleet, host, demand, permit, edit batch))
  }

  if obstacles.is_empty() { :accepted(batch) } else { :rejected(obstacles) }
}

// Returns what a proposal would do with its machine, or fails with an Obstacle.
fn resolve(fleet: Fleet, name: Str, proposal: Proposal) -> Fate {
  placement = match proposal {
    :place(placement) => {
      if fleet.machines.has(name) { fail Obstacle.name_taken(name) }
      placement
    }
    :move(host) => {
      current = fleet.machines.get(name) else fail Obstacle.no_machine(name)
      Placement { host, machine: current.machine }
    }
    :remove => {
      if not fleet.machines.has(name) { fail Obstacle.no_machine(name) }
      return :removed
    }
  }

  if not fleet.hosts.has(placement.host) { fail Obstacle.no_host(placement.host) }
  :runs(placement)
}

// Adds the arrivals' rivals to the batch as evictions, and returns the clashes that remain.
fn clear_racks(
  fleet: Fleet,
  arrivals: [Arrival],
  permit: Permit,
  edit batch: Batch,
) -> List<Obstacle> {
  var taken = Map<Seat, Text>(), obstacles = List<Obstacle>()
  for Arrival { name, placement } in arrivals {
    for label in placement.machine.apart {
      seat = Seat { rack: fleet.hosts[placement.host].rack, label }
      if taken.get(seat) is some(rival) and rival != name {
        obstacles.push(:shared_rack(Clash { machine: name, rival, seat }))
      } else if fleet.seats.get(seat) is some(rival) and not batch.has(rival) {
        if permit.covers(rival, fleet.machines[rival].machine) {
          batch[rival] = :evicted
        } else {
          obstacles.push(:shared_rack(Clash { machine: name, rival, seat }))
        }
      }

      taken[seat] = name
    }
  }

  obstacles
}

fn demands(arrivals: [Arrival]) -> Map<Text, Demand> {
  var by_host = Map<Text, Demand>()
  for Arrival { placement, .. } in arrivals {
    edit demand = by_host.get_or_insert(placement.host, Demand {})
    demand.memory += placement.machine.size.memory
    demand.cpus += placement.machine.size.cpus
  }

  by_host
}

// Adds the evictions that the demand calls for to the batch, or returns the host's shortages.
fn make_room(
  fleet: Fleet,
  host: Str,
  demand: Demand,
  permit: Permit,
  edit batch: Batch,
) -> List<Obstacle> {
  // This is the usual case, and needs no look at the host's machines.
  if demand.memory <= fleet.free(host, :memory) and demand.cpus <= fleet.free(host, :cpus) {
    return []
  }

  var blockers = List<Text>(), candidates = List<Text>()
  for name in fleet.machines_on(host) {
    if batch.has(name) { continue }
    if permit.covers(name, fleet.machines[name].machine) {
      candidates.push(name)
    } else {
      blockers.push(name)
    }
  }

  capacity = fleet.hosts[host].capacity
  room = Resources {
    memory: capacity.memory - fleet.needs_of(blockers, :memory),
    cpus: capacity.cpus - fleet.needs_of(blockers, :cpus),
  }

  var obstacles = List<Obstacle>()
  for resource in Resource.all {
    (needed, available) = (demand.of(resource), room.of(resource))
    if needed > available {
      obstacles.push(:no_room(Shortage { host, resource, needed, available, blockers }))
    }
  }

  if not obstacles.is_empty() { return obstacles }

  spare = Resources { memory: Int(room.memory - demand.memory), cpus: Int(room.cpus - demand.cpus) }
  for victim in choose_victims(fleet, candidates, spare) { batch[victim] = :evicted }
  []
}

// Lets each candidate stay if it fits in the room, from the highest priority down and then by
// name, and returns the others. So no victim could have stayed.
fn choose_victims(fleet: Fleet, candidates: [Text], room: Resources) -> List<Text> {
  var spare = room, victims = List<Text>()
  for name in candidates.sorted_by(
    name => (-i128(fleet.machines[name].machine.priority), name[..])
  ) {
    size = fleet.machines[name].machine.size
    if size.memory <= spare.memory and size.cpus <= spare.cpus {
      spare.memory -= size.memory
      spare.cpus -= size.cpus
    } else {
      victims.push(name)
    }
  }

  victims
}

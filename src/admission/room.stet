// Rechecks memory and processors, and chooses what to evict for them.
part of admission

// What a part's arrivals need of one host. Their total may not fit in an Int.
data Demand { memory: i128 = 0, cpus: i128 = 0 }

fn Demand.of(self, resource: Resource) -> i128 {
  match resource {
    :memory => @memory
    :cpus => @cpus
  }
}

// Adds the evictions that make room for the arrivals to the batch, and returns the shortages that
// remain.
fn clear_hosts(
  fleet: Fleet,
  arrivals: [Arrival],
  permit: Permit,
  edit batch: Batch,
) -> List<Obstacle> {
  claim only_evicts(fleet, permit, old batch, batch)
  claim if have_room(fleet, arrivals) { result.is_empty() }

  var shortages = List<Obstacle>()
  for host, demand in demands(arrivals) {
    shortages.append(make_room(fleet, host, demand, permit, edit batch))
  }

  shortages
}

spec fn have_room(fleet: Fleet, arrivals: [Arrival]) -> Bool {
  every name, host in fleet.hosts {
    committed(fleet.machines, name, :memory) + arriving(arrivals, name, :memory)
        <= host.capacity.memory
      and committed(fleet.machines, name, :cpus) + arriving(arrivals, name, :cpus)
        <= host.capacity.cpus
  }
}

fn demands(arrivals: [Arrival]) -> Map<Text, Demand> {
  claim every host: Text {
    (result.get(host)?.memory else 0) == arriving(arrivals, host, :memory)
      and (result.get(host)?.cpus else 0) == arriving(arrivals, host, :cpus)
  }

  var by_host = Map<Text, Demand>()
  for Arrival { placement, .. } in arrivals {
    edit demand = by_host.get_or_insert(placement.host, Demand {})
    demand.memory += placement.machine.size.memory
    demand.cpus += placement.machine.size.cpus
  }

  by_host
}

// Adds the evictions that the demand calls for to the batch, or returns the host's shortages.
fn make_room(
  fleet: Fleet,
  host: Str,
  demand: Demand,
  permit: Permit,
  edit batch: Batch,
) -> List<Obstacle> {
  claim only_evicts(fleet, permit, old batch, batch)
  claim if fleet.hosts.get(host) is some(known) {
    if committed(fleet.machines, host, :memory) + demand.memory <= known.capacity.memory
        and committed(fleet.machines, host, :cpus) + demand.cpus <= known.capacity.cpus {
      result.is_empty()
    }
  }

  claim fleet.hosts.has(host)

  // This is the usual case, and needs no look at the host's machines.
  if demand.memory <= fleet.free(host, :memory) and demand.cpus <= fleet.free(host, :cpus) {
    return []
  }

  var blockers = List<Text>(), candidates = List<Text>()
  for name in fleet.machines_on(host) {
    invariant every candidate in candidates {
      not batch.has(candidate)
        and fleet.machines.get(candidate) is some(placed)
        and permit.covers(candidate, placed.machine)
    }

    if batch.has(name) { continue }
    if permit.covers(name, fleet.machines[name].machine) {
      candidates.push(name)
    } else {
      blockers.push(name)
    }
  }

  capacity = fleet.hosts[host].capacity
  room = Resources {
    memory: capacity.memory - fleet.needs_of(blockers, :memory),
    cpus: capacity.cpus - fleet.needs_of(blockers, :cpus),
  }

  var obstacles = List<Obstacle>()
  for resource in Resource.all {
    (needed, available) = (demand.of(resource), room.of(resource))
    if needed > available {
      obstacles.push(:no_room(Shortage { host, resource, needed, available, blockers }))
    }
  }

  if not obstacles.is_empty() { return obstacles }

  spare = Resources { memory: Int(room.memory - demand.memory), cpus: Int(room.cpus - demand.cpus) }
  for victim in choose_victims(fleet, candidates, spare) {
    invariant only_evicts(fleet, permit, old batch, batch)

    batch[victim] = :evicted
  }

  []
}

// Lets each candidate stay if it fits in the room, from the highest priority down and then by
// name, and returns the others. So no victim could have stayed.
fn choose_victims(fleet: Fleet, candidates: [Text], room: Resources) -> List<Text> {
  claim every victim in result { candidates.has(victim) }

  var spare = room, victims = List<Text>()
  for name in candidates.sorted_by(
    name => (-i128(fleet.machines[name].machine.priority), name[..])
  ) {
    size = fleet.machines[name].machine.size
    if size.memory <= spare.memory and size.cpus <= spare.cpus {
      spare.memory -= size.memory
      spare.cpus -= size.cpus
    } else {
      victims.push(name)
    }
  }

  victims
}

// Rechecks memory and processors, and chooses what to evict for them.
part of admission

// What a part's arrivals need of one host. Their total may not fit in an Int.
data Demand { memory: i128 = 0, cpus: i128 = 0 }

fn Demand.of(self, resource: Resource) -> i128 {
  match resource {
    :memory => @memory
    :cpus => @cpus
  }
}

// Adds the evictions that make room for the arrivals to the batch, and returns the shortages that
// remain.
fn clear_hosts(
  fleet: Fleet,
  arrivals: [Arrival],
  permit: Permit,
  edit batch: Batch,
) -> List<Obstacle> {
  proved require every arrival in arrivals { fleet.hosts.has(arrival.placement.host) }
  claim never panics
  claim only_evicts(fleet, permit, old batch, batch)
  claim result.is_empty() == have_room(fleet, arrivals, permit, old batch)

  claim if result.is_empty() {
    every name, host in fleet.hosts {
      every resource: Resource {
        staying(fleet.machines, batch, name, resource) + arriving(arrivals, name, resource)
          <= host.capacity.of(resource)
      }
    }
  }

  claim every name, placed in fleet.machines {
    if batch.has(name) and not (old batch).has(name) {
      fleet.hosts.get(placed.host) is some(host) and any resource: Resource {
        staying(fleet.machines, batch, placed.host, resource)
            + arriving(arrivals, placed.host, resource)
            + placed.machine.size.of(resource)
          > host.capacity.of(resource)
      }
    }
  }

  var shortages = List<Obstacle>()
  by_host = demands(arrivals)
  for host, demand in by_host {
    invariant only_evicts(fleet, permit, old batch, batch)
    invariant every name, placed in fleet.machines {
      if batch.has(name) and not (old batch).has(name) {
        not _rest.has(placed.host)
          and by_host.get(placed.host) is some(its_demand)
          and crowds_out(fleet, batch, its_demand, placed)
      }
    }

    invariant if have_room(fleet, arrivals, permit, old batch) { shortages.is_empty() }
    invariant if shortages.is_empty() {
      every done, its_demand in by_host {
        _rest.has(done) or leaves_room(fleet, batch, done, its_demand)
      }
    }

    proof evictions_free_nothing_pinned(fleet, permit, old batch, batch)
    shortages.append(make_room(fleet, host, demand, permit, edit batch))
  }

  proof evictions_free_nothing_pinned(fleet, permit, old batch, batch)
  prove every name, host in fleet.hosts {
    every resource: Resource {
      by_host.has(name)
        or staying(fleet.machines, batch, name, resource) + arriving(arrivals, name, resource)
          <= host.capacity.of(resource)
    }
  }

  shortages
}

spec fn have_room(fleet: Fleet, arrivals: [Arrival], permit: Permit, batch: Batch) -> Bool {
  every name, host in fleet.hosts {
    every resource: Resource {
      pinned(fleet, permit, batch, name, resource) + arriving(arrivals, name, resource)
        <= host.capacity.of(resource)
    }
  }
}

// How much of a host's resource its pinned machines need.
spec fn pinned(fleet: Fleet, permit: Permit, batch: Batch, host: Str, resource: Resource) -> Int {
  claim result <= staying(fleet.machines, batch, host, resource)

  fleet.machines.entry_list().sum(entry => {
    if is_pinned(permit, batch, entry.key, entry.value) {
      share(entry.value, host, resource)
    } else {
      0
    }
  })
}

fn demands(arrivals: [Arrival]) -> Map<Text, Demand> {
  claim never panics
  claim every host, demand in result {
    demand.memory >= 0
      and demand.cpus >= 0
      and any arrival in arrivals { arrival.placement.host == host }
  }

  claim every host: Text {
    (result.get(host)?.memory else 0) == arriving(arrivals, host, :memory)
      and (result.get(host)?.cpus else 0) == arriving(arrivals, host, :cpus)
  }

  var by_host = Map<Text, Demand>()
  for at, Arrival { placement, .. } in arrivals {
    invariant every _, demand in by_host {
      0 <= demand.memory <= at * Int.max_value() and 0 <= demand.cpus <= at * Int.max_value()
    }

    edit demand = by_host.get_or_insert(placement.host, Demand {})
    demand.memory += placement.machine.size.memory
    demand.cpus += placement.machine.size.cpus
  }

  by_host
}

// Whether the demand fits beside the host's machines that the batch leaves alone.
spec fn leaves_room(fleet: Fleet, batch: Batch, host: Str, demand: Demand) -> Bool {
  fleet.hosts.get(host) is some(known) and every resource: Resource {
    staying(fleet.machines, batch, host, resource) + demand.of(resource)
      <= known.capacity.of(resource)
  }
}

// Whether the demand wouldn't fit if this machine stayed too.
spec fn crowds_out(fleet: Fleet, batch: Batch, demand: Demand, victim: Placement) -> Bool {
  fleet.hosts.get(victim.host) is some(known) and any resource: Resource {
    staying(fleet.machines, batch, victim.host, resource)
        + demand.of(resource)
        + victim.machine.size.of(resource)
      > known.capacity.of(resource)
  }
}

// Adds the evictions that the demand calls for to the batch, or returns the host's shortages.
fn make_room(
  fleet: Fleet,
  host: Str,
  demand: Demand,
  permit: Permit,
  edit batch: Batch,
) -> List<Obstacle> {
  proved require fleet.hosts.has(host) and demand.memory >= 0 and demand.cpus >= 0
  claim only_evicts(fleet, permit, old batch, batch)
  claim never panics
  claim if fleet.hosts.get(host) is some(known) {
    result.is_empty() == every resource: Resource {
      pinned(fleet, permit, old batch, host, resource) + demand.of(resource)
        <= known.capacity.of(resource)
    }
  }

  claim if result.is_empty() { leaves_room(fleet, batch, host, demand) }
  claim every other: Text, resource: Resource {
    other == host
      or staying(fleet.machines, batch, other, resource)
        == staying(fleet.machines, old batch, other, resource)
  }

  claim every name, placed in fleet.machines {
    if batch.has(name) and not (old batch).has(name) {
      placed.host == host and crowds_out(fleet, batch, demand, placed)
    }
  }

  // This is the usual case, and needs no look at the host's machines.
  if demand.memory <= fleet.free(host, :memory) and demand.cpus <= fleet.free(host, :cpus) {
    return []
  }

  var blockers = List<Text>(), candidates = List<Text>()
  residents = fleet.machines_on(host)
  for name in residents {
    invariant blockers.all_distinct(it => it) and candidates.all_distinct(it => it)
    invariant every other: Text {
      if fleet.machines.get(other) is some(placed)
          and placed.host == host
          and not batch.has(other)
          and not _rest.has(other) {
        candidates.has(other) == permit.covers(other, placed.machine)
          and blockers.has(other) != candidates.has(other)
      } else {
        not candidates.has(other) and not blockers.has(other)
      }
    }

    if batch.has(name) { continue }
    if permit.covers(name, fleet.machines[name].machine) {
      candidates.push(name)
    } else {
      blockers.push(name)
    }
  }

  prove every resource: Resource {
    staying(fleet.machines, batch, host, resource)
      == fleet.needs(blockers, resource) + fleet.needs(candidates, resource)
  } by {
    needs_are_a_sum_over_the_fleet(fleet, blockers, host, resource)
    needs_are_a_sum_over_the_fleet(fleet, candidates, host, resource)
  }

  prove every resource: Resource {
    pinned(fleet, permit, batch, host, resource) == fleet.needs(blockers, resource)
  } by {
    needs_are_a_sum_over_the_fleet(fleet, blockers, host, resource)
  }

  capacity = fleet.hosts[host].capacity
  room = Resources {
    memory: capacity.memory - fleet.needs_of(blockers, :memory),
    cpus: capacity.cpus - fleet.needs_of(blockers, :cpus),
  }

  var obstacles = List<Obstacle>()
  for resource in Resource.all {
    (needed, available) = (demand.of(resource), room.of(resource))
    if needed > available {
      obstacles.push(:no_room(Shortage {
        host,
        resource,
        needed,
        available,
        evicts_below: permit.below,
      }))
    }
  }

  if not obstacles.is_empty() { return obstacles }

  spare = Resources { memory: Int(room.memory - demand.memory), cpus: Int(room.cpus - demand.cpus) }
  victims = choose_victims(fleet, candidates, spare)
  for at, victim in victims {
    invariant only_evicts(fleet, permit, old batch, batch)
    invariant every name: Text {
      batch.has(name) == ((old batch).has(name) or victims[..at].has(name))
    }

    batch[victim] = :evicted
  }

  prove every resource: Resource {
    staying(fleet.machines, old batch, host, resource)
      == staying(fleet.machines, batch, host, resource) + fleet.needs(victims, resource)
  } by {
    needs_are_a_sum_over_the_fleet(fleet, victims, host, resource)
  }

  []
}

// Lets each candidate stay if it fits in the room, from the highest priority down and then by
// name, and returns the others. So no victim could have stayed.
fn choose_victims(fleet: Fleet, candidates: [Text], room: Resources) -> List<Text> {
  proved require every name in candidates { fleet.machines.has(name) }
  claim never panics
  claim every victim in result { candidates.has(victim) }
  claim if candidates.all_distinct(it => it) { result.all_distinct(it => it) }
  claim every resource: Resource {
    fleet.needs(candidates, resource) - fleet.needs(result, resource) <= room.of(resource)
  }

  claim every victim in result {
    fleet.machines.get(victim) is some(placed) and any resource: Resource {
      fleet.needs(candidates, resource)
          - fleet.needs(result, resource)
          + placed.machine.size.of(resource)
        > room.of(resource)
    }
  }

  var spare = room, victims = List<Text>()
  ranked = candidates.sorted_by(name => (-i128(fleet.machines[name].machine.priority), name[..]))
  for at, name in ranked {
    invariant every victim in victims { ranked[..at].has(victim) }
    invariant every victim in victims {
      fleet.machines.get(victim) is some(placed)
        and (placed.machine.size.memory > spare.memory or placed.machine.size.cpus > spare.cpus)
    }

    invariant if ranked.all_distinct(it => it) { victims.all_distinct(it => it) }
    invariant every resource: Resource {
      fleet.needs(ranked[..at], resource) - fleet.needs(victims, resource)
        == room.of(resource) - spare.of(resource)
    }

    size = fleet.machines[name].machine.size
    if size.memory <= spare.memory and size.cpus <= spare.cpus {
      spare.memory -= size.memory
      spare.cpus -= size.cpus
    } else {
      victims.push(name)
    }
  }

  victims
}

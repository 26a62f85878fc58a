// Works out where a part's proposals would put their machines.
part of admission

// Fills in what the proposals would do, and returns an obstacle for each that makes no sense.
fn resolve_all(
  fleet: Fleet,
  scheduler: Str,
  part: Part,
  edit batch: Batch,
  edit arrivals: List<Arrival>,
) -> List<Obstacle> {
  require batch.is_empty() and arrivals.is_empty()
  claim result.is_empty() == makes_sense(fleet, scheduler, part)

  claim if result.is_empty() { is_resolved(fleet, scheduler, part, batch) }
  claim lists_arrivals(batch, arrivals)
  claim every arrival in arrivals { fleet.hosts.has(arrival.placement.host) }
  claim every host: Text, resource: Resource {
    arriving(arrivals, host, resource) == incoming(batch.entry_list(), host, resource)
  }

  claim if result.is_empty() {
    every host: Text, resource: Resource {
      arriving(arrivals, host, resource)
        == requested(fleet, part.proposals.entry_list(), host, resource)
    }
  }

  var obstacles = List<Obstacle>()
  for at in 0..part.proposals.size {
    invariant if makes_sense(fleet, scheduler, part) { obstacles.is_empty() }

    invariant every done, _ in batch { part.proposals.position(done) is some(i) and i < at }

    invariant if obstacles.is_empty() {
      every done, asked in part.proposals {
        if part.proposals.position(done) is some(i) and i < at {
          batch.get(done) is some(fate)
            and fate is not :evicted
            and is_carried_out(fleet, scheduler, done, asked, fate.placement())
        }
      }
    }

    invariant lists_arrivals(batch, arrivals)
    invariant every arrival in arrivals { fleet.hosts.has(arrival.placement.host) }
    invariant every host: Text, resource: Resource {
      arriving(arrivals, host, resource) == incoming(batch.entry_list(), host, resource)
    }

    invariant if obstacles.is_empty() {
      every host: Text, resource: Resource {
        arriving(arrivals, host, resource)
          == requested(fleet, part.proposals.entry_list()[..at], host, resource)
      }
    }

    name = part.proposals.key_at(at)
    fate = resolve(fleet, scheduler, name, part.proposals.value_at(at)) catch obstacle {
      obstacles.push(obstacle)
      continue
    }

    if fate is :runs(placement) { arrivals.push(Arrival { name, placement }) }
    batch[name] = fate
  }

  obstacles
}

// Whether the batch carries out the part's proposals, and does nothing else.
spec fn is_resolved(fleet: Fleet, scheduler: Str, part: Part, batch: Batch) -> Bool {
  (every name, _ in batch { part.proposals.has(name) }) and every name, proposal in part.proposals {
    batch.get(name) is some(fate)
      and fate is not :evicted
      and is_carried_out(fleet, scheduler, name, proposal, fate.placement())
  }
}

// Whether the arrivals are just the machines that the batch puts on a host.
spec fn lists_arrivals(batch: Batch, arrivals: [Arrival]) -> Bool {
  (every arrival in arrivals { batch.get(arrival.name) == Fate.runs(arrival.placement) })
    and every name, fate in batch {
      if fate is :runs(placement) {
        any arrival in arrivals { arrival.name == name and arrival.placement == placement }
      }
    }
}

// How much of a host's resource the arrivals need.
spec fn arriving(arrivals: [Arrival], host: Str, resource: Resource) -> Int {
  arrivals.sum(arrival => if arrival.placement.host == host {
    arrival.placement.machine.size.of(resource)
  } else {
    0
  })
}

// Returns what a proposal would do with its machine, or fails with an Obstacle.
fn resolve(fleet: Fleet, scheduler: Str, name: Str, proposal: Proposal) -> Fate {
  if proposal is not :place(_) and reserved_for(fleet, name) is some(owner) and owner != scheduler {
    fail Obstacle.not_owner(name, owner)
  }

  placement = match proposal {
    :place(placement) => {
      if fleet.has_machine(name) { fail Obstacle.name_taken(name) }
      Placement { ..placement, owner: Text(scheduler) }
    }
    :move(host) => if fleet.machines.get(name) is some(current) {
      Placement { ..current, host }
    } else {
      waiting = fleet.waiting.get(name) else fail Obstacle.no_machine(name)
      Placement { host, machine: waiting.machine, owner: waiting.owner }
    }
    :remove => {
      if not fleet.has_machine(name) { fail Obstacle.no_machine(name) }
      return :removed
    }
  }

  if not fleet.hosts.has(placement.host) { fail Obstacle.no_host(placement.host) }
  :runs(placement)
}

// The only scheduler that may move or remove a machine, or none if any may.
fn reserved_for(fleet: Fleet, name: Str) -> Str? {
  if fleet.waiting.get(name) is some(waiting) { return waiting.owner }
  placed = try fleet.machines.get(name)
  if placed.machine.is_protected { placed.owner } else { none }
}

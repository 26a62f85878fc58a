// The terms of the claims about a commit. They follow the spec's words, and use none of the code
// that makes the decisions.
import ./fleet { Fleet, collide, share }
import ./model { Part, Placement, Proposal, Resource }

// Whether a machine's placement went from `before` to `after` as the proposal asked.
pub spec fn is_carried_out(proposal: Proposal, before: Placement?, after: Placement?) -> Bool {
  match proposal {
    :place(placement) => before is none and after == placement
    :move(host) =>
      before is some(was) and after is some(now) and now.host == host and now.machine == was.machine
    :remove => before is not none and after is none
  }
}

// Whether the part asked to evict, places or moves something, and all of that outranks this
// machine.
pub spec fn may_evict(machines: Map<Text, Placement>, part: Part, name: Str) -> Bool {
  part.may_evict
    and machines.get(name) is some(victim)
    and not victim.machine.is_protected
    and (any _, proposal in part.proposals { proposal is not :remove })
    and every other, proposal in part.proposals {
      match proposal {
        :place(placement) => placement.machine.priority > victim.machine.priority
        :move(_) =>
          machines.get(other) is some(moved) and moved.machine.priority > victim.machine.priority
        :remove => true
      }
    }
}

// Whether the part neither names this machine nor may evict it. `spared` has the machines of its
// commit's earlier accepted parts.
pub spec fn must_stay(fleet: Fleet, part: Part, spared: Set<Text>, name: Str) -> Bool {
  not part.proposals.has(name) and (spared.has(name) or not may_evict(fleet.machines, part, name))
}

// Where a proposal would put its machine.
pub spec fn destination(fleet: Fleet, name: Str, proposal: Proposal) -> Placement? {
  match proposal {
    :place(placement) => placement
    :move(host) => Placement { host, machine: (try fleet.machines.get(name)).machine }
    :remove => none
  }
}

// Whether the part can be carried out on the fleet as it is now, if it evicts all that it may.
pub spec fn fits(fleet: Fleet, part: Part, spared: Set<Text>) -> Bool {
  makes_sense(fleet, part) and keeps_apart(fleet, part, spared) and has_room(fleet, part, spared)
}

// Whether its new names are free, and the machines and hosts that it names exist.
pub spec fn makes_sense(fleet: Fleet, part: Part) -> Bool {
  every name, proposal in part.proposals {
    match proposal {
      :place(new) => not fleet.machines.has(name) and fleet.hosts.has(new.host)
      :move(host) => fleet.machines.has(name) and fleet.hosts.has(host)
      :remove => fleet.machines.has(name)
    }
  }
}

pub spec fn keeps_apart(fleet: Fleet, part: Part, spared: Set<Text>) -> Bool {
  every name, proposal in part.proposals {
    if destination(fleet, name, proposal) is some(new) {
      (every other, placed in fleet.machines {
        if must_stay(fleet, part, spared, other) { not collide(fleet.hosts, new, placed) }
      })
        and every other, its_proposal in part.proposals {
          if other != name and destination(fleet, other, its_proposal) is some(placed) {
            not collide(fleet.hosts, new, placed)
          }
        }
    }
  }
}

pub spec fn has_room(fleet: Fleet, part: Part, spared: Set<Text>) -> Bool {
  every name, host in fleet.hosts {
    every resource: Resource {
      kept(fleet, part, spared, name, resource)
          + requested(fleet, part.proposals.entry_list(), name, resource)
        <= host.capacity.of(resource)
    }
  }
}

// How much of a host's resource is taken by the machines that must stay.
pub spec fn kept(
  fleet: Fleet,
  part: Part,
  spared: Set<Text>,
  host: Str,
  resource: Resource,
) -> Int {
  fleet.machines.entry_list().sum(entry => {
    if must_stay(fleet, part, spared, entry.key) { share(entry.value, host, resource) } else { 0 }
  })
}

// How much of a host's resource the proposals' placements and moves need.
pub spec fn requested(
  fleet: Fleet,
  proposals: [MapEntry<Text, Proposal>],
  host: Str,
  resource: Resource,
) -> Int {
  proposals.sum(entry => share(destination(fleet, entry.key, entry.value), host, resource))
}

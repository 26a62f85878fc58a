// The terms of the claims about a commit. They follow the spec's words, and use none of the code
// that makes the decisions.
import ./fleet { Fleet, collide, committed }
import ./model { Part, Placement, Proposal, Resource }

// Whether a machine's placement went from `before` to `after` as the proposal asked.
pub spec fn is_carried_out(proposal: Proposal, before: Placement?, after: Placement?) -> Bool {
  match proposal {
    :place(placement) => before is none and after == placement
    :move(host) =>
      before is some(was) and after is some(now) and now.host == host and now.machine == was.machine
    :remove => before is not none and after is none
  }
}

// Whether the part asked to evict, places or moves something, and all of that outranks this
// machine.
pub spec fn may_evict(machines: Map<Text, Placement>, part: Part, name: Str) -> Bool {
  part.may_evict
    and machines.get(name) is some(victim)
    and not victim.machine.is_protected
    and (any _, proposal in part.proposals { proposal is not :remove })
    and every other, proposal in part.proposals {
      match proposal {
        :place(placement) => placement.machine.priority > victim.machine.priority
        :move(_) =>
          machines.get(other) is some(moved) and moved.machine.priority > victim.machine.priority
        :remove => true
      }
    }
}

// Whether the part only places new machines, which fit beside all that's in the fleet now.
pub spec fn fits(fleet: Fleet, part: Part) -> Bool {
  places_new_machines(fleet, part) and keeps_apart(fleet, part) and has_room(fleet, part)
}

pub spec fn places_new_machines(fleet: Fleet, part: Part) -> Bool {
  every name, proposal in part.proposals {
    proposal is :place(new) and not fleet.machines.has(name) and fleet.hosts.has(new.host)
  }
}

pub spec fn keeps_apart(fleet: Fleet, part: Part) -> Bool {
  every name, proposal in part.proposals {
    if proposal is :place(new) {
      (every _, placed in fleet.machines { not collide(fleet.hosts, new, placed) })
        and every other_name, other in part.proposals {
          if other_name != name and other is :place(placed) {
            not collide(fleet.hosts, new, placed)
          }
        }
    }
  }
}

pub spec fn has_room(fleet: Fleet, part: Part) -> Bool {
  every name, host in fleet.hosts {
    committed(fleet.machines, name, :memory) + requested(part.proposals.values(), name, :memory)
        <= host.capacity.memory
      and committed(fleet.machines, name, :cpus) + requested(part.proposals.values(), name, :cpus)
        <= host.capacity.cpus
  }
}

// How much of a host's resource the proposed placements need.
pub spec fn requested(proposals: [Proposal], host: Str, resource: Resource) -> Int {
  proposals.sum(proposal => {
    if proposal is :place(new) and new.host == host { new.machine.size.of(resource) } else { 0 }
  })
}

// The terms of the claims about a commit. They follow the spec's words, and use none of the code
// that makes the decisions.
import ./fleet { Fleet, collide, share }
import ./ledger { Ledger, Outcome }
import ./model { Part, Placement, Proposal, Resource, Waiting }

// What a part of a plan meets. `spared` has the machines of the accepted parts before it.
pub spec data Stage { fleet: Fleet, spared: Set<Text> }

// The stage before each part of a plan, and the one after the last.
pub spec data Course { stages: List<Stage> }

// Whether the course starts from the ledger's fleet, and each of its steps keeps the rules.
pub spec fn Course.is_fair(
  self,
  ledger: Ledger,
  scheduler: Str,
  plan: [Part],
  outcomes: [Outcome],
) -> Bool {
  outcomes.size <= plan.size
    and @stages.size == outcomes.size + 1
    and identical(@stages[0].fleet, ledger.fleet)
    and @stages[0].spared.is_empty()
    and every at in 0..outcomes.size {
      is_fair_step(ledger, scheduler, plan[at], outcomes[at], @stages[at], @stages[at + 1])
    }
}

// A part is accepted exactly if it fits and isn't stale. A rejected one changes nothing.
pub spec fn is_fair_step(
  ledger: Ledger,
  scheduler: Str,
  part: Part,
  outcome: Outcome,
  before: Stage,
  after: Stage,
) -> Bool {
  opaque
  if fits(before.fleet, scheduler, part, before.spared)
      and not is_stale(ledger, scheduler, part, before.spared) {
    outcome is :accepted(_) and is_applied(scheduler, part, before, after)
  } else {
    outcome is :rejected(_) and identical(after, before)
  }
}

// Whether the part moves or removes a machine that had changed since the snapshot when the commit
// began. A name that the plan has since given to a machine of its own doesn't count.
pub spec fn is_stale(ledger: Ledger, scheduler: Str, part: Part, spared: Set<Text>) -> Bool {
  any name, proposal in part.proposals {
    proposal is not :place(_) and ledger.has_changed(scheduler, name) and not spared.has(name)
  }
}

// Whether every proposal is carried out, and all else is left alone, except for evictions that are
// both permitted and needed.
pub spec fn is_applied(scheduler: Str, part: Part, before: Stage, after: Stage) -> Bool {
  identical(after.fleet.hosts, before.fleet.hosts) and every name: Text {
    after.spared.has(name) == (before.spared.has(name) or part.proposals.has(name))
      and if part.proposals.get(name) is some(proposal) {
        is_carried_out(before.fleet, scheduler, name, proposal, after.fleet.machines.get(name))
          and not after.fleet.waiting.has(name)
      } else {
        is_unchanged(before.fleet, after.fleet, name)
          or (before.fleet.machines.get(name) is some(victim)
            and not after.fleet.machines.has(name)
            and is_kept(scheduler, victim, after.fleet.waiting.get(name))
            and not must_stay(before.fleet, part, before.spared, name)
            and not after.fleet.could_add(victim))
      }
  }
}

// Whether a machine runs, waits or is missing just as it did.
pub spec fn is_unchanged(before: Fleet, after: Fleet, name: Str) -> Bool {
  after.machines.get(name) == before.machines.get(name)
    and after.waiting.get(name) == before.waiting.get(name)
}

// Whether a machine that the scheduler has evicted waits as it was, or is gone if it has no owner.
pub spec fn is_kept(scheduler: Str, victim: Placement, after: Waiting?) -> Bool {
  waiting = after else return victim.owner is none
  waiting.owner == victim.owner
    and waiting.machine == victim.machine
    and waiting.eviction.scheduler == scheduler
    and waiting.eviction.host == victim.host
}

// Whether a machine of this fleet ends up as the proposal asked.
pub spec fn is_carried_out(
  fleet: Fleet,
  scheduler: Str,
  name: Str,
  proposal: Proposal,
  after: Placement?,
) -> Bool {
  match proposal {
    :place(placement) => not exists(fleet, name)
      and after == Placement { ..placement, owner: Text(scheduler) }
    :move(_) | :remove => exists(fleet, name) and after == destination(fleet, name, proposal)
  }
}

pub spec fn exists(fleet: Fleet, name: Str) -> Bool {
  fleet.machines.has(name) or fleet.waiting.has(name)
}

// Whether the part asked to evict, places, moves or restarts something, and all of that outranks
// this machine.
pub spec fn may_evict(fleet: Fleet, part: Part, name: Str) -> Bool {
  part.may_evict
    and fleet.machines.get(name) is some(victim)
    and not victim.machine.is_protected
    and (any _, proposal in part.proposals { proposal is not :remove })
    and every other, proposal in part.proposals {
      proposal is :remove
        or (destination(fleet, other, proposal) is some(new)
          and new.machine.priority > victim.machine.priority)
    }
}

// Whether the part neither names this machine nor may evict it. `spared` has the machines of its
// commit's earlier accepted parts.
pub spec fn must_stay(fleet: Fleet, part: Part, spared: Set<Text>, name: Str) -> Bool {
  not part.proposals.has(name) and (spared.has(name) or not may_evict(fleet, part, name))
}

// Where a proposal would put its machine. A new machine has no owner here yet.
pub spec fn destination(fleet: Fleet, name: Str, proposal: Proposal) -> Placement? {
  match proposal {
    :place(placement) => placement
    :move(host) => if fleet.waiting.get(name) is some(waiting) {
      Placement { host, machine: waiting.machine, owner: waiting.owner }
    } else {
      Placement { ..(try fleet.machines.get(name)), host }
    }
    :remove => none
  }
}

// Whether the part can be carried out on the fleet as it is now, if it evicts all that it may.
pub spec fn fits(fleet: Fleet, scheduler: Str, part: Part, spared: Set<Text>) -> Bool {
  makes_sense(fleet, scheduler, part)
    and keeps_apart(fleet, part, spared)
    and has_room(fleet, part, spared)
}

// Whether its new names are free, its hosts exist, and the scheduler may touch the other machines
// that it names.
pub spec fn makes_sense(fleet: Fleet, scheduler: Str, part: Part) -> Bool {
  every name, proposal in part.proposals {
    match proposal {
      :place(new) => not exists(fleet, name) and fleet.hosts.has(new.host)
      :move(host) => may_touch(fleet, scheduler, name) and fleet.hosts.has(host)
      :remove => may_touch(fleet, scheduler, name)
    }
  }
}

// Whether the machine exists, and isn't another scheduler's waiting or protected one.
pub spec fn may_touch(fleet: Fleet, scheduler: Str, name: Str) -> Bool {
  if fleet.waiting.get(name) is some(waiting) { return waiting.owner == scheduler }
  fleet.machines.get(name) is some(placed)
    and (not placed.machine.is_protected or placed.owner is none or placed.owner == scheduler)
}

pub spec fn keeps_apart(fleet: Fleet, part: Part, spared: Set<Text>) -> Bool {
  every name, proposal in part.proposals {
    if destination(fleet, name, proposal) is some(new) {
      (every other, placed in fleet.machines {
        if must_stay(fleet, part, spared, other) { not collide(fleet.hosts, new, placed) }
      })
        and every other, its_proposal in part.proposals {
          if other != name and destination(fleet, other, its_proposal) is some(placed) {
            not collide(fleet.hosts, new, placed)
          }
        }
    }
  }
}

pub spec fn has_room(fleet: Fleet, part: Part, spared: Set<Text>) -> Bool {
  every name, host in fleet.hosts {
    every resource: Resource {
      kept(fleet, part, spared, name, resource)
          + requested(fleet, part.proposals.entry_list(), name, resource)
        <= host.capacity.of(resource)
    }
  }
}

// How much of a host's resource is taken by the machines that must stay.
pub spec fn kept(
  fleet: Fleet,
  part: Part,
  spared: Set<Text>,
  host: Str,
  resource: Resource,
) -> Int {
  fleet.machines.entry_list().sum(entry => {
    if must_stay(fleet, part, spared, entry.key) { share(entry.value, host, resource) } else { 0 }
  })
}

// How much of a host's resource the proposals' placements and moves need.
pub spec fn requested(
  fleet: Fleet,
  proposals: [MapEntry<Text, Proposal>],
  host: Str,
  resource: Resource,
) -> Int {
  proposals.sum(entry => share(destination(fleet, entry.key, entry.value), host, resource))
}

// Whether an accepted part names the machine, from this place in the plan on.
pub spec fn is_named(plan: [Part], outcomes: [Outcome], from: Int, name: Str) -> Bool {
  any at, outcome in outcomes {
    from <= at < plan.size and outcome is :accepted(_) and plan[at].proposals.has(name)
  }
}

// Whether each machine is where the last accepted part that names it said.
pub spec fn keeps_its_word(
  scheduler: Str,
  plan: [Part],
  outcomes: [Outcome],
  after: Fleet,
) -> Bool {
  outcomes.size <= plan.size and every at, outcome in outcomes {
    every name, proposal in plan[at].proposals {
      if outcome is :accepted(_) and not is_named(plan, outcomes, at + 1, name) {
        match proposal {
          :place(placement) => after.machines.get(name)
            == Placement { ..placement, owner: Text(scheduler) }
          :move(host) => after.machines.get(name)?.host == host
          :remove => not exists(after, name)
        }
      }
    }
  }
}

// Whether a machine that no accepted part names is as it was, unless it was unprotected, and an
// accepted part asked to evict.
pub spec fn spares_bystanders(
  plan: [Part],
  outcomes: [Outcome],
  before: Fleet,
  after: Fleet,
) -> Bool {
  outcomes.size <= plan.size and every name: Text {
    is_named(plan, outcomes, 0, name)
      or after.machines.get(name) == before.machines.get(name)
      or (not after.machines.has(name)
        and before.machines.get(name)?.machine.is_protected == false
        and any at, outcome in outcomes { outcome is :accepted(_) and plan[at].may_evict })
  }
}

// Whether each machine that no accepted part names still waits if it did, and still runs or waits
// for the same owner if it had one.
pub spec fn loses_nothing(plan: [Part], outcomes: [Outcome], before: Fleet, after: Fleet) -> Bool {
  every name: Text {
    is_named(plan, outcomes, 0, name)
      or is_unchanged(before, after, name)
      or (before.machines.get(name) is some(placed)
        and after.waiting.get(name)?.owner == placed.owner
        and (placed.owner is none or after.waiting.get(name)?.machine == placed.machine))
  }
}

// Whether the other schedulers' waiting and protected machines are all as they were.
pub spec fn respects_owners(scheduler: Str, before: Fleet, after: Fleet) -> Bool {
  (every name, waiting in before.waiting.by_name {
    waiting.owner == scheduler or after.waiting.get(name) == waiting
  })
    and every name, placed in before.machines {
      if placed.machine.is_protected and placed.owner is some(owner) and owner != scheduler {
        after.machines.get(name) == placed
      }
    }
}

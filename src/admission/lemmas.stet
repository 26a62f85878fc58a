// Lemmas for the proofs of `decide` and its checks.
part of admission

// The permit covers just the machines that the rule lets the part evict.
proof fn permit_follows_the_rule(
  fleet: Fleet,
  scheduler: Str,
  part: Part,
  batch: Batch,
  arrivals: [Arrival],
  permit: Permit,
) {
  require is_resolved(fleet, scheduler, part, batch) and lists_arrivals(batch, arrivals)
  require (permit.below is not none) == (part.may_evict and not arrivals.is_empty())
  require if permit.below is some(lowest) { is_lowest(lowest, arrivals) }
  claim every name, placed in fleet.machines {
    permit.covers(name, placed.machine)
      == (may_evict(fleet, part, name) and not permit.spared.has(name))
  }
}

// The arrivals are apart exactly when the rule says that the proposals are.
proof fn racks_follow_the_rule(
  fleet: Fleet,
  scheduler: Str,
  part: Part,
  batch: Batch,
  arrivals: [Arrival],
  permit: Permit,
) {
  require is_resolved(fleet, scheduler, part, batch) and lists_arrivals(batch, arrivals)
  require every name, placed in fleet.machines {
    is_pinned(permit, batch, name, placed) == must_stay(fleet, part, permit.spared, name)
  }

  claim are_apart(fleet, arrivals, permit, batch) == keeps_apart(fleet, part, permit.spared)
  prove every name, proposal in part.proposals {
    batch[name].placement()?.host == destination(fleet, name, proposal)?.host
      and batch[name].placement()?.machine == destination(fleet, name, proposal)?.machine
  }
}

proof fn evictions_free_nothing_pinned(fleet: Fleet, permit: Permit, before: Batch, after: Batch) {
  require only_evicts(fleet, permit, before, after)
  claim every host: Text, resource: Resource {
    pinned(fleet, permit, after, host, resource) == pinned(fleet, permit, before, host, resource)
  }
}

// Adding up some of a host's machines by name is the same as picking them out of the whole fleet.
proof fn needs_are_a_sum_over_the_fleet(
  fleet: Fleet,
  names: [Text],
  host: Str,
  resource: Resource,
) {
  require names.all_distinct(it => it)
  require every name in names { fleet.machines.get(name)?.host == host }
  claim fleet.needs(names, resource) == fleet.machines.entry_list().sum(entry => {
    if names.has(entry.key) { share(entry.value, host, resource) } else { 0 }
  })

  if not names.is_empty() {
    needs_are_a_sum_over_the_fleet(fleet, names[..names.size - 1], host, resource)
  }
}

// Terms and a lemma that only the proofs of a commit use.
part of ledger

spec fn Transaction.stage(self, fleet: Fleet) -> Stage { Stage { fleet, spared: @spared } }

// The same as `is_stale`, in terms of the ledger as it is partway through a commit.
spec fn is_overtaken(now: Ledger, transaction: Transaction, part: Part) -> Bool {
  any name, proposal in part.proposals {
    proposal is not :place(_)
      and transaction.changed.has(name)
      and not transaction.spared.has(name)
      and (now.fleet.has_machine(name)
        or now.history.last_change(:machine(name)) <= transaction.start)
  }
}

// Whether the machines that differ between the two, and no others, have a new last change.
spec fn notes_changes(before: Ledger, after: Ledger) -> Bool {
  after.history.version >= before.history.version and every name: Text {
    if is_unchanged(before.fleet, after.fleet, name) {
      after.history.last_change(:machine(name)) == before.history.last_change(:machine(name))
    } else {
      after.history.last_change(:machine(name)) > before.history.version
    }
  }
}

// Whether the machines with a new last change are those that the transaction has changed.
spec fn Transaction.accounts_for(self, first: Ledger, now: Ledger) -> Bool {
  @start <= now.history.version and every name: Text {
    if now.history.last_change(:machine(name)) == first.history.last_change(:machine(name)) {
      is_unchanged(first.fleet, now.fleet, name)
    } else {
      now.history.last_change(:machine(name)) > @start
        and (@spared.has(name)
          or (first.fleet.machines.has(name) and not now.fleet.machines.has(name)))
    }
  }
}

proof fn victims_cannot_return(before: Fleet, batch: Batch, after: Fleet) {
  require identical(after.hosts, before.hosts)
  require every name, fate in batch { after.machines.get(name) == fate.placement() }
  require every host: Text, resource: Resource {
    committed(after.machines, host, resource)
      == staying(before.machines, batch, host, resource)
        + incoming(batch.entry_list(), host, resource)
  }

  claim every _, placed in before.machines {
    if is_displaced(before, batch, placed) { not after.could_add(placed) }
  }
}

// Without this, a commit's proof needs a far longer search.
proof fn part_respects_owners(scheduler: Str, part: Part, before: Stage, after: Stage) {
  require makes_sense(before.fleet, scheduler, part) and is_applied(scheduler, part, before, after)
  claim respects_owners(scheduler, before.fleet, after.fleet)
}

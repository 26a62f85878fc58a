// The one exception to the rule against hidden spaces. An earlier release allowed them, so a script
// may use one to call a host, a machine or a scheduler that the store already has.
import ./ledger { Ledger }
import ./script { AllowedNames, Statement, UnknownName }
import ./session { Transcript }
import ./store { Store }

// A script that's been parsed, unless that has to wait for the store's names.
pub type Draft { source: [u8], parsed: List<Statement>? }

// Fails with any mistake that can be found without opening the store, or creating it.
pub fn Draft.of(source: [u8], store: Store) -> Draft {
  from source

  parsed = script.parse(source) catch UnknownName(e) {
    if not store.exists() { fail e.refusal }
    return Draft { source, parsed: none }
  }

  Draft { source, parsed }
}

// Runs the script on the store's ledger. The old names are those that it has before the first
// statement.
pub fn Draft.run(self, edit ledger: Ledger) -> Transcript {
  if @parsed is some(statements) { return session.run(edit ledger, statements) }
  statements = script.parse(@source, names_in(ledger)) catch UnknownName(e) { fail e.refusal }
  session.run(edit ledger, statements)
}

// A scheduler is known by its snapshot or its machines. A machine that has gone is known for as
// long as a snapshot may show it, so that a plan which names it is told what became of it.
fn names_in(ledger: Ledger) -> AllowedNames {
  var known = AllowedNames()
  for name, _ in ledger.fleet.hosts { known.add((:host, name)) }
  for name, _ in ledger.snapshots { known.add((:scheduler, name)) }
  for name, placed in ledger.fleet.machines {
    known.add((:machine, name))
    if placed.owner is some(owner) { known.add((:scheduler, owner)) }
  }

  for name, waiting in ledger.fleet.waiting.by_name {
    known.add((:machine, name))
    known.add((:scheduler, waiting.owner))
  }

  for entry in ledger.history.since(ledger.history.oldest()) {
    if entry.change is :machine(change) { known.add((:machine, change.name)) }
  }

  known
}

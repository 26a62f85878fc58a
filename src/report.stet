// Words the engine's answers.
import ./admission { Obstacle }
import ./blame { Blame }
import ./fleet { Clash }
import ./history { Entry, MachineChange }
import ./ledger { Outcome }
import ./model { Inventory, Machine, Part, Proposal, Version, Waiting }

pub fn snapshot(scheduler: Str, version: Version) -> Text { "snapshot {scheduler} at v{version}\n" }

pub fn no_snapshot_text(scheduler: Str) -> Text { "{scheduler} has no snapshot" }

// Lists waiting machines, each with its eviction, oldest first.
pub fn waiting(machines: Map<Text, Waiting>) -> Text {
  var out = ""
  for name in machines.keys().sorted_by(name => machines[name].eviction.version) {
    Waiting { machine, owner, eviction } = machines[name]
    out.add("  waiting {name} ")
    add_machine(edit out, machine, owner)
    out.add("    ")
    add_author(edit out, eviction.version, eviction.scheduler)
    add_eviction(edit out, name, eviction.host)
  }

  out
}

// The outcomes are those of the plan's parts, in order.
pub fn commit(scheduler: Str, plan: [Part], outcomes: [Outcome]) -> Text {
  accepted = outcomes.count(outcome => outcome is :accepted(_))
  var out = "commit {scheduler}: {accepted} accepted, {outcomes.size - accepted} rejected\n"
  for at, outcome in outcomes {
    match outcome {
      :accepted(entries) => {
        out.add("  accepted {part_text(plan[at])}\n")
        for entry in entries { add_entry(edit out, "    ", entry) }
      }
      :rejected(rejections) => {
        out.add("  rejected {part_text(plan[at])}\n")
        for rejection in rejections {
          out.add("    {obstacle_text(rejection.obstacle)}\n")
          add_blame(edit out, plan, rejection.blame)
        }
      }
    }
  }

  out
}

fn add_blame(edit out: Text, plan: [Part], blame: Blame) {
  if blame.spoilers.is_empty() and blame.follows_from.is_empty() {
    out.add("      no change since the snapshot is to blame\n")
  }

  for entry in blame.spoilers { add_entry(edit out, "      spoiled by ", entry) }
  for at in blame.follows_from {
    out.add("      follows from rejected part {at + 1}: {part_text(plan[at])}\n")
  }
}

// Lists the hosts, each with its machines, in order of their names, and then the waiting machines.
pub fn inventory(inventory: Inventory) -> Text {
  machines = inventory.machines
  residents = machines.keys().sorted().group_by(name => copy machines[name].host)
  var out = "fleet at v{inventory.version}\n"
  for name in inventory.hosts.keys().sorted() {
    host = inventory.hosts[name]
    names = residents.get(name) else []
    memory = names.sum(machine => machines[machine].machine.size.memory)
    cpus = names.sum(machine => machines[machine].machine.size.cpus)
    out.add("  host {name} rack={host.rack} ")
    out.add("memory={memory}/{host.capacity.memory} cpus={cpus}/{host.capacity.cpus}\n")
    for machine in names {
      placed = machines[machine]
      out.add("    machine {machine} ")
      add_machine(edit out, placed.machine, placed.owner)
    }
  }

  out.add(waiting(inventory.waiting))
  out
}

fn add_machine(edit out: Text, machine: Machine, owner: Str?) {
  out.add("memory={machine.size.memory} cpus={machine.size.cpus} priority={machine.priority}")
  if not machine.apart.is_empty() { out.add(" apart={machine.apart.join(",")}") }
  if machine.is_protected { out.add(" protected") }
  if owner is some(name) { out.add(" owner={name}") }
  out.add("\n")
}

fn part_text(part: Part) -> Text {
  if part.group is some(group) { return "group {group}" }
  part.proposals.map((name, proposal) => proposal_text(name, proposal)).join(", ")
}

fn proposal_text(name: Str, proposal: Proposal) -> Text {
  match proposal {
    :place(placement) => "place {name} on {placement.host}"
    :move(host) => "move {name} to {host}"
    :remove => "remove {name}"
  }
}

fn obstacle_text(obstacle: Obstacle) -> Text {
  match obstacle {
    :name_taken(name) => "there's already a machine {name}"
    :no_machine(name) => "there's no machine {name}"
    :not_owner(name, owner) => "machine {name} belongs to {owner}"
    :machine_changed(name) => "machine {name} has changed since the snapshot"
    :no_host(name) => "there's no host {name}"
    :no_room(short) => "{short.host} is short of {short.resource.name}: {short.needed} needed, {short.available} available"
    :shared_rack(clash) => clash_text(clash)
  }
}

pub fn clash_text(clash: Clash) -> Text {
  "{clash.machine} would share rack {clash.seat.rack} with {clash.rival}, and both are apart={clash.seat.label}"
}

// Adds a change's line. A report may have millions, so they're written straight into it.
fn add_entry(edit out: Text, prefix: Str, entry: Entry) {
  out.add(prefix)
  match entry.change {
    :host(change) => {
      capacity = change.after.capacity
      out.add("v{entry.version} host {change.name} was set to ")
      if change.changes_rack() { out.add("rack={change.after.rack} ") }
      out.add("memory={capacity.memory} cpus={capacity.cpus}\n")
    }
    :machine(change) => {
      add_author(edit out, entry.version, change.scheduler)
      add_machine_change(edit out, change)
    }
  }
}

fn add_author(edit out: Text, version: Version, scheduler: Str) {
  out.add("v{version} {scheduler} ")
}

fn add_machine_change(edit out: Text, change: MachineChange) {
  name = change.name
  was_waiting = change.waited is not none
  match (change.before, change.fate) {
    (none, :runs(after)) if was_waiting => out.add("restarted {name} on {after.host}\n")
    (none, :removed) if was_waiting => out.add("removed {name}\n")
    (none, :runs(after)) => out.add("placed {name} on {after.host}\n")
    (some(before), :runs(after)) => out.add("moved {name} from {before.host} to {after.host}\n")
    (some(before), :removed) => out.add("removed {name} from {before.host}\n")
    (some(before), :evicted) => add_eviction(edit out, name, before.host)
    (none, :removed | :evicted) => panic("only a machine that exists can leave")
  }
}

fn add_eviction(edit out: Text, name: Str, host: Str) { out.add("evicted {name} from {host}\n") }

// Estimates the bytes in a ledger's checkpoint, which costs far less than making one. Each function
// here adds up one saved type. If a type gains a field, count it in `record_bytes`, and add its
// value.
import ./history { Change }
import ./ledger { Ledger }
import ./model { Eviction, Host, Machine, Placement, Waiting }

// These come from the format (`stet doc BYTES.binary`).
const header_bytes = 1  // Every value has one. It's all that a Bool or a none takes.
const field_name_bytes = 2
const case_bytes = header_bytes + field_name_bytes

// A number takes from 1 to 9 bytes, so these are only typical.
const amount_bytes = 3
const priority_bytes = 2
const version_bytes = 4

// What a record takes beside its fields' values.
fn record_bytes(fields: Size) -> Int { header_bytes + fields * field_name_bytes }

fn text_bytes(text: Str) -> Int { header_bytes + text.size }

pub fn estimate(ledger: Ledger) -> Int {
  var total = frame_bytes() + ledger.history.sum(change_bytes)
  for name, host in ledger.fleet.hosts { total += text_bytes(name) + host_bytes(host) }
  for name, placed in ledger.fleet.machines { total += text_bytes(name) + placement_bytes(placed) }
  for name, waiting in ledger.fleet.waiting.by_name {
    total += text_bytes(name) + waiting_bytes(waiting)
  }

  for scheduler, _ in ledger.snapshots { total += text_bytes(scheduler) + version_bytes }
  total
}

// All of a checkpoint but the items of its five collections.
fn frame_bytes() -> Int {
  checkpoint = case_bytes + record_bytes(fields: 3)
  inventory = record_bytes(fields: 4) + version_bytes
  long_counts = 4  // A collection's count only fits in its header if it's small.
  checkpoint + inventory + 5 * header_bytes + long_counts
}

const resources_bytes = record_bytes(fields: 2) + 2 * amount_bytes

fn host_bytes(host: Host) -> Int {
  record_bytes(fields: 2) + text_bytes(host.rack) + resources_bytes
}

fn machine_bytes(machine: Machine) -> Int {
  is_protected = header_bytes
  apart = header_bytes + machine.apart.sum(label => text_bytes(label))
  record_bytes(fields: 4) + resources_bytes + priority_bytes + is_protected + apart
}

fn placement_bytes(placed: Placement) -> Int {
  owner = header_bytes + (placed.owner?.size else 0)
  record_bytes(fields: 3) + text_bytes(placed.host) + machine_bytes(placed.machine) + owner
}

fn waiting_bytes(waiting: Waiting) -> Int {
  Waiting { machine, owner, eviction } = waiting
  record_bytes(fields: 3) + machine_bytes(machine) + text_bytes(owner) + eviction_bytes(eviction)
}

fn eviction_bytes(eviction: Eviction) -> Int {
  record_bytes(fields: 3)
    + version_bytes
    + text_bytes(eviction.scheduler)
    + text_bytes(eviction.host)
}

// This one is rougher. Either kind of change is given a machine change's five fields, and the
// headers of its two names. A spare byte for each record in it stands for its fate and its nones.
fn change_bytes(change: Change) -> Int {
  spare = 1
  var total = case_bytes + record_bytes(fields: 5) + 2 * header_bytes
  match change {
    :host(made) => {
      total += made.name.size + host_bytes(made.after) + spare
      if made.before is some(host) { total += host_bytes(host) + spare }
    }
    :machine(made) => {
      total += made.name.size + made.scheduler.size
      if made.before is some(placed) { total += placement_bytes(placed) + spare }
      if made.fate is :runs(placed) { total += placement_bytes(placed) + spare }
      if made.waited is some(waiting) { total += waiting_bytes(waiting) + spare }
    }
  }

  total
}

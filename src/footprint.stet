// Estimates the bytes in a ledger's checkpoint, which costs far less than making one. The numbers
// here stand for what the format writes beside the names.
import ./history { Change }
import ./ledger { Ledger }
import ./model { Host, Machine, Placement, Waiting }

pub fn estimate(ledger: Ledger) -> Int {
  var total = 32 + ledger.history.sum(change_bytes)
  for name, host in ledger.fleet.hosts { total += name.size + host_bytes(host) }
  for name, placed in ledger.fleet.machines { total += name.size + placement_bytes(placed) }
  for name, waiting in ledger.fleet.waiting.by_name { total += name.size + waiting_bytes(waiting) }
  for scheduler, _ in ledger.snapshots { total += 5 + scheduler.size }
  total
}

fn host_bytes(host: Host) -> Int { 18 + host.rack.size }

fn machine_bytes(machine: Machine) -> Int { 24 + machine.apart.sum(label => 1 + label.size) }

fn placement_bytes(placed: Placement) -> Int {
  10 + placed.host.size + machine_bytes(placed.machine) + (placed.owner?.size else 0)
}

fn waiting_bytes(waiting: Waiting) -> Int {
  Waiting { machine, owner, eviction } = waiting
  22 + machine_bytes(machine) + owner.size + eviction.scheduler.size + eviction.host.size
}

fn change_bytes(change: Change) -> Int {
  var total = 16
  match change {
    :host(made) => {
      total += made.name.size + host_bytes(made.after)
      if made.before is some(host) { total += host_bytes(host) }
    }
    :machine(made) => {
      total += made.name.size + made.scheduler.size
      if made.before is some(placed) { total += placement_bytes(placed) }
      if made.fate is :runs(placed) { total += placement_bytes(placed) }
      if made.waited is some(waiting) { total += waiting_bytes(waiting) }
    }
  }

  total
}

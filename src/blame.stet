// Finds what put an obstacle in a part's way: changes since the snapshot, and earlier parts of its
// own plan that were rejected.
import ./admission { Obstacle, Shortage }
import ./fleet { Clash, Fleet }
import ./forgone { Forgone, PartIndex }
import ./history { Entry, History, MachineChange }
import ./model { Part, Placement, Version }
import ./rules { Stage }

// What brought an obstacle about. Both lists are empty if it would be there without them.
pub data Blame {
  spoilers: List<Entry> = [],          // oldest first
  follows_from: List<PartIndex> = [],  // in plan order
}

// What has happened since a scheduler took its snapshot, and what its plan has failed to do.
pub data Hindsight {
  fleet: read Fleet,
  history: read History,
  snapshot: Version,
  spared: read Set<Text>,
  forgone: read Forgone,
}

pub fn Hindsight.blame(self, part: Part, obstacle: Obstacle) -> Blame {
  claim every at in result.follows_from {
    any name: Text {
      obstacle.concerns(Stage { fleet: @fleet, spared: @spared }, part, name)
        and @forgone.links(name, at)
    }
  }

  match obstacle {
    :name_taken(name) => Blame {
      spoilers: listed(@cause(name, change => change.had_machine())),
      follows_from: listed(@forgone.effects_on(name).removed),
    }
    :no_machine(name) => Blame {
      spoilers: listed(@cause(name, change => not change.had_machine())),
      follows_from: listed(@forgone.effects_on(name).placed),
    }
    :machine_changed(name) => Blame {
      spoilers: @history.changes_to(:machine(name), @snapshot),

      // If it has gone, the plan was free to place one of its own under that name.
      follows_from: if @fleet.has_machine(name) {
        []
      } else {
        listed(@forgone.effects_on(name).placed)
      },
    }

    // Another commit's change would have made it a changed machine, so all that can be found here
    // is this commit's eviction of it.
    :not_owner(name, _) => Blame { spoilers: @history.changes_to(:machine(name), @snapshot) }
    :no_host(_) => Blame {}  // Hosts are never removed.
    :no_room(shortage) => @shortage_blame(part, shortage)
    :shared_rack(clash) => @clash_blame(part, clash)
  }
}

fn listed<T>(take item: T?) -> List<T> {
  match take item {
    some(found) => [found]
    none => []
  }
}

// For a machine that's in the way now, returns the change that last put it there. That's none if it
// was already in the way in the snapshot, even if it has left and come back. `was_in_way` says
// whether it was just before a change.
fn Hindsight.cause(self, name: Str, was_in_way: fn(MachineChange) -> Bool) -> Entry? {
  var cause: Entry? = none
  for at, entry in @history.changes_to(:machine(name), @snapshot) {
    if not was_in_way(machine_change(entry)) { cause = entry } else if at == 0 { return none }
  }

  cause
}

fn machine_change(entry: Entry) -> read MachineChange {
  :machine(change) = entry.change else panic("a machine has only machine changes")
  change
}

// Blames what brought the rival and the part's host into one rack.
fn Hindsight.clash_blame(self, part: Part, clash: Clash) -> Blame {
  target = host_for(part, clash.machine)
  if part.proposals.has(clash.rival) {
    return Blame { spoilers: @joining(target, host_for(part, clash.rival)) }
  }

  (arrival, origin) = @rack_arrival(clash.rival, target)
  var spoilers = listed(arrival)
  if @spared.has(clash.rival) {
    // The plan chose the rival's host, so it doesn't matter where the rival was before.
    spoilers.retain(entry => entry.change is :machine(_))
    spoilers.append(@joining(target, @fleet.machines[clash.rival].host))
  } else if not @shared_a_rack(target, origin) {
    spoilers.append(listed(@new_rack(target)))
  }

  // A rejected move that wouldn't leave the rack now may have been meant to.
  effects = @forgone.effects_on(clash.rival)
  if spoilers.is_empty() and effects.left_rack is none and effects.moved_to is some(host) {
    spoilers = @joining(target, host)
  }

  spoilers.sort_by_int(entry => entry.version)
  Blame { spoilers, follows_from: listed(effects.left_rack) }
}

fn host_for(part: Part, machine: Str) -> Str {
  match part.proposals[machine] {
    :place(placement) => placement.host
    :move(host) => host
    :remove => panic("a machine that's removed has no rival")
  }
}

// Returns the change that last brought a rival into the target's rack, and the host that it came in
// on. There's no such change if the snapshot had it in that rack, or in the target's old one.
fn Hindsight.rack_arrival(self, name: Str, target: Str) -> (Entry?, Text) {
  rival = @fleet.machines[name]
  changes = @history.changes_to(:machine(name), @snapshot)
  seen: read Placement? = if changes.is_empty() { rival } else { machine_change(changes[0]).before }
  if seen is some(placed)
      and placed.machine == rival.machine
      and (@shared_a_rack(placed.host, target) or @was_in_rack(placed.host, target, @snapshot)) {
    return (none, placed.host)
  }

  // This follows the rival back from host to host, for as long as it was in the rack.
  var host = copy rival.host, until = @history.version
  for entry in reverse changes {
    if @host_arrival(host, target, entry.version, until) is some(found) { return (found, host) }
    some(before) = machine_change(entry).before else return (entry, host)
    if not @was_in_rack(before.host, target, entry.version) { return (entry, host) }
    (host, until) = (before.host, entry.version)
  }

  (@host_arrival(host, target, @snapshot, until), host)
}

// For a host that was in the target's rack at `until`, the change after `since` that put it there.
fn Hindsight.host_arrival(self, host: Str, target: Str, since: Version, until: Version) -> Entry? {
  if @stays_with(host, target) { none } else { @history.last_rack_change(host, since, until) }
}

// Whether a host counts as having been, at that version, in the rack that the target is in now.
fn Hindsight.was_in_rack(self, host: Str, target: Str, version: Version) -> Bool {
  @rack_at(host, version) == @fleet.hosts[target].rack or @stays_with(host, target)
}

// Whether two hosts shared a rack in the snapshot and still do, whatever it's called.
fn Hindsight.stays_with(self, host: Str, other: Str) -> Bool {
  @fleet.hosts[host].rack == @fleet.hosts[other].rack and @shared_a_rack(host, other)
}

// The changes that brought two hosts into the rack that they share, if the snapshot had them apart.
fn Hindsight.joining(self, host: Str, other: Str) -> List<Entry> {
  if @shared_a_rack(host, other) { return [] }
  (listed(@new_rack(host)) + listed(@new_rack(other))).sorted_by(entry => entry.version)
}

// The change that last gave a host its rack, unless the snapshot had it there.
fn Hindsight.new_rack(self, host: Str) -> Entry? {
  if @rack_at(host, @snapshot) == @fleet.hosts[host].rack { return none }
  @history.last_rack_change(host, @snapshot, @history.version)
}

// Whether the snapshot had two hosts in one rack.
fn Hindsight.shared_a_rack(self, host: Str, other: Str) -> Bool {
  @rack_at(host, @snapshot) == @rack_at(other, @snapshot)
}

fn Hindsight.rack_at(self, host: Str, version: Version) -> Str {
  @history.former_rack(host, version) else @fleet.hosts[host].rack
}

// Blames the blockers that have arrived, the changes that shrank the host, and the rejected parts
// that would have taken blockers away, provided that the part would have enough of the resource
// without all of those cuts and blockers.
fn Hindsight.shortage_blame(self, part: Part, shortage: Shortage) -> Blame {
  require @fleet.hosts.has(shortage.host)

  var (spoilers, lost) = @shrinkage(shortage)
  var follows_from = List<PartIndex>()
  for name in @fleet.machines_on(shortage.host) {
    current = @fleet.machines[name]
    taken = current.machine.size.of(shortage.resource)
    if taken == 0 or not shortage.counts(part, @spared, name, current.machine) { continue }

    // Its like took the same room, whoever owned that.
    arrival = @cause(name, change => {
      change.before is some(placed)
        and placed.host == current.host
        and placed.machine == current.machine
    })

    departure = @forgone.effects_on(name).left_host
    if arrival is not none or departure is not none { lost += taken }
    if take arrival is some(entry) { spoilers.push(entry) }
    if departure is some(at) { follows_from.push(at) }
  }

  if shortage.needed > shortage.available + lost { return Blame {} }
  spoilers.sort_by_int(entry => entry.version)
  follows_from.sort()
  follows_from.dedup()
  Blame { spoilers, follows_from }
}

// If the host has less of the resource than it had, returns the changes that cut it, and the net
// loss.
fn Hindsight.shrinkage(self, shortage: Shortage) -> (List<Entry>, Int) {
  var cuts = List<Entry>(), lost = 0
  for entry in @history.changes_to(:host(shortage.host), @snapshot) {
    :host(change) = entry.change else panic("a host has only host changes")
    before = change.before else continue
    cut = before.capacity.of(shortage.resource) - change.after.capacity.of(shortage.resource)
    lost += cut
    if cut > 0 { cuts.push(entry) }
  }

  if lost > 0 { (cuts, lost) } else { ([], 0) }
}

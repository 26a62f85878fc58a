// Finds what put an obstacle in a part's way: changes since the snapshot, and earlier parts of its
// own plan that were rejected.
import ./admission { Obstacle, Shortage }
import ./fleet { Clash, Fleet }
import ./forgone { Forgone, PartIndex }
import ./history { Entry, History, MachineChange }
import ./model { Part, Placement, Version }
import ./rack_past { RackPast }
import ./rules { Stage }

// What brought an obstacle about. Both lists are empty if it would be there without them.
pub data Blame {
  spoilers: List<Entry> = [],          // oldest first
  follows_from: List<PartIndex> = [],  // in plan order
}

// What has happened since a scheduler took its snapshot, and what its plan has failed to do.
pub data Hindsight {
  fleet: read Fleet,
  history: read History,
  snapshot: Version,
  spared: read Set<Text>,
  forgone: read Forgone,
  racks: RackPast,
}

pub fn Hindsight.blame(edit self, part: Part, obstacle: Obstacle) -> Blame {
  claim every at in result.follows_from {
    any name: Text {
      obstacle.concerns(Stage { fleet: @fleet, spared: @spared }, part, name)
        and @forgone.links(name, at)
    }
  }

  match obstacle {
    :name_taken(name) => Blame {
      spoilers: listed(@cause(name, change => change.had_machine())),
      follows_from: listed(@forgone.effects_on(name).removed),
    }
    :no_machine(name) => Blame {
      spoilers: listed(@cause(name, change => not change.had_machine())),
      follows_from: listed(@forgone.effects_on(name).placed),
    }
    :machine_changed(name) => Blame {
      spoilers: @history.changes_to(:machine(name), @snapshot),

      // If it has gone, the plan was free to place one of its own under that name.
      follows_from: if @fleet.has_machine(name) {
        []
      } else {
        listed(@forgone.effects_on(name).placed)
      },
    }

    // Another commit's change would have made it a changed machine, so all that can be found here
    // is this commit's eviction of it.
    :not_owner(name, _) => Blame { spoilers: @history.changes_to(:machine(name), @snapshot) }
    :no_host(_) => Blame {}  // Hosts are never removed.
    :no_room(shortage) => @shortage_blame(part, shortage)
    :shared_rack(clash) => @clash_blame(part, clash)
  }
}

fn listed<T>(take item: T?) -> List<T> {
  match take item {
    some(found) => [found]
    none => []
  }
}

// For a machine that's in the way now, returns the change that last put it there. That's none if it
// was already in the way in the snapshot, even if it has left and come back. `was_in_way` says
// whether it was just before a change.
fn Hindsight.cause(self, name: Str, was_in_way: fn(MachineChange) -> Bool) -> Entry? {
  var cause: Entry? = none
  for at, entry in @history.changes_to(:machine(name), @snapshot) {
    if not was_in_way(machine_change(entry)) { cause = entry } else if at == 0 { return none }
  }

  cause
}

fn machine_change(entry: Entry) -> read MachineChange {
  :machine(change) = entry.change else panic("a machine has only machine changes")
  change
}

// Blames what brought the rival and the part's host into one rack.
fn Hindsight.clash_blame(edit self, part: Part, clash: Clash) -> Blame {
  target = host_for(part, clash.machine)
  if part.proposals.has(clash.rival) {
    return Blame { spoilers: @racks.new_racks_when_last_met(host_for(part, clash.rival), target) }
  }

  encounter = @encounter(clash.rival, target)
  var spoilers = listed(encounter.rival_came)
  if @spared.has(clash.rival) {
    // The plan chose the rival's host, so it doesn't matter where the rival was before.
    spoilers.retain(entry => entry.change is :machine(_))
    spoilers.append(@racks.new_racks_when_last_met(@fleet.machines[clash.rival].host, target))
  } else {
    spoilers.append(listed(encounter.target_came))
  }

  // A rejected move that wouldn't leave the rack now may have been meant to.
  effects = @forgone.effects_on(clash.rival)
  if spoilers.is_empty() and effects.left_rack is none and effects.moved_to is some(host) {
    spoilers = @racks.new_racks_when_last_met(host, target)
  }

  spoilers.sort_by_int(entry => entry.version)
  Blame { spoilers, follows_from: listed(effects.left_rack) }
}

fn host_for(part: Part, machine: Str) -> Str {
  match part.proposals[machine] {
    :place(placement) => placement.host
    :move(host) => host
    :remove => panic("a machine that's removed has no rival")
  }
}

// The changes that brought a rival and a part's host into the rack where they last came together.
data Encounter { rival_came: Entry? = none, target_came: Entry? = none }

// It's judged by the racks' names as they were then, so no later renaming alters it.
fn Hindsight.encounter(edit self, name: Str, target: Str) -> Encounter {
  rival = @fleet.machines[name]
  var changes = @history.changes_to(:machine(name), @snapshot)
  home = host_in_snapshot(rival, changes)
  if home is some(seen) and @racks.same_rack_in_snapshot(seen, target) { return Encounter {} }

  // This drops the moves that the rival has made while it was with the target.
  var host = copy rival.host
  var met = @racks.last_met(host, target, @history.version) else panic("they share a rack")
  while changes.last() is some(entry)
      and entry.version > met
      and machine_change(entry).before is some(before)
      and @racks.last_met(before.host, target, entry.version) is some(earlier) {
    (host, met) = (before.host, earlier)
    _ = changes.pop()
  }

  // If the rival is back in the rack where the snapshot had it, only the target has come. Another
  // rack may have taken that one's name, so it's known by a host that was still in it.
  moment = max(met, changes.last()?.version else met)
  if home is some(seen) {
    for (resident, version) in [(rival.host[..], @history.version), (seen[..], moment)] {
      if @racks.same_rack_in_snapshot(resident, seen)
          and @racks.last_met(resident, target, version) is some(joined)
          and @racks.new_rack_as_of(resident, joined) is none {
        return Encounter { target_came: @racks.new_rack_as_of(target, joined) }
      }
    }
  }

  (rival_came, origin) = @rack_arrival(changes, host, target, moment)
  if @racks.same_rack_in_snapshot(origin, target) { return Encounter { rival_came } }
  Encounter { rival_came, target_came: @racks.new_rack_as_of(target, met) }
}

// Where the snapshot had a machine or its like, given its changes since.
fn host_in_snapshot(now: Placement, changes: [Entry]) -> Text? {
  first = changes.first() else return now.host
  seen = try machine_change(first).before
  if seen.machine == now.machine { seen.host } else { none }
}

// A rival's changes up to `moment` left it on `last_host`. Returns the change that last brought it
// into the rack that the target then had, and the host that it came in on.
fn Hindsight.rack_arrival(
  self,
  changes: [Entry],
  last_host: Str,
  target: Str,
  moment: Version,
) -> (Entry?, Text) {
  rack = @racks.rack_at(target, moment)

  // This follows the rival back from host to host, for as long as it was in the rack.
  var host = Text(last_host), until = moment
  for entry in reverse changes {
    if @host_arrival(host, target, entry.version, until) is some(found) { return (found, host) }
    some(before) = machine_change(entry).before else return (entry, host)
    was_in_rack = @racks.rack_at(before.host, entry.version) == rack
      or @racks.same_rack_in_snapshot_and_now(before.host, target)
    if not was_in_rack { return (entry, host) }
    (host, until) = (before.host, entry.version)
  }

  (@host_arrival(host, target, @snapshot, until), host)
}

// For a host that was in the target's rack at `until`, the change after `since` that put it there.
fn Hindsight.host_arrival(self, host: Str, target: Str, since: Version, until: Version) -> Entry? {
  if @racks.same_rack_in_snapshot_and_now(host, target) {
    none
  } else {
    @history.last_rack_change(host, since, until)
  }
}

// Blames the blockers that have arrived, the changes that shrank the host, and the rejected parts
// that would have taken blockers away, provided that the part would have enough of the resource
// without all of those cuts and blockers.
fn Hindsight.shortage_blame(self, part: Part, shortage: Shortage) -> Blame {
  require @fleet.hosts.has(shortage.host)

  var (spoilers, lost) = @shrinkage(shortage)
  var follows_from = List<PartIndex>()
  for name in @fleet.machines_on(shortage.host) {
    current = @fleet.machines[name]
    taken = current.machine.size.of(shortage.resource)
    if taken == 0 or not shortage.counts(part, @spared, name, current.machine) { continue }

    // Its like took the same room, whoever owned that.
    arrival = @cause(name, change => {
      change.before is some(placed)
        and placed.host == current.host
        and placed.machine == current.machine
    })

    departure = @forgone.effects_on(name).left_host
    if arrival is not none or departure is not none { lost += taken }
    if take arrival is some(entry) { spoilers.push(entry) }
    if departure is some(at) { follows_from.push(at) }
  }

  if shortage.needed > shortage.available + lost { return Blame {} }
  spoilers.sort_by_int(entry => entry.version)
  follows_from.sort()
  follows_from.dedup()
  Blame { spoilers, follows_from }
}

// If the host has less of the resource than it had, returns the changes that cut it, and the net
// loss.
fn Hindsight.shrinkage(self, shortage: Shortage) -> (List<Entry>, Int) {
  var cuts = List<Entry>(), lost = 0
  for entry in @history.changes_to(:host(shortage.host), @snapshot) {
    :host(change) = entry.change else panic("a host has only host changes")
    before = change.before else continue
    cut = before.capacity.of(shortage.resource) - change.after.capacity.of(shortage.resource)
    lost += cut
    if cut > 0 { cuts.push(entry) }
  }

  if lost > 0 { (cuts, lost) } else { ([], 0) }
}

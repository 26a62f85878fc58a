// Finds what put an obstacle in a part's way: changes since the snapshot, and earlier parts of its
// own plan that were rejected.
part blame/shared_rack

import ./admission { Obstacle, Shortage }
import ./fleet { Clash, Fleet }
import ./forgone { Forgone, PartIndex }
import ./history { Entry, History, MachineChange }
import ./model { Part, Version }
import ./rack_past { RackPast, Trail }
import ./rules { Stage }

// What brought an obstacle about. Both lists are empty if it would be there without them.
pub data Blame {
  spoilers: List<Entry> = [],          // oldest first
  follows_from: List<PartIndex> = [],  // in plan order
}

// What has happened since a scheduler took its snapshot, and what its plan has failed to do.
pub data Hindsight {
  fleet: read Fleet,
  history: read History,
  snapshot: Version,
  spared: read Set<Text>,
  forgone: read Forgone,
  racks: RackPast,
}

pub fn Hindsight.blame(edit self, part: Part, obstacle: Obstacle) -> Blame {
  claim every at in result.follows_from {
    any name: Text {
      obstacle.concerns(Stage { fleet: @fleet, spared: @spared }, part, name)
        and @forgone.links(name, at)
    }
  }

  match obstacle {
    :name_taken(name) => Blame {
      spoilers: listed(@cause(name, change => change.had_machine())),
      follows_from: listed(@forgone.effects_on(name).removed),
    }
    :no_machine(name) => Blame {
      spoilers: listed(@cause(name, change => not change.had_machine())),
      follows_from: listed(@forgone.effects_on(name).placed),
    }
    :machine_changed(name) => Blame {
      spoilers: @history.changes_to(:machine(name), @snapshot),

      // If it has gone, the plan was free to place one of its own under that name.
      follows_from: if @fleet.has_machine(name) {
        []
      } else {
        listed(@forgone.effects_on(name).placed)
      },
    }

    // Another commit's change would have made it a changed machine, so all that can be found here
    // is this commit's eviction of it.
    :not_owner(name, _) => Blame { spoilers: @history.changes_to(:machine(name), @snapshot) }
    :no_host(_) => Blame {}  // Hosts are never removed.
    :no_room(shortage) => @shortage_blame(part, shortage)
    :shared_rack(clash) => @clash_blame(part, clash)
  }
}

fn listed<T>(take item: T?) -> List<T> {
  match take item {
    some(found) => [found]
    none => []
  }
}

// For a machine that's in the way now, returns the change that last put it there. That's none if it
// was already in the way in the snapshot, even if it has left and come back. `was_in_way` says
// whether it was just before a change.
fn Hindsight.cause(self, name: Str, was_in_way: fn(MachineChange) -> Bool) -> Entry? {
  var cause: Entry? = none
  for at, entry in @history.changes_to(:machine(name), @snapshot) {
    if not was_in_way(entry.machine_change()) { cause = entry } else if at == 0 { return none }
  }

  cause
}

// Blames the blockers that have arrived, the changes that shrank the host, and the rejected parts
// that would have taken blockers away, provided that the part would have enough of the resource
// without all of those cuts and blockers.
fn Hindsight.shortage_blame(self, part: Part, shortage: Shortage) -> Blame {
  require @fleet.hosts.has(shortage.host)

  var (spoilers, lost) = @shrinkage(shortage)
  var follows_from = List<PartIndex>()
  for name in @fleet.machines_on(shortage.host) {
    current = @fleet.machines[name]
    taken = current.machine.size.of(shortage.resource)
    if taken == 0 or not shortage.counts(part, @spared, name, current.machine) { continue }

    // Its like took the same room, whoever owned that.
    arrival = @cause(name, change => {
      change.before is some(placed)
        and placed.host == current.host
        and placed.machine == current.machine
    })

    departure = @forgone.effects_on(name).left_host
    if arrival is not none or departure is not none { lost += taken }
    if take arrival is some(entry) { spoilers.push(entry) }
    if departure is some(at) { follows_from.push(at) }
  }

  if shortage.needed > shortage.available + lost { return Blame {} }
  spoilers.sort_by_int(entry => entry.version)
  follows_from.sort()
  follows_from.dedup()
  Blame { spoilers, follows_from }
}

// If the host has less of the resource than it had, returns the changes that cut it, and the net
// loss.
fn Hindsight.shrinkage(self, shortage: Shortage) -> (List<Entry>, Int) {
  var cuts = List<Entry>(), lost = 0
  for entry in @history.changes_to(:host(shortage.host), @snapshot) {
    :host(change) = entry.change else panic("a host has only host changes")
    before = change.before else continue
    cut = before.capacity.of(shortage.resource) - change.after.capacity.of(shortage.resource)
    lost += cut
    if cut > 0 { cuts.push(entry) }
  }

  if lost > 0 { (cuts, lost) } else { ([], 0) }
}

// Finds the changes since a snapshot that put an obstacle in a part's way.
import ./admission { Clash, Obstacle, Shortage }
import ./fleet { Fleet }
import ./history { Entry, History }
import ./model { Part, Placement, Version }

// What has happened since a scheduler took its snapshot.
pub data Hindsight { fleet: read Fleet, history: read History, snapshot: Version }

// Returns the changes, oldest first. There are none if the obstacle would be there without them.
pub fn Hindsight.spoilers(self, part: Part, obstacle: Obstacle) -> List<Entry> {
  match obstacle {
    :name_taken(name) => listed(@cause(name, placement => placement is not none))
    :no_machine(name) => listed(@cause(name, placement => placement is none))
    :machine_changed(name) => @history.changes_to(:machine(name), @snapshot)
    :no_host(_) => []  // Hosts are never removed.
    :no_room(shortage) => @shortage_spoilers(shortage)
    :shared_rack(clash) => if part.proposals.has(clash.rival) {
      []
    } else {
      listed(@clash_cause(clash))
    }
  }
}

fn listed(take entry: Entry?) -> List<Entry> {
  match take entry {
    some(found) => [found]
    none => []
  }
}

// For a machine that's in the way now, returns the change that last put it there. That's none if it
// was already in the way in the snapshot, even if it has left and come back.
fn Hindsight.cause(self, name: Str, is_in_way: fn(Placement?) -> Bool) -> Entry? {
  var cause: Entry? = none
  for at, entry in @history.changes_to(:machine(name), @snapshot) {
    :machine(change) = entry.change else panic("a machine has only machine changes")
    if not is_in_way(change.before) { cause = entry } else if at == 0 { return none }
  }

  cause
}

fn Hindsight.clash_cause(self, clash: Clash) -> Entry? {
  rival = @fleet.machines[clash.rival].machine
  @cause(clash.rival, placement => {
    placement is some(placed)
      and placed.machine == rival
      and @fleet.hosts[placed.host].rack == clash.seat.rack
  })
}

// Blames the blockers that have arrived, and the changes that shrank the host, provided that the
// part would have enough of the resource without them all.
fn Hindsight.shortage_spoilers(self, shortage: Shortage) -> List<Entry> {
  var (spoilers, lost) = @shrinkage(shortage)
  for name in shortage.blockers {
    current = @fleet.machines[name]
    taken = current.machine.size.of(shortage.resource)
    if taken > 0 and @cause(name, placement => placement == current) is some(entry) {
      spoilers.push(entry)
      lost += taken
    }
  }

  if shortage.needed > shortage.available + lost { return [] }
  spoilers.sort_by_int(entry => entry.version)
  spoilers
}

// If the host has less of the resource than it had, returns the changes that cut it, and the net
// loss.
fn Hindsight.shrinkage(self, shortage: Shortage) -> (List<Entry>, Int) {
  var cuts = List<Entry>(), lost = 0
  for entry in @history.changes_to(:host(shortage.host), @snapshot) {
    :host(change) = entry.change else panic("a host has only host changes")
    before = change.before else continue
    cut = before.capacity.of(shortage.resource) - change.after.capacity.of(shortage.resource)
    lost += cut
    if cut > 0 { cuts.push(entry) }
  }

  if lost > 0 { (cuts, lost) } else { ([], 0) }
}

// Rechecks the rules that keep machines in different racks.
part of admission

spec fn are_apart(fleet: Fleet, arrivals: [Arrival]) -> Bool {
  every arrival in arrivals {
    (every _, placed in fleet.machines { not collide(fleet.hosts, arrival.placement, placed) })
      and every other in arrivals {
        other.name == arrival.name or not collide(fleet.hosts, arrival.placement, other.placement)
      }
  }
}

// Whether each of these seats is held for an arrival that needs it.
spec fn are_wanted(fleet: Fleet, arrivals: [Arrival], seats: Map<Seat, Text>) -> Bool {
  every seat, holder in seats {
    any arrival in arrivals {
      arrival.name == holder
        and fleet.hosts.get(arrival.placement.host)?.rack == seat.rack
        and arrival.placement.machine.apart.has(seat.label)
    }
  }
}

// Adds the arrivals' rivals to the batch as evictions, and returns the clashes that remain.
fn clear_racks(
  fleet: Fleet,
  arrivals: [Arrival],
  permit: Permit,
  edit batch: Batch,
) -> List<Obstacle> {
  claim only_evicts(fleet, permit, old batch, batch)
  claim if are_apart(fleet, arrivals) { result.is_empty() }

  var taken = Map<Seat, Text>(), obstacles = List<Obstacle>()
  for Arrival { name, placement } in arrivals {
    for label in placement.machine.apart {
      invariant if are_apart(fleet, arrivals) { obstacles.is_empty() }
      invariant are_wanted(fleet, arrivals, taken)

      seat = Seat { rack: fleet.hosts[placement.host].rack, label }
      if taken.get(seat) is some(rival) and rival != name {
        obstacles.push(:shared_rack(Clash { machine: name, rival, seat }))
      } else if fleet.seats.get(seat) is some(rival) and not batch.has(rival) {
        if permit.covers(rival, fleet.machines[rival].machine) {
          batch[rival] = :evicted
        } else {
          obstacles.push(:shared_rack(Clash { machine: name, rival, seat }))
        }
      }

      taken[seat] = name
    }
  }

  obstacles
}

// Rechecks the rules that keep machines in different racks.
part of admission

// Whether each arrival keeps apart from the others, and from the pinned machines.
spec fn are_apart(fleet: Fleet, arrivals: [Arrival], permit: Permit, batch: Batch) -> Bool {
  every arrival in arrivals {
    (every name, placed in fleet.machines {
      if is_pinned(permit, batch, name, placed) {
        not collide(fleet.hosts, arrival.placement, placed)
      }
    })
      and every other in arrivals {
        other.name == arrival.name or not collide(fleet.hosts, arrival.placement, other.placement)
      }
  }
}

// Whether each of these seats is held for an arrival that needs it.
spec fn are_wanted(fleet: Fleet, arrivals: [Arrival], seats: Map<Seat, Text>) -> Bool {
  every seat, holder in seats {
    any arrival in arrivals {
      arrival.name == holder
        and fleet.hosts.get(arrival.placement.host)?.rack == seat.rack
        and arrival.placement.machine.apart.has(seat.label)
    }
  }
}

// Whether the arrival has the seat for this label, and any machine that had it is leaving.
spec fn is_seated(
  fleet: Fleet,
  batch: Batch,
  taken: Map<Seat, Text>,
  arrival: Arrival,
  label: Text,
) -> Bool {
  host = fleet.hosts.get(arrival.placement.host) else return false
  seat = Seat { rack: host.rack, label }
  taken.get(seat) == arrival.name and if fleet.seats.get(seat) is some(rival) { batch.has(rival) }
}

// Whether each arrival keeps apart from the others, and from the machines that stay.
spec fn are_clear(fleet: Fleet, arrivals: [Arrival], batch: Batch) -> Bool {
  every arrival in arrivals {
    (every name, placed in fleet.machines {
      batch.has(name) or not collide(fleet.hosts, arrival.placement, placed)
    })
      and every other in arrivals {
        other.name == arrival.name or not collide(fleet.hosts, arrival.placement, other.placement)
      }
  }
}

// Whether each machine that `after` adds to `before` collides with an arrival.
spec fn only_rivals(fleet: Fleet, arrivals: [Arrival], before: Batch, after: Batch) -> Bool {
  every name, placed in fleet.machines {
    if after.has(name) and not before.has(name) {
      any arrival in arrivals { collide(fleet.hosts, placed, arrival.placement) }
    }
  }
}

// Adds the arrivals' rivals to the batch as evictions, and returns the clashes that remain.
fn clear_racks(
  fleet: Fleet,
  arrivals: [Arrival],
  permit: Permit,
  edit batch: Batch,
) -> List<Obstacle> {
  proved require every arrival in arrivals { fleet.hosts.has(arrival.placement.host) }
  claim never panics
  claim only_evicts(fleet, permit, old batch, batch)
  claim result.is_empty() == are_apart(fleet, arrivals, permit, old batch)
  claim if result.is_empty() { are_clear(fleet, arrivals, batch) }
  claim only_rivals(fleet, arrivals, old batch, batch)

  var taken = Map<Seat, Text>(), obstacles = List<Obstacle>()
  for at, arrival in arrivals {
    invariant only_rivals(fleet, arrivals, old batch, batch)
    invariant only_evicts(fleet, permit, old batch, batch)
    invariant if obstacles.is_empty() {
      every done in arrivals[..at] {
        every label in done.placement.machine.apart { is_seated(fleet, batch, taken, done, label) }
      }
    }

    Arrival { name, placement } = arrival
    for i, label in placement.machine.apart {
      invariant only_evicts(fleet, permit, old batch, batch)
      invariant if obstacles.is_empty() {
        (every done in arrivals[..at] {
          every other in done.placement.machine.apart {
            is_seated(fleet, batch, taken, done, other)
          }
        })
          and every other in placement.machine.apart[..i] {
            is_seated(fleet, batch, taken, arrival, other)
          }
      }

      invariant if are_apart(fleet, arrivals, permit, old batch) { obstacles.is_empty() }
      invariant only_rivals(fleet, arrivals, old batch, batch)
      invariant are_wanted(fleet, arrivals, taken)

      seat = Seat { rack: fleet.hosts[placement.host].rack, label }
      if taken.get(seat) is some(rival) and rival != name {
        obstacles.push(:shared_rack(Clash { machine: name, rival, seat }))
      } else if fleet.seats.get(seat) is some(rival) and not batch.has(rival) {
        if permit.covers(rival, fleet.machines[rival].machine) {
          batch[rival] = :evicted
        } else {
          obstacles.push(:shared_rack(Clash { machine: name, rival, seat }))
        }
      }

      taken[seat] = name
    }
  }

  obstacles
}

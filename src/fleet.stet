// The hosts, the machines that run on them, and those that wait. A Fleet that breaks a capacity or
// a separation rule can't be built, whatever its callers ask for.
import ./model { Batch, Fate, Host, Placement, Resource, Resources, Waiting }
import ./waitlist { Waitlist }

// A rack has room for one machine with each separation label.
pub data Seat { rack: Text, label: Text }

// The machine would be in the same rack as a rival with the same label.
pub data Clash { machine: Text, rival: Text, seat: Seat }

// The change would have broken one of the fleet's rules.
pub data Unfit {}

pub type HostRefusal = below_load | shared_rack(Clash)

pub type Fleet {
  pub readonly hosts: Map<Text, Host> = Map(),
  pub readonly machines: Map<Text, Placement> = Map(),
  pub readonly waiting: Waitlist = Waitlist.new(),

  // These are indexes of `machines`. The first two have an entry for each host.
  pub readonly loads: Map<Text, Resources> = Map(),
  residents: Map<Text, Set<Text>> = Map(),
  pub readonly seats: Map<Seat, Text> = Map(),
}
  // Every machine is on a known host.
  claim every _, placed in @machines { @hosts.has(placed.host) }

  // A waiting machine is on none, so it's in no load and holds no seat.
  claim every name, _ in @machines { not @waiting.has(name) }

  // A host's load is what its machines need, and that's within its capacity.
  claim every name, host in @hosts {
    @loads.get(name) is some(load)
      and load.memory == committed(@machines, name, :memory)
      and load.cpus == committed(@machines, name, :cpus)
      and load.memory <= host.capacity.memory
      and load.cpus <= host.capacity.cpus
  }

  // A host's residents are the machines that are on it.
  claim every name, _ in @hosts { @residents.has(name) }
  claim every host, names in @residents {
    every name: Text { names.has(name) == (@machines.get(name)?.host == host) }
  }

  // A machine holds the seat for each of its labels, so no other in its rack has that label.
  claim every name, placed in @machines {
    every label in placed.machine.apart {
      @seats.get(Seat { rack: @hosts[placed.host].rack, label }) == name
    }
  }

  // No seat is held for any other reason.
  claim every seat, name in @seats {
    @machines.get(name) is some(placed)
      and @hosts[placed.host].rack == seat.rack
      and placed.machine.apart.has(seat.label)
  }

// How much of a resource the machines on a host need.
pub spec fn committed(machines: Map<Text, Placement>, host: Str, resource: Resource) -> Int {
  machines.values().sum(placed => {
    if placed.host == host { placed.machine.size.of(resource) } else { 0 }
  })
}

// The same, for one machine.
pub spec fn share(placed: Placement?, host: Str, resource: Resource) -> Int {
  claim result >= 0

  if placed is some(it) and it.host == host { it.machine.size.of(resource) } else { 0 }
}

// The same, for the machines that a batch leaves alone.
pub spec fn staying(
  machines: Map<Text, Placement>,
  batch: Batch,
  host: Str,
  resource: Resource,
) -> Int {
  claim result <= committed(machines, host, resource)

  machines.entry_list()
    .sum(entry => if batch.has(entry.key) { 0 } else { share(entry.value, host, resource) })
}

// The same, for the machines that a batch puts on the host.
pub spec fn incoming(fates: [MapEntry<Text, Fate>], host: Str, resource: Resource) -> Int {
  claim result >= 0

  fates.sum(entry => share(entry.value.placement(), host, resource))
}

// Whether two machines would share a rack and a label.
pub spec fn collide(hosts: Map<Text, Host>, a: Placement, b: Placement) -> Bool {
  hosts.get(a.host)?.rack == hosts.get(b.host)?.rack
    and any label in a.machine.apart { b.machine.apart.has(label) }
}

// Whether one more machine could run here, beside all the others.
pub spec fn Fleet.could_add(self, new: Placement) -> Bool {
  @hosts.get(new.host) is some(host)
    and (every resource: Resource {
      committed(@machines, new.host, resource) + new.machine.size.of(resource)
        <= host.capacity.of(resource)
    })
    and every _, placed in @machines { not collide(@hosts, new, placed) }
}

// Whether the batch would leave every host within its capacity.
pub spec fn Fleet.has_room_for(self, batch: Batch) -> Bool {
  every name, host in @hosts {
    every resource: Resource {
      staying(@machines, batch, name, resource) + incoming(batch.entry_list(), name, resource)
        <= host.capacity.of(resource)
    }
  }
}

// Whether it would put each machine on a known host, in a rack where it has no rival.
pub spec fn Fleet.has_seats_for(self, batch: Batch) -> Bool {
  every name, fate in batch {
    if fate is :runs(new) {
      @hosts.has(new.host)
        and (every other, placed in @machines {
          batch.has(other) or not collide(@hosts, new, placed)
        })
        and every other, its_fate in batch {
          if other != name and its_fate is :runs(placed) { not collide(@hosts, new, placed) }
        }
    }
  }
}

// Whether a host's machines would fit its new capacity, and have no rival in its new rack.
pub spec fn Fleet.could_set(self, name: Str, host: Host) -> Bool {
  (every resource: Resource {
    committed(@machines, name, resource) <= host.capacity.of(resource)
  })
    and every _, own in @machines {
      every _, other in @machines {
        if own.host == name and other.host != name and @hosts.get(other.host)?.rack == host.rack {
          every label in own.machine.apart { not other.machine.apart.has(label) }
        }
      }
    }
}

pub fn Fleet.new() -> Fleet { Fleet {} }

// Whether a machine has this name, be it running or waiting.
pub fn Fleet.has_machine(self, name: Str) -> Bool { @machines.has(name) or @waiting.has(name) }

// How much of a known host's resource no machine is using.
pub fn Fleet.free(self, host: Str, resource: Resource) -> Int {
  proved require @hosts.has(host)
  claim never panics

  @hosts[host].capacity.of(resource) - @loads[host].of(resource)
}

// The names of the machines on a known host, in no particular order.
pub fn Fleet.machines_on(self, host: Str) -> read Set<Text> {
  proved require @hosts.has(host)
  claim never panics
  claim every name: Text { result.has(name) == (@machines.get(name)?.host == host) }

  @residents[host]
}

// How much of a resource these machines use, all of which are on one host.
pub fn Fleet.needs_of(self, names: [Text], resource: Resource) -> Int {
  proved require (every name in names { @machines.has(name) })
    and @needs(names, resource) <= Int.max_value()
  claim never panics
  claim result == @needs(names, resource)

  prove every at in 0..=names.size { @needs(names[..at], resource) <= @needs(names, resource) }
  names.sum(name => @machines[name].machine.size.of(resource))
}

// The same for proofs, where it can't overflow, and a missing machine needs nothing.
pub spec fn Fleet.needs(self, names: [Text], resource: Resource) -> Int {
  claim result >= 0

  names.sum(name => if @machines.get(name) is some(placed) {
    placed.machine.size.of(resource)
  } else {
    0
  })
}

// Adds a host, or gives one a new rack or capacity. Its machines stay on it.
pub fn Fleet.set_host(edit self, name: Str, host: Host) {
  claim identical(@machines, old @machines) and identical(@waiting, old @waiting)
  claim if succeeds { @hosts.get(name) == host } else { identical(self, old self) }
  claim every other: Text {
    other == name or @hosts.get(other) == (old @hosts).get(other)
  }

  claim succeeds == (old self).could_set(name, host)

  if @hosts.get(name) is some(known) {
    if not holds(host.capacity, @loads[name]) { fail HostRefusal.below_load }
    if known.rack != host.rack {
      if @clash_in(host.rack, name) is some(clash) { fail HostRefusal.shared_rack(clash) }
      move_seats(edit @seats, @machines, @residents[name], known.rack, host.rack)
    }
  } else {
    @loads[name] = Resources { memory: 0, cpus: 0 }
    @residents[name] = Set()
  }

  @hosts[name] = host
}

// Finds a machine of a known host that has a rival in another rack.
fn Fleet.clash_in(self, rack: Str, host: Str) -> Clash? {
  proved require @hosts.has(host)
  claim (result is none) == every _, placed in @machines {
    if placed.host == host {
      every label in placed.machine.apart { not @seats.has(Seat { rack, label }) }
    }
  }

  names = @machines_on(host)
  for machine in names {
    invariant every done, placed in @machines {
      if placed.host == host and not _rest.has(done) {
        every label in placed.machine.apart { not @seats.has(Seat { rack, label }) }
      }
    }

    for label in @machines[machine].machine.apart {
      seat = Seat { rack, label }
      if @seats.get(seat) is some(rival) { return Clash { machine, rival, seat } }
    }
  }

  none
}

// Every machine of the batch leaves before any arrives, so two can trade places on full hosts. A
// failure leaves the batch partly applied, so the caller has to discard the fleet.
pub fn Fleet.apply(edit self, batch: Batch) {
  claim identical(@hosts, old @hosts)
  claim if succeeds {
    every name: Text {
      @machines.get(name)
        == if batch.get(name) is some(fate) { fate.placement() } else { (old @machines).get(name) }
    }
  }

  // None of its machines is left waiting. It's up to the caller to keep those that it evicts.
  claim if succeeds {
    every name: Text {
      @waiting.get(name) == if batch.has(name) { none } else { (old @waiting).get(name) }
    }
  }

  // It only fails if the batch would break a rule.
  claim if (old self).has_room_for(batch) and (old self).has_seats_for(batch) { succeeds }

  claim if succeeds {
    every host: Text, resource: Resource {
      committed(@machines, host, resource)
        == staying(old @machines, batch, host, resource)
          + incoming(batch.entry_list(), host, resource)
    }
  }

  for name, _ in batch {
    invariant every host: Text, resource: Resource {
      staying(@machines, batch, host, resource) == staying(old @machines, batch, host, resource)
    }

    invariant every other: Text {
      if batch.has(other) and not _rest.has(other) {
        not @has_machine(other)
      } else {
        @machines.get(other) == (old @machines).get(other)
          and @waiting.get(other) == (old @waiting).get(other)
      }
    }

    @lift(name)
  }

  for name, fate in batch {
    invariant every host: Text, resource: Resource {
      committed(@machines, host, resource) + incoming(_rest.entry_list(), host, resource)
        == staying(old @machines, batch, host, resource)
          + incoming(batch.entry_list(), host, resource)
    }

    invariant every other: Text {
      if not batch.has(other) {
        @machines.get(other) == (old @machines).get(other)
      } else if _rest.has(other) {
        not @machines.has(other)
      } else {
        @machines.get(other) == batch[other].placement()
      }
    }

    invariant every other: Text {
      @waiting.get(other) == if batch.has(other) { none } else { (old @waiting).get(other) }
    }

    :runs(placement) = fate else continue
    prove if (old self).has_room_for(batch) and @hosts.get(placement.host) is some(known) {
      every resource: Resource {
        committed(@machines, placement.host, resource) + placement.machine.size.of(resource)
          <= known.capacity.of(resource)
      }
    }

    prove if (old self).has_seats_for(batch) {
      @hosts.has(placement.host)
        and every _, placed in @machines { not collide(@hosts, placement, placed) }
    }

    @settle(name, placement)
  }
}

// Takes a machine off its host or the waitlist, if it's on either.
fn Fleet.lift(edit self, name: Str) {
  claim identical(@hosts, old @hosts)
  claim not @has_machine(name)
  claim every other: Text {
    other == name
      or (@machines.get(other) == (old @machines).get(other)
        and @waiting.get(other) == (old @waiting).get(other))
  }

  claim every batch: Batch, host: Text, resource: Resource {
    if batch.has(name) {
      staying(@machines, batch, host, resource) == staying(old @machines, batch, host, resource)
    }
  }

  @waiting.remove(name)
  Placement { host, machine, .. } = @machines.swap_remove(name) else return
  edit load = @loads[host]
  load.memory -= machine.size.memory
  load.cpus -= machine.size.cpus
  @residents[host].swap_remove(name)
  release_seats(edit @seats, @hosts[host].rack, machine.apart)
}

// Adds a machine that waits, under a name that's free.
pub fn Fleet.keep_waiting(edit self, name: Str, waiting: Waiting) {
  claim identical(@hosts, old @hosts) and identical(@machines, old @machines)
  claim succeeds == not (old self).has_machine(name)
  claim if succeeds { @waiting.get(name) == waiting }
  claim every other: Text {
    other == name or @waiting.get(other) == (old @waiting).get(other)
  }

  if @has_machine(name) { fail Unfit {} }
  @waiting.add(name, waiting)
}

// Puts a machine on a host, under a name that's free.
pub fn Fleet.settle(edit self, name: Str, placement: Placement) {
  claim identical(@hosts, old @hosts) and identical(@waiting, old @waiting)
  claim if succeeds { @machines.get(name) == placement }
  claim every other: Text {
    other == name or @machines.get(other) == (old @machines).get(other)
  }

  claim succeeds == (not (old self).has_machine(name) and (old self).could_add(placement))
  claim if succeeds {
    every host: Text, resource: Resource {
      committed(@machines, host, resource)
        == committed(old @machines, host, resource) + share(placement, host, resource)
    }
  }

  Placement { host, machine, .. } = placement
  Host { rack, .. } = @hosts.get(host) else fail Unfit {}
  if @has_machine(name)
      or machine.size.memory > @free(host, :memory)
      or machine.size.cpus > @free(host, :cpus)
      or machine.apart.any(label => @seats.has(Seat { rack, label })) {
    fail Unfit {}
  }

  @machines[name] = placement
  edit load = @loads[host]
  load.memory += machine.size.memory
  load.cpus += machine.size.cpus
  @residents[host].add(name)
  take_seats(edit @seats, rack, machine.apart, name)
}

fn take_seats(edit seats: Map<Seat, Text>, rack: Str, labels: [Text], holder: Str) {
  claim every seat: Seat {
    if seat.rack == rack and labels.has(seat.label) {
      seats.get(seat) == holder
    } else {
      seats.get(seat) == (old seats).get(seat)
    }
  }

  for label in labels { seats[Seat { rack, label }] = holder }
}

fn release_seats(edit seats: Map<Seat, Text>, rack: Str, labels: [Text]) {
  claim every seat: Seat {
    if seat.rack == rack and labels.has(seat.label) {
      not seats.has(seat)
    } else {
      seats.get(seat) == (old seats).get(seat)
    }
  }

  for label in labels { seats.swap_remove(Seat { rack, label }) }
}

// Gives these machines their seats in one rack, in place of those in another.
fn move_seats(
  edit seats: Map<Seat, Text>,
  machines: Map<Text, Placement>,
  names: Set<Text>,
  from: Str,
  to: Str,
) {
  proved require from != to
  proved require every name in names {
    machines.get(name) is some(placed)
      and every label in placed.machine.apart { seats.get(Seat { rack: from, label }) == name }
  }

  proved require every seat, name in seats {
    machines.get(name) is some(placed) and placed.machine.apart.has(seat.label)
  }

  claim every seat: Seat {
    if (old seats).get(Seat { rack: from, label: seat.label }) is some(name)
        and names.has(name)
        and (seat.rack == from or seat.rack == to) {
      if seat.rack == to { seats.get(seat) == name } else { not seats.has(seat) }
    } else {
      seats.get(seat) == (old seats).get(seat)
    }
  }

  for name in names {
    invariant every seat: Seat {
      if (old seats).get(Seat { rack: from, label: seat.label }) is some(done)
          and names.has(done)
          and not _rest.has(done)
          and (seat.rack == from or seat.rack == to) {
        if seat.rack == to { seats.get(seat) == done } else { not seats.has(seat) }
      } else {
        seats.get(seat) == (old seats).get(seat)
      }
    }

    release_seats(edit seats, from, machines[name].machine.apart)
    take_seats(edit seats, to, machines[name].machine.apart, name)
  }
}

fn holds(capacity: Resources, load: Resources) -> Bool {
  load.memory <= capacity.memory and load.cpus <= capacity.cpus
}

// No host is ever committed beyond its capacity.
pub proof fn no_host_is_overcommitted(fleet: Fleet, host: Text, resource: Resource) {
  require fleet.hosts.has(host)
  claim committed(fleet.machines, host, resource) <= fleet.hosts[host].capacity.of(resource)
}

// Two machines that share a label never share a rack.
pub proof fn labels_keep_machines_apart(fleet: Fleet, a: Text, b: Text, label: Text) {
  require a != b and fleet.machines.has(a) and fleet.machines.has(b)
  require fleet.machines[a].machine.apart.has(label) and fleet.machines[b].machine.apart.has(label)
  claim fleet.hosts[fleet.machines[a].host].rack != fleet.hosts[fleet.machines[b].host].rack
}

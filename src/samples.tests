// What the tests of several modules share. That's mostly small worlds in which proposals often
// meet, and a slow check of the rules.
import io
import random
import ./fleet { Fleet }
import ./ledger { Event }
import ./model { Host, Inventory, Machine, Part, Placement, Proposal, Resources }

pub const nothing_to_blame = "no change since the snapshot is to blame"

// The size of the files in "db", without the zeros that the log writes ahead of its end.
pub fn stored_bytes() -> Int {
  io.list_names("db").sum(name => io.read("db/{name}").find_last_where(byte => byte != 0) else 0)
}

pub type MachineName = a | b | c | d | e | f
pub type Small = Int where 0 <= it <= 3

pub table HostName | rack: Str {
  h1               | "r1"
  h2               | "r1"
  h3               | "r2"
}

pub type RackName = r1 | r2 | r3

pub table Labels | apart: Str {
  plain          | ""
  also_plain     | ""
  db             | "db"
  both           | "db web"
  web            | "web"
}

pub data Shape { memory: Small, cpus: Small, priority: Small, protection: Small, labels: Labels }
pub type Wish = place(HostName, Shape) | move(HostName) | remove
pub type Wishes = List<(MachineName, Wish)> where it.size <= 3

pub fn host(rack: Str, memory: Int, cpus: Int) -> Host {
  Host { rack, capacity: Resources { memory, cpus } }
}

pub fn on(host: Str, memory: Int, cpus: Int, priority: Int = 0, apart: Str = "") -> Placement {
  labels = apart.words().map(word => Text(word))
  Placement { host, machine: Machine { size: Resources { memory, cpus }, priority, apart: labels } }
}

pub fn owned(owner: Str, placement: Placement) -> Placement {
  Placement { ..placement, owner: Text(owner) }
}

// A placement as it was saved before there were owners.
pub fn ownerless(name: Str, placement: Placement) -> Event {
  :part_accepted("old", Map.of_pairs([(Text(name), :runs(placement))]))
}

pub fn Shape.on(self, host: HostName) -> Placement {
  var placement = on(host.name, @memory, @cpus, @priority, @labels.apart)
  placement.machine.is_protected = @protection == 3
  placement
}

pub fn part_of(wishes: [(MachineName, Wish)], may_evict: Bool) -> Part {
  var proposals = Map<Text, Proposal>()
  for (machine, wish) in wishes {
    proposals[machine.name] = match wish {
      :place(host, shape) => :place(shape.on(host))
      :move(host) => :move(host.name)
      :remove => :remove
    }
  }

  Part { proposals, may_evict }
}

// With so few names and such small hosts, a plan's parts often depend on each other. The host
// h4 is unknown, unless a test adds it.
fn draw_part(edit rng: random.Rng, group: Str) -> Part {
  var proposals = Map<Text, Proposal>()
  for _ in 0..[1, 1, 1, 2, 3][rng.below(5)] {
    name = ["a", "b", "c", "d", "e", "f"][rng.below(6)]
    target = if rng.below(12) == 0 { "h4" } else { HostName.all[rng.below(3)].name }
    var placement = on(target, rng.below(4), rng.below(3), rng.below(3), ["", "db"][rng.below(2)])
    placement.machine.is_protected = rng.below(5) == 0
    proposals[name] = match rng.below(5) {
      0 | 1 => :place(placement)
      2 | 3 => :move(target)
      else => :remove
    }
  }

  Part {
    proposals,
    group: if proposals.size > 1 { Text(group) } else { none },
    may_evict: rng.below(4) == 0,
  }
}

pub fn draw_plan(edit rng: random.Rng, size: Size) -> List<Part> {
  var plan = List<Part>()
  for at in 0..size { plan.push(draw_part(edit rng, "g{at}")) }
  plan
}

// Three hosts with 4 of each resource, and these machines.
pub fn fleet_with(machines: [(Str, Placement)]) -> Fleet {
  var fleet = Fleet.new()
  for name in HostName.all { fleet.set_host(name.name, host(name.rack, 4, 4)) }
  for (name, placement) in machines { fleet.apply(Map.of_pairs([(Text(name), :runs(placement))])) }
  fleet
}

pub fn inventory_of(fleet: Fleet) -> Inventory {
  Inventory {
    version: 0,
    hosts: fleet.hosts,
    machines: fleet.machines,
    waiting: fleet.waiting.by_name,
  }
}

// The spec's rules, worked out with no index or running total.
pub fn is_legal(hosts: Map<Text, Host>, machines: Map<Text, Placement>) -> Bool {
  if machines.any((_, placed) => not hosts.has(placed.host)) { return false }
  for name, host in hosts {
    sizes = machines.values().filter(placed => placed.host == name).map(p => p.machine.size)
    if sizes.sum(size => size.memory) > host.capacity.memory { return false }
    if sizes.sum(size => size.cpus) > host.capacity.cpus { return false }
  }

  machines.all((name, one) => machines.all((other_name, other) => {
    name == other_name
      or hosts[one.host].rack != hosts[other.host].rack
      or not one.machine.apart.any(label => other.machine.apart.has(label))
  }))
}

// The owner of a machine, if that's another scheduler and the machine is waiting or protected.
pub fn barring_owner(now: Inventory, scheduler: Str, name: Str) -> Text? {
  if now.waiting.get(name) is some(waiting) and waiting.owner != scheduler { return waiting.owner }
  placed = try now.machines.get(name)
  if placed.machine.is_protected and placed.owner != scheduler { placed.owner } else { none }
}

// The running machines once every proposal is carried out, or none if one of them makes no sense.
pub fn carried_out(now: Inventory, scheduler: Str, part: Part) -> Map<Text, Placement>? {
  var after = copy now.machines
  for name, proposal in part.proposals {
    if barring_owner(now, scheduler, name) is not none { return none }
    match proposal {
      :place(placement) => if after.put(name, owned(scheduler, placement)) is not none
          or now.waiting.has(name) {
        return none
      }
      :move(host) => if now.waiting.get(name) is some(waiting) {
        after[name] = owned(waiting.owner, Placement { host, machine: waiting.machine })
      } else {
        edit placed = try after.get(name)
        placed.host = host
      }
      :remove => if not now.waiting.has(name) { _ = try after.swap_remove(name) }
    }
  }

  after
}

// The machines that a part may evict: those outside it that all of its arrivals outrank.
pub fn evictable(after: Map<Text, Placement>, part: Part, spared: Set<Text>) -> List<Text> {
  arrivals = after.filter((name, _) => part.proposals.has(name))
  after.keys().filter(name => {
    machine = after[name].machine
    part.may_evict
      and not arrivals.is_empty()
      and arrivals.all((_, arrival) => arrival.machine.priority > machine.priority)
      and not machine.is_protected
      and not spared.has(name)
  })
}

pub fn without(machines: Map<Text, Placement>, names: [Text]) -> Map<Text, Placement> {
  machines.filter((name, _) => not names.has(name))
}

// The machines that a part leaves, or none if it can't be carried out. Those that it may evict are
// all taken away, and then each is put back if it can be, from the highest priority down.
pub fn settled(
  now: Inventory,
  scheduler: Str,
  part: Part,
  spared: Set<Text>,
) -> Map<Text, Placement>? {
  wanted = try carried_out(now, scheduler, part)
  candidates = evictable(wanted, part, spared)
  var kept = without(wanted, candidates)
  if not is_legal(now.hosts, kept) { return none }

  for name in candidates.sorted_by(name => (-wanted[name].machine.priority, name[..])) {
    kept[name] = wanted[name]
    if not is_legal(now.hosts, kept) { kept.swap_remove(name) }
  }

  kept
}

pub fn part(proposals: [(Str, Proposal)]) -> Part {
  Part { proposals: Map.of(proposals, ((name, proposal)) => (Text(name), proposal)) }
}

// The plain values that describe a fleet. Hosts, racks and machines are known by their names.

pub type Amount = Int where it >= 0

// What a host has, or what a machine needs.
pub data Resources { memory: Amount, cpus: Amount }

pub type Resource = memory | cpus

pub fn Resources.of(self, resource: Resource) -> Amount {
  // The claims about room call this too, so they couldn't notice a slip in it.
  claim (resource is :memory and result == @memory) or (resource is :cpus and result == @cpus)

  match resource {
    :memory => @memory
    :cpus => @cpus
  }
}

pub data Host { rack: Text, capacity: Resources }

pub data Machine {
  size: Resources,
  priority: Int = 0,
  is_protected: Bool = false,  // It's never evicted.
  apart: List<Text> = [],      // Machines that share one of these labels can't share a rack.
}

pub data Placement {
  host: Text,
  machine: Machine,

  // The scheduler whose commit placed it. A proposal has none yet, and a machine from a store that
  // predates owners never gets one.
  owner: Text? = none,
}

// An evicted machine that's kept for its owner, on no host.
pub data Waiting { machine: Machine, owner: Text, eviction: Eviction }

// The change that made a machine wait. It outlasts the history, which only reaches back to the
// oldest snapshot.
pub data Eviction { version: Version, scheduler: Text, host: Text }

// What a change does with one machine. An evicted one waits if it has an owner, and is otherwise
// deleted.
pub type Fate = runs(Placement) | removed | evicted

// Changes to several machines, by name, that take effect at the same instant.
pub type Batch = Map<Text, Fate>

pub fn Fate.placement(self) -> read Placement? {
  match self {
    :runs(placement) => placement
    :removed | :evicted => none
  }
}

// What a scheduler asks for one machine. A move names the new host, and restarts a machine
// that's waiting.
pub type Proposal = place(Placement) | move(Text) | remove

// The unit that's accepted or rejected: a group, or an independent proposal by itself.
pub data Part {
  proposals: Map<Text, Proposal>,  // by the machine's name
  group: Text? = none,
  may_evict: Bool = false,
}

// The number of changes that have been made so far, and so also the number of the latest one.
pub type Version = Int where it >= 0

// The whole fleet at one version.
pub data Inventory {
  version: Version,
  hosts: Map<Text, Host>,
  machines: Map<Text, Placement>,
  waiting: Map<Text, Waiting> = Map(),
}

// The recent changes to the fleet. A snapshot is only a version, since undoing the changes after it
// gives back what the scheduler saw.
import ./model { Fate, Host, Inventory, Placement, Version, Waiting }

pub data HostChange { name: Text, before: Host?, after: Host }

// Whether it took the host from one rack to another, which adding a host doesn't.
pub fn HostChange.changes_rack(self) -> Bool { @before is some(host) and host.rack != @after.rack }

pub data MachineChange {
  name: Text,
  scheduler: Text,
  before: Placement?,
  fate: Fate,
  waited: Frozen<Waiting>? = none,  // what it was instead, if it was on no host
}

// Whether there was a machine of this name before the change.
pub fn MachineChange.had_machine(self) -> Bool { @before is not none or @waited is not none }

pub type Change = host(HostChange) | machine(MachineChange)

// The change is shared, since any number of reasons may blame it.
pub data Entry { version: Version, change: Frozen<Change> }

// For an entry that's known to be about a machine.
pub fn Entry.machine_change(self) -> read MachineChange {
  :machine(change) = @change else panic("a machine has only machine changes")
  change
}

pub type Subject = host(Text) | machine(Text)

// `previous` is the version of the change before this one to the same subject, or 0 if none was
// kept.
data Link { change: Frozen<Change>, previous: Version }

// When a host came to each of its racks. The earlier versions may have been forgotten.
data RackLog {
  added: Version = 0,
  changes: List<Version> = [],                   // those that gave it a new rack, in order
  departures: Map<Text, List<Version>> = Map(),  // the same, by the rack that it left
}

pub type History {
  pub readonly version: Version,
  links: Deque<Link>,  // The last one is for `version`.
  latest: Map<Subject, Version>,
  rack_logs: Map<Text, RackLog> = Map(),  // A host's goes when its last entry is forgotten.
}
  claim every _, version in @latest { version <= @version }

pub fn History.new(version: Version) -> History {
  History { version, links: Deque(), latest: Map() }
}

fn Change.subject(self) -> Subject {
  match self {
    :host(change) => :host(change.name)
    :machine(change) => :machine(change.name)
  }
}

// The earliest version that can still be brought back.
pub fn History.oldest(self) -> Version { @version - @links.size }

fn History.link(self, version: Version) -> read Link { @links[version - @oldest() - 1] }

pub fn History.add(edit self, take change: Change) {
  claim @version == old @version + 1
  claim every subject: Subject {
    @last_change(subject)
      == if subject == (old change).subject() { @version } else { (old self).last_change(subject) }
  }

  @version += 1
  previous = @latest.put(change.subject(), @version) else 0
  if change is :host(made) { note_rack(edit @rack_logs, made, @version) }
  @links.push_back(Link { change: Frozen.of(change), previous })
}

fn note_rack(edit logs: Map<Text, RackLog>, change: HostChange, version: Version) {
  match change.before {
    none => logs[change.name] = RackLog { added: version }
    some(before) => if change.changes_rack() {
      edit log = logs.get_or_insert(change.name, RackLog {})
      log.changes.push(version)
      log.departures.get_or_insert(before.rack, []).push(version)
    }
  }
}

// Forgets the changes up to and including this version.
pub fn History.forget_through(edit self, version: Version) {
  claim @version == old @version
  claim every subject: Subject {
    @last_change(subject) == (old self).last_change(subject)
      or (@last_change(subject) == 0 and (old self).last_change(subject) <= version)
  }

  while @oldest() < version {
    link = @links.pop_front() else panic("a version is never in the future")
    subject = link.change.subject()
    if @latest[subject] == @oldest() { @latest.swap_remove(subject) }
    if subject is :host(name)
        and @rack_logs.get(name) is some(log)
        and (log.changes.last() else log.added) == @oldest() {
      @rack_logs.swap_remove(name)
    }
  }
}

// The version of the subject's last change, or 0 if that's been forgotten.
pub fn History.last_change(self, subject: Subject) -> Version { @latest.get(subject) else 0 }

// Adds up a measure of each change that's kept.
pub fn History.sum(self, measure: fn(Change) -> Int) -> Int {
  var total = 0
  for link in @links { total += measure(link.change) }
  total
}

// Every change after a version that can still be brought back, oldest first.
pub fn History.since(self, version: Version) -> List<Entry> {
  List.filled_by(@version - version, i => {
    Entry { version: version + i + 1, change: @link(version + i + 1).change }
  })
}

// The same, for one subject.
pub fn History.changes_to(self, subject: Subject, since: Version) -> List<Entry> {
  var entries = List<Entry>(), version = @last_change(subject)
  while version > since {
    link = @link(version)
    entries.push(Entry { version, change: link.change })
    version = link.previous
  }

  entries.reverse()
  entries
}

// Of the changes after `since`, up to and including `through`, the last that gave a host a new
// rack.
pub fn History.last_rack_change(self, host: Str, since: Version, through: Version) -> Entry? {
  log = try @rack_logs.get(host)
  version = try last_between(log.changes, since, through)
  Entry { version, change: @link(version).change }
}

// Of the same changes, the last that took a host out of this rack.
pub fn History.last_departure(
  self,
  host: Str,
  rack: Str,
  since: Version,
  through: Version,
) -> Version? {
  log = try @rack_logs.get(host)
  last_between(try log.departures.get(rack), since, through)
}

// When a host was moved or added to the rack that it had at `through`, or `since` if that's later.
pub fn History.in_rack_from(self, host: Str, since: Version, through: Version) -> Version {
  log = @rack_logs.get(host) else return since
  last_between(log.changes, since, through)
    else last_between([log.added], since, through)
    else since
}

fn last_between(versions: [Version], since: Version, through: Version) -> Version? {
  version = try versions[..versions.partition_point(it => it <= through)].last()
  if version > since { version } else { none }
}

// The first change after a version that gave a host a new rack.
pub fn History.next_rack_change(self, host: Str, version: Version) -> Version? {
  log = try @rack_logs.get(host)
  log.changes.get(log.changes.partition_point(it => it <= version))
}

// The rack that a host had at a version, or its first if it was added later. That's none if it has
// had no other since.
pub fn History.former_rack(self, host: Str, version: Version) -> Str? {
  next = try @next_rack_change(host, version)
  :host(HostChange { before: some(before), .. }) =
    @link(next).change else panic("only a known host changes its rack")
  before.rack
}

// Takes the current inventory back to an earlier version.
pub fn History.rewind(self, edit inventory: Inventory, to: Version) {
  while inventory.version > to {
    match @link(inventory.version).change {
      :host(change) => restore(edit inventory.hosts, change.name, change.before)
      :machine(change) => {
        restore(edit inventory.machines, change.name, change.before)
        restore(edit inventory.waiting, change.name, change.waited?.value)
      }
    }

    inventory.version -= 1
  }
}

fn restore<V>(edit map: Map<Text, V>, name: Str, take before: V?) {
  match take before {
    some(value) => map[name] = value
    none => _ = map.swap_remove(name)
  }
}

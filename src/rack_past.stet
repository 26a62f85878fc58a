// Traces which hosts and machines have shared a rack since a snapshot, whatever it was called.
//
// Two hosts are *together* while they share a rack, and *meet* when they come to share one. Racks
// are renamed host by host. So if one of the two leaves their rack, and the other's next new rack
// is the one that the first is then in, that's a renaming, and they count as together throughout.
import ./fleet { Fleet }
import ./history { Entry, History }
import ./model { Placement, Version }

pub data RackPast {
  fleet: read Fleet,
  history: read History,
  snapshot: Version,
  meetings: Meetings,
}

type Pair = (Text, Text)  // two hosts, in order of name

// Two hosts met at one version, and were still together at another.
data Span { met: Version, through: Version }

// The spans that have been found for each pair of hosts, in order. With these, a commit goes back
// through a pair's renamings once, and not for each rejection. They hold for just that commit.
pub type Meetings { spans: Map<Pair, List<Span>> }

pub fn Meetings.new() -> Meetings { Meetings { spans: Map() } }

// The last known span that had begun by this version.
fn Meetings.latest(self, pair: Pair, version: Version) -> Span? {
  spans = try @spans.get(pair)
  spans[..spans.partition_point(span => span.met <= version)].last()
}

// Adds a span, or extends the one that began at the same meeting.
fn Meetings.note(edit self, take pair: Pair, span: Span) {
  edit spans = @spans.get_or_insert(pair, [])
  place = spans.partition_point(known => known.met < span.met)
  if spans.get(place)?.met == span.met { spans[place] = span } else { spans.insert(place, span) }
}

// If two hosts were together at `as_of`, returns when they had last met. That's the snapshot if
// they count as having been together all along.
fn RackPast.last_met(edit self, host: Str, other: Str, as_of: Version) -> Version? {
  if @same_rack_in_snapshot_and_now(host, other) { return @snapshot }
  through = try @last_under_one_name(host, other, as_of)

  pair: Pair = if host < other { (host, other) } else { (other, host) }
  known = @meetings.latest(pair, through)
  span = @trace_back(host, other, through, known)
  if span != known { @meetings.note(pair, span) }
  span.met
}

// For two hosts that were in one rack at `through`, goes back through their renamings, until it
// comes to their meeting or to the known span.
fn RackPast.trace_back(self, host: Str, other: Str, through: Version, known: Span?) -> Span {
  var at = through
  loop {
    if known is some(span) and at <= span.through {
      return Span { met: span.met, through: max(span.through, through) }
    }

    (ours, theirs) = (@in_rack_from(host, at), @in_rack_from(other, at))
    (first, second, met) = if ours < theirs { (host, other, theirs) } else { (other, host, ours) }
    at = @before_renaming(first, second, met) else return Span { met, through }
  }
}

// Returns `version` if the two were in one rack then, or the version before a renaming that was
// under way. It's none if they were apart.
fn RackPast.last_under_one_name(self, host: Str, other: Str, version: Version) -> Version? {
  if @rack_at(host, version) == @rack_at(other, version) { return version }
  for (leader, follower) in [(host, other), (other, host)] {
    if @history.next_rack_change(follower, version) is some(next)
        and @before_renaming(leader, follower, next) is some(before)
        and before < version {
      return before
    }
  }

  none
}

// If the change at `version` is one by which the follower completed a renaming, returns the version
// before the leader began it. One that began before the snapshot doesn't count, since the scheduler
// saw two racks.
fn RackPast.before_renaming(self, leader: Str, follower: Str, version: Version) -> Version? {
  if version == @snapshot { return none }
  (old_rack, new_rack) = (@rack_at(follower, version - 1), @rack_at(follower, version))
  if new_rack == old_rack or new_rack != @rack_at(leader, version) { return none }

  since = @in_rack_from(follower, version - 1)
  (try @history.last_departure(leader, old_rack, since, version)) - 1
}

fn RackPast.in_rack_from(self, host: Str, version: Version) -> Version {
  @history.in_rack_from(host, @snapshot, version)
}

// The changes that brought two hosts into the rack that they share, if the snapshot had them apart.
pub fn RackPast.new_racks_when_last_met(edit self, host: Str, other: Str) -> List<Entry> {
  met = @last_met(host, other, @history.version) else panic("they share a rack")
  [host, other].filter_map(name => @new_rack_as_of(name, met)).sorted_by(entry => entry.version)
}

// The same as `last_met`, if they met in the rack that the snapshot had the resident in.
pub fn RackPast.last_met_in_snapshot_rack(
  edit self,
  resident: Str,
  other: Str,
  as_of: Version,
) -> Version? {
  met = try @last_met(resident, other, as_of)
  if @new_rack_as_of(resident, met) is none { met } else { none }
}

// The change that gave a host the rack that it had at a version, unless the snapshot had it there.
pub fn RackPast.new_rack_as_of(self, host: Str, version: Version) -> Entry? {
  if @rack_at(host, @snapshot) == @rack_at(host, version) { return none }
  @history.last_rack_change(host, @snapshot, version)
}

// Two such hosts count as together all along, wherever they've been in between.
fn RackPast.same_rack_in_snapshot_and_now(self, host: Str, other: Str) -> Bool {
  @fleet.hosts[host].rack == @fleet.hosts[other].rack and @same_rack_in_snapshot(host, other)
}

pub fn RackPast.same_rack_in_snapshot(self, host: Str, other: Str) -> Bool {
  @rack_at(host, @snapshot) == @rack_at(other, @snapshot)
}

fn RackPast.rack_at(self, host: Str, version: Version) -> Str {
  @history.former_rack(host, version) else @fleet.hosts[host].rack
}

// Where a running machine has been since the snapshot.
pub data Trail {
  host_in_snapshot: Text?,  // if the snapshot had it, or its like, running
  changes: List<Entry>,
  host_now: Text,
}

pub fn RackPast.trail(self, machine: Str) -> Trail {
  now = @fleet.machines[machine]
  changes = @history.changes_to(:machine(machine), @snapshot)
  Trail { host_in_snapshot: host_in_snapshot(now, changes), changes, host_now: now.host }
}

fn host_in_snapshot(now: Placement, changes: [Entry]) -> Text? {
  first = changes.first() else return now.host
  seen = try first.machine_change().before
  if seen.machine == now.machine { seen.host } else { none }
}

// The moment when a machine came to share a rack with a target host, by its own change or a host's.
pub data Contact {
  version: Version,
  changes: [Entry],    // the machine's own, up to then
  host: Text,          // where those left it
  hosts_met: Version,  // when that host had met the target
}

// For a machine that shares the target's rack now. This goes back over the moves that it has made
// without leaving that rack.
pub fn RackPast.last_contact(edit self, trail: Trail, target: Str) -> Contact {
  from trail

  var changes = trail.changes[..], host = copy trail.host_now
  var hosts_met = @last_met(host, target, @history.version) else panic("they share a rack")
  while changes.last() is some(entry)
      and entry.version > hosts_met
      and entry.machine_change().before is some(before)
      and @last_met(before.host, target, entry.version) is some(earlier) {
    (host, hosts_met) = (before.host, earlier)
    changes = changes[..changes.size - 1]
  }

  version = max(hosts_met, changes.last()?.version else hosts_met)
  Contact { version, changes, host, hosts_met }
}

// Returns the change that had last brought the machine into the rack that the target had at their
// contact, and the host that it came in on.
pub fn RackPast.way_into_rack(self, contact: Contact, target: Str) -> (Entry?, Text) {
  rack = @rack_at(target, contact.version)

  // This follows the machine back from host to host, for as long as it was in the rack.
  var host = copy contact.host, until = contact.version
  for entry in reverse contact.changes {
    if @host_arrival(host, target, entry.version, until) is some(found) { return (found, host) }
    some(before) = entry.machine_change().before else return (entry, host)
    was_in_rack = @rack_at(before.host, entry.version) == rack
      or @same_rack_in_snapshot_and_now(before.host, target)
    if not was_in_rack { return (entry, host) }
    (host, until) = (before.host, entry.version)
  }

  (@host_arrival(host, target, @snapshot, until), host)
}

// For a host that was in the target's rack at `until`, the change after `since` that put it there.
fn RackPast.host_arrival(self, host: Str, target: Str, since: Version, until: Version) -> Entry? {
  if @same_rack_in_snapshot_and_now(host, target) { return none }
  @history.last_rack_change(host, since, until)
}

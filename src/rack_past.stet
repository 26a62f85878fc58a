// Which hosts have shared a rack since a snapshot, whatever the rack was called.
//
// Two hosts are *together* while they share a rack, and *meet* when they come to share one. Racks
// are renamed host by host. So if one of the two leaves their rack, and the other's next new rack
// is the one that the first is then in, that's a renaming, and they count as together throughout.
import ./fleet { Fleet }
import ./history { Entry, History }
import ./model { Version }

pub data RackPast {
  fleet: read Fleet,
  history: read History,
  snapshot: Version,
  meetings: Meetings,
}

type Pair = (Text, Text)  // two hosts, in order of name

// Two hosts met at one version, and were still together at another.
data Span { met: Version, through: Version }

// The spans that have been found for each pair of hosts, in order. With these, a commit goes back
// through a pair's renamings once, and not for each rejection. They hold for just that commit.
pub type Meetings { spans: Map<Pair, List<Span>> }

pub fn Meetings.new() -> Meetings { Meetings { spans: Map() } }

// The last known span that had begun by this version.
fn Meetings.latest(self, pair: Pair, version: Version) -> Span? {
  spans = try @spans.get(pair)
  spans[..spans.partition_point(span => span.met <= version)].last()
}

// Adds a span, or extends the one that began at the same meeting.
fn Meetings.note(edit self, take pair: Pair, span: Span) {
  edit spans = @spans.get_or_insert(pair, [])
  place = spans.partition_point(known => known.met < span.met)
  if spans.get(place)?.met == span.met { spans[place] = span } else { spans.insert(place, span) }
}

// If two hosts were together at `as_of`, returns when they had last met. That's the snapshot if
// they count as having been together all along.
pub fn RackPast.last_met(edit self, host: Str, other: Str, as_of: Version) -> Version? {
  if @same_rack_in_snapshot_and_now(host, other) { return @snapshot }
  through = try @last_under_one_name(host, other, as_of)

  pair: Pair = if host < other { (host, other) } else { (other, host) }
  known = @meetings.latest(pair, through)
  span = @trace_back(host, other, through, known)
  if span != known { @meetings.note(pair, span) }
  span.met
}

// For two hosts that were in one rack at `through`, goes back through their renamings, until it
// comes to their meeting or to the known span.
fn RackPast.trace_back(self, host: Str, other: Str, through: Version, known: Span?) -> Span {
  var at = through
  loop {
    if known is some(span) and at <= span.through {
      return Span { met: span.met, through: max(span.through, through) }
    }

    (ours, theirs) = (@in_rack_from(host, at), @in_rack_from(other, at))
    (first, second, met) = if ours < theirs { (host, other, theirs) } else { (other, host, ours) }
    at = @before_renaming(first, second, met) else return Span { met, through }
  }
}

// Returns `version` if the two were in one rack then, or the version before a renaming that was
// under way. It's none if they were apart.
fn RackPast.last_under_one_name(self, host: Str, other: Str, version: Version) -> Version? {
  if @rack_at(host, version) == @rack_at(other, version) { return version }
  for (leader, follower) in [(host, other), (other, host)] {
    if @history.next_rack_change(follower, version) is some(next)
        and @before_renaming(leader, follower, next) is some(before)
        and before < version {
      return before
    }
  }

  none
}

// If the change at `version` is one by which the follower completed a renaming, returns the version
// before the leader began it. One that began before the snapshot doesn't count, since the scheduler
// saw two racks.
fn RackPast.before_renaming(self, leader: Str, follower: Str, version: Version) -> Version? {
  if version == @snapshot { return none }
  (old_rack, new_rack) = (@rack_at(follower, version - 1), @rack_at(follower, version))
  if new_rack == old_rack or new_rack != @rack_at(leader, version) { return none }

  since = @in_rack_from(follower, version - 1)
  (try @history.last_departure(leader, old_rack, since, version)) - 1
}

fn RackPast.in_rack_from(self, host: Str, version: Version) -> Version {
  @history.in_rack_from(host, @snapshot, version)
}

// The changes that brought two hosts into the rack that they share, if the snapshot had them apart.
pub fn RackPast.new_racks_when_last_met(edit self, host: Str, other: Str) -> List<Entry> {
  met = @last_met(host, other, @history.version) else panic("they share a rack")
  [host, other].filter_map(name => @new_rack_as_of(name, met)).sorted_by(entry => entry.version)
}

// The change that gave a host the rack that it had at a version, unless the snapshot had it there.
pub fn RackPast.new_rack_as_of(self, host: Str, version: Version) -> Entry? {
  if @rack_at(host, @snapshot) == @rack_at(host, version) { return none }
  @history.last_rack_change(host, @snapshot, version)
}

// Two such hosts count as together all along, wherever they've been in between.
pub fn RackPast.same_rack_in_snapshot_and_now(self, host: Str, other: Str) -> Bool {
  @fleet.hosts[host].rack == @fleet.hosts[other].rack and @same_rack_in_snapshot(host, other)
}

pub fn RackPast.same_rack_in_snapshot(self, host: Str, other: Str) -> Bool {
  @rack_at(host, @snapshot) == @rack_at(other, @snapshot)
}

pub fn RackPast.rack_at(self, host: Str, version: Version) -> Str {
  @history.former_rack(host, version) else @fleet.hosts[host].rack
}

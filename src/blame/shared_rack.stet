// Decides which changes a shared rack blames, by the rule in NOTES.md. `rack_past` does all of the
// tracing. The *target* is the host that the part wants for the machine that has a rival.
part of blame

fn Hindsight.clash_blame(edit self, part: Part, clash: Clash) -> Blame {
  target = host_for(part, clash.machine)
  if part.proposals.has(clash.rival) {
    return Blame { spoilers: @racks.new_racks_when_last_met(host_for(part, clash.rival), target) }
  }

  spoilers = @running_rival_spoilers(clash.rival, target)
  effects = @forgone.effects_on(clash.rival)
  if spoilers.is_empty() and effects.left_rack is none and effects.moved_to is some(host) {
    // A rejected move that wouldn't leave the rack now may have been meant to.
    Blame { spoilers: @racks.new_racks_when_last_met(host, target) }
  } else {
    Blame { spoilers, follows_from: listed(effects.left_rack) }
  }
}

fn host_for(part: Part, machine: Str) -> Str {
  match part.proposals[machine] {
    :place(placement) => placement.host
    :move(host) => host
    :remove => panic("a machine that's removed has no rival")
  }
}

// What's to blame for a rival that's outside the part, oldest first.
fn Hindsight.running_rival_spoilers(edit self, rival: Str, target: Str) -> List<Entry> {
  Arrivals { of_rival, of_target } = @arrivals(rival, target)
  var spoilers = if @spared.has(rival) {
    // The plan chose both hosts, so the new racks that count are theirs, and not those of a host
    // that the rival was on before.
    listed(of_rival).filter(entry => entry.change is :machine(_))
      + @racks.new_racks_when_last_met(@fleet.machines[rival].host, target)
  } else {
    listed(of_rival) + listed(of_target)
  }

  spoilers.sort_by_int(entry => entry.version)
  spoilers
}

// The changes that brought a rival and a target into the rack where they last came together. Each
// is none if the snapshot already had that one there.
data Arrivals { of_rival: Entry? = none, of_target: Entry? = none }

// They're judged by the racks' names as they were then, so no later renaming alters them.
fn Hindsight.arrivals(edit self, rival: Str, target: Str) -> Arrivals {
  trail = @racks.trail(rival)
  if trail.host_in_snapshot is some(home) and @racks.same_rack_in_snapshot(home, target) {
    return Arrivals {}
  }

  contact = @racks.last_contact(trail, target)
  if @target_met_home_rack(trail, target, contact.version) is some(met) {
    return Arrivals { of_target: @racks.new_rack_as_of(target, met) }
  }

  (of_rival, entry_host) = @racks.way_into_rack(contact, target)
  if @racks.same_rack_in_snapshot(entry_host, target) { return Arrivals { of_rival } }
  Arrivals { of_rival, of_target: @racks.new_rack_as_of(target, contact.hosts_met) }
}

// If the rival is in the rack where the snapshot had it, so that only the target has come, returns
// when it came. Another rack may have taken that one's name, so it's known by one of its hosts.
fn Hindsight.target_met_home_rack(
  edit self,
  trail: Trail,
  target: Str,
  contact: Version,
) -> Version? {
  home = try trail.host_in_snapshot

  // The rival is now on one of that rack's hosts, and the target has joined that host.
  if @racks.same_rack_in_snapshot(trail.host_now, home)
      and @racks.last_met_in_snapshot_rack(trail.host_now, target, @history.version) is some(met) {
    return met
  }

  // Or the target had joined the rival's old host by the time of their contact, whichever host the
  // rival is on now. It may have moved onto the target itself.
  @racks.last_met_in_snapshot_rack(home, target, contact)
}

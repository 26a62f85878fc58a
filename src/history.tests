import ./samples { HostName, MachineName, RackName, Small, host, on }

type Step =
  | set_host(HostName, RackName, Small)
  | run(MachineName, HostName)
  | remove(MachineName)
  | forget(Small)

test "any version that's kept can be brought back, with its subjects' changes" (steps: List<Step>) {
  var history = History.new(0), now = Inventory { version: 0, hosts: Map(), machines: Map() }
  var past: List<Inventory> = [now], all = List<Entry>()
  for step in steps {
    change: Change = match step {
      :forget(kept) => {
        history.forget_through(max(now.version - kept, 0))
        expect history.links.size <= kept and history.latest.size <= kept
        expect history.rack_logs.size <= kept
        continue
      }
      :set_host(name, rack, size) => {
        after = host(rack.name, size, size)
        :host(HostChange { name: name.name, before: now.hosts.put(name.name, after), after })
      }
      :run(name, target) => {
        placement = on(target.name, 1, 1)
        before = now.machines.put(name.name, placement)
        :machine(MachineChange { name: name.name, scheduler: "s", before, fate: :runs(placement) })
      }
      :remove(name) => {
        before = now.machines.swap_remove(name.name)
        :machine(MachineChange { name: name.name, scheduler: "s", before, fate: :removed })
      }
    }

    history.add(change)
    now.version += 1
    past.push(now)
    all.push(Entry { version: now.version, change: Frozen.of(change) })
  }

  for version in history.oldest()..=now.version {
    var seen = copy now
    history.rewind(edit seen, version)
    expect seen == past[version] and history.since(version) == all[version..]
    for subject in [Subject.machine("a"), :machine("b"), :host("h1")] {
      expect history.changes_to(subject, version)
        == all[version..].filter(entry => entry.change.subject() == subject)
    }

    // The racks of h1 from that version on, or from when it was added.
    racks = past[version..].filter_map(inventory => copy inventory.hosts.get("h1")?.rack)
    has_moved = racks.any(rack => rack != racks[0])
    expect history.former_rack("h1", version) == if has_moved { racks.first() } else { none }

    var last: Entry? = none, left_r1: Version? = none, arrived = version
    for through in version + 1..=now.version {
      before = past[through - 1].hosts.get("h1")?.rack
      if before != past[through].hosts.get("h1")?.rack {
        arrived = through
        if before == "r1" { left_r1 = through }
        if before is not none {
          if last is none { expect history.next_rack_change("h1", version) == through }
          last = all[through - 1]
        }
      }

      expect history.last_rack_change("h1", version, through) == last
      expect history.last_departure("h1", "r1", version, through) == left_r1
      expect history.in_rack_from("h1", version, through) == arrived
    }
  }
}

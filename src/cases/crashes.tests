// What's stored outlasts crashes, power cuts, disk errors and checkpoints, and damage is noticed.
import server/scenarios {
  CommandResult, DiskFault, check_all_or_nothing, power_loss, read_file_bytes, remove_file,
  run_command, set_disk_fault, write_file,
}
import ../main { Checkpoints }
import ./helpers { bob, log_has, long, spares, with_scripts, with_store }

test "snapshots, placements and history outlast each run and a power cut" with scenarios {
  with_store(each(Checkpoints.all), () => {
    seen = run_command("show db bob")
    expect run_command("run db ann").exit_code == 0
    power_loss()
    expect run_command("show db bob") == seen

    expected = """
      commit bob: 1 accepted, 1 rejected
        rejected group pair
          h1 is short of memory: 6 needed, 2 available
            spoiled by v4 ann placed a1 on h1
        accepted place b3 on h1
          v7 bob placed b3 on h1
      """
    expect run_command("run db", input: bob)
      == CommandResult { exit_code: 1, stdout: "{expected}\n" }
    expect run_command("show db").stdout.contains("host h1 rack=r1 memory=8/8 cpus=2/4")
  })
}

test "a checkpoint keeps a machine's eviction when no snapshot needs that history" with scenarios {
  with_store(checkpoints: :early, () => {
    expect run_command("run db", input: "abort ann\n{long}").exit_code == 0
    expect log_has("db/ledger.0", "low")  // The checkpoint went there.
    power_loss()
    expect run_command("run db", input: "snapshot ann").stdout.lines() == [
      "snapshot ann at v27",
      "  waiting low memory=8 cpus=1 priority=0 owner=ann",
      "    v6 bob evicted low from h2",
    ]
  })
}

test "a checkpoint keeps a host's new rack, its machines' seats there, and a snapshot's old rack"
    with scenarios {
  source = """
    commit bob
      place p on h1 memory=0 cpus=1 apart=db
      place q on h2 memory=0 cpus=1 apart=db
    end
    host h2 rack=r3 memory=9 cpus=4
    """
  with_store(checkpoints: :early, () => {
    seen = run_command("show db ann")
    expect run_command("run db", input: "{source}\n{spares}").exit_code == 0
    expect log_has("db/ledger.0", "low")  // The checkpoint went there.
    power_loss()
    expect run_command("show db ann") == seen
    expect run_command("show db").stdout.contains("host h2 rack=r3 memory=8/9")
    expect run_command("run db", input: "host h1 rack=r3 memory=8 cpus=4") == CommandResult {
      exit_code: 2,
      stderr: "fleet: line 1: p would share rack r3 with q, and both are apart=db. Nothing was stored\n",
    }
  })
}

test "whatever fails, the first script is stored whole or not at all" with scenarios {
  with_scripts(() => check_all_or_nothing("run db setup", reads: ["run db look"]))
}

test "whatever fails, a commit is stored whole or not at all" with scenarios {
  with_store(() => check_all_or_nothing("run db bob", reads: ["show db", "show db ann"]))
}

test "whatever fails, a commit that brings a checkpoint is stored whole or not at all"
    with scenarios {
  with_store(checkpoints: :early, () => check_all_or_nothing("run db long", reads: [
    "show db", "show db ann",
  ]))
}

// Without this, the test above could pass and never make a checkpoint.
test "a long script brings a checkpoint, which goes in the log's other file" with scenarios {
  with_store(checkpoints: :early, () => {
    expect log_has("db/ledger.1", "low") and not log_has("db/ledger.0", "low")
    expect run_command("run db long").exit_code == 0
    expect log_has("db/ledger.0", "low")
  })
}

test "whatever fails, a machine either goes on waiting or is restarted" with scenarios {
  with_store(each(Checkpoints.all), () => {
    expect run_command("run db ann").stdout.contains("ann evicted low")
    check_all_or_nothing("run db comeback", reads: ["show db", "show db bob"])
  })
}

test "whatever fails, a host has its new rack and capacity or neither" with scenarios {
  with_store(each(Checkpoints.all), () => {
    write_file("rerack", "host h2 rack=r1 memory=9 cpus=4\n{spares}")
    check_all_or_nothing("run db rerack", reads: ["show db", "show db ann"])
  })
}

// A scheduler that's told that nothing was stored will plan those machines again.
test "however the disk fails, the exit code is true of what's stored" with scenarios {
  with_scripts(each(Checkpoints.all), () => {
    cuts_power = each(false, true)
    faults = List.filled_by(8, syncs => DiskFault.error_after(syncs)) + [DiskFault.full]
    var codes = Set<Int>()
    for at, fault in faults {
      expect run_command("run db{at} setup").exit_code == 0
      before = run_command("show db{at}").stdout
      set_disk_fault(fault, optional: true)
      result = run_command("run db{at} long")
      set_disk_fault(:ok)
      if cuts_power { power_loss() }

      after = run_command("show db{at}").stdout
      is_stored = after.contains("machine b3") and after.contains("host x19")
      match result.exit_code {
        0 => expect is_stored
        3 => expect after == before and result.stdout.is_empty()
        else => expect is_stored or after == before
      }

      codes.add(result.exit_code)
    }

    // If a record's sync fails, and so does that of its removal, nobody knows whether it's there.
    expect codes == Set.of<Int>([0, 3, 4])
  })
}

test "a damaged log is refused, and left as it is" with scenarios {
  with_store(() => {
    _ = run_command("run db ann")
    _ = run_command("run db bob")
    var log = read_file_bytes("db/ledger.0") else panic("the log is missing")
    log[log.find_bytes("low") else panic("the log lacks a machine")] = 'L'
    write_file("db/ledger.0", log)
    expect run_command("show db").exit_code == 3
    expect read_file_bytes("db/ledger.0") == log
  })
}

test "a store that has lost its spare file is still shown" with scenarios {
  with_store(checkpoints: :early, () => {
    before = run_command("show db")
    remove_file("db/ledger.0")
    expect run_command("show db") == before
  })
}

test "whichever file is lost or empty, both commands find the same fleet or refuse it"
    with scenarios {
  with_store(each(Checkpoints.all), () => {
    before = run_command("show db").stdout
    file = each("db/ledger.0", "db/ledger.1")
    has_fleet = log_has(file, "low")
    if each(true, false) { remove_file(file) } else { write_file(file, []) }

    after = run_command(each("show db", "run db look"))
    expect (after.exit_code, after.stdout) == if has_fleet { (3, "") } else { (0, before) }
  })
}

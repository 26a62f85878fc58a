// Ending a forgotten snapshot gives its space back, and loses nothing else.
import server/scenarios {
  CommandResult, check_all_or_nothing, check_concurrent, power_loss, run_command, set_disk_fault,
  write_file,
}
import ../samples { stored_bytes }
import ./helpers { bob, expect_run, with_store }

// Only `forgotten` needs the 200 moves in this store's checkpoint. `low` is waiting, and `recent`
// has a snapshot from just before h2's last change.
fn with_swollen_store(scene: fn()) {
  moves = "move b3 to h2\nmove b3 to h1\n".repeat(100)
  source = """
    abort ann
    snapshot forgotten
    {bob}
    snapshot bob
    commit bob
    {moves}
    end
    snapshot recent
    host h2 rack=r3 memory=2 cpus=4
    """
  with_store(checkpoints: :early, () => {
    expect run_command("run db", input: source).exit_code == 0 and stored_bytes() > 15_000
    write_file("forget", "abort forgotten")
    scene()
  })
}

test "a store that shrinks keeps what a waiting machine and a later snapshot need" with scenarios {
  expected = """
    snapshot ann at v208
      waiting low memory=8 cpus=1 priority=0 owner=ann
        v6 bob evicted low from h2
    commit recent: 0 accepted, 1 rejected
      rejected place c on h2
        h2 is short of memory: 1 needed, 0 available
          spoiled by v208 host h2 was set to rack=r3 memory=2 cpus=4
    """
  with_swollen_store(() => {
    seen = run_command("show db recent")
    expect run_command("run db forget") == CommandResult { exit_code: 0 }
    power_loss()
    expect stored_bytes() < 1000 and run_command("show db recent") == seen
    expect_run("snapshot ann\ncommit recent\nplace c on h2 memory=1 cpus=1\nend", 1, expected)
  })
}

test "whatever fails while a store shrinks, nothing is lost" with scenarios {
  with_swollen_store(() => check_all_or_nothing("run db forget", reads: [
    "show db", "show db recent",
  ]))
}

test "a store that couldn't shrink does so the next time that something is stored" with scenarios {
  with_swollen_store(() => {
    set_disk_fault(:error_after(each(0..12)), optional: true)
    result = run_command("run db forget")
    set_disk_fault(:ok)
    if each(false, true) { power_loss() }

    is_stored = not run_command("show db").stdout.contains("forgotten")
    expect result.exit_code == 4 or result.exit_code == if is_stored { 0 } else { 3 }
    expect run_command("run db", input: "snapshot cy").exit_code == 0
    expect (stored_bytes() < 1000) == is_stored
  })
}

test "a run that shrinks the store and another run act as if one ran after the other"
    with scenarios {
  with_swollen_store(() => {
    write_file("give_up", "snapshot ann\ncommit ann\nremove low\nend")
    check_concurrent("run db forget", each("run db give_up", "show db recent"), reads: ["show db"])
  })
}

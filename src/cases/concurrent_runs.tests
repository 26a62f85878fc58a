// Runs on one store wait their turn.
import server/scenarios { check_concurrent, run_command, write_file }
import ../main { Checkpoints }
import ./helpers { with_store }

table Concurrent | arguments: Str {
  ann            | "run db ann"
  bob            | "run db long"
  show           | "show db"
}

test "two commands at once act as if one ran after the other" with scenarios {
  set_time_limit(120s)
  (first, second) = (each(Concurrent.all), each(Concurrent.all))
  with_store(
    each(Checkpoints.all),
    () => check_concurrent(first.arguments, second.arguments, reads: ["show db"]),
  )
}

test "a restart and a plan that needs its room act as if one ran after the other" with scenarios {
  with_store(() => {
    expect run_command("run db ann").stdout.contains("ann evicted low")
    write_file("grab", "commit bob\nplace b on h2 memory=6 cpus=1\nremove low\nend")
    check_concurrent("run db comeback", "run db grab", reads: ["show db"])
  })
}

// Whichever comes second has to be refused.
test "a new rack and a plan that needs the old one act as if one ran after the other"
    with scenarios {
  with_store(() => {
    write_file("rerack", "host h2 rack=r1 memory=8 cpus=4")
    check_concurrent("run db rerack", "run db ann", reads: ["show db"])
  })
}

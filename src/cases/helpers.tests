// What the cases in this folder share. A helper that only one file uses is at the top of that file.
import server/scenarios { power_loss, read_file_bytes, run_command }
import ../ledger { Ledger }
import ../main { Checkpoints, with_command }
import ../script
import ../session { Transcript }

const setup = """
  host h1 rack=r1 memory=8 cpus=4
  host h2 rack=r2 memory=8 cpus=4
  snapshot ann
  commit ann
    place low on h2 memory=8 cpus=1
  end
  snapshot ann
  snapshot bob
  """

// The two plans compete for h1, and each would evict `low`.
pub const ann = """
  commit ann
    group pair evict
      place a1 on h1 memory=6 cpus=1 priority=1 apart=a
      place a2 on h2 memory=2 cpus=1 priority=1 apart=a
    end
  end
  """

pub const bob = """
  commit bob
    group pair evict
      place b1 on h1 memory=6 cpus=1 priority=1
      place b2 on h2 memory=2 cpus=1 priority=1
    end
    place b3 on h1 memory=2 cpus=1
  end
  """

// Once ann's plan has evicted `low`, this puts it back in place of her own machine.
const comeback = """
  snapshot ann
  commit ann
    group back
      remove a2
      move low to h2
    end
  end
  """

// A checkpoint is only due once the log has grown by the size of the last one.
pub const spares: Text = List.filled_by(20, i => "host x{i} rack=r3 memory=1 cpus=1\n").join("")
pub const long: Text = "{bob}\n{spares}"

// Runs a test's commands on a machine that has the scripts above, and no store yet.
pub fn with_scripts(checkpoints: Checkpoints = :usual, scene: fn()) {
  scripts = [
    ("setup", setup),
    ("ann", ann),
    ("bob", bob),
    ("long", long),
    ("look", "show"),
    ("comeback", comeback),
  ]
  with_command(checkpoints, scripts.map(((name, text)) => (name, text.bytes)), scene)
}

// The same, once `setup` has made the store "db".
pub fn with_store(checkpoints: Checkpoints = :usual, scene: fn()) {
  with_scripts(checkpoints, () => {
    expect run_command("run db setup").exit_code == 0
    scene()
  })
}

pub fn log_has(path: Str, name: Str) -> Bool {
  read_file_bytes(path) is some(log) and log.contains(name)
}

// Runs a script, checks its whole report, and then cuts the power.
pub fn expect_run(source: Str, exit_code: u8, expected: Str) {
  result = run_command("run db", input: source)
  expect result.exit_code == exit_code and result.stdout == "{expected}\n"
  power_loss()
}

// Runs each script in turn on a new store. The last has to end with this report of a rejection.
pub fn expect_last_report(scripts: [Str], expected: Str) {
  with_scripts(() => {
    for earlier in scripts[..scripts.size - 1] {
      expect run_command("run db", input: earlier).exit_code == 0
    }

    last = run_command("run db", input: scripts[scripts.size - 1])
    expect last.exit_code == 1
    expect last.stdout.last_bytes(expected.size + 1) == "{expected}\n"
  })
}

// Runs a script in memory, after two lines that add the hosts h1 and h2.
pub fn transcript(source: Str) -> Transcript {
  hosts = """
    host h1 rack=r1 memory=8 cpus=4
    host h2 rack=r2 memory=8 cpus=4
    """
  var ledger = Ledger.new()
  session.run(edit ledger, script.parse("{hosts}\n{source}"))
}

pub fn hidden_space_message(code_point: Str) -> Text {
  "{code_point} is a special space or an invisible character, so delete it or type a plain space"
}

// Stores that earlier releases wrote still open, and what they hold can still be used.
import server/scenarios { CommandResult, run_command, write_file }
import ../main { Checkpoints }
import ./helpers { expect_run, hidden_space_message, with_scripts }

// The release before owners wrote this log, which is here without its padding. Its checkpoint has
// the eviction of `early`, and the record after that has the eviction of `late`.
const old_store = embed "old_store/"

// The release that allowed hidden spaces wrote this log, in which every name but h2 and r2 has one.
// `web` owns `a` and `b`, `batch` owns the waiting `low`, and `idle` has only a snapshot.
const old_names_store = embed "old_names_store/"

fn with_old_names(scene: fn()) {
  with_scripts(() => {
    for (name, contents) in old_names_store { write_file("db/{name}", contents) }
    scene()
  })
}

test "a store from before owners opens, and its machines are treated as they were" with scenarios {
  source = """
    show audit
    snapshot cy
    commit cy
      move vault to h2
      place early on h1 memory=8 cpus=1 priority=2 evict
      move one to h2
      remove early
      place late on h9 memory=1 cpus=1
    end
    snapshot bob
    abort bob
    """
  expected = """
    fleet at v5
      host h1 rack=r1 memory=8/8 cpus=2/4
        machine early memory=6 cpus=1 priority=0
        machine vault memory=2 cpus=1 priority=0 protected
      host h2 rack=r2 memory=4/8 cpus=1/4
        machine late memory=4 cpus=1 priority=0
    snapshot cy at v9
    commit cy: 3 accepted, 2 rejected
      accepted move vault to h2
        v10 cy moved vault from h1 to h2
      accepted place early on h1
        v11 cy placed early on h1
        v12 cy evicted one from h1
      rejected move one to h2
        there's no machine one
          spoiled by v12 cy evicted one from h1
      accepted remove early
        v13 cy removed early from h1
      rejected place late on h9
        there's no host h9
          no change since the snapshot is to blame
    snapshot bob at v13
    """
  shown = """
    fleet at v13
      host h1 rack=r1 memory=0/8 cpus=0/4
      host h2 rack=r2 memory=8/8 cpus=2/4
        machine two memory=6 cpus=1 priority=1
        machine vault memory=2 cpus=1 priority=0 protected
    snapshot audit at v5
    """
  with_scripts(each(Checkpoints.all), () => {
    for (name, contents) in old_store { write_file("db/{name}", contents) }
    expect run_command("run db", input: source)
      == CommandResult { exit_code: 1, stdout: "{expected}\n" }
    expect run_command("show db").stdout == "{shown}\n"
  })
}

test "what already has a hidden space in its name can still be called by it" with scenarios {
  source = """
    host h\u{a0}1 rack=r1 memory=9 cpus=8
    snapshot batch\u{2060}
    commit batch\u{2060}
      move low\u{feff} to h\u{a0}1
      place c on h\u{a0}1 memory=1 cpus=1
    end
    snapshot web\u{a0}
    commit web\u{a0}
      remove a\u{200b}
      remove b\u{3000}
    end
    snapshot web\u{a0}
    abort web\u{a0}
    """
  expected = """
    snapshot batch\u{2060} at v7
      waiting low\u{feff} memory=8 cpus=1 priority=0 owner=batch\u{2060}
        v5 web\u{a0} evicted low\u{feff} from h2
    commit batch\u{2060}: 2 accepted, 0 rejected
      accepted move low\u{feff} to h\u{a0}1
        v8 batch\u{2060} restarted low\u{feff} on h\u{a0}1
      accepted place c on h\u{a0}1
        v9 batch\u{2060} placed c on h\u{a0}1
    snapshot web\u{a0} at v9
    commit web\u{a0}: 2 accepted, 0 rejected
      accepted remove a\u{200b}
        v10 web\u{a0} removed a\u{200b} from h2
      accepted remove b\u{3000}
        v11 web\u{a0} removed b\u{3000} from h2
    snapshot web\u{a0} at v11
    """
  stale_report = """
    commit idle\u{a0}: 0 accepted, 1 rejected
      rejected remove b\u{3000}
        machine b\u{3000} has changed since the snapshot
          spoiled by v11 web\u{a0} removed b\u{3000} from h2
    """
  with_old_names(() => {
    seen = run_command("show db idle\u{a0}")
    expect seen.exit_code == 0 and run_command("run db", input: "show idle\u{a0}") == seen
    expect_run(source, 0, expected)
    expect_run("commit idle\u{a0}\nremove b\u{3000}\nend", 1, stale_report)
    expect run_command("run db", input: "snapshot {each("idle", "web")}\u{a0}").exit_code == 2
  })
}

test "a store's old names excuse no other hidden space" with scenarios {
  (source, code_point) = each(
    ("\nhost h\u{a0}2 rack=r1 memory=8 cpus=8", "U+00A0"),
    ("\nhost web\u{a0} rack=r1 memory=8 cpus=8", "U+00A0"),
    ("\nhost h\u{a0}1 rack=r\u{200b} memory=8 cpus=8", "U+200B"),
    ("\nsnapshot a\u{200b}", "U+200B"),
    ("commit idle\u{a0}\nplace a\u{200b} on h2 memory=1 cpus=1\nend", "U+200B"),
    ("commit idle\u{a0}\nplace c on h2 memory=1 cpus=1 apart=db\u{a0}\nend", "U+00A0"),
    ("commit idle\u{a0}\nmove b\u{3000} to h2\u{a0}evict\nend", "U+00A0"),
    ("commit idle\u{a0}\nremove b\u{200b}\nend", "U+200B"),
    ("commit idle\u{a0}\ngroup a\u{200b}\nend\nend", "U+200B"),
  )
  with_old_names(() => {
    before = run_command("show db")
    expect run_command("run db", input: source) == CommandResult {
      exit_code: 2,
      stderr: "fleet: line 2: {hidden_space_message(code_point)}. Nothing was stored\n",
    }

    expect run_command("show db") == before
  })
}

test "a line's other mistake is reported if its name is an old one, and else its hidden space is"
    with scenarios {
  (line, message) = each(
    ("snapshot web\u{a0} now", "expected `host NAME`"),
    ("move c onto h\u{a0}1", "expected `host NAME`"),
    ("snapshot web\u{a0}# note", "`#` only starts a comment"),
    ("host h\u{a0}1 rack=r1", "`memory=` is missing"),
  )
  with_old_names(() => {
    expect run_command("run db", input: line).stderr.starts_with("fleet: line 1: {message}")
    expect run_command("run db", input: line.replace("\u{a0}", "\u{2003}")).stderr
      == "fleet: line 1: {hidden_space_message("U+2003")}. Nothing was stored\n"
  })
}

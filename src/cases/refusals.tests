// A script with a mistake is refused whole. script.tests has the parser's other messages.
import server/scenarios { CommandResult, run_command }
import ../script { ScriptError }
import ./helpers { ann, expect_run, hidden_space_message, transcript, with_scripts, with_store }

const stray_hash = "`#` only starts a comment at the start of a line, or after a space or a tab"

// Runs a script where there's no store yet, and checks that it doesn't even make one.
fn expect_refusal(source: Str, message: Str) {
  with_scripts(() => {
    expect run_command("run db", input: source)
      == CommandResult { exit_code: 2, stderr: "fleet: {message}. Nothing was stored\n" }
    expect run_command("show db").stderr == "fleet: there's no store in db\n"
  })
}

test "a script with a mistake stores nothing" with scenarios {
  with_store(() => {
    before = run_command("show db")
    expect run_command("run db", input: "{ann}\nabort cy") == CommandResult {
      exit_code: 2,
      stderr: "fleet: line 7: cy has no snapshot. Nothing was stored\n",
    }

    expect run_command("run db", input: "{ann}\ncommit bob") == CommandResult {
      exit_code: 2,
      stderr: "fleet: line 7: this has no `end`. Nothing was stored\n",
    }

    expect run_command("show db") == before
  })
}

test "a statement that can't be run stops the script" {
  expect transcript(
    "snapshot s\nabort s\n{each("commit s\nend", "abort s", "show s")}"
  ) fails ScriptError { line: 5, message: "s has no snapshot" }
  expect transcript(
    "snapshot s\ncommit s\nplace a on h1 memory=2 cpus=2\nend\nhost h1 rack=r1 memory=1 cpus=4"
  ) fails ScriptError { line: 7, message: "the host's machines need more than that" }
}

test "a `#` inside a label refuses the script" with scenarios {
  source = """
    host h1 rack=r1 memory=8 cpus=8
    snapshot web
    commit web
      place a on h1 memory=1 cpus=1 apart=db#1 protected
    end
    """
  expect_refusal(source, "line 4: {stray_hash}")
}

test "a `#` inside a rack, or right after a number, refuses the script" with scenarios {
  line = each("host h2 memory=8 cpus=8 rack=r#2", "host h2 rack=r2 memory=8 cpus=8# note")
  expect_refusal("host h1 rack=r1 memory=8 cpus=8\n{line}\n", "line 2: {stray_hash}")
}

test "a no-break space after a label refuses the script" with scenarios {
  source = """
    host h1 rack=r1 memory=8 cpus=8
    snapshot web
    commit web
      place c on h1 memory=1 cpus=1 apart=db\u{a0}protected
    end
    """
  expect_refusal(source, "line 4: {hidden_space_message("U+00A0")}")
}

test "a zero-width space after a rack or a new host refuses the script" with scenarios {
  words = each("h3 rack=r1\u{200b}", "h3\u{200b} rack=r1")
  source = "host h1 rack=r1 memory=8 cpus=8\nhost {words} memory=8 cpus=8\n"
  expect_refusal(source, "line 2: {hidden_space_message("U+200B")}")
}

test "a comment may hold a hidden space or a `#`, and a name needn't be ASCII" with scenarios {
  source = """
    \u{feff}# see ticket#7,\u{a0}pasted
    host h9 rack=zürich memory=8 cpus=8 #new\u{200b}#2
    snapshot web
    commit web\t# one machine
      place a on h9 memory=1 cpus=1 apart=db protected
    end
    """
  expected = """
    snapshot web at v1
    commit web: 1 accepted, 0 rejected
      accepted place a on h9
        v2 web placed a on h9
    """
  with_scripts(() => expect_run(source, 0, expected))
}

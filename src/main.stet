// The command that drives the placement store.
import cli
import io
import system
import ./ledger { NoSnapshot }
import ./old_names { Draft }
import ./report
import ./script { ScriptError }
import ./session { Transcript }
import ./store { Store, StoreError }

// Stores the placements of several schedulers that share one fleet.
type Command =
  | run(store: cli.File, script: cli.File?)  // run a script, or standard input
  | show(store: cli.File, scheduler: Text?)  // print the fleet, or a scheduler's snapshot of it

Command is cli.Cli

table Exit     | code: u8 {
  accepted     | 0
  rejected     | 1  // Some parts were rejected, and the others are stored.
  bad_input    | 2  // Nothing is stored.
  store_failed | 3  // Nothing is stored.
  unconfirmed  | 4  // The script may be stored, but its answer didn't arrive.
}

data Stop { exit: Exit, message: Text }

// Nothing is reported until the store has it.
claim before io.write_stdout(_) { Store.change returned _ }
claim never uses Stdout except [io.write_stdout, cli.read, cli.report]

// The whole script is read first, so that a slow sender doesn't hold up the other schedulers.
fn run_script(store: Store, file: cli.File?) -> Transcript {
  source = io.reader_or_stdin(file?.path()).read_all() catch e {
    fail Stop { exit: :bad_input, message: "{e}" }
  }

  {
    draft = Draft.of(source, store)
    store.change((edit ledger) => draft.run(edit ledger))
  } catch ScriptError(e) {
    fail Stop { exit: :bad_input, message: "line {e.line}: {e.message}. Nothing was stored" }
  }
}

fn show(store: Store, scheduler: Str?) -> Transcript {
  if not store.exists() {
    fail Stop { exit: :bad_input, message: "there's no store in {store.folder}" }
  }

  text = store.change((edit ledger) => session.show(ledger, scheduler)) catch NoSnapshot(e) {
    fail Stop { exit: :bad_input, message: report.no_snapshot_text(e.scheduler) }
  }

  Transcript { text }
}

// Nothing is printed until it's on the disk, and the store is free again.
fn perform(command: Command, slack_bytes: Int) -> Exit {
  transcript = match command {
    :run(folder, file) => run_script(Store { folder: folder.path(), slack_bytes }, file)
    :show(folder, scheduler) => show(Store { folder: folder.path(), slack_bytes }, scheduler)
  }

  io.write_stdout(transcript.text) catch e {
    fail Stop { exit: :unconfirmed, message: "the work is done, but its report was lost: {e}" }
  }

  if transcript.has_rejections { :rejected } else { :accepted }
}

fn stop_for(error: StoreError) -> Stop {
  match error {
    :unchanged(reason) => Stop { exit: :store_failed, message: "{reason}. Nothing was stored" }
    :maybe_changed(reason) => Stop {
      exit: :unconfirmed,
      message: "{reason}. The script may have been stored",
    }
  }
}

fn run_command_line(slack_bytes: Int) -> u8 {
  command = cli.read<Command>("fleet") catch e { return cli.report(e) }
  exit = perform(command, slack_bytes) catch e {
    stop = match e {
      Stop(stop) => stop
      StoreError(error) => stop_for(error)
    }

    return io.report(stop.exit.code, "fleet: {system.unquoted_line(stop.message)}")
  }

  exit.code
}

fn main() -> u8 { run_command_line(slack_bytes: 1 << 20) }

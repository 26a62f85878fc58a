// Runs a script's statements on a ledger.
import ./fleet { HostRefusal }
import ./ledger { Ledger, NoSnapshot }
import ./report
import ./script { Action, ScriptError, Statement }

pub data Transcript { text: Text = "", has_rejections: Bool = false }

// A rejected part is an ordinary answer. A statement that can't be run at all fails with a
// ScriptError, and then the ledger holds only some of the script, so it mustn't be saved.
pub fn run(edit ledger: Ledger, statements: [Statement]) -> Transcript {
  var transcript = Transcript {}
  for Statement { line, action } in statements {
    perform(edit ledger, action, edit transcript) catch e {
      message: Text = match e {
        NoSnapshot(missing) => report.no_snapshot_text(missing.scheduler)
        HostRefusal(:below_load) => "the host's machines need more than that"
        HostRefusal(:shared_rack(clash)) => report.clash_text(clash)
      }

      fail ScriptError { line, message }
    }
  }

  transcript
}

fn perform(edit ledger: Ledger, action: Action, edit transcript: Transcript) {
  match action {
    :set_host(name, host) => ledger.set_host(name, host)
    :snapshot(scheduler) => {
      transcript.text.add(report.snapshot(scheduler, ledger.take_snapshot(scheduler)))
      transcript.text.add(report.waiting(ledger.fleet.waiting.owned_by(scheduler)))
    }
    :commit(scheduler, plan) => {
      outcomes = ledger.commit(scheduler, plan)
      if outcomes.any(outcome => outcome is :rejected(_)) { transcript.has_rejections = true }
      transcript.text.add(report.commit(scheduler, plan, outcomes))
    }
    :abort(scheduler) => ledger.drop_snapshot(scheduler)
    :show(scheduler) => transcript.text.add(show(ledger, scheduler))
  }
}

// What a scheduler sees in its snapshot, or with none, the fleet and the open snapshots.
pub fn show(ledger: Ledger, scheduler: Str?) -> Text {
  if scheduler is some(name) { return report.inventory(ledger.view(name)) }

  var out = report.inventory(ledger.inventory())
  for name in ledger.snapshots.keys().sorted() {
    out.add(report.snapshot(name, ledger.snapshots[name]))
  }

  out
}

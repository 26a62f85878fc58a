// Keeps a ledger in a folder, as a write-ahead log that begins with a checkpoint.
import bytes { Bytes }
import io
import tasks
import server/wal
import ./footprint
import ./ledger { Checkpoint, Event, Ledger }

const log_name = "ledger"

// The events of one call to `change` share a record, so a crash keeps all of them or none.
type Record = checkpoint(Checkpoint) | events(List<Event>)

Record is Bytes { is_saved = true }

pub data Store {
  folder: Path,

  // The bytes that aren't worth a rewrite. The log grows by at least this much before a checkpoint
  // is due, and is only shrunk if it's this much over twice what the ledger needs.
  slack_bytes: Int,
}

// Each case holds the reason, for the user.
pub type StoreError = unchanged(Text) | maybe_changed(Text)

// Either of the log's two files may be the one that holds the ledger.
pub fn Store.exists(self) -> Bool {
  (io.exists("{@folder}/{log_name}.0") or io.exists("{@folder}/{log_name}.1")) catch e {
    fail StoreError.unchanged("{e}")
  }
}

// Waits for other runs, loads the ledger and passes it to `work`. What that changes is on the disk
// when this returns. If `work` fails, nothing is saved. A missing store is created.
pub fn Store.change<R: Owned, E>(self, work: fn(edit Ledger) -> R fails E) -> R {
  // It only returns once the ledger's new events are in the log, all in one record.
  claim if succeeds {
    last Ledger.take_unsaved returned events
      and (events.is_empty() or wal.BlockingLog.append returned _)
  }

  claim before wal.BlockingLog.append(_, record) {
    last Ledger.take_unsaved returned events and record == bytes.encode(Record.events(events))
  }

  claim wal.BlockingLog.append.calls.size <= 1 except [work]

  _lock = lock(@folder) catch e { fail StoreError.unchanged("{e}") }
  var ledger = Ledger.new(), log_bytes = 0
  var log = wal.open_blocking(@folder, log_name, record => {
    log_bytes += record.size
    replay(edit ledger, record)
  }) catch e {
    fail StoreError.unchanged(e.operator_message())
  }

  // Otherwise an answer could rest on a killed run's record that a power cut would still undo.
  if not log.is_ok() {
    fail StoreError.unchanged("the log can't be repaired, so free some disk space")
  }

  answer = work(edit ledger)
  events = ledger.take_unsaved()
  if events.is_empty() { return answer }

  record = bytes.encode(Record.events(events))
  log.append(record) catch e {
    reason = e.operator_message()
    fail if e.had_no_effect() {
      StoreError.unchanged(reason)
    } else {
      StoreError.maybe_changed(reason)
    }
  }

  @compact(log, log_bytes + record.size, ledger)
  answer
}

// Replaces the log with a checkpoint, if it has grown or the ledger has shrunk. The log only
// notices the first. A failure leaves the old log in use, and the next change tries again.
fn Store.compact(self, take log: wal.BlockingLog, log_bytes: Int, ledger: Ledger) {
  has_grown = @checkpoint_if_grown(edit log, ledger)
  if not has_grown and @is_oversized(log_bytes, ledger) { @shrink(log, ledger) }
}

// Tries a checkpoint, and returns true, if the log has grown by both the slack and the size of its
// last checkpoint.
fn Store.checkpoint_if_grown(self, edit log: wal.BlockingLog, ledger: Ledger) -> Bool {
  var has_grown = false
  log.set_checkpoint_size(@slack_bytes)
  log.checkpoint_if_due(put => {
    has_grown = true
    put(checkpoint_record(ledger))
  })

  has_grown
}

// Growth alone makes a checkpoint due before this holds, so it adds none to ordinary commits.
fn Store.is_oversized(self, log_bytes: Int, ledger: Ledger) -> Bool {
  excess = log_bytes - @slack_bytes
  excess > 0 and excess > 2 * footprint.estimate(ledger)
}

// A blocking log can't make a checkpoint that isn't due, so this reopens the files with a writer.
fn Store.shrink(self, take log: wal.BlockingLog, ledger: Ledger) {
  drop(log)  // Its lock would turn the writer away.
  record = checkpoint_record(ledger)
  var writer = wal.open_existing(@folder, log_name, _ => true) catch e {
    Log.line(
      "fleet: the script is stored, but the store couldn't be shrunk: {e.operator_message()}"
    )
    return
  }

  with wal.Wal = edit writer {
    (_, is_done) = tasks.race(
      () => wal.run_writer(
        checkpoint => {
          checkpoint.put(record)
          true
        },
        saved => saved == record,
      ),
      () => wal.checkpoint_now(),
    )
    if not is_done {
      Log.line("fleet: the script is stored, but the store couldn't be shrunk")
    }
  }
}

fn checkpoint_record(ledger: Ledger) -> List<u8> {
  bytes.encode(Record.checkpoint(ledger.checkpoint()))
}

// The log has a lock of its own, but that turns other runs away where this makes them wait.
fn lock(folder: Path) -> io.Lock {
  io.make_folders(folder)
  io.lock("{folder}/")
}

// Returns false if the record can't be read, or would break one of the fleet's rules.
fn replay(edit ledger: Ledger, saved: [u8]) -> Bool {
  record = bytes.try_decode<Record>(saved) else return false
  {
    match take record {
      :checkpoint(checkpoint) => ledger = Ledger.restore(checkpoint)
      :events(events) => for event in events { ledger.replay(event) }
    }
  } catch _ {
    return false
  }

  true
}

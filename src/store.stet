// Keeps a ledger in a folder, as a write-ahead log that begins with a checkpoint.
import bytes { Bytes }
import io
import server/wal
import ./ledger { Checkpoint, Event, Ledger }

const log_name = "ledger"

// The events of one call to `change` share a record, so a crash keeps all of them or none.
type Record = checkpoint(Checkpoint) | events(List<Event>)

Record is Bytes { is_saved = true }

pub data Store {
  folder: Path,
  checkpoint_bytes: Int,  // the least that the log grows between checkpoints
}

// Each case holds the reason, for the user.
pub type StoreError = unchanged(Text) | maybe_changed(Text)

// Either of the log's two files may be the one that holds the ledger.
pub fn Store.exists(self) -> Bool {
  (io.exists("{@folder}/{log_name}.0") or io.exists("{@folder}/{log_name}.1")) catch e {
    fail StoreError.unchanged("{e}")
  }
}

// Waits for other runs, loads the ledger and passes it to `work`. What that changes is on the disk
// when this returns. If `work` fails, nothing is saved. A missing store is created.
pub fn Store.change<R: Owned, E>(self, work: fn(edit Ledger) -> R fails E) -> R {
  // It only returns once the ledger's new events are in the log, all in one record.
  claim if succeeds {
    last Ledger.take_unsaved returned events
      and (events.is_empty() or wal.BlockingLog.append returned _)
  }

  claim before wal.BlockingLog.append(_, record) {
    last Ledger.take_unsaved returned events and record == bytes.encode(Record.events(events))
  }

  claim wal.BlockingLog.append.calls.size <= 1 except [work]

  _lock = lock(@folder) catch e { fail StoreError.unchanged("{e}") }
  var ledger = Ledger.new()
  var log = wal.open_blocking(@folder, log_name, record => replay(edit ledger, record)) catch e {
    fail StoreError.unchanged(e.operator_message())
  }

  // Otherwise an answer could rest on a killed run's record that a power cut would still undo.
  if not log.is_ok() {
    fail StoreError.unchanged("the log can't be repaired, so free some disk space")
  }

  answer = work(edit ledger)
  events = ledger.take_unsaved()
  if events.is_empty() { return answer }

  log.append(bytes.encode(Record.events(events))) catch e {
    reason = e.operator_message()
    fail if e.had_no_effect() {
      StoreError.unchanged(reason)
    } else {
      StoreError.maybe_changed(reason)
    }
  }

  log.set_checkpoint_size(@checkpoint_bytes)
  log.checkpoint_if_due(put => put(bytes.encode(Record.checkpoint(ledger.checkpoint()))))
  answer
}

// The log has a lock of its own, but that turns other runs away where this makes them wait.
fn lock(folder: Path) -> io.Lock {
  io.make_folders(folder)
  io.lock("{folder}/")
}

// Returns false if the record can't be read, or would break one of the fleet's rules.
fn replay(edit ledger: Ledger, saved: [u8]) -> Bool {
  record = bytes.try_decode<Record>(saved) else return false
  {
    match take record {
      :checkpoint(checkpoint) => ledger = Ledger.restore(checkpoint)
      :events(events) => for event in events { ledger.replay(event) }
    }
  } catch _ {
    return false
  }

  true
}
